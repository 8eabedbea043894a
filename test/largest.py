#!/usr/bin/env python3
"""Runs the built server on the largest datasets, for what a simulation can't show: real counting
time, fairness while every worker or core is busy, and a real kill."""
import concurrent.futures
import csv
import functools
import http.cookiejar
import itertools
import json
import math
import os
import random
import subprocess
import time
import urllib.error
import urllib.request
from xml.etree import ElementTree

MAX_READINGS = 100_000
WORKERS = 4
BUSY_TEAMS = 2 * WORKERS
NEARLY_MAX_BODY = 19_900_000
UNNOTICED_WAIT = 0.03
FORM_TYPE = "multipart/form-data; boundary=edge"
PASSWORD = "a long password"
SVG = "{http://www.w3.org/2000/svg}"


class Server:
    def start(self, **settings):
        program, environment = os.environ["PROGRAM"], {**os.environ, **settings}
        self.process = subprocess.Popen([program], stdout=subprocess.PIPE, env=environment)
        assert self.process.stdout.readline(), "the server didn't start"

    def kill(self):
        self.process.kill()
        self.process.wait()


class Client:
    def __init__(self):
        cookies = urllib.request.HTTPCookieProcessor(http.cookiejar.CookieJar())
        self.opener = urllib.request.build_opener(urllib.request.ProxyHandler({}), cookies)

    def send(self, path, body=None, content_type=None, key=None, method=None, headers=()):
        url = os.environ["URL"] + path
        request = urllib.request.Request(url, body, dict(headers), method=method)
        if content_type:
            request.add_header("content-type", content_type)
        if key:
            request.add_header("authorization", f"Bearer {key}")
        with self.opener.open(request, timeout=120) as reply:
            return reply.read().decode()

    def get(self, path):
        return json.loads(self.send(path))

    def post(self, path, value, key=None):
        return json.loads(self.send(path, json.dumps(value).encode(), "application/json", key))

    def patch(self, path, value):
        body = json.dumps(value).encode()
        return json.loads(self.send(path, body, "application/json", method="PATCH"))

    def found_team(self):
        return "/teams/" + self.post("/teams", {"name": "Moine"})["id"]

    def upload(self, team, rows, spacing, header="dip_direction,dip,note\n"):
        """Returns the new dataset's path."""
        reply = self.send(f"{team}/datasets", form_of(header + rows, spacing), FORM_TYPE)
        return f"{team}/datasets/{json.loads(reply)['id']}"

    def await_done(self, dataset):
        deadline = time.monotonic() + 240
        while self.get(dataset)["status"] != "done":
            assert time.monotonic() < deadline, "a dataset was never contoured"
            time.sleep(0.02)


def form_of(file, spacing):
    parts = [
        'name="name"\r\n\r\nOutcrop',
        'name="kind"\r\n\r\nbedding',
        f'name="spacing"\r\n\r\n{spacing}',
        f'name="file"; filename="a.csv"\r\n\r\n{file}',
    ]
    body = "".join(f"--edge\r\ncontent-disposition: form-data; {part}\r\n" for part in parts)
    return f"{body}--edge--\r\n".encode("latin-1")


def rows_of(readings, note=""):
    return "".join(f"{direction},{dip},{note}\n" for direction, dip in readings)


def day_of(readings, name="Monday", spacing=1):
    """Returns what a tablet sends."""
    sent = [{"dip_direction": direction, "dip": dip} for direction, dip in readings]
    return {"name": name, "kind": "bedding", "spacing": spacing, "readings": sent}


def upload_at_once(client, teams, files):
    with concurrent.futures.ThreadPoolExecutor(len(teams)) as pool:
        return list(pool.map(lambda team, file: client.upload(team, file, 1), teams, files))


def check_small_job_overtakes(server, client, large, quiet_team, readings):
    """After a kill, the unfinished jobs all start again together."""
    server.kill()
    server.start()
    unfinished = [dataset for dataset in large if client.get(dataset)["status"] != "done"]
    assert len(unfinished) > WORKERS, "there's too little work to test fairness"
    client.await_done(client.upload(quiet_team, rows_of(readings), 5))
    assert all(client.get(dataset)["status"] == "running" for dataset in unfinished)


def vector(trend, plunge):
    trend, plunge = math.radians(trend), math.radians(plunge)
    return math.cos(plunge) * math.cos(trend), math.cos(plunge) * math.sin(trend), math.sin(plunge)


def check_counts(result, readings):
    poles = [vector(direction, dip - 90) for direction, dip in readings]
    least_cosine = 1 - 9 / (len(readings) + 9)
    for node in result["nodes"][::1000]:
        north, east, down = vector(node["trend"], node["plunge"])
        count = sum(abs(n * north + e * east + d * down) >= least_cosine for n, e, d in poles)
        assert node["count"] == count, (node, count)


def check_same_result(client, dataset, result):
    assert client.get(f"{dataset}/result") == result, "the same readings gave another result"


def check_spreadsheets(client, dataset, result):
    grid = csv.DictReader(client.send(f"{dataset}/grid.csv").splitlines())
    assert [int(row["count"]) for row in grid] == [node["count"] for node in result["nodes"]]
    assert len(client.send(f"{dataset}/readings.csv").splitlines()) == 1 + MAX_READINGS


def check_most_levels(client, flat, compared_with):
    """Every flat bed is counted at the center, which is the last node."""
    assert len(client.send(f"{flat}/levels.csv").splitlines()) == 1 + (MAX_READINGS + 9) // 3
    both = client.get(f"{compared_with}/compare/{id_of(flat)}")
    assert both["nodes"][-1]["right"]["count"] == MAX_READINGS


def check_edge(client, team):
    """These beds' poles are on the edge of the smallest circle, and a millionth of a degree past
    it. src/kamb.tests says how they were found."""
    on_edge, past_edge = (177.962466, 20.313023), (177.962465, 20.313023)
    dataset = client.upload(team, rows_of([on_edge] * 60_000 + [past_edge] * 40_000), 10)
    client.await_done(dataset)
    nodes = client.get(f"{dataset}/result")["nodes"]
    assert {(n["trend"], n["plunge"]): n["count"] for n in nodes if n["count"]} == {(0, 70): 60_000}


def id_of(dataset):
    return dataset.split("/")[-1]


def check_names(client, team, key):
    """A real XML parser has to accept the picture, whatever the name."""
    for name, shown in [
        ('<script>A & "B"</script>', '<script>A & "B"</script>'),
        ("W" * 200, "W" * 27 + "\u2026"),
        ("a\x01\uffffb", "a\ufffd\ufffdb"),
        ("]]><!--\x00&#1;\ufffe", "]]><!--\ufffd&#1;\ufffd"),
    ]:
        added = Client().post("/tablet/datasets", day_of([(0, 0)] * 9, name, 90), key)["id"]
        client.await_done(f"{team}/datasets/{added}")
        svg = client.send(f"{team}/datasets/{added}/net.svg?beside={added}&dots=1")
        picture = ElementTree.fromstring(svg)
        tags = {element.tag.removeprefix(SVG) for element in picture.iter()}
        assert tags == {"svg", "g", "rect", "path", "circle", "line", "text"}, tags

        # Each name is clipped to a box that's under its own rim.
        nets = picture.findall(f"{SVG}g[@class='net']")
        assert len(nets) == 2
        for net in nets:
            rim, box = net.find(f".//{SVG}circle"), net.find(f".//{SVG}svg")
            x, y, radius = (int(rim.get(part)) for part in ["cx", "cy", "r"])
            assert (int(box.get("x")), int(box.get("width"))) == (x - radius, 2 * radius)
            assert int(box.get("y")) > y + radius and box.find(f"{SVG}text").text == shown


def scattered_fabric(rng):
    return [
        (round(rng.uniform(0, 360), 6), round(rng.uniform(0, 90), 6)) for _ in range(MAX_READINGS)
    ]


def uniform_fabric(rng):
    """Dips that are uniform would crowd their poles at the center."""
    dips = (math.degrees(math.acos(rng.random())) for _ in range(MAX_READINGS))
    return [(round(rng.uniform(0, 360), 6), round(dip, 6)) for dip in dips]


def check_largest_picture(client, left, right):
    path = f"{left}/net.svg?interval=1&dots=1&beside={id_of(right)}"
    began = time.monotonic()
    svg = client.send(path)
    assert time.monotonic() - began < 5, "the largest picture is too slow"
    rims = 2
    assert len(ElementTree.fromstring(svg).findall(f".//{SVG}circle")) == rims + 2 * MAX_READINGS
    check_others_served("the largest picture", lambda: client.send(path))


def holds_up_others(send):
    """Returns whether another caller had to wait for much of the time that a request took."""
    bystander, longest_wait = Client(), 0
    began = time.monotonic()
    with concurrent.futures.ThreadPoolExecutor(1) as pool:
        sent = pool.submit(send)
        while not sent.done():
            asked = time.monotonic()
            bystander.send("/healthz")
            longest_wait = max(longest_wait, time.monotonic() - asked)
        sent.result()
    return longest_wait > max((time.monotonic() - began) / 3, UNNOTICED_WAIT)


def check_others_served(what, send):
    """A busy machine can make anyone wait, but a request that keeps the core does so every time."""
    assert not all(holds_up_others(send) for _ in range(8)), f"{what} holds up other callers"


def check_refused(send, status=400):
    try:
        send()
        raise AssertionError(f"a request was accepted, and should have got {status}")
    except urllib.error.HTTPError as refusal:
        assert refusal.code == status


def check_unfinished(client, dataset):
    for part in ["result", "grid.csv", "net.svg"]:
        check_refused(lambda: client.send(f"{dataset}/{part}"), 409)
    Client().send("/healthz")
    assert client.get(dataset)["status"] != "done", "others weren't answered until it was done"


def check_correction_outlasts_kill(server, client, dataset, finest_result):
    client.await_done(dataset)
    assert client.patch(dataset, {"spacing": 1})["status"] in ["queued", "running"]
    server.kill()
    server.start()
    check_unfinished(client, dataset)
    client.await_done(dataset)
    assert len(finest_result["nodes"]) == 20_821
    check_same_result(client, dataset, finest_result)


def check_tablet_shares_result(key, uploaded_readings):
    day = day_of(uploaded_readings[::-1])
    assert Client().post("/tablet/datasets", day, key)["status"] == "done"


def check_largest_refusals(client, team, key, readings):
    one_too_many = rows_of(readings + readings[:1])
    ditto_marks_at_end = rows_of(readings[2:]) + rows_of(readings[:2], '"')
    for rows in [one_too_many, ditto_marks_at_end]:
        check_refused(lambda: client.upload(team, rows, 1))
    check_refused(lambda: Client().post("/tablet/datasets", day_of(readings[::-1] * 2), key))
    check_refused(lambda: client.upload(team, "", 1, header="\xff" * NEARLY_MAX_BODY))  # not UTF-8


def check_clean_stop(server):
    server.process.terminate()
    assert server.process.wait(40) == 0, "the server didn't stop cleanly"


def check_largest_correction(client, dataset):
    """The request is small, but each new spacing has all the readings hashed again."""
    spacings = itertools.count(80)
    check_others_served("a correction", lambda: client.patch(dataset, {"spacing": next(spacings)}))
    client.await_done(dataset)
    assert client.patch(dataset, {"spacing": 1})["status"] in ["queued", "running"]
    check_unfinished(client, dataset)


def check_largest_retry(client, team, rows):
    """All of a file is hashed, even the last letter of a note."""
    def send(file):
        body = form_of("dip_direction,dip,note\n" + file, 90)
        return client.send(f"{team}/datasets", body, FORM_TYPE, headers={"idempotency-key": "u1"})

    with concurrent.futures.ThreadPoolExecutor(4) as pool:
        assert len(set(pool.map(send, [rows] * 4))) == 1
    check_refused(lambda: send(rows[:-2] + "y\n"), 409)
    check_others_served("a retry", lambda: send(rows))
    assert len(client.get(f"{team}/datasets")["datasets"]) == 1


def filled_with(piece):
    return piece * (NEARLY_MAX_BODY // len(piece))


def check_heavy_requests(client, team, key, dataset):
    """Tries each route that takes a large body or sends a large reply."""
    for item in ["1,", "{},", "[", '"",', '{"dip_direction":1,"dip":1},', '{"dip":99},']:
        opening = '{"name":"Monday","kind":"joint","spacing":90,"readings":['
        body = f"{opening}{filled_with(item)}1]}}".encode()
        submit = functools.partial(Client().send, "/tablet/datasets", body, "application/json", key)
        check_others_served(f"a tablet's list of {item}", lambda: check_refused(submit))

    for piece in [",\n", " \n", "_ ", '"', "\r", "\r\n--edg"]:
        body = form_of(filled_with(piece), 90)
        submit = functools.partial(client.send, f"{team}/datasets", body, FORM_TYPE)
        check_others_served(f"a file of {piece!r}", lambda: check_refused(submit))

    compare = f"compare/{id_of(dataset)}"
    options = f"?interval=814&dots=1&beside={id_of(dataset)}"  # This gives the most levels.
    nets = [route + options for route in ["contours", "net.svg", "view"]]
    for part in ["result", compare, "grid.csv", "levels.csv", "readings.csv", *nets]:
        check_others_served(part, lambda: client.send(f"{dataset}/{part}"))


def main():
    rng = random.Random(1)
    scattered = scattered_fabric(rng)
    server = Server()
    try:
        server.start()
        ann = Client()
        ann.post("/join", {"name": "ann", "password": PASSWORD})
        teams = [ann.found_team() for _ in range(BUSY_TEAMS)]
        quiet_team = ann.found_team()

        rows = rows_of(scattered)
        files = [rows, rows_of(uniform_fabric(rng))] + [rows] * (BUSY_TEAMS - 2)
        large = upload_at_once(ann, teams, files)
        check_small_job_overtakes(server, ann, large, quiet_team, scattered[:300])

        # This file is close to the largest body, and its flat beds give the most levels.
        flat_rows = rows_of([(0, 0)] * MAX_READINGS, note="x" * 194)
        flat = ann.upload(teams[0], flat_rows, 1)
        left, right = large[1], ann.upload(teams[1], rows_of(uniform_fabric(rng)), 1)
        for dataset in large + [flat, right]:
            ann.await_done(dataset)

        result = ann.get(f"{large[0]}/result")
        check_counts(result, scattered)
        check_same_result(ann, large[-1], result)
        check_spreadsheets(ann, large[0], result)
        check_most_levels(ann, flat, compared_with=large[0])
        check_edge(ann, quiet_team)
        refined = ann.upload(quiet_team, rows, 90)
        check_correction_outlasts_kill(server, ann, refined, result)

        key = ann.post(f"{teams[0]}/keys", {"label": "Tablet", "password": PASSWORD})["key"]
        check_tablet_shares_result(key, scattered)
        check_largest_refusals(ann, quiet_team, key, scattered)
        check_names(ann, teams[0], key)
        lines = ann.send(f"{left}/contours?interval=1")
        check_clean_stop(server)

        # With one core, every caller shares it.
        server.start(STET_CORES="1")
        check_heavy_requests(ann, teams[0], key, flat)
        check_largest_picture(ann, left, right)
        assert ann.send(f"{left}/contours?interval=1") == lines, "a restart changed the lines"
        check_largest_correction(ann, refined)
        check_largest_retry(ann, ann.found_team(), flat_rows)
    finally:
        server.kill()


main()
