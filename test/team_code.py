#!/usr/bin/env python3
"""Starts the built server with a team code, for what only a real environment and disk can show."""
import http.cookiejar
import json
import os
import pathlib
import subprocess
import urllib.error
import urllib.request

CODE = b"sixteen--letters"
DATA = pathlib.Path("data")


def start(code):
    return subprocess.Popen(
        [os.environ["PROGRAM"]],
        stdout=subprocess.PIPE,
        stderr=subprocess.STDOUT,
        env={**os.environb, b"TEAM_CODE": code, b"DATA": bytes(DATA)},
    )


def check_short_code(code):
    server = start(code)
    try:
        output, _ = server.communicate(timeout=60)
    finally:
        server.kill()
    assert server.returncode == 2 and b"TEAM_CODE" in output, output
    assert not DATA.exists()


def check_code_is_needed_and_not_kept():
    cookies = urllib.request.HTTPCookieProcessor(http.cookiejar.CookieJar())
    bob = urllib.request.build_opener(urllib.request.ProxyHandler({}), cookies)

    def post(path, **fields):
        headers = {"content-type": "application/json", "idempotency-key": path}
        body = json.dumps(fields).encode()
        request = urllib.request.Request(os.environ["URL"] + path, body, headers)
        try:
            return bob.open(request, timeout=60).status
        except urllib.error.HTTPError as refusal:
            return refusal.code

    server = start(CODE)
    try:
        first_line = server.stdout.readline()
        post("/join", name="bob", password="a long password")
        assert post("/teams", name="Moine") == 403
        assert post("/teams", name="Moine", code=CODE.decode() + "s") == 403
        assert post("/teams", name="Moine", code=CODE.decode()) == 201
        server.terminate()
        output, _ = server.communicate(timeout=60)
    finally:
        server.kill()

    stored = b"".join(path.read_bytes() for path in DATA.rglob("*") if path.is_file())
    assert b"Moine" in stored, "the search can't see what's stored"
    assert CODE not in first_line + output + stored


# The last isn't UTF-8, and is longer once it's escaped.
for short_code in [b"", b"fifteen-letters", b"\xff" * 15]:
    check_short_code(short_code)
check_code_is_needed_and_not_kept()
