// Scenes in which datasets are corrected after they've been submitted.
import tasks
import server/scenarios { TestClient, anonymous, checkpoint, kill, set_disk_fault, start, wait }
import ./clients {
  add_member, await_done, contoured, create_key, end_day, file_of, found_team, id_of, jobs_run,
  path_of, sign_up, tablet_with, upload,
}
import ./replies { Node, Result, picture_of, result_of }
import ./scenes { with_server }
import ./seen

with scenarios

// A new team's path, and its people. Bo submits the datasets.
data Crew { team: Text, lead: TestClient, bo: TestClient, cy: TestClient }

fn with_crew(scene: fn(Crew)) {
  with_server(() => {
    (lead, bo, cy) = (sign_up("ann"), sign_up("bo"), sign_up("cy"))
    team = found_team(lead)
    for member in [bo, cy] { _ = add_member(lead, team, member) }
    scene(Crew { team, lead, bo, cy })
  })
}

// Returns the path of a finished dataset of beds that are all alike, at spacing 90.
fn Crew.beds(self, times: Int, row: Str, name: Str = "Ridge") -> Text {
  dataset = path_of(@team, upload(@bo, @team, file_of([(times, row)]), "90", name: name))
  await_done(@bo, dataset)
  dataset
}

// Corrects a dataset, and waits for it to be contoured.
fn Crew.correct(self, dataset: Str, body: Str) {
  expect @bo.patch(dataset, body).status() == 200
  await_done(@bo, dataset)
}

fn net_of(member: TestClient, dataset: Str) -> seen.Net {
  picture_of(member, dataset, "?dots=1").nets[0]
}

test "a new name shows everywhere, and leaves all else as it was" {
  with_crew(crew => {
    Crew { team, bo, .. } = crew
    ridge = crew.beds(9, "0,0", "Rigde")
    (details, result) = (bo.get(ridge).body, bo.get("{ridge}/result").body)
    wait(1m)
    since = checkpoint()

    renamed = bo.patch(ridge, `{"name": "Ridge"}`)
    expect renamed.status() == 200 and renamed.text_at("status") == "done"
    expect renamed.body == details.replace("Rigde", "Ridge")
    for again in [`{"name": "Ridge"}`, "\{}", `{"kind": "bedding", "spacing": 90}`] {
      reply = bo.patch(ridge, again)
      expect reply.status() == 200 and reply.body == renamed.body
    }

    kill()
    start([])
    expect bo.get("{team}/datasets").json_at("datasets.0") == renamed.body
    expect bo.get("{team}/upload").contains("<td>Ridge</td>")
    expect bo.get("{ridge}/view").contains("<h1>Ridge</h1>")
    expect net_of(bo, ridge).caption()[0] == "Ridge"
    expect bo.get("{ridge}/result").body == result.replace("Rigde", "Ridge")
    wait(1m)
    expect jobs_run(since) == 0
  })
}

test "a bad value, a null or another field changes nothing" {
  with_crew(crew => {
    ridge = crew.beds(9, "0,0")
    details = crew.bo.get(ridge).body
    for bad in [
      `{"spacing": 0}`,
      `{"spacing": 91}`,
      `{"spacing": 2.5}`,
      `{"spacing": "45"}`,
      `{"spacing": null}`,
      `{"kind": "fault"}`,
      `{"kind": null}`,
      `{"name": ""}`,
      `{"name": " "}`,
      `{"name": null}`,
      `{"name": 7}`,
      "\{\"name\": \"{"a".repeat(201)}\"}",
      `{"readings": []}`,
      `{"name": "Crest", "spacing": 0}`,
      `{"name": "Crest", "submitted_by": "cy"}`,
      "null",
      "[]",
      "",
    ] {
      expect crew.bo.patch(ridge, bad).status() == 400
    }

    expect crew.bo.get(ridge).body == details
    expect crew.bo.patch(ridge, "\{\"name\": \"{"a".repeat(200)}\"}").status() == 200
  })
}

test "only its submitter or a lead changes a dataset, and others are refused as for deleting" {
  with_crew(crew => {
    Crew { team, lead, bo, cy } = crew
    ridge = crew.beds(9, "0,0")
    renamed = lead.patch(ridge, `{"name": "Crest"}`)
    expect renamed.status() == 200
    expect renamed.text_at("submitted_by") == bo.get("/me").text_at("id")

    key = create_key(lead, team)
    tablet = tablet_with("ann", key)
    day = path_of(team, end_day(tablet))
    monday = lead.patch(day, `{"name": "Monday"}`)
    expect monday.text_at("name") == "Monday"
    expect monday.text_at("submitted_by") == "key:{key.text_at("id")}"

    deleted = crew.beds(1, "0,0")
    expect bo.delete(deleted).status() == 204
    outsider = sign_up("di")
    for (client, dataset, status) in [
      (cy, ridge, 403),
      (cy, day, 403),
      (outsider, ridge, 404),
      (outsider, "{found_team(outsider)}/datasets/{id_of(ridge)}", 404),
      (tablet, day, 401),
      (anonymous(), ridge, 401),
      (bo, deleted, 404),
    ] {
      for body in [`{"name": "Mine"}`, "\{}", `{"name": null}`] {
        refused = client.patch(dataset, body)
        expect refused.status() == status and refused.body == client.delete(dataset).body
      }
    }

    // A submitter who has left has no more say than a stranger.
    expect bo.delete("{team}/members/{bo.get("/me").text_at("id")}").status() == 204
    expect bo.patch(ridge, `{"name": "Mine"}`).status() == 404
    expect lead.get(ridge).body == renamed.body and lead.get(day).text_at("name") == "Monday"
  })
}

test "a new spacing gives the same dataset a new grid" {
  with_crew(crew => {
    Crew { team, bo, .. } = crew
    _ = crew.beds(1, "0,0")
    beds = crew.beds(16, "120,30")
    _ = crew.beds(2, "0,0")
    listed = bo.get("{team}/datasets")
    expect result_of(bo, beds).counts() == [0, 0, 0, 0, 16]
    expect net_of(bo, beds).caption().has("Coarse grid")

    wait(1m)
    crew.correct(beds, `{"spacing": 45}`)
    found = result_of(bo, beds)
    expect found.nodes.size == 13
      and found.nodes.filter(node => node.count != 0) == [
        Node { trend: 0.0, plunge: 45.0, count: 16 },
        Node { trend: 270.0, plunge: 45.0, count: 16 },
        Node { trend: 0.0, plunge: 90.0, count: 16 },
      ]
    expect bo.get("{beds}/result").text_at("parameters.sigma") == "1.92"
    expect found.levels.map(level => level.sigmas) == [1, 2, 3, 4, 5, 6, 7, 8]
    expect net_of(bo, beds).caption()[1..] == [
      "16 bedding readings, spacing 45°",
      "Interval 1 σ, peak 8.3 σ",
      "Equal area, lower hemisphere",
    ]

    relisted = bo.get("{team}/datasets")
    expect relisted.int_at("datasets.size") == 3
    for i in 0..3 {
      for field in ["id", "submitted_by", "submitted_at"] {
        expect relisted.text_at("datasets.{i}.{field}") == listed.text_at("datasets.{i}.{field}")
      }
    }
  })
}

test "a new kind reads the same two numbers as that kind does" {
  with_crew(crew => {
    Crew { team, bo, .. } = crew
    hinges = crew.beds(6, "90,0")
    readings = bo.get("{hinges}/readings.csv").body
    expect result_of(bo, hinges).counts() == [0, 0, 0, 0, 6]

    crew.correct(hinges, `{"kind": "fold_axis", "name": "Hinges"}`)
    expect result_of(bo, hinges).counts() == [0, 6, 0, 6, 0]
    expect bo.get("{hinges}/readings.csv").body == readings
    expect net_of(bo, hinges).dots == List.filled(6, (1.0, 0.0))
    expect net_of(bo, hinges).caption()[..2] == ["Hinges", "6 fold axis readings, spacing 90°"]
    expect bo.get("{team}/upload").contains("<td>Hinges</td><td>fold_axis</td>")
  })
}

test "a comparison goes by the new spacing" {
  with_crew(crew => {
    (ridge, beds, hinges) = (crew.beds(9, "0,0"), crew.beds(16, "120,30"), crew.beds(6, "90,0"))
    crew.correct(beds, `{"spacing": 45}`)
    crew.correct(hinges, `{"kind": "fold_axis", "name": "Hinges"}`)
    expect crew.bo.get("{hinges}/compare/{id_of(ridge)}").status() == 200

    crew.correct(hinges, `{"spacing": 45}`)
    refused = crew.bo.get("{hinges}/compare/{id_of(ridge)}")
    expect refused.status() == 409 and refused.text_at("error") == "different_spacing"
    expect crew.bo.get("{hinges}/compare/{id_of(beds)}").status() == 200
  })
}

test "until it's contoured again, nothing shows its old result, which its twin keeps" {
  body = each(`{"spacing": 45}`, `{"kind": "fold_axis"}`)
  with_crew(crew => {
    bo = crew.bo
    (ridge, twin) = (crew.beds(9, "0,0"), crew.beds(9, "0,0"))
    (details, result) = (bo.get(twin).body, bo.get("{twin}/result").body)

    // Counting takes no simulated time, so a slow disk is what keeps it waiting.
    set_disk_fault(:slow(5s))
    changed = bo.patch(ridge, body)
    expect changed.text_at("status") == "queued" and not changed.contains("finished_at")
    parts = ["result", "grid.csv", "levels.csv", "contours", "net.svg", "view"]
    with_twin = ["compare/", "net.svg?beside=", "view?beside="]
    for path in parts.map(part => "{ridge}/{part}")
        + with_twin.map(it => "{twin}/{it}{id_of(ridge)}") {
      refused = bo.get(path)
      expect refused.status() == 409 and refused.text_at("error") == "not_finished"
    }

    expect bo.get("{ridge}/readings.csv").status() == 200
    await_done(bo, ridge)
    expect bo.get(twin).body == details and bo.get("{twin}/result").body == result

    // The address is the same as before, so a browser mustn't keep what it had.
    for part in parts {
      expect bo.get("{ridge}/{part}").header("cache-control").contains("no-store")
    }
  })
}

test "beds that become joints keep their result, and no job runs" {
  with_crew(crew => {
    ridge = crew.beds(9, "0,0")
    details = crew.bo.get(ridge).body
    since = checkpoint()
    expect crew.bo.patch(ridge, `{"kind": "joint"}`).body == details.replace("bedding", "joint")
    expect net_of(crew.bo, ridge).caption()[1] == "9 joint readings, spacing 90°"
    wait(1m)
    expect jobs_run(since) == 0
  })
}

test "a watcher is told of a new name, kind or spacing, even if the status stays done" {
  with_crew(crew => {
    Crew { bo, cy, .. } = crew
    ridge = crew.beds(9, "0,0", "Rigde")
    crew.correct(crew.beds(9, "0,0"), `{"spacing": 45}`)
    events = cy.stream("{ridge}/events")
    expect events.next(10s).contains("changed")

    for body in [`{"name": "Ridge"}`, `{"kind": "joint"}`, `{"spacing": 45}`] {
      expect bo.patch(ridge, body).text_at("status") == "done"
      expect events.next(10s).contains("changed")
      for again in [body, "\{}"] { expect bo.patch(ridge, again).status() == 200 }
      expect events.next(5s).end is :gave_up
    }

    set_disk_fault(:slow(2s))
    _ = bo.patch(ridge, `{"spacing": 30}`)
    for status in ["queued", "running", "done"] {
      expect events.next(10s).contains("changed")
      expect cy.get(ridge).text_at("status") == status
    }
  })
}

test "a watcher is told of a name that's changed straight back" {
  with_crew(crew => {
    ridge = crew.beds(9, "0,0")
    events = crew.cy.stream("{ridge}/events")
    expect events.next(10s).contains("changed")

    // In some runs, both are saved before the stream next looks.
    bodies = [`{"name": "Crest"}`, `{"name": "Ridge"}`]
    replies = simulate(only: [], () => tasks.map(bodies, body => crew.bo.patch(ridge, body)))
    expect replies.all(reply => reply.status() == 200)
    expect events.next(10s).contains("changed")
  })
}

// Returns the result of six readings 90/0 that are uploaded to another team with these values.
fn Crew.uploaded_result(self, kind: Str, spacing: Str) -> Result {
  result_of(@cy, contoured(@cy, found_team(@cy), file_of([(6, "90,0")]), spacing, kind))
}

test "corrections that are sent at once each change their own field" {
  with_crew(crew => {
    Crew { lead, bo, .. } = crew
    expected = crew.uploaded_result("fold_axis", "45")
    hinges = crew.beds(6, "90,0")
    sent = [(bo, `{"kind": "fold_axis"}`), (lead, `{"spacing": 45}`), (bo, `{"name": "Hinges"}`)]
    simulate(only: [], () => {
      statuses = tasks.map(sent, ((client, body)) => client.patch(hinges, body).status())
      expect statuses == [200, 200, 200]
      wait(1s)
    })

    expect bo.get(hinges).contains(`"name":"Hinges","kind":"fold_axis","spacing":45`)
    expect result_of(bo, hinges) == expected
  })
}

test "a dataset that's changed while it's queued or running gets the result of its last values" {
  (delay, spacing) = (each(0s, 1s, 3s, 5s), each("90", "45", "30"))
  with_crew(crew => {
    expected = crew.uploaded_result("bedding", spacing)
    beds = crew.beds(6, "90,0")
    set_disk_fault(:slow(2s))
    expect crew.bo.patch(beds, `{"spacing": 45}`).text_at("status") == "queued"
    wait(delay)
    _ = tasks.all(
      () => crew.bo.patch(beds, `{"spacing": 60}`),
      () => {
        wait(100ms)
        crew.correct(beds, "\{\"spacing\": {spacing}}")
      },
    )

    expect result_of(crew.bo, beds) == expected
    wait(1m)
    expect result_of(crew.bo, beds) == expected
  })
}

test "a correction that races a deletion doesn't bring the dataset back" {
  with_crew(crew => {
    ridge = crew.beds(9, "0,0")
    (changed, deleted) = simulate(only: [], () => {
      tasks.all(() => crew.bo.patch(ridge, `{"spacing": 45}`), () => crew.lead.delete(ridge))
    })

    expect changed.status() is 200 | 404 and deleted.status() == 204
    wait(1m)
    expect crew.bo.get(ridge).status() == 404

    // Neither result is left behind.
    for spacing in ["90", "45"] {
      expect upload(crew.bo, crew.team, file_of([(9, "0,0")]), spacing).text_at("status")
        == "queued"
    }
  })
}

// Each run has a different crash, power loss, full disk or failed sync.
test "whatever fails, a correction is made whole or not at all, and the dataset is contoured" {
  set_time_limit(5m)
  with_crew(crew => {
    hinges = crew.beds(6, "90,0")
    reply = simulate(() => {
      sent = crew.bo.patch(hinges, `{"kind": "fold_axis", "name": "Hinges"}`)
      wait(1s)
      sent
    })

    await_done(crew.bo, hinges)
    shown = crew.bo.get(hinges)
    found = (shown.text_at("kind"), result_of(crew.bo, hinges).counts())
    if reply.end is :status(200) or shown.text_at("name") == "Hinges" {
      expect shown.text_at("name") == "Hinges" and found == ("fold_axis", [0, 6, 0, 6, 0])
    } else {
      expect found == ("bedding", [0, 0, 0, 0, 6])
    }
  })
}
