// Scenes that follow datasets from the upload to the result.
import tasks
import server/scenarios { becomes_true, checkpoint, kill, power_loss, set_disk_fault, start, wait }
import ./clients {
  add_member, await_done, contoured, file_of, found_team, jobs_run, path_of, sign_up, three_beds,
  upload,
}
import ./model
import ./replies { Level, Parameters, result_of }
import ./scenes { with_server, with_team }

with scenarios

test "an upload is queued at once, and contoured in the background" {
  with_team((ann, team) => {
    submitted = upload(ann, team, three_beds)
    expect submitted.status() == 201 and submitted.text_at("status") == "queued"
    await_done(ann, path_of(team, submitted))
  })
}

test "the result that's sent follows Kamb's rule, and has the plain model's counts" {
  kind = each("bedding", "joint", "fold_axis")
  pairs = List.filled_by(91, i => (F64(i * 37 % 140), F64(i * 15 % 105)))
  rows = pairs.map(((direction, dip)) => "{direction},{dip}\n").join("")
  with_team((ann, team) => {
    dataset = path_of(team, upload(ann, team, "dip_direction,dip\n{rows}", "15", kind))
    await_done(ann, dataset)
    found = result_of(ann, dataset)

    expect found.parameters == Parameters {
      reading_count: 91,
      spacing: 15,
      area_fraction: 0.09,
      expected_count: 8.19,
      sigma: 2.73,
    }

    expect found.nodes.size == 24 + 24 + 20 + 16 + 12 + 8 + 1
    for node in found.nodes {
      expect node.count == model.count(pairs, kind != "fold_axis", node.trend, node.plunge)
    }

    peak = found.counts().max() else 0
    expect found.levels.size == peak * 100 / 273
    for i, level in found.levels {
      expect level == Level { sigmas: i + 1, count: F64((i + 1) * 273) / 100.0 }
    }
  })
}

// All but one of the readings are on the edge of the node's circle, and the last is a millionth of
// a degree past it. The edge is exact for 3, 9 and 63 readings, and within 1e-16 for 1,000.
test "an uploaded reading on the circle's edge counts once, and the next one out doesn't" {
  with_team((ann, team) => {
    for (size, node, on_edge, past_edge) in [
      (3, "0,0,", "60,60", "60,60.000001"),
      (9, "0,40,", "180,20", "180,20.000001"),
      (9, "90,0,", "210,0", "209.999999,0"),
      (63, "0,60,", "60,60", "60.000001,60"),
      (1_000, "90,40,", "94.371257,33.190122", "94.371258,33.190122"),
    ] {
      file = "trend,plunge\n{"{on_edge}\n".repeat(size - 1)}{past_edge}\n"
      dataset = path_of(team, upload(ann, team, file, "20", "fold_axis"))
      await_done(ann, dataset)
      rows = ann.get("{dataset}/grid.csv").body.lines().filter(row => row.starts_with(node))
      expect rows.map(row => row.split(',').get(4)?.to_int()) == [some(size - 1)]
    }
  })
}

test "the same readings and spacing get the same result and no new job, even after a restart" {
  with_server(() => {
    (ann, bo) = (sign_up("ann"), sign_up("bo"))
    team = found_team(ann)
    _ = add_member(ann, team, bo)
    since = checkpoint()
    first = ann.get("{contoured(ann, team, three_beds)}/result").body
    kill()
    start([])

    again = upload(bo, team, "Dip;Dip direction\n80;270\n35,0;100\n30;090\n")
    expect again.text_at("status") == "done"
    expect bo.get("{path_of(team, again)}/result").body == first.replace("ann's", "bo's")
    wait(1m)
    expect jobs_run(since) == 1

    // Another spacing or another team has a job of its own.
    _ = contoured(ann, team, three_beds, "45")
    _ = contoured(bo, found_team(bo), three_beds)
    expect jobs_run(since) == 3
  })
}

test "teammates who submit the same readings at once share one job" {
  with_server(() => {
    team_members = [sign_up("ann"), sign_up("bo"), sign_up("cy")]
    ann = team_members[0]
    team = found_team(ann)
    for member in team_members[1..] { _ = add_member(ann, team, member) }
    since = checkpoint()
    replies =
      simulate(only: [], () => tasks.map(team_members, member => upload(member, team, three_beds)))
    for reply in replies { await_done(ann, path_of(team, reply)) }
    wait(10s)
    expect jobs_run(since) == 1
  })
}

// Each run has a different crash, power loss, full disk or failed sync.
test "whatever fails, an accepted dataset is contoured, and correctly" {
  set_time_limit(5m)
  with_server(() => {
    ann = sign_up("ann")
    (team, calm_team) = (found_team(ann), found_team(ann))
    expected = ann.get("{contoured(ann, calm_team, three_beds, "90")}/result").body
    reply = simulate(() => {
      sent = upload(ann, team, three_beds, "90")
      wait(1s)
      sent
    })

    saved = ann.get("{team}/datasets")
    if reply.end is :status(201) { expect saved.text_at("datasets.0.id") == reply.text_at("id") }
    for i in 0..saved.int_at("datasets.size") {
      dataset = "{team}/datasets/{saved.text_at("datasets.{i}.id")}"
      await_done(ann, dataset)
      expect ann.get("{dataset}/result").body == expected
    }
  })
}

test "one team's backlog doesn't hold up another team, and outlasts a power loss" {
  with_server(() => {
    (ann, bo) = (sign_up("ann"), sign_up("bo"))
    (busy_team, quiet_team) = (found_team(ann), found_team(bo))

    // Counting takes no simulated time, so a slow disk is what makes the jobs pile up.
    set_disk_fault(:slow(1s))
    backlog = tasks.map_index(20, i => {
      path_of(busy_team, upload(ann, busy_team, "dip_direction,dip\n{i},45\n", "90"))
    })

    _ = contoured(bo, quiet_team, three_beds)
    waiting = backlog.filter(dataset => ann.get(dataset).text_at("status") == "queued")
    expect waiting.size >= 10
    expect ann.get("{waiting[waiting.size - 1]}/result").text_at("error") == "not_finished"

    power_loss()
    set_disk_fault(:ok)
    start([])
    for dataset in backlog { await_done(ann, dataset) }
  })
}

test "two datasets are compared node by node, each in its own sigmas" {
  with_team((ann, team) => {
    // Sigma is 1.5 for the nine flat beds, and 2 for the eighteen upright ones.
    flat = contoured(ann, team, file_of([(9, "0,0")]), "90")
    upright = upload(ann, team, file_of([(18, "0,90")]), "90")
    await_done(ann, path_of(team, upright))

    both = ann.get("{flat}/compare/{upright.text_at("id")}")
    expect both.text_at("left.parameters.sigma") == "1.5" and both.int_at("right.levels.size") == 9
    expect both.json_at("nodes.0.left") == `{"count":0,"sigmas":0}`
    expect both.json_at("nodes.0.right") == `{"count":18,"sigmas":9}`
    expect both.json_at("nodes.4.left") == `{"count":9,"sigmas":6}`
    expect List.filled_by(5, i => both.int_at("nodes.{i}.difference")) == [-9, 0, -9, 0, 6]

    finer = upload(ann, team, three_beds, "45")
    await_done(ann, path_of(team, finer))
    expect ann.get("{flat}/compare/{finer.text_at("id")}").text_at("error") == "different_spacing"

    // Even a member of both teams can't reach one's dataset through the other.
    elsewhere = upload(ann, found_team(ann), three_beds, "90")
    expect ann.get("{flat}/compare/{elsewhere.text_at("id")}").status() == 404
  })
}

test "the grid, the levels and the readings download as spreadsheets" {
  with_team((ann, team) => {
    // Sigma is 0.75, and the circle's radius is 75.5 degrees.
    dataset = contoured(ann, team, "dip_direction,dip\n90,90\n100,80.25\n0,0\n", "90")
    grid = ann.get("{dataset}/grid.csv")
    expect grid.header("content-type") == "text/csv; charset=utf-8"
    expect grid.header("content-disposition").starts_with("attachment")
    expect grid.body.lines() == [
      "trend,plunge,x,y,count,sigmas,level",
      "0,0,0,1,0,0,0",
      "90,0,1,0,2,2.666667,2",
      "180,0,0,-1,0,0,0",
      "270,0,-1,0,2,2.666667,2",
      "0,90,0,0,1,1.333333,1",
    ]

    expect ann.get("{dataset}/levels.csv").body == "level,count\r\n1,0.75\r\n2,1.5\r\n"

    readings = ann.get("{dataset}/readings.csv").body
    expect readings == "dip_direction,dip\r\n90,90\r\n100,80.25\r\n0,0\r\n"
    expect upload(ann, team, readings, "90").text_at("status") == "done"
  })
}

test "a teammate is told of each change of status, until they leave" {
  with_server(() => {
    (ann, bo) = (sign_up("ann"), sign_up("bo"))
    team = found_team(ann)
    seat = add_member(ann, team, bo)
    set_disk_fault(:slow(2s))
    dataset = path_of(team, upload(ann, team, three_beds))
    events = bo.stream("{dataset}/events")
    for status in ["queued", "running", "done"] {
      expect events.next(10s).contains("changed")
      expect bo.get(dataset).text_at("status") == status
    }

    expect ann.delete(seat).status() == 204
    expect events.next(10s).is_closed()
    for part in ["", "/events", "/result", "/grid.csv", "/levels.csv", "/readings.csv"] {
      expect bo.get("{dataset}{part}").status() == 404
    }
  })
}

test "a submitter or a lead deletes a dataset, and a shared result stays until the last one goes" {
  with_server(() => {
    (ann, bo) = (sign_up("ann"), sign_up("bo"))
    team = found_team(ann)
    _ = add_member(ann, team, bo)
    (anns, bos) = (contoured(ann, team, three_beds), contoured(bo, team, three_beds))
    expect bo.delete(anns).status() == 403
    expect bo.delete(bos).status() == 204 and bo.get(bos).status() == 404
    expect bo.get("{anns}/result").status() == 200

    expect ann.delete(contoured(bo, team, three_beds)).status() == 204
    expect ann.get("{anns}/result").status() == 200
    expect ann.delete(anns).status() == 204
    expect ann.get("{anns}/readings.csv").status() == 404

    // The result has gone too, so this needs a new job.
    again = upload(ann, team, three_beds)
    expect again.text_at("status") == "queued"
    await_done(ann, path_of(team, again))
  })
}

test "a dataset is contoured even if its twin is deleted while their job is under way" {
  with_team((ann, team) => {
    since = checkpoint()
    again = simulate(only: [], () => {
      first = path_of(team, upload(ann, team, three_beds))
      tasks.all(() => ann.delete(first), () => upload(ann, team, three_beds)).1
    })

    await_done(ann, path_of(team, again))
    wait(10s)
    expect ann.get("{path_of(team, again)}/result").int_at("parameters.reading_count") == 3
    expect jobs_run(since) is 1 | 2  // The deleted one may have been counted already.
  })
}
