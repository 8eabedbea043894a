// These tests run the real server on a simulated network, disk and clock.
import json
import tasks
import server/access_test { Customer }
import server/request_search
import server/scenarios { anonymous, kill, start }
import ./clients {
  add_member, await_done, contoured, create_key, end_day, tablet_with, found_team, id_of, log_in,
  path_of, sign_up, three_beds, upload,
}
import ./replies { dataset_count }
import ./scenes { with_server }

test "a session lasts from logging in to logging out" with scenarios {
  with_server(() => {
    _ = sign_up("ann")
    ann = log_in("ann")
    expect ann.get("/teams").status() == 200
    expect ann.post("/logout", "").status() == 204
    expect ann.get("/teams").status() == 401
  })
}

test "a member founds up to 20 teams, and leads them" with scenarios {
  with_server(() => {
    ann = sign_up("ann")
    expect anonymous().post("/teams", `{"name":"Moine"}`).status() == 401
    expect ann.post("/teams", `{"name":" "}`).status() == 400
    for _ in 0..20 {
      expect ann.post("/teams", `{"name":"Moine"}`).text_at("role") == "lead"
    }

    expect ann.post("/teams", `{"name":"Moine"}`).status() == 409
  })
}

test "leads manage a team's members, and anyone but the last lead may leave" with scenarios {
  with_server(() => {
    (ann, bo) = (sign_up("ann"), sign_up("bo"))
    team = found_team(ann)
    expect bo.get("{team}/members").status() == 404
    expect ann.put("{team}/members/bo", `{"role":"member"}`).status() == 404

    bo_seat = add_member(ann, team, bo)
    ann_seat = "{team}/members/{bo.get("{team}/members").text_at("members.0.id")}"
    expect bo.get("/teams").text_at("teams.0.name") == "ann's team"
    expect bo.put(bo_seat, `{"role":"lead"}`).status() == 403
    expect bo.delete(ann_seat).status() == 403
    expect ann.delete(ann_seat).status() == 409
    expect ann.put(ann_seat, `{"role":"member"}`).status() == 409

    expect bo.delete(bo_seat).status() == 204
    expect bo.get("/teams").int_at("teams.size") == 0
  })
}

test "when both leads leave at once, one has to stay" with scenarios {
  with_server(() => {
    leads = [sign_up("ann"), sign_up("bo")]
    team = found_team(leads[0])
    seats = leads.map(lead => add_member(leads[0], team, lead, "lead"))
    statuses = simulate(only: [], () => tasks.map_index(2, i => leads[i].delete(seats[i]).status()))
    expect statuses.has(204) and statuses.has(409)
  })
}

test "teammates see an upload, newest first, even after a crash" with scenarios {
  with_server(() => {
    (ann, bo, cy) = (sign_up("ann"), sign_up("bo"), sign_up("cy"))
    team = found_team(ann)
    _ = add_member(ann, team, bo)
    dataset = path_of(team, upload(ann, team, three_beds))
    _ = upload(bo, team, three_beds, "10", "joint")
    expect upload(cy, team, three_beds).status() == 404

    kill()
    start([])
    shown = bo.get(dataset)
    expect shown.text_at("name") == "ann's outcrop" and shown.int_at("reading_count") == 3
    expect cy.get(dataset).status() == 404

    first = bo.get("{team}/datasets?limit=1")
    expect first.text_at("datasets.0.kind") == "joint" and first.int_at("datasets.0.spacing") == 10
    second = bo.get("{team}/datasets?limit=1&from={first.text_at("next")}")
    expect second.text_at("datasets.0.id") == shown.text_at("id")
  })
}

test "a bad upload says what's wrong, and saves nothing" with scenarios {
  with_server(() => {
    ann = sign_up("ann")
    team = found_team(ann)
    for spacing in ["0", "91", "2.5", ""] {
      expect upload(ann, team, three_beds, spacing).text_at("field") == "spacing"
    }

    expect upload(ann, team, three_beds, kind: "fault").text_at("field") == "kind"
    expect upload(ann, team, "{three_beds}10,95\n").text_at("message").contains("line 5")
    expect upload(ann, team, "dip_direction,dip\n").status() == 400
    expect dataset_count(ann, team) == 0
  })
}

test "a file with ditto marks is refused, and adds no dataset" with scenarios {
  with_server(() => {
    ann = sign_up("ann")
    team = found_team(ann)
    _ = contoured(ann, team, three_beds)
    listed = ann.get("{team}/datasets").body

    reply = upload(ann, team, "dip_direction,rock,dip\n120,sandstone,30\n40,\",85\n300,\",10\n")
    expect reply.status() == 400
    expect reply.text_at("message").starts_with("line 3 ")
    expect reply.text_at("message").contains("a cell can't span lines")
    expect ann.get("{team}/datasets").body == listed
  })
}

test "a lone CR refuses a file even between quotes, and CR LF doesn't" with scenarios {
  with_server(() => {
    ann = sign_up("ann")
    team = found_team(ann)
    for file in [
      "dip_direction,note,dip\n120,\",30\r130,\",40\n",
      "dip_direction,dip,note\n120,30,\"\r130,40,\"\n",
      "dip_direction,dip,note\n120,30,\"a\rb\"\n",
    ] {
      reply = upload(ann, team, file)
      expect reply.status() == 400 and reply.text_at("message").contains("line 2")
    }

    expect dataset_count(ann, team) == 0

    accepted = upload(ann, team, "dip_direction,dip,note\r\n120,30,\"a, b\"\r\n130,40,x\n")
    expect ann.get("{path_of(team, accepted)}/readings.csv").body.lines()
      == ["dip_direction,dip", "120,30", "130,40"]
  })
}

test "an upload is queued at once, and contoured in the background" with scenarios {
  with_server(() => {
    ann = sign_up("ann")
    team = found_team(ann)
    submitted = upload(ann, team, three_beds)
    expect submitted.status() == 201 and submitted.text_at("status") == "queued"
    await_done(ann, path_of(team, submitted))
  })
}

test "a tablet submits for its team, and can do nothing else" with scenarios {
  with_server(() => {
    ann = sign_up("ann")
    team = found_team(ann)
    key = create_key(ann, team)
    tablet = tablet_with("ann", key)
    dataset = path_of(team, end_day(tablet))
    await_done(ann, dataset)
    expect ann.get(dataset).text_at("submitted_by") == "key:{key.text_at("id")}"
    expect upload(ann, team, three_beds).text_at("status") == "done"

    expect end_day(tablet, last_dip: 91).text_at("field") == "readings[2].dip"
    expect end_day(ann).status() == 401
    for path in ["/teams", dataset, "{dataset}/result"] { expect tablet.get(path).status() == 401 }

    expect ann.delete("{team}/keys/{key.text_at("id")}").status() == 204
    expect end_day(tablet).status() == 401
  })
}

test "a tablet that retries under one idempotency key adds one dataset" with scenarios {
  with_server(() => {
    ann = sign_up("ann")
    team = found_team(ann)
    tablet = tablet_with("ann", create_key(ann, team)).with_header("idempotency-key", "monday")
    expect end_day(tablet).text_at("id") == end_day(tablet).text_at("id")
    expect dataset_count(ann, team) == 1
  })
}

test "a key ends when its maker stops being a lead" with scenarios {
  with_server(() => {
    (ann, bo) = (sign_up("ann"), sign_up("bo"))
    team = found_team(ann)
    seat = add_member(ann, team, bo, "lead")
    (anns, bos) =
      (tablet_with("ann", create_key(ann, team)), tablet_with("bo", create_key(bo, team)))
    expect ann.put(seat, `{"role":"member"}`).status() == 200
    expect end_day(bos).status() == 401 and end_day(anns).status() == 201
    expect create_key(bo, team).status() == 403
  })
}

test "a browser signs in, posts the upload form, and is shown the download" with scenarios {
  with_server(() => {
    ann = sign_up("ann")
    team = "/teams/{ann.post("/teams", `{"name":"<Moine>"}`).text_at("id")}"
    var browser = anonymous().with_header("accept", "text/html,*/*;q=0.8").with_cookies()
    expect browser.get("/").contains(`action="/login"`)
    expect browser.post("/login", "name=ann&password=ann+password").contains("{team}/upload")

    posted = upload(ann.with_header("accept", "text/html,*/*;q=0.8"), team, three_beds)
    expect posted.status() == 303 and posted.header("location") == "{team}/upload"
    dataset = "{team}/datasets/{ann.get("{team}/datasets").text_at("datasets.0.id")}"
    await_done(ann, dataset)
    shown = browser.get("{team}/upload").body
    expect shown.contains("<h1>&lt;Moine&gt;</h1>") and shown.contains("{dataset}/grid.csv")

    // Another site's form can't use the cookie.
    expect browser.post_cross_site("/logout", "").status() == 403
  })
}

// Creates one team, with a client for each way into it. The next tests find each route by
// themselves.
fn set_up_team(name: Str) -> Customer {
  (lead, member, spare) = (sign_up(name), sign_up("{name}-member"), sign_up("{name}-spare"))
  team = found_team(lead)
  _ = add_member(lead, team, member)
  spare_seat = add_member(lead, team, spare, "lead")
  dataset = contoured(lead, team, three_beds, "90")
  for route in ["contours", "net.svg", "view"] {
    _ = lead.get("{dataset}/{route}?interval=1&dots=1&beside={id_of(dataset)}")
  }

  // Other teams will give their own datasets this name. A file name would turn an apostrophe into
  // an underscore, and the access test would then take their own words for a leak.
  _ = lead.patch(dataset, json.object().put("name", "{name} ridge").put("spacing", 60).finish())
  await_done(lead, dataset)

  tablet = tablet_with(name, create_key(lead, team))
  await_done(lead, path_of(team, end_day(tablet)))
  Customer {
    people: [lead, member, tablet],
    refused: [
      (member, "PUT /teams/:team/members/:id"),
      (member, "/teams/:team/keys/*"),
      (tablet, "/teams/*"),
    ],
    leavers: [(spare, lead.new_request("DELETE", spare_seat, ""))],
  }
}

test "each route keeps teams apart" with scenarios {
  set_time_limit(5m)

  // A person may be in several teams, so any lead who is given their id may add them.
  access_test.run(with_server, set_up_team, [:shared_input("PUT /teams/:team/members/:id", "id")])
}

// This sends thousands of generated requests, and fails if one breaks a rule in state.stet, causes
// a panic or gets a 500.
test "no sequence of requests breaks a rule" (seed: request_search.Seed) with scenarios {
  request_search.run(with_server, seed, set_up_team)
}
