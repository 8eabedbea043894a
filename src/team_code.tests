// These scenes run the real server, with and without a team code.
import json
import server/scenarios {
  Reply, TestClient, anonymous, checkpoint, count_writes_containing, run_command, start,
}
import ./clients {
  add_member, await_done, contoured, create_key, end_day, found_team, path_of, sign_up, tablet_with,
  three_beds, under,
}
import ./main
import ./scenes { with_server }

const granite = "granite-and-gneiss"

fn with_code(scene: fn()) {
  scenarios.run(main.main, settings: ["TEAM_CODE={granite}"], scene)
}

fn found_with(client: TestClient, code: Str) -> Reply {
  client.post("/teams", json.object().put("name", "Lewisian").put("code", code).finish())
}

// These are JSON.
const other_values: List<Text> = ["null", "7", "true", "[\"{granite}\"]", `{}`]

fn found_with_json(client: TestClient, code: Str) -> Reply {
  client.post("/teams", "\{\"name\":\"Lewisian\",\"code\":{code}}")
}

test "with no team code, anyone founds a team, and a code is ignored" with scenarios {
  with_server(() => {
    ann = sign_up("ann")
    expect ann.post("/teams", `{"name":"Moine"}`).status() == 201
    expect found_with(ann, "anything").status() == 201
    for value in other_values { expect found_with_json(ann, value).status() == 201 }
  })
}

test "only the exact code founds a team, and it's never shown, logged or saved" with scenarios {
  with_code(() => {
    since = checkpoint()
    bob = under("first", sign_up("bob"))
    expect found_with(anonymous(), granite).status() == 401
    expect anonymous().post("/teams", `{"name":"Lewisian"}`).status() == 401

    near_misses: List<Text> = [
      "",
      "granite-and-gneis",
      "granite-and-gneisss",
      "Granite-and-gneiss",
      " {granite}",
    ]
    refusals = [bob.post("/teams", `{"name":"Lewisian"}`)]
      + near_misses.map(code => found_with(bob, code))
      + other_values.map(value => found_with_json(bob, value))
    for refusal in refusals {
      expect refusal.status() == 403 and not refusal.contains(granite)
    }

    expect bob.get("/teams").int_at("teams.size") == 0

    malformed = bob.post("/teams", json.object().put("name", " ").put("code", granite).finish())
    expect malformed.status() == 400 and not malformed.contains(granite)

    founded = found_with(bob, granite)
    expect founded.status() == 201 and not founded.contains(granite)

    // A retry gets the same team.
    expect found_with(bob, granite).body == founded.body
    expect bob.get("/teams").int_at("teams.size") == 1
    expect since.places_reached(granite).is_empty() and count_writes_containing(granite) == 0
  })
}

test "setting or changing the code affects nothing but founding" with scenarios {
  with_server(() => {
    ann = sign_up("ann")
    team = found_team(ann)
    tablet = tablet_with("ann", create_key(ann, team))

    start(["TEAM_CODE={granite}"])
    bob = sign_up("bob")
    expect ann.post("/teams", `{"name":"Moine"}`).status() == 403
    _ = add_member(ann, team, bob)
    _ = contoured(bob, team, three_beds)
    await_done(bob, path_of(team, end_day(tablet, last_dip: 70)))
    expect found_with(bob, granite).status() == 201

    start(["TEAM_CODE=sixteen--letters"])
    expect found_with(bob, granite).status() == 403
    expect found_with(bob, "sixteen--letters").status() == 201
    expect bob.get("/teams").int_at("teams.size") == 3
    await_done(bob, path_of(team, end_day(tablet, last_dip: 60)))
  })
}

test "a code's length is in bytes, and its spaces count" with scenarios {
  scenarios.run(main.main, settings: ["TEAM_CODE= ééééééé "], () => {
    bob = sign_up("bob")
    expect found_with(bob, "ééééééé").status() == 403
    expect found_with(bob, " ééééééé ").status() == 201
  })
}

test "a short code stops the server before it saves anything" with scenarios {
  code = each("", "fifteen-letters")
  scenarios.run(main.main, autostart: false, () => {
    ended = run_command("TEAM_CODE={code}")
    expect ended.exit_code == 2
    expect ended.stderr.trim() == "error: TEAM_CODE: must have at least 16 bytes"
    expect count_writes_containing("") == 0
  })
}
