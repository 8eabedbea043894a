// These tests run the real server on a simulated network, disk and clock.
import server/access_test { Customer }
import server/request_search
import server/scenarios { anonymous }
import ./clients { found_team, log_in, sign_up }

fn with_server(scenario: fn()) { scenarios.run(main, scenario) }

test "a member founds up to 20 teams, and leads them" with scenarios {
  with_server(() => {
    ann = sign_up("ann")
    expect anonymous().post("/teams", `{"name":"Moine"}`).status() == 401
    expect ann.post("/teams", `{"name":" "}`).status() == 400
    for _ in 0..20 {
      expect ann.post("/teams", `{"name":"Moine"}`).text_at("role") == "lead"
    }

    expect ann.post("/teams", `{"name":"Moine"}`).status() == 409
  })
}

// Creates one team, with a client for each way into it. The next tests find each route by
// themselves.
fn set_up_team(name: Str) -> Customer {
  lead = sign_up(name)
  _ = found_team(lead)
  Customer { people: [lead, log_in(name)] }
}

test "each route keeps teams apart" with scenarios {
  set_time_limit(5m)
  access_test.run(with_server, set_up_team)
}

// This sends thousands of generated requests, and fails if one breaks a rule in state.stet, causes
// a panic or gets a 500.
test "no sequence of requests breaks a rule" (seed: request_search.Seed) with scenarios {
  request_search.run(with_server, seed, set_up_team)
}
