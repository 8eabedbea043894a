// These tests find every route by themselves. Other scenes go in the file for their subject.
import json
import server/access_test { Customer }
import server/request_search
import server/scenarios
import ./clients {
  add_member, await_done, contoured, create_key, end_day, tablet_with, found_team, id_of, path_of,
  sign_up, three_beds,
}
import ./scenes { with_server }

// Creates one team, with a client for each way into it.
fn set_up_team(name: Str) -> Customer {
  (lead, member, spare) = (sign_up(name), sign_up("{name}-member"), sign_up("{name}-spare"))
  team = found_team(lead)
  _ = add_member(lead, team, member)
  spare_seat = add_member(lead, team, spare, "lead")
  dataset = contoured(lead, team, three_beds, "90")
  for route in ["contours", "net.svg", "view"] {
    _ = lead.get("{dataset}/{route}?interval=1&dots=1&beside={id_of(dataset)}")
  }

  // Other teams will give their own datasets this name. A file name would turn an apostrophe into
  // an underscore, and the access test would then take their own words for a leak.
  _ = lead.patch(dataset, json.object().put("name", "{name} ridge").put("spacing", 60).finish())
  await_done(lead, dataset)

  tablet = tablet_with(name, create_key(lead, team))
  await_done(lead, path_of(team, end_day(tablet)))
  Customer {
    people: [lead, member, tablet],
    refused: [
      (member, "PUT /teams/:team/members/:id"),
      (member, "/teams/:team/keys/*"),
      (tablet, "/teams/*"),
    ],
    leavers: [(spare, lead.new_request("DELETE", spare_seat, ""))],
  }
}

test "each route keeps teams apart" with scenarios {
  set_time_limit(5m)

  // A person may be in several teams, so any lead who is given their id may add them.
  access_test.run(with_server, set_up_team, [:shared_input("PUT /teams/:team/members/:id", "id")])
}

// This sends thousands of generated requests, and fails if one breaks a rule in state.stet, causes
// a panic or gets a 500.
test "no sequence of requests breaks a rule" (seed: request_search.Seed) with scenarios {
  request_search.run(with_server, seed, set_up_team)
}
