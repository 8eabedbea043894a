// Scenes in which one team tries to learn about another's data. The access test in main.tests knows
// a leak by a name or an id, and these also notice a status, a refusal or a table of numbers.
import server/scenarios { anonymous, wait }
import server/two_worlds
import ./clients {
  add_member, await_done, contoured, create_key, found_team, path_of, sign_up, tablet_with,
  three_beds, upload,
}
import ./scenes { with_server }

with scenarios

const other_beds = "dip_direction,dip\n0,0\n10,5\n200,60\n210,65\n"

// At spacing 90, every node counts all of these, so their levels have no lines to add coordinates
// to the next scene's words.
const close_beds = "dip_direction,dip\n225,55\n220,50\n230,60\n"

// After the scene, the outsiders call every route with every id and word that it had. That takes
// time by the cube of their number, so keep it short.
test "another team can't tell that we've contoured the readings that it submits" {
  set_time_limit(10m)
  two_worlds.run(with_server, worlds => {
    (ann, bo) = (sign_up("ann"), sign_up("bo"))
    (anns_team, bos_team) = (found_team(ann), found_team(bo))
    key = create_key(bo, bos_team)
    _ = worlds.secretly(owner: ann, outsiders: [bo], () => upload(ann, anns_team, close_beds, "90"))
    wait(1s)
    _ = upload(bo, bos_team, close_beds, "90")
    wait(1s)

    // The test can't make up these requests.
    _ = bo.delete("{bos_team}/keys/{key.text_at("id")}")
    _ = bo.delete("{bos_team}/members/{bo.get("/me").text_at("id")}")
  })
}

test "grids, levels and events are a team's own" {
  with_server(() => {
    (ann, bo, cy) = (sign_up("ann"), sign_up("bo"), sign_up("cy"))
    (anns_team, bos_team) = (found_team(ann), found_team(bo))
    tablet = tablet_with("ann", create_key(ann, anns_team))
    sent = upload(ann, anns_team, three_beds)
    (anns, bos) = (path_of(anns_team, sent), contoured(bo, bos_team, other_beds))
    await_done(ann, anns)
    expect ann.delete(add_member(ann, anns_team, cy)).status() == 204

    // Sigma is 3/4 for three readings, and 12/13 for four.
    expect ann.get("{anns}/levels.csv").body.lines()[1] == "1,0.75"
    expect bo.get("{bos}/levels.csv").body.lines()[1] == "1,0.923077"

    for part in ["", "/events", "/result", "/grid.csv", "/levels.csv", "/readings.csv"] {
      no_such = bo.get("{bos_team}/datasets/{"0".repeat(32)}{part}")
      for refused in [
        bo.get("{anns}{part}"),
        bo.get("{path_of(bos_team, sent)}{part}"),
        cy.get("{anns}{part}"),
      ] {
        expect refused.status() == 404 and refused.body == no_such.body
      }

      for client in [anonymous(), tablet] { expect client.get("{anns}{part}").status() == 401 }
    }

    // Nothing that Ann does with the same readings reaches Bo's stream.
    events = bo.stream("{bos}/events")
    expect events.next(10s).contains("changed")
    expect ann.delete(contoured(ann, anns_team, other_beds)).status() == 204
    expect events.next(10s).end is :gave_up
  })
}
