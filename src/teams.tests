// Scenes in which teams are founded, and people join and leave them.
import tasks
import server/scenarios { anonymous }
import ./clients { add_member, found_team, sign_up }
import ./scenes { with_server }

with scenarios

test "a member founds up to 20 teams, and leads them" {
  with_server(() => {
    ann = sign_up("ann")
    expect anonymous().post("/teams", `{"name":"Moine"}`).status() == 401
    expect ann.post("/teams", `{"name":" "}`).status() == 400
    for _ in 0..20 {
      expect ann.post("/teams", `{"name":"Moine"}`).text_at("role") == "lead"
    }

    expect ann.post("/teams", `{"name":"Moine"}`).status() == 409
  })
}

test "leads manage a team's members, and anyone but the last lead may leave" {
  with_server(() => {
    (ann, bo) = (sign_up("ann"), sign_up("bo"))
    team = found_team(ann)
    expect bo.get("{team}/members").status() == 404
    expect ann.put("{team}/members/bo", `{"role":"member"}`).status() == 404

    bo_seat = add_member(ann, team, bo)
    ann_seat = "{team}/members/{bo.get("{team}/members").text_at("members.0.id")}"
    expect bo.get("/teams").text_at("teams.0.name") == "ann's team"
    expect bo.put(bo_seat, `{"role":"lead"}`).status() == 403
    expect bo.delete(ann_seat).status() == 403
    expect ann.delete(ann_seat).status() == 409
    expect ann.put(ann_seat, `{"role":"member"}`).status() == 409

    expect bo.delete(bo_seat).status() == 204
    expect bo.get("/teams").int_at("teams.size") == 0
  })
}

test "when both leads leave at once, one has to stay" {
  with_server(() => {
    leads = [sign_up("ann"), sign_up("bo")]
    team = found_team(leads[0])
    seats = leads.map(lead => add_member(leads[0], team, lead, "lead"))
    statuses = simulate(only: [], () => tasks.map_index(2, i => leads[i].delete(seats[i]).status()))
    expect statuses.has(204) and statuses.has(409)
  })
}
