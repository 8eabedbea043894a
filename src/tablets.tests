// Scenes with tablets and their keys.
import server/scenarios
import ./clients {
  add_member, await_done, end_day, found_team, path_of, sign_up, tablet_with, three_beds, upload,
}
import ./scenes { with_server, with_team }

with scenarios

test "a tablet submits for its team, and can do nothing else" {
  with_team((ann, team) => {
    key = clients.create_key(ann, team)
    tablet = tablet_with("ann", key)
    dataset = path_of(team, end_day(tablet))
    await_done(ann, dataset)
    expect ann.get(dataset).text_at("submitted_by") == "key:{key.text_at("id")}"
    expect upload(ann, team, three_beds).text_at("status") == "done"

    expect end_day(tablet, last_dip: 91).text_at("field") == "readings[2].dip"
    expect end_day(ann).status() == 401
    for path in ["/teams", dataset, "{dataset}/result"] { expect tablet.get(path).status() == 401 }

    expect ann.delete("{team}/keys/{key.text_at("id")}").status() == 204
    expect end_day(tablet).status() == 401
  })
}

test "a key ends when its maker stops being a lead" {
  with_server(() => {
    (ann, bo) = (sign_up("ann"), sign_up("bo"))
    team = found_team(ann)
    seat = add_member(ann, team, bo, "lead")
    (anns, bos) = (
      tablet_with("ann", clients.create_key(ann, team)),
      tablet_with("bo", clients.create_key(bo, team)),
    )
    expect ann.put(seat, `{"role":"member"}`).status() == 200
    expect end_day(bos).status() == 401 and end_day(anns).status() == 201
    expect clients.create_key(bo, team).status() == 403
  })
}

test "only a lead lists the keys, which aren't shown again, and making one needs the password" {
  with_team((ann, team) => {
    (bob, xan) = (sign_up("bob"), sign_up("xan"))
    _ = add_member(ann, team, bob)
    key = clients.create_key(ann, team)
    listed = ann.get("{team}/keys")
    expect listed.text_at("keys.0.id") == key.text_at("id")
    expect listed.text_at("keys.0.label") == "ann's tablet"
    expect not listed.contains(key.text_at("key"))

    bobs = bob.get("{team}/keys")
    expect bobs.status() == 403 and bobs.text_at("error") == "not_a_lead"
    expect xan.get("{team}/keys").status() == 404

    for body in [`{"label":"Spare","password":"not her password"}`, `{"label":"Spare"}`] {
      refused = ann.post("{team}/keys", body)
      expect refused.status() == 403 and refused.text_at("error") == "bad_password"
    }

    expect ann.get("{team}/keys").int_at("keys.size") == 1
  })
}
