// Scenes in which requests are sent again under an idempotency key.
import tasks
import server/scenarios { Reply, TestClient, kill, start, wait }
import ./clients { add_member, found_team, path_of, post_form, sign_up, upload }
import ./main

with scenarios

fn with_server(scene: fn()) { scenarios.run(main.main, scene) }

fn under(key: Str, member: TestClient) -> TestClient { member.with_header("idempotency-key", key) }

fn upload_row(member: TestClient, team: Str, row: Str, spacing: Str = "10") -> Reply {
  upload(member, team, "dip_direction,dip\n{row}\n", spacing, name: "Mon")
}

fn dataset_count(member: TestClient, team: Str) -> Int {
  member.get("{team}/datasets").int_at("datasets.size")
}

fn is_conflict(reply: Reply, code: Str) -> Bool {
  reply.status() == 409 and reply.text_at("error") == code
}

test "a retry of an upload gets the first reply, and any other upload under its key is refused" {
  with_server(() => {
    (ann, bob) = (sign_up("ann"), sign_up("bob"))
    (team, other_team) = (found_team(ann), found_team(ann))
    _ = add_member(ann, team, bob)
    script = under("u1", ann)
    first = upload_row(script, team, "120,30")
    expect first.status() == 201

    reordered = post_form(script, team, [
      :file("file", "a copy of monday.txt", "text/plain", "dip_direction,dip\n120,30\n"),
      :field("spacing", "10"),
      :field("kind", "bedding"),
      :field("name", "Mon"),
    ])
    expect reordered.status() == 201 and reordered.body == first.body

    kill()
    start([])
    again = upload_row(script, team, "120,30")
    expect again.status() == 201 and again.body == first.body

    for other in [
      upload_row(script, team, "10,80"),
      upload_row(script, team, "120,30", spacing: "5"),
      upload_row(script, other_team, "120,30"),
    ] {
      expect is_conflict(other, "key_reused")
    }

    expect dataset_count(ann, team) == 1 and dataset_count(ann, other_team) == 0

    bobs = upload_row(under("u1", bob), team, "120,30")
    expect bobs.status() == 201 and bobs.text_at("id") != first.text_at("id")
  })
}

test "a refused upload leaves its key, and ten at once under it add one dataset" {
  with_server(() => {
    (ann, bob) = (sign_up("ann"), sign_up("bob"))
    team = found_team(ann)
    seat = add_member(ann, team, bob)
    script = under("u2", bob)
    expect upload_row(script, team, "120,95").status() == 400

    replies = simulate(only: [], () => tasks.map_index(10, _ => upload_row(script, team, "120,35")))
    expect dataset_count(ann, team) == 1
    id = ann.get("{team}/datasets").text_at("datasets.0.id")
    for reply in replies + [upload_row(script, team, "120,35")] {
      expect reply.status() == 201 and reply.text_at("id") == id
    }

    expect ann.delete(seat).status() == 204
    expect upload_row(script, team, "120,35").status() == 404

    for _ in 0..2 { expect upload_row(ann, team, "120,35").status() == 201 }
    expect dataset_count(ann, team) == 3
  })
}
