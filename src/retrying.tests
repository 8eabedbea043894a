// Scenes in which requests are sent again under an idempotency key.
import tasks
import server/scenarios { Reply, TestClient, kill, power_loss, start, wait }
import ./clients {
  add_member, create_key, end_day, file_of, found_team, id_of, path_of, post_form, sign_up,
  tablet_with, under, upload,
}
import ./replies { dataset_count }
import ./scenes { with_server, with_team }
import ./team { Role }

with scenarios

fn upload_row(member: TestClient, team: Str, row: Str, spacing: Str = "10") -> Reply {
  upload(member, team, file_of([(1, row)]), spacing, name: "Mon")
}

fn is_conflict(reply: Reply, code: Str) -> Bool {
  reply.status() == 409
    and reply.text_at("error") == code
    and reply.header("x-key-conflict") == code
}

test "a retry of an upload gets the first reply, and any other upload under its key is refused" {
  with_server(() => {
    (ann, bob) = (sign_up("ann"), sign_up("bob"))
    (team, other_team) = (found_team(ann), found_team(ann))
    _ = add_member(ann, team, bob)
    script = under("u1", ann)
    first = upload_row(script, team, "120,30")
    expect first.status() == 201

    reordered = post_form(script, team, [
      :file("file", "a copy of monday.txt", "text/plain", "dip_direction,dip\n120,30\n"),
      :field("spacing", "10"),
      :field("kind", "bedding"),
      :field("name", "Mon"),
    ])
    expect reordered.status() == 201 and reordered.body == first.body

    kill()
    start([])
    again = upload_row(script, team, "120,30")
    expect again.status() == 201 and again.body == first.body

    for other in [
      upload_row(script, team, "10,80"),
      upload_row(script, team, "120,30", spacing: "5"),
      upload_row(script, other_team, "120,30"),
    ] {
      expect is_conflict(other, "key_reused")
    }

    expect dataset_count(ann, team) == 1 and dataset_count(ann, other_team) == 0

    bobs = upload_row(under("u1", bob), team, "120,30")
    expect bobs.status() == 201 and bobs.text_at("id") != first.text_at("id")
  })
}

test "a refused upload leaves its key, and ten at once under it add one dataset" {
  with_server(() => {
    (ann, bob) = (sign_up("ann"), sign_up("bob"))
    team = found_team(ann)
    seat = add_member(ann, team, bob)
    script = under("u2", bob)
    expect upload_row(script, team, "120,95").status() == 400

    replies = simulate(only: [], () => tasks.map_index(10, _ => upload_row(script, team, "120,35")))
    expect dataset_count(ann, team) == 1
    id = ann.get("{team}/datasets").text_at("datasets.0.id")
    for reply in replies + [upload_row(script, team, "120,35")] {
      expect reply.status() == 201 and reply.text_at("id") == id
    }

    expect ann.delete(seat).status() == 204
    expect upload_row(script, team, "120,35").status() == 404

    for _ in 0..2 { expect upload_row(ann, team, "120,35").status() == 201 }
    expect dataset_count(ann, team) == 3
  })
}

test "a retry is sent on to the team's page just if it prefers HTML" {
  with_team((ann, team) => {
    script = under("u1", ann)
    for _ in 0..2 {
      posted = upload_row(script.with_header("accept", "text/html"), team, "120,30")
      expect posted.status() == 303 and posted.header("location") == "{team}/upload"
    }

    expect upload_row(script, team, "120,30").status() == 201 and dataset_count(ann, team) == 1
  })
}

test "a retry doesn't bring back a deleted dataset, until its day is over" {
  with_team((ann, team) => {
    first = upload_row(under("u1", ann), team, "120,30")
    expect ann.delete(path_of(team, first)).status() == 204

    wait(24h - 1m)
    expect upload_row(under("u1", ann), team, "120,30").body == first.body
    expect dataset_count(ann, team) == 0
    wait(2m)
    expect upload_row(under("u1", ann), team, "120,30").text_at("id") != first.text_at("id")
  })
}

test "a retry is compared with the first upload, and not with its corrected dataset" {
  with_team((ann, team) => {
    first = upload_row(under("u1", ann), team, "120,30")
    dataset = path_of(team, first)
    expect ann.patch(dataset, `{"name":"Ridge","spacing":5}`).status() == 200

    retry = upload_row(under("u1", ann), team, "120,30")
    expect retry.status() == 201 and retry.body == first.body
    expect retry.text_at("name") == "Mon" and retry.int_at("spacing") == 10

    as_corrected = upload(under("u1", ann), team, file_of([(1, "120,30")]), "5", name: "Ridge")
    expect is_conflict(as_corrected, "key_reused")
    expect ann.get(dataset).text_at("name") == "Ridge" and ann.get(dataset).int_at("spacing") == 5
  })
}

// Each differs from the first in one way. Some have its readings, or its counts.
table Upload | team: Int | title: Str | kind: Str | spacing: Str | rows: Str {
  monday     | 0         | "Mon"      | "bedding" | "90"         | "120,30 10,80"
  elsewhere  | 1         | "Mon"      | "bedding" | "90"         | "120,30 10,80"
  renamed    | 0         | "Tue"      | "bedding" | "90"         | "120,30 10,80"
  joints     | 0         | "Mon"      | "joint"   | "90"         | "120,30 10,80"
  finer      | 0         | "Mon"      | "bedding" | "45"         | "120,30 10,80"
  reordered  | 0         | "Mon"      | "bedding" | "90"         | "10,80 120,30"
  respelled  | 0         | "Mon"      | "bedding" | "90"         | "120,30.0 10,80"
  tuesday    | 0         | "Mon"      | "bedding" | "90"         | "120,30 10,81"
  bad        | 0         | "Mon"      | "bedding" | "90"         | "120,30 10,95"
}

type OneOfTwo = Int where 0 <= it <= 1
data Sending { member: OneOfTwo, key: OneOfTwo?, upload: Upload }

// `resend` picks one of the earlier sendings.
type Step = send(Sending) | resend(u8) | lose_power | wait_13_hours
type Steps = List<Step> where it.size <= 12

data Saved { sending: Sending, reply: Text, hour: Int }

fn play(steps: [Step]) {
  with_server(() => {
    people = [sign_up("ann"), sign_up("bob")]
    teams = [found_team(people[0]), found_team(people[0])]
    for team in teams { _ = add_member(people[0], team, people[1]) }
    var sent = List<Sending>(), saved = List<Saved>(), hour = 0
    for step in steps {
      sending = match step {
        :send(new) => new
        :resend(pick) => if sent.is_empty() { continue } else { sent[Int(pick) % sent.size] }
        :lose_power => {
          power_loss()
          start([])
          continue
        }
        :wait_13_hours => {
          wait(13h)
          hour += 13
          continue
        }
      }

      sent.push(sending)
      (member, form) = (people[sending.member], sending.upload)
      client = if sending.key is some(key) { under("u{key}", member) } else { member }
      file = "dip_direction,dip\n{form.rows.replace(" ", "\n")}"
      reply = upload(client, teams[form.team], file, form.spacing, form.kind, form.title)

      earlier = saved.first_where(it => {
        sending.key is not none
          and (it.sending.member, it.sending.key) == (sending.member, sending.key)
          and hour - it.hour < 24
      })

      if form is :bad {
        expect reply.status() == 400
      } else if earlier is some(first) and first.sending == sending {
        expect reply.status() == 201 and reply.body == first.reply
      } else if earlier is not none {
        expect is_conflict(reply, "key_reused")
      } else {
        expect reply.status() == 201 and not saved.any(it => it.reply.contains(reply.text_at("id")))
        readings = member.get("{path_of(teams[form.team], reply)}/readings.csv").body
        expect readings.lines() == file.replace(".0", "").lines()
        saved.push(Saved { sending, reply: reply.body, hour })
      }

      for i, team in teams {
        expect dataset_count(member, team) == saved.count(it => it.sending.upload.team == i)
      }
    }
  })
}

test "uploads in any order are saved, repeated or refused as a plain list expects" (steps: Steps) {
  play(steps)
}

test "a key is for just one upload, until a day has passed" {
  monday = Sending { member: 0, key: 0, upload: :monday }
  var steps: List<Step> = [:send(monday), :wait_13_hours]
  for other in Upload.all { steps.push(:send(Sending { ..monday, upload: other })) }
  play(steps + [:wait_13_hours, :send(Sending { ..monday, upload: :tuesday }), :send(monday)])
}

// Each run has a different crash, power loss, full disk, failed sync or lost reply.
test "whatever fails, a retry of an upload ends with one dataset, and has its id" {
  set_time_limit(5m)
  with_team((ann, team) => {
    script = under("u1", ann)
    first = simulate(() => upload_row(script, team, "120,30", spacing: "90"))
    retry = upload_row(script, team, "120,30", spacing: "90")
    expect retry.status() == 201 and dataset_count(ann, team) == 1
    expect ann.get(path_of(team, retry)).status() == 200
    if first.end is :status(201) { expect retry.body == first.body }
  })
}

test "a tablet that retries under one idempotency key adds one dataset" {
  with_team((ann, team) => {
    tablet = under("monday", tablet_with("ann", create_key(ann, team)))
    expect end_day(tablet).text_at("id") == end_day(tablet).text_at("id")
    expect dataset_count(ann, team) == 1
  })
}

fn send_axis(tablet: TestClient, reading: Str) -> Reply {
  tablet.post(
    "/tablet/datasets",
    `{"name":"Mon","kind":"fold_axis","spacing":90,"readings":[` + reading + "]}",
  )
}

test "a tablet's refused submission leaves its key, and its accepted one uses it up" {
  with_team((ann, team) => {
    tablet = under("m", tablet_with("ann", create_key(ann, team)))
    refused = send_axis(tablet, `{"dip_direction":360,"dip":20,"trend":360}`)
    expect refused.status() == 400 and refused.text_at("field") == "readings[0].trend"

    accepted = send_axis(tablet, `{"dip_direction":360,"dip":20}`)
    expect accepted.status() == 201
    expect ann.get("{path_of(team, accepted)}/readings.csv").body.lines()[1..] == ["0,20"]
    expect is_conflict(send_axis(tablet, `{"dip_direction":10,"dip":20}`), "key_reused")
  })
}

fn found_moine(member: TestClient) -> Reply {
  under("k1", member).post("/teams", `{"name":"Moine"}`)
}

// A role of none takes them out of the team.
fn give_role(lead: TestClient, team: Str, member: TestClient, role: Role?) {
  seat = add_member(lead, team, member, role?.name else "member")
  if role is none { expect lead.delete(seat).status() == 204 }
}

test "another team's lead can't spoil a retry of founding or uploading" {
  with_server(() => {
    (ann, xan) = (sign_up("ann"), sign_up("xan"))
    (founded, xans_team) = (found_moine(ann), found_team(xan))
    team = "/teams/{founded.text_at("id")}"
    uploaded = upload_row(under("u3", ann), team, "120,30")
    for role in [some(Role.member), some(:lead), some(:member), none] {
      give_role(xan, xans_team, ann, role)
      (founding, uploading) = (found_moine(ann), upload_row(under("u3", ann), team, "120,30"))
      expect founding.status() == 201 and founding.body == founded.body
      expect uploading.status() == 201 and uploading.body == uploaded.body
    }
  })
}

type Write = found | submit | correct | delete_dataset | add_member | remove_member | revoke_key

// A retry's status for someone who now has this role in the write's team.
table Write.retry_status(self, role: Role?) -> Int {
  :found or :submit       | some(:lead) => 201
  :correct or :add_member | some(:lead) => 200
  _                       | some(:lead) => 204
  :submit                 | some(_)     => 201
  :correct                | some(_)     => 200
  :delete_dataset         | some(_)     => 204
  :submit or :correct     | none        => 404
  _                       | _           => 409
}

// Ann's team, and the paths of what she changes in it.
data Targets { team: Text, corrected: Text, deleted: Text, seat: Text, key: Text }

fn Write.send(self, ann: TestClient, to: Targets) -> Reply {
  script = under(@name, ann)
  match self {
    :found => found_moine(ann)
    :submit => upload_row(script, to.team, "120,30", spacing: "90")
    :correct => script.patch(to.corrected, `{"name":"Ridge"}`)
    :delete_dataset => script.delete(to.deleted)
    :add_member => script.put(to.seat, `{"role":"member"}`)
    :remove_member => script.delete(to.seat)
    :revoke_key => script.delete(to.key)
  }
}

data RoleChange { is_in_own_team: Bool, role: Role? }
type RoleChanges = List<RoleChange> where it.size <= 6

test "a retry of any write goes by its sender's role in that team alone" (changes: RoleChanges) {
  with_server(() => {
    (ann, bob, xan) = (sign_up("ann"), sign_up("bob"), sign_up("xan"))
    (team, xans_team) = ("/teams/{found_moine(ann).text_at("id")}", found_team(xan))
    _ = add_member(ann, team, bob, "lead")
    targets = Targets {
      team,
      corrected: path_of(team, upload_row(ann, team, "10,80", spacing: "90")),
      deleted: path_of(team, upload_row(ann, team, "10,80", spacing: "90")),
      seat: add_member(ann, team, xan),
      key: "{team}/keys/{create_key(ann, team).text_at("id")}",
    }

    first_replies = Write.all.map(write => write.send(ann, targets))
    var role: Role? = :lead
    for change in changes {
      if change.is_in_own_team {
        give_role(bob, team, ann, change.role)
        role = change.role
      } else {
        give_role(xan, xans_team, ann, change.role)
      }

      for i, write in Write.all {
        retry = write.send(ann, targets)
        expect retry.status() == write.retry_status(role)
        if retry.status() < 400 { expect retry.body == first_replies[i].body }
        if retry.status() == 409 { expect is_conflict(retry, "already_done") }
        if role is none {
          expect not ["Moine", id_of(team), "xan"].any(it => retry.contains(it))
        }
      }
    }

    expect ann.get("/teams").body.count("Moine") == if role is none { 0 } else { 1 }
    expect dataset_count(bob, team) == 2
  })
}

test "a lead may retry stepping down or leaving, and then learns nothing more" {
  with_server(() => {
    (ann, bob) = (sign_up("ann"), sign_up("bob"))
    team = found_team(bob)
    seat = add_member(bob, team, ann, "lead")
    for _ in 0..2 {
      expect under("down", ann).put(seat, `{"role":"member"}`).status() == 200
    }

    for _ in 0..2 { expect under("out", ann).delete(seat).status() == 204 }
    expect is_conflict(under("down", ann).put(seat, `{"role":"member"}`), "already_done")
  })
}
