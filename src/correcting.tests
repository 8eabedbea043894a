// Scenes in which datasets are corrected after they've been submitted.
import server/scenarios { TestClient, anonymous, checkpoint, kill, start, wait }
import ./clients {
  add_member, await_done, create_key, end_day, found_team, id_of, path_of, sign_up, tablet_with,
  upload,
}
import ./main
import ./seen { Picture }

with scenarios

// A new team's path, and its people. Bo submits the datasets.
data Crew { team: Text, lead: TestClient, bo: TestClient, cy: TestClient }

fn with_crew(scene: fn(Crew)) {
  scenarios.run(main.main, () => {
    (lead, bo, cy) = (sign_up("ann"), sign_up("bo"), sign_up("cy"))
    team = found_team(lead)
    for member in [bo, cy] { _ = add_member(lead, team, member) }
    scene(Crew { team, lead, bo, cy })
  })
}

// Returns the path of a finished dataset of beds that are all alike, at spacing 90.
fn Crew.beds(self, times: Int, row: Str, name: Str = "Ridge") -> Text {
  file = "dip_direction,dip\n{"{row}\n".repeat(times)}"
  dataset = path_of(@team, upload(@bo, @team, file, "90", name: name))
  await_done(@bo, dataset)
  dataset
}

fn picture_of(member: TestClient, dataset: Str) -> seen.Net {
  Picture(member.get("{dataset}/net.svg?dots=1").body).nets[0]
}

test "a new name shows everywhere, and leaves all else as it was" {
  with_crew(crew => {
    Crew { team, bo, .. } = crew
    ridge = crew.beds(9, "0,0", "Rigde")
    (details, result) = (bo.get(ridge).body, bo.get("{ridge}/result").body)
    wait(1m)
    since = checkpoint()

    renamed = bo.patch(ridge, `{"name": "Ridge"}`)
    expect renamed.status() == 200 and renamed.text_at("status") == "done"
    expect renamed.body == details.replace("Rigde", "Ridge")
    for again in [`{"name": "Ridge"}`, "\{}"] {
      reply = bo.patch(ridge, again)
      expect reply.status() == 200 and reply.body == renamed.body
    }

    kill()
    start([])
    expect bo.get("{team}/datasets").json_at("datasets.0") == renamed.body
    expect bo.get("{team}/upload").contains("<td>Ridge</td>")
    expect bo.get("{ridge}/view").contains("<h1>Ridge</h1>")
    expect picture_of(bo, ridge).caption()[0] == "Ridge"
    expect bo.get("{ridge}/result").body == result.replace("Rigde", "Ridge")
    wait(1m)
    expect not since.log_lines().any(line => line.contains("contoured"))
  })
}

test "a bad value, a null or another field changes nothing" {
  with_crew(crew => {
    ridge = crew.beds(9, "0,0")
    details = crew.bo.get(ridge).body
    for bad in [
      `{"name": ""}`,
      `{"name": " "}`,
      `{"name": null}`,
      `{"name": 7}`,
      "\{\"name\": \"{"a".repeat(201)}\"}",
      `{"readings": []}`,
      `{"name": "Crest", "submitted_by": "cy"}`,
      "null",
      "[]",
      "",
    ] {
      expect crew.bo.patch(ridge, bad).status() == 400
    }

    expect crew.bo.get(ridge).body == details
    expect crew.bo.patch(ridge, "\{\"name\": \"{"a".repeat(200)}\"}").status() == 200
  })
}

test "only its submitter or a lead changes a dataset, and others are refused as for deleting" {
  with_crew(crew => {
    Crew { team, lead, bo, cy } = crew
    ridge = crew.beds(9, "0,0")
    renamed = lead.patch(ridge, `{"name": "Crest"}`)
    expect renamed.status() == 200
    expect renamed.text_at("submitted_by") == bo.get("/me").text_at("id")

    key = create_key(lead, team)
    tablet = tablet_with("ann", key)
    day = path_of(team, end_day(tablet))
    monday = lead.patch(day, `{"name": "Monday"}`)
    expect monday.text_at("name") == "Monday"
    expect monday.text_at("submitted_by") == "key:{key.text_at("id")}"

    deleted = crew.beds(1, "0,0")
    expect bo.delete(deleted).status() == 204
    outsider = sign_up("di")
    for (client, dataset, status) in [
      (cy, ridge, 403),
      (cy, day, 403),
      (outsider, ridge, 404),
      (outsider, "{found_team(outsider)}/datasets/{id_of(ridge)}", 404),
      (tablet, day, 401),
      (anonymous(), ridge, 401),
      (bo, deleted, 404),
    ] {
      for body in [`{"name": "Mine"}`, "\{}", `{"name": null}`] {
        refused = client.patch(dataset, body)
        expect refused.status() == status and refused.body == client.delete(dataset).body
      }
    }

    // A submitter who has left has no more say than a stranger.
    expect bo.delete("{team}/members/{bo.get("/me").text_at("id")}").status() == 204
    expect bo.patch(ridge, `{"name": "Mine"}`).status() == 404
    expect lead.get(ridge).body == renamed.body and lead.get(day).text_at("name") == "Monday"
  })
}
