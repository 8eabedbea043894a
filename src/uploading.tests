// Scenes in which files are uploaded, refused and listed.
import server/scenarios { kill, start }
import ./clients {
  add_member, contoured, file_of, found_team, path_of, post_form, sign_up, three_beds, upload,
}
import ./replies { dataset_count, table_rows }
import ./scenes { with_server, with_team }

with scenarios

test "teammates see an upload, newest first, even after a crash" {
  with_server(() => {
    (ann, bo, cy) = (sign_up("ann"), sign_up("bo"), sign_up("cy"))
    team = found_team(ann)
    _ = add_member(ann, team, bo)
    dataset = path_of(team, upload(ann, team, three_beds))
    _ = upload(bo, team, three_beds, "10", "joint")
    expect upload(cy, team, three_beds).status() == 404

    kill()
    start([])
    shown = bo.get(dataset)
    expect shown.text_at("name") == "ann's outcrop" and shown.int_at("reading_count") == 3
    expect cy.get(dataset).status() == 404

    first = bo.get("{team}/datasets?limit=1")
    expect first.text_at("datasets.0.kind") == "joint" and first.int_at("datasets.0.spacing") == 10
    second = bo.get("{team}/datasets?limit=1&from={first.text_at("next")}")
    expect second.text_at("datasets.0.id") == shown.text_at("id")
  })
}

test "a bad upload says what's wrong, and saves nothing" {
  with_team((ann, team) => {
    for spacing in ["0", "91", "2.5", ""] {
      expect upload(ann, team, three_beds, spacing).text_at("field") == "spacing"
    }

    expect upload(ann, team, three_beds, kind: "fault").text_at("field") == "kind"
    expect upload(ann, team, "{three_beds}10,95\n").text_at("message").contains("line 5")
    expect upload(ann, team, "dip_direction,dip\n").status() == 400
    expect dataset_count(ann, team) == 0
  })
}

test "a file with ditto marks is refused, and adds no dataset" {
  with_team((ann, team) => {
    _ = contoured(ann, team, three_beds)
    listed = ann.get("{team}/datasets").body

    reply = upload(ann, team, "dip_direction,rock,dip\n120,sandstone,30\n40,\",85\n300,\",10\n")
    expect reply.status() == 400
    expect reply.text_at("message").starts_with("line 3 ")
    expect reply.text_at("message").contains("a cell can't span lines")
    expect ann.get("{team}/datasets").body == listed
  })
}

test "a lone CR refuses a file even between quotes, and CR LF doesn't" {
  with_team((ann, team) => {
    for file in [
      "dip_direction,note,dip\n120,\",30\r130,\",40\n",
      "dip_direction,dip,note\n120,30,\"\r130,40,\"\n",
      "dip_direction,dip,note\n120,30,\"a\rb\"\n",
    ] {
      reply = upload(ann, team, file)
      expect reply.status() == 400 and reply.text_at("message").contains("line 2")
    }

    expect dataset_count(ann, team) == 0

    accepted = upload(ann, team, "dip_direction,dip,note\r\n120,30,\"a, b\"\r\n130,40,x\n")
    expect ann.get("{path_of(team, accepted)}/readings.csv").body.lines()
      == ["dip_direction,dip", "120,30", "130,40"]
  })
}

test "a form's first bad part is the one that's named" {
  with_team((ann, team) => {
    file = file_of([(1, "120,95")])
    for (name, kind, spacing, field) in [
      (" ", "fault", "0", "name"),
      ("Mon", "fault", "0", "kind"),
      ("Mon", "bedding", "0", "spacing"),
    ] {
      refused = upload(ann, team, file, spacing, kind, name)
      expect refused.status() == 400 and refused.text_at("field") == field
    }

    expect upload(ann, team, file).text_at("message")
      == "line 2 needs a dip direction of 0 to 360 and a dip of 0 to 90"

    no_file =
      post_form(ann, team, [:field("name", "Mon"), :field("kind", "joint"), :field("spacing", "5")])
    expect no_file.status() == 400 and no_file.text_at("message") == "file: is needed"
  })
}

test "the list has 50 datasets to a page or up to 200, and the team's table has 50" {
  with_team((ann, team) => {
    for i in 1..=51 { _ = upload(ann, team, three_beds, "90", name: "{i}") }
    first = ann.get("{team}/datasets")
    expect first.int_at("datasets.size") == 50
    for i in 0..50 { expect first.text_at("datasets.{i}.name") == "{51 - i}" }

    last = ann.get("{team}/datasets?from={first.text_at("next")}")
    expect last.int_at("datasets.size") == 1 and last.text_at("datasets.0.name") == "1"
    expect last.json_at("next") == "null"

    expect [200, 0, 201].map(limit => ann.get("{team}/datasets?limit={limit}").status())
      == [200, 400, 400]
    expect table_rows(ann, team).size == 50
  })
}
