// Scenes that look for the warning of a coarse grid.
import codec
import json
import sha256
import server/scenarios { Reply, TestClient }
import ./clients { await_done, contoured, file_of, id_of, path_of, upload }
import ./model
import ./replies { table_rows }
import ./scenes { with_team }

with scenarios

fn respace(member: TestClient, dataset: Str, spacing: Int) -> Reply {
  member.patch(dataset, json.object().put("spacing", spacing).finish())
}

fn warned_rows(member: TestClient, team: Str) -> List<Bool> {
  table_rows(member, team).map(row => row.contains("Coarse grid"))
}

test "a grid that misses every reading is called coarse, until it's finer than the circle" {
  with_team((ann, team) => {
    sent = upload(ann, team, file_of([(10_000, "122,32")]), "10")
    expect sent.json_at("coarse_grid") == "true"
    dataset = path_of(team, sent)
    await_done(ann, dataset)
    expect ann.get("{team}/datasets").json_at("datasets.0.coarse_grid") == "true"
    expect ann.get("{dataset}/result").json_at("parameters.coarse_grid") == "true"
    expect warned_rows(ann, team) == [true]

    // This is the spreadsheet as it was before there was a warning.
    expect codec.hex(sha256.sha256(ann.get("{dataset}/grid.csv").bytes()))
      == "66b07864a531ea1055fe28fecf75c9f19406334024e1b3082406614352a72369"

    expect respace(ann, dataset, 3).json_at("coarse_grid") == "true"
    expect respace(ann, dataset, 2).json_at("coarse_grid") == "false"
    expect warned_rows(ann, team) == [false]
  })
}

test "a spacing that's exactly the radius isn't coarse, and each side is judged by its own" {
  with_team((ann, team) => {
    nine = contoured(ann, team, file_of([(9, "0,0")]), "60")
    sixteen = contoured(ann, team, file_of([(16, "0,0")]), "60")
    both = ann.get("{nine}/compare/{id_of(sixteen)}")
    expect both.json_at("left.parameters.coarse_grid") == "false"
    expect both.json_at("right.parameters.coarse_grid") == "true"
    expect warned_rows(ann, team) == [true, false]
    expect ann.get(nine).json_at("coarse_grid") == "false"
    expect not ann.get("{nine}/net.svg").contains("Coarse grid")

    expect respace(ann, nine, 61).json_at("coarse_grid") == "true"
    await_done(ann, nine)
    expect ann.get("{nine}/net.svg").contains("Coarse grid")
  })
}

type BedCount = Int where 1 <= it <= 300
type Offset = Int where -2 <= it <= 2

test "every reply about a dataset warns just if its spacing is over the plain model's radius" (
  count: BedCount,
  offset: Offset,
) {
  // The spacing is close to the radius, where the answer turns.
  radius = model.radius(count) + 1e-9
  spacing = (radius.floor().to_int() else panic("it's an angle")) + offset
  is_coarse = F64(spacing) > radius
  with_team((ann, team) => {
    sent = upload(ann, team, file_of([(count, "122,32")]), "{spacing}")
    dataset = path_of(team, sent)
    await_done(ann, dataset)
    both = ann.get("{dataset}/compare/{id_of(dataset)}")
    for shown in [
      sent.json_at("coarse_grid"),
      ann.get(dataset).json_at("coarse_grid"),
      ann.patch(dataset, `{"name":"Ridge"}`).json_at("coarse_grid"),
      ann.get("{team}/datasets").json_at("datasets.0.coarse_grid"),
      ann.get("{dataset}/result").json_at("parameters.coarse_grid"),
      both.json_at("left.parameters.coarse_grid"),
      both.json_at("right.parameters.coarse_grid"),
    ] {
      expect shown == "{is_coarse}"
    }

    expect warned_rows(ann, team) == [is_coarse]
    expect ann.get("{dataset}/net.svg").contains("Coarse grid") == is_coarse
  })
}
