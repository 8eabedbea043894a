// Scenes that follow datasets from the upload to the drawn net.
import json { Json }
import server/scenarios { TestClient, anonymous, checkpoint, kill, set_disk_fault, start, wait }
import ./clients {
  add_member, await_done, contoured, create_key, file_of, found_team, id_of, jobs_run, path_of,
  sign_up, tablet_with, three_beds, upload,
}
import ./plane { Spot }
import ./replies { picture_of, values_after }
import ./scenes { with_team }
import ./seen { white }

with scenarios

fn flat_beds(ann: TestClient, team: Str) -> Text {
  contoured(ann, team, file_of([(9, "0,0")]), "90")
}

fn upright_joints(ann: TestClient, team: Str) -> Text {
  contoured(ann, team, file_of([(9, "90,90")]), "90", "joint")
}

fn two_joint_sets(ann: TestClient, team: Str) -> Text {
  contoured(ann, team, file_of([(300, "120,30"), (15, "300,80")]), "5", "joint")
}

fn fold_axes(ann: TestClient, team: Str, times: Int) -> Text {
  contoured(ann, team, file_of([(times, "45,35")]), "90", "fold_axis")
}

data LevelLines is Json { sigmas: Int, count: F64, lines: List<List<Spot>> }
data Lines is Json { interval: Int, levels: List<LevelLines> }

fn lines_of(member: TestClient, dataset: Str, query: Str = "") -> Lines {
  json.try_decode<Lines>(member.get("{dataset}/contours{query}").body) else panic("it has lines")
}

fn Lines.sigmas(self) -> List<Int> { @levels.map(level => level.sigmas) }

fn is_closed(line: [Spot]) -> Bool { line.first() == line.last() }

test "flat beds have a closed line around the center at each level" {
  with_team((ann, team) => {
    beds = flat_beds(ann, team)
    drawn = lines_of(ann, beds)
    expect drawn.interval == 1 and drawn.sigmas() == [1, 2, 3, 4, 5, 6]
    expect drawn.levels[2].count == 4.5
    expect drawn.levels[2].lines == [[(0.0, 0.5), (0.5, 0.0), (0.0, -0.5), (-0.5, 0.0), (0.0, 0.5)]]
    expect drawn.levels[5].lines == [[(0.0, 0.0), (0.0, 0.0)]]

    expect lines_of(ann, beds, "?interval=4").sigmas() == [3, 4]
    expect lines_of(ann, beds, "?interval=7").sigmas() == [3]
    expect lines_of(ann, beds, "?interval=") == drawn
    for bad in ["0", "-2", "2.5", "x", "100001"] {
      expect ann.get("{beds}/contours?interval={bad}").status() == 400
    }
  })
}

test "upright joints have lines that end on the rim, in the east and the west" {
  with_team((ann, team) => {
    expect lines_of(ann, upright_joints(ann, team)).levels[2].lines == [
      [(0.707107, -0.707107), (0.5, 0.0), (0.707107, 0.707107)],
      [(-0.707107, 0.707107), (-0.5, 0.0), (-0.707107, -0.707107)],
    ]
  })
}

const main_set: Spot = (-0.316987, 0.183013)

fn trend_of(spot: Spot) -> F64 { (spot.0.atan2(spot.1).to_degrees() + 360.0) % 360.0 }

test "a minor joint set shows at level 3, beside a strong one" {
  with_team((ann, team) => {
    joints = two_joint_sets(ann, team)
    drawn = lines_of(ann, joints)
    expect drawn.interval == 10 and drawn.sigmas() == [3, 10, 20, 30, 40, 50, 60, 70, 80, 90, 100]
    expect drawn.levels[1].lines.size == 1 and drawn.levels[0].lines.size == 3
    for level in drawn.levels[..2] {
      closed = level.lines.filter(line => is_closed(line))
      expect closed.size == 1 and plane.clockwise_turns(closed[0], main_set) == 1
    }

    open = drawn.levels[0].lines.filter(line => not is_closed(line))
    for trend in [120.0, 300.0] {
      expect open.any(line => {
        (from, to) = (trend_of(line[0]), trend_of(line[line.size - 1]))
        trend - 20.0 < to < trend < from < trend + 20.0
      })
    }

    refused = ann.get("{joints}/contours?interval=2")
    expect refused.status() == 400 and refused.text_at("message").ends_with("allowed is 3")
    expect lines_of(ann, joints, "?interval=3").levels.size == 34
  })
}

test "levels that every node reaches have no lines, and a grid that misses all has no levels" {
  with_team((ann, team) => {
    one = lines_of(ann, fold_axes(ann, team, 1))
    expect one.sigmas() == [1, 2, 3] and one.levels.all(level => level.lines.is_empty())
    expect ann.get("{fold_axes(ann, team, 100)}/contours").body == `{"interval":1,"levels":[]}`
  })
}

test "a picture has the same lines, with north up, east right and level 3 dashed" {
  with_team((ann, team) => {
    joints = two_joint_sets(ann, team)
    for query in ["", "?interval=3"] {
      levels = lines_of(ann, joints, query).levels
      net = picture_of(ann, joints, query).nets[0]
      expect net.strokes.map(stroke => stroke.lines) == levels.map(level => level.lines)
      expect net.strokes.map(stroke => stroke.is_dashed) == levels.map(level => level.sigmas == 3)
      expect net.texts[0].words == "N" and net.texts[0].at.0 == 0.0 and net.texts[0].at.1 > 1.0
    }

    expect ann.get("{joints}/net.svg?interval=2").text_at("message").ends_with("allowed is 3")
  })
}

test "each node has the shade that the key gives for its count" {
  with_team((ann, team) => {
    joints = two_joint_sets(ann, team)
    shown = picture_of(ann, joints)
    expect shown.key.size == 12 and shown.key[0] == ("under 3", white)
    expect shown.key[1].0 == "3 to 10" and shown.key[11].0 == "100 or more"
    for row in ann.get("{joints}/grid.csv").body.lines()[1..] {
      cells = row.split(',').map(cell => cell.to_float() else panic("it's a number"))
      band = [3, 10, 20, 30, 40, 50, 60, 70, 80, 90, 100].count(level => cells[6] >= F64(level))

      // This moves the rim's nodes just inside it.
      expect shown.nets[0].gray_at((cells[2] * 0.9999, cells[3] * 0.9999)) == shown.key[band].1
    }

    key = picture_of(ann, joints, "?interval=3").key
    expect key.size == 35
    for i in 1..key.size { expect key[i].1 < key[i - 1].1 }
  })
}

test "shading goes out to the rim, and may cover all of the net or none" {
  with_team((ann, team) => {
    upright = picture_of(ann, upright_joints(ann, team))
    for spot in [(0.99, 0.0), (-0.99, 0.0), (0.86, 0.5), (-0.86, -0.5)] {
      expect upright.nets[0].gray_at(spot) < white
    }

    for spot in [(0.0, 0.0), (0.0, 0.99)] { expect upright.nets[0].gray_at(spot) == white }

    one = picture_of(ann, fold_axes(ann, team, 1))
    missed = picture_of(ann, fold_axes(ann, team, 100))
    expect one.key[3].0 == "3 or more" and one.nets[0].strokes.is_empty()
    for spot in [(0.0, 0.0), (0.7, 0.7), (-0.7, 0.7), (0.0, -0.99)] {
      expect one.nets[0].gray_at(spot) == one.key[3].1 and missed.nets[0].gray_at(spot) == white
    }

    expect one.nets[0].gray_at((0.72, 0.72)) == white
  })
}

test "a caption says what's drawn, and warns of a coarse grid or no contours" {
  with_team((ann, team) => {
    expect picture_of(ann, flat_beds(ann, team)).nets[0].caption() == [
      "ann&#39;s outcrop",
      "9 bedding readings, spacing 90°",
      "Interval 1 σ, peak 6.0 σ",
      "Equal area, lower hemisphere",
      "Coarse grid",
    ]
    expect picture_of(ann, two_joint_sets(ann, team)).nets[0].caption()[1..] == [
      "315 joint readings, spacing 5°",
      "Interval 10 σ, peak 102.9 σ",
      "Equal area, lower hemisphere",
    ]

    one = picture_of(ann, fold_axes(ann, team, 1)).nets[0].caption()
    expect one[1] == "1 fold axis reading, spacing 90°" and not one.has("No contours")
    expect picture_of(ann, fold_axes(ann, team, 100)).nets[0].caption()[4..]
      == ["Coarse grid", "No contours"]
  })
}

test "each reading has one dot, where its axis plots" {
  with_team((ann, team) => {
    axis = fold_axes(ann, team, 1)
    expect picture_of(ann, axis, "?dots=1").nets[0].dots == [(0.461749, 0.461749)]
    expect picture_of(ann, upright_joints(ann, team), "?dots=1").nets[0].dots
      == List.filled(9, (-1.0, 0.0))
    dots = picture_of(ann, two_joint_sets(ann, team), "?dots=1").nets[0].dots
    expect dots.size == 315 and dots.count(dot => dot == main_set) == 300

    for query in ["", "?dots="] { expect picture_of(ann, axis, query).nets[0].dots.is_empty() }
    for bad in ["yes", "0", "01", "true"] {
      expect ann.get("{axis}/net.svg?dots={bad}").status() == 400
    }
  })
}

test "nets side by side share an interval and a key, and each has its own sigma and caption" {
  with_team((ann, team) => {
    (beds, joints) = (flat_beds(ann, team), two_joint_sets(ann, team))
    both = picture_of(ann, beds, "?beside={id_of(joints)}&dots=1")
    [left, right] = both.nets else panic("there are two")
    expect left.rim.x + left.rim.radius < right.rim.x - right.rim.radius
    expect both.key == picture_of(ann, joints).key

    expect left.strokes.map(stroke => stroke.lines) == [lines_of(ann, beds).levels[2].lines]
    expect right.strokes == picture_of(ann, joints).nets[0].strokes
    expect both.key[1] == ("3 to 10", left.gray_at((0.1, 0.1)))
    expect right.fills[0].gray == both.key[1].1
    expect left.dots == List.filled(9, (0.0, 0.0)) and right.dots.size == 315

    expect left.caption()[2] == "Interval 10 σ, peak 6.0 σ" and left.caption().has("Coarse grid")
    expect right.caption() == picture_of(ann, joints).nets[0].caption()

    // The higher peak decides, whichever side it's on.
    expect picture_of(ann, joints, "?beside={id_of(beds)}").key == both.key
    for (first, second) in [(beds, joints), (joints, beds)] {
      refused = ann.get("{first}/net.svg?beside={id_of(second)}&interval=2")
      expect refused.status() == 400 and refused.text_at("message").ends_with("allowed is 3")
    }

    expect ann.get("{beds}/compare/{id_of(joints)}").status() == 409
    expect picture_of(ann, beds, "?beside=") == picture_of(ann, beds)
  })
}

test "the higher peak is the one in sigmas, and not in counts" {
  with_team((ann, team) => {
    // The first has 12 at the center, which is 4.4 sigmas. The second has 9, which is 6.
    many = contoured(ann, team, file_of([(12, "0,0"), (88, "45,55")]), "90")
    both = picture_of(ann, many, "?beside={id_of(flat_beds(ann, team))}")
    expect both.nets.map(net => net.strokes.size) == [4, 6] and both.key.size == 7
    expect both.nets[0].fills[3].gray == both.nets[1].fills[3].gray
  })
}

const script_name = `<script>A & "B"</script>`
const escaped_script_name = "&lt;script&gt;A &amp; &quot;B&quot;&lt;/script&gt;"

fn flat_beds_named(ann: TestClient, team: Str, name: Str) -> Text {
  path_of(team, upload(ann, team, file_of([(9, "0,0")]), "90", name: name))
}

test "datasets that share a result each have their own name, as text" {
  with_team((ann, team) => {
    expected = lines_of(ann, flat_beds(ann, team))
    since = checkpoint()
    for (name, shown) in [
      (script_name, escaped_script_name),
      ("W".repeat(200), "{"W".repeat(27)}…"),
      ("a\u{1}\u{ffff}b", "a\u{fffd}\u{fffd}b"),
    ] {
      twin = flat_beds_named(ann, team, name)
      expect lines_of(ann, twin) == expected
      nets = picture_of(ann, twin, "?beside={id_of(twin)}").nets
      expect nets.map(net => net.caption()[0]) == [shown, shown]
    }

    wait(1m)
    expect jobs_run(since) == 0
  })
}

fn offered(page: Str) -> List<Text> {
  values_after(page, `<option value="`).filter(id => not id.is_empty())
}

test "the page shows and links the picture that its options ask for, and its form keeps them" {
  with_team((ann, team) => {
    (beds, joints) = (flat_beds(ann, team), two_joint_sets(ann, team))
    for query in ["", "?interval=&beside=", "?interval=5&dots=1&beside={id_of(joints)}"] {
      page = ann.get("{beds}/view{query}").body
      [address] = values_after(page, `<img src="`) else panic("it has one picture")
      expect ann.get(address).body == ann.get("{beds}/net.svg{query}").body
      expect page.contains("<a href=\"{address.replace("&", "&amp;")}\" download=")
      expect values_after(page, `<form method="get" action="`) == ["{beds}/view"]
      expect offered(page) == [id_of(joints), id_of(beds)]
      for kept in [`value="5"`, " checked", "value=\"{id_of(joints)}\" selected"] {
        expect page.contains(kept) == query.contains("dots")
      }
    }

    expect ann.get("{beds}/view?dots=yes").status() == 400
  })
}

test "a refused interval shows the form again, with the reason" {
  with_team((ann, team) => {
    (beds, joints) = (flat_beds(ann, team), two_joint_sets(ann, team))
    for (path, reason) in [
      ("{joints}/view?interval=2", "allowed is 3."),
      ("{beds}/view?interval=2&beside={id_of(joints)}", "allowed is 3."),
      ("{beds}/view?interval=%22%3E%3Cscript%3E", "from 1 to 100,000."),
    ] {
      refused = ann.get(path)
      expect refused.status() == 400 and refused.header("content-type").starts_with("text/html")
      expect refused.body.contains(reason) and offered(refused.body).size == 2
      expect not refused.body.contains("<img") and not refused.body.contains("<script")
    }
  })
}

test "a name is text on the page" {
  with_team((ann, team) => {
    _ = flat_beds(ann, team)
    page = ann.get("{flat_beds_named(ann, team, script_name)}/view").body
    expect page.contains("<h1>{escaped_script_name}</h1>") and not page.contains("<script")
  })
}

test "the form offers the latest 50, and an older one only if it's already beside" {
  with_team((ann, team) => {
    oldest = flat_beds(ann, team)
    latest = List.filled_by(50, i => id_of(flat_beds_named(ann, team, "Bed {i}"))).reversed()
    expect offered(ann.get("{oldest}/view").body) == latest
    expect offered(ann.get("{oldest}/view?beside={id_of(oldest)}").body) == latest + [id_of(oldest)]
  })
}

const routes: [Str] = ["contours", "net.svg", "view"]

test "drawing queues no job and changes no result, and is the same after a restart" {
  with_team((ann, team) => {
    beds = contoured(ann, team, three_beds)
    result = ann.get("{beds}/result").body
    since = checkpoint()
    before = routes.map(route => ann.get("{beds}/{route}").body)
    kill()
    start([])
    expect routes.map(route => ann.get("{beds}/{route}").body) == before
    wait(1m)
    expect ann.get("{beds}/result").body == result
    expect jobs_run(since) == 0
  })
}

test "only the team sees a net, and only while its dataset exists" {
  with_team((ann, team) => {
    (bo, cy) = (sign_up("bo"), sign_up("cy"))
    bos_team = found_team(bo)
    tablet = tablet_with("ann", create_key(ann, team))
    (beds, deleted) = (flat_beds(ann, team), contoured(ann, team, three_beds))
    expect ann.delete(deleted).status() == 204
    expect ann.delete(add_member(ann, team, cy)).status() == 204

    for route in routes {
      expect ann.get("{beds}/{route}").status() == 200
      no_such = bo.get("{bos_team}/datasets/{"0".repeat(32)}/{route}")
      for refused in [
        bo.get("{beds}/{route}"),
        bo.get("{beds}/{route}?interval=x"),
        bo.get("{beds.replace(team, bos_team)}/{route}"),
        cy.get("{beds}/{route}"),
        ann.get("{deleted}/{route}"),
      ] {
        expect refused.status() == 404 and refused.body == no_such.body
      }

      for client in [anonymous(), tablet] { expect client.get("{beds}/{route}").status() == 401 }
    }
  })
}

test "only a repeated option is refused before the team is looked at, and /contours has just one" {
  with_team((ann, team) => {
    (beds, xan) = (flat_beds(ann, team), sign_up("xan"))
    expect ann.get("{beds}/contours?dots=yes&beside=x").body == ann.get("{beds}/contours").body
    expect xan.get("{beds}/net.svg?dots=yes").status() == 404

    repeated = xan.get("{beds}/net.svg?dots=1&dots=1")
    expect repeated.status() == 400
    expect repeated.text_at("message") == "dots: it was sent more than once"
    made_up = "/teams/{"0".repeat(32)}/datasets/{"1".repeat(32)}"
    expect repeated.body == xan.get("{made_up}/net.svg?dots=1&dots=1").body
  })
}

const routes_with_beside: [Str] = ["net.svg", "view"]

test "only a dataset of the same team can be beside one" {
  with_team((ann, team) => {
    bo = sign_up("bo")
    (anns, bos) = (flat_beds(ann, team), flat_beds(bo, found_team(bo)))
    (elsewhere, deleted) = (flat_beds(ann, found_team(ann)), flat_beds(ann, team))
    expect ann.delete(deleted).status() == 204

    for route in routes_with_beside {
      no_such = bo.get("{bos}/{route}?beside={"0".repeat(32)}")
      for refused in [
        bo.get("{bos}/{route}?beside={id_of(anns)}"),
        bo.get("{bos}/{route}?beside={id_of(anns)}&dots=1&interval=x"),
        ann.get("{anns}/{route}?beside={id_of(elsewhere)}"),
        ann.get("{anns}/{route}?beside={id_of(deleted)}"),
        ann.get("{anns}/{route}?beside={"x".repeat(5_000)}"),
      ] {
        expect refused.status() == 404 and refused.body == no_such.body
      }
    }
  })
}

// Returns the path of a dataset that stays queued, since its job waits for a slow disk.
fn queued(ann: TestClient, team: Str) -> Text {
  set_disk_fault(:slow(2s))
  path_of(team, upload(ann, team, three_beds))
}

test "an unfinished dataset can't be drawn" {
  with_team((ann, team) => {
    (beds, waiting) = (flat_beds(ann, team), queued(ann, team))
    alone = routes.map(route => "{waiting}/{route}")
    beside = routes_with_beside.map(route => "{beds}/{route}?beside={id_of(waiting)}")
    for path in alone + beside {
      refused = ann.get(path)
      expect refused.status() == 409 and refused.text_at("error") == "not_finished"
    }

    expect offered(ann.get("{beds}/view").body) == [id_of(beds)]
    listed = ann.get("{team}/upload").body
    expect listed.contains("{beds}/view") and not listed.contains("{waiting}/view")
    expect ann.get(waiting).text_at("status") == "queued"
  })
}
