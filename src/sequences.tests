// Two teams submit, correct and delete datasets in generated orders, and the server is compared
// with a plain list. What the list expects of one team never depends on the other's entries.
import json
import tasks
import server/scenarios { Reply, TestClient, checkpoint, power_loss, start, wait }
import ./clients {
  create_key, end_day, found_team, id_of, jobs_run, path_of, sign_up, tablet_with, upload,
}
import ./model
import ./replies { result_of }
import ./scenes { with_server }

with scenarios

// Samples that have the same `twins` plot as the same axes, and have the same spacing.
table Sample | twins: Int | kind: Str   | spacing: Int | rows: Str {
  beds       | 1          | "bedding"   | 30           | "90,30 100,35 270,80"
  reordered  | 1          | "joint"     | 30           | "270,80 90,30 100,35"
  poles      | 1          | "fold_axis" | 30           | "280,55 270,60 90,10"
  as_lines   | 2          | "fold_axis" | 30           | "90,30 100,35 270,80"
  coarser    | 3          | "bedding"   | 90           | "90,30 100,35 270,80"
  as_joints  | 1          | "joint"     | 30           | "90,30 100,35 270,80"
  repeated   | 4          | "bedding"   | 30           | "90,30 100,35 270,80 270,80"
}

fn Sample.pairs(self) -> List<(F64, F64)> {
  @rows.words().map(row => {
    (direction, dip) = row.cut(',')
    (direction.to_float() else panic("a number"), dip?.to_float() else panic("a number"))
  })
}

fn Sample.send(self, member: TestClient, team: Str) -> Reply {
  upload(member, team, "dip_direction,dip\n{@rows.replace(" ", "\n")}", "{@spacing}", @kind)
}

fn expect_own_result(member: TestClient, dataset: Str, sample: Sample) {
  found = result_of(member, dataset)
  pairs = sample.pairs()
  expect found.parameters.reading_count == pairs.size and found.parameters.spacing == sample.spacing
  expect found.nodes.size == if sample.spacing == 90 { 4 + 1 } else { 12 + 12 + 8 + 1 }

  rows = member.get("{dataset}/grid.csv").body
  expect rows.lines().size == 1 + found.nodes.size
  for i, node in found.nodes {
    expect node.count == model.count(pairs, sample.kind != "fold_axis", node.trend, node.plunge)
    expect rows.lines()[i + 1].split(',').get(4)?.to_int() == some(node.count)
  }
}

type Side = Int where 0 <= it <= 1

type Action =
  | submit(Side, Sample)
  | from_tablet(Side)
  | correct(Side, Sample)  // the team's oldest dataset of the same rows, to be this sample
  | delete_oldest(Side)
  | lose_power

type Actions = List<Action> where it.size <= 12
data Entry { side: Side, path: Text, sample: Sample }

fn play(actions: [Action]) {
  with_server(() => {
    leads = [sign_up("ann"), sign_up("bo")]
    teams = leads.map(lead => found_team(lead))
    tablets = List.filled_by(2, i => tablet_with(leads[i].name, create_key(leads[i], teams[i])))
    since = checkpoint()
    var entries = List<Entry>(), jobs = 0
    for action in actions {
      (side, sample, reply) = match action {
        :submit(side, sample) => (side, sample, sample.send(leads[side], teams[side]))
        :from_tablet(side) => (side, Sample.beds, end_day(tablets[side]))
        :correct(side, sample) => {
          entry = entries.first_where(it => it.side == side and it.sample.rows == sample.rows)
            else continue
          body = json.object().put("kind", sample.kind).put("spacing", sample.spacing).finish()
          (side, sample, leads[side].patch(entry.path, body))
        }
        :delete_oldest(side) => {
          at = entries.find_where(entry => entry.side == side) else continue
          expect leads[side].delete(entries.remove(at).path).status() == 204
          continue
        }
        :lose_power => {
          power_loss()
          start([])
          continue
        }
      }

      has_twin = entries.any(entry => entry.side == side and entry.sample.twins == sample.twins)
      expect reply.text_at("status") == if has_twin { "done" } else { "queued" }
      if not has_twin { jobs += 1 }
      expect reply.status() == if action is :correct(_, _) { 200 } else { 201 }
      path = path_of(teams[side], reply)
      if entries.find_where(entry => entry.path == path) is some(at) {
        entries[at].sample = sample
      } else {
        entries.push(Entry { side, path, sample })
      }

      wait(1s)
    }

    expect jobs_run(since) == jobs
    for entry in entries {
      expect_own_result(leads[entry.side], entry.path, entry.sample)
    }

    for side, lead in leads {
      listed = lead.get("{teams[side]}/datasets")
      expect List.filled_by(listed.int_at("datasets.size"), i => listed.text_at("datasets.{i}.id"))
        == entries.filter(entry => entry.side == side).map(entry => id_of(entry.path)).reversed()
    }
  })
}

test "each dataset has its own result, and a job runs only if its team has no twin" (
  actions: Actions,
) {
  play(actions)
}

test "another team's twin doesn't keep a result, and deleting it doesn't remove one" {
  play([
    :submit(0, :beds),
    :from_tablet(1),
    :delete_oldest(0),
    :submit(1, :poles),
    :submit(0, :reordered),
  ])
}

test "a corrected dataset joins a twin, leaves it its result, and takes its own with it" {
  play([
    :from_tablet(0),
    :submit(0, :poles),
    :submit(0, :as_lines),
    :submit(1, :coarser),
    :correct(0, :as_lines),
    :correct(0, :coarser),
    :lose_power,
    :correct(0, :as_joints),
    :correct(0, :coarser),
  ])
}

test "teams that share the workers at the same moment each get their own counts" {
  with_server(() => {
    ann = sign_up("ann")
    sent = [Sample.beds, :as_lines, :repeated].map(sample => (found_team(ann), sample))
    datasets = simulate(only: [], () => {
      paths = tasks.map(sent, ((team, sample)) => path_of(team, sample.send(ann, team)))
      wait(1s)
      paths
    })

    for i, dataset in datasets { expect_own_result(ann, dataset, sent[i].1) }
  })
}
