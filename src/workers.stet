// Contours datasets in the background.
//
// Two queues share the work. `Contourings` is saved with the dataset, so a job outlasts a restart
// and is tried until it's done. A job does little itself: it hands its grid to the `Counting`
// workers a batch at a time. Each team has one job under way, and so at most one batch waiting.
// Teams therefore take turns batch by batch, and a small dataset isn't stuck behind large ones.
import cores
import error
import json { Json }
import logging
import tasks
import server/http
import server/jobs
import server/rules
import server/saved_state { Tx }
import server/store
import server/work_queue
import ./access
import ./catalog
import ./contours { Contours, Node }
import ./fabric
import ./grid { Spacing }
import ./kamb { Circle }
import ./orientation { Axis, UnitVector }
import ./state { database, State }

const worker_count = 4
const max_teams_at_once = 64

// A batch has about this many pairs of a reading and a node, which take some 10 ms.
const pairs_per_batch = 20_000_000

pub data Ticket { team_id: Text, fingerprint: Text }
pub Ticket is Json { is_saved = true }

pub data Contourings {}

pub Contourings is jobs.Queue {
  name = "contourings"
  Value = Ticket
}

pub data Batch { axes: Frozen<List<UnitVector>>, places: List<Axis> }

pub locked port Counting = work_queue.Queue<Batch, List<Node>>

pub fn new_queue() -> work_queue.Queue<Batch, List<Node>> {
  work_queue.new(max_teams_at_once, reserve: 0)
}

pub fn start(edit router: http.Router<Text>) {
  router.background(
    () => tasks.each_index(worker_count, _ => work_queue.worker(Counting, count_batch))
  )
  router.background(() => {
    // Any dataset that was accepted can be contoured, so a failure is the machine's, and may pass.
    options = jobs.Options {
      give_up: :not_ever,
      max_concurrent: max_teams_at_once,
      max_concurrent_per_owner: 1,
      try_timeout: 30m,
    }

    Contourings {}.run(database, :exact, contour, save, options)
  })
}

// Returns none if the result is no longer wanted.
fn contour(job: jobs.Job<Ticket>) -> Contours? {
  key = (job.value.team_id, job.value.fingerprint)
  if not database.change(rules.no_caller(), (state, _) => catalog.begin(edit state, key)) {
    return none
  }

  (dataset, readings) =
    try store.read_state(database.state(), state => access.input_for(state, job))
  axes = compute(() => Frozen.of(fabric.axes(readings, dataset.kind).map(axis => axis.vector())))
  nodes =
    count_grid(axes, dataset.spacing, pairs_per_batch, batch => work_queue.call(Counting, batch))
  logging.info("contoured", [("readings", "{axes.size}"), ("nodes", "{nodes.size}")])
  Contours(Circle { readings: axes.size }, dataset.spacing, nodes)
}

fn count_grid(
  axes: Frozen<List<UnitVector>>,
  spacing: Spacing,
  batch_pairs: Int,
  count: fn(Batch) -> List<Node> fails error.Error,
) -> List<Node> {
  var nodes = List<Node>()
  for places in grid.nodes(spacing).chunks(batch_pairs.ceil_div(axes.size)) {
    nodes.append(count(Batch { axes, places }))
  }

  nodes
}

fn count_batch(batch: Batch) -> List<Node> {
  compute(
    () => contours.count_nodes(Circle { readings: batch.axes.size }, batch.axes, batch.places)
  )
}

// Runs `work` on a helper thread, so that requests go on being served.
fn compute<R: Copy + Owned>(work: pure fn() -> R) -> R {
  cores.compute(work) else fail error.unavailable("the contouring was interrupted")
}

fn save(edit state: State, edit tx: Tx, ticket: Ticket, found: Contours?) {
  if found is some(result) {
    catalog.finish(edit state, tx, (ticket.team_id, ticket.fingerprint), result)
  }
}
