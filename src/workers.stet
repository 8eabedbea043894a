// Contours datasets in the background.
//
// Two queues share the work. `Contourings` is saved with the dataset, so a job outlasts a restart
// and is tried until it's done. A job does little itself: it hands its tally to the `Counting`
// workers for each batch. Each team has one job under way, and so at most one batch waiting.
// Teams therefore take turns batch by batch, and a small dataset isn't stuck behind large ones.
// Beyond `max_teams_at_once`, they take turns dataset by dataset.
import cores
import error
import json { Json }
import logging
import tasks
import server/http
import server/jobs
import server/rules
import server/saved_state { Tx }
import server/store
import server/work_queue
import ./access
import ./catalog
import ./contours { Contours }
import ./state { database, State }
import ./tally { Finished, Tally }

const worker_count = 4
const max_teams_at_once = 64

// A batch has about this many pairs of a reading and a node, which take some 10 ms.
const pairs_per_batch = 20_000_000

pub data Ticket { team_id: Text, fingerprint: Text }
pub Ticket is Json { is_saved = true }

pub data Contourings {}

pub Contourings is jobs.Queue {
  name = "contourings"
  Value = Ticket
}

pub locked port Counting = work_queue.Queue<Tally, Tally>

pub fn new_queue() -> work_queue.Queue<Tally, Tally> {
  work_queue.new(max_teams_at_once, reserve: 0)
}

pub fn start(edit router: http.Router<Text>) {
  router.background(
    () => tasks.each_index(worker_count, _ => work_queue.worker(Counting, count_batch))
  )
  router.background(() => {
    // Any dataset that was accepted can be contoured, so a failure is the machine's, and may pass.
    options = jobs.Options {
      give_up: :not_ever,
      max_concurrent: max_teams_at_once,
      max_concurrent_per_owner: 1,
      try_timeout: 30m,
    }

    Contourings {}.run(database, :exact, contour, save, options)
  })
}

// Returns none if the result is no longer wanted.
fn contour(job: jobs.Job<Ticket>) -> Finished? {
  // A job only counts after it has found that its contouring isn't done.
  claim before Tally.new(_) { is_begun returned true }

  if not is_begun(job.value) { return none }

  source = try store.read_state(database.state(), state => access.input_for(state, job))
  var tally = compute(() => Tally(source))
  while tally.nodes_left() > 0 { tally = work_queue.call(Counting, tally) }

  // A result is saved under its own fingerprint, so any other would leave this contouring undone.
  finished = tally.finish()
  if finished.fingerprint != job.value.fingerprint { panic("a job gets back its own tally") }

  Contours { circle, nodes, .. } = finished.contours
  logging.info("contoured", [("readings", "{circle.readings}"), ("nodes", "{nodes.size}")])
  finished
}

fn is_begun(ticket: Ticket) -> Bool {
  database.change(
    rules.no_caller(),
    (state, _) => catalog.begin(edit state, (ticket.team_id, ticket.fingerprint)),
  )
}

fn count_batch(tally: Tally) -> Tally { compute(() => tally.advanced(pairs_per_batch)) }

// Runs `work` on a helper thread, so that requests go on being served.
fn compute<R: Copy + Owned>(work: pure fn() -> R) -> R {
  cores.compute(work) else fail error.unavailable("the contouring was interrupted")
}

fn save(edit state: State, edit tx: Tx, ticket: Ticket, found: Finished?) {
  if found is some(finished) { catalog.finish(edit state, tx, ticket.team_id, finished) }
}
