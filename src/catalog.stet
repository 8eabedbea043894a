// The changes to a team's datasets and contourings, whichever route or job asks for them.
import server/jobs { Queue }
import server/private_rows { Private }
import server/saved_state { Tx }
import ./access { Submitter, Viewer }
import ./dataset { Correction, Dataset, Submission }
import ./fabric
import ./state { Key, State }
import ./tally { Finished }
import ./validity { describes, inside, is_valid }
import ./workers { Contourings, Ticket }

// Saves a dataset, and returns it with its new id.
pub fn submit(
  edit state: State,
  edit tx: Tx,
  submitter: Submitter,
  submission: Submission,
) -> (Text, Dataset) {
  claim if is_valid(old state) { is_valid(state) }

  // What's saved is what was submitted.
  spec saved = (submitter.team_id, result.0)
  claim inside(state.datasets.row(saved)) == some(result.1)
  claim inside(state.readings.row(saved)) == some(submission.readings)
  claim result.1.kind == submission.kind and result.1.spacing == submission.spacing

  // A job is queued if the team has no such contouring, and never if one of its datasets has the
  // same fingerprint.
  spec contouring = (submitter.team_id, submission.fingerprint)
  claim queue_job.calls.size == if (old state).contourings.row(contouring) is none { 1 } else { 0 }
  claim every twin: Key {
    if is_valid(old state)
        and inside((old state).datasets.row(twin)) is some(earlier)
        and (twin.0, earlier.fingerprint) == contouring {
      queue_job never called
    }
  }

  // Its status comes from its own team's contouring, so it says nothing of another team's.
  claim state.contourings.row(contouring)
    == some((old state).contourings.row(contouring) else :queued)

  (team_id, id) = (submitter.team_id, tx.new_id())
  dataset = submission.to_dataset(tx.user_id, tx.now)
  state.datasets.insert((team_id, id), Private(team_id, dataset))
  state.readings.insert((team_id, id), Private(team_id, submission.readings))
  request_contouring(edit state, edit tx, (team_id, submission.fingerprint))
  (id, dataset)
}

// Gives a dataset the values that the correction has, and returns it.
pub fn correct(
  edit state: State,
  edit tx: Tx,
  viewer: Viewer,
  id: Str,
  correction: Correction,
) -> Dataset {
  claim if is_valid(old state) { is_valid(state) }

  // It's made just if the dataset is there, and the viewer may change it.
  spec key = (viewer.team_id(), id)
  spec earlier = inside((old state).datasets.row(key))
  claim if is_valid(old state) {
    succeeds == (earlier is some(found) and viewer.may_edit(found))
  }

  // That dataset gets the values that were sent, and keeps the rest. No other changes.
  claim if succeeds { inside(state.datasets.row(key)) == some(result) }
  claim if succeeds and earlier is some(found) {
    result.name == (correction.name else found.name)
      and result.kind == (correction.kind else found.kind)
      and result.spacing == (correction.spacing else found.spacing)
  }

  claim state.datasets.differs_only_at((old state).datasets, key)

  // Its watchers go by its revision, which rises if anything about it changes.
  claim if succeeds and earlier is some(found) {
    result == found or result.revision > found.revision
  }

  // With the same kind and spacing, its status and result stay, and so does everyone's.
  claim if succeeds
      and is_valid(old state)
      and earlier is some(found)
      and (result.kind, result.spacing) == (found.kind, found.spacing) {
    result.fingerprint == found.fingerprint
      and identical(state.contourings, (old state).contourings)
      and identical(state.results, (old state).results)
  }

  // A job is queued just if the team has no contouring with its new fingerprint.
  claim if succeeds and is_valid(old state) {
    queue_job.calls.size
      == if (old state).contourings.row((key.0, result.fingerprint)) is none { 1 } else { 0 }
  }

  was = viewer.dataset_to_edit(state, id)
  var dataset = Dataset {
    ..was,
    name: correction.name else was.name,
    kind: correction.kind else was.kind,
    spacing: correction.spacing else was.spacing,
  }

  if dataset == was { return was }
  dataset.revision += 1

  // This takes about 5 ms at most. Doing it before the change would risk a kind or spacing that
  // someone else has changed since.
  if dataset.kind != was.kind or dataset.spacing != was.spacing {
    readings = viewer.readings(state, id)
    dataset.fingerprint = fabric.fingerprint(readings, dataset.kind, dataset.spacing)
  }

  prove if inside(state.readings.row(key)) is some(own) and describes(was, own) {
    describes(dataset, own)
  }

  team_id = viewer.team_id()
  state.datasets.put((team_id, id), Private(team_id, dataset))
  request_contouring(edit state, edit tx, (team_id, dataset.fingerprint))
  prove if is_valid(old state) { is_valid(state) }
  release_contouring(edit state, (team_id, was.fingerprint))
  dataset
}

// Results aren't shared between teams, or one could learn what another has measured.
fn request_contouring(edit state: State, edit tx: Tx, key: Key) {
  // There's a job just if the team doesn't have this contouring yet, finished or not.
  claim queue_job.calls.size == if (old state).contourings.row(key) is none { 1 } else { 0 }
  claim state.contourings.row(key) == some((old state).contourings.row(key) else :queued)
  claim state.contourings.differs_only_at((old state).contourings, key)

  if state.contourings.has(key) { return }
  state.contourings.insert(key, :queued)
  queue_job(edit tx, key)
}

fn queue_job(edit tx: Tx, key: Key) {
  claim Queue.add.calls.size == 1

  // Teams take turns by the job's owner.
  claim before Queue.add(_, _, owner, _) { owner == key.0 }

  (team_id, fingerprint) = key
  Contourings {}.add(edit tx, team_id, Ticket { team_id, fingerprint })
}

pub fn delete(edit state: State, viewer: Viewer, id: Str) {
  claim if is_valid(old state) { is_valid(state) }

  // That dataset goes, with its readings, and no other does.
  spec deleted = (viewer.team_id(), id)
  claim if succeeds {
    state.datasets.row(deleted) is none and state.readings.row(deleted) is none
  }

  claim state.datasets.differs_only_at((old state).datasets, deleted)

  dataset = viewer.dataset_to_edit(state, id)
  state.datasets.remove((viewer.team_id(), id))
  state.readings.remove((viewer.team_id(), id))
  release_contouring(edit state, (viewer.team_id(), dataset.fingerprint))
}

// A contouring goes with the last dataset that uses it. If its job is still waiting, that then
// finds nothing to do.
fn release_contouring(edit state: State, key: Key) {
  claim if is_valid(old state) { is_valid(state) }

  if state.datasets.count_by(it => it.contouring, key) == 0 {
    prove every other: Key {
      if inside(state.datasets.row(other)) is some(kept) { (other.0, kept.fingerprint) != key }
    } by {
      validity.index_finds_users(state, other, key)
    }

    state.contourings.remove(key)
    state.results.remove(key)
  }
}

// Marks a contouring as running, or returns false if it no longer needs to run.
pub fn begin(edit state: State, key: Key) -> Bool {
  // A spare job, which a deleted or changed dataset can leave behind, finds its contouring done or
  // gone.
  claim result == ((old state).contourings.row(key) is some(:queued) | some(:running))

  if state.contourings.get(key) is not (some(:queued) | some(:running)) { return false }
  state.contourings.put(key, :running)
  true
}

pub fn finish(edit state: State, tx: Tx, team_id: Str, finished: Finished) {
  claim if is_valid(old state) { is_valid(state) }

  // A result that's still wanted is saved.
  spec wanted = (team_id, finished.fingerprint)
  claim if (old state).contourings.row(wanted) is some(:queued) | some(:running) {
    state.contourings.row(wanted) is some(:done(_))
      and identical(inside(state.results.row(wanted)), some(finished.contours))
  }

  proof validity.finished_is_named(finished)
  key: Key = (team_id, finished.fingerprint)
  if state.contourings.get(key) is not (some(:queued) | some(:running)) { return }
  state.contourings.put(key, :done(tx.now))
  state.results.insert(key, Private(team_id, finished.contours))
}
