// What's true of the stored data as a whole. `State.rules` has every route and job prove that it
// stays true. None of this runs.
import server/private_rows { Private }
import ./contours { Contours }
import ./dataset { Dataset }
import ./fabric { is_fingerprint_of }
import ./kamb { max_readings }
import ./orientation { Reading }
import ./state { Key, State }
import ./tally { Finished, Source, hash_same_bytes, is_result_of }

pub spec fn is_valid(state: State) -> Bool {
  datasets_match_readings(state)
    and datasets_have_contourings(state)
    and results_match_keys(state)
    and results_are_done(state)
}

// Looks inside a row, whoever owns it.
pub spec fn inside<T: Copy>(row: Private<T>?) -> T? {
  stored = try row
  stored.read(private_rows.read_as(stored.owner))
}

// A dataset has readings, and its size and fingerprint are theirs.
pub spec fn datasets_match_readings(state: State) -> Bool {
  every key: Key {
    if inside(state.datasets.row(key)) is some(dataset) {
      inside(state.readings.row(key)) is some(readings) and describes(dataset, readings)
    }
  }
}

pub spec fn describes(dataset: Dataset, readings: List<Reading>) -> Bool {
  opaque
  dataset.reading_count == readings.size
    and is_fingerprint_of(dataset.fingerprint, readings, dataset.kind, dataset.spacing)
}

pub spec fn datasets_have_contourings(state: State) -> Bool {
  every key: Key {
    if inside(state.datasets.row(key)) is some(dataset) {
      state.contourings.row((key.0, dataset.fingerprint)) is not none
    }
  }
}

spec fn results_are_done(state: State) -> Bool {
  every key: Key {
    (state.results.row(key) is not none) == (state.contourings.row(key) is some(:done(_)))
  }
}

// A result was counted from readings that have the fingerprint that it's saved under.
pub spec fn results_match_keys(state: State) -> Bool {
  every key: Key {
    if inside(state.results.row(key)) is some(found) { is_named(found, key.1) }
  }
}

pub spec fn is_named(found: Contours, fingerprint: Str) -> Bool {
  opaque
  any source: Source {
    source.has_fingerprint(fingerprint) and is_result_of(found, source)
  }
}

pub proof fn finished_is_named(finished: Finished) {
  claim is_named(finished.contours, finished.fingerprint)
}

// Says that `found` has the dataset's number of readings, its spacing, its whole grid and the
// counts of its own readings, unless it's the result for other axes that have the same SHA-256.
pub spec fn is_own_result(found: Contours, dataset: Dataset, readings: List<Reading>) -> Bool {
  opaque
  if not (1 <= readings.size <= max_readings) { return false }
  own = Source { readings, kind: dataset.kind, spacing: dataset.spacing }
  dataset.reading_count == readings.size
    and (is_result_of(found, own) or is_collision(found, own, dataset.fingerprint))
}

spec fn is_collision(found: Contours, own: Source, fingerprint: Str) -> Bool {
  any other: Source {
    own.has_fingerprint(fingerprint)
      and other.has_fingerprint(fingerprint)
      and is_result_of(found, other)
      and not hash_same_bytes(other, own)
  }
}

pub proof fn named_result_is_own(found: Contours, dataset: Dataset, readings: List<Reading>) {
  about is_own_result(found, dataset, readings)

  require describes(dataset, readings), is_named(found, dataset.fingerprint)

  claim is_own_result(found, dataset, readings)

  own = Source { readings, kind: dataset.kind, spacing: dataset.spacing }
  prove every counted: Source {
    if hash_same_bytes(counted, own) and is_result_of(found, counted) { is_result_of(found, own) }
  } by {
    tally.same_axes_have_one_result(found, counted, own)
  }
}

// The index misses no dataset, so a contouring that it has none for is really unused.
pub proof fn index_finds_users(state: State, key: Key, contouring: Key) {
  claim if inside(state.datasets.row(key)) is some(dataset)
      and contouring == (key.0, dataset.fingerprint) {
    state.datasets.count_by(it => it.contouring, contouring) > 0
  }
}
