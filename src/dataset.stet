// A set of readings that someone has submitted, with the spacing that they picked.
import error
import json { Json }
import ./fabric
import ./grid { Spacing }
import ./kamb { ReadingCount, max_readings }
import ./orientation { Kind, Reading }
import ./team { Name }
import ./validity

// Its readings are stored apart from it. `submitted_by` is a member's id, or "key:" and the id of a
// tablet's key. Datasets that have the same `fingerprint` have the same counts and levels.
pub data Dataset {
  name: Name,
  kind: Kind,
  spacing: Spacing,
  reading_count: ReadingCount,
  fingerprint: Text,
  submitted_by: Text,
  submitted_at: Moment,
  revision: Int = 0,  // how many times it has been changed
}

// New values for a dataset. A field that's left out stays as it is.
pub data Correction { name: Name?, kind: Kind?, spacing: Spacing? }
pub Correction is Json { null_is_none = false }

// How far a contouring has got. One that's done has the time that it finished.
pub type Progress = queued | running | done(Moment)

// A dataset that has been checked, and not yet saved.
pub type Submission {
  pub readonly name: Name,
  pub readonly kind: Kind,
  pub readonly spacing: Spacing,
  pub readonly readings: List<Reading>,
  pub readonly fingerprint: Text,
}
  claim 1 <= @readings.size <= max_readings
  claim fabric.is_fingerprint_of(@fingerprint, @readings, @kind, @spacing)

pub fn Submission.new(
  name: Name,
  kind: Kind,
  spacing: Spacing,
  take readings: List<Reading>,
) -> Submission {
  error.check(1 <= readings.size <= max_readings, "a dataset has 1 to {max_readings} readings")
  fingerprint = fabric.fingerprint(readings, kind, spacing)
  Submission { name, kind, spacing, readings, fingerprint }
}

pub fn Submission.to_dataset(self, submitted_by: Str, submitted_at: Moment) -> Dataset {
  claim validity.describes(result, @readings) and result.fingerprint == @fingerprint

  Dataset {
    name: @name,
    kind: @kind,
    spacing: @spacing,
    reading_count: @readings.size,
    fingerprint: @fingerprint,
    submitted_by,
    submitted_at,
  }
}
