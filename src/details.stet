// What a caller is told about a dataset: its own fields, and how far its contouring has got.
import json { Json }
import server/store
import ./access { Viewer }
import ./dataset { Dataset }
import ./kamb { Circle }
import ./orientation { Kind }
import ./state { State }

pub type Status = queued | running | done

pub data Details is Json {
  id: Text,
  name: Text,
  kind: Kind,
  spacing: Int,
  reading_count: Int,
  coarse_grid: Bool,
  submitted_by: Text,
  submitted_at: Moment,
  status: Status,
  finished_at: Moment?,
}

pub fn Details.new(state: State, team_id: Str, id: Str, dataset: Dataset) -> Details {
  Dataset { name, kind, spacing, reading_count, fingerprint, submitted_by, submitted_at, .. } =
    dataset
  progress = state.contourings.get((team_id, fingerprint)) else panic("a dataset has a contouring")
  (status, finished_at): (Status, Moment?) = match progress {
    :queued => (:queued, none)
    :running => (:running, none)
    :done(at) => (:done, at)
  }

  Details {
    id,
    name,
    kind,
    spacing,
    reading_count,
    coarse_grid: Circle { readings: reading_count }.is_coarse_at(spacing),
    submitted_by,
    submitted_at,
    status,
    finished_at,
  }
}

pub fn newest(state: State, viewer: Viewer, cursor: Str, limit: Int) -> store.Page<Details> {
  rows = state.datasets.all().under(viewer.team_id()).reversed()
  rows.page(
    cursor,
    limit,
    ((team_id, id), stored) => Details(state, team_id, id, viewer.open(stored)),
  )
}

const latest_count = 50

// Returns the datasets that a page lists or offers.
pub fn latest(state: State, viewer: Viewer) -> List<Details> {
  newest(state, viewer, "", latest_count).items
}
