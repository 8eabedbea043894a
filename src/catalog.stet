// The changes to a team's datasets, whichever route asks for them.
import server/private_rows { Private }
import server/saved_state { Tx }
import ./access { Submitter }
import ./dataset { Dataset, Submission }
import ./state { State }

// Saves a dataset, and returns it with its new id.
pub fn submit(
  edit state: State,
  edit tx: Tx,
  submitter: Submitter,
  submission: Submission,
) -> (Text, Dataset) {
  (team_id, id) = (submitter.team_id, tx.new_id())
  dataset = submission.to_dataset(tx.user_id, tx.now)
  state.datasets.insert((team_id, id), Private(team_id, dataset))
  state.readings.insert((team_id, id), Private(team_id, submission.readings))
  (id, dataset)
}
