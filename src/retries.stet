// How a write is answered when it's sent again under the same idempotency key.
//
// `database.write` makes a change once for each key, and gives a retry the first reply without
// running the change or the checks in it. So a route either checks its caller before it calls that,
// or writes through this module, and says who may retry.
import codec
import error
import json { Json }
import sha256
import server/http { Request, Response, SignedIn }
import server/marks
import server/private_rows { Private }
import server/saved_state { Edit, Tx }
import ./access { Standing, Viewer }
import ./dataset { Submission }
import ./receipts { Receipt, ReceiptKey }
import ./state { State, database }

// Makes a change in a team. A retry gets the first reply only if its sender has that standing now.
pub fn write(
  request: Request,
  caller: SignedIn<Text>,
  team_id: Str,
  retried_by: Standing,
  change: Edit<State, Response>,
) -> Response {
  reply = database.write(request, caller, change)
  if reply.is_repeat { withhold_unless(retried_by, caller, team_id) }
  reply
}

data NewTeam is Json { id: Text }

// The same for a change that founds a team, and replies with its `id`. That reply is all that links
// the key to the team.
pub fn write_new_team(
  request: Request,
  caller: SignedIn<Text>,
  retried_by: Standing,
  change: Edit<State, Response>,
) -> Response {
  reply = database.write(request, caller, change)
  if reply.is_repeat {
    body = reply.bytes() else panic("it has a body")
    founded = json.decode<NewTeam>(body) catch _ { panic("it has the team's id") }
    withhold_unless(retried_by, caller, founded.id)
  }

  reply
}

fn withhold_unless(standing: Standing, caller: SignedIn<Text>, team_id: Str) {
  if not access.has_standing(database.state(), caller, team_id, standing) {
    fail key_conflict(
      "already_done",
      "this write was already done, and its response isn't sent again. Fetch the current state instead",
    )
  }
}

fn key_conflict(code: error.Sentence, reason: error.Sentence) -> error.Error {
  error.new_with_cause(409, reason, :key_conflict, code: code)
}

// An upload that has an idempotency key. A retry has the same key and the same `digest`.
pub type Attempt { key_hash: Text, digest: Text }

pub fn Attempt.new(key: Str, submission: Submission, file: [u8]) -> Attempt {
  // The name goes last, since it's the only part that may have a space.
  Submission { name, kind, spacing, .. } = submission
  Attempt {
    key_hash: hash_of(key),
    digest: hash_of("{hash_of(file)} {kind.name} {spacing} {name}"),
  }
}

fn hash_of(bytes: [u8]) -> Text { codec.hex(sha256.sha256(bytes)) }

fn Attempt.key(self, viewer: Viewer) -> ReceiptKey { (viewer.user_id, @key_hash) }

// Saves an upload by `save`, which returns the reply's JSON. Any member may retry their own.
//
// `database.write` can't compare forms and keeps no reply to one, so it refuses every later upload
// under a key as `already_done`. Those are answered from a receipt, which is saved with the upload.
pub fn write_upload(
  request: Request,
  caller: SignedIn<Text>,
  team_id: Str,
  attempt: Attempt?,
  save: pure fn(edit State, edit Tx, Viewer) -> Text fails error.Error allowing marks.InTx,
) -> Response {
  database.write(request, caller, (state, tx) => {
    viewer = access.writer_for(state, tx, team_id)
    reply = save(edit state, edit tx, viewer)
    if attempt is some(keyed) { keep_receipt(edit state, tx, viewer, keyed, reply) }
    http.json(201, reply)
  }) catch refusal {
    if http.refusal_of(refusal) is not some(:already_done) { fail refusal }
    first = database.read(request, state => {
      first_reply(state, access.viewer_for(state, caller, team_id), try attempt)
    })

    http.json(201, first else fail refusal).as_repeat()
  }
}

fn keep_receipt(edit state: State, tx: Tx, viewer: Viewer, attempt: Attempt, reply: Str) {
  receipt = Receipt { digest: attempt.digest, reply, expires_at: tx.now + receipts.key_lifetime }
  state.receipts.put(attempt.key(viewer), Private(viewer.team_id(), receipt))
}

// Returns the reply that this upload got before, and fails if its key was for another one. It's
// none for a key that was used under a release that kept no receipts.
fn first_reply(state: State, viewer: Viewer, attempt: Attempt) -> Text? {
  stored = try state.receipts.get(attempt.key(viewer))
  if stored.owner != viewer.team_id() or viewer.open(stored).digest != attempt.digest {
    fail key_conflict("key_reused", "this key was already used for a different request")
  }

  viewer.open(stored).reply
}
