// What a retry of an upload is answered from.
//
// `database.write` checks an idempotency key, and saves at most one upload under it. But it can't
// compare forms and keeps no reply to one, so it refuses every later upload under the key as
// `already_done`. A receipt has what it leaves out.
import codec
import error
import sha256
import server/http
import server/jobs
import server/private_rows { Private }
import server/saved_state { Tx }
import server/store
import ./access { Viewer }
import ./dataset { Submission }
import ./state { State, database }

pub const key_lifetime = 24h

// The uploader's id, and the hash of their idempotency key. The row belongs to the upload's team.
pub type ReceiptKey = (Text, Text)

// `reply` is JSON.
pub data Receipt { digest: Text, reply: Text, expires_at: Moment }

pub data ReceiptIndexes { expires: store.Due }

pub ReceiptIndexes is store.Indexes<ReceiptKey, Private<Receipt>> {
  fn add_keys(edit self, _key: ReceiptKey, stored: Private<Receipt>) {
    @expires.add(stored.read_for_index(@expires).expires_at)
  }
}

// An upload that has an idempotency key. A retry has the same key and the same `digest`.
pub type Attempt { key_hash: Text, digest: Text }

pub fn Attempt.new(key: Str, submission: Submission, file: [u8]) -> Attempt {
  // The name goes last, since it's the only part that may have a space.
  Submission { name, kind, spacing, .. } = submission
  Attempt {
    key_hash: hash_of(key),
    digest: hash_of("{hash_of(file)} {kind.name} {spacing} {name}"),
  }
}

fn hash_of(bytes: [u8]) -> Text { codec.hex(sha256.sha256(bytes)) }

fn Attempt.key(self, viewer: Viewer) -> ReceiptKey { (viewer.user_id, @key_hash) }

// Call this in the change that saves the upload.
pub fn keep(edit state: State, tx: Tx, viewer: Viewer, attempt: Attempt, reply: Str) {
  receipt = Receipt { digest: attempt.digest, reply, expires_at: tx.now + key_lifetime }
  state.receipts.put(attempt.key(viewer), Private(viewer.team_id(), receipt))
}

// Returns the reply that this upload got before, and fails if its key was for another one. It's
// none for a key that was used under a release that kept no receipts.
pub fn first_reply(state: State, viewer: Viewer, attempt: Attempt) -> Text? {
  stored = try state.receipts.get(attempt.key(viewer))
  if stored.owner != viewer.team_id() or viewer.open(stored).digest != attempt.digest {
    fail error.new_with_cause(
      409,
      "this key was already used for a different request",
      :key_conflict,
      code: "key_reused",
    )
  }

  viewer.open(stored).reply
}

pub fn start_expiring(edit router: http.Router<Text>) {
  router.background(() => {
    jobs.when_due(
      database,
      state => state.receipts.times(it => it.expires),
      (state, _, key) => state.receipts.remove(key),
    )
  })
}
