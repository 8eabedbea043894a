// The rows that retries.stet answers a retry of an upload from. Each lasts as long as its key.
import server/http
import server/jobs
import server/private_rows { Private }
import server/store
import ./state { database }

pub const key_lifetime = 24h

// The uploader's id, and the hash of their idempotency key. The row belongs to the upload's team.
pub type ReceiptKey = (Text, Text)

// `reply` is JSON.
pub data Receipt { digest: Text, reply: Text, expires_at: Moment }

pub data ReceiptIndexes { expires: store.Due }

pub ReceiptIndexes is store.Indexes<ReceiptKey, Private<Receipt>> {
  fn add_keys(edit self, _key: ReceiptKey, stored: Private<Receipt>) {
    @expires.add(stored.read_for_index(@expires).expires_at)
  }
}

pub fn start_expiring(edit router: http.Router<Text>) {
  router.background(() => {
    jobs.when_due(
      database,
      state => state.receipts.times(it => it.expires),
      (state, _, key) => state.receipts.remove(key),
    )
  })
}
