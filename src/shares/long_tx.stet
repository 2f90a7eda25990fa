// The database ends a transaction that's idle for 3 s, and sharing a large region's agreements can
// take longer than that between two statements.
import server/db { Tx }

pub type LongTx { pub tx: Tx, last_ping: MonotonicTime }

// Lends the transaction to `work`, which has to call `keep_alive` between its steps.
pub fn run<E>(edit tx: Tx, work: fn(edit LongTx) fails E) {
  last_ping = Clock.monotonic()
  tx.lend(lent => LongTx { tx: take lent, last_ping }, long => take long.tx, work)
}

// Waiting for the database also gives this core's other requests a turn.
pub fn LongTx.keep_alive(edit self) {
  if Clock.monotonic() - @last_ping < 50ms { return }
  _ = @tx.one<Int>("select 1")
  @last_ping = Clock.monotonic()
}
