// Changes to services, windows and freezes take turns, in order of arrival, across all copies of
// the server. So what one has checked is still true when it commits, and a long one never has to
// start again because of a short one.
import server/db { Tx }
import ./access { User }

const lock_key = 0x5545_ab7c_956f_2d4c

// Waits for the turn, which lasts until the transaction ends. Call it before reading anything.
pub fn wait(user: User, edit tx: Tx) {
  lock(edit tx)

  // An older build doesn't take that lock. It goes by this row, as database.stet explains.
  _ = tx.execute_and_count("update {access.turn_marker(user)} set is_taken = true")
}

fn lock(edit tx: Tx) {
  _ = tx.one<Int>("select 1 from pg_advisory_xact_lock({lock_key})")
}
