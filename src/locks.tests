// Helpers for the tests that stop the server at a chosen point, by holding a database lock that it
// needs there.
import sql
import tasks
import server/db
import server/scenarios { wait }
import server/test_db

// This is long enough for a test's lock to be taken, or for a request to reach one.
const head_start = 200ms

// The database ends a transaction that's idle for 3 s.
const longest_pause = 2s

// A dense log's job holds this for minutes, and so may a deletion.
pub fn lock_on_build(id: Int) -> sql.Statement { "select id from build where id = {id} for update" }

// Takes `lock`, starts `meanwhile`, and releases the lock after `time`. Returns when both are done.
// Any `before_release` is the last statement of the lock's transaction, and has to find one row.
pub fn while_locked(
  lock: sql.Statement,
  time: Duration,
  meanwhile: fn(),
  before_release: sql.Statement? = none,
) {
  while_waiting(() => hold(lock, time, before_release), meanwhile)
}

// Starts `slow`, and then `meanwhile` once `slow` is waiting. Returns when both are done.
pub fn while_waiting(slow: concurrent fn(), meanwhile: fn()) {
  _ = tasks.all(() => {
    wait(head_start)
    meanwhile()
  }, slow)
}

fn hold(lock: sql.Statement, time: Duration, before_release: sql.Statement?) {
  with db.Pool = db.new_pool(), db.Db = test_db.of_scene() {
    db.transaction_no_retry(tx => {
      var left = time
      while left > 0s {
        _ = tx.execute_and_count(lock)
        wait(min(left, longest_pause))
        left -= longest_pause
      }

      if before_release is some(statement) { expect tx.execute_and_count(statement) == 1 }
    })
  }
}
