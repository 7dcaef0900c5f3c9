// No route can break these rules, so the statements go straight to the database.
import keys { FakeKeys }
import sql
import server/db { Db }
import server/scenarios
import server/test_db
import ./scenes { new_project, with_server }

with scenarios, Keys, KeyChecks = FakeKeys.with_keys([("DATABASE_URL", "".bytes)])

fn is_committed(statements: [sql.Statement]) -> Bool {
  with Db = test_db.of_scene() {
    db.transaction(tx => for statement in statements { tx.execute(statement) }) catch _ {
      return false
    }
  }

  true
}

// Adds a build as an upload does, with a log of 5 bytes.
fn adds_build(size_bytes: Int) -> Bool {
  is_committed([
    """
      insert into build (project_id, branch, number, size_bytes, sha256, patterns, context_lines)
      select id, 'main', 2, {size_bytes}, '', patterns, 0 from project
      """,
    "insert into log_chunk select project_id, id, 0, 'ERROR' from build where number = 2",
  ])
}

test "the database refuses a build that has more or less than its whole log" {
  with_server(() => {
    _ = new_project().store("main", 1, "error: 1")
    expect not adds_build(4) and not adds_build(6)
    expect adds_build(5)
  })
}

test "the database refuses to change a log, or to extract a build again but for a later redo" {
  with_server(() => {
    _ = new_project().store("main", 1, "error: 1")
    expect not is_committed(["update log_chunk set bytes = 'error: 2'"])
    expect not is_committed(["update build set status = 'pending'"])
    expect not is_committed(["update build set status = 'extracted'"])
    expect is_committed(["update build set redo_id = 2"])
    expect not is_committed(["update build set redo_id = 2"])
    expect not is_committed(["update build set redo_id = 1"])
    expect not is_committed(["update build set redo_id = 3, status = 'pending'"])
    expect is_committed(["delete from build"])
  })
}
