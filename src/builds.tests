import keys { FakeKeys }
import tasks
import server/db
import server/scenarios { wait }
import server/test_db
import ./scenes { Project, new_project, with_server }

with scenarios, Keys, KeyChecks = FakeKeys.with_keys([("DATABASE_URL", "".bytes)])

test "a log is downloaded byte for byte" {
  with_server(() => {
    web = new_project()
    log = concat(["\u{1B}[31merror:\r\n", [0, 0xFF], "x".repeat(1 << 20), "the end"])
    id = web.runner.call_with_bytes("POST", "{web.path}/builds?branch=a&number=1", log).int_at("id")
    expect web.get("/builds/{id}/log").bytes() == log
    expect web.get("/builds/{web.upload("a", 2, "").int_at("id")}/log").body == ""
    expect web.get("/builds/99/log").status() == 404
  })
}

test "a deleted build leaves the counts, and frees its number" {
  with_server(() => {
    web = new_project()
    first = web.store("main", 1, "error: 1\nerror: 2\nFAIL only here")
    _ = web.store("main", 2, "error: 3")
    expect web.owner.delete("{web.path}/builds/{first}").status() == 204
    expect web.owner.delete("{web.path}/builds/{first}").status() == 404

    left = web.get("/fingerprints")
    expect left.int_at("items.size") == 1
    expect left.int_at("items.0.count") == 1 and left.int_at("items.0.first_build") == 2
    expect web.get("/excerpts").int_at("items.size") == 1

    _ = web.store("main", 1, "error: 4")
    expect web.get("/fingerprints").int_at("items.0.count") == 2
  })
}

test "a build that's deleted as it's being extracted leaves nothing behind" {
  with_server(() => {
    web = new_project()
    _ = tasks.map_index(6, i => {
      id = web.upload("main", i, "error: 1").int_at("id")
      wait(120ms * i)
      expect web.owner.delete("{web.path}/builds/{id}").status() == 204
    })

    wait(1m)
    expect test_db.rows("""
      select build_id::text from log_chunk union all select build_id::text from excerpt
      union all select build_id::text from excerpt_line union all select build_id::text from tally
      union all select id from st_jobs
      """)
      .is_empty()
  })
}

// Holds the build's lock for two minutes, as a dense log's job does, and deletes it meanwhile.
fn during_slow_deletion(web: Project, act: concurrent fn()) {
  id = web.store("main", 1, "error: 1")
  _ = tasks.map_index(3, i => {
    wait(1s * i)
    match i {
      0 => with db.Pool = db.new_pool(), db.Db = test_db.of_scene() {
        db.transaction_no_retry(
          tx => for _ in 0..60 {
            _ = tx.all<Int>("select id from build for update")
            wait(2s)
          }
        )
      }
      1 => expect web.owner.delete("{web.path}/builds/{id}").status() == 204
      else => act()
    }
  })
}

test "a key can be revoked while a deletion waits for its build's job" {
  with_server(() => {
    web = new_project()
    key = web.get("/keys").text_at("items.0.id")
    during_slow_deletion(web, () => {
      expect web.owner.delete("{web.path}/keys/{key}").status() == 204
      expect web.upload("main", 2, "").status() == 401
    })
  })
}
