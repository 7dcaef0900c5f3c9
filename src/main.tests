import keys { FakeKeys }
import server/scenarios { kill, start }
import ./locks { while_locked }
import ./scenes { new_project, with_server }

with scenarios, Keys, KeyChecks = FakeKeys.with_keys([("DATABASE_URL", "".bytes)])

test "the server starts again even if its connections are reset as it adds the admin" {
  with_server(() => {
    web = new_project()
    log = "error: one\nerror: two\nFAIL three\n"
    _ = web.upload("main", 1, log)
    kill()

    // A lock on the accounts keeps the start at that point until it's been cut off.
    while_locked("lock table st_member", 2s, () => start([]), before_release: """
      select count(*) from pg_locks
      where relation = 'st_member'::regclass and not granted
        and database = (select oid from pg_database where datname = current_database())
      having count(*) = 1 and bool_and(pg_terminate_backend(pid))
      """)

    expect web.extracted(web.upload("main", 1, log).int_at("id")).int_at("error_count") == 3
  })
}
