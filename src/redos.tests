// Mending the rules, and applying them to the builds that are stored.
import keys { FakeKeys }
import sql
import tasks
import server/scenarios { becomes_true, kill, start, wait }
import server/test_db
import ./archive_model { Excerpt }
import ./locks { lock_on_build, while_locked, while_waiting }
import ./scenes {
  Project, add_account, add_engineer, logged_in, new_project, with_old_project, with_server,
}

with scenarios, Keys, KeyChecks = FakeKeys.with_keys([("DATABASE_URL", "".bytes)])

const log_a: Str = """
  ##[step] configure
  -- Performing Test HAVE_STRERROR - Success
  ok
  ##[step] compile
  tsc
  src/a.ts(3,14): error TS2304: no x
  done

  """

const mended: Str =
  `{"patterns":["ERROR","error TS"],"ignore":["HAVE_*ERR","compile"],"context_lines":1}`

fn only(pattern: Str) -> Text {
  "\{\"patterns\":[\"{pattern}\"],\"ignore\":[],\"context_lines\":0}"
}

test "mended rules reach a branch's stored builds once they're applied to it" {
  with_server(() => {
    web = new_project()
    starting = web.get("/rules").body
    ids = [web.store("main", 1, log_a), web.store("main", 2, log_a), web.store("dev", 1, log_a)]
    web.set_rules(mended)
    expect web.places("")
      == [(1, "configure", 2, 3), (2, "configure", 2, 3), (1, "configure", 2, 3)]
    expect web.builds().all(build => build.error_count == 1 and build.ignored_count == 0)
    expect ids.all(id => web.get("/builds/{id}").json_at("rules") == starting)

    _ = web.store("main", 3, log_a)
    (noise, real) = ("-- Performing Test HAVE_STRERROR - Success", "<path>(<n>): error TS<n>: no x")
    expect web.places("")[0] == (3, "compile", 5, 7)
    expect web.builds()[0].error_count == 1 and web.builds()[0].ignored_count == 1
    expect web.repeats("branch=main")
      == ["main: 1 of '{real}' in 3..3", "main: 2 of '{noise}' in 1..2"]

    uploaded_at = web.get("/builds/{ids[0]}").text_at("uploaded_at")
    expect web.apply(`{"branch":"main"}`) == 3
    web.wait_for_all()
    expect web.repeats("branch=main") == ["main: 3 of '{real}' in 1..3"]
    expect web.places("branch=main")
      == [(3, "compile", 5, 7), (2, "compile", 5, 7), (1, "compile", 5, 7)]
    expect web.list<Excerpt>("/excerpts", "text=STRERROR").map(each => each.build_id) == [ids[2]]

    redone = web.get("/builds/{ids[0]}")
    expect redone.text_at("uploaded_at") == uploaded_at and redone.json_at("rules") == mended
    expect web.get("/builds/{ids[0]}/log").body == log_a
    retry = web.upload("main", 1, log_a)
    expect retry.status() == 200 and retry.text_at("status") == "extracted"
  })
}

test "a build ends with the rules of the last request, as they were then" {
  with_server(() => {
    web = new_project()
    web.set_rules(mended)
    for (branch, number) in [("main", 1), ("main", 2), ("dev", 1), ("main", 3)] {
      _ = web.store(branch, number, log_a)
    }

    _ = web.store("mixed", 1, "ERROR a\nHAVE_STRERROR\n")
    web.set_rules(`{"patterns":["tsc"],"context_lines":0}`)
    expect web.apply() == 5
    web.set_rules(`{"patterns":["done"],"context_lines":0}`)
    _ = web.upload("dev", 2, log_a)
    expect web.apply() == 6
    web.set_rules(`{"patterns":["ok"],"context_lines":0}`)

    web.wait_for_all()
    expect web.places("") == [2, 3, 1, 2, 1].map(number => (number, copy "compile", 7, 7))
    for build in web.builds() {
      expect build.ignored_count == 0
      expect web.get("/builds/{build.id}").json_at("rules") == only("done")
    }

    expect web.builds("status=redoing").is_empty()
    expect web.builds("status=extracted&branch=dev").size == 2
  })
}

test "a large build changes over all at once across a restart, and stays gone if it's deleted" {
  set_time_limit(2m)
  with_server(() => {
    web = new_project()
    web.set_rules(only("ERROR"))
    id = web.store("big", 1, "ERROR one\nFAIL two\nFAIL two\n".repeat(10_000))
    web.set_rules(only("FAIL"))
    expect web.apply(`{"branch":"big"}`) == 1
    kill()
    start([])

    var has_changed = false
    expect becomes_true(5m, () => {
      is_done = web.get("/builds/{id}").text_at("status") == "extracted"
      found = web.repeats("branch=big")
      has_changed = has_changed or is_done or found != ["big: 10000 of 'ERROR one' in 1..1"]
      if has_changed { expect found == ["big: 20000 of 'FAIL two' in 1..1"] }
      is_done
    })

    expect web.apply(`{"branch":"big"}`) == 1
    expect web.owner.delete("{web.path}/builds/{id}").status() == 204
    _ = web.store("big", 1, "FAIL three\n")
    expect becomes_true(5m, () => test_db.rows("select id from redo").is_empty())
    expect web.builds().size == 1 and web.places("").size == 1
    expect web.repeats("branch=big") == ["big: 1 of 'FAIL three' in 1..1"]
  })
}

test "builds that wait to be redone keep their excerpts, and hold up no request or upload" {
  with_server(() => {
    (web, other) = (new_project(), new_project())
    ids = [web.store("slow", 1, log_a), web.store("main", 2, log_a), web.store("main", 3, log_a)]
    shown = ["/excerpts", "/fingerprints", "/builds/{ids[0]}"].map(path => web.get(path).body)
    while_locked(lock_on_build(ids[0]), 20s, () => {
      locked_at = Clock.monotonic()

      // The worker takes this one, so the others have to wait.
      expect web.apply(`{"branch":"slow"}`) == 1
      wait(2s)
      for rules in [only("tsc"), only("done")] {
        web.set_rules(rules)
        began = Clock.monotonic()
        expect web.apply() == 3 and Clock.monotonic() - began < 2s
        wait(1s)
      }

      expect web.builds("status=redoing").size == 3 and web.builds("status=extracted").is_empty()
      expect ["/excerpts", "/fingerprints", "/builds/{ids[0]}"].map(path => web.get(path).body)
        == shown.map(body => body.replace("extracted", "redoing"))
      retry = web.upload("slow", 1, log_a)
      expect retry.status() == 200 and retry.text_at("status") == "redoing"

      _ = other.store("main", 1, log_a)
      _ = web.store("main", 4, log_a)
      expect web.owner.delete("{web.path}/builds/{ids[2]}").status() == 204
      expect Clock.monotonic() - locked_at < 15s
    })

    web.wait_for_all()
    expect web.places("") == [(4, "compile", 7, 7), (2, "compile", 7, 7), (1, "compile", 7, 7)]
    expect becomes_true(1m, () => test_db.rows("select id from redo").is_empty())
  })
}

// A request can't cover a build that isn't stored yet, so this one has to get the rules by itself.
test "an upload that's being stored as the rules are mended and applied doesn't miss them" {
  with_server(() => {
    web = new_project()
    while_locked("lock table log_chunk", 2s, () => {
      while_waiting(
        () => expect web.upload("main", 1, log_a).status() == 202,
        () => {
          web.set_rules(mended)
          expect web.apply() == 0
        },
      )
    })

    expect web.extracted(1).json_at("rules") == mended
    expect web.places("") == [(1, "compile", 5, 7)]
  })
}

test "only an owner can apply the rules, to a branch or to all" {
  with_server(() => {
    web = new_project()
    _ = web.owner.put("{web.path}/members/{add_account("ann")}", `{"role":"viewer"}`)
    _ = web.store("main", 1, log_a)
    web.set_rules(mended)
    before = web.get("/builds").body

    path = "{web.path}/rules/apply"
    expect web.apply(`{"branch":"none"}`) == 0
    for scope in [
      `{"branch":""}`,
      `{"brnch":"main"}`,
      `{"branch":null}`,
      `{"branch":"\u0000"}`,
      "",
    ] {
      expect web.owner.post(path, scope).status() == 400
    }

    expect logged_in("ann").post(path, `{}`).status() == 403
    expect add_engineer("bo").post(path, `{}`).status() == 404
    expect web.runner.post(path, `{}`).status() == 401
    expect web.get("/builds").body == before and web.get("/rules").body == mended
  })
}

// Builds 1 and 2 are in UTF-16 and have too many lines, and 3 can be read. Each has been extracted,
// with one error. Build 4 is like 1, but pending. Every log also has "FAIL" in it.
const old_builds: Sql = """
  with log (number, bytes) as (values
    (1, '\\xfffe'::bytea || 'FAIL'), (2, repeat(chr(10), 5000000)::bytea || 'FAIL'),
    (3, 'FAIL'), (4, '\\xfffe'::bytea || 'FAIL')),
  added as (
    insert into build (project_id, branch, number, size_bytes, sha256, patterns, context_lines,
      status, error_count, excerpt_count)
    select id, 'main', number, length(bytes), '', array['old'], 0,
      case when number < 4 then 'extracted' else 'pending' end,
      case when number < 4 then 1 end, case when number < 4 then 1 end
    from project, log order by number returning *),
  done as (select * from added where status = 'extracted'),
  chunks as (insert into log_chunk select project_id, id, 0, bytes from added join log using (number)),
  excerpts as (insert into excerpt select project_id, id, branch, number, 'old', 1, 1, 1 from done),
  lines as (insert into excerpt_line select project_id, id, 1, 'old', false, 'f' from done)
  insert into tally select project_id, id, branch, number, 'f', 'old', 1 from done
  """

test "an extracted build whose log would be refused today keeps what it had" {
  with_old_project([old_builds], web => {
    shown = [1, 2].map(id => web.get("/builds/{id}").body)
    web.set_rules(only("FAIL"))
    expect web.apply() == 4 and web.apply() == 4
    web.wait_for_all()

    expect [1, 2].map(id => web.get("/builds/{id}").body) == shown
    expect [3, 4].all(id => web.get("/builds/{id}").json_at("rules") == only("FAIL"))
    expect web.places("") == [(4, "", 1, 1), (3, "", 1, 1), (2, "old", 1, 1), (1, "old", 1, 1)]
    expect web.repeats("branch=main") == [
      "main: 1 of '\u{FFFD}\u{FFFD}FAIL' in 4..4",
      "main: 1 of 'FAIL' in 3..3",
      "main: 2 of 'old' in 1..2",
    ]
  })
}

test "a pending build that a request covers stays pending until it has counts" {
  with_old_project([old_builds], web => {
    while_locked(lock_on_build(4), 20s, () => {
      locked_at = Clock.monotonic()
      expect web.apply() == 4
      wait(5s)
      expect web.get("/builds/4").text_at("status") == "pending"
      expect Clock.monotonic() - locked_at < 15s
    })

    expect web.extracted(4).int_at("error_count") == 1
  })
}
