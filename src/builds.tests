import gzip
import keys { FakeKeys }
import random
import tasks
import server/db
import server/scenarios { wait }
import server/test_db
import ./locks { lock_on_build, while_locked, while_waiting }
import ./scenes {
  Project, add_account, logged_in, new_key, new_project, with_old_project, with_server,
}

with scenarios, Keys, KeyChecks = FakeKeys.with_keys([("DATABASE_URL", "".bytes)])

test "a log is downloaded byte for byte" {
  with_server(() => {
    web = new_project()
    log = concat(["\u{1B}[31merror:\r\n", [0, 0xFF], "x".repeat(1 << 20), "the end"])
    id = web.runner.call_with_bytes("POST", "{web.path}/builds?branch=a&number=1", log).int_at("id")
    expect web.get("/builds/{id}/log").bytes() == log
    expect web.get("/builds/{web.upload("a", 2, "").int_at("id")}/log").body == ""
    expect web.get("/builds/99/log").status() == 404
  })
}

test "a download is gzipped for a client that accepts that" {
  with_server(() => {
    web = new_project()
    log = "line of output\n".repeat(200_000)
    path = "{web.path}/builds/{web.store("big", 1, log)}/log"
    zipped = web.owner.with_header("accept-encoding", "gzip").get(path)
    expect zipped.header("content-encoding") == "gzip" and zipped.bytes().size < 100_000
    expect gzip.decompress(zipped.bytes(), max_output: log.size) == log.bytes

    plain = web.owner.get(path)
    expect plain.header("content-length") == "3000000" and plain.body == log
  })
}

test "a download is an attachment that's named for its build's number, gzipped or not" {
  with_server(() => {
    web = new_project()
    id = web.store("steps", 7, "ERROR x\n")
    client = web.owner.with_header("accept-encoding", each("gzip", "identity"))
    disposition = client.get("{web.path}/builds/{id}/log").header("content-disposition")
    expect disposition == `attachment; filename="build-7.log"; filename*=UTF-8''build-7.log`
  })
}

// It doesn't compress, so its first chunk is sent before its second is read.
fn noisy_log(size: Size) -> List<u8> {
  var rng = random.new(1)
  List.filled_by(size, at => if at < 2 { u8('\n') } else { u8(rng.below(256)) })
}

test "a download unpacks to its log, whatever its size and whatever the client accepts" {
  set_time_limit(2m)
  with_server(() => {
    web = new_project()
    log = noisy_log(each(0, 1, 1_024, 1 << 20, (2 << 20) + 1))
    id = web.runner.call_with_bytes("POST", "{web.path}/builds?branch=a&number=1", log).int_at("id")
    path = "{web.path}/builds/{id}/log"
    for accepted in ["gzip", "br, GZIP;q=0.5", "*"] {
      reply = web.owner.with_header("accept-encoding", accepted).get(path)
      if log.is_empty() {
        expect reply.header("content-length") == "0" and not reply.contains("content-encoding")
      } else {
        expect reply.header("content-encoding") == "gzip"
        expect gzip.decompress(reply.bytes(), max_output: log.size) == log
      }
    }

    for accepted in ["", "identity", "br", "gzip;q=0", "*, gzip;q=0"] {
      reply = web.owner.with_header("accept-encoding", accepted).get(path)
      expect reply.header("content-length") == "{log.size}" and reply.bytes() == log
    }
  })
}

test "a download whose later chunks have gone doesn't pass for a whole one" {
  with_server(() => {
    web = new_project()
    log = if each(false, true) { noisy_log(2 << 20) } else { List.filled(2 << 20, u8('x')) }
    id = web.runner.call_with_bytes("POST", "{web.path}/builds?branch=a&number=1", log).int_at("id")
    with db.Db = test_db.of_scene() { _ = db.execute("delete from log_chunk where position > 0") }
    client = web.owner.with_header("accept-encoding", each("gzip", "identity"))
    expect client.get("{web.path}/builds/{id}/log").end is :truncated
  })
}

test "an extracted build shows the rules that its excerpts were made with" {
  with_server(() => {
    web = new_project()
    (starting, rules) =
      (web.get("/rules").body, `{"patterns":["a"],"ignore":["b"],"context_lines":0}`)
    first = web.store("main", 1, "error: 1")
    web.set_rules(rules)
    expect web.get("/builds/{first}").json_at("rules") == starting
    expect web.extracted(web.upload("main", 2, "").int_at("id")).json_at("rules") == rules

    // A CI key can't read them.
    expect not web.upload("main", 2, "").contains("rules")
  })
}

// Neither has a job, so the second stays pending.
const old_builds: Sql = """
  insert into build (project_id, branch, number, size_bytes, sha256, patterns, context_lines,
    status, error_count, excerpt_count)
  values ((select id from project), 'main', 1, 0, '', array['x'], 2, 'extracted', 0, 0),
    ((select id from project), 'main', 2, 0, '', array['x'], 2, 'pending', null, null)
  """

test "a build from before lines could be ignored shows that it ignored none" {
  with_old_project([old_builds], web => {
    expect web.get("/rules").json_at("ignore") == "[]"
    expect web.get("/builds").int_at("items.1.ignored_count") == 0

    (extracted, pending) = (web.get("/builds/1"), web.get("/builds/2"))
    expect extracted.int_at("ignored_count") == 0
    expect extracted.json_at("rules") == `{"patterns":["x"],"ignore":[],"context_lines":2}`
    expect pending.text_at("status") == "pending"
    expect not pending.contains("ignored_count") and not pending.contains("rules")
  })
}

test "builds can be listed by their status" {
  with_old_project([old_builds], web => {
    for (status, number) in [("extracted", 1), ("pending", 2)] {
      page = web.get("/builds?status={status}")
      expect page.int_at("items.size") == 1 and page.int_at("items.0.number") == number
    }

    expect web.get("/builds?status=extracted&branch=dev").int_at("items.size") == 0
    expect web.get("/builds?status=").int_at("items.size") == 2
    expect web.get("/builds?status=done").status() == 400
  })
}

test "a deleted build leaves the counts, and frees its number" {
  with_server(() => {
    web = new_project()
    first = web.store("main", 1, "error: 1\nerror: 2\nFAIL only here")
    _ = web.store("main", 2, "error: 3")
    expect web.owner.delete("{web.path}/builds/{first}").status() == 204
    expect web.owner.delete("{web.path}/builds/{first}").status() == 404

    left = web.get("/fingerprints")
    expect left.int_at("items.size") == 1
    expect left.int_at("items.0.count") == 1 and left.int_at("items.0.first_build") == 2
    expect web.get("/excerpts").int_at("items.size") == 1

    _ = web.store("main", 1, "error: 4")
    expect web.get("/fingerprints").int_at("items.0.count") == 2
  })
}

test "a build that's deleted as it's being extracted leaves nothing behind" {
  with_server(() => {
    web = new_project()
    _ = tasks.map_index(6, i => {
      id = web.upload("main", i, "error: 1").int_at("id")
      wait(120ms * i)
      expect web.owner.delete("{web.path}/builds/{id}").status() == 204
    })

    wait(1m)
    expect test_db.rows("""
      select build_id::text from log_chunk union all select build_id::text from excerpt
      union all select build_id::text from excerpt_line union all select build_id::text from tally
      union all select id from st_jobs
      """)
      .is_empty()
  })
}

// Acts while a deletion waits for its build's lock. `outcome` is the deletion's status.
fn during_slow_deletion(web: Project, outcome: Int, act: fn()) {
  id = web.store("main", 1, "error: 1")
  while_locked(lock_on_build(id), 50s, () => {
    while_waiting(() => expect web.owner.delete("{web.path}/builds/{id}").status() == outcome, act)
  })

  expect test_db.rows("select id from build where number = 1").is_empty() == (outcome == 204)
}

test "a key can be revoked while a deletion waits for its build's job" {
  with_server(() => {
    web = new_project()
    key = web.get("/keys").text_at("items.0.id")
    during_slow_deletion(web, 204, () => {
      expect web.owner.delete("{web.path}/keys/{key}").status() == 204
      expect web.upload("main", 2, "").status() == 401
    })
  })
}

type Meanwhile =
  | add_member
  | demote_deleter
  | remove_deleter
  | log_out_deleter
  | set_rules
  | add_key
  | delete_other_build
  | upload
  | list

test "a slow deletion holds up nothing else, and is refused if its caller loses the right" {
  with_server(() => {
    web = new_project()
    deleter = "{web.path}/members/{web.get("/members").text_at("items.0.id")}"
    (ann_id, ann, bo_id) = (add_account("ann"), logged_in("ann"), add_account("bo"))
    _ = web.owner.put("{web.path}/members/{ann_id}", `{"role":"owner"}`)
    other = web.store("main", 2, "error: 2")

    meanwhile = each(Meanwhile.all)
    outcome = match meanwhile {
      :demote_deleter | :remove_deleter => 404
      :log_out_deleter => 401
      else => 204
    }

    during_slow_deletion(web, outcome, () => {
      start = Clock.monotonic()
      reply = match meanwhile {
        :add_member => ann.put("{web.path}/members/{bo_id}", `{"role":"viewer"}`)
        :demote_deleter => ann.put(deleter, `{"role":"viewer"}`)
        :remove_deleter => ann.delete(deleter)
        :log_out_deleter => web.owner.post("/logout", "")
        :set_rules => ann.put("{web.path}/rules", `{"patterns":["x"],"context_lines":0}`)
        :add_key => new_key(ann, web.path)
        :delete_other_build => ann.delete("{web.path}/builds/{other}")
        :upload => web.upload("main", 3, "error: 3")
        :list => ann.get("{web.path}/fingerprints")
      }

      expect reply.status() is 200..=204 and Clock.monotonic() - start < 5s
    })
  })
}
