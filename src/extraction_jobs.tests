import keys { FakeKeys }
import server/scenarios { becomes_true, wait }
import server/test_db
import ./archive_model { Excerpt }
import ./scenes { new_project, with_server }

with scenarios, Keys, KeyChecks = FakeKeys.with_keys([("DATABASE_URL", "".bytes)])

const sample: Str = "##[step] build\nerror: one\nerror: two\n##[step] test\nFAIL three\n"

test "a build is pending until its errors have been extracted" {
  with_server(() => {
    web = new_project()
    uploaded = web.upload("main", 1, sample)
    expect uploaded.text_at("status") == "pending"

    build = web.extracted(uploaded.int_at("id"))
    expect build.int_at("error_count") == 3 and build.int_at("excerpt_count") == 2
    expect web.extracted(web.upload("main", 2, "").int_at("id")).int_at("excerpt_count") == 0
  })
}

test "a build keeps the rules that it was uploaded under" {
  with_server(() => {
    web = new_project()
    first = web.upload("main", 1, sample).int_at("id")
    web.set_rules(`{"patterns":["t?o"],"context_lines":0}`)
    second = web.upload("main", 2, sample).int_at("id")
    expect web.extracted(first).int_at("error_count") == 3
    expect web.extracted(second).int_at("error_count") == 1
  })
}

test "an ignored line is counted, brings no context, and can be another error's" {
  with_server(() => {
    web = new_project()
    rules = `{"patterns":["ERROR","error TS"],"ignore":["HAVE_*ERR","compile"],"context_lines":1}`
    web.set_rules(rules)
    log = "ERROR a\nx\nHAVE_STRERROR\ny\nERROR b\nHAVE_STRERROR\nHAVE_NO_ERRNO\n"
    uploaded = web.upload("mixed", 1, log)
    expect not uploaded.contains("ignored_count")

    build = web.extracted(uploaded.int_at("id"))
    expect build.int_at("error_count") == 2 and build.int_at("ignored_count") == 2
    expect web.list<Excerpt>("/excerpts")
        .map(excerpt => excerpt.lines.map(line => (line.number, line.fingerprint is not none)))
      == [[(1, true), (2, false)], [(4, false), (5, true), (6, false)]]
  })
}

test "an error is found across the chunks that a log is stored in" {
  with_server(() => {
    web = new_project()
    log = "{"x".repeat((1 << 20) - 4)}\nerror: split\n"
    expect web.extracted(web.upload("main", 1, log).int_at("id")).int_at("error_count") == 1
  })
}

test "whatever fails, an accepted log is extracted, and only once" {
  set_time_limit(5m)
  with_server(() => {
    web = new_project()
    first = simulate(() => {
      reply = web.upload("main", 1, sample)
      wait(1s)
      reply
    })

    again = web.upload("main", 1, sample)
    if first.end is :status(202) { expect again.status() == 200 }
    expect web.extracted(again.int_at("id")).int_at("error_count") == 3
    expect becomes_true(5m, () => test_db.rows("select id from st_jobs").is_empty())
    expect test_db.rows("select count(*) from excerpt_line") == [[some("3")]]
    expect test_db.rows("select count from tally") == List.filled(3, [some("1")])
  })
}
