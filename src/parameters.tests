import keys { FakeKeys }
import server/scenarios { Reply }
import server/test_db
import ./scenes { new_project, with_server }

with scenarios, Keys, KeyChecks = FakeKeys.with_keys([("DATABASE_URL", "".bytes)])

const log: Str = "##[step] cc\na.c:1: error: no foo\n"

fn expect_refused(reply: Reply, name: Str) {
  expect reply.status() == 400
  expect reply.text_at("field") == name and reply.text_at("error").contains(name)
}

test "a parameter that a route doesn't take is named in a 400, and nothing changes" {
  with_server(() => {
    web = new_project()
    id = web.store("main", 2, log)
    expect_refused(web.get("/builds?number=1"), "number")
    expect_refused(web.get("/excerpts?brnch=main"), "brnch")
    expect_refused(web.get("/excerpts?brnch="), "brnch")
    expect_refused(web.get("/fingerprints?step=cc"), "step")
    expect_refused(web.owner.post("{web.path}/rules/apply?branch=main", `{}`), "branch")
    expect_refused(web.owner.delete("{web.path}/builds/{id}?dry_run=1"), "dry_run")
    expect test_db.rows("select id from redo_request").is_empty()
    expect web.get("/builds/{id}").text_at("status") == "extracted"

    expect web.get("/excerpts?branch=main&step=&limit=1&sort=first_line").status() == 200
    upload = "{web.path}/builds?branch=extra&number=1&commit=abc"
    expect web.runner.post(upload, log, :text).status() == 202
  })
}
