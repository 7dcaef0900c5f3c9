import keys { FakeKeys }
import server/scenarios { Reply, anonymous, served_routes }
import server/test_db
import ./scenes {
  add_account, add_engineer, add_project, credentials, logged_in, new_project, password_of,
  with_server,
}

with scenarios, Keys, KeyChecks = FakeKeys.with_keys([("DATABASE_URL", "".bytes)])

const log: Str = "##[step] cc\na.c:1: error: no foo\n"

fn expect_refused(reply: Reply, name: Str) {
  expect reply.status() == 400
  expect reply.text_at("field") == name and reply.text_at("error").contains(name)
}

test "a parameter that a route doesn't take is named in a 400, and nothing changes" {
  with_server(() => {
    web = new_project()
    id = web.store("main", 2, log)
    expect_refused(web.get("/builds?number=1"), "number")
    expect_refused(web.get("/excerpts?brnch=main"), "brnch")
    expect_refused(web.get("/excerpts?brnch="), "brnch")
    expect_refused(web.get("/fingerprints?step=cc"), "step")
    expect_refused(web.owner.post("{web.path}/rules/apply?branch=main", `{}`), "branch")
    expect_refused(web.owner.delete("{web.path}/builds/{id}?dry_run=1"), "dry_run")
    expect test_db.rows("select id from redo_request").is_empty()
    expect web.get("/builds/{id}").text_at("status") == "extracted"

    expect web.get("/excerpts?branch=main&step=&limit=1&sort=first_line").status() == 200
    upload = "{web.path}/builds?branch=extra&number=1&commit=abc"
    expect web.runner.post(upload, log, :text).status() == 202
  })
}

test "only the first unknown parameter is named" {
  with_server(() => {
    reply = new_project().get("/builds?limit=1&zz=1&aa=1")
    expect_refused(reply, "zz")
    expect reply.text_at("code") == "unknown_parameter" and not reply.body.contains("aa")
  })
}

test "a login with an unknown parameter gets no token, but a health check ignores one" {
  with_server(() => {
    reply = anonymous().post("/login?zz=1", credentials("admin", password_of("admin")))
    expect_refused(reply, "zz")
    expect not reply.contains("token")
    expect anonymous().get("/healthz?zz=1").status() == 200
  })
}

// Each name that some route takes, and some that none does.
const names: List<Text> = [
  "after", "limit", "filter", "sort", "branch", "number", "status", "step", "text", "fingerprint",
  "from", "to", "id", "project", "Branch", "branch[]", "é",
]

fn saved_rows() -> List<List<Text?>> {
  test_db.rows("""
    select build::text from build union all select project::text from project
    union all select redo_request::text from redo_request union all select st_seat::text from st_seat
    union all select st_member::text from st_member order by 1
    """)
}

// A route that reads a parameter refuses to have it twice, so only one that ignores it would go on.
// This finds each route by itself, including any that's added later.
test "no route but an upload ignores a parameter, however its name is encoded" {
  with_server(() => {
    web = new_project()
    (build, key, ann) =
      (web.store("main", 1, log), web.get("/keys").text_at("items.0.id"), add_account("ann"))
    _ = web.owner.put("{web.path}/members/{ann}", `{"role":"viewer"}`)
    before = saved_rows()
    expect served_routes().size >= 20
    for (method, pattern) in served_routes() {
      if "{method} {pattern}" is "POST /projects/:project/builds" | "GET /healthz" { continue }
      path = pattern
        .replace("/projects/:project", web.path)
        .replace("builds/:id", "builds/{build}")
        .replace("keys/:id", "keys/{key}")
        .replace("accounts/:id", "accounts/{ann}")
        .replace(":account", ann)
      for name in names {
        escaped = name.bytes.map(byte => "%{byte.hex(2)}").join("")
        for spelling in [name.percent_encode(), escaped] {
          expect_refused(web.owner.call(method, "{path}?{spelling}=1&{spelling}=1", ""), name)
        }
      }

      for query in ["other", "other=", "&other=1&"] {
        expect_refused(web.owner.call(method, "{path}?{query}", ""), "other")
      }
    }

    expect saved_rows() == before
  })
}

test "a caller who has no right to a route is told that first" {
  with_server(() => {
    web = new_project()
    _ = web.owner.put("{web.path}/members/{add_account("ann")}", `{"role":"viewer"}`)
    (ann, bo) = (logged_in("ann"), add_engineer("bo"))
    expect anonymous().get("{web.path}/builds?x=1").status() == 401
    expect bo.get("{web.path}/builds?x=1").status() == 404
    expect ann.post("{web.path}/rules/apply?x=1", `{}`).status() == 403
    expect anonymous().get("/projects?x=1").status() == 401
    expect bo.post("/accounts?x=1", `{}`).status() == 403
  })
}

test "the admin is told of a parameter just when they could have named an owner" {
  with_server(() => {
    (admin, ann_id) = (logged_in("admin"), add_account("ann"))
    project = add_project(logged_in("ann"))
    path = "{project}/members/{add_account("bo")}?dry_run=1"
    expect admin.put(path, `{"role":"owner"}`).status() == 404

    _ = admin.post("/accounts/{ann_id}/disable", "")
    expect_refused(admin.put(path, `{"role":"owner"}`), "dry_run")
    expect logged_in("bo").get("{project}/builds").status() == 404
  })
}

test "every list can still be paged, and asked for by HEAD" {
  with_server(() => {
    web = new_project()
    id = web.store("main", 1, log)
    lists: List<Text> = [
      "members",
      "keys",
      "builds",
      "builds/{id}/lines",
      "excerpts",
      "fingerprints",
    ]
    for path in lists.map(list => "{web.path}/{list}") + ["/projects"] {
      for method in ["GET", "HEAD"] {
        expect web.owner.call(method, "{path}?limit=1&after=&", "").status() == 200
      }
    }

    expect web.get("/rules?").status() == 200
  })
}
