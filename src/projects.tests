import keys { FakeKeys }
import server/scenarios { anonymous }
import ./scenes { logged_in, with_server }

with scenarios, Keys, KeyChecks = FakeKeys.with_keys([("DATABASE_URL", "".bytes)])

test "only someone who is logged in can create a project" {
  with_server(() => {
    expect anonymous().post("/projects", `{"name":"web"}`).status() == 401
    expect logged_in("admin").post("/projects", `{"name":"web"}`).text_at("name") == "web"
    expect logged_in("admin").post("/projects", `{"name":""}`).status() == 400
  })
}
