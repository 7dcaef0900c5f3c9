import keys { FakeKeys }
import server/scenarios { anonymous }
import ./scenes { add_engineer, credentials, logged_in, password_of, with_server }

with scenarios, Keys, KeyChecks = FakeKeys.with_keys([("DATABASE_URL", "".bytes)])

test "only an admin adds or disables an account" {
  with_server(() => {
    (admin, ann) = (logged_in("admin"), add_engineer("ann"))
    bo_login = credentials("bo", password_of("bo"))
    expect anonymous().post("/accounts", bo_login).status() == 401
    expect ann.post("/accounts", bo_login).status() == 403

    id = admin.post("/accounts", bo_login).text_at("id")
    bo = logged_in("bo")
    expect ann.post("/accounts/{id}/disable", "").status() == 403
    expect admin.post("/accounts/{id}/disable", "").status() == 204
    expect bo.post("/projects", `{"name":"web"}`).status() == 401
    expect anonymous().post("/login", bo_login).status() == 403
  })
}

test "a session ends at a logout or a new password" {
  with_server(() => {
    (first, second) = (add_engineer("ann"), logged_in("ann"))
    expect first.post("/logout", "").status() == 204
    expect first.post("/projects", `{"name":"web"}`).status() == 401

    change = `{"password":"the password of ann","new_password":"one that only ann knows"}`
    expect second.post("/password", change).status() == 200
    expect second.post("/projects", `{"name":"web"}`).status() == 401
    expect anonymous().post("/login", credentials("ann", password_of("ann"))).status() == 401
    expect anonymous().post("/login", credentials("ann", "one that only ann knows")).status() == 200
  })
}
