import keys { FakeKeys }
import server/scenarios
import ./scenes { add_account, add_project, logged_in, with_server }

with scenarios, Keys, KeyChecks = FakeKeys.with_keys([("DATABASE_URL", "".bytes)])

test "a key takes an owner's password, and is shown only once" {
  with_server(() => {
    (admin, bo_id, bo) = (logged_in("admin"), add_account("bo"), logged_in("bo"))
    project = add_project(admin)
    _ = admin.put("{project}/members/{bo_id}", `{"role":"viewer"}`)
    expect scenes.new_key(bo, project).status() == 403
    expect admin.post("{project}/keys", `{"label":"ci","password":"a guess"}`).status() == 403

    key = scenes.new_key(admin, project)
    listed = admin.get("{project}/keys")
    expect listed.text_at("items.0.id") == key.text_at("id")
    expect not listed.contains(key.text_at("key"))

    expect bo.delete("{project}/keys/{key.text_at("id")}").status() == 403
    expect admin.delete("{project}/keys/{key.text_at("id")}").status() == 204
    expect admin.get("{project}/keys").int_at("items.size") == 0
  })
}

test "a key isn't a member, and a member can't be a runner" {
  with_server(() => {
    (admin, bo_id) = (logged_in("admin"), add_account("bo"))
    project = add_project(admin)
    key = scenes.new_key(admin, project)
    expect admin.get("{project}/members").int_at("items.size") == 1
    expect admin.put("{project}/members/key:{key.text_at("id")}", `{"role":"owner"}`).status()
      == 404
    expect admin.put("{project}/members/{bo_id}", `{"role":"runner"}`).status() == 400
    expect scenes.runner_with(key).get("{project}/rules").status() == 401
  })
}

test "a key goes on working when the owner who made it leaves" {
  with_server(() => {
    (admin, bo_id, bo) = (logged_in("admin"), add_account("bo"), logged_in("bo"))
    project = add_project(admin)
    _ = admin.put("{project}/members/{bo_id}", `{"role":"owner"}`)
    runner = scenes.runner_with(scenes.new_key(bo, project))
    expect admin.delete("{project}/members/{bo_id}").status() == 204
    expect runner.post("{project}/builds?branch=main&number=1", "ok", :text).status() == 202
  })
}
