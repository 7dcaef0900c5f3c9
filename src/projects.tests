import json
import keys { FakeKeys }
import tasks
import server/scenarios { TestClient, anonymous }
import server/test_db
import ./scenes { add_account, logged_in, with_server }

with scenarios, Keys, KeyChecks = FakeKeys.with_keys([("DATABASE_URL", "".bytes)])

test "only someone who is logged in can create a project" {
  with_server(() => {
    expect anonymous().post("/projects", `{"name":"web"}`).status() == 401
    expect logged_in("admin").post("/projects", `{"name":"web"}`).text_at("name") == "web"
    expect logged_in("admin").post("/projects", `{"name":""}`).status() == 400
  })
}

test "a member reads a project until they're removed, and only an owner changes it" {
  with_server(() => {
    (ann, bo_id, bo) = (scenes.add_engineer("ann"), add_account("bo"), logged_in("bo"))
    project = scenes.add_project(ann)
    expect bo.get("{project}/members").status() == 404
    expect bo.get("/projects").int_at("items.size") == 0

    expect ann.put("{project}/members/nobody", `{"role":"viewer"}`).status() == 404
    expect ann.put("{project}/members/{bo_id}", `{"role":"viewer"}`).status() == 204
    expect bo.get("/projects").text_at("items.0.name") == "web"
    expect bo.get("{project}/members").text_at("items.1.role") == "viewer"
    expect bo.put("{project}/members/{bo_id}", `{"role":"owner"}`).status() == 403

    expect ann.delete("{project}/members/{bo_id}").status() == 204
    expect bo.get("{project}/members").status() == 404
  })
}

test "when both owners leave at once, one has to stay" {
  set_time_limit(5m)
  with_server(() => {
    ids = [add_account("ann"), add_account("bo")]
    owners = [logged_in("ann"), logged_in("bo")]
    project = scenes.add_project(owners[0])
    expect owners[0].put("{project}/members/{ids[0]}", `{"role":"viewer"}`).status() == 409
    expect owners[0].put("{project}/members/{ids[1]}", `{"role":"owner"}`).status() == 204

    statuses = simulate(only: [], () => {
      tasks.map_index(2, i => owners[i].delete("{project}/members/{ids[i]}").status())
    })

    expect statuses.sorted() == [204, 409]
  })
}

test "an owner can't leave or step down if the only other one is disabled" {
  with_server(() => {
    (ann_id, ann, bo_id) = (add_account("ann"), logged_in("ann"), add_account("bo"))
    project = scenes.add_project(ann)
    expect ann.put("{project}/members/{bo_id}", `{"role":"owner"}`).status() == 204
    expect logged_in("admin").post("/accounts/{bo_id}/disable", "").status() == 204

    expect ann.put("{project}/members/{ann_id}", `{"role":"viewer"}`).status() == 409
    expect ann.delete("{project}/members/{ann_id}").status() == 409
    expect ann.delete("{project}/members/{bo_id}").status() == 204
  })
}

type Standing = outsider | viewer | owner

fn give(caller: TestClient, member: Str, standing: Standing) -> Int {
  if standing is :outsider { return caller.delete(member).status() }
  caller.put(member, json.object().put("role", standing.name).finish()).status()
}

test "a change of members is refused just if it would leave no owner who can log in" {
  set_time_limit(5m)
  with_server(() => {
    (ids, ann) = ([add_account("ann"), add_account("bo")], logged_in("ann"))
    project = scenes.add_project(ann)
    members = ids.map(id => "{project}/members/{id}")
    var standings = [Standing.owner, each(Standing.viewer, Standing.owner)]
    expect give(ann, members[1], standings[1]) == 204

    is_bo_disabled = each(false, true)
    if is_bo_disabled {
      expect logged_in("admin").post("/accounts/{ids[1]}/disable", "").status() == 204
    }

    whom = each(0..2)
    standings[whom] = each(Standing.all)
    has_owner = standings[0] is :owner or (standings[1] is :owner and not is_bo_disabled)
    expect give(ann, members[whom], standings[whom]) == if has_owner { 204 } else { 409 }
  })
}

// ## A project with no owner who can log in

test "the admin names an owner once the last one is disabled, who can revoke the keys" {
  with_server(() => {
    (ann_id, bo_id, admin) = (add_account("ann"), add_account("bo"), logged_in("admin"))
    (web, bo) = (scenes.new_project_of(logged_in("ann")), logged_in("bo"))
    members = "{web.path}/members"
    _ = web.store("main", 1, "error: 1")
    expect give(web.owner, "{members}/{bo_id}", :viewer) == 204
    (keys, builds) = (web.get("/keys"), web.get("/builds"))
    expect give(admin, "{members}/{bo_id}", :owner) == 404

    expect admin.post("/accounts/{ann_id}/disable", "").status() == 204
    expect give(bo, "{members}/{bo_id}", :owner) == 403
    expect give(admin, "{members}/{bo_id}", :viewer) == 404
    expect give(admin, "{members}/{ann_id}", :owner) == 409
    expect give(admin, "{members}/nobody", :owner) == 404
    expect give(admin, "{members}/{bo_id}", :owner) == 204

    expect admin.get("{web.path}/excerpts").status() == 404
    expect give(admin, "{members}/{admin_id()}", :owner) == 404
    expect bo.get(members).int_at("items.size") == 2
    expect bo.get("{web.path}/builds").body == builds.body

    expect web.upload("main", 2, "").status() == 202
    expect bo.delete("{web.path}/keys/{keys.text_at("items.0.id")}").status() == 204
    expect web.upload("main", 3, "").status() == 401
  })
}

fn admin_id() -> Text {
  test_db.rows("select id from st_member where name = 'admin'")[0][0] else panic("ids aren't null")
}

// Each row is an account's id and its role.
fn seats() -> List<List<Text?>> { test_db.rows("select who, role from st_seat order by who") }

fn refusal_of(standing: Standing) -> Int {
  if standing is :outsider { 404 } else { 403 }
}

// None of these names an owner.
const other_bodies: List<Text> = [
  `{"role":"viewer"}`,
  `{"role":"runner"}`,
  `{"role":"owner","x":1}`,
  `{}`,
  `owner`,
]

test "the admin may do nothing but name an owner, and that just if none can log in" {
  set_time_limit(5m)
  with_server(() => {
    (ids, gone_id) = ([admin_id(), add_account("ann"), add_account("bo")], add_account("gone"))
    callers = [logged_in("admin"), logged_in("ann")]
    (admin, web) = (callers[0], scenes.new_project_of(logged_in("gone")))
    members = "{web.path}/members"
    standings = [each(Standing.all), each(Standing.all)]
    for i, standing in standings {
      if standing is not :outsider {
        expect give(web.owner, "{members}/{ids[i]}", standing) == 204
      }
    }

    expect admin.post("/accounts/{gone_id}/disable", "").status() == 204
    (before, has_owner) = (seats(), standings.has(:owner))
    for i, caller in callers {
      if standings[i] is :owner { continue }

      // Each refusal is the one that any other route for owners gives.
      refusal = caller.get("{web.path}/keys")
      expect refusal.status() == refusal_of(standings[i])
      for id in [ids[0], ids[1], gone_id, "nobody"] {
        expect caller.delete("{members}/{id}").body == refusal.body
        for body in other_bodies {
          expect caller.put("{members}/{id}", body).body == refusal.body
        }

        if i != 0 or has_owner {
          expect caller.put("{members}/{id}", `{"role":"owner"}`).body == refusal.body
        }
      }
    }

    expect give(admin, "/projects/tenant:0/members/{ids[0]}", :owner) == 404
    if not has_owner {
      expect give(admin, "{members}/{gone_id}", :owner) == 409
      key_id = test_db.rows("select who from st_seat where role = 'runner'")[0][0]
        else panic("ids aren't null")
      for id in ["nobody", key_id] { expect give(admin, "{members}/{id}", :owner) == 404 }
    }

    expect seats() == before
    if has_owner and standings[0] is not :owner { return }

    id = ids[each(0..3)]
    expect give(admin, "{members}/{id}", :owner) == 204
    expect seats().has([some(id), some("owner")])
    expect seats().filter(row => row[0] != some(id)) == before.filter(row => row[0] != some(id))
  })
}

test "when the admin names two owners at once, only one gets in" {
  set_time_limit(5m)
  with_server(() => {
    (ids, gone_id, admin) =
      ([add_account("ann"), add_account("bo")], add_account("gone"), logged_in("admin"))
    project = scenes.add_project(logged_in("gone"))
    expect admin.post("/accounts/{gone_id}/disable", "").status() == 204

    statuses = simulate(only: [], () => {
      tasks.map_index(2, i => give(admin, "{project}/members/{ids[i]}", :owner))
    })

    expect statuses.sorted() == [204, 404] and seats().size == 2
  })
}

test "the admin doesn't get in if the last owner hands over as they're disabled" {
  set_time_limit(5m)
  with_server(() => {
    (ann_id, bo_id, own_id) = (add_account("ann"), add_account("bo"), admin_id())
    (ann, admin) = (logged_in("ann"), logged_in("admin"))
    project = scenes.add_project(ann)

    statuses = simulate(only: [], () => {
      tasks.map_index(2, i => {
        if i == 0 { return give(ann, "{project}/members/{bo_id}", :owner) }
        expect admin.post("/accounts/{ann_id}/disable", "").status() == 204
        give(admin, "{project}/members/{own_id}", :owner)
      })
    })

    expect statuses is [204, 404] | [401, 204] and seats().size == 2
  })
}
