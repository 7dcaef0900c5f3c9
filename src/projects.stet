// Projects, each of which has its own members, CI keys and builds.
import error
import json { Json }
import sql { Row }
import server/db { Page, Tx }
import server/http { Created, SignedIn }
import server/owned
import server/row
import server/verbs { Verbs }
import ./access { Member, Owner, Role, Viewer }

pub fn add_routes(edit router: http.Router<Text>) {
  router.change("POST /projects", add_project)
  router.query("GET /projects", list_projects)
  router.query("GET /projects/:project/members", list_members)
  router.change("PUT /projects/:project/members/:account", set_member)
  router.change("DELETE /projects/:project/members/:account", remove_member)
}

type Paging = owned.Wanted<100>

type Name = Text where 1 <= it.char_count() <= 100

data NewProject is Json { name: Name }
data Project is Json, Row { id: Text, name: Text }

fn add_project(caller: SignedIn<Text>, edit tx: Tx, new: NewProject) -> Created<Project> {
  project = access.new_project(edit tx, caller)
  Created(
    row.required(
      tx.execute_one<Project>("insert into {project} (name) values ({new.name}) returning *")
    )
  )
}

fn list_projects(caller: SignedIn<Text>, edit tx: Tx, paging: Paging) -> Page<Project> {
  tx.page<Project>(access.projects_of(caller), "name, id", paging.page())
}

// ## Members

fn list_members(viewer: Viewer, edit tx: Tx, paging: Paging) -> Page<Member> {
  tx.page<Member>(viewer.members(), "name, id", paging.page())
}

type EngineerRole = Role where it is not :runner, "must be viewer or owner"
data NewRole is Json { role: EngineerRole }

fn set_member(owner: Owner, edit tx: Tx, account: Str, new: NewRole) {
  if not owner.is_account(edit tx, account) { fail error.not_found() }
  tx.execute("""
    insert into {owner.memberships()} (who, role) values ({account}, {new.role})
    on conflict (tenant, who) do update set role = excluded.role
    """)
  check_has_owner(edit tx, owner)
}

fn remove_member(owner: Owner, edit tx: Tx, account: Str) {
  if not owner.is_account(edit tx, account) { fail error.not_found() }
  tx.must_change("delete from {owner.memberships()} where who = {account}")
  check_has_owner(edit tx, owner)
}

fn check_has_owner(edit tx: Tx, owner: Owner) {
  if tx.one<Text>("select who from {owner.memberships()} where role = 'owner' limit 1") is none {
    fail error.conflict("A project needs an owner.", code: "last_owner")
  }
}
