// Projects, each of which has its own members, CI keys and builds.
import error
import json { Json }
import sql { Row }
import server/db { Page, Tx }
import server/http { CallKey, Created, SignedIn }
import server/members_sql
import server/owned
import server/row
import server/verbs { Verbs }
import ./access { Member, Owner, Role, Viewer }

pub fn add_routes(edit router: http.Router<Text>) {
  router.change("POST /projects", add_project)
  router.query("GET /projects", list_projects)
  router.query("GET /projects/:project/members", list_members)
  router.change_after("PUT /projects/:project/members/:account", plan_role, change_member)
  router.change_after("DELETE /projects/:project/members/:account", plan_removal, change_member)
}

type Paging = owned.Wanted<100>

type Name = Text where 1 <= it.char_count() <= 100

data NewProject is Json { name: Name }
data Project is Json, Row { id: Text, name: Text }

fn add_project(caller: SignedIn<Text>, edit tx: Tx, new: NewProject) -> Created<Project> {
  project = access.new_project(edit tx, caller)
  Created(
    row.required(
      tx.execute_one<Project>("insert into {project} (name) values ({new.name}) returning *")
    )
  )
}

fn list_projects(caller: SignedIn<Text>, edit tx: Tx, paging: Paging) -> Page<Project> {
  tx.page<Project>(access.projects_of(caller), "name, id", paging.page())
}

// ## Members

fn list_members(viewer: Viewer, edit tx: Tx, paging: Paging) -> Page<Member> {
  tx.page<Member>(viewer.members(), "name, id", paging.page())
}

type EngineerRole = Role where it is not :runner, "must be viewer or owner"
data NewRole is Json { role: EngineerRole }

// With no role, the account is removed. Whether an account is disabled can't be read in a
// transaction, so the owners who can log in are found first.
data MemberChange { account: Text, role: Role?, active_owners: List<Text> }

fn plan_role(owner: Owner, take _: CallKey, account: Str, new: NewRole) -> MemberChange {
  MemberChange { account, role: new.role, active_owners: active_owners(owner) }
}

fn plan_removal(owner: Owner, take _: CallKey, account: Str) -> MemberChange {
  MemberChange { account, role: none, active_owners: active_owners(owner) }
}

fn active_owners(owner: Owner) -> List<Text> {
  db.all<Text>("select who from {owner.memberships()} where role = 'owner'")
    .filter(id => members_sql.get(id) is some(account) and not account.disabled)
}

fn change_member(owner: Owner, edit tx: Tx, change: MemberChange) {
  if not owner.is_account(edit tx, change.account) { fail error.not_found() }
  match change.role {
    some(role) => tx.execute("""
      insert into {owner.memberships()} (who, role) values ({change.account}, {role})
      on conflict (tenant, who) do update set role = excluded.role
      """)
    none => tx.must_change("delete from {owner.memberships()} where who = {change.account}")
  }

  remaining = tx.all<Text>("select who from {owner.memberships()} where role = 'owner'")
  if not remaining.any(id => change.active_owners.has(id)) {
    fail error.conflict("A project needs an owner who can log in.", code: "last_owner")
  }
}
