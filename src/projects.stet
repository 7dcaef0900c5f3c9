// Projects, each of which has its own members, CI keys and builds.
import error
import json { Json }
import sql { Row }
import server/db { Page, Tx }
import server/http { CallKey, Created, SignedIn }
import server/members_sql
import server/owned
import server/row
import server/verbs { Verbs }
import ./access { Appointer, Member, Memberships, Owner, Role, Viewer }
import ./parameters { Query, names_in }

const projects_route = "GET /projects"
const members_route = "GET /projects/:project/members"

// Any other query parameter gets 400.
pub const queries: List<Query> = [
  Query { route: projects_route, names: names_in<Paging>() },
  Query { route: members_route, names: names_in<Paging>() },
]

pub fn add_routes(edit router: http.Router<Text>) {
  router.change("POST /projects", add_project)
  router.query(projects_route, list_projects)
  router.query(members_route, list_members)
  router.change_after("PUT /projects/:project/members/:account", plan_role, give_role)
  router.change_after("DELETE /projects/:project/members/:account", plan_removal, change_member)
}

type Paging = owned.Wanted<100>

type Name = Text where 1 <= it.char_count() <= 100

data NewProject is Json { name: Name }
data Project is Json, Row { id: Text, name: Text }

fn add_project(caller: SignedIn<Text>, edit tx: Tx, new: NewProject) -> Created<Project> {
  project = access.new_project(edit tx, caller)
  Created(
    row.required(
      tx.execute_one<Project>("insert into {project} (name) values ({new.name}) returning *")
    )
  )
}

fn list_projects(caller: SignedIn<Text>, edit tx: Tx, paging: Paging) -> Page<Project> {
  tx.page<Project>(access.projects_of(caller), "name, id", paging.page())
}

// ## Members

fn list_members(viewer: Viewer, edit tx: Tx, paging: Paging) -> Page<Member> {
  tx.page<Member>(viewer.members(), "name, id", paging.page())
}

type EngineerRole = Role where it is not :runner, "must be viewer or owner"
data NewRole is Json { role: EngineerRole }

// With no role, the account is removed. Whether an account is disabled can't be read in a
// transaction, so it and the project's owners are first sorted into those two lists.
data MemberChange { account: Text, role: Role?, active: List<Text> = [], disabled: List<Text> = [] }

fn plan_role(
  appointer: Appointer,
  take _: CallKey,
  account: Str,
  body: http.Later<NewRole>,
) -> MemberChange {
  new = body.read() catch e { fail appointer.not_an_owner else e }
  plan(appointer.memberships(), account, new.role)
}

fn plan_removal(owner: Owner, take _: CallKey, account: Str) -> MemberChange {
  plan(owner.memberships().read_only(), account, none)
}

fn plan(memberships: sql.Rows<Memberships>, account: Str, role: Role?) -> MemberChange {
  var change = MemberChange { account, role }
  for id in db.all<Text>("select who from {memberships} where role = 'owner'") + [account] {
    member = members_sql.get(id) else continue
    if member.disabled { change.disabled.push(id) } else { change.active.push(id) }
  }

  change
}

fn give_role(appointer: Appointer, edit tx: Tx, change: MemberChange) {
  change_member(appointer.as_owner(edit tx, change.role, change.disabled), edit tx, change)
}

fn change_member(owner: Owner, edit tx: Tx, change: MemberChange) {
  if not owner.is_account(edit tx, change.account) { fail error.not_found() }
  match change.role {
    some(role) => tx.execute("""
      insert into {owner.memberships()} (who, role) values ({change.account}, {role})
      on conflict (tenant, who) do update set role = excluded.role
      """)
    none => tx.must_change("delete from {owner.memberships()} where who = {change.account}")
  }

  remaining = tx.all<Text>("select who from {owner.memberships()} where role = 'owner'")
  if not remaining.any(id => change.active.has(id)) {
    fail error.conflict("A project needs an owner who can log in.", code: "last_owner")
  }
}
