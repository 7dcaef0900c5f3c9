// Who is calling, and which rows they may reach. A statement takes each table from one of these
// functions, and the library adds the project's condition, so a handler can't forget it.

import error
import json { Json }
import sql { Row }
import client/new_token { NewToken }
import server/api_keys_sql
import server/auth
import server/db { Tx }
import server/http { MaybeStaff, Request, SignedIn }
import server/members_sql
import server/owned { Tenant }
import server/row
import server/tables { Admits }
import server/verbs
import ./database
import ./extraction { Rules }
import ./parameters
import ./stored_rules

pub fn sign_in(request: http.SignInRequest) -> auth.SignIn<Text> {
  session = members_sql.identify_caller(request, database.accounts)
  if session is not :unknown { return session }
  api_keys_sql.by_api_key(request.bearer(), members_sql.account_of)
}

// ## Callers
// Each project is a tenant. Whoever isn't in the path's project gets 404, and a member whose role
// is too low gets 403.

// In order of rank. A CI key is a runner.
pub type Role = runner | viewer | owner
pub Role is Json
pub Role is Row

pub data Membership is Row { role: Role }
pub type Memberships = tables.Seats<Membership>

data InProject { project: Text, request: Request }

// Returns the path's project, if the caller has one of `roles` there. Only then is a query
// parameter that the route doesn't take refused.
fn admit_engineer(caller: SignedIn<Text>, roles: [Role], given: InProject, edit tx: Tx) -> Tenant {
  (project, membership) = Memberships.admit_in(edit tx, caller.owner(), given.project)
  if not roles.has(membership.role) { fail error.forbidden() }
  parameters.refuse_any(parameters.first_unknown(given.request))
  project
}

// An engineer who may read the project. What a read costs mustn't depend on other projects' rows.
pub check Viewer { project: Tenant }

pub Viewer is verbs.Caller<Text> {
  checks = ["viewer"]
  may_write = false
  fn admit(take by: SignedIn<Text>, given: InProject, edit tx: Tx) -> Viewer {
    project = admit_engineer(by, [:viewer, :owner], given, edit tx)
    database.follow_indexes(edit tx)
    Viewer { project }
  }
}

// An engineer who may change the project. Owners' changes lock it, so they take turns.
pub check Owner { project: Tenant, pub readonly caller: SignedIn<Text> }

pub Owner is verbs.Caller<Text> {
  checks = ["viewer", "owner"]
  fn admit(take by: SignedIn<Text>, given: InProject, edit tx: Tx) -> Owner {
    Owner { project: admit_engineer(by, [:owner], given, edit tx), caller: by }
  }
}

// An owner, or else the admin, who may name an owner while the project has none who can log in.
// For anything else, the admin gets `not_an_owner`, which is the 403 or 404 that an owners' route
// gives them. That depends on the body, so `as_owner` takes `admit_engineer`'s last two steps for
// them.
pub check Appointer {
  project: Tenant,
  caller: SignedIn<Text>,
  pub readonly not_an_owner: error.Error? = none,
  unknown_parameter: Text? = none,
}

pub Appointer is verbs.Caller<Text> {
  checks = ["viewer or admin", "owner or admin"]
  fn admit(take by: MaybeStaff<Text>, given: InProject, edit tx: Tx) -> Appointer {
    project = admit_engineer(by.caller, [:owner], given, edit tx) catch refusal {
      if by.staff is none or refusal.status is not 403 | 404 { fail refusal }
      found =
        owned.owner_by_row_in(edit tx, Projects.whole(), "id", given.project) else fail refusal
      tx.lock(found)
      return Appointer {
        project: found,
        caller: by.caller,
        not_an_owner: refusal,
        unknown_parameter: parameters.first_unknown(given.request),
      }
    }

    Appointer { project, caller: by.caller }
  }
}

// A CI key of the project. Its extra query parameters are ignored, so that no log is lost to one.
pub check Runner { pub readonly project: Tenant }

pub Runner is verbs.Caller<Text> {
  checks = ["runner"]
  fn admit(take by: SignedIn<Text>, given: InProject, edit tx: Tx) -> Runner {
    // Uploads are slow, so they don't take turns.
    (project, membership) = Memberships.admit_in(edit tx, by.owner(), given.project, lock: false)
    if membership.role is not :runner { fail error.forbidden() }
    Runner { project }
  }
}

// The background job that extracts one of the project's logs.
pub check Extractor { project: Tenant }

pub Extractor is owned.Worker<Tenant> {
  fn admit(take project: Tenant, _work: Str, edit _tx: Tx) -> Extractor { Extractor { project } }
}

// ## Projects and their members

pub type Projects {}

Projects is tables.OfTenant {
  name = "project"
  tenant_column = "id"
}

// Makes the caller the owner of a new project, and returns the place for its row.
pub fn new_project(edit tx: Tx, caller: SignedIn<Text>) -> sql.Writable<Projects> {
  Projects.writable(owned.create_tenant(edit tx, caller.owner(), Role.owner.name))
}

pub fn projects_of(caller: SignedIn<Text>) -> sql.Rows<Projects> {
  Projects.readable_in(Memberships.tenants_of(caller.owner()))
}

pub fn Viewer.own_project(self) -> sql.Rows<Projects> { Projects.readable(@project) }
pub fn Runner.own_project(self) -> sql.Rows<Projects> { Projects.readable(@project) }
pub fn Owner.own_project(self) -> sql.Writable<Projects> { Projects.writable(@project) }

// An owner who saves new rules waits for this transaction, so call it last.
pub fn Runner.rules_until_commit(self, edit tx: Tx) -> Rules {
  project = Projects.writable(@project)
  row.required(tx.one<Rules>("select {stored_rules.columns} from {project} for share"))
}

pub data Member is Json, Row { id: Text, name: Text, role: Role }

pub fn Viewer.members(self) -> sql.Rows<Member> {
  """
    select account.id, account.name, st_seat.role
    from {Memberships.readable(@project)}
    join {members_sql.member_names()} account on account.id = st_seat.who
    """
}

pub fn Owner.memberships(self) -> sql.Writable<Memberships> { Memberships.writable(@project) }

pub fn Appointer.memberships(self) -> sql.Rows<Memberships> { Memberships.readable(@project) }

// Returns the right to give someone `role`. The accounts in `disabled` were looked up before the
// project was locked, so an owner who has been added since counts as able to log in.
pub fn Appointer.as_owner(self, edit tx: Tx, role: Role?, disabled: [Text]) -> Owner {
  if @not_an_owner is some(refusal) {
    owners = tx.all<Text>("select who from {@memberships()} where role = 'owner'")
    if role is not some(:owner) or not owners.all(id => disabled.has(id)) { fail refusal }
    parameters.refuse_any(@unknown_parameter)
  }

  Owner { project: @project, caller: @caller }
}

pub fn Owner.is_account(self, edit tx: Tx, id: Str) -> Bool {
  tx.one<Text>("select id from {members_sql.member_names()} account where id = {id}") is not none
}

// ## CI keys

pub fn Owner.add_key(self, edit tx: Tx, label: Str, token: NewToken) -> api_keys_sql.Key {
  roles = Role.all.map(role => role.name)
  rights = api_keys_sql.tenant_key_rights(@project, Role.runner.name, roles)
  options = api_keys_sql.Options { sessions: database.accounts.sessions() }
  api_keys_sql.add(edit tx, @caller, label, token, options, rights)
}

pub fn Owner.keys(self, wanted: db.PageRequest) -> db.Page<api_keys_sql.Key> {
  api_keys_sql.list(@project, wanted, members_sql.account_of)
}

pub fn Owner.revoke_key(self, edit tx: Tx, id: Str) { api_keys_sql.revoke(edit tx, @project, id) }

// ## Builds

pub type Builds {}

Builds is tables.OfTenant {
  name = "build"
  tenant_column = "project_id"
}

pub type LogChunks {}

LogChunks is tables.OfTenant {
  name = "log_chunk"
  tenant_column = "project_id"
}

pub type Excerpts {}

Excerpts is tables.OfTenant {
  name = "excerpt"
  tenant_column = "project_id"
}

// The lines that are in an excerpt. A log's other lines are only in its chunks.
pub type Lines {}

Lines is tables.OfTenant {
  name = "excerpt_line"
  tenant_column = "project_id"
}

// How many of one build's error lines have one fingerprint.
pub type Tallies {}

Tallies is tables.OfTenant {
  name = "tally"
  tenant_column = "project_id"
}

// An owner's request to apply the rules, with a copy of them as they were then.
pub type RedoRequests {}

RedoRequests is tables.OfTenant {
  name = "redo_request"
  tenant_column = "project_id"
}

// One build that a request covers. Requests take turns, so a later one's redo has a higher id. It's
// waiting for as long as that's above its build's `redo_id`.
pub type Redos {}

Redos is tables.OfTenant {
  name = "redo"
  tenant_column = "project_id"
  outlives = ["build_id"]  // until its job finds that the build is gone
}

// This lets the jobs find their work, and gives no access to it.
pub fn redos_of_all_projects() -> owned.Due<Redos, auth.TenantMarker> {
  Redos.whole().due_when("true")
}

pub fn Runner.builds(self) -> sql.Writable<Builds> { Builds.writable(@project) }
pub fn Runner.log_chunks(self) -> sql.Writable<LogChunks> { LogChunks.writable(@project) }
pub fn Runner.redos(self) -> sql.Rows<Redos> { Redos.readable(@project) }

pub fn Extractor.builds(self) -> sql.Writable<Builds> { Builds.writable(@project) }
pub fn Extractor.log_chunks(self) -> sql.Rows<LogChunks> { LogChunks.readable(@project) }
pub fn Extractor.excerpts(self) -> sql.Writable<Excerpts> { Excerpts.writable(@project) }
pub fn Extractor.lines(self) -> sql.Writable<Lines> { Lines.writable(@project) }
pub fn Extractor.tallies(self) -> sql.Writable<Tallies> { Tallies.writable(@project) }
pub fn Extractor.requests(self) -> sql.Rows<RedoRequests> { RedoRequests.readable(@project) }
pub fn Extractor.redos(self) -> sql.Writable<Redos> { Redos.writable(@project) }

pub fn Owner.builds(self) -> sql.Writable<Builds> { Builds.writable(@project) }
pub fn Owner.requests(self) -> sql.Writable<RedoRequests> { RedoRequests.writable(@project) }
pub fn Owner.redos(self) -> sql.Writable<Redos> { Redos.writable(@project) }

pub fn Viewer.builds(self) -> sql.Rows<Builds> { Builds.readable(@project) }
pub fn Viewer.log_chunks(self) -> sql.Rows<LogChunks> { LogChunks.readable(@project) }
pub fn Viewer.excerpts(self) -> sql.Rows<Excerpts> { Excerpts.readable(@project) }
pub fn Viewer.lines(self) -> sql.Rows<Lines> { Lines.readable(@project) }
pub fn Viewer.tallies(self) -> sql.Rows<Tallies> { Tallies.readable(@project) }
pub fn Viewer.redos(self) -> sql.Rows<Redos> { Redos.readable(@project) }
