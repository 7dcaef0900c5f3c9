// The builds that a project has stored, and their logs.
import error
import format
import json { Json }
import sql { Row }
import tasks
import server/compression
import server/db { Page, Tx }
import server/http
import server/owned
import server/verbs { Verbs }
import ./access { Builds, Owner, Redos, Viewer }
import ./extraction { Rules }
import ./parameters { Query, names_in }
import ./stored_rules

const builds_route = "GET /projects/:project/builds"

// Any other query parameter gets 400.
pub const queries: List<Query> = [
  Query { route: builds_route, names: names_in<Search>() + names_in<owned.Wanted<100>>() },
]

pub fn add_routes(edit router: http.Router<Text>) {
  router.query(builds_route, list_builds)
  router.query("GET /projects/:project/builds/:id", show_build)

  // The limit is for each chunk. The hardest to compress take a third of the usual one.
  router.with(http.Options { cpu: 2s }, group => {
    group.stream("GET /projects/:project/builds/:id/log", download_log)
  })

  router.with(http.Options { time_limit: 10m }, group => {
    group.write("DELETE /projects/:project/builds/:id", delete_build)
  })
}

pub type Branch = Text where 1 <= it.size <= 255

// This is for the log once it's decompressed.
pub const max_log_bytes = 256 << 20

// `redoing` is never stored. It's how an extracted build is shown while a redo waits for it.
pub type Status = pending | redoing | extracted
pub Status is Json
pub Status is Row

// A pending build has no counts yet.
pub data Build is Json, Row {
  id: Int,
  branch: Text,
  number: Int,
  size_bytes: Size,
  sha256: Text,
  uploaded_at: Moment,
  status: Status,
  error_count: Int?,
  ignored_count: Int?,
  excerpt_count: Int?,
}

// A build that was extracted before lines could be ignored has no count of them stored.
pub fn as_shown(stored: sql.Rows<Builds>, redos: sql.Rows<Redos>) -> sql.Rows<Build> {
  """
    select id, branch, number, size_bytes, sha256, uploaded_at, error_count, excerpt_count,
      case when status = 'extracted' and exists (
        select 1 from {redos} where redo.build_id = build.id and redo.id > build.redo_id)
      then 'redoing' else status end as status,
      case when status <> 'pending' then coalesce(ignored_count, 0) end as ignored_count
    from {stored}
    """
}

data Search is http.Query { branch: Branch? = none, status: Status? = none }

fn list_builds(
  viewer: Viewer,
  edit tx: Tx,
  search: Search,
  paging: owned.Wanted<100>,
) -> Page<Build> {
  var rows = as_shown(viewer.builds(), viewer.redos())
  if search.branch is some(branch) { rows = rows.where("branch = {branch}") }
  if search.status is some(status) { rows = rows.where("status = {status}") }
  tx.page<Build>(rows, "id desc", paging.page())
}

// The rules are those that its excerpts were made with, so a pending build has none.
data BuildWithRules is Json { build: format.Flat<Build>, rules: Rules? }

fn show_build(viewer: Viewer, edit tx: Tx, id: Int) -> BuildWithRules {
  build = error.found(tx.find<Build>(as_shown(viewer.builds(), viewer.redos()), id))
  rules = if build.status is :pending {
    none
  } else {
    some(stored_rules.load(edit tx, viewer.builds().where("id = {id}")))
  }

  BuildWithRules { build: format.Flat(build), rules }
}

// Nothing from the request is in the body, so a caller can't probe a log by its gzipped size.
fn download_log(viewer: Viewer, edit out: http.Stream, request: http.Request, id: Int) {
  build = error.found(db.find<Build>(viewer.builds(), id))
  headers = http.download("build-{build.number}.log", [])
  if accepts_gzip(request) {
    compression.send_gzipped(request, edit out, headers, add => each_chunk(viewer, build, add))
  } else {
    out.send_with(headers, body => {
      body.set_length(build.size_bytes)
      each_chunk(viewer, build, chunk => body.add(chunk))
    })
  }
}

// `send_gzipped` would send other clients no length. The library doesn't say who they are, so this
// sees what it does with the smallest reply that it compresses.
fn accepts_gzip(request: http.Request) -> Bool {
  var sample = http.text(200, " ".repeat(1_024))
  compression.gzip(request, edit sample)
  sample.get_header("content-encoding") is not none
}

// Each chunk is a read of its own, so that a slow client doesn't hold a connection.
fn each_chunk(viewer: Viewer, build: Build, add: fn([u8]) fails error.Error) {
  var position = 0, size_so_far = 0
  while size_so_far < build.size_bytes {
    // If the build is deleted meanwhile, this fails, and the client sees that the body is cut off.
    chunk = error.found(
      db.one<List<u8>>(
        "select bytes from {viewer.log_chunks()} where build_id = {build.id} and position = {position}"
      )
    )

    add(chunk)
    size_so_far += chunk.size
    position += 1
  }
}

// A build's job may have it locked for minutes. A transaction that waited for that would hold up
// changes to its caller's session, and a `change` would lock the project too. So this waits between
// transactions.
fn delete_build(owner: Owner, id: Int) {
  while not db.transaction(tx => delete_unless_locked(edit tx, owner, id)) {
    if tasks.sleep(500ms) is not :woke { fail error.unavailable("the build is still locked") }
  }
}

// Foreign keys delete its log, excerpts and tallies. If it's pending, its job finds nothing to do.
fn delete_unless_locked(edit tx: Tx, owner: Owner, id: Int) -> Bool {
  build = error.found(tx.find<Build>(owner.builds(), id))
  free = tx.one<Int>("select id from {owner.builds()} where id = {build.id} for update skip locked")
  if free is none { return false }
  tx.must_change("delete from {owner.builds()} where id = {build.id}")
  true
}
