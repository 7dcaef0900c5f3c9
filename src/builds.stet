// The builds that a project has stored, and their logs.
import error
import json { Json }
import sql { Row }
import server/db { Page, Tx }
import server/http
import server/owned
import server/verbs { Verbs }
import ./access { Viewer }

pub fn add_routes(edit router: http.Router<Text>) {
  router.query("GET /projects/:project/builds", list_builds)
  router.query("GET /projects/:project/builds/:id", show_build)
}

pub type Branch = Text where 1 <= it.size <= 255

pub type Status = pending | extracted
pub Status is Json
pub Status is Row

// A pending build has no counts yet.
pub data Build is Json, Row {
  id: Int,
  branch: Text,
  number: Int,
  size_bytes: Int,
  sha256: Text,
  uploaded_at: Moment,
  status: Status,
  error_count: Int?,
  excerpt_count: Int?,
}

data Search is http.Query { branch: Branch? = none }

fn list_builds(
  viewer: Viewer,
  edit tx: Tx,
  search: Search,
  paging: owned.Wanted<100>,
) -> Page<Build> {
  var rows = viewer.builds()
  if search.branch is some(branch) { rows = rows.where("branch = {branch}") }
  tx.page<Build>(rows, "id desc", paging.page())
}

fn show_build(viewer: Viewer, edit tx: Tx, id: Int) -> Build {
  error.found(tx.find<Build>(viewer.builds(), id))
}
