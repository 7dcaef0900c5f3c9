// Shows each of a branch's errors once, with how often and in which builds it appeared. No running
// total is kept. Each page adds up the stored builds' own tallies, so it doesn't matter in what
// order builds arrive or leave.
import filters
import json { Json }
import sql { Row }
import server/db { Page, Tx }
import server/db_query { column }
import server/http
import server/owned
import server/verbs { Verbs }
import ./access { Viewer }
import ./builds { Branch }
import ./listing { Selection }

pub fn add_routes(edit router: http.Router<Text>) {
  router.with(listing.options, group => {
    group.query("GET /projects/:project/fingerprints", list_repeats)
  })
}

// `text` is the blanked line, and `count` is of error lines. The last two are build numbers.
data Repeat is Json, Row {
  branch: Text,
  fingerprint: Text,
  text: Text,
  count: Int,
  build_count: Int,
  first_build: Int,
  last_build: Int,
}

data Search is http.Query { branch: Branch? = none, text: Text? = none }

fn list_repeats(
  viewer: Viewer,
  edit tx: Tx,
  search: Search,
  selection: Selection,
  paging: owned.Wanted<100>,
) -> Page<Repeat> {
  table = db_query.table(
    matching(viewer, search),
    fields: [
      column("branch", :text),
      column("fingerprint", :text),
      column("text", :text),
      column("count", :int),
      column("build_count", :int),
      column("first_build", :int),
      column("last_build", :int),
    ],
    rule: filters.everything(),
    key: ["branch", "fingerprint"],
  )

  selection.query("-last_build,-count", table).page_in<Repeat>(edit tx, paging.page())
}

// A fingerprint's tallies all have the same text, so a search keeps all of a branch's or none.
// The order has Postgres add them up along their index, and not in temporary files.
fn matching(viewer: Viewer, search: Search) -> sql.Rows<Repeat> {
  var tallies = viewer.tallies()
  if search.branch is some(branch) { tallies = tallies.where("branch = {branch}") }
  if search.text is some(text) {
    tallies = tallies.where("text ilike '%' || {db.escape_like(text)} || '%'")
  }

  """
    select branch, fingerprint, min(text) as text, sum(count) as count, count(*) as build_count,
      min(build_number) as first_build, max(build_number) as last_build
    from {tallies} group by branch, fingerprint order by branch, fingerprint
    """
}
