// Shows each of a branch's errors once, with how often and in which builds it appeared. No running
// total is kept. Each page adds up the stored builds' own tallies, so it doesn't matter in what
// order builds arrive or leave.
import error
import filters
import json { Json }
import sql { Row }
import server/db { Page, Tx }
import server/db_query { column }
import server/http
import server/owned
import server/row
import server/verbs { Verbs }
import ./access { Viewer }
import ./builds { Branch }
import ./listing { Selection }
import ./parameters { Query, names_in }

const repeats_route = "GET /projects/:project/fingerprints"

// Any other query parameter gets 400.
pub const queries: List<Query> = [
  Query {
    route: repeats_route,
    names: names_in<Search>() + names_in<Selection>() + names_in<owned.Wanted<100>>(),
  },
]

pub fn add_routes(edit router: http.Router<Text>) {
  router.with(listing.options, group => { group.query(repeats_route, list_repeats) })
}

// `text` is the blanked line, and `count` is of error lines. The last two are build numbers.
data Repeat is Json, Row {
  branch: Text,
  fingerprint: Text,
  text: Text,
  count: Int,
  build_count: Int,
  first_build: Int,
  last_build: Int,
}

data Search is http.Query { branch: Branch? = none, text: Text? = none }

fn list_repeats(
  viewer: Viewer,
  edit tx: Tx,
  search: Search,
  selection: Selection,
  paging: owned.Wanted<100>,
) -> Page<Repeat> {
  (counted, wanted) = resume(edit tx, viewer, search, paging.page())
  table = db_query.table(
    matching(viewer, search, counted),
    fields: [
      column("branch", :text),
      column("fingerprint", :text),
      column("text", :text),
      column("count", :int),
      column("build_count", :int),
      column("first_build", :int),
      column("last_build", :int),
    ],
    rule: filters.everything(),
    key: ["branch", "fingerprint"],
  )

  page = selection.query("-last_build,-count", table).page_in<Repeat>(edit tx, wanted)
  next = page.next.map(position => Cursor { counted, position }.text())
  Page { items: page.items, next }
}

// The builds that a list adds up, which are the extracted ones up to `last_id`. An upload that
// begins later gets a higher id. The digest changes if one of the others is extracted, redone or
// deleted, and nothing else changes their tallies.
data Counted is Row { last_id: Int, digest: Text }

fn builds_up_to(edit tx: Tx, viewer: Viewer, search: Search, max_id: Int) -> Counted {
  var extracted = viewer.builds().where("status = 'extracted' and id <= {max_id}")
  if search.branch is some(branch) { extracted = extracted.where("branch = {branch}") }
  row.required(tx.one<Counted>("""
    select coalesce(max(id), 0) as last_id,
      encode(sha256(coalesce(string_agg(id || ':' || redo_id, ',' order by id), '')::bytea), 'hex') as digest
    from {extracted}
    """))
}

// A page's `next`. A position in the list means nothing once its counts have changed.
data Cursor { counted: Counted, position: Text }

fn Cursor.text(self) -> Text { "{@counted.last_id}-{@counted.digest}-{@position}" }

fn Cursor.parse(text: Str) -> Cursor? {
  (last_id, rest) = text.cut('-')
  (digest, position) = (try rest).cut('-')
  Cursor { counted: Counted { last_id: try last_id.to_int(), digest }, position: try position }
}

// Returns the builds that the list's first page counted, and the place to go on from.
fn resume(
  edit tx: Tx,
  viewer: Viewer,
  search: Search,
  wanted: db.PageRequest,
) -> (Counted, db.PageRequest) {
  after = wanted.after else return (builds_up_to(edit tx, viewer, search, Int.max_value()), wanted)
  cursor = error.check_field(
    "after",
    Cursor.parse(after),
    "isn't from this list, so start again without it",
  )
  if builds_up_to(edit tx, viewer, search, cursor.counted.last_id) != cursor.counted {
    fail error.conflict(
      "This list's builds have changed, so start again from its first page.",
      code: "list_changed",
    )
  }

  (cursor.counted, db.PageRequest { after: cursor.position, limit: wanted.limit })
}

// A fingerprint's tallies all have the same text, so a search keeps all of a branch's or none.
// The order has Postgres add them up along their index, and not in temporary files.
fn matching(viewer: Viewer, search: Search, counted: Counted) -> sql.Rows<Repeat> {
  var tallies = viewer.tallies().where("build_id <= {counted.last_id}")
  if search.branch is some(branch) { tallies = tallies.where("branch = {branch}") }
  if search.text is some(text) {
    tallies = tallies.where("text ilike '%' || {db.escape_like(text)} || '%'")
  }

  """
    select branch, fingerprint, min(text) as text, sum(count) as count, count(*) as build_count,
      min(build_number) as first_build, max(build_number) as last_build
    from {tallies} group by branch, fingerprint order by branch, fingerprint
    """
}
