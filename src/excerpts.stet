// Pages of a project's excerpts, and of their lines.
import error
import filters
import format
import json { Json }
import sql { Row }
import server/db { Page, Tx }
import server/db_query { column }
import server/http
import server/owned
import server/verbs { Verbs }
import ./access { Excerpts, Lines, Viewer }
import ./builds { Branch, Build }
import ./listing { Selection }
import ./parameters { Query, names_in }
import ./windows { Context }

const excerpts_route = "GET /projects/:project/excerpts"
const lines_route = "GET /projects/:project/builds/:id/lines"

// Any other query parameter gets 400.
pub const queries: List<Query> = [
  Query {
    route: excerpts_route,
    names: names_in<Search>() + names_in<Selection>() + names_in<owned.Wanted<100>>(),
  },
  Query { route: lines_route, names: names_in<Span>() + names_in<owned.Wanted<1_000>>() },
]

pub fn add_routes(edit router: http.Router<Text>) {
  router.with(listing.options, group => {
    group.query(excerpts_route, list_excerpts)
    group.query(lines_route, list_lines)
  })
}

// Merged windows can be as long as a log, so a list shows only the start of each.
const max_listed_lines = 50

// An excerpt's first error comes no later than just after its context, so that's always listed.
claim every context: Context { context < max_listed_lines }

data Excerpt is Json, Row {
  build_id: Int,
  branch: Text,
  build_number: Int,
  step: Text,
  first_line: Int,
  last_line: Int,
  error_count: Int,
}

// A line is an error if it has a fingerprint.
data Line is Json, Row { number: Int, text: Text, is_cut: Bool, fingerprint: Text? }

data Listed is Json { excerpt: format.Flat<Excerpt>, lines: List<Line>, has_more_lines: Bool }

data Search is http.Query {
  branch: Branch? = none,
  step: Text? = none,
  text: Text? = none,
  fingerprint: Text? = none,
}

fn list_excerpts(
  viewer: Viewer,
  edit tx: Tx,
  search: Search,
  selection: Selection,
  paging: owned.Wanted<100>,
) -> Page<Listed> {
  table = db_query.table(
    matching(viewer, search),
    fields: [
      column("build_id", :int),
      column("branch", :text),
      column("build_number", :int),
      column("step", :text),
      column("first_line", :int),
      column("last_line", :int),
      column("error_count", :int),
    ],
    rule: filters.everything(),
    key: ["build_id", "first_line"],
  )

  page = selection.query("-build_id,first_line", table).page_in<Excerpt>(edit tx, paging.page())
  Page { items: with_lines(edit tx, viewer, page.items), next: page.next }
}

fn matching(viewer: Viewer, search: Search) -> sql.Rows<Excerpt> {
  // An excerpt needs a line from each of these. A fingerprint's go first, since they have an index.
  var sought = List<sql.Rows<Lines>>()
  if search.fingerprint is some(fingerprint) {
    sought.push(viewer.lines().where("fingerprint = {fingerprint}"))
  }

  if search.text is some(text) {
    sought.push(viewer.lines().where("text ilike '%' || {db.escape_like(text)} || '%'"))
  }

  var excerpts = viewer.excerpts()
  for lines in sought { excerpts = having_line(excerpts, lines) }

  var rows: sql.Rows<Excerpt> = "select * from {excerpts}"
  if sought.first() is some(lines) { rows = from_first_match(viewer, excerpts, lines) }
  if search.branch is some(branch) { rows = rows.where("branch = {branch}") }
  if search.step is some(step) { rows = rows.where("step = {step}") }
  rows
}

// The offset has Postgres look up each excerpt's own lines. Without it this becomes a join, which
// may read all of the project's lines for each excerpt.
fn having_line(take rows: sql.Rows<Excerpts>, lines: sql.Rows<Lines>) -> sql.Rows<Excerpts> {
  rows.where("""
    exists (
      select 1 from {lines}
      where excerpt_line.build_id = excerpt.build_id
        and excerpt_line.number between excerpt.first_line and excerpt.last_line
      offset 0)
    """)
}

// Leaves out the excerpts that end before the first of `lines` in their build, and the builds that
// have none. One pass through a build's lines costs less than a lookup for each of its excerpts.
// The build's own columns are selected, so that a filter or a full page spares whole builds. Each
// order keeps its subquery a lookup by key.
fn from_first_match(
  viewer: Viewer,
  excerpts: sql.Rows<Excerpts>,
  lines: sql.Rows<Lines>,
) -> sql.Rows<Excerpt> {
  """
    select build.id as build_id, build.branch, build.number as build_number,
      step, first_line, last_line, found.error_count
    from {viewer.builds()}
    cross join lateral (
      select number from {lines} where excerpt_line.build_id = build.id
      order by number limit 1) first_match
    cross join lateral (
      select * from {excerpts} where excerpt.build_id = build.id and last_line >= first_match.number
      order by first_line) found
    """
}

data ListedLine is Row { position: Int, line: Line }

fn with_lines(edit tx: Tx, viewer: Viewer, excerpts: [Excerpt]) -> List<Listed> {
  build_ids = excerpts.map(excerpt => excerpt.build_id)
  firsts = excerpts.map(excerpt => excerpt.first_line)
  lasts = excerpts.map(excerpt => min(excerpt.last_line, excerpt.first_line + max_listed_lines - 1))

  // The limit has Postgres look up each excerpt's lines. With a plain join, it may read them all.
  found = tx.all<ListedLine>("""
    select wanted.position, number, text, is_cut, fingerprint
    from unnest({build_ids}::int8[], {firsts}::int8[], {lasts}::int8[])
      with ordinality as wanted (build_id, first_line, last_line, position)
    cross join lateral (
      select * from {viewer.lines()}
      where excerpt_line.build_id = wanted.build_id
        and number between wanted.first_line and wanted.last_line
      order by number limit {max_listed_lines}) line
    order by wanted.position, number
    """)

  var listed = List.filled_by(excerpts.size, i => Listed {
    excerpt: format.Flat(excerpts[i]),
    lines: [],
    has_more_lines: lasts[i] < excerpts[i].last_line,
  })

  for each in take found { listed[each.position - 1].lines.push(each.line) }
  listed
}

data Span is http.Query { from: Int? = none, to: Int? = none }

// Lists those of a build's lines that are in an excerpt.
fn list_lines(
  viewer: Viewer,
  edit tx: Tx,
  id: Int,
  span: Span,
  paging: owned.Wanted<1_000>,
) -> Page<Line> {
  build = error.found(tx.find<Build>(viewer.builds(), id))
  var rows = viewer.lines().where("build_id = {build.id}")
  if span.from is some(first) { rows = rows.where("number >= {first}") }
  if span.to is some(last) { rows = rows.where("number <= {last}") }
  tx.page<Line>(rows, "number", paging.page())
}
