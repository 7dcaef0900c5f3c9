// Drawn searches, filters, orders and page sizes on drawn builds, against the model.
import json
import keys { FakeKeys }
import random { Rng }
import server/scenarios
import ./archive_model { Archive, Entry, Excerpt, Line, Repeat, Summary, fingerprint_of, log_of }
import ./scenes { Project, new_project, with_server }

with scenarios, Keys, KeyChecks = FakeKeys.with_keys([("DATABASE_URL", "".bytes)])

// By their bytes these sort in another order than in a dictionary, and one starts with another.
pub const branches: List<Text> = ["main", "Main", "main/é", "dev"]
const steps: List<Text> = ["cc", "FAIL Tests", "CC", "FAIL"]

// Some are in another case, some are SQL's wildcards, and one is only in a step's marker.
const searches: List<Text> = ["no foo", "NO", "fail", "done", "%", "_", `\`, "<n>", "tests", "a1.c"]

const blanked: List<Text> = [
  "<path>:<n>: error: no foo",
  "<path>:<n>: error: No bar_",
  "FAIL at <n>",
  "other",
]

pub fn pick<T: Copy>(edit rng: Rng, choices: [T]) -> T { choices[rng.below(choices.size)] }

fn sometimes(edit rng: Rng, choices: [Text]) -> Text? {
  if rng.below(3) == 0 { some(pick(edit rng, choices)) } else { none }
}

pub fn draw_log(edit rng: Rng) -> List<Entry> {
  entries: List<Entry> = [
    :compile_step,
    :test_step,
    :no_foo(1),
    :no_foo(2),
    :no_bar,
    :failure(1),
    :progress,
    :quiet,
    :quiet,
    :quiet,
  ]
  List.filled_by(rng.below(30), _ => pick(edit rng, entries))
}

// Builds arrive out of order, and their numbers sort differently as text.
pub fn draw_archive(edit rng: Rng, project: Project) -> Archive {
  var model = Archive {}
  model.rules.context_lines = rng.below(2)
  project.set_rules(json.encode(model.rules))
  for _ in 0..8 {
    (branch, number, log) =
      (pick(edit rng, branches), pick(edit rng, [0, 2, 10, 1 << 40]), draw_log(edit rng))
    if model.builds.any(build => build.branch == branch and build.number == number) { continue }
    model.add(project.store(branch, number, log_of(log)), branch, number, log)
  }

  model
}

// ## Filters and orders

// A field is a number or a text, and the other half is the same in every row.
type Value = (Int, Text)
type Fields = Map<Text, Value>

fn number(value: Int) -> Value { (value, "") }
fn text(value: Str) -> Value { (-1, copy value) }

fn excerpt_fields(excerpt: Excerpt) -> Fields {
  Map.of_pairs([
    ("build_id", number(excerpt.build_id)),
    ("branch", text(excerpt.branch)),
    ("build_number", number(excerpt.build_number)),
    ("step", text(excerpt.step)),
    ("first_line", number(excerpt.first_line)),
    ("last_line", number(excerpt.last_line)),
    ("error_count", number(excerpt.error_count)),
  ])
}

fn repeat_fields(repeat: Repeat) -> Fields {
  Map.of_pairs([
    ("branch", text(repeat.branch)),
    ("fingerprint", text(repeat.fingerprint)),
    ("text", text(repeat.text)),
    ("count", number(repeat.count)),
    ("build_count", number(repeat.build_count)),
    ("first_build", number(repeat.first_build)),
    ("last_build", number(repeat.last_build)),
  ])
}

data Test { field: Text, operator: Text, value: Value }

fn Test.written(self) -> Text {
  if @value.0 < 0 {
    "{@field} {@operator} \"{@value.1}\""
  } else {
    "{@field} {@operator} {@value.0}"
  }
}

fn Test.passes(self, row: Fields) -> Bool {
  found = row[@field]
  match @operator {
    "=" => found == @value
    "!=" => found != @value
    "<" => found < @value
    ">=" => found >= @value
    "contains" => found.1.lower_ascii().contains(@value.1.lower_ascii())
    else => found.1.lower_ascii().starts_with(@value.1.lower_ascii())
  }
}

// The value comes from a row, so that the test splits the list.
fn draw_test(edit rng: Rng, rows: [Fields]) -> Test {
  row = pick(edit rng, rows)
  field = pick(edit rng, row.keys())
  operators: List<Text> = ["=", "!=", "<", ">=", "contains", "starts_with"]
  Test {
    field,
    operator: operators[rng.below(if row[field].0 < 0 { 6 } else { 4 })],
    value: row[field],
  }
}

data SortKey { field: Text, is_descending: Bool }

// An empty `sort` leaves the usual order.
data Selection { tests: List<Test> = [], needs_all: Bool = true, sort: List<SortKey> = [] }

fn draw_selection(edit rng: Rng, rows: [Fields]) -> Selection {
  var fields = (rows.first() else return Selection {}).keys()
  rng.shuffle(edit fields)
  Selection {
    tests: List.filled_by(rng.below(3), _ => draw_test(edit rng, rows)),
    needs_all: rng.below(2) == 0,
    sort: fields[..rng.below(3)].map(field => SortKey { field, is_descending: rng.below(2) == 0 }),
  }
}

fn Selection.query(self) -> Text {
  filter = @tests.map(each => each.written()).join(if @needs_all { " and " } else { " or " })
  sort = @sort.map(key => if key.is_descending { "-{key.field}" } else { copy key.field }).join(",")
  "filter={filter.percent_encode()}&sort={sort}"
}

fn Selection.admits(self, row: Fields) -> Bool {
  if @needs_all { return @tests.all(each => each.passes(row)) }
  @tests.is_empty() or @tests.any(each => each.passes(row))
}

// Ties go by the fields that identify a row, in the direction of the last key.
fn Selection.is_before(self, identity: [Text], a: Fields, b: Fields) -> Bool {
  last = @sort.last() else return false
  for key in @sort + identity.map(field => SortKey { field, is_descending: last.is_descending }) {
    if a[key.field] != b[key.field] { return (a[key.field] > b[key.field]) == key.is_descending }
  }

  false
}

// ## The lists

fn parameter(name: Str, value: Text?) -> Text { "{name}={(value else "").percent_encode()}" }

fn is_found(search: Text?, within: Str) -> Bool {
  within.lower_ascii().contains((search else "").lower_ascii())
}

fn compare_excerpts(edit rng: Rng, project: Project, model: Archive) {
  (branch, step, search) =
    (sometimes(edit rng, branches), sometimes(edit rng, steps), sometimes(edit rng, searches))
  fingerprint = sometimes(edit rng, blanked.map(each => fingerprint_of(each)))
  selection = draw_selection(edit rng, model.excerpts().map(each => excerpt_fields(each)))
  var expected = model.excerpts().filter(excerpt => {
    (branch is none or branch == some(excerpt.branch))
      and (step is none or step == some(excerpt.step))
      and excerpt.lines.any(line => is_found(search, line.text))
      and (fingerprint is none or excerpt.lines.any(line => line.fingerprint == fingerprint))
      and selection.admits(excerpt_fields(excerpt))
  })

  expected.sort_with(
    (a, b) => selection.is_before(["build_id", "first_line"], excerpt_fields(a), excerpt_fields(b))
  )
  query = [
    parameter("branch", branch),
    parameter("step", step),
    parameter("text", search),
    parameter("fingerprint", fingerprint),
    selection.query(),
  ].join("&")
  expect project.list<Excerpt>("/excerpts", query, pick(edit rng, [1, 3, 7, 100]))
    == expected.map(excerpt => excerpt.as_listed())
}

// Returns a query for fingerprints, and its whole list.
pub fn draw_repeats(edit rng: Rng, model: Archive) -> (Text, List<Repeat>) {
  (branch, search) = (sometimes(edit rng, branches), sometimes(edit rng, searches))
  selection = draw_selection(edit rng, model.repeats().map(each => repeat_fields(each)))
  var expected = model.repeats().filter(repeat => {
    (branch is none or branch == some(repeat.branch))
      and is_found(search, repeat.text)
      and selection.admits(repeat_fields(repeat))
  })

  expected.sort_with(
    (a, b) => selection.is_before(["branch", "fingerprint"], repeat_fields(a), repeat_fields(b))
  )
  query = [parameter("branch", branch), parameter("text", search), selection.query()].join("&")
  (query, expected)
}

fn compare_repeats(edit rng: Rng, project: Project, model: Archive) {
  (query, expected) = draw_repeats(edit rng, model)
  expect project.list<Repeat>("/fingerprints", query, pick(edit rng, [1, 3, 100])) == expected
}

fn compare_builds_and_lines(edit rng: Rng, project: Project, model: Archive) {
  branch = sometimes(edit rng, branches)
  expect project.list<Summary>("/builds", parameter("branch", branch), 1 + rng.below(3))
    == model.summaries().filter(build => branch is none or branch == some(build.branch))

  build = pick(edit rng, model.builds)
  (first, last) = (pick(edit rng, [-(1 << 40), 0, 1, 5, 12]), pick(edit rng, [4, 12, 20, 1 << 40]))
  lines = build.excerpts.flat_map(excerpt => copy excerpt.lines)
  expect project.list<Line>("/builds/{build.id}/lines", "from={first}&to={last}", 4)
    == lines.filter(line => first <= line.number <= last)
}

// A seed gives a full archive in every run, where generated lists would mostly be short.
test "each list has the model's rows in the model's order, whatever is asked for" (seed: u32) {
  set_time_limit(5m)
  with_server(() => {
    var rng = random.new(u64(seed))
    web = new_project()
    model = draw_archive(edit rng, web)
    for _ in 0..8 {
      compare_excerpts(edit rng, web, model)
      compare_repeats(edit rng, web, model)
    }

    compare_builds_and_lines(edit rng, web, model)
  })
}

test "a search ignores the case of letters outside ASCII" {
  with_server(() => {
    web = new_project()
    _ = web.store("main", 1, "error: ÉCHEC Ошибка")
    for path in ["/excerpts", "/fingerprints"] {
      expect web.get("{path}?{parameter("text", "échec ошибка")}").int_at("items.size") == 1
    }
  })
}
