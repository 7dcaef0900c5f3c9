// A plain model of one project, written from the spec's words. It calls none of the program's code.
import codec
import json { Json }
import sha256

pub type Digit = Int where 0 <= it <= 9

// A flood is one error again and again, for longer than a batch of lines. A joined file has a byte
// order mark, and was written on Windows.
pub type Entry =
  | compile_step
  | test_step
  | no_foo(Digit)
  | no_bar
  | failure(Digit)
  | dated_failure(Digit)
  | counted_failure(Digit)
  | progress
  | progress_bar
  | joined_file
  | quiet
  | flood

// `blanked` is written out by hand. The log has `before` and `after` around the text, and neither
// is part of the line.
data LogLine {
  text: Text,
  blanked: Text = "",
  begins: Text? = none,
  before: Text = "",
  after: Text = "\n",
}

fn LogLine.has_any(self, patterns: [Text]) -> Bool {
  @begins is none and patterns.any(pattern => @text.contains(pattern))
}

fn Entry.lines(self) -> List<LogLine> {
  foo = "<path>:<n>: error: no foo"
  match self {
    :compile_step => [LogLine { text: "##[step] cc", begins: "cc" }]
    :test_step => [LogLine { text: "##[step] FAIL Tests", begins: "FAIL Tests" }]
    :no_foo(n) => [LogLine { text: "src/a{n}.c:1{n}: error: no foo", blanked: foo }]
    :no_bar => [LogLine { text: "b.c:2: error: No bar_", blanked: "<path>:<n>: error: No bar_" }]
    :failure(n) => [LogLine { text: "FAIL at 3fa9c1e{n}", blanked: "FAIL at <n>" }]
    :dated_failure(n) => {
      date = ["Mon Jan  4 [  9%]", "Tue Feb 16 [ 42%]", "Friday December 31 [100%]"][n % 3]
      [LogLine { text: "{date} FAIL", blanked: "<day> <month> <n> [<n>%] FAIL" }]
    }
    :counted_failure(n) => {
      (counter, prefix) = (["  9/100", " 10/100", "100/100"][n % 3], ["0x", "0X"][n % 2])
      [LogLine { text: "[{counter}] FAIL at {prefix}7FF{n}", blanked: "[<path>] FAIL at <n>" }]
    }
    :progress => [LogLine { text: "100% Done" }]
    :progress_bar => [LogLine { text: "10%", after: "\r" }, LogLine { text: "90%", after: "\r\r" }]
    :joined_file => [
      LogLine { text: "##[step] cc", begins: "cc", before: "\u{FEFF}", after: "\r\n" },
      LogLine { text: "d.c:4: error: no foo", blanked: foo, after: "\r\r\n" },
    ]
    :quiet => [LogLine { text: "" }]
    :flood => List.filled(2_001, LogLine { text: "c.c:3: error: no foo", blanked: foo })
  }
}

pub fn log_of(entries: [Entry]) -> Text {
  var log = ""
  for line in entries.flat_map(entry => entry.lines()) {
    // An empty line's LF would otherwise be part of the ending before it.
    if line.text.is_empty() and log.ends_with("\r") { log.add("\n") }
    log.add("{line.before}{line.text}{line.after}")
  }

  log
}

pub fn fingerprint_of(blanked: Str) -> Text { codec.hex(sha256.sha256(blanked)[..16]) }

// The usual rules, as far as these logs can tell.
pub data Rules {
  patterns: List<Text> = ["error:", "FAIL"],
  ignore: List<Text> = [],
  context_lines: Int = 3,
}

pub data Line { number: Int, text: Text, is_cut: Bool, fingerprint: Text? }

pub data Excerpt {
  build_id: Int,
  branch: Text,
  build_number: Int,
  step: Text,
  first_line: Int,
  last_line: Int,
  error_count: Int,
  lines: List<Line>,
  has_more_lines: Bool,
}

pub data Repeat {
  branch: Text,
  fingerprint: Text,
  text: Text,
  count: Int,
  build_count: Int,
  first_build: Int,
  last_build: Int,
}

pub data Summary {
  id: Int,
  branch: Text,
  number: Int,
  error_count: Int,
  ignored_count: Int,
  excerpt_count: Int,
}

pub Rules is Json
pub Line is Json
pub Excerpt is Json
pub Repeat is Json
pub Summary is Json

// Its excerpts have all of their lines, and `errors` has the blanked text of each error line.
pub data Build {
  id: Int,
  branch: Text,
  number: Int,
  entries: List<Entry>,
  log: Text,
  rules: Rules,
  excerpts: List<Excerpt>,
  errors: List<Text>,
  ignored_count: Int,
}

// The builds are in the order of their uploads.
pub data Archive { rules: Rules = Rules {}, builds: List<Build> = [] }

// A line is shown if it's near an error of its step, and each run of such lines is an excerpt.
pub fn Archive.add(edit self, id: Int, branch: Str, number: Int, entries: [Entry]) {
  lines = entries.flat_map(entry => entry.lines())
  is_error = lines.map(line => line.has_any(@rules.patterns) and not line.has_any(@rules.ignore))
  ignored_count = lines.count(line => line.has_any(@rules.patterns) and line.has_any(@rules.ignore))

  var excerpts = List<Excerpt>(), errors = List<Text>(), step = ""
  for at, line in lines {
    if line.begins is some(name) { step = name }
    if is_error[at] { errors.push(line.blanked) }

    var is_shown = false
    for near in max(at - @rules.context_lines, 0)..min(at + @rules.context_lines + 1, lines.size) {
      span = lines[min(at, near)..max(at, near) + 1]
      if is_error[near] and span.all(each => each.begins is none) { is_shown = true }
    }

    if not is_shown { continue }
    if excerpts.last()?.last_line != some(at) {
      excerpts.push(Excerpt {
        build_id: id,
        branch,
        build_number: number,
        step,
        first_line: at + 1,
        last_line: at,
        error_count: 0,
        lines: [],
        has_more_lines: false,
      })
    }

    edit excerpt = excerpts[excerpts.size - 1]
    fingerprint = if is_error[at] { some(fingerprint_of(line.blanked)) } else { none }
    excerpt.lines.push(Line { number: at + 1, text: line.text, is_cut: false, fingerprint })
    excerpt.last_line += 1
    if is_error[at] { excerpt.error_count += 1 }
  }

  @builds.push(Build {
    id,
    branch,
    number,
    entries: copy entries,
    log: log_of(entries),
    rules: @rules,
    excerpts,
    errors,
    ignored_count,
  })
}

// Each build that's covered becomes what a fresh upload would, in its own place. Returns how many.
pub fn Archive.apply(edit self, branch: Text?) -> Int {
  var count = 0
  for build in replace(edit @builds, []) {
    if branch is none or branch == some(build.branch) {
      @add(build.id, build.branch, build.number, build.entries)
      count += 1
    } else {
      @builds.push(build)
    }
  }

  count
}

pub fn Archive.summaries(self) -> List<Summary> {
  @builds.reversed().map(build => Summary {
    id: build.id,
    branch: build.branch,
    number: build.number,
    error_count: build.errors.size,
    ignored_count: build.ignored_count,
    excerpt_count: build.excerpts.size,
  })
}

pub fn Archive.excerpts(self) -> List<Excerpt> {
  @builds.reversed().flat_map(build => copy build.excerpts)
}

pub fn Excerpt.as_listed(self) -> Excerpt {
  Excerpt { ..self, lines: copy @lines.first_items(50), has_more_lines: @lines.size > 50 }
}

pub fn Archive.repeats(self) -> List<Repeat> {
  var seen = Set<(Text, Text)>()
  for build in @builds {
    for text in build.errors { seen.add((build.branch, text)) }
  }

  repeats = seen.keys().map(((branch, text)) => {
    having = @builds.filter(build => build.branch == branch and build.errors.has(text))
    numbers = having.map(build => build.number).sorted()
    Repeat {
      branch,
      fingerprint: fingerprint_of(text),
      text,
      count: having.sum(build => build.errors.count(error => error == text)),
      build_count: having.size,
      first_build: numbers[0],
      last_build: numbers[numbers.size - 1],
    }
  })

  repeats
    .sorted_by(each => (each.last_build, each.count, each.branch[..], each.fingerprint[..]))
    .reversed()
}
