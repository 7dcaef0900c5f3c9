fn extract(log: [u8], context_lines: Context, batch_lines: Size = 100) -> Batch {
  var all = Batch {}
  rules = Rules { patterns: ["error"], context_lines }
  _ = outline(Frozen.of(copy log), rules).each_batch(batch_lines, (batch, _) => {
    all.excerpts.extend(batch.excerpts)
    all.lines.extend(batch.lines)
  })

  all
}

test "an excerpt has its step's name, and lines before any marker have none" {
  found = extract("error 1\n##[step] build\n##[step] test\na\nb\nerror 2\nerror 3\n", 1)
  expect found.excerpts == [
    Excerpt { step: "", first_line: 1, last_line: 1, error_count: 1 },
    Excerpt { step: "test", first_line: 5, last_line: 7, error_count: 2 },
  ]
  expect found.lines.map(line => line.text) == ["error 1", "b", "error 2", "error 3"]
}

test "an error is found past the cut in a long line" {
  [line] = extract("{"é".repeat(50_000)} error", 0).lines else panic("one line was expected")
  expect line.is_cut and line.text == "é".repeat(2_048) and line.fingerprint is not none
  expect not extract("error{"x".repeat(4_091)}", 0).lines[0].is_cut
}

test "a long error keeps its fingerprint when a path in it gets longer" {
  rest = " in a very long template".repeat(500)
  lines = extract("/a/b.cc: error{rest}\n/a/much/longer/b.cc: error{rest}", 0).lines
  expect lines[0].fingerprint == lines[1].fingerprint
}

test "bytes that aren't text are shown as replacement characters" {
  expect extract(concat(["error ", [0xFF, 0], "x"]), 0).lines[0].text == "error \u{FFFD} x"
}

test "any bytes can be extracted" (before: List<u8>, after: List<u8>, context: Context) {
  found = extract(concat([before, "\nerror\n", after]), context)
  expect found.lines.any(line => line.text == "error" and line.fingerprint is not none)
}

// ## A plain model, written from the spec's words

type Entry = step(u8) | error(u8) | output(u8)

fn Entry.text(self) -> Text {
  match self {
    :step(n) => "##[step] s{n % 2}"
    :error(n) => "error {n}"
    :output(n) => "output {n}"
  }
}

// Gives each error its own window inside its step, and joins it to the last if they meet there.
fn model(entries: [Entry], context: Int) -> List<Excerpt> {
  step_of = List.filled_by(entries.size, at => entries[..at + 1].count(entry => entry is :step(_)))
  var excerpts = List<Excerpt>(), name = ""
  for at, entry in entries {
    if entry is :step(n) { name = "s{n % 2}" }
    if entry is not :error(_) { continue }

    var near = List<Int>()
    for other in 0..entries.size {
      is_in_step = step_of[other] == step_of[at] and entries[other] is not :step(_)
      if is_in_step and (other - at).abs() <= context { near.push(other + 1) }
    }

    (first_line, last_line) = (near[0], near[near.size - 1])
    if edit excerpts.last() is some(last)
        and step_of[last.last_line - 1] == step_of[at]
        and first_line <= last.last_line + 1 {
      last.last_line = last_line
      last.error_count += 1
    } else {
      excerpts.push(Excerpt { step: name, first_line, last_line, error_count: 1 })
    }
  }

  excerpts
}

type Few = Int where 0 <= it <= 3

test "the rows match the model, however they're batched" (
  entries: List<Entry>,
  context: Few,
  batch: Few,
) {
  found = extract(entries.map(entry => entry.text()).join("\n"), context, batch + 1)
  expect found.excerpts == model(entries, context)

  var numbers = List<Int>()
  for excerpt in found.excerpts {
    for number in excerpt.first_line..=excerpt.last_line { numbers.push(number) }
  }

  expect found.lines.map(line => line.number) == numbers
  for line in found.lines {
    entry = entries[line.number - 1]
    expect line.text == entry.text()
    expect (line.fingerprint is not none) == (entry is :error(_))
  }
}
