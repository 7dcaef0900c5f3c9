// What the rows of a log have to say, stated apart from the code that makes them.
part of extraction

spec fn are_in_order(found: [Window], kinds: [LineKind]) -> Bool {
  (every window in found { window.start < window.end <= kinds.size })
    and (every later in 0..found.size {
      every earlier in 0..later { found[earlier].end < found[later].start }
    })
    and every window in found {
      every at in window.start..window.end { kinds[at] != :marker }
    }
}

spec fn hold_the_errors(found: [Window], kinds: [LineKind]) -> Bool {
  (every at in 0..kinds.size {
    if kinds[at] == :error {
      any window in found { window.start <= at < window.end }
    }
  })
    and every window in found {
      any at in window.start..min(window.end, kinds.size) { kinds[at] == :error }
    }
}

// The start of `bytes` as text, in at most `max_bytes`.
spec fn start_of(bytes: [u8], max_bytes: Int) -> [u8] {
  opaque
  bytes[..min(bytes.size, max(max_bytes, 0) + 4)].utf8_lossy().first_bytes(max_bytes).bytes
}

// The text that an error is counted under.
spec fn counted_as(raw: [u8]) -> [u8] {
  opaque
  cleaned = log_lines.cleaned_form(raw)
  start_of(fingerprints.blanked_form(cleaned[..min(cleaned.size, 65_536)]), 4_096)
}

spec fn name_in(marker: [u8]) -> [u8] {
  opaque
  cleaned = log_lines.cleaned_form(marker)
  start_of(cleaned[min(cleaned.size, "##[step]".size)..].trim(), 200)
}

// The marker that began the step of the line `at`, or none if it's before the first.
spec fn marker_above(kinds: [LineKind], at: Int) -> Int? {
  claim if result is some(marker) {
    0 <= marker < min(at, kinds.size) and kinds[marker] == :marker
  }

  claim every line in (result else -1) + 1..min(at, kinds.size) { kinds[line] != :marker }

  if at <= 0 { return none }
  if at <= kinds.size and kinds[at - 1] == :marker { at - 1 } else { marker_above(kinds, at - 1) }
}

spec fn is_step_of(step: Str, kinds: [LineKind], lines: [[u8]], at: Int) -> Bool {
  marker = marker_above(kinds, at) else return step == ""
  marker < lines.size and step.bytes == name_in(lines[marker])
}

spec fn errors_in(kinds: [LineKind]) -> Int { kinds.count(kind => kind is :error) }

spec fn is_row_of(excerpt: Excerpt, window: Window, kinds: [LineKind], lines: [[u8]]) -> Bool {
  opaque
  window.start <= window.end <= kinds.size
    and excerpt.first_line == window.start + 1
    and excerpt.last_line == window.end
    and excerpt.error_count == errors_in(kinds[window.start..window.end])
    and is_step_of(excerpt.step, kinds, lines, window.start)
}

spec fn is_from_log(line: Line, kinds: [LineKind], lines: [[u8]]) -> Bool {
  opaque
  1 <= line.number <= min(kinds.size, lines.size)
    and shows(line, lines[line.number - 1], kinds[line.number - 1])
}

spec fn shows(line: Line, raw: [u8], kind: LineKind) -> Bool {
  cleaned = log_lines.cleaned_form(raw)
  line.text.bytes == start_of(cleaned, 4_096)
    and (if cleaned.size > 4_096 { line.is_cut } else { not (is_utf8(cleaned) and line.is_cut) })
    and (line.fingerprint is not none) == (kind is :error)
    and (line.blanked is not none) == (kind is :error)
    and if line.blanked is some(text) {
      text.bytes == counted_as(raw) and line.fingerprint == some(fingerprints.of_blanked(text))
    }
}

// The numbers of the windows' lines, in order.
spec fn numbers_in(found: [Window]) -> [Int] {
  last = found.last() else return []
  numbers_in(found[..found.size - 1]) + range_list(last.start + 1, last.end + 1)
}

spec fn are_excerpts_of(
  excerpts: [Excerpt],
  found: [Window],
  kinds: [LineKind],
  lines: [[u8]],
) -> Bool {
  excerpts.size == found.size
    and every i in 0..found.size { is_row_of(excerpts[i], found[i], kinds, lines) }
}

spec fn are_lines_at(rows: [Line], numbers: [Int], kinds: [LineKind], lines: [[u8]]) -> Bool {
  rows.size == numbers.size and every i in 0..rows.size {
    rows[i].number == numbers[i] and is_from_log(rows[i], kinds, lines)
  }
}

// ## Counts

spec fn is_occurrence(text: Str, kinds: [LineKind], lines: [[u8]], at: Int) -> Bool {
  0 <= at < min(kinds.size, lines.size)
    and kinds[at] == :error
    and counted_as(lines[at]) == text.bytes
}

// How many of a log's lines are errors that are counted under `text`.
spec fn occurrences(text: Str, kinds: [LineKind], lines: [[u8]]) -> Int {
  range_list(1, kinds.size + 1).count(number => is_occurrence(text, kinds, lines, number - 1))
}

spec fn errors_with(text: Text, rows: [Line]) -> Int {
  rows.count(row => row.blanked == some(text))
}

spec fn total_of(text: Text, batches: [Counts]) -> Int {
  batches.sum(counts => counts.get(text) else 0)
}

// All that has been handed over to be saved.
spec data Saved { excerpts: List<Excerpt> = [], lines: List<Line> = [], counts: List<Counts> = [] }

spec fn Saved.is_counted(self) -> Bool {
  every text: Text { total_of(text, @counts) == errors_with(text, @lines) }
}
