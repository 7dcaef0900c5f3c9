// Turns a log into the rows of its excerpts. It takes two passes, so that a log that's all errors
// never has all of its rows in memory.
part extraction_spec, extraction_proofs

import json { Json }
import sql { Row }
import ./fingerprints
import ./log_lines { Pattern }
import ./windows { Context, LineKind, Window }

// A longer line or name is cut, so that a page of excerpts has a limit on its size.
const max_line_bytes = 4_096
const max_step_bytes = 200

// Blanking shortens a line by an amount that varies from build to build. So far more is blanked
// than is kept, or a long error's repeats would be cut at different words.
const max_bytes_to_blank = 65_536

type Patterns = List<Pattern> where 1 <= it.size <= 50
type Exceptions = List<Pattern> where it.size <= 50

// A project's settings, which each build keeps a copy of.
pub data Rules is Json, Row { patterns: Patterns, ignore: Exceptions = [], context_lines: Context }

// Lines are numbered from 1 through the whole log.
pub data Excerpt is Row { step: Text, first_line: Int, last_line: Int, error_count: Int }

// Only an error has the last two. The blanked text is stored once for each build, with its count.
pub data Line { number: Int, text: Text, is_cut: Bool, blanked: Text? = none, fingerprint: Text? }
pub Line is Row { skip blanked }

pub data Batch { excerpts: List<Excerpt> = [], lines: List<Line> = [] }

// How many errors have each blanked text.
pub type Counts = Map<Text, Int>

// What the first pass found: the kind of each line, and the lines of each excerpt.
pub type Outline { log: Frozen<List<u8>>, kinds: List<LineKind>, windows: List<Window> }
  claim are_in_order(@windows, @kinds) and hold_the_errors(@windows, @kinds)

pub fn outline(log: Frozen<List<u8>>, rules: Rules) -> Outline {
  spec lines = log_lines.split(log)
  claim result.log == log and result.kinds.size == lines.size
  claim every at in 0..lines.size {
    result.kinds[at] == log_lines.kind_of(log_lines.clean(lines[at]), rules.patterns, rules.ignore)
  }

  claim result.windows == windows.find(result.kinds, rules.context_lines)

  kinds = log_lines.split(log).map(line => {
    log_lines.kind_of(log_lines.clean(line), rules.patterns, rules.ignore)
  })

  found = windows.find(kinds, rules.context_lines)
  Outline { log, kinds, windows: found }
}

pub fn Outline.error_count(self) -> Int {
  claim result == errors_in(@kinds)

  @kinds.count(kind => kind is :error)
}

pub fn Outline.ignored_count(self) -> Int { @kinds.count(kind => kind is :ignored) }

pub fn Outline.excerpt_count(self) -> Int { @windows.size }

// Gives `save` every excerpt and each of their lines, in the log's order, with the counts of each
// batch's errors. For the claims' sake, it returns all that it gave.
pub fn Outline.each_batch<E>(
  self,
  batch_lines: Size,
  save: fn(Batch, Counts) fails E,
) -> ProofOnly<Saved> fails E {
  spec log = log_lines.split(@log)
  claim if succeeds { are_excerpts_of(result.excerpts, @windows, @kinds, log) }
  claim if succeeds {
    are_lines_at(result.lines, numbers_in(@windows), @kinds, log)
  }

  // However the lines are batched, the counts add up to the number of such errors in the whole log,
  // and to the number among the lines that were given.
  claim every text: Text {
    if succeeds {
      total_of(text, result.counts)
        == occurrences(text, @kinds, log)
        == errors_with(text, result.lines)
    }
  }

  // The excerpts' counts add up to the build's, and none is 0.
  claim if succeeds {
    result.excerpts.sum(excerpt => excerpt.error_count) == errors_in(@kinds)
      and every excerpt in result.excerpts { excerpt.error_count > 0 }
  }

  lines = log_lines.split(@log)
  var batch = Batch {}, step = "", previous_end = 0
  var saved: ProofOnly<Saved> = proof_only(Saved {})
  spec var excerpts = List<Excerpt>(), rows = List<Line>()
  for i, window in @windows {
    invariant is_step_of(step, @kinds, lines, previous_end)
    invariant excerpts == saved.excerpts + batch.excerpts and rows == saved.lines + batch.lines
    invariant saved.is_counted()

    // The windows so far have their excerpts,
    invariant are_excerpts_of(excerpts, @windows[..i], @kinds, lines)

    // and their lines.
    invariant are_lines_at(rows, numbers_in(@windows[..i]), @kinds, lines)
    invariant batch.excerpts.is_empty() or not batch.lines.is_empty()

    if @kinds[previous_end..window.start].find_last(:marker) is some(offset) {
      step = step_at(lines[previous_end + offset])
    }

    previous_end = window.end
    excerpt = Excerpt {
      step,
      first_line: window.start + 1,
      last_line: window.end,
      error_count: @kinds[window.start..window.end].count(kind => kind is :error),
    }

    spec excerpts += [excerpt]
    batch.excerpts.push(excerpt)
    for at in window.start..window.end {
      invariant excerpts == saved.excerpts + batch.excerpts and rows == saved.lines + batch.lines
      invariant are_lines_at(
        rows,
        numbers_in(@windows[..i]) + range_list(window.start + 1, at + 1),
        @kinds,
        lines,
      )
      invariant at == window.start or batch.excerpts.is_empty() or not batch.lines.is_empty()

      line = read_line(at + 1, lines[at], @kinds[at])
      spec rows += [line]
      batch.lines.push(line)
      if batch.lines.size >= batch_lines {
        hand_over(replace(edit batch, Batch {}), edit saved, save)
      }
    }
  }

  if not batch.lines.is_empty() { hand_over(replace(edit batch, Batch {}), edit saved, save) }
  proof excerpts_have_every_error(excerpts, @windows, @kinds, lines)
  prove every text: Text { errors_with(text, rows) == occurrences(text, @kinds, lines) } by {
    lines_have_every_error(text, rows, @windows, @kinds, lines)
  }

  saved
}

// This is the only call of `save`, so `saved` has all that it was given.
fn hand_over<E>(batch: Batch, edit saved: ProofOnly<Saved>, save: fn(Batch, Counts) fails E)
    fails E {
  claim saved.excerpts == old saved.excerpts + batch.excerpts
  claim saved.lines == old saved.lines + batch.lines
  claim if (old saved).is_counted() { saved.is_counted() }

  counts = count_errors(batch.lines)
  saved = proof_only(
    Saved {
      excerpts: saved.excerpts + batch.excerpts,
      lines: saved.lines + batch.lines,
      counts: saved.counts + [counts],
    }
  )
  save(batch, counts)
}

// Returns how many of the lines are errors with each blanked text.
fn count_errors(lines: [Line]) -> Counts {
  claim every text: Text { (result.get(text) else 0) == errors_with(text, lines) }

  var counts = Map<Text, Int>()
  for line in lines {
    if line.blanked is some(text) { counts.increment(text) }
  }

  counts
}

fn step_at(marker: [u8]) -> Text {
  claim result.bytes == name_in(marker)

  shorten(log_lines.step_name(log_lines.clean(marker)), max_step_bytes).0
}

fn read_line(number: Int, raw: [u8], kind: LineKind) -> Line {
  claim result.number == number and shows(result, raw, kind)

  cleaned = log_lines.clean(raw)
  (text, is_cut) = shorten(cleaned, max_line_bytes)
  if kind is not :error {
    return Line { number, text, is_cut, blanked: none, fingerprint: none }
  }

  (blanked, _) =
    shorten(fingerprints.blank(cleaned.first_items(max_bytes_to_blank)), max_line_bytes)
  fingerprint = fingerprints.of_blanked(blanked)
  Line { number, text, is_cut, blanked, fingerprint }
}

// Returns the start of `bytes` as valid text, and whether any was left out.
fn shorten(bytes: [u8], max_bytes: Size) -> (Text, Bool) {
  claim result.0.bytes == start_of(bytes, max_bytes) and result.0.size <= max_bytes
  claim if is_utf8(bytes) and bytes.size <= max_bytes { result.0.bytes == bytes and not result.1 }
  claim if bytes.size > max_bytes { result.1 }

  // The extra bytes complete a character that lies across the limit.
  text = bytes.first_items(max_bytes + 4).utf8_lossy()
  (copy text.first_bytes(max_bytes), text.size > max_bytes)
}
