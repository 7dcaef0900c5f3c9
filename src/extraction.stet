// Turns a log into the rows of its excerpts. It takes two passes, so that a log that's all errors
// never has all of its rows in memory.
import json { Json }
import sql { Row }
import ./fingerprints
import ./log_lines { Pattern }
import ./windows { Context, LineKind, Window }

// A longer line or name is cut, so that a page of excerpts has a limit on its size.
const max_line_bytes = 4_096
const max_step_bytes = 200

// Blanking shortens a line by an amount that varies from build to build. So far more is blanked
// than is kept, or a long error's repeats would be cut at different words.
const max_bytes_to_blank = 65_536

type Patterns = List<Pattern> where 1 <= it.size <= 50

// A project's settings, which each build keeps a copy of.
pub data Rules is Json, Row { patterns: Patterns, context_lines: Context }

// Lines are numbered from 1 through the whole log, as an editor would number them.
pub data Excerpt is Row { step: Text, first_line: Int, last_line: Int, error_count: Int }

// Only an error has the last two. The blanked text is stored once for each build, with its count.
pub data Line { number: Int, text: Text, is_cut: Bool, blanked: Text? = none, fingerprint: Text? }
pub Line is Row { skip blanked }

pub data Batch { excerpts: List<Excerpt> = [], lines: List<Line> = [] }

// What the first pass found: the kind of each line, and the lines of each excerpt.
pub type Outline { log: Frozen<List<u8>>, kinds: List<LineKind>, windows: List<Window> }

pub fn outline(log: Frozen<List<u8>>, rules: Rules) -> Outline {
  kinds = log_lines.split(log).map(line => log_lines.kind_of(log_lines.clean(line), rules.patterns))
  found = windows.find(kinds, rules.context_lines)
  Outline { log, kinds, windows: found }
}

pub fn Outline.error_count(self) -> Int { @kinds.count(kind => kind is :error) }
pub fn Outline.excerpt_count(self) -> Int { @windows.size }

// Gives `save` every excerpt and each of their lines, in the log's order.
pub fn Outline.each_batch<E>(self, batch_lines: Size, save: fn(Batch) fails E) fails E {
  lines = log_lines.split(@log)
  var batch = Batch {}, step = "", previous_end = 0
  for window in @windows {
    if @kinds[previous_end..window.start].find_last(:marker) is some(offset) {
      step = step_at(lines[previous_end + offset])
    }

    previous_end = window.end
    batch.excerpts.push(Excerpt {
      step,
      first_line: window.start + 1,
      last_line: window.end,
      error_count: @kinds[window.start..window.end].count(kind => kind is :error),
    })

    for at in window.start..window.end {
      batch.lines.push(read_line(at + 1, lines[at], @kinds[at]))
      if batch.lines.size >= batch_lines { save(replace(edit batch, Batch {})) }
    }
  }

  if not batch.lines.is_empty() { save(batch) }
}

// Returns how many of the lines are errors with each blanked text.
pub fn count_errors(lines: [Line]) -> Map<Text, Int> {
  claim every text: Text {
    (result.get(text) else 0) == lines.count(line => line.blanked == some(text))
  }

  var counts = Map<Text, Int>()
  for line in lines {
    if line.blanked is some(text) { counts.increment(text) }
  }

  counts
}

fn step_at(marker: [u8]) -> Text {
  shorten(log_lines.step_name(log_lines.clean(marker)), max_step_bytes).0
}

fn read_line(number: Int, raw: [u8], kind: LineKind) -> Line {
  cleaned = log_lines.clean(raw)
  (text, is_cut) = shorten(cleaned, max_line_bytes)
  if kind is not :error {
    return Line { number, text, is_cut, blanked: none, fingerprint: none }
  }

  (blanked, _) =
    shorten(fingerprints.blank(cleaned.first_items(max_bytes_to_blank)), max_line_bytes)
  fingerprint = fingerprints.of_blanked(blanked)
  Line { number, text, is_cut, blanked, fingerprint }
}

// Returns the start of `bytes` as valid text, and whether any was left out.
fn shorten(bytes: [u8], max_bytes: Size) -> (Text, Bool) {
  // The extra bytes complete a character that lies across the limit.
  text = bytes.first_items(max_bytes + 4).utf8_lossy()
  (copy text.first_bytes(max_bytes), text.size > max_bytes)
}
