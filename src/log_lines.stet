// Splits a log into lines, and says what each one is.
import glob
import ./windows { LineKind }

// Text to look for anywhere in a line. `*` stands for any run of characters and `?` for one, and a
// backslash makes the next character literal.
pub type Pattern = Text where 1 <= it.size <= 200

pub const step_marker: Str = "##[step]"
const byte_order_mark: [u8] = [0xEF, 0xBB, 0xBF]
const bell: u8 = 0x07
const shift_out: u8 = 0x0E
const shift_in: u8 = 0x0F
const escape: u8 = 0x1B

pub const line_ends = ascii_set("\r\n")
const controls = ascii_set_where(byte => (byte < ' ' and byte != '\t') or byte == 0x7F)
const escape_parameters = ascii_set_where(byte => byte is ' '..='?')

spec fn is_line_end(byte: u8) -> Bool { byte is 10 | 13 }

// Whether `start..end` is all of the text between two line ends, or the log's own ends.
spec fn is_whole_text(log: [u8], start: Int, end: Int) -> Bool {
  0 <= start < end <= log.size
    and (start == 0 or is_line_end(log[start - 1]))
    and (end == log.size or is_line_end(log[end]))
    and every at in start..end { not is_line_end(log[at]) }
}

spec fn without_byte_order_mark(text: [u8]) -> [u8] {
  text.strip_prefix([0xEF, 0xBB, 0xBF]) else text
}

pub fn split(log: [u8]) -> List<[u8]> {
  // No marker or error is lost, or hidden behind what was printed before it.
  claim every start in 0..log.size {
    every end in 0..=log.size {
      if is_whole_text(log, start, end) {
        any line in result { line == without_byte_order_mark(log[start..end]) }
      }
    }
  }

  claim every line in result {
    every byte in line { not is_line_end(byte) }
  }

  var lines = List<[u8]>(), start = 0
  while start < log.size {
    (end, next) = find_ending(log, start)
    line = log[start..end]
    lines.push(line.strip_prefix(byte_order_mark) else line)
    start = next
  }

  lines
}

// This makes no list, since one of all of a refused log's lines could take gigabytes.
pub fn has_more_than(log: [u8], max_lines: Int) -> Bool {
  var count = 0, start = 0
  while start < log.size and count < max_lines {
    start = find_ending(log, start).1
    count += 1
  }

  start < log.size
}

// Returns where the line at `start` ends, and where the next begins. Between them are any CRs, and
// then perhaps an LF.
fn find_ending(log: [u8], start: Size) -> (Size, Size) {
  require start <= log.size

  end = start + (log[start..].find_in(line_ends) else log.size - start)
  after_returns = log.skip(end, "\r")
  (end, if log.get(after_returns) == some('\n') { after_returns + 1 } else { after_returns })
}

spec fn is_control(byte: u8) -> Bool { byte is 0..=8 | 10..=31 | 127 }

// Where the parameters of a terminal's code end, if they go on from `at`.
spec fn parameters_end(text: [u8], at: Int) -> Int {
  decreases text.size - at
  claim result >= at

  if 0 <= at < text.size and 32 <= text[at] <= 63 { parameters_end(text, at + 1) } else { at }
}

// Where the next control character is, or the end if there's none.
spec fn next_control(text: [u8], at: Int) -> Int {
  decreases text.size - at
  claim result >= at

  if 0 <= at < text.size and not is_control(text[at]) { next_control(text, at + 1) } else { at }
}

spec fn has_at(text: [u8], at: Int, low: u8, high: u8) -> Bool {
  0 <= at < text.size and low <= text[at] <= high
}

// The size of the terminal's code that `text` begins with, if it begins with a whole one.
spec fn code_size(text: [u8]) -> Int? {
  claim if result is some(size) { 1 <= size <= text.size }

  if has_at(text, 0, 14, 15) { return 1 }
  if text.size < 2 or text[0] != 27 { return none }
  if text[1] == '[' {
    last = parameters_end(text, 2)
    return if has_at(text, last, 64, 126) { last + 1 } else { none }
  }

  if text[1] == ']' {
    end = next_control(text, 2)
    if has_at(text, end, 7, 7) { return end + 1 }
    return if has_at(text, end, 27, 27) and has_at(text, end + 1, 92, 92) { end + 2 } else { none }
  }

  if has_at(text, 1, 40, 43) and has_at(text, 2, 48, 126) { return 3 }
  if has_at(text, 1, 48, 126) { 2 } else { none }
}

// What's shown of a line, a byte or a code at a time.
pub spec fn cleaned_form(line: [u8]) -> [u8] {
  decreases line.size
  claim result.size <= line.size and every byte in result { not is_control(byte) }

  if line.size == 0 { return [] }
  if code_size(line) is some(size) { return cleaned_form(line[size..]) }
  [if is_control(line[0]) { ' ' } else { line[0] }] + cleaned_form(line[1..])
}

proof fn plain_start_is_kept(line: [u8], size: Int) {
  require 0 <= size <= line.size, every at in 0..size { not is_control(line[at]) }
  claim cleaned_form(line) == line[..size] + cleaned_form(line[size..])
  decreases size

  if size > 0 { plain_start_is_kept(line[1..], size - 1) }
}

// Returns the line without a terminal's codes, which often sit inside the words that a pattern
// looks for. Any other control character but a tab becomes a space.
pub fn clean(line: [u8]) -> List<u8> {
  claim result == cleaned_form(line)
  claim every byte in result { not is_control(byte) }
  claim if every byte in line { not is_control(byte) } { result == line }

  var out = List<u8>(), rest = line
  while rest.find_in(controls) is some(at) {
    invariant out + cleaned_form(rest) == cleaned_form(line)

    proof plain_start_is_kept(rest, at)
    out.extend(rest[..at])
    rest = rest[at..]
    if terminal_code_size(rest) is some(size) {
      rest = rest[size..]
    } else {
      out.push(' ')
      rest = rest[1..]
    }
  }

  proof plain_start_is_kept(rest, rest.size)

  out.extend(rest)
  out
}

fn terminal_code_size(text: [u8]) -> Size? {
  claim result == code_size(text)

  if text.first() == some(shift_out) or text.first() == some(shift_in) { return 1 }
  if text.first() != some(escape) { return none }
  match try text.get(1) {
    // Any parameters and a final letter, as in ESC[1;31m.
    '[' => {
      last = text.skip(2, escape_parameters)
      if text.get(last) is some('@'..='~') { last + 1 } else { none }
    }

    // A link's address or a window's title, up to a bell or ESC\.
    ']' => {
      end = 2 + (try text[2..].find_in(controls))
      if text[end] == bell { return end + 1 }
      if text[end..].starts_with([escape, '\\']) { end + 2 } else { none }
    }

    '('..='+' if text.get(2) is some('0'..='~') => 3  // a character set, as in ESC(B
    '0'..='~' => 2                                    // such as ESC7, which saves the cursor
    else => none
  }
}

// A marker is never an error, whatever its step is called.
pub fn kind_of(cleaned: [u8], patterns: [Pattern], ignore: [Pattern] = []) -> LineKind {
  claim (result == :marker) == cleaned.starts_with("##[step]")
  claim if result != :marker {
    (result == :error) == (matches_any(cleaned, patterns) and not matches_any(cleaned, ignore))
      and (result == :ignored) == (matches_any(cleaned, patterns) and matches_any(cleaned, ignore))
  }

  // A project that ignores nothing loses no error.
  claim if ignore.is_empty() { result != :ignored }

  if cleaned.starts_with(step_marker) { return :marker }
  if not matches_any(cleaned, patterns) { return :plain }
  if matches_any(cleaned, ignore) { :ignored } else { :error }
}

fn matches_any(cleaned: [u8], patterns: [Pattern]) -> Bool {
  patterns.any(pattern => glob.find_wildcard(pattern, cleaned) is not none)
}

pub fn step_name(cleaned_marker: [u8]) -> [u8] {
  require cleaned_marker.starts_with(step_marker)

  cleaned_marker[step_marker.size..].trim()
}
