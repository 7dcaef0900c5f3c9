// Splits a log into lines, and says what each one is.
import glob
import ./windows { LineKind }

// Text to look for anywhere in a line. `*` stands for any run of characters and `?` for one, and a
// backslash makes the next character literal.
pub type Pattern = Text where 1 <= it.size <= 200

const step_marker: Str = "##[step]"
const byte_order_mark: [u8] = [0xEF, 0xBB, 0xBF]
const escape: u8 = 0x1B

const controls = ascii_set_where(byte => (byte < ' ' and byte != '\t') or byte == 0x7F)
const escape_parameters = ascii_set_where(byte => byte is ' '..='?')

pub fn split(log: [u8]) -> List<[u8]> { (log.strip_prefix(byte_order_mark) else log).lines() }

// Returns the line without a terminal's color and cursor codes, which often sit inside the words
// that a pattern looks for. Any other control character but a tab becomes a space.
pub fn clean(line: [u8]) -> List<u8> {
  var out = List<u8>(), rest = line
  while rest.find_in(controls) is some(at) {
    out.extend(rest[..at])
    rest = rest[at..]
    if terminal_code_size(rest) is some(size) {
      rest = rest[size..]
    } else {
      out.push(' ')
      rest = rest[1..]
    }
  }

  out.extend(rest)
  out
}

// A code is an escape, a [, any parameters and a final letter, as in ESC[1;31m.
fn terminal_code_size(text: [u8]) -> Size? {
  if not text.starts_with([escape, '[']) { return none }
  last = text.skip(2, escape_parameters)
  if text.get(last) is some('@'..='~') { last + 1 } else { none }
}

// A marker is never an error, whatever its step is called.
pub fn kind_of(cleaned: [u8], patterns: [Pattern]) -> LineKind {
  if cleaned.starts_with(step_marker) { return :marker }
  if patterns.any(pattern => glob.find_wildcard(pattern, cleaned) is not none) { return :error }
  :plain
}

pub fn step_name(cleaned_marker: [u8]) -> [u8] {
  require cleaned_marker.starts_with(step_marker)

  cleaned_marker[step_marker.size..].trim()
}
