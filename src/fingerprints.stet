// Gives one fingerprint to errors that differ only in their values, names and padding. Here and in
// the parts, a value is a number, a hash or a path, a name is that of a day or a month, and padding
// is the extra spaces before a value.
part blanking_spec, blanking_proofs, name_proofs, padding_proofs

import codec
import sha256

// Returns 32 hex digits that stand for a blanked line.
pub fn of_blanked(blanked: [u8]) -> Text { codec.hex(sha256.sha256(blanked)[..16]) }

// Replaces each path with <path>, and each number or hash with <n>. Those two share a placeholder,
// because one short commit hash in thirty has only digits. Spaces that pad them are dropped, and
// the names of days and months become <day> and <month>.
//
// Between the passes, a / stands in for each path and a 0 for each hash. So every value then begins
// with a digit or a slash, and none can be confused with a <path> or <n> that the log itself has.
pub fn blank(line: [u8]) -> List<u8> {
  claim result == blanked_form(line)
  claim has_no_digit(result) and has_no_slash(result)
  claim if is_plain(line) { result == line } by { nameless_text_is_kept(line) }

  // Names go last. Otherwise Jan4 would become Jan<n>, which a second blanking would change.
  blank_names(put_placeholders(drop_padding(zero_hashes(slash_paths(line)))))
}

pub proof fn blanking_is_idempotent(line: [u8]) {
  claim blank(blank(line)) == blank(line)

  names_are_blanked_once(with_only_names_left(line))
}

const path_bytes =
  ascii_set_where(byte => byte.is_letter() or byte.is_digit() or `/\._-~+@%`.has(byte))

const word_bytes = ascii_set_where(byte => byte.is_letter() or byte.is_digit())

// Each path becomes a /.
fn slash_paths(line: [u8]) -> List<u8> {
  claim result == without_paths(line)
  claim has_no_backslash(result)
  claim if has_no_digit(line) and has_no_slash(line) { result == line }

  var out = List<u8>(), at = 0
  while at < line.size {
    invariant at <= line.size and out + without_paths(line[at..]) == without_paths(line)

    var end = at + 1
    if is_in_path(line[at]) {
      while end < line.size and is_in_path(line[end]) { end += 1 }
    }

    prove end - at == max(path_size(line[at..]), 1)
    if is_path(line[at..end], line[end..]) { out.push('/') } else { out.extend(line[at..end]) }

    at = end
  }

  out
}

// A path may have any character outside ASCII.
fn is_in_path(byte: u8) -> Bool {
  claim result == may_be_in_path(byte)

  byte >= 128 or path_bytes.has(byte)
}

// A file with no folder counts only if a line number follows it, as in main.c:12. Otherwise it
// can't be told from a class such as java.io.IOException.
fn is_path(token: [u8], after: [u8]) -> Bool {
  token.has('/') or token.has('\\') or (token.has('.') and is_separator_and_digit(after, ":"))
}

fn is_separator_and_digit(text: [u8], separators: [u8]) -> Bool {
  text.size >= 2 and separators.has(text[0]) and text[1].is_digit()
}

// A hash is a UUID or a word of hex digits, perhaps after 0x or 0X, that has a decimal digit in it.
// Words such as "face" and "added" stay. Each hash becomes a 0, which is then blanked as a number.
fn zero_hashes(line: [u8]) -> List<u8> {
  claim result == without_hashes(line)
  claim if has_no_backslash(line) { has_no_backslash(result) }
  claim if has_no_digit(line) { result == line }

  var out = List<u8>(), at = 0
  while at < line.size {
    invariant at <= line.size and out + without_hashes(line[at..]) == without_hashes(line)

    is_uuid = starts_with_uuid(line[at..])
    end = if is_uuid { at + uuid_shape.size } else { max(line.skip(at, word_bytes), at + 1) }
    prove if not is_uuid { end - at == max(word_size(line[at..]), 1) }
    word = line[at..end]
    if word.any(byte => byte.is_digit()) and (is_uuid or is_hex(word)) {
      out.push('0')
    } else {
      out.extend(word)
    }

    at = end
  }

  out
}

const uuid_shape: [u8] = "xxxxxxxx-xxxx-xxxx-xxxx-xxxxxxxxxxxx"

fn starts_with_uuid(text: [u8]) -> Bool {
  claim result == has_uuid_first(text)

  if text.size < uuid_shape.size or text[8] != '-' { return false }
  for at, wanted in uuid_shape {
    if not (if wanted == '-' { text[at] == '-' } else { is_hex_digit(text[at]) }) { return false }
  }

  true
}

fn is_hex(word: [u8]) -> Bool {
  claim result == is_hex_word(word)

  (word.strip_prefix("0x") else word.strip_prefix("0X") else word).all(byte => is_hex_digit(byte))
}

fn is_hex_digit(byte: u8) -> Bool { byte is '0'..='9' | 'a'..='f' | 'A'..='F' }

// Spaces before a digit or a / shrink to one, or to none at the start of the line or after [ or (.
fn drop_padding(line: [u8]) -> List<u8> {
  claim result == without_padding(line, true)
  claim if has_no_backslash(line) { has_no_backslash(result) }
  claim if has_no_digit(line) and has_no_slash(line) { result == line }

  var out = List<u8>(), at = 0
  out.reserve(line.size)
  while at < line.size {
    invariant at <= line.size
      and out + without_padding(line[at..], ends_open(line[..at])) == without_padding(line, true)
    invariant if 0 < at < line.size { line[at - 1] != ' ' or line[at] != ' ' }

    if line[at] == ' ' {
      end = line.skip(at, " ")
      proof spaces_go_together(line[at..], end - at, ends_open(line[..at]))
      if end == line.size or line[end] is not '0'..='9' | '/' {
        out.extend(line[at..end])
      } else if at > 0 and line[at - 1] is not '[' | '(' {
        out.push(' ')
      }

      at = end
    } else {
      out.push(line[at])
      at += 1
    }
  }

  out
}

// A number may have points and commas inside it, so 1,024 and 1.5 are blanked as 7 is.
fn put_placeholders(line: [u8]) -> List<u8> {
  claim result == with_placeholders(line)
  claim has_no_digit(result)
  claim if has_no_backslash(line) { has_no_slash(result) }
  claim if has_no_digit(line) and has_no_slash(line) { result == line }

  var out = List<u8>(), at = 0
  while at < line.size {
    invariant at <= line.size and out + with_placeholders(line[at..]) == with_placeholders(line)

    if line[at].is_digit() {
      out.extend("<n>")
      spec rest = after_number(line[at + 1..])
      while at < line.size and (line[at].is_digit() or is_separator_and_digit(line[at..], ".,")) {
        invariant after_number(line[at..]) == rest

        at += 1
      }
    } else if line[at] == '/' {
      out.extend("<path>")
      at += 1
    } else {
      out.push(line[at])
      at += 1
    }
  }

  out
}

// A name counts wherever it's a word of its own, even if it isn't part of a date.
fn blank_names(line: [u8]) -> List<u8> {
  claim result == without_names(line)
  claim if has_no_digit(line) { has_no_digit(result) }
  claim if has_no_slash(line) { has_no_slash(result) }

  var out = List<u8>(), at = 0
  out.reserve(line.size)
  while at < line.size {
    invariant at <= line.size and out + without_names(line[at..]) == without_names(line)

    var end = at + 1
    if is_in_word(line[at]) {
      while end < line.size and is_in_word(line[end]) { end += 1 }
      out.extend(blank_word(line[at..end]))
    } else {
      out.push(line[at])
    }

    prove end - at == max(letters_size(line[at..]), 1)
    at = end
  }

  out
}

// Any character outside ASCII may be a letter, as in Março.
fn is_in_word(byte: u8) -> Bool { byte >= 128 or byte.is_letter() }

fn blank_word(word: [u8]) -> [u8] {
  claim result == word_form(word)

  match word {
    "Mon" | "Tue" | "Wed" | "Thu" | "Fri" | "Sat" | "Sun" => "<day>"
    "Monday" | "Tuesday" | "Wednesday" | "Thursday" | "Friday" | "Saturday" | "Sunday" => "<day>"
    "Jan" | "Feb" | "Mar" | "Apr" | "Jun" | "Jul" | "Aug" | "Sep" | "Oct" | "Nov" | "Dec" =>
      "<month>"
    "January" | "February" | "March" | "April" | "May" | "June" => "<month>"
    "July" | "August" | "September" | "October" | "November" | "December" => "<month>"
    else => word
  }
}
