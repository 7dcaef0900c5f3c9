// What blanking has to give, stated slowly and apart from the code, which is proved to match it.
part of fingerprints

pub spec fn blanked_form(line: [u8]) -> [u8] { without_names(with_only_names_left(line)) }

spec fn with_only_names_left(line: [u8]) -> [u8] {
  with_placeholders(without_padding(without_paths_or_hashes(line), true))
}

// Every digit that's left here belongs to a number, or stands for a hash. Every / stands for a
// path.
spec fn without_paths_or_hashes(line: [u8]) -> [u8] { without_hashes(without_paths(line)) }

spec fn is_decimal(byte: u8) -> Bool { '0' <= byte <= '9' }
spec fn is_hexadecimal(byte: u8) -> Bool { byte is '0'..='9' | 'a'..='f' | 'A'..='F' }
spec fn is_alphanumeric(byte: u8) -> Bool { byte is '0'..='9' | 'a'..='z' | 'A'..='Z' }
spec fn is_slash(byte: u8) -> Bool { byte == '/' or byte == '\\' }

spec fn has_no_digit(text: [u8]) -> Bool {
  every byte in text { not is_decimal(byte) }
}

spec fn has_no_slash(text: [u8]) -> Bool {
  every byte in text { not is_slash(byte) }
}

spec fn has_no_backslash(text: [u8]) -> Bool {
  every byte in text { byte != '\\' }
}

// ## Paths

spec fn may_be_in_path(byte: u8) -> Bool {
  byte >= 128
    or is_alphanumeric(byte)
    or is_slash(byte)
    or byte is '.' | '_' | '-' | '~' | '+' | '@' | '%'
}

// How many of the first bytes could be a path.
spec fn path_size(text: [u8]) -> Int {
  claim 0 <= result <= text.size and (result == text.size or not may_be_in_path(text[result]))
  claim every at in 0..result { may_be_in_path(text[at]) }

  if text.size > 0 and may_be_in_path(text[0]) { 1 + path_size(text[1..]) } else { 0 }
}

spec fn starts_with_line_number(text: [u8]) -> Bool {
  text.size >= 2 and text[0] == ':' and is_decimal(text[1])
}

spec fn without_paths(text: [u8]) -> [u8] {
  if text.size == 0 { return [] }
  size = max(path_size(text), 1)
  (token, rest) = (text[..size], text[size..])
  is_file = not has_no_slash(token) or (token.has('.') and starts_with_line_number(rest))
  (if is_file { "/".bytes } else { token }) + without_paths(rest)
}

// ## Hashes

// How many of the first bytes are letters and digits.
spec fn word_size(text: [u8]) -> Int {
  claim 0 <= result <= text.size and (result == text.size or not is_alphanumeric(text[result]))
  claim every at in 0..result { is_alphanumeric(text[at]) }

  if text.size > 0 and is_alphanumeric(text[0]) { 1 + word_size(text[1..]) } else { 0 }
}

spec fn has_uuid_first(text: [u8]) -> Bool {
  text.size >= 36 and every at in 0..36 {
    if at == 8 or at == 13 or at == 18 or at == 23 {
      text[at] == '-'
    } else {
      is_hexadecimal(text[at])
    }
  }
}

spec fn is_hex_word(word: [u8]) -> Bool {
  prefix = if word.size >= 2 and word[0] == '0' and word[1] is 'x' | 'X' { 2 } else { 0 }
  every at in prefix..word.size { is_hexadecimal(word[at]) }
}

// Each hash becomes a number.
spec fn without_hashes(text: [u8]) -> [u8] {
  if text.size == 0 { return [] }
  size = if has_uuid_first(text) { 36 } else { max(word_size(text), 1) }
  word = text[..size]
  is_hash = not has_no_digit(word) and (has_uuid_first(text) or is_hex_word(word))
  (if is_hash { "0".bytes } else { word }) + without_hashes(text[size..])
}

// ## Padding

// What a value begins with, in what `without_paths_or_hashes` returns.
spec fn is_digit_or_slash(byte: u8) -> Bool { is_decimal(byte) or byte == '/' }

// Whether one of those comes after any spaces that `text` begins with. For text as the log has it,
// use `leads_to_value`.
spec fn leads_to_digit_or_slash(text: [u8]) -> Bool {
  text.size > 0
    and (is_digit_or_slash(text[0]) or (text[0] == ' ' and leads_to_digit_or_slash(text[1..])))
}

// A value needs no space between itself and one of these.
spec fn is_opening(byte: u8) -> Bool { byte is ' ' | '[' | '(' }

// `is_open` says that `text` begins the line, or comes after an opening.
spec fn without_padding(text: [u8], is_open: Bool) -> [u8] {
  if text.size == 0 { return [] }
  rest = without_padding(text[1..], is_opening(text[0]))
  if is_open and text[0] == ' ' and leads_to_digit_or_slash(text) { rest } else { [text[0]] + rest }
}

// ## Numbers, and the placeholders

spec fn continues_number(text: [u8]) -> Bool {
  (text.size >= 1 and is_decimal(text[0]))
    or (text.size >= 2 and (text[0] == '.' or text[0] == ',') and is_decimal(text[1]))
}

spec fn after_number(text: [u8]) -> [u8] {
  claim result.size <= text.size
  claim result.size == 0 or result.last() == text.last()

  if continues_number(text) { after_number(text[1..]) } else { text }
}

spec fn with_placeholders(text: [u8]) -> [u8] {
  decreases text.size

  if text.size == 0 { return [] }
  if text[0] == '/' { return "<path>".bytes + with_placeholders(text[1..]) }
  if not is_decimal(text[0]) { return [text[0]] + with_placeholders(text[1..]) }
  "<n>".bytes + with_placeholders(after_number(text[1..]))
}

// ## Days and months

spec fn may_be_letter(byte: u8) -> Bool { byte >= 128 or byte is 'a'..='z' | 'A'..='Z' }

// How many of the first bytes could be letters.
spec fn letters_size(text: [u8]) -> Int {
  claim 0 <= result <= text.size and (result == text.size or not may_be_letter(text[result]))
  claim every at in 0..result { may_be_letter(text[at]) }

  if text.size > 0 and may_be_letter(text[0]) { 1 + letters_size(text[1..]) } else { 0 }
}

// Whether `word` is `name` in full, or its first three letters.
spec fn spells(word: [u8], name: [u8]) -> Bool {
  word == name or (word.size == 3 and name.starts_with(word))
}

// What the proofs need to know of a name. Only Feb and Dec are all hex digits, and they're too
// short to be one of a UUID's groups.
spec fn looks_like_name(word: [u8]) -> Bool {
  3 <= word.size <= 9
    and word[0] is 'A'..='Z'
    and (every at in 1..word.size { word[at] is 'a'..='z' })
    and (word.size == 3 or not is_hex_word(word))
}

spec fn is_day(word: [u8]) -> Bool {
  opaque

  claim if result { looks_like_name(word) }

  spells(word, "Monday")
    or spells(word, "Tuesday")
    or spells(word, "Wednesday")
    or spells(word, "Thursday")
    or spells(word, "Friday")
    or spells(word, "Saturday")
    or spells(word, "Sunday")
}

spec fn is_month(word: [u8]) -> Bool {
  opaque

  claim if result { looks_like_name(word) }

  spells(word, "January")
    or spells(word, "February")
    or spells(word, "March")
    or spells(word, "April")
    or spells(word, "May")
    or spells(word, "June")
    or spells(word, "July")
    or spells(word, "August")
    or spells(word, "September")
    or spells(word, "October")
    or spells(word, "November")
    or spells(word, "December")
}

spec fn word_form(word: [u8]) -> [u8] {
  if is_day(word) { "<day>".bytes } else if is_month(word) { "<month>".bytes } else { word }
}

spec fn without_names(text: [u8]) -> [u8] {
  if text.size == 0 { return [] }
  size = max(letters_size(text), 1)
  word_form(text[..size]) + without_names(text[size..])
}
