// What an engineer relies on: a failure's repeats are merged, and different failures aren't.
part of fingerprints

// A space, a quote, a bracket or the like. A colon or a comma can tie a number to its neighbor.
spec fn is_gap(byte: u8) -> Bool { not may_be_in_path(byte) and byte != ':' and byte != ',' }

// Whether the gap is itself padding, or has a space after it that's kept only because it's there.
spec fn affects_padding(left: [u8], gap: u8, right: [u8]) -> Bool {
  leads_to_value(right)
    and if gap == ' ' { ends_open(left) } else { not is_opening(gap) and right.starts_with(" ") }
}

// Padding aside, what's on one side of a gap makes no difference to how the other side is blanked.
pub proof fn each_side_is_blanked_alone(left: [u8], gap: u8, right: [u8]) {
  require is_gap(gap), not affects_padding(left, gap, right)
  claim blanked_form(left + [gap] + right) == blanked_form(left) + [gap] + blanked_form(right)

  (before, after) = (without_paths_or_hashes(left), without_paths_or_hashes(right))
  paths_and_hashes_stop_at(left, gap, right)
  openings_are_kept(left)
  padding_stops_at(before, [gap] + after, true)
  prove without_padding([gap] + after, ends_open(before)) == [gap] + without_padding(after, true)
  placeholders_stop_at(without_padding(before, true), gap, without_padding(after, true))
  names_stop_at(with_only_names_left(left), [gap] + with_only_names_left(right))
}

spec fn is_plain(words: [u8]) -> Bool {
  has_no_digit(words) and has_no_slash(words) and has_no_name(words)
}

spec fn between(left: [u8], words: [u8], right: [u8]) -> [u8] {
  left + [' '] + words + [' '] + right
}

// Whether the space after `words` is one of several before a number, a hash or a path.
spec fn ends_in_padding(words: [u8], right: [u8]) -> Bool {
  leads_to_value(right) and (words.size == 0 or words[words.size - 1] == ' ')
}

// Words with no digit, slash, day or month stay in their place, whatever else the line has. So does
// the space after them, unless it's between a bracket and a number, a hash or a path.
pub proof fn words_are_kept(left: [u8], words: [u8], right: [u8]) {
  require is_plain(words), not ends_in_padding(words, right)
  claim blanked_form(between(left, words, right))
    == if ends_open(words) and leads_to_value(right) {
      blanked_form(left) + [' '] + words + blanked_form(right)
    } else {
      between(blanked_form(left), words, blanked_form(right))
    }

  start = left + [' '] + words
  prove blanked_form(start) == blanked_form(left) + [' '] + words by {
    plain_text_is_kept(words)
    nameless_text_is_kept(words)
    each_side_is_blanked_alone(left, ' ', words)
  }

  if ends_open(words) and leads_to_value(right) {
    padding_is_ignored(start, right)
    blanked_after_bracket(start, right)
  } else {
    each_side_is_blanked_alone(start, ' ', right)
  }
}

// Two errors that differ in such words are never taken for one.
pub proof fn different_words_stay_different(left: [u8], one: [u8], other: [u8], right: [u8]) {
  require is_plain(one), is_plain(other), one != other
  require not ends_in_padding(one, right), not ends_in_padding(other, right)
  claim blanked_form(between(left, one, right)) != blanked_form(between(left, other, right))

  words_are_kept(left, one, right)
  words_are_kept(left, other, right)
}

spec fn is_whole_path(word: [u8]) -> Bool {
  not has_no_slash(word) and every byte in word { may_be_in_path(byte) }
}

// That includes any whole number.
spec fn is_whole_hash(word: [u8]) -> Bool {
  prefix = if word.starts_with("0x") or word.starts_with("0X") { 2 } else { 0 }
  not has_no_digit(word) and every at in prefix..word.size { is_hexadecimal(word[at]) }
}

// Two errors that differ only in a path, or only in a number or a hash, are always taken for one.
pub proof fn repeats_are_merged(left: [u8], one: [u8], other: [u8], right: [u8]) {
  require (is_whole_path(one) and is_whole_path(other))
    or (is_whole_hash(one) and is_whole_hash(other))
  claim blanked_form(between(left, one, right)) == blanked_form(between(left, other, right))

  blanked_between(left, one, right)
  blanked_between(left, other, right)
  if is_whole_path(one) and is_whole_path(other) {
    path_is_blanked(one)    // This becomes <path>,
    path_is_blanked(other)  // and so does this.
  } else {
    // Both become the same number.
    hash_is_blanked(one)
    hash_is_blanked(other)
  }
}

// A space more or less before a number, a hash or a path makes no difference, if it's at the start
// of the line or after another space, [ or (.
pub proof fn padding_is_ignored(left: [u8], right: [u8]) {
  require ends_open(left), leads_to_value(right)
  claim blanked_form(left + [' '] + right) == blanked_form(left + right)

  (before, after) = (without_paths_or_hashes(left), without_paths_or_hashes(right))
  prove without_paths_or_hashes(left + right) == before + after by {
    if left.last() is some(last) {
      paths_and_hashes_stop_at(left[..left.size - 1], last, right)
      paths_and_hashes_stop_at(left[..left.size - 1], last, [])
    }
  }

  extra_space_is_dropped(before, after, true)
}

spec fn starts_with_path(text: [u8]) -> Bool {
  (token, rest) = (text[..path_size(text)], text[path_size(text)..])
  not has_no_slash(token) or (token.has('.') and starts_with_line_number(rest))
}

// That goes for any path as the log has it, whatever the passes make of one.
pub proof fn padding_of_a_path_is_ignored(left: [u8], right: [u8]) {
  require ends_open(left), starts_with_path(right)
  claim blanked_form(left + [' '] + right) == blanked_form(left + right)

  padding_is_ignored(left, right)
}

// Two errors that differ only in which day or month they name are always taken for one, whatever
// punctuation is around the name.
pub proof fn names_are_merged(left: [u8], one: [u8], other: [u8], right: [u8]) {
  require (is_day(one) and is_day(other)) or (is_month(one) and is_month(other))
  require sets_apart(left, right)
  claim blanked_form(left + one + right) == blanked_form(left + other + right)

  paths_take_both_or_neither(left, one, other, right)
  paths_keep_the_ends(left)
  paths_keep_the_ends(right)
  name_is_blanked_alone(without_paths(left), one, without_paths(right))
  name_is_blanked_alone(without_paths(left), other, without_paths(right))
}

// If a line has no padding, and no name outside its paths and hashes, only its values are blanked.
pub proof fn only_values_are_blanked(line: [u8]) {
  spec values_blanked = with_placeholders(without_hashes(without_paths(line)))

  require has_no_padding(without_paths_or_hashes(line), true), has_no_name(values_blanked)

  claim blanked_form(line) == values_blanked

  unpadded_text_is_kept(without_paths_or_hashes(line), true)
  nameless_text_is_kept(values_blanked)
}

// ## Lemmas

proof fn paths_and_hashes_stop_at(left: [u8], gap: u8, right: [u8]) {
  require is_gap(gap)
  claim without_paths_or_hashes(left + [gap] + right)
    == without_paths_or_hashes(left) + [gap] + without_paths_or_hashes(right)

  paths_stop_at(left, gap, right)
  hashes_stop_at(without_paths(left), gap, without_paths(right))
}

proof fn blanked_between(left: [u8], words: [u8], right: [u8]) {
  claim without_paths_or_hashes(between(left, words, right)) == between(
    without_paths_or_hashes(left),
    without_paths_or_hashes(words),
    without_paths_or_hashes(right),
  )

  paths_and_hashes_stop_at(left + [' '] + words, ' ', right)
  paths_and_hashes_stop_at(left, ' ', words)
}

proof fn blanked_after_bracket(left: [u8], right: [u8]) {
  require left.size > 0, left[left.size - 1] is '[' | '('
  claim blanked_form(left + right) == blanked_form(left) + blanked_form(right)

  each_side_is_blanked_alone(left[..left.size - 1], left[left.size - 1], right)
  each_side_is_blanked_alone(left[..left.size - 1], left[left.size - 1], [])
}

proof fn plain_text_is_kept(text: [u8]) {
  require has_no_digit(text), has_no_slash(text)
  claim without_paths(text) == text and without_hashes(text) == text
  claim not leads_to_digit_or_slash(text)
    and without_padding(text, true) == without_padding(text, false) == text
  claim with_placeholders(text) == text
  decreases text.size

  if text.size > 0 {
    plain_text_is_kept(text[1..])
    plain_text_is_kept(text[max(path_size(text), 1)..])
    plain_text_is_kept(text[if has_uuid_first(text) { 36 } else { max(word_size(text), 1) }..])
  }
}

proof fn path_is_blanked(word: [u8]) {
  require is_whole_path(word)
  claim without_paths_or_hashes(word) == "/".bytes and blanked_form(word) == "<path>".bytes
}

proof fn hash_is_blanked(word: [u8]) {
  require is_whole_hash(word)
  claim without_paths_or_hashes(word) == "0".bytes and blanked_form(word) == "<n>".bytes

  prove not has_uuid_first(word)
}

proof fn paths_stop_at(left: [u8], gap: u8, right: [u8]) {
  require is_gap(gap)
  claim without_paths(left + [gap] + right) == without_paths(left) + [gap] + without_paths(right)
  decreases left.size

  line = left + [gap] + right
  if left.size > 0 {
    size = max(path_size(left), 1)
    prove starts_with_line_number(line[size..]) == starts_with_line_number(left[size..])
    paths_stop_at(left[size..], gap, right)
  }
}

proof fn hashes_stop_at(left: [u8], gap: u8, right: [u8]) {
  require is_gap(gap)
  claim without_hashes(left + [gap] + right) == without_hashes(left) + [gap] + without_hashes(right)
  decreases left.size

  line = left + [gap] + right
  prove has_uuid_first(line) == has_uuid_first(left)
  if left.size > 0 {
    size = if has_uuid_first(left) { 36 } else { max(word_size(left), 1) }
    hashes_stop_at(left[size..], gap, right)
  }
}

proof fn placeholders_stop_at(left: [u8], gap: u8, right: [u8]) {
  require is_gap(gap) or may_be_letter(gap)
  claim with_placeholders(left + [gap] + right)
    == with_placeholders(left) + [gap] + with_placeholders(right)
  decreases left.size

  if left.size > 0 {
    number_ends_by(left[1..], gap, right)
    placeholders_stop_at(left[1..], gap, right)
    placeholders_stop_at(after_number(left[1..]), gap, right)
  }
}

proof fn number_ends_by(left: [u8], gap: u8, right: [u8]) {
  require is_gap(gap) or may_be_letter(gap)
  claim after_number(left + [gap] + right) == after_number(left) + [gap] + right

  if left.size > 0 { number_ends_by(left[1..], gap, right) }
}

// Whether `after` begins and ends as `before` does, but for a path's / or a placeholder's brackets.
spec fn has_same_ends(before: [u8], after: [u8]) -> Bool {
  if before.size == 0 { return after.size == 0 }
  after.size > 0
    and (after[0] == before[0] or after[0] is '/' | '<')
    and (after[after.size - 1] == before[before.size - 1] or after[after.size - 1] is '/' | '>')
}

proof fn paths_keep_the_ends(text: [u8]) {
  claim has_same_ends(text, without_paths(text))
  claim ends_open(without_paths(text)) == ends_open(text)
  decreases text.size

  if text.size > 0 { paths_keep_the_ends(text[max(path_size(text), 1)..]) }
}

spec fn is_same_or_zeroed(before: u8, after: u8) -> Bool {
  after == before or (is_alphanumeric(before) and after == '0')
}

proof fn hashes_keep_the_ends(text: [u8]) {
  spec after = without_hashes(text)
  claim (after.size == 0) == (text.size == 0)
  claim if text.size > 0 and after.size > 0 {
    is_same_or_zeroed(text[0], after[0])
      and is_same_or_zeroed(text[text.size - 1], after[after.size - 1])
  }

  decreases text.size

  if text.size > 0 {
    hashes_keep_the_ends(text[if has_uuid_first(text) { 36 } else { max(word_size(text), 1) }..])
  }
}

proof fn placeholders_keep_the_ends(text: [u8]) {
  claim has_same_ends(text, with_placeholders(text))
  decreases text.size

  if text.size > 0 {
    placeholders_keep_the_ends(text[1..])
    placeholders_keep_the_ends(after_number(text[1..]))
  }
}
