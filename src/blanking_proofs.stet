// What an engineer relies on: a failure's repeats are merged, and different failures aren't.
part of fingerprints

// A space, a quote, a bracket or the like. A colon or a comma can tie a number to its neighbor.
spec fn is_gap(byte: u8) -> Bool { not may_be_in_path(byte) and byte != ':' and byte != ',' }

// What's on one side of a gap makes no difference to how the other side is blanked.
pub proof fn each_side_is_blanked_alone(left: [u8], gap: u8, right: [u8]) {
  require is_gap(gap)
  claim blanked_form(left + [gap] + right) == blanked_form(left) + [gap] + blanked_form(right)

  paths_stop_at(left, gap, right)
  hashes_stop_at(without_paths(left), gap, without_paths(right))
  numbers_stop_at(without_hashes(without_paths(left)), gap, without_hashes(without_paths(right)))
}

spec fn is_plain(words: [u8]) -> Bool { has_no_digit(words) and has_no_slash(words) }

spec fn between(left: [u8], words: [u8], right: [u8]) -> [u8] {
  left + [' '] + words + [' '] + right
}

// Words with no digit or slash stay in their place, whatever else the line has.
pub proof fn words_are_kept(left: [u8], words: [u8], right: [u8]) {
  require is_plain(words)
  claim blanked_form(between(left, words, right))
    == between(blanked_form(left), words, blanked_form(right))

  blanked_between(left, words, right)
  plain_text_is_kept(words)
}

// Two errors that differ in such words are never taken for one.
pub proof fn different_words_stay_different(left: [u8], one: [u8], other: [u8], right: [u8]) {
  require is_plain(one), is_plain(other), one != other
  claim blanked_form(between(left, one, right)) != blanked_form(between(left, other, right))

  words_are_kept(left, one, right)
  words_are_kept(left, other, right)
}

spec fn is_whole_path(word: [u8]) -> Bool {
  not has_no_slash(word) and every byte in word { may_be_in_path(byte) }
}

// That includes any whole number.
spec fn is_whole_hash(word: [u8]) -> Bool {
  not has_no_digit(word) and every byte in word { is_hexadecimal(byte) }
}

// Two errors that differ only in a path, or only in a number or a hash, are always taken for one.
pub proof fn repeats_are_merged(left: [u8], one: [u8], other: [u8], right: [u8]) {
  require (is_whole_path(one) and is_whole_path(other))
    or (is_whole_hash(one) and is_whole_hash(other))
  claim blanked_form(between(left, one, right)) == blanked_form(between(left, other, right))

  blanked_between(left, one, right)
  blanked_between(left, other, right)
  if is_whole_path(one) and is_whole_path(other) {
    // Both become <path>.
    path_is_blanked(one)
    path_is_blanked(other)
  } else {
    // Both become <n>.
    hash_is_blanked(one)
    hash_is_blanked(other)
  }
}

// ## Lemmas

proof fn blanked_between(left: [u8], words: [u8], right: [u8]) {
  claim blanked_form(between(left, words, right))
    == between(blanked_form(left), blanked_form(words), blanked_form(right))

  each_side_is_blanked_alone(left + [' '] + words, ' ', right)
  each_side_is_blanked_alone(left, ' ', words)
}

proof fn plain_text_is_kept(text: [u8]) {
  require is_plain(text)
  claim without_paths(text) == text and without_hashes(text) == text
  claim without_numbers(text) == text
  decreases text.size

  if text.size > 0 {
    plain_text_is_kept(text[1..])
    plain_text_is_kept(text[max(name_size(text), 1)..])
    plain_text_is_kept(text[if has_uuid_first(text) { 36 } else { max(word_size(text), 1) }..])
  }
}

proof fn path_is_blanked(word: [u8]) {
  require is_whole_path(word)
  claim blanked_form(word) == "<path>".bytes

  plain_text_is_kept("<path>".bytes)
}

proof fn hash_is_blanked(word: [u8]) {
  require is_whole_hash(word)
  claim blanked_form(word) == "<n>".bytes

  prove not has_uuid_first(word)
}

proof fn paths_stop_at(left: [u8], gap: u8, right: [u8]) {
  require is_gap(gap)
  claim without_paths(left + [gap] + right) == without_paths(left) + [gap] + without_paths(right)
  decreases left.size

  line = left + [gap] + right
  if left.size > 0 {
    size = max(name_size(left), 1)
    prove starts_with_line_number(line[size..]) == starts_with_line_number(left[size..])
    paths_stop_at(left[size..], gap, right)
  }
}

proof fn hashes_stop_at(left: [u8], gap: u8, right: [u8]) {
  require is_gap(gap)
  claim without_hashes(left + [gap] + right) == without_hashes(left) + [gap] + without_hashes(right)
  decreases left.size

  line = left + [gap] + right
  prove has_uuid_first(line) == has_uuid_first(left)
  if left.size > 0 {
    size = if has_uuid_first(left) { 36 } else { max(word_size(left), 1) }
    hashes_stop_at(left[size..], gap, right)
  }
}

proof fn numbers_stop_at(left: [u8], gap: u8, right: [u8]) {
  require is_gap(gap)
  claim without_numbers(left + [gap] + right)
    == without_numbers(left) + [gap] + without_numbers(right)
  decreases left.size

  if left.size > 0 {
    number_ends_by(left[1..], gap, right)
    numbers_stop_at(left[1..], gap, right)
    numbers_stop_at(after_number(left[1..]), gap, right)
  }
}

proof fn number_ends_by(left: [u8], gap: u8, right: [u8]) {
  require is_gap(gap)
  claim after_number(left + [gap] + right) == after_number(left) + [gap] + right

  if left.size > 0 { number_ends_by(left[1..], gap, right) }
}
