// The terms and lemmas that claims about the names of days and months need.
part of fingerprints

spec fn is_name(word: [u8]) -> Bool { is_day(word) or is_month(word) }

spec fn has_letter_at(text: [u8], at: Int) -> Bool {
  0 <= at < text.size and may_be_letter(text[at])
}

spec fn has_name_at(text: [u8], start: Int, end: Int) -> Bool {
  0 <= start < end <= text.size
    and is_name(text[start..end])
    and not has_letter_at(text, start - 1)
    and not has_letter_at(text, end)
}

spec fn has_no_name(text: [u8]) -> Bool {
  every start in 0..text.size {
    every end in 0..=text.size { not has_name_at(text, start, end) }
  }
}

proof fn nameless_text_is_kept(text: [u8]) {
  require has_no_name(text)
  claim without_names(text) == text

  nameless_rest_is_kept(text, 0)
}

proof fn nameless_rest_is_kept(text: [u8], start: Int) {
  require has_no_name(text), 0 <= start <= text.size
  require not has_letter_at(text, start - 1) or not has_letter_at(text, start)
  claim without_names(text[start..]) == text[start..]
  decreases text.size - start

  if start < text.size {
    end = start + max(letters_size(text[start..]), 1)
    nameless_rest_is_kept(text, end)
  }
}

proof fn names_stop_at(left: [u8], right: [u8]) {
  require not has_letter_at(left, left.size - 1) or not has_letter_at(right, 0)
  claim without_names(left + right) == without_names(left) + without_names(right)
  decreases left.size

  if left.size > 0 {
    prove letters_size(left + right) == letters_size(left)
    names_stop_at(left[max(letters_size(left), 1)..], right)
  }
}

proof fn names_are_blanked_once(text: [u8]) {
  claim without_names(without_names(text)) == without_names(text)
  claim if not has_letter_at(text, 0) { not has_letter_at(without_names(text), 0) }
  decreases text.size

  if text.size > 0 {
    size = max(letters_size(text), 1)
    word = word_form(text[..size])
    prove without_names(word) == word by {
      if is_name(text[..size]) { nameless_text_is_kept(word) }
    }

    names_are_blanked_once(text[size..])
    names_stop_at(word, without_names(text[size..]))
  }
}

// ## A name that isn't in a path comes whole through the other passes

spec fn is_separator(byte: u8) -> Bool { byte < 128 and not is_alphanumeric(byte) }

// Whether a word between these has a space, punctuation or the line's end on each side.
spec fn sets_apart(left: [u8], right: [u8]) -> Bool {
  (left.size == 0 or is_separator(left[left.size - 1]))
    and (right.size == 0 or is_separator(right[0]))
}

proof fn paths_take_both_or_neither(left: [u8], one: [u8], other: [u8], right: [u8]) {
  require looks_like_name(one), looks_like_name(other)

  spec first = without_paths(left + one + right)
  spec second = without_paths(left + other + right)
  claim first == second
    or (first == without_paths(left) + one + without_paths(right)
      and second == without_paths(left) + other + without_paths(right))

  decreases left.size

  if path_size(left) == left.size {
    path_around(left, one, right)
    path_around(left, other, right)
  } else {
    // Both lines begin with the same word, which ends before the name.
    path_before(left, one, right)
    path_before(left, other, right)
    paths_take_both_or_neither(left[max(path_size(left), 1)..], one, other, right)
  }
}

proof fn path_before(left: [u8], name: [u8], right: [u8]) {
  require looks_like_name(name), path_size(left) < left.size

  spec size = max(path_size(left), 1)
  spec line = left + name + right
  claim path_size(line) == path_size(left)
  claim line[..size] == left[..size] and line[size..] == left[size..] + name + right
  claim starts_with_line_number(line[size..]) == starts_with_line_number(left[size..])
}

proof fn path_around(left: [u8], name: [u8], right: [u8]) {
  require looks_like_name(name), path_size(left) == left.size

  spec tail = right[..path_size(right)]
  spec rest = right[path_size(right)..]
  spec is_file = not has_no_slash(left)
    or not has_no_slash(tail)
    or ((left.has('.') or tail.has('.')) and starts_with_line_number(rest))
  claim without_paths(left + name + right)
    == if is_file {
      "/".bytes + without_paths(rest)
    } else {
      without_paths(left) + name + without_paths(right)
    }

  whole = left + name + tail
  prove path_size(left + name + right) == whole.size
  prove has_no_slash(whole) == (has_no_slash(left) and has_no_slash(tail))
  prove whole.has('.') == (left.has('.') or tail.has('.'))
}

proof fn hashes_pass_over(left: [u8], name: [u8], right: [u8]) {
  require looks_like_name(name), sets_apart(left, right)
  claim without_hashes(left + name + right) == without_hashes(left) + name + without_hashes(right)
  decreases left.size

  line = left + name + right
  prove has_uuid_first(line) == has_uuid_first(left)
  if left.size > 0 {
    prove word_size(line) == word_size(left)
    size = if has_uuid_first(left) { 36 } else { max(word_size(left), 1) }
    hashes_pass_over(left[size..], name, right)
  }
}

proof fn placeholders_pass_over(left: [u8], letters: [u8], right: [u8]) {
  require letters.size > 0, every byte in letters { may_be_letter(byte) }
  claim with_placeholders(left + letters + right)
    == with_placeholders(left) + letters + with_placeholders(right)
  decreases letters.size

  placeholders_stop_at(left, letters[0], letters[1..] + right)
  if letters.size > 1 { placeholders_pass_over([], letters[1..], right) }
}

// The passes that come after the one for paths.
spec fn later_passes(text: [u8], is_open: Bool) -> [u8] {
  without_names(with_placeholders(without_padding(without_hashes(text), is_open)))
}

proof fn name_is_blanked_alone(left: [u8], name: [u8], right: [u8]) {
  require looks_like_name(name), sets_apart(left, right)
  claim later_passes(left + name + right, true)
    == later_passes(left, true) + word_form(name) + later_passes(right, false)

  hashes_pass_over(left, name, right)
  hashes_keep_the_ends(left)
  hashes_keep_the_ends(right)

  (before, after) = (without_hashes(left), without_hashes(right))
  (unpadded_before, unpadded_after) = (without_padding(before, true), without_padding(after, false))
  prove without_padding(before + name + after, true) == unpadded_before + name + unpadded_after by {
    plain_text_is_kept(name)
    padding_stops_at(before, name, true)
    padding_stops_at(before + name, after, true)
  }

  padding_keeps_the_end(before, true)
  placeholders_pass_over(unpadded_before, name, unpadded_after)
  placeholders_keep_the_ends(unpadded_before)
  placeholders_keep_the_ends(unpadded_after)

  (start, end) = (with_placeholders(unpadded_before), with_placeholders(unpadded_after))
  prove without_names(name) == word_form(name)
  names_stop_at(start, name)
  names_stop_at(start + name, end)
}
