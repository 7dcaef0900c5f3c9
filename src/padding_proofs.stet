// The terms and lemmas that claims about padding need.
part of fingerprints

// Whether a value that came next would need no space before it.
spec fn ends_open(text: [u8]) -> Bool { text.size == 0 or is_opening(text[text.size - 1]) }

// Whether a value comes after any spaces that `text` begins with. This takes text as the log has
// it, where a path or a hash may begin with a letter.
spec fn leads_to_value(text: [u8]) -> Bool {
  leads_to_digit_or_slash(without_paths_or_hashes(text))
}

// Any space before a digit or a slash comes after something that isn't an opening.
spec fn has_no_padding(text: [u8], is_open: Bool) -> Bool {
  every at in 0..text.size - 1 {
    if text[at] == ' ' and is_digit_or_slash(text[at + 1]) {
      not (if at == 0 { is_open } else { is_opening(text[at - 1]) })
    }
  }
}

proof fn unpadded_text_is_kept(text: [u8], is_open: Bool) {
  require has_no_padding(text, is_open)
  claim if is_open and text.size > 0 and text[0] == ' ' { not leads_to_digit_or_slash(text) }
  claim without_padding(text, is_open) == text
  decreases text.size

  if text.size > 0 { unpadded_text_is_kept(text[1..], is_opening(text[0])) }
}

// The spec takes one space at a time, and the code takes a run of `count`.
proof fn spaces_go_together(text: [u8], count: Int, is_open: Bool) {
  require 0 < count <= text.size, count == text.size or text[count] != ' '
  require every at in 0..count { text[at] == ' ' }

  spec rest = without_padding(text[count..], true)
  claim leads_to_digit_or_slash(text) == (count < text.size and is_digit_or_slash(text[count]))
  claim without_padding(text, is_open)
    == if not leads_to_digit_or_slash(text) {
      text[..count] + rest
    } else if is_open {
      rest
    } else {
      [' '] + rest
    }

  decreases count

  if count > 1 { spaces_go_together(text[1..], count - 1, true) }
}

proof fn openings_are_kept(text: [u8]) {
  claim ends_open(without_paths_or_hashes(text)) == ends_open(text)
  claim if without_paths_or_hashes(text).starts_with(" ") { text.starts_with(" ") }

  paths_keep_the_ends(text)
  hashes_keep_the_ends(without_paths(text))
}

proof fn padding_stops_at(left: [u8], right: [u8], is_open: Bool) {
  require left.size == 0 or left[left.size - 1] != ' ' or not leads_to_digit_or_slash(right)
  claim if left.size > 0 {
    leads_to_digit_or_slash(left + right) == leads_to_digit_or_slash(left)
  }

  claim without_padding(left + right, is_open)
    == without_padding(left, is_open)
      + without_padding(right, if left.size == 0 { is_open } else { ends_open(left) })
  decreases left.size

  if left.size > 0 { padding_stops_at(left[1..], right, is_opening(left[0])) }
}

proof fn extra_space_is_dropped(left: [u8], right: [u8], is_open: Bool) {
  require leads_to_digit_or_slash(right), ends_open(left), left.size > 0 or is_open
  claim leads_to_digit_or_slash(left + [' '] + right) == leads_to_digit_or_slash(left + right)
  claim without_padding(left + [' '] + right, is_open) == without_padding(left + right, is_open)
  decreases left.size

  if left.size > 0 {
    extra_space_is_dropped(left[1..], right, is_opening(left[0]))
  }
}

proof fn padding_keeps_the_end(text: [u8], is_open: Bool) {
  claim without_padding(text, is_open).last() == text.last()
  decreases text.size

  if text.size > 0 { padding_keeps_the_end(text[1..], is_opening(text[0])) }
}
