// The terms and lemmas that claims about the names of days and months need.
part of fingerprints

spec fn is_name(word: [u8]) -> Bool { is_day(word) or is_month(word) }

spec fn has_letter_at(text: [u8], at: Int) -> Bool {
  0 <= at < text.size and may_be_letter(text[at])
}

spec fn has_name_at(text: [u8], start: Int, end: Int) -> Bool {
  0 <= start < end <= text.size
    and is_name(text[start..end])
    and not has_letter_at(text, start - 1)
    and not has_letter_at(text, end)
}

spec fn has_no_name(text: [u8]) -> Bool {
  every start in 0..text.size {
    every end in 0..=text.size { not has_name_at(text, start, end) }
  }
}

proof fn nameless_text_is_kept(text: [u8]) {
  require has_no_name(text)
  claim without_names(text) == text

  nameless_rest_is_kept(text, 0)
}

proof fn nameless_rest_is_kept(text: [u8], start: Int) {
  require has_no_name(text), 0 <= start <= text.size
  require not has_letter_at(text, start - 1) or not has_letter_at(text, start)
  claim without_names(text[start..]) == text[start..]
  decreases text.size - start

  if start < text.size {
    end = start + max(letters_size(text[start..]), 1)
    prove not has_name_at(text, start, end)
    nameless_rest_is_kept(text, end)
  }
}

proof fn names_stop_at(left: [u8], right: [u8]) {
  require not has_letter_at(left, left.size - 1) or not has_letter_at(right, 0)
  claim without_names(left + right) == without_names(left) + without_names(right)
  decreases left.size

  if left.size > 0 {
    prove letters_size(left + right) == letters_size(left)
    names_stop_at(left[max(letters_size(left), 1)..], right)
  }
}

proof fn names_are_blanked_once(text: [u8]) {
  claim without_names(without_names(text)) == without_names(text)
  claim if not has_letter_at(text, 0) { not has_letter_at(without_names(text), 0) }
  decreases text.size

  if text.size > 0 {
    size = max(letters_size(text), 1)
    word = word_form(text[..size])
    prove without_names(word) == word by {
      if is_name(text[..size]) { nameless_text_is_kept(word) }
    }

    names_are_blanked_once(text[size..])
    names_stop_at(word, without_names(text[size..]))
  }
}
