// Why counting within the windows counts the whole log: the lines between them have no errors.
part of extraction

spec fn end_of(found: [Window], count: Int) -> Int {
  if 0 < count <= found.size { found[count - 1].end } else { 0 }
}

spec fn start_of_next(found: [Window], kinds: [LineKind], count: Int) -> Int {
  if 0 <= count < found.size { found[count].start } else { kinds.size }
}

// After the first `count` windows, there's no error until the next.
proof fn gap_has_no_error(found: [Window], kinds: [LineKind], count: Int) {
  require are_in_order(found, kinds), hold_the_errors(found, kinds), 0 <= count <= found.size
  claim 0 <= end_of(found, count) <= start_of_next(found, kinds, count) <= kinds.size
  claim every at in end_of(found, count)..start_of_next(found, kinds, count) { kinds[at] != :error }
}

proof fn excerpts_have_every_error(
  excerpts: [Excerpt],
  found: [Window],
  kinds: [LineKind],
  lines: [[u8]],
) {
  require are_in_order(found, kinds), hold_the_errors(found, kinds)
  require are_excerpts_of(excerpts, found, kinds, lines)
  claim excerpts.sum(excerpt => excerpt.error_count) == errors_in(kinds)
  claim every excerpt in excerpts { excerpt.error_count > 0 }

  first_excerpts_have_their_errors(excerpts, found, kinds, found.size)
}

proof fn first_excerpts_have_their_errors(
  excerpts: [Excerpt],
  found: [Window],
  kinds: [LineKind],
  count: Int,
) {
  require are_in_order(found, kinds),
    hold_the_errors(found, kinds),
    0 <= count <= found.size == excerpts.size
  require every i in 0..found.size {
    excerpts[i].error_count == errors_in(kinds[found[i].start..found[i].end])
  }

  claim excerpts[..count].sum(excerpt => excerpt.error_count)
    == errors_in(kinds[..start_of_next(found, kinds, count)])
  decreases count

  (end, next) = (end_of(found, count), start_of_next(found, kinds, count))
  prove errors_in(kinds[end..next]) == 0
  if count > 0 {
    first_excerpts_have_their_errors(excerpts, found, kinds, count - 1)
  }
}

proof fn lines_have_every_error(
  text: Text,
  rows: [Line],
  found: [Window],
  kinds: [LineKind],
  lines: [[u8]],
) {
  require are_in_order(found, kinds), hold_the_errors(found, kinds)
  require are_lines_at(rows, numbers_in(found), kinds, lines)
  claim errors_with(text, rows) == occurrences(text, kinds, lines)

  rows_count_as_their_lines(text, rows, numbers_in(found), kinds, lines)
  first_windows_have_their_errors(text, found, kinds, lines, found.size)
}

spec fn occurrences_at(numbers: [Int], text: Str, kinds: [LineKind], lines: [[u8]]) -> Int {
  numbers.count(number => is_occurrence(text, kinds, lines, number - 1))
}

proof fn rows_count_as_their_lines(
  text: Text,
  rows: [Line],
  numbers: [Int],
  kinds: [LineKind],
  lines: [[u8]],
) {
  require are_lines_at(rows, numbers, kinds, lines)
  claim errors_with(text, rows) == occurrences_at(numbers, text, kinds, lines)
  decreases rows.size

  if rows.size > 0 {
    last = rows.size - 1
    rows_count_as_their_lines(text, rows[..last], numbers[..last], kinds, lines)
  }
}

proof fn first_windows_have_their_errors(
  text: Str,
  found: [Window],
  kinds: [LineKind],
  lines: [[u8]],
  count: Int,
) {
  require are_in_order(found, kinds), hold_the_errors(found, kinds), 0 <= count <= found.size
  claim occurrences_at(numbers_in(found[..count]), text, kinds, lines)
    == occurrences_at(range_list(1, start_of_next(found, kinds, count) + 1), text, kinds, lines)
  decreases count

  // The lines up to the next window add nothing to the count.
  gap_has_no_error(found, kinds, count)
  (end, next) = (end_of(found, count), start_of_next(found, kinds, count))
  prove occurrences_at(range_list(end + 1, next + 1), text, kinds, lines) == 0
  prove range_list(1, next + 1) == range_list(1, end + 1) + range_list(end + 1, next + 1)
  if count > 0 {
    first_windows_have_their_errors(text, found, kinds, lines, count - 1)
    start = found[count - 1].start
    prove numbers_in(found[..count])
      == numbers_in(found[..count - 1]) + range_list(start + 1, end + 1)
    prove range_list(1, end + 1) == range_list(1, start + 1) + range_list(start + 1, end + 1)
  }
}
