// Decides which lines of a log make up each excerpt.

// A marker is the line that begins a step. It belongs to no excerpt. An ignored line would have
// been an error, and is treated as a plain one.
pub type LineKind = plain | error | ignored | marker

// How many lines are shown before an error, and how many after it.
pub type Context = Int where 0 <= it <= 20

// The lines `start..end`, counted from 0.
pub data Window { start: Size, end: Size }

// Whether `line` is the error at `error_at` or part of its context: it's near enough, and no step
// begins at it or between the two.
spec fn is_context_of(kinds: [LineKind], context: Int, error_at: Int, line: Int) -> Bool {
  0 <= error_at < kinds.size
    and 0 <= line < kinds.size
    and kinds[error_at] == :error
    and error_at - context <= line <= error_at + context
    and every at in min(line, error_at)..max(line, error_at) + 1 { kinds[at] != :marker }
}

spec fn is_shown(windows: [Window], line: Int) -> Bool {
  any window in windows { window.start <= line < window.end }
}

// Returns the lines of each excerpt, in the log's order.
pub fn find(kinds: [LineKind], context: Context) -> List<Window> {
  claim every window in result { window.start < window.end <= kinds.size }

  // No error is lost, and no excerpt is without one.
  claim every at in 0..kinds.size {
    if kinds[at] == :error { is_shown(result, at) }
  }

  claim every window in result {
    any at in window.start..window.end { kinds[at] == :error }
  }

  // No excerpt crosses into another step.
  claim every window in result {
    every at in window.start..window.end { kinds[at] != :marker }
  }

  // Windows that overlap or touch have been merged.
  claim every later in 0..result.size {
    every earlier in 0..later { result[earlier].end < result[later].start }
  }

  // The excerpts have all of each error's context, and nothing else.
  claim every error_at in 0..kinds.size {
    every line in 0..kinds.size {
      if is_context_of(kinds, context, error_at, line) { is_shown(result, line) }
    }
  }

  claim every window in result {
    every line in window.start..window.end {
      any error_at in 0..kinds.size { is_context_of(kinds, context, error_at, line) }
    }
  }

  var windows = List<Window>()
  for at, kind in kinds {
    // So a later error's window neither begins nor ends before the last one does.
    invariant if windows.last() is some(last) {
      last.start < at
        and last.end <= at + context
        and last.end <= kinds.size
        and (last.start <= max(at - context, 0) or kinds[last.start - 1] == :marker)
        and every line in last.start..last.end { kinds[line] != :marker }
    }

    if kind is not :error { continue }
    window = around(kinds, context, at)
    if edit windows.last() is some(last) and window.start <= last.end {
      last.end = window.end
    } else {
      windows.push(window)
    }
  }

  windows
}

// Returns one error's own window.
fn around(kinds: [LineKind], context: Context, error_at: Size) -> Window {
  require error_at < kinds.size and kinds[error_at] == :error
  claim every line in 0..kinds.size {
    is_context_of(kinds, context, error_at, line) == (result.start <= line < result.end)
  }

  var start = error_at, end = error_at + 1
  while start > max(error_at - context, 0) and kinds[start - 1] != :marker { start -= 1 }
  while end < min(error_at + context + 1, kinds.size) and kinds[end] != :marker { end += 1 }
  Window { start, end }
}
