// Draws a log with a character for each line: E is an error, | a marker, and . any other.
fn spans(picture: Str, context: Context) -> List<(Int, Int)> {
  kinds = picture.bytes.map(mark => match mark {
    'E' => LineKind.error
    '|' => LineKind.marker
    else => LineKind.plain
  })

  find(kinds, context).map(window => (Int(window.start), Int(window.end)))
}

expect spans("", 2) == []
expect spans("..|..", 2) == []
expect spans("....E....", 2) == [(2, 7)]
expect spans("E", 20) == [(0, 1)]

test "windows merge if they overlap or touch, but not with a line between them" {
  expect spans(".E.E.", 1) == [(0, 5)]
  expect spans(".E..E.", 1) == [(0, 6)]
  expect spans(".E...E.", 1) == [(0, 3), (4, 7)]
  expect spans("EE.E", 0) == [(0, 2), (3, 4)]
}

test "a window stops at a step's boundary" {
  expect spans(".E|E.", 3) == [(0, 2), (3, 5)]
  expect spans("..|.E.|..", 3) == [(3, 6)]
}
