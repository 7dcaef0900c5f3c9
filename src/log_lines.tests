test "lines end at LF or CR LF, and the last needs neither" {
  expect split("").is_empty()
  expect split("a\r\n\nb").map(line => line.utf8_lossy()) == ["a", "", "b"]
  expect split("a\n").size == 1
  expect split("\u{FEFF}##[step]a")[0] == "##[step]a".bytes
}

test "terminal codes are removed, and other control characters become spaces" {
  expect clean("\u{1B}[1;31merror\u{1B}[0m\u{1B}[K: x") == "error: x".bytes
  expect clean("a\u{0}b\rc\td") == "a b c\td".bytes
  expect clean("cut \u{1B}[31") == "cut  [31".bytes
}

test "a clean line has no control character but tabs" (line: List<u8>) {
  expect clean(line).all(byte => byte >= ' ' or byte == '\t')
}

test "a line is an error if any pattern is found in it" {
  patterns: List<Pattern> = ["error:", "exit code ?", "test * FAILED", `\*\*\*`]
  for line in ["a.c: error: x", "exit code 2", "  test a::b ... FAILED!", "make: *** stop"] {
    expect kind_of(line, patterns) == :error
  }

  for line in ["", "Error: x", "exit code ", "FAILED test x", "a * b"] {
    expect kind_of(line, patterns) == :plain
  }
}

test "only a line that begins with the marker starts a step" {
  expect kind_of("##[step] check error: handling", ["error:"]) == :marker
  expect step_name("##[step] unit tests ") == "unit tests".bytes
  expect kind_of("+ echo '##[step] build'", ["error:"]) == :plain
}
