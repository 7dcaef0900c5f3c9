test "CR LF ends one line, and the last needs no ending" {
  expect split("").is_empty()
  expect split("a\r\n\nb").map(line => line.utf8_lossy()) == ["a", "", "b"]
  expect split("a\n").size == 1
  expect split("\u{FEFF}##[step]a")[0] == "##[step]a".bytes
}

const fragments: List<Text> = ["\r", "\n", "\u{FEFF}", "a"]

test "a log has the lines that it would have if each ended in one LF" (picks: List<u8>) {
  log = picks.map(pick => copy fragments[pick % 4]).join("")
  var plain = copy log
  while plain.contains("\r\r") { plain = plain.replace("\r\r", "\r") }
  plain = plain.replace("\r\n", "\n").replace("\r", "\n")
  expect split(log) == plain.bytes.lines().map(line => line.strip_prefix("\u{FEFF}") else line)
}

test "terminal codes are removed, and other control characters become spaces" {
  expect clean("\u{1B}[1;31merror\u{1B}[0m\u{1B}[K: x") == "error: x".bytes
  expect clean("a\u{0}b\rc\td") == "a b c\td".bytes
  expect clean("cut \u{1B}[31") == "cut  [31".bytes
}

// These are what `tput sgr0` prints for xterm, and for screen, tmux and Linux's console.
test "an error or a marker is found beside the usual code that ends a color" {
  reset = each("\u{1B}(B\u{1B}[m", "\u{1B}[m\u{F}")
  expect kind_of(clean("\u{1B}[31merror{reset}: boom"), ["error:"]) == :error
  expect kind_of(clean("{reset}##[step] test"), ["error:"]) == :marker
}

test "a clean line has no control character but tabs" (line: List<u8>) {
  expect clean(line).all(byte => byte >= ' ' or byte == '\t')
}

test "a line is an error if any pattern is found in it" {
  patterns: List<Pattern> = ["error:", "exit code ?", "test * FAILED", `\*\*\*`]
  for line in ["a.c: error: x", "exit code 2", "  test a::b ... FAILED!", "make: *** stop"] {
    expect kind_of(line, patterns) == :error
  }

  for line in ["", "Error: x", "exit code ", "FAILED test x", "a * b"] {
    expect kind_of(line, patterns) == :plain
  }
}

test "a line is ignored only if it would have been an error" {
  patterns: List<Pattern> = ["ERROR"]
  ignore: List<Pattern> = ["HAVE_*ERR", "cc"]
  expect kind_of("ERROR a", patterns, ignore) == :error
  expect kind_of(clean("HAVE_\u{1B}[1mSTRERROR"), patterns, ignore) == :ignored
  expect kind_of("HAVE_NO_ERRNO", patterns, ignore) == :plain
  expect kind_of("##[step] cc ERROR", patterns, ignore) == :marker
}

test "only a line that begins with the marker starts a step" {
  expect kind_of("##[step] check error: handling", ["error:"]) == :marker
  expect step_name("##[step] unit tests ") == "unit tests".bytes
  expect kind_of("+ echo '##[step] build'", ["error:"]) == :plain
}

// ## Codes that real programs print

// Nearly all are from terminfo, for xterm, screen and vt100. Compilers print the links.
table Code       | printed: Str {
  red            | "\u{1B}[31m"
  true_color     | "\u{1B}[38:2::255:0:0m"
  xterm_reset    | "\u{1B}(B\u{1B}[m"
  screen_reset   | "\u{1B}[m\u{F}"
  xterm_boxes    | "\u{1B}(0"
  vt100_boxes    | "\u{1B})0\u{E}"
  erase_line     | "\u{1B}[K"
  hide_cursor    | "\u{1B}[?25l"
  cursor_shape   | "\u{1B}[2 q"
  save_cursor    | "\u{1B}7"
  restore_cursor | "\u{1B}8"
  scroll_back    | "\u{1B}M"
  keypad         | "\u{1B}="
  full_reset     | "\u{1B}c"
  cursor_color   | "\u{1B}]12;red\u{7}"
  title          | "\u{1B}]0;make: é\u{7}"
  link           | "\u{1B}]8;;https://example.org/E1\u{1B}\\"
  link_end       | "\u{1B}]8;;\u{1B}\\"
}

test "codes make no difference to a line, wherever they stand" (parts: List<(Text, List<Code>)>) {
  var plain = "", colored = ""
  for (text, codes) in parts {
    words = text.bytes.filter(byte => byte >= ' ' and byte != 0x7F).utf8_lossy()
    plain.add(words)
    colored.add(words + codes.map(code => "{code.printed}").join(""))
  }

  expect clean(colored) == plain.bytes
}

test "a code that's cut off hides none of the line" {
  expect clean("\u{1B}]8;;error: x") == " ]8;;error: x".bytes
  expect clean("\u{1B}]0;error: x\u{1B}[m\u{7}") == " ]0;error: x ".bytes
  expect clean("\u{1B} error: x\u{1B}(") == "  error: x (".bytes
}

// ## Patterns, against a plain matcher

type Letter = a | capital_a | accented | star | backslash
type Piece = literal(Letter) | any_run | any_one
type Pieces = List<Piece> where 1 <= it.size <= 5
type Letters = List<Letter> where it.size <= 8

table spelling(letter: Letter) -> Str {
  :a         => "a"
  :capital_a => "A"
  :accented  => "é"
  :star      => "*"
  :backslash => `\`
}

fn pattern_of(pieces: Pieces) -> Pattern {
  pieces
    .map(piece => match piece {
      :literal(letter) if letter is :star | :backslash => "\\{spelling(letter)}"
      :literal(letter) => "{spelling(letter)}"
      :any_run => "*"
      :any_one => "?"
    })
    .join("")
}

fn matches_start(pieces: [Piece], line: [Letter]) -> Bool {
  piece = pieces.first() else return true
  match piece {
    :any_run => matches_anywhere(pieces[1..], line)
    :any_one => not line.is_empty() and matches_start(pieces[1..], line[1..])
    :literal(letter) => line.first() == some(letter) and matches_start(pieces[1..], line[1..])
  }
}

fn matches_anywhere(pieces: [Piece], line: [Letter]) -> Bool {
  matches_start(pieces, line) or (not line.is_empty() and matches_anywhere(pieces, line[1..]))
}

test "a line is an error just when a plain matcher finds a pattern in it" (
  first: Pieces,
  second: Pieces,
  line: Letters,
) {
  text = line.map(letter => spelling(letter)).join("")
  is_found = matches_anywhere(first, line) or matches_anywhere(second, line)
  expect (kind_of(text, [pattern_of(first), pattern_of(second)]) == :error) == is_found
}
