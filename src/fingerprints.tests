fn blanked(line: Str) -> Text {
  blank(line).into_text() else panic("a character was cut in two")
}

test "numbers are blanked" {
  expect blanked("exit code 137 after 1.5s") == "exit code <n> after <n>s"
  expect blanked("1,024 of 7, in Base64Decoder.") == "<n> of <n>, in Base<n>Decoder."
  expect blanked("2027-01-07T08:15:00.123Z boom") == "<n>-<n>-<n>T<n>:<n>:<n>Z boom"
}

test "paths are blanked" {
  expect blanked("src/ui/main.c:12:5: error: x") == "<path>:<n>:<n>: error: x"
  expect blanked("main.c:12:5: error: x") == "<path>:<n>:<n>: error: x"
  expect blanked("can't open '/tmp/é-1/a.o'") == "can't open '<path>'"
  expect blanked(`C:\work\a.cs(3,14): error`) == "C:<path>(<n>): error"
  expect blanked("java.io.IOException: closed") == "java.io.IOException: closed"
}

test "hashes are blanked, and words that look like hex aren't" {
  for hash in [
    "3fa9c1e", "1234567", "0x7FFE", "0X7FFE", "0Xff", "123e4567-beef-42d3-a456-426614174000",
  ] {
    expect blanked("at {hash}: bad face added") == "at <n>: bad face added"
  }
}

test "spaces before a number or a hash shrink to one, or go at the start or after a bracket" {
  for number in [
    "7", "1,024", "3fa9c1e", "fa9c1e3", "0x7F", "e23e4567-beef-42d3-a456-426614174000",
  ] {
    for width in 0..4 {
      padded = "{" ".repeat(width)}{number}"
      expect blanked("{padded} of {padded} [{padded}] ({padded})") == "<n> of <n> [<n>] (<n>)"
    }
  }

  expect blanked("took   12ms \{  1} <  2> ]  3") == "took <n>ms \{ <n>} < <n>> ] <n>"
  expect blanked("1,  2 a.c:  3") == "<n>, <n> a.c: <n>"
}

test "spaces before a path go just as those before a number do" {
  for path in ["9/10", "/", `a\b`, "é/Mon", "a.c:1"] {
    for width in 0..4 {
      (padded, shown) = ("{" ".repeat(width)}{path}", blanked(path))
      expect blanked("{padded} of {padded} [{padded}] ({padded})")
        == "{shown} of {shown} [{shown}] ({shown})"
    }
  }
}

test "0X begins a hash just where 0x does" {
  expect blanked("0x 0X 0xZ 0XZ 10x1f 10X1f 0x0X1")
    == "<n> <n> <n>xZ <n>XZ <n>x<n>f <n>X<n>f <n>x<n>X<n>"
}

test "other spaces stay, and so do tabs" {
  expect blanked("  a  [  b] (  face)  7  ") == "  a  [  b] (  face) <n>  "
  expect blanked("\t\t1  \t2\t  3 [\t4") == "\t\t<n>  \t<n>\t <n> [\t<n>"
  expect blanked("(  -5)  v2  <n> [  <path>]  a.c") == "(  -<n>)  v<n>  <n> [  <path>]  a.c"
  expect blanked("\t\ta/b  'a/b'  C:\\a") == "\t\t<path>  '<path>'  C:<path>"
  expect blanked("   ") == "   " and blanked("") == ""
}

const days: Str = "Monday Tuesday Wednesday Thursday Friday Saturday Sunday"

const months: Str =
  "January February March April May June July August September October November December"

test "a name is blanked in full or as three letters, with only its first a capital" {
  for (names, placeholder) in [(days, "<day>"), (months, "<month>")] {
    for name in names.words() {
      for size in 1..=name.size {
        word = name[..size]
        expect blanked(word) == if size == 3 or size == name.size { placeholder } else { word }
        for other in [word.lower_ascii(), word.upper_ascii(), "x{word}", "{word}x"] {
          expect blanked(other) == other
        }
      }
    }
  }
}

test "ASCII punctuation ends a word, and a character outside ASCII doesn't" {
  for separator in " \t!\"#$%&'()*+,-.:;<=>?@[]^_`\{|}~".chars {
    expect blanked("a{separator}Sat{separator}Dec{separator}b")
      == "a{separator}<day>{separator}<month>{separator}b"
  }

  expect blanked("Março éMon ‘Sun’") == "Março éMon ‘Sun’"
}

test "a number ends a word, and a name goes with its path or its hash" {
  expect blanked("Jan4 4Mon 04Jan2027 Jan<n>") == "<month><n> <n><day> <n><month><n> <month><n>"
  expect blanked(`logs/Mon Tue\a Jan.java:12 Jan.java`) == "<path> <path> <path>:<n> <month>.java"
  expect blanked("0x5Dec9 04Feb2027") == "<n> <n>"
}

test "errors that differ in words keep different fingerprints" {
  fingerprints = ["a.c:1: error: no foo", "lib/b.c:22: error: no foo", "a.c:1: error: no bar"].map(
    line => of_blanked(blank(line))
  )
  expect fingerprints[0] == fingerprints[1] and fingerprints[0] != fingerprints[2]
}

test "an error keeps its text whatever its number, path and hash are" (
  line: u32,
  folder: u16,
  hash: u64,
) {
  error = "/build/{folder}/a.c:{line}: error: bad object 0{hash.hex(1)} (ünï)"
  expect blanked(error) == "<path>:<n>: error: bad object <n> (ünï)"
}

test "blanked text is still text, and blanking it again changes nothing" (line: Text) {
  expect blanked(blanked(line)) == blanked(line)
}

// Drawn text seldom has a name, let alone one that touches a number, a hash or a placeholder.
const pieces: List<Text> = [
  "Mon", "day", "Dec", "May", "7", "a", "0x", "é", " ", "  ", "\t", "[", "(", "-", ".", ":", "/",
  "<n>", "0X", "<path>",
]

test "blanking again changes nothing, whatever a name or padding is next to" {
  pairs = pieces.flat_map(first => pieces.map(second => "{first}{second}"))
  for left in pairs {
    for right in pairs {
      once = blanked("{left}{right}")
      expect blanked(once) == once
    }
  }
}
