import codec
import gzip
import ./extraction { Rules }

pub fn from_hex(hex: Str) -> List<u8> { codec.from_hex(hex) else panic("it's hex") }

// Each character takes one unit of `width` bytes, or in UTF-16 perhaps two.
pub fn wide_text(text: Str, width: Int, is_big_endian: Bool) -> List<u8> {
  units = text.char_list().flat_map(char => {
    (point, above) = (Int(char), Int(char) - 0x10000)
    if width == 4 or above < 0 { return [point] }
    [0xD800 + above / 0x400, 0xDC00 + above % 0x400]
  })

  units.flat_map(unit => {
    bytes = u32(unit).le_bytes()
    if is_big_endian { bytes[..width].reversed() } else { copy bytes[..width] }
  })
}

expect Sign.too_many_lines.refusal().status == 413

test "a last line counts toward the limit even if it has no newline" {
  expect sign_from_log("a\nb\n", 2) is none
  expect sign_from_log("a\nb\nc", 2) == :too_many_lines
}

test "the limit goes by the lines that are extracted, however they end" (picks: List<u8>) {
  log = picks.map(pick => "a\r\n"[pick % 3])
  line_count = log_lines.split(log).size
  expect sign_from_log(log, line_count) is none
  if line_count > 0 { expect sign_from_log(log, line_count - 1) == :too_many_lines }
}

fn is_refused(log: [u8]) -> Bool { sign_from_log(log)?.refusal().status == some(415) }

test "any text is refused in UTF-16 and UTF-32, and accepted in UTF-8" (text: Text) {
  marked = "\u{FEFF}{text}"
  expect is_refused(wide_text(marked, each(2, 4), each(false, true)))
  expect not is_refused(marked)
}

type Sending = plain | utf16_le | utf16_be | unlabeled_gzip | by_curl_d

test "a failed build's log is refused, or else its error is found" (step: Text, output: Text) {
  text = "##[step]{step}\n{output}\nerror: no foo\n"
  sending = each(Sending.all)
  log = match sending {
    :plain => copy text.bytes
    :utf16_le => wide_text(text, 2, false)
    :utf16_be => wide_text(text, 2, true)
    :unlabeled_gzip => gzip.compress(text)
    :by_curl_d => text.bytes.filter(byte => byte is not '\r' | '\n')
  }

  if is_refused(log) {
    expect sending is not :plain
  } else {
    rules = Rules { patterns: ["error: no foo"], context_lines: 0 }
    expect extraction.outline(Frozen.of(log), rules).error_count() > 0
  }
}

// How the files that can't be read begin: gzip, UTF-16 and UTF-32, zip, xz, zstd, bzip2 and zlib.
fn signatures() -> List<List<u8>> {
  ["1f8b", "fffe", "feff", "0000feff", "504b0304", "fd377a585a00", "28b52ffd"].map(from_hex)
    + List.filled_by(9, i => concat(["BZh{i + 1}1AY&SY"]))
    + ["7801", "789c", "78da"].map(from_hex)
}

fn shows_a_sign(log: [u8], signatures: [List<u8>]) -> Bool {
  signatures.any(signature => log.starts_with(signature))
    or (log.size >= 2 and log[..2].count(byte => byte == 0) == 1)
    or (log.starts_with("##[step]") and not log.has('\r') and not log.has('\n'))
}

test "whatever its first two bytes are, a log is refused just if it shows a sign" {
  all = signatures()
  for first in 0..256 {
    for second in 0..256 {
      log = concat([[u8(first), u8(second)], "ERROR x\n"])
      for size in [1, 2, log.size] {
        expect is_refused(log[..size]) == shows_a_sign(log[..size], all)
      }
    }
  }
}

test "a log with a marker is refused just if that comes first and no line ends" (rest: List<u8>) {
  all = signatures()
  for start in ["##[step]", "##[step", " ##[step]", "\u{FEFF}##[step]", "##[STEP]"] {
    for ending in ["", "\r", "\n", "\nERROR x"] {
      log = concat([start, rest, ending])
      expect is_refused(log) == shows_a_sign(log, all)
    }
  }
}

test "a signature counts only if it's whole, and comes first" (rest: List<u8>) {
  all = signatures()
  for signature in all {
    expect is_refused(signature + rest)
    expect is_refused(concat(["\n", signature, rest])) == (signature[0] == 0)
    expect not is_refused(concat(["\n\n", signature, rest]))
    for at in 0..signature.size {
      expect not is_refused(signature[..at])
      for change in [1, 0x20, 0xFF] {
        var log = signature + rest
        log[at] +%= u8(change)
        expect is_refused(log) == shows_a_sign(log, all)
      }
    }
  }

  expect not is_refused("BZh01AY&SY")
}
