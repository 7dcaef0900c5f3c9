import gzip
import keys { FakeKeys }
import tasks
import server/scenarios { anonymous }
import ./extraction
import ./scenes { new_project, with_server }

with scenarios, Keys, KeyChecks = FakeKeys.with_keys([("DATABASE_URL", "".bytes)])

const sample: Str = "##[step] build\nerror: squeezed\n"

const gzipped_sample: List<u8> = codec.from_hex(
  "1f8b080000000000020353568e2e2e492d8855482acdcc49e14a2d2aca2fb252282e2c4d4dad4a4de1020041fa68881f000000"
) else panic("it's hex")

test "only a live key of the project can upload to it" {
  with_server(() => {
    (web, other) = (new_project(), new_project())
    path = "{web.path}/builds?branch=main&number=1"
    expect anonymous().post(path, sample, :text).status() == 401
    expect web.owner.post(path, sample, :text).status() == 401
    expect other.runner.post(path, sample, :text).status() == 404
    expect web.get("/builds").int_at("items.size") == 0

    expect web.runner.post(path, sample, :text).status() == 202
    expect web.runner.get("{web.path}/builds").status() == 401

    _ = web.owner.delete("{web.path}/keys/{web.get("/keys").text_at("items.0.id")}")
    expect web.upload("main", 2, sample).status() == 401
  })
}

test "a build is stored once, however many runners send it" {
  with_server(() => {
    web = new_project()
    statuses = tasks.map_index(3, _ => web.upload("fix/login", 7, sample).status())
    expect statuses.sorted() == [200, 200, 202]
    expect web.upload("fix/login", 7, "another log").status() == 409

    id = web.upload("main", 7, "").int_at("id")
    expect web.get("/builds/{id}").int_at("size_bytes") == 0
    expect web.get("/builds").int_at("items.size") == 2
    expect web.get("/builds?branch=fix/login").int_at("items.size") == 1
  })
}

test "a gzipped log is the same log, and is refused if it's damaged or unlabeled" {
  with_server(() => {
    web = new_project()
    path = "{web.path}/builds?branch=main&number=1"
    zipping = web.runner.with_header("content-encoding", "gzip")
    expect web.runner.call_with_bytes("POST", path, gzipped_sample).status() == 415
    expect zipping.call_with_bytes("POST", path, gzipped_sample[..30]).status() == 400

    expect zipping.call_with_bytes("POST", path, gzipped_sample).int_at("size_bytes") == sample.size
    expect web.upload("main", 1, sample).status() == 200
  })
}

test "an upload needs a branch and a number" {
  with_server(() => {
    web = new_project()
    for query in [
      "number=1", "branch=a", "branch=&number=1", "branch=a&number=-1", "branch=%00&number=1",
    ] {
      expect web.runner.post("{web.path}/builds?{query}", sample, :text).status() == 400
    }
  })
}

test "a last line counts toward the limit even if it has no newline" {
  check_log("a\nb\n", 2)
  expect check_log("a\nb\nc", 2) fails error.Error { status: 413, .. }
}

test "the limit goes by the lines that are extracted, however they end" (picks: List<u8>) {
  log = picks.map(pick => "a\r\n"[pick % 3])
  line_count = log_lines.split(log).size
  check_log(log, line_count)
  if line_count > 0 {
    expect check_log(log, line_count - 1) fails error.Error { status: 413, .. }
  }
}

test "a branch's name may have 255 bytes, and no more" {
  with_server(() => {
    web = new_project()
    _ = web.store("{"é".repeat(127)}a", 1, sample)
    expect web.upload("é".repeat(128), 1, sample).status() == 400
  })
}

test "two builds with one Idempotency-Key are both stored" {
  with_server(() => {
    web = new_project()
    runner = web.runner.with_header("idempotency-key", "the-same-key-for-both-of-these-builds")
    for number in 1..=2 {
      expect runner.post("{web.path}/builds?branch=a&number={number}", sample, :text).status()
        == 202
    }

    expect web.get("/builds").int_at("items.size") == 2
  })
}

// ## Logs that can't be read

const failed_build: Str = "##[step] cc\nerror: no foo\n"

// That log in other forms, in hex.
const unreadable_forms: List<Text> = [
  // UTF-16, as Windows PowerShell writes it
  "fffe230023005b0073007400650070005d002000630063000a006500720072006f0072003a0020006e006f00"
    + "200066006f006f000a00",

  // UTF-16, big-endian
  "feff00230023005b0073007400650070005d002000630063000a006500720072006f0072003a0020006e006f"
    + "00200066006f006f000a",

  // UTF-32
  "fffe000023000000230000005b000000730000007400000065000000700000005d0000002000000063000000"
    + "630000000a0000006500000072000000720000006f000000720000003a000000200000006e0000006f000000"
    + "20000000660000006f0000006f0000000a000000",

  // UTF-32, big-endian
  "0000feff00000023000000230000005b000000730000007400000065000000700000005d0000002000000063"
    + "000000630000000a0000006500000072000000720000006f000000720000003a000000200000006e0000006f"
    + "00000020000000660000006f0000006f0000000a",

  // zip
  "504b030414000000080000002100a0fde2d41c0000001a000000010000006153568e2e2e492d8855484ee64a"
    + "2d2aca2fb252c8cb5748cbcfe70200504b0102140314000000080000002100a0fde2d41c0000001a00000001"
    + "000000000000000000000080010000000061504b050600000000010001002f0000003b0000000000",

  // xz
  "fd377a585a000004e6d6b4460200210116000000742fe5a301001923235b737465705d2063630a6572726f72"
    + "3a206e6f20666f6f0a000000e7041113c0e7a0410001321a201894301fb6f37d010000000004595a",

  // bzip2
  "425a6839314159265359ac9cdfdb000002db80001048000010000a0b01dc002000314c000147a99a21b49d88"
    + "058d6aa26c8c4a5c4c02bf8bb9229c2848564e6fed80",

  // The start of a zstd file
  "28b52ffd0458",
]

const gzipped_utf16: Text =
  "1f8b0800000000000203fbff4f994199219aa198a1842195a18021964181211908b980bc2220cc07622ba058"
    + "1e90a5c0900624f38172004380e6b836000000"

fn from_hex(hex: Str) -> List<u8> { codec.from_hex(hex) else panic("it's hex") }

test "a log that isn't UTF-8 text is refused, with advice, and nothing is stored" {
  with_server(() => {
    web = new_project()
    path = "{web.path}/builds?branch=win&number=1"
    for form in unreadable_forms {
      reply = web.runner.call_with_bytes("POST", path, from_hex(form))
      expect reply.status() == 415 and reply.contains("UTF-8")
    }

    zipping = web.runner.with_header("content-encoding", "gzip")
    expect zipping.call_with_bytes("POST", path, from_hex(gzipped_utf16)).status() == 415
    expect web.get("/builds?branch=win").int_at("items.size") == 0

    reply = web.upload("win", 1, failed_build)
    expect reply.status() == 202 and web.extracted(reply.int_at("id")).int_at("error_count") == 1
  })
}

test "a log that only begins like a packed file, or has a stray byte, is read" {
  with_server(() => {
    web = new_project()
    logs = [
      concat(["BZh9 is a word\nerror: x\n"]),
      concat(["PK error: x\n"]),
      concat(["error: caf", [0xE9], "\n"]),
    ]

    for i, log in logs {
      reply = web.runner.call_with_bytes("POST", "{web.path}/builds?branch=b{i}&number=1", log)
      expect reply.status() == 202 and web.extracted(reply.int_at("id")).int_at("error_count") == 1
    }
  })
}

const one_error: Str = "##[step] cc\na.c:1: error: no foo\n"

// That log, packed as zlib and as .lzma.
const packed_forms: List<Text> = [
  "789c53568e2e2e492d8855484ee64ad44bb632b452482d2aca2fb252c8cb5748cbcfe70200abcd0a31",
  "5d00008000ffffffffffffffff0011e168e67431a10acfd22a8585c25f25d2b11bc6c1e6ac06d9f4ba8ef3b7"
    + "8f3cedce2432cbffff16a00000",
]

test "a failed build doesn't pass for a clean one because of how its log was sent" {
  with_server(() => {
    web = new_project()
    path = "{web.path}/builds?branch=bad&number=1"
    zipping = web.runner.with_header("content-encoding", "gzip")
    for log in packed_forms.map(from_hex) + [
      wide_text(one_error, 2, false),
      wide_text(one_error, 2, true),
      one_error.replace("\n", "").into_bytes(),
    ] {
      for reply in [
        web.runner.call_with_bytes("POST", path, log),
        zipping.call_with_bytes("POST", path, gzip.compress(log)),
      ] {
        expect reply.status() == 415 and reply.text_at("error").lower_ascii().contains("send")
      }
    }

    form = concat([
      "--b\r\nContent-Disposition: form-data; name=\"log\"; filename=\"log.gz\"\r\n\r\n",
      gzip.compress(one_error),
      "\r\n--b--\r\n",
    ])
    in_form = web.runner.with_header("content-type", "multipart/form-data; boundary=b")
    refusal = in_form.call_with_bytes("POST", path, form)
    expect refusal.status() == 415 and refusal.contains("--data-binary")
    expect web.get("/builds?branch=bad").int_at("items.size") == 0

    // curl --data-binary gives its body this type.
    reply = web.runner.post(path, one_error, :form)
    expect reply.status() == 202 and web.extracted(reply.int_at("id")).int_at("error_count") == 1
  })
}

test "a refusal's code says what's wrong, and comes before a 400 for its gzip or a 409" {
  with_server(() => {
    web = new_project()
    (line, unended) = ("ERROR x\n", "##[step] ccERROR x")
    path = "{web.path}/builds?branch=bad&number=1"
    for (log, code) in [
      (wide_text("\u{FEFF}{line}", 2, false), "not_utf8"),
      (from_hex("5d00008000ffffffffffffffff002294ac9e5358d8b16ff243fffff6bbc000"), "not_utf8"),
      (from_hex("789c730d0af20f52a8e002000a87022d"), "still_compressed"),
      (gzip.compress(line), "still_compressed"),
      (copy unended.bytes, "no_line_ends"),
    ] {
      reply = web.runner.call_with_bytes("POST", path, log)
      expect reply.status() == 415 and reply.text_at("code") == code
    }

    in_form = web.runner
      .with_header("content-type", "multipart/form-data")
      .with_header("content-encoding", "gzip")
      .call_with_bytes("POST", path, line)
    expect in_form.status() == 415 and in_form.text_at("code") == "in_a_form"

    _ = web.store("steps", 7, line)
    again = web.upload("steps", 7, unended)
    expect again.status() == 415 and again.text_at("code") == "no_line_ends"
  })
}

test "only a form's type gets a log refused, however it's spelled or repeated" {
  with_server(() => {
    web = new_project()
    for number, (value, status) in [
      ("Multipart/Form-Data ; boundary=b", 415),
      ("multipart/form-data", 415),
      ("multipart/mixed", 202),
      ("text/plain", 202),
    ] {
      var call = web.runner.new_request(
        "POST",
        "{web.path}/builds?branch=a&number={number}",
        one_error,
        :text,
      )
      call.headers.append([("content-type", "text/plain"), ("Content-Type", value)])
      expect call.send().status() == status
    }
  })
}

test "leading zeros, a missing line end or a lone marker don't get a log refused" {
  with_server(() => {
    web = new_project()
    for at, (log, errors) in [
      ("\u{0}\u{0}\u{0}\u{0}ERROR x\n", 1),
      ("ERROR x", 1),
      ("x^2 ERROR\n", 1),
      ("##[step] cc\n", 0),
      ("", 0),
    ] {
      reply = web.upload("ok", at + 1, log)
      expect reply.status() == 202
      expect web.extracted(reply.int_at("id")).int_at("error_count") == errors
    }
  })
}

fn is_refused(log: [u8]) -> Bool {
  check_log(log, max_log_lines) catch e { return e.status == 415 }
  false
}

// Each character takes one unit of `width` bytes, or in UTF-16 perhaps two.
fn wide_text(text: Str, width: Int, is_big_endian: Bool) -> List<u8> {
  units = text.char_list().flat_map(char => {
    (point, above) = (Int(char), Int(char) - 0x10000)
    if width == 4 or above < 0 { return [point] }
    [0xD800 + above / 0x400, 0xDC00 + above % 0x400]
  })

  units.flat_map(unit => {
    bytes = u32(unit).le_bytes()
    if is_big_endian { bytes[..width].reversed() } else { copy bytes[..width] }
  })
}

test "any text is refused in UTF-16 and UTF-32, and accepted in UTF-8" (text: Text) {
  marked = "\u{FEFF}{text}"
  expect is_refused(wide_text(marked, each(2, 4), each(false, true)))
  expect not is_refused(marked)
}

type Sending = plain | utf16_le | utf16_be | unlabeled_gzip | by_curl_d

test "a failed build's log is refused, or else its error is found" (step: Text, output: Text) {
  text = "##[step]{step}\n{output}\nerror: no foo\n"
  sending = each(Sending.all)
  log = match sending {
    :plain => copy text.bytes
    :utf16_le => wide_text(text, 2, false)
    :utf16_be => wide_text(text, 2, true)
    :unlabeled_gzip => gzip.compress(text)
    :by_curl_d => text.bytes.filter(byte => byte is not '\r' | '\n')
  }

  if is_refused(log) {
    expect sending is not :plain
  } else {
    rules = Rules { patterns: ["error: no foo"], context_lines: 0 }
    expect extraction.outline(Frozen.of(log), rules).error_count() > 0
  }
}

// How the files that can't be read begin: gzip, UTF-16 and UTF-32, zip, xz, zstd, bzip2 and zlib.
fn signatures() -> List<List<u8>> {
  ["1f8b", "fffe", "feff", "0000feff", "504b0304", "fd377a585a00", "28b52ffd"].map(from_hex)
    + List.filled_by(9, i => concat(["BZh{i + 1}1AY&SY"]))
    + ["7801", "789c", "78da"].map(from_hex)
}

fn shows_a_sign(log: [u8], signatures: [List<u8>]) -> Bool {
  signatures.any(signature => log.starts_with(signature))
    or (log.size >= 2 and log[..2].count(byte => byte == 0) == 1)
    or (log.starts_with("##[step]") and not log.has('\r') and not log.has('\n'))
}

test "whatever its first two bytes are, a log is refused just if it shows a sign" {
  all = signatures()
  for first in 0..256 {
    for second in 0..256 {
      log = concat([[u8(first), u8(second)], "ERROR x\n"])
      for size in [1, 2, log.size] {
        expect is_refused(log[..size]) == shows_a_sign(log[..size], all)
      }
    }
  }
}

test "a log with a marker is refused just if that comes first and no line ends" (rest: List<u8>) {
  all = signatures()
  for start in ["##[step]", "##[step", " ##[step]", "\u{FEFF}##[step]", "##[STEP]"] {
    for ending in ["", "\r", "\n", "\nERROR x"] {
      log = concat([start, rest, ending])
      expect is_refused(log) == shows_a_sign(log, all)
    }
  }
}

test "a signature counts only if it's whole, and comes first" (rest: List<u8>) {
  all = signatures()
  for signature in all {
    expect is_refused(signature + rest)
    expect is_refused(concat(["\n", signature, rest])) == (signature[0] == 0)
    expect not is_refused(concat(["\n\n", signature, rest]))
    for at in 0..signature.size {
      expect not is_refused(signature[..at])
      for change in [1, 0x20, 0xFF] {
        var log = signature + rest
        log[at] +%= u8(change)
        expect is_refused(log) == shows_a_sign(log, all)
      }
    }
  }

  expect not is_refused("BZh01AY&SY")
}
