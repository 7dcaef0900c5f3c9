import gzip
import keys { FakeKeys }
import tasks
import server/scenarios { anonymous }
import ./scenes { Project, new_project, with_server }
import ./unreadable { from_hex, wide_text }

with scenarios, Keys, KeyChecks = FakeKeys.with_keys([("DATABASE_URL", "".bytes)])

const sample: Str = "ERROR x\n"

type Packing = gzip | zlib | lzma | zip | xz | bzip2 | zstd

// The sample, as other tools pack it.
fn packed(packing: Packing) -> List<u8> {
  hex: Text = match packing {
    :gzip => "1f8b0800000000000203730d0af20f52a8e0020033168a7508000000"
    :zlib => "789c730d0af20f52a8e002000a87022d"
    :lzma => "5d00008000ffffffffffffffff002294ac9e5358d8b16ff243fffff6bbc000"
    :zip => "504b03041400000008000000210033168a750a000000080000000100000061730d0af20f52a8e0"
      + "0200504b010214031400000008000000210033168a750a00000008000000010000000000000000"
      + "00000080010000000061504b050600000000010001002f000000290000000000"
    :xz => "fd377a585a000004e6d6b4460200210116000000742fe5a30100074552524f5220780a0002180a"
      + "c7ab74a52000012008bb19d9bb1fb6f37d010000000004595a"
    :bzip2 => "425a68393141592653596c8231bd000001568000104000020090000040200030c008687ea86443"
      + "c5dc914e14241b208c6f40"
    :zstd => "28b52ffd0458"  // only its start
  }

  from_hex(hex)
}

test "only a live key of the project can upload to it" {
  with_server(() => {
    (web, other) = (new_project(), new_project())
    path = "{web.path}/builds?branch=main&number=1"
    expect anonymous().post(path, sample, :text).status() == 401
    expect web.owner.post(path, sample, :text).status() == 401
    expect other.runner.post(path, sample, :text).status() == 404
    expect web.get("/builds").int_at("items.size") == 0

    expect web.runner.post(path, sample, :text).status() == 202
    expect web.runner.get("{web.path}/builds").status() == 401

    _ = web.owner.delete("{web.path}/keys/{web.get("/keys").text_at("items.0.id")}")
    expect web.upload("main", 2, sample).status() == 401
  })
}

test "a build is stored once, however many runners send it" {
  with_server(() => {
    web = new_project()
    statuses = tasks.map_index(3, _ => web.upload("fix/login", 7, sample).status())
    expect statuses.sorted() == [200, 200, 202]
    expect web.upload("fix/login", 7, "another log").status() == 409

    id = web.upload("main", 7, "").int_at("id")
    expect web.get("/builds/{id}").int_at("size_bytes") == 0
    expect web.get("/builds").int_at("items.size") == 2
    expect web.get("/builds?branch=fix/login").int_at("items.size") == 1
  })
}

test "a gzipped log is the same log, and is refused if it's damaged or unlabeled" {
  with_server(() => {
    web = new_project()
    path = "{web.path}/builds?branch=main&number=1"
    zipping = web.runner.with_header("content-encoding", "gzip")
    gzipped = packed(:gzip)
    expect web.runner.call_with_bytes("POST", path, gzipped).status() == 415
    expect zipping.call_with_bytes("POST", path, gzipped[..15]).status() == 400

    expect zipping.call_with_bytes("POST", path, gzipped).int_at("size_bytes") == sample.size
    expect web.upload("main", 1, sample).status() == 200
  })
}

test "an upload needs a branch and a number" {
  with_server(() => {
    web = new_project()
    for query in [
      "number=1", "branch=a", "branch=&number=1", "branch=a&number=-1", "branch=%00&number=1",
    ] {
      expect web.runner.post("{web.path}/builds?{query}", sample, :text).status() == 400
    }
  })
}

test "a branch's name may have 255 bytes, and no more" {
  with_server(() => {
    web = new_project()
    _ = web.store("{"é".repeat(127)}a", 1, sample)
    expect web.upload("é".repeat(128), 1, sample).status() == 400
  })
}

test "two builds with one Idempotency-Key are both stored" {
  with_server(() => {
    web = new_project()
    runner = web.runner.with_header("idempotency-key", "the-same-key-for-both-of-these-builds")
    for number in 1..=2 {
      expect runner.post("{web.path}/builds?branch=a&number={number}", sample, :text).status()
        == 202
    }

    expect web.get("/builds").int_at("items.size") == 2
  })
}

// ## Logs that can't be read

// Sends a log both plain and gzipped, and expects to be told how to send it instead.
fn expect_advice(project: Project, log: [u8], advice: Str) {
  path = "{project.path}/builds?branch=bad&number=1"
  zipping = project.runner.with_header("content-encoding", "gzip")
  for reply in [
    project.runner.call_with_bytes("POST", path, log),
    zipping.call_with_bytes("POST", path, gzip.compress(log)),
  ] {
    expect reply.status() == 415 and reply.contains(advice)
    expect reply.text_at("error").lower_ascii().contains("send")
  }
}

test "a log that isn't UTF-8 text is refused, with advice, and nothing is stored" {
  with_server(() => {
    web = new_project()
    for packing in Packing.all {
      expect_advice(
        web,
        packed(packing),
        if packing is :gzip { "content-encoding" } else { "UTF-8" },
      )
    }

    marked = "\u{FEFF}{sample}"
    for is_big_endian in [false, true] {
      expect_advice(web, wide_text(marked, 2, is_big_endian), "UTF-8")
      expect_advice(web, wide_text(marked, 4, is_big_endian), "UTF-8")
      expect_advice(web, wide_text(sample, 2, is_big_endian), "UTF-8")
    }

    expect web.get("/builds?branch=bad").int_at("items.size") == 0

    reply = web.upload("bad", 1, sample)
    expect reply.status() == 202 and web.extracted(reply.int_at("id")).int_at("error_count") == 1
  })
}

test "a log that only begins like a packed file, or has a stray byte, is read" {
  with_server(() => {
    web = new_project()
    logs = [
      concat(["BZh9 is a word\nerror: x\n"]),
      concat(["PK error: x\n"]),
      concat(["error: caf", [0xE9], "\n"]),
    ]

    for i, log in logs {
      reply = web.runner.call_with_bytes("POST", "{web.path}/builds?branch=b{i}&number=1", log)
      expect reply.status() == 202 and web.extracted(reply.int_at("id")).int_at("error_count") == 1
    }
  })
}

test "a failed build doesn't pass for a clean one because of how its log was sent" {
  with_server(() => {
    web = new_project()
    path = "{web.path}/builds?branch=bad&number=1"
    expect_advice(web, "##[step] cc{sample.trim()}", "--data-binary")

    form = concat([
      "--b\r\nContent-Disposition: form-data; name=\"log\"; filename=\"log.gz\"\r\n\r\n",
      gzip.compress(sample),
      "\r\n--b--\r\n",
    ])
    in_form = web.runner.with_header("content-type", "multipart/form-data; boundary=b")
    refusal = in_form.call_with_bytes("POST", path, form)
    expect refusal.status() == 415 and refusal.contains("--data-binary")
    expect web.get("/builds?branch=bad").int_at("items.size") == 0

    // curl --data-binary gives its body this type.
    reply = web.runner.post(path, sample, :form)
    expect reply.status() == 202 and web.extracted(reply.int_at("id")).int_at("error_count") == 1
  })
}

test "a refusal's code says what's wrong, and comes before a 400 for its gzip or a 409" {
  with_server(() => {
    web = new_project()
    unended = "##[step] ccERROR x"
    path = "{web.path}/builds?branch=bad&number=1"
    for (log, code) in [
      (wide_text("\u{FEFF}{sample}", 2, false), "not_utf8"),
      (packed(:lzma), "not_utf8"),
      (packed(:zlib), "still_compressed"),
      (packed(:gzip), "still_compressed"),
      (copy unended.bytes, "no_line_ends"),
    ] {
      reply = web.runner.call_with_bytes("POST", path, log)
      expect reply.status() == 415 and reply.text_at("code") == code
    }

    in_form = web.runner
      .with_header("content-type", "multipart/form-data")
      .with_header("content-encoding", "gzip")
      .call_with_bytes("POST", path, sample)
    expect in_form.status() == 415 and in_form.text_at("code") == "in_a_form"

    _ = web.store("steps", 7, sample)
    again = web.upload("steps", 7, unended)
    expect again.status() == 415 and again.text_at("code") == "no_line_ends"
  })
}

test "only a form's type gets a log refused, however it's spelled or repeated" {
  with_server(() => {
    web = new_project()
    for number, (value, status) in [
      ("Multipart/Form-Data ; boundary=b", 415),
      ("multipart/form-data", 415),
      ("multipart/mixed", 202),
      ("text/plain", 202),
    ] {
      var call =
        web.runner.new_request("POST", "{web.path}/builds?branch=a&number={number}", sample, :text)
      call.headers.append([("content-type", "text/plain"), ("Content-Type", value)])
      expect call.send().status() == status
    }
  })
}

test "leading zeros, a missing line end or a lone marker don't get a log refused" {
  with_server(() => {
    web = new_project()
    for at, (log, errors) in [
      ("\u{0}\u{0}\u{0}\u{0}ERROR x\n", 1),
      ("ERROR x", 1),
      ("x^2 ERROR\n", 1),
      ("##[step] cc\n", 0),
      ("", 0),
    ] {
      reply = web.upload("ok", at + 1, log)
      expect reply.status() == 202
      expect web.extracted(reply.int_at("id")).int_at("error_count") == errors
    }
  })
}
