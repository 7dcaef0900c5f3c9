// Takes a build's log from CI.
import codec
import error
import json
import sha256
import server/compression
import server/db { Tx }
import server/http { Request }
import server/jobs_sql { Queue }
import server/row
import server/slots
import server/verbs { Verbs }
import ./access { Runner }
import ./builds { Branch, Build }
import ./extraction { Rules }
import ./extraction_jobs { Extractions, Upload }
import ./log_lines

// These are for the log once it's decompressed. Each line may become a row.
pub const max_log_bytes = 256 << 20
const max_log_lines = 5_000_000

// Each upload holds its whole log in memory, as each extraction does. Other uploads wait.
const max_uploads_at_once = 2

const chunk_bytes = 1 << 20

pub fn add_routes(edit router: http.Router<Text>) {
  options = http.Options {
    caller_kinds: ["key"],
    max_body: max_log_bytes,
    memory: 4 * max_log_bytes,
    cpu: 20s,
    time_limit: 10m,
  }

  // It isn't a `change`, so that no connection is held while the log is decompressed and hashed.
  router.with(options, group => group.write("POST /projects/:project/builds", upload))
}

type BuildNumber = Int where it >= 0

data Tag is http.Query { branch: Branch, number: BuildNumber }

fn upload(
  runner: Runner,
  request: Request,
  tag: Tag,
  body: http.Later<http.Body>,
) -> http.Response {
  // A form's own header would hide the first bytes of the file in it.
  if is_form(request) {
    fail error.new(
      415,
      "Send the log as the whole body, as curl --data-binary does, and not in a form.",
      code: "in_a_form",
    )
  }

  slots.run_when_free("uploads", () => max_uploads_at_once, 5m, () => {
    compression.with_decompressed_body(body, max_log_bytes, log => {
      store(runner, request, tag, log.bytes)
    })
  }) else fail error.unavailable("too many logs are waiting to be stored")
}

// `media_type` would fail for a header that's repeated or isn't UTF-8, and the log would be lost.
fn is_form(request: Request) -> Bool {
  request.headers_to_forward(["content-type"]).any(((_, value)) => {
    value.cut(';').0.trim().equals_no_case_ascii("multipart/form-data")
  })
}

fn store(runner: Runner, request: Request, tag: Tag, log: [u8]) -> http.Response {
  digest = request.compute(() => {
    check_log(log, max_log_lines)
    codec.hex(sha256.sha256(log))
  })

  db.transaction(tx => match add_build(edit tx, runner, tag, log, digest) {
    some(build) => http.json(202, json.encode(build))
    none => http.json(200, json.encode(earlier_upload(edit tx, runner, tag, digest)))
  })
}

type Format = utf8 | utf16_or_32 | utf16_or_lzma | gzip | zip | xz | zstd | bzip2 | zlib

// Goes by the first bytes alone, so a log with stray bytes is still taken for UTF-8.
fn format_of(log: [u8]) -> Format {
  match log {
    [0xFF, 0xFE, ..] | [0xFE, 0xFF, ..] | [0x00, 0x00, 0xFE, 0xFF, ..] => :utf16_or_32
    [0x1F, 0x8B, ..] => :gzip
    [0x50, 0x4B, 0x03, 0x04, ..] => :zip
    [0xFD, 0x37, 0x7A, 0x58, 0x5A, 0x00, ..] => :xz
    [0x28, 0xB5, 0x2F, 0xFD, ..] => :zstd
    ['B', 'Z', 'h', '1'..='9', '1', 'A', 'Y', '&', 'S', 'Y', ..] => :bzip2
    [0x78, 0x01 | 0x9C | 0xDA, ..] => :zlib
    [0, 1..=0xFF, ..] | [1..=0xFF, 0, ..] => :utf16_or_lzma
    else => :utf8
  }
}

fn check_log(log: [u8], max_lines: Int) {
  // Read as UTF-8, any other format would pass for a build with no errors.
  match format_of(log) {
    :utf8 => {}
    :utf16_or_32 =>
      fail error.new(415, "Send the log as UTF-8, and not as UTF-16 or UTF-32.", code: "not_utf8")
    :utf16_or_lzma => fail error.new(
      415,
      "This looks like UTF-16 or .lzma. Send the log as UTF-8, either plain or with content-encoding: gzip.",
      code: "not_utf8",
    )
    :gzip => fail error.new(
      415,
      "Send a compressed log with content-encoding: gzip.",
      code: "still_compressed",
    )
    :zip | :xz | :zstd | :bzip2 | :zlib => fail error.new(
      415,
      "Unpack the log and send it as UTF-8, either plain or with content-encoding: gzip.",
      code: "still_compressed",
    )
  }

  if log_lines.is_one_unended_marker(log) {
    fail error.new(
      415,
      "The log has lost its line ends. Send it with curl --data-binary, and not with -d.",
      code: "no_line_ends",
    )
  }

  if log_lines.has_more_than(log, max_lines) {
    fail error.new(413, "A log can have at most {max_lines} lines.", code: "too_many_lines")
  }
}

// An earlier version may have stored such a log.
pub fn would_refuse(log: [u8]) -> Bool {
  check_log(log, max_log_lines) catch _ { return true }
  false
}

// Returns none if the branch already has a build with this number.
fn add_build(edit tx: Tx, runner: Runner, tag: Tag, log: [u8], digest: Str) -> Build? {
  // A new build's job is saved in the same transaction.
  claim if succeeds and result is not none { Queue.add returned _ }

  rules = row.required(
    tx.one<Rules>("select patterns, ignore, context_lines from {runner.own_project()}")
  )
  build = try tx.execute_one<Build>("""
    insert into {runner.builds()}
      (branch, number, size_bytes, sha256, patterns, ignore, context_lines)
    values ({tag.branch}, {tag.number}, {log.size}, {digest},
      {rules.patterns}::text[], {rules.ignore}::text[], {rules.context_lines})
    on conflict (project_id, branch, number) do nothing returning *
    """)

  for position, chunk in log.chunks(chunk_bytes) {
    // Counting sends the statement now. Otherwise the whole log would be queued in memory.
    _ = tx.execute_and_count("""
      insert into {runner.log_chunks()} (build_id, position, bytes)
      values ({build.id}, {position}, {chunk})
      """)
  }

  // Storing a log can take seconds, and a request to apply new rules can't see this build until the
  // commit. So it gets the rules as they are then.
  latest = runner.rules_until_commit(edit tx)
  if latest != rules {
    tx.must_change("""
      update {runner.builds()}
      set patterns = {latest.patterns}::text[], ignore = {latest.ignore}::text[],
        context_lines = {latest.context_lines}
      where id = {build.id}
      """)
  }

  Extractions {}.add(edit tx, runner.project, Upload { build_id: build.id })
  build
}

// The same log again is a retry, and mustn't be counted twice.
fn earlier_upload(edit tx: Tx, runner: Runner, tag: Tag, digest: Str) -> Build {
  stored = builds.as_shown(runner.builds().read_only(), runner.redos())
  build = tx.one<Build>(
    "select * from {stored} where branch = {tag.branch} and number = {tag.number}"
  ) else fail error.unavailable("the earlier build was deleted during its upload's retry")

  if build.sha256 != digest {
    fail error.conflict("That build already has a different log.", code: "build_exists")
  }

  build
}
