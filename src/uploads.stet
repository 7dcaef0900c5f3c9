// Takes a build's log from CI, and stores it with a job to extract it.
import codec
import error
import json
import sha256
import sql { Row }
import server/compression
import server/db { Tx }
import server/http { Request }
import server/jobs_sql { Queue }
import server/slots
import server/verbs { Verbs }
import ./access { Builds, Runner }
import ./builds { Branch, Build, max_log_bytes }
import ./extraction { Rules }
import ./extraction_jobs { Extractions, Upload }
import ./stored_rules
import ./unreadable

// Each upload holds its whole log in memory, as each extraction does. Other uploads wait.
const max_uploads_at_once = 2

const chunk_bytes = 1 << 20

pub fn add_routes(edit router: http.Router<Text>) {
  options = http.Options {
    caller_kinds: ["key"],
    max_body: max_log_bytes,
    memory: 4 * max_log_bytes,
    cpu: 20s,
    time_limit: 10m,
  }

  // It isn't a `change`, so that no connection is held while the log is decompressed and hashed.
  router.with(options, group => group.write("POST /projects/:project/builds", upload))
}

type BuildNumber = Int where it >= 0

data Tag is http.Query { branch: Branch, number: BuildNumber }

fn upload(
  runner: Runner,
  request: Request,
  tag: Tag,
  body: http.Later<http.Body>,
) -> http.Response {
  if unreadable.sign_from_headers(request) is some(sign) { fail sign.refusal() }
  slots.run_when_free("uploads", () => max_uploads_at_once, 5m, () => {
    compression.with_decompressed_body(body, max_log_bytes, log => {
      store(runner, request, tag, log.bytes)
    })
  }) else fail error.unavailable("too many logs are waiting to be stored")
}

fn store(runner: Runner, request: Request, tag: Tag, log: [u8]) -> http.Response {
  digest = request.compute(() => {
    if unreadable.sign_from_log(log) is some(sign) { fail sign.refusal() }
    codec.hex(sha256.sha256(log))
  })

  db.transaction(tx => match add_build(edit tx, runner, tag, log, digest) {
    some(build) => http.json(202, json.encode(build))
    none => http.json(200, json.encode(earlier_upload(edit tx, runner, tag, digest)))
  })
}

data Added is Row { build: Build, rules: Rules }

// Returns none if the branch already has a build with this number.
fn add_build(edit tx: Tx, runner: Runner, tag: Tag, log: [u8], digest: Str) -> Build? {
  // A new build's job is saved in the same transaction.
  claim if succeeds and result is not none { Queue.add returned _ }

  // The chunks refer to this row, so it has to come first, with the rules as they are for now.
  Added { build, rules } = try tx.execute_one<Added>("""
    insert into {runner.builds()}
      (branch, number, size_bytes, sha256, patterns, ignore, context_lines)
    select {tag.branch}, {tag.number}, {log.size}, {digest}, {stored_rules.columns}
    from {runner.own_project()}
    on conflict (project_id, branch, number) do nothing returning *
    """)

  for position, chunk in log.chunks(chunk_bytes) {
    // Counting sends the statement now. Otherwise the whole log would be queued in memory.
    _ = tx.execute_and_count("""
      insert into {runner.log_chunks()} (build_id, position, bytes)
      values ({build.id}, {position}, {chunk})
      """)
  }

  catch_up_with_rules(edit tx, runner, build.id, rules)
  Extractions {}.add(edit tx, runner.project, Upload { build_id: build.id })
  build
}

// Storing a log can take seconds, and a request to apply new rules can't see its build until the
// commit. So the build gets the rules as they are then.
fn catch_up_with_rules(edit tx: Tx, runner: Runner, build_id: Int, at_start: Rules) {
  latest = runner.rules_until_commit(edit tx)
  if latest == at_start { return }
  tx.must_change(
    "update {runner.builds()} set {stored_rules.assignments<Builds>(latest)} where id = {build_id}"
  )
}

// The same log again is a retry, and mustn't be counted twice.
fn earlier_upload(edit tx: Tx, runner: Runner, tag: Tag, digest: Str) -> Build {
  stored = builds.as_shown(runner.builds().read_only(), runner.redos())
  build = tx.one<Build>(
    "select * from {stored} where branch = {tag.branch} and number = {tag.number}"
  ) else fail error.unavailable("the earlier build was deleted during its upload's retry")

  if build.sha256 != digest {
    fail error.conflict("That build already has a different log.", code: "build_exists")
  }

  build
}
