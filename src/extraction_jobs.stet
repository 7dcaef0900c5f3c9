// Extracts each uploaded log in the background, and again when an owner applies the rules to it.
// All of a build's rows are saved or replaced in one transaction, so they appear together, and only
// once.
//
// Both kinds of job lead to `bring_up_to_date`, which decides whether the build needs anything, and
// by which rules. `extract_or_pass_over` then decides whether its log is to be extracted, and
// `save_excerpts` has the last word, once it has locked the build.
import cores
import error
import json { Json }
import serving
import sql { Row }
import tasks
import server/db { Tx }
import server/jobs
import server/jobs_sql
import server/owned { Tenant }
import server/slots
import ./access { Builds, Extractor }
import ./builds { Status }
import ./database
import ./extraction { Outline, Rules }
import ./fingerprints
import ./stored_rules
import ./unreadable

// ## The jobs

pub data Upload { build_id: Int }
pub Upload is Json { is_saved = true }

pub data Extractions {}

pub Extractions is jobs_sql.Queue<Tenant> {
  name = "extractions"
  Value = Upload
}

// No job is given up, since its errors would then be lost.
fn job_options(max_concurrent: Int) -> jobs.Options {
  jobs.Options {
    give_up: :not_ever,
    max_concurrent,
    try_timeout: 30m,
    limits: tasks.Limits { cpu: :total(15m) },
  }
}

pub fn run_uploads() { Extractions {}.run_calls(:exact, on_upload, job_options(2)) }

// If a redo got to the build first, this job has nothing left to do.
fn on_upload(extractor: Extractor, job: jobs.Job<Upload>) {
  build = db.find<Stored>(extractor.builds(), job.value.build_id) else return
  if build.status is :pending { bring_up_to_date(extractor, build) }
}

data Redo is Row { id: Int, build_id: Int }

// These have a turn of their own, so that no upload queues behind them.
pub fn run_redos() {
  jobs_sql.run_due_as_owner(
    "redos",
    () => access.redos_of_all_projects(),
    none,
    once_per: "id",
    begin_redo,
    on_redo,
    end_redo,
    job_options(1),
  )
}

fn begin_redo(_: Extractor, edit _tx: Tx, redo: Redo, _was_cut_short: Bool) -> Int? {
  redo.build_id
}

fn on_redo(extractor: Extractor, job: jobs.Job<Int>) {
  build = db.find<Stored>(extractor.builds(), job.value) else return
  bring_up_to_date(extractor, build)
}

fn end_redo(extractor: Extractor, edit tx: Tx, found: Redo?, _: ()) {
  if found is some(redo) { tx.delete(extractor.redos(), redo) }
}

// ## Deciding what a build needs

// The rules to extract a build by, and the redo that asked for them. That's 0 for its upload's.
data Plan is Row { redo_id: Int, rules: Rules }

// `plan` is the last that was carried out, or for a pending build, its upload's.
data Stored is Row {
  id: Int,
  branch: Text,
  number: Int,
  size_bytes: Size,
  status: Status,
  plan: Plan,
}

// A job may be tried again after its commit, or be overtaken by another for the same build.
fn Stored.is_waiting_for(self, plan: Plan) -> Bool {
  @status is :pending or @plan.redo_id < plan.redo_id
}

// Each job holds a whole log in memory. A redo and two uploads' jobs run at once only if theirs
// fit.
const max_bytes_at_once = 2 * builds.max_log_bytes

fn bring_up_to_date(extractor: Extractor, build: Stored) {
  plan = latest_plan(extractor, build)

  // The build isn't locked yet, so this only saves reading a log for nothing.
  if not build.is_waiting_for(plan) { return }
  _ = slots.run_when_free_by_size("extractions", build.size_bytes, max_bytes_at_once, 30m, () => {
    extract_or_pass_over(extractor, build, plan)
  }) else fail error.unavailable("too many logs are being read")
}

// Whichever job gets to a build goes by the last request for it, which settles any earlier ones.
fn latest_plan(extractor: Extractor, build: Stored) -> Plan {
  db.one<Plan>("""
    select latest.id as redo_id, {stored_rules.columns}
    from (select * from {extractor.redos()} where build_id = {build.id} order by id desc limit 1) latest
    join {extractor.requests()} on redo_request.id = latest.request_id
    """)
    else copy build.plan
}

// An earlier version may have stored a log that would be refused today. A redo passes over it.
fn extract_or_pass_over(extractor: Extractor, build: Stored, plan: Plan) {
  // A log that was accepted always gets its first excerpts.
  claim if succeeds and build.status is :pending { extract returned _ }

  log = load_log(extractor, build)
  if build.status is not :pending and is_unreadable(log) {
    pass_over(extractor, build, plan)
  } else {
    extract(extractor, build, plan, log)
  }
}

fn is_unreadable(log: Frozen<List<u8>>) -> Bool {
  cores.compute(() => unreadable.sign_from_log(log) is not none) else fail too_busy()
}

fn too_busy() -> error.Error { error.unavailable("the server is too busy to read a log") }

// ## Doing the work

fn load_log(extractor: Extractor, build: Stored) -> Frozen<List<u8>> {
  var bytes = List<u8>()
  bytes.reserve(build.size_bytes)
  db.each_batch<List<u8>>(
    "select bytes from {extractor.log_chunks()} where build_id = {build.id} order by position",
    chunks => for chunk in chunks { bytes.extend(chunk) },
  )

  Frozen.of(bytes)
}

// Settles a redo, and leaves the build's excerpts, counts and rules as they are.
fn pass_over(extractor: Extractor, build: Stored, plan: Plan) {
  _ = db.execute("""
    update {extractor.builds()} set redo_id = {plan.redo_id}
    where id = {build.id} and redo_id < {plan.redo_id}
    """)
}

fn extract(extractor: Extractor, build: Stored, plan: Plan, log: Frozen<List<u8>>) {
  rules = plan.rules
  outline = cores.compute(() => Frozen.of(extraction.outline(log, rules))) else fail too_busy()

  // This opens its own transaction, because the one that ends a job may take only 30 s. It's a bulk
  // one, since a batch's lines may take several seconds to read, and any other may be idle for
  // only 3.
  db.bulk_transaction(tx => {
    database.limit_idle_time(edit tx)
    serving.yielding(() => save_excerpts(edit tx, extractor, build.id, plan, outline))
  })
}

const batch_lines = 2_000

data ExcerptRow is Row {
  build_id: Int,
  branch: Text,
  build_number: Int,
  excerpt: extraction.Excerpt,
}

data LineRow is Row { build_id: Int, line: extraction.Line }

fn save_excerpts(edit tx: Tx, extractor: Extractor, build_id: Int, plan: Plan, outline: Outline) {
  // Rows are added only to a build that has been locked, and found pending or behind the plan.
  claim before Outline.each_batch(_, _, _) {
    any Tx.find_for_update<Stored>(_, _, _) returned found {
      found is some(locked) and (locked.status is :pending or locked.plan.redo_id < plan.redo_id)
    }
  }

  // Any rows that it had are removed first, in the same transaction.
  claim before Outline.each_batch(_, _, _) {
    remove_rows(build_id: build_id) returned _
      or any Tx.find_for_update<Stored>(_, _, _) returned found {
        found is some(locked) and locked.status is :pending
      }
  }

  // Once they're added, the build is updated in the same transaction.
  claim if succeeds {
    after Outline.each_batch(_, _, _) returned _ { Tx.must_change called }
  }

  // With the lock, a deletion or another job comes wholly before this or wholly after. One may have
  // come while the log was being read, so only now is it certain that the build is waiting.
  build = tx.find_for_update<Stored>(extractor.builds(), build_id) else return
  if not build.is_waiting_for(plan) { return }
  if build.status is not :pending { remove_rows(edit tx, extractor, build_id) }

  _ = outline.each_batch(batch_lines, (batch, counts) => {
    _ = tx.insert_all(
      extractor.excerpts(),
      batch.excerpts.map(excerpt => {
        ExcerptRow { build_id, branch: build.branch, build_number: build.number, excerpt }
      }),
    )
    _ = tx.insert_all(extractor.lines(), batch.lines.map(line => LineRow { build_id, line }))
    add_tallies(edit tx, extractor, build, counts)
  })

  tx.must_change("""
    update {extractor.builds()}
    set status = 'extracted', error_count = {outline.error_count()},
      ignored_count = {outline.ignored_count()}, excerpt_count = {outline.excerpt_count()},
      redo_id = {plan.redo_id}, {stored_rules.assignments<Builds>(plan.rules)}
    where id = {build_id}
    """)
}

fn remove_rows(edit tx: Tx, extractor: Extractor, build_id: Int) {
  database.follow_indexes(edit tx)
  tx.execute("delete from {extractor.excerpts()} where build_id = {build_id}")
  tx.execute("delete from {extractor.lines()} where build_id = {build_id}")
  tx.execute("delete from {extractor.tallies()} where build_id = {build_id}")
}

// Each batch adds its own counts. Counting a whole build in SQL could need gigabytes of temporary
// files.
fn add_tallies(edit tx: Tx, extractor: Extractor, build: Stored, counts: extraction.Counts) {
  texts = counts.keys()
  digests = texts.map(text => fingerprints.of_blanked(text))
  tx.execute("""
    insert into {extractor.tallies()} (build_id, branch, build_number, fingerprint, text, count)
    select {build.id}, {build.branch}, {build.number}, fingerprint, text, count
    from unnest({digests}::text[], {texts}::text[], {counts.values()}::int8[]) as found (fingerprint, text, count)
    on conflict (project_id, build_id, fingerprint) do update set count = tally.count + excluded.count
    """)
}
