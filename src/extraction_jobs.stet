// Extracts each uploaded log in the background. All of a build's rows are saved in one transaction,
// so they appear together, and only once.
import cores
import error
import json { Json }
import serving
import sql { Row }
import tasks
import server/db { Tx }
import server/jobs
import server/jobs_sql
import server/owned { Tenant }
import ./access { Extractor }
import ./builds { Build }
import ./database
import ./extraction { Outline, Rules }
import ./fingerprints

pub data Upload { build_id: Int }
pub Upload is Json { is_saved = true }

pub data Extractions {}

pub Extractions is jobs_sql.Queue<Tenant> {
  name = "extractions"
  Value = Upload
}

const batch_lines = 2_000

pub fn run() {
  // Each job holds a whole log in memory. None is given up, since its errors would then be lost.
  options = jobs.Options {
    give_up: :not_ever,
    max_concurrent: 2,
    try_timeout: 30m,
    limits: tasks.Limits { cpu: :total(15m) },
  }

  Extractions {}.run_calls(:exact, extract, options)
}

// This opens its own transaction, because the one that ends a job may take only 30 s. It's a bulk
// one, since a batch's lines may take several seconds to read, and any other may be idle for
// only 3.
fn extract(extractor: Extractor, job: jobs.Job<Upload>) {
  build_id = job.value.build_id
  outline = find_errors(extractor, build_id) else return
  db.bulk_transaction(tx => {
    database.limit_idle_time(edit tx)
    serving.yielding(() => save_excerpts(edit tx, extractor, build_id, outline))
  })
}

// Returns none if the build has been deleted.
fn find_errors(extractor: Extractor, id: Int) -> Frozen<Outline>? {
  rules = try db.one<Rules>(
    "select patterns, ignore, context_lines from {extractor.builds()} where id = {id}"
  )

  var bytes = List<u8>()
  db.each_batch<List<u8>>(
    "select bytes from {extractor.log_chunks()} where build_id = {id} order by position",
    chunks => for chunk in chunks { bytes.extend(chunk) },
  )

  log = Frozen.of(bytes)
  outline = cores.compute(() => Frozen.of(extraction.outline(log, rules)))
    else fail error.unavailable("the server is too busy to read a log")
  outline
}

data ExcerptRow is Row {
  build_id: Int,
  branch: Text,
  build_number: Int,
  excerpt: extraction.Excerpt,
}

data LineRow is Row { build_id: Int, line: extraction.Line }

fn save_excerpts(edit tx: Tx, extractor: Extractor, build_id: Int, outline: Outline) {
  // Rows are added only to a build that has been locked and found pending.
  claim before Outline.each_batch(_, _, _) {
    any Tx.find_for_update<Build>(_, _, _) returned found {
      found is some(locked) and locked.status is :pending
    }
  }

  // Once they're added, the build is updated in the same transaction.
  claim if succeeds {
    after Outline.each_batch(_, _, _) returned _ { Tx.must_change called }
  }

  // With the lock, a deletion or another try of this job comes wholly before this or wholly after.
  // A job is tried again if the server dies between this commit and the job's end.
  build = tx.find_for_update<Build>(extractor.builds(), build_id) else return
  if build.status is :extracted { return }

  _ = outline.each_batch(batch_lines, (batch, counts) => {
    _ = tx.insert_all(
      extractor.excerpts(),
      batch.excerpts.map(excerpt => {
        ExcerptRow { build_id, branch: build.branch, build_number: build.number, excerpt }
      }),
    )
    _ = tx.insert_all(extractor.lines(), batch.lines.map(line => LineRow { build_id, line }))
    add_tallies(edit tx, extractor, build, counts)
  })

  tx.must_change("""
    update {extractor.builds()}
    set status = 'extracted', error_count = {outline.error_count()},
      ignored_count = {outline.ignored_count()}, excerpt_count = {outline.excerpt_count()}
    where id = {build_id}
    """)
}

// Each batch adds its own counts. Counting a whole build in SQL could need gigabytes of temporary
// files.
fn add_tallies(edit tx: Tx, extractor: Extractor, build: Build, counts: extraction.Counts) {
  texts = counts.keys()
  names = texts.map(text => fingerprints.of_blanked(text))
  tx.execute("""
    insert into {extractor.tallies()} (build_id, branch, build_number, fingerprint, text, count)
    select {build.id}, {build.branch}, {build.number}, fingerprint, text, count
    from unnest({names}::text[], {texts}::text[], {counts.values()}::int8[]) as found (fingerprint, text, count)
    on conflict (project_id, build_id, fingerprint) do update set count = tally.count + excluded.count
    """)
}
