// An archive of build logs and their errors, on Postgres. Any number of copies can share the
// database. NOTES.md lists the rules that must always hold.

import backoff
import cores
import serving
import settings
import system
import server/account
import server/compression
import server/config
import server/db { Db }
import server/http
import server/members
import server/session
import server/session_sql
import server/slots
import ./access
import ./accounts
import ./builds
import ./ci_keys
import ./database
import ./excerpts
import ./extraction
import ./extraction_jobs
import ./parameters
import ./project_rules
import ./projects
import ./repeats
import ./uploads

// Only a build's job adds its excerpts, lines and tallies, and only its upload writes its log.
claim never uses access.Extractor.excerpts except [extraction_jobs.save_excerpts]
claim never uses access.Extractor.lines except [extraction_jobs.save_excerpts]
claim never uses access.Extractor.tallies except [extraction_jobs.save_excerpts]
claim never uses access.Runner.log_chunks except [uploads.add_build]

// The admin stands in for an owner only to name one.
claim never uses access.Appointer.as_owner except [projects.give_role]

// Reading a log's lines can take many seconds, so it's only done where it pauses for other tasks.
claim before extraction.read_line(_, _, _) inside serving.yielding { true }

// However many jobs run, each waits for room in memory before it loads its log, and keeps that
// room as it extracts it.
claim before extraction_jobs.load_log(_, _) inside slots.run_when_free_by_size { true }
claim before extraction_jobs.extract(_, _, _, _) inside slots.run_when_free_by_size { true }

// A small body can decompress to a whole log, so each waits for a turn at the memory.
claim before compression.with_decompressed_body(_, _, _) inside slots.run_when_free { true }

fn add_routes(edit router: http.Router<Text>) {
  // An upload is identified by its branch and number, so CI can retry one without a key.
  router.ignore_idempotency_keys()

  accounts.add_routes(edit router)
  projects.add_routes(edit router)
  project_rules.add_routes(edit router)
  ci_keys.add_routes(edit router)
  uploads.add_routes(edit router)
  builds.add_routes(edit router)
  excerpts.add_routes(edit router)
  repeats.add_routes(edit router)
  router.background(extraction_jobs.run_uploads)
  router.background(extraction_jobs.run_redos)
  router.health("/healthz", () => true)
}

// A route that's in none of these takes no query parameters.
const known_queries = parameters.Known {
  queries: projects.queries + ci_keys.queries + builds.queries + excerpts.queries + repeats.queries,
}

// This is safe to repeat, so a dropped connection needn't stop the server from starting.
fn add_first_admin() {
  backoff.retry(
    () => members.add_admin_from_env("ADMIN_NAME", "ADMIN_PASSWORD", database.accounts),
    should_retry: e => e.status is 502..=504,
    max_attempts: 10,
  )
}

// HOSTS lists the names that the server answers to, and DATABASE_URL names the database.
fn main() {
  system.private_file_modes()  // so that this machine's other users can't read what it saves
  host = settings.host("HOST") else "127.0.0.1"
  port = settings.port("PORT") else 8080
  http_config = http.Config { max_body: 65_536, staff_role: 1 }

  // Check the settings first, since a migration can't be undone.
  http_config.validate(host)
  session.bearer_only()
  account.reserve_hash_memory()

  // Saving a large log is too costly to run again after a conflict, as it would be if transactions
  // were serializable. So unique keys and locks keep the rules.
  var opened = db.open_from_settings(db.all_read_committed())
  opened.migrate<database.Migrations>()

  // Each core would otherwise have slots of its own.
  with Db = opened,
      session.Sessions = session_sql.in_db(),
      slots.Slots = slots.SlotTable.new(),
      settings.Given = settings.give(known_queries) {
    add_first_admin()
    cores.each(config.core_count(port), _ => {
      http.serve(
        host,
        port,
        http_config,
        access.sign_in,
        http.json_errors,
        add_routes,
        order: compression.Gzipped(parameters.OutsideProjects {}),
      )
    })
  }
}
