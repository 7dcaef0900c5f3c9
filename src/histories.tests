// Drawn sequences of uploads, retries, deletions, new rules and crashes, against the model.
import json
import keys { FakeKeys }
import server/scenarios { kill, start, wait }
import server/test_db
import ./archive_model { Archive, Entry, Excerpt, Repeat, Rules, Summary, all_pages, log_of }
import ./scenes { Project, new_project, with_server }

with scenarios, Keys, KeyChecks = FakeKeys.with_keys([("DATABASE_URL", "".bytes)])

// With so few of each, steps often meet at one build.
type Branch = main | dev
type Few = Int where 0 <= it <= 2
type Log = List<Entry> where it.size <= 8

// A `Few` on its own picks one of the stored builds.
type Action =
  | upload(Branch, Few, Log)
  | retry(Few)
  | delete(Few)
  | set_rules(only_failures: Bool, context_lines: Few)
  | crash(after_ms: u8)
  | compare

type Actions = List<Action> where it.size <= 14

fn act(project: Project, edit model: Archive, action: Action) {
  match action {
    :upload(branch, number, log) => {
      reply = project.upload(branch.name, number, log_of(log))
      match model.builds.first_where(
        build => build.branch == branch.name and build.number == number
      ) {
        some(earlier) => expect reply.status() == if earlier.log == log_of(log) { 200 } else { 409 }
        none => {
          expect reply.status() == 202
          model.add(reply.int_at("id"), branch.name, number, log)
        }
      }
    }
    :retry(pick) => if not model.builds.is_empty() {
      build = model.builds[pick % model.builds.size]
      reply = project.upload(build.branch, build.number, build.log)
      expect reply.status() == 200 and reply.int_at("id") == build.id
    }
    :delete(pick) => if not model.builds.is_empty() {
      build = model.builds.remove(pick % model.builds.size)
      expect project.owner.delete("{project.path}/builds/{build.id}").status() == 204
    }
    :set_rules(only_failures, context_lines) => {
      model.rules = Rules { context_lines }
      if only_failures { model.rules.patterns = ["FAIL"] }
      body = json.object().put("patterns", model.rules.patterns).put("context_lines", context_lines)
      expect project.owner.put("{project.path}/rules", body.finish()).status() == 200
    }
    :crash(after_ms) => {
      wait(1ms * Int(after_ms))
      kill()
      start([])
    }
    :compare => expect_same(project, model)
  }
}

// This doesn't wait for the jobs, so it also sees builds that are half way through.
fn expect_tallies_to_match_lines() {
  expect test_db.rows("""
    select build_id, fingerprint
    from (select build_id, fingerprint, count(*) from excerpt_line
      where fingerprint is not null group by build_id, fingerprint) counted
    full join tally using (build_id, fingerprint)
    left join build on build.id = build_id
    where (tally.count is distinct from counted.count or status is distinct from 'extracted')
    """)
    .is_empty()
}

fn expect_same(project: Project, model: Archive) {
  for build in model.builds {
    _ = project.extracted(build.id)
    expect project.get("/builds/{build.id}/log").body == build.log
  }

  expect all_pages<Summary>(project, "/builds", "", 100) == model.summaries()
  expect all_pages<Repeat>(project, "/fingerprints", "", 100) == model.repeats()
  expect all_pages<Excerpt>(project, "/excerpts", "", 100)
    == model.excerpts().map(excerpt => excerpt.as_listed())
}

// Another project has a build with the same branch, number and errors, and has to be left alone.
fn play(actions: [Action]) {
  with_server(() => {
    (web, other) = (new_project(), new_project())
    var model = Archive {}, other_model = Archive {}
    act(other, edit other_model, :upload(:main, 0, [:no_foo(1), :no_bar, :failure(1)]))
    for action in actions {
      act(web, edit model, action)
      expect_tallies_to_match_lines()
    }

    expect_same(web, model)
    expect_same(other, other_model)
    expect_tallies_to_match_lines()
  })
}

test "after any history, the counts, excerpts and logs are the stored builds' own" (
  actions: Actions,
) {
  set_time_limit(5m)
  play(actions)
}

test "an error is counted across batches and builds that are retried, deleted and replaced" {
  set_time_limit(2m)
  play([
    :upload(:main, 2, [:failure(1), :flood, :test_step, :no_foo(2), :failure(2)]),
    :crash(50),
    :retry(0),
    :upload(:main, 0, [:no_foo(3), :no_bar]),
    :upload(:main, 1, [:no_foo(4), :no_foo(4)]),
    :upload(:main, 1, [:no_bar]),
    :compare,
    :set_rules(true, 0),
    :delete(1),
    :compare,
    :upload(:main, 0, [:no_foo(3), :failure(3)]),
  ])
}
