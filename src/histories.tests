// Drawn sequences of uploads, retries, deletions, new rules, redos and crashes, against the model.
import json
import keys { FakeKeys }
import sim
import tasks
import server/scenarios { kill, start, wait }
import server/test_db
import ./archive_model { Archive, Entry, Excerpt, Repeat, Rules, Summary, log_of }
import ./scenes { Project, new_project, with_server }

with scenarios, Keys, KeyChecks = FakeKeys.with_keys([("DATABASE_URL", "".bytes)])

// With so few of each, steps often meet at one build.
type Branch = main | dev
type Few = Int where 0 <= it <= 2
type Log = List<Entry> where it.size <= 8

// A `Few` on its own picks one of the stored builds.
type Action =
  | upload(Branch, Few, Log)
  | retry(Few)
  | delete(Few)
  | set_rules(only_failures: Bool, ignores: Bool, context_lines: Few)
  | apply(Branch?)
  | crash(after_ms: u8)
  | compare

type Actions = List<Action> where it.size <= 14

fn act(project: Project, edit model: Archive, action: Action) {
  match action {
    :upload(branch, number, log) => {
      reply = project.upload(branch.name, number, log_of(log))
      match model.builds.first_where(
        build => build.branch == branch.name and build.number == number
      ) {
        some(earlier) => expect reply.status() == if earlier.log == log_of(log) { 200 } else { 409 }
        none => {
          expect reply.status() == 202
          model.add(reply.int_at("id"), branch.name, number, log)
        }
      }
    }
    :retry(pick) => if not model.builds.is_empty() {
      build = model.builds[pick % model.builds.size]
      reply = project.upload(build.branch, build.number, build.log)
      expect reply.status() == 200 and reply.int_at("id") == build.id
    }
    :delete(pick) => if not model.builds.is_empty() {
      build = model.builds.remove(pick % model.builds.size)
      expect project.owner.delete("{project.path}/builds/{build.id}").status() == 204
    }
    :set_rules(only_failures, ignores, context_lines) => {
      model.rules = Rules { context_lines }
      if only_failures { model.rules.patterns = ["FAIL"] }

      // These are in an error, a marker, a plain line, and some failures.
      if ignores { model.rules.ignore = ["bar", "Tests", "Done", "3fa9c1e1"] }
      project.set_rules(json.encode(model.rules))
    }
    :apply(none) => expect project.apply() == model.apply(none)
    :apply(some(branch)) => expect project.apply(json.object().put("branch", branch.name).finish())
      == model.apply(some(copy branch.name))
    :crash(after_ms) => {
      wait(1ms * Int(after_ms))
      kill()
      start([])
    }
    :compare => expect_same(project, model)
  }
}

// This doesn't wait for the jobs, so it also sees builds that are half way through.
fn expect_tallies_to_match_lines() {
  expect test_db.rows("""
    select build_id, fingerprint
    from (select build_id, fingerprint, count(*) from excerpt_line
      where fingerprint is not null group by build_id, fingerprint) counted
    full join tally using (build_id, fingerprint)
    left join build on build.id = build_id
    where (tally.count is distinct from counted.count or status is distinct from 'extracted')
    """)
    .is_empty()
}

fn expect_same(project: Project, model: Archive) {
  for build in model.builds {
    // The starting rules have more patterns than the model's, which these logs never match.
    var rules = json.decode<Rules>(project.extracted(build.id).json_at("rules"))
    rules.patterns.retain(pattern => Rules {}.patterns.has(pattern))
    expect rules == build.rules
    expect project.get("/builds/{build.id}/log").body == build.log
  }

  expect project.list<Summary>("/builds") == model.summaries()
  expect project.list<Repeat>("/fingerprints") == model.repeats()
  expect project.list<Excerpt>("/excerpts") == model.excerpts().map(excerpt => excerpt.as_listed())
}

// Another project has a build with the same branch, number and errors, and has to be left alone.
fn play(actions: [Action]) {
  with_server(() => {
    (web, other) = (new_project(), new_project())
    var model = Archive {}, other_model = Archive {}
    act(other, edit other_model, :upload(:main, 0, [:no_foo(1), :no_bar, :failure(1)]))
    for action in actions {
      act(web, edit model, action)
      expect_tallies_to_match_lines()
    }

    expect_same(web, model)
    expect_same(other, other_model)
    expect_tallies_to_match_lines()
  })
}

test "after any history, the counts, excerpts and logs are the stored builds' own" (
  actions: Actions,
) {
  set_time_limit(5m)
  play(actions)
}

test "an error is counted across batches and builds that are retried, deleted and replaced" {
  set_time_limit(2m)
  play([
    :upload(:main, 2, [:failure(1), :flood, :test_step, :no_foo(2), :failure(2)]),
    :crash(50),
    :retry(0),
    :upload(:main, 0, [:no_foo(3), :no_bar]),
    :upload(:main, 1, [:no_foo(4), :no_foo(4)]),
    :upload(:main, 1, [:no_bar]),
    :compare,
    :set_rules(true, false, 0),
    :delete(1),
    :compare,
    :upload(:main, 0, [:no_foo(3), :failure(3)]),
  ])
}

test "a build matches the model however its lines end" {
  play([
    :upload(:main, 0, [:joined_file, :progress_bar, :test_step, :progress_bar, :no_foo(1)]),
    :upload(:main, 1, [:no_bar, :progress_bar, :quiet, :progress_bar, :joined_file, :progress_bar]),
  ])
}

// No request is repeated, so only the server itself can finish what a fault cut short.
fn upload_and_delete_with_faults(log: Log, except: [sim.FaultKind]) {
  with_server(() => {
    web = new_project()
    var model = Archive {}
    act(web, edit model, :upload(:main, 1, [:no_foo(1), :failure(1)]))
    doomed = web.extracted(model.builds[0].id).int_at("id")

    replies = simulate(except: except, () => {
      sent = tasks.map_index(2, i => {
        if i == 0 {
          web.upload("main", 2, log_of(log))
        } else {
          web.owner.delete("{web.path}/builds/{doomed}")
        }
      })

      wait(1s)
      sent
    })

    // A request that got no answer may have taken effect.
    left = web.get("/builds")
    ids = List.filled_by(left.int_at("items.size"), i => left.int_at("items.{i}.id"))
    if not ids.has(doomed) { model.builds.clear() }
    if ids.first_where(id => id != doomed) is some(id) { model.add(id, "main", 2, log) }

    if replies[0].end is :status(202) { expect ids.has(replies[0].int_at("id")) }
    if replies[1].end is :status(204) { expect not ids.has(doomed) }
    expect_same(web, model)
    expect_tallies_to_match_lines()
  })
}

test "whatever fails, an upload and a deletion each happen wholly or not at all" {
  set_time_limit(10m)
  upload_and_delete_with_faults([:failure(2), :no_foo(2), :test_step, :no_bar], [])
}

// Each of these runs is long, so they're spent on the faults that end a job between two batches.
test "a build of several batches is counted wholly or not at all, wherever its job is cut off" {
  set_time_limit(10m)
  upload_and_delete_with_faults(
    [:failure(2), :flood, :test_step, :no_bar],
    [:slow, :outage, :late_request, :clock_jump, :silence, :error, :cancel, :power_loss],
  )
}

test "uploads, retries and deletions at the same time leave the counts right, in any order" {
  set_time_limit(5m)
  with_server(() => {
    web = new_project()
    log: Log = [:no_foo(1), :no_foo(2), :failure(1)]
    first = web.upload("main", 1, log_of(log)).int_at("id")

    // One caller deletes the build as it's extracted, while two others send it again.
    replies = simulate(only: [], () => {
      tasks.map_index(3, i => {
        if i == 0 {
          web.owner.delete("{web.path}/builds/{first}")
        } else {
          web.upload("main", 1, log_of(log))
        }
      })
    })

    expect replies[0].status() == 204
    var model = Archive {}
    for reply in replies[1..] {
      // It's a 503 if the build that it met was deleted before it could be compared.
      expect reply.status() is 200 | 202 | 503
      if reply.status() == 202 { model.add(reply.int_at("id"), "main", 1, log) }
    }

    // Whoever won, the next upload is a retry just if one of those was stored.
    act(web, edit model, :upload(:main, 1, log))
    expect_same(web, model)
    expect_tallies_to_match_lines()
  })
}

// ## Redos

test "a redo reaches pending builds, outlasts a crash, and leaves other branches alone" {
  set_time_limit(2m)
  play([
    :upload(:main, 0, [:failure(1), :flood, :test_step, :no_bar, :failure(2)]),
    :upload(:dev, 0, [:no_bar, :progress, :failure(1)]),
    :compare,
    :upload(:main, 1, [:no_bar, :quiet, :no_foo(1)]),
    :set_rules(false, true, 1),
    :apply(some(:main)),
    :crash(5),
    :retry(0),
    :compare,
    :apply(none),
    :set_rules(true, true, 0),
    :apply(none),
    :delete(2),
    :set_rules(false, false, 2),
    :upload(:main, 1, [:no_bar]),
  ])
}

// Reads three lists, and returns the position of the state that the last was from. Each has to be
// wholly from one state, which is no earlier than `from` or than the list's before it.
fn state_seen(project: Project, states: [Archive], from: Int) -> Int {
  summaries = project.list<Summary>("/builds")
  repeats = project.list<Repeat>("/fingerprints")
  excerpts = project.list<Excerpt>("/excerpts")

  var at = from
  while at < states.size and states[at].summaries() != summaries { at += 1 }
  while at < states.size and states[at].repeats() != repeats { at += 1 }
  while at < states.size and states[at].excerpts().map(each => each.as_listed()) != excerpts {
    at += 1
  }

  expect at < states.size
  at
}

fn redo_with_faults(log: Log, except: [sim.FaultKind]) {
  with_server(() => {
    web = new_project()
    var before = Archive {}
    act(web, edit before, :upload(:main, 1, log))
    id = web.extracted(before.builds[0].id).int_at("id")
    act(web, edit before, :set_rules(false, true, 0))
    var after = copy before
    _ = after.apply(none)

    reply = simulate(except: except, () => {
      sent = web.owner.post("{web.path}/rules/apply", `{}`)
      wait(1s)
      sent
    })

    // A request that got no answer may have taken effect.
    expect_tallies_to_match_lines()
    _ = state_seen(web, [copy before, copy after], 0)
    was_redone = web.extracted(id).int_at("ignored_count") > 0
    if reply.end is :status(202) { expect was_redone }
    expect_same(web, if was_redone { after } else { before })
    expect_tallies_to_match_lines()
  })
}

test "whatever fails, an accepted redo is done, and any other wholly or not at all" {
  set_time_limit(10m)
  redo_with_faults([:failure(1), :no_foo(2), :test_step, :no_bar, :failure(2)], [])
}

test "a build of several batches changes over at once, wherever its redo is cut off" {
  set_time_limit(10m)
  redo_with_faults(
    [:failure(1), :flood, :test_step, :no_bar, :failure(2)],
    [:slow, :outage, :late_request, :clock_jump, :silence, :error, :cancel, :power_loss],
  )
}

test "a reader sees one request's rules at a time, in order, as two requests are carried out" {
  set_time_limit(5m)
  with_server(() => {
    web = new_project()
    var first = Archive {}
    act(web, edit first, :upload(:main, 1, [:failure(1), :no_foo(2), :test_step, :no_bar]))
    web.wait_for_all()

    var second = Archive { ..copy first, rules: Rules { ignore: ["bar"], context_lines: 0 } }
    var third = Archive { ..copy first, rules: Rules { patterns: ["FAIL"], context_lines: 1 } }
    _ = second.apply(none) + third.apply(none)
    states: List<Archive> = [first, second, third]

    _ = simulate(only: [], () => tasks.map_index(2, i => {
      if i == 0 {
        var at = 0
        while at < 2 { at = state_seen(web, states, at) }
        return
      }

      for state in states[1..] {
        web.set_rules(json.encode(state.rules))
        expect web.apply() == 1
        wait(200ms)
      }
    }))

    expect_same(web, states[2])
  })
}

test "a build ends with the applied rules, in whatever order its upload meets the requests" {
  set_time_limit(5m)
  with_server(() => {
    web = new_project()
    log: Log = [:failure(1), :no_foo(2), :test_step, :no_bar]
    var model = Archive { rules: Rules { ignore: ["bar"], context_lines: 0 } }
    (rules, doomed) = (json.encode(model.rules), web.store("main", 1, log_of(log)))
    _ = simulate(only: [], () => tasks.map_index(4, i => match i {
      0 => expect web.upload("main", 2, log_of(log)).status() == 202
      1 => expect web.owner.delete("{web.path}/builds/{doomed}").status() == 204
      2 => _ = web.apply()
      else => {
        web.set_rules(rules)
        _ = web.apply()
      }
    }))

    model.add(web.get("/builds").int_at("items.0.id"), "main", 2, log)
    expect_same(web, model)
    expect_tallies_to_match_lines()
  })
}
