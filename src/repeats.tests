// The list of fingerprints: its counts, and all that's about its pages.
import keys { FakeKeys }
import random { Rng }
import tasks
import server/scenarios { Reply, kill, start, wait }
import ./archive_model { Archive, log_of }
import ./lists { branches, draw_archive, draw_log, draw_repeats, pick }
import ./locks { while_locked, while_waiting }
import ./scenes { Project, described, items_of, new_project, with_server }

with scenarios, Keys, KeyChecks = FakeKeys.with_keys([("DATABASE_URL", "".bytes)])

test "a recurring failure shows once for each branch, whatever order its builds came in" {
  with_server(() => {
    web = new_project()
    _ = web.store("main", 12, "src/a.c:1: error: no foo\n##[step] b\nlib/b.c:22: error: no foo")
    _ = web.store("main", 9, "a.c:3: error: no foo\nFAIL at 3fa9c1e")
    _ = web.store("main", 10, "all good")
    _ = web.store("dev", 1, "a.c:3: error: no foo")
    expect web.repeats() == [
      "main: 3 of '<path>:<n>: error: no foo' in 9..12",
      "main: 1 of 'FAIL at <n>' in 9..9",
      "dev: 1 of '<path>:<n>: error: no foo' in 1..1",
    ]

    expect web.repeats("branch=main&text=fail") == ["main: 1 of 'FAIL at <n>' in 9..9"]
    [recurring] =
      web.list<Repeat>("/fingerprints", "filter=build_count%3E1") else panic("one was expected")
    expect recurring.build_count == 2
    expect web.get("/excerpts?fingerprint={recurring.fingerprint}").int_at("items.size") == 4
  })
}

test "counts add up when several builds are uploaded at once, each of them twice" {
  with_server(() => {
    web = new_project()
    _ = tasks.map_index(8, i => web.store("main", i / 2, "error: 1\n".repeat(700 * (i / 2 + 1))))
    expect web.repeats() == ["main: 7000 of 'error: <n>' in 0..3"]
  })
}

test "paging by text tells apart errors that differ only after thousands of bytes" {
  with_server(() => {
    web = new_project()
    texts = ["x", "y", "z"].map(ending => "error: {"long ".repeat(800)}{ending}")
    _ = web.store("main", 1, texts.reversed().join("\n"))
    expect web.list<Repeat>("/fingerprints", "sort=text", 1).map(each => each.text) == texts
  })
}

// ## Paging while builds come and go

fn repeats_in(page: Reply) -> List<Text> { described(items_of<archive_model.Repeat>(page)) }

fn Project.page_after(self, page: Reply, path: Str) -> Reply {
  @get("{path}&after={page.text_at("next")}")
}

test "the second page has the other 50 failures, though the same log has come again" {
  with_server(() => {
    web = new_project()
    log = List.filled_by(150, i => "ERROR {"x".repeat(i + 1)}\n").join("")
    _ = web.store("main", 1, log)
    path = "/fingerprints?sort={each("", "count")}"
    first = web.get(path)
    _ = web.store("main", 2, log)

    shown = repeats_in(first) + repeats_in(web.page_after(first, path))
    expect shown.sorted() == log.lines().map(line => "main: 1 of '{line}' in 1..1").sorted()
  })
}

test "a later page leaves out a new build, and says to start again if an old one has gone" {
  with_server(() => {
    web = new_project()
    oldest = web.store("main", 1, "ERROR x\nERROR y\nERROR z\n")
    path = "/fingerprints?branch=main&limit=2"
    first = web.get(path)
    _ = web.store("main", 2, "ERROR x\nERROR y\nERROR z\nERROR w\n")
    second = web.page_after(first, path)
    expect repeats_in(second).size == 1 and not second.contains(`"next":"`)
    expect (repeats_in(first) + repeats_in(second)).sorted() == [
      "main: 1 of 'ERROR x' in 1..1",
      "main: 1 of 'ERROR y' in 1..1",
      "main: 1 of 'ERROR z' in 1..1",
    ]
    expect web.repeats("branch=main&sort=text") == [
      "main: 1 of 'ERROR w' in 2..2",
      "main: 2 of 'ERROR x' in 1..2",
      "main: 2 of 'ERROR y' in 1..2",
      "main: 2 of 'ERROR z' in 1..2",
    ]

    by_count = "{path}&sort=-count,text"
    commonest = web.get(by_count)
    expect repeats_in(commonest) == ["main: 2 of 'ERROR x' in 1..2", "main: 2 of 'ERROR y' in 1..2"]
    expect web.owner.delete("{web.path}/builds/{oldest}").status() == 204
    refusal = web.page_after(commonest, by_count)
    expect refusal.status() == 409 and refusal.contains("start again")
    expect web.repeats("branch=main&sort=text") == [
      "main: 1 of 'ERROR w' in 2..2",
      "main: 1 of 'ERROR x' in 2..2",
      "main: 1 of 'ERROR y' in 2..2",
      "main: 1 of 'ERROR z' in 2..2",
    ]
  })
}

test "paging goes on across a restart and another branch's changes, and refuses a bad `after`" {
  with_server(() => {
    web = new_project()
    other = web.store("dev", 1, "ERROR x\n")
    _ = web.store("main", 1, "ERROR x\nERROR y\n")
    path = "/fingerprints?branch=main&sort=text&limit=1"
    first = web.get(path)
    expect web.owner.delete("{web.path}/builds/{other}").status() == 204
    kill()
    start([])
    expect repeats_in(web.page_after(first, path)) == ["main: 1 of 'ERROR y' in 1..1"]

    // An earlier version's `next` was the position alone.
    cursor = Cursor.parse(first.text_at("next")) else panic("the server wrote it")
    for after in ["junk", "x-y-z", cursor.position, Cursor { ..copy cursor, position: "" }.text()] {
      expect web.get("{path}&after={after}").status() == 400
    }
  })
}

test "another branch's deletion gets a 409 for a list with a `filter`, but not with a `branch`" {
  with_server(() => {
    web = new_project()
    other = web.store("steps", 7, "ERROR x\n")
    _ = web.store("limits", 1, "ERROR x\nERROR y\n")
    by_branch = "/fingerprints?limit=1&branch=limits"
    by_filter = "/fingerprints?limit=1&filter={`branch = "limits"`.percent_encode()}"
    (first_by_branch, first_by_filter) = (web.get(by_branch), web.get(by_filter))
    expect web.owner.delete("{web.path}/builds/{other}").status() == 204

    second = web.page_after(first_by_branch, by_branch)
    expect second.status() == 200 and second.int_at("items.size") == 1
    refusal = web.page_after(first_by_filter, by_filter)
    expect refusal.status() == 409 and refusal.text_at("code") == "list_changed"
  })
}

test "an upload that began before the first page and ends after it doesn't shift the list" {
  with_server(() => {
    web = new_project()
    _ = web.store("main", 1, "ERROR x\nERROR y\nERROR y\n")
    path = "/fingerprints?sort=count&limit=1"
    while_locked("lock table log_chunk in share mode", 2.5s, () => {
      while_waiting(
        () => expect web.upload("main", 2, "ERROR x\nERROR x\n").status() == 202,
        () => {
          // An empty log has no chunk to wait for, so it overtakes a build that has a lower id.
          expect web.store("main", 3, "") == 3 and web.get("/builds/2").status() == 404
          first = web.get(path)
          expect repeats_in(first) == ["main: 1 of 'ERROR x' in 1..1"]
          wait(3s)
          _ = web.extracted(2)
          expect web.page_after(first, path).status() == 409
        },
      )
    })
  })
}

test "a page still counts a build that's deleted just after the page has checked for it" {
  with_server(() => {
    web = new_project()
    for number in 1..=2 { _ = web.store("main", number, "ERROR x\nERROR y\n") }
    path = "/fingerprints?sort=count,text&limit=1"
    first = web.get(path)
    while_locked(
      "lock table tally",
      2s,
      () => expect repeats_in(web.page_after(first, path)) == ["main: 2 of 'ERROR y' in 1..2"],
      before_release: "delete from build where number = 1",
    )

    expect web.page_after(first, path).status() == 409
  })
}

test "a reader sees each fingerprint once or is told to start again, in any race with writers" {
  set_time_limit(5m)
  with_server(() => {
    web = new_project()
    (log, path) = ("ERROR x\nERROR y\nERROR z\n", "/fingerprints?sort=count&limit=1")
    _ = web.store("main", 1, log)
    doomed = web.store("main", 2, log)
    _ = simulate(only: [], () => tasks.map_index(4, i => match i {
      0 => expect web.owner.delete("{web.path}/builds/{doomed}").status() == 204
      1 | 2 => _ = web.store("main", 2 + i, log)
      else => for _ in 0..4 {
        var page = web.get(path)
        var shown = items_of<Repeat>(page)
        while page.contains(`"next":"`) {
          page = web.page_after(page, path)
          if page.status() != 409 { shown.append(items_of<Repeat>(page)) }
        }

        // At any one moment, all three have the same count and last build.
        expect Set.of(shown.map(each => (each.count, each.last_build))).size == 1
        expect Set.of(shown.map(each => copy each.text)).size == shown.size
        expect shown.size == 3 or page.status() == 409
      }
    }))
  })
}

// ## Paging through drawn lists, with drawn changes between the pages

// Returns the ids of the builds that it deleted or redid.
fn change_archive(edit rng: Rng, project: Project, edit model: Archive) -> List<Int> {
  branch = pick(edit rng, branches)
  stored = model.builds.filter(build => build.branch == branch)
  match rng.below(5) {
    0 if not stored.is_empty() => {
      id = pick(edit rng, stored).id
      expect project.owner.delete("{project.path}/builds/{id}").status() == 204
      model.builds.retain(build => build.id != id)
      [id]
    }
    1 => {
      model.rules.ignore = [pick(edit rng, ["foo", "bar", "FAIL"])]
      project.set_rules(json.encode(model.rules))
      expect project.apply(json.object().put("branch", branch).finish())
        == model.apply(some(branch))
      project.wait_for_all()
      stored.map(build => build.id)
    }
    else => {
      (number, log) = (rng.below(100), draw_log(edit rng))
      if stored.all(build => build.number != number) {
        model.add(project.store(branch, number, log_of(log)), branch, number, log)
      }

      []
    }
  }
}

fn page_through_changes(edit rng: Rng, project: Project, edit model: Archive) {
  (query, expected) = draw_repeats(edit rng, model)
  (earlier, limit) = (model.builds.map(build => build.id), 1 + rng.below(3))
  var shown = 0, after = "", may_refuse = false
  loop {
    reply = project.get("/fingerprints?limit={limit}&{query}&after={after}")
    if may_refuse and reply.status() == 409 { return }
    expect reply.status() == 200

    expect items_of<archive_model.Repeat>(reply) == expected[shown..].first_items(limit)
    shown += limit
    next = json.parse(reply.body).at("next").opt_text()
    expect (next is none) == (shown >= expected.size)
    after = next else return
    if change_archive(edit rng, project, edit model).any(id => earlier.has(id)) {
      may_refuse = true
    }
  }
}

test "fingerprints' pages are the first one's list, or get 409 once one of its builds changes" (
  seed: u32,
) {
  set_time_limit(5m)
  with_server(() => {
    var rng = random.new(u64(seed))
    web = new_project()
    var model = draw_archive(edit rng, web)
    for _ in 0..4 { page_through_changes(edit rng, web, edit model) }
  })
}
