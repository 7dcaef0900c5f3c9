import keys { FakeKeys }
import random
import server/scenarios
import ./fingerprints
import ./scenes { Project, new_project, with_server }

with scenarios, Keys, KeyChecks = FakeKeys.with_keys([("DATABASE_URL", "".bytes)])

// Names each excerpt as BRANCH#BUILD/STEP.
fn listed(project: Project, query: Str) -> List<Text> {
  project.list<Excerpt>("/excerpts", query, limit: 2)
    .map(each => "{each.branch}#{each.build_number}/{each.step}")
}

fn with_three_builds() -> Project {
  web = new_project()
  _ = web.store("main", 1, "##[step] cc\nerror: a\nerror: b\n##[step] test\n100% Done\nFAIL x")
  _ = web.store("fix/1", 1, "##[step] cc\nerror: a")
  _ = web.store("main", 2, "100% done\n##[step] cc\nerror: c\n##[step] test\nFAIL y")
  web
}

test "an excerpt has its error and context, from its own step alone" {
  with_server(() => {
    web = new_project()
    id = web.store(
      "main",
      9,
      "setup\n##[step] cc\ncc a.c\n\u{1B}[31merror\u{1B}[0m: 7\n##[step] b\nx",
    )
    fingerprint = fingerprints.of_blanked("error: <n>")
    expect web.get("/excerpts").json_at("items")
      == """
        [\{"build_id":{id},"branch":"main","build_number":9,"step":"cc","first_line":3,"last_line":4,
        "error_count":1,"lines":[\{"number":3,"text":"cc a.c","is_cut":false},
        \{"number":4,"text":"error: 7","is_cut":false,"fingerprint":"{fingerprint}"}],
        "has_more_lines":false}]
        """.replace("\n", "")
  })
}

test "excerpts are found by branch, step, text and fingerprint, newest upload first" {
  with_server(() => {
    web = with_three_builds()
    expect listed(web, "") == ["main#2/cc", "main#2/test", "fix/1#1/cc", "main#1/cc", "main#1/test"]
    expect listed(web, "branch=fix/1") == ["fix/1#1/cc"]
    expect listed(web, "branch=main&step=test") == ["main#2/test", "main#1/test"]
    expect listed(web, "text=DONE") == ["main#1/test"]
    expect listed(web, "text=%25") == ["main#1/test"]
    expect listed(web, "text=_").is_empty()

    fingerprint = fingerprints.of_blanked("error: a")
    expect listed(web, "fingerprint={fingerprint}") == ["fix/1#1/cc", "main#1/cc"]
    expect listed(web, "fingerprint={fingerprint}&text=:+b") == ["main#1/cc"]
  })
}

test "an engineer's own filter and order are applied, or refused if they make no sense" {
  with_server(() => {
    web = with_three_builds()
    filter = `step = "cc" and branch starts_with "ma"`.percent_encode()
    expect listed(web, "filter={filter}&sort=-error_count") == ["main#1/cc", "main#2/cc"]
    expect listed(web, "step=cc&sort=branch,-build_number")
      == ["fix/1#1/cc", "main#2/cc", "main#1/cc"]
    for query in ["sort=project_id", "filter=step%3D1", "filter=1;drop", "after=x", "text=%00"] {
      expect web.get("/excerpts?{query}").status() == 400
    }
  })
}

test "a search lists just the excerpts that have its lines, wherever in a build those are" {
  set_time_limit(2m)
  with_server(() => {
    web = new_project()
    var rng = random.new(1)
    kinds = ["##[step] s", "##[step] t", "error: a", "error: b", "hint", "ok", "ok", "ok"]
    for number in [3, 1, 6, 2, 5, 4] {
      log = List.filled_by(12 * number, _ => kinds[rng.below(kinds.size)]).join("\n")
      _ = web.store(if number > 4 { "dev" } else { "main" }, number, log)
    }

    a = fingerprints.of_blanked("error: a")
    for rest in ["", "sort=-error_count,build_number", "branch=main&step=s"] {
      unsearched = web.list<Listed>("/excerpts", rest, limit: 3)
      for (text, fingerprint) in [("hint", ""), (": b", ""), ("", a), ("hint", a)] {
        expected = unsearched.filter(item => {
          item.lines.any(line => line.text.contains(text))
            and (fingerprint == "" or item.lines.any(line => line.fingerprint == some(a)))
        })

        expect 0 < expected.size < unsearched.size
        query = "{rest}&text={text.percent_encode()}&fingerprint={fingerprint}"
        expect json.encode(web.list<Listed>("/excerpts", query, limit: 3)) == json.encode(expected)
      }
    }
  })
}

test "a long excerpt is listed by its start, and the rest is read by the page" {
  with_server(() => {
    web = new_project()
    id = web.store("main", 1, "{"error: again\n".repeat(2_500)}the end")
    page = web.get("/excerpts?text=the+end")
    expect page.int_at("items.0.last_line") == 2_501 and page.int_at("items.0.lines.size") == 50
    expect page.json_at("items.0.has_more_lines") == "true"

    rest = "/builds/{id}/lines?from=1451&to=2501"
    expect web.get(rest).int_at("items.0.number") == 1_451
    expect web.get("{rest}&after={web.get(rest).text_at("next")}").text_at("items.50.text")
      == "the end"
    expect web.get("/builds/{id}/lines?to=2").int_at("items.size") == 2
    expect web.get("/builds/{id + 1}/lines").status() == 404
  })
}

test "a page is compressed for a client that accepts gzip" {
  with_server(() => {
    web = new_project()
    _ = web.store("main", 1, "error: again\n".repeat(50))
    zipped = web.owner.with_header("accept-encoding", "gzip").get("{web.path}/excerpts")
    expect zipped.header("content-encoding") == "gzip"
    expect zipped.bytes().size * 5 < web.get("/excerpts").bytes().size
  })
}

test "a search has to match within one line, and within the part that's shown" {
  with_server(() => {
    web = new_project()
    _ = web.store("main", 1, "error: one\ntwo\n{"x".repeat(4_092)}seenhidden")
    expect listed(web, "text=seen") == ["main#1/"]
    for text in ["one\ntwo", "one two", "hidden"] {
      expect listed(web, "text={text.percent_encode()}").is_empty()
    }
  })
}

test "steps may share a name, have none, or have one that's cut" {
  with_server(() => {
    web = new_project()
    log = """
      ERROR x
      ##[step] cc
      ERROR y
      ##[step] cc
      ERROR z
      ##[step] x{"é".repeat(100)}
      ERROR w

      """
    _ = web.store("steps", 7, log)
    expect web.list<Excerpt>("/excerpts", "branch=steps&step=")
        .map(each => (copy each.step, each.first_line, each.last_line))
      == [("", 1, 1), ("cc", 3, 3), ("cc", 5, 5), ("x{"é".repeat(99)}", 7, 7)]
    expect listed(web, "branch=steps&filter={`step = ""`.percent_encode()}") == ["steps#7/"]
  })
}

// ## However the lines end

// Stores a log on a branch of its own, and gives each excerpt as STEP FIRST-LAST: LINE|LINE.
fn excerpts_of(project: Project, branch: Str, log: Str) -> List<Text> {
  id = project.store(branch, 1, log)
  expect project.get("/builds/{id}/log").body == log
  project.list<Listed>("/excerpts", "branch={branch}", limit: 3).map(item => {
    (excerpt, lines) = (item.excerpt.value, item.lines.map(line => copy line.text).join("|"))
    "{excerpt.step} {excerpt.first_line}-{excerpt.last_line}: {lines}"
  })
}

test "a step begins after a progress bar" {
  with_server(() => {
    log = "##[step] fetch\nerror: slow mirror\n10%\r100%\r##[step] cc\nerror: no foo\n"
    expect excerpts_of(new_project(), "bar", log)
      == ["fetch 2-4: error: slow mirror|10%|100%", "cc 6-6: error: no foo"]
  })
}

test "lines may end in CR alone, or in several before an LF" {
  with_server(() => {
    web = new_project()
    expect excerpts_of(web, "cr", "##[step] cc\rerror: no foo\rok\r")
      == ["cc 2-3: error: no foo|ok"]
    expect excerpts_of(web, "mixed", "a\r\r\n\r\nerror: x\n\rb") == [" 1-5: a||error: x||b"]
  })
}

test "a step begins after a byte order mark, where two files were joined" {
  with_server(() => {
    log = "##[step] fetch\nerror: slow mirror\n\u{FEFF}##[step] cc\nerror: no foo\n"
    expect excerpts_of(new_project(), "joined", log)
      == ["fetch 2-2: error: slow mirror", "cc 4-4: error: no foo"]
  })
}
