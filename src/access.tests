import keys { FakeKeys }
import server/access_test { Customer }
import server/scenarios
import server/two_worlds
import ./scenes { add_account, add_engineer, logged_in, new_project_of, with_server }

with scenarios, Keys, KeyChecks = FakeKeys.with_keys([("DATABASE_URL", "".bytes)])

fn set_up_team(name: Str) -> Customer {
  project = new_project_of(add_engineer(name))
  (viewer_id, leaver_id) = (add_account("{name}-viewer"), add_account("{name}-leaver"))
  _ = project.owner.put("{project.path}/members/{viewer_id}", `{"role":"viewer"}`)
  _ = project.owner.put("{project.path}/members/{leaver_id}", `{"role":"owner"}`)
  project.set_rules("\{\"patterns\":[\"error: {name}\"],\"context_lines\":1}")
  for number in 1..=2 {
    _ = project.store("{name}-branch", number, "##[step] {name}-step\nerror: {name} broke\n")
  }

  _ = project.apply("\{\"branch\":\"{name}-branch\"}")
  project.wait_for_all()
  _ = project.get("/excerpts?filter=error_count%3E0&sort=step")
  _ = project.get("/fingerprints?filter=count%3E0&sort=text")

  viewer = logged_in("{name}-viewer")
  removal = project.owner.new_request("DELETE", "{project.path}/members/{leaver_id}", "")
  Customer {
    people: [project.owner, viewer, project.runner],
    refused: [
      (viewer, "POST PUT DELETE /projects/:project/*"),
      (project.runner, "GET PUT DELETE /projects/*"),
    ],
    leavers: [(logged_in("{name}-leaver"), removal)],
  }
}

// This finds each route by itself, including any that's added later, and fails if one project's
// people can see or change another's data.
test "each route keeps projects apart" {
  set_time_limit(10m)
  access_test.run(with_server, set_up_team, [
    // An owner may add any colleague to their own project, who then sees it.
    :shared_input("PUT /projects/:project/members/:account", "account"),
    :untested("/accounts/*"),  // Only an admin can call these, which accounts.tests covers.
  ])
}

// The test above can't try this `after`, since it changes the builds that one was made for.
test "one project's place in its fingerprints is of no use in another" {
  with_server(() => {
    (ann, bo) = (new_project_of(add_engineer("ann")), new_project_of(add_engineer("bo")))
    _ = bo.store("main", 1, "ERROR c\n")
    _ = ann.store("main", 1, "ERROR a\nERROR b\n")
    path = "/fingerprints?after={ann.get("/fingerprints?limit=1").text_at("next")}"
    expect ann.get(path).int_at("items.size") == 1
    expect bo.get(path).status() == 409 and bo.owner.get("{ann.path}{path}").status() == 404
  })
}

const secret_log: Str = "##[step] cc\nerror: shared\nFAIL secret"

// Build ids come from one counter, so an outsider can tell that some project uploaded something.
// So both worlds have an upload, and what's secret is all that it says.
test "nothing that an outsider is sent depends on another project's log" {
  set_time_limit(10m)
  two_worlds.run(with_server, worlds => {
    guest_id = add_account("guest")
    (ann, admin) = (new_project_of(add_engineer("ann")), new_project_of(logged_in("admin")))
    _ = worlds.secretly_either(
      owner: ann.owner,
      outsiders: [admin.owner, admin.runner],
      () => ann.extracted(ann.upload("main", 1, secret_log).int_at("id")),
      () => ann.extracted(ann.upload("dev", 2, "all good").int_at("id")),
    )

    // The admin's own build has the branch, the number and an error of one of those. Then they
    // send a right guess at the whole log.
    _ = admin.store("main", 1, "##[step] cc\nerror: shared")
    guess = admin.upload("guess", 1, secret_log)
    if guess.status() == 202 { _ = admin.extracted(guess.int_at("id")) }

    _ = admin.owner.put("{admin.path}/members/{guest_id}", `{"role":"viewer"}`)
    for project in [ann.path, admin.path] {
      _ = admin.owner.delete("{project}/members/{guest_id}")
      worlds.also_get([
        "{project}/excerpts?text=secret",
        "{project}/excerpts?branch=main&step=cc&sort=-error_count",
        "{project}/fingerprints?text=secret",
        "{project}/fingerprints?filter=count%3E1",
        "{project}/builds/1/lines",
      ])
    }
  })
}
