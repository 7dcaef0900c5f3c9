// Helpers for the tests that run the real server beside an empty database, on a simulated network
// and clock.
import json { Json }
import sql
import server/db { Db, Schema }
import server/scenarios { Reply, TestClient, anonymous, as_user, becomes_true }
import server/test_db
import ./archive_model { Excerpt, Repeat, Summary }
import ./database
import ./main

pub fn with_server(scene: fn()) {
  test_db.run(
    main.main,
    database.Migrations.steps,
    settings: ["ADMIN_NAME=admin", "ADMIN_PASSWORD={password_of("admin")}"],
    scene,
  )
}

// Starts the server on a database from before lines could be ignored. Its one project has the rows
// in `inserts`, and the admin owns it.
pub fn with_old_project(inserts: [Sql], scene: fn(Project)) {
  add_row: Sql = "insert into project (id, name) values ('tenant:' || md5(''), 'web')"
  test_db.run(
    main.main,
    database.Migrations.steps[..17],
    settings: ["ADMIN_NAME=admin", "ADMIN_PASSWORD={password_of("admin")}"],
    inserts: [add_row] + inserts,
    () => {
      with Db = test_db.of_scene() {
        _ = db.execute("""
          insert into st_seat (tenant, who, role)
          select project.id, st_member.id, 'owner' from project, st_member
          """)
      }

      owner = logged_in("admin")
      path = "/projects/{owner.get("/projects").text_at("items.0.id")}"
      scene(Project { path, runner: runner_with(new_key(owner, path)), owner })
    },
  )
}

pub fn password_of(name: Str) -> Text { "the password of {name}" }

pub fn credentials(name: Str, password: Str) -> Text {
  json.object().put("name", name).put("password", password).finish()
}

pub fn logged_in(name: Str) -> TestClient {
  as_user(name).with_login(anonymous().post("/login", credentials(name, password_of(name))))
}

// Returns the account's id.
pub fn add_account(name: Str) -> Text {
  logged_in("admin").post("/accounts", credentials(name, password_of(name))).text_at("id")
}

pub fn add_engineer(name: Str) -> TestClient {
  _ = add_account(name)
  logged_in(name)
}

// Returns the project's path.
pub fn add_project(owner: TestClient, name: Str = "web") -> Text {
  "/projects/{owner.post("/projects", json.object().put("name", name).finish()).text_at("id")}"
}

pub fn new_key(owner: TestClient, project: Str) -> Reply {
  body =
    json.object().put("label", "{owner.name}'s runner").put("password", password_of(owner.name))
  owner.post("{project}/keys", body.finish())
}

pub fn runner_with(key: Reply) -> TestClient {
  as_user("ci").with_header("authorization", "Bearer {key.text_at("key")}")
}

// A project with its owner and a CI key.
pub data Project { path: Text, owner: TestClient, runner: TestClient }

pub fn new_project() -> Project { new_project_of(logged_in("admin")) }

pub fn new_project_of(take owner: TestClient) -> Project {
  path = add_project(owner, owner.name)
  runner = runner_with(new_key(owner, path))
  Project { path, owner, runner }
}

pub fn Project.get(self, path: Str) -> Reply { @owner.get("{@path}{path}") }

pub fn Project.upload(self, branch: Str, number: Int, log: Str) -> Reply {
  @runner.post("{@path}/builds?branch={branch.percent_encode()}&number={number}", log, :text)
}

// Waits for a build's job, and returns the build.
pub fn Project.extracted(self, id: Int) -> Reply {
  expect becomes_true(5m, () => @get("/builds/{id}").text_at("status") == "extracted")
  @get("/builds/{id}")
}

pub fn Project.set_rules(self, rules: Str) {
  expect @owner.put("{@path}/rules", rules).status() == 200
}

// Returns how many builds the request covers.
pub fn Project.apply(self, scope: Str = `{}`) -> Int {
  reply = @owner.post("{@path}/rules/apply", scope)
  expect reply.status() == 202
  reply.int_at("build_count")
}

fn Project.count_of(self, path: Str) -> Int { @get(path).int_at("items.size") }

pub fn Project.wait_for_all(self) {
  expect becomes_true(5m, () => @count_of("/builds?status=extracted") == @count_of("/builds"))
}

// Uploads a log, waits for its job, and returns the build's id.
pub fn Project.store(self, branch: Str, number: Int, log: Str) -> Int {
  @extracted(@upload(branch, number, log).int_at("id")).int_at("id")
}

// ## Lists

pub fn items_of<T: Json + Owned>(page: Reply) -> List<T> {
  json.decode<List<T>>(page.json_at("items"))
}

// Follows every page of one of the project's lists. Each but the last has to be full.
pub fn Project.list<T: Json + Owned>(
  self,
  path: Str,
  query: Str = "",
  limit: Int = 100,
) -> List<T> {
  var items = List<T>(), after = ""
  loop {
    page = @get("{path}?limit={limit}&{query}&after={after}")
    expect page.status() == 200 and page.int_at("items.size") <= limit
    items.append(items_of<T>(page))
    after = json.parse(page.body).at("next").opt_text() else return items
    expect page.int_at("items.size") == limit
  }
}

// Gives each fingerprint as BRANCH: COUNT of 'TEXT' in FIRST_BUILD..LAST_BUILD.
pub fn described(repeats: [Repeat]) -> List<Text> {
  repeats.map(repeat => {
    "{repeat.branch}: {repeat.count} of '{repeat.text}' in {repeat.first_build}..{repeat.last_build}"
  })
}

// The pages are short, so that most lists have several.
pub fn Project.repeats(self, query: Str = "") -> List<Text> {
  described(@list<Repeat>("/fingerprints", query, limit: 2))
}

// Each excerpt's build number, step, and first and last line.
pub fn Project.places(self, query: Str) -> List<(Int, Text, Int, Int)> {
  @list<Excerpt>("/excerpts", query)
    .map(each => (each.build_number, copy each.step, each.first_line, each.last_line))
}

pub fn Project.builds(self, query: Str = "") -> List<Summary> { @list<Summary>("/builds", query) }
