// Each project's settings: which lines are errors, and how much context they get.
import json { Json }
import server/db { Tx }
import server/http { Accepted }
import server/row
import server/verbs { Verbs }
import ./access { Owner, Projects, Viewer }
import ./builds { Branch }
import ./extraction { Rules }
import ./stored_rules

pub fn add_routes(edit router: http.Router<Text>) {
  router.query("GET /projects/:project/rules", show_rules)
  router.change("POST /projects/:project/rules/apply", apply_rules)

  // The largest rules fit even if JSON spells each of their bytes in six.
  router.with(http.Options { max_body: 128 << 10 }, group => {
    group.change("PUT /projects/:project/rules", set_rules)
  })
}

fn show_rules(viewer: Viewer, edit tx: Tx) -> Rules {
  stored_rules.load(edit tx, viewer.own_project())
}

fn set_rules(owner: Owner, edit tx: Tx, rules: Rules) -> Rules {
  tx.must_change("update {owner.own_project()} set {stored_rules.assignments<Projects>(rules)}")
  rules
}

// With no branch, it's every branch.
data Scope { branch: Branch? = none }
Scope is Json { null_is_none = false }

data Covered is Json { build_count: Int }

// This locks no build, since a job may have one locked for minutes.
fn apply_rules(owner: Owner, edit tx: Tx, scope: Scope) -> Accepted<Covered> {
  request_id = row.required(tx.execute_one<Int>("""
    insert into {owner.requests()} (patterns, ignore, context_lines)
    select {stored_rules.columns} from {owner.own_project()} returning id
    """))

  var covered = owner.builds().read_only()
  if scope.branch is some(branch) { covered = covered.where("branch = {branch}") }
  build_count = tx.execute_and_count("""
    insert into {owner.redos()} (request_id, build_id) select {request_id}, id from {covered}
    """)
  Accepted(Covered { build_count })
}
