// Each project's settings: which lines are errors, and how much context they get.
import server/db { Tx }
import server/http
import server/row
import server/verbs { Verbs }
import ./access { Owner, Viewer }
import ./extraction { Rules }

pub fn add_routes(edit router: http.Router<Text>) {
  router.query("GET /projects/:project/rules", show_rules)

  // The largest rules fit even if JSON spells each of their bytes in six.
  router.with(http.Options { max_body: 128 << 10 }, group => {
    group.change("PUT /projects/:project/rules", set_rules)
  })
}

fn show_rules(viewer: Viewer, edit tx: Tx) -> Rules {
  row.required(tx.one<Rules>("select patterns, ignore, context_lines from {viewer.own_project()}"))
}

fn set_rules(owner: Owner, edit tx: Tx, rules: Rules) -> Rules {
  tx.must_change("""
    update {owner.own_project()}
    set patterns = {rules.patterns}::text[], ignore = {rules.ignore}::text[],
      context_lines = {rules.context_lines}
    """)
  rules
}
