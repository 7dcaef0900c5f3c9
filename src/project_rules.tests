import json
import keys { FakeKeys }
import server/scenarios
import ./scenes { add_project, logged_in, with_server }

with scenarios, Keys, KeyChecks = FakeKeys.with_keys([("DATABASE_URL", "".bytes)])

test "a project starts with common patterns, and an owner can replace them" {
  with_server(() => {
    ann = logged_in("admin")
    (web, other) = (add_project(ann), add_project(ann))
    expect ann.get("{web}/rules").text_at("patterns.0") == "error:"

    rules = `{"patterns":["oops \"*\", {x}","NULL"],"context_lines":0}`
    expect ann.put("{web}/rules", rules).status() == 200
    expect ann.get("{web}/rules").body == rules
    expect ann.get("{other}/rules").int_at("context_lines") == 3
  })
}

test "rules that are out of range are refused" {
  with_server(() => {
    ann = logged_in("admin")
    project = add_project(ann)
    for rules in [
      `{"patterns":[],"context_lines":3}`,
      `{"patterns":[""],"context_lines":3}`,
      `{"patterns":["a\u0000"],"context_lines":3}`,
      `{"patterns":["a"],"context_lines":21}`,
      `{"patterns":["a"],"context_lines":-1}`,
      json.object().put("patterns", List.filled(51, "a")).put("context_lines", 3).finish(),
    ] {
      expect ann.put("{project}/rules", rules).status() == 400
    }
  })
}
