import json
import keys { FakeKeys }
import server/scenarios
import ./scenes { add_project, logged_in, with_server }

with scenarios, Keys, KeyChecks = FakeKeys.with_keys([("DATABASE_URL", "".bytes)])

test "a project starts with common patterns, and an owner can replace them" {
  with_server(() => {
    ann = logged_in("admin")
    (web, other) = (add_project(ann), add_project(ann))
    expect ann.get("{web}/rules").text_at("patterns.0") == "error:"

    rules = `{"patterns":["oops \"*\", {x}","NULL"],"ignore":["no ?"],"context_lines":0}`
    expect ann.put("{web}/rules", rules).status() == 200
    expect ann.get("{web}/rules").body == rules
    expect ann.get("{other}/rules").int_at("context_lines") == 3
  })
}

test "a project ignores nothing at first, or after rules that leave that out" {
  with_server(() => {
    ann = logged_in("admin")
    path = "{add_project(ann)}/rules"
    expect ann.get(path).json_at("ignore") == "[]"

    expect ann.put(path, rules_of(1, 1, "a")).json_at("ignore") == `["a"]`
    expect ann.put(path, `{"patterns":["a"],"context_lines":0}`).json_at("ignore") == "[]"
    expect ann.get(path).json_at("ignore") == "[]"
  })
}

fn rules_of(pattern_count: Size, ignore_count: Size, pattern: Text) -> Text {
  json.object()
    .put("patterns", List.filled(pattern_count, pattern))
    .put("ignore", List.filled(ignore_count, pattern))
    .put("context_lines", 3)
    .finish()
}

test "the largest rules can be saved, however they're escaped" {
  with_server(() => {
    ann = logged_in("admin")
    rules = rules_of(50, 50, "Z".repeat(200)).replace("Z", `\u005a`)
    expect ann.put("{add_project(ann)}/rules", rules).int_at("ignore.size") == 50
  })
}

test "rules that are out of range are refused" {
  with_server(() => {
    ann = logged_in("admin")
    project = add_project(ann)
    for rules in [
      `{"patterns":[],"context_lines":3}`,
      `{"patterns":[""],"context_lines":3}`,
      `{"patterns":["a\u0000"],"context_lines":3}`,
      `{"patterns":["a"],"ignore":[""],"context_lines":3}`,
      `{"patterns":["a"],"ignore":["a\u0000"],"context_lines":3}`,
      rules_of(1, 51, "a"),
      rules_of(1, 1, "a").replace(`"ignore":["a"]`, "\"ignore\":[\"{"a".repeat(201)}\"]"),
      `{"patterns":["a"],"context_lines":21}`,
      `{"patterns":["a"],"context_lines":-1}`,
      json.object().put("patterns", List.filled(51, "a")).put("context_lines", 3).finish(),
    ] {
      expect ann.put("{project}/rules", rules).status() == 400
    }
  })
}
