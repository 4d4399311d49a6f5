// Writing rules.
import tasks
import server/scenarios { kill, start }
import ../main { with_server }
import ./helpers { equip_terms, put_rule, put_vocabulary, sign_up, sign_up_with, vav_rule }

with scenarios

test "rules are added, replaced, listed by name and deleted" {
  with_server(() => {
    ann = sign_up("ann")
    expect put_rule(ann, "sat", 1, `AHU{unit} SAT`, `ahu{unit}/sat`).status() == 201
    expect put_rule(ann, "oat", 1, "OAT", "oat").status() == 201
    expect put_rule(ann, "sat", -2, `AHU {n} SAT`, `ahu{n}/temp`).status() == 200

    kill()
    start([])
    listed = ann.get("/rules")
    expect listed.int_at("revision") == 3 and listed.int_at("rules.size") == 2
    expect listed.json_at("rules.1")
      == `{"name":"sat","rank":-2,"pattern":"AHU {n} SAT","template":"ahu{n}/temp"}`

    expect ann.delete("/rules/oat").status() == 204
    expect ann.delete("/rules/oat").status() == 404
    expect ann.get("/rules").int_at("rules.size") == 1
  })
}

test "a rule that can't be read is refused, and the reply says where and why" {
  with_server(() => {
    ann = sign_up("ann")
    bad_pattern = put_rule(ann, "sat", 1, `ahu {unit`, "sat")
    expect bad_pattern.status() == 400 and bad_pattern.text_at("field") == "pattern"
    bad_template = put_rule(ann, "sat", 1, "sat", "site//sat")
    expect bad_template.status() == 400 and bad_template.text_at("field") == "template"
    expect bad_template.text_at("message").contains("has an empty segment")
    bad_name = put_rule(ann, each("Sat", "a%20b", "a".repeat(65)), 1, "sat", "sat")
    expect bad_name.status() == 400 and bad_name.text_at("field") == "name"
    expect ann.get("/rules").int_at("rules.size") == 0
  })
}

test "a rule and a vocabulary are named in the same way, and may share a name" {
  with_server(() => {
    ann = sign_up_with("ann", vav_rule)
    longest = "a".repeat(64)
    expect put_rule(ann, longest, 1, "sat", "sat").status() == 201
    expect put_vocabulary(ann, longest, equip_terms).status() == 201
    expect ann.delete("/vocabularies/{longest}").status() == 204
    expect ann.get("/rules").text_at("rules.0.name") == longest

    name = each("a".repeat(65), "Bad")
    for refused in [put_rule(ann, name, 1, "sat", "sat"), put_vocabulary(ann, name, equip_terms)] {
      expect refused.status() == 400
      expect refused.text_at("message") == "name: must be 1 to 64 of a-z, 0-9 and _"
    }

    for kind in ["rules", "vocabularies"] { expect ann.delete("/{kind}/{name}").status() == 404 }
  })
}

test "of a deep rule and a lower depth that are sent together, only one is saved" {
  with_server(() => {
    ann = sign_up("ann")
    (rule, depth) = simulate(
      only: [],
      () => tasks.all(
        () => put_rule(ann, "sat", 1, "sat", "a/b/c"),
        () => ann.put("/settings", `{"depth":2}`),
      ),
    )
    expect (rule.status(), depth.status()) is (201, 409) | (409, 200)
    expect (if rule.status() == 409 { rule } else { depth }).text_at("error") == "too_deep"
  })
}
