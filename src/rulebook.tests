import ./rule { Definition }

fn rule_for(template: Str) -> Rule { Rule(Definition { rank: 0, pattern: "*", template }) }

test "a rule may be as deep as the depth, and no deeper" {
  var book = Rulebook()
  book.set_settings(2, "")
  book.put("two", rule_for("a/b"))
  expect book.put("three", rule_for("a/b/c")) fails :too_deep(TooDeep {
    rule: "three",
    rule_depth: 3,
    prefix_depth: 0,
    depth: 2,
  })

  expect book.rules.keys() == ["two"]
}

test "the depth can't go below that of a rule" {
  var book = Rulebook()
  book.put("three", rule_for("a/b/c"))
  book.set_settings(3, "")
  expect book.set_settings(2, "") fails TooDeep {
    rule: "three",
    rule_depth: 3,
    prefix_depth: 0,
    depth: 2,
  }

  book.remove("three")
  book.set_settings(2, "")
}

test "a full rulebook takes no new rule, but its rules can be replaced" {
  var book = Rulebook()
  for index in 0..1_000 { book.put("r{index}", rule_for("a")) }
  expect book.put("another", rule_for("a")) fails :too_many_rules
  book.put("r0", rule_for("b"))
}
