// Writing vocabularies, and mapping labels by the rules that use them.
import json
import tasks
import server/scenarios { becomes_true, kill, power_loss, start, stored_rows }
import ../main { with_server }
import ./helpers {
  add_gateway, answer_for, equip_terms, point_terms, put_rule, put_vocabulary, revision_of, sign_up,
  sign_up_with, submit, two_vocabulary_rule,
}

with scenarios

// One term with this many spellings, which are all the same.
fn repeats(spelling: Str, count: Int) -> Text {
  json.object().put("x", List.filled_by(count, _ => Text(spelling))).finish()
}

// One term with this many different spellings.
fn numbered(prefix: Str, count: Int) -> Text {
  json.object().put("x", List.filled_by(count, index => "{prefix} {index}")).finish()
}

// Writing them

test "vocabularies are added, replaced whole, listed by name as written, and deleted" {
  with_server(() => {
    ann = sign_up("ann")
    expect put_vocabulary(ann, "point", point_terms).status() == 201
    expect put_vocabulary(ann, "equip", equip_terms).status() == 201
    unsorted = `{"vav":["V.A.V.","VAV","VAV"],"fcu":["FCU"]}`
    expect put_vocabulary(ann, "equip", unsorted).status() == 200

    kill()
    start([])
    listed = ann.get("/vocabularies")
    expect listed.int_at("revision") == 3 and listed.int_at("vocabularies.size") == 2
    expect listed.json_at("vocabularies.0") == `{"name":"equip","terms":` + unsorted + "}"
    expect listed.json_at("vocabularies.1") == `{"name":"point","terms":` + point_terms + "}"

    expect ann.delete("/vocabularies/equip").status() == 204
    expect ann.delete("/vocabularies/equip").status() == 404
    expect revision_of(ann) == 4 and ann.get("/vocabularies").int_at("vocabularies.size") == 1
  })
}

test "a vocabulary that can't be read is refused, and the reply says where" {
  with_server(() => {
    ann = sign_up("ann")
    long = "a".repeat(256)
    for (name, terms, field) in [
      ("v", `{"Supply":["a"]}`, "terms.Supply"),
      ("v", `{"a//b":["a"]}`, "terms.a//b"),
      ("v", `{"a/":["a"]}`, "terms.a/"),
      ("v", `{"a":["--"]}`, "terms.a"),
      ("v", `{"a":[]}`, "terms.a"),
      ("v", json.object().put("a", [long]).finish(), "terms.a"),
      ("v", `{}`, "terms"),
      ("V", equip_terms, "name"),
      ("v".repeat(65), equip_terms, "name"),
    ] {
      refused = put_vocabulary(ann, name, terms)
      expect refused.status() == 400 and refused.text_at("field") == field
    }

    for terms in [json.object().put(long, ["a"]).finish(), `{"a":["x"],"a":["y"]}`, "null"] {
      expect put_vocabulary(ann, "v", terms).status() == 400
    }

    expect ann.get("/vocabularies").body == `{"revision":0,"vocabularies":[]}`
  })
}

test "the same words under two terms are refused, and the error names both" {
  with_server(() => {
    ann = sign_up("ann")
    refused = put_vocabulary(ann, "v", `{"supply":["SA-T"],"space":["sa t"]}`)
    expect refused.status() == 400 and refused.text_at("error") == "bad_vocabulary"
    expect refused.text_at("message")
      == "the terms supply and space have spellings with the same words"
    expect put_vocabulary(ann, "v", `{"supply":["SA-T","sa t"]}`).status() == 201
  })
}

test "vocabularies are closed to gateways and other tenants, and end with the account" {
  with_server(() => {
    (ann, bo) = (sign_up_with("ann", two_vocabulary_rule), sign_up("bo"))
    (gateway, _) = add_gateway(ann, "roof")
    expect gateway.get("/vocabularies").status() == 401
    expect put_vocabulary(gateway, "point", equip_terms).status() == 401
    expect gateway.delete("/vocabularies/point").status() == 401

    expect bo.get("/vocabularies").body == `{"revision":0,"vocabularies":[]}`
    expect put_rule(bo, "main", 0, `{p:@point}`, `{p}`).status() == 409
    expect put_vocabulary(bo, "point", `{"other":["SAT"]}`).status() == 201
    expect answer_for(gateway, "AHU3 SAT") == "site/ahu3/supply_air/temp"

    expect ann.delete("/me").status() == 204
    expect sign_up("ann").get("/vocabularies").body == `{"revision":0,"vocabularies":[]}`
    expect becomes_true(1m, () => stored_rows("rulebooks").size == 1)
  })
}

// Their limits

test "a tenant may have 100 vocabularies with 10,000 spellings, and a body 2,000,000 bytes" {
  with_server(() => {
    ann = sign_up("ann")
    expect put_vocabulary(ann, "v0", repeats("a", 10_001)).text_at("error") == "too_many_spellings"
    expect put_vocabulary(ann, "v0", equip_terms.pad_end(1_999_991)).status() == 413
    expect put_vocabulary(ann, "v0", equip_terms.pad_end(1_999_990)).status() == 201
    for index in 1..100 {
      expect put_vocabulary(ann, "v{index}", repeats("a", 1)).status() == 201
    }

    refused = put_vocabulary(ann, "another", repeats("a", 1))
    expect refused.status() == 409 and refused.text_at("error") == "too_many_vocabularies"
    expect put_vocabulary(ann, "v0", repeats("a", 9_902)).status() == 409
    expect put_vocabulary(ann, "v0", repeats("a", 9_901)).status() == 200
    expect revision_of(ann) == 101
  })
}

test "of two vocabularies that are sent together and don't both fit, only one is saved" {
  with_server(() => {
    ann = sign_up("ann")
    _ = put_vocabulary(ann, "most", repeats("a", 9_996))
    replies =
      simulate(only: [], () => tasks.map_index(2, i => put_vocabulary(ann, "v{i}", equip_terms)))
    expect replies.map(reply => reply.status()).sorted() == [201, 409]
  })
}

test "a label with countless near matches is answered, and a replaced vocabulary makes room" {
  with_server(() => {
    ann = sign_up_with("ann", two_vocabulary_rule)
    _ = put_vocabulary(ann, "v", `{"x":["a","a a","a a a"]}`)
    placeholders = "abcdefghijklmnopqrst".char_list().map(name => "\{{name}:@v}")
    expect put_rule(ann, "many", 0, placeholders.join(" ") + " z", "x").status() == 201
    reply =
      submit(ann, ["AHU3 SAT", "a ".repeat(99) + "a", "a ".repeat(61) + "z", "a ".repeat(60) + "z"])
    expect reply.text_at("results.0.identifier") == "site/ahu3/supply_air/temp"
    for index in [1, 2] { expect reply.text_at("results.{index}.reason") == "no_match" }
    expect reply.text_at("results.3.identifier") == "x"

    expect put_vocabulary(ann, "large", numbered("p", 9_990)).status() == 409
    expect put_vocabulary(ann, "large", numbered("p", 9_989)).status() == 201
    expect put_vocabulary(ann, "large", numbered("q", 9_989)).status() == 200
  })
}

// Keeping rules whole

test "a rule has to fit the depth with the deepest term in each place" {
  with_server(() => {
    ann = sign_up_with("ann", two_vocabulary_rule)
    expect ann.put("/settings", `{"depth":4}`).status() == 409
    expect ann.put("/settings", `{"depth":5}`).status() == 200

    deeper = put_vocabulary(ann, "point", point_terms.replace("}", `,"a/b/c/d":["deep"]}`))
    expect deeper.status() == 409 and deeper.text_at("error") == "too_deep"
    expect deeper.text_at("message")
      == "the rule main could build 6 segments, which doesn't fit a depth of 5"
    expect put_rule(ann, "twice", 0, `{p:@point}`, `{p}/{p}`).status() == 409
    expect revision_of(ann) == 4 and answer_for(ann, "AHU3 deep") == "no_match"

    expect put_rule(ann, "twice", 0, `{p:@point}`, `{p}_{p}`).status() == 201
    expect put_vocabulary(ann, "deep", `{"a/b/c/d/e/f/g/h/i":["deep"]}`).status() == 201
    expect put_rule(ann, "shallow", 0, `{d:@deep}`, "x").status() == 201
    expect answer_for(ann, "deep") == "x"
  })
}

test "a rule can't use a missing vocabulary, and one that's in use can't be deleted" {
  with_server(() => {
    ann = sign_up_with("ann", two_vocabulary_rule)
    missing = put_rule(ann, "other", 0, `{p:@missing}`, "x")
    expect missing.status() == 409 and missing.text_at("error") == "missing_vocabulary"
    in_use = ann.delete("/vocabularies/point")
    expect in_use.status() == 409 and in_use.text_at("error") == "vocabulary_in_use"
    expect in_use.text_at("message") == "the rule main uses this vocabulary"
    expect revision_of(ann) == 3

    expect ann.delete("/rules/main").status() == 204
    expect ann.delete("/vocabularies/point").status() == 204
    expect ann.delete("/vocabularies/point").status() == 404
  })
}

test "of a rule and an edit that would break it, which are sent together, only one is saved" {
  with_server(() => {
    ann = sign_up("ann")
    _ = put_vocabulary(ann, "v", `{"a":["a"]}`)
    deletes = each(true, false)
    (rule, edited) = simulate(
      only: [],
      () => tasks.all(
        () => put_rule(ann, "twice", 1, `{x:@v}`, `{x}/{x}`),
        () => if deletes {
          ann.delete("/vocabularies/v")
        } else {
          put_vocabulary(ann, "v", `{"a/b/c/d/e":["a"]}`)
        },
      ),
    )
    expect (rule.status(), edited.status()) is (201, 409) | (409, 200 | 204)
    expect answer_for(ann, "a") == if rule.status() == 201 { "a/a" } else { "no_match" }
  })
}

// Mapping by them

test "one rule maps every spelling of the equipment and of the point" {
  with_server(() => {
    ann = sign_up_with("ann", two_vocabulary_rule)
    for label in ["AHU3 SAT", "ahu-03 supply air temp", "Air Handler 3 SupAirT.PV"] {
      expect answer_for(ann, label) == "site/ahu3/supply_air/temp"
    }

    expect answer_for(ann, "AHU3 SAT-SP") == "site/ahu3/supply_air/temp/setpoint"
    expect answer_for(ann, "VAV7 CO2") == "site/vav7/zone/co2"
    for label in ["AHU3 supply air", "AHU3 SATX"] { expect answer_for(ann, label) == "no_match" }
    expect revision_of(ann) == 3
  })
}

test "a label that could match in several ways is settled from left to right" {
  with_server(() => {
    ann = sign_up_with("ann", two_vocabulary_rule)
    _ = put_vocabulary(ann, "v", `{"one":["a"],"two":["a a"]}`)
    _ = put_rule(ann, "setpoint", 2, `{p:@point} sp {n:number}`, `sp{n}/{p}`)
    _ = put_rule(ann, "pair", 1, `{x:@v} {y:@v}`, `{x}/{y}`)
    _ = put_rule(ann, "first", 0, `* {x:@v} *`, `{x}`)
    expect ["SAT SP 3", "a a a", "a a", "b a a", "b a b a a"].map(label => answer_for(ann, label))
      == ["sp3/supply_air/temp", "two/one", "one/one", "two", "one"]
  })
}

test "replacing a vocabulary applies at once to batches, the list and the download" {
  with_server(() => {
    ann = sign_up_with("ann", two_vocabulary_rule)
    _ = put_rule(ann, "plain", 10, `ahu {n:number} sat`, `site/ahu{n}/supply_air/temp`)
    before = submit(ann, ["AHU3 SAT", "VAV7 SAT"])
    expect before.json_at("results.0")
      == `{"label":"AHU3 SAT","identifier":"site/ahu3/supply_air/temp","rules":["main","plain"]}`
    expect before.text_at("results.1.identifier") == "site/vav7/supply_air/temp"

    moved = point_terms.replace(`"SAT",`, "").replace("}", `,"discharge_air/temp":["SAT"]}`)
    expect put_vocabulary(ann, "point", moved).status() == 200
    results = [
      `{"label":"AHU3 SAT","reason":"conflict","rules":["main","plain"]}`,
      `{"label":"VAV7 SAT","identifier":"site/vav7/discharge_air/temp","rules":["main"]}`,
    ]

    for _ in 0..2 {
      (after, listed) = (submit(ann, ["AHU3 SAT", "VAV7 SAT"]), ann.get("/labels"))
      expect after.int_at("revision") == 5 and listed.int_at("revision") == 5
      for index, result in results {
        expect after.json_at("results.{index}") == result
        expect listed.json_at("labels.{index}").starts_with(result.trim_suffix("}"))
      }

      expect ann.get("/mapping.csv?exact=true").body
        == "label,identifier\r\nVAV7 SAT,site/vav7/discharge_air/temp\r\n"

      power_loss()
      start([])
    }
  })
}

test "whatever fails while batches race an edit of a vocabulary, each uses its revision's terms" {
  with_server(() => {
    ann = sign_up("ann")
    _ = put_rule(ann, "all", 1, "*", "revision1")
    _ = put_vocabulary(ann, "v", `{"revision3":["a"]}`)
    _ = put_rule(ann, "all", 1, `{x:@v}`, `{x}`)
    expect answer_for(ann, "a") == "revision3"
    (edited, batches) = simulate(
      () => tasks.all(
        () => put_vocabulary(ann, "v", `{"revision4":["a"]}`),
        () => tasks.map_index(3, _ => submit(ann, ["a"])),
      )
    )

    for reply in batches {
      if reply.end is :status(200) {
        expect reply.text_at("results.0.identifier") == "revision{reply.int_at("revision")}"
      }
    }

    if edited.end is :status(200) { expect revision_of(ann) == 4 }
    expect answer_for(ann, "a") == "revision{revision_of(ann)}"
    expect put_vocabulary(ann, "v", `{"last":["a"]}`).status() == 200
    expect answer_for(ann, "a") == "last"
  })
}
