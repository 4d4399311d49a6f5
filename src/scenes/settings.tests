// The depth and the prefix.
import tasks
import server/scenarios { becomes_true, kill, power_loss, start, stored_rows }
import ../main { with_server }
import ./helpers {
  add_gateway, answer_for, put_prefix, put_rule, put_vocabulary, revision_of, sign_up, sign_up_with,
  submit, vav_rule, three_segment_rule,
}

with scenarios

// Writing them

test "the depth starts at 8, stays from 1 to 32, and survives a crash" {
  with_server(() => {
    ann = sign_up("ann")
    expect ann.get("/settings").int_at("depth") == 8
    expect ann.put("/settings", `{"depth":0}`).status() == 400
    expect ann.put("/settings", `{"depth":33}`).status() == 400
    expect ann.put("/settings", `{"depth":4}`).status() == 200

    kill()
    start([])
    expect ann.get("/settings").int_at("depth") == 4
  })
}

test "either setting may be written alone, and the other stays" {
  with_server(() => {
    ann = sign_up_with("ann", three_segment_rule)
    expect ann.get("/settings").body == `{"depth":8,"prefix":""}`
    for index, (body, settings) in [
      (`{"prefix":"north"}`, `{"depth":8,"prefix":"north"}`),
      (`{"depth":10}`, `{"depth":10,"prefix":"north"}`),
      (`{"depth":9,"prefix":"ahu3"}`, `{"depth":9,"prefix":"ahu3"}`),
      (`{"prefix":"ahu3"}`, `{"depth":9,"prefix":"ahu3"}`),
      (`{"prefix":""}`, `{"depth":9,"prefix":""}`),
    ] {
      reply = ann.put("/settings", body)
      expect reply.status() == 200 and reply.body == settings

      power_loss()
      start([])
      expect ann.get("/settings").body == settings and revision_of(ann) == 3 + index
    }
  })
}

test "settings that are malformed or missing are refused, and change nothing" {
  with_server(() => {
    ann = sign_up_with("ann", three_segment_rule)
    for prefix in ["North", "/a", "a/", "a//b", "a b", `{n}`, "x".repeat(256), "/", "é", "a\n"] {
      refused = put_prefix(ann, prefix)
      expect refused.status() == 400 and refused.text_at("field") == "prefix"
    }

    for body in [
      `{}`,
      `{"depth":0,"prefix":"north"}`,
      `{"depth":9,"prefix":"North"}`,
      `{"depth":9,"prefix":null}`,
      `{"depth":null,"prefix":"north"}`,
      `{"prefix":7}`,
    ] {
      expect ann.put("/settings", body).status() == 400
    }

    expect ann.get("/settings").body == `{"depth":8,"prefix":""}` and revision_of(ann) == 2
    expect put_prefix(ann, "x".repeat(255)).status() == 200
  })
}

test "of a depth and a prefix that are sent together, neither undoes the other" {
  with_server(() => {
    ann = sign_up_with("ann", three_segment_rule)
    (depth, prefix) = simulate(
      only: [],
      () => tasks.all(() => ann.put("/settings", `{"depth":10}`), () => put_prefix(ann, "north")),
    )
    expect depth.status() == 200 and prefix.status() == 200
    expect ann.get("/settings").body == `{"depth":10,"prefix":"north"}` and revision_of(ann) == 4
  })
}

test "the prefix is closed to gateways and other tenants, and ends with the account" {
  with_server(() => {
    (ann, bo) = (sign_up_with("ann", three_segment_rule), sign_up_with("bo", three_segment_rule))
    (gateway, _) = add_gateway(ann, "roof")
    _ = put_prefix(ann, "north")
    expect gateway.get("/settings").status() == 401
    expect put_prefix(gateway, "south").status() == 401
    expect answer_for(gateway, "AHU3 CO2") == "north/ahu3/co2"
    expect bo.get("/settings").text_at("prefix") == "" and answer_for(bo, "AHU3 CO2") == "ahu3/co2"

    expect ann.delete("/me").status() == 204
    newcomer = sign_up_with("ann", three_segment_rule)
    expect newcomer.put("/settings", `{"depth":8}`).text_at("prefix") == ""
    expect answer_for(newcomer, "AHU3 CO2") == "ahu3/co2"
    expect becomes_true(1m, () => stored_rows("rulebooks").size == 2)
  })
}

// Mapping under a prefix

test "a prefix applies at once to batches, the list and the download, but not to the rules" {
  with_server(() => {
    ann = sign_up_with("ann", three_segment_rule)
    labels: List<Text> = ["AHU-03 SAT", "AHU3 CO2", "Boiler"]
    expect submit(ann, labels).text_at("results.1.identifier") == "ahu3/co2"
    written = ["rules", "vocabularies"].map(name => ann.get("/{name}").json_at(name))

    reply = put_prefix(ann, "campus/b2")
    expect reply.status() == 200 and reply.body == `{"depth":8,"prefix":"campus/b2"}`
    results = [
      `{"label":"AHU-03 SAT","identifier":"campus/b2/ahu3/supply_air/temp","rules":["main"]}`,
      `{"label":"AHU3 CO2","identifier":"campus/b2/ahu3/co2","rules":["main"]}`,
      `{"label":"Boiler","reason":"no_match","rules":[]}`,
    ]

    rows = "AHU-03 SAT,campus/b2/ahu3/supply_air/temp\r\nAHU3 CO2,campus/b2/ahu3/co2\r\n"
    for _ in 0..2 {
      (batch, listed) = (submit(ann, labels), ann.get("/labels"))
      expect batch.int_at("revision") == 3 and listed.int_at("revision") == 3
      for index, result in results {
        expect batch.json_at("results.{index}") == result
        expect listed.json_at("labels.{index}").starts_with(result.trim_suffix("}"))
      }

      expect ann.get("/mapping.csv?exact=true").body == "label,identifier\r\n{rows}"
      expect ann.get("/mapping.csv").body.ends_with(rows)
      expect ann.get("/rules").text_at("rules.0.template") == `ahu{n}/{p}`
      expect ["rules", "vocabularies"].map(name => ann.get("/{name}").json_at(name)) == written

      power_loss()
      start([])
    }
  })
}

test "a prefix is added even if what the rule builds begins with it" {
  with_server(() => {
    ann = sign_up_with("ann", three_segment_rule)
    _ = put_prefix(ann, "north")
    _ = ann.put("/settings", `{"depth":10}`)
    expect answer_for(ann, "AHU3 CO2") == "north/ahu3/co2"
    _ = ann.put("/settings", `{"depth":9,"prefix":"ahu3"}`)
    expect answer_for(ann, "AHU3 CO2") == "ahu3/ahu3/co2" and revision_of(ann) == 5
  })
}

test "an empty prefix takes the last one away" {
  with_server(() => {
    ann = sign_up_with("ann", three_segment_rule)
    expect put_prefix(ann, "north").status() == 200
    expect answer_for(ann, "AHU3 SAT") == "north/ahu3/supply_air/temp"
    expect put_prefix(ann, "").status() == 200
    expect answer_for(ann, "AHU3 SAT") == "ahu3/supply_air/temp" and revision_of(ann) == 4
  })
}

test "under a prefix, tied rules still agree or conflict" {
  with_server(() => {
    ann = sign_up_with("ann", three_segment_rule)
    _ = put_prefix(ann, "north")
    expect put_rule(ann, "other", 10, `ahu {n:number} *`, `ahu{n}/co2`).status() == 201
    reply = submit(ann, ["AHU3 CO2", "AHU3 SAT"])
    expect reply.json_at("results.0")
      == `{"label":"AHU3 CO2","identifier":"north/ahu3/co2","rules":["main","other"]}`
    expect reply.json_at("results.1")
      == `{"label":"AHU3 SAT","reason":"conflict","rules":["main","other"]}`
  })
}

test "whatever fails while batches race a new prefix, none mixes it with the old one" {
  with_server(() => {
    ann = sign_up_with("ann", three_segment_rule)
    _ = put_prefix(ann, "revision3")
    expect answer_for(ann, "AHU3 CO2") == "revision3/ahu3/co2"
    (edited, batches) = simulate(
      () => tasks.all(
        () => ann.put("/settings", `{"depth":4,"prefix":"revision4"}`),
        () => tasks.map_index(3, _ => submit(ann, ["AHU3 CO2", "AHU4 CO2"])),
      )
    )

    for reply in batches {
      if reply.end is :status(200) {
        prefix = "revision{reply.int_at("revision")}"
        expect reply.text_at("results.0.identifier") == "{prefix}/ahu3/co2"
        expect reply.text_at("results.1.identifier") == "{prefix}/ahu4/co2"
      }
    }

    revision = revision_of(ann)
    if edited.end is :status(200) { expect revision == 4 }
    expect ann.get("/settings").int_at("depth") == if revision == 4 { 4 } else { 8 }
    expect answer_for(ann, "AHU3 CO2") == "revision{revision}/ahu3/co2"
    expect put_prefix(ann, "last").status() == 200
    expect answer_for(ann, "AHU3 CO2") == "last/ahu3/co2"
  })
}

// Fitting the depth

test "a depth, a rule or a prefix that doesn't fit is refused, and the error counts the segments" {
  with_server(() => {
    ann = sign_up_with("ann", vav_rule)
    low_depth = ann.put("/settings", `{"depth":1}`)
    expect ann.put("/settings", `{"depth":2}`).status() == 200
    (deep_rule, prefix) = (put_rule(ann, "deep", 10, "*", "a/b/c"), put_prefix(ann, "north"))
    for (refused, message) in [
      (low_depth, "a template with 2 segments doesn't fit a depth of 1"),
      (deep_rule, "a template with 3 segments doesn't fit a depth of 2"),
      (prefix, "a template with 2 segments doesn't fit a depth of 2 after a prefix with 1"),
    ] {
      expect refused.status() == 409 and refused.text_at("error") == "too_deep"
      expect refused.text_at("message") == message
    }

    expect revision_of(ann) == 2
  })
}

test "a prefix counts toward the depth, whichever is edited" {
  with_server(() => {
    ann = sign_up_with("ann", three_segment_rule)
    refused = put_prefix(ann, "a/b/c/d/e/f")
    expect refused.status() == 409 and refused.text_at("error") == "too_deep"
    expect refused.text_at("message")
      == "a template with 3 segments doesn't fit a depth of 8 after a prefix with 6"
    expect ann.put("/settings", `{"depth":3,"prefix":"a"}`).status() == 409
    expect ann.get("/settings").body == `{"depth":8,"prefix":""}` and revision_of(ann) == 2

    expect put_prefix(ann, "a/b/c/d/e").status() == 200
    expect ann.put("/settings", `{"depth":7}`).status() == 409
    expect put_rule(ann, "other", 0, "*", "w/x/y/z").status() == 409
    deeper = put_vocabulary(ann, "point", `{"x/y/z":["SAT"]}`)
    expect deeper.status() == 409
    expect deeper.text_at("message")
      == "the rule main could build 9 segments with the prefix, which doesn't fit a depth of 8"
    expect answer_for(ann, "AHU3 SAT") == "a/b/c/d/e/ahu3/supply_air/temp" and revision_of(ann) == 3
  })
}

test "a depth and a prefix that are written together only have to fit each other" {
  with_server(() => {
    ann = sign_up_with("ann", three_segment_rule)
    expect ann.put("/settings", `{"depth":9,"prefix":"a/b/c/d/e/f"}`).status() == 200
    expect ann.put("/settings", `{"depth":3,"prefix":""}`).status() == 200
    expect revision_of(ann) == 4
  })
}

test "with no rules, a prefix may fill the depth, and then no rule fits" {
  with_server(() => {
    ann = sign_up("ann")
    expect put_prefix(ann, "a/".repeat(each(7, 127)) + "a").status() == 200
    expect put_rule(ann, "all", 0, "*", "x").status() == 409
    expect answer_for(ann, "SAT") == "no_match"
  })
}

test "of a prefix and an edit that don't fit together, only one is saved" {
  with_server(() => {
    ann = sign_up_with("ann", three_segment_rule)
    (path, body) = each(
      ("/settings", `{"depth":3}`),
      ("/rules/main", `{"rank":0,"pattern":"*","template":"a/b/c/d"}`),
      ("/vocabularies/point", `{"terms":{"a/b/c":["SAT"]}}`),
    )
    (prefix, edited) = simulate(
      only: [],
      () => tasks.all(() => put_prefix(ann, "p/q/r/s/t"), () => ann.put(path, body)),
    )
    expect (prefix.status(), edited.status()) is (200, 409) | (409, 200)
    expect answer_for(ann, "AHU3 SAT").starts_with("p/") == (prefix.status() == 200)
  })
}
