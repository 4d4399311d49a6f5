// What a batch is answered, and which of its labels are kept.
import json
import tasks
import server/scenarios { TestClient, kill, set_disk_fault, start, wait }
import ../main { with_server }
import ./helpers {
  Few, add_gateway, answer_for, forget, put_rule, put_vocabulary, revision_of, sat_and_vav_rules,
  sign_up, sign_up_with, submit, submit_numbered, vav_rule,
}

with scenarios

// The start of an AHU's result under `sat_and_vav_rules`, which still needs `finish`.
fn ahu_result(unit: Int) -> json.Writer {
  json.object()
    .put("label", "AHU{unit} SAT")
    .put("identifier", "site/ahu{unit}/supply_air/temp")
    .put("rules", ["sat"])
}

fn refusal(label: Str, reason: Str) -> json.Writer {
  json.object().put("label", label).put("reason", reason).put("rules", List<Text>())
}

fn unremembered(take result: json.Writer) -> Text { result.put("remembered", false).finish() }

// Sends this many different labels that no rule matches.
fn add_spare_labels(client: TestClient, count: Int) {
  for first in 0..count by 1_000 {
    labels = List.filled_by(min(count - first, 1_000), index => "Spare {first + index}")
    expect submit(client, labels).status() == 200
  }
}

// Sends a batch to a tenant who knows only AHU 0 and has this much room, and then forgets what it
// added. Each choice is an AHU, except that 3 is an overlong label.
fn expect_kept_while_there_is_room(tenant: TestClient, room: Int, choices: [Int]) {
  overlong = "x".repeat(256)
  reply = submit(tenant, choices.map(unit => if unit == 3 { overlong } else { "AHU{unit} SAT" }))
  expect reply.status() == 200

  var kept: List<Int> = [0]
  for index, unit in choices {
    if unit != 3 and kept.size - 1 < room { kept.push_unique(unit) }
    expect reply.json_at("results.{index}")
      == if unit == 3 {
        unremembered(refusal(overlong, "too_long"))
      } else if kept.has(unit) {
        ahu_result(unit).finish()
      } else {
        unremembered(ahu_result(unit))
      }
  }

  listed = tenant.get("/labels?limit=3")
  for unit in 0..3 { expect listed.contains("AHU{unit} SAT") == kept.has(unit) }
  expect forget(tenant, ["AHU1 SAT", "AHU2 SAT"]).status() == 204
}

type LabelSize = Int where 0 <= it <= 300
type PaddedLabels = List<(Text, LabelSize)> where it.size <= 6

type SmallBatches = List<(Bool, Few, Few)> where it.size <= 6

// Results

test "a batch gets an identifier or a reason for each label, in order" {
  with_server(() => {
    ann = sign_up("ann")
    _ = put_rule(ann, "sat", 1, `ahu {n} sat`, `site/ahu{n}/supply_air/temp`)
    _ = put_rule(ann, "discharge", 1, `ahu {n} dt`, `ahu{n}/discharge_temp`)
    _ = put_rule(ann, "delta", 1, `* dt`, "delta_t")

    reply = submit(ann, ["AHU3 SAT", "AHU3 DT", "Boiler", "AHU3 SAT"])
    expect reply.int_at("revision") == 3 and reply.int_at("results.size") == 4
    expect reply.json_at("results.0")
      == `{"label":"AHU3 SAT","identifier":"site/ahu3/supply_air/temp","rules":["sat"]}`
    expect reply.json_at("results.1")
      == `{"label":"AHU3 DT","reason":"conflict","rules":["delta","discharge"]}`
    expect reply.json_at("results.2") == `{"label":"Boiler","reason":"no_match","rules":[]}`
    expect reply.json_at("results.3") == reply.json_at("results.0")
  })
}

test "whatever else is in its batch, a label gets the result that it gets alone" (
  drawn: PaddedLabels,
) {
  with_server(() => {
    (ann, bo) = (sign_up("ann"), sign_up("bo"))
    for tenant in [ann, bo] { _ = put_rule(tenant, "first", 1, `{word} *`, `site/{word}`) }

    labels = drawn.map(((text, size)) => text.pad_end(size))
    reply = submit(ann, labels)
    expect reply.status() == 200 and reply.int_at("results.size") == labels.size
    for index, label in labels {
      expect reply.json_at("results.{index}") == submit(bo, [label]).json_at("results.0")
    }

    kept = Set.of(labels.filter(label => label.size <= 255))
    expect ann.get("/labels").int_at("labels.size") == kept.size
  })
}

test "padding and dashes don't change a label's identifier, and it's listed as it was spelled" {
  with_server(() => {
    ann = sign_up_with("ann", sat_and_vav_rules)
    (gateway, _) = add_gateway(ann, "ann_roof")
    spellings: [(Str, Str?)] = [  // They're in byte order.
      ("AHU3\u{200b}SAT", "site/ahu3/supply_air/temp"),
      ("AHU\u{2013}3 SAT", "site/ahu3/supply_air/temp"),
      ("AHU\u{ff13} SAT", none),
      ("VAV7 Flow\u{0}\u{0}", "site/vav7/flow"),
      ("\u{feff}AHU3 SAT", "site/ahu3/supply_air/temp"),
    ]

    reply = submit(gateway, spellings.map(((label, _)) => copy label))
    listed = ann.get("/labels")
    for index, (label, expected) in spellings {
      expect reply.text_at("results.{index}.label") == label
      expect listed.text_at("labels.{index}.label") == label
      match expected {
        some(identifier) => expect reply.text_at("results.{index}.identifier") == identifier
        none => expect reply.text_at("results.{index}.reason") == "no_match"
      }
    }
  })
}

test "invisible characters don't change a label's identifier, and it's listed as it was spelled" {
  with_server(() => {
    ann = sign_up_with("ann", vav_rule)
    (label, identifier) = each(
      ("VAV7 Flow\u{200e}", "vav7/flow"),
      ("VAV7 Fl\u{ad}ow", "vav7/flow"),
      ("\u{202a}VAV7 Flow\u{202c}", "vav7/flow"),
      ("VAV7\u{200b}Flow", "vav7/flow"),
      ("VAV1\u{200e}2 Flow", "vav12/flow"),
      ("VAV7 Flow°", "vav7/flow_b0_"),
    )
    expect answer_for(ann, label) == identifier
    listed = ann.get("/labels")
    expect listed.text_at("labels.0.label") == label
    expect listed.text_at("labels.0.identifier") == identifier
  })
}

test "invisible characters aren't a word, don't tell spellings apart, and count toward limits" {
  with_server(() => {
    ann = sign_up_with("ann", vav_rule)
    overlong = "a" + "\u{200e}".repeat(85)
    for text in ["\u{200e}", overlong] {
      expect put_rule(ann, "other", 0, text, "x").status() == 400
      expect put_vocabulary(ann, "v", json.object().put("x", [text]).finish()).status() == 400
    }

    expect put_vocabulary(ann, "v", `{"supply":["SAT"],"saturation":["S\u00adAT"]}`).status() == 400
    expect put_rule(ann, "other", 0, "\{n\u{200e}}", "x").status() == 400
    expect put_rule(ann, "other", 0, "x", "x\u{200e}").status() == 400
    expect answer_for(ann, overlong) == "too_long" and revision_of(ann) == 1
  })
}

test "the Turkish ı and I are different letters" {
  with_server(() => {
    ann = sign_up_with("ann", vav_rule)
    _ = put_rule(ann, "heat", 10, `ısı {n}`, `heat{n}`)
    expect answer_for(ann, "ısı 1") == "heat1"
    for label in ["Isı 1", "ISI 1"] { expect answer_for(ann, label) == "no_match" }
  })
}

// Limits on a batch and a label

test "a batch has up to 1,000 labels, and a label to forget has up to 255 bytes" {
  with_server(() => {
    ann = sign_up("ann")
    expect submit(ann, []).int_at("results.size") == 0
    expect submit(ann, ["", "\u{0}", "a".repeat(255)]).int_at("results.size") == 3
    expect forget(ann, ["a", "a".repeat(256)]).text_at("field") == "labels[1]"
    expect submit(ann, List.filled_by(1_000, _ => "a")).status() == 200
    expect submit(ann, List.filled_by(1_001, _ => "a")).status() == 400
  })
}

test "a batch that's refused leaves none of its labels behind" {
  with_server(() => {
    ann = sign_up("ann")
    expect submit(ann, List.filled_by(1_001, index => "a{index}")).status() == 400
    expect ann.post("/batches", `{"labels":["a",1]}`).status() == 400
    expect submit(ann, ["a", "a".repeat(2_000_000)]).status() == 413
    expect ann.get("/labels").int_at("labels.size") == 0
  })
}

test "a label that isn't valid Unicode gets its whole batch refused" {
  with_server(() => {
    ann = sign_up_with("ann", vav_rule)
    sender = ann.with_header("content-type", "application/json")
    with_lone_byte = concat([`{"labels":["VAV1 Flow","VAV2 Flow`, [0xb0], `"]}`])
    expect sender.call_with_bytes("POST", "/batches", with_lone_byte).status() == 400
    half_pair = ann.post("/batches", `{"labels":["VAV1 Flow","VAV2 Flow\ud800"]}`)
    expect half_pair.status() == 400 and half_pair.text_at("field") == "labels[1]"
    expect ann.get("/labels").int_at("labels.size") == 0
  })
}

test "an overlong label doesn't hold up the rest of its batch" {
  with_server(() => {
    ann = sign_up_with("ann", sat_and_vav_rules)
    (gateway, _) = add_gateway(ann, "ann_roof")
    (overlong, longest) = ("x".repeat(256), "x".repeat(255))
    reply = submit(gateway, ["AHU3 SAT", overlong, "Boiler", longest])
    expect reply.status() == 200 and reply.int_at("results.size") == 4
    expect reply.json_at("results.0") == ahu_result(3).finish()
    expect reply.json_at("results.1") == unremembered(refusal(overlong, "too_long"))
    expect reply.json_at("results.2") == refusal("Boiler", "no_match").finish()
    expect reply.json_at("results.3") == refusal(longest, "no_match").finish()
    expect ann.get("/labels").int_at("labels.size") == 3
  })
}

test "not even * matches a label of over 255 bytes" {
  with_server(() => {
    ann = sign_up_with("ann", sat_and_vav_rules)
    (gateway, _) = add_gateway(ann, "ann_roof")
    _ = put_rule(ann, "rest", 0, "*", "other")
    overlong = "é".repeat(each(128, 50_000))
    reply = submit(gateway, [overlong])
    expect reply.status() == 200
    expect reply.json_at("results.0") == unremembered(refusal(overlong, "too_long"))
    expect ann.get("/labels").int_at("labels.size") == 0
    expect submit(gateway, ["é".repeat(127)]).text_at("results.0.identifier") == "other"
  })
}

// A full tenant

test "a full tenant's labels are all mapped, and new ones are kept while there's room" {
  set_time_limit(120s)
  with_server(() => {
    ann = sign_up_with("ann", sat_and_vav_rules)
    (gateway, _) = add_gateway(ann, "ann_roof")
    _ = submit(gateway, ["AHU3 SAT"])
    add_spare_labels(gateway, 99_998)

    reply = submit(gateway, ["AHU4 SAT", "AHU5 SAT", "AHU3 SAT", "AHU4 SAT"])
    expect reply.status() == 200 and reply.int_at("results.size") == 4
    expect reply.json_at("results.0") == ahu_result(4).finish()
    expect reply.json_at("results.1") == unremembered(ahu_result(5))
    expect reply.json_at("results.2") == ahu_result(3).finish()
    expect reply.json_at("results.3") == ahu_result(4).finish()
    sheet = ann.get("/mapping.csv")
    expect sheet.contains("AHU4 SAT") and not sheet.contains("AHU5 SAT")

    expect forget(ann, ["AHU3 SAT"]).status() == 204
    expect submit(gateway, ["AHU5 SAT"]).json_at("results.0") == ahu_result(5).finish()
    expect ann.get("/labels").text_at("labels.1.label") == "AHU5 SAT"
  })
}

test "of two gateways that race for the last place, both are answered and one label is kept" {
  set_time_limit(120s)
  with_server(() => {
    ann = sign_up_with("ann", sat_and_vav_rules)
    (roof, _) = add_gateway(ann, "ann_roof")
    (cellar, _) = add_gateway(ann, "cellar")
    add_spare_labels(roof, 99_999)

    set_disk_fault(:slow(1s))  // So each batch begins while there's still room on the disk.
    (first, second) =
      tasks.all(() => submit(roof, ["AHU1 SAT"]), () => submit(cellar, ["AHU2 SAT"]))

    expect first.status() == 200 and second.status() == 200
    (winner, kept, loser, left_out) = if first.contains("remembered") {
      (second, 2, first, 1)
    } else {
      (first, 1, second, 2)
    }

    expect winner.json_at("results.0") == ahu_result(kept).finish()
    expect loser.json_at("results.0") == unremembered(ahu_result(left_out))
    listed = ann.get("/labels")
    expect listed.text_at("labels.0.label") == "AHU{kept} SAT"
    expect listed.text_at("labels.1.label") == "Spare 0"
  })
}

test "with any room, every small batch is answered, and says just which labels weren't kept" {
  set_time_limit(120s)
  with_server(() => {
    ann = sign_up_with("ann", sat_and_vav_rules)
    _ = submit(ann, ["AHU0 SAT"])
    add_spare_labels(ann, 99_999)
    for room in 0..=2 {
      for code in 0..64 {
        expect_kept_while_there_is_room(ann, room, [code % 4, code / 4 % 4, code / 16])
      }

      expect forget(ann, ["Spare {room}"]).status() == 204
    }
  })
}

// A full or failing disk

test "on a full disk, a batch is answered, and says which labels weren't kept" {
  with_server(() => {
    ann = sign_up_with("ann", vav_rule)
    _ = submit(ann, ["VAV1 Flow"])
    labels: List<Text> = ["VAV1 Flow", "VAV2 Flow", "Boiler"]
    known = `{"label":"VAV1 Flow","identifier":"vav1/flow","rules":["vav"]}`

    set_disk_fault(:full)
    reply = submit(ann, labels)
    expect reply.status() == 200 and reply.json_at("results.0") == known
    expect reply.json_at("results.1")
      == `{"label":"VAV2 Flow","identifier":"vav2/flow","rules":["vav"],"remembered":false}`
    expect reply.json_at("results.2") == unremembered(refusal("Boiler", "no_match"))
    expect put_rule(ann, "other", 0, "*", "x").status() == 507
    expect ann.get("/labels").int_at("labels.size") == 1

    set_disk_fault(:ok)
    kill()
    start([])
    expect ann.get("/labels").int_at("labels.size") == 1
    again = submit(ann, labels)
    expect again.status() == 200 and not again.contains("remembered")
    expect ann.get("/labels").int_at("labels.size") == 3
  })
}

test "whenever the disk fills or has room again, batches are answered and say what was kept" (
  batches: SmallBatches,
) {
  with_server(() => {
    ann = sign_up_with("ann", sat_and_vav_rules)
    (gateway, _) = add_gateway(ann, "ann_roof")
    var kept = Set<Int>()
    for (is_full, first, second) in batches {
      set_disk_fault(if is_full { :full } else { :ok }, optional: true)
      wait(1m)  // The store takes a while to notice that there's room again.
      if not is_full { kept.extend([first, second]) }

      units = [first, second]
      for reply in tasks.map_index(2, _ => submit(gateway, units.map(unit => "AHU{unit} SAT"))) {
        for index, unit in units {
          expect reply.json_at("results.{index}")
            == if kept.has(unit) {
              ahu_result(unit).finish()
            } else {
              unremembered(ahu_result(unit))
            }
        }
      }

      listed = ann.get("/labels")
      for unit in 0..3 { expect listed.contains("AHU{unit} SAT") == kept.has(unit) }
    }
  })
}

test "a batch still fails if the disk is broken, and not just full" {
  with_server(() => {
    ann = sign_up_with("ann", sat_and_vav_rules)
    (gateway, _) = add_gateway(ann, "ann_roof")
    set_disk_fault(:error)
    expect submit(gateway, ["AHU1 SAT"]).status() == 503
  })
}

// This runs many times, each with a different fault: a crash, a power loss, a full disk or a failed
// sync, at each write and sync in turn.
test "whatever fails, an answered batch is kept unless it says so, and none is kept in part" {
  with_server(() => {
    ann = sign_up("ann")
    replies = simulate(() => tasks.map_index(3, i => submit_numbered(ann, i)))

    saved = ann.get("/labels")
    for i, reply in replies {
      expect reply.end is not :status(507)
      if reply.end is :status(200) {
        for index, label in ["shared", "first {i}", "second {i}"] {
          is_marked = reply.json_at("results.{index}").contains("remembered")
          expect is_marked or saved.contains(label)
          if is_marked and label != "shared" { expect not saved.contains(label) }
        }
      }

      expect saved.contains("first {i}") == saved.contains("second {i}")
    }

    expect tasks.map_index(3, i => submit_numbered(ann, i)).all(reply => reply.status() == 200)
    expect ann.get("/labels").int_at("labels.size") == 7
  })
}
