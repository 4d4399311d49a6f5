// Takes generated steps on both the server and a plain model of a tenant. The model is written from
// the spec, and shares no code with the server.
import json
import server/scenarios { Reply, TestClient, kill, start }
import ../main { with_server }
import ./helpers { Few, forget, put_prefix, put_rule, sign_up, submit }

with scenarios

data ModelRule { rank: Few, matches: Few, builds: Few }

data ModelTenant {
  rules: List<ModelRule?> = [none, none, none],
  revision: Int = 0,
  depth: Int = 8,
  prefix: Text = "",
  knows: [Bool; 2] = [false, false],
}

// The spec's rule for the label "p0" or "p1". A rule whose `matches` is 2 matches both.
fn model_result(rules: [ModelRule?], label: Int, prefix: Str) -> Text {
  for rank in [2, 1, 0] {
    var names = List<Text>(), built = Set<Int>()
    for index, slot in rules {
      if slot is some(rule) and rule.rank == rank and (rule.matches == label or rule.matches == 2) {
        names.push("r{index}")
        built.add(rule.builds)
      }
    }

    result = json.object().put("label", "p{label}")
    if built.size > 1 {
      return result.put("reason", "conflict").put("rules", names).finish()
    }

    if built.size == 1 {
      identifier = "{prefix}{if prefix == "" { "" } else { "/" }}id{built.keys()[0]}"
      return result.put("identifier", identifier).put("rules", names).finish()
    }
  }

  json.object()
    .put("label", "p{label}")
    .put("reason", "no_match")
    .put("rules", List<Text>())
    .finish()
}

// Expects the edit to be accepted with this status, unless a rule could then build an identifier
// that's too deep. Each rule builds one segment.
fn ModelTenant.try_edit(edit self, take edited: ModelTenant, reply: Reply, status: Int) {
  segments = if edited.prefix == "" { 1 } else { edited.prefix.split('/').count() + 1 }
  if segments > edited.depth and edited.rules.any(rule => rule is not none) {
    expect reply.status() == 409
  } else {
    expect reply.status() == status
    self = ModelTenant { ..edited, revision: @revision + 1 }
  }
}

type Who = ann | bo
type Point = Int where 0 <= it <= 1

type Step =
  | put(Few, ModelRule)
  | delete(Few)
  | set_depth(Point)
  | set_prefix(Few)
  | send(Point)
  | forget(Point)
  | rejoin
  | crash

type Steps = List<(Who, Step)> where it.size <= 16

// With only these steps, a short list often builds up rules that compete.
type EditOrCrash = Step where it is :put(_, _) | :delete(_) | :crash
type EditsAndCrashes = List<EditOrCrash> where it.size <= 12

fn take_step(edit client: TestClient, edit model: ModelTenant, name: Str, step: Step) {
  match step {
    :put(index, rule) => {
      pattern = ["p0", "p1", "p *"][rule.matches]
      reply = put_rule(client, "r{index}", rule.rank, pattern, "id{rule.builds}")
      var edited = copy model
      edited.rules[index] = rule
      model.try_edit(edited, reply, if model.rules[index] is none { 201 } else { 200 })
    }
    :delete(index) => {
      exists = model.rules[index] is not none
      expect client.delete("/rules/r{index}").status() == if exists { 204 } else { 404 }
      model.rules[index] = none
      if exists { model.revision += 1 }
    }
    :set_depth(choice) => {
      depth = [1, 8][choice]
      reply = client.put("/settings", json.object().put("depth", depth).finish())
      model.try_edit(ModelTenant { ..model, depth }, reply, 200)
    }
    :set_prefix(choice) => {
      prefix = ["", "id0", "a/b/c/d/e/f/g"][choice]
      model.try_edit(ModelTenant { ..model, prefix }, put_prefix(client, prefix), 200)
    }
    :send(point) => {
      reply = submit(client, ["p{point}"])
      expect reply.json_at("results.0") == model_result(model.rules, point, model.prefix)
      expect reply.int_at("revision") == model.revision
      model.knows[point] = true
    }
    :forget(point) => {
      expect forget(client, ["p{point}"]).status() == 204
      model.knows[point] = false
    }
    :rejoin => {
      expect client.delete("/me").status() == 204
      client = sign_up(name)
      model = ModelTenant {}
    }
    :crash => {
      kill()
      start([])
    }
  }
}

fn expect_reads_agree(client: TestClient, model: ModelTenant) {
  settings = client.get("/settings")
  expect settings.int_at("depth") == model.depth and settings.text_at("prefix") == model.prefix
  rules = client.get("/rules")
  expect rules.int_at("revision") == model.revision
  expect rules.int_at("rules.size") == model.rules.count(rule => rule is not none)

  labels = client.get("/labels")
  var listed = 0, refused = 0, sheet = "label,identifier\r\n"
  for point, is_known in model.knows {
    if not is_known { continue }
    expected = model_result(model.rules, point, model.prefix)
    expect labels.json_at("labels.{listed}").starts_with(expected.trim_suffix("}"))
    listed += 1
    match json.parse(expected).at("identifier").opt_text() {
      some(identifier) => sheet.add("p{point},{identifier}\r\n")
      none => refused += 1
    }
  }

  expect labels.int_at("labels.size") == listed
  expect client.get("/labels?refused=true").int_at("labels.size") == refused
  expect client.get("/mapping.csv?exact=true").body == sheet
}

test "through edits and crashes, batches agree with a plain model" (steps: EditsAndCrashes) {
  with_server(() => {
    var ann = sign_up("ann"), model = ModelTenant {}
    for step in steps {
      take_step(edit ann, edit model, "ann", step)
      reply = submit(ann, ["p0", "p1"])
      for label in 0..2 {
        expect reply.json_at("results.{label}") == model_result(model.rules, label, model.prefix)
      }
    }
  })
}

// They use the same rule names and labels, and often reach the same revision.
test "two tenants' rules, batches, lists and downloads agree with a model of each" (steps: Steps) {
  with_server(() => {
    var clients = Who.all.map(who => sign_up(who.name)), models = Who.all.map(_ => ModelTenant {})
    for (who, step) in steps {
      take_step(edit clients[Int(who)], edit models[Int(who)], who.name, step)
      for index, client in clients { expect_reads_agree(client, models[index]) }
    }
  })
}
