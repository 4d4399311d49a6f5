// These tests find each route by themselves, so they cover a new one too. The tests of each subject
// are in scenes/.
import json
import server/access_test { Customer }
import server/request_search
import server/scenarios { anonymous, as_user, checkpoint, fill_in_path, served_routes }
import server/two_worlds
import ./scenes/helpers {
  add_gateway, change_password, log_in, put_prefix, put_rule, put_vocabulary, sign_up, submit,
}

with scenarios

// Runs the real server on a simulated network, disk and clock.
pub fn with_server(scenario: fn()) { scenarios.run(main, scenario) }

// Creates a tenant who has something of every kind, for the searches to start from.
fn set_up_customer(name: Str) -> Customer {
  // It's changed there and back, so that the search can replay the first change.
  between =
    as_user(name).with_login(change_password(sign_up(name), "{name} password", "a passing secret"))
  changed = change_password(between, "a passing secret", "{name} password")
  (owner, spare) = (as_user(name).with_login(changed), log_in(name))
  expect put_rule(owner, "{name}_sat", 1, "{name} sat", "{name}/sat").status() == 201
  terms = json.object().put("{name}/temp", ["{name} temp"]).finish()
  for vocabulary in ["{name}_point", "{name}_unused"] {
    expect put_vocabulary(owner, vocabulary, terms).status() == 201
  }

  expect put_rule(owner, "{name}_any", 0, "\{p:@{name}_point}", `{p}`).status() == 201
  expect put_prefix(owner, "{name}_campus").status() == 200
  (gateway, _) = add_gateway(owner, "{name}_gateway")
  (retired, retired_id) = add_gateway(owner, "{name}_retired")
  expect submit(gateway, ["{name} sat", "{name} oat"]).status() == 200
  expect submit(retired, ["{name} rat"]).status() == 200
  Customer {
    people: [owner, gateway],
    refused: [(gateway, "/* except /batches /healthz /join /login")],
    leavers: [
      (spare, spare.new_request("POST", "/logout", "")),
      (retired, owner.new_request("DELETE", "/keys/{retired_id}", "")),
    ],
  }
}

// This puts each text in each route's path, query and body.
test "whatever a caller sends, no secret and none of a tenant's words are logged" {
  with_server(() => {
    since = checkpoint()
    ann = sign_up("ann")
    token = anonymous().post("/login", "name=ann&password=ann+password", :form).text_at("token")
    key = ann.post("/keys", `{"label":"vault_gateway"}`).text_at("key")
    expect put_rule(ann, "vault_rule", 1, "vault_label", "vault_door").status() == 201
    expect submit(ann, ["vault_label"]).text_at("results.0.identifier") == "vault_door"
    for (terms, status) in [
      (`{"vault_term":["vault_spelling"]}`, 201),
      (`{"vault_term":["vault_spelling"],"other":["vault_spelling"]}`, 400),
      (`{"vault_term/":["vault_spelling"]}`, 400),
      (`{"vault_term":["vault_spelling",1]}`, 400),
      (`{"vault_term":["a"],"vault_term":["b"]}`, 400),
    ] {
      expect put_vocabulary(ann, "vault_words", terms).status() == status
    }

    expect put_rule(ann, "vault_rule", 1, `{p:@vault_words}`, `{p}`).status() == 200
    too_deep = `{"vault_term/b/c/d/e/f/g/h/i":["vault_spelling"]}`
    expect put_vocabulary(ann, "vault_words", too_deep).contains("vault_rule")
    expect ann.delete("/vocabularies/vault_words").contains("vault_rule")

    for (prefix, status) in [
      ("vault_place", 200),
      ("vault_place/", 400),
      ("vault_place/b/c/d/e/f/g/h", 409),
    ] {
      expect put_prefix(ann, prefix).status() == status
    }

    texts: [(Str, Str)] = [
      ("a key", key),
      ("a session's token", token),
      ("a key's label", "vault_gateway"),
      ("a rule's name", "vault_rule"),
      ("a label", "vault_label"),
      ("an identifier", "vault_door"),
      ("a vocabulary's name", "vault_words"),
      ("a term", "vault_term"),
      ("a spelling", "vault_spelling"),
      ("a prefix", "vault_place"),
    ]

    for index, (method, pattern) in served_routes() {
      sender = sign_up("sender{index}")  // A new one each time, since some routes sign them out.
      for (_, text) in texts {
        for path in fill_in_path(pattern, [text]) {
          _ = sender.call(method, "{path}?from={text}", "")
          _ = sender.call(method, path, json.object().put("labels", [text]).finish())
        }
      }
    }

    since.check_places_reached(texts, """
      a key: nowhere
      a session's token: nowhere
      a key's label: nowhere
      a rule's name: nowhere
      a label: nowhere
      an identifier: nowhere
      a vocabulary's name: nowhere
      a term: nowhere
      a spelling: nowhere
      a prefix: nowhere
      """)
  })
}

test "each route keeps tenants apart" {
  set_time_limit(5m)
  access_test.run(with_server, set_up_customer)
}

// This sends thousands of generated requests, and fails if one breaks a rule in state.stet, causes
// a panic or gets a 500.
test "no sequence of requests breaks a rule" (seed: request_search.Seed) {
  request_search.run(with_server, seed, set_up_customer)
}

// This runs in two worlds, and Ann acts in only one. Then Bo and a guest try every route, and the
// test fails if they're sent anything different.
test "nobody else can tell what Ann has saved" {
  two_worlds.run(with_server, worlds => {
    (ann, bo) = (set_up_customer("ann").people[0], set_up_customer("bo").people[0])
    outsiders = [bo, anonymous()]
    _ = worlds.secretly(ann, outsiders, () => put_rule(ann, "secret", 2, "*", "secret"))
    _ = worlds.secretly(
      ann,
      outsiders,
      () => put_vocabulary(ann, "secret", `{"secret":["secret"]}`),
    )
    _ = worlds.secretly(ann, outsiders, () => put_prefix(ann, "secret"))
    _ = worlds.secretly(ann, outsiders, () => submit(ann, ["secret label"]))
    for outsider in outsiders {
      _ = change_password(outsider, "ann password", "a fresh secret")
    }
  })
}
