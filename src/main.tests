// These tests run the real server on a simulated network, disk and clock.
import json
import tasks
import server/access_test { Customer }
import server/request_search
import server/scenarios {
  TestClient, anonymous, as_user, becomes_true, checkpoint, count_writes_containing, day,
  fill_in_path, power_loss, served_routes, set_disk_fault, start, stored_rows, wait,
}
import server/two_worlds
import ./scenes/helpers {
  add_gateway, answer_for, change_password, log_in, put_prefix, put_rule, put_vocabulary,
  sat_and_vav_rules, send_login, sign_up, sign_up_with, submit, submit_numbered, vav_rule,
}

with scenarios

pub fn with_server(scenario: fn()) { scenarios.run(main, scenario) }

test "a gateway submits labels under its tenant's rules, until its key is revoked" {
  with_server(() => {
    ann = sign_up("ann")
    _ = put_rule(ann, "sat", 1, "sat", "site/sat")
    (gateway, key_id) = add_gateway(ann, "roof")
    expect submit(gateway, ["SAT"]).text_at("results.0.identifier") == "site/sat"
    expect ann.get("/keys").text_at("keys.0.label") == "roof"

    expect sign_up("bo").delete("/keys/{key_id}").status() == 404
    expect ann.delete("/keys/{key_id}").status() == 204
    expect submit(gateway, ["SAT"]).status() == 401
    expect submit(anonymous(), ["SAT"]).status() == 401
  })
}

// The label is known, so the batch makes no change, which would check its key again.
test "a key can't outlast being revoked by sending its batch slowly" {
  with_server(() => {
    ann = sign_up("ann")
    (gateway, key_id) = add_gateway(ann, "roof")
    expect submit(gateway.with_slow_body(4s), ["SAT"]).status() == 200
    (batch, revoked) = tasks.all(
      () => submit(gateway.with_slow_body(4s), ["SAT"]),
      () => {
        wait(100ms)
        ann.delete("/keys/{key_id}")
      },
    )

    expect revoked.status() == 204 and batch.status() == 401
  })
}

test "a revoked key's id is logged, but not a key that's sent in place of its id" {
  with_server(() => {
    ann = sign_up("ann")
    created = ann.post("/keys", `{"label":"roof"}`)
    (key, id) = (created.text_at("key"), created.text_at("id"))
    since = checkpoint()
    expect ann.delete("/keys/{key}").status() == 404
    expect ann.delete("/keys/{id}").status() == 204
    expect since.places_reached(key) == [] and since.was_logged("revoked {id}")
  })
}

test "a tenant's keys, rules and labels end with their account" {
  with_server(() => {
    ann = sign_up("ann")
    (gateway, _) = add_gateway(ann, "roof")
    _ = put_rule(ann, "sat", 1, "sat", "site/sat")
    _ = submit(gateway, ["SAT"])
    expect stored_rows("rulebooks").size == 1 and stored_rows("labels").size == 1

    expect ann.delete("/me").status() == 204
    expect submit(gateway, ["SAT"]).status() == 401
    expect becomes_true(
      1m,
      () => stored_rows("rulebooks").is_empty() and stored_rows("labels").is_empty(),
    )
  })
}

test "a batch or an edit that races the end of its account leaves no row behind" {
  with_server(() => {
    ann = sign_up("ann")
    (gateway, _) = add_gateway(ann, "roof")
    (batch, edited, left) = simulate(
      only: [],
      () => tasks.all(
        () => submit(gateway, ["SAT"]),
        () => put_rule(ann, "sat", 1, "sat", "sat"),
        () => ann.delete("/me"),
      ),
    )

    expect batch.status() is 200 | 401 and edited.status() is 201 | 401 and left.status() == 204
    expect becomes_true(
      1m,
      () => stored_rows("rulebooks").is_empty() and stored_rows("labels").is_empty(),
    )
  })
}

test "a tenant's keys may have 128 requests open, and other callers don't wait for those" {
  with_server(() => {
    (ann, bo) = (sign_up("ann"), sign_up("bo"))
    (gateway, _) = add_gateway(ann, "roof")
    set_disk_fault(:slow(1s))
    (batches, others) = tasks.all(
      () => tasks.map_index(130, i => submit_numbered(gateway, i)),
      () => {
        wait(500ms)
        [ann.get("/settings").status(), bo.get("/settings").status()]
      },
    )

    expect batches.count(reply => reply.status() == 200) == 128
    expect batches.count(reply => reply.status() == 429) == 2
    expect others == [200, 200]
  })
}

test "an old session needs the password to create a key or delete the account" {
  with_server(() => {
    ann = sign_up("ann")
    wait(day)
    expect ann.post("/keys", `{"label":"roof"}`).status() == 403
    expect ann.post("/keys", `{"label":"roof","password":"ann password"}`).status() == 201
    expect ann.delete("/me").status() == 403
    expect ann.call("DELETE", "/me", `{"password":"ann password"}`).status() == 204
  })
}

test "just after joining, a wrong password can't create a key or delete the account" {
  with_server(() => {
    ann = sign_up_with("ann", vav_rule)
    expect ann.call("DELETE", "/me", `{"password":"not the password"}`).status() == 403
    expect ann.post("/keys", `{"label":"roof","password":"not the password"}`).status() == 403
    expect ann.get("/rules").int_at("rules.size") == 1 and ann.get("/keys").int_at("keys.size") == 0

    expect ann.post("/keys", `{"label":"roof","password":"ann password"}`).status() == 201
    expect ann.post("/keys", `{"label":"roof"}`).status() == 201
    expect ann.call("DELETE", "/me", `{"password":"ann password"}`).status() == 204
    expect sign_up("bo").delete("/me").status() == 204
  })
}

// Each route that takes a password, with the rest of a body that it would accept.
const password_routes: [(Str, Str, Str)] = [
  ("DELETE", "/me", ""),
  ("POST", "/keys", `"label":"roof",`),
  ("POST", "/password", `"new_password":"a fresh secret",`),
]

test "on any route and at any age of the session, a wrong password changes nothing" {
  with_server(() => {
    ann = sign_up("ann")
    wait(each(0s, 9m, 11m))
    (method, path, rest) = password_routes[each(0..password_routes.size)]
    (password, status) = each(
      (`"Ann password"`, 403),
      (`"ann password\u0000"`, 403),
      (`""`, 403),
      (json.quote("x".repeat(5_000)), 403),
      ("12345678", 400),
      ("false", 400),
      (`["ann password"]`, 400),
    )
    before = stored_rows()
    expect ann.call(method, path, "\{{rest}\"password\":{password}}").status() == status
    expect stored_rows() == before
  })
}

test "a wrong password can't delete the account, however it's sent" {
  with_server(() => {
    (media_type, body) = each(
      ("text/plain", `{"password":"wrong"}`),
      ("application/x-www-form-urlencoded", `{"password":"wrong"}`),
      ("application/x-www-form-urlencoded", "password=wrong"),
      ("application/x-www-form-urlencoded", "password="),
      (
        "multipart/form-data; boundary=edge",
        "--edge\r\nContent-Disposition: form-data; name=\"password\"\r\n\r\nwrong\r\n--edge--\r\n",
      ),
    )
    ann = sign_up("ann")
    reply = ann.with_header("content-type", media_type).call_with_bytes("DELETE", "/me", body)
    expect reply.status() == 403 and ann.get("/rules").status() == 200
  })
}

test "a new password ends the old one and each earlier session and key, and keeps the data" {
  with_server(() => {
    ann = sign_up_with("ann", sat_and_vav_rules)
    (gateway, _) = add_gateway(ann, "ann_roof")
    bo = sign_up_with("bo", sat_and_vav_rules)
    (bos_gateway, _) = add_gateway(bo, "bo_roof")
    leaver = log_in("ann")
    _ = ann.put("/settings", `{"depth":5,"prefix":"north"}`)
    _ = submit(gateway, ["AHU3 SAT"])
    paths = ["/rules", "/settings", "/labels", "/mapping.csv"]
    before = paths.map(path => ann.get(path).body)

    changed = change_password(ann, "ann password", "a fresh secret")
    expect changed.status() == 200
    renewed = as_user("ann").with_header("authorization", "Bearer {changed.text_at("token")}")
    for _ in 0..2 {
      for client in [ann, leaver, gateway] { expect submit(client, ["AHU3 SAT"]).status() == 401 }
      expect send_login("ann", "ann password").status() == 401
      expect send_login("ann", "a fresh secret").status() == 200
      expect paths.map(path => renewed.get(path).body) == before
      expect renewed.get("/keys").int_at("keys.size") == 0
      for client in [bo, bos_gateway] { expect submit(client, ["AHU3 SAT"]).status() == 200 }

      power_loss()
      start([])
    }

    expect submit(add_gateway(renewed, "new_roof").0, ["AHU3 SAT"]).status() == 200
  })
}

test "a change of password that's refused changes nothing" {
  with_server(() => {
    ann = sign_up_with("ann", sat_and_vav_rules)
    (gateway, _) = add_gateway(ann, "ann_roof")
    (sender, body, status) = each(
      (ann, `{"password":"not her password","new_password":"a fresh secret"}`, 403),
      (ann, `{"password":"not her password","new_password":"not her password"}`, 403),
      (ann, `{"password":"not her password","new_password":"ann password"}`, 403),
      (ann, `{"password":"ann password","new_password":"ann password"}`, 400),
      (ann, `{"new_password":"a fresh secret"}`, 400),
      (ann, `{"password":null,"new_password":"a fresh secret"}`, 400),
      (ann, `{"password":"ann password"}`, 400),
      (ann, `{"password":"ann password","new_password":"short"}`, 400),
      (gateway, `{"password":"ann password","new_password":"a fresh secret"}`, 401),
      (anonymous(), `{"password":"ann password","new_password":"a fresh secret"}`, 401),
    )
    expect sender.post("/password", body).status() == status

    for client in [ann, gateway] { expect submit(client, ["AHU3 SAT"]).status() == 200 }
    expect send_login("ann", "ann password").status() == 200
    expect send_login("ann", "a fresh secret").status() == 401
  })
}

test "a new password is taken just if it would be for joining" {
  with_server(() => {
    ann = sign_up("ann")
    password = each("", "q7-zk!w", "q7-zk!wp", "password", "q7".repeat(2_048), "q7".repeat(2_049))
    joining = json.object().put("name", "bo").put("password", password).finish()
    expected = if anonymous().post("/join", joining).status() == 400 { 400 } else { 200 }
    expect change_password(ann, "ann password", password).status() == expected
  })
}

test "the current password is refused as the new one, however it's sent" {
  with_server(() => {
    password = "café \u{0} secret"
    ann = as_user("ann").with_login(change_password(sign_up("ann"), "ann password", password))
    (gateway, _) = add_gateway(ann, "roof")
    since = checkpoint()
    for reply in [
      change_password(ann, password, password),
      change_password(ann, password, "cafe\u{301} \u{0} secret"),
      ann.post(
        "/password",
        "password=caf%C3%A9+%00+secret&new_password=caf%c3%a9%20%00+secret",
        :form,
      ),
    ] {
      expect reply.status() == 400 and reply.text_at("field") == "new_password"
    }

    expect not since.was_logged("changed their password")
    for client in [ann, gateway] { expect submit(client, ["a"]).status() == 200 }
    different = "password=caf%C3%A9+%00+secret&new_password=caf%C3%A9+%00+Secret"
    expect ann.post("/password", different, :form).status() == 200
  })
}

test "a change of password may be sent in any way that a login may" {
  with_server(() => {
    part = "--edge\r\nContent-Disposition: form-data; name="
    (media_type, body) = each(
      ("text/plain", `{"password":"ann password","new_password":"NEW","other":"\ud800"}`),
      ("application/x-www-form-urlencoded", `{"password":"ann password","new_password":"NEW"}`),
      ("application/x-www-form-urlencoded", "password=ann+password&new_password=NEW&other=1"),
      (
        "multipart/form-data; boundary=edge",
        "{part}\"password\"\r\n\r\nann password\r\n{part}\"new_password\"\r\n\r\nNEW\r\n--edge--\r\n",
      ),
    )
    ann = sign_up("ann").with_header("content-type", media_type)
    for (new, status) in [("ann password", 400), ("a fresh secret", 200)] {
      expect ann.call_with_bytes("POST", "/password", body.replace("NEW", new)).status() == status
    }
  })
}

test "a leaver who logs in or makes a key during a change of password keeps neither" {
  with_server(() => {
    (ann, leaver) = (sign_up("ann"), log_in("ann"))
    (changed, login, created) = simulate(
      only: [],
      () => tasks.all(
        () => change_password(ann, "ann password", "a fresh secret"),
        () => send_login("ann", "ann password"),
        () => leaver.post("/keys", `{"label":"spare","password":"ann password"}`),
      ),
    )

    expect changed.status() == 200
    if login.status() == 200 {
      expect as_user("ann").with_login(login).get("/rules").status() == 401
    }

    if created.status() == 201 {
      key = as_user("spare").with_header("authorization", "Bearer {created.text_at("key")}")
      expect submit(key, []).status() == 401
    }

    expect as_user("ann").with_login(changed).get("/keys").int_at("keys.size") == 0
  })
}

test "of two changes of password that are sent together, just one is made" {
  with_server(() => {
    clients = [sign_up("ann"), log_in("ann")]
    replies = simulate(
      only: [],
      () => tasks.map_index(
        2,
        i => change_password(clients[i], "ann password", "fresh secret {i}"),
      ),
    )

    expect replies.count(reply => reply.status() == 200) == 1
    for i, reply in replies {
      expect (send_login("ann", "fresh secret {i}").status() == 200) == (reply.status() == 200)
    }
  })
}

test "a leaver can't get the new token by repeating the change's idempotency key" {
  with_server(() => {
    ann = sign_up("ann").with_header("idempotency-key", "the-change-of-password")
    expect change_password(ann, "ann password", "a fresh secret").status() == 200
    expect change_password(ann, "ann password", "a fresh secret").status() == 401
  })
}

test "whatever fails, the password, the sessions and the keys end together or not at all" {
  with_server(() => {
    ann = sign_up_with("ann", sat_and_vav_rules)
    (gateway, _) = add_gateway(ann, "ann_roof")
    changed = simulate(() => change_password(ann, "ann password", "a fresh secret"))

    is_changed = send_login("ann", "a fresh secret").status() == 200
    if changed.end is :status(200) { expect is_changed }
    expected = if is_changed { 401 } else { 200 }
    expect send_login("ann", "ann password").status() == expected
    for client in [ann, gateway] { expect submit(client, []).status() == expected }
  })
}

// Runs `meanwhile` while the leaver has 128 requests open to each path. Each gets a byte of its
// body every 5 s, and is opened again when it ends, for a minute or until it gets 401.
fn while_holding_open(leaver: TestClient, paths: [Text], meanwhile: fn()) {
  slow = leaver.with_slow_body(500s).with_timeout(10m)
  until = Clock.monotonic() + 1m
  _ = tasks.all(
    () => tasks.each_index(128 * paths.size, index => {
      while slow.post(paths[index % paths.size], " ".repeat(100)).end is not :status(401) {
        if Clock.monotonic() > until { return }
        wait(1s)
      }
    }),
    () => {
      wait(2s)
      meanwhile()
    },
  )
}

test "a key that trickles its batches stops blocking the other gateways once it has ended" {
  with_server(() => {
    ann = sign_up_with("ann", vav_rule)
    ((leaver, id), (other, _)) = (add_gateway(ann, "leaver"), add_gateway(ann, "roof"))
    is_revoked = each(true, false)
    while_holding_open(leaver, ["/batches"], () => {
      expect submit(other, ["VAV7 Flow"]).status() == 429
      gateway = if is_revoked {
        expect ann.delete("/keys/{id}").status() == 204
        other
      } else {
        changed = change_password(ann, "ann password", "a fresh secret")
        add_gateway(as_user("ann").with_login(changed), "new").0
      }

      wait(30s)
      expect answer_for(gateway, "VAV7 Flow") == "vav7/flow"
    })
  })
}

test "a batch's body may take 15 s to arrive" {
  with_server(() => {
    (gateway, _) = add_gateway(sign_up_with("ann", vav_rule), "roof")
    expect answer_for(gateway.with_slow_body(15s), "VAV7 Flow") == "vav7/flow"
  })
}

test "a session that holds its requests open can't block a change of password, or outlast it" {
  with_server(() => {
    while_holding_open(sign_up_with("ann", vav_rule), ["/batches", "/password"], () => {
      changed = change_password(log_in("ann"), "ann password", "a fresh secret")
      expect changed.status() == 200
      wait(30s)
      expect as_user("ann").with_login(changed).get("/rules").status() == 200
    })
  })
}

test "a body that takes over 25 s gets 408, on any route" {
  with_server(() => {
    slow = sign_up("ann").with_slow_body(27s)
    expect slow.post(each("/batches", "/password", "/login"), " ".repeat(100)).status() == 408
  })
}

test "more keys and logins don't let a tenant keep more bodies open" {
  with_server(() => {
    ann = sign_up("ann")
    replies = tasks.map_index(8, turn => {
      wait(1s * turn)
      (gateway, _) = add_gateway(log_in("ann"), "gateway{turn}")
      tasks.map_index(100, _ => submit(gateway.with_slow_body(20s), ["VAV7 Flow"]).status())
    })

    expect replies.flat_map(statuses => statuses).count(status => status == 200) == 128
    expect replies.flat_map(statuses => statuses).count(status => status == 429) == 800 - 128

    slow = ann.with_slow_body(20s)
    changes = tasks.map_index(10, _ => slow.post("/password", `{"password":"ann password"}`))
    expect changes.map(reply => reply.status()).sorted() == List.filled(8, 400) + [429, 429]
  })
}

test "a session that keeps guessing, on any route, can't block another's change of password" {
  with_server(() => {
    leaver = sign_up("ann")
    (method, path, rest) = password_routes[each(0..password_routes.size)]
    owner_comes = Clock.monotonic() + each(500ms, 4s, 20s, 31s, 5m)
    (_, changed) = tasks.all(
      () => tasks.each_index(4, _ => {
        while Clock.monotonic() < owner_comes + 1m {
          if leaver.call(method, path, "\{{rest}\"password\":\"a guess\"}").status() == 401 {
            return
          }

          wait(1s)
        }
      }),
      () => {
        wait(owner_comes - Clock.monotonic())
        change_password(log_in("ann").with_timeout(15s), "ann password", "a fresh secret")
      },
    )

    expect changed.status() == 200
  })
}

test "a session gets nine wrong passwords and then one every 30 s, and right ones don't count" {
  with_server(() => {
    ann = sign_up("ann")
    right = `{"label":"roof","password":"ann password"}`
    expect tasks.map_index(20, _ => ann.post("/keys", right).status()) == List.filled(20, 201)

    guesses = List.filled_by(10, _ => change_password(ann, "a guess", "a fresh secret").status())
    expect guesses == List.filled(9, 403) + [429]
    expect ann.post("/keys", `{"label":"roof"}`).status() == 201
    wait(30s)
    expect change_password(ann, "ann password", "a fresh secret").status() == 200
  })
}

test "a change of password is logged, but neither password is logged or saved" {
  with_server(() => {
    since = checkpoint()
    (old_one, new_one) = ("vault_old_secret", "vault_new_secret")
    ann = as_user("ann").with_login(anonymous().post("/join", "name=ann&password={old_one}", :form))
    expect change_password(ann, new_one, old_one).status() == 403
    expect change_password(ann, old_one, new_one.repeat(300)).status() == 400
    for body in ["\{\"{old_one}\":\"{new_one}\"}", "\{\"password\":{old_one} {new_one}"] {
      expect ann.post("/password?password={old_one}&new_password={new_one}", body).status() == 400
    }

    expect not since.was_logged("changed their password")
    changed = change_password(ann, old_one, new_one)
    expect since.was_logged("{changed.text_at("id")} changed their password")

    wait(1m)
    for secret in [old_one, new_one, changed.text_at("token")] {
      expect since.places_reached(secret) == [] and count_writes_containing(secret) == 0
    }
  })
}

// This finds each route by itself, and puts each text in its path, its query and its body.
test "whatever a caller sends, no secret and none of a tenant's words are logged" {
  with_server(() => {
    since = checkpoint()
    ann = sign_up("ann")
    token = anonymous().post("/login", "name=ann&password=ann+password", :form).text_at("token")
    key = ann.post("/keys", `{"label":"vault_gateway"}`).text_at("key")
    expect put_rule(ann, "vault_rule", 1, "vault_label", "vault_door").status() == 201
    expect submit(ann, ["vault_label"]).text_at("results.0.identifier") == "vault_door"
    for (terms, status) in [
      (`{"vault_term":["vault_spelling"]}`, 201),
      (`{"vault_term":["vault_spelling"],"other":["vault_spelling"]}`, 400),
      (`{"vault_term/":["vault_spelling"]}`, 400),
      (`{"vault_term":["vault_spelling",1]}`, 400),
      (`{"vault_term":["a"],"vault_term":["b"]}`, 400),
    ] {
      expect put_vocabulary(ann, "vault_words", terms).status() == status
    }

    expect put_rule(ann, "vault_rule", 1, `{p:@vault_words}`, `{p}`).status() == 200
    too_deep = `{"vault_term/b/c/d/e/f/g/h/i":["vault_spelling"]}`
    expect put_vocabulary(ann, "vault_words", too_deep).contains("vault_rule")
    expect ann.delete("/vocabularies/vault_words").contains("vault_rule")

    for (prefix, status) in [
      ("vault_place", 200),
      ("vault_place/", 400),
      ("vault_place/b/c/d/e/f/g/h", 409),
    ] {
      expect put_prefix(ann, prefix).status() == status
    }

    texts: [(Str, Str)] = [
      ("a key", key),
      ("a session's token", token),
      ("a key's label", "vault_gateway"),
      ("a rule's name", "vault_rule"),
      ("a label", "vault_label"),
      ("an identifier", "vault_door"),
      ("a vocabulary's name", "vault_words"),
      ("a term", "vault_term"),
      ("a spelling", "vault_spelling"),
      ("a prefix", "vault_place"),
    ]

    for index, (method, pattern) in served_routes() {
      sender = sign_up("sender{index}")  // A new one each time, since some routes sign them out.
      for (_, text) in texts {
        for path in fill_in_path(pattern, [text]) {
          _ = sender.call(method, "{path}?from={text}", "")
          _ = sender.call(method, path, json.object().put("labels", [text]).finish())
        }
      }
    }

    since.check_places_reached(texts, """
      a key: nowhere
      a session's token: nowhere
      a key's label: nowhere
      a rule's name: nowhere
      a label: nowhere
      an identifier: nowhere
      a vocabulary's name: nowhere
      a term: nowhere
      a spelling: nowhere
      a prefix: nowhere
      """)
  })
}

// Creates one tenant for the next three tests, which find each route by themselves.
fn set_up_customer(name: Str) -> Customer {
  // It's changed there and back, so that the search can replay the first change.
  between =
    as_user(name).with_login(change_password(sign_up(name), "{name} password", "a passing secret"))
  changed = change_password(between, "a passing secret", "{name} password")
  (owner, spare) = (as_user(name).with_login(changed), log_in(name))
  expect put_rule(owner, "{name}_sat", 1, "{name} sat", "{name}/sat").status() == 201
  terms = json.object().put("{name}/temp", ["{name} temp"]).finish()
  for vocabulary in ["{name}_point", "{name}_unused"] {
    expect put_vocabulary(owner, vocabulary, terms).status() == 201
  }

  expect put_rule(owner, "{name}_any", 0, "\{p:@{name}_point}", `{p}`).status() == 201
  expect put_prefix(owner, "{name}_campus").status() == 200
  (gateway, _) = add_gateway(owner, "{name}_gateway")
  (retired, retired_id) = add_gateway(owner, "{name}_retired")
  expect submit(gateway, ["{name} sat", "{name} oat"]).status() == 200
  expect submit(retired, ["{name} rat"]).status() == 200
  Customer {
    people: [owner, gateway],
    refused: [(gateway, "/* except /batches /healthz /join /login")],
    leavers: [
      (spare, spare.new_request("POST", "/logout", "")),
      (retired, owner.new_request("DELETE", "/keys/{retired_id}", "")),
    ],
  }
}

test "each route keeps tenants apart" {
  set_time_limit(5m)
  access_test.run(with_server, set_up_customer)
}

// This sends thousands of generated requests, and fails if one breaks a rule in state.stet, causes
// a panic or gets a 500.
test "no sequence of requests breaks a rule" (seed: request_search.Seed) {
  request_search.run(with_server, seed, set_up_customer)
}

// This runs in two worlds, and Ann acts in only one. Then Bo and a guest try every route, and the
// test fails if they're sent anything different.
test "nobody else can tell what Ann has saved" {
  two_worlds.run(with_server, worlds => {
    (ann, bo) = (set_up_customer("ann").people[0], set_up_customer("bo").people[0])
    outsiders = [bo, anonymous()]
    _ = worlds.secretly(ann, outsiders, () => put_rule(ann, "secret", 2, "*", "secret"))
    _ = worlds.secretly(
      ann,
      outsiders,
      () => put_vocabulary(ann, "secret", `{"secret":["secret"]}`),
    )
    _ = worlds.secretly(ann, outsiders, () => put_prefix(ann, "secret"))
    _ = worlds.secretly(ann, outsiders, () => submit(ann, ["secret label"]))
    for outsider in outsiders {
      _ = change_password(outsider, "ann password", "a fresh secret")
    }
  })
}
