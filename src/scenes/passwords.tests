// Checking a password, changing it, and guessing it.
import json
import tasks
import server/scenarios {
  anonymous, as_user, checkpoint, count_writes_containing, day, power_loss, start, stored_rows,
  wait,
}
import ../main { with_server }
import ./helpers {
  add_gateway, change_password, log_in, sat_and_vav_rules, send_login, sign_up, sign_up_with,
  submit, vav_rule,
}

with scenarios

// Each route that takes a password, with the rest of a body that it would accept.
const password_routes: [(Str, Str, Str)] = [
  ("DELETE", "/me", ""),
  ("POST", "/keys", `"label":"roof",`),
  ("POST", "/password", `"new_password":"a fresh secret",`),
]

// Checking it

test "an old session needs the password to create a key or delete the account" {
  with_server(() => {
    ann = sign_up("ann")
    wait(day)
    expect ann.post("/keys", `{"label":"roof"}`).status() == 403
    expect ann.post("/keys", `{"label":"roof","password":"ann password"}`).status() == 201
    expect ann.delete("/me").status() == 403
    expect ann.call("DELETE", "/me", `{"password":"ann password"}`).status() == 204
  })
}

test "just after joining, a wrong password can't create a key or delete the account" {
  with_server(() => {
    ann = sign_up_with("ann", vav_rule)
    expect ann.call("DELETE", "/me", `{"password":"not the password"}`).status() == 403
    expect ann.post("/keys", `{"label":"roof","password":"not the password"}`).status() == 403
    expect ann.get("/rules").int_at("rules.size") == 1 and ann.get("/keys").int_at("keys.size") == 0

    expect ann.post("/keys", `{"label":"roof","password":"ann password"}`).status() == 201
    expect ann.post("/keys", `{"label":"roof"}`).status() == 201
    expect ann.call("DELETE", "/me", `{"password":"ann password"}`).status() == 204
    expect sign_up("bo").delete("/me").status() == 204
  })
}

test "a null password counts as left out, but one in unfinished JSON doesn't" {
  with_server(() => {
    ann = sign_up_with("ann", vav_rule)
    expect ann.post("/keys", `{"label":"roof","password":null}`).status() == 201
    expect ann.call("DELETE", "/me", `{"password": "wrong"`).status() == 400
    expect ann.get("/rules").int_at("rules.size") == 1
    expect ann.call("DELETE", "/me", `{"password":null}`).status() == 204
  })
}

test "on any route and at any age of the session, a wrong password changes nothing" {
  with_server(() => {
    ann = sign_up("ann")
    wait(each(0s, 9m, 11m))
    (method, path, rest) = password_routes[each(0..password_routes.size)]
    (password, status) = each(
      (`"Ann password"`, 403),
      (`"ann password\u0000"`, 403),
      (`""`, 403),
      (json.quote("x".repeat(5_000)), 403),
      ("12345678", 400),
      ("false", 400),
      (`["ann password"]`, 400),
    )
    before = stored_rows()
    expect ann.call(method, path, "\{{rest}\"password\":{password}}").status() == status
    expect stored_rows() == before
  })
}

test "a wrong password can't delete the account, however it's sent" {
  with_server(() => {
    (media_type, body) = each(
      ("text/plain", `{"password":"wrong"}`),
      ("application/x-www-form-urlencoded", `{"password":"wrong"}`),
      ("application/x-www-form-urlencoded", "password=wrong"),
      ("application/x-www-form-urlencoded", "password="),
      (
        "multipart/form-data; boundary=edge",
        "--edge\r\nContent-Disposition: form-data; name=\"password\"\r\n\r\nwrong\r\n--edge--\r\n",
      ),
    )
    ann = sign_up("ann")
    reply = ann.with_header("content-type", media_type).call_with_bytes("DELETE", "/me", body)
    expect reply.status() == 403 and ann.get("/rules").status() == 200
  })
}

// Changing it

test "a new password ends the old one and each earlier session and key, and keeps the data" {
  with_server(() => {
    ann = sign_up_with("ann", sat_and_vav_rules)
    (gateway, _) = add_gateway(ann, "ann_roof")
    bo = sign_up_with("bo", sat_and_vav_rules)
    (bos_gateway, _) = add_gateway(bo, "bo_roof")
    leaver = log_in("ann")
    _ = ann.put("/settings", `{"depth":5,"prefix":"north"}`)
    _ = submit(gateway, ["AHU3 SAT"])
    paths = ["/rules", "/settings", "/labels", "/mapping.csv"]
    before = paths.map(path => ann.get(path).body)

    changed = change_password(ann, "ann password", "a fresh secret")
    expect changed.status() == 200
    renewed = as_user("ann").with_header("authorization", "Bearer {changed.text_at("token")}")
    for _ in 0..2 {
      for client in [ann, leaver, gateway] { expect submit(client, ["AHU3 SAT"]).status() == 401 }
      expect send_login("ann", "ann password").status() == 401
      expect send_login("ann", "a fresh secret").status() == 200
      expect paths.map(path => renewed.get(path).body) == before
      expect renewed.get("/keys").int_at("keys.size") == 0
      for client in [bo, bos_gateway] { expect submit(client, ["AHU3 SAT"]).status() == 200 }

      power_loss()
      start([])
    }

    expect submit(add_gateway(renewed, "new_roof").0, ["AHU3 SAT"]).status() == 200
  })
}

test "a change of password that's refused changes nothing" {
  with_server(() => {
    ann = sign_up_with("ann", sat_and_vav_rules)
    (gateway, _) = add_gateway(ann, "ann_roof")
    (sender, body, status) = each(
      (ann, `{"password":"not her password","new_password":"a fresh secret"}`, 403),
      (ann, `{"password":"not her password","new_password":"not her password"}`, 403),
      (ann, `{"password":"not her password","new_password":"ann password"}`, 403),
      (ann, `{"password":"ann password","new_password":"ann password"}`, 400),
      (ann, `{"new_password":"a fresh secret"}`, 400),
      (ann, `{"password":null,"new_password":"a fresh secret"}`, 400),
      (ann, `{"password":"ann password"}`, 400),
      (ann, `{"password":"ann password","new_password":"short"}`, 400),
      (gateway, `{"password":"ann password","new_password":"a fresh secret"}`, 401),
      (anonymous(), `{"password":"ann password","new_password":"a fresh secret"}`, 401),
    )
    expect sender.post("/password", body).status() == status

    for client in [ann, gateway] { expect submit(client, ["AHU3 SAT"]).status() == 200 }
    expect send_login("ann", "ann password").status() == 200
    expect send_login("ann", "a fresh secret").status() == 401
  })
}

test "a new password is taken just if it would be for joining" {
  with_server(() => {
    ann = sign_up("ann")
    password = each("", "q7-zk!w", "q7-zk!wp", "password", "q7".repeat(2_048), "q7".repeat(2_049))
    joining = json.object().put("name", "bo").put("password", password).finish()
    expected = if anonymous().post("/join", joining).status() == 400 { 400 } else { 200 }
    expect change_password(ann, "ann password", password).status() == expected
  })
}

test "the current password is refused as the new one, however it's sent" {
  with_server(() => {
    password = "café \u{0} secret"
    ann = as_user("ann").with_login(change_password(sign_up("ann"), "ann password", password))
    (gateway, _) = add_gateway(ann, "roof")
    since = checkpoint()
    for reply in [
      change_password(ann, password, password),
      change_password(ann, password, "cafe\u{301} \u{0} secret"),
      ann.post(
        "/password",
        "password=caf%C3%A9+%00+secret&new_password=caf%c3%a9%20%00+secret",
        :form,
      ),
    ] {
      expect reply.status() == 400 and reply.text_at("field") == "new_password"
    }

    expect not since.was_logged("changed their password")
    for client in [ann, gateway] { expect submit(client, ["a"]).status() == 200 }
    different = "password=caf%C3%A9+%00+secret&new_password=caf%C3%A9+%00+Secret"
    expect ann.post("/password", different, :form).status() == 200
  })
}

test "a change of password may be sent in any way that a login may" {
  with_server(() => {
    part = "--edge\r\nContent-Disposition: form-data; name="
    (media_type, body) = each(
      ("text/plain", `{"password":"ann password","new_password":"NEW","other":"\ud800"}`),
      ("application/x-www-form-urlencoded", `{"password":"ann password","new_password":"NEW"}`),
      ("application/x-www-form-urlencoded", "password=ann+password&new_password=NEW&other=1"),
      (
        "multipart/form-data; boundary=edge",
        "{part}\"password\"\r\n\r\nann password\r\n{part}\"new_password\"\r\n\r\nNEW\r\n--edge--\r\n",
      ),
    )
    ann = sign_up("ann").with_header("content-type", media_type)
    for (new, status) in [("ann password", 400), ("a fresh secret", 200)] {
      expect ann.call_with_bytes("POST", "/password", body.replace("NEW", new)).status() == status
    }
  })
}

test "a change of password is logged, but neither password is logged or saved" {
  with_server(() => {
    since = checkpoint()
    (old_one, new_one) = ("vault_old_secret", "vault_new_secret")
    ann = as_user("ann").with_login(anonymous().post("/join", "name=ann&password={old_one}", :form))
    expect change_password(ann, new_one, old_one).status() == 403
    expect change_password(ann, old_one, new_one.repeat(300)).status() == 400
    for body in ["\{\"{old_one}\":\"{new_one}\"}", "\{\"password\":{old_one} {new_one}"] {
      expect ann.post("/password?password={old_one}&new_password={new_one}", body).status() == 400
    }

    expect not since.was_logged("changed their password")
    changed = change_password(ann, old_one, new_one)
    expect since.was_logged("{changed.text_at("id")} changed their password")

    wait(1m)
    for secret in [old_one, new_one, changed.text_at("token")] {
      expect since.places_reached(secret) == [] and count_writes_containing(secret) == 0
    }
  })
}

// Changing it amid races and faults

test "a leaver who logs in or makes a key during a change of password keeps neither" {
  with_server(() => {
    (ann, leaver) = (sign_up("ann"), log_in("ann"))
    (changed, login, created) = simulate(
      only: [],
      () => tasks.all(
        () => change_password(ann, "ann password", "a fresh secret"),
        () => send_login("ann", "ann password"),
        () => leaver.post("/keys", `{"label":"spare","password":"ann password"}`),
      ),
    )

    expect changed.status() == 200
    if login.status() == 200 {
      expect as_user("ann").with_login(login).get("/rules").status() == 401
    }

    if created.status() == 201 {
      key = as_user("spare").with_header("authorization", "Bearer {created.text_at("key")}")
      expect submit(key, []).status() == 401
    }

    expect as_user("ann").with_login(changed).get("/keys").int_at("keys.size") == 0
  })
}

test "of two changes of password that are sent together, just one is made" {
  with_server(() => {
    clients = [sign_up("ann"), log_in("ann")]
    replies = simulate(
      only: [],
      () => tasks.map_index(
        2,
        i => change_password(clients[i], "ann password", "fresh secret {i}"),
      ),
    )

    expect replies.count(reply => reply.status() == 200) == 1
    for i, reply in replies {
      expect (send_login("ann", "fresh secret {i}").status() == 200) == (reply.status() == 200)
    }
  })
}

test "a leaver can't get the new token by repeating the change's idempotency key" {
  with_server(() => {
    ann = sign_up("ann").with_header("idempotency-key", "the-change-of-password")
    expect change_password(ann, "ann password", "a fresh secret").status() == 200
    expect change_password(ann, "ann password", "a fresh secret").status() == 401
  })
}

test "whatever fails, the password, the sessions and the keys end together or not at all" {
  with_server(() => {
    ann = sign_up_with("ann", sat_and_vav_rules)
    (gateway, _) = add_gateway(ann, "ann_roof")
    changed = simulate(() => change_password(ann, "ann password", "a fresh secret"))

    is_changed = send_login("ann", "a fresh secret").status() == 200
    if changed.end is :status(200) { expect is_changed }
    expected = if is_changed { 401 } else { 200 }
    expect send_login("ann", "ann password").status() == expected
    for client in [ann, gateway] { expect submit(client, []).status() == expected }
  })
}

// Guessing it

test "a session that keeps guessing, on any route, can't block another's change of password" {
  with_server(() => {
    leaver = sign_up("ann")
    (method, path, rest) = password_routes[each(0..password_routes.size)]
    owner_comes = Clock.monotonic() + each(500ms, 4s, 20s, 31s, 5m)
    (_, changed) = tasks.all(
      () => tasks.each_index(4, _ => {
        while Clock.monotonic() < owner_comes + 1m {
          if leaver.call(method, path, "\{{rest}\"password\":\"a guess\"}").status() == 401 {
            return
          }

          wait(1s)
        }
      }),
      () => {
        wait(owner_comes - Clock.monotonic())
        change_password(log_in("ann").with_timeout(15s), "ann password", "a fresh secret")
      },
    )

    expect changed.status() == 200
  })
}

test "a session gets nine wrong passwords and then one every 30 s, and right ones don't count" {
  with_server(() => {
    ann = sign_up("ann")
    right = `{"label":"roof","password":"ann password"}`
    expect tasks.map_index(20, _ => ann.post("/keys", right).status()) == List.filled(20, 201)

    guesses = List.filled_by(10, _ => change_password(ann, "a guess", "a fresh secret").status())
    expect guesses == List.filled(9, 403) + [429]
    expect ann.post("/keys", `{"label":"roof"}`).status() == 201
    wait(30s)
    expect change_password(ann, "ann password", "a fresh secret").status() == 200
  })
}
