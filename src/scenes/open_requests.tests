// The limits on open requests, and that a leaver who holds theirs open can't keep others out.
import tasks
import server/scenarios { TestClient, anonymous, as_user, set_disk_fault, wait }
import ../main { with_server }
import ./helpers {
  add_gateway, answer_for, change_password, log_in, send_login, sign_up, sign_up_with, submit,
  submit_numbered, vav_rule,
}

with scenarios

// Runs `meanwhile` while the leaver has 128 requests open to each path. Each gets a byte of its
// body every 5 s, and is opened again when it ends, for a minute or until it gets 401.
fn while_holding_open(leaver: TestClient, paths: [Text], meanwhile: fn()) {
  slow = leaver.with_slow_body(500s).with_timeout(10m)
  until = Clock.monotonic() + 1m
  _ = tasks.all(
    () => tasks.each_index(128 * paths.size, index => {
      while slow.post(paths[index % paths.size], " ".repeat(100)).end is not :status(401) {
        if Clock.monotonic() > until { return }
        wait(1s)
      }
    }),
    () => {
      wait(2s)
      meanwhile()
    },
  )
}

test "a tenant's keys may have 128 requests open, and other callers don't wait for those" {
  with_server(() => {
    (ann, bo) = (sign_up("ann"), sign_up("bo"))
    (gateway, _) = add_gateway(ann, "roof")
    set_disk_fault(:slow(1s))
    (batches, others) = tasks.all(
      () => tasks.map_index(130, i => submit_numbered(gateway, i)),
      () => {
        wait(500ms)
        [ann.get("/settings").status(), bo.get("/settings").status()]
      },
    )

    expect batches.count(reply => reply.status() == 200) == 128
    expect batches.count(reply => reply.status() == 429) == 2
    expect others == [200, 200]
  })
}

test "more keys and logins don't let a tenant keep more bodies open" {
  with_server(() => {
    ann = sign_up("ann")
    replies = tasks.map_index(8, turn => {
      wait(1s * turn)
      (gateway, _) = add_gateway(log_in("ann"), "gateway{turn}")
      tasks.map_index(100, _ => submit(gateway.with_slow_body(20s), ["VAV7 Flow"]).status())
    })

    expect replies.flat_map(statuses => statuses).count(status => status == 200) == 128
    expect replies.flat_map(statuses => statuses).count(status => status == 429) == 800 - 128

    slow = ann.with_slow_body(20s)
    changes = tasks.map_index(10, _ => slow.post("/password", `{"password":"ann password"}`))
    expect changes.map(reply => reply.status()).sorted() == List.filled(8, 400) + [429, 429]
  })
}

test "a batch's body may take 15 s to arrive" {
  with_server(() => {
    (gateway, _) = add_gateway(sign_up_with("ann", vav_rule), "roof")
    expect answer_for(gateway.with_slow_body(15s), "VAV7 Flow") == "vav7/flow"
  })
}

test "a body that takes over 25 s gets 408, on any route" {
  with_server(() => {
    slow = sign_up("ann").with_slow_body(27s)
    expect slow.post(each("/batches", "/password", "/login"), " ".repeat(100)).status() == 408
  })
}

test "a key that trickles its batches stops blocking the other gateways once it has ended" {
  with_server(() => {
    ann = sign_up_with("ann", vav_rule)
    ((leaver, id), (other, _)) = (add_gateway(ann, "leaver"), add_gateway(ann, "roof"))
    is_revoked = each(true, false)
    while_holding_open(leaver, ["/batches"], () => {
      expect submit(other, ["VAV7 Flow"]).status() == 429
      gateway = if is_revoked {
        expect ann.delete("/keys/{id}").status() == 204
        other
      } else {
        changed = change_password(ann, "ann password", "a fresh secret")
        add_gateway(as_user("ann").with_login(changed), "new").0
      }

      wait(30s)
      expect answer_for(gateway, "VAV7 Flow") == "vav7/flow"
    })
  })
}

test "a session that holds its requests open can't block a change of password, or outlast it" {
  with_server(() => {
    while_holding_open(sign_up_with("ann", vav_rule), ["/batches", "/password"], () => {
      changed = change_password(log_in("ann"), "ann password", "a fresh secret")
      expect changed.status() == 200
      wait(30s)
      expect as_user("ann").with_login(changed).get("/rules").status() == 200
    })
  })
}

test "a stranger's wrong logins don't start the count afresh, even if they hang up" {
  with_server(() => {
    ann = sign_up("ann")
    while_holding_open(ann, ["/batches"], () => {
      stranger = anonymous().with_timeout(200ms)  // After five guesses, each has to wait longer.
      guesses = List.filled_by(10, _ => stranger.post("/login", "name=ann&password=a+guess", :form))
      expect guesses[0].status() == 401 and guesses.any(guess => guess.end is not :status(_))
      expect submit(ann, []).status() == 429
    })
  })
}

test "a login starts the count afresh, even if its sender hangs up while it's being saved" {
  with_server(() => {
    leaver = sign_up("ann")
    while_holding_open(leaver, ["/batches"], () => {
      set_disk_fault(:slow(1s))
      hasty = anonymous().with_timeout(300ms)
      login = hasty.post("/login", "name=ann&password=ann+password", :form)
      expect login.end is not :status(_)
      wait(3s)
      set_disk_fault(:ok)
      expect submit(leaver, []).status() == 200
    })
  })
}

test "a login that fails on a broken disk doesn't start the count afresh" {
  with_server(() => {
    ann = sign_up("ann")
    while_holding_open(ann, ["/batches"], () => {
      set_disk_fault(:error_after(0))
      expect send_login("ann", "ann password").text_at("error") == "unsure"
      set_disk_fault(:ok)
      expect submit(ann, []).status() == 429
    })
  })
}
