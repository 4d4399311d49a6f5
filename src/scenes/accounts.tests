// Gateways' keys, and what ends with a key, a session or an account.
import tasks
import server/scenarios { anonymous, becomes_true, checkpoint, day, stored_rows, wait }
import ../main { with_server }
import ./helpers { add_gateway, log_in, put_rule, sign_up, submit }

with scenarios

test "a gateway submits labels under its tenant's rules, until its key is revoked" {
  with_server(() => {
    ann = sign_up("ann")
    _ = put_rule(ann, "sat", 1, "sat", "site/sat")
    (gateway, key_id) = add_gateway(ann, "roof")
    expect submit(gateway, ["SAT"]).text_at("results.0.identifier") == "site/sat"
    expect ann.get("/keys").text_at("keys.0.label") == "roof"

    expect sign_up("bo").delete("/keys/{key_id}").status() == 404
    expect ann.delete("/keys/{key_id}").status() == 204
    expect submit(gateway, ["SAT"]).status() == 401
    expect submit(anonymous(), ["SAT"]).status() == 401
  })
}

// The label is known, so the batch makes no change, which would check its key again.
test "a key can't outlast being revoked by sending its batch slowly" {
  with_server(() => {
    ann = sign_up("ann")
    (gateway, key_id) = add_gateway(ann, "roof")
    expect submit(gateway.with_slow_body(4s), ["SAT"]).status() == 200
    (batch, revoked) = tasks.all(
      () => submit(gateway.with_slow_body(4s), ["SAT"]),
      () => {
        wait(100ms)
        ann.delete("/keys/{key_id}")
      },
    )

    expect revoked.status() == 204 and batch.status() == 401
  })
}

test "a revoked key's id is logged, but not a key that's sent in place of its id" {
  with_server(() => {
    ann = sign_up("ann")
    created = ann.post("/keys", `{"label":"roof"}`)
    (key, id) = (created.text_at("key"), created.text_at("id"))
    since = checkpoint()
    expect ann.delete("/keys/{key}").status() == 404
    expect ann.delete("/keys/{id}").status() == 204
    expect since.places_reached(key) == [] and since.was_logged("revoked {id}")
  })
}

test "a tenant has 20 sessions, so another login ends the one that was used longest ago" {
  with_server(() => {
    first = sign_up("ann")
    others = List.filled_by(20, _ => log_in("ann"))
    expect first.get("/rules").status() == 401
    for other in others { expect other.get("/rules").status() == 200 }
  })
}

test "a session lasts 30 days, even if it's in use" {
  with_server(() => {
    ann = sign_up("ann")
    wait(day * 30 - 1m)
    expect ann.get("/rules").status() == 200
    wait(2m)
    expect ann.get("/rules").status() == 401
  })
}

test "a tenant's keys, rules and labels end with their account" {
  with_server(() => {
    ann = sign_up("ann")
    (gateway, _) = add_gateway(ann, "roof")
    _ = put_rule(ann, "sat", 1, "sat", "site/sat")
    _ = submit(gateway, ["SAT"])
    expect stored_rows("rulebooks").size == 1 and stored_rows("labels").size == 1

    expect ann.delete("/me").status() == 204
    expect submit(gateway, ["SAT"]).status() == 401
    expect becomes_true(
      1m,
      () => stored_rows("rulebooks").is_empty() and stored_rows("labels").is_empty(),
    )
  })
}

test "a batch or an edit that races the end of its account leaves no row behind" {
  with_server(() => {
    ann = sign_up("ann")
    (gateway, _) = add_gateway(ann, "roof")
    (batch, edited, left) = simulate(
      only: [],
      () => tasks.all(
        () => submit(gateway, ["SAT"]),
        () => put_rule(ann, "sat", 1, "sat", "sat"),
        () => ann.delete("/me"),
      ),
    )

    expect batch.status() is 200 | 401 and edited.status() is 201 | 401 and left.status() == 204
    expect becomes_true(
      1m,
      () => stored_rows("rulebooks").is_empty() and stored_rows("labels").is_empty(),
    )
  })
}
