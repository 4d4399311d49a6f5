// Reusing a label's result, and never using a stale one.
import tasks
import server/cached
import server/scenarios { wait }
import ../main { with_server }
import ./helpers { add_gateway, put_rule, sign_up, submit }

with scenarios

test "a label is worked out once, until its own tenant edits a rule" {
  with_server(() => {
    (ann, bo) = (sign_up("ann"), sign_up("bo"))
    _ = put_rule(ann, "sat", 1, "sat", "first")
    _ = put_rule(bo, "sat", 1, "sat", "other")
    for _ in 0..2 {
      expect submit(ann, ["SAT", "SAT"]).text_at("results.1.identifier") == "first"
    }

    expect cached.Store.add.calls.size == 1

    // Bo sends the same label at the same revision.
    expect submit(bo, ["SAT"]).text_at("results.0.identifier") == "other"
    _ = bo.delete("/rules/sat")
    expect submit(ann, ["SAT"]).text_at("results.0.identifier") == "first"
    expect cached.Store.add.calls.size == 2

    _ = put_rule(ann, "sat", 1, "sat", "second")
    expect submit(ann, ["SAT"]).text_at("results.0.identifier") == "second"
  })
}

test "a batch that races an edit sees all of it or none, and later ones see it" {
  with_server(() => {
    ann = sign_up("ann")
    (gateway, _) = add_gateway(ann, "roof")
    _ = put_rule(ann, "all", 1, "*", "revision1")
    (first, _, second) = simulate(
      only: [],
      () => tasks.all(
        () => submit(gateway, ["a", "b"]),
        () => put_rule(ann, "all", 1, "*", "revision2"),
        () => submit(gateway, ["b", "a"]),
      ),
    )

    last = submit(gateway, ["a", "b"])
    expect last.int_at("revision") == 2
    for reply in [first, second, last] {
      for index in 0..2 {
        expect reply.text_at("results.{index}.identifier") == "revision{reply.int_at("revision")}"
      }
    }
  })
}

test "a tenant who joins under a deleted one's name gets none of their mappings" {
  with_server(() => {
    ann = sign_up("ann")
    _ = put_rule(ann, "sat", 1, "sat", "first")
    before = submit(ann, ["SAT", "OAT"])
    expect before.int_at("revision") == 1 and before.text_at("results.0.identifier") == "first"
    expect ann.delete("/me").status() == 204

    wait(each(0s, 1h))  // By the second, the old tenant's rows have been cleaned up.
    newcomer = sign_up("ann")
    expect newcomer.get("/rules").body == `{"revision":0,"rules":[]}`
    _ = put_rule(newcomer, "sat", 1, "sat", "second")
    after = submit(newcomer, ["SAT"])
    expect after.int_at("revision") == 1 and after.text_at("results.0.identifier") == "second"

    wait(1h)
    expect newcomer.get("/mapping.csv?exact=true").body == "label,identifier\r\nSAT,second\r\n"
    expect newcomer.get("/labels").int_at("labels.size") == 1
    expect submit(ann, ["SAT"]).status() == 401
  })
}

// If a batch saw an edit that was then lost, the next edit would take its revision, and with it the
// mappings that the batch had cached.
test "whatever fails, an edit that wasn't saved leaves no mapping behind" {
  with_server(() => {
    ann = sign_up("ann")
    _ = put_rule(ann, "all", 1, "*", "first")
    _ = submit(ann, ["a"])
    (edited, _) = simulate(
      () => tasks.all(
        () => put_rule(ann, "all", 1, "*", "second"),
        () => tasks.map_index(3, _ => submit(ann, ["a"])),
      )
    )

    saved = ann.get("/rules").text_at("rules.0.template")
    if edited.end is :status(200) { expect saved == "second" }
    expect submit(ann, ["a"]).text_at("results.0.identifier") == saved

    expect put_rule(ann, "all", 1, "*", "third").status() == 200
    expect submit(ann, ["a"]).text_at("results.0.identifier") == "third"
  })
}

test "a batch that repeats an idempotency key is mapped under the current rules" {
  with_server(() => {
    ann = sign_up("ann")
    retrying = ann.with_header("idempotency-key", "the-same-batch-each-time")
    for template in ["first", "second"] {
      _ = put_rule(ann, "all", 1, "*", template)
      expect submit(retrying, ["SAT"]).text_at("results.0.identifier") == template
    }
  })
}
