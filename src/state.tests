// These tests break each rule in `State.rules` on purpose. The routes never do, so nothing else
// would notice if a rule were weakened or removed.

// Returns whether the rules let `user_id` make this edit, starting from a State in which Ann has
// some data.
fn is_allowed(user_id: Str, make_edit: fn(edit State)) -> Bool {
  var before = State {}
  add_tenant(edit before, "ann")
  var after = copy before, tx = saved_state.fake_tx(user_id, Moment.epoch())
  make_edit(edit after)
  saved_state.run_rules(before, after, edit tx)
  tx.broken_rule is none
}

fn add_tenant(edit state: State, tenant: Str) {
  state.rulebooks.put(tenant, Private(tenant, rulebook_of_depths([4])))
}

// Returns a new rulebook after each of these depths has been set in turn.
fn rulebook_of_depths(depths: [rulebook.Depth]) -> Rulebook {
  var book = Rulebook()
  for depth in depths { book.set_depth(depth) }
  book
}

test "a tenant can change only their own rulebook" {
  edited = rulebook_of_depths([4, 5])
  expect is_allowed("ann", state => state.rulebooks.put("ann", Private("ann", edited)))
  expect not is_allowed("bo", state => state.rulebooks.put("ann", Private("ann", edited)))
  expect not is_allowed("bo", state => state.rulebooks.put("bo", Private("ann", edited)))
  expect not is_allowed("bo", state => state.rulebooks.remove("ann"))
}

test "a removed member's data is deleted, and nobody else's is" {
  var state = State {}, tx = saved_state.fake_tx("ann", Moment.epoch())
  for tenant in ["ann", "bo"] { add_tenant(edit state, tenant) }
  state.remove_member(edit tx, "ann")
  expect state.rulebooks.all().keys() == ["bo"]
}
