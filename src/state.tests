// These tests break each rule in `State.rules` on purpose. The routes never do, so nothing else
// would notice if a rule were weakened or removed.
import server/members

// Returns whether the rules let `user_id` make this edit, starting from a State in which Ann has
// some data.
fn is_allowed(user_id: Str, make_edit: fn(edit State)) -> Bool {
  var before = State {}
  add_tenant(edit before, "ann")
  var after = copy before, tx = saved_state.fake_tx(user_id, Moment.epoch())
  make_edit(edit after)
  saved_state.run_rules(before, after, edit tx)
  tx.broken_rule is none
}

fn add_tenant(edit state: State, tenant: Str) {
  state.rulebooks.put(tenant, Private(tenant, rulebook_of_depths([4])))
  add_labels(edit state, tenant, 1)
}

fn add_labels(edit state: State, tenant: Str, count: Int) {
  for index in 0..count { state.labels.put((tenant, "AHU{index}"), sighting(tenant)) }
}

fn sighting(owner: Str) -> Private<Sighting> {
  Private(owner, Sighting { first_seen: Moment.epoch() })
}

// Returns a new rulebook after each of these depths has been set in turn.
fn rulebook_of_depths(depths: [rulebook.Depth]) -> Rulebook {
  var book = Rulebook()
  for depth in depths { book.set_settings(depth, "") }
  book
}

test "a tenant can change only their own rulebook" {
  edited = rulebook_of_depths([4, 5])
  expect is_allowed("ann", state => state.rulebooks.put("ann", Private("ann", edited)))
  expect not is_allowed("bo", state => state.rulebooks.put("ann", Private("ann", edited)))
  expect not is_allowed("bo", state => state.rulebooks.put("bo", Private("ann", edited)))
  expect not is_allowed("bo", state => state.rulebooks.remove("ann"))
}

test "every edit of a rulebook raises its revision" {
  same_revision = Private("ann", rulebook_of_depths([5]))
  expect not is_allowed("ann", state => state.rulebooks.put("ann", same_revision))
  expect not is_allowed("ann", state => state.rulebooks.put("ann", Private("ann", Rulebook())))
}

// Their revisions would start again, and find the mappings that were cached the first time.
test "a rulebook can't be deleted while its tenant is a member" {
  var before = State {}, joining = saved_state.fake_tx("", Moment.epoch())
  id = members.add_account(edit joining, "ann", members.no_password(), database).id
  add_tenant(edit before, id)

  var tx = saved_state.fake_tx(id, Moment.epoch())
  is_member = each(true, false)
  if is_member { tx.members = joining.members }

  var after = copy before
  after.rulebooks.remove(id)
  saved_state.run_rules(before, after, edit tx)
  expect (tx.broken_rule is none) == not is_member
}

test "a tenant can change only their own labels" {
  expect is_allowed("ann", state => state.labels.remove(("ann", "AHU0")))
  expect not is_allowed("bo", state => state.labels.remove(("ann", "AHU0")))
  expect not is_allowed("bo", state => add_labels(edit state, "ann", 2))
  expect not is_allowed("bo", state => state.labels.put(("bo", "AHU0"), sighting("ann")))
}

test "a tenant has at most 100,000 labels" {
  set_time_limit(120s)
  expect is_allowed("bo", state => add_labels(edit state, "bo", 100_000))
  expect not is_allowed("bo", state => add_labels(edit state, "bo", 100_001))
}

test "a removed member's data is deleted, and nobody else's is" {
  var state = State {}, tx = saved_state.fake_tx("ann", Moment.epoch())
  for tenant in ["ann", "bo"] { add_tenant(edit state, tenant) }
  add_labels(edit state, "ann", 2_500)
  while state.remove_member(edit tx, "ann") {}
  expect state.labels.all().keys() == [("bo", "AHU0")]
  expect state.rulebooks.all().keys() == ["bo"]
}
