// These tests break each rule in `State.rules` on purpose. The routes never do, so nothing else
// would notice if a rule were weakened or removed.

// Returns whether the rules let `user_id` make this edit, starting from a State with one carton.
fn is_allowed(user_id: Str, make_edit: fn(edit State)) -> Bool {
  var before = State {}
  before.cartons.put("tea", Private("tea", Carton { title: "Tea", creator: "ann" }))
  var after = copy before, tx = saved_state.fake_tx(user_id, Moment.epoch())
  make_edit(edit after)
  saved_state.run_rules(before, after, edit tx)
  tx.broken_rule is none
}

test "a carton is never removed" {
  expect is_allowed("ann", _ => {})
  expect not is_allowed("ann", state => state.cartons.remove("tea"))
}
