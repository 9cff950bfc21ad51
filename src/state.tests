// These tests break each rule in `State.rules` on purpose. The routes never do, so nothing else
// would notice if a rule were weakened or removed.
import ./samples { carton, carton_with }

// Returns the rule that's broken if `user_id` makes this edit to Ann's carton, or "" if none is.
// Sam and Sue are on it as sales staff, and Ann has widened the seam since its first revision.
fn broken_rule(user_id: Str, make_edit: fn(edit State)) -> Text {
  var before = State {}
  set_role(edit before, "ann", :designer)
  set_role(edit before, "sam", :sales)
  set_role(edit before, "sue", :sales)
  save(edit before, 1, carton())
  save(edit before, 2, carton_with(`{"panels": {"seam": {"width": 20}}}`))
  var after = copy before, tx = saved_state.fake_tx(user_id, Moment.epoch())
  make_edit(edit after)
  saved_state.run_rules(before, after, edit tx)
  if tx.broken_rule is some(broken) { broken.text() } else { "" }
}

fn save(edit state: State, number: Int, design: Design) {
  state.cartons.put("tea", Private("tea", Carton { title: "Tea", creator: "ann", latest: number }))
  state.revisions.put(("tea", number), Private("tea", Revision {
    design,
    author: "ann",
    at: Moment.epoch(),
  }))
}

test "only a carton's people can change it" {
  rule = "only a carton's people can change it"
  expect broken_rule("ann", state => save(edit state, 3, carton())) == ""
  expect broken_rule("eve", state => save(edit state, 3, carton())) == rule
  held = Private("tea", Edit { base: 1, proposed: carton(), author: "eve", at: Moment.epoch() })
  expect broken_rule("eve", state => state.held.put(("tea", "1"), held)) == rule
  expect broken_rule("eve", state => state.cartons.remove("tea")) == rule
  seat = Private("tea", Seat { name: "eve", role: :designer })
  expect broken_rule("eve", state => state.seats.put(("tea", "eve"), seat)) == rule
}

test "every revision makes a carton that closes" {
  lidless = carton_with(`{"panels": {"lid": null}}`)
  expect broken_rule("ann", state => save(edit state, 3, lidless))
    == "every revision makes a carton that closes"
}

test "a revision is never changed" {
  longer = carton_with(`{"inside": {"length": 300}}`)
  expect broken_rule("ann", state => save(edit state, 1, longer)) == "a revision is never changed"
}

fn set_latest(edit state: State, latest: Int) {
  state.cartons.put("tea", Private("tea", Carton { title: "Renamed", creator: "ann", latest }))
}

test "a carton only moves on to a new revision" {
  expect broken_rule("ann", state => set_latest(edit state, 2)) == ""
  expect broken_rule(each("ann", "sam"), state => set_latest(edit state, each(1, 3)))
    == "a carton only moves on to a new revision"
}

test "sales staff change only the inside dimensions" {
  longer = carton_with(`{"inside": {"length": 300}, "panels": {"seam": {"width": 20}}}`)
  expect broken_rule("sam", state => save(edit state, 3, longer)) == ""

  // The first is a resize of revision 1, which would undo Ann's change.
  other = carton_with(
    each(
      `{"inside": {"length": 300}}`,
      `{"panels": {"seam": {"width": 20}}, "thickness": 1}`,
      `{"panels": {"seam": {"width": 20}}, "front_offset": {"x": "thickness - 0.5"}}`,
      `{"panels": {"seam": {"width": 20}}, "sheet": {"width": 1400, "height": 1020}}`,
      `{"panels": {"seam": {"width": 20}}, "holes": {"left_hand": null}}`,
    )
  )

  expect broken_rule("ann", state => save(edit state, 3, other)) == ""
  expect broken_rule("sam", state => save(edit state, 3, other))
    == "sales staff change only the inside dimensions"
}

fn set_role(edit state: State, name: Str, role: Role) {
  state.seats.put(("tea", name), Private("tea", Seat { name, role }))
}

test "only a designer sets roles or removes others" {
  rule = "only a designer sets roles or removes others"
  expect broken_rule("ann", state => set_role(edit state, "sam", :designer)) == ""
  expect broken_rule("sam", state => set_role(edit state, "sam", :designer)) == rule
  expect broken_rule("sam", state => set_role(edit state, "eve", :sales)) == rule
  expect broken_rule("sam", state => state.seats.remove(("tea", "sam"))) == ""
  expect broken_rule("sam", state => state.seats.remove(("tea", "sue"))) == rule
}

test "a carton has a designer" {
  expect broken_rule("ann", state => state.seats.remove(("tea", "ann")))
    == "A carton needs at least one designer."
}

fn create_cartons(edit state: State, count: Int) {
  for i in 0..count {
    state.cartons.put("{i}", Private("{i}", Carton { title: "Tea", creator: "bo", latest: 1 }))
  }
}

fn hold_edits(edit state: State, count: Int) {
  held = Private("tea", Edit { base: 1, proposed: carton(), author: "ann", at: Moment.epoch() })
  for i in 0..count { state.held.put(("tea", "{i}"), held) }
}

test "cartons, revisions and held edits have quotas" {
  expect broken_rule("bo", state => create_cartons(edit state, 10_000)) == ""
  expect broken_rule("bo", state => create_cartons(edit state, 10_001)).contains("too many cartons")
  expect broken_rule("ann", state => save(edit state, 100_000, carton())) == ""
  expect broken_rule("ann", state => save(edit state, 100_001, carton()))
    .contains("too many revisions")
  expect broken_rule("ann", state => hold_edits(edit state, 1_000)) == ""
  expect broken_rule("ann", state => hold_edits(edit state, 1_001)).contains("too many held edits")
}
