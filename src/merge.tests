import json
import ./patches { named_in }
import ./problem { HoleInPanel }
import ./samples { carton, carton_with, standard_sheet }

// Two people start from the sample, and the first one's changes are already accepted.
fn after_both(first: Str, second: Str) -> Verdict {
  judge(carton(), carton_with(first), carton_with(second), named_in(json.parse(second).root()))
}

fn accepted(design: Design) -> Verdict {
  :passed(passed) = inspection.inspect(design) else panic("the test's design has problems")
  :accepted(passed)
}

fn conflict_at(field: Str) -> Verdict { :held([:conflict(Conflict { field })]) }

const extra_hole =
  `{"width": 9, "height": 9, "anchor": {"panel": "lid", "edge": "top", "distance": 9, "offset": 9}}`

test "new dimensions and a changed flap are both kept, in either order" {
  (sales, designer) = (`"inside": {"length": 300}`, `"panels": {"seam": {"width": 20}}`)
  both = accepted(carton_with("\{{sales}, {designer}}"))
  expect after_both("\{{sales}}", "\{{designer}}") == both
  expect after_both("\{{designer}}", "\{{sales}}") == both
}

test "different fields of one part are merged" {
  expect after_both(
    `{"holes": {"left_hand": {"width": 60}}}`,
    `{"holes": {"left_hand": {"height": 30}}}`,
  ) == accepted(carton_with(`{"holes": {"left_hand": {"width": 60, "height": 30}}}`))
}

test "each part of the front's offset is a field of its own" {
  (mine, theirs) = (each("x", "y", "z"), each("x", "y", "z"))

  // In this board, both formulas come to 0.
  first = "{json.quote(theirs)}: {json.quote("thickness - 0.5")}"
  second = "{json.quote(mine)}: {json.quote("2*thickness - 1")}"
  verdict = after_both(offset_by(first), offset_by(second))
  if mine == theirs {
    expect verdict == conflict_at("front_offset.{mine}")
  } else {
    expect verdict == accepted(carton_with(offset_by("{first}, {second}")))
  }
}

fn offset_by(members: Str) -> Text { `{"front_offset": {` + members + "}}" }

test "an addition and a removal are both kept" {
  added = `{"holes": {"vent": ` + extra_hole + "}}"
  both = accepted(carton_with(`{"holes": {"left_hand": null, "vent": ` + extra_hole + "}}"))
  expect after_both(added, `{"holes": {"left_hand": null}}`) == both
  expect after_both(`{"holes": {"left_hand": null}}`, added) == both
}

test "the same change from both is no conflict" {
  change = each(`{"thickness": 1}`, `{"panels": {"top_left": null}}`)
  expect after_both(change, change) == accepted(carton_with(change))
}

test "different values for one field conflict" {
  expect after_both(`{"inside": {"depth": 100}}`, `{"inside": {"depth": 90}}`)
    == conflict_at("inside.depth")
}

test "a change to a part conflicts with its removal" {
  (changed, removed) =
    (`{"panels": {"top_left": {"height": 30}}}`, `{"panels": {"top_left": null}}`)
  expect after_both(changed, removed) == conflict_at("panels.top_left")
  expect after_both(removed, changed) == conflict_at("panels.top_left")
}

test "two different parts with one new name conflict" {
  vent = `{"holes": {"vent": ` + extra_hole + "}}"
  expect after_both(vent, vent.replace("9", "8")) == conflict_at("holes.vent")
}

test "one person's distance isn't put on another's edge" {
  expect after_both(
    `{"holes": {"left_hand": {"anchor": {"edge": "bottom"}}}}`,
    `{"holes": {"left_hand": {"anchor": {"distance": 30}}}}`,
  ) == conflict_at("holes.left_hand.anchor")
}

test "a sheet is one field, so changes to two of its parts conflict" {
  theirs = carton_with(standard_sheet.replace("1400", "1500"))
  mine = each(carton_with(standard_sheet.replace("1020", "1100")), carton())
  expect judge(carton_with(standard_sheet), theirs, mine, Set.of(["sheet"])) == conflict_at("sheet")
}

test "edits that each make a carton are held if together they don't" {
  (shallow, lower) =
    (`{"inside": {"depth": 60}}`, `{"holes": {"left_hand": {"anchor": {"distance": 50}}}}`)
  expect after_both("\{}", shallow) is :accepted(_) and after_both("\{}", lower) is :accepted(_)
  expect after_both(shallow, lower)
    == :held([:hole_outside(HoleInPanel { hole: "left_hand", panel: "left" })])
}

// A path to a value of the sample, what the sample has there, and something else.
const values: List<(Text, Text, Text)> = [
  ("inside.length", "200", "300"),
  ("inside.width", "120", "130"),
  ("inside.depth", "150", "160"),
  ("thickness", "0.5", "1"),
  ("front_offset.x", "0", "1"),
  ("front_offset.y", "null", "1"),
  ("front_offset.z", "0", "1"),
  ("sheet", "null", `{"width": 1400, "height": 1020}`),
  ("panels.seam.width", "15", "20"),
  ("panels.seam.height", `"depth"`, "100"),
  ("panels.seam.crease", `{"edge": "left"}`, `{"offset": 1}`),
  ("panels.seam.glued_to", `"left"`, "null"),
  ("panels.front.crease", "null", `{"parent": "lid", "edge": "top"}`),
  ("panels.lid.glued_to", "null", `"top_left"`),
  ("holes.left_hand.width", "70", "60"),
  ("holes.left_hand.height", "20", "10"),
  ("holes.left_hand.anchor", `{"distance": 25}`, `{"offset": 30}`),
]

test "any field that's sent as it was conflicts with a change to it, and to no other" {
  (changed, _, other_value) = each(values)
  (sent, base_value, _) = each(values)
  verdict = after_both(samples.edit_of(changed, other_value), samples.edit_of(sent, base_value))
  if sent == changed {
    expect verdict == conflict_at(sent)
  } else {
    expect verdict == after_both(samples.edit_of(changed, other_value), `{}`)
  }
}
