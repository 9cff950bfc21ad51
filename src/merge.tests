import json
import ./patches { named_in }
import ./problem { HoleInPanel }
import ./samples { carton, carton_with, edit_of, standard_sheet, with_value }

// Two people start from the sample, and the first one's changes are already accepted.
fn after_both(first: Str, second: Str) -> Verdict {
  judge(carton(), carton_with(first), carton_with(second), named_in(json.parse(second).root()))
}

fn accepted(design: Design) -> Verdict {
  :passed(passed) = inspection.inspect(design) else panic("the test's design has problems")
  :accepted(passed)
}

fn held_for_conflict(field: Str) -> Verdict { :held([:conflict(Conflict { field })]) }

const add_vent = `
  {"holes": {"vent": {"width": 9, "height": 9,
    "anchor": {"panel": "lid", "edge": "top", "distance": 9, "offset": 9}}}}
  `

test "new dimensions and a changed flap are both kept, in either order" {
  (sales, designer) = (`{"inside": {"length": 300}}`, `{"panels": {"seam": {"width": 20}}}`)
  both = accepted(carton_with(`{"inside": {"length": 300}, "panels": {"seam": {"width": 20}}}`))
  expect after_both(sales, designer) == both
  expect after_both(designer, sales) == both
}

test "different fields of one part are merged" {
  expect after_both(
    `{"holes": {"left_hand": {"width": 60}}}`,
    `{"holes": {"left_hand": {"height": 30}}}`,
  ) == accepted(carton_with(`{"holes": {"left_hand": {"width": 60, "height": 30}}}`))
}

test "each part of the front's offset is a field of its own" {
  (mine, theirs) = (each("x", "y", "z"), each("x", "y", "z"))

  // In this board, both formulas come to 0.
  (one_zero, another_zero) = (`"thickness - 0.5"`, `"2*thickness - 1"`)
  first = edit_of("front_offset.{theirs}", one_zero)
  verdict = after_both(first, edit_of("front_offset.{mine}", another_zero))
  if mine == theirs {
    expect verdict == held_for_conflict("front_offset.{mine}")
  } else {
    expect verdict == accepted(carton_with(with_value(first, "front_offset.{mine}", another_zero)))
  }
}

test "an addition and a removal are both kept" {
  both = accepted(carton_with(with_value(add_vent, "holes.left_hand", "null")))
  expect after_both(add_vent, `{"holes": {"left_hand": null}}`) == both
  expect after_both(`{"holes": {"left_hand": null}}`, add_vent) == both
}

test "the same change from both is no conflict" {
  change = each(`{"thickness": 1}`, `{"panels": {"top_left": null}}`)
  expect after_both(change, change) == accepted(carton_with(change))
}

test "different values for one field conflict" {
  expect after_both(`{"inside": {"depth": 100}}`, `{"inside": {"depth": 90}}`)
    == held_for_conflict("inside.depth")
}

test "a change to a part conflicts with its removal" {
  (changed, removed) =
    (`{"panels": {"top_left": {"height": 30}}}`, `{"panels": {"top_left": null}}`)
  expect after_both(changed, removed) == held_for_conflict("panels.top_left")
  expect after_both(removed, changed) == held_for_conflict("panels.top_left")
}

test "two different parts with one new name conflict" {
  other_vent = `
    {"holes": {"vent": {"width": 8, "height": 8,
      "anchor": {"panel": "lid", "edge": "top", "distance": 8, "offset": 8}}}}
    `
  expect after_both(add_vent, other_vent) == held_for_conflict("holes.vent")
}

test "one person's distance isn't put on another's edge" {
  expect after_both(
    `{"holes": {"left_hand": {"anchor": {"edge": "bottom"}}}}`,
    `{"holes": {"left_hand": {"anchor": {"distance": 30}}}}`,
  ) == held_for_conflict("holes.left_hand.anchor")
}

test "a sheet is one field, so changes to two of its parts conflict" {
  theirs = carton_with(with_value(standard_sheet, "sheet.width", "1500"))
  mine = each(carton_with(with_value(standard_sheet, "sheet.height", "1100")), carton())
  expect judge(carton_with(standard_sheet), theirs, mine, Set.of(["sheet"]))
    == held_for_conflict("sheet")
}

test "edits that each make a carton are held if together they don't" {
  (shallow, lower) =
    (`{"inside": {"depth": 60}}`, `{"holes": {"left_hand": {"anchor": {"distance": 50}}}}`)
  expect after_both(`{}`, shallow) is :accepted(_) and after_both(`{}`, lower) is :accepted(_)
  expect after_both(shallow, lower)
    == :held([:hole_outside(HoleInPanel { hole: "left_hand", panel: "left" })])
}

// A path to a value of the sample, what the sample has there, and something else.
const values: List<(Text, Text, Text)> = [
  ("inside.length", "200", "300"),
  ("inside.width", "120", "130"),
  ("inside.depth", "150", "160"),
  ("thickness", "0.5", "1"),
  ("front_offset.x", "0", "1"),
  ("front_offset.y", "null", "1"),
  ("front_offset.z", "0", "1"),
  ("sheet", "null", `{"width": 1400, "height": 1020}`),
  ("panels.seam.width", "15", "20"),
  ("panels.seam.height", `"depth"`, "100"),
  ("panels.seam.crease", `{"edge": "left"}`, `{"offset": 1}`),
  ("panels.seam.glued_to", `"left"`, "null"),
  ("panels.front.crease", "null", `{"parent": "lid", "edge": "top"}`),
  ("panels.lid.glued_to", "null", `"top_left"`),
  ("holes.left_hand.width", "70", "60"),
  ("holes.left_hand.height", "20", "10"),
  ("holes.left_hand.anchor", `{"distance": 25}`, `{"offset": 30}`),
]

test "any field that's sent as it was conflicts with a change to it, and to no other" {
  (changed, _, other_value) = each(values)
  (sent, base_value, _) = each(values)
  verdict = after_both(edit_of(changed, other_value), edit_of(sent, base_value))
  if sent == changed {
    expect verdict == held_for_conflict(sent)
  } else {
    expect verdict == after_both(edit_of(changed, other_value), `{}`)
  }
}
