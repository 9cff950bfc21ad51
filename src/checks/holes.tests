import json
import ../inspection { found }
import ../problem { hole_outside, holes_close, holes_touch, thin_rim }
import ../samples { with_value }

test "a hole that no longer fits its panel is named" {
  expect found(`{"inside": {"depth": 44.501}}`)
    == [thin_rim(hole: "right_hand", panel: "right"), thin_rim(hole: "left_hand", panel: "left")]

  outside = [
    hole_outside(hole: "right_hand", panel: "right"),
    hole_outside(hole: "left_hand", panel: "left"),
  ]
  expect found(`{"inside": {"depth": 44.5}}`) == outside
  expect found(`{"inside": {"width": 70}}`) == outside
}

test "a hole needs a panel" {
  expect found(`{"holes": {"left_hand": {"anchor": {"panel": "missing"}}}}`)
    == [hole_outside(hole: "left_hand", panel: "missing")]
}

test "holes need board between them" {
  expect found(`{"holes": {"left_hand": {"anchor": {"panel": "right", "distance": 48}}}}`) == []
  expect found(`{"holes": {"left_hand": {"anchor": {"panel": "right", "distance": 45.001}}}}`)
    == [holes_close("left_hand", "right_hand")]
  expect found(`{"holes": {"left_hand": {"anchor": {"panel": "right", "distance": 45}}}}`)
    == [holes_touch("left_hand", "right_hand")]
}

test "a hole needs 3 mm of board toward every border" {
  vent = `
    {"holes": {"vent": {"width": 10, "height": 10,
      "anchor": {"panel": "lid", "distance": 3, "offset": 3}}}}
    `

  edge = each("left", "right", "bottom", "top")
  anchored = with_value(vent, "holes.vent.anchor.edge", json.quote(edge))
  expect found(anchored) == []
  expect found(with_value(anchored, "holes.vent.anchor.distance", "2.999"))
    == [thin_rim(hole: "vent", panel: "lid")]
}

test "two holes need 3 mm between them along just one axis" {
  // They're 3.25 mm apart along the diagonal at the last of these.
  (x, y, is_enough) = each(
    ("63", "50", true),
    ("37", "50", true),
    ("50", "63", true),
    ("61", "37", true),
    ("37.001", "50", false),
    ("50", "62.999", false),
    ("62.3", "62.3", false),
  )

  vents = `
    {"holes": {
      "b": {"width": 10, "height": 10,
        "anchor": {"panel": "lid", "edge": "left", "distance": 50, "offset": 50}},
      "a": {"width": 10, "height": 10, "anchor": {"panel": "lid", "edge": "left"}}}}
    `

  at_x = with_value(vents, "holes.a.anchor.distance", x)
  problems = found(with_value(at_x, "holes.a.anchor.offset", y))
  expect problems == if is_enough { [] } else { [holes_close("a", "b")] }
}

test "holes that are close across a crease have only thin rims" {
  vents = `
    {"holes": {
      "a": {"width": 10, "height": 10,
        "anchor": {"panel": "front", "edge": "top", "distance": 1, "offset": 50}},
      "b": {"width": 10, "height": 10,
        "anchor": {"panel": "lid", "edge": "bottom", "distance": 1, "offset": 50}}}}
    `
  expect found(vents) == [thin_rim(hole: "a", panel: "front"), thin_rim(hole: "b", panel: "lid")]
}
