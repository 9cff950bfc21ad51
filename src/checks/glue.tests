import json
import ../inspection { found }
import ../problem { glue_misses, hole_blocked, weak_glue }
import ../samples { edit_of, with_value }

test "a glue flap has to lie against its own panel" {
  // These are far away, at right angles, the flap itself, and not there at all.
  target = each("right", "front", "seam", "missing")
  expect found(edit_of("panels.seam.glued_to", json.quote(target)))
    == [glue_misses(flap: "seam", panel: target)]
}

test "a glue flap misses a panel that's the least bit too far from it" {
  expect found(`{"panels": {"back": {"width": "length + 2*thickness + 0.001"}}}`)
    == [glue_misses(flap: "seam", panel: "left")]
}

test "a glue flap misses a panel that it only reaches the edge of" {
  missed = glue_misses(flap: "seam", panel: "left")
  expect found(`{"panels": {"left": {"width": "width + thickness - 15"}}}`).has(missed)
  expect not found(`{"panels": {"left": {"width": "width + thickness - 14.999"}}}`).has(missed)
}

test "a glue flap misses a panel that has a hole just there" {
  short_seam = `
    {"panels": {"seam": {"height": 130, "crease": {"offset": 10}}, "left": {"width": "width + 2"}}}
    `
  window = `
    {"width": 17, "height": 140,
      "anchor": {"panel": "left", "edge": "right", "distance": 1, "offset": 5}}
    `

  missed = glue_misses(flap: "seam", panel: "left")
  expect not found(short_seam).has(missed)
  expect found(with_value(short_seam, "holes.window", window)).has(missed)
}

test "only the part of a flap that lies against its panel counts toward its square" {
  // The floor flap is 60.25 mm deep, and the flap that it's glued to starts this far back.
  expect found(`{"panels": {"bottom_right": {"width": 20, "crease": {"offset": 55.25}}}}`) == []
  expect found(`{"panels": {"bottom_right": {"width": 20, "crease": {"offset": 55.251}}}}`)
    == [weak_glue(flap: "floor_front", panel: "bottom_right")]
}

test "a glued square may touch the holes of both the flap and its panel" {
  // Between them, these two slots leave a strip 5 mm wide, down the middle of the seam.
  slots = `
    {"holes": {
      "in_flap": {"width": 1, "height": 144,
        "anchor": {"panel": "seam", "edge": "right", "distance": 4, "offset": 3}},
      "in_wall": {"width": 1, "height": 144,
        "anchor": {"panel": "left", "edge": "right", "distance": 10, "offset": 3}}}}
    `

  blocked = hole_blocked(hole: "in_wall", flap: "seam")
  expect found(slots) == [blocked]
  expect found(with_value(slots, "holes.in_wall.anchor.distance", "9.999"))
    == [weak_glue(flap: "seam", panel: "left"), blocked]

  // This seam stops at the wall's slot.
  expect found(with_value(slots, "panels.seam.width", "10")) == []
}

test "each flap is named with each hole that it's over, in just the panel that it's glued to" {
  // Both floor flaps lie over these holes, but only the front one is glued there.
  under_both = `
    {"holes": {
      "a": {"width": 10, "height": 10,
        "anchor": {"panel": "bottom_right", "edge": "top", "distance": 10, "offset": 55}},
      "b": {"width": 10, "height": 10,
        "anchor": {"panel": "bottom_right", "edge": "top", "distance": 30, "offset": 55}}}}
    `
  expect found(under_both)
    == [hole_blocked(hole: "a", flap: "floor_front"), hole_blocked(hole: "b", flap: "floor_front")]

  under_the_back_one = `
    {"holes": {"a": {"width": 10, "height": 10,
      "anchor": {"panel": "bottom_right", "edge": "top", "distance": 10, "offset": 60}}}}
    `
  expect found(under_the_back_one) == []

  in_the_flap_itself = `
    {"holes": {"a": {"width": 9, "height": 9,
      "anchor": {"panel": "seam", "edge": "top", "distance": 50, "offset": 3}}}}
    `
  expect found(in_the_flap_itself) == []
}

test "the board between a flap's own holes still blocks a hole" {
  under_two_holes = `
    {"holes": {
      "a": {"width": 10, "height": 23,
        "anchor": {"panel": "bottom_right", "edge": "top", "distance": 10, "offset": 10}},
      "b": {"width": 10, "height": 10,
        "anchor": {"panel": "floor_front", "edge": "right", "distance": 10, "offset": 40}},
      "c": {"width": 10, "height": 10,
        "anchor": {"panel": "floor_front", "edge": "right", "distance": 23, "offset": 40}}}}
    `
  expect found(under_two_holes) == [hole_blocked(hole: "a", flap: "floor_front")]

  under_one_hole = `
    {"holes": {
      "a": {"width": 10, "height": 23,
        "anchor": {"panel": "bottom_right", "edge": "top", "distance": 10, "offset": 10}},
      "b": {"width": 23, "height": 10,
        "anchor": {"panel": "floor_front", "edge": "right", "distance": 10, "offset": 40}}}}
    `
  expect found(under_one_hole) == []
}
