// Which problems are named together, and which wait for an earlier stage.
import server/scenarios
import ../main { with_server }
import ../problem {
  hole_blocked, holes_close, short_crease, thin_rim, too_big_for_sheet, too_tight, uncovered,
  weak_glue,
}
import ../samples { with_value }
import ./steps { new_carton, problems_in, send, sign_up }

with scenarios

test "every weakness is named, but only once there's no other problem" {
  slivers = `{"panels": {"top_right": {"width": 0.5}, "seam": {"width": 0.5}}}`
  with_server(() => {
    ann = sign_up("ann")
    carton = new_carton(ann)
    weak = send(ann, carton, 1, slivers)
    expect weak.status() == 202
    expect problems_in(weak) == [weak_glue(flap: "seam", panel: "left"), short_crease("top_right")]

    open = send(ann, carton, 1, with_value(slivers, "panels.lid.height", "100"))
    expect open.status() == 202 and problems_in(open) == [uncovered("top")]
  })
}

test "a blank that's too big is named with the weaknesses, and only then" {
  changes = `
    {"sheet": {"width": 1400, "height": 1020, "margin": 10, "gap": 3},
      "inside": {"length": 600}, "panels": {"seam": {"width": 4}}}
    `

  with_server(() => {
    ann = sign_up("ann")
    carton = new_carton(ann)
    big = send(ann, carton, 1, changes)
    expect big.status() == 202
    expect problems_in(big)
      == [too_big_for_sheet(1466.5, 441.5), weak_glue(flap: "seam", panel: "left")]

    open = send(ann, carton, 1, with_value(changes, "panels.lid.height", "100"))
    expect open.status() == 202 and problems_in(open) == [uncovered("top")]
  })
}

test "the last stage's seven kinds are named together, in their order" {
  with_server(() => {
    ann = sign_up("ann")
    held = send(ann, new_carton(ann), 1, `
      {"sheet": {"width": 600, "height": 400},
        "panels": {"seam": {"width": 4}, "top_right": {"width": 4, "crease": {"offset": 0}}},
        "holes": {
          "vent": {"width": 10, "height": 10,
            "anchor": {"panel": "right", "edge": "top", "distance": 47, "offset": 25}},
          "drain": {"width": 10, "height": 10,
            "anchor": {"panel": "bottom_right", "edge": "top", "distance": 2, "offset": 10}}}}
      `)
    expect held.status() == 202
    expect problems_in(held) == [
      too_big_for_sheet(646.5, 332.25),
      thin_rim(hole: "drain", panel: "bottom_right"),
      holes_close("right_hand", "vent"),
      weak_glue(flap: "seam", panel: "left"),
      short_crease("top_right"),
      hole_blocked(hole: "drain", flap: "floor_front"),
      too_tight("front", "top_right"),
    ]
  })
}
