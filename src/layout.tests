import json
import ./samples { carton, carton_with, edit_of, rect, with_value }

test "a panel lies beside the edge that it's creased to" {
  layout = lay_out(carton())
  expect layout.size == 12
  expect layout["front"].flat == rect(0, 0, 200.5, 151.5)
  expect layout["right"].flat == rect(200.5, 0.5, 321, 151)
  expect layout["seam"].flat == rect(-15, 0.75, 0, 150.75)
  expect layout["lid"].flat == rect(0, 151.5, 200.5, 272)
  expect layout["floor_back"].flat == rect(321, -60.25, 522, 0)
}

test "a panel may overhang its parent, and the crease is the part that they share" {
  expect lay_out(carton())["back"].hinge
    == Hinge { parent: "right", from: Spot { x: 321, y: 0.5 }, to: Spot { x: 321, y: 151 } }
}

test "panels follow the inside dimensions and the board" {
  layout = lay_out(carton_with(`{"inside": {"length": 300}, "thickness": 2}`))
  expect layout["right"].flat == rect(302, 2, 424, 154)
}

test "a panel that isn't joined to the front is left out" {
  crease = each(
    `null`,
    `{"parent": "missing"}`,
    `{"parent": "lid"}`,
    `{"offset": "length + thickness"}`,
    `{"offset": "-length - thickness"}`,
  )
  layout = lay_out(carton_with(edit_of("panels.lid.crease", crease)))
  expect layout.size == 11 and not layout.has("lid")
}

// Where a panel's bottom left and top right corners land.
fn diagonal(layout: Layout, name: Name) -> List<(Mm, Mm, Mm)> {
  Placed { flat, pose, .. } = layout[name]
  [Spot { x: flat.x.from, y: flat.y.from }, Spot { x: flat.x.to, y: flat.y.to }].map(spot => {
    point = pose.land(spot)
    (point.x, point.y, point.z)
  })
}

test "the panels fold around the contents" {
  layout = lay_out(carton())
  expect diagonal(layout, "front") == [(-0.25, -0.25, -0.75), (200.25, -0.25, 150.75)]
  expect diagonal(layout, "right") == [(200.25, -0.25, -0.25), (200.25, 120.25, 150.25)]
  expect diagonal(layout, "back") == [(200.25, 120.25, -0.75), (-0.75, 120.25, 150.75)]
  expect diagonal(layout, "left") == [(-0.75, 120.25, -0.25), (-0.75, -0.25, 150.25)]
  expect diagonal(layout, "seam") == [(-0.25, 14.75, 0), (-0.25, -0.25, 150)]
  expect diagonal(layout, "lid") == [(-0.25, -0.25, 150.75), (200.25, 120.25, 150.75)]
  expect diagonal(layout, "floor_back") == [(200.25, 60, -0.75), (-0.75, 120.25, -0.75)]
}

test "an outward fold turns a panel away from the contents" {
  layout = lay_out(carton_with(`{"panels": {"lid": {"crease": {"fold": "outward"}}}}`))
  expect diagonal(layout, "lid") == [(-0.25, -0.25, 150.75), (200.25, -120.75, 150.75)]
}

test "a hole keeps its distance from its edge as the panel is resized" {
  (depth, top) = each(("150", Mm(151)), ("61.003", Mm(62.003)))
  design = carton_with(edit_of("inside.depth", depth))
  layout = lay_out(design)
  expect layout["right"].flat.y.to == top
  expect cut_holes(design, layout)["right_hand"].flat == rect(225.5, top - 45, 295.5, top - 25)
}

test "a hole is measured from whichever edge was chosen" {
  (edge, expected) = each(
    ("left", rect(25, 10, 95, 30)),
    ("right", rect(105.5, 10, 175.5, 30)),
    ("bottom", rect(10, 25, 80, 45)),
    ("top", rect(10, 106.5, 80, 126.5)),
  )

  in_front = `{"holes": {"left_hand": {"anchor": {"panel": "front", "offset": 10}}}}`
  design = carton_with(with_value(in_front, "holes.left_hand.anchor.edge", json.quote(edge)))
  expect cut_holes(design, lay_out(design))["left_hand"].flat == expected
}
