import json
import ../inspection { problems_of }
import ../layout { lay_out }
import ../samples { carton, carton_with, edit_of, with_value }

fn open_sides(changes: Str) -> List<Side> {
  problems_of(carton_with(changes)).filter_map(problem => {
    if problem is :uncovered(open) { open.side } else { none }
  })
}

test "a slit between two flaps is found, however thin" {
  design =
    carton_with(`{"panels": {"floor_back": {"height": "0.5*width + 0.5*thickness - 0.001"}}}`)
  gap = Block {
    x: Span { from: 49.25, to: 150.25 },
    y: Span { from: 60, to: 60.001 },
    z: Span { from: 0, to: 0 },
  }

  expect problems_of(design) == [:uncovered(OpenSide { side: :bottom, gap })]
}

test "a lid that's missing, folded outward or too short leaves the top uncovered" {
  lid = each(`null`, `{"crease": {"fold": "outward"}}`, `{"height": 120}`)
  expect open_sides(edit_of("panels.lid", lid)) == [:top]
}

test "a design with no panels covers nothing" {
  design = Design { ..carton(), panels: Map(), holes: Map() }
  expect problems_of(design).size == 6
}

test "a side is covered from at most three thicknesses away" {
  // The back wall stays where it is, whatever the width of the contents.
  fixed = `{"panels": {"right": {"width": 120.5}}}`
  expect open_sides(with_value(fixed, "inside.width", "120")) == []
  expect not open_sides(with_value(fixed, "inside.width", "118.5")).has(:back)
  expect open_sides(with_value(fixed, "inside.width", "118.499")).has(:back)
  expect open_sides(with_value(fixed, "inside.width", "120.001")).has(:back)
}

// How many thicknesses there are between each wall and the contents.
type Layers = Int where 0 <= it <= 3
data Room { left: Layers, right: Layers, front: Layers, back: Layers, bottom: Layers, top: Layers }

fn crease_on(parent: Str, edge: Str) -> Text {
  json.object().put("parent", parent).put("edge", edge).finish()
}

fn six_walls(room: Room) -> Design {
  length = json.quote("length + {1 + room.left + room.right}*thickness")
  width = json.quote("width + {1 + room.front + room.back}*thickness")
  depth = json.quote("depth + {1 + room.bottom + room.top}*thickness")
  json.decode_strict<Design>("""
    \{"inside": \{"length": 200, "width": 120, "depth": 150}, "thickness": 0.457,
    "front_offset": \{
      "x": "{(room.right - room.left) * 5}e-1*thickness",
      "y": "-{room.front}*thickness",
      "z": "{(room.top - room.bottom) * 5}e-1*thickness"},
    "panels": \{
      "front": \{"width": {length}, "height": {depth}},
      "left": \{"width": {width}, "height": {depth}, "crease": {crease_on("front", "left")}},
      "right": \{"width": {width}, "height": {depth}, "crease": {crease_on("front", "right")}},
      "bottom": \{"width": {length}, "height": {width}, "crease": {crease_on("front", "bottom")}},
      "top": \{"width": {length}, "height": {width}, "crease": {crease_on("front", "top")}},
      "back": \{"width": {length}, "height": {depth}, "crease": {crease_on("top", "top")}}}}
    """)
}

test "a box is accepted however its spare room is shared among its sides" (room: Room) {
  design = six_walls(room)
  expect problems_of(design) == []

  layout = lay_out(design)
  clearances = Side.all.map(side => {
    (layout[side.name].level() - level_of(design, side)).abs() - half(design.board())
  })

  layers = [room.left, room.right, room.front, room.back, room.bottom, room.top]
  for i, clearance in clearances { expect clearance == design.board() * layers[i] }
}
