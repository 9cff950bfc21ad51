import ./design { Crease, FrontOffset, Panel }
import ./inspection
import ./patterns { fixed }
import ./plane { Edge }
import ./samples { carton, largest_formula }
import ./sizes { Inside, Length }
import ./space { Fold }

test "a panel's corners go counterclockwise from the bottom left" {
  lid = draw(carton()).panels["lid"]
  expect lid.flat.map(spot => (spot.x, spot.y))
    == [(0, 151.5), (200.5, 151.5), (200.5, 272), (0, 272)]
  expect lid.folded.map(point => (point.x, point.y, point.z)) == [
    (-0.25, -0.25, 150.75),
    (200.25, -0.25, 150.75),
    (200.25, 120.25, 150.75),
    (-0.25, 120.25, 150.75),
  ]
}

test "creases and holes are drawn flat and folded" {
  drawing = draw(carton())
  expect drawing.creases.size == 11 and drawing.holes.size == 2
  expect drawing.creases["back"].flat == [Spot { x: 321, y: 0.5 }, Spot { x: 321, y: 151 }]
  expect drawing.creases["back"].folded[1] == Point { x: 200.25, y: 120.25, z: 150.25 }
  expect drawing.holes["right_hand"].flat[2] == Spot { x: 295.5, y: 126 }
  expect drawing.holes["right_hand"].folded[2] == Point { x: 200.25, y: 94.75, z: 125.25 }
}

type Roomy = Length where it >= 100
type Board = Length where it <= 8

// The proofs would also hold if every design were refused.
test "the sample closes at any size, and its hand hole stays 25 below the top" (
  length: Roomy,
  width: Roomy,
  depth: Roomy,
  thickness: Board,
) {
  design = Design { ..carton(), inside: Inside { length, width, depth }, thickness }
  expect inspection.problems_of(design) == []

  drawing = draw(design)
  (wall, hole) = (drawing.panels["right"], drawing.holes["right_hand"])
  expect wall.flat[2].y - hole.flat[2].y == 25 and wall.folded[2].z - hole.folded[2].z == 25
}

test "moving the front moves every folded point, and no flat one" (front_offset: FrontOffset) {
  design = Design { ..carton(), front_offset }
  (before, after) = (draw(carton()), draw(design))
  (x, y, z) =
    (design.measure(front_offset.x), design.measure(front_offset.y), design.measure(front_offset.z))
  for (was, now) in [
    (before.panels, after.panels),
    (before.creases, after.creases),
    (before.holes, after.holes),
  ] {
    expect now.keys() == was.keys()
    for name, drawn in was {
      folded = drawn.folded.map(point => Point { x: point.x + x, y: point.y + y, z: point.z + z })
      expect now[name] == Shape { flat: drawn.flat, folded }
    }
  }
}

// The claims are only about calls that return, so they wouldn't notice an overflow.
test "the longest chain of the largest panels is inspected and drawn" {
  huge = fixed(largest_formula)
  edges = each<List<Edge>>([:right], [:left], [:right, :top], [:left, :bottom])
  folds = each<List<Fold>>([:inward], [:inward, :outward])
  var panels = Map.of_pairs<Name, Panel>([("0", Panel { width: huge, height: huge })])
  for i in 1..200 {
    crease = Crease { parent: "{i - 1}", edge: edges[i % edges.size], fold: folds[i % folds.size] }
    panels["{i}"] = Panel { width: huge, height: huge, crease, glued_to: "0" }
  }

  inside = Inside { length: 10_000, width: 10_000, depth: 10_000 }
  front_offset = FrontOffset { x: huge, y: huge, z: huge }
  design = Design { inside, thickness: 10_000, panels, front_offset }
  expect inspection.problems_of(design).any(problem => problem is :uncovered(_))
  expect draw(design).panels.size == 200
}
