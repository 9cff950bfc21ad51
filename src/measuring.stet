// What someone finds who measures the drawing of an accepted design. Only the points that clients
// are sent come into it, so it doesn't rest on what a layout or a pose means.
import ./design { Design, Hole, Name, Panel }
import ./drawing { Drawing, Shape }
import ./guarantees { extent, is_closed_on, is_in_contents, makes_a_carton, meet_at }
import ./layout { Cutouts, Layout }
import ./placement { is_anchored, is_cut, is_layout_of }
import ./plane { Rect, Span, Spot }
import ./sizes { millionths }
import ./space { Axis, Point, Pose, Side }

pub spec fn measures_up(design: Design, drawing: Drawing) -> Bool {
  opaque
  has_the_same_parts(design, drawing)
    and (every name, panel in design.panels { is_in_place(design, drawing, name, panel) })
    and (every name, hole in design.holes { keeps_its_distance(design, drawing, name, hole) })
    and has_no_overlap(drawing)
    and (every side: Side { covers_side(design, drawing, side) })
    and every name, panel in design.panels {
      if panel.glued_to is some(target) {
        any point: Point { touch_at(design, drawing, name, target, point) }
      }
    }
}

spec fn has_the_same_parts(design: Design, drawing: Drawing) -> Bool {
  every name: Name {
    drawing.panels.has(name) == design.panels.has(name)
      and drawing.holes.has(name) == design.holes.has(name)
  }
}

// The panel has its size, and lies at its offset along the edge that it's creased to.
spec fn is_in_place(design: Design, drawing: Drawing, name: Name, panel: Panel) -> Bool {
  flat = rect_of(drawing.panels.get(name)) else return false
  flat.x.to.units - flat.x.from.units == design.measure(panel.width).units
    and flat.y.to.units - flat.y.from.units == design.measure(panel.height).units
    and if panel.crease is some(crease) {
      rect_of(drawing.panels.get(crease.parent)) is some(parent)
        and parent.borders(crease.edge, flat)
        and parent.offset_of(crease.edge, flat) == design.measure(crease.offset).units
    }
}

spec fn keeps_its_distance(design: Design, drawing: Drawing, name: Name, hole: Hole) -> Bool {
  rect_of(drawing.holes.get(name)) is some(cut)
    and rect_of(drawing.panels.get(hole.anchor.panel)) is some(panel)
    and is_anchored(design, hole, cut, panel)
}

spec fn has_no_overlap(drawing: Drawing) -> Bool {
  every first, a in drawing.panels {
    every second, b in drawing.panels {
      every spot: Spot {
        if rect_of(a) is some(one)
            and rect_of(b) is some(other)
            and one.covers(spot)
            and other.covers(spot) {
          first == second
        }
      }
    }
  }
}

// From any point of the contents, a line toward this side meets a panel that's at most three
// thicknesses clear of it.
spec fn covers_side(design: Design, drawing: Drawing, side: Side) -> Bool {
  every point: Point {
    if is_in_contents(design, point) {
      any _, panel in drawing.panels {
        is_beside(panel, design, side) and is_over(panel, side.axis, point)
      }
    }
  }
}

spec fn is_beside(shape: Shape, design: Design, side: Side) -> Bool {
  level = level_of(shape, side.axis) else return false
  beyond = if side.is_far { level - extent(design, side.axis) } else { -level }
  millionths(design.thickness) <= 2 * beyond <= 7 * millionths(design.thickness)
}

// The two panels are parallel and one thickness apart, and both are in line with the point.
spec fn touch_at(
  design: Design,
  drawing: Drawing,
  first: Name,
  second: Name,
  point: Point,
) -> Bool {
  a = drawing.panels.get(first) else return false
  b = drawing.panels.get(second) else return false
  any axis: Axis {
    level_of(a, axis) is some(one)
      and level_of(b, axis) is some(other)
      and (one - other).abs() == millionths(design.thickness)
      and is_over(a, axis, point)
      and is_over(b, axis, point)
  }
}

// The rectangle between its first and third flat corners.
spec fn rect_of(drawn: Shape?) -> Rect? {
  opaque
  shape = drawn else return none
  [low, _, high, _] = shape.flat else return none
  Rect { x: Span { from: low.x, to: high.x }, y: Span { from: low.y, to: high.y } }
}

// Where it is on this axis, if its four folded corners agree on that.
spec fn level_of(shape: Shape, axis: Axis) -> Int? {
  opaque
  [a, b, c, d] = shape.folded else return none
  if a.on(axis) == b.on(axis) == c.on(axis) == d.on(axis) { a.on(axis) } else { none }
}

// Whether the point is between its folded corners, seen along the axis.
spec fn is_over(shape: Shape, axis: Axis, point: Point) -> Bool {
  opaque
  [a, _, c, _] = shape.folded else return false
  (from, to, spot) = (a.seen_along(axis), c.seen_along(axis), point.seen_along(axis))
  min(from.x, to.x) <= spot.x < max(from.x, to.x)
    and min(from.y, to.y) <= spot.y < max(from.y, to.y)
}

proof fn outlines_measure_up(shape: Shape, rect: Rect, pose: Pose) {
  claim if shape.outlines(rect, pose) {
    rect_of(shape) == some(rect)
      and level_of(shape, pose.normal()) == some(pose.level())
      and every point: Point {
        is_over(shape, pose.normal(), point) == pose.is_over(rect, point)
      }
  }
}

pub proof fn cartons_measure_up(
  design: Design,
  layout: Layout,
  cutouts: Cutouts,
  drawing: Drawing,
) {
  require drawing.shows(layout, cutouts), makes_a_carton(design, layout, cutouts)
  require is_layout_of(design, layout)
  require every name, hole in design.holes { is_cut(design, layout, cutouts, name, hole) }
  require every name, _ in cutouts { design.holes.has(name) }
  claim measures_up(design, drawing)

  shapes_match_parts(layout, cutouts, drawing)
  prove has_the_same_parts(design, drawing)
  prove every name, panel in design.panels { is_in_place(design, drawing, name, panel) }
  prove every name, hole in design.holes { keeps_its_distance(design, drawing, name, hole) }
  prove has_no_overlap(drawing)
  prove every side: Side { covers_side(design, drawing, side) } by {
    prove is_closed_on(design, layout, side)
  }

  prove every first: Name {
    every second: Name {
      every point: Point {
        if meet_at(design, layout, cutouts, first, second, point) {
          touch_at(design, drawing, first, second, point)
        }
      }
    }
  }
}

proof fn shapes_match_parts(layout: Layout, cutouts: Cutouts, drawing: Drawing) {
  require drawing.shows(layout, cutouts)
  claim every name: Name {
    drawing.panels.has(name) == layout.has(name)
      and rect_of(drawing.panels.get(name)) == layout.get(name)?.flat
  }

  claim every name: Name {
    drawing.holes.has(name) == cutouts.has(name)
      and rect_of(drawing.holes.get(name)) == cutouts.get(name)?.flat
  }

  claim every name, panel in layout {
    drawing.panels.get(name) is some(shape)
      and level_of(shape, panel.pose.normal()) == some(panel.pose.level())
      and every point: Point {
        is_over(shape, panel.pose.normal(), point) == panel.pose.is_over(panel.flat, point)
      }
  } by {
    outlines_measure_up(drawing.panels[name], panel.flat, panel.pose)
  }
}
