// Finds the sides of the contents that the folded panels don't cover.
import ../design { Design }
import ../faults { is_bare, is_open_side, names_side }
import ../guarantees { is_closed_on, is_in_contents, is_wall }
import ../layout { Layout, Placed }
import ../plane { Rect, Span }
import ../problem { OpenSide, Problem }
import ../sizes { half, Mm }
import ../space { Block, Point, Side }

// Flaps lie in layers, so a panel may be this many thicknesses clear of the side that it covers.
const max_layers_beneath = 3

pub fn uncovered_sides(design: Design, layout: Layout) -> List<Problem> {
  claim every side: Side {
    is_closed_on(design, layout, side) or names_side(result, side)
  }

  claim every problem in result { is_open_side(design, layout, problem) }

  var problems = List<Problem>()
  for side in Side.all {
    invariant every problem in problems { is_open_side(design, layout, problem) }

    gap = gap_on(design, layout, side) else continue
    depth = Span.starting(level_of(design, side), 0)
    problems.push(:uncovered(OpenSide { side, gap: Block.extruded(side.axis, depth, gap) }))
  }

  problems
}

fn gap_on(design: Design, layout: Layout, side: Side) -> Rect? {
  claim (result is none) == is_closed_on(design, layout, side)
  claim if result is some(gap) { is_bare(design, layout, side, gap) }

  outline = design.contents().seen_along(side.axis)
  gap = try outline.gap(covers_of(design, layout, side))
  spec corner = Point.in_line_with(gap.corner(), side.axis)
  prove gap.covers(corner.seen_along(side.axis)) and is_in_contents(design, corner)
  gap
}

// The outlines of the panels that lie over a side of the contents.
fn covers_of(design: Design, layout: Layout, side: Side) -> List<Rect> {
  claim every point: Point {
    every cover in result {
      if cover.covers(point.seen_along(side.axis)) {
        any _, panel in layout {
          is_wall(design, panel, side) and panel.pose.is_over(panel.flat, point)
        }
      }
    }
  }

  claim every _, panel in layout {
    if is_wall(design, panel, side) {
      any cover in result {
        every point: Point {
          cover.covers(point.seen_along(side.axis)) == panel.pose.is_over(panel.flat, point)
        }
      }
    }
  }

  var covers = List<Rect>()
  for _, panel in layout {
    if lies_over(design, panel, side) { covers.push(panel.outline()) }
  }

  covers
}

fn lies_over(design: Design, panel: Placed, side: Side) -> Bool {
  claim result == is_wall(design, panel, side)

  offset = panel.level() - level_of(design, side)
  clearance = (if side.is_far { offset } else { -offset }) - half(design.board())
  panel.pose.normal() == side.axis and 0 <= clearance <= design.board() * max_layers_beneath
}

// Where a side of the contents is on its axis.
fn level_of(design: Design, side: Side) -> Mm {
  span = design.contents().along(side.axis)
  if side.is_far { span.to } else { span.from }
}
