// Finds board that's in the way in a carton that closes, in the last stage of an inspection.
part of inspection

fn blocked_holes(design: Design, layout: Layout, cutouts: Cutouts) -> List<Problem> {
  claim result.is_empty() == keeps_holes_open(design, layout, cutouts)
  claim every problem: Problem {
    result.has(problem) == is_blocked_hole(design, layout, cutouts, problem)
  }

  var problems = List<Problem>()
  for name, _ in design.panels {
    invariant every problem: Problem {
      problems.has(problem)
        == (is_blocked_hole(design, layout, cutouts, problem)
          and problem is :hole_blocked(named)
          and not _rest.has(named.flap))
    }

    problems.append(holes_blocked_by(design, layout, cutouts, name))
  }

  prove every flap, _ in design.panels {
    every hole, cutout in cutouts {
      problems.has(:hole_blocked(BlockedHole { hole, flap }))
        == any point: Point { blocks_at(design, layout, cutouts, flap, cutout, point) }
    }
  }

  prove if problems.first() is some(first) { is_blocked_hole(design, layout, cutouts, first) }
  problems
}

fn holes_blocked_by(design: Design, layout: Layout, cutouts: Cutouts, name: Name) -> List<Problem> {
  claim every problem: Problem {
    result.has(problem)
      == (is_blocked_hole(design, layout, cutouts, problem)
        and problem is :hole_blocked(named)
        and named.flap == name)
  }

  target = design.panels.get(name)?.glued_to else return []
  (some(flap), some(panel)) = (layout.get(name), layout.get(target)) else return []
  if flap.pose.normal() != panel.pose.normal() { return [] }

  own_holes = holes_in(cutouts, name, flap)
  var problems = List<Problem>()
  for hole_name, hole in cutouts {
    invariant every problem: Problem {
      problems.has(problem)
        == (is_blocked_hole(design, layout, cutouts, problem)
          and problem is :hole_blocked(named)
          and named.flap == name
          and not _rest.has(named.hole))
    }

    if hole.panel != target { continue }
    point = board_over(flap, own_holes, panel.outline_of(hole.flat)) else continue
    prove blocks_at(design, layout, cutouts, name, hole, point)
    problems.push(:hole_blocked(BlockedHole { hole: hole_name, flap: name }))
  }

  problems
}

// Returns a point that's in line with the opening, and where the flap has board.
fn board_over(flap: Placed, own_holes: [Rect], opening: Rect) -> Point? {
  claim if result is some(point) { is_board_over(flap, own_holes, opening, point) }
  claim if result is none {
    every point: Point { not is_board_over(flap, own_holes, opening, point) }
  }

  patch = try flap.outline().common(opening).gap(own_holes)
  Block.extruded(flap.pose.normal(), Span { from: 0, to: 0 }, patch).lowest_corner()
}

spec fn is_board_over(flap: Placed, own_holes: [Rect], opening: Rect, point: Point) -> Bool {
  spot = point.seen_along(flap.pose.normal())
  opening.covers(spot)
    and flap.pose.is_over(flap.flat, point)
    and every hole in own_holes { not hole.covers(spot) }
}

fn tight_pairs(design: Design, layout: Layout) -> List<Problem> {
  claim result.is_empty() == leaves_room_for_board(design, layout)
  claim every problem: Problem {
    result.has(problem) == is_tight_pair(design, layout, problem)
  }

  bodies = bodies_of(design, layout)
  prove every first, a in layout {
    every second, b in layout {
      bodies[first].enters(bodies[second]) == any point: Point { goes_into(design, a, b, point) }
    }
  } by {
    entering_is_exact(design, a, b, bodies[first], bodies[second])
  }

  clashes = clashing_pairs(bodies, (a, b) => a.enters(b) or b.enters(a))
  prove every problem: Problem {
    if is_tight_pair(design, layout, problem) {
      problem is :too_tight(named) and clashes.has(named.panels)
    }
  }

  clashes.map(panels => Problem.too_tight(TwoPanels { panels }))
}

// Its middle may touch the other's face, or lie along the other's border as it does at a crease.
fn Body.enters(self, other: Body) -> Bool {
  @normal != other.normal and @middle.overlaps(other.solid)
}

proof fn entering_is_exact(design: Design, a: Placed, b: Placed, first: Body, second: Body) {
  require is_body_of(design, first, a), is_body_of(design, second, b)
  claim first.enters(second) == any point: Point { goes_into(design, a, b, point) }

  if first.enters(second) {
    prove goes_into(design, a, b, first.middle.meeting(second.solid))
  }
}
