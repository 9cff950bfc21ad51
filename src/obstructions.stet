// Finds board that's in the way in a carton that closes, in the last stage of an inspection.
part of inspection

fn blocked_holes(design: Design, layout: Layout, cutouts: Cutouts) -> List<Problem> {
  claim result.is_empty() == keeps_holes_open(design, layout, cutouts)
  claim every problem: Problem {
    result.has(problem) == is_blocked_hole(design, layout, cutouts, problem)
  }

  var problems = List<Problem>()
  for name, _ in design.panels {
    invariant every problem: Problem {
      problems.has(problem)
        == (is_blocked_hole(design, layout, cutouts, problem)
          and problem is :hole_blocked(named)
          and not _rest.has(named.flap))
    }

    problems.append(holes_blocked_by(design, layout, cutouts, name))
  }

  problems
}

fn holes_blocked_by(design: Design, layout: Layout, cutouts: Cutouts, name: Name) -> List<Problem> {
  claim every problem: Problem {
    result.has(problem)
      == (is_blocked_hole(design, layout, cutouts, problem)
        and problem is :hole_blocked(named)
        and named.flap == name)
  }

  target = design.panels.get(name)?.glued_to else return []
  (some(flap), some(panel)) = (layout.get(name), layout.get(target)) else return []
  if flap.pose.normal() != panel.pose.normal() { return [] }

  own_holes = holes_in(cutouts, name, flap)
  var problems = List<Problem>()
  for hole_name, hole in cutouts {
    invariant every problem: Problem {
      problems.has(problem)
        == (is_blocked_hole(design, layout, cutouts, problem)
          and problem is :hole_blocked(named)
          and named.flap == name
          and not _rest.has(named.hole))
    }

    if hole.panel == target
        and board_over(flap, own_holes, panel.outline_of(hole.flat)) is not none {
      problems.push(:hole_blocked(BlockedHole { hole: hole_name, flap: name }))
    }
  }

  problems
}

// Returns a point that's in line with the opening, and where the flap has board.
fn board_over(flap: Placed, own_holes: [Rect], opening: Rect) -> Point? {
  patch = try flap.outline().common(opening).gap(own_holes)
  Block.extruded(flap.pose.normal(), Span { from: 0, to: 0 }, patch).lowest_corner()
}

fn tight_pairs(design: Design, layout: Layout) -> List<Problem> {
  claim result.is_empty() == leaves_room_for_board(design, layout)
  claim every problem: Problem {
    result.has(problem) == is_tight_pair(design, layout, problem)
  }

  bodies = bodies_of(design, layout)
  clashes = clashing_pairs(bodies, (a, b) => a.enters(b) or b.enters(a))
  clashes.map(panels => Problem.too_tight(TwoPanels { panels }))
}

// Its middle may touch the other's face, or lie along the other's border as it does at a crease.
fn Body.enters(self, other: Body) -> Bool {
  @normal != other.normal and @middle.overlaps(other.solid)
}
