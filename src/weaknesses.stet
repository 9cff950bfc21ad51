// Finds where a carton that closes would tear, in the last stage of an inspection.
part of inspection

// The least board between a hole and its panel's border, or another hole.
const min_rim: Mm = 3

// The side of the least square over which a flap is glued.
const min_glue: Mm = 5

// The least length that a panel shares with its parent.
const min_crease: Mm = 5

fn weaknesses_of(design: Design, layout: Layout, cutouts: Cutouts) -> List<Problem> {
  proved require every _, panel in layout { has_whole_hinge(layout, panel) }

  claim result.is_empty() == is_sturdy(design, layout, cutouts)
  claim every problem: Problem {
    result.has(problem) == is_weakness(design, layout, cutouts, problem)
  }

  thin_rims(layout, cutouts)
    + close_holes(cutouts)
    + weak_glue(design, layout, cutouts)
    + short_creases(layout)
}

fn thin_rims(layout: Layout, cutouts: Cutouts) -> List<Problem> {
  claim result.is_empty() == has_wide_rims(layout, cutouts)
  claim every problem: Problem { result.has(problem) == is_thin_rim(layout, cutouts, problem) }

  var problems = List<Problem>()
  for name, hole in cutouts {
    invariant every problem: Problem {
      problems.has(problem)
        == (is_thin_rim(layout, cutouts, problem)
          and problem is :thin_rim(named)
          and not _rest.has(named.hole))
    }

    if not layout[hole.panel].flat.contains(hole.flat.grown(min_rim)) {
      problems.push(:thin_rim(HoleInPanel { hole: name, panel: hole.panel }))
    }
  }

  problems
}

fn close_holes(cutouts: Cutouts) -> List<Problem> {
  claim result.is_empty() == keeps_holes_apart(cutouts)
  claim every problem: Problem { result.has(problem) == is_close_pair(cutouts, problem) }

  clashes =
    clashing_pairs(cutouts, (a, b) => a.flat.grown(min_rim).overlaps(b.flat) and a.panel == b.panel)
  clashes.map(holes => Problem.holes_close(TwoHoles { holes }))
}

fn weak_glue(design: Design, layout: Layout, cutouts: Cutouts) -> List<Problem> {
  claim result.is_empty() == is_firmly_glued(design, layout, cutouts)
  claim every problem: Problem {
    result.has(problem) == is_weak_glue(design, layout, cutouts, problem)
  }

  var problems = List<Problem>()
  for name, panel in design.panels {
    invariant every problem: Problem {
      problems.has(problem)
        == (is_weak_glue(design, layout, cutouts, problem)
          and problem is :weak_glue(named)
          and not _rest.has(named.flap))
    }

    target = panel.glued_to else continue
    joint = GlueJoint { flap: name, panel: target }
    if glue_square(design, layout, cutouts, joint) is none { problems.push(:weak_glue(joint)) }
  }

  problems
}

fn glue_square(design: Design, layout: Layout, cutouts: Cutouts, joint: GlueJoint) -> Rect? {
  claim if result is some(square) {
    meet_over(design, layout, cutouts, joint.flap, joint.panel, square)
  }

  claim if result is none {
    every square: Rect {
      not meet_over(design, layout, cutouts, joint.flap, joint.panel, square)
    }
  }

  // Each spot of a square is in line with some point, so `meet_over` covers all of it.
  prove every square: Rect {
    if meet_over(design, layout, cutouts, joint.flap, joint.panel, square) {
      layout.get(joint.flap) is some(flap) and square.covers(square.corner()) and every spot: Spot {
        if square.covers(spot) {
          meet_at(
            design,
            layout,
            cutouts,
            joint.flap,
            joint.panel,
            Point.in_line_with(spot, flap.pose.normal()),
          )
        }
      }
    }
  }

  contact = try contact_at(design, layout, cutouts, joint)
  contact.area.bare_square(min_glue, contact.holes)
}

fn short_creases(layout: Layout) -> List<Problem> {
  proved require every _, panel in layout { has_whole_hinge(layout, panel) }

  claim result.is_empty() == has_long_creases(layout)
  claim every problem: Problem { result.has(problem) == is_short_crease(layout, problem) }

  var problems = List<Problem>()
  for name, panel in layout {
    invariant every problem: Problem {
      problems.has(problem)
        == (is_short_crease(layout, problem)
          and problem is :short_crease(named)
          and not _rest.has(named.panel))
    }

    is_short = panel.hinge is some(hinge) and hinge.length() < min_crease
    prove is_short == not hangs_firmly(layout, panel)
    if is_short { problems.push(:short_crease(OnePanel { panel: name })) }
  }

  problems
}
