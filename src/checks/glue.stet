// Finds glue flaps that miss their panels, have too little to hold, or lie over a hole.
import ../design { Design, Name }
import ../faults { is_blocked_hole, is_missed_glue, is_weak_glue }
import ../guarantees { blocks_at, is_firmly_glued, is_glued, keeps_holes_open, meet_at, meet_over }
import ../layout { Cutouts, Layout, Placed }
import ../plane { Rect, Spot }
import ../problem { BlockedHole, GlueJoint, Problem }
import ../sizes { Mm }
import ../space { Axis, Point }

// The side of the least square over which a flap is glued.
const min_glue: Mm = 5

pub fn missed_glue(design: Design, layout: Layout, cutouts: Cutouts) -> List<Problem> {
  claim result.is_empty() == is_glued(design, layout, cutouts)
  claim every problem: Problem {
    result.has(problem) == is_missed_glue(design, layout, cutouts, problem)
  }

  var problems = List<Problem>()
  for name, panel in design.panels {
    invariant every problem: Problem {
      problems.has(problem)
        == (is_missed_glue(design, layout, cutouts, problem)
          and problem is :glue_misses(named)
          and not _rest.has(named.flap))
    }

    target = panel.glued_to else continue
    joint = GlueJoint { flap: name, panel: target }
    if glue_point(design, layout, cutouts, joint) is none { problems.push(:glue_misses(joint)) }
  }

  problems
}

// Returns a point that's in line with where the flap's face lies right against its panel's, and
// neither has a hole.
fn glue_point(design: Design, layout: Layout, cutouts: Cutouts, joint: GlueJoint) -> Point? {
  claim if result is some(point) {
    meet_at(design, layout, cutouts, joint.flap, joint.panel, point)
  }

  claim if result is none {
    every point: Point {
      not meet_at(design, layout, cutouts, joint.flap, joint.panel, point)
    }
  }

  contact = try contact_at(design, layout, cutouts, joint)
  patch = try contact.area.gap(contact.holes)
  Point.in_line_with(patch.corner(), contact.normal)
}

pub fn weak_joints(design: Design, layout: Layout, cutouts: Cutouts) -> List<Problem> {
  claim result.is_empty() == is_firmly_glued(design, layout, cutouts)
  claim every problem: Problem {
    result.has(problem) == is_weak_glue(design, layout, cutouts, problem)
  }

  var problems = List<Problem>()
  for name, panel in design.panels {
    invariant every problem: Problem {
      problems.has(problem)
        == (is_weak_glue(design, layout, cutouts, problem)
          and problem is :weak_glue(named)
          and not _rest.has(named.flap))
    }

    target = panel.glued_to else continue
    joint = GlueJoint { flap: name, panel: target }
    if glue_square(design, layout, cutouts, joint) is none { problems.push(:weak_glue(joint)) }
  }

  problems
}

fn glue_square(design: Design, layout: Layout, cutouts: Cutouts, joint: GlueJoint) -> Rect? {
  claim if result is some(square) {
    meet_over(design, layout, cutouts, joint.flap, joint.panel, square)
  }

  claim if result is none {
    every square: Rect {
      not meet_over(design, layout, cutouts, joint.flap, joint.panel, square)
    }
  }

  // Each spot of a square is in line with some point, so `meet_over` covers all of it.
  prove every square: Rect {
    if meet_over(design, layout, cutouts, joint.flap, joint.panel, square) {
      layout.get(joint.flap) is some(flap) and square.covers(square.corner()) and every spot: Spot {
        if square.covers(spot) {
          meet_at(
            design,
            layout,
            cutouts,
            joint.flap,
            joint.panel,
            Point.in_line_with(spot, flap.pose.normal()),
          )
        }
      }
    }
  }

  contact = try contact_at(design, layout, cutouts, joint)
  contact.area.bare_square(min_glue, contact.holes)
}

pub fn blocked_holes(design: Design, layout: Layout, cutouts: Cutouts) -> List<Problem> {
  claim result.is_empty() == keeps_holes_open(design, layout, cutouts)
  claim every problem: Problem {
    result.has(problem) == is_blocked_hole(design, layout, cutouts, problem)
  }

  var problems = List<Problem>()
  for name, _ in design.panels {
    invariant every problem: Problem {
      problems.has(problem)
        == (is_blocked_hole(design, layout, cutouts, problem)
          and problem is :hole_blocked(named)
          and not _rest.has(named.flap))
    }

    problems.append(holes_blocked_by(design, layout, cutouts, name))
  }

  prove every flap, _ in design.panels {
    every hole, cutout in cutouts {
      problems.has(:hole_blocked(BlockedHole { hole, flap }))
        == any point: Point { blocks_at(design, layout, cutouts, flap, cutout, point) }
    }
  }

  prove if problems.first() is some(first) { is_blocked_hole(design, layout, cutouts, first) }
  problems
}

fn holes_blocked_by(design: Design, layout: Layout, cutouts: Cutouts, name: Name) -> List<Problem> {
  claim every problem: Problem {
    result.has(problem)
      == (is_blocked_hole(design, layout, cutouts, problem)
        and problem is :hole_blocked(named)
        and named.flap == name)
  }

  target = design.panels.get(name)?.glued_to else return []
  (some(flap), some(panel)) = (layout.get(name), layout.get(target)) else return []
  if flap.pose.normal() != panel.pose.normal() { return [] }

  own_holes = holes_in(cutouts, name, flap)
  var problems = List<Problem>()
  for hole_name, hole in cutouts {
    invariant every problem: Problem {
      problems.has(problem)
        == (is_blocked_hole(design, layout, cutouts, problem)
          and problem is :hole_blocked(named)
          and named.flap == name
          and not _rest.has(named.hole))
    }

    if hole.panel != target { continue }
    point = board_over(flap, own_holes, panel.outline_of(hole.flat)) else continue
    prove blocks_at(design, layout, cutouts, name, hole, point)
    problems.push(:hole_blocked(BlockedHole { hole: hole_name, flap: name }))
  }

  problems
}

// Returns a point that's in line with the opening, and where the flap has board.
fn board_over(flap: Placed, own_holes: [Rect], opening: Rect) -> Point? {
  claim if result is some(point) { is_board_over(flap, own_holes, opening, point) }
  claim if result is none {
    every point: Point { not is_board_over(flap, own_holes, opening, point) }
  }

  patch = try flap.outline().common(opening).gap(own_holes)
  Point.in_line_with(patch.corner(), flap.pose.normal())
}

spec fn is_board_over(flap: Placed, own_holes: [Rect], opening: Rect, point: Point) -> Bool {
  spot = point.seen_along(flap.pose.normal())
  opening.covers(spot)
    and flap.pose.is_over(flap.flat, point)
    and every hole in own_holes { not hole.covers(spot) }
}

// Where a flap and its panel lie face to face, and the holes of both, all seen along `normal`.
data Contact { normal: Axis, area: Rect, holes: List<Rect> }

// Returns none unless the two are parallel, and one thickness apart.
fn contact_at(design: Design, layout: Layout, cutouts: Cutouts, joint: GlueJoint) -> Contact? {
  claim every point: Point {
    meet_at(design, layout, cutouts, joint.flap, joint.panel, point)
      == (result is some(contact)
        and contact.area.covers(point.seen_along(contact.normal))
        and every hole in contact.holes { not hole.covers(point.seen_along(contact.normal)) })
  }

  claim if result is some(contact) {
    layout.get(joint.flap)?.pose.normal() == some(contact.normal)
      and every hole in contact.holes { not hole.is_empty() }
  }

  flap = try layout.get(joint.flap)
  target = try layout.get(joint.panel)
  if flap.pose.normal() != target.pose.normal() { return none }
  if (flap.level() - target.level()).abs() != design.board() { return none }

  Contact {
    normal: flap.pose.normal(),
    area: flap.outline().common(target.outline()),
    holes: holes_in(cutouts, joint.flap, flap) + holes_in(cutouts, joint.panel, target),
  }
}

// The outlines of a folded panel's holes.
fn holes_in(cutouts: Cutouts, name: Name, panel: Placed) -> List<Rect> {
  claim every point: Point {
    every _, cutout in cutouts {
      if cutout.panel == name and panel.pose.is_over(cutout.flat, point) {
        any hole in result { hole.covers(point.seen_along(panel.pose.normal())) }
      }
    }
  }

  claim every point: Point {
    every hole in result {
      if hole.covers(point.seen_along(panel.pose.normal())) {
        any _, cutout in cutouts {
          cutout.panel == name and panel.pose.is_over(cutout.flat, point)
        }
      }
    }
  }

  claim every hole in result { not hole.is_empty() }

  var holes = List<Rect>()
  for _, cutout in cutouts {
    if cutout.panel == name { holes.push(panel.outline_of(cutout.flat)) }
  }

  holes
}
