// What each problem says about a design. As in guarantees.stet, these are about single points, and
// share none of the arithmetic on rectangles by which the code in checks/ decides.
import ./design { Design, Name }
import ./guarantees {
  are_well_apart, blocks_at, both_claim, extent, fits_its_sheet, fits_on, goes_into, hangs_firmly,
  has_board_around, has_board_between_holes, has_wide_rim, is_closed_on, is_in_board,
  is_in_contents, is_wall, meet_at, meet_over, places_every_panel,
}
import ./layout { Cutouts, Layout }
import ./plane { Rect, Spot }
import ./problem { Problem }
import ./space { Point, Side }

// Whether what the problem says is true. A design alone has no conflict.
pub spec fn is_real(design: Design, layout: Layout, cutouts: Cutouts, problem: Problem) -> Bool {
  (problem is :too_many_parts and is_too_large(design))
    or is_unplaced(design, layout, problem)
    or is_open_side(design, layout, problem)
    or is_missed_glue(design, layout, cutouts, problem)
    or is_in_the_way(design, layout, cutouts, problem)
    or is_plant_problem(design, layout, cutouts, problem)
}

// Glue is left out while holes touch each other.
pub spec fn names_every_closing_problem(
  design: Design,
  layout: Layout,
  cutouts: Cutouts,
  problems: [Problem],
) -> Bool {
  (every side: Side {
    is_closed_on(design, layout, side) or names_side(problems, side)
  })
    and every problem: Problem {
      if is_in_the_way(design, layout, cutouts, problem)
          or (is_missed_glue(design, layout, cutouts, problem)
            and has_board_between_holes(cutouts)) {
        problems.has(problem)
      }
    }
}

// The problem is true, and is about parts that are in the way of something.
spec fn is_in_the_way(design: Design, layout: Layout, cutouts: Cutouts, problem: Problem) -> Bool {
  is_flat_overlap(layout, problem)
    or is_folded_overlap(design, layout, problem)
    or is_blocking(design, layout, problem)
    or is_stray_hole(design, layout, cutouts, problem)
    or is_touching(cutouts, problem)
}

// The problem is true, and is of the last stage, which waits until the design makes a carton.
pub spec fn is_plant_problem(
  design: Design,
  layout: Layout,
  cutouts: Cutouts,
  problem: Problem,
) -> Bool {
  is_oversize(design, layout, problem)
    or is_thin_rim(layout, cutouts, problem)
    or is_close_pair(cutouts, problem)
    or is_weak_glue(design, layout, cutouts, problem)
    or is_short_crease(layout, problem)
    or is_blocked_hole(design, layout, cutouts, problem)
    or is_tight_pair(design, layout, problem)
}

pub spec fn is_too_large(design: Design) -> Bool {
  design.panels.size > 200 or design.holes.size > 200
}

// The other problems are only looked for once this is true.
pub spec fn is_laid_out(design: Design, layout: Layout) -> Bool {
  not is_too_large(design) and places_every_panel(design, layout)
}

// This panel could be the front, and so could another.
pub spec fn has_a_rival(design: Design, name: Name) -> Bool {
  could_be_front(design, name)
    and any other: Name { other != name and could_be_front(design, other) }
}

pub spec fn could_be_front(design: Design, name: Name) -> Bool {
  design.panels.get(name) is some(panel) and panel.crease is none and design.has_size(panel)
}

// `lay_out` claims that it leaves a panel out only if no creases join it to the front. That means
// nothing unless it's clear which panel the front is.
pub spec fn is_unplaced(design: Design, layout: Layout, problem: Problem) -> Bool {
  opaque
  match problem {
    :no_size(named) => design.panels.get(named.panel) is some(panel) and not design.has_size(panel)
    :several_fronts(named) => has_a_rival(design, named.panel)
    :detached(named) => design.panels.get(named.panel) is some(panel)
      and design.has_size(panel)
      and not layout.has(named.panel)
      and every name: Name { not has_a_rival(design, name) }
    else => false
  }
}

// A pair is named once, in alphabetical order.
pub spec fn is_flat_overlap(layout: Layout, problem: Problem) -> Bool {
  opaque
  :overlap_flat(named) = problem else return false
  (first, second) = named.panels
  first < second
    and layout.get(first) is some(a)
    and layout.get(second) is some(b)
    and any spot: Spot { a.flat.covers(spot) and b.flat.covers(spot) }
}

pub spec fn is_folded_overlap(design: Design, layout: Layout, problem: Problem) -> Bool {
  opaque
  :overlap_folded(named) = problem else return false
  (first, second) = named.panels
  first < second
    and layout.get(first) is some(a)
    and layout.get(second) is some(b)
    and any point: Point { both_claim(design, a, b, point) }
}

pub spec fn is_blocking(design: Design, layout: Layout, problem: Problem) -> Bool {
  opaque
  :blocks_contents(named) = problem else return false
  layout.get(named.panel) is some(panel) and any point: Point {
    is_in_contents(design, point) and is_in_board(design, panel, point)
  }
}

// The gap is some of that side of the contents, and no wall is over any of it.
pub spec fn is_open_side(design: Design, layout: Layout, problem: Problem) -> Bool {
  opaque
  :uncovered(open) = problem else return false
  (side, axis) = (open.side, open.side.axis)
  face = if side.is_far { extent(design, axis) } else { 0 }
  open.gap.along(axis).from.units == face == open.gap.along(axis).to.units
    and is_bare(design, layout, side, open.gap.seen_along(axis))
    and not is_closed_on(design, layout, side)
}

pub spec fn is_bare(design: Design, layout: Layout, side: Side, gap: Rect) -> Bool {
  gap.x.from < gap.x.to and gap.y.from < gap.y.to and every point: Point {
    if gap.covers(point.seen_along(side.axis)) {
      (point.on(side.axis) != 0 or is_in_contents(design, point)) and every _, panel in layout {
        not (is_wall(design, panel, side) and panel.pose.is_over(panel.flat, point))
      }
    }
  }
}

pub spec fn names_side(problems: [Problem], side: Side) -> Bool {
  any problem in problems { problem is :uncovered(open) and open.side == side }
}

pub spec fn is_missed_glue(
  design: Design,
  layout: Layout,
  cutouts: Cutouts,
  problem: Problem,
) -> Bool {
  opaque
  :glue_misses(joint) = problem else return false
  design.panels.get(joint.flap) is some(flap)
    and flap.glued_to == some(joint.panel)
    and every point: Point {
      not meet_at(design, layout, cutouts, joint.flap, joint.panel, point)
    }
}

pub spec fn is_stray_hole(
  design: Design,
  layout: Layout,
  cutouts: Cutouts,
  problem: Problem,
) -> Bool {
  opaque
  :hole_outside(named) = problem else return false
  design.holes.get(named.hole) is some(hole)
    and hole.anchor.panel == named.panel
    and not has_board_around(layout, cutouts, named.hole, named.panel)
}

pub spec fn is_touching(cutouts: Cutouts, problem: Problem) -> Bool {
  opaque
  :holes_touch(named) = problem else return false
  (first, second) = named.holes
  first < second
    and cutouts.get(first) is some(a)
    and cutouts.get(second) is some(b)
    and any spot: Spot { a.flat.has(spot) and b.flat.has(spot) }
}

// The pattern doesn't fit its sheet. It would fit the one that's named, and no narrower or lower
// one.
pub spec fn is_oversize(design: Design, layout: Layout, problem: Problem) -> Bool {
  opaque
  :too_big_for_sheet(named) = problem else return false
  sheet = design.sheet else return false
  (width, height) = (named.needs.width.units, named.needs.height.units)
  not fits_its_sheet(design, layout)
    and fits_on(layout, sheet.margin, width, height)
    and not fits_on(layout, sheet.margin, width - 1, height)
    and not fits_on(layout, sheet.margin, width, height - 1)
}

pub spec fn is_thin_rim(layout: Layout, cutouts: Cutouts, problem: Problem) -> Bool {
  opaque
  :thin_rim(named) = problem else return false
  cutouts.get(named.hole) is some(hole)
    and hole.panel == named.panel
    and not has_wide_rim(layout, hole)
}

pub spec fn is_close_pair(cutouts: Cutouts, problem: Problem) -> Bool {
  opaque
  :holes_close(named) = problem else return false
  (first, second) = named.holes
  first < second
    and cutouts.get(first) is some(a)
    and cutouts.get(second) is some(b)
    and a.panel == b.panel
    and not are_well_apart(a, b)
}

pub spec fn is_weak_glue(
  design: Design,
  layout: Layout,
  cutouts: Cutouts,
  problem: Problem,
) -> Bool {
  opaque
  :weak_glue(joint) = problem else return false
  design.panels.get(joint.flap) is some(flap)
    and flap.glued_to == some(joint.panel)
    and every square: Rect {
      not meet_over(design, layout, cutouts, joint.flap, joint.panel, square)
    }
}

pub spec fn is_short_crease(layout: Layout, problem: Problem) -> Bool {
  opaque
  :short_crease(named) = problem else return false
  layout.get(named.panel) is some(panel) and not hangs_firmly(layout, panel)
}

pub spec fn is_blocked_hole(
  design: Design,
  layout: Layout,
  cutouts: Cutouts,
  problem: Problem,
) -> Bool {
  opaque
  :hole_blocked(named) = problem else return false
  cutouts.get(named.hole) is some(hole)
    and any point: Point { blocks_at(design, layout, cutouts, named.flap, hole, point) }
}

pub spec fn is_tight_pair(design: Design, layout: Layout, problem: Problem) -> Bool {
  opaque
  :too_tight(named) = problem else return false
  (first, second) = named.panels
  first < second
    and layout.get(first) is some(a)
    and layout.get(second) is some(b)
    and any point: Point {
      goes_into(design, a, b, point) or goes_into(design, b, a, point)
    }
}
