// Decides whether a design makes a carton, and says what's wrong if it doesn't.
import ./checks/creases { short_creases }
import ./checks/glue { blocked_holes, missed_glue, weak_joints }
import ./checks/holes { close_holes, stray_holes, thin_rims, touching_holes }
import ./checks/overlaps { blocking_panels, flat_overlaps, folded_overlaps, tight_pairs }
import ./checks/placing { unplaced_panels }
import ./checks/sheet_fit { oversize_blank }
import ./checks/walls { uncovered_sides }
import ./design { Design }
import ./faults {
  is_in_last_stage, is_laid_out, is_real, is_too_large, is_unplaced, is_weakness, names_every_fault,
}
import ./guarantees {
  fits_its_sheet, has_board_around_holes, has_board_between_holes, is_apart_when_flat,
  is_apart_when_folded, is_closed_on, is_glued, is_sturdy, keeps_holes_open, leaves_room_for_board,
  leaves_room_for_contents, makes_a_carton, places_every_panel,
}
import ./layout { cut_holes, lay_out, Cutouts, Layout }
import ./placement {
  hangs_in, has_whole_hinge, is_drawn_as_designed, is_one_piece, lies_as_designed,
}
import ./problem { Problem }
import ./space { Side }

// The most panels that a design may have, and also the most holes. Checks compare every pair.
const max_parts = 200

// A design is accepted if it has no problems.
pub fn problems_of(design: Design) -> List<Problem> {
  claim if result.is_empty() {
    places_every_panel(design, lay_out(design)) and is_one_piece(lay_out(design))
  }

  claim if result.is_empty() { is_apart_when_flat(lay_out(design)) }
  claim if result.is_empty() { is_apart_when_folded(design, lay_out(design)) }
  claim if result.is_empty() { leaves_room_for_contents(design, lay_out(design)) }
  claim if result.is_empty() {
    every side: Side { is_closed_on(design, lay_out(design), side) }
  }

  claim if result.is_empty() {
    is_glued(design, lay_out(design), cut_holes(design, lay_out(design)))
  }

  claim if result.is_empty() {
    has_board_around_holes(design, lay_out(design), cut_holes(design, lay_out(design)))
  }

  claim if result.is_empty() { has_board_between_holes(cut_holes(design, lay_out(design))) }
  claim if result.is_empty() {
    is_sturdy(design, lay_out(design), cut_holes(design, lay_out(design)))
  }

  claim if result.is_empty() {
    keeps_holes_open(design, lay_out(design), cut_holes(design, lay_out(design)))
  }

  claim if result.is_empty() { leaves_room_for_board(design, lay_out(design)) }
  claim if result.is_empty() { fits_its_sheet(design, lay_out(design)) }

  // No design is held without cause, and nothing is named falsely.
  claim if not is_too_large(design)
      and makes_a_carton(design, lay_out(design), cut_holes(design, lay_out(design)))
      and is_sturdy(design, lay_out(design), cut_holes(design, lay_out(design)))
      and keeps_holes_open(design, lay_out(design), cut_holes(design, lay_out(design)))
      and leaves_room_for_board(design, lay_out(design))
      and fits_its_sheet(design, lay_out(design)) {
    result.is_empty()
  }

  claim every problem in result {
    is_real(design, lay_out(design), cut_holes(design, lay_out(design)), problem)
  }

  // Nothing is left out, except for what waits until an earlier stage is right.
  claim if is_too_large(design) { result == [:too_many_parts] }
  claim if not is_too_large(design) {
    every problem: Problem {
      if is_unplaced(design, lay_out(design), problem) { result.has(problem) }
    }
  }

  claim if is_laid_out(design, lay_out(design)) {
    names_every_fault(design, lay_out(design), cut_holes(design, lay_out(design)), result)
  }

  // The last stage's problems are named only if there's no other, and then all of them are.
  claim if not is_too_large(design)
      and makes_a_carton(design, lay_out(design), cut_holes(design, lay_out(design))) {
    every problem: Problem {
      result.has(problem)
        == is_in_last_stage(design, lay_out(design), cut_holes(design, lay_out(design)), problem)
    }
  } else {
    every problem in result {
      not is_in_last_stage(design, lay_out(design), cut_holes(design, lay_out(design)), problem)
    }
  }

  if design.panels.size > max_parts or design.holes.size > max_parts { return [:too_many_parts] }

  layout = lay_out(design)

  // Anything else that's wrong may only be because these panels are missing.
  unplaced = unplaced_panels(design, layout)
  if not unplaced.is_empty() { return unplaced }

  cutouts = cut_holes(design, layout)
  faults = faults_of(design, layout, cutouts)
  if not faults.is_empty() { return faults }

  prove every name, panel in layout { has_whole_hinge(layout, panel) } by {
    prove hangs_in(layout, name)
      and lies_as_designed(design, layout, name)
      and is_drawn_as_designed(design, name, panel)
  }

  oversize_blank(design, layout)
    + weaknesses_of(design, layout, cutouts)
    + blocked_holes(design, layout, cutouts)
    + tight_pairs(design, layout)
}

// A design that has passed. A proof about a change to the store doesn't know what was checked
// before the change began, but it does know this type's claim.
pub type Passed { pub readonly design: Design }
  claim problems_of(@design).is_empty()

pub type Finding = passed(Passed) | refused(List<Problem>)

pub fn inspect(design: Design) -> Finding {
  claim match result {
    :passed(passed) => identical(passed.design, design)
    :refused(problems) => problems == problems_of(design) and not problems.is_empty()
  }

  problems = problems_of(design)
  if problems.is_empty() { :passed(Passed { design }) } else { :refused(problems) }
}

fn faults_of(design: Design, layout: Layout, cutouts: Cutouts) -> List<Problem> {
  claim every problem in result {
    is_real(design, layout, cutouts, problem)
      and not is_in_last_stage(design, layout, cutouts, problem)
  }

  claim names_every_fault(design, layout, cutouts, result)
  claim if makes_a_carton(design, layout, cutouts) { result.is_empty() }
  claim if result.is_empty() and places_every_panel(design, layout) and is_one_piece(layout) {
    makes_a_carton(design, layout, cutouts)
  }

  touching = touching_holes(cutouts)

  // Looking for board between holes that cross each other can take seconds, so glue waits until
  // they're apart.
  glue = if touching.is_empty() { missed_glue(design, layout, cutouts) } else { [] }
  flat_overlaps(layout)
    + folded_overlaps(design, layout)
    + blocking_panels(design, layout)
    + uncovered_sides(design, layout)
    + glue
    + stray_holes(design, layout, cutouts)
    + touching
}

fn weaknesses_of(design: Design, layout: Layout, cutouts: Cutouts) -> List<Problem> {
  proved require every _, panel in layout { has_whole_hinge(layout, panel) }

  claim result.is_empty() == is_sturdy(design, layout, cutouts)
  claim every problem: Problem {
    result.has(problem) == is_weakness(design, layout, cutouts, problem)
  }

  thin_rims(layout, cutouts)
    + close_holes(cutouts)
    + weak_joints(design, layout, cutouts)
    + short_creases(layout)
}
