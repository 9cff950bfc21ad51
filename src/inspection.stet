// Decides whether a design is accepted, and says what's wrong if it isn't. It goes through the
// stages that NOTES.md gives, except for conflicts, which merge.stet has looked for already.
//
// A new check needs a case in problem.stet, and its geometry in checks/. Then add it to the same
// stage in three places: what passing means in guarantees.stet, what the problem means in
// faults.stet, and the stage's list below. Saved revisions have passed `closing_problems`, and
// drawings and dies rely on that, so a rule that they may break belongs in `plant_problems`.
import ./checks/creases { short_creases }
import ./checks/glue { blocked_holes, missed_glue, weak_joints }
import ./checks/holes { close_holes, stray_holes, thin_rims, touching_holes }
import ./checks/overlaps { blocking_panels, flat_overlaps, folded_overlaps, tight_pairs }
import ./checks/placing { unplaced_panels }
import ./checks/sheet_fit { oversize_blank }
import ./checks/walls { uncovered_sides }
import ./design { Design }
import ./faults {
  is_laid_out, is_plant_problem, is_real, is_too_large, is_unplaced, names_every_closing_problem,
}
import ./guarantees { makes_a_carton, meets_plant_limits, places_every_panel }
import ./layout { cut_holes, lay_out, Cutouts, Layout }
import ./placement { follows_design, has_whole_hinge, is_one_piece }
import ./problem { Problem }

// The most panels that a design may have, and also the most holes. Checks compare every pair.
const max_parts = 200

// A design is accepted if it has no problems.
pub fn problems_of(design: Design) -> List<Problem> {
  spec panels = lay_out(design)
  spec holes = cut_holes(design, panels)

  // What's accepted has passed every stage.
  claim if result.is_empty() { makes_a_carton(design, panels, holes) }
  claim if result.is_empty() { meets_plant_limits(design, panels, holes) }

  // No design is held without cause, and nothing is named falsely.
  claim if not is_too_large(design)
      and makes_a_carton(design, panels, holes)
      and meets_plant_limits(design, panels, holes) {
    result.is_empty()
  }

  claim every problem in result { is_real(design, panels, holes, problem) }

  // Nothing is left out, except for what waits until an earlier stage is right.
  claim if is_too_large(design) { result == [:too_many_parts] }
  claim if not is_too_large(design) {
    every problem: Problem {
      if is_unplaced(design, panels, problem) { result.has(problem) }
    }
  }

  claim if is_laid_out(design, panels) {
    names_every_closing_problem(design, panels, holes, result)
  }

  // The last stage's problems are named only if there's no other, and then all of them are.
  claim if not is_too_large(design) and makes_a_carton(design, panels, holes) {
    every problem: Problem {
      result.has(problem) == is_plant_problem(design, panels, holes, problem)
    }
  } else {
    every problem in result { not is_plant_problem(design, panels, holes, problem) }
  }

  if design.panels.size > max_parts or design.holes.size > max_parts { return [:too_many_parts] }

  // Anything else that's wrong may only be because these panels are missing.
  layout = lay_out(design)
  placing = unplaced_panels(design, layout)
  if not placing.is_empty() { return placing }

  cutouts = cut_holes(design, layout)
  closing = closing_problems(design, layout, cutouts)
  if not closing.is_empty() { return closing }

  prove every name, panel in layout { has_whole_hinge(layout, panel) } by {
    prove follows_design(design, layout, name)
  }

  plant_problems(design, layout, cutouts)
}

// What keeps the panels from folding into a closed carton.
fn closing_problems(design: Design, layout: Layout, cutouts: Cutouts) -> List<Problem> {
  claim every problem in result {
    is_real(design, layout, cutouts, problem)
      and not is_plant_problem(design, layout, cutouts, problem)
  }

  claim names_every_closing_problem(design, layout, cutouts, result)
  claim if makes_a_carton(design, layout, cutouts) { result.is_empty() }
  claim if result.is_empty() and places_every_panel(design, layout) and is_one_piece(layout) {
    makes_a_carton(design, layout, cutouts)
  }

  touching = touching_holes(cutouts)

  // Looking for board between holes that cross each other can take seconds, so glue waits until
  // they're apart.
  glue = if touching.is_empty() { missed_glue(design, layout, cutouts) } else { [] }
  flat_overlaps(layout)
    + folded_overlaps(design, layout)
    + blocking_panels(design, layout)
    + uncovered_sides(design, layout)
    + glue
    + stray_holes(design, layout, cutouts)
    + touching
}

// What keeps the plant from making a carton that does close: it wouldn't fit its sheet, it would
// tear, or some of its board is in the way.
fn plant_problems(design: Design, layout: Layout, cutouts: Cutouts) -> List<Problem> {
  proved require every _, panel in layout { has_whole_hinge(layout, panel) }

  claim result.is_empty() == meets_plant_limits(design, layout, cutouts)
  claim every problem: Problem {
    result.has(problem) == is_plant_problem(design, layout, cutouts, problem)
  }

  oversize_blank(design, layout)
    + thin_rims(layout, cutouts)
    + close_holes(cutouts)
    + weak_joints(design, layout, cutouts)
    + short_creases(layout)
    + blocked_holes(design, layout, cutouts)
    + tight_pairs(design, layout)
}

// A design that has passed. A proof about a change to the store doesn't know what was checked
// before the change began, but it does know this type's claim.
pub type Passed { pub readonly design: Design }
  claim problems_of(@design).is_empty()

pub type Finding = passed(Passed) | refused(List<Problem>)

pub fn inspect(design: Design) -> Finding {
  claim match result {
    :passed(passed) => identical(passed.design, design)
    :refused(problems) => problems == problems_of(design) and not problems.is_empty()
  }

  problems = problems_of(design)
  if problems.is_empty() { :passed(Passed { design }) } else { :refused(problems) }
}
