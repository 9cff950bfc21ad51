// Finds holes that have no board around them or between them, or too little.
import ../design { Design }
import ../faults { is_close_pair, is_stray_hole, is_thin_rim, is_touching }
import ../guarantees {
  has_board_around_holes, has_board_between_holes, has_wide_rims, keeps_holes_apart,
}
import ../layout { Cutouts, Layout }
import ../problem { HoleInPanel, Problem, TwoHoles }
import ../sizes { Mm }
import ./pairs { pairs_where }

// The least board between a hole and its panel's border, or another hole.
const min_rim: Mm = 3

// A hole has to have board all around it, or holes could cut the pattern in two.
pub fn stray_holes(design: Design, layout: Layout, cutouts: Cutouts) -> List<Problem> {
  claim result.is_empty() == has_board_around_holes(design, layout, cutouts)
  claim every problem: Problem {
    result.has(problem) == is_stray_hole(design, layout, cutouts, problem)
  }

  var problems = List<Problem>()
  for name, hole in design.holes {
    invariant every problem: Problem {
      problems.has(problem)
        == (is_stray_hole(design, layout, cutouts, problem)
          and problem is :hole_outside(named)
          and not _rest.has(named.hole))
    }

    fits = layout.get(hole.anchor.panel) is some(panel)
      and cutouts.get(name) is some(cutout)
      and panel.flat.surrounds(cutout.flat)
    if not fits {
      problems.push(:hole_outside(HoleInPanel { hole: name, panel: hole.anchor.panel }))
    }
  }

  problems
}

pub fn touching_holes(cutouts: Cutouts) -> List<Problem> {
  claim result.is_empty() == has_board_between_holes(cutouts)
  claim every problem: Problem { result.has(problem) == is_touching(cutouts, problem) }

  pairs = pairs_where(cutouts, (a, b) => a.flat.touches(b.flat))
  pairs.map(holes => Problem.holes_touch(TwoHoles { holes }))
}

pub fn thin_rims(layout: Layout, cutouts: Cutouts) -> List<Problem> {
  claim result.is_empty() == has_wide_rims(layout, cutouts)
  claim every problem: Problem { result.has(problem) == is_thin_rim(layout, cutouts, problem) }

  var problems = List<Problem>()
  for name, hole in cutouts {
    invariant every problem: Problem {
      problems.has(problem)
        == (is_thin_rim(layout, cutouts, problem)
          and problem is :thin_rim(named)
          and not _rest.has(named.hole))
    }

    if not layout[hole.panel].flat.contains(hole.flat.grown(min_rim)) {
      problems.push(:thin_rim(HoleInPanel { hole: name, panel: hole.panel }))
    }
  }

  problems
}

pub fn close_holes(cutouts: Cutouts) -> List<Problem> {
  claim result.is_empty() == keeps_holes_apart(cutouts)
  claim every problem: Problem { result.has(problem) == is_close_pair(cutouts, problem) }

  pairs =
    pairs_where(cutouts, (a, b) => a.flat.grown(min_rim).overlaps(b.flat) and a.panel == b.panel)
  pairs.map(holes => Problem.holes_close(TwoHoles { holes }))
}
