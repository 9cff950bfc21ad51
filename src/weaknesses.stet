// The last stage of an inspection, which finds where a carton that closes would tear.
part of inspection

// The least board between a hole and its panel's border, or another hole.
const min_rim: Mm = 3

fn weaknesses_of(design: Design, layout: Layout, cutouts: Cutouts) -> List<Problem> {
  claim result.is_empty() == is_sturdy(design, layout, cutouts)
  claim every problem: Problem { result.has(problem) == is_weakness(layout, cutouts, problem) }

  thin_rims(layout, cutouts) + close_holes(cutouts)
}

fn thin_rims(layout: Layout, cutouts: Cutouts) -> List<Problem> {
  claim result.is_empty() == has_wide_rims(layout, cutouts)
  claim every problem: Problem { result.has(problem) == is_thin_rim(layout, cutouts, problem) }

  var problems = List<Problem>()
  for name, hole in cutouts {
    invariant every problem: Problem {
      problems.has(problem)
        == (is_thin_rim(layout, cutouts, problem)
          and problem is :thin_rim(named)
          and not _rest.has(named.hole))
    }

    if not layout[hole.panel].flat.contains(hole.flat.grown(min_rim)) {
      problems.push(:thin_rim(HoleInPanel { hole: name, panel: hole.panel }))
    }
  }

  problems
}

fn close_holes(cutouts: Cutouts) -> List<Problem> {
  claim result.is_empty() == keeps_holes_apart(cutouts)
  claim every problem: Problem { result.has(problem) == is_close_pair(cutouts, problem) }

  clashes =
    clashing_pairs(cutouts, (a, b) => a.flat.grown(min_rim).overlaps(b.flat) and a.panel == b.panel)
  clashes.map(holes => Problem.holes_close(TwoHoles { holes }))
}
