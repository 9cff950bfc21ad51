// Decides whether a design makes a carton, and says what's wrong if it doesn't.
import ./design { Design, Name }
import ./layout { lay_out, Layout, Placed }
import ./problem { OnePanel, Problem, TwoPanels }

// A design is accepted if it has no problems.
pub fn problems_of(design: Design) -> List<Problem> {
  layout = lay_out(design)

  // Anything else that's wrong may only be because these panels are missing.
  unplaced = unplaced_panels(design, layout)
  if not unplaced.is_empty() { return unplaced }

  flat_overlaps(layout)
}

fn unplaced_panels(design: Design, layout: Layout) -> List<Problem> {
  var problems = List<Problem>()
  for name, panel in design.panels {
    if not design.has_size(panel) {
      problems.push(:no_size(OnePanel { panel: name }))
    } else if not layout.has(name) {
      problems.push(:detached(OnePanel { panel: name }))
    }
  }

  problems
}

fn flat_overlaps(layout: Layout) -> List<Problem> {
  clashes = clashing_pairs(layout, (a, b) => a.flat.overlaps(b.flat))
  clashes.map(panels => Problem.overlap_flat(TwoPanels { panels }))
}

// Lists each pair once, with its names in alphabetical order.
fn clashing_pairs<T>(parts: Map<Name, T>, clash: fn(T, T) -> Bool) -> List<(Name, Name)> {
  var pairs = List<(Name, Name)>()
  for first, a in parts {
    for second, b in parts {
      if first < second and clash(a, b) { pairs.push((first, second)) }
    }
  }

  pairs
}
