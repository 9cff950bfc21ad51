// Finds panels that hang from their parents by too little.
import ../faults { is_short_crease }
import ../guarantees { hangs_firmly, has_long_creases }
import ../layout { Layout }
import ../placement { has_whole_hinge }
import ../problem { OnePanel, Problem }
import ../sizes { Mm }

// The least length that a panel shares with its parent.
const min_crease: Mm = 5

pub fn short_creases(layout: Layout) -> List<Problem> {
  proved require every _, panel in layout { has_whole_hinge(layout, panel) }

  claim result.is_empty() == has_long_creases(layout)
  claim every problem: Problem { result.has(problem) == is_short_crease(layout, problem) }

  var problems = List<Problem>()
  for name, panel in layout {
    invariant every problem: Problem {
      problems.has(problem)
        == (is_short_crease(layout, problem)
          and problem is :short_crease(named)
          and not _rest.has(named.panel))
    }

    is_short = panel.hinge is some(hinge) and hinge.length() < min_crease
    prove is_short == not hangs_firmly(layout, panel)
    if is_short { problems.push(:short_crease(OnePanel { panel: name })) }
  }

  problems
}
