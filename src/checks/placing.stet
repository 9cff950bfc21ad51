// Finds the panels that couldn't be laid out, and says why.
import ../design { Design, Name }
import ../faults { could_be_front, has_a_rival, is_unplaced }
import ../guarantees { places_every_panel }
import ../layout { Layout }
import ../placement { is_layout_of }
import ../problem { OnePanel, Problem }

pub fn unplaced_panels(design: Design, layout: Layout) -> List<Problem> {
  proved require is_layout_of(design, layout)

  claim result.is_empty() == places_every_panel(design, layout)
  claim every problem: Problem { result.has(problem) == is_unplaced(design, layout, problem) }

  is_front_in_doubt = has_several_fronts(design)
  var problems = List<Problem>()
  for name, panel in design.panels {
    invariant every problem: Problem {
      problems.has(problem)
        == (is_unplaced(design, layout, problem)
          and problem is :no_size(named) | :several_fronts(named) | :detached(named)
          and not _rest.has(named.panel))
    }

    if not design.has_size(panel) {
      problems.push(:no_size(OnePanel { panel: name }))
    } else if is_front_in_doubt {
      if panel.crease is none { problems.push(:several_fronts(OnePanel { panel: name })) }
    } else if not layout.has(name) {
      problems.push(:detached(OnePanel { panel: name }))
    }
  }

  // Each panel that's left out is named, unless the rivals for the front are.
  prove every name: Name {
    if has_a_rival(design, name) { problems.has(:several_fronts(OnePanel { panel: name })) }
  }

  prove if is_front_in_doubt { not problems.is_empty() }
  prove every name, _ in design.panels {
    is_front_in_doubt
      or layout.has(name)
      or problems.has(:no_size(OnePanel { panel: name }))
      or problems.has(:detached(OnePanel { panel: name }))
  }

  problems
}

fn has_several_fronts(design: Design) -> Bool {
  claim result == any name: Name { has_a_rival(design, name) }

  var front: Name? = none
  for name, panel in design.panels {
    invariant every other: Name {
      (front == some(other)) == (could_be_front(design, other) and not _rest.has(other))
    }

    if panel.crease is none and design.has_size(panel) {
      if front is not none { return true }
      front = name
    }
  }

  false
}
