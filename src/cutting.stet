// What it means for a die to make a pattern. die.stet claims these. They're about single steps and
// the points that clients are sent, and share none of the arithmetic in lines.stet.
import ./design { Design, Name }
import ./die { CreaseLine, Cut }
import ./guarantees { is_apart_when_flat }
import ./layout { Cutouts, Layout }
import ./lines { Step }
import ./placement { is_layout_of }
import ./plane { Rect, Spot }

// Every step of a border is cut or creased and not both, and no other step is either.
pub spec fn traces_borders(
  cuts: [Cut],
  creases: [CreaseLine],
  layout: Layout,
  cutouts: Cutouts,
) -> Bool {
  every step: Step {
    is_border(layout, cutouts, step)
        == (is_cut_along(cuts, step) or is_creased_along(creases, step))
      and not (is_cut_along(cuts, step) and is_creased_along(creases, step))
  }
}

pub spec fn is_border(layout: Layout, cutouts: Cutouts, step: Step) -> Bool {
  (any _, panel in layout { is_on_border(panel.flat, step) })
    or any _, hole in cutouts { is_on_border(hole.flat, step) }
}

pub spec fn is_on_border(rect: Rect, step: Step) -> Bool {
  Spot { x, y } = step.start
  if step.is_vertical {
    (x == rect.x.from or x == rect.x.to) and rect.y.from <= y < rect.y.to
  } else {
    (y == rect.y.from or y == rect.y.to) and rect.x.from <= x < rect.x.to
  }
}

pub spec fn is_cut_along(cuts: [Cut], step: Step) -> Bool {
  any cut in cuts { runs_along(cut.from, cut.to, step) }
}

pub spec fn is_creased_along(creases: [CreaseLine], step: Step) -> Bool {
  any crease in creases { runs_along(crease.from, crease.to, step) }
}

pub spec fn runs_along(from: Spot, to: Spot, step: Step) -> Bool {
  if step.is_vertical {
    from.x == step.start.x == to.x and from.y <= step.start.y < to.y
  } else {
    from.y == step.start.y == to.y and from.x <= step.start.x < to.x
  }
}

// It has some length, and runs straight up or to the right.
pub spec fn is_straight(from: Spot, to: Spot) -> Bool {
  (from.x == to.x and from.y < to.y) or (from.y == to.y and from.x < to.x)
}

pub spec fn cuts_nothing_twice(cuts: [Cut]) -> Bool {
  every i, a in cuts {
    every j, b in cuts {
      every step: Step {
        if runs_along(a.from, a.to, step) and runs_along(b.from, b.to, step) { i == j }
      }
    }
  }
}

pub spec fn creases_nothing_twice(creases: [CreaseLine]) -> Bool {
  every i, a in creases {
    every j, b in creases {
      every step: Step {
        if runs_along(a.from, a.to, step) and runs_along(b.from, b.to, step) { i == j }
      }
    }
  }
}

pub spec fn are_joined_and_in_order(cuts: [Cut]) -> Bool {
  (every cut in cuts { is_straight(cut.from, cut.to) }) and every j in 0..cuts.size {
    every i in 0..j { comes_before(cuts[i], cuts[j]) }
  }
}

// Horizontal cuts come first, by y and then x, and then vertical ones, by x and then y. Two on one
// line have some room between them.
spec fn comes_before(a: Cut, b: Cut) -> Bool {
  match (a.from.y == a.to.y, b.from.y == b.to.y) {
    (true, true) => a.from.y < b.from.y or (a.from.y == b.from.y and a.to.x < b.from.x)
    (true, false) => true
    (false, true) => false
    (false, false) => a.from.x < b.from.x or (a.from.x == b.from.x and a.to.y < b.from.y)
  }
}

// There's one for each panel that has a parent, in order of name.
pub spec fn are_the_creases(creases: [CreaseLine], design: Design, layout: Layout) -> Bool {
  (every crease in creases { is_crease_of(crease, design, layout) })
    and (every name, panel in layout {
      if panel.hinge is not none {
        any crease in creases { crease.panel == name }
      }
    })
    and every j in 0..creases.size {
      every i in 0..j { creases[i].panel < creases[j].panel }
    }
}

// It runs along its panel's hinge, and folds the way that the design says.
pub spec fn is_crease_of(crease: CreaseLine, design: Design, layout: Layout) -> Bool {
  layout.get(crease.panel)?.hinge is some(hinge)
    and crease.from == hinge.from
    and crease.to == hinge.to
    and design.panels.get(crease.panel)?.crease?.fold == some(crease.fold)
}

// Of a straight line, in millionths of a millimetre.
pub spec fn length_between(from: Spot, to: Spot) -> Int {
  max(to.x.units - from.x.units, to.y.units - from.y.units)
}

// The rectangle lies against the step, to its left or below it.
spec fn ends_at(rect: Rect, step: Step) -> Bool {
  is_on_border(rect, step)
    and if step.is_vertical { step.start.x == rect.x.to } else { step.start.y == rect.y.to }
}

// A crease has its panel on one side and that panel's parent on the other.
spec fn lies_between(layout: Layout, name: Name, step: Step) -> Bool {
  layout.get(name) is some(panel)
    and panel.hinge is some(hinge)
    and layout.get(hinge.parent) is some(parent)
    and parent.generation < panel.generation
    and ((ends_at(parent.flat, step) and panel.flat.covers(step.start))
      or (ends_at(panel.flat, step) and parent.flat.covers(step.start)))
}

// Two creases along one step would have the same two panels, each of them the other's parent.
pub proof fn creases_never_share(creases: [CreaseLine], design: Design, layout: Layout) {
  require are_the_creases(creases, design, layout), is_apart_when_flat(layout)
  require is_layout_of(design, layout)
  claim creases_nothing_twice(creases)

  prove every crease in creases {
    every step: Step {
      if runs_along(crease.from, crease.to, step) { lies_between(layout, crease.panel, step) }
    }
  }

  prove every first, a in layout {
    every second, b in layout {
      every step: Step {
        if ends_at(a.flat, step) and ends_at(b.flat, step) { first == second }
      }
    }
  } by {
    corner = a.flat.common(b.flat).corner()
    prove a.flat.covers(corner) and b.flat.covers(corner)
  }
}
