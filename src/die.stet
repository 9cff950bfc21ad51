// The lines that a die cuts and creases to make a design's flat pattern.
import json { Json }
import ./blank {
  area_of, blank_of, exact_area, in_square_mm, is_blank_of, is_nearest, per_sheet, PerSheet,
}
import ./cutting {
  are_joined_and_in_order, are_the_creases, creases_never_share, creases_nothing_twice,
  cuts_nothing_twice, is_border, is_crease_of, is_creased_along, is_cut_along, is_on_border,
  is_straight, length_between, runs_along, traces_borders,
}
import ./design { Design, Name }
import ./guarantees { is_apart_when_flat }
import ./layout { cut_holes, lay_out, Cutouts, Layout }
import ./lines { are_tidy, is_on_any, Line, Step }
import ./placement { follows_design }
import ./plane { Rect, Span, Spot }
import ./sizes { Mm }
import ./space { Fold }

// In both of these, `from` is the left or lower end.
pub data Cut { from: Spot, to: Spot }
pub data CreaseLine { panel: Name, fold: Fold, from: Spot, to: Spot }

// `x` and `y` are its bottom left corner.
pub data Blank { x: Mm, y: Mm, width: Mm, height: Mm }

spec fn Blank.rect(self) -> Rect {
  Rect { x: Span.starting(@x, @width), y: Span.starting(@y, @height) }
}

pub data Die {
  cuts: List<Cut>,
  creases: List<CreaseLine>,
  cut_length: Mm,
  crease_length: Mm,
  blank: Blank,
  area: Int,  // in square millimetres
  per_sheet: PerSheet?,
}

pub Die is Json { writes_null = true }

// The design has to be a saved revision's, but may be one that wouldn't be accepted today.
pub fn die_for(design: Design) -> Die {
  claim traces_borders(
    result.cuts,
    result.creases,
    lay_out(design),
    cut_holes(design, lay_out(design)),
  )
  claim are_joined_and_in_order(result.cuts) and cuts_nothing_twice(result.cuts)
  claim are_the_creases(result.creases, design, lay_out(design))
  claim if is_apart_when_flat(lay_out(design)) { creases_nothing_twice(result.creases) }

  // The figures that the die and the board are priced by.
  claim result.cut_length.units == result.cuts.sum(cut => length_between(cut.from, cut.to))
  claim result.crease_length.units
    == result.creases.sum(crease => length_between(crease.from, crease.to))
  claim is_blank_of(result.blank.rect(), lay_out(design))
  claim is_nearest(
    result.area,
    exact_area(lay_out(design), cut_holes(design, lay_out(design))),
    1_000_000_000_000,
  )
  claim if design.sheet is some(sheet) {
    result.per_sheet is some(counted)
      and counted.is_right_for(
        sheet,
        result.blank.width.units,
        result.blank.height.units,
        exact_area(lay_out(design), cut_holes(design, lay_out(design))),
      )
  } else {
    result.per_sheet is none
  }

  layout = lay_out(design)
  cutouts = cut_holes(design, layout)
  creases = creases_of(design, layout)
  prove every crease in creases {
    is_straight(crease.from, crease.to) and every step: Step {
      if runs_along(crease.from, crease.to, step) { is_on_border(layout[crease.panel].flat, step) }
    }
  } by {
    prove follows_design(design, layout, crease.panel)
  }

  prove if is_apart_when_flat(layout) { creases_nothing_twice(creases) } by {
    creases_never_share(creases, design, layout)
  }

  cuts = cuts_of(borders_of(layout, cutouts), creases)
  blank = blank_of(layout) else panic("a saved revision has panels")
  area = area_of(layout, cutouts)
  Die {
    cuts,
    creases,
    cut_length: cuts.sum(cut => distance(cut.from, cut.to)),
    crease_length: creases.sum(crease => distance(crease.from, crease.to)),
    blank: Blank {
      x: blank.x.from,
      y: blank.y.from,
      width: blank.x.size(),
      height: blank.y.size(),
    },
    area: in_square_mm(area),
    per_sheet: design.sheet.map(sheet => per_sheet(sheet, blank, area)),
  }
}

fn distance(from: Spot, to: Spot) -> Mm { (to.x - from.x) + (to.y - from.y) }

fn creases_of(design: Design, layout: Layout) -> List<CreaseLine> {
  claim are_the_creases(result, design, layout)

  var creases = List<CreaseLine>()
  for name, panel in layout {
    invariant every done in creases {
      is_crease_of(done, design, layout) and not _rest.has(done.panel)
    }

    invariant every j in 0..creases.size {
      every i in 0..j { creases[i].panel != creases[j].panel }
    }

    hinge = panel.hinge else continue
    crease = design.panels[name].crease else panic("a panel that has a hinge has a crease")
    creases.push(CreaseLine { panel: name, fold: crease.fold, from: hinge.from, to: hinge.to })
  }

  creases.sorted_by(crease => crease.panel[..])
}

fn borders_of(layout: Layout, cutouts: Cutouts) -> List<Line> {
  claim every line in result { not line.span.is_empty() }
  claim every step: Step { is_on_any(step, result) == is_border(layout, cutouts, step) }

  var borders = List<Line>()
  for _, panel in layout { borders += lines.sides_of(panel.flat) }
  for _, hole in cutouts { borders += lines.sides_of(hole.flat) }
  borders
}

fn cuts_of(borders: [Line], creases: [CreaseLine]) -> List<Cut> {
  proved require every line in borders { not line.span.is_empty() }
  proved require every crease in creases { is_straight(crease.from, crease.to) }
  claim are_joined_and_in_order(result)
  claim every step: Step {
    is_cut_along(result, step) == (is_on_any(step, borders) and not is_creased_along(creases, step))
  }

  var left = lines.join(borders)
  for done, crease in creases {
    invariant every step: Step {
      is_on_any(step, left)
        == (is_on_any(step, borders) and not is_creased_along(creases[..done], step))
    }

    left = lines.without(left, Line.between(crease.from, crease.to))
  }

  left.map(line => Cut { from: line.start(), to: line.end() })
}
