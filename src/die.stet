// The lines that a die cuts and creases to make a design's flat pattern.
import json { Json }
import ./blank { area_of, blank_of, in_square_mm, per_sheet, PerSheet }
import ./design { Design, Name }
import ./layout { cut_holes, lay_out, Cutouts, Layout }
import ./lines { Line }
import ./plane { Spot }
import ./sizes { Mm }
import ./space { Fold }

// In both of these, `from` is the left or lower end.
pub data Cut { from: Spot, to: Spot }
pub data CreaseLine { panel: Name, fold: Fold, from: Spot, to: Spot }

// `x` and `y` are its bottom left corner.
pub data Blank { x: Mm, y: Mm, width: Mm, height: Mm }

pub data Die {
  cuts: List<Cut>,
  creases: List<CreaseLine>,
  cut_length: Mm,
  crease_length: Mm,
  blank: Blank,
  area: Int,  // in square millimetres
  per_sheet: PerSheet?,
}

pub Die is Json { writes_null = true }

// The design has to be a saved revision's, but may be one that wouldn't be accepted today.
pub fn die_for(design: Design) -> Die {
  layout = lay_out(design)
  cutouts = cut_holes(design, layout)
  creases = creases_of(design, layout)
  cuts = cuts_of(borders_of(layout, cutouts), creases)
  blank = blank_of(layout) else panic("a saved revision has panels")
  area = area_of(layout, cutouts)
  Die {
    cuts,
    creases,
    cut_length: cuts.sum(cut => distance(cut.from, cut.to)),
    crease_length: creases.sum(crease => distance(crease.from, crease.to)),
    blank: Blank {
      x: blank.x.from,
      y: blank.y.from,
      width: blank.x.size(),
      height: blank.y.size(),
    },
    area: in_square_mm(area),
    per_sheet: design.sheet.map(sheet => per_sheet(sheet, blank, area)),
  }
}

fn distance(from: Spot, to: Spot) -> Mm { (to.x - from.x) + (to.y - from.y) }

fn creases_of(design: Design, layout: Layout) -> List<CreaseLine> {
  var creases = List<CreaseLine>()
  for name, panel in layout {
    hinge = panel.hinge else continue
    crease = design.panels[name].crease else panic("a panel that has a hinge has a crease")
    creases.push(CreaseLine { panel: name, fold: crease.fold, from: hinge.from, to: hinge.to })
  }

  creases.sorted_by(crease => crease.panel[..])
}

fn borders_of(layout: Layout, cutouts: Cutouts) -> List<Line> {
  var borders = List<Line>()
  for _, panel in layout { borders += lines.sides_of(panel.flat) }
  for _, hole in cutouts { borders += lines.sides_of(hole.flat) }
  borders
}

fn cuts_of(borders: [Line], creases: [CreaseLine]) -> List<Cut> {
  var left = lines.join(borders)
  for crease in creases {
    left = lines.without(left, Line.between(crease.from, crease.to))
  }

  left.map(line => Cut { from: line.start(), to: line.end() })
}
