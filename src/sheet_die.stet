// The die for a whole sheet, which has a design's pattern at each place that `per_sheet` counts.
import ./blank { PerSheet }
import ./design { Design, Sheet }
import ./die { die_for, Blank, CreaseLine, Cut, Die }
import ./lines { Line }
import ./plane { Spot }
import ./sizes { in_mm, Mm }

// Its points are measured from the sheet's bottom left corner.
pub data SheetDie { sheet: Sheet, count: Int, cuts: List<Cut>, creases: List<CreaseLine> }

pub type NoSheetDie = no_sheet | too_many_lines

// For all the blanks together, counted before any cuts are shared.
const max_lines = 50_000

// The design has to be a saved revision's.
pub fn sheet_die_for(design: Design) -> SheetDie {
  sheet = design.sheet else fail NoSheetDie.no_sheet
  die = die_for(design)
  counted = die.per_sheet else panic("a design that has a sheet has its blanks counted")
  if counted.count * (die.cuts.size + die.creases.size) > max_lines {
    fail NoSheetDie.too_many_lines
  }

  places = places_on(sheet, die.blank, counted)
  SheetDie {
    sheet,
    count: counted.count,
    cuts: cuts_at(die, places),
    creases: creases_at(die, places),
  }
}

// Each blank's bottom left corner, row by row from the bottom.
fn places_on(sheet: Sheet, blank: Blank, counted: PerSheet) -> List<Spot> {
  var places = List<Spot>()
  for row in 0..counted.rows {
    for column in 0..counted.columns {
      places.push(Spot {
        x: start_of(sheet, blank.width, column),
        y: start_of(sheet, blank.height, row),
      })
    }
  }

  places
}

// Where a blank of this size starts along a side of the sheet, with so many others before it.
fn start_of(sheet: Sheet, size: Mm, before: Int) -> Mm {
  in_mm(sheet.margin) + (size + in_mm(sheet.gap)) * before
}

// With no gap, blanks touch. Joining leaves one cut between them, where two knives couldn't stand.
fn cuts_at(die: Die, places: [Spot]) -> List<Cut> {
  var borders = List<Line>()
  for place in places {
    for cut in die.cuts {
      borders.push(Line.between(moved(cut.from, die.blank, place), moved(cut.to, die.blank, place)))
    }
  }

  lines.join(borders).map(line => Cut { from: line.start(), to: line.end() })
}

fn creases_at(die: Die, places: [Spot]) -> List<CreaseLine> {
  places.flat_map(place => die.creases.map(crease => CreaseLine {
    ..crease,
    from: moved(crease.from, die.blank, place),
    to: moved(crease.to, die.blank, place),
  }))
}

// Where a spot of the pattern lands, if the blank's corner is at `place`.
fn moved(spot: Spot, blank: Blank, place: Spot) -> Spot {
  Spot { x: spot.x - blank.x + place.x, y: spot.y - blank.y + place.y }
}
