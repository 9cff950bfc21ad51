// The die for a whole sheet, which has a design's pattern at each place that `per_sheet` counts.
import ./blank { is_the_most, PerSheet }
import ./cutting { are_joined_and_in_order, cuts_nothing_twice, is_straight }
import ./design { Design, Sheet }
import ./die { die_for, Blank, CreaseLine, Cut, Die }
import ./guarantees { has_board_around_holes }
import ./layout { cut_holes, lay_out }
import ./lines { is_on_any, Line, Step }
import ./plane { Spot }
import ./sizes { in_mm, Mm }
import ./tiling {
  are_apart, are_inside_margins, are_the_places, cuts_no_crease, keeps_margins_clear, lands_along,
  repeats_creases, repeats_cuts, stands_at,
}

// Its points are measured from the sheet's bottom left corner. A place is where a blank's bottom
// left corner stands.
pub data SheetDie { sheet: Sheet, places: List<Spot>, cuts: List<Cut>, creases: List<CreaseLine> }

pub type NoSheetDie = no_sheet | too_many_lines

// For all the blanks together, counted before any cuts are shared.
const max_lines = 50_000

// The design has to be a saved revision's.
pub fn sheet_die_for(design: Design) -> SheetDie {
  spec one = die_for(design)
  spec has_holes_inside =
    has_board_around_holes(design, lay_out(design), cut_holes(design, lay_out(design)))
  claim (fails NoSheetDie.no_sheet) == (design.sheet is none)
  claim succeeds
    == (design.sheet is not none
      and one.per_sheet is some(counted)
      and counted.count * (one.cuts.size + one.creases.size) <= 50_000)
  claim if succeeds {
    design.sheet == some(result.sheet)
      and one.per_sheet is some(counted)
      and result.places.size == counted.count
      and are_the_places(result.places, result.sheet, one.blank, counted)
  }

  claim if succeeds { are_inside_margins(result.places, result.sheet, one.blank) }
  claim if succeeds { are_apart(result.places, result.sheet, one.blank) }
  claim if succeeds { repeats_cuts(result.cuts, one, result.places) }
  claim if succeeds { repeats_creases(result.creases, one, result.places) }
  claim if succeeds {
    are_joined_and_in_order(result.cuts) and cuts_nothing_twice(result.cuts)
  }

  // Every accepted design has its holes inside their panels, as `problems_of` claims.
  claim if succeeds and has_holes_inside {
    keeps_margins_clear(result.cuts, result.creases, result.sheet)
      and cuts_no_crease(result.cuts, result.creases)
  }

  sheet = design.sheet else fail NoSheetDie.no_sheet
  die = die_for(design)
  counted = die.per_sheet else panic("a design that has a sheet has its blanks counted")
  if counted.count * (die.cuts.size + die.creases.size) > max_lines {
    fail NoSheetDie.too_many_lines
  }

  places = places_on(sheet, die.blank, counted)
  whole = SheetDie { sheet, places, cuts: cuts_at(die, places), creases: creases_at(die, places) }
  prove if has_holes_inside {
    keeps_margins_clear(whole.cuts, whole.creases, sheet)
      and cuts_no_crease(whole.cuts, whole.creases)
  } by {
    tiling.lines_stay_in_blank(design, die)
    tiling.neighbors_do_no_harm(die, whole)
  }

  whole
}

// Each blank's bottom left corner, row by row from the bottom.
fn places_on(sheet: Sheet, blank: Blank, counted: PerSheet) -> List<Spot> {
  proved require blank.width >= 0,
    is_the_most(sheet, sheet.width, blank.width.units, counted.columns)
  proved require blank.height >= 0,
    is_the_most(sheet, sheet.height, blank.height.units, counted.rows)
  claim are_inside_margins(result, sheet, blank)
  claim are_the_places(result, sheet, blank, counted) and are_apart(result, sheet, blank)

  var places = List<Spot>()
  for row in 0..counted.rows {
    spec below = places.size
    for column in 0..counted.columns {
      invariant every i in below..places.size { stands_at(places[i], sheet, blank, i - below, row) }

      places.push(Spot {
        x: start_of(sheet, blank.width, column),
        y: start_of(sheet, blank.height, row),
      })
    }
  }

  places
}

// Where a blank of this size starts along a side of the sheet, with so many others before it.
fn start_of(sheet: Sheet, size: Mm, before: Int) -> Mm {
  in_mm(sheet.margin) + (size + in_mm(sheet.gap)) * before
}

// With no gap, blanks touch. Joining leaves one cut between them, where two knives couldn't stand.
fn cuts_at(die: Die, places: [Spot]) -> List<Cut> {
  proved require every cut in die.cuts { is_straight(cut.from, cut.to) }
  claim are_joined_and_in_order(result) and repeats_cuts(result, die, places)

  var borders = List<Line>()
  for done, place in places {
    invariant every step: Step {
      is_on_any(step, borders) == any earlier in places[..done] {
        any cut in die.cuts { lands_along(cut.from, cut.to, die.blank, earlier, step) }
      }
    }

    borders += borders_at(die, place)
  }

  lines.join(borders).map(line => Cut { from: line.start(), to: line.end() })
}

fn borders_at(die: Die, place: Spot) -> List<Line> {
  proved require every cut in die.cuts { is_straight(cut.from, cut.to) }
  claim every line in result { not line.span.is_empty() }
  claim every step: Step {
    is_on_any(step, result)
      == any cut in die.cuts { lands_along(cut.from, cut.to, die.blank, place, step) }
  }

  die.cuts.map(
    cut => Line.between(moved(cut.from, die.blank, place), moved(cut.to, die.blank, place))
  )
}

fn creases_at(die: Die, places: [Spot]) -> List<CreaseLine> {
  claim repeats_creases(result, die, places)

  places.flat_map(place => die.creases.map(crease => CreaseLine {
    ..crease,
    from: moved(crease.from, die.blank, place),
    to: moved(crease.to, die.blank, place),
  }))
}

// Where a spot of the pattern lands, if the blank's corner is at `place`.
fn moved(spot: Spot, blank: Blank, place: Spot) -> Spot {
  Spot { x: spot.x - blank.x + place.x, y: spot.y - blank.y + place.y }
}
