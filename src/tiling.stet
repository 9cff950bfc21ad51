// What it means for a sheet's die to repeat one blank's. sheet_die.stet claims these, and they
// share none of its code.
import ./blank { PerSheet }
import ./cutting { is_cut_along }
import ./design { Sheet }
import ./die { Blank, CreaseLine, Cut, Die }
import ./lines { Step }
import ./plane { Spot }
import ./sizes { millionths }

// A place is where a blank's bottom left corner stands. There's one for each column and row.
pub spec fn are_the_places(places: [Spot], sheet: Sheet, blank: Blank, counted: PerSheet) -> Bool {
  places.size == counted.columns * counted.rows
    and (every place in places {
      any row in 0..counted.rows {
        any column in 0..counted.columns { stands_at(place, sheet, blank, column, row) }
      }
    })
    and every row in 0..counted.rows {
      every column in 0..counted.columns {
        any place in places { stands_at(place, sheet, blank, column, row) }
      }
    }
}

pub spec fn stands_at(place: Spot, sheet: Sheet, blank: Blank, column: Int, row: Int) -> Bool {
  (margin, gap) = (millionths(sheet.margin), millionths(sheet.gap))
  place.x.units == margin + column * (blank.width.units + gap)
    and place.y.units == margin + row * (blank.height.units + gap)
}

pub spec fn are_inside_margins(places: [Spot], sheet: Sheet, blank: Blank) -> Bool {
  margin = millionths(sheet.margin)
  every place in places {
    margin <= place.x.units <= millionths(sheet.width) - margin - blank.width.units
      and margin <= place.y.units <= millionths(sheet.height) - margin - blank.height.units
  }
}

// Of any two blanks, the later is at least the gap to the right of the earlier, or above it.
pub spec fn are_apart(places: [Spot], sheet: Sheet, blank: Blank) -> Bool {
  every j in 0..places.size {
    every i in 0..j {
      places[j].x.units - places[i].x.units >= blank.width.units + millionths(sheet.gap)
        or places[j].y.units - places[i].y.units >= blank.height.units + millionths(sheet.gap)
    }
  }
}

// A step is cut just if one of the blanks has a cut there.
pub spec fn repeats_cuts(cuts: [Cut], die: Die, places: [Spot]) -> Bool {
  every step: Step {
    is_cut_along(cuts, step) == any place in places {
      any cut in die.cuts { lands_along(cut.from, cut.to, die.blank, place, step) }
    }
  }
}

// The pattern's line runs along the sheet's step, if the blank stands at this place.
pub spec fn lands_along(from: Spot, to: Spot, blank: Blank, place: Spot, step: Step) -> Bool {
  x = step.start.x.units - place.x.units + blank.x.units
  y = step.start.y.units - place.y.units + blank.y.units
  if step.is_vertical {
    from.x.units == x == to.x.units and from.y.units <= y < to.y.units
  } else {
    from.y.units == y == to.y.units and from.x.units <= x < to.x.units
  }
}

// There's a copy of each crease at each place, and no other crease.
pub spec fn repeats_creases(creases: [CreaseLine], die: Die, places: [Spot]) -> Bool {
  creases.size == places.size * die.creases.size
    and (every crease in creases {
      any place in places {
        any original in die.creases { is_copy(crease, original, die.blank, place) }
      }
    })
    and every place in places {
      every original in die.creases {
        any crease in creases { is_copy(crease, original, die.blank, place) }
      }
    }
}

pub spec fn is_copy(crease: CreaseLine, original: CreaseLine, blank: Blank, place: Spot) -> Bool {
  crease.fold == original.fold
    and lands_on(original.from, blank, place, crease.from)
    and lands_on(original.to, blank, place, crease.to)
}

pub spec fn lands_on(spot: Spot, blank: Blank, place: Spot, landed: Spot) -> Bool {
  landed.x.units - place.x.units == spot.x.units - blank.x.units
    and landed.y.units - place.y.units == spot.y.units - blank.y.units
}
