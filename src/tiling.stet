// What it means for a sheet's die to repeat one blank's. sheet_die.stet claims these, and they
// share none of its code.
import ./blank { PerSheet }
import ./cutting { is_creased_along, is_cut_along, is_border, runs_along }
import ./design { Design, Sheet }
import ./die { die_for, Blank, CreaseLine, Cut, Die }
import ./guarantees { has_board_around_holes }
import ./layout { cut_holes, lay_out }
import ./lines { Step }
import ./placement { follows_design }
import ./plane { Spot }
import ./sheet_die { SheetDie }
import ./sizes { millionths, Mm }

// A place is where a blank's bottom left corner stands. There's one for each column and row.
pub spec fn are_the_places(places: [Spot], sheet: Sheet, blank: Blank, counted: PerSheet) -> Bool {
  places.size == counted.columns * counted.rows
    and (every place in places {
      any row in 0..counted.rows {
        any column in 0..counted.columns { stands_at(place, sheet, blank, column, row) }
      }
    })
    and every row in 0..counted.rows {
      every column in 0..counted.columns {
        any place in places { stands_at(place, sheet, blank, column, row) }
      }
    }
}

pub spec fn stands_at(place: Spot, sheet: Sheet, blank: Blank, column: Int, row: Int) -> Bool {
  (margin, gap) = (millionths(sheet.margin), millionths(sheet.gap))
  place.x.units == margin + column * (blank.width.units + gap)
    and place.y.units == margin + row * (blank.height.units + gap)
}

pub spec fn are_inside_margins(places: [Spot], sheet: Sheet, blank: Blank) -> Bool {
  margin = millionths(sheet.margin)
  every place in places {
    margin <= place.x.units <= millionths(sheet.width) - margin - blank.width.units
      and margin <= place.y.units <= millionths(sheet.height) - margin - blank.height.units
  }
}

// Of any two blanks, the later is at least the gap to the right of the earlier, or above it.
pub spec fn are_apart(places: [Spot], sheet: Sheet, blank: Blank) -> Bool {
  every j in 0..places.size {
    every i in 0..j {
      places[j].x.units - places[i].x.units >= blank.width.units + millionths(sheet.gap)
        or places[j].y.units - places[i].y.units >= blank.height.units + millionths(sheet.gap)
    }
  }
}

// A step is cut just if one of the blanks has a cut there.
pub spec fn repeats_cuts(cuts: [Cut], die: Die, places: [Spot]) -> Bool {
  every step: Step {
    is_cut_along(cuts, step) == any place in places {
      any cut in die.cuts { lands_along(cut.from, cut.to, die.blank, place, step) }
    }
  }
}

// The pattern's line runs along the sheet's step, if the blank stands at this place.
pub spec fn lands_along(from: Spot, to: Spot, blank: Blank, place: Spot, step: Step) -> Bool {
  x = step.start.x.units - place.x.units + blank.x.units
  y = step.start.y.units - place.y.units + blank.y.units
  if step.is_vertical {
    from.x.units == x == to.x.units and from.y.units <= y < to.y.units
  } else {
    from.y.units == y == to.y.units and from.x.units <= x < to.x.units
  }
}

// There's a copy of each crease at each place, and no other crease.
pub spec fn repeats_creases(creases: [CreaseLine], die: Die, places: [Spot]) -> Bool {
  creases.size == places.size * die.creases.size
    and (every crease in creases {
      any place in places {
        any original in die.creases { is_copy(crease, original, die.blank, place) }
      }
    })
    and every place in places {
      every original in die.creases {
        any crease in creases { is_copy(crease, original, die.blank, place) }
      }
    }
}

pub spec fn is_copy(crease: CreaseLine, original: CreaseLine, blank: Blank, place: Spot) -> Bool {
  crease.fold == original.fold
    and lands_on(original.from, blank, place, crease.from)
    and lands_on(original.to, blank, place, crease.to)
}

pub spec fn lands_on(spot: Spot, blank: Blank, place: Spot, landed: Spot) -> Bool {
  landed.x.units - place.x.units == spot.x.units - blank.x.units
    and landed.y.units - place.y.units == spot.y.units - blank.y.units
}

// The rest is about what would spoil a die or its cartons, however the blanks were laid out.
pub spec fn keeps_margins_clear(cuts: [Cut], creases: [CreaseLine], sheet: Sheet) -> Bool {
  every step: Step {
    if is_cut_along(cuts, step) or is_creased_along(creases, step) {
      is_inside_margins(step, sheet)
    }
  }
}

spec fn is_inside_margins(step: Step, sheet: Sheet) -> Bool {
  (x, y, margin) = (step.start.x.units, step.start.y.units, millionths(sheet.margin))
  (end_x, end_y) = if step.is_vertical { (x, y + 1) } else { (x + 1, y) }
  margin <= x
    and margin <= y
    and end_x <= millionths(sheet.width) - margin
    and end_y <= millionths(sheet.height) - margin
}

// No blank's cut runs along a crease, whether its own or a neighbor's.
pub spec fn cuts_no_crease(cuts: [Cut], creases: [CreaseLine]) -> Bool {
  every step: Step {
    not (is_cut_along(cuts, step) and is_creased_along(creases, step))
  }
}

pub spec fn stays_in_blank(die: Die) -> Bool {
  (every cut in die.cuts {
    is_in_blank(cut.from, die.blank) and is_in_blank(cut.to, die.blank)
  }) and every crease in die.creases { is_clear_of_border(crease, die.blank) }
}

spec fn is_in_blank(spot: Spot, blank: Blank) -> Bool {
  0 <= spot.x.units - blank.x.units <= blank.width.units
    and 0 <= spot.y.units - blank.y.units <= blank.height.units
}

// A crease has board on both sides, so only its ends can reach the blank's border.
spec fn is_clear_of_border(crease: CreaseLine, blank: Blank) -> Bool {
  is_in_blank(crease.from, blank)
    and is_in_blank(crease.to, blank)
    and if crease.from.x == crease.to.x {
      0 < crease.from.x.units - blank.x.units < blank.width.units
    } else {
      0 < crease.from.y.units - blank.y.units < blank.height.units
    }
}

// The blank is measured around the panels, so only a hole could stick out of it.
pub proof fn lines_stay_in_blank(design: Design, die: Die) {
  spec layout = lay_out(design)

  require has_board_around_holes(design, layout, cut_holes(design, layout))
  require identical(die, die_for(design))

  claim stays_in_blank(die)

  prove every _, panel in layout {
    is_in_blank(panel.flat.corner(), die.blank)
      and is_in_blank(Spot { x: panel.flat.x.to, y: panel.flat.y.to }, die.blank)
  }

  prove every _, hole in cut_holes(design, layout) {
    is_in_blank(hole.flat.corner(), die.blank)
      and is_in_blank(Spot { x: hole.flat.x.to, y: hole.flat.y.to }, die.blank)
      and hole.flat.x.from <= hole.flat.x.to
      and hole.flat.y.from <= hole.flat.y.to
  }

  prove every cut in die.cuts {
    is_in_blank(cut.from, die.blank) and is_in_blank(cut.to, die.blank)
  } by {
    is_vertical = cut.from.x == cut.to.x
    first = Step { is_vertical, start: cut.from }
    last = Step {
      is_vertical,
      start: if is_vertical {
        Spot { ..cut.to, y: Mm.units(cut.to.y.units - 1) }
      } else {
        Spot { ..cut.to, x: Mm.units(cut.to.x.units - 1) }
      },
    }

    prove runs_along(cut.from, cut.to, first) and runs_along(cut.from, cut.to, last)
    prove is_border(layout, cut_holes(design, layout), first)
      and is_border(layout, cut_holes(design, layout), last)
  }

  prove every crease in die.creases { is_clear_of_border(crease, die.blank) } by {
    prove follows_design(design, layout, crease.panel)
  }
}

pub proof fn neighbors_do_no_harm(die: Die, whole: SheetDie) {
  require stays_in_blank(die), cuts_no_crease(die.cuts, die.creases)
  require are_inside_margins(whole.places, whole.sheet, die.blank)
  require are_apart(whole.places, whole.sheet, die.blank)
  require repeats_cuts(whole.cuts, die, whole.places)
  require repeats_creases(whole.creases, die, whole.places)
  claim keeps_margins_clear(whole.cuts, whole.creases, whole.sheet)
  claim cuts_no_crease(whole.cuts, whole.creases)

  prove every cut in die.cuts {
    every crease in die.creases {
      every i, a in whole.places {
        every j, b in whole.places {
          every step: Step {
            not (lands_along(cut.from, cut.to, die.blank, a, step)
              and lands_along(crease.from, crease.to, die.blank, b, step))
          }
        }
      }
    }
  } by {
    start = Spot { x: max(cut.from.x, crease.from.x), y: max(cut.from.y, crease.from.y) }
    common = Step { is_vertical: step.is_vertical, start }
    prove not (runs_along(cut.from, cut.to, common) and runs_along(crease.from, crease.to, common))
    cases i == j
  }
}
