import ./design { Panel }
import ./patterns { fixed, pattern_of, Flaps }
import ./samples { carton, carton_with, cut, standard_sheet }
import ./sizes { Measure }

test "blanks start inside the bottom left margins, and follow a gap apart" {
  die = sheet_die_for(carton_with(standard_sheet))
  expect die.places.size == 4 and die.cuts.size == 176 and die.creases.size == 44
  expect die.cuts.has(cut(25, 10, 225.5, 10)) and die.cuts.has(cut(685.5, 345.25, 886, 345.25))
}

test "a design without a sheet has no die for one" {
  expect sheet_die_for(carton()) fails :no_sheet
}

// One panel, 1 mm square, which has four cuts.
fn squares_on(sheet: Sheet) -> Design {
  var design = Design { ..carton(), panels: Map(), holes: Map(), sheet }
  design.panels["front"] = Panel { width: fixed("1"), height: fixed("1") }
  design
}

test "blanks that touch share their cuts, and the least gap parts them" {
  expect sheet_die_for(squares_on(Sheet { width: 2.5, height: 1 })).cuts
    == [cut(0, 0, 2, 0), cut(0, 1, 2, 1), cut(0, 0, 0, 1), cut(1, 0, 1, 1), cut(2, 0, 2, 1)]
  expect sheet_die_for(squares_on(Sheet { width: 2.5, height: 1, gap: 0.001 })).cuts.size == 8
}

test "a sheet may have 50,000 lines and no more, counted before any are shared" {
  expect sheet_die_for(squares_on(Sheet { width: 250, height: 200, gap: 1 })).cuts.size == 50_000

  // 27 by 463 is 12,501 blanks.
  sheet = each(
    Sheet { width: 54, height: 926, gap: 1 },
    Sheet { width: 27, height: 463 },
    Sheet { width: 10_000, height: 10_000 },
  )
  expect sheet_die_for(squares_on(sheet)) fails :too_many_lines
}

// The rest compares a sheet's die with a plain model, which looks at one millimetre at a time.
type Spare = Int where 0 <= it <= 20
type Few = Int where 0 <= it <= 2

data Stretch { kind: Text, x: Mm, y: Mm, is_vertical: Bool }

fn stretches_of(cuts: [Cut], creases: [CreaseLine]) -> List<Stretch> {
  cuts.flat_map(it => along("cut", it.from, it.to))
    + creases.flat_map(it => along(it.fold.name, it.from, it.to))
}

fn along(kind: Str, from: Spot, to: Spot) -> List<Stretch> {
  var stretches = List<Stretch>(), at = from
  while at.x < to.x or at.y < to.y {
    is_vertical = at.y < to.y
    stretches.push(Stretch { kind, x: at.x, y: at.y, is_vertical })
    if is_vertical { at.y += 1 } else { at.x += 1 }
  }

  stretches
}

// Lays blanks down one by one, until the next would reach into a far margin.
fn laid_one_by_one(die: Die, sheet: Sheet) -> (Int, Set<Stretch>) {
  (margin, gap, blank) = (in_mm(sheet.margin), in_mm(sheet.gap), die.blank)
  var count = 0, laid = Set<Stretch>(), bottom = margin
  while bottom + blank.height <= in_mm(sheet.height) - margin {
    var left = margin
    while left + blank.width <= in_mm(sheet.width) - margin {
      count += 1
      for it in stretches_of(die.cuts, die.creases) {
        laid.add(Stretch { ..it, x: left + (it.x - blank.x), y: bottom + (it.y - blank.y) })
      }

      left += blank.width + gap
    }

    bottom += blank.height + gap
  }

  (count, laid)
}

test "a sheet's die has the lines of the blanks that can be laid on it, and none twice" (
  flaps: Flaps,
  spare: (Spare, Spare),
  margin: Few,
  gap: Few,
) {
  design = pattern_of(flaps)
  one = die_for(design)
  sheet = Sheet {
    width: Measure(one.blank.width.to_int(:down) + spare.0 + 2 * margin),
    height: Measure(one.blank.height.to_int(:down) + spare.1 + 2 * margin),
    margin: Measure(margin),
    gap: Measure(gap),
  }

  die = sheet_die_for(Design { ..design, sheet })
  stretches = stretches_of(die.cuts, die.creases)
  expect (die.places.size, Set.of(stretches)) == laid_one_by_one(one, sheet)
  expect Set.of(stretches.map(it => (it.x, it.y, it.is_vertical))).size == stretches.size
}
