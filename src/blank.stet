// How much board a flat pattern takes, and how many of it a sheet gives.
import ./design { Sheet }
import ./layout { Cutouts, Layout }
import ./plane { Rect }
import ./sizes { in_mm, millionths, Length, Mm }

// Every panel is inside the blank, and each of its four borders is reached by one.
pub spec fn is_blank_of(blank: Rect, layout: Layout) -> Bool {
  (every _, panel in layout {
    blank.x.from <= panel.flat.x.from
      and panel.flat.x.to <= blank.x.to
      and blank.y.from <= panel.flat.y.from
      and panel.flat.y.to <= blank.y.to
  })
    and (any _, panel in layout { panel.flat.x.from == blank.x.from })
    and (any _, panel in layout { panel.flat.x.to == blank.x.to })
    and (any _, panel in layout { panel.flat.y.from == blank.y.from })
    and (any _, panel in layout { panel.flat.y.to == blank.y.to })
}

// The smallest rectangle around the panels, or none if there aren't any.
pub fn blank_of(layout: Layout) -> Rect? {
  claim if result is some(blank) { is_blank_of(blank, layout) } else { layout.is_empty() }

  var blank: Rect? = none
  for _, panel in layout { blank = (blank else panel.flat).around(panel.flat) }
  blank
}

// The area of the panels less that of the holes, in squares whose side is a millionth of a
// millimetre.
pub spec fn exact_area(layout: Layout, cutouts: Cutouts) -> Int {
  layout.values().sum(panel => width_by_height(panel.flat))
    - cutouts.values().sum(hole => width_by_height(hole.flat))
}

spec fn width_by_height(rect: Rect) -> Int {
  (rect.x.to.units - rect.x.from.units) * (rect.y.to.units - rect.y.from.units)
}

// The panels less the holes, in the units of `Rect.area`.
pub fn area_of(layout: Layout, cutouts: Cutouts) -> i128 {
  claim result == exact_area(layout, cutouts)

  layout.values().sum(panel => panel.flat.area()) - cutouts.values().sum(hole => hole.flat.area())
}

// Whether `rounded` is the whole number that's nearest to the fraction, with halves going up.
pub spec fn is_nearest(rounded: Int, numerator: Int, denominator: Int) -> Bool {
  (2 * rounded - 1) * denominator <= 2 * numerator < (2 * rounded + 1) * denominator
}

pub fn in_square_mm(area: i128) -> Int { nearest(area, 1_000_000_000_000) }

fn nearest(numerator: i128, denominator: i128) -> Int {
  require numerator >= 0, denominator > 0
  claim is_nearest(result, numerator, denominator)

  Int(numerator.div_round(denominator, :half_up) else never)
}

pub type Percent = Decimal(1)

// `waste` is how much of the whole sheet ends up in no carton.
pub data PerSheet { columns: Int, rows: Int, count: Int, waste: Percent }

// That many blanks of this size fit in a line along a side of the sheet, with a gap between each
// two and a margin at both ends.
spec fn fit_in_line(sheet: Sheet, side: Length, size: Int, count: Int) -> Bool {
  count * size + (count - 1) * millionths(sheet.gap) + 2 * millionths(sheet.margin)
    <= millionths(side)
}

pub spec fn is_the_most(sheet: Sheet, side: Length, size: Int, count: Int) -> Bool {
  count >= 1
    and fit_in_line(sheet, side, size, count)
    and not fit_in_line(sheet, side, size, count + 1)
}

// The blanks that are counted fit, another column or row wouldn't, and the rest is waste.
pub spec fn PerSheet.is_right_for(self, sheet: Sheet, width: Int, height: Int, area: Int) -> Bool {
  opaque
  whole = millionths(sheet.width) * millionths(sheet.height)
  is_the_most(sheet, sheet.width, width, @columns)
    and is_the_most(sheet, sheet.height, height, @rows)
    and @count == @columns * @rows
    and is_nearest(@waste.units, 1000 * (whole - @count * area), whole)
}

// Blanks stand in straight rows and columns, and are never turned or nested. `area` is exact, as
// `area_of` gives it.
pub fn per_sheet(sheet: Sheet, blank: Rect, area: i128) -> PerSheet {
  claim result.is_right_for(sheet, blank.x.size().units, blank.y.size().units, area)

  columns = most_along(sheet, sheet.width, blank.x.size())
  rows = most_along(sheet, sheet.height, blank.y.size())
  count = columns * rows
  whole = i128(in_mm(sheet.width).units) * in_mm(sheet.height).units
  tenths = nearest((whole - area * count) * 1000, whole)
  PerSheet { columns, rows, count, waste: Percent.units(tenths) }
}

// How many blanks of this size fit in a line along one side of the sheet.
fn most_along(sheet: Sheet, side: Length, size: Mm) -> Int {
  // No revision is saved unless one does.
  require 0 < size <= in_mm(side) - in_mm(sheet.margin) * 2
  claim is_the_most(sheet, side, size.units, result)

  // The last blank needs no gap after it.
  room = in_mm(side) - in_mm(sheet.margin) * 2 + in_mm(sheet.gap)
  room.units / (size + in_mm(sheet.gap)).units
}
