// How much board a flat pattern takes, and how many of it a sheet gives.
import ./design { Sheet }
import ./layout { Cutouts, Layout }
import ./plane { Rect }
import ./sizes { in_mm, Length, Mm }

// The smallest rectangle around the panels, or none if there aren't any.
pub fn blank_of(layout: Layout) -> Rect? {
  var blank: Rect? = none
  for _, panel in layout { blank = (blank else panel.flat).around(panel.flat) }
  blank
}

// The panels less the holes, in the units of `Rect.area`.
pub fn area_of(layout: Layout, cutouts: Cutouts) -> i128 {
  layout.values().sum(panel => panel.flat.area()) - cutouts.values().sum(hole => hole.flat.area())
}

// To the nearest one, with halves going up.
pub fn in_square_mm(area: i128) -> Int {
  Int(area.div_round(1_000_000_000_000, :half_up) else never)
}

pub type Percent = Decimal(1)

// `waste` is how much of the whole sheet ends up in no carton.
pub data PerSheet { columns: Int, rows: Int, count: Int, waste: Percent }

// Blanks stand in straight rows and columns, and are never turned or nested. `area` is exact, as
// `area_of` gives it.
pub fn per_sheet(sheet: Sheet, blank: Rect, area: i128) -> PerSheet {
  columns = most_along(sheet, sheet.width, blank.x.size())
  rows = most_along(sheet, sheet.height, blank.y.size())
  count = columns * rows
  whole = i128(in_mm(sheet.width).units) * in_mm(sheet.height).units
  tenths = ((whole - area * count) * 1000).div_round(whole, :half_up) else never
  PerSheet { columns, rows, count, waste: Percent.units(Int(tenths)) }
}

// How many blanks of this size fit in a line along one side of the sheet.
fn most_along(sheet: Sheet, side: Length, size: Mm) -> Int {
  // No revision is saved unless one does.
  require 0 < size <= in_mm(side) - in_mm(sheet.margin) * 2

  // The last blank needs no gap after it.
  room = in_mm(side) - in_mm(sheet.margin) * 2 + in_mm(sheet.gap)
  room.units / (size + in_mm(sheet.gap)).units
}
