// How much board a flat pattern takes.
import ./layout { Cutouts, Layout }
import ./plane { Rect }

// The smallest rectangle around the panels, or none if there aren't any.
pub fn blank_of(layout: Layout) -> Rect? {
  var blank: Rect? = none
  for _, panel in layout { blank = (blank else panel.flat).around(panel.flat) }
  blank
}

// The panels less the holes, in the units of `Rect.area`.
pub fn area_of(layout: Layout, cutouts: Cutouts) -> i128 {
  layout.values().sum(panel => panel.flat.area()) - cutouts.values().sum(hole => hole.flat.area())
}

// To the nearest one, with halves going up.
pub fn in_square_mm(area: i128) -> Int {
  Int(area.div_round(1_000_000_000_000, :half_up) else never)
}
