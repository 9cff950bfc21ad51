import ./samples { rect }
import ./sizes { Measure }

type Extent = Int where 1 <= it <= 10
type Spare = Int where 0 <= it <= 40
type Few = Int where 0 <= it <= 4

// Lays blanks down one by one, until the next would reach into the far margin.
fn laid_one_by_one(side: Int, margin: Int, gap: Int, size: Int) -> Int {
  var count = 0, at = margin
  while at + size <= side - margin {
    count += 1
    at += size + gap
  }

  count
}

test "a sheet gives as many blanks as can be laid on it" (
  size: (Extent, Extent),
  spare: (Spare, Spare),
  margin: Few,
  gap: Few,
) {
  (width, height) = (size.0 + spare.0 + 2 * margin, size.1 + spare.1 + 2 * margin)
  sheet = Sheet {
    width: Measure(width),
    height: Measure(height),
    margin: Measure(margin),
    gap: Measure(gap),
  }

  blank = rect(0, 0, Mm(size.0), Mm(size.1))
  found = per_sheet(sheet, blank, blank.area())
  expect found.columns == laid_one_by_one(width, margin, gap, size.0)
  expect found.rows == laid_one_by_one(height, margin, gap, size.1)
  expect found.count == found.columns * found.rows and 0 <= found.waste <= 100
}

test "waste is rounded only once, from the exact area, and a half goes up" {
  (sheet, blank) = (Sheet { width: 100, height: 100 }, rect(0, 0, 100, 99.95))
  expect per_sheet(sheet, blank, blank.area()).waste == 0.1
  expect per_sheet(sheet, blank, blank.area() + 1).waste == 0
}

test "the largest sheet gives the smallest blanks, or the largest" {
  sheet = Sheet { width: 10_000, height: 10_000 }
  (small, large) = (rect(0, 0, 0.001, 0.001), rect(0, 0, 10_000, 10_000))
  expect per_sheet(sheet, small, small.area())
    == PerSheet { columns: 10_000_000, rows: 10_000_000, count: 100_000_000_000_000, waste: 0 }
  expect per_sheet(Sheet { ..sheet, gap: 10_000 }, large, large.area())
    == PerSheet { columns: 1, rows: 1, count: 1, waste: 0 }
}
