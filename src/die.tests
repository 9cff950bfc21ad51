import ./design { Anchor, Crease, Hole, Panel }
import ./patterns { fixed, pattern_of, Flaps }
import ./plane { Edge, Rect }
import ./samples { carton, carton_with, cut, largest_formula, overhanging_tab }
import ./sizes { Formula, Inside }

test "the sample's die cuts around it, and through none of its creases" {
  die = die_for(carton())
  expect die.cuts.size == 44 and die.creases.size == 11
  expect die.cut_length == 2822 and die.crease_length == 1683.5
  expect die.blank == Blank { x: -15, y: -60.25, width: 657.5, height: 332.25 }
  expect die.area == 166498
  expect die.cuts[0] == cut(0, -60.25, 200.5, -60.25)
  expect die.cuts[43] == cut(642.5, 0.5, 642.5, 151)
  expect die.cuts.has(cut(0, 150.75, 0, 272))
  expect die.creases[0] == CreaseLine {
    panel: "back",
    fold: :inward,
    from: Spot { x: 321, y: 0.5 },
    to: Spot { x: 321, y: 151 },
  }
}

test "there's one cut where two panels touch without a crease" {
  die = die_for(carton_with(`{"panels": {"top_right": {"crease": {"offset": 0}}}}`))
  expect die.cuts.size == 42 and die.cut_length == 2782
  expect die.cuts.filter(it => it.from.x == 200.5 == it.to.x and it.to.y > 1)
    == [cut(200.5, 151, 200.5, 272)]
}

test "a panel that overhangs its parent is cut on both sides of its crease" {
  die = die_for(carton_with(overhanging_tab))
  expect die.cuts.size == 48 and die.cut_length == 2882 and die.crease_length == 1703.5
  expect die.area == 167098
  expect die.cuts.filter(it => it.from.y == 272 == it.to.y)
    == [cut(-10, 272, 0, 272), cut(20, 272, 200.5, 272)]
  expect die.creases.has(CreaseLine {
    panel: "tab",
    fold: :outward,
    from: Spot { x: 0, y: 272 },
    to: Spot { x: 20, y: 272 },
  })
}

test "a design that's below the minimums has a die" {
  die = die_for(carton_with(`{"panels": {"seam": {"width": 0.5}}}`))
  expect die.cuts.size == 44 and die.cut_length == 2793 and die.blank.width == 643
}

// A row of panels that all have this size.
fn row_of(count: Int, width: Str, height: Str) -> Design {
  panel = Panel { width: fixed(width), height: fixed(height) }
  var design = Design {
    ..carton(),
    panels: Map.of_pairs<Name, Panel>([("0", panel)]),
    holes: Map(),
  }

  for i in 1..count {
    design.panels["{i}"] = Panel { ..panel, crease: Crease { parent: "{i - 1}", edge: :right } }
  }

  design
}

test "an area is rounded only once, and a half goes up" {
  expect die_for(row_of(1, "2.5", "1")).area == 3
  expect die_for(row_of(1, "2.499", "1")).area == 2
  expect die_for(row_of(3, "1.5", "1")).area == 5
  expect die_for(row_of(5, "0.3", "1")).area == 2
}

test "the longest row of the largest panels has a die" {
  row = row_of(200, largest_formula, largest_formula)
  inside = Inside { length: 10_000, width: 10_000, depth: 10_000 }
  die = die_for(Design { ..row, inside, thickness: 10_000 })
  expect die.blank == Blank { x: 0, y: 0, width: 802_000_000, height: 4_010_000 }
  expect die.cuts.size == 4 and die.cut_length == 1_612_020_000
  expect die.crease_length == 797_990_000 and die.area == 200 * 4_010_000 * 4_010_000
}

// The rest compares dies with a plain model, on patterns whose sizes are a few whole millimetres.
fn cells_of(rect: Rect) -> List<(Int, Int)> {
  var cells = List<(Int, Int)>()
  for x in rect.x.from.to_int(:down)..rect.x.to.to_int(:down) {
    for y in rect.y.from.to_int(:down)..rect.y.to.to_int(:down) { cells.push((x, y)) }
  }

  cells
}

// Which panel each square millimetre of board belongs to.
fn board_of(design: Design) -> Map<(Int, Int), Name> {
  var board = Map<(Int, Int), Name>()
  layout = lay_out(design)
  for name, panel in layout {
    for cell in cells_of(panel.flat) { board[cell] = name }
  }

  for _, hole in cut_holes(design, layout) {
    for cell in cells_of(hole.flat) { _ = board.swap_remove(cell) }
  }

  board
}

// Walks along every line of the grid, and looks at the squares on its two sides.
fn plain_lines(design: Design) -> (List<Cut>, List<CreaseLine>) {
  board = board_of(design)
  reach = 2 + (board.map((cell, _) => max(cell.0.abs(), cell.1.abs())).max() else 0)
  var cuts = List<Cut>(), creases = Map<Name, CreaseLine>()
  for (dx, dy) in [(1, 0), (0, 1)] {
    for level in -reach..reach {
      var was_cut = false
      for along in -reach..reach {
        (x, y) = if dx == 1 { (along, level) } else { (level, along) }
        (from, to) = (Spot { x: Mm(x), y: Mm(y) }, Spot { x: Mm(x + dx), y: Mm(y + dy) })
        (one, other) = (board.get((x, y)), board.get((x - dy, y - dx)))
        var is_cut = one != other
        for (side, opposite) in [(one, other), (other, one)] {
          panel = side else continue
          if design.panels[panel].crease is some(crease) and opposite == some(crease.parent) {
            creases.get_or_insert(panel, CreaseLine { panel, fold: crease.fold, from, to }).to = to
            is_cut = false
          }
        }

        if is_cut and was_cut { cuts[cuts.size - 1].to = to }
        if is_cut and not was_cut { cuts.push(Cut { from, to }) }
        was_cut = is_cut
      }
    }
  }

  (cuts, creases.keys().sorted().map(name => creases[name]))
}

test "a die has the lines that a walk over the grid finds" (flaps: Flaps) {
  design = pattern_of(flaps)
  die = die_for(design)
  expect (die.cuts, die.creases) == plain_lines(design)
}

test "a die's blank and area are those of the squares of board" (flaps: Flaps) {
  design = pattern_of(flaps)
  (die, cells) = (die_for(design), board_of(design).keys())
  expect die.area == cells.size

  (xs, ys) = (cells.map(cell => Mm(cell.0)), cells.map(cell => Mm(cell.1)))
  expect xs.min() == die.blank.x and xs.max() == die.blank.x + die.blank.width - 1
  expect ys.min() == die.blank.y and ys.max() == die.blank.y + die.blank.height - 1
}
