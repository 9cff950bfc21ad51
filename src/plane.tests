type Line = Int where 0 <= it <= 5
data Patch { left: Line, bottom: Line, width: Line, height: Line }

fn Patch.rect(self) -> Rect {
  Rect { x: Span.starting(Mm(@left), Mm(@width)), y: Span.starting(Mm(@bottom), Mm(@height)) }
}

fn Patch.has_square(self, x: Int, y: Int) -> Bool {
  @left <= x < @left + @width and @bottom <= y < @bottom + @height
}

test "a gap is found just when a square of the grid is bare" (area: Patch, patches: List<Patch>) {
  var bare = 0
  for x in 0..10 {
    for y in 0..10 {
      if area.has_square(x, y) and not patches.any(patch => patch.has_square(x, y)) { bare += 1 }
    }
  }

  expect (area.rect().gap(patches.map(patch => patch.rect())) is none) == (bare == 0)
}

type Side = Int where 1 <= it <= 3

test "a bare square is found just when the grid has one" (
  area: Patch,
  side: Side,
  drawn: List<Patch>,
) {
  patches = drawn.filter(patch => not patch.rect().is_empty())
  var has_room = false
  for left in 0..10 {
    for bottom in 0..10 {
      var bare = 0
      for x in left..left + side {
        for y in bottom..bottom + side {
          if area.has_square(x, y) and not patches.any(patch => patch.has_square(x, y)) {
            bare += 1
          }
        }
      }

      if bare == side * side { has_room = true }
    }
  }

  found = area.rect().bare_square(Mm(side), patches.map(patch => patch.rect()))
  expect (found is not none) == has_room
}
