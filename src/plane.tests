type Line = Int where 0 <= it <= 5
data Patch { left: Line, bottom: Line, width: Line, height: Line }

fn Patch.rect(self) -> Rect {
  Rect { x: Span.starting(Mm(@left), Mm(@width)), y: Span.starting(Mm(@bottom), Mm(@height)) }
}

fn Patch.has_square(self, x: Int, y: Int) -> Bool {
  @left <= x < @left + @width and @bottom <= y < @bottom + @height
}

test "a gap is found just when a square of the grid is bare" (area: Patch, patches: List<Patch>) {
  var bare = 0
  for x in 0..10 {
    for y in 0..10 {
      if area.has_square(x, y) and not patches.any(patch => patch.has_square(x, y)) { bare += 1 }
    }
  }

  expect (area.rect().gap(patches.map(patch => patch.rect())) is none) == (bare == 0)
}
