// Rectangles on a flat sheet, where x runs to the right and y runs up.
import json { Json }
import ./sizes { Mm }

pub data Span { from: Mm, to: Mm }

pub fn Span.starting(from: Mm, size: Mm) -> Span { Span { from, to: from + size } }
pub fn Span.ending(to: Mm, size: Mm) -> Span { Span { from: to - size, to } }
pub fn Span.size(self) -> Mm { @to - @from }
pub fn Span.is_empty(self) -> Bool { @to <= @from }

// Spans that only touch don't overlap.
pub fn Span.overlaps(self, other: Span) -> Bool { @from < other.to and other.from < @to }

pub fn Span.between(a: Mm, b: Mm) -> Span { Span { from: min(a, b), to: max(a, b) } }

// Whether the other is inside this one, and clear of both its ends.
pub fn Span.surrounds(self, other: Span) -> Bool { @from < other.from and other.to < @to }

// The same, but it may reach them.
pub fn Span.contains(self, other: Span) -> Bool { @from <= other.from and other.to <= @to }

pub fn Span.grown(self, margin: Mm) -> Span { Span { from: @from - margin, to: @to + margin } }

pub fn Span.touches(self, other: Span) -> Bool { @from <= other.to and other.from <= @to }

// The part that's in both, which is empty if they're apart or only touch.
pub fn Span.common(self, other: Span) -> Span {
  Span { from: max(@from, other.from), to: min(@to, other.to) }
}

// The least span that contains both.
pub fn Span.around(self, other: Span) -> Span {
  Span { from: min(@from, other.from), to: max(@to, other.to) }
}

pub data Spot { x: Mm, y: Mm }
pub data Rect { x: Span, y: Span }

pub type Edge = left | right | bottom | top
pub Edge is Json

// Whether the spot is inside the rectangle or on its border.
pub spec fn Rect.has(self, spot: Spot) -> Bool {
  @x.from <= spot.x <= @x.to and @y.from <= spot.y <= @y.to
}

// The same without the top and right borders, so that rectangles that touch share no spot.
pub spec fn Rect.covers(self, spot: Spot) -> Bool {
  @x.from <= spot.x < @x.to and @y.from <= spot.y < @y.to
}

// Whether the other starts on the line of this edge, and lies outside it.
pub spec fn Rect.borders(self, edge: Edge, other: Rect) -> Bool {
  match edge {
    :left => other.x.to == @x.from
    :right => other.x.from == @x.to
    :bottom => other.y.to == @y.from
    :top => other.y.from == @y.to
  }
}

// How far along this edge the other starts, in millionths of a millimetre.
pub spec fn Rect.offset_of(self, edge: Edge, other: Rect) -> Int {
  match edge {
    :left | :right => other.y.from.units - @y.from.units
    :bottom | :top => other.x.from.units - @x.from.units
  }
}

// `side` is in millionths of a millimetre.
pub spec fn Rect.is_square(self, side: Int) -> Bool {
  @x.to.units - @x.from.units == side == @y.to.units - @y.from.units
}

pub fn Rect.is_empty(self) -> Bool { @x.is_empty() or @y.is_empty() }

pub fn Rect.overlaps(self, other: Rect) -> Bool {
  claim if not @is_empty() and not other.is_empty() {
    result == any spot: Spot { @covers(spot) and other.covers(spot) }
  }

  spec corner = Spot { x: max(@x.from, other.x.from), y: max(@y.from, other.y.from) }
  prove if not @common(other).is_empty() { @covers(corner) and other.covers(corner) }
  @x.overlaps(other.x) and @y.overlaps(other.y)
}

pub fn Rect.touches(self, other: Rect) -> Bool {
  claim if not @is_empty() and not other.is_empty() {
    result == any spot: Spot { @has(spot) and other.has(spot) }
  }

  spec corner = Spot { x: max(@x.from, other.x.from), y: max(@y.from, other.y.from) }
  prove if not @is_empty()
      and not other.is_empty()
      and @x.touches(other.x)
      and @y.touches(other.y) {
    @has(corner) and other.has(corner)
  }

  @x.touches(other.x) and @y.touches(other.y)
}

pub fn Rect.surrounds(self, other: Rect) -> Bool { @x.surrounds(other.x) and @y.surrounds(other.y) }

pub fn Rect.contains(self, other: Rect) -> Bool { @x.contains(other.x) and @y.contains(other.y) }

// With a margin added on all four sides.
pub fn Rect.grown(self, margin: Mm) -> Rect { Rect { x: @x.grown(margin), y: @y.grown(margin) } }

pub fn Rect.common(self, other: Rect) -> Rect {
  Rect { x: @x.common(other.x), y: @y.common(other.y) }
}

pub fn Rect.around(self, other: Rect) -> Rect {
  Rect { x: @x.around(other.x), y: @y.around(other.y) }
}

// In squares whose side is a millionth of a millimetre. An Int would hold only 9 m² of them.
pub fn Rect.area(self) -> i128 { i128(@x.size().units) * @y.size().units }

// Counterclockwise from the bottom left.
pub fn Rect.corners(self) -> List<Spot> {
  [
    Spot { x: @x.from, y: @y.from },
    Spot { x: @x.to, y: @y.from },
    Spot { x: @x.to, y: @y.to },
    Spot { x: @x.from, y: @y.to },
  ]
}

// The rectangle of this size that lies against the outside of an edge. `offset` is how far along
// the edge it starts, from the left or the bottom.
pub fn Rect.beside(self, edge: Edge, offset: Mm, width: Mm, height: Mm) -> Rect {
  match edge {
    :left => Rect { x: Span.ending(@x.from, width), y: Span.starting(@y.from + offset, height) }
    :right => Rect { x: Span.starting(@x.to, width), y: Span.starting(@y.from + offset, height) }
    :bottom => Rect { x: Span.starting(@x.from + offset, width), y: Span.ending(@y.from, height) }
    :top => Rect { x: Span.starting(@x.from + offset, width), y: Span.starting(@y.to, height) }
  }
}

// Like `beside`, but the rectangle is on the inside of the edge, and `distance` away from it.
pub fn Rect.inset(self, edge: Edge, distance: Mm, offset: Mm, width: Mm, height: Mm) -> Rect {
  (x, y) = (Span.starting(@x.from + offset, width), Span.starting(@y.from + offset, height))
  match edge {
    :left => Rect { x: Span.starting(@x.from + distance, width), y }
    :right => Rect { x: Span.ending(@x.to - distance, width), y }
    :bottom => Rect { x, y: Span.starting(@y.from + distance, height) }
    :top => Rect { x, y: Span.ending(@y.to - distance, height) }
  }
}

// The two ends of the line that this rectangle shares with one that lies beside it. Returns none if
// they have only a corner in common, or nothing.
pub fn Rect.border_with(self, other: Rect) -> (Spot, Spot)? {
  (x, y) = (@x.common(other.x), @y.common(other.y))
  if (x.from == x.to and y.from < y.to) or (y.from == y.to and x.from < x.to) {
    (Spot { x: x.from, y: y.from }, Spot { x: x.to, y: y.to })
  } else {
    none
  }
}

// Returns a part of this rectangle that no patch covers, or none if they cover all of it.
// allow(deep-input): it goes one level deeper for each patch, and a design has at most 200.
pub fn Rect.gap(self, patches: [Rect]) -> Rect? {
  claim terminates
  claim if result is none {
    every spot: Spot {
      if @covers(spot) {
        any patch in patches { patch.covers(spot) }
      }
    }
  }

  claim if result is some(bare) {
    not bare.is_empty() and every spot: Spot {
      if bare.covers(spot) {
        @covers(spot) and every patch in patches { not patch.covers(spot) }
      }
    }
  }

  if @is_empty() { return none }
  patch = patches.first() else return self
  rest = patches[1..]
  if not @overlaps(patch) { return @gap(rest) }

  column = @x.common(patch.x)
  left = Rect { x: Span { from: @x.from, to: patch.x.from }, y: @y }
  right = Rect { x: Span { from: patch.x.to, to: @x.to }, y: @y }
  below = Rect { x: column, y: Span { from: @y.from, to: patch.y.from } }
  above = Rect { x: column, y: Span { from: patch.y.to, to: @y.to } }
  left.gap(rest) else right.gap(rest) else below.gap(rest) else above.gap(rest)
}

// All of the part is in this rectangle, and none of it is under a patch.
pub spec fn Rect.leaves_bare(self, part: Rect, patches: [Rect]) -> Bool {
  every spot: Spot {
    if part.covers(spot) {
      @covers(spot) and every patch in patches { not patch.covers(spot) }
    }
  }
}

// Returns a square of this rectangle that no patch overlaps, or none if there's no room for one.
pub fn Rect.bare_square(self, side: Mm, patches: [Rect]) -> Rect? {
  proved require side > 0 and every patch in patches { not patch.is_empty() }
  claim if result is some(square) {
    square.is_square(side.units) and @leaves_bare(square, patches)
  }

  claim if result is none {
    every square: Rect {
      not (square.is_square(side.units) and @leaves_bare(square, patches))
    }
  }

  // This looks for the square's bottom left corner. Its last spot is one unit short of its far
  // border, so a square that fits exactly leaves a gap of one unit.
  reach = side - Mm.units(1)
  corners = Rect {
    x: Span { from: @x.from, to: @x.to - reach },
    y: Span { from: @y.from, to: @y.to - reach },
  }

  ruled_out = patches.map(patch => patch.stretched_back(reach))
  prove every square: Rect {
    if square.is_square(side.units) and @leaves_bare(square, patches) {
      corners.covers(square.corner())
        and every area in ruled_out { not area.covers(square.corner()) }
    }
  } by {
    prove square.covers(Spot { x: square.x.to - Mm.units(1), y: square.y.to - Mm.units(1) })
    prove every patch in patches { not square.overlaps(patch) }
  }

  free = try corners.gap(ruled_out)
  prove free.covers(free.corner())
  Rect { x: Span.starting(free.x.from, side), y: Span.starting(free.y.from, side) }
}

// The bottom left one, which the rectangle covers unless it's empty.
pub fn Rect.corner(self) -> Spot { Spot { x: @x.from, y: @y.from } }

// With its left and bottom borders moved out.
fn Rect.stretched_back(self, distance: Mm) -> Rect {
  Rect {
    x: Span { from: @x.from - distance, to: @x.to },
    y: Span { from: @y.from - distance, to: @y.to },
  }
}
