// Where things are once they're folded. Seen from the front, x runs to the right along the
// contents' length, y runs back along their width, and z runs up along their depth.
import json { Json }
import ./plane { Edge, Rect, Span, Spot }
import ./sizes { Mm }

pub type Axis = x | y | z

// A side of the contents, or the direction in which that side faces.
pub table Side | axis: Axis | is_far: Bool {
  left         | :x         | false
  right        | :x         | true
  front        | :y         | false
  back         | :y         | true
  bottom       | :z         | false
  top          | :z         | true
}

pub Side is Json

table opposite(side: Side) -> Side {
  :left   => :right
  :right  => :left
  :front  => :back
  :back   => :front
  :bottom => :top
  :top    => :bottom
}

pub data Point { x: Mm, y: Mm, z: Mm }

// In millionths of a millimetre.
pub spec fn Point.on(self, axis: Axis) -> Int {
  match axis {
    :x => @x.units
    :y => @y.units
    :z => @z.units
  }
}

pub spec fn Point.seen_along(self, axis: Axis) -> Spot {
  match axis {
    :x => Spot { x: @y, y: @z }
    :y => Spot { x: @x, y: @z }
    :z => Spot { x: @x, y: @y }
  }
}

// A point that's at this spot when it's seen along the axis. The checks find a patch in a flat
// view, and their claims are about points, so this takes them from one to the other.
pub fn Point.in_line_with(spot: Spot, axis: Axis) -> Point {
  match axis {
    :x => Point { x: 0, y: spot.x, z: spot.y }
    :y => Point { x: spot.x, y: 0, z: spot.y }
    :z => Point { x: spot.x, y: spot.y, z: 0 }
  }
}

pub fn Point.moved(self, toward: Side, distance: Mm) -> Point {
  match toward {
    :left => Point { ..self, x: @x - distance }
    :right => Point { ..self, x: @x + distance }
    :front => Point { ..self, y: @y - distance }
    :back => Point { ..self, y: @y + distance }
    :bottom => Point { ..self, z: @z - distance }
    :top => Point { ..self, z: @z + distance }
  }
}

// A box whose edges run along the axes. It may have no thickness.
pub data Block { x: Span, y: Span, z: Span }

pub fn Block.along(self, axis: Axis) -> Span {
  match axis {
    :x => @x
    :y => @y
    :z => @z
  }
}

// As with `Rect.covers`, only its lower faces count.
pub spec fn Block.covers(self, point: Point) -> Bool {
  @x.from <= point.x < @x.to and @y.from <= point.y < @y.to and @z.from <= point.z < @z.to
}

// Whether the block, seen along `normal`, lies on both sides of the point along `axis`.
pub spec fn Block.straddles(self, normal: Axis, point: Point, axis: Axis) -> Bool {
  axis != normal
    and @seen_along(normal).covers(point.seen_along(normal))
    and @along(axis).from.units < point.on(axis)
}

pub spec fn Block.lowest_corner(self) -> Point { Point { x: @x.from, y: @y.from, z: @z.from } }

// Blocks that only touch don't overlap. Two that have no thickness overlap if they cross.
pub fn Block.overlaps(self, other: Block) -> Bool {
  @x.overlaps(other.x) and @y.overlaps(other.y) and @z.overlaps(other.z)
}

// The lowest point that's in both, if they overlap.
pub spec fn Block.meeting(self, other: Block) -> Point {
  Point {
    x: max(@x.from, other.x.from),
    y: max(@y.from, other.y.from),
    z: max(@z.from, other.z.from),
  }
}

// Its outline to someone who looks along this axis.
pub fn Block.seen_along(self, axis: Axis) -> Rect {
  match axis {
    :x => Rect { x: @y, y: @z }
    :y => Rect { x: @x, y: @z }
    :z => Rect { x: @x, y: @y }
  }
}

// The block that has this depth along the axis, and this outline when seen along it.
pub fn Block.extruded(axis: Axis, depth: Span, outline: Rect) -> Block {
  match axis {
    :x => Block { x: depth, y: outline.x, z: outline.y }
    :y => Block { x: outline.x, y: depth, z: outline.y }
    :z => Block { x: outline.x, y: outline.y, z: depth }
  }
}

// The sheet is drawn from its printed side, and an inward fold turns a panel away from the viewer.
pub type Fold = inward | outward
pub Fold is Json

// How the sheet has to be held for one panel to be in its folded place. `origin` is where the
// sheet's (0, 0) then is, its x and y run toward `across` and `up`, and its unprinted side faces
// `behind`.
pub type Pose { origin: Point, across: Side, up: Side, behind: Side }
  // The sheet is never stretched or squashed.
  claim @across.axis != @up.axis and @up.axis != @behind.axis and @behind.axis != @across.axis

// The pose of a sheet that stands upright, with its printed side to the front.
pub fn Pose.upright(origin: Point) -> Pose {
  Pose { origin, across: :right, up: :top, behind: :back }
}

// Where a spot of the panel lands, in the middle of the board's thickness.
pub fn Pose.land(self, spot: Spot) -> Point {
  claim (result.x.units, result.y.units, result.z.units) == @landing(spot)

  @origin.moved(@across, spot.x).moved(@up, spot.y)
}

// The same in millionths of a millimetre, with arithmetic that can't overflow.
pub spec fn Pose.landing(self, spot: Spot) -> (Int, Int, Int) {
  (
    @origin.x.units + travel(@across, :x, spot.x) + travel(@up, :x, spot.y),
    @origin.y.units + travel(@across, :y, spot.x) + travel(@up, :y, spot.y),
    @origin.z.units + travel(@across, :z, spot.x) + travel(@up, :z, spot.y),
  )
}

spec fn travel(toward: Side, axis: Axis, distance: Mm) -> Int {
  if toward.axis != axis { 0 } else if toward.is_far { distance.units } else { -distance.units }
}

pub spec fn Pose.agrees_with(self, other: Pose, spot: Spot) -> Bool {
  @landing(spot) == other.landing(spot)
}

// Whether it's the other, moved by these millionths of a millimetre and not turned.
pub spec fn Pose.is_shifted_from(self, other: Pose, x: Int, y: Int, z: Int) -> Bool {
  (@across, @up, @behind) == (other.across, other.up, other.behind)
    and @origin.x.units == other.origin.x.units + x
    and @origin.y.units == other.origin.y.units + y
    and @origin.z.units == other.origin.z.units + z
}

pub spec fn Pose.is_upright(self) -> Bool { @across is :right and @up is :top and @behind is :back }

// Whether the next panel is a quarter turn from this one, over this edge. Folded inward, it leads
// off to where this one's unprinted side faces, and its own unprinted side faces back over this
// one.
pub spec fn Pose.turns_into(self, next: Pose, edge: Edge, fold: Fold) -> Bool {
  sign = if fold is :inward { 1 } else { -1 }
  every axis: Axis {
    next.heading(edge, axis) == sign * travel(@behind, axis, 1)
      and travel(next.behind, axis, 1) == -sign * @heading(edge, axis)
  }
}

// How far you go along the axis, if you take a step over the folded panel toward this edge.
spec fn Pose.heading(self, edge: Edge, axis: Axis) -> Int {
  match edge {
    :left => travel(@across, axis, -1)
    :right => travel(@across, axis, 1)
    :bottom => travel(@up, axis, -1)
    :top => travel(@up, axis, 1)
  }
}

// Where the panel's middle is on the axis that's perpendicular to it.
pub spec fn Pose.level(self) -> Int { @origin.on(@behind.axis) }

// Whether this part of the folded panel is in line with the point, seen square on. As with
// `Rect.covers`, only its lower borders count.
pub spec fn Pose.is_over(self, part: Rect, point: Point) -> Bool {
  (x, y) = (@unfolded(@across, point), @unfolded(@up, point))
  spans(part.x, @across, x) and spans(part.y, @up, y)
}

spec fn spans(span: Span, toward: Side, at: Int) -> Bool {
  (low, high) = (min(span.from.units, span.to.units), max(span.from.units, span.to.units))
  if toward.is_far { low <= at < high } else { low < at <= high }
}

// Whether the point is in the middle of the board, with some of the part on either side of it along
// the axis.
pub spec fn Pose.passes(self, part: Rect, point: Point, axis: Axis) -> Bool {
  point.on(@behind.axis) == @level() and @straddles(part, point, axis)
}

// The same for any point that's in line with that one, seen square on.
pub spec fn Pose.straddles(self, part: Rect, point: Point, axis: Axis) -> Bool {
  (span, toward) = if @across.axis == axis { (part.x, @across) } else { (part.y, @up) }
  @is_over(part, point)
    and toward.axis == axis
    and span.from.units < @unfolded(toward, point) < span.to.units
}

// How far the point is from the sheet's origin, in this direction.
spec fn Pose.unfolded(self, toward: Side, point: Point) -> Int {
  distance = point.on(toward.axis) - @origin.on(toward.axis)
  if toward.is_far { distance } else { -distance }
}

// Where a rectangle of the panel lands. The block has no thickness.
pub fn Pose.land_rect(self, rect: Rect) -> Block {
  claim result.along(@normal()).from.units == @level() == result.along(@normal()).to.units
  claim every point: Point {
    result.seen_along(@normal()).covers(point.seen_along(@normal())) == @is_over(rect, point)
  }

  a = @land(Spot { x: rect.x.from, y: rect.y.from })
  b = @land(Spot { x: rect.x.to, y: rect.y.to })
  Block { x: Span.between(a.x, b.x), y: Span.between(a.y, b.y), z: Span.between(a.z, b.z) }
}

// The axis that's perpendicular to the panel.
pub fn Pose.normal(self) -> Axis { @behind.axis }

// The pose of a panel that's folded at a right angle on this one's edge. `pivot` is any spot on the
// crease.
pub fn Pose.folded(self, edge: Edge, fold: Fold, pivot: Spot) -> Pose {
  claim @turns_into(result, edge, fold)

  // A quarter turn takes the sheet's x or y to where `behind` was, or else to its opposite.
  turns_behind = (edge is :right | :top) == (fold is :inward)
  turned = if turns_behind { @behind } else { opposite(@behind) }
  (across, up, replaced) = match edge {
    :left | :right => (turned, @up, @across)
    :bottom | :top => (@across, turned, @up)
  }

  origin = @land(pivot).moved(across, -pivot.x).moved(up, -pivot.y)
  Pose { origin, across, up, behind: if turns_behind { opposite(replaced) } else { replaced } }
}
