// What an accepted design is proved to be like. These say what may and may not be true of each
// point, and share none of the arithmetic on rectangles by which the code in checks/ decides.
import ./design { Design, Name }
import ./layout { Cutout, Cutouts, Layout, Placed }
import ./placement { is_one_piece }
import ./plane { Rect, Spot }
import ./sizes { millionths, Clearance }
import ./space { Axis, Point, Side }

// The design passes the stages of placing and closing, as every saved revision has.
pub spec fn makes_a_carton(design: Design, layout: Layout, cutouts: Cutouts) -> Bool {
  places_every_panel(design, layout)
    and is_one_piece(layout)
    and is_apart_when_flat(layout)
    and is_apart_when_folded(design, layout)
    and leaves_room_for_contents(design, layout)
    and (every side: Side { is_closed_on(design, layout, side) })
    and is_glued(design, layout, cutouts)
    and has_board_around_holes(design, layout, cutouts)
    and has_board_between_holes(cutouts)
}

// The design passes the last stage. A revision that was saved before one of these limits came in
// makes a carton, but may not meet it.
pub spec fn meets_plant_limits(design: Design, layout: Layout, cutouts: Cutouts) -> Bool {
  fits_its_sheet(design, layout)
    and has_wide_rims(layout, cutouts)
    and keeps_holes_apart(cutouts)
    and is_firmly_glued(design, layout, cutouts)
    and has_long_creases(layout)
    and keeps_holes_open(design, layout, cutouts)
    and leaves_room_for_board(design, layout)
}

pub spec fn places_every_panel(design: Design, layout: Layout) -> Bool {
  every name, _ in design.panels { layout.has(name) }
}

// No spot of the sheet is in two panels.
pub spec fn is_apart_when_flat(layout: Layout) -> Bool {
  every first, a in layout {
    every second, b in layout {
      every spot: Spot {
        if a.flat.covers(spot) and b.flat.covers(spot) { first == second }
      }
    }
  }
}

// No point is in the board of two parallel panels, and no panel goes through another's middle.
pub spec fn is_apart_when_folded(design: Design, layout: Layout) -> Bool {
  every first, a in layout {
    every second, b in layout {
      every point: Point {
        if both_claim(design, a, b, point) { first == second }
      }
    }
  }
}

pub spec fn both_claim(design: Design, a: Placed, b: Placed, point: Point) -> Bool {
  if a.pose.normal() == b.pose.normal() {
    is_in_board(design, a, point) and is_in_board(design, b, point)
  } else {
    a.pose.passes(a.flat, point, b.pose.normal()) and b.pose.passes(b.flat, point, a.pose.normal())
  }
}

pub spec fn leaves_room_for_contents(design: Design, layout: Layout) -> Bool {
  every _, panel in layout {
    every point: Point {
      not (is_in_contents(design, point) and is_in_board(design, panel, point))
    }
  }
}

// From any point of the contents, a line toward this side meets a panel.
pub spec fn is_closed_on(design: Design, layout: Layout, side: Side) -> Bool {
  every point: Point {
    if is_in_contents(design, point) {
      any _, panel in layout {
        is_wall(design, panel, side) and panel.pose.is_over(panel.flat, point)
      }
    }
  }
}

// The panel faces that side from outside, with at most three thicknesses of space between.
pub spec fn is_wall(design: Design, panel: Placed, side: Side) -> Bool {
  board = millionths(design.thickness)
  beyond = if side.is_far {
    panel.pose.level() - extent(design, side.axis)
  } else {
    -panel.pose.level()
  }

  panel.pose.normal() == side.axis and board <= 2 * beyond <= 7 * board
}

pub spec fn is_glued(design: Design, layout: Layout, cutouts: Cutouts) -> Bool {
  every name, panel in design.panels {
    if panel.glued_to is some(target) {
      any point: Point { meet_at(design, layout, cutouts, name, target, point) }
    }
  }
}

// The two panels lie face to face, and both have board in line with the point.
pub spec fn meet_at(
  design: Design,
  layout: Layout,
  cutouts: Cutouts,
  first: Name,
  second: Name,
  point: Point,
) -> Bool {
  a = layout.get(first) else return false
  b = layout.get(second) else return false
  a.pose.normal() == b.pose.normal()
    and (a.pose.level() - b.pose.level()).abs() == millionths(design.thickness)
    and a.pose.is_over(a.flat, point)
    and b.pose.is_over(b.flat, point)
    and every _, hole in cutouts {
      not (hole.panel == first and a.pose.is_over(hole.flat, point))
        and not (hole.panel == second and b.pose.is_over(hole.flat, point))
    }
}

// Every hole is cut, and is clear of its panel's borders.
pub spec fn has_board_around_holes(design: Design, layout: Layout, cutouts: Cutouts) -> Bool {
  every name, hole in design.holes { has_board_around(layout, cutouts, name, hole.anchor.panel) }
}

pub spec fn has_board_around(
  layout: Layout,
  cutouts: Cutouts,
  hole: Name,
  panel_name: Name,
) -> Bool {
  layout.get(panel_name) is some(panel)
    and cutouts.get(hole) is some(cutout)
    and panel.flat.x.from < cutout.flat.x.from
    and cutout.flat.x.to < panel.flat.x.to
    and panel.flat.y.from < cutout.flat.y.from
    and cutout.flat.y.to < panel.flat.y.to
}

// No two holes have even a spot of their borders in common, so they can't cut out an island.
pub spec fn has_board_between_holes(cutouts: Cutouts) -> Bool {
  every first, a in cutouts {
    every second, b in cutouts {
      every spot: Spot {
        if a.flat.has(spot) and b.flat.has(spot) { first == second }
      }
    }
  }
}

pub spec fn has_wide_rims(layout: Layout, cutouts: Cutouts) -> Bool {
  every _, hole in cutouts { has_wide_rim(layout, hole) }
}

// The hole is at least 3 mm from every border of its panel.
pub spec fn has_wide_rim(layout: Layout, hole: Cutout) -> Bool {
  layout.get(hole.panel) is some(panel)
    and hole.flat.x.from.units - panel.flat.x.from.units >= 3_000_000
    and panel.flat.x.to.units - hole.flat.x.to.units >= 3_000_000
    and hole.flat.y.from.units - panel.flat.y.from.units >= 3_000_000
    and panel.flat.y.to.units - hole.flat.y.to.units >= 3_000_000
}

pub spec fn keeps_holes_apart(cutouts: Cutouts) -> Bool {
  every first, a in cutouts {
    every second, b in cutouts {
      if first != second and a.panel == b.panel { are_well_apart(a, b) }
    }
  }
}

// The holes are at least 3 mm apart along the sheet's x or along its y.
pub spec fn are_well_apart(a: Cutout, b: Cutout) -> Bool {
  a.flat.x.from.units - b.flat.x.to.units >= 3_000_000
    or b.flat.x.from.units - a.flat.x.to.units >= 3_000_000
    or a.flat.y.from.units - b.flat.y.to.units >= 3_000_000
    or b.flat.y.from.units - a.flat.y.to.units >= 3_000_000
}

pub spec fn is_firmly_glued(design: Design, layout: Layout, cutouts: Cutouts) -> Bool {
  every name, panel in design.panels {
    if panel.glued_to is some(target) {
      any square: Rect { meet_over(design, layout, cutouts, name, target, square) }
    }
  }
}

// The square is 5 by 5 mm, and the two panels meet at every point that's in line with it.
pub spec fn meet_over(
  design: Design,
  layout: Layout,
  cutouts: Cutouts,
  first: Name,
  second: Name,
  square: Rect,
) -> Bool {
  opaque
  flap = layout.get(first) else return false
  square.is_square(5_000_000) and every point: Point {
    if square.covers(point.seen_along(flap.pose.normal())) {
      meet_at(design, layout, cutouts, first, second, point)
    }
  }
}

pub spec fn has_long_creases(layout: Layout) -> Bool {
  every _, panel in layout { hangs_firmly(layout, panel) }
}

// Two spots that the panel shares with its parent are at least 5 mm apart. The front has no parent.
pub spec fn hangs_firmly(layout: Layout, panel: Placed) -> Bool {
  opaque
  hinge = panel.hinge else return true
  parent = layout.get(hinge.parent) else return false
  any from: Spot {
    any to: Spot {
      panel.flat.has(from)
        and parent.flat.has(from)
        and panel.flat.has(to)
        and parent.flat.has(to)
        and (to.x.units - from.x.units >= 5_000_000 or to.y.units - from.y.units >= 5_000_000)
    }
  }
}

pub spec fn keeps_holes_open(design: Design, layout: Layout, cutouts: Cutouts) -> Bool {
  every flap, _ in design.panels {
    every _, hole in cutouts {
      every point: Point { not blocks_at(design, layout, cutouts, flap, hole, point) }
    }
  }
}

// The flap is glued to the hole's panel, and has board in line with this point of the hole.
pub spec fn blocks_at(
  design: Design,
  layout: Layout,
  cutouts: Cutouts,
  flap: Name,
  hole: Cutout,
  point: Point,
) -> Bool {
  a = layout.get(flap) else return false
  b = layout.get(hole.panel) else return false
  design.panels.get(flap)?.glued_to == some(hole.panel)
    and a.pose.normal() == b.pose.normal()
    and b.pose.is_over(hole.flat, point)
    and a.pose.is_over(a.flat, point)
    and every _, own in cutouts { not (own.panel == flap and a.pose.is_over(own.flat, point)) }
}

pub spec fn leaves_room_for_board(design: Design, layout: Layout) -> Bool {
  every _, a in layout {
    every _, b in layout {
      every point: Point { not goes_into(design, a, b, point) }
    }
  }
}

// The two are at right angles, and the middle of the first one's board is at this point, where the
// second has board on both sides of it.
pub spec fn goes_into(design: Design, a: Placed, b: Placed, point: Point) -> Bool {
  a.pose.normal() != b.pose.normal()
    and point.on(a.pose.normal()) == a.pose.level()
    and a.pose.is_over(a.flat, point)
    and is_in_board(design, b, point)
    and b.pose.straddles(b.flat, point, a.pose.normal())
}

pub spec fn fits_its_sheet(design: Design, layout: Layout) -> Bool {
  sheet = design.sheet else return true
  fits_on(layout, sheet.margin, millionths(sheet.width), millionths(sheet.height))
}

// No two borders are too far apart for a sheet of this size, with the margin on both sides.
pub spec fn fits_on(layout: Layout, margin: Clearance, width: Int, height: Int) -> Bool {
  every _, a in layout {
    every _, b in layout {
      a.flat.x.to.units - b.flat.x.from.units + 2 * millionths(margin) <= width
        and a.flat.y.to.units - b.flat.y.from.units + 2 * millionths(margin) <= height
    }
  }
}

pub spec fn is_in_board(design: Design, panel: Placed, point: Point) -> Bool {
  board = millionths(design.thickness)
  panel.pose.is_over(panel.flat, point)
    and -board <= 2 * (point.on(panel.pose.normal()) - panel.pose.level()) < board
}

pub spec fn is_in_contents(design: Design, point: Point) -> Bool {
  0 <= point.x.units < extent(design, :x)
    and 0 <= point.y.units < extent(design, :y)
    and 0 <= point.z.units < extent(design, :z)
}

pub spec fn extent(design: Design, axis: Axis) -> Int {
  match axis {
    :x => millionths(design.inside.length)
    :y => millionths(design.inside.width)
    :z => millionths(design.inside.depth)
  }
}
