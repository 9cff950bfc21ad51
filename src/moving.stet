// What changing a design's `front_offset` does to its drawing.
import ./design { Crease, Design, Name }
import ./drawing { draw, Drawing, Shape }
import ./guarantees { places_every_panel }
import ./layout { cut_holes, lay_out, Cutouts, Hinge, Layout, Placed }
import ./placement { follows_crease, follows_design, is_cut, is_in_front, is_layout_of, joins }
import ./space { Pose }

// In millionths of a millimetre.
spec data Shift { x: Int, y: Int, z: Int }

spec fn shift_between(first: Design, second: Design) -> Shift {
  Shift {
    x: second.measure(second.front_offset.x).units - first.measure(first.front_offset.x).units,
    y: second.measure(second.front_offset.y).units - first.measure(first.front_offset.y).units,
    z: second.measure(second.front_offset.z).units - first.measure(first.front_offset.z).units,
  }
}

spec fn differ_only_in_offset(first: Design, second: Design) -> Bool {
  first.inside == second.inside
    and first.thickness == second.thickness
    and first.panels == second.panels
    and first.holes == second.holes
}

// The flat points are the same, and each folded one has moved by the shift.
spec fn is_shifted(was: Shape?, now: Shape?, shift: Shift) -> Bool {
  before = was else return now is none
  after = now else return false
  after.flat == before.flat
    and after.folded.size == before.folded.size
    and every i, point in before.folded {
      after.folded[i].x.units == point.x.units + shift.x
        and after.folded[i].y.units == point.y.units + shift.y
        and after.folded[i].z.units == point.z.units + shift.z
    }
}

spec fn shifts_part(before: Drawing, after: Drawing, name: Name, shift: Shift) -> Bool {
  is_shifted(before.panels.get(name), after.panels.get(name), shift)
    and is_shifted(before.creases.get(name), after.creases.get(name), shift)
    and is_shifted(before.holes.get(name), after.holes.get(name), shift)
}

// Moving the front moves the whole folded box with it, and leaves the flat pattern as it was.
pub proof fn only_the_folded_box_moves(first: Design, second: Design, name: Name) {
  require differ_only_in_offset(first, second)
  require places_every_panel(first, lay_out(first)), places_every_panel(second, lay_out(second))
  claim if draw(first) returns before {
    if draw(second) returns after {
      shifts_part(before, after, name, shift_between(first, second))
    }
  }

  (a, b, shift) = (lay_out(first), lay_out(second), shift_between(first, second))
  prove every other, panel in a {
    b.get(other) is some(moved) and is_moved(panel, moved, shift)
  } by {
    panels_move_with_the_front(first, second, a, b, other)
  }

  prove every other: Name { a.get(other)?.flat == b.get(other)?.flat }
  holes_stay(first, second, a, b, name)
  if draw(first) returns before and draw(second) returns after {
    drawings_follow(before, after, a, b, cut_holes(first, a), cut_holes(second, b), name, shift)
  }
}

proof fn drawings_follow(
  before: Drawing,
  after: Drawing,
  a: Layout,
  b: Layout,
  cut_a: Cutouts,
  cut_b: Cutouts,
  name: Name,
  shift: Shift,
) {
  require before.shows(a, cut_a), after.shows(b, cut_b)
  require a.has(name) == b.has(name), cut_a.get(name) == cut_b.get(name)
  require every other, panel in a {
    b.get(other) is some(moved) and is_moved(panel, moved, shift)
  }

  claim shifts_part(before, after, name, shift)

  prove is_shifted(before.panels.get(name), after.panels.get(name), shift)
  prove is_shifted(before.creases.get(name), after.creases.get(name), shift)
  prove is_shifted(before.holes.get(name), after.holes.get(name), shift)
}

spec fn is_moved(before: Placed, after: Placed, shift: Shift) -> Bool {
  after.flat == before.flat
    and after.hinge == before.hinge
    and after.pose.is_shifted_from(before.pose, shift.x, shift.y, shift.z)
}

proof fn panels_move_with_the_front(
  first: Design,
  second: Design,
  a: Layout,
  b: Layout,
  name: Name,
) {
  require differ_only_in_offset(first, second), is_layout_of(first, a), is_layout_of(second, b)
  require places_every_panel(first, a), places_every_panel(second, b), a.has(name)
  claim b.has(name) and is_moved(a[name], b[name], shift_between(first, second))
  decreases a[name].generation - Int.min_value()

  prove follows_design(first, a, name)
  prove b.has(name) and follows_design(second, b, name)

  if first.panels[name].crease is some(crease) {
    panels_move_with_the_front(first, second, a, b, crease.parent)
    prove follows_crease(first, crease, a[crease.parent], a[name])
    prove follows_crease(second, crease, b[crease.parent], b[name])
    prove a[name].flat == b[name].flat
    prove a[name].hinge == b[name].hinge
    if a[name].hinge is some(hinge) {
      prove joins(hinge, a[crease.parent], a[name]) and joins(hinge, b[crease.parent], b[name])
      folds_alike(
        (a[crease.parent].pose, a[name].pose),
        (b[crease.parent].pose, b[name].pose),
        crease,
        hinge,
        shift_between(first, second),
      )
    }
  } else {
    prove is_in_front(first, a[name]) and is_in_front(second, b[name])
    prove a[name].flat == b[name].flat
  }
}

// A parent's pose and the crease between them leave only one pose for its child.
proof fn folds_alike(
  before: (Pose, Pose),
  after: (Pose, Pose),
  crease: Crease,
  hinge: Hinge,
  shift: Shift,
) {
  require after.0.is_shifted_from(before.0, shift.x, shift.y, shift.z)
  require before.0.turns_into(before.1, crease.edge, crease.fold),
    after.0.turns_into(after.1, crease.edge, crease.fold)
  require before.0.agrees_with(before.1, hinge.from), before.0.agrees_with(before.1, hinge.to)
  require after.0.agrees_with(after.1, hinge.from), after.0.agrees_with(after.1, hinge.to)
  require hinge.from != hinge.to
  require if crease.edge is :left | :right {
    hinge.from.x == hinge.to.x
  } else {
    hinge.from.y == hinge.to.y
  }

  claim after.1.is_shifted_from(before.1, shift.x, shift.y, shift.z) by { cases crease.edge }
}

proof fn holes_stay(first: Design, second: Design, a: Layout, b: Layout, name: Name) {
  require differ_only_in_offset(first, second)
  require every other: Name { a.get(other)?.flat == b.get(other)?.flat }
  claim cut_holes(first, a).get(name) == cut_holes(second, b).get(name)

  if first.holes.get(name) is some(hole) {
    prove second.holes.get(name) == some(hole)
    prove is_cut(second, b, cut_holes(second, b), name, hole)
  }
}
