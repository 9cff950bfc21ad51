// When two edits conflict, and what the conflict is called. `base`, `current` and `proposed` are as
// in merge.stet.
import ./design { Design, FrontOffset, Hole, Name, Panel }
import ./sizes { Inside }

// Both sides changed the value, and not to the same thing.
spec fn clash<T: Exact + Equal>(base: T, current: T, proposed: T) -> Bool {
  current != base and proposed != base and current != proposed
}

// Whether `field` is the path of something that they clash over.
pub spec fn clash_at(field: [u8], base: Design, current: Design, proposed: Design) -> Bool {
  clash_in_inside(field, base.inside, current.inside, proposed.inside)
    or clash_in_offset(field, base.front_offset, current.front_offset, proposed.front_offset)
    or (field == "thickness" and clash(base.thickness, current.thickness, proposed.thickness))
    or (field == "sheet" and clash(base.sheet, current.sheet, proposed.sheet))
    or (any name: Name {
      clash_in_panel(
        field,
        "panels." + name,
        base.panels.get(name),
        current.panels.get(name),
        proposed.panels.get(name),
      )
    })
    or any name: Name {
      clash_in_hole(
        field,
        "holes." + name,
        base.holes.get(name),
        current.holes.get(name),
        proposed.holes.get(name),
      )
    }
}

spec fn clash_in_inside(field: [u8], base: Inside, current: Inside, proposed: Inside) -> Bool {
  (field == "inside.length" and clash(base.length, current.length, proposed.length))
    or (field == "inside.width" and clash(base.width, current.width, proposed.width))
    or (field == "inside.depth" and clash(base.depth, current.depth, proposed.depth))
}

spec fn clash_in_offset(
  field: [u8],
  base: FrontOffset,
  current: FrontOffset,
  proposed: FrontOffset,
) -> Bool {
  (field == "front_offset.x" and clash(base.x, current.x, proposed.x))
    or (field == "front_offset.y" and clash(base.y, current.y, proposed.y))
    or (field == "front_offset.z" and clash(base.z, current.z, proposed.z))
}

// A part that's added or removed counts as one field.
pub spec fn clash_in_panel(
  field: [u8],
  path: [u8],
  base: Panel?,
  current: Panel?,
  proposed: Panel?,
) -> Bool {
  opaque
  (some(a), some(b), some(c)) =
    (base, current, proposed) else return field == path and clash(base, current, proposed)
  (field == path + ".width" and clash(a.width, b.width, c.width))
    or (field == path + ".height" and clash(a.height, b.height, c.height))
    or (field == path + ".crease" and clash(a.crease, b.crease, c.crease))
    or (field == path + ".glued_to" and clash(a.glued_to, b.glued_to, c.glued_to))
}

pub spec fn clash_in_hole(
  field: [u8],
  path: [u8],
  base: Hole?,
  current: Hole?,
  proposed: Hole?,
) -> Bool {
  opaque
  (some(a), some(b), some(c)) =
    (base, current, proposed) else return field == path and clash(base, current, proposed)
  (field == path + ".width" and clash(a.width, b.width, c.width))
    or (field == path + ".height" and clash(a.height, b.height, c.height))
    or (field == path + ".anchor" and clash(a.anchor, b.anchor, c.anchor))
}

pub proof fn different_fields_never_clash(base: Design, current: Design, proposed: Design) {
  claim if change_different_fields(base, current, proposed) {
    every field: Text { not clash_at(field, base, current, proposed) }
  }
}

// No field was changed by both sides. Adding or removing a part changes all of its fields.
pub spec fn change_different_fields(base: Design, current: Design, proposed: Design) -> Bool {
  one_changed(base.inside.length, current.inside.length, proposed.inside.length)
    and one_changed(base.inside.width, current.inside.width, proposed.inside.width)
    and one_changed(base.inside.depth, current.inside.depth, proposed.inside.depth)
    and one_changed(base.thickness, current.thickness, proposed.thickness)
    and one_changed(base.front_offset.x, current.front_offset.x, proposed.front_offset.x)
    and one_changed(base.front_offset.y, current.front_offset.y, proposed.front_offset.y)
    and one_changed(base.front_offset.z, current.front_offset.z, proposed.front_offset.z)
    and one_changed(base.sheet, current.sheet, proposed.sheet)
    and every name: Name {
      share_panel(base.panels.get(name), current.panels.get(name), proposed.panels.get(name))
        and share_hole(base.holes.get(name), current.holes.get(name), proposed.holes.get(name))
    }
}

spec fn share_panel(base: Panel?, current: Panel?, proposed: Panel?) -> Bool {
  (some(a), some(b), some(c)) =
    (base, current, proposed) else return one_changed(base, current, proposed)
  one_changed(a.width, b.width, c.width)
    and one_changed(a.height, b.height, c.height)
    and one_changed(a.crease, b.crease, c.crease)
    and one_changed(a.glued_to, b.glued_to, c.glued_to)
}

spec fn share_hole(base: Hole?, current: Hole?, proposed: Hole?) -> Bool {
  (some(a), some(b), some(c)) =
    (base, current, proposed) else return one_changed(base, current, proposed)
  one_changed(a.width, b.width, c.width)
    and one_changed(a.height, b.height, c.height)
    and one_changed(a.anchor, b.anchor, c.anchor)
}

// At most one side changed it.
spec fn one_changed<T: Exact + Equal>(base: T, current: T, proposed: T) -> Bool {
  current == base or proposed == base
}
