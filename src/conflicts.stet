// When two edits conflict, and what the conflict is called. `base`, `current`, `proposed` and
// `named` are as in merge.stet.
import ./design { Design, FrontOffset, Hole, Name, Panel }
import ./patches { Named }
import ./sizes { Inside }

// The edit names or changes the field at `path`, and someone else has changed it too.
spec fn both_set<T: Exact + Equal>(
  named: Named,
  path: [u8],
  base: T,
  current: T,
  proposed: T,
) -> Bool {
  current != base and (named.has(path) or proposed != base)
}

// `field` is that path, and they didn't set it to the same thing.
spec fn clash<T: Exact + Equal>(
  field: [u8],
  named: Named,
  path: [u8],
  base: T,
  current: T,
  proposed: T,
) -> Bool {
  field == path and both_set(named, path, base, current, proposed) and current != proposed
}

// Whether `field` is the path of something that they clash over.
pub spec fn clash_at(
  field: [u8],
  named: Named,
  base: Design,
  current: Design,
  proposed: Design,
) -> Bool {
  clash_in_inside(field, named, base.inside, current.inside, proposed.inside)
    or clash_in_offset(field, named, base.front_offset, current.front_offset, proposed.front_offset)
    or clash(field, named, "thickness", base.thickness, current.thickness, proposed.thickness)
    or clash(field, named, "sheet", base.sheet, current.sheet, proposed.sheet)
    or (any name: Name {
      clash_in_panel(
        field,
        named,
        "panels." + name,
        base.panels.get(name),
        current.panels.get(name),
        proposed.panels.get(name),
      )
    })
    or any name: Name {
      clash_in_hole(
        field,
        named,
        "holes." + name,
        base.holes.get(name),
        current.holes.get(name),
        proposed.holes.get(name),
      )
    }
}

spec fn clash_in_inside(
  field: [u8],
  named: Named,
  base: Inside,
  current: Inside,
  proposed: Inside,
) -> Bool {
  clash(field, named, "inside.length", base.length, current.length, proposed.length)
    or clash(field, named, "inside.width", base.width, current.width, proposed.width)
    or clash(field, named, "inside.depth", base.depth, current.depth, proposed.depth)
}

spec fn clash_in_offset(
  field: [u8],
  named: Named,
  base: FrontOffset,
  current: FrontOffset,
  proposed: FrontOffset,
) -> Bool {
  clash(field, named, "front_offset.x", base.x, current.x, proposed.x)
    or clash(field, named, "front_offset.y", base.y, current.y, proposed.y)
    or clash(field, named, "front_offset.z", base.z, current.z, proposed.z)
}

// A part that's added or removed counts as one field.
pub spec fn clash_in_panel(
  field: [u8],
  named: Named,
  path: [u8],
  base: Panel?,
  current: Panel?,
  proposed: Panel?,
) -> Bool {
  opaque
  (some(a), some(b), some(c)) =
    (base, current, proposed) else return clash(field, named, path, base, current, proposed)
  clash(field, named, path + ".width", a.width, b.width, c.width)
    or clash(field, named, path + ".height", a.height, b.height, c.height)
    or clash(field, named, path + ".crease", a.crease, b.crease, c.crease)
    or clash(field, named, path + ".glued_to", a.glued_to, b.glued_to, c.glued_to)
}

pub spec fn clash_in_hole(
  field: [u8],
  named: Named,
  path: [u8],
  base: Hole?,
  current: Hole?,
  proposed: Hole?,
) -> Bool {
  opaque
  (some(a), some(b), some(c)) =
    (base, current, proposed) else return clash(field, named, path, base, current, proposed)
  clash(field, named, path + ".width", a.width, b.width, c.width)
    or clash(field, named, path + ".height", a.height, b.height, c.height)
    or clash(field, named, path + ".anchor", a.anchor, b.anchor, c.anchor)
}

pub proof fn different_fields_never_clash(
  named: Named,
  base: Design,
  current: Design,
  proposed: Design,
) {
  claim if not share_a_field(named, base, current, proposed) {
    every field: Text { not clash_at(field, named, base, current, proposed) }
  }
}

// Some field was set by both sides. Adding or removing a part sets all of its fields.
pub spec fn share_a_field(named: Named, base: Design, current: Design, proposed: Design) -> Bool {
  share_inside(named, base.inside, current.inside, proposed.inside)
    or share_offset(named, base.front_offset, current.front_offset, proposed.front_offset)
    or both_set(named, "thickness", base.thickness, current.thickness, proposed.thickness)
    or both_set(named, "sheet", base.sheet, current.sheet, proposed.sheet)
    or any name: Name {
      share_panel(
        named,
        "panels." + name,
        base.panels.get(name),
        current.panels.get(name),
        proposed.panels.get(name),
      )
        or share_hole(
          named,
          "holes." + name,
          base.holes.get(name),
          current.holes.get(name),
          proposed.holes.get(name),
        )
    }
}

spec fn share_inside(named: Named, base: Inside, current: Inside, proposed: Inside) -> Bool {
  both_set(named, "inside.length", base.length, current.length, proposed.length)
    or both_set(named, "inside.width", base.width, current.width, proposed.width)
    or both_set(named, "inside.depth", base.depth, current.depth, proposed.depth)
}

spec fn share_offset(
  named: Named,
  base: FrontOffset,
  current: FrontOffset,
  proposed: FrontOffset,
) -> Bool {
  both_set(named, "front_offset.x", base.x, current.x, proposed.x)
    or both_set(named, "front_offset.y", base.y, current.y, proposed.y)
    or both_set(named, "front_offset.z", base.z, current.z, proposed.z)
}

spec fn share_panel(
  named: Named,
  path: [u8],
  base: Panel?,
  current: Panel?,
  proposed: Panel?,
) -> Bool {
  (some(a), some(b), some(c)) =
    (base, current, proposed) else return both_set(named, path, base, current, proposed)
  both_set(named, path + ".width", a.width, b.width, c.width)
    or both_set(named, path + ".height", a.height, b.height, c.height)
    or both_set(named, path + ".crease", a.crease, b.crease, c.crease)
    or both_set(named, path + ".glued_to", a.glued_to, b.glued_to, c.glued_to)
}

spec fn share_hole(named: Named, path: [u8], base: Hole?, current: Hole?, proposed: Hole?) -> Bool {
  (some(a), some(b), some(c)) =
    (base, current, proposed) else return both_set(named, path, base, current, proposed)
  both_set(named, path + ".width", a.width, b.width, c.width)
    or both_set(named, path + ".height", a.height, b.height, c.height)
    or both_set(named, path + ".anchor", a.anchor, b.anchor, c.anchor)
}
