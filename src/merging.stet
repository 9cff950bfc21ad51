// The rules of a merge. merge.stet claims these, and they share none of its code. `base`,
// `current`, `proposed` and `named` are as they are there.
import ./design { Design, FrontOffset, Hole, Name, Panel }
import ./patches { Named }
import ./sizes { Inside }

type Panels = Map<Name, Panel>
type Holes = Map<Name, Hole>

// 1. Nobody's change is lost.

// Whatever either side changed is in the merge, and nothing else is.
spec fn keeps_both<T: Exact + Equal>(base: T, current: T, proposed: T, merged: T) -> Bool {
  (proposed == base or merged == proposed)
    and (current == base or merged == current)
    and (merged == current or merged == proposed)
}

pub spec fn loses_nothing(base: Design, current: Design, proposed: Design, merged: Design) -> Bool {
  keeps_inside(base.inside, current.inside, proposed.inside, merged.inside)
    and keeps_both(base.thickness, current.thickness, proposed.thickness, merged.thickness)
    and keeps_panels(base.panels, current.panels, proposed.panels, merged.panels)
    and keeps_holes(base.holes, current.holes, proposed.holes, merged.holes)
    and keeps_offset(
      base.front_offset, current.front_offset, proposed.front_offset, merged.front_offset,
    )
    and keeps_both(base.sheet, current.sheet, proposed.sheet, merged.sheet)
}

spec fn keeps_panels(base: Panels, current: Panels, proposed: Panels, merged: Panels) -> Bool {
  every name: Name {
    keeps_panel(base.get(name), current.get(name), proposed.get(name), merged.get(name))
  }
}

spec fn keeps_holes(base: Holes, current: Holes, proposed: Holes, merged: Holes) -> Bool {
  every name: Name {
    keeps_hole(base.get(name), current.get(name), proposed.get(name), merged.get(name))
  }
}

spec fn keeps_inside(base: Inside, current: Inside, proposed: Inside, merged: Inside) -> Bool {
  keeps_both(base.length, current.length, proposed.length, merged.length)
    and keeps_both(base.width, current.width, proposed.width, merged.width)
    and keeps_both(base.depth, current.depth, proposed.depth, merged.depth)
}

spec fn keeps_offset(
  base: FrontOffset,
  current: FrontOffset,
  proposed: FrontOffset,
  merged: FrontOffset,
) -> Bool {
  keeps_both(base.x, current.x, proposed.x, merged.x)
    and keeps_both(base.y, current.y, proposed.y, merged.y)
    and keeps_both(base.z, current.z, proposed.z, merged.z)
}

// A part that isn't there has none for each field, so this covers additions and removals too.
spec fn keeps_panel(base: Panel?, current: Panel?, proposed: Panel?, merged: Panel?) -> Bool {
  keeps_both(base?.width, current?.width, proposed?.width, merged?.width)
    and keeps_both(base?.height, current?.height, proposed?.height, merged?.height)
    and keeps_both(base?.crease, current?.crease, proposed?.crease, merged?.crease)
    and keeps_both(base?.glued_to, current?.glued_to, proposed?.glued_to, merged?.glued_to)
}

spec fn keeps_hole(base: Hole?, current: Hole?, proposed: Hole?, merged: Hole?) -> Bool {
  keeps_both(base?.width, current?.width, proposed?.width, merged?.width)
    and keeps_both(base?.height, current?.height, proposed?.height, merged?.height)
    and keeps_both(base?.anchor, current?.anchor, proposed?.anchor, merged?.anchor)
}

pub proof fn resizing_keeps_parts(base: Design, current: Design, proposed: Design, merged: Design) {
  require loses_nothing(base, current, proposed, merged)
  claim if proposed.panels == base.panels { merged.panels == current.panels }
  claim if proposed.holes == base.holes { merged.holes == current.holes }

  prove if proposed.panels == base.panels {
    every name: Name { merged.panels.get(name) == current.panels.get(name) }
  }

  prove if proposed.holes == base.holes {
    every name: Name { merged.holes.get(name) == current.holes.get(name) }
  }
}

// 2. The merge has every value that the edit named.

// Each field that the edit names has the edit's value, whatever it was at the base or has been
// since.
pub spec fn has_what_was_named(named: Named, proposed: Design, merged: Design) -> Bool {
  agree(named, "inside.length", proposed.inside.length, merged.inside.length)
    and agree(named, "inside.width", proposed.inside.width, merged.inside.width)
    and agree(named, "inside.depth", proposed.inside.depth, merged.inside.depth)
    and agree(named, "thickness", proposed.thickness, merged.thickness)
    and agree(named, "front_offset.x", proposed.front_offset.x, merged.front_offset.x)
    and agree(named, "front_offset.y", proposed.front_offset.y, merged.front_offset.y)
    and agree(named, "front_offset.z", proposed.front_offset.z, merged.front_offset.z)
    and agree(named, "sheet", proposed.sheet, merged.sheet)
    and has_named_panels(named, proposed.panels, merged.panels)
    and has_named_holes(named, proposed.holes, merged.holes)
}

pub spec fn has_named_panels(named: Named, proposed: Panels, merged: Panels) -> Bool {
  every name: Name {
    has_named_panel(named, "panels." + name, proposed.get(name), merged.get(name))
  }
}

pub spec fn has_named_holes(named: Named, proposed: Holes, merged: Holes) -> Bool {
  every name: Name {
    has_named_hole(named, "holes." + name, proposed.get(name), merged.get(name))
  }
}

spec fn has_named_panel(named: Named, path: [u8], proposed: Panel?, merged: Panel?) -> Bool {
  if not named.has(path) { return true }
  (some(sent), some(kept)) = (proposed, merged) else return proposed == merged
  agree(named, path + ".width", sent.width, kept.width)
    and agree(named, path + ".height", sent.height, kept.height)
    and agree(named, path + ".crease", sent.crease, kept.crease)
    and agree(named, path + ".glued_to", sent.glued_to, kept.glued_to)
}

spec fn has_named_hole(named: Named, path: [u8], proposed: Hole?, merged: Hole?) -> Bool {
  if not named.has(path) { return true }
  (some(sent), some(kept)) = (proposed, merged) else return proposed == merged
  agree(named, path + ".width", sent.width, kept.width)
    and agree(named, path + ".height", sent.height, kept.height)
    and agree(named, path + ".anchor", sent.anchor, kept.anchor)
}

spec fn agree<T: Exact + Equal>(named: Named, path: [u8], proposed: T, merged: T) -> Bool {
  not named.has(path) or merged == proposed
}

// 3. When two edits conflict, and what the conflict is called.

// The edit names or changes the field at `path`, and someone else has changed it too.
spec fn both_set<T: Exact + Equal>(
  named: Named,
  path: [u8],
  base: T,
  current: T,
  proposed: T,
) -> Bool {
  current != base and (named.has(path) or proposed != base)
}

// `field` is that path, and they didn't set it to the same thing.
spec fn clash<T: Exact + Equal>(
  field: [u8],
  named: Named,
  path: [u8],
  base: T,
  current: T,
  proposed: T,
) -> Bool {
  field == path and both_set(named, path, base, current, proposed) and current != proposed
}

// Whether `field` is the path of something that they clash over.
pub spec fn clash_at(
  field: [u8],
  named: Named,
  base: Design,
  current: Design,
  proposed: Design,
) -> Bool {
  clash_in_inside(field, named, base.inside, current.inside, proposed.inside)
    or clash_in_offset(field, named, base.front_offset, current.front_offset, proposed.front_offset)
    or clash(field, named, "thickness", base.thickness, current.thickness, proposed.thickness)
    or clash(field, named, "sheet", base.sheet, current.sheet, proposed.sheet)
    or (any name: Name {
      clash_in_panel(
        field,
        named,
        "panels." + name,
        base.panels.get(name),
        current.panels.get(name),
        proposed.panels.get(name),
      )
    })
    or any name: Name {
      clash_in_hole(
        field,
        named,
        "holes." + name,
        base.holes.get(name),
        current.holes.get(name),
        proposed.holes.get(name),
      )
    }
}

spec fn clash_in_inside(
  field: [u8],
  named: Named,
  base: Inside,
  current: Inside,
  proposed: Inside,
) -> Bool {
  clash(field, named, "inside.length", base.length, current.length, proposed.length)
    or clash(field, named, "inside.width", base.width, current.width, proposed.width)
    or clash(field, named, "inside.depth", base.depth, current.depth, proposed.depth)
}

spec fn clash_in_offset(
  field: [u8],
  named: Named,
  base: FrontOffset,
  current: FrontOffset,
  proposed: FrontOffset,
) -> Bool {
  clash(field, named, "front_offset.x", base.x, current.x, proposed.x)
    or clash(field, named, "front_offset.y", base.y, current.y, proposed.y)
    or clash(field, named, "front_offset.z", base.z, current.z, proposed.z)
}

// A part that's added or removed counts as one field.
spec fn clash_in_panel(
  field: [u8],
  named: Named,
  path: [u8],
  base: Panel?,
  current: Panel?,
  proposed: Panel?,
) -> Bool {
  opaque
  (some(a), some(b), some(c)) =
    (base, current, proposed) else return clash(field, named, path, base, current, proposed)
  clash(field, named, path + ".width", a.width, b.width, c.width)
    or clash(field, named, path + ".height", a.height, b.height, c.height)
    or clash(field, named, path + ".crease", a.crease, b.crease, c.crease)
    or clash(field, named, path + ".glued_to", a.glued_to, b.glued_to, c.glued_to)
}

spec fn clash_in_hole(
  field: [u8],
  named: Named,
  path: [u8],
  base: Hole?,
  current: Hole?,
  proposed: Hole?,
) -> Bool {
  opaque
  (some(a), some(b), some(c)) =
    (base, current, proposed) else return clash(field, named, path, base, current, proposed)
  clash(field, named, path + ".width", a.width, b.width, c.width)
    or clash(field, named, path + ".height", a.height, b.height, c.height)
    or clash(field, named, path + ".anchor", a.anchor, b.anchor, c.anchor)
}

// 4. Edits that name different fields never conflict.

pub proof fn different_fields_never_clash(
  named: Named,
  base: Design,
  current: Design,
  proposed: Design,
) {
  claim if not share_a_field(named, base, current, proposed) {
    every field: Text { not clash_at(field, named, base, current, proposed) }
  }
}

// Some field was set by both sides. Adding or removing a part sets all of its fields.
pub spec fn share_a_field(named: Named, base: Design, current: Design, proposed: Design) -> Bool {
  share_inside(named, base.inside, current.inside, proposed.inside)
    or share_offset(named, base.front_offset, current.front_offset, proposed.front_offset)
    or both_set(named, "thickness", base.thickness, current.thickness, proposed.thickness)
    or both_set(named, "sheet", base.sheet, current.sheet, proposed.sheet)
    or any name: Name {
      share_panel(
        named,
        "panels." + name,
        base.panels.get(name),
        current.panels.get(name),
        proposed.panels.get(name),
      )
        or share_hole(
          named,
          "holes." + name,
          base.holes.get(name),
          current.holes.get(name),
          proposed.holes.get(name),
        )
    }
}

spec fn share_inside(named: Named, base: Inside, current: Inside, proposed: Inside) -> Bool {
  both_set(named, "inside.length", base.length, current.length, proposed.length)
    or both_set(named, "inside.width", base.width, current.width, proposed.width)
    or both_set(named, "inside.depth", base.depth, current.depth, proposed.depth)
}

spec fn share_offset(
  named: Named,
  base: FrontOffset,
  current: FrontOffset,
  proposed: FrontOffset,
) -> Bool {
  both_set(named, "front_offset.x", base.x, current.x, proposed.x)
    or both_set(named, "front_offset.y", base.y, current.y, proposed.y)
    or both_set(named, "front_offset.z", base.z, current.z, proposed.z)
}

spec fn share_panel(
  named: Named,
  path: [u8],
  base: Panel?,
  current: Panel?,
  proposed: Panel?,
) -> Bool {
  (some(a), some(b), some(c)) =
    (base, current, proposed) else return both_set(named, path, base, current, proposed)
  both_set(named, path + ".width", a.width, b.width, c.width)
    or both_set(named, path + ".height", a.height, b.height, c.height)
    or both_set(named, path + ".crease", a.crease, b.crease, c.crease)
    or both_set(named, path + ".glued_to", a.glued_to, b.glued_to, c.glued_to)
}

spec fn share_hole(named: Named, path: [u8], base: Hole?, current: Hole?, proposed: Hole?) -> Bool {
  (some(a), some(b), some(c)) =
    (base, current, proposed) else return both_set(named, path, base, current, proposed)
  both_set(named, path + ".width", a.width, b.width, c.width)
    or both_set(named, path + ".height", a.height, b.height, c.height)
    or both_set(named, path + ".anchor", a.anchor, b.anchor, c.anchor)
}

// The first three rules for one panel or one hole, so that one loop can merge either kind.
pub trait Part {
  spec is_merged(
    named: Named,
    path: [u8],
    base: Self?,
    current: Self?,
    proposed: Self?,
    merged: Self?,
  ) -> Bool

  spec clash_at(
    field: [u8],
    named: Named,
    path: [u8],
    base: Self?,
    current: Self?,
    proposed: Self?,
  ) -> Bool
}

pub Panel is Part {
  spec fn is_merged(
    named: Named,
    path: [u8],
    base: Panel?,
    current: Panel?,
    proposed: Panel?,
    merged: Panel?,
  ) -> Bool {
    keeps_panel(base, current, proposed, merged) and has_named_panel(named, path, proposed, merged)
  }

  spec fn clash_at(
    field: [u8],
    named: Named,
    path: [u8],
    base: Panel?,
    current: Panel?,
    proposed: Panel?,
  ) -> Bool {
    clash_in_panel(field, named, path, base, current, proposed)
  }
}

pub Hole is Part {
  spec fn is_merged(
    named: Named,
    path: [u8],
    base: Hole?,
    current: Hole?,
    proposed: Hole?,
    merged: Hole?,
  ) -> Bool {
    keeps_hole(base, current, proposed, merged) and has_named_hole(named, path, proposed, merged)
  }

  spec fn clash_at(
    field: [u8],
    named: Named,
    path: [u8],
    base: Hole?,
    current: Hole?,
    proposed: Hole?,
  ) -> Bool {
    clash_in_hole(field, named, path, base, current, proposed)
  }
}
