// Merges an edit with what others have changed since its author last looked. Throughout, `base` is
// what the author saw, `proposed` is what they made of it, and `current` is what's accepted now.
// `named` has the fields that the author sent. The rules that the claims name are in merging.stet.
import ./design { Design, FrontOffset, Hole, Name, Panel }
import ./inspection { Passed }
import ./merging {
  clash_at, different_fields_never_clash, has_named_holes, has_named_panels, has_what_was_named,
  loses_nothing, resizing_keeps_parts, share_a_field, Part,
}
import ./patches { Named }
import ./problem { Conflict, Problem }
import ./sizes { Inside }

pub type Verdict = accepted(Passed) | held(List<Problem>)

// An edit is accepted if it conflicts with nobody else's, and the merged design makes a carton.
pub fn judge(base: Design, current: Design, proposed: Design, named: Named) -> Verdict {
  claim if result is :accepted(passed) { loses_nothing(base, current, proposed, passed.design) }
  claim if result is :accepted(passed) { has_what_was_named(named, proposed, passed.design) }
  claim if result is :held(problems) { not problems.is_empty() }

  // However old its base is, an edit of the inside dimensions changes nothing else.
  claim if result is :accepted(passed) and proposed.is_resize_of(base) {
    passed.design.is_resize_of(current)
  } by {
    if result is :accepted(passed) { resizing_keeps_parts(base, current, proposed, passed.design) }
  }

  // Edits that name different fields never conflict.
  claim if not share_a_field(named, base, current, proposed) and result is :held(problems) {
    every problem in problems { problem is not :conflict(_) }
  } by {
    // Each conflict is a clash, as the next claim says, and a clash needs a field that both set.
    different_fields_never_clash(named, base, current, proposed)
  }

  // A conflict names each field that they clash over, and no other.
  claim every field: Text {
    clash_at(field, named, base, current, proposed)
      == (result is :held(problems) and problems.has(:conflict(Conflict { field })))
  }

  // If there's none, the verdict is that of the merged design.
  claim if combine(base, current, proposed, named) returns (merged, []) {
    if inspection.problems_of(merged) returns problems {
      if problems.is_empty() {
        result is :accepted(passed) and identical(passed.design, merged)
      } else {
        result is :held(listed) and listed == problems
      }
    }
  }

  (merged, conflicts) = combine(base, current, proposed, named)
  if not conflicts.is_empty() {
    return :held(conflicts.map(field => Problem.conflict(Conflict { field })))
  }

  match inspection.inspect(merged) {
    :passed(passed) => :accepted(passed)
    :refused(problems) => :held(problems)
  }
}

// Returns the merged design, and the fields that conflict. It's only of use if there are none.
fn combine(base: Design, current: Design, proposed: Design, named: Named) -> (Design, List<Text>) {
  claim if result.1.is_empty() { loses_nothing(base, current, proposed, result.0) }
  claim if result.1.is_empty() { has_what_was_named(named, proposed, result.0) }
  claim every field: Text {
    result.1.has(field) == clash_at(field, named, base, current, proposed)
  }

  var merger = Merger { named }
  merged = merger.design(base, current, proposed)

  // The claims are proved without this step, but only by a long search.
  prove if merger.conflicts.is_empty() {
    has_named_panels(named, proposed.panels, merged.panels)
      and has_named_holes(named, proposed.holes, merged.holes)
  }

  (merged, merger.conflicts)
}

// Collects the paths of the fields that both sides set, to different values.
type Merger { named: read Named, conflicts: List<Text> = [] }

fn Merger.design(edit self, base: Design, current: Design, proposed: Design) -> Design {
  inside = @inside(base.inside, current.inside, proposed.inside)
  thickness = @value("thickness", base.thickness, current.thickness, proposed.thickness)
  panels = @parts("panels.", base.panels, current.panels, proposed.panels, Merger.panel)
  holes = @parts("holes.", base.holes, current.holes, proposed.holes, Merger.hole)
  front_offset = @offset(base.front_offset, current.front_offset, proposed.front_offset)
  sheet = @value("sheet", base.sheet, current.sheet, proposed.sheet)
  Design { inside, thickness, panels, holes, front_offset, sheet }
}

fn Merger.inside(edit self, base: Inside, current: Inside, proposed: Inside) -> Inside {
  length = @value("inside.length", base.length, current.length, proposed.length)
  width = @value("inside.width", base.width, current.width, proposed.width)
  depth = @value("inside.depth", base.depth, current.depth, proposed.depth)
  Inside { length, width, depth }
}

fn Merger.offset(
  edit self,
  base: FrontOffset,
  current: FrontOffset,
  proposed: FrontOffset,
) -> FrontOffset {
  x = @value("front_offset.x", base.x, current.x, proposed.x)
  y = @value("front_offset.y", base.y, current.y, proposed.y)
  z = @value("front_offset.z", base.z, current.z, proposed.z)
  FrontOffset { x, y, z }
}

fn Merger.value<T: Equal + Copy + Owned>(
  edit self,
  path: Str,
  base: T,
  current: T,
  proposed: T,
) -> T {
  if proposed == base and not @named.has(path) { return current }
  if current != base and current != proposed { @conflicts.push(path) }
  proposed
}

// Merges all the panels, or all the holes. Each one's path is its name after the prefix.
fn Merger.parts<T: Part + Copy + Owned>(
  edit self,
  prefix: Str,
  base: Map<Name, T>,
  current: Map<Name, T>,
  proposed: Map<Name, T>,
  merge_one: fn(edit Merger, Str, T?, T?, T?) -> T?,
) -> Map<Name, T> {
  claim if @conflicts.is_empty() {
    (old @conflicts).is_empty() and every name: Name {
      T.is_merged(
        @named,
        prefix + name,
        base.get(name),
        current.get(name),
        proposed.get(name),
        result.get(name),
      )
    }
  }

  claim every field: Text {
    @conflicts.has(field)
      == ((old @conflicts).has(field) or any name: Name {
        T.clash_at(
          field,
          @named,
          prefix + name,
          base.get(name),
          current.get(name),
          proposed.get(name),
        )
      })
  }

  var merged = Map<Name, T>()
  names = names_in(current, proposed)
  for done, name in names {
    invariant if @conflicts.is_empty() {
      (old @conflicts).is_empty() and every other: Name {
        if names[..done].has(other) {
          T.is_merged(
            @named,
            prefix + other,
            base.get(other),
            current.get(other),
            proposed.get(other),
            merged.get(other),
          )
        } else {
          not merged.has(other)
        }
      }
    }

    invariant every field: Text {
      @conflicts.has(field)
        == ((old @conflicts).has(field) or any other in names[..done] {
          T.clash_at(
            field,
            @named,
            prefix + other,
            base.get(other),
            current.get(other),
            proposed.get(other),
          )
        })
    }

    path = "{prefix}{name}"
    part = merge_one(edit self, path, base.get(name), current.get(name), proposed.get(name))
    if part is some(kept) { merged[name] = kept }
  }

  merged
}

// Each name that's in either, once.
fn names_in<T>(current: Map<Name, T>, proposed: Map<Name, T>) -> List<Name> {
  current.keys() + proposed.keys().filter(name => not current.has(name))
}

// A panel that was added or removed is merged whole. So is a crease, since one person's offset
// means nothing along another's edge.
fn Merger.panel(edit self, path: Str, base: Panel?, current: Panel?, proposed: Panel?) -> Panel? {
  claim if @conflicts.is_empty() {
    (old @conflicts).is_empty() and Panel.is_merged(@named, path, base, current, proposed, result)
  }

  claim every field: Text {
    @conflicts.has(field)
      == ((old @conflicts).has(field)
        or Panel.clash_at(field, @named, path, base, current, proposed))
  }

  (some(seen), some(theirs), some(mine)) =
    (base, current, proposed) else return @value<Panel?>(path, base, current, proposed)
  width = @value("{path}.width", seen.width, theirs.width, mine.width)
  height = @value("{path}.height", seen.height, theirs.height, mine.height)
  crease = @value("{path}.crease", seen.crease, theirs.crease, mine.crease)
  glued_to = @value("{path}.glued_to", seen.glued_to, theirs.glued_to, mine.glued_to)
  Panel { width, height, crease, glued_to }
}

// An anchor is merged whole, so that a distance is always from the edge that its author chose.
fn Merger.hole(edit self, path: Str, base: Hole?, current: Hole?, proposed: Hole?) -> Hole? {
  claim if @conflicts.is_empty() {
    (old @conflicts).is_empty() and Hole.is_merged(@named, path, base, current, proposed, result)
  }

  claim every field: Text {
    @conflicts.has(field)
      == ((old @conflicts).has(field)
        or Hole.clash_at(field, @named, path, base, current, proposed))
  }

  (some(seen), some(theirs), some(mine)) =
    (base, current, proposed) else return @value<Hole?>(path, base, current, proposed)
  width = @value("{path}.width", seen.width, theirs.width, mine.width)
  height = @value("{path}.height", seen.height, theirs.height, mine.height)
  anchor = @value("{path}.anchor", seen.anchor, theirs.anchor, mine.anchor)
  Hole { width, height, anchor }
}
