// Merges an edit with what others have changed since its author last looked. Throughout, `base` is
// what the author saw, `proposed` is what they made of it, and `current` is what's accepted now.
import ./design { Design, Hole, Name, Panel }
import ./inspection
import ./problem { Conflict, Problem }
import ./sizes { Inside }

pub type Verdict = accepted(Design) | held(List<Problem>)

// An edit is accepted if it conflicts with nobody else's, and the merged design makes a carton.
pub fn judge(base: Design, current: Design, proposed: Design) -> Verdict {
  var merger = Merger {}
  merged = merger.design(base, current, proposed)
  if not merger.conflicts.is_empty() {
    return :held(merger.conflicts.map(field => Problem.conflict(Conflict { field })))
  }

  problems = inspection.problems_of(merged)
  if problems.is_empty() { :accepted(merged) } else { :held(problems) }
}

// Collects the paths of the fields that both sides changed, to different values.
type Merger { conflicts: List<Text> = [] }

fn Merger.design(edit self, base: Design, current: Design, proposed: Design) -> Design {
  inside = @inside(base.inside, current.inside, proposed.inside)
  thickness = @value("thickness", base.thickness, current.thickness, proposed.thickness)
  panels = @parts("panels", base.panels, current.panels, proposed.panels, Merger.panel)
  holes = @parts("holes", base.holes, current.holes, proposed.holes, Merger.hole)
  Design { inside, thickness, panels, holes }
}

fn Merger.inside(edit self, base: Inside, current: Inside, proposed: Inside) -> Inside {
  length = @value("inside.length", base.length, current.length, proposed.length)
  width = @value("inside.width", base.width, current.width, proposed.width)
  depth = @value("inside.depth", base.depth, current.depth, proposed.depth)
  Inside { length, width, depth }
}

// A crease is merged whole, since one person's offset means nothing along another's edge.
fn Merger.panel(edit self, path: Str, base: Panel, current: Panel, proposed: Panel) -> Panel {
  width = @value("{path}.width", base.width, current.width, proposed.width)
  height = @value("{path}.height", base.height, current.height, proposed.height)
  crease = @value("{path}.crease", base.crease, current.crease, proposed.crease)
  glued_to = @value("{path}.glued_to", base.glued_to, current.glued_to, proposed.glued_to)
  Panel { width, height, crease, glued_to }
}

// So is an anchor, so that a distance is always from the edge that its author chose.
fn Merger.hole(edit self, path: Str, base: Hole, current: Hole, proposed: Hole) -> Hole {
  width = @value("{path}.width", base.width, current.width, proposed.width)
  height = @value("{path}.height", base.height, current.height, proposed.height)
  anchor = @value("{path}.anchor", base.anchor, current.anchor, proposed.anchor)
  Hole { width, height, anchor }
}

// A part that's in all three is merged field by field. One that was added or removed goes whole.
fn Merger.parts<T: Equal + Copy + Owned>(
  edit self,
  path: Str,
  base: Map<Name, T>,
  current: Map<Name, T>,
  proposed: Map<Name, T>,
  merge_fields: fn(edit Merger, Str, T, T, T) -> T,
) -> Map<Name, T> {
  var merged = Map<Name, T>()
  for name in Set.of(current.keys() + proposed.keys()) {
    at = "{path}.{name}"
    part = match (base.get(name), current.get(name), proposed.get(name)) {
      (some(seen), some(theirs), some(mine)) =>
        some(merge_fields(edit self, at, seen, theirs, mine))
      (seen, theirs, mine) => @value<T?>(at, seen, theirs, mine)
    }

    if part is some(kept) { merged[name] = kept }
  }

  merged
}

fn Merger.value<T: Equal + Copy + Owned>(
  edit self,
  path: Str,
  base: T,
  current: T,
  proposed: T,
) -> T {
  if proposed == base { return current }
  if current != base and current != proposed { @conflicts.push(path) }
  proposed
}
