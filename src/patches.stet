// Reads an edit's body, which is a patch: what it makes of its base, and which fields it names.
import error
import json { Json }
import server/http
import ./design { Design, FrontOffset, Hole, Name, Panel, Sheet }
import ./sizes { Inside, Length }

// The path of each value in an edit, and of each object that it's in. So an edit of
// "panels.lid.crease.edge" also names "panels.lid.crease", "panels.lid" and "panels".
pub type Named = Set<Text>

// An edit's body, which nothing has checked yet. `http.Patch` checks it and applies it, but can't
// say what it names, since a field may be sent with its base's value. That takes the JSON itself.
pub type Patch { changes: http.Patch<Draft>, body: Body }

type Body = parsed(json.Doc) | malformed(error.Error)

// Call this before the change to the store begins. If the JSON is parsed inside the change, the
// proofs of `State.rules` don't get through it, even with a claim on the function that parses.
//
// It never fails, so that an outsider can get 404 whatever they sent.
pub fn Patch.new(changes: http.Patch<Draft>, sent: http.Later<json.Doc>) -> Patch {
  body = Body.parsed(sent.read()) catch failure { Body.malformed(failure) }
  Patch { changes, body }
}

// What the edit makes of its base. It fails with 400 if the edit is malformed.
pub fn Patch.proposal(self, base: Design) -> Design {
  // A well-formed edit is refused just if it has a null for a part that the base doesn't have.
  claim if @changes.applied_to(Draft.of(base)) returns patched {
    succeeds
      == (removes_only(base.panels, patched.panels) and removes_only(base.holes, patched.holes))
  }

  draft = @changes.applied_to(Draft.of(base))
  check_removals("panels", base.panels, draft.panels)
  check_removals("holes", base.holes, draft.holes)
  draft.design()
}

// The fields that the edit names. Ask only once `proposal` has found it well formed.
pub fn Patch.named(self) -> Named {
  match @body {
    :parsed(doc) => named_in(doc.root())
    :malformed(failure) => fail failure
  }
}

spec fn removes_only<T>(base: Map<Name, T>, optional: Map<Name, T?>) -> Bool {
  every name, part in optional { part is not none or base.has(name) }
}

fn check_removals<T: Copy + Owned>(path: Str, base: Map<Name, T>, optional: Map<Name, T?>) {
  claim succeeds == removes_only(base, optional)

  for name, part in optional {
    if part is none {
      _ = error.check_field("{path}.{name}", base.get(name), "isn't in the base revision")
    }
  }
}

// `changes` has to be a well-formed edit.
pub fn named_in(changes: json.Node) -> Named {
  var named = Named()
  add_members(edit named, "", changes)

  // Any other null is for one field, or removes a part.
  if changes.get("front_offset") is some(offset) and not offset.has_value() {
    for axis in ["x", "y", "z"] { named.add("front_offset.{axis}") }
  }

  named
}

// allow(may-not-terminate): it walks down an edit, which is at most four objects deep.
fn add_members(edit named: Named, prefix: Str, object: json.Node) {
  for json.Member { name, value } in object.as_object() else return {
    path = "{prefix}{name}"
    earlier = named.size
    add_members(edit named, "{path}.", value)
    if value.as_object() is none or named.size > earlier { named.add(path) }
  }
}

// A design whose parts are optional, so that a patch can remove one with a null.
pub data Draft {
  inside: Inside,
  thickness: Length,
  panels: Map<Name, Panel?>,
  holes: Map<Name, Hole?>,
  front_offset: FrontOffset,
  sheet: Sheet?,
}

pub Draft is Json

fn Draft.of(design: Design) -> Draft {
  Design { inside, thickness, panels, holes, front_offset, sheet } = design
  Draft {
    inside,
    thickness,
    panels: as_optional(panels),
    holes: as_optional(holes),
    front_offset,
    sheet,
  }
}

fn Draft.design(self) -> Design {
  Design {
    inside: @inside,
    thickness: @thickness,
    panels: remaining(@panels),
    holes: remaining(@holes),
    front_offset: @front_offset,
    sheet: @sheet,
  }
}

// A patch that names nothing changes nothing, so only what it names can count as a change.
pub proof fn drafts_lose_nothing(design: Design) { claim Draft.of(design).design() == design }

fn as_optional<T: Copy + Owned>(parts: Map<Name, T>) -> Map<Name, T?> {
  claim every name: Name { result.has(name) == parts.has(name) }
  claim every name, part in parts { result[name] is some(kept) and identical(kept, part) }

  var optional = Map<Name, T?>()
  for name, part in parts { optional[name] = some(part) }
  optional
}

fn remaining<T: Copy + Owned>(optional: Map<Name, T?>) -> Map<Name, T> {
  claim every name: Name { identical(result.get(name), optional.get(name) else none) }

  var parts = Map<Name, T>()
  for name, part in optional {
    if part is some(kept) { parts[name] = kept }
  }

  parts
}
