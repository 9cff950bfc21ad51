// Which fields an edit names. A design can't say, since a field may be sent with its base's value.
import json

// The path of each value in an edit, and of each object that it's in. So an edit of
// "panels.lid.crease.edge" also names "panels.lid.crease", "panels.lid" and "panels".
pub type Named = Set<Text>

// `changes` has to be a well-formed edit.
pub fn named_in(changes: json.Node) -> Named {
  var named = Named()
  add_members(edit named, "", changes)

  // Any other null is for one field, or removes a part.
  if changes.get("front_offset") is some(offset) and not offset.has_value() {
    for axis in ["x", "y", "z"] { named.add("front_offset.{axis}") }
  }

  named
}

// allow(may-not-terminate): it walks down an edit, which is at most four objects deep.
fn add_members(edit named: Named, prefix: Str, object: json.Node) {
  for json.Member { name, value } in object.as_object() else return {
    path = "{prefix}{name}"
    earlier = named.size
    add_members(edit named, "{path}.", value)
    if value.as_object() is none or named.size > earlier { named.add(path) }
  }
}
