// How tests write a problem. Each function gives one, as the JSON that a client is sent, and
// doesn't use the program's types to do so. A test compares a list of them with what `listed`
// gives.
import json

// The problems in a JSON list. An uncovered side may have several gaps, and any of them may be the
// one that's shown, so that's left out.
pub fn listed(problems: Str) -> List<Text> {
  var texts = List<Text>()
  for problem in json.parse(problems).root().items() {
    var tree = problem.tree()
    if problem.at("kind").text() == "uncovered" { _ = tree.remove("gap") }
    texts.push(tree.json())
  }

  texts
}

fn of_kind(kind: Str) -> json.Writer { json.object().put("kind", kind) }

pub fn conflict(field: Str) -> Text { of_kind("conflict").put("field", field).finish() }

pub fn no_size(panel: Str) -> Text { of_kind("no_size").put("panel", panel).finish() }
pub fn detached(panel: Str) -> Text { of_kind("detached").put("panel", panel).finish() }
pub fn several_fronts(panel: Str) -> Text { of_kind("several_fronts").put("panel", panel).finish() }

pub fn overlap_flat(first: Str, second: Str) -> Text {
  of_kind("overlap_flat").put("panels", (first, second)).finish()
}

pub fn overlap_folded(first: Str, second: Str) -> Text {
  of_kind("overlap_folded").put("panels", (first, second)).finish()
}

pub fn blocks_contents(panel: Str) -> Text {
  of_kind("blocks_contents").put("panel", panel).finish()
}

pub fn uncovered(side: Str) -> Text { of_kind("uncovered").put("side", side).finish() }

pub fn glue_misses(flap: Str, panel: Str) -> Text {
  of_kind("glue_misses").put("flap", flap).put("panel", panel).finish()
}

pub fn hole_outside(hole: Str, panel: Str) -> Text {
  of_kind("hole_outside").put("hole", hole).put("panel", panel).finish()
}

pub fn holes_touch(first: Str, second: Str) -> Text {
  of_kind("holes_touch").put("holes", (first, second)).finish()
}

pub fn too_big_for_sheet(width: Mm, height: Mm) -> Text {
  needs = json.object().put("width", width).put("height", height)
  of_kind("too_big_for_sheet").object("needs", needs).finish()
}

pub fn thin_rim(hole: Str, panel: Str) -> Text {
  of_kind("thin_rim").put("hole", hole).put("panel", panel).finish()
}

pub fn holes_close(first: Str, second: Str) -> Text {
  of_kind("holes_close").put("holes", (first, second)).finish()
}

pub fn weak_glue(flap: Str, panel: Str) -> Text {
  of_kind("weak_glue").put("flap", flap).put("panel", panel).finish()
}

pub fn short_crease(panel: Str) -> Text { of_kind("short_crease").put("panel", panel).finish() }

pub fn hole_blocked(hole: Str, flap: Str) -> Text {
  of_kind("hole_blocked").put("hole", hole).put("flap", flap).finish()
}

pub fn too_tight(first: Str, second: Str) -> Text {
  of_kind("too_tight").put("panels", (first, second)).finish()
}
