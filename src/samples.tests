// The README's carton, for tests to start from, and the edits that they make to it.
//
// A test writes an edit as whole JSON, in backticks. To vary a value, it sets that by its path,
// with `edit_of` or `with_value`. It never glues an edit together, or replaces text in one.
import json
import ./design { Design, Name }
import ./die { Cut }
import ./plane { Rect, Span, Spot }
import ./sizes { Formula, Mm }

pub const carton_json: Str = embed "../examples/carton.json"

pub fn carton() -> Design { json.parse(carton_json).at("design").decode<Design>() }

// The same, with a JSON object's members merged in. A null removes one.
pub fn carton_with(changes: Str) -> Design {
  var tree = json.parse(carton_json).at("design").tree()
  merge_into(edit tree, json.parse(changes).root())
  json.decode_strict<Design>(tree.json())
}

// Changes that add a tab, a third of which hangs over the left end of the lid.
pub const overhanging_tab = `
  {"panels": {"tab": {"width": 30, "height": 20,
    "crease": {"parent": "lid", "edge": "top", "offset": -10, "fold": "outward"}}}}
  `

// Changes that give the design a sheet.
pub const standard_sheet = `{"sheet": {"width": 1400, "height": 1020, "margin": 10, "gap": 3}}`

// Either of these makes a carton alone, but together they put the hole off its panel.
pub const shallower = `{"inside": {"depth": 60}}`
pub const lower_hole = `{"holes": {"left_hand": {"anchor": {"distance": 50}}}}`

// An edit that has just this JSON value, at a path such as "inside.length".
pub fn edit_of(path: Str, value: Str) -> Text { with_value(`{}`, path, value) }

// An edit or a new carton, with this JSON value added at the path, or in place of what was there.
pub fn with_value(body: Str, path: Str, value: Str) -> Text {
  var tree = json.parse(body).tree()
  if not tree.put_at(path.split('.').list(), json.parse(value).tree()) {
    panic("the path goes through a value that isn't an object")
  }

  tree.json()
}

fn merge_into(edit tree: json.Tree, changes: json.Node) {
  for json.Member { name, value: change } in changes.entries() {
    match (tree.remove(name), change.tree()) {
      (_, :null) => {}
      (some(:object(fields)), :object(_)) => {
        var member = json.Tree.object(fields)
        merge_into(edit member, change)
        _ = tree.put(name, member)
      }
      (_, value) => _ = tree.put(name, value)
    }
  }
}

// No formula comes to more than this one.
pub const largest_formula = "100*length + 100*width + 100*depth + 100*thickness + 10000"

pub fn cut(x1: Mm, y1: Mm, x2: Mm, y2: Mm) -> Cut {
  Cut { from: Spot { x: x1, y: y1 }, to: Spot { x: x2, y: y2 } }
}

pub fn rect(left: Mm, bottom: Mm, right: Mm, top: Mm) -> Rect {
  Rect { x: Span { from: left, to: right }, y: Span { from: bottom, to: top } }
}
