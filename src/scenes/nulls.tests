// What a null means, in an edit and in a new carton.
import json
import server/scenarios { Reply, TestClient }
import ../design { Design }
import ../main { with_server }
import ../problem { overlap_folded }
import ../samples { carton_json, carton_with, edit_of, overhanging_tab, standard_sheet, with_value }
import ./steps { field_refused_in, new_carton, problems_in, send, sign_up }

with scenarios

test "a null makes a crease's offset 0, and its fold inward" {
  with_server(() => {
    ann = sign_up("ann")
    carton = new_carton(ann)
    expect send(ann, carton, 1, overhanging_tab).int_at("revision") == 2

    merged = send(ann, carton, 2, `{"panels": {"tab": {"crease": {"offset": null}}}}`)
    expect merged.status() == 200 and merged.int_at("revision") == 3
    expect merged.json_at("design.panels.tab.crease")
      == `{"parent":"lid","edge":"top","offset":"0","fold":"outward"}`

    held = send(ann, carton, 3, `{"panels": {"tab": {"crease": {"fold": null}}}}`)
    expect problems_in(held) == [overlap_folded("back", "tab")]
  })
}

test "a new carton's crease may have a null offset and fold" {
  crease = `{"parent": "front", "edge": "top", "offset": null, "fold": null}`
  with_server(() => {
    ann = sign_up("ann")
    created = ann.post("/cartons", with_value(carton_json, "design.panels.lid.crease", crease))
    expect created.status() == 201

    sample = ann.get(new_carton(ann))
    for part in ["design", "drawing"] { expect created.json_at(part) == sample.json_at(part) }
  })
}

// The path of each member of an object, at any depth.
// allow(may-not-terminate): it walks down a design, which is at most four objects deep.
fn paths_in(object: json.Node) -> List<Text> {
  var paths = List<Text>()
  for json.Member { name, value } in object.as_object() else return [] {
    paths.push(name)
    paths.append(paths_in(value).map(path => "{name}.{path}"))
  }

  paths
}

// The design that the service read, whether it was merged or held, or none if it was refused.
fn design_read(reply: Reply) -> Design? {
  if reply.status() == 400 { return none }
  json.decode<Design>(reply.json_at(if reply.status() == 202 { "proposed" } else { "design" }))
}

fn create_from(designer: TestClient, design: Str) -> Reply {
  designer.post("/cartons", with_value(`{"title": "Box"}`, "design", design))
}

test "a null is the same as leaving a field out of a design, except for its holes" {
  // Its front offset, its sheet and its tab's crease have nothing at a default.
  moved = carton_with(
    `{"front_offset": {"x": "thickness - 0.5", "y": "thickness - 0.5", "z": "thickness - 0.5"}}`
  )
  whole = json.encode(Design {
    ..carton_with(overhanging_tab),
    front_offset: moved.front_offset,
    sheet: carton_with(standard_sheet).sheet,
  })

  with_server(() => {
    ann = sign_up("ann")
    for path in paths_in(json.parse(whole).root()) {
      names = path.split('.').list()
      var without = json.parse(whole).tree(), with_null = json.parse(whole).tree()
      _ = without.remove_at(names)
      _ = with_null.put_at(names, :null)
      expected = if path == "holes" { none } else { json.try_decode<Design>(without.json()) }
      carton = "/cartons/{create_from(ann, whole).text_at("id")}"
      expect design_read(send(ann, carton, 1, edit_of(path, "null"))) == expected

      // A new carton has no part to remove.
      created = create_from(ann, with_null.json())
      if expected is none or names is ["panels" | "holes", _] {
        expect created.status() == 400
      } else {
        same = create_from(ann, without.json())
        shown = if same.status() == 201 { "design" } else { "problems" }
        expect created.status() == same.status() and created.json_at(shown) == same.json_at(shown)
      }
    }
  })
}

test "a null for a part that the base doesn't have gets 400, and nothing is kept" {
  with_server(() => {
    ann = sign_up("ann")
    carton = new_carton(ann)
    misspelled = send(ann, carton, 1, `{"holes": {"lefthand": null}, "inside": {"length": 300}}`)
    expect field_refused_in(misspelled) == "holes.lefthand"
    expect field_refused_in(send(ann, carton, 1, `{"panels": {"lidd": null}}`)) == "panels.lidd"
    expect ann.get(carton).int_at("revision") == 1
    expect ann.get("{carton}/held").int_at("items.size") == 0

    add_vent = `
      {"holes": {"vent": {"width": 10, "height": 10,
        "anchor": {"panel": "right", "edge": "top", "distance": 48, "offset": 25}}}}
      `
    expect send(ann, carton, 1, add_vent).int_at("revision") == 2
    expect field_refused_in(send(ann, carton, 1, `{"holes": {"vent": null}}`)) == "holes.vent"
    expect send(ann, carton, 2, `{"holes": {"vent": null}}`).int_at("revision") == 3
  })
}

test "a null removes the part that it names from its base, or else it's refused" {
  base = each(1, 2)
  with_server(() => {
    ann = sign_up("ann")
    carton = new_carton(ann)
    _ = send(ann, carton, 1, `
      {"panels": {"top_left": null},
        "holes": {"vent": {"width": 10, "height": 10,
          "anchor": {"panel": "right", "edge": "top", "distance": 48, "offset": 25}}}}
      `)
    seen = json.parse(ann.get("{carton}/revisions/{base}").body)

    // Each of these is tried as a panel and as a hole. One has been added, and one removed.
    for name in ["top_right", "left_hand", "vent", "top_left", "width", "null", "Left hand"] {
      for parts in ["panels", "holes"] {
        reply = send(ann, carton, base, edit_of("{parts}.{name}", "null"))
        if seen.at("design").at(parts).at(name).has_value() {
          expect reply.status() == 200 and not reply.json_at("design.{parts}").contains(name)
        } else {
          expect field_refused_in(reply) == "{parts}.{name}"
        }
      }
    }
  })
}
