// Moving the front, and the boxes that need it.
import server/scenarios
import ../main { with_server }
import ../problem { blocks_contents, conflict, uncovered }
import ../samples { carton_json, edit_of, with_value }
import ./steps { add_person, new_carton, problems_in, send, sign_up }

with scenarios

// The lid hangs from the back, and tucks in behind the front, where there's no room for it yet.
const tucked_lid = `
  {"panels": {
    "right": {"width": "width + 2*thickness"}, "left": {"width": "width + 2*thickness"},
    "floor_back": {"height": "0.5*width + 1.5*thickness"},
    "top_right": {"crease": {"offset": "1.5*thickness"}},
    "lid": {"crease": {"parent": "back", "offset": "0.5*thickness"}},
    "tuck": {
      "width": "length - 2", "height": 15,
      "crease": {"parent": "lid", "edge": "top", "offset": 1.25}}}}
  `

fn tuck_behind_front() -> Text { with_value(tucked_lid, "front_offset.y", `"-thickness"`) }

test "a lid tucks in behind the front, once the front stands clear of it" {
  with_server(() => {
    ann = sign_up("ann")
    carton = new_carton(ann)
    held = send(ann, carton, 1, tucked_lid)
    expect problems_in(held) == [blocks_contents("tuck"), uncovered("top")]

    merged = send(ann, carton, 1, tuck_behind_front())
    expect merged.status() == 200
    expect merged.json_at("drawing.panels.front.flat.0") == `{"x":0.000000,"y":0.000000}`
    expect merged.json_at("drawing.panels.front.folded.0")
      == `{"x":-0.250000,"y":-0.750000,"z":-0.750000}`
    for corner in 0..4 {
      expect merged.json_at("drawing.panels.tuck.folded.{corner}.y") == "-0.250000"
    }
  })
}

test "a snug box has two layers on top and one below, once its front is raised" {
  snug = `
    {"panels": {
      "bottom_left": null, "bottom_right": null,
      "floor_front": {"glued_to": null}, "floor_back": {"glued_to": null},
      "front": {"height": "depth + 2*thickness"},
      "back": {"height": "depth + 2*thickness", "crease": {"offset": 0}},
      "right": {"crease": {"offset": 0}}, "left": {"crease": {"offset": 0}},
      "seam": {"crease": {"offset": "0.5*thickness"}}}}
    `

  with_server(() => {
    ann = sign_up("ann")
    carton = new_carton(ann)
    held = send(ann, carton, 1, snug)
    expect problems_in(held) == [blocks_contents("top_right"), blocks_contents("top_left")]

    merged = send(ann, carton, 1, with_value(snug, "front_offset.z", `"0.5*thickness"`))
    expect merged.status() == 200
    expect merged.json_at("drawing.panels.front.folded.0")
      == `{"x":-0.250000,"y":-0.250000,"z":-0.250000}`
  })
}

test "only designers move the front, and a resize from an old base leaves it" {
  with_server(() => {
    ann = sign_up("ann")
    carton = new_carton(ann)
    sam = add_person(ann, carton, "sam", "sales")
    expect send(ann, carton, 1, tuck_behind_front()).status() == 200

    moved = `{"front_offset": {"y": -0.4}}`
    held = send(ann, carton, 1, moved)
    expect problems_in(held) == [conflict("front_offset.y")]
    expect sam.post("{carton}/held/{held.text_at("id")}/retry", "").status() == 403
    expect send(sam, carton, 1, moved).status() == 403
    expect send(sam, carton, 2, `{"front_offset": null}`).status() == 403

    // This changes nothing of revision 1's offset, but it does name it.
    stale = send(sam, carton, 1, `{"inside": {"depth": 99}, "front_offset": null}`)
    expect problems_in(stale) == [conflict("front_offset.y")]
    expect sam.post("{carton}/held/{stale.text_at("id")}/retry", "").status() == 202

    for changes in [
      `{"inside": {"length": 300}}`,
      `{"inside": {"depth": 99}, "front_offset": {}}`,
    ] {
      expect send(sam, carton, 1, changes).text_at("design.front_offset.y") == "-thickness"
    }

    expect ann.get(carton).int_at("revision") == 4
  })
}

test "whatever is left out of a front offset, or is null, is 0" {
  offset = each(`null`, `{}`, `{"x": null}`, `{"x": 0, "y": "-0", "z": null}`)
  with_server(() => {
    ann = sign_up("ann")
    created = ann.post("/cartons", with_value(carton_json, "design.front_offset", offset))
    expect created.json_at("design.front_offset") == `{"x":"0","y":"0","z":"0"}`

    carton = new_carton(ann)
    expect ann.get(carton).json_at("drawing") == created.json_at("drawing")
    expect send(ann, carton, 1, edit_of("front_offset", offset)).int_at("revision") == 1
  })
}

test "an edit of a front offset keeps what it leaves out, and clears what's null" {
  (offset, expected) = each(
    (`{"x": 1}`, `{"x":"1","y":"-thickness","z":"0"}`),
    (`{"y": null, "z": -2}`, `{"x":"0","y":"0","z":"-2"}`),
    (`null`, `{"x":"0","y":"0","z":"0"}`),
  )

  with_server(() => {
    ann = sign_up("ann")
    carton = new_carton(ann)
    expect send(ann, carton, 1, tuck_behind_front()).status() == 200
    held = send(ann, carton, 2, edit_of("front_offset", offset))
    expect held.json_at("proposed.front_offset") == expected
  })
}
