// The least board that the plant allows around a hole, under glue and along a crease.
import server/scenarios
import ../main { with_server }
import ../problem { hole_blocked, hole_outside, holes_close, short_crease, thin_rim, weak_glue }
import ../samples { carton_json, edit_of, with_value }
import ./steps { add_person, new_carton, problems_in, send, sign_up }

with scenarios

test "a resize that leaves a hole less than 3 mm of board is held" {
  thin = [
    thin_rim(hole: "right_hand", panel: "right"),
    thin_rim(hole: "left_hand", panel: "left"),
    hole_blocked(hole: "left_hand", flap: "seam"),
  ]
  outside = [
    hole_outside(hole: "right_hand", panel: "right"),
    hole_outside(hole: "left_hand", panel: "left"),
  ]

  with_server(() => {
    ann = sign_up("ann")
    carton = new_carton(ann)
    sam = add_person(ann, carton, "sam", "sales")
    for (width, problems) in [("75.999", thin[..]), ("70.5", thin[..]), ("60", outside[..])] {
      held = send(sam, carton, 1, edit_of("inside.width", width))
      expect held.status() == 202 and problems_in(held) == problems
      expect sam.post("{carton}/held/{held.text_at("id")}/retry", "").status() == 202
    }

    // At this width, the rims are wide enough, but the seam would be over this hole.
    expect send(ann, carton, 1, `{"holes": {"left_hand": null}}`).status() == 200
    expect send(sam, carton, 1, `{"inside": {"width": 76}}`).status() == 200

    refused = ann.post("/cartons", with_value(carton_json, "design.inside.width", "75.999"))
    expect refused.status() == 422 and problems_in(refused) == thin
  })
}

test "a hole less than 3 mm from another is held" {
  vent = `
    {"holes": {"vent": {"width": 10, "height": 10,
      "anchor": {"panel": "right", "edge": "top", "distance": 47.999, "offset": 25}}}}
    `

  with_server(() => {
    ann = sign_up("ann")
    carton = new_carton(ann)
    held = send(ann, carton, 1, vent)
    expect held.status() == 202 and problems_in(held) == [holes_close("right_hand", "vent")]
    expect send(ann, carton, 1, with_value(vent, "holes.vent.anchor.distance", "48")).status()
      == 200
  })
}

test "a seam that has no 5 mm square to glue is held" {
  slot = `
    {"holes": {"slot": {"width": 7, "height": 142,
      "anchor": {"panel": "seam", "edge": "left", "distance": 4, "offset": 4}}}}
    `

  (changes, path, enough) = each<(Str, Str, Str)>(
    (`{"panels": {"seam": {"width": 4.999}}}`, "panels.seam.width", "5"),
    (slot, "holes.slot.height", "141"),
  )

  with_server(() => {
    ann = sign_up("ann")
    carton = new_carton(ann)
    held = send(ann, carton, 1, changes)
    expect held.status() == 202 and problems_in(held) == [weak_glue(flap: "seam", panel: "left")]
    expect send(ann, carton, 1, with_value(changes, path, enough)).status() == 200
  })
}

test "a flap that hangs by less than 5 mm is held" {
  with_server(() => {
    ann = sign_up("ann")
    carton = new_carton(ann)
    held = send(ann, carton, 1, `{"panels": {"top_right": {"width": 4.999}}}`)
    expect held.status() == 202 and problems_in(held) == [short_crease("top_right")]
    expect send(ann, carton, 1, `{"panels": {"top_right": {"width": 5}}}`).status() == 200
  })
}
