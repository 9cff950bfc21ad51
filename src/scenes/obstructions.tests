// Board that's in the way: a glue flap over a hole, or a panel that goes into another's board.
import server/scenarios
import ../main { with_server }
import ../problem { hole_blocked, too_tight }
import ../samples { carton_json, edit_of, with_value }
import ./steps { new_carton, problems_in, send, sign_up }

with scenarios

test "a seam that's glued across a hand hole is held" {
  blocked = hole_blocked(hole: "left_hand", flap: "seam")
  with_server(() => {
    ann = sign_up("ann")
    for changes in [
      `{"panels": {"seam": {"width": 110}}}`,
      `{"panels": {"seam": {"width": 25.501}}}`,
      `{"inside": {"width": 98.999}}`,
      `{"inside": {"width": 80}}`,
      `{"inside": {"width": 76}}`,
    ] {
      held = send(ann, new_carton(ann), 1, changes)
      expect held.status() == 202 and problems_in(held) == [blocked]
    }

    for changes in [`{"panels": {"seam": {"width": 25.5}}}`, `{"inside": {"width": 99}}`] {
      expect send(ann, new_carton(ann), 1, changes).status() == 200
    }

    refused = ann.post("/cartons", with_value(carton_json, "design.inside.width", "80"))
    expect refused.status() == 422 and problems_in(refused) == [blocked]
  })
}

test "a seam may be glued around a hand hole, if it has that hole too" {
  changes = `
    {"panels": {"seam": {"width": 110}}, "holes": {"seam_hand": {"width": 70, "height": 20,
      "anchor": {"panel": "seam", "edge": "top", "distance": 24.75, "offset": 14.5}}}}
    `

  with_server(() => {
    ann = sign_up("ann")
    carton = new_carton(ann)
    held = send(ann, carton, 1, with_value(changes, "holes.seam_hand.width", "69.999"))
    expect held.status() == 202
    expect problems_in(held) == [hole_blocked(hole: "left_hand", flap: "seam")]
    expect send(ann, carton, 1, changes).status() == 200
  })
}

test "a lid that reaches into a taller back is held" {
  taller = `{"thickness": 7, "panels": {"back": {"height": "depth + 3*thickness + 20"}}}`
  just_too_long = with_value(taller, "panels.lid.height", `"width + 0.5*thickness + 0.001"`)
  short_enough = with_value(taller, "panels.lid.height", `"width + 0.5*thickness"`)
  with_server(() => {
    ann = sign_up("ann")
    expect send(ann, new_carton(ann), 1, `{"thickness": 7}`).status() == 200

    carton = new_carton(ann)
    for changes in [taller, just_too_long[..]] {
      held = send(ann, carton, 1, changes)
      expect held.status() == 202 and problems_in(held) == [too_tight("back", "lid")]
    }

    expect send(ann, carton, 1, short_enough).status() == 200
  })
}

test "a flap that reaches into the front's board is held" {
  offset = "panels.top_right.crease.offset"
  with_server(() => {
    ann = sign_up("ann")
    carton = new_carton(ann)
    for value in ["0", "0.249"] {
      held = send(ann, carton, 1, edit_of(offset, value))
      expect held.status() == 202 and problems_in(held) == [too_tight("front", "top_right")]
    }

    expect send(ann, carton, 1, edit_of(offset, "0.25")).status() == 200
  })
}

test "a panel that passes between two flaps is held, unless they leave it room" {
  changes = `
    {"panels": {
      "a": {"width": 50, "height": 40,
        "crease": {"parent": "lid", "edge": "top", "fold": "outward"}},
      "b": {"width": 50, "height": 40,
        "crease": {"parent": "lid", "edge": "top", "offset": 50, "fold": "outward"}},
      "post": {"width": 10, "height": 60,
        "crease": {"parent": "lid", "edge": "top", "offset": 110, "fold": "outward"}},
      "roof": {"width": 75, "height": 20,
        "crease": {"parent": "post", "edge": "top", "offset": -60}},
      "blade": {"width": 40, "height": 30,
        "crease": {"parent": "roof", "edge": "left", "offset": -10}}}}
    `

  with_server(() => {
    ann = sign_up("ann")
    carton = new_carton(ann)
    held = send(ann, carton, 1, changes)
    expect held.status() == 202
    expect problems_in(held) == [too_tight("a", "blade"), too_tight("b", "blade")]

    narrower = with_value(changes, "panels.a.width", "49.75")
    parted = with_value(narrower, "panels.b.crease.offset", "50.25")
    expect send(ann, carton, 1, parted).status() == 200
  })
}
