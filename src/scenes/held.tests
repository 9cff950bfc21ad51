// Holding an edit, and then listing, retrying or withdrawing it.
import tasks
import server/scenarios { kill, start }
import ../main { with_server }
import ../problem { hole_outside, uncovered }
import ../samples { edit_of, lower_hole, shallower }
import ./steps { field_refused_in, new_carton, problems_in, send, sign_up }

with scenarios

test "an edit that opens the box is held whole, and the side is named" {
  with_server(() => {
    ann = sign_up("ann")
    carton = new_carton(ann)
    before = ann.get(carton).body

    held = send(ann, carton, 1, `{"inside": {"length": 300}, "panels": {"lid": {"height": 100}}}`)
    expect held.status() == 202 and held.text_at("status") == "held"
    expect problems_in(held) == [uncovered("top")]

    kill()
    start([])
    expect ann.get(carton).body == before
    expect ann.get("{carton}/held/{held.text_at("id")}").json_at("problems")
      == held.json_at("problems")
  })
}

test "a held edit is merged once the design has room for it" {
  with_server(() => {
    ann = sign_up("ann")
    carton = new_carton(ann)
    expect send(ann, carton, 1, lower_hole).status() == 200
    id = send(ann, carton, 1, shallower).text_at("id")
    held = "{carton}/held/{id}"
    expect ann.get("{carton}/held").text_at("items.0.id") == id
    expect problems_in(ann.post("{held}/retry", ""))
      == [hole_outside(hole: "left_hand", panel: "left")]

    higher_hole = `{"holes": {"left_hand": {"anchor": {"distance": 10}}}}`
    expect send(ann, carton, 2, higher_hole).status() == 200
    expect problems_in(ann.get(held)) == []
    expect ann.get(carton).json_at("design.inside.depth") == "150.000"

    merged = ann.post("{held}/retry", "")
    expect merged.status() == 200 and merged.json_at("design.inside.depth") == "60.000"
    expect merged.json_at("design.holes.left_hand.anchor.distance") == "10.000"
    expect ann.get("{carton}/held").int_at("items.size") == 0
  })
}

test "an edit that's retried and withdrawn at once is either merged or dropped" {
  with_server(() => {
    ann = sign_up("ann")
    carton = new_carton(ann)
    _ = send(ann, carton, 1, lower_hole)
    held = "{carton}/held/{send(ann, carton, 1, shallower).text_at("id")}"
    _ = send(ann, carton, 2, `{"holes": {"left_hand": null}}`)

    statuses = simulate(only: [], () => {
      tasks.all(() => ann.post("{held}/retry", "").status(), () => ann.delete(held).status())
    })

    revision = ann.get(carton).int_at("revision")
    expect (statuses == (200, 404) and revision == 4) or (statuses == (404, 204) and revision == 3)
  })
}

test "held edits are listed in pages, of 1 to 200" {
  with_server(() => {
    ann = sign_up("ann")
    carton = new_carton(ann)
    ids = ["100", "101", "102"].map(height => {
      held = send(ann, carton, 1, edit_of("panels.lid.height", height))
      expect held.status() == 202
      held.text_at("id")
    })

    first = ann.get("{carton}/held?limit=2")
    second = ann.get("{carton}/held?limit=2&from={first.text_at("next")}")
    expect first.int_at("items.size") == 2
    expect second.int_at("items.size") == 1 and second.json_at("next") == "null"
    paged = [first.text_at("items.0.id"), first.text_at("items.1.id"), second.text_at("items.0.id")]
    expect Set.of(paged) == Set.of(ids)

    expect ann.get("{carton}/held?limit=200").int_at("items.size") == 3
    for limit in [0, 201] {
      expect field_refused_in(ann.get("{carton}/held?limit={limit}")) == "limit"
    }
  })
}
