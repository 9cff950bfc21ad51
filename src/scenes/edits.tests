// Sending an edit: what's merged, what's malformed, and edits that race or are sent again.
import tasks
import server/scenarios { Reply, TestClient }
import ../main { with_server }
import ../samples { edit_of, lower_hole, shallower }
import ./steps { add_person, field_refused_in, new_carton, refusal_in, send, sign_up }

with scenarios

test "edits from the same revision are merged" {
  with_server(() => {
    ann = sign_up("ann")
    carton = new_carton(ann)
    expect send(ann, carton, 1, `{"inside": {"depth": 100}}`).status() == 200

    merged = send(ann, carton, 1, `{"panels": {"top_left": null, "seam": {"width": 20}}}`)
    expect merged.status() == 200 and merged.text_at("status") == "merged"
    expect merged.int_at("revision") == 3 and not merged.contains("top_left")
    expect merged.json_at("drawing.panels.seam.flat.3") == `{"x":-20.000000,"y":100.750000}`
    expect merged.json_at("drawing.holes.left_hand.folded.2.z") == "75.250000"
    expect ann.get(carton).json_at("drawing") == merged.json_at("drawing")
    expect ann.get("{carton}/revisions/1").json_at("design.inside.depth") == "150.000"
  })
}

test "an edit adds a part, and clears a field with a null" {
  with_server(() => {
    ann = sign_up("ann")
    merged = send(ann, new_carton(ann), 1, `
      {"panels": {
        "seam": {"glued_to": null},
        "tab": {"width": 30, "height": 10,
          "crease": {"parent": "lid", "edge": "top", "fold": "outward"}}}}
      `)
    expect merged.json_at("drawing.panels.tab.folded.2")
      == `{"x":29.750000,"y":120.250000,"z":160.750000}`
    expect not merged.json_at("design.panels.seam").contains("glued_to")
  })
}

test "an edit that changes nothing makes no revision" {
  with_server(() => {
    ann = sign_up("ann")
    expect send(ann, new_carton(ann), 1, `{"thickness": 0.5}`).int_at("revision") == 1
  })
}

test "a malformed edit gets 400" {
  (base, changes) = each(
    (0, `{}`),
    (2, `{}`),
    (1, `[]`),
    (1, `{"thickness": 1`),
    (1, `{"thickness": null}`),
    (1, `{"panels": {"lid": {"crease": {"edge": null}}}}`),
    (1, `{"holes": {"left_hand": {"anchor": {"offset": null}}}}`),
    (1, `{"holes": null}`),
    (1, `{"inside": {"height": 5}}`),
    (1, `{"panels": {"tab": {"width": 5}}}`),
    (1, `{"front_offset": {"w": 5}}`),
    (1, `{"front_offset": {"x": "length/4"}}`),
    (1, `{"sheet": {"width": 1400}}`),
    (1, `{"sheet": {"width": 1400, "height": null}}`),
    (1, `{"sheet": {"width": 0, "height": 1020}}`),
    (1, `{"sheet": {"width": "2*length", "height": 1020}}`),
    (1, `{"sheet": {"width": 1400, "height": 1020, "gap": -1}}`),
    (1, `{"sheet": {"width": 1400, "height": 1020, "margin": -0.001}}`),
    (1, `{"sheet": {"width": 1400, "height": 1020, "grain": 1}}`),
  )

  with_server(() => {
    ann = sign_up("ann")
    expect send(ann, new_carton(ann), base, changes).status() == 400
  })
}

test "of two edits that arrive together and don't fit together, just one is merged" {
  with_server(() => {
    ann = sign_up("ann")
    carton = new_carton(ann)
    changes = [shallower, lower_hole]
    statuses =
      simulate(only: [], () => tasks.map_index(2, i => send(ann, carton, 1, changes[i]).status()))
    expect statuses.sorted() == [200, 202]
    expect ann.get(carton).int_at("revision") == 2
  })
}

// Sets one of the three inside dimensions to 99, under a key of its own.
fn resize(person: TestClient, carton: Str, i: Int) -> Reply {
  dimension = ["length", "width", "depth"][i]
  keyed = person.with_header("idempotency-key", dimension)
  send(keyed, carton, 1, edit_of("inside.{dimension}", "99"))
}

// Each run has a different fault: a crash, a power loss, a full disk or a failed sync.
test "whatever fails, no merged edit is lost, and none is merged twice" {
  set_time_limit(5m)
  with_server(() => {
    ann = sign_up("ann")
    carton = new_carton(ann)
    replies = simulate(() => tasks.map_index(3, i => resize(ann, carton, i)))

    saved = ann.get(carton)
    for i, dimension in ["length", "width", "depth"] {
      if replies[i].end is :status(200) {
        expect saved.json_at("design.inside.{dimension}") == "99.000"
      }
    }

    expect tasks.map_index(3, i => resize(ann, carton, i).status()) == [200, 200, 200]
    latest = ann.get(carton)
    expect latest.json_at("design.inside") == `{"length":99.000,"width":99.000,"depth":99.000}`
    expect latest.int_at("revision") == 4
  })
}

test "an outsider gets 404 for an edit, however malformed it is" {
  with_server(() => {
    ann = sign_up("ann")
    carton = new_carton(ann)
    (sam, eve) = (add_person(ann, carton, "sam", "sales"), sign_up("eve"))
    expect send(sam, carton, 1, `{`).status() == 400
    expect send(eve, carton, 1, `{`).status() == 404

    misspelled = `{"holes": {"lefthand": null}}`
    expect field_refused_in(send(sam, carton, 1, misspelled)) == "holes.lefthand"
    expect send(eve, carton, 1, misspelled).status() == 404
  })
}

test "a repeat gets the first reply, until its sender is taken off any carton" {
  with_server(() => {
    ann = sign_up("ann")
    (carton, other) = (new_carton(ann), new_carton(ann))
    bo = add_person(ann, carton, "bo", "sales")
    expect ann.put("{other}/people/bo", `{"role":"sales"}`).status() == 200

    (keyed, longer) = (bo.with_header("idempotency-key", "k1"), `{"inside": {"length": 300}}`)
    first = send(keyed, carton, 1, longer)
    expect first.status() == 200 and first.int_at("revision") == 2
    repeat = send(keyed, carton, 1, longer)
    expect repeat.status() == 200 and repeat.body == first.body
    expect refusal_in(send(keyed, carton, 1, `{"inside": {"length": 310}}`)) == (409, "key_reused")

    expect ann.delete("{other}/people/bo").status() == 204
    expect refusal_in(send(keyed, carton, 1, longer)) == (409, "already_done")
    expect bo.get(carton).int_at("revision") == 2
  })
}
