// Edits that set a field which someone else has changed. src/merge.tests tries every field.
import server/scenarios { kill, start }
import ../main { with_server }
import ../problem { conflict }
import ../samples { shallower }
import ./steps { new_carton, problems_in, send, sign_up }

with scenarios

test "an edit that conflicts is held until it's withdrawn" {
  with_server(() => {
    ann = sign_up("ann")
    carton = new_carton(ann)
    expect send(ann, carton, 1, shallower).status() == 200
    sent = send(ann, carton, 1, `{"inside": {"depth": 70}}`)
    expect problems_in(sent) == [conflict("inside.depth")]

    held = "{carton}/held/{sent.text_at("id")}"
    expect ann.post("{held}/retry", "").status() == 202
    expect ann.delete(held).status() == 204
    expect ann.get(held).status() == 404 and ann.post("{held}/retry", "").status() == 404
  })
}

test "a value from the base conflicts with a later change, until that's undone" {
  with_server(() => {
    ann = sign_up("ann")
    carton = new_carton(ann)
    expect send(ann, carton, 1, `{"inside": {"length": 300}}`).int_at("revision") == 2
    sent = send(ann, carton, 1, `{"inside": {"length": 200, "depth": 160}}`)
    expect sent.status() == 202 and problems_in(sent) == [conflict("inside.length")]
    expect ann.get(carton).json_at("design.inside.depth") == "150.000"

    kill()
    start([])
    held = "{carton}/held/{sent.text_at("id")}"
    expect problems_in(ann.get(held)) == [conflict("inside.length")]
    expect ann.post("{held}/retry", "").status() == 202

    expect send(ann, carton, 2, `{"inside": {"length": 200}}`).int_at("revision") == 3
    merged = ann.post("{held}/retry", "")
    expect merged.int_at("revision") == 4
    expect merged.json_at("design.inside") == `{"length":200.000,"width":120.000,"depth":160.000}`
  })
}

test "naming any of a crease, a sheet or a removed part names all of it" {
  with_server(() => {
    ann = sign_up("ann")
    carton = new_carton(ann)
    first = send(ann, carton, 1, `
      {"holes": {"left_hand": null}, "panels": {"seam": {"crease": {"offset": 0.75}}},
        "sheet": {"width": 1400, "height": 1020}}
      `)
    expect first.int_at("revision") == 2

    for (changes, field) in [
      (`{"holes": {"left_hand": {"width": 70}}}`, "holes.left_hand"),
      (`{"panels": {"seam": {"crease": {"edge": "left"}}}}`, "panels.seam.crease"),
      (`{"sheet": null}`, "sheet"),
    ] {
      held = send(ann, carton, 1, changes)
      expect held.status() == 202 and problems_in(held) == [conflict(field)]
    }

    for changes in [
      `{"holes": {"left_hand": null}}`,
      `{"panels": {"seam": {"width": 15}}}`,
      `{"panels": {"seam": {"crease": {}}}}`,
      `{"holes": {"left_hand": {"anchor": {}}}}`,
    ] {
      merged = send(ann, carton, 1, changes)
      expect merged.status() == 200 and merged.int_at("revision") == 2
    }
  })
}

test "every conflict is named, in the order of a design's fields" {
  with_server(() => {
    ann = sign_up("ann")
    carton = new_carton(ann)
    first = send(ann, carton, 1, `
      {"sheet": {"width": 1400, "height": 1020}, "front_offset": {"x": "thickness - 1"},
        "holes": {"left_hand": {"width": 60}}, "panels": {"seam": {"width": 20}},
        "thickness": 1, "inside": {"length": 300}}
      `)
    expect first.status() == 200 and first.int_at("revision") == 2

    second = send(ann, carton, 1, `
      {"sheet": null, "front_offset": null,
        "holes": {"left_hand": {"width": 70}}, "panels": {"seam": {"width": 15}},
        "thickness": 0.5, "inside": {"length": 200}}
      `)
    expect second.status() == 202
    expect problems_in(second) == [
      conflict("inside.length"),
      conflict("thickness"),
      conflict("panels.seam.width"),
      conflict("holes.left_hand.width"),
      conflict("front_offset.x"),
      conflict("sheet"),
    ]
  })
}

test "a field that has been changed and changed back has no conflict" {
  with_server(() => {
    ann = sign_up("ann")
    carton = new_carton(ann)
    expect send(ann, carton, 1, `{"inside": {"length": 300}}`).int_at("revision") == 2
    expect send(ann, carton, 2, `{"inside": {"length": 200}}`).int_at("revision") == 3
    expect send(ann, carton, 1, `{"inside": {"length": 250}}`).int_at("revision") == 4
  })
}
