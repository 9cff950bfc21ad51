// Creating cartons, and reading them.
import server/scenarios { kill, start }
import ../main { with_server }
import ../problem { glue_misses }
import ../samples { carton_json, with_value }
import ./steps { new_carton, problems_in, sign_up }

with scenarios

test "a carton comes back with both sets of coordinates, even after a crash" {
  with_server(() => {
    ann = sign_up("ann")
    created = ann.post("/cartons", carton_json)
    expect created.status() == 201 and created.int_at("revision") == 1
    expect created.text_at("author") == "ann"
    expect created.json_at("drawing.panels.lid.flat.2") == `{"x":200.500000,"y":272.000000}`
    expect created.json_at("drawing.panels.lid.folded.2")
      == `{"x":200.250000,"y":120.250000,"z":150.750000}`

    kill()
    start([])
    path = "/cartons/{created.text_at("id")}"
    expect ann.get(path).body == created.body
    expect ann.get("{path}/revisions/1").body == created.body
    expect ann.get("{path}/revisions/2").status() == 404
  })
}

test "a first design that doesn't close is refused, with its problems" {
  unglued = with_value(carton_json, "design.panels.seam.glued_to", `"right"`)
  with_server(() => {
    refused = sign_up("ann").post("/cartons", unglued)
    expect refused.status() == 422
    expect problems_in(refused) == [glue_misses(flap: "seam", panel: "right")]
  })
}

test "a malformed design gets 400" {
  (good, bad) = each(
    (`"thickness": 0.5`, `"thickness": 0`),
    (`"length": 200`, `"length": 200.0001`),
    (`"length": 200`, `"length": 10001`),
    (`"0.25*length"`, `"length/4"`),
    (`"lid"`, `"Lid!"`),
    (`"glued_to"`, `"glue"`),
  )

  with_server(() => {
    expect sign_up("ann").post("/cartons", carton_json.replace(good, bad)).status() == 400
  })
}

test "a member's list has the cartons that they're on, in pages" {
  with_server(() => {
    (ann, bo) = (sign_up("ann"), sign_up("bo"))
    (_, shared, _) = (new_carton(ann), new_carton(bo), new_carton(bo))
    _ = bo.put("{shared}/people/ann", `{"role":"sales"}`)

    first = ann.get("/cartons?limit=1")
    expect first.text_at("items.0.title") == "ann carton"
    second = ann.get("/cartons?limit=1&from={first.text_at("next")}")
    expect "/cartons/{second.text_at("items.0.id")}" == shared and second.json_at("next") == "null"
  })
}
