// That no route lets an outsider see or change a carton, or breaks one of the store's rules.
import json
import server/access_test { Customer }
import server/request_search
import server/scenarios { anonymous }
import server/two_worlds
import ../design { Design, Name, Panel }
import ../main { with_server }
import ../samples { carton_with, lower_hole, shallower, standard_sheet }
import ./steps { add_person, send, sign_up }

with scenarios

// The next two tests try each word of their scene in each input, so they use the plainest box.
const plain_box = `
  {"title": "Box", "design": {
    "inside": {"length": 9, "width": 9, "depth": 9}, "thickness": 1, "panels": {
      "front": {"width": 10, "height": 10},
      "left": {"width": 10, "height": 10, "crease": {"parent": "front", "edge": "left"}},
      "right": {"width": 10, "height": 10, "crease": {"parent": "front", "edge": "right"}},
      "bottom": {"width": 10, "height": 10, "crease": {"parent": "front", "edge": "bottom"}},
      "top": {"width": 10, "height": 10, "crease": {"parent": "front", "edge": "top"}},
      "back": {"width": 10, "height": 10, "crease": {"parent": "top", "edge": "top"}}}}}
  `

test "an outsider can't tell that a carton exists" {
  set_time_limit(10m)
  two_worlds.run(with_server, worlds => {
    (ann, bo) = (sign_up("ann"), sign_up("bo"))
    _ = bo.post("/cartons", plain_box)
    secret = worlds.secretly(
      owner: ann,
      outsiders: [bo, anonymous()],
      () => ann.post("/cartons", plain_box),
    )
    expect bo.delete("/cartons/{secret.text_at("id")}/people/ann").status() == 404
    worlds.also_get(["/cartons?limit=1"])
  })
}

test "an outsider can't tell whether an edit was merged or held" {
  set_time_limit(10m)
  two_worlds.run(with_server, worlds => {
    ann = sign_up("ann")
    carton = "/cartons/{ann.post("/cartons", plain_box).text_at("id")}"
    sam = add_person(ann, carton, "sam", "sales")
    expect ann.delete("{carton}/people/sam").status() == 204
    _ = worlds.secretly_either(
      owner: ann,
      outsiders: [sam, anonymous()],
      () => send(ann, carton, 1, `{"inside": {"width": 8}}`),
      () => send(ann, carton, 1, `{"panels": {"back": null}}`),
    )
  })
}

// The access test looks for optional fields only in a map's first entry. The sample starts with the
// front, which has neither `crease` nor `glued_to`, so this starts with a glue flap instead.
fn carton_with_seam_first(title: Str) -> Text {
  sample = carton_with(standard_sheet) catch _ { panic("the sample is valid") }
  var panels = Map.of_pairs<Name, Panel>([("seam", sample.panels["seam"])])
  for name, panel in sample.panels { panels[name] = panel }
  json.object().put("title", title).put("design", Design { ..sample, panels }).finish()
}

// The next tests find each route by themselves. If they can't make a request to one work, send it
// one here.
fn set_up_customer(name: Str) -> Customer {
  designer = sign_up(name)
  id = designer.post("/cartons", carton_with_seam_first("{name} carton")).text_at("id")
  path = "/cartons/{id}"
  _ = designer.get("{path}/revisions/1")
  _ = designer.get("{path}/revisions/1/die.svg")
  _ = designer.get("{path}/revisions/1/sheet.svg")
  _ = send(designer, path, 1, shallower)
  held = send(designer, path, 1, lower_hole).text_at("id")
  _ = send(designer, path, 2, `{"inside": {"depth": 100}}`)
  _ = designer.post("{path}/held/{held}/retry", "")
  conflicting = send(designer, path, 1, shallower).text_at("id")
  _ = designer.get("{path}/held/{conflicting}")
  _ = send(
    designer,
    path,
    1,
    `{"panels": {"top_left": {"height": 30}, "top_right": {"height": 30}}}`,
  )
  _ = send(
    designer,
    path,
    1,
    `{"holes": {"left_hand": {"width": 60}, "right_hand": {"width": 60}}}`,
  )

  // A die has no title, so it takes a panel's name to tell one customer's from another's.
  box = designer.post("/cartons", plain_box.replace("back", "{name}-back")).text_at("id")
  _ = designer.get("/cartons/{box}/revisions/1/die")

  sales = add_person(designer, path, "{name}-sales", "sales")
  spare = add_person(designer, path, "{name}-spare", "designer")
  Customer {
    people: [designer, sales],
    refused: [(sales, "PUT DELETE /cartons/:id/people/:name")],
    leavers: [(spare, designer.new_request("DELETE", "{path}/people/{name}-spare", ""))],
  }
}

test "each route keeps one carton's people from another's" {
  set_time_limit(20m)

  // A designer may put any member on their own carton, by name.
  access_test.run(with_server, set_up_customer, [
    :shared_input("PUT /cartons/:id/people/:name", "name"),
  ])
}

test "no sequence of requests breaks a rule" (seed: request_search.Seed) {
  request_search.run(with_server, seed, set_up_customer)
}
