// These tests run the real server on a simulated network, disk and clock.
import server/access_test { Customer }
import server/request_search
import server/scenarios { TestClient, anonymous, as_user, kill, start }
import ./samples { carton_json }

fn with_server(scenario: fn()) { scenarios.run(main, scenario) }

fn sign_up(name: Str) -> TestClient {
  as_user(name).with_login(anonymous().post("/join", "name={name}&password={name}+password", :form))
}

// Creates the sample carton, and returns its path.
fn new_carton(designer: TestClient) -> Text {
  created = designer.post("/cartons", carton_json.replace("Carry", designer.name))
  "/cartons/{created.text_at("id")}"
}

test "a carton comes back with both sets of coordinates, even after a crash" with scenarios {
  with_server(() => {
    ann = sign_up("ann")
    created = ann.post("/cartons", carton_json)
    expect created.status() == 201 and created.int_at("revision") == 1
    expect created.text_at("author") == "ann"
    expect created.json_at("drawing.panels.lid.flat.2") == `{"x":200.500000,"y":272.000000}`
    expect created.json_at("drawing.panels.lid.folded.2")
      == `{"x":200.250000,"y":120.250000,"z":150.750000}`

    kill()
    start([])
    path = "/cartons/{created.text_at("id")}"
    expect ann.get(path).body == created.body
    expect ann.get("{path}/revisions/1").body == created.body
    expect ann.get("{path}/revisions/2").status() == 404
  })
}

test "a first design that doesn't close is refused, with its problems" with scenarios {
  with_server(() => {
    refused = sign_up("ann")
      .post("/cartons", carton_json.replace(`"glued_to": "left"`, `"glued_to": "right"`))
    expect refused.status() == 422
    expect refused.json_at("problems") == `[{"kind":"glue_misses","flap":"seam","panel":"right"}]`
  })
}

test "a malformed design gets 400" with scenarios {
  (good, bad) = each(
    (`"thickness": 0.5`, `"thickness": 0`),
    (`"length": 200`, `"length": 200.0001`),
    (`"length": 200`, `"length": 10001`),
    (`"0.25*length"`, `"length/4"`),
    (`"lid"`, `"Lid!"`),
    (`"glued_to"`, `"glue"`),
  )

  with_server(() => {
    expect sign_up("ann").post("/cartons", carton_json.replace(good, bad)).status() == 400
  })
}

// The next tests find each route by themselves. If they can't make a request to one work, send it
// one here.
fn set_up_customer(name: Str) -> Customer {
  designer = sign_up(name)
  path = new_carton(designer)
  _ = designer.get("{path}/revisions/1")
  Customer { people: [designer] }
}

test "each route keeps one carton's people from another's" with scenarios {
  set_time_limit(5m)
  access_test.run(with_server, set_up_customer)
}

test "no sequence of requests breaks a rule" (seed: request_search.Seed) with scenarios {
  request_search.run(with_server, seed, set_up_customer)
}
