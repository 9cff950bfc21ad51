// These tests run the real server on a simulated network, disk and clock.
import server/scenarios { TestClient, anonymous, as_user, kill, start, stored_rows }

fn with_server(scenario: fn()) { scenarios.run(main, scenario) }

fn sign_up(name: Str) -> TestClient {
  as_user(name).with_login(anonymous().post("/join", "name={name}&password={name}+password", :form))
}

test "a carton needs a member, and survives a crash" with scenarios {
  with_server(() => {
    expect anonymous().post("/cartons", `{"title":"Tea"}`).status() == 401
    expect sign_up("ann").post("/cartons", `{"title":"Tea"}`).status() == 201

    kill()
    start([])
    expect stored_rows("cartons").size == 1
  })
}
