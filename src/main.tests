// How the scenes in scenes/ start the server.
import server/http { Anyone, NoLimit, Request }
import server/scenarios
import server/verbs { Verbs }

pub fn with_server(scenario: fn()) { scenarios.run(main, scenario) }

fn add_old_sign_up(edit router: http.Router<Text>) {
  router.write("POST /join", (_: Anyone<NoLimit>, request: Request) => {
    members.sign_up_by_name(request, database)
  })
}

// Stands in for an earlier version, under which a name could be an email address.
fn serve_old_sign_up() {
  with saved_state.Store = saved_state_disk.open(database) {
    http.serve(
      "127.0.0.1",
      8090,
      http.Config {},
      sign_in,
      http.coded_errors,
      add_old_sign_up,
      store: database.upkeep(),
    )
  }
}

fn either_version() -> u8 {
  if Env.get("VERSION") != "old" { return main() }
  serve_old_sign_up() catch _ { return 1 }
  0
}

// Starts that earlier version. A scene goes on to today's by `start(["VERSION=new"])`.
pub fn with_old_sign_up(scenario: fn()) {
  scenarios.run(either_version, settings: ["VERSION=old"], scenario)
}
