// The steps that scenes share. A scene runs the real server on a simulated network, disk and clock,
// and each other file in this folder has the scenes for one subject.
import json
import server/scenarios { Reply, TestClient, anonymous, as_user }
import ../problem
import ../samples { carton_json, with_value }

pub fn join(name: Str) -> Reply {
  sent = name.percent_encode()
  anonymous().post("/join", "name={sent}&password={sent}+password", :form)
}

pub fn sign_up(name: Str) -> TestClient { as_user(name).with_login(join(name)) }

// Creates the sample carton under a title of the designer's own, and returns its path.
pub fn new_carton(designer: TestClient) -> Text {
  titled = with_value(carton_json, "title", json.quote("{designer.name} carton"))
  "/cartons/{designer.post("/cartons", titled).text_at("id")}"
}

// Signs someone up, and has the designer put them on the carton.
pub fn add_person(designer: TestClient, carton: Str, name: Str, role: Str) -> TestClient {
  person = sign_up(name)
  seat = json.object().put("role", role).finish()
  expect designer.put("{carton}/people/{name}", seat).status() == 200
  person
}

pub fn send(person: TestClient, carton: Str, base: Int, changes: Str) -> Reply {
  person.post("{carton}/edits?base={base}", changes)
}

// To compare with those that src/problem.tests writes.
pub fn problems_in(reply: Reply) -> List<Text> { problem.listed(reply.json_at("problems")) }

// Its status, and the code in its `error`.
pub fn refusal_in(reply: Reply) -> (Int, Text) { (reply.status(), reply.text_at("error")) }

pub fn field_refused_in(reply: Reply) -> Text? {
  if reply.status() == 400 { reply.text_at("field") } else { none }
}
