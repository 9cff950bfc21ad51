// Runs the same actions on the server and on the plain model in src/model.tests, and compares them.
import json
import server/scenarios { Reply, kill, start }
import ../main { with_server }
import ../model { first_design, Changes, Choice, Field, Model, Outcome, Proposal }
import ../samples { carton_with, with_value }
import ./steps { add_person, send, sign_up }

with scenarios

// `age` is how many revisions behind the sender is, and `which` picks one of the held edits.
type Action =
  | submit(by_sales: Bool, age: Choice, changes: Changes)
  | retry(by_sales: Bool, which: Choice)
  | withdraw(by_sales: Bool, which: Choice)
  | crash

type Actions = List<Action> where it.size <= 30

fn patch_for(changes: Changes) -> Text {
  var patch: Text = `{}`
  for (field, choice) in changes {
    patch = with_value(patch, field.path, "{field.values[choice]}")
  }

  patch
}

fn outcome_of(reply: Reply) -> Outcome {
  match reply.status() {
    200 => :merged
    403 => :forbidden
    202 => :held(List.filled_by(reply.int_at("problems.size"), i => {
      kind = reply.text_at("problems.{i}.kind")
      if kind == "conflict" { reply.text_at("problems.{i}.field") } else { kind }
    }))
    else => panic("unexpected reply: {reply.body}")
  }
}

fn compare_with_model(actions: [Action]) {
  ann = sign_up("ann")
  design = carton_with(first_design)
  created = ann.post("/cartons", json.object().put("title", "Model").put("design", design).finish())
  carton = "/cartons/{created.text_at("id")}"
  sam = add_person(ann, carton, "sam", "sales")
  var model = Model("ann"), held = List<(Text, Proposal)>()
  for action in actions {
    match action {
      :submit(by_sales, age, changes) => {
        person = if by_sales { sam } else { ann }
        proposal = model.propose(person.name, max(model.revisions.size - age, 1), changes)
        reply = send(person, carton, proposal.base, patch_for(changes))
        expect outcome_of(reply) == model.merge(proposal, by_sales)
        if reply.status() == 202 { held.push((reply.text_at("id"), proposal)) }
      }
      :retry(by_sales, which) => if not held.is_empty() {
        (id, proposal) = held[which % held.size]
        reply = (if by_sales { sam } else { ann }).post("{carton}/held/{id}/retry", "")
        expect outcome_of(reply) == model.merge(proposal, by_sales)
        if reply.status() == 200 { _ = held.remove(which % held.size) }
      }
      :withdraw(by_sales, which) => if not held.is_empty() {
        (id, proposal) = held[which % held.size]
        status = (if by_sales { sam } else { ann }).delete("{carton}/held/{id}").status()
        expect status == if by_sales and proposal.author != "sam" { 403 } else { 204 }
        if status == 204 { _ = held.remove(which % held.size) }
      }
      :crash => {
        kill()
        start([])
      }
    }

    (shown, listed) = (sam.get(carton), sam.get("{carton}/held"))
    expect shown.int_at("revision") == model.revisions.size
    expect shown.text_at("author") == model.latest().author
    for i, field in Field.all {
      value = model.latest().values[i]
      written = if field is :front_y { json.quote("{value}") } else { "{value}.000" }
      expect shown.json_at("design.{field.path}") == written
    }

    expect listed.int_at("items.size") == held.size and held.all(((id, _)) => listed.contains(id))
  }
}

// These leave two held edits that could now be merged, Sam's and then Ann's. Generated actions
// seldom get that far by themselves.
const opening: List<Action> = [
  :submit(by_sales: false, age: 0, changes: [(:hole_distance, 1)]),
  :submit(by_sales: true, age: 1, changes: [(:depth, 1)]),
  :submit(by_sales: false, age: 1, changes: [(:depth, 1), (:hole_height, 2)]),
  :submit(by_sales: false, age: 0, changes: [(:hole_distance, 0), (:thickness, 1)]),
]

test "edits, retries and withdrawals agree with a plain model" (actions: Actions) {
  set_time_limit(5m)
  with_server(() => compare_with_model(opening + actions))
}

test "a retry from an old base agrees with the model, whoever sends it" {
  retry = Action.retry(by_sales: each(true, false), which: each(0, 1))
  with_server(() => compare_with_model(opening + [retry]))
}

test "a field that's sent as it was at the base conflicts only with its change" {
  changed = each(Field.all)
  resent = Field.all.map(field => Action.submit(by_sales: false, age: 1, changes: [(field, 0)]))
  with_server(() => {
    compare_with_model([Action.submit(by_sales: false, age: 0, changes: [(changed, 1)])] + resent)
  })
}
