// These tests run the real server on a simulated network, disk and clock.
import json
import tasks
import server/http { Anyone, NoLimit, Request }
import server/scenarios { Reply, TestClient, anonymous, as_user, kill, start }
import server/verbs { Verbs }
import ./model { first_design, Changes, Choice, Field, Model, Outcome, Proposal }
import ./samples { carton_json, lower_hole, shallower, standard_sheet }
import ./scenes/steps { add_person, join, new_carton, send, sign_up }

pub fn with_server(scenario: fn()) { scenarios.run(main, scenario) }

fn add_old_sign_up(edit router: http.Router<Text>) {
  router.write("POST /join", (_: Anyone<NoLimit>, request: Request) => {
    members.sign_up_by_name(request, database)
  })
}

// Stands in for an earlier version, under which a name could be an email address.
fn serve_old_sign_up() {
  with saved_state.Store = saved_state_disk.open(database) {
    http.serve(
      "127.0.0.1",
      8090,
      http.Config {},
      sign_in,
      http.coded_errors,
      add_old_sign_up,
      store: database.upkeep(),
    )
  }
}

fn either_version() -> u8 {
  if Env.get("VERSION") != "old" { return main() }
  serve_old_sign_up() catch _ { return 1 }
  0
}

// Starts that earlier version. A scene goes on to today's by `start(["VERSION=new"])`.
pub fn with_old_sign_up(scenario: fn()) {
  scenarios.run(either_version, settings: ["VERSION=old"], scenario)
}

test "a resize that leaves a hole less than 3 mm of board is held" with scenarios {
  with_server(() => {
    ann = sign_up("ann")
    carton = new_carton(ann)
    sam = add_person(ann, carton, "sam", "sales")
    for (width, kind) in [("75.999", "thin_rim"), ("70.5", "thin_rim"), ("60", "hole_outside")] {
      held = send(sam, carton, 1, `{"inside": {"width": ` + width + "}}")
      expect held.status() == 202
      if kind == "thin_rim" {
        expect held.int_at("problems.size") == 3 and held.json_at("problems.2") == blocked_hand
      } else {
        expect held.int_at("problems.size") == 2
      }

      for i, wall in ["right", "left"] {
        expect held.json_at("problems.{i}")
          == json.object().put("kind", kind).put("hole", "{wall}_hand").put("panel", wall).finish()
      }

      expect sam.post("{carton}/held/{held.text_at("id")}/retry", "").status() == 202
    }

    // At this width, the rims are wide enough, but the seam would be over this hole.
    expect send(ann, carton, 1, `{"holes": {"left_hand": null}}`).status() == 200
    expect send(sam, carton, 1, `{"inside": {"width": 76}}`).status() == 200

    refused = ann.post("/cartons", carton_json.replace(`"width": 120`, `"width": 75.999`))
    expect refused.status() == 422 and refused.text_at("problems.0.kind") == "thin_rim"
  })
}

test "a hole less than 3 mm from another is held" with scenarios {
  vent = """
    \{"holes": \{"vent": \{"width": 10, "height": 10,
      "anchor": \{"panel": "right", "edge": "top", "distance": 47.999, "offset": 25}}}}
    """

  with_server(() => {
    ann = sign_up("ann")
    carton = new_carton(ann)
    held = send(ann, carton, 1, vent)
    expect held.status() == 202
    expect held.json_at("problems") == `[{"kind":"holes_close","holes":["right_hand","vent"]}]`
    expect send(ann, carton, 1, vent.replace("47.999", "48")).status() == 200
  })
}

test "a seam that has no 5 mm square to glue is held" with scenarios {
  slot = """
    \{"holes": \{"slot": \{"width": 7, "height": 142,
      "anchor": \{"panel": "seam", "edge": "left", "distance": 4, "offset": 4}}}}
    """

  (changes, weak, enough) = each<(Text, Str, Str)>(
    (`{"panels": {"seam": {"width": 4.999}}}`, "4.999", "5"),
    (slot, "142", "141"),
  )

  with_server(() => {
    ann = sign_up("ann")
    carton = new_carton(ann)
    held = send(ann, carton, 1, changes)
    expect held.status() == 202
    expect held.json_at("problems") == `[{"kind":"weak_glue","flap":"seam","panel":"left"}]`
    expect send(ann, carton, 1, changes.replace(weak, enough)).status() == 200
  })
}

test "a flap that hangs by less than 5 mm is held" with scenarios {
  narrow = `{"panels": {"top_right": {"width": 4.999}}}`
  with_server(() => {
    ann = sign_up("ann")
    carton = new_carton(ann)
    held = send(ann, carton, 1, narrow)
    expect held.status() == 202
    expect held.json_at("problems") == `[{"kind":"short_crease","panel":"top_right"}]`
    expect send(ann, carton, 1, narrow.replace("4.999", "5")).status() == 200
  })
}

test "every weakness is named, but only once there's no other problem" with scenarios {
  slivers = `{"panels": {"top_right": {"width": 0.5}, "seam": {"width": 0.5}`
  with_server(() => {
    ann = sign_up("ann")
    carton = new_carton(ann)
    expect outcome_of(send(ann, carton, 1, slivers + "}}")) == :held(["weak_glue", "short_crease"])

    open = send(ann, carton, 1, slivers + `, "lid": {"height": 100}}}`)
    expect outcome_of(open) == :held(["uncovered"]) and open.text_at("problems.0.side") == "top"
  })
}

const blocked_hand = `{"kind":"hole_blocked","hole":"left_hand","flap":"seam"}`

test "a seam that's glued across a hand hole is held" with scenarios {
  with_server(() => {
    ann = sign_up("ann")
    for changes in [
      `{"panels": {"seam": {"width": 110}}}`,
      `{"panels": {"seam": {"width": 25.501}}}`,
      `{"inside": {"width": 98.999}}`,
      `{"inside": {"width": 80}}`,
      `{"inside": {"width": 76}}`,
    ] {
      held = send(ann, new_carton(ann), 1, changes)
      expect held.status() == 202 and held.json_at("problems") == "[{blocked_hand}]"
    }

    for changes in [`{"panels": {"seam": {"width": 25.5}}}`, `{"inside": {"width": 99}}`] {
      expect send(ann, new_carton(ann), 1, changes).status() == 200
    }

    refused = ann.post("/cartons", carton_json.replace(`"width": 120`, `"width": 80`))
    expect refused.status() == 422 and refused.json_at("problems") == "[{blocked_hand}]"
  })
}

test "a seam may be glued around a hand hole, if it has that hole too" with scenarios {
  changes = """
    \{"panels": \{"seam": \{"width": 110}}, "holes": \{"seam_hand": \{"width": 70, "height": 20,
      "anchor": \{"panel": "seam", "edge": "top", "distance": 24.75, "offset": 14.5}}}}
    """

  with_server(() => {
    ann = sign_up("ann")
    carton = new_carton(ann)
    held = send(ann, carton, 1, changes.replace("70", "69.999"))
    expect held.status() == 202 and held.json_at("problems") == "[{blocked_hand}]"
    expect send(ann, carton, 1, changes).status() == 200
  })
}

fn too_tight(first: Str, second: Str) -> Text {
  json.object().put("kind", "too_tight").put("panels", (first, second)).finish()
}

test "a lid that reaches into a taller back is held" with scenarios {
  taller = `{"thickness": 7, "panels": {"back": {"height": "depth + 3*thickness + 20"}`
  with_server(() => {
    ann = sign_up("ann")
    expect send(ann, new_carton(ann), 1, `{"thickness": 7}`).status() == 200

    carton = new_carton(ann)
    for lid in ["", `, "lid": {"height": "width + 0.5*thickness + 0.001"}`] {
      held = send(ann, carton, 1, taller + lid + "}}")
      expect held.status() == 202 and held.json_at("problems") == "[{too_tight("back", "lid")}]"
    }

    shorter = `, "lid": {"height": "width + 0.5*thickness"}`
    expect send(ann, carton, 1, taller + shorter + "}}").status() == 200
  })
}

test "a flap that reaches into the front's board is held" with scenarios {
  offset = "panels.top_right.crease.offset"
  with_server(() => {
    ann = sign_up("ann")
    carton = new_carton(ann)
    for value in ["0", "0.249"] {
      held = send(ann, carton, 1, samples.edit_of(offset, value))
      expect held.status() == 202
      expect held.json_at("problems") == "[{too_tight("front", "top_right")}]"
    }

    expect send(ann, carton, 1, samples.edit_of(offset, "0.25")).status() == 200
  })
}

test "a panel that passes between two flaps is held, unless they leave it room" with scenarios {
  changes = """
    \{"panels": \{
      "a": \{"width": 50, "height": 40,
        "crease": \{"parent": "lid", "edge": "top", "fold": "outward"}},
      "b": \{"width": 50, "height": 40,
        "crease": \{"parent": "lid", "edge": "top", "offset": 50, "fold": "outward"}},
      "post": \{"width": 10, "height": 60,
        "crease": \{"parent": "lid", "edge": "top", "offset": 110, "fold": "outward"}},
      "roof": \{"width": 75, "height": 20,
        "crease": \{"parent": "post", "edge": "top", "offset": -60}},
      "blade": \{"width": 40, "height": 30,
        "crease": \{"parent": "roof", "edge": "left", "offset": -10}}}}
    """

  with_server(() => {
    ann = sign_up("ann")
    carton = new_carton(ann)
    held = send(ann, carton, 1, changes)
    expect held.status() == 202
    expect held.json_at("problems") == "[{too_tight("a", "blade")},{too_tight("b", "blade")}]"

    parted = changes
      .replace(`"a": {"width": 50`, `"a": {"width": 49.75`)
      .replace(`"offset": 50`, `"offset": 50.25`)
    expect send(ann, carton, 1, parted).status() == 200
  })
}

test "a blank that's too big is named with the weaknesses, and only then" with scenarios {
  changes =
    standard_sheet.trim_suffix("}") + `, "inside": {"length": 600}, "panels": {"seam": {"width": 4}`
  with_server(() => {
    ann = sign_up("ann")
    carton = new_carton(ann)
    expect outcome_of(send(ann, carton, 1, changes + "}}"))
      == :held(["too_big_for_sheet", "weak_glue"])

    open = send(ann, carton, 1, changes + `, "lid": {"height": 100}}}`)
    expect outcome_of(open) == :held(["uncovered"]) and open.text_at("problems.0.side") == "top"
  })
}

// `age` is how many revisions behind the sender is, and `which` picks one of the held edits.
type Action =
  | submit(by_sales: Bool, age: Choice, changes: Changes)
  | retry(by_sales: Bool, which: Choice)
  | withdraw(by_sales: Bool, which: Choice)
  | crash

type Actions = List<Action> where it.size <= 30

fn patch_for(changes: Changes) -> Text {
  var patch = json.parse(`{}`).root().tree()
  for (field, choice) in changes {
    member = samples.edit_of(field.path, "{field.values[choice]}")
    samples.merge_into(edit patch, json.parse(member).root())
  }

  patch.json()
}

fn outcome_of(reply: Reply) -> Outcome {
  match reply.status() {
    200 => :merged
    403 => :forbidden
    202 => :held(List.filled_by(reply.int_at("problems.size"), i => {
      kind = reply.text_at("problems.{i}.kind")
      if kind == "conflict" { reply.text_at("problems.{i}.field") } else { kind }
    }))
    else => panic("unexpected reply: {reply.body}")
  }
}

fn compare_with_model(actions: [Action]) {
  ann = sign_up("ann")
  design = samples.carton_with(first_design)
  created = ann.post("/cartons", json.object().put("title", "Model").put("design", design).finish())
  carton = "/cartons/{created.text_at("id")}"
  sam = add_person(ann, carton, "sam", "sales")
  var model = Model("ann"), held = List<(Text, Proposal)>()
  for action in actions {
    match action {
      :submit(by_sales, age, changes) => {
        person = if by_sales { sam } else { ann }
        proposal = model.propose(person.name, max(model.revisions.size - age, 1), changes)
        reply = send(person, carton, proposal.base, patch_for(changes))
        expect outcome_of(reply) == model.merge(proposal, by_sales)
        if reply.status() == 202 { held.push((reply.text_at("id"), proposal)) }
      }
      :retry(by_sales, which) => if not held.is_empty() {
        (id, proposal) = held[which % held.size]
        reply = (if by_sales { sam } else { ann }).post("{carton}/held/{id}/retry", "")
        expect outcome_of(reply) == model.merge(proposal, by_sales)
        if reply.status() == 200 { _ = held.remove(which % held.size) }
      }
      :withdraw(by_sales, which) => if not held.is_empty() {
        (id, proposal) = held[which % held.size]
        status = (if by_sales { sam } else { ann }).delete("{carton}/held/{id}").status()
        expect status == if by_sales and proposal.author != "sam" { 403 } else { 204 }
        if status == 204 { _ = held.remove(which % held.size) }
      }
      :crash => {
        kill()
        start([])
      }
    }

    (shown, listed) = (sam.get(carton), sam.get("{carton}/held"))
    expect shown.int_at("revision") == model.revisions.size
    expect shown.text_at("author") == model.latest().author
    for i, field in Field.all {
      value = model.latest().values[i]
      written = if field is :front_y { json.quote("{value}") } else { "{value}.000" }
      expect shown.json_at("design.{field.path}") == written
    }

    expect listed.int_at("items.size") == held.size and held.all(((id, _)) => listed.contains(id))
  }
}

// These leave two held edits that could now be merged, Sam's and then Ann's. Generated actions
// seldom get that far by themselves.
const opening: List<Action> = [
  :submit(by_sales: false, age: 0, changes: [(:hole_distance, 1)]),
  :submit(by_sales: true, age: 1, changes: [(:depth, 1)]),
  :submit(by_sales: false, age: 1, changes: [(:depth, 1), (:hole_height, 2)]),
  :submit(by_sales: false, age: 0, changes: [(:hole_distance, 0), (:thickness, 1)]),
]

test "edits, retries and withdrawals agree with a plain model" (actions: Actions) with scenarios {
  set_time_limit(5m)
  with_server(() => compare_with_model(opening + actions))
}

test "a retry from an old base agrees with the model, whoever sends it" with scenarios {
  retry = Action.retry(by_sales: each(true, false), which: each(0, 1))
  with_server(() => compare_with_model(opening + [retry]))
}

test "a field that's sent as it was at the base conflicts only with its change" with scenarios {
  changed = each(Field.all)
  resent = Field.all.map(field => Action.submit(by_sales: false, age: 1, changes: [(field, 0)]))
  with_server(() => {
    compare_with_model([Action.submit(by_sales: false, age: 0, changes: [(changed, 1)])] + resent)
  })
}
