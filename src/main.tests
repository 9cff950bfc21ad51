// These tests run the real server on a simulated network, disk and clock.
import json
import tasks
import server/http { Anyone, NoLimit, Request }
import server/scenarios { Reply, TestClient, anonymous, as_user, kill, start }
import server/verbs { Verbs }
import ./model { first_design, Changes, Choice, Field, Model, Outcome, Proposal }
import ./samples { carton_json, lower_hole, shallower, standard_sheet }
import ./scenes/steps { add_person, join, new_carton, send, sign_up }
import ./sizes { Mm }

pub fn with_server(scenario: fn()) { scenarios.run(main, scenario) }

fn add_old_sign_up(edit router: http.Router<Text>) {
  router.write("POST /join", (_: Anyone<NoLimit>, request: Request) => {
    members.sign_up_by_name(request, database)
  })
}

// Stands in for an earlier version, under which a name could be an email address.
fn serve_old_sign_up() {
  with saved_state.Store = saved_state_disk.open(database) {
    http.serve(
      "127.0.0.1",
      8090,
      http.Config {},
      sign_in,
      http.coded_errors,
      add_old_sign_up,
      store: database.upkeep(),
    )
  }
}

fn either_version() -> u8 {
  if Env.get("VERSION") != "old" { return main() }
  serve_old_sign_up() catch _ { return 1 }
  0
}

// Starts that earlier version. A scene goes on to today's by `start(["VERSION=new"])`.
pub fn with_old_sign_up(scenario: fn()) {
  scenarios.run(either_version, settings: ["VERSION=old"], scenario)
}

// The lid hangs from the back, and tucks in behind the front.
const tuck_panels = """
  "panels": \{
    "right": \{"width": "width + 2*thickness"}, "left": \{"width": "width + 2*thickness"},
    "floor_back": \{"height": "0.5*width + 1.5*thickness"},
    "top_right": \{"crease": \{"offset": "1.5*thickness"}},
    "lid": \{"crease": \{"parent": "back", "offset": "0.5*thickness"}},
    "tuck": \{
      "width": "length - 2", "height": 15,
      "crease": \{"parent": "lid", "edge": "top", "offset": 1.25}}}
  """

const tuck_behind_front = `{"front_offset": {"y": "-thickness"}, ` + tuck_panels + "}"

test "a lid tucks in behind the front, once the front stands clear of it" with scenarios {
  with_server(() => {
    ann = sign_up("ann")
    carton = new_carton(ann)
    held = send(ann, carton, 1, "\{{tuck_panels}}")
    expect held.int_at("problems.size") == 2 and held.text_at("problems.1.side") == "top"
    expect held.json_at("problems.0") == `{"kind":"blocks_contents","panel":"tuck"}`

    merged = send(ann, carton, 1, tuck_behind_front)
    expect merged.status() == 200
    expect merged.json_at("drawing.panels.front.flat.0") == `{"x":0.000000,"y":0.000000}`
    expect merged.json_at("drawing.panels.front.folded.0")
      == `{"x":-0.250000,"y":-0.750000,"z":-0.750000}`
    for corner in 0..4 {
      expect merged.json_at("drawing.panels.tuck.folded.{corner}.y") == "-0.250000"
    }
  })
}

test "a snug box has two layers on top and one below, once its front is raised" with scenarios {
  panels = """
    "panels": \{
      "bottom_left": null, "bottom_right": null,
      "floor_front": \{"glued_to": null}, "floor_back": \{"glued_to": null},
      "front": \{"height": "depth + 2*thickness"},
      "back": \{"height": "depth + 2*thickness", "crease": \{"offset": 0}},
      "right": \{"crease": \{"offset": 0}}, "left": \{"crease": \{"offset": 0}},
      "seam": \{"crease": \{"offset": "0.5*thickness"}}}
    """

  with_server(() => {
    ann = sign_up("ann")
    carton = new_carton(ann)
    held = send(ann, carton, 1, "\{{panels}}")
    expect held.int_at("problems.size") == 2
    expect held.contains(`{"kind":"blocks_contents","panel":"top_left"}`)
    expect held.contains(`{"kind":"blocks_contents","panel":"top_right"}`)

    merged = send(ann, carton, 1, `{"front_offset": {"z": "0.5*thickness"}, ` + panels + "}")
    expect merged.status() == 200
    expect merged.json_at("drawing.panels.front.folded.0")
      == `{"x":-0.250000,"y":-0.250000,"z":-0.250000}`
  })
}

test "only designers move the front, and a resize from an old base leaves it" with scenarios {
  with_server(() => {
    ann = sign_up("ann")
    carton = new_carton(ann)
    sam = add_person(ann, carton, "sam", "sales")
    expect send(ann, carton, 1, tuck_behind_front).status() == 200

    moved = `{"front_offset": {"y": -0.4}}`
    held = send(ann, carton, 1, moved)
    expect held.json_at("problems") == `[{"kind":"conflict","field":"front_offset.y"}]`
    expect sam.post("{carton}/held/{held.text_at("id")}/retry", "").status() == 403
    expect send(sam, carton, 1, moved).status() == 403
    expect send(sam, carton, 2, `{"front_offset": null}`).status() == 403

    // This changes nothing of revision 1's offset, but it does name it.
    stale = send(sam, carton, 1, `{"inside": {"depth": 99}, "front_offset": null}`)
    expect stale.json_at("problems") == conflict_at("front_offset.y")
    expect sam.post("{carton}/held/{stale.text_at("id")}/retry", "").status() == 202

    for changes in [
      `{"inside": {"length": 300}}`,
      `{"inside": {"depth": 99}, "front_offset": {}}`,
    ] {
      expect send(sam, carton, 1, changes).text_at("design.front_offset.y") == "-thickness"
    }

    expect ann.get(carton).int_at("revision") == 4
  })
}

test "whatever is left out of a front offset, or is null, is 0" with scenarios {
  offset = each(`null`, `{}`, `{"x": null}`, `{"x": 0, "y": "-0", "z": null}`)
  with_server(() => {
    ann = sign_up("ann")
    created = ann.post(
      "/cartons",
      carton_json.replace(`"thickness": 0.5`, `"thickness": 0.5, "front_offset": ` + offset),
    )
    expect created.json_at("design.front_offset") == `{"x":"0","y":"0","z":"0"}`

    carton = new_carton(ann)
    expect ann.get(carton).json_at("drawing") == created.json_at("drawing")
    expect send(ann, carton, 1, `{"front_offset": ` + offset + "}").int_at("revision") == 1
  })
}

test "an edit of a front offset keeps what it leaves out, and clears what's null" with scenarios {
  (offset, expected) = each(
    (`{"x": 1}`, `{"x":"1","y":"-thickness","z":"0"}`),
    (`{"y": null, "z": -2}`, `{"x":"0","y":"0","z":"-2"}`),
    (`null`, `{"x":"0","y":"0","z":"0"}`),
  )

  with_server(() => {
    ann = sign_up("ann")
    carton = new_carton(ann)
    expect send(ann, carton, 1, tuck_behind_front).status() == 200
    held = send(ann, carton, 2, `{"front_offset": ` + offset + "}")
    expect held.json_at("proposed.front_offset") == expected
  })
}

test "an edit of a sheet keeps what it leaves out, and a null is 0 or removes it" with scenarios {
  with_server(() => {
    ann = sign_up("ann")
    carton = new_carton(ann)
    expect send(ann, carton, 1, standard_sheet).status() == 200
    merged = send(ann, carton, 2, `{"sheet": {"height": 1022.75, "margin": null}}`)
    expect merged.json_at("design.sheet")
      == `{"width":1400.000,"height":1022.750,"margin":0.000,"gap":3.000}`

    kill()
    start([])
    expect ann.get(carton).json_at("design") == merged.json_at("design")
    expect send(ann, carton, 3, `{"sheet": {"margin": 0}}`).int_at("revision") == 3
    expect send(ann, carton, 3, `{"sheet": {"width": null}}`).status() == 400
    expect send(ann, carton, 3, `{"sheet": null}`).json_at("design")
      == ann.get("{carton}/revisions/1").json_at("design")
  })
}

test "only designers change the sheet, and a resize from an old base leaves it" with scenarios {
  with_server(() => {
    ann = sign_up("ann")
    carton = new_carton(ann)
    sam = add_person(ann, carton, "sam", "sales")
    expect send(sam, carton, 1, standard_sheet).status() == 403
    sheet = send(ann, carton, 1, standard_sheet).json_at("design.sheet")
    expect send(sam, carton, 2, `{"sheet": null}`).status() == 403
    expect send(sam, carton, 2, `{"sheet": {"gap": 0}}`).status() == 403

    held = send(ann, carton, 1, `{"sheet": {"width": 1600, "height": 1200}}`)
    expect held.json_at("problems") == `[{"kind":"conflict","field":"sheet"}]`
    expect sam.post("{carton}/held/{held.text_at("id")}/retry", "").status() == 403

    // Revision 1 has no sheet, so this null changes nothing of it, but it does name the sheet.
    stale = send(sam, carton, 1, `{"inside": {"length": 300}, "sheet": null}`)
    expect stale.json_at("problems") == conflict_at("sheet")
    expect sam.post("{carton}/held/{stale.text_at("id")}/retry", "").status() == 202

    resized = send(sam, carton, 1, `{"inside": {"length": 300}}`)
    expect resized.int_at("revision") == 3 and resized.json_at("design.sheet") == sheet
  })
}

test "a resize that leaves a hole less than 3 mm of board is held" with scenarios {
  with_server(() => {
    ann = sign_up("ann")
    carton = new_carton(ann)
    sam = add_person(ann, carton, "sam", "sales")
    for (width, kind) in [("75.999", "thin_rim"), ("70.5", "thin_rim"), ("60", "hole_outside")] {
      held = send(sam, carton, 1, `{"inside": {"width": ` + width + "}}")
      expect held.status() == 202
      if kind == "thin_rim" {
        expect held.int_at("problems.size") == 3 and held.json_at("problems.2") == blocked_hand
      } else {
        expect held.int_at("problems.size") == 2
      }

      for i, wall in ["right", "left"] {
        expect held.json_at("problems.{i}")
          == json.object().put("kind", kind).put("hole", "{wall}_hand").put("panel", wall).finish()
      }

      expect sam.post("{carton}/held/{held.text_at("id")}/retry", "").status() == 202
    }

    // At this width, the rims are wide enough, but the seam would be over this hole.
    expect send(ann, carton, 1, `{"holes": {"left_hand": null}}`).status() == 200
    expect send(sam, carton, 1, `{"inside": {"width": 76}}`).status() == 200

    refused = ann.post("/cartons", carton_json.replace(`"width": 120`, `"width": 75.999`))
    expect refused.status() == 422 and refused.text_at("problems.0.kind") == "thin_rim"
  })
}

test "a hole less than 3 mm from another is held" with scenarios {
  vent = """
    \{"holes": \{"vent": \{"width": 10, "height": 10,
      "anchor": \{"panel": "right", "edge": "top", "distance": 47.999, "offset": 25}}}}
    """

  with_server(() => {
    ann = sign_up("ann")
    carton = new_carton(ann)
    held = send(ann, carton, 1, vent)
    expect held.status() == 202
    expect held.json_at("problems") == `[{"kind":"holes_close","holes":["right_hand","vent"]}]`
    expect send(ann, carton, 1, vent.replace("47.999", "48")).status() == 200
  })
}

test "a seam that has no 5 mm square to glue is held" with scenarios {
  slot = """
    \{"holes": \{"slot": \{"width": 7, "height": 142,
      "anchor": \{"panel": "seam", "edge": "left", "distance": 4, "offset": 4}}}}
    """

  (changes, weak, enough) = each<(Text, Str, Str)>(
    (`{"panels": {"seam": {"width": 4.999}}}`, "4.999", "5"),
    (slot, "142", "141"),
  )

  with_server(() => {
    ann = sign_up("ann")
    carton = new_carton(ann)
    held = send(ann, carton, 1, changes)
    expect held.status() == 202
    expect held.json_at("problems") == `[{"kind":"weak_glue","flap":"seam","panel":"left"}]`
    expect send(ann, carton, 1, changes.replace(weak, enough)).status() == 200
  })
}

test "a flap that hangs by less than 5 mm is held" with scenarios {
  narrow = `{"panels": {"top_right": {"width": 4.999}}}`
  with_server(() => {
    ann = sign_up("ann")
    carton = new_carton(ann)
    held = send(ann, carton, 1, narrow)
    expect held.status() == 202
    expect held.json_at("problems") == `[{"kind":"short_crease","panel":"top_right"}]`
    expect send(ann, carton, 1, narrow.replace("4.999", "5")).status() == 200
  })
}

test "every weakness is named, but only once there's no other problem" with scenarios {
  slivers = `{"panels": {"top_right": {"width": 0.5}, "seam": {"width": 0.5}`
  with_server(() => {
    ann = sign_up("ann")
    carton = new_carton(ann)
    expect outcome_of(send(ann, carton, 1, slivers + "}}")) == :held(["weak_glue", "short_crease"])

    open = send(ann, carton, 1, slivers + `, "lid": {"height": 100}}}`)
    expect outcome_of(open) == :held(["uncovered"]) and open.text_at("problems.0.side") == "top"
  })
}

const blocked_hand = `{"kind":"hole_blocked","hole":"left_hand","flap":"seam"}`

test "a seam that's glued across a hand hole is held" with scenarios {
  with_server(() => {
    ann = sign_up("ann")
    for changes in [
      `{"panels": {"seam": {"width": 110}}}`,
      `{"panels": {"seam": {"width": 25.501}}}`,
      `{"inside": {"width": 98.999}}`,
      `{"inside": {"width": 80}}`,
      `{"inside": {"width": 76}}`,
    ] {
      held = send(ann, new_carton(ann), 1, changes)
      expect held.status() == 202 and held.json_at("problems") == "[{blocked_hand}]"
    }

    for changes in [`{"panels": {"seam": {"width": 25.5}}}`, `{"inside": {"width": 99}}`] {
      expect send(ann, new_carton(ann), 1, changes).status() == 200
    }

    refused = ann.post("/cartons", carton_json.replace(`"width": 120`, `"width": 80`))
    expect refused.status() == 422 and refused.json_at("problems") == "[{blocked_hand}]"
  })
}

test "a seam may be glued around a hand hole, if it has that hole too" with scenarios {
  changes = """
    \{"panels": \{"seam": \{"width": 110}}, "holes": \{"seam_hand": \{"width": 70, "height": 20,
      "anchor": \{"panel": "seam", "edge": "top", "distance": 24.75, "offset": 14.5}}}}
    """

  with_server(() => {
    ann = sign_up("ann")
    carton = new_carton(ann)
    held = send(ann, carton, 1, changes.replace("70", "69.999"))
    expect held.status() == 202 and held.json_at("problems") == "[{blocked_hand}]"
    expect send(ann, carton, 1, changes).status() == 200
  })
}

fn too_tight(first: Str, second: Str) -> Text {
  json.object().put("kind", "too_tight").put("panels", (first, second)).finish()
}

test "a lid that reaches into a taller back is held" with scenarios {
  taller = `{"thickness": 7, "panels": {"back": {"height": "depth + 3*thickness + 20"}`
  with_server(() => {
    ann = sign_up("ann")
    expect send(ann, new_carton(ann), 1, `{"thickness": 7}`).status() == 200

    carton = new_carton(ann)
    for lid in ["", `, "lid": {"height": "width + 0.5*thickness + 0.001"}`] {
      held = send(ann, carton, 1, taller + lid + "}}")
      expect held.status() == 202 and held.json_at("problems") == "[{too_tight("back", "lid")}]"
    }

    shorter = `, "lid": {"height": "width + 0.5*thickness"}`
    expect send(ann, carton, 1, taller + shorter + "}}").status() == 200
  })
}

test "a flap that reaches into the front's board is held" with scenarios {
  offset = "panels.top_right.crease.offset"
  with_server(() => {
    ann = sign_up("ann")
    carton = new_carton(ann)
    for value in ["0", "0.249"] {
      held = send(ann, carton, 1, samples.edit_of(offset, value))
      expect held.status() == 202
      expect held.json_at("problems") == "[{too_tight("front", "top_right")}]"
    }

    expect send(ann, carton, 1, samples.edit_of(offset, "0.25")).status() == 200
  })
}

test "a panel that passes between two flaps is held, unless they leave it room" with scenarios {
  changes = """
    \{"panels": \{
      "a": \{"width": 50, "height": 40,
        "crease": \{"parent": "lid", "edge": "top", "fold": "outward"}},
      "b": \{"width": 50, "height": 40,
        "crease": \{"parent": "lid", "edge": "top", "offset": 50, "fold": "outward"}},
      "post": \{"width": 10, "height": 60,
        "crease": \{"parent": "lid", "edge": "top", "offset": 110, "fold": "outward"}},
      "roof": \{"width": 75, "height": 20,
        "crease": \{"parent": "post", "edge": "top", "offset": -60}},
      "blade": \{"width": 40, "height": 30,
        "crease": \{"parent": "roof", "edge": "left", "offset": -10}}}}
    """

  with_server(() => {
    ann = sign_up("ann")
    carton = new_carton(ann)
    held = send(ann, carton, 1, changes)
    expect held.status() == 202
    expect held.json_at("problems") == "[{too_tight("a", "blade")},{too_tight("b", "blade")}]"

    parted = changes
      .replace(`"a": {"width": 50`, `"a": {"width": 49.75`)
      .replace(`"offset": 50`, `"offset": 50.25`)
    expect send(ann, carton, 1, parted).status() == 200
  })
}

test "a carton's people get each revision's die, and nobody else does" with scenarios {
  with_server(() => {
    ann = sign_up("ann")
    carton = new_carton(ann)
    sam = add_person(ann, carton, "sam", "sales")
    die = ann.get("{carton}/revisions/1/die")
    expect die.int_at("cuts.size") == 44 and die.int_at("creases.size") == 11
    expect die.json_at("cuts.0")
      == `{"from":{"x":0.000000,"y":-60.250000},"to":{"x":200.500000,"y":-60.250000}}`
    expect die.json_at("creases.0")
      == `{"panel":"back","fold":"inward","from":{"x":321.000000,"y":0.500000},"to":{"x":321.000000,"y":151.000000}}`
    expect die.json_at("cut_length") == "2822.000000"
    expect die.json_at("crease_length") == "1683.500000"
    expect die.json_at("blank")
      == `{"x":-15.000000,"y":-60.250000,"width":657.500000,"height":332.250000}`
    expect die.json_at("area") == "166498" and die.json_at("per_sheet") == "null"
    expect sam.get("{carton}/revisions/1/die").body == die.body

    eve = sign_up("eve")
    expect eve.get("{carton}/revisions/1/die").status() == 404
    for person in [ann, sam, eve] {
      expect person.get("{carton}/revisions/2/die").status() == 404
    }

    // Flat, this lid touches the flap beside it, and they share one cut.
    _ = send(ann, carton, 1, `{"panels": {"lid": {"width": "length + 1.5*thickness"}}}`)
    expect ann.get("{carton}/revisions/2/die").int_at("cuts.size") == 45
    expect ann.get("{carton}/revisions/1/die").body == die.body
  })
}

test "a carton's people get its die as an SVG file, and nobody else does" with scenarios {
  with_server(() => {
    ann = sign_up("ann")
    created = ann.post("/cartons", carton_json.replace("Carry carton", "Fish & <chips>"))
    carton = "/cartons/{created.text_at("id")}"
    sam = add_person(ann, carton, "sam", "sales")
    _ = send(ann, carton, 1, samples.overhanging_tab)

    svg = ann.get("{carton}/revisions/2/die.svg")
    expect svg.header("content-type") == "image/svg+xml; charset=utf-8"
    expect svg.body.contains("<title>Fish &amp; &lt;chips&gt;, revision 2</title>")
    expect svg.body.contains(`viewBox="0 0 657.5 352.25"`) and svg.body.count("<line ") == 60
    expect sam.get("{carton}/revisions/2/die.svg").body == svg.body

    first = ann.get("{carton}/revisions/1/die.svg").body
    expect first.contains(", revision 1</title>") and first.count("<line ") == 55

    eve = sign_up("eve")
    expect eve.get("{carton}/revisions/1/die.svg").status() == 404
    for person in [ann, sam, eve] {
      expect person.get("{carton}/revisions/3/die.svg").status() == 404
    }
  })
}

// Sends an edit that has to merge, and returns what the new revision's sheet gives.
fn per_sheet_after(person: TestClient, carton: Str, base: Int, changes: Str) -> Text {
  revision = send(person, carton, base, changes).int_at("revision")
  person.get("{carton}/revisions/{revision}/die").json_at("per_sheet")
}

test "a die says how many blanks its sheet gives, and how much is wasted" with scenarios {
  with_server(() => {
    ann = sign_up("ann")
    carton = new_carton(ann)
    expect per_sheet_after(ann, carton, 1, standard_sheet)
      == `{"columns":2,"rows":2,"count":4,"waste":53.4}`
    expect per_sheet_after(ann, carton, 2, `{"sheet": {"height": 1022.75}}`)
      == `{"columns":2,"rows":3,"count":6,"waste":30.2}`
    expect per_sheet_after(ann, carton, 3, `{"sheet": {"height": 1022.749}}`)
      == `{"columns":2,"rows":2,"count":4,"waste":53.5}`
    expect ann.get("{carton}/revisions/1/die").json_at("per_sheet") == "null"
  })
}

test "a blank that fits its sheet exactly is merged, and counted" with scenarios {
  with_server(() => {
    ann = sign_up("ann")
    expect per_sheet_after(ann, new_carton(ann), 1, `{"sheet": {"width": 657.5, "height": 332.25}}`)
      == `{"columns":1,"rows":1,"count":1,"waste":23.8}`

    carton = new_carton(ann)
    sam = add_person(ann, carton, "sam", "sales")
    _ = send(ann, carton, 1, standard_sheet)
    expect per_sheet_after(sam, carton, 1, `{"inside": {"length": 561.25}}`)
      == `{"columns":1,"rows":2,"count":2,"waste":46.1}`
  })
}

fn sheet_svg(person: TestClient, carton: Str, revision: Int) -> Reply {
  person.get("{carton}/revisions/{revision}/sheet.svg")
}

fn refusal_in(reply: Reply) -> (Int, Text) { (reply.status(), reply.text_at("error")) }

// src/die_svg.tests looks at where the lines of these files lie.
test "each revision keeps its own file for a whole sheet" with scenarios {
  with_server(() => {
    ann = sign_up("ann")
    carton = "/cartons/{ann.post("/cartons", carton_json).text_at("id")}"
    _ = send(ann, carton, 1, standard_sheet)
    svg = sheet_svg(ann, carton, 2)
    expect svg.header("content-type") == "image/svg+xml; charset=utf-8"
    expect svg.body.contains(`width="1400mm" height="1020mm" viewBox="0 0 1400 1020"`)
    expect svg.body.contains("<title>Carry carton, revision 2, 4 up</title>")
    expect svg.body.count("<line ") == 176 + 44

    _ = send(ann, carton, 2, `{"sheet": {"height": 1022.75}}`)
    taller = sheet_svg(ann, carton, 3).body
    expect taller.contains("<title>Carry carton, revision 3, 6 up</title>")
    expect taller.count("<line ") == 264 + 66
    expect sheet_svg(ann, carton, 2).body == svg.body
  })
}

test "a sheet of one blank has the file of its die, but for the count" with scenarios {
  with_server(() => {
    ann = sign_up("ann")
    created = ann.post("/cartons", carton_json.replace("Carry carton", "Fish & <chips>"))
    carton = "/cartons/{created.text_at("id")}"
    _ = send(ann, carton, 1, `{"sheet": {"width": 657.5, "height": 332.25, "gap": 3}}`)
    svg = sheet_svg(ann, carton, 2).body
    expect svg.contains("<title>Fish &amp; &lt;chips&gt;, revision 2, 1 up</title>")
    expect svg.replace(", 1 up", "") == ann.get("{carton}/revisions/2/die.svg").body
  })
}

test "only a carton's people get a sheet's file, or learn that it has no sheet" with scenarios {
  with_server(() => {
    ann = sign_up("ann")
    carton = new_carton(ann)
    sam = add_person(ann, carton, "sam", "sales")
    _ = send(ann, carton, 1, standard_sheet)
    expect sheet_svg(sam, carton, 2).status() == 200
    expect sheet_svg(sam, carton, 2).body == sheet_svg(ann, carton, 2).body
    expect refusal_in(sheet_svg(sam, carton, 1)) == (409, "no_sheet")

    eve = sign_up("eve")
    for revision in [1, 2] { expect sheet_svg(eve, carton, revision).status() == 404 }
    for person in [ann, sam, eve] { expect sheet_svg(person, carton, 3).status() == 404 }
  })
}

test "a sheet of too many lines has no file, but is merged and has its die" with scenarios {
  with_server(() => {
    ann = sign_up("ann")
    carton = new_carton(ann)
    small = """
      \{"inside": \{"length": 80, "width": 80, "depth": 60},
        "sheet": \{"width": 8600, "height": 6700, "gap": 3}}
      """
    expect send(ann, carton, 1, small).json_at("problems") == "[{blocked_hand}]"

    narrow_hand = `{"holes": {"left_hand": {"width": 40, "anchor": {"offset": 20}}}, "inside"`
    _ = send(ann, carton, 1, small.replace(`{"inside"`, narrow_hand))

    svg = sheet_svg(ann, carton, 2).body
    (cuts, creases) = svg.cut_text("creases-inward")
    expect svg.contains(", revision 2, 900 up</title>")
    expect cuts.count("<line ") == 39_600 and creases?.count("<line ") == 9_900

    expect send(ann, carton, 2, `{"sheet": {"height": 6900}}`).text_at("status") == "merged"
    expect ann.get("{carton}/revisions/3/die").int_at("per_sheet.count") == 925
    expect ann.get("{carton}/revisions/3/die.svg").status() == 200
    expect refusal_in(sheet_svg(ann, carton, 3)) == (409, "too_many_lines")
  })
}

fn too_big_for_sheet(width: Mm, height: Mm) -> Text {
  needs = json.object().put("width", width).put("height", height)
  "[{json.object().put("kind", "too_big_for_sheet").object("needs", needs).finish()}]"
}

test "a sheet that's too small for the blank is held, or refused at first" with scenarios {
  sheet = each(`{"width": 657.499, "height": 332.25}`, `{"width": 400, "height": 700}`)
  with_server(() => {
    ann = sign_up("ann")
    held = send(ann, new_carton(ann), 1, `{"sheet": ` + sheet + "}")
    expect held.status() == 202 and held.json_at("problems") == too_big_for_sheet(657.5, 332.25)

    refused = ann.post(
      "/cartons",
      carton_json.replace(`"thickness": 0.5`, `"thickness": 0.5, "sheet": ` + sheet),
    )
    expect refused.status() == 422 and refused.json_at("problems") == held.json_at("problems")
  })
}

test "a resize that outgrows the sheet is held until the sheet is removed" with scenarios {
  with_server(() => {
    ann = sign_up("ann")
    carton = new_carton(ann)
    sam = add_person(ann, carton, "sam", "sales")
    expect send(ann, carton, 1, standard_sheet).int_at("revision") == 2

    held = send(sam, carton, 1, `{"inside": {"length": 561.251}}`)
    expect held.status() == 202
    expect held.json_at("problems") == too_big_for_sheet(1400.002, 431.81275)
    retry = "{carton}/held/{held.text_at("id")}/retry"
    expect sam.post(retry, "").status() == 202

    expect send(ann, carton, 2, `{"sheet": null}`).status() == 200
    expect sam.post(retry, "").json_at("design.inside.length") == "561.251"
  })
}

test "of a sheet and a resize too long for it that arrive together, one is held" with scenarios {
  with_server(() => {
    ann = sign_up("ann")
    carton = new_carton(ann)
    sent = [
      (ann, standard_sheet),
      (add_person(ann, carton, "sam", "sales"), `{"inside": {"length": 600}}`),
    ]
    statuses = simulate(
      only: [],
      () => tasks.map_index(2, i => send(sent[i].0, carton, 1, sent[i].1).status()),
    )
    expect statuses.sorted() == [200, 202]
  })
}

test "a blank that's too big is named with the weaknesses, and only then" with scenarios {
  changes =
    standard_sheet.trim_suffix("}") + `, "inside": {"length": 600}, "panels": {"seam": {"width": 4}`
  with_server(() => {
    ann = sign_up("ann")
    carton = new_carton(ann)
    expect outcome_of(send(ann, carton, 1, changes + "}}"))
      == :held(["too_big_for_sheet", "weak_glue"])

    open = send(ann, carton, 1, changes + `, "lid": {"height": 100}}}`)
    expect outcome_of(open) == :held(["uncovered"]) and open.text_at("problems.0.side") == "top"
  })
}

fn conflict_at(field: Str) -> Text {
  "[{json.object().put("kind", "conflict").put("field", field).finish()}]"
}

// `age` is how many revisions behind the sender is, and `which` picks one of the held edits.
type Action =
  | submit(by_sales: Bool, age: Choice, changes: Changes)
  | retry(by_sales: Bool, which: Choice)
  | withdraw(by_sales: Bool, which: Choice)
  | crash

type Actions = List<Action> where it.size <= 30

fn patch_for(changes: Changes) -> Text {
  var patch = json.parse(`{}`).root().tree()
  for (field, choice) in changes {
    member = samples.edit_of(field.path, "{field.values[choice]}")
    samples.merge_into(edit patch, json.parse(member).root())
  }

  patch.json()
}

fn outcome_of(reply: Reply) -> Outcome {
  match reply.status() {
    200 => :merged
    403 => :forbidden
    202 => :held(List.filled_by(reply.int_at("problems.size"), i => {
      kind = reply.text_at("problems.{i}.kind")
      if kind == "conflict" { reply.text_at("problems.{i}.field") } else { kind }
    }))
    else => panic("unexpected reply: {reply.body}")
  }
}

fn compare_with_model(actions: [Action]) {
  ann = sign_up("ann")
  design = samples.carton_with(first_design)
  created = ann.post("/cartons", json.object().put("title", "Model").put("design", design).finish())
  carton = "/cartons/{created.text_at("id")}"
  sam = add_person(ann, carton, "sam", "sales")
  var model = Model("ann"), held = List<(Text, Proposal)>()
  for action in actions {
    match action {
      :submit(by_sales, age, changes) => {
        person = if by_sales { sam } else { ann }
        proposal = model.propose(person.name, max(model.revisions.size - age, 1), changes)
        reply = send(person, carton, proposal.base, patch_for(changes))
        expect outcome_of(reply) == model.merge(proposal, by_sales)
        if reply.status() == 202 { held.push((reply.text_at("id"), proposal)) }
      }
      :retry(by_sales, which) => if not held.is_empty() {
        (id, proposal) = held[which % held.size]
        reply = (if by_sales { sam } else { ann }).post("{carton}/held/{id}/retry", "")
        expect outcome_of(reply) == model.merge(proposal, by_sales)
        if reply.status() == 200 { _ = held.remove(which % held.size) }
      }
      :withdraw(by_sales, which) => if not held.is_empty() {
        (id, proposal) = held[which % held.size]
        status = (if by_sales { sam } else { ann }).delete("{carton}/held/{id}").status()
        expect status == if by_sales and proposal.author != "sam" { 403 } else { 204 }
        if status == 204 { _ = held.remove(which % held.size) }
      }
      :crash => {
        kill()
        start([])
      }
    }

    (shown, listed) = (sam.get(carton), sam.get("{carton}/held"))
    expect shown.int_at("revision") == model.revisions.size
    expect shown.text_at("author") == model.latest().author
    for i, field in Field.all {
      value = model.latest().values[i]
      written = if field is :front_y { json.quote("{value}") } else { "{value}.000" }
      expect shown.json_at("design.{field.path}") == written
    }

    expect listed.int_at("items.size") == held.size and held.all(((id, _)) => listed.contains(id))
  }
}

// These leave two held edits that could now be merged, Sam's and then Ann's. Generated actions
// seldom get that far by themselves.
const opening: List<Action> = [
  :submit(by_sales: false, age: 0, changes: [(:hole_distance, 1)]),
  :submit(by_sales: true, age: 1, changes: [(:depth, 1)]),
  :submit(by_sales: false, age: 1, changes: [(:depth, 1), (:hole_height, 2)]),
  :submit(by_sales: false, age: 0, changes: [(:hole_distance, 0), (:thickness, 1)]),
]

test "edits, retries and withdrawals agree with a plain model" (actions: Actions) with scenarios {
  set_time_limit(5m)
  with_server(() => compare_with_model(opening + actions))
}

test "a retry from an old base agrees with the model, whoever sends it" with scenarios {
  retry = Action.retry(by_sales: each(true, false), which: each(0, 1))
  with_server(() => compare_with_model(opening + [retry]))
}

test "a field that's sent as it was at the base conflicts only with its change" with scenarios {
  changed = each(Field.all)
  resent = Field.all.map(field => Action.submit(by_sales: false, age: 1, changes: [(field, 0)]))
  with_server(() => {
    compare_with_model([Action.submit(by_sales: false, age: 0, changes: [(changed, 1)])] + resent)
  })
}
