// A revision's die, and its SVG files. src/die_svg.tests looks at where the files' lines lie.
import server/scenarios { Reply, TestClient }
import ../main { with_server }
import ../problem { hole_blocked }
import ../samples { carton_json, overhanging_tab, standard_sheet, with_value }
import ./steps { add_person, new_carton, problems_in, refusal_in, send, sign_up }

with scenarios

test "a carton's people get each revision's die, and nobody else does" {
  with_server(() => {
    ann = sign_up("ann")
    carton = new_carton(ann)
    sam = add_person(ann, carton, "sam", "sales")
    die = ann.get("{carton}/revisions/1/die")
    expect die.int_at("cuts.size") == 44 and die.int_at("creases.size") == 11
    expect die.json_at("cuts.0")
      == `{"from":{"x":0.000000,"y":-60.250000},"to":{"x":200.500000,"y":-60.250000}}`
    expect die.json_at("creases.0")
      == `{"panel":"back","fold":"inward","from":{"x":321.000000,"y":0.500000},"to":{"x":321.000000,"y":151.000000}}`
    expect die.json_at("cut_length") == "2822.000000"
    expect die.json_at("crease_length") == "1683.500000"
    expect die.json_at("blank")
      == `{"x":-15.000000,"y":-60.250000,"width":657.500000,"height":332.250000}`
    expect die.json_at("area") == "166498" and die.json_at("per_sheet") == "null"
    expect sam.get("{carton}/revisions/1/die").body == die.body

    eve = sign_up("eve")
    expect eve.get("{carton}/revisions/1/die").status() == 404
    for person in [ann, sam, eve] {
      expect person.get("{carton}/revisions/2/die").status() == 404
    }

    // Flat, this lid touches the flap beside it, and they share one cut.
    _ = send(ann, carton, 1, `{"panels": {"lid": {"width": "length + 1.5*thickness"}}}`)
    expect ann.get("{carton}/revisions/2/die").int_at("cuts.size") == 45
    expect ann.get("{carton}/revisions/1/die").body == die.body
  })
}

test "a carton's people get its die as an SVG file, and nobody else does" {
  with_server(() => {
    ann = sign_up("ann")
    created = ann.post("/cartons", with_value(carton_json, "title", `"Fish & <chips>"`))
    carton = "/cartons/{created.text_at("id")}"
    sam = add_person(ann, carton, "sam", "sales")
    _ = send(ann, carton, 1, overhanging_tab)

    svg = ann.get("{carton}/revisions/2/die.svg")
    expect svg.header("content-type") == "image/svg+xml; charset=utf-8"
    expect svg.body.contains("<title>Fish &amp; &lt;chips&gt;, revision 2</title>")
    expect svg.body.contains(`viewBox="0 0 657.5 352.25"`) and svg.body.count("<line ") == 60
    expect sam.get("{carton}/revisions/2/die.svg").body == svg.body

    first = ann.get("{carton}/revisions/1/die.svg").body
    expect first.contains(", revision 1</title>") and first.count("<line ") == 55

    eve = sign_up("eve")
    expect eve.get("{carton}/revisions/1/die.svg").status() == 404
    for person in [ann, sam, eve] {
      expect person.get("{carton}/revisions/3/die.svg").status() == 404
    }
  })
}

// Sends an edit that has to merge, and returns what the new revision's sheet gives.
fn per_sheet_after(person: TestClient, carton: Str, base: Int, changes: Str) -> Text {
  revision = send(person, carton, base, changes).int_at("revision")
  person.get("{carton}/revisions/{revision}/die").json_at("per_sheet")
}

test "a die says how many blanks its sheet gives, and how much is wasted" {
  with_server(() => {
    ann = sign_up("ann")
    carton = new_carton(ann)
    expect per_sheet_after(ann, carton, 1, standard_sheet)
      == `{"columns":2,"rows":2,"count":4,"waste":53.4}`
    expect per_sheet_after(ann, carton, 2, `{"sheet": {"height": 1022.75}}`)
      == `{"columns":2,"rows":3,"count":6,"waste":30.2}`
    expect per_sheet_after(ann, carton, 3, `{"sheet": {"height": 1022.749}}`)
      == `{"columns":2,"rows":2,"count":4,"waste":53.5}`
    expect ann.get("{carton}/revisions/1/die").json_at("per_sheet") == "null"
  })
}

test "a blank that fits its sheet exactly is merged, and counted" {
  with_server(() => {
    ann = sign_up("ann")
    expect per_sheet_after(ann, new_carton(ann), 1, `{"sheet": {"width": 657.5, "height": 332.25}}`)
      == `{"columns":1,"rows":1,"count":1,"waste":23.8}`

    carton = new_carton(ann)
    sam = add_person(ann, carton, "sam", "sales")
    _ = send(ann, carton, 1, standard_sheet)
    expect per_sheet_after(sam, carton, 1, `{"inside": {"length": 561.25}}`)
      == `{"columns":1,"rows":2,"count":2,"waste":46.1}`
  })
}

fn sheet_svg(person: TestClient, carton: Str, revision: Int) -> Reply {
  person.get("{carton}/revisions/{revision}/sheet.svg")
}

test "each revision keeps its own file for a whole sheet" {
  with_server(() => {
    ann = sign_up("ann")
    carton = "/cartons/{ann.post("/cartons", carton_json).text_at("id")}"
    _ = send(ann, carton, 1, standard_sheet)
    svg = sheet_svg(ann, carton, 2)
    expect svg.header("content-type") == "image/svg+xml; charset=utf-8"
    expect svg.body.contains(`width="1400mm" height="1020mm" viewBox="0 0 1400 1020"`)
    expect svg.body.contains("<title>Carry carton, revision 2, 4 up</title>")
    expect svg.body.count("<line ") == 176 + 44

    _ = send(ann, carton, 2, `{"sheet": {"height": 1022.75}}`)
    taller = sheet_svg(ann, carton, 3).body
    expect taller.contains("<title>Carry carton, revision 3, 6 up</title>")
    expect taller.count("<line ") == 264 + 66
    expect sheet_svg(ann, carton, 2).body == svg.body
  })
}

test "a sheet of one blank has the file of its die, but for the count" {
  with_server(() => {
    ann = sign_up("ann")
    created = ann.post("/cartons", with_value(carton_json, "title", `"Fish & <chips>"`))
    carton = "/cartons/{created.text_at("id")}"
    _ = send(ann, carton, 1, `{"sheet": {"width": 657.5, "height": 332.25, "gap": 3}}`)
    svg = sheet_svg(ann, carton, 2).body
    expect svg.contains("<title>Fish &amp; &lt;chips&gt;, revision 2, 1 up</title>")
    expect svg.replace(", 1 up", "") == ann.get("{carton}/revisions/2/die.svg").body
  })
}

test "only a carton's people get a sheet's file, or learn that it has no sheet" {
  with_server(() => {
    ann = sign_up("ann")
    carton = new_carton(ann)
    sam = add_person(ann, carton, "sam", "sales")
    _ = send(ann, carton, 1, standard_sheet)
    expect sheet_svg(sam, carton, 2).status() == 200
    expect sheet_svg(sam, carton, 2).body == sheet_svg(ann, carton, 2).body
    expect refusal_in(sheet_svg(sam, carton, 1)) == (409, "no_sheet")

    eve = sign_up("eve")
    for revision in [1, 2] { expect sheet_svg(eve, carton, revision).status() == 404 }
    for person in [ann, sam, eve] { expect sheet_svg(person, carton, 3).status() == 404 }
  })
}

test "a sheet of too many lines has no file, but is merged and has its die" {
  with_server(() => {
    ann = sign_up("ann")
    carton = new_carton(ann)
    small = `
      {"inside": {"length": 80, "width": 80, "depth": 60},
        "sheet": {"width": 8600, "height": 6700, "gap": 3}}
      `
    expect problems_in(send(ann, carton, 1, small))
      == [hole_blocked(hole: "left_hand", flap: "seam")]

    _ = send(ann, carton, 1, `
      {"inside": {"length": 80, "width": 80, "depth": 60},
        "sheet": {"width": 8600, "height": 6700, "gap": 3},
        "holes": {"left_hand": {"width": 40, "anchor": {"offset": 20}}}}
      `)

    svg = sheet_svg(ann, carton, 2).body
    (cuts, creases) = svg.cut_text("creases-inward")
    expect svg.contains(", revision 2, 900 up</title>")
    expect cuts.count("<line ") == 39_600 and creases?.count("<line ") == 9_900

    expect send(ann, carton, 2, `{"sheet": {"height": 6900}}`).text_at("status") == "merged"
    expect ann.get("{carton}/revisions/3/die").int_at("per_sheet.count") == 925
    expect ann.get("{carton}/revisions/3/die.svg").status() == 200
    expect refusal_in(sheet_svg(ann, carton, 3)) == (409, "too_many_lines")
  })
}
