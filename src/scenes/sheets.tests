// Giving a design its sheet, and blanks that don't fit theirs.
import tasks
import server/scenarios { kill, start }
import ../main { with_server }
import ../problem { conflict, too_big_for_sheet }
import ../samples { carton_json, edit_of, standard_sheet, with_value }
import ./steps { add_person, new_carton, problems_in, send, sign_up }

with scenarios

test "an edit of a sheet keeps what it leaves out, and a null is 0 or removes it" {
  with_server(() => {
    ann = sign_up("ann")
    carton = new_carton(ann)
    expect send(ann, carton, 1, standard_sheet).status() == 200
    merged = send(ann, carton, 2, `{"sheet": {"height": 1022.75, "margin": null}}`)
    expect merged.json_at("design.sheet")
      == `{"width":1400.000,"height":1022.750,"margin":0.000,"gap":3.000}`

    kill()
    start([])
    expect ann.get(carton).json_at("design") == merged.json_at("design")
    expect send(ann, carton, 3, `{"sheet": {"margin": 0}}`).int_at("revision") == 3
    expect send(ann, carton, 3, `{"sheet": {"width": null}}`).status() == 400
    expect send(ann, carton, 3, `{"sheet": null}`).json_at("design")
      == ann.get("{carton}/revisions/1").json_at("design")
  })
}

test "only designers change the sheet, and a resize from an old base leaves it" {
  with_server(() => {
    ann = sign_up("ann")
    carton = new_carton(ann)
    sam = add_person(ann, carton, "sam", "sales")
    expect send(sam, carton, 1, standard_sheet).status() == 403
    sheet = send(ann, carton, 1, standard_sheet).json_at("design.sheet")
    expect send(sam, carton, 2, `{"sheet": null}`).status() == 403
    expect send(sam, carton, 2, `{"sheet": {"gap": 0}}`).status() == 403

    held = send(ann, carton, 1, `{"sheet": {"width": 1600, "height": 1200}}`)
    expect problems_in(held) == [conflict("sheet")]
    expect sam.post("{carton}/held/{held.text_at("id")}/retry", "").status() == 403

    // Revision 1 has no sheet, so this null changes nothing of it, but it does name the sheet.
    stale = send(sam, carton, 1, `{"inside": {"length": 300}, "sheet": null}`)
    expect problems_in(stale) == [conflict("sheet")]
    expect sam.post("{carton}/held/{stale.text_at("id")}/retry", "").status() == 202

    resized = send(sam, carton, 1, `{"inside": {"length": 300}}`)
    expect resized.int_at("revision") == 3 and resized.json_at("design.sheet") == sheet
  })
}

test "a sheet that's too small for the blank is held, or refused at first" {
  sheet = each(`{"width": 657.499, "height": 332.25}`, `{"width": 400, "height": 700}`)
  with_server(() => {
    ann = sign_up("ann")
    held = send(ann, new_carton(ann), 1, edit_of("sheet", sheet))
    expect held.status() == 202 and problems_in(held) == [too_big_for_sheet(657.5, 332.25)]

    refused = ann.post("/cartons", with_value(carton_json, "design.sheet", sheet))
    expect refused.status() == 422 and problems_in(refused) == problems_in(held)
  })
}

test "a resize that outgrows the sheet is held until the sheet is removed" {
  with_server(() => {
    ann = sign_up("ann")
    carton = new_carton(ann)
    sam = add_person(ann, carton, "sam", "sales")
    expect send(ann, carton, 1, standard_sheet).int_at("revision") == 2

    held = send(sam, carton, 1, `{"inside": {"length": 561.251}}`)
    expect held.status() == 202
    expect problems_in(held) == [too_big_for_sheet(1400.002, 431.81275)]
    retry = "{carton}/held/{held.text_at("id")}/retry"
    expect sam.post(retry, "").status() == 202

    expect send(ann, carton, 2, `{"sheet": null}`).status() == 200
    expect sam.post(retry, "").json_at("design.inside.length") == "561.251"
  })
}

test "of a sheet and a resize too long for it that arrive together, one is held" {
  with_server(() => {
    ann = sign_up("ann")
    carton = new_carton(ann)
    sent = [
      (ann, standard_sheet),
      (add_person(ann, carton, "sam", "sales"), `{"inside": {"length": 600}}`),
    ]
    statuses = simulate(
      only: [],
      () => tasks.map_index(2, i => send(sent[i].0, carton, 1, sent[i].1).status()),
    )
    expect statuses.sorted() == [200, 202]
  })
}
