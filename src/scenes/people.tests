// What designers and sales staff may each do, and taking people off a carton.
import tasks
import server/scenarios
import ../main { with_server }
import ../problem { conflict }
import ../samples { lower_hole }
import ./steps { add_person, new_carton, problems_in, send, sign_up }

with scenarios

test "sales staff change the inside dimensions, and nothing else" {
  with_server(() => {
    ann = sign_up("ann")
    carton = new_carton(ann)
    sam = add_person(ann, carton, "sam", "sales")
    expect send(ann, carton, 1, lower_hole).status() == 200

    merged = send(sam, carton, 1, `{"inside": {"length": 300}}`)
    expect merged.text_at("author") == "sam"
    expect merged.json_at("design.holes.left_hand.anchor.distance") == "50.000"
    for changes in [lower_hole, `{"thickness": 1}`, `{"panels": {"top_left": null}}`] {
      expect send(sam, carton, 1, changes).status() == 403
    }

    expect sam.put("{carton}/people/sam", `{"role":"designer"}`).status() == 403
    expect sam.delete("{carton}/people/ann").status() == 403
    expect sam.get("{carton}/people").int_at("items.size") == 2
    expect sam.delete("{carton}/people/sam").status() == 204
  })
}

test "sales staff can retry and withdraw their held edits, but not a designer's" {
  with_server(() => {
    ann = sign_up("ann")
    carton = new_carton(ann)
    sam = add_person(ann, carton, "sam", "sales")
    anns = "{carton}/held/{send(ann, carton, 1, `{"panels": {"lid": null}}`).text_at("id")}"
    sams = "{carton}/held/{send(sam, carton, 1, `{"inside": {"depth": 30}}`).text_at("id")}"
    expect sam.post("{anns}/retry", "").status() == 403 and sam.delete(anns).status() == 403
    expect sam.post("{sams}/retry", "").status() == 202 and sam.delete(sams).status() == 204
  })
}

test "someone who's removed sees nothing more, even by repeating a request" {
  with_server(() => {
    ann = sign_up("ann")
    carton = new_carton(ann)
    sam = add_person(ann, carton, "sam", "sales")
    (keyed, longer) = (sam.with_header("idempotency-key", "k1"), `{"inside": {"length": 99}}`)
    expect send(keyed, carton, 1, longer).status() == 200
    expect ann.delete("{carton}/people/sam").status() == 204
    expect sam.get(carton).status() == 404
    expect send(keyed, carton, 1, longer).status() == 409
  })
}

test "when the last two designers leave at once, one has to stay" {
  with_server(() => {
    ann = sign_up("ann")
    carton = new_carton(ann)
    both = [ann, add_person(ann, carton, "bo", "designer")]
    statuses = simulate(only: [], () => {
      tasks.map_index(2, i => both[i].delete("{carton}/people/{both[i].name}").status())
    })

    expect statuses.sorted() == [204, 409]
  })
}

test "sales staff may send a designer's field as it was, and their held edit outlasts them" {
  with_server(() => {
    ann = sign_up("ann")
    carton = new_carton(ann)
    sam = add_person(ann, carton, "sam", "sales")
    resized = send(sam, carton, 1, `{"inside": {"length": 300}, "thickness": 0.5}`)
    expect resized.int_at("revision") == 2
    expect send(ann, carton, 2, `{"thickness": 1}`).int_at("revision") == 3

    held = send(sam, carton, 2, `{"inside": {"depth": 160}, "thickness": 0.5}`)
    expect held.status() == 202 and problems_in(held) == [conflict("thickness")]

    expect ann.delete("{carton}/people/sam").status() == 204
    expect send(ann, carton, 3, `{"thickness": 0.5}`).int_at("revision") == 4
    merged = ann.post("{carton}/held/{held.text_at("id")}/retry", "")
    expect merged.int_at("revision") == 5 and merged.text_at("author") == "sam"
    expect merged.json_at("design.inside") == `{"length":300.000,"width":120.000,"depth":160.000}`
  })
}
