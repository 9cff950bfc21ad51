import ./samples { carton, carton_with, rect }

test "a panel lies beside the edge that it's creased to" {
  layout = lay_out(carton())
  expect layout.size == 12
  expect layout["front"].flat == rect(0, 0, 200.5, 151.5)
  expect layout["right"].flat == rect(200.5, 0.5, 321, 151)
  expect layout["seam"].flat == rect(-15, 0.75, 0, 150.75)
  expect layout["lid"].flat == rect(0, 151.5, 200.5, 272)
  expect layout["floor_back"].flat == rect(321, -60.25, 522, 0)
}

test "a panel may overhang its parent, and the crease is the part that they share" {
  expect lay_out(carton())["back"].hinge
    == Hinge { parent: "right", from: Spot { x: 321, y: 0.5 }, to: Spot { x: 321, y: 151 } }
}

test "panels follow the inside dimensions and the board" {
  layout = lay_out(carton_with(`{"inside": {"length": 300}, "thickness": 2}`))
  expect layout["right"].flat == rect(302, 2, 424, 154)
}

test "a panel that isn't joined to the front is left out" {
  crease = each(
    `null`,
    `{"parent": "missing"}`,
    `{"parent": "lid"}`,
    `{"offset": "length + thickness"}`,
    `{"offset": "-length - thickness"}`,
  )
  layout = lay_out(carton_with(`{"panels": {"lid": {"crease": ` + crease + `}}}`))
  expect layout.size == 11 and not layout.has("lid")
}
