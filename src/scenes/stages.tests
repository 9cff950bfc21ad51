// Which problems are named together, and which wait for an earlier stage.
import server/scenarios
import ../main { with_server }
import ../problem { short_crease, too_big_for_sheet, uncovered, weak_glue }
import ../samples { with_value }
import ./steps { new_carton, problems_in, send, sign_up }

with scenarios

test "every weakness is named, but only once there's no other problem" {
  slivers = `{"panels": {"top_right": {"width": 0.5}, "seam": {"width": 0.5}}}`
  with_server(() => {
    ann = sign_up("ann")
    carton = new_carton(ann)
    weak = send(ann, carton, 1, slivers)
    expect weak.status() == 202
    expect problems_in(weak) == [weak_glue(flap: "seam", panel: "left"), short_crease("top_right")]

    open = send(ann, carton, 1, with_value(slivers, "panels.lid.height", "100"))
    expect open.status() == 202 and problems_in(open) == [uncovered("top")]
  })
}

test "a blank that's too big is named with the weaknesses, and only then" {
  changes = `
    {"sheet": {"width": 1400, "height": 1020, "margin": 10, "gap": 3},
      "inside": {"length": 600}, "panels": {"seam": {"width": 4}}}
    `

  with_server(() => {
    ann = sign_up("ann")
    carton = new_carton(ann)
    big = send(ann, carton, 1, changes)
    expect big.status() == 202
    expect problems_in(big)
      == [too_big_for_sheet(1466.5, 441.5), weak_glue(flap: "seam", panel: "left")]

    open = send(ann, carton, 1, with_value(changes, "panels.lid.height", "100"))
    expect open.status() == 202 and problems_in(open) == [uncovered("top")]
  })
}
