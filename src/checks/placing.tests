import ../inspection { found, found_in, problems_of }
import ../problem { detached, no_size, several_fronts }
import ../samples { carton_with, edit_of }

test "a panel that shrinks to nothing is named" {
  height = each(`0`, `"depth - 151"`)
  expect found(edit_of("panels.lid.height", height)) == [no_size("lid")]
}

test "removing a panel detaches those beyond it" {
  expect found(`{"panels": {"left": null}}`) == [detached("top_left"), detached("bottom_left")]
}

test "panels that are only creased to each other are detached" {
  changes = `
    {"panels": {
      "top_left": {"crease": {"parent": "top_right"}},
      "top_right": {"crease": {"parent": "top_left"}}}}
    `
  expect found(changes) == [detached("top_left"), detached("top_right")]
}

test "a design with no front panel is all detached" {
  problems = problems_of(
    carton_with(`{"panels": {"front": {"crease": {"parent": "left", "edge": "right"}}}}`)
  )
  expect problems.size == 12 and problems.all(problem => problem is :detached(_))
}

test "a flap with no crease is named, and isn't taken for the front" {
  design = carton_with(`{"panels": {"flap": {"width": 10, "height": 10}}}`)

  // Many JSON writers sort an object's members, which puts "flap" before "front".
  panels = Map.of(design.panels.keys().sorted(), name => (name, design.panels[name]))
  expect found_in(Design { ..design, panels }) == [several_fronts("flap"), several_fronts("front")]
}
