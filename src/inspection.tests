import json
import ./samples { carton, carton_with }

// The problems of the sample carton once these changes are made, as a client would see them.
fn found(changes: Str) -> List<Text> {
  problems_of(carton_with(changes)).map(problem => json.encode(problem))
}

fn found_in_panels(changes: Str) -> List<Text> { found(`{"panels":` + changes + "}") }

test "the sample carton has no problems" { expect problems_of(carton()) == [] }

test "a panel that shrinks to nothing is named" {
  height = each(`0`, `"depth - 151"`)
  expect found_in_panels(`{"lid": {"height": ` + height + "}}")
    == [`{"kind":"no_size","panel":"lid"}`]
}

test "removing a panel detaches those beyond it" {
  expect found_in_panels(`{"left": null}`)
    == [`{"kind":"detached","panel":"top_left"}`, `{"kind":"detached","panel":"bottom_left"}`]
}

test "panels that are only creased to each other are detached" {
  changes = `{"top_left": {"crease": {"parent": "top_right"}}, "top_right": {"crease": {"parent": "top_left"}}}`
  expect found_in_panels(changes)
    == [`{"kind":"detached","panel":"top_left"}`, `{"kind":"detached","panel":"top_right"}`]
}

test "a design with no front panel is all detached" {
  problems = problems_of(
    carton_with(`{"panels": {"front": {"crease": {"parent": "left", "edge": "right"}}}}`)
  )
  expect problems.size == 12 and problems.all(problem => problem is :detached(_))
}

test "panels may touch when flat, but not overlap by the least amount" {
  expect found_in_panels(`{"lid": {"width": "length + 1.5*thickness"}}`) == []
  expect found_in_panels(`{"lid": {"width": "length + 1.5*thickness + 0.001"}}`)
    == [`{"kind":"overlap_flat","panels":["lid","top_right"]}`]
}
