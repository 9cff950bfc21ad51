// The stages as a whole. Each check's own tests are beside it, in checks/.
import json
import random
import ./problem { glue_misses, listed, too_tight }
import ./samples { carton, carton_with, with_value }
import ./sizes { Formula }

// A design's problems, to compare with those that problem.tests writes.
pub fn found_in(design: Design) -> List<Text> { listed(json.encode(problems_of(design))) }

// The same for the sample carton, once these changes are made.
pub fn found(changes: Str) -> List<Text> { found_in(carton_with(changes)) }

test "the sample carton has no problems" { expect problems_of(carton()) == [] }

test "a design has at most 200 panels and 200 holes" {
  var design = carton()
  (panel, hole) = (design.panels["lid"], design.holes["left_hand"])
  for i in design.panels.size..200 { design.panels["panel_{i}"] = panel }
  for i in design.holes.size..200 { design.holes["hole_{i}"] = hole }
  expect not problems_of(design).has(:too_many_parts)

  if each(true, false) { design.panels["extra"] = panel } else { design.holes["extra"] = hole }
  expect problems_of(design) == [:too_many_parts]
}

test "panels that are too tight are named only once there's no other problem" {
  tight = `{"panels": {"top_right": {"crease": {"offset": 0}}}}`
  expect found(tight) == [too_tight("front", "top_right")]
  expect found(with_value(tight, "panels.seam.glued_to", `"right"`))
    == [glue_misses(flap: "seam", panel: "right")]
}

type Damage = no_crease | no_size | wider | removed
type Damages = List<(u8, Damage)> where it.size <= 3

test "the problems don't depend on the order of the panels" (damages: Damages, seed: Int) {
  var design = carton()
  for (which, damage) in damages {
    name = design.panels.keys()[Int(which) % design.panels.size]
    match damage {
      :no_crease => design.panels[name].crease = none
      :no_size => design.panels[name].width = sizes.zero
      :wider => design.panels[name].width = Formula.read("300") else panic("it's valid")
      :removed => _ = design.panels.swap_remove(name)
    }
  }

  var names = design.panels.keys(), rng = random.new(seed)
  rng.shuffle(edit names)
  shuffled = Design { ..design, panels: Map.of(names, name => (name, design.panels[name])) }
  expect Set.of(found_in(shuffled)) == Set.of(found_in(design))
}
