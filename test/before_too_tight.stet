// Starts the built server on a store that was written before `hole_blocked`, `too_tight` and named
// fields. Its one carton is the sample, whose revision 2 is 80 mm wide and has a crease offset of 0
// for `top_right`. An edit from revision 1 is held, which sent a width of 120 and a 4 mm seam.
// drawing.json and die.json are what the old server gave for revision 2.
import exec
import json
import ./built_server { as_ann, start }
import ./old_stores { first_id, unpack, Carton, Held }

const store_before_too_tight = embed "before_too_tight/store/"
const old_drawing: Str = embed "before_too_tight/drawing.json"
const old_die: Str = embed "before_too_tight/die.json"

const weak_seam = `{"kind":"weak_glue","flap":"seam","panel":"left"}`
const blocked_hand = `{"kind":"hole_blocked","hole":"left_hand","flap":"seam"}`
const tight_flap = `{"kind":"too_tight","panels":["front","top_right"]}`

fn main() {
  unpack(store_before_too_tight)
  server = start()
  api = as_ann("/login")

  id = first_id(api, "/cartons")
  saved = api.get_json<Carton>("/cartons/{id}/revisions/2")
  if json.encode(saved.drawing) != old_drawing.trim() { panic("the drawing has changed") }
  if api.get("/cartons/{id}/revisions/2/die").text() != old_die.trim() {
    panic("the die has changed")
  }

  // Its width is its base's, so under the rule that it was held by, that's no conflict.
  old_edit = first_id(api, "/cartons/{id}/held")
  shown = api.get_json<Held>("/cartons/{id}/held/{old_edit}")
  retried = api.post_json<Held>("/cartons/{id}/held/{old_edit}/retry", "\{}")
  if json.encode(shown.problems) != "[{weak_seam},{tight_flap}]" or retried != shown {
    panic("the old held edit has other problems")
  }

  edits: Url = "/cartons/{id}/edits?base=2"
  resize = api.post_json<Held>(edits, `{"inside": {"length": 300}}`)
  if json.encode(resize.problems) != "[{blocked_hand},{tight_flap}]" {
    panic("the resize isn't held for the old revision's faults")
  }

  mended = `{"inside": {"width": 120}, "panels": {"top_right": {"crease": {"offset": 0.25}}}}`
  if api.post_json<Carton>(edits, mended).revision != 3 { panic("the carton wasn't mended") }
  if api.get_json<Carton>("/cartons/{id}/revisions/2") != saved { panic("revision 2 has changed") }
  _ = exec.stop(server, :term, 10s)
}
