// Starts the built server on a store that was written before `front_offset`, the minimums and
// sheets. Its one carton is the sample, whose revision 2 has a seam 0.5 mm wide. An edit that
// shortens its lid is held. drawing.json is the drawing that the old server gave for revision 2.
import exec
import json { Json }
import ./built_server { as_ann, start }
import ./old_stores { first_id, unpack, Carton, Held }

const store_before_front_offset = embed "before_front_offset/store/"
const old_drawing: Str = embed "before_front_offset/drawing.json"

type Mm = Decimal(6)

data Blank { width: Mm }
data Die is Json { cuts: List<json.RawJson>, cut_length: Mm, blank: Blank, per_sheet: json.RawJson }
data Problem is Json { kind: Text }

fn is_only_for(held: Held, kind: Str) -> Bool {
  held.problems.map(problem => problem.decode<Problem>()) == [Problem { kind }]
}

fn main() {
  unpack(store_before_front_offset)
  server = start()
  api = as_ann("/login")

  id = first_id(api, "/cartons")
  saved = api.get_json<Carton>("/cartons/{id}/revisions/2")
  if json.encode(saved.drawing) != old_drawing.trim() { panic("the drawing has changed") }

  die = api.get_json<Die>("/cartons/{id}/revisions/2/die")
  if die.cuts.size != 44 or die.cut_length != 2793 or die.blank.width != 643 {
    panic("the old revision has the wrong die")
  }

  if json.encode(die.per_sheet) != "null" { panic("the old revision has a sheet") }

  old_edit = first_id(api, "/cartons/{id}/held")
  if not is_only_for(api.get_json<Held>("/cartons/{id}/held/{old_edit}"), "uncovered") {
    panic("the old held edit has other problems")
  }

  edits: Url = "/cartons/{id}/edits?base=2"
  held = api.post_json<Held>(edits, `{"inside": {"length": 300}}`)
  if not is_only_for(held, "weak_glue") { panic("the resize isn't held for its seam") }

  if api.post_json<Carton>(edits, `{"panels": {"seam": {"width": 15}}}`).revision != 3 {
    panic("the seam wasn't mended")
  }

  if api.post_json<Carton>("/cartons/{id}/held/{held.id}/retry", "\{}").revision != 4 {
    panic("the resize wasn't merged")
  }

  if api.get_json<Carton>("/cartons/{id}/revisions/2") != saved { panic("revision 2 has changed") }
  _ = exec.stop(server, :term, 10s)
}
