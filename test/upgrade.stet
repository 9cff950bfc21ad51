// Starts the built server on a store that was written before `front_offset`, the minimums and
// sheets. Its one carton is the sample, whose revision 2 has a seam 0.5 mm wide. An edit that
// shortens its lid is held. old_drawing.json is the drawing that the old server gave for
// revision 2.
import exec
import io
import json { Json }
import settings
import web

const old_store = embed "old_store/"
const old_drawing: Str = embed "old_drawing.json"

type Mm = Decimal(6)

data Login is Json { name: Text, password: Text }
data Joined is Json { token: Text }
data Item { id: Text }
data Page is Json { items: List<Item> }
data Carton is Json { revision: Int, drawing: json.RawJson }
data Blank { width: Mm }
data Die is Json { cuts: List<json.RawJson>, cut_length: Mm, blank: Blank, per_sheet: json.RawJson }
data Problem { kind: Text }
data Held is Json { id: Text, problems: List<Problem> }

fn Held.is_only_for(self, kind: Str) -> Bool { @problems == [Problem { kind }] }

fn main() {
  io.make_folders("data")
  for (name, contents) in old_store { io.save("data/{name}", contents) }

  program = settings.program("PROGRAM") else panic("PROGRAM isn't set")
  options = exec.Start { output: :pipe, error: :inherit, overrides: exec.any_environment() }
  :started(server) = exec.start(program, options) else panic("the server didn't start")
  if Exec.stream(server, :output)?.next() is none { panic("the server didn't start") }

  url = settings.url("URL") else panic("URL isn't set")
  var api = web.Client { site: web.site(url) }
  login = Login { name: "ann", password: "a long password" }
  api.auth = web.bearer_from_secret(api.post_json<Joined>("/login", json.encode(login)).token, url)

  id = api.get_json<Page>("/cartons").items[0].id
  saved = api.get_json<Carton>("/cartons/{id}/revisions/2")
  if json.encode(saved.drawing) != old_drawing.trim() { panic("the drawing has changed") }

  die = api.get_json<Die>("/cartons/{id}/revisions/2/die")
  if die.cuts.size != 44 or die.cut_length != 2793 or die.blank.width != 643 {
    panic("the old revision has the wrong die")
  }

  if json.encode(die.per_sheet) != "null" { panic("the old revision has a sheet") }

  old_edit = api.get_json<Page>("/cartons/{id}/held").items[0].id
  if not api.get_json<Held>("/cartons/{id}/held/{old_edit}").is_only_for("uncovered") {
    panic("the old held edit has other problems")
  }

  edits: Url = "/cartons/{id}/edits?base=2"
  held = api.post_json<Held>(edits, `{"inside": {"length": 300}}`)
  if not held.is_only_for("weak_glue") { panic("the resize isn't held for its seam") }

  if api.post_json<Carton>(edits, `{"panels": {"seam": {"width": 15}}}`).revision != 3 {
    panic("the seam wasn't mended")
  }

  if api.post_json<Carton>("/cartons/{id}/held/{held.id}/retry", "\{}").revision != 4 {
    panic("the resize wasn't merged")
  }

  if api.get_json<Carton>("/cartons/{id}/revisions/2") != saved { panic("revision 2 has changed") }
  _ = exec.stop(server, :term, 10s)
}
