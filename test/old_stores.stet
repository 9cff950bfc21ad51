// What the scripts that open an older release's store share. Each store has one carton of Ann's,
// with one held edit. Today's program can't write one again, so leave their bytes as they are.
import io
import json { Json }
import web

// Puts an embedded store where the server will look for it.
pub fn unpack(store: [(Str, [u8])]) {
  io.make_folders("data")
  for (name, contents) in store { io.save("data/{name}", contents) }
}

pub data Carton { revision: Int, drawing: json.RawJson }
pub Carton is Json

pub data Held { id: Text, problems: List<json.RawJson> }
pub Held is Json

data Item { id: Text }
data Page is Json { items: List<Item> }

// The id of the first carton or held edit in a list.
pub fn first_id(api: web.Client, list: Url) -> Text { api.get_json<Page>(list).items[0].id }
