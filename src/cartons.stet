// The routes that create and show cartons.
import json { Json }
import server/http { Created, Reply, Request, Response, SignedIn }
import server/private_rows { Private }
import server/verbs { Verbs }
import ./state { database, Carton, Title }

pub fn add_routes(edit router: http.Router<Text>) { router.write("POST /cartons", create) }

data NewCarton is Json { title: Title }
data CartonReply is Json { id: Text, title: Text }

fn create(caller: SignedIn<Text>, request: Request, new: NewCarton) -> Response {
  database.write(request, caller, (state, tx) => {
    id = tx.new_id()
    state.cartons.insert(id, Private(id, Carton { title: new.title, creator: tx.user_id }))
    Created(CartonReply { id, title: new.title }).respond()
  })
}
