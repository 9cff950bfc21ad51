// The routes that send an edit, and deal with one that was held.
import error
import json { Json }
import server/http { Accepted, Reply, Request, Response, SignedIn }
import server/private_rows { Private }
import server/verbs { Verbs }
import ./access { Viewer }
import ./cartons { CartonReply }
import ./design { Design }
import ./paging { Page, Wanted }
import ./patches { Draft, Patch }
import ./problem { Problem }
import ./revisions { base_of, save_next, verdict_on }
import ./state { database, Edit, State }

pub fn add_routes(edit router: http.Router<Text>) {
  router.write("POST /cartons/:id/edits", submit)
  router.read("GET /cartons/:id/held", list_held)
  router.read("GET /cartons/:id/held/:edit_id", show_held)
  router.write("POST /cartons/:id/held/:edit_id/retry", retry)
  router.write("DELETE /cartons/:id/held/:edit_id", withdraw)
}

// The revision that the author was looking at.
data Base is http.Query { base: Int }

fn submit(
  caller: SignedIn<Text>,
  request: Request,
  id: Str,
  query: Base,
  body: http.Later<json.Doc>,
  changes: http.Patch<Draft>,
) -> Response {
  patch = Patch(changes, body)
  database.write(request, caller, (state, tx) => {
    viewer = access.writer_for(state, tx, id)
    base = error.check_field(
      "base",
      viewer.revision(state, query.base),
      "isn't a revision of this carton",
    )
    sent = Edit {
      base: query.base,
      proposed: patch.proposal(base.design),
      named: patch.named(),
      author: viewer.name(),
      at: tx.now,
    }

    viewer.permit_edit(base.design, sent.proposed)
    match verdict_on(state, viewer, sent) {
      :accepted(passed) => {
        save_next(edit state, tx, viewer, passed.design, sent.author)
        merged_response(state, viewer)
      }
      :held(problems) => {
        edit_id = tx.new_id()
        state.held.insert((id, edit_id), Private(id, sent))
        held_response(edit_id, sent, problems)
      }
    }
  })
}

data HeldSummary is Json { id: Text, author: Text, at: Moment, base: Int }

fn list_held(
  caller: SignedIn<Text>,
  request: Request,
  id: Str,
  wanted: Wanted,
) -> Page<HeldSummary> {
  database.read(request, state => {
    viewer = access.viewer_for(state, caller, id)
    page = state.held.all().under(id).page(wanted.from, wanted.limit, ((_, edit_id), stored) => {
      Edit { author, at, base, .. } = viewer.read(stored)
      HeldSummary { id: edit_id, author, at, base }
    })

    Page { items: page.items, next: page.next }
  })
}

fn show_held(caller: SignedIn<Text>, request: Request, id: Str, edit_id: Str) -> HeldReply {
  database.read(request, state => {
    viewer = access.viewer_for(state, caller, id)
    held = viewer.held_edit(state, edit_id)
    match verdict_on(state, viewer, held) {
      :accepted(_) => held_reply(edit_id, held, [])
      :held(problems) => held_reply(edit_id, held, problems)
    }
  })
}

fn retry(caller: SignedIn<Text>, request: Request, id: Str, edit_id: Str) -> Response {
  database.write(request, caller, (state, tx) => {
    viewer = access.writer_for(state, tx, id)
    held = viewer.held_edit(state, edit_id)
    viewer.permit_edit(base_of(state, viewer, held), held.proposed)
    match verdict_on(state, viewer, held) {
      :accepted(passed) => {
        state.held.remove((id, edit_id))
        save_next(edit state, tx, viewer, passed.design, held.author)
        merged_response(state, viewer)
      }
      :held(problems) => held_response(edit_id, held, problems)
    }
  })
}

fn withdraw(caller: SignedIn<Text>, request: Request, id: Str, edit_id: Str) -> Response {
  database.write(request, caller, (state, tx) => {
    viewer = access.writer_for(state, tx, id)
    viewer.permit_withdrawing(viewer.held_edit(state, edit_id))
    state.held.remove((id, edit_id))
    http.empty(204)
  })
}

// The reply to an edit, or to a retry.
type Outcome = merged(CartonReply) | held(HeldReply)
Outcome is Json { tag = :member("status") }

fn merged_response(state: State, viewer: Viewer) -> Response {
  http.json_of(200, Outcome.merged(cartons.latest_reply(state, viewer)))
}

fn held_response(id: Str, held: Edit, problems: List<Problem>) -> Response {
  Accepted(Outcome.held(held_reply(id, held, problems))).respond()
}

// `problems` are those of merging the edit with the carton as it is now.
data HeldReply is Json {
  id: Text,
  author: Text,
  at: Moment,
  base: Int,
  problems: List<Problem>,
  proposed: Design,
}

fn held_reply(id: Str, held: Edit, problems: List<Problem>) -> HeldReply {
  HeldReply {
    id,
    author: held.author,
    at: held.at,
    base: held.base,
    problems,
    proposed: held.proposed,
  }
}
