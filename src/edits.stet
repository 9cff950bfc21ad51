// The routes that send an edit, and deal with one that was held.
import error
import json { Json }
import server/http { Accepted, Reply, Request, Response, SignedIn }
import server/private_rows { Private }
import server/saved_state { Tx }
import server/verbs { Verbs }
import ./access { Viewer }
import ./cartons { CartonReply }
import ./design { Design }
import ./merge { Verdict }
import ./patches { Draft, Patch }
import ./paging { Page, Wanted }
import ./problem { Problem }
import ./state { database, Carton, Edit, Revision, State }

pub fn add_routes(edit router: http.Router<Text>) {
  router.write("POST /cartons/:id/edits", submit)
  router.read("GET /cartons/:id/held", list_held)
  router.read("GET /cartons/:id/held/:edit_id", show_held)
  router.write("POST /cartons/:id/held/:edit_id/retry", retry)
  router.write("DELETE /cartons/:id/held/:edit_id", withdraw)
}

type Outcome = merged(CartonReply) | held(HeldReply)
Outcome is Json { tag = :member("status") }

// `problems` are those of merging the edit with the carton as it is now.
data HeldReply is Json {
  id: Text,
  author: Text,
  at: Moment,
  base: Int,
  problems: List<Problem>,
  proposed: Design,
}

fn held_reply(id: Str, held: Edit, problems: List<Problem>) -> HeldReply {
  HeldReply {
    id,
    author: held.author,
    at: held.at,
    base: held.base,
    problems,
    proposed: held.proposed,
  }
}

// The revision that the author was looking at.
data Base is http.Query { base: Int }

fn submit(
  caller: SignedIn<Text>,
  request: Request,
  id: Str,
  query: Base,
  body: http.Later<json.Doc>,
  changes: http.Patch<Draft>,
) -> Response {
  patch = Patch(changes, body)
  database.write(request, caller, (state, tx) => {
    viewer = access.writer_for(state, tx, id)
    base = error.check_field(
      "base",
      viewer.revision(state, query.base),
      "isn't a revision of this carton",
    )
    sent = Edit {
      base: query.base,
      proposed: patch.proposal(base.design),
      named: patch.named(),
      author: viewer.name(),
      at: tx.now,
    }

    viewer.permit_edit(base.design, sent.proposed)
    match judge(state, viewer, sent) {
      :accepted(passed) => accept(edit state, tx, viewer, passed.design, sent.author)
      :held(problems) => {
        edit_id = tx.new_id()
        state.held.insert((id, edit_id), Private(id, sent))
        Accepted(Outcome.held(held_reply(edit_id, sent, problems))).respond()
      }
    }
  })
}

fn judge(state: State, viewer: Viewer, sent: Edit) -> Verdict {
  current = viewer.latest_revision(state).design
  merge.judge(base_of(state, viewer, sent), current, sent.proposed, sent.named)
}

fn base_of(state: State, viewer: Viewer, sent: Edit) -> Design {
  viewer.revision(state, sent.base)?.design else panic("an edit's base exists")
}

// Saves the design as the next revision, unless it's the same as the latest.
fn accept(edit state: State, tx: Tx, viewer: Viewer, design: Design, author: Str) -> Response {
  if design != viewer.latest_revision(state).design {
    (id, carton) = (viewer.carton_id(), viewer.carton(state))
    latest = carton.latest + 1
    state.revisions.insert((id, latest), Private(id, Revision { design, author, at: tx.now }))
    state.cartons.put(id, Private(id, Carton { ..carton, latest }))
  }

  http.json_of(200, Outcome.merged(cartons.latest_reply(state, viewer)))
}

data HeldSummary is Json { id: Text, author: Text, at: Moment, base: Int }

fn list_held(
  caller: SignedIn<Text>,
  request: Request,
  id: Str,
  wanted: Wanted,
) -> Page<HeldSummary> {
  database.read(request, state => {
    viewer = access.viewer_for(state, caller, id)
    page = state.held.all().under(id).page(wanted.from, wanted.limit, ((_, edit_id), stored) => {
      Edit { author, at, base, .. } = viewer.read(stored)
      HeldSummary { id: edit_id, author, at, base }
    })

    Page { items: page.items, next: page.next }
  })
}

fn show_held(caller: SignedIn<Text>, request: Request, id: Str, edit_id: Str) -> HeldReply {
  database.read(request, state => {
    viewer = access.viewer_for(state, caller, id)
    held = viewer.held_edit(state, edit_id)
    match judge(state, viewer, held) {
      :accepted(_) => held_reply(edit_id, held, [])
      :held(problems) => held_reply(edit_id, held, problems)
    }
  })
}

fn retry(caller: SignedIn<Text>, request: Request, id: Str, edit_id: Str) -> Response {
  database.write(request, caller, (state, tx) => {
    viewer = access.writer_for(state, tx, id)
    held = viewer.held_edit(state, edit_id)
    viewer.permit_edit(base_of(state, viewer, held), held.proposed)
    match judge(state, viewer, held) {
      :accepted(passed) => {
        state.held.remove((id, edit_id))
        accept(edit state, tx, viewer, passed.design, held.author)
      }
      :held(problems) => Accepted(Outcome.held(held_reply(edit_id, held, problems))).respond()
    }
  })
}

fn withdraw(caller: SignedIn<Text>, request: Request, id: Str, edit_id: Str) -> Response {
  database.write(request, caller, (state, tx) => {
    viewer = access.writer_for(state, tx, id)
    viewer.permit_withdrawing(viewer.held_edit(state, edit_id))
    state.held.remove((id, edit_id))
    http.empty(204)
  })
}

// Nothing calls these two. As claims on `judge` and `accept`, they'd stop the proofs of
// `State.rules` from looking inside those functions.

// An edit is merged from the revision that its author saw, into the one that's accepted now.
pub fn merges_the_right_revisions(state: State, viewer: Viewer, sent: Edit) -> ProofOnly<Bool>
    fails nothing {
  claim result

  verdict = judge(state, viewer, sent)
  proof_only(
    state.design_at(viewer.carton_id(), sent.base) is some(base)
      and state.current(viewer.carton_id()) is some(current)
      and identical(verdict, merge.judge(base, current, sent.proposed, sent.named))
  )
}

// A design that's accepted becomes the current one.
pub fn accepting_takes_effect(
  edit state: State,
  tx: Tx,
  viewer: Viewer,
  design: Design,
  author: Str,
) -> ProofOnly<Bool> {
  claim if succeeds { result }

  _ = accept(edit state, tx, viewer, design, author)
  proof_only(state.current(viewer.carton_id()) is some(current) and design == current)
}
