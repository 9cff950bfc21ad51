// Merges an edit with a carton's stored revisions, and saves the next one.
import server/private_rows { Private }
import server/saved_state { Tx }
import ./access { Viewer }
import ./design { Design }
import ./merge { Verdict }
import ./state { Carton, Edit, Revision, State }

// The claims of `verdict_on` and `save_next` are in this part.
part proofs/revisions

// Whether the edit would be accepted, with the carton as it is now.
pub fn verdict_on(state: State, viewer: Viewer, sent: Edit) -> Verdict {
  current = viewer.latest_revision(state).design
  merge.judge(base_of(state, viewer, sent), current, sent.proposed, sent.named)
}

pub fn base_of(state: State, viewer: Viewer, sent: Edit) -> Design {
  viewer.revision(state, sent.base)?.design else panic("an edit's base exists")
}

// Saves the design as the next revision, unless it's the same as the latest.
pub fn save_next(edit state: State, tx: Tx, viewer: Viewer, design: Design, author: Str) {
  if design != viewer.latest_revision(state).design {
    (id, carton) = (viewer.carton_id(), viewer.carton(state))
    latest = carton.latest + 1
    state.revisions.insert((id, latest), Private(id, Revision { design, author, at: tx.now }))
    state.cartons.put(id, Private(id, Carton { ..carton, latest }))
  }
}
