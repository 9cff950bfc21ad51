// Who may do what. Handlers look inside rows only through these functions.
import error
import server/http
import server/private_rows { Private, Reader }
import server/saved_state { Tx }
import ./design { Design }
import ./state { Carton, Edit, Revision, Seat, State }

part proofs/access

// One of a carton's people.
pub check Viewer { reader: Reader, member: Text, seat: Seat }

// Someone else's carton gets 404, as if it didn't exist.
pub fn viewer_for(state: State, caller: http.SignedIn<Text>, carton: Str) -> Viewer {
  claim if succeeds {
    result.reader.owner == carton and state.seats.has((carton, caller.id))
  }

  reader = private_rows.read_as(carton)
  stored = error.found(state.seats.get((carton, caller.id)))
  Viewer { reader, member: caller.id, seat: open(stored, reader) }
}

// The same, for the member whom a change is made for.
pub fn writer_for(state: State, tx: Tx, carton: Str) -> Viewer {
  claim if succeeds {
    result.reader.owner == carton and state.seats.has((carton, tx.user_id))
  }

  reader = private_rows.read_as(carton)
  stored = error.found(state.seats.get((carton, tx.user_id)))
  Viewer { reader, member: tx.user_id, seat: open(stored, reader) }
}

fn open<T: Copy + Owned>(stored: Private<T>, reader: Reader) -> T {
  stored.read(reader) else panic("a row's owner is the carton in its key")
}

// Everyone on a carton may see all of its rows.
pub fn Viewer.read<T: Copy + Owned>(self, stored: Private<T>) -> T { open(stored, @reader) }

pub fn Viewer.carton_id(self) -> Str { @reader.owner }
pub fn Viewer.name(self) -> Str { @seat.name }

pub fn Viewer.carton(self, state: State) -> Carton {
  stored = state.cartons.get(@carton_id()) else panic("a carton that has people exists")
  @read(stored)
}

pub fn Viewer.revision(self, state: State, number: Int) -> Revision? {
  stored = try state.revisions.get((@carton_id(), number))
  @read(stored)
}

pub fn Viewer.latest_revision(self, state: State) -> Revision {
  @revision(state, @carton(state).latest) else panic("a carton's latest revision exists")
}

pub fn Viewer.held_edit(self, state: State, id: Str) -> Edit {
  @read(error.found(state.held.get((@carton_id(), id))))
}

// Sales staff may change only the inside dimensions.
pub fn Viewer.permit_edit(self, base: Design, proposed: Design) {
  @permit_designer_or(proposed.is_resize_of(base))
}

pub fn Viewer.permit_withdrawing(self, held: Edit) { @permit_designer_or(held.author == @name()) }
pub fn Viewer.permit_removing(self, member: Str) { @permit_designer_or(member == @member) }
pub fn Viewer.permit_setting_roles(self) { @permit_designer_or(false) }

fn Viewer.permit_designer_or(self, sales_may: Bool) {
  is_allowed = match @seat.role {
    :designer => true
    :sales => sales_may
  }

  if not is_allowed {
    fail error.forbidden("Only a designer may do that.", code: "designers_only")
  }
}
