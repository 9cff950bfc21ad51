// The routes that say who works on a carton.
import error
import json { Json }
import server/http { Request, Response, SignedIn }
import server/members { Member }
import server/private_rows { Private }
import server/saved_state { Tx }
import server/verbs { Verbs }
import ./access
import ./paging { Page, Wanted }
import ./state { database, Role, Seat, State }

pub fn add_routes(edit router: http.Router<Text>) {
  router.read("GET /cartons/:id/people", list)
  router.write("PUT /cartons/:id/people/:name", set_role)
  router.write("DELETE /cartons/:id/people/:name", remove)
}

data Person is Json { name: Text, role: Role }

fn list(caller: SignedIn<Text>, request: Request, id: Str, wanted: Wanted) -> Page<Person> {
  database.read(request, state => {
    viewer = access.viewer_for(state, caller, id)
    page = state.seats.all().under(id).page(wanted.from, wanted.limit, (_, stored) => {
      Seat { name, role } = viewer.read(stored)
      Person { name, role }
    })

    Page { items: page.items, next: page.next }
  })
}

// Nothing here confirms an email address, so a stranger may have signed up with it. Such a name
// can't put anyone on a carton, but it has to find someone who's on it already.
fn member_named(state: State, tx: Tx, carton: Str, name: Str) -> Member {
  member = error.found(tx.members.any_by_name(name))
  is_known = not member.unconfirmed or state.seats.has((carton, member.id))
  error.found(if is_known { some(member) } else { none })
}

data NewRole is Json { role: Role }

fn set_role(
  caller: SignedIn<Text>,
  request: Request,
  id: Str,
  name: Str,
  new: NewRole,
) -> Response {
  database.write(request, caller, (state, tx) => {
    access.writer_for(state, tx, id).permit_setting_roles()
    member = member_named(state, tx, id, name)
    state.seats.put((id, member.id), Private(id, Seat { name: member.name, role: new.role }))
    http.json_of(200, Person { name: member.name, role: new.role })
  })
}

fn remove(caller: SignedIn<Text>, request: Request, id: Str, name: Str) -> Response {
  database.write(request, caller, (state, tx) => {
    viewer = access.writer_for(state, tx, id)
    member = member_named(state, tx, id, name)
    viewer.permit_removing(member.id)
    _ = error.found(state.seats.get((id, member.id)))
    state.seats.remove((id, member.id))

    // Otherwise they could repeat an old request's idempotency key, and be sent the drawing again.
    tx.withhold_stored_responses(member.id)
    http.empty(204)
  })
}
