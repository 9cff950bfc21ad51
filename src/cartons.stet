// The routes that create and show cartons.
import error
import json { Json }
import server/http { Created, Reply, Request, Response, SignedIn }
import server/private_rows { Private }
import server/saved_state { Tx }
import server/verbs { Verbs }
import ./access { Viewer }
import ./design { Design }
import ./die { die_for, Die }
import ./die_svg { sheet_svg_of, svg_of }
import ./drawing { Drawing }
import ./inspection { Passed }
import ./paging { Page, Wanted }
import ./problem { Problem }
import ./sheet_die { sheet_die_for, SheetDie }
import ./state { database, Carton, Revision, Seat, State, Title }

pub fn add_routes(edit router: http.Router<Text>) {
  router.read("GET /cartons", list)
  router.write("POST /cartons", create)
  router.read("GET /cartons/:id", show)
  router.read("GET /cartons/:id/revisions/:number", show_revision)
  router.read("GET /cartons/:id/revisions/:number/die", show_die)
  router.read("GET /cartons/:id/revisions/:number/die.svg", show_die_svg)
  router.read("GET /cartons/:id/revisions/:number/sheet.svg", show_sheet_svg)
}

pub data CartonReply is Json {
  id: Text,
  title: Text,
  revision: Int,
  author: Text,
  at: Moment,
  design: Design,
  drawing: Drawing,
}

fn revision_reply(state: State, viewer: Viewer, number: Int) -> CartonReply {
  // A reply has the saved design of the revision that it names, and that design's drawing.
  claim if succeeds {
    result.revision == number
      and identical(some(result.design), state.design_at(viewer.carton_id(), number))
      and identical(result.drawing, drawing.draw(result.design))
  }

  Revision { design, author, at } = error.found(viewer.revision(state, number))
  title = viewer.carton(state).title
  CartonReply {
    id: viewer.carton_id(),
    title,
    revision: number,
    author,
    at,
    design,
    drawing: drawing.draw(design),
  }
}

pub fn latest_reply(state: State, viewer: Viewer) -> CartonReply {
  claim if succeeds {
    identical(some(result.design), state.current(viewer.carton_id()))
  }

  revision_reply(state, viewer, viewer.carton(state).latest)
}

data NewCarton is Json { title: Title, design: Design }
data Refusal is Json { error: Text, message: Text, problems: List<Problem> }

// There's no carton yet to hold a bad design on, so it's refused.
fn create(caller: SignedIn<Text>, request: Request, new: NewCarton) -> Response {
  match request.compute(() => inspection.inspect(new.design)) {
    :passed(passed) => database.write(request, caller, (state, tx) => {
      id = add_carton(edit state, edit tx, new.title, passed)
      Created(latest_reply(state, access.writer_for(state, tx, id))).respond()
    })
    :refused(problems) => {
      refusal = Refusal {
        error: "bad_design",
        message: "This design doesn't make a carton.",
        problems,
      }

      http.json(422, json.encode(refusal))
    }
  }
}

// Returns the new carton's id.
fn add_carton(edit state: State, edit tx: Tx, title: Title, passed: Passed) -> Text {
  // `Passed` claims this, but the proof of the store's rule for a new carton needs it said here.
  prove inspection.problems_of(passed.design).is_empty()

  id = tx.new_id()
  name = error.found(tx.members.get(tx.user_id)).name
  state.cartons.insert(id, Private(id, Carton { title, creator: tx.user_id, latest: 1 }))
  state.revisions.insert((id, 1), Private(id, Revision {
    design: passed.design,
    author: name,
    at: tx.now,
  }))

  state.seats.insert((id, tx.user_id), Private(id, Seat { name, role: :designer }))
  id
}

data CartonSummary is Json { id: Text, title: Text, revision: Int }

fn list(caller: SignedIn<Text>, request: Request, wanted: Wanted) -> Page<CartonSummary> {
  database.read(request, state => {
    seats = state.seats.all_with_key(it => it.member, caller.id)
    page = seats.page(wanted.from, wanted.limit, ((id, _), _) => {
      carton = access.viewer_for(state, caller, id).carton(state)
      CartonSummary { id, title: carton.title, revision: carton.latest }
    })

    Page { items: page.items, next: page.next }
  })
}

fn show(caller: SignedIn<Text>, request: Request, id: Str) -> CartonReply {
  database.read(request, state => latest_reply(state, access.viewer_for(state, caller, id)))
}

fn show_revision(caller: SignedIn<Text>, request: Request, id: Str, number: Int) -> CartonReply {
  database.read(
    request,
    state => revision_reply(state, access.viewer_for(state, caller, id), number),
  )
}

fn show_die(caller: SignedIn<Text>, request: Request, id: Str, number: Int) -> Die {
  database.read(request, state => revision_die(state, access.viewer_for(state, caller, id), number))
}

fn show_die_svg(caller: SignedIn<Text>, request: Request, id: Str, number: Int) -> Response {
  svg = database.read(request, state => {
    viewer = access.viewer_for(state, caller, id)
    svg_of(revision_die(state, viewer, number), file_title(state, viewer, number))
  })

  svg_response(svg)
}

fn show_sheet_svg(caller: SignedIn<Text>, request: Request, id: Str, number: Int) -> Response {
  svg = database.read(request, state => {
    viewer = access.viewer_for(state, caller, id)
    sheet_svg_of(revision_sheet_die(state, viewer, number), file_title(state, viewer, number))
  })

  svg_response(svg)
}

fn file_title(state: State, viewer: Viewer, number: Int) -> Text {
  "{viewer.carton(state).title}, revision {number}"
}

fn svg_response(take svg: Text) -> Response { http.bytes(200, "image/svg+xml", svg.into_bytes()) }

fn revision_die(state: State, viewer: Viewer, number: Int) -> Die {
  // It's the die of the saved revision that was asked for.
  claim if succeeds {
    state.design_at(viewer.carton_id(), number) is some(design)
      and identical(result, die_for(design))
  }

  die_for(error.found(viewer.revision(state, number)).design)
}

fn revision_sheet_die(state: State, viewer: Viewer, number: Int) -> SheetDie {
  // It's the die of the saved revision that was asked for.
  claim if succeeds {
    state.design_at(viewer.carton_id(), number) is some(saved)
      and identical(result, sheet_die_for(saved))
  }

  design = error.found(viewer.revision(state, number)).design
  sheet_die_for(design) catch refusal {
    fail match refusal {
      :no_sheet => error.conflict("This revision has no sheet.", code: "no_sheet")
      :too_many_lines =>
        error.conflict("This sheet has too many lines to draw.", code: "too_many_lines")
    }
  }
}
