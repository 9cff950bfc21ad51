# Folding carton drawing

An HTTP service where designers and sales staff edit one flat box pattern together. Each edit is
merged with the others, laid out flat and folded. The reply has both sets of coordinates, or else
the edit is held and the reply names what's wrong.

## Running it

    stet build && tmp/main

It listens on 127.0.0.1:8080 and keeps its data in data/. Set `HOST`, `PORT` or `DATA` to change
that. Then, in another shell:

    TOKEN=$(curl -s 127.0.0.1:8080/join -d 'name=ann&password=a+long+password' | sed 's/.*"token":"\([^"]*\)".*/\1/')
    post() { curl -s "127.0.0.1:8080$1" -H "Authorization: Bearer $TOKEN" -H 'Content-Type: application/json' -d "$2"; }
    ID=$(post /cartons @examples/carton.json | cut -d'"' -f4)

    # These two start from the same revision, and are merged.
    post "/cartons/$ID/edits?base=1" '{"inside": {"length": 300}}'
    post "/cartons/$ID/edits?base=1" '{"holes": {"left_hand": {"width": 80}}}'

    # This one is held, with {"kind":"uncovered","side":"top", ...} in its "problems".
    post "/cartons/$ID/edits?base=3" '{"panels": {"lid": {"height": 100}}}'

## Designs

[examples/carton.json](examples/carton.json) is a whole one. Lengths are in millimetres, with up to
three decimal places, and nothing is rounded.

- `inside` is the `length`, `width` and `depth` of the contents, and `thickness` is the board's.
- A **panel** has a `width` and a `height` on the flat sheet, measured to the middle of the board at
  a crease. Each is a number or a formula, such as `"0.5*width + 2*thickness - 3"`, whose names are
  always the contents' dimensions and the board's thickness. A factor may have two decimal places.
- The one panel with no `crease` is the **front**. It rests against the middle of the contents' front.
- A **crease** names the `parent`, its `edge` (`left`, `right`, `bottom` or `top`), and the `offset`
  at which the panel starts along that edge, from the left or the bottom. The sheet is seen from its
  printed side, and `fold` is `inward`, away from you, unless it says `outward`.
- A **glue flap** is a panel that's `glued_to` another. Their middles have to land exactly one
  thickness apart, so that their faces touch.
- A **hole** has a `width`, a `height` and an `anchor`: its `panel`, an `edge`, a fixed `distance`
  from that edge, and an `offset` along it, which may be a formula.

A reply's `drawing` has `panels`, `creases` and `holes` by name, each with `flat` points and the
`folded` points where those land. Corners go counterclockwise from the bottom left. Flat, (0, 0) is
the front panel's bottom left corner. Folded, the contents run from (0, 0, 0) to (length, width,
depth), with x to the right, y to the back and z up.

## Routes

| Route | What it does |
|-|-|
| `POST /join`, `/login`, `/logout` | The first two take a `name` and a `password`, and give the `token` that all the others need |
| `POST /cartons` | Takes a `title` and a `design`, and makes you its designer. A design that has `problems` gets 422 |
| `GET /cartons` | Lists the cartons that you're on |
| `GET /cartons/:id` | The latest `revision`, with its `design` and `drawing` |
| `GET /cartons/:id/revisions/:number` | The same for any revision. They count from 1 |
| `POST /cartons/:id/edits?base=N` | Takes the changes to revision N's design, where a null removes a part or clears a field. Gives 200 and `"status":"merged"` with the carton, or 202 and `"status":"held"` with the edit's `id` and `problems` |
| `GET /cartons/:id/held` | Lists the held edits |
| `GET /cartons/:id/held/:edit` | Shows one, with the `problems` that merging it would have now |
| `POST /cartons/:id/held/:edit/retry` | Tries to merge it again, and replies as for a new edit |
| `DELETE /cartons/:id/held/:edit` | Withdraws it |
| `GET /cartons/:id/people` | Lists who's on the carton |
| `PUT /cartons/:id/people/:name` | Gives a member the `role` of `designer` or `sales` |
| `DELETE /cartons/:id/people/:name` | Takes them off it |

A list has `items` and `next`, which you pass as `?from=` for the next page. A write to a carton can
be sent again safely if it has an `Idempotency-Key` header.

| A problem's `kind` | What it names |
|-|-|
| `conflict` | The `field` that someone else has changed to another value |
| `no_size`, `detached` | A `panel` whose size isn't above zero, or that no creases join to the front |
| `overlap_flat`, `overlap_folded` | The two `panels` |
| `uncovered` | The `side`, and a `gap` in it |
| `blocks_contents` | A `panel` that takes some of the contents' space |
| `glue_misses` | The `flap` and its `panel` |
| `hole_outside`, `holes_touch` | A `hole` without board all around it in its `panel`, or the two `holes` |
| `too_many_parts` | Nothing. A design has at most 200 panels and 200 holes |

## What's proved

For every design that's accepted:
- All its panels are laid out, at the sizes that their formulas come to, as one connected piece.
  Every crease has some length, and is a right angle that holds together when folded.
- No two panels overlap when flat. Folded, none goes through another or into the contents.
- Each of the six sides of the contents is covered all over by panels, counting their holes as covered.
- Every glue flap lies against its panel, at a place where neither has a hole.
- Every hole is exactly its distance from its edge, clear of its panel's borders and of other holes.

A merged design has every change from both sides, and no others. A carton's rows can be read or
changed only for the people on it, trusting sign-in and the store.

**Checked on every save:** a revision is a design that's accepted, it never changes afterward, and a
carton keeps a designer.

**Only tested:** that a good design is accepted and a held one names the right problems; reading and
evaluating formulas; that a panel is at the edge and offset that its crease gives, and folds the
right way; turning the layout into the `drawing`; applying an edit's changes to its base, and
merging it with the right revisions; what sales staff may do; and that edits survive crashes and races.

It doesn't check that the panels can be swung into place in some order, only where they end up.
