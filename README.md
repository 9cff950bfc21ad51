# Folding carton drawing

This is an HTTP service for a box plant, where several people edit one carton's flat pattern
together. It merges each edit with the others, lays the pattern out flat, and folds it to check that
the box still closes. If it does, the reply has every panel's flat and folded coordinates. If it
doesn't, the edit is held, and the reply names what's wrong.

Everyone on a carton can read it, and has one of two roles.
- **Designers** draw the panels, flaps and holes, choose the board and the sheet, and say who's on the
  carton. They may change anything, including the inside dimensions.
- **Sales staff** change only the inside dimensions, to suit a customer's contents. The panels follow,
  because their sizes are formulas.

A **blank** is one carton as it's cut from a sheet of board, before it's folded. A **die** is the tool
that stamps blanks out, with knives for the cuts and blunt rules for the creases. For each revision,
the service gives the die maker those lines, both for one blank and for a whole sheet of them.

**It's only for the plant's own network.** Anyone who can reach it may sign up, and may put any member
on a carton without their consent, even as its last designer. There's no quota of bytes either, so
one account could fill the disk. Don't let the internet reach it.

## Running it

Build and start the server from the project's top folder.

    stet build && tmp/main

It listens on 127.0.0.1:8080 and keeps its data in data/. Set `HOST`, `PORT` or `DATA` to change
that. This example goes from signing up to a sheet's file. Run it in another shell, in the same folder,
against a server that has no data yet.

    join() { curl -s 127.0.0.1:8080/join -d "name=$1&password=a+long+password" | sed 's/.*"token":"\([^"]*\)".*/\1/'; }
    call() { curl -s -X "$2" "127.0.0.1:8080$3" -H "Authorization: Bearer $1" -H 'Content-Type: application/json' ${4:+-d} ${4:+"$4"}; echo; }

    # Ann and Sam sign up. Ann creates a carton, and puts Sam on it as sales staff.
    ANN=$(join ann)
    SAM=$(join sam)
    CARTON=/cartons/$(call "$ANN" POST /cartons @examples/carton.json | cut -d'"' -f4)
    call "$ANN" PUT "$CARTON/people/sam" '{"role": "sales"}'

    # Both of them edit revision 1, and their edits are merged as revisions 2 and 3.
    call "$SAM" POST "$CARTON/edits?base=1" '{"inside": {"length": 300}}'
    call "$ANN" POST "$CARTON/edits?base=1" '{"holes": {"left_hand": {"width": 80}}}'

    # This edit is held, with {"kind":"uncovered","side":"top", ...} in its "problems".
    call "$ANN" POST "$CARTON/edits?base=3" '{"panels": {"lid": {"height": 100}}}'

    # Ann chooses a sheet, which makes revision 4, and saves the die for its four blanks.
    call "$ANN" POST "$CARTON/edits?base=3" '{"sheet": {"width": 1800, "height": 1020, "margin": 10, "gap": 3}}'
    call "$ANN" GET "$CARTON/revisions/4/sheet.svg" > tmp/sheet.svg

`GET /healthz` answers 200 while the server is up, and needs no token.

To make a backup, stop the server and copy its data folder. **Make a backup before an upgrade,**
because an older release may not be able to read what a newer one has written. **Stop the server
before you restore one.** If its files are replaced while it runs, it may go on answering "merged" for
edits that are lost, and then refuse the data as damaged when it next starts.

## What you can rely on

**These are proved,** which means that the compiler has shown them for every input:
- An accepted pattern is one piece with no overlaps, and folds to cover all six sides of the contents.
  Its glue flaps meet their panels, its holes keep their distances, and it fits its sheet.
- Every problem that's named is real, and a design that keeps all the rules is accepted.
- A drawing and a die have exactly the lines of their revision.
- A merge keeps every change from both sides, or else it names the conflicts.
- Only a carton's people can read or change it, sales staff change only its inside dimensions, and a
  saved revision never changes.

**These are only tested:** reading requests, writing JSON and SVG, that the routes save and reply as
the merge decided, that older data opens, and that edits survive crashes and races. The proofs trust
sign-in and the store.

**Nothing checks these,** so a designer has to:
- A die's lines may be too close together for two knives. A `gap` of 0.001 mm between blanks is
  accepted, and so is a flap that's 0.001 mm high.
- There may be no order in which the panels can be folded. Only where they end up is checked.
- A covered side may be nearly all hole, and a box in thick board may have wide slits along its edges.

[What's proved, in detail](#whats-proved-in-detail) has the exact statements.

## Designs

[examples/carton.json](examples/carton.json) is a whole one. Lengths are in millimetres, with up to
three decimal places, and no length is rounded.

- `inside` is the `length`, `width` and `depth` of the contents, and `thickness` is the board's.
- A **panel** has a `width` and a `height` on the flat sheet, measured to the middle of the board at
  a crease. Each is a number or a formula, such as `"0.5*width + 2*thickness - 3"`, whose names are
  always the contents' dimensions and the board's thickness. A factor may have two decimal places.
- The one panel with no `crease` is the **front**. It rests against the middle of the contents' front.
- An optional `front_offset` moves the whole folded box from there, by its `x`, `y` and `z`. Each is a
  number or a formula, may be negative, and is 0 if it's left out or null. The contents and the flat
  pattern stay where they are. So `{"y": "-thickness"}` makes room for a tuck behind the front.
- A **crease** names the `parent`, its `edge` (`left`, `right`, `bottom` or `top`), and the `offset`
  at which the panel starts along that edge, from the left or the bottom. The sheet is seen from its
  printed side, and `fold` is `inward`, away from you, unless it says `outward`.
- A **glue flap** is a panel that's `glued_to` another. Their middles have to land exactly one
  thickness apart, so that their faces touch.
- A **hole** has a `width`, a `height` and an `anchor`: its `panel`, an `edge`, a fixed `distance`
  from that edge, and an `offset` along it, which may be a formula.
- An optional **sheet** has a `width`, a `height`, a `margin` to keep clear on all four sides, and a
  `gap` between blanks. They're numbers and never formulas, and the last two are 0 if they're left
  out or null. The blank has to fit inside the margins. A design without a sheet has no limit.

In an edit or a new carton, just these fields take a null. Any other gets 400, including all of
`panels` or `holes`, though an edit may remove one panel or hole with a null.

| Field | A null means |
|-|-|
| A panel's `crease` or `glued_to`, or the `sheet` | It has none |
| A crease's `offset` | 0 |
| A crease's `fold` | `inward` |
| `front_offset`, or its `x`, `y` or `z` | 0 |
| The sheet's `margin` or `gap` | 0 |

A reply's `drawing` has `panels`, `creases` and `holes` by name, each with `flat` points and the
`folded` points where those land. Corners go counterclockwise from the bottom left. Flat, (0, 0) is
the front panel's bottom left corner. Folded, the contents run from (0, 0, 0) to (length, width,
depth), with x to the right, y to the back and z up.

## Edits

An edit has the shape of a design, with just the fields to set. **Send only what you mean to set.**
Every field that it names counts, even with the value that it had at the base. If someone has since
given that field another value than yours, or removed its part, the edit is held with a `conflict`.

- A `crease`, an `anchor` or the `sheet` is one field, and naming any of it names it all. So a new
  `gap` conflicts with someone else's new `margin`. A part that's added or removed is one field too.
- A null `front_offset` names all three of its fields, and an empty object names nothing.
- A null for a panel or a hole removes it. If the base has no such part, the edit gets 400 with that
  part as its `field`, and nothing of it is merged or held.
- A retry is judged in the same way, against the carton as it is then.

## Dies

A revision's die is in the drawing's flat coordinates. A line's `from` is its left or lower end, and
its `to` is the other.

| Field | What it is |
|-|-|
| `cuts` | The lines along every border of a panel or a hole that isn't a crease. Panels that touch share one, and those that meet end to end are joined. The horizontal ones come first, by y and then x, and then the vertical ones, by x and then y |
| `creases` | A line for each `panel` that has a parent, with its `fold`, in order of name |
| `cut_length`, `crease_length` | The exact totals |
| `blank` | The smallest rectangle around the pattern: its bottom left `x` and `y`, `width` and `height` |
| `area` | The panels less the holes, to the nearest square millimetre |
| `per_sheet` | The most `columns` and `rows` of blanks that fit the sheet, their `count`, and `waste`, the percentage of the whole sheet that ends up in no carton, to one decimal place. It's null without a sheet |

`area` and `waste` are rounded once, from exact values, with halves going up.

**Blanks are never turned, because of the grain, and never nested.** They stand in straight rows and
columns, with their rectangles at least `gap` apart.

The SVG file has the same lines at full size, printed side toward you and top up, on a page that's
exactly the blank. Its groups are `cuts` (black), `creases-inward` (dashed red) and `creases-outward`
(dashed blue), and its `title` has the carton's title and the revision.

`sheet.svg` is drawn the same way, on a page that's exactly the sheet, whose own edge isn't drawn. It
has the pattern at each place that `per_sheet` counts. The first blank stands in the bottom left
corner, just inside the margins, and the others follow to the right and upward, exactly `gap` apart.
Its `title` ends with the count, as in `Carry carton, revision 2, 4 up`. With a `gap` of 0, blanks that
touch share one cut, and cuts that meet end to end are joined.

**A sheet's file has at most 50,000 lines.** If `count` times the number of one blank's cuts and
creases is more, even where some would be shared, it gets 409 with the `error` `too_many_lines`. Such
a design is still accepted, and has its `die` and `die.svg`. A revision without a sheet gets 409 with
`no_sheet`.

## Routes

| Route | What it does |
|-|-|
| `POST /join`, `/login`, `/logout` | The first two take a `name`, which can't be an email address, and a `password`, and give the `token` that all the others need |
| `POST /cartons` | Takes a `title` and a `design`, and makes you its designer. A design that has `problems` gets 422 |
| `GET /cartons` | Lists the cartons that you're on |
| `GET /cartons/:id` | The latest `revision`, with its `design` and `drawing` |
| `GET /cartons/:id/revisions/:number` | The same for any revision. They count from 1 |
| `GET /cartons/:id/revisions/:number/die` | That revision's die |
| `GET /cartons/:id/revisions/:number/die.svg` | Its lines, as an SVG file |
| `GET /cartons/:id/revisions/:number/sheet.svg` | The die for its whole sheet, as an SVG file |
| `POST /cartons/:id/edits?base=N` | Takes an [edit](#edits) of revision N's design. Gives 200 and `"status":"merged"` with the carton, or 202 and `"status":"held"` with the edit's `id` and `problems` |
| `GET /cartons/:id/held` | Lists the held edits |
| `GET /cartons/:id/held/:edit` | Shows one, with the `problems` that merging it would have now |
| `POST /cartons/:id/held/:edit/retry` | Tries to merge it again, and replies as for a new edit |
| `DELETE /cartons/:id/held/:edit` | Withdraws it |
| `GET /cartons/:id/people` | Lists who's on the carton |
| `PUT /cartons/:id/people/:name` | Gives a member the `role` of `designer` or `sales` |
| `DELETE /cartons/:id/people/:name` | Takes them off it |

Sales staff may retry any held edit that changes only the inside dimensions, and withdraw their own.
Anyone but the last designer may leave a carton. An older account whose name is an email address
can't be put on a carton, but on those that it's on, it can be given a role, be removed or leave.

A list has `items` and `next`, which you pass as `?from=` for the next page, and which is null on the
last one. A page has up to 50 items, unless you pass a `limit`, which may be from 1 to 200.

A write to a carton can be sent again safely for a day, if it has an `Idempotency-Key` header. It's
done only once, and a repeat gets the first reply. There are two exceptions, and both get 409.
- The `error` is `already_done` if the write was done but its reply wasn't kept. That happens if the
  reply was over 1 MiB, or if you've since been taken off any carton, even another one.
- The `error` is `key_reused` if you've already used that key for a different request.

## Problems

A held edit or a refused design has a list of `problems`. They're found in stages, which
[NOTES.md](NOTES.md#problems) gives, so mending some may bring others to light.

| A problem's `kind` | What it names |
|-|-|
| `conflict` | The `field` that someone else has changed to another value |
| `no_size`, `detached` | A `panel` whose size isn't above zero, or that no creases join to the front |
| `several_fronts` | Each `panel` that has no crease, if there's more than one |
| `overlap_flat`, `overlap_folded` | The two `panels` |
| `uncovered` | The `side`, and a `gap` in it |
| `blocks_contents` | A `panel` that takes some of the contents' space |
| `glue_misses` | The `flap` and its `panel` |
| `hole_outside`, `holes_touch` | A `hole` without board all around it in its `panel`, or the two `holes` |
| `too_big_for_sheet` | The `width` and `height` of the least sheet that the blank `needs`, margins included |
| `thin_rim` | A `hole` that's less than 3 mm from a border of its `panel` |
| `holes_close` | Two `holes` in one panel that aren't 3 mm apart along the sheet's x or along its y |
| `weak_glue` | A `flap` that doesn't lie against its `panel` over any 5 by 5 mm square without a hole |
| `short_crease` | A `panel` that shares less than 5 mm with its parent |
| `hole_blocked` | A `hole`, and a `flap` that's glued to its panel and has board over some of it |
| `too_tight` | Two `panels` at right angles, where the middle of one's board is inside the other's board |
| `too_many_parts` | Nothing. A design has at most 200 panels and 200 holes |

## What's proved, in detail

For every design that's accepted ([guarantees](src/guarantees.stet), [placement](src/placement.stet)):
- All its panels are laid out, at the sizes that their formulas come to, as one connected piece.
- The front stands exactly its `front_offset` from resting against the middle of the contents' front.
  Every other panel lies at the edge and offset that its crease gives, and is folded at a right
  angle, the way that its crease says. The crease is all that the two panels share, is at least 5 mm
  long, and holds together when folded.
- No two panels overlap when flat. Folded, none goes into the contents or through another. Where two
  are at right angles, the middle of one's board is nowhere inside the other's board, though it may
  touch its face or lie along its border.
- Each of the six sides of the contents is covered all over, by panels that are at most three
  thicknesses clear of it. The box may still have slits along its edges.
- Every glue flap lies against its panel over a whole 5 by 5 mm square, in which neither has a hole.
- No glue flap has board over any part of a hole in the panel that it's glued to.
- Every hole is exactly its distance from its edge and at its offset along it, and is at least 3 mm
  from its panel's borders, and from the panel's other holes along x or y.
- If it has a sheet, the whole pattern fits inside that sheet's margins.

For the `drawing` ([drawing](src/drawing.stet), [measuring](src/measuring.stet), [moving](src/moving.stet)):
- It's the drawing of the saved revision that the reply names. It has each of that design's panels,
  creases and holes and nothing else, and each folded point is where its flat one lands.
- Measured from its own points, panels and holes have their sizes and places, no panels overlap when
  flat, every side is covered, and every glue flap lies against its panel.
- Two revisions that differ only in `front_offset` have the same flat points, and every folded point
  is moved by the difference.

For a die ([die](src/die.stet), [cutting](src/cutting.stet), [blank](src/blank.stet)), even that of an
older revision that would now be held:
- It's the die of the saved revision that was asked for.
- Every stretch of a panel's or a hole's border is in just one cut or crease, no line lies anywhere
  else, and no cut runs along a crease. Cuts are joined, and in their order.
- Each panel that has a parent has one crease, in order of name, along all that the two share and
  with the design's `fold`.
- The lengths are the lines' totals, and the blank is the smallest rectangle around the panels.
- The blanks that are counted fit the sheet, and another row or column wouldn't.
- `area` and `waste` are the exact values, rounded once.

For a whole sheet's die ([sheet_die](src/sheet_die.stet), [tiling](src/tiling.stet)):
- It's the die of the saved revision that was asked for. It's refused if that has no sheet or is
  over the limit of 50,000 lines, and never otherwise.
- It has just the blanks that `per_sheet` counts. They start at the bottom left, just inside the
  margins, and stand exactly `gap` apart. Every blank and every line is inside the margins.
- It has all of each blank's cuts, and all its creases with their folds, and no other line.
- No stretch is cut twice, and no cut runs along a crease, even where blanks touch.

For the `problems` of a design ([inspection](src/inspection.stet), [faults](src/faults.stet)):
- Each one is real: the two panels do overlap, nothing covers any of the `gap`, no sheet smaller
  than the one that a blank `needs` would do, and so on.
- None is left out, within the stages that NOTES.md gives. So if there aren't too many parts and
  every panel is laid out, every overlapping pair and every uncovered side is named.
- `too_big_for_sheet`, `thin_rim`, `holes_close`, `weak_glue`, `short_crease`, `hole_blocked` and
  `too_tight` are named only if there's no other problem, and then all of them are.
- A design is accepted if it keeps the rules in the first list above, and has at most 200 panels and
  200 holes.

For a merge ([merge](src/merge.stet), [merging](src/merging.stet), [patches](src/patches.stet),
[revisions](src/proofs/revisions.stet)):
- A well-formed edit gets no further if it has a null for a part that its base doesn't have.
- An edit is merged from its base into the latest revision. The result has every change from both
  sides, and no others, and has the edit's value in every field that the edit names.
- The conflicts are just the fields that the edit names or changes, and that have been changed since
  its base to another value than the edit's. So edits that name different fields never conflict.
- With no conflict, an edit is held only for the merged design's problems.

For every route, and checked again on every save ([state](src/state.stet)):
- A revision is saved only if its design is accepted, and it never changes afterward.
- A revision that sales staff save differs from the latest only in its inside dimensions, even by a
  retry or from an old base. Nobody can make an old revision the latest again.
- Only a carton's people can change it, and only its designers can set roles or remove others.

Only a carton's people can read what's stored for it. The check that refuses anyone else gives the
same answer whether or not the carton exists.

**A hole counts as board,** in all of these rules except for glue flaps and dies. So a side with a
hole of any size is still covered, and a tab that goes through a slot is named as overlapping the
slot's panel. An edge that rests in a slot is too tight.

**An older revision may be below the minimums** of 3 and 5 mm, or have a blocked hole or panels that
are too tight. It can still be read, with its die, but an edit of it is held unless it mends them.
An edit that was held before named fields counted is judged only by how it differs from its base.

**Where the proofs stop.** They trust sign-in and the store. They begin once a request has been read,
and end before its reply is written as JSON or SVG. They don't rule out a request that fails with a
panic or runs out of time.

**Only checked on every save:** a carton keeps a designer, and the quotas in NOTES.md.

**Only tested:**
- Reading and writing JSON and formulas, applying an edit's changes to its base, and finding which
  fields it names.
- That the routes save, hold and reply as the merge decided, that they let people do what they may,
  and who may withdraw an edit. Generated edits are compared with a [plain model](src/model.tests).
- That a [store from before](test/before_front_offset.stet) `front_offset`, the minimums and sheets
  opens with the same drawing, that it has a die, and that its carton can be edited.
- That [one from before](test/before_too_tight.stet) `hole_blocked` and `too_tight` opens with the
  same drawing and die, and that its held edit keeps the old rule.
- That each SVG file has its die's lines, page and title, and that no title breaks it or adds to it.
- That no stretch of a whole sheet is creased twice, and which 409 a sheet without a file gets.
- That no route tells an outsider anything of a carton, as by a count or a status.
- That the largest designs don't overflow or take too long, and that edits survive crashes and races.
