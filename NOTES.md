# Notes

## Open questions
- **How exact is "the box still closes"?** The spec gives no tolerance. A side counts as covered by
  panels that are at most three board thicknesses clear of the contents, which allows four layers
  of flaps. So a box that's much too large for its inside dimensions is held too, while one in 7 mm
  board is accepted with 21 mm slits between its lid and its walls. Should the edges have to meet?
- **May a panel stand inside the box?** The inside dimensions are taken as solid contents, so a
  divider is held as blocking them.
- **May designers change the inside dimensions?** Here they may. Sales staff may change only those.
- **Should holes count when the box is folded?** Here they count as board. A floor that's cut away to
  a 0.05 mm rim is accepted, and a handle that comes up through a slot in the lid is held as an
  overlap. A least margin would stop the first, and leaving holes out of collisions would allow the
  second.
- **How much glue or crease is enough?** Here any is. A glue flap 0.001 mm wide is accepted, and so
  is a crease of that length, or a box with no glue flap at all. The plant could give minimums.
- **Must the contents be centred on the front panel?** Here they are. So a snug box with two layers
  of flaps on top and one below is held as blocking its contents, though they'd fit lower down. A
  design could give the front's position instead.
- **Must there be an order in which the box can be folded?** Only where panels end up is checked. A
  lid with a 140 mm tuck inside the back wall is accepted, though it couldn't be swung shut last.
- **Should sign-up be open, and should sharing need consent?** Anyone may join, and make any member
  a designer of a carton and then leave, so that member can't get off it without finding another.
  Nor is there a quota of bytes: each revision is a whole design, and a reply, which may be 280 KB,
  is kept for a day under each of a member's 100,000 idempotency keys, so one account can
  fill the disk. Invitations would close both.
- **Should people be named by email address?** Here that's refused, since the service can't tell
  whose address it is. Allowing it safely would take confirming addresses by mail.

## What must always hold
1. An accepted pattern is one connected piece.
2. No two of its panels overlap when it's flat.
3. Folded, it covers all six sides of the contents, and no panel goes through another.
4. Every glue flap meets its assigned panel when folded.
5. A hole keeps its exact distance from its chosen edge, however its panel is resized.
6. A merge never loses anybody's change. An edit is merged whole, or it's held whole.
7. Only the people on a carton can see or change it.
8. The drawing shows the accepted design, with each panel and hole at its edge and offset.
9. Every problem that's named is real, counting holes as board, and every overlapping pair and
   uncovered side is named, in the stages below. Edits to different fields never conflict.
10. Sales staff change only the inside dimensions, even by a retry or from an old base.
11. A saved revision never changes, and a carton never goes back to an old one.

## Other rules
- Panels may touch when flat, where the sheet is cut between them. A panel may overhang its parent's
  edge, and the crease is then the part that they share.
- Folded panels at right angles may meet at the middle of the board. Parallel ones need its whole
  thickness.
- Problems come in stages: conflicts first, then too many parts, then panels that have no size, are
  detached or could each be the front, and then the rest. No panel is called detached while several
  could be the front, and glue isn't checked while holes touch each other.
- A panel that has no size joins nothing, so the panels beyond it are detached.
- Edits conflict field by field. A crease or a hole's anchor counts as one field, and so does a part
  that's added or removed. Sending the value that a field had at the base isn't a change.
- An edit that leaves the design as it is makes no revision.
- A held edit is never merged until someone retries it. The revision then has its first author's name.
- Sales staff may retry any held edit that changes only the inside dimensions, and withdraw their
  own. Only designers set roles or remove others, and anyone but the last designer may leave.
- The held edits of someone who's removed stay, for the others to retry or withdraw.
- Anyone who can reach the service may sign up. Accounts and cartons can't be deleted.
- A member's name can't be an email address. An older account that has such a name can't be put on a
  carton, but on those that it's on, it can be given a role, be removed or leave.
- A name of a panel or a hole is 1 to 64 lower-case letters, digits, hyphens or underscores.
- A typed length is at most 10,000 mm, and a factor at most 100. A request's body is at most 256 KiB.
- A member may create 10,000 cartons, and a carton may have 100,000 revisions and 1,000 held edits.
