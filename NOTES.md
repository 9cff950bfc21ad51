# Notes

## Open questions
- **Should sales staff get 403 for merely naming a designer's field?** Here they don't, if they send
  the value that it had at their base, such as `"sheet": null` where there was none. Their edit
  merges if the field still has that value, and otherwise it's held with a `conflict`.

## What must always hold
1. An accepted pattern is one connected piece.
2. No two of its panels overlap when it's flat.
3. Folded, it covers all six sides of the contents, and no panel goes through another.
4. Every glue flap meets its assigned panel when folded.
5. A hole keeps its exact distance from its chosen edge, however its panel is resized.
6. A merge never loses anybody's change. An edit is merged whole, or it's held whole. Once
   it's merged, the carton has every value that it named.
7. Only the people on a carton can see or change it.
8. The drawing shows the accepted design, with each panel and hole at its edge and offset.
9. Every problem that's named is real, counting holes as board, and every overlapping pair and
   uncovered side is named, in the stages below. Edits that name different fields never conflict.
10. Sales staff change only the inside dimensions, even by a retry or from an old base. So they
    can't change `front_offset` or the `sheet`.
11. A saved revision never changes, and a carton never goes back to an old one. Every older revision
    and held edit still opens. A revision has the same drawing and die, even if it breaks rules 13 to
    15, 21 or 22, and its carton can be edited.
12. Moving the front never changes the flat pattern.
13. Nothing is accepted with a hole less than 3 mm from a border of its panel, or less than 3 mm from
    another hole in that panel along both x and y.
14. Nothing is accepted unless each glue flap lies against its panel over a whole 5 by 5 mm square,
    parallel to their edges, in which neither has a hole. The square may touch a hole or a border.
15. Nothing is accepted with a panel that shares less than 5 mm with its parent.
16. A die makes exactly its revision's pattern. Every stretch of border is in just one cut or crease,
    no line lies anywhere else, and no cut runs along a crease. That goes for a whole sheet's die too.
17. Nothing is accepted whose blank doesn't fit inside its sheet's margins.
18. The blanks that are counted on a sheet do fit, and another row or column wouldn't.
19. No title can break a die's SVG file, or add to it.
20. A sheet's die has just the blanks that `per_sheet` counts, each of them whole and inside the
    margins.
21. Nothing is accepted with board of a glue flap over any part of a hole in the panel that it's
    glued to. The flap may reach the hole's border, and covers nothing where it has a hole itself.
22. Nothing is accepted with the middle of one panel's board inside the board of another that's at
    right angles to it. It may touch the other's face, or lie along its border.

## Other rules
- A side is covered by panels that are at most three board thicknesses clear of the contents. Edges
  needn't meet, so a box may have slits along them.
- The contents are solid, so a divider is held as blocking them.
- A hole counts as board, except for glue flaps and in a die. So a handle that comes up through a
  slot is an overlap, and an edge that rests in a slot is too tight.
- Only a flap that's glued to a hole's panel can block it. Any other panel may lie over a hole, and a
  flap's own holes may be covered.
- A box needn't have a glue flap. Only where panels end up is checked, and no order of folding.
- Panels may touch when flat, where the sheet is cut between them. A panel may overhang its parent's
  edge, and the crease is then the part that they share.
- Folded panels at right angles are `overlap_folded` if their middles cross, and `too_tight` if they
  only break rule 22. Parallel ones need the board's whole thickness.
- Problems come in stages: conflicts first, then too many parts, then panels that have no size, are
  detached or could each be the front, and then the rest. Rules 13 to 15, 17, 21 and 22 come
  last: they're named only if there's no other problem, and then all of them are. No panel is called
  detached while several could be the front, and glue isn't checked while holes touch each other.
- A panel that has no size joins nothing, so the panels beyond it are detached.
- Edits conflict field by field. A crease, a hole's anchor or the sheet counts as one field, and so
  does a part that's added or removed. Only values are compared, so a field that has been changed and
  changed back since the base has no conflict.
- An edit that was held before named fields were kept counts only where it differs from its base.
- Each of `front_offset`'s `x`, `y` and `z` is a field of its own. An edit keeps those that it leaves
  out, and a null is the same as 0. A reply's design always has all three.
- A front offset may follow the inside dimensions, so a resize by sales staff can change what it
  comes to.
- An edit of the sheet keeps the parts of its base's sheet that it leaves out. A reply's design has
  all four parts, or no `sheet` at all.
- A sheet whose margins leave no room is well formed, and every blank is too big for it.
- A sheet's sizes are at most 10,000 mm, like any typed length. So a design whose blank is longer
  than that can only be accepted without a sheet.
- In an SVG file's title, a character that XML forbids is shown as U+FFFD.
- An edit that leaves the design as it is makes no revision.
- An edit is judged on the whole merged design. So if an old revision breaks a newer rule, an edit is
  held unless it mends that, even if it changes nothing.
- A held edit is never merged until someone retries it. The revision then has its first author's name.
- Designers may change the inside dimensions too.
- Sales staff may retry any held edit that changes only the inside dimensions, and withdraw their
  own. Only designers set roles or remove others, and anyone but the last designer may leave.
- The held edits of someone who's removed stay, for the others to retry or withdraw.
- Anyone who can reach the service may sign up, and a designer may put any member on a carton without
  their consent. There's no quota of bytes. Accounts and cartons can't be deleted.
- A member's name can't be an email address. An older account that has such a name can't be put on a
  carton, but on those that it's on, it can be given a role, be removed or leave.
- A name of a panel or a hole is 1 to 64 lower-case letters, digits, hyphens or underscores.
- A typed length is at most 10,000 mm, and a factor at most 100. A request's body is at most 256 KiB.
- A member may create 10,000 cartons, and a carton may have 100,000 revisions and 1,000 held edits.
