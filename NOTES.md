# Notes

No question about the spec is open.

## What must always hold
1. An accepted pattern is one connected piece, and no two of its panels overlap when it's flat.
2. Folded, it covers all six sides of the contents, and no panel goes through another. Nor is the
   middle of one panel's board inside the board of another that's at right angles to it, though it
   may touch the other's face or lie along its border.
3. Each of its glue flaps lies against its assigned panel over a whole 5 by 5 mm square, parallel to
   their edges, in which neither has a hole. The square may touch a hole or a border.
4. No glue flap has board over any part of a hole in the panel that it's glued to. The flap may reach
   the hole's border, and covers nothing where it has a hole itself.
5. Each of its panels but the front shares at least 5 mm with its parent.
6. A hole keeps its exact distance from its chosen edge, however its panel is resized. In an accepted
   pattern it's at least 3 mm from its panel's borders, and from that panel's other holes along x or y.
7. An accepted pattern's blank fits inside the margins of its sheet, if it has one.
8. Every problem that's named is real, counting holes as board, and every overlapping pair and
   uncovered side is named, in the stages below.
9. The drawing shows the accepted design, with each panel and hole at its edge and offset. Moving the
   front never changes the flat pattern.
10. A die makes exactly its revision's pattern. Every stretch of border is in just one cut or crease,
    no line lies anywhere else, and no cut runs along a crease. A whole sheet's die does that for just
    the blanks that `per_sheet` counts. Each is whole and inside the margins, and another row or
    column wouldn't fit.
11. No title can break a die's SVG file, or add to it.
12. A merge never loses anybody's change. An edit is merged whole, or it's held whole. Once it's
    merged, the carton has every value that it named. Edits that name different fields never conflict.
13. A saved revision never changes, and a carton never goes back to an old one. Every older revision
    and held edit still opens. A revision keeps its drawing and its die, even if it would now be held
    in the last stage, and its carton can be edited.
14. Only the people on a carton can see or change it.
15. Sales staff change only the inside dimensions, even by a retry or from an old base.

## Other rules

### Problems
- Problems come in stages. Only the first stage that finds any is reported, with all that it finds.
  1. **Conflicts** with other edits.
  2. **Too many parts.**
  3. **Placing:** panels that have no size, are detached or could each be the front.
  4. **Closing:** panels that overlap or block the contents, uncovered sides, glue that misses, and
     holes that are outside their panels or touch each other.
  5. **The plant's limits:** `too_big_for_sheet`, `thin_rim`, `holes_close`, `weak_glue`,
     `short_crease`, `hole_blocked` and `too_tight`, in that order.
- No panel is called detached while several could be the front, and glue isn't checked while holes
  touch each other.
- A panel that has no size joins nothing, so the panels beyond it are detached.
- Folded panels at right angles are `overlap_folded` if their middles cross, and otherwise at worst
  `too_tight`. Parallel ones need the board's whole thickness.
- A sheet whose margins leave no room is well formed, and every blank is too big for it.

### Designs
- A box needn't have a glue flap.
- Panels may touch when flat, and a panel may overhang its parent's edge.
- Any panel may lie over a hole, unless it's glued to that hole's panel. So a flap's own holes may be
  covered.
- A front offset may follow the inside dimensions, so a resize by sales staff can change what it
  comes to.
- A reply's design has all three parts of `front_offset`, and all four of its `sheet` or no `sheet`.
- In an SVG file's title, a character that XML forbids is shown as U+FFFD.

### Edits
- Only values are compared, so a field that has been changed and changed back since the base has no
  conflict.
- An edit of a sheet or a front offset keeps the parts of its base's that it leaves out.
- An edit that leaves the design as it is makes no revision. It's still judged on the whole design, so
  it's held if that breaks a newer rule.
- Sales staff don't get 403 for sending a designer's field with the value that it had at their base,
  such as `"sheet": null` where there was none. Their edit merges if the field still has that value,
  and otherwise it's held with a `conflict`.
- A held edit is never merged until someone retries it. The revision then has its first author's name,
  even if they've been removed. Their held edits stay, for the others to retry or withdraw.

### Limits
- A name of a panel or a hole is 1 to 64 lower-case letters, digits, hyphens or underscores.
- A typed length is at most 10,000 mm, and a factor at most 100. So a design whose blank is longer
  than that can only be accepted without a sheet.
- A request's body is at most 256 KiB.
- A member may create 10,000 cartons, and a carton may have 100,000 revisions and 1,000 held edits.
  Accounts and cartons can't be deleted.
