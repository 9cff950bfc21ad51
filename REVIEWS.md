# Reviews

## 2027-01-07, of 489f828

**No bug was found.** All of this was sent to the built server:

- **Input:** about 110 odd designs and edits, with misspelled, repeated and null fields, exponents,
  numbers that are too large or too fine, and malformed formulas. Each was read rightly or got 400.
- **SVG files:** 449 random designs, with outward flaps, sizes to three places and gaps of 0, 0.001
  and up to 10,000 mm. Read by an XML parser, `die.svg` and `sheet.svg` had exactly the lines that a
  separate model laid out from `die`. Ten hostile titles left both files well formed.
- **People:** a stranger, sales staff going beyond their role, someone who's removed repeating a
  request, the last designer leaving, and 19 odd names.
- **Repeats, races and restarts:** 190 edits from 16 callers, with a kill partway and then every
  request sent again under its key. None was lost or merged twice. Of 16 rival resizes, one merged.
- **Limits:** 200 panels and 200 holes, 8,500 panels, crossing slits over a glue flap, 10 MB of
  problems, 333,000 blanks on a sheet, and 1,001 held edits. Of the five large designs that were
  timed, none took 0.1 s.
- **A data file cut short:** after a clean stop, the server refuses to start. After a kill, the store
  takes the cut for an unfinished write, logs that, and starts with the revisions before it.

No design was tried that ends up right but can't be folded in any order, which README.md names as a gap.

### For the owner to decide
The written rules allow each of these, but it could hurt someone. Each is an edit of revision 1 of
examples/carton.json, and gets 200 with `"status":"merged"` unless it says otherwise.

1. **A change can be dropped without a word, if it goes back to the base's value.** Send
   `{"inside": {"length": 300}}` and then `{"inside": {"length": 200}}`, both with `base=1`. The second
   is "merged", and the length stays 300. Should a value that's sent, and that the carton doesn't end
   up with, be a conflict?
2. **A panel can go through a wall where two flaps meet edge to edge.** Here `blade`, 0.5 mm thick,
   crosses the wall of `a` and `b` for 20 mm, with no room between them. Moved by 0.001 mm, it's held
   as `overlap_folded`. Should a panel that passes between two others need its thickness?

       {"panels": {
         "a": {"width": 50, "height": 40, "crease": {"parent": "lid", "edge": "top", "fold": "outward"}},
         "b": {"width": 50, "height": 40, "crease": {"parent": "lid", "edge": "top", "offset": 50, "fold": "outward"}},
         "post": {"width": 10, "height": 60, "crease": {"parent": "lid", "edge": "top", "offset": 110, "fold": "outward"}},
         "roof": {"width": 75, "height": 20, "crease": {"parent": "post", "edge": "top", "offset": -60}},
         "blade": {"width": 40, "height": 30, "crease": {"parent": "roof", "edge": "left", "offset": -10}}}}

3. **A die can have lines too close for any two knives.** With
   `{"sheet": {"width": 1400, "height": 1020, "gap": 0.001}}`, `sheet.svg` has cuts 0.001 mm apart
   for 200.5 mm. A flap 0.001 mm high is accepted too, which puts a cut that close to a crease. Should
   there be a least distance between lines, apart from a gap of 0?
4. **A side that's nearly all hole counts as covered.** A 194.5 by 114.5 mm hole in the lid, 3 mm from
   its left and bottom, leaves a 3 mm frame over contents of 200 by 120 mm. Yet a flap that passes
   cleanly through a slot is held (202) as `overlap_folded`. Should holes count as holes in either?
5. **A box with no glue is accepted.** Set `glued_to` to null on `seam`, `floor_front` and
   `floor_back`, and nothing holds it shut. Should that be held?
6. **A revision can bear the name of someone who has been removed.** Bob's resize is held for a
   conflict, and Bob is taken off the carton. Ann undoes her own change and retries his. The new
   revision's `author` is Bob, and it doesn't show that Ann merged it. Should it?

## 2027-01-07, of d837f3f

**No bug was found.** This review looked where the one above didn't, again on the built server:

- **Edits and drawings:** 7,200 random edits and retries from old bases, with parts named like `null`
  and `1e3`. A separate model agreed on each patch, merge and conflict, and on the drawing and `die` of
  all 2,738 new revisions. They read the same after a kill. It didn't judge the other `problems`.
- **Requests:** a key reused for another base, body or carton, or by a stranger. Another list's `from`,
  odd revision numbers, nulls at each depth of an edit, logging out, and README.md's own commands.
- **Limits:** 100,000 revisions from five callers, and 10,000 cartons, with a kill afterward. Each
  stopped at its limit with 409. A blank 778 km long didn't overflow. With 48 callers editing the
  largest design and fetching a 900 up sheet, all 2,400 requests got 200 in under 2 s each.
- **The data folder:** it opens through a link, and a second server on it is refused. So is a start
  after one bit was flipped. With no room to write, an edit gets 507 and no earlier one is lost.
- **Data replaced while in use:** if the folder is removed, or it or its files are swapped, edits get
  503, though one was still answered "merged" just after the folder was swapped. If an older copy is
  written over the open files, edits go on being "merged", and the next start refuses the data as
  damaged. So stop the server before restoring a backup.

### For the owner to decide
The six above are still open. The written rules allow these too. Each edit is of revision 1 of
examples/carton.json, and gets 200 with `"status":"merged"`.

7. **A box that can't be folded is accepted.** These two hooks end up locked into each other above
   the lid. Whichever of their eight creases is folded last, one panel has to swing through another.
   Moving several creases at once, or bending the board, wasn't tried. Should that be held?

       {"panels": {
         "a": {"width": 20, "height": 40, "crease": {"parent": "lid", "edge": "left", "offset": 60, "fold": "outward"}},
         "b": {"width": 130, "height": 40, "crease": {"parent": "a", "edge": "left", "fold": "outward"}},
         "c": {"width": 20, "height": 40, "crease": {"parent": "b", "edge": "left"}},
         "d": {"width": 50, "height": 40, "crease": {"parent": "c", "edge": "left"}},
         "e": {"width": 50, "height": 40, "crease": {"parent": "lid", "edge": "right", "offset": 60, "fold": "outward"}},
         "f": {"width": 130, "height": 40, "crease": {"parent": "e", "edge": "right", "fold": "outward"}},
         "g": {"width": 20, "height": 40, "crease": {"parent": "f", "edge": "right", "fold": "outward"}},
         "h": {"width": 50, "height": 40, "crease": {"parent": "g", "edge": "right", "fold": "outward"}}}}

8. **A lid can be too long to shut, by half the board's thickness.** Here the back rises 20 mm past
   the lid, and its inner face is at y = 120. The lid reaches y = 123.5, which is 3.5 mm into it.
   Should an edge that isn't a crease have to stop at the other panel's face?

       {"thickness": 7, "panels": {"back": {"height": "depth + 3*thickness + 20"}}}

9. **In thick board, a slit can be as wide as a finger.** Here the back ends at z = 160.5 and the
   lid's underside is at 171, so the box is open by 10.5 mm along its whole length. Should a slit
   have a greatest width?

       {"thickness": 7, "panels": {"front": {"height": "depth + 5*thickness"}}, "front_offset": {"z": "thickness"}}

10. **A hand hole can be glued shut.** With `{"panels": {"seam": {"width": 110}}}`, the seam is glued
    to `left` and lies behind all of `left_hand`. Should a hole that another panel covers be named?
11. **Removing a part that the base doesn't have does nothing, without a word.** After
    `{"holes": {"lefthand": null}}`, which misspells `left_hand`, the hole is still cut. The same goes
    for a hole that was added after the base. Should that get 400, as a misspelled field does?
12. **A stranger can take away the replies to someone's repeats.** Ann creates a carton with an
    `Idempotency-Key`. Eve puts Ann on a carton of her own, and takes her off again. Ann's repeat then
    gets 409 `already_done`, with no carton id. So does the repeat of a held edit whose reply was over
    1 MiB. Nothing is done twice, but README.md doesn't name this reply. Should a removal withhold
    only that carton's replies?
