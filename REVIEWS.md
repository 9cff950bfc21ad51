# Reviews

## 2027-01-07, of 489f828

**No bug was found.** All of this was sent to the built server:

- **Input:** about 110 odd designs and edits, with misspelled, repeated and null fields, exponents,
  numbers that are too large or too fine, and malformed formulas. Each was read rightly or got 400.
- **SVG files:** 449 random designs, with outward flaps, sizes to three places and gaps of 0, 0.001
  and up to 10,000 mm. Read by an XML parser, `die.svg` and `sheet.svg` had exactly the lines that a
  separate model laid out from `die`. Ten hostile titles left both files well formed.
- **People:** a stranger, sales staff going beyond their role, someone who's removed repeating a
  request, the last designer leaving, and 19 odd names.
- **Repeats, races and restarts:** 190 edits from 16 callers, with a kill partway and then every
  request sent again under its key. None was lost or merged twice. Of 16 rival resizes, one merged.
- **Limits:** 200 panels and 200 holes, 8,500 panels, crossing slits over a glue flap, 10 MB of
  problems, 333,000 blanks on a sheet, and 1,001 held edits. Of the five large designs that were
  timed, none took 0.1 s.
- **A data file cut short:** after a clean stop, the server refuses to start. After a kill, the store
  takes the cut for an unfinished write, logs that, and starts with the revisions before it.

No design was tried that ends up right but can't be folded in any order, which README.md names as a gap.

### For the owner to decide
The written rules allow each of these, but it could hurt someone. Each is an edit of revision 1 of
examples/carton.json, and gets 200 with `"status":"merged"` unless it says otherwise.

1. **A change can be dropped without a word, if it goes back to the base's value.** Send
   `{"inside": {"length": 300}}` and then `{"inside": {"length": 200}}`, both with `base=1`. The second
   is "merged", and the length stays 300. Should a value that's sent, and that the carton doesn't end
   up with, be a conflict?
2. **A panel can go through a wall where two flaps meet edge to edge.** Here `blade`, 0.5 mm thick,
   crosses the wall of `a` and `b` for 20 mm, with no room between them. Moved by 0.001 mm, it's held
   as `overlap_folded`. Should a panel that passes between two others need its thickness?

       {"panels": {
         "a": {"width": 50, "height": 40, "crease": {"parent": "lid", "edge": "top", "fold": "outward"}},
         "b": {"width": 50, "height": 40, "crease": {"parent": "lid", "edge": "top", "offset": 50, "fold": "outward"}},
         "post": {"width": 10, "height": 60, "crease": {"parent": "lid", "edge": "top", "offset": 110, "fold": "outward"}},
         "roof": {"width": 75, "height": 20, "crease": {"parent": "post", "edge": "top", "offset": -60}},
         "blade": {"width": 40, "height": 30, "crease": {"parent": "roof", "edge": "left", "offset": -10}}}}

3. **A die can have lines too close for any two knives.** With
   `{"sheet": {"width": 1400, "height": 1020, "gap": 0.001}}`, `sheet.svg` has cuts 0.001 mm apart
   for 200.5 mm. A flap 0.001 mm high is accepted too, which puts a cut that close to a crease. Should
   there be a least distance between lines, apart from a gap of 0?
4. **A side that's nearly all hole counts as covered.** A 194.5 by 114.5 mm hole in the lid, 3 mm from
   its left and bottom, leaves a 3 mm frame over contents of 200 by 120 mm. Yet a flap that passes
   cleanly through a slot is held (202) as `overlap_folded`. Should holes count as holes in either?
5. **A box with no glue is accepted.** Set `glued_to` to null on `seam`, `floor_front` and
   `floor_back`, and nothing holds it shut. Should that be held?
6. **A revision can bear the name of someone who has been removed.** Bob's resize is held for a
   conflict, and Bob is taken off the carton. Ann undoes her own change and retries his. The new
   revision's `author` is Bob, and it doesn't show that Ann merged it. Should it?
