// The reasons for which a design isn't accepted, as clients are told them.
import json { Json }
import ./design { Name }
import ./sizes { Mm }
import ./space { Block, Side }

pub type Problem =
  | too_many_parts
  | no_size(OnePanel)         // Its width or height comes to zero or less.
  | detached(OnePanel)        // No chain of creases joins it to the front panel.
  | several_fronts(OnePanel)  // It has no crease, and nor has another panel.
  | overlap_flat(TwoPanels)
  | overlap_folded(TwoPanels)
  | blocks_contents(OnePanel)  // Folded, it takes some of the space that the contents need.
  | uncovered(OpenSide)
  | glue_misses(GlueJoint)
  | hole_outside(HoleInPanel)
  | holes_touch(TwoHoles)
  | too_big_for_sheet(Oversize)
  | thin_rim(HoleInPanel)
  | holes_close(TwoHoles)
  | weak_glue(GlueJoint)
  | short_crease(OnePanel)
  | hole_blocked(BlockedHole)  // The flap is glued to the hole's panel, and lies over the hole.
  | too_tight(TwoPanels)       // They're at right angles, and one's middle is in the other's board.
  | conflict(Conflict)

pub Problem is Json { tag = :member("kind") }

pub data OnePanel { panel: Name }
pub data TwoPanels { panels: (Name, Name) }
pub data GlueJoint { flap: Name, panel: Name }
pub data HoleInPanel { hole: Name, panel: Name }
pub data BlockedHole { hole: Name, flap: Name }
pub data TwoHoles { holes: (Name, Name) }

// `gap` is a part of that side of the contents which nothing covers. There may be others.
pub data OpenSide { side: Side, gap: Block }

// `needs` is the least sheet that would do, with its margins.
pub data Oversize { needs: SheetSize }
pub data SheetSize { width: Mm, height: Mm }

// Someone else has given this field another value. It's a path, as in "panels.lid.height".
pub data Conflict { field: Text }
