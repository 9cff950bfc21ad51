// A carton as people describe it. It may be one that can't be made.
import json { Json }
import ./plane { Edge, Span }
import ./sizes { in_mm, Clearance, Formula, Inside, Length, Mm }
import ./space { Block, Fold }

const name_characters = ascii_set_where(c => c is 'a'..='z' | '0'..='9' | '_' | '-')

pub type Name = Text
  where 1 <= it.size <= 64 and it.bytes.all(c => name_characters.has(c)),
    "must be 1 to 64 lower-case letters, digits, hyphens or underscores"

// Joins a panel to an edge of its parent. `offset` is how far along that edge the panel starts,
// from the left or the bottom.
pub data Crease { parent: Name, edge: Edge, offset: Formula = sizes.zero, fold: Fold = :inward }

// An offset or a fold that's left out or null is read as its default.
pub data WrittenCrease { parent: Name, edge: Edge, offset: Formula? = none, fold: Fold? = none }

pub Crease is StandIn {
  fn stand_in(self) -> WrittenCrease {
    WrittenCrease { parent: @parent, edge: @edge, offset: @offset, fold: @fold }
  }

  fn from_stand_in(take written: WrittenCrease) -> Crease? {
    WrittenCrease { parent, edge, offset, fold } = take written
    Crease { parent, edge, offset: offset else sizes.zero, fold: fold else :inward }
  }
}

// `width` and `height` are along the flat sheet's x and y. Only the front panel has no crease. A
// glue flap is a panel that's `glued_to` another.
pub data Panel { width: Formula, height: Formula, crease: Crease? = none, glued_to: Name? = none }

// Where a hole is. `distance` is from the panel's edge to the hole's nearest one, and isn't a
// formula, since it mustn't change with the panel's size. `offset` is as for a crease.
pub data Anchor { panel: Name, edge: Edge, distance: Length, offset: Formula }

pub data Hole { width: Length, height: Length, anchor: Anchor }

// How far the whole folded box is moved, from where its front rests against the middle of the
// contents' front.
pub data FrontOffset { x: Formula = sizes.zero, y: Formula = sizes.zero, z: Formula = sizes.zero }

// Whatever is left out or null is read as 0, so that a merge never tells those three apart.
pub data WrittenOffset { x: Formula? = none, y: Formula? = none, z: Formula? = none }

pub FrontOffset is StandIn {
  fn stand_in(self) -> WrittenOffset? { WrittenOffset { x: @x, y: @y, z: @z } }

  fn from_stand_in(take written: WrittenOffset?) -> FrontOffset? {
    FrontOffset {
      x: written?.x else sizes.zero,
      y: written?.y else sizes.zero,
      z: written?.z else sizes.zero,
    }
  }
}

// The board that blanks are cut from. `margin` is kept clear on all four sides, and `gap` is the
// least distance between two blanks.
pub data Sheet { width: Length, height: Length, margin: Clearance = 0, gap: Clearance = 0 }

// As for an offset, a margin or a gap that's left out or null is read as 0.
pub data WrittenSheet {
  width: Length,
  height: Length,
  margin: Clearance? = none,
  gap: Clearance? = none,
}

pub Sheet is StandIn {
  fn stand_in(self) -> WrittenSheet {
    WrittenSheet { width: @width, height: @height, margin: @margin, gap: @gap }
  }

  fn from_stand_in(take written: WrittenSheet) -> Sheet? {
    WrittenSheet { width, height, margin, gap } = written
    Sheet { width, height, margin: margin else 0, gap: gap else 0 }
  }
}

pub data Design {
  inside: Inside,
  thickness: Length,
  panels: Map<Name, Panel>,
  holes: Map<Name, Hole> = Map(),
  front_offset: FrontOffset = FrontOffset {},
  sheet: Sheet? = none,
}

pub Design is Json

pub fn Design.board(self) -> Mm { in_mm(@thickness) }

// The space that the contents fill once the carton is folded.
pub fn Design.contents(self) -> Block {
  Block {
    x: Span.starting(0, in_mm(@inside.length)),
    y: Span.starting(0, in_mm(@inside.width)),
    z: Span.starting(0, in_mm(@inside.depth)),
  }
}

pub fn Design.measure(self, formula: Formula) -> Mm { formula.value(@inside, @thickness) }

pub fn Design.has_size(self, panel: Panel) -> Bool {
  @measure(panel.width) > 0 and @measure(panel.height) > 0
}

// Whether nothing differs but the inside dimensions, if even they do.
pub fn Design.is_resize_of(self, earlier: Design) -> Bool {
  // The routes and the store's rules both call this, so only this claim would notice a slip in it.
  claim result
    == (@thickness == earlier.thickness
      and @panels == earlier.panels
      and @holes == earlier.holes
      and @front_offset == earlier.front_offset
      and @sheet == earlier.sheet)

  self == Design { ..earlier, inside: @inside }
}
