// Works out where each panel lies on the flat sheet, and where it lands when the sheet is folded.
import ./design { Design, Hole, Name, Panel }
import ./placement {
  follows_crease, has_a_front, has_children_of, is_anchored, is_cut, is_in_front, is_layout_of,
  joins, reaches,
}
import ./plane { Rect, Span, Spot }
import ./sizes { half, in_mm, Mm }
import ./space { Block, Point, Pose }

// A crease as it's drawn, along the border that a panel shares with its parent.
pub data Hinge { parent: Name, from: Spot, to: Spot }

// It runs either to the right or up.
pub fn Hinge.length(self) -> Mm { max(@to.x - @from.x, @to.y - @from.y) }

// `generation` counts the creases between it and the front panel.
pub type Placed {
  pub readonly flat: Rect,
  pub readonly pose: Pose,
  pub readonly hinge: Hinge?,
  pub readonly generation: Int,
}
  claim not @flat.is_empty()

// The middle of the folded board, which has no thickness.
pub fn Placed.folded(self) -> Block { @pose.land_rect(@flat) }

// Where that is on the axis that's perpendicular to it.
pub fn Placed.level(self) -> Mm { @folded().along(@pose.normal()).from }

// The folded panel, or a part of it, seen along that axis.
pub fn Placed.outline(self) -> Rect { @outline_of(@flat) }

pub fn Placed.outline_of(self, part: Rect) -> Rect {
  @pose.land_rect(part).seen_along(@pose.normal())
}

// The folded panel, with the board's thickness.
pub fn Placed.solid(self, board: Mm) -> Block {
  Block.extruded(@pose.normal(), Span.starting(@level() - half(board), board), @outline())
}

// Each panel comes after its parent.
pub type Layout = Map<Name, Placed>

// Places the front panel, and every panel that's joined to it by creases. The rest are left out,
// as is any that has no size.
pub fn lay_out(design: Design) -> Layout {
  claim is_layout_of(design, result)
  claim has_a_front(design, result)
  claim every name, placed in result { has_children_of(design, result, name, placed) }

  var layout = Layout(), parents = Deque<Name>()
  for name, panel in design.panels {
    if panel.crease is none and design.has_size(panel) {
      layout[name] = place_front(design, panel)
      parents.push_back(name)
      break
    }
  }

  while parents.pop_front() is some(parent_name) {
    invariant is_layout_of(design, layout)
    invariant has_a_front(design, layout)
    invariant every name, placed in layout {
      parents.items().has(name) or has_children_of(design, layout, name, placed)
    }

    parent = layout[parent_name]
    for name, panel in design.panels {
      invariant is_layout_of(design, layout) and identical(layout.get(parent_name), some(parent))
      invariant has_a_front(design, layout)
      invariant every other, placed in layout {
        other == parent_name
          or parents.items().has(other)
          or has_children_of(design, layout, other, placed)
      }

      invariant every other, child in design.panels {
        _rest.has(other) or layout.has(other) or not reaches(design, child, parent_name, parent)
      }

      if layout.has(name) { continue }
      layout[name] = place_child(design, panel, parent_name, parent) else continue
      parents.push_back(name)
    }
  }

  layout
}

// The front panel has its bottom left corner at the sheet's (0, 0). Folded, it rests against the
// middle of the front of the contents, whose own corner is at (0, 0, 0), and is then moved by the
// design's offset.
fn place_front(design: Design, panel: Panel) -> Placed {
  proved require design.has_size(panel)
  claim is_in_front(design, result)

  (width, height) = (design.measure(panel.width), design.measure(panel.height))
  flat = Rect { x: Span.starting(0, width), y: Span.starting(0, height) }
  (contents, offset) = (design.contents(), design.front_offset)
  corner = Point {
    x: half(contents.x.size() - width) + design.measure(offset.x),
    y: -half(design.board()) + design.measure(offset.y),
    z: half(contents.z.size() - height) + design.measure(offset.z),
  }

  Placed { flat, pose: Pose.upright(corner), hinge: none, generation: 0 }
}

// Returns none unless the panel is creased to this parent, and some of it lies along that edge.
fn place_child(design: Design, panel: Panel, parent_name: Name, parent: Placed) -> Placed? {
  claim (result is not none) == reaches(design, panel, parent_name, parent)
  claim if result is some(child) {
    child.generation == parent.generation + 1
      and child.hinge is some(hinge)
      and hinge.parent == parent_name
      and joins(hinge, parent, child)
  }

  claim if result is some(child) {
    panel.crease is some(crease) and follows_crease(design, crease, parent, child)
  }

  crease = try panel.crease
  if crease.parent != parent_name or not design.has_size(panel) { return none }

  (width, height) = (design.measure(panel.width), design.measure(panel.height))
  flat = parent.flat.beside(crease.edge, design.measure(crease.offset), width, height)
  (from, to) = try parent.flat.border_with(flat)
  pose = parent.pose.folded(crease.edge, crease.fold, from)
  Placed {
    flat,
    pose,
    hinge: Hinge { parent: parent_name, from, to },
    generation: parent.generation + 1,
  }
}

// A hole as it's drawn on the flat sheet.
pub type Cutout { pub readonly panel: Name, pub readonly flat: Rect }
  claim not @flat.is_empty()

pub type Cutouts = Map<Name, Cutout>

// Places each hole whose panel is in the layout, whether or not it fits there.
pub fn cut_holes(design: Design, layout: Layout) -> Cutouts {
  claim every name, hole in design.holes { is_cut(design, layout, result, name, hole) }
  claim every name, _ in result {
    design.holes.get(name) is some(hole) and layout.has(hole.anchor.panel)
  }

  var cutouts = Cutouts()
  for name, hole in design.holes {
    invariant every other, wanted in design.holes {
      _rest.has(other) or is_cut(design, layout, cutouts, other, wanted)
    }

    panel = layout.get(hole.anchor.panel) else continue
    cutouts[name] = Cutout { panel: hole.anchor.panel, flat: place_hole(design, hole, panel.flat) }
  }

  cutouts
}

fn place_hole(design: Design, hole: Hole, panel: Rect) -> Rect {
  claim is_anchored(design, hole, result, panel)

  (distance, offset) = (in_mm(hole.anchor.distance), design.measure(hole.anchor.offset))
  panel.inset(hole.anchor.edge, distance, offset, in_mm(hole.width), in_mm(hole.height))
}
