// Works out where each panel lies on the flat sheet, and where it lands when the sheet is folded.
import ./design { Crease, Design, Hole, Name, Panel }
import ./plane { Edge, Rect, Span, Spot }
import ./sizes { half, in_mm, millionths, Mm }
import ./space { Block, Point, Pose }

// A crease as it's drawn, along the border that a panel shares with its parent.
pub data Hinge { parent: Name, from: Spot, to: Spot }

// `generation` counts the creases between it and the front panel.
pub type Placed {
  pub readonly flat: Rect,
  pub readonly pose: Pose,
  pub readonly hinge: Hinge?,
  pub readonly generation: Int,
}
  claim not @flat.is_empty()

// The middle of the folded board, which has no thickness.
pub fn Placed.folded(self) -> Block { @pose.land_rect(@flat) }

// Where that is on the axis that's perpendicular to it.
pub fn Placed.level(self) -> Mm { @folded().along(@pose.normal()).from }

// The folded panel, or a part of it, seen along that axis.
pub fn Placed.outline(self) -> Rect { @outline_of(@flat) }

pub fn Placed.outline_of(self, part: Rect) -> Rect {
  @pose.land_rect(part).seen_along(@pose.normal())
}

// The folded panel, with the board's thickness.
pub fn Placed.solid(self, board: Mm) -> Block {
  Block.extruded(@pose.normal(), Span.starting(@level() - half(board), board), @outline())
}

// Each panel comes after its parent.
pub type Layout = Map<Name, Placed>

// Every panel but one is hinged to a panel that's nearer to that one.
pub spec fn is_one_piece(layout: Layout) -> Bool {
  (every name: Name { hangs_in(layout, name) }) and every a: Name {
    every b: Name {
      if is_root(layout, a) and is_root(layout, b) { a == b }
    }
  }
}

pub spec fn is_root(layout: Layout, name: Name) -> Bool {
  layout.get(name) is some(panel) and panel.hinge is none
}

pub spec fn hangs_in(layout: Layout, name: Name) -> Bool {
  panel = layout.get(name) else return true
  hinge = panel.hinge else return true
  parent = layout.get(hinge.parent) else return false
  parent.generation < panel.generation and joins(hinge, parent, panel)
}

// The hinge has some length, belongs to both panels, and isn't torn apart by folding them.
pub spec fn joins(hinge: Hinge, a: Placed, b: Placed) -> Bool {
  opaque
  hinge.from != hinge.to
    and a.flat.has(hinge.from)
    and a.flat.has(hinge.to)
    and b.flat.has(hinge.from)
    and b.flat.has(hinge.to)
    and a.pose.agrees_with(b.pose, hinge.from)
    and a.pose.agrees_with(b.pose, hinge.to)
    and a.pose.normal() != b.pose.normal()
}

// The panel has the size that its formulas give, and hangs from the parent that its crease names.
pub spec fn is_drawn_as_designed(design: Design, name: Name, placed: Placed) -> Bool {
  design.panels.get(name) is some(panel)
    and 0 < placed.flat.x.to - placed.flat.x.from == design.measure(panel.width)
    and 0 < placed.flat.y.to - placed.flat.y.from == design.measure(panel.height)
    and placed.hinge?.parent == panel.crease?.parent
}

// The panel is the front, or else it lies where its crease says, both flat and folded.
pub spec fn lies_as_designed(design: Design, layout: Layout, name: Name) -> Bool {
  placed = layout.get(name) else return true
  panel = design.panels.get(name) else return false
  crease = panel.crease else return is_in_front(design, placed)
  parent = layout.get(crease.parent) else return false
  follows_crease(design, crease, parent, placed)
}

// It starts at the sheet's (0, 0), and stands upright against the middle of the contents' front.
pub spec fn is_in_front(design: Design, panel: Placed) -> Bool {
  opaque
  (left, near, bottom) = panel.pose.landing(Spot { x: panel.flat.x.from, y: panel.flat.y.from })
  (right, far, top) = panel.pose.landing(Spot { x: panel.flat.x.to, y: panel.flat.y.to })
  panel.flat.x.from == 0
    and panel.flat.y.from == 0
    and panel.pose.is_upright()
    and left + right == millionths(design.inside.length)
    and bottom + top == millionths(design.inside.depth)
    and near + far == -millionths(design.thickness)
}

pub spec fn follows_crease(design: Design, crease: Crease, parent: Placed, child: Placed) -> Bool {
  opaque
  parent.flat.borders(crease.edge, child.flat)
    and parent.flat.offset_of(crease.edge, child.flat) == design.measure(crease.offset).units
    and parent.pose.turns_into(child.pose, crease.edge, crease.fold)
    and child.hinge is some(hinge)
    and is_whole_border(hinge, parent.flat, child.flat)
}

// The hinge runs along all that the two panels have in common, and no further.
pub spec fn is_whole_border(hinge: Hinge, a: Rect, b: Rect) -> Bool {
  every spot: Spot {
    (a.has(spot) and b.has(spot))
      == (hinge.from.x <= spot.x <= hinge.to.x and hinge.from.y <= spot.y <= hinge.to.y)
  }
}

// The panel has a size, and its crease puts some of its length along the parent's edge.
pub spec fn reaches(design: Design, panel: Panel, parent_name: Name, parent: Placed) -> Bool {
  opaque
  crease = panel.crease else return false
  (length, room) = match crease.edge {
    :left | :right => (design.measure(panel.height), parent.flat.y)
    :bottom | :top => (design.measure(panel.width), parent.flat.x)
  }

  crease.parent == parent_name
    and design.has_size(panel)
    and -length.units < design.measure(crease.offset).units < room.to.units - room.from.units
}

// Every panel that reaches this one is in the layout.
pub spec fn has_children_of(
  design: Design,
  layout: Layout,
  parent_name: Name,
  parent: Placed,
) -> Bool {
  every name, panel in design.panels {
    if reaches(design, panel, parent_name, parent) { layout.has(name) }
  }
}

// If any panel could be the front, one is.
pub spec fn has_a_front(design: Design, layout: Layout) -> Bool {
  every _, panel in design.panels {
    if panel.crease is none and design.has_size(panel) {
      any name: Name { is_root(layout, name) }
    }
  }
}

// Places the front panel, and every panel that's joined to it by creases. The rest are left out,
// as is any that has no size.
pub fn lay_out(design: Design) -> Layout {
  claim is_one_piece(result)
  claim every name, placed in result { is_drawn_as_designed(design, name, placed) }
  claim every name: Name { lies_as_designed(design, result, name) }
  claim has_a_front(design, result)
  claim every name, placed in result { has_children_of(design, result, name, placed) }

  var layout = Layout(), parents = Deque<Name>()
  for name, panel in design.panels {
    if panel.crease is none and design.has_size(panel) {
      layout[name] = place_front(design, panel)
      parents.push_back(name)
      break
    }
  }

  while parents.pop_front() is some(parent_name) {
    invariant is_one_piece(layout)
    invariant every name, placed in layout { is_drawn_as_designed(design, name, placed) }
    invariant every name: Name { lies_as_designed(design, layout, name) }
    invariant has_a_front(design, layout)
    invariant every name, placed in layout {
      parents.items().has(name) or has_children_of(design, layout, name, placed)
    }

    parent = layout[parent_name]
    for name, panel in design.panels {
      invariant is_one_piece(layout) and identical(layout.get(parent_name), some(parent))
      invariant every other, placed in layout { is_drawn_as_designed(design, other, placed) }
      invariant every other: Name { lies_as_designed(design, layout, other) }
      invariant has_a_front(design, layout)
      invariant every other, placed in layout {
        other == parent_name
          or parents.items().has(other)
          or has_children_of(design, layout, other, placed)
      }

      invariant every other, child in design.panels {
        _rest.has(other) or layout.has(other) or not reaches(design, child, parent_name, parent)
      }

      if layout.has(name) { continue }
      layout[name] = place_child(design, panel, parent_name, parent) else continue
      parents.push_back(name)
    }
  }

  layout
}

// The front panel has its bottom left corner at the sheet's (0, 0). Folded, it rests against the
// middle of the front of the contents, whose own corner is at (0, 0, 0).
fn place_front(design: Design, panel: Panel) -> Placed {
  proved require design.has_size(panel)
  claim is_in_front(design, result)

  (width, height) = (design.measure(panel.width), design.measure(panel.height))
  flat = Rect { x: Span.starting(0, width), y: Span.starting(0, height) }
  contents = design.contents()
  corner = Point {
    x: half(contents.x.size() - width),
    y: -half(design.board()),
    z: half(contents.z.size() - height),
  }

  Placed { flat, pose: Pose.upright(corner), hinge: none, generation: 0 }
}

// Returns none unless the panel is creased to this parent, and some of it lies along that edge.
fn place_child(design: Design, panel: Panel, parent_name: Name, parent: Placed) -> Placed? {
  claim (result is not none) == reaches(design, panel, parent_name, parent)
  claim if result is some(child) {
    child.generation == parent.generation + 1
      and child.hinge is some(hinge)
      and hinge.parent == parent_name
      and joins(hinge, parent, child)
  }

  claim if result is some(child) {
    panel.crease is some(crease) and follows_crease(design, crease, parent, child)
  }

  crease = try panel.crease
  if crease.parent != parent_name or not design.has_size(panel) { return none }

  (width, height) = (design.measure(panel.width), design.measure(panel.height))
  flat = parent.flat.beside(crease.edge, design.measure(crease.offset), width, height)
  (from, to) = try parent.flat.border_with(flat)
  pose = parent.pose.folded(crease.edge, crease.fold, from)
  Placed {
    flat,
    pose,
    hinge: Hinge { parent: parent_name, from, to },
    generation: parent.generation + 1,
  }
}

// A hole as it's drawn on the flat sheet.
pub type Cutout { pub readonly panel: Name, pub readonly flat: Rect }
  claim not @flat.is_empty()

pub type Cutouts = Map<Name, Cutout>

// The hole has its own size, is exactly its distance from its edge of the panel, and starts at its
// offset along that edge.
pub spec fn is_anchored(design: Design, hole: Hole, cut: Rect, panel: Rect) -> Bool {
  opaque
  distance = match hole.anchor.edge {
    :left => cut.x.from.units - panel.x.from.units
    :right => panel.x.to.units - cut.x.to.units
    :bottom => cut.y.from.units - panel.y.from.units
    :top => panel.y.to.units - cut.y.to.units
  }

  distance == millionths(hole.anchor.distance)
    and panel.offset_of(hole.anchor.edge, cut) == design.measure(hole.anchor.offset).units
    and cut.x.to.units - cut.x.from.units == millionths(hole.width)
    and cut.y.to.units - cut.y.from.units == millionths(hole.height)
}

pub spec fn is_cut(
  design: Design,
  layout: Layout,
  cutouts: Cutouts,
  name: Name,
  hole: Hole,
) -> Bool {
  panel = layout.get(hole.anchor.panel) else return true
  cutouts.get(name) is some(cutout)
    and cutout.panel == hole.anchor.panel
    and is_anchored(design, hole, cutout.flat, panel.flat)
}

// Places each hole whose panel is in the layout, whether or not it fits there.
pub fn cut_holes(design: Design, layout: Layout) -> Cutouts {
  claim every name, hole in design.holes { is_cut(design, layout, result, name, hole) }
  claim every name, _ in result {
    design.holes.get(name) is some(hole) and layout.has(hole.anchor.panel)
  }

  var cutouts = Cutouts()
  for name, hole in design.holes {
    invariant every other, wanted in design.holes {
      _rest.has(other) or is_cut(design, layout, cutouts, other, wanted)
    }

    panel = layout.get(hole.anchor.panel) else continue
    cutouts[name] = Cutout { panel: hole.anchor.panel, flat: place_hole(design, hole, panel.flat) }
  }

  cutouts
}

fn place_hole(design: Design, hole: Hole, panel: Rect) -> Rect {
  claim is_anchored(design, hole, result, panel)

  (distance, offset) = (in_mm(hole.anchor.distance), design.measure(hole.anchor.offset))
  panel.inset(hole.anchor.edge, distance, offset, in_mm(hole.width), in_mm(hole.height))
}
