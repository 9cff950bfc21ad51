// What it means for a layout to follow its design. layout.stet claims these.
import ./design { Crease, Design, Hole, Name, Panel }
import ./layout { Cutouts, Hinge, Layout, Placed }
import ./plane { Rect, Spot }
import ./sizes { millionths }

// The layout follows its design. It may still leave some panels out.
pub spec fn is_layout_of(design: Design, layout: Layout) -> Bool {
  is_one_piece(layout)
    and (every name, placed in layout { has_its_size_and_parent(design, name, placed) })
    and every name: Name { is_in_its_place(design, layout, name) }
}

// All that `is_layout_of` says of one panel, for a proof that needs it of that one.
pub spec fn follows_design(design: Design, layout: Layout, name: Name) -> Bool {
  placed = layout.get(name) else return true
  hangs_in(layout, name)
    and has_its_size_and_parent(design, name, placed)
    and is_in_its_place(design, layout, name)
}

// Every panel but one is hinged to a panel that's nearer to that one.
pub spec fn is_one_piece(layout: Layout) -> Bool {
  (every name: Name { hangs_in(layout, name) }) and every a: Name {
    every b: Name {
      if is_root(layout, a) and is_root(layout, b) { a == b }
    }
  }
}

spec fn is_root(layout: Layout, name: Name) -> Bool {
  layout.get(name) is some(panel) and panel.hinge is none
}

pub spec fn hangs_in(layout: Layout, name: Name) -> Bool {
  panel = layout.get(name) else return true
  hinge = panel.hinge else return true
  parent = layout.get(hinge.parent) else return false
  parent.generation < panel.generation and joins(hinge, parent, panel)
}

// The hinge has some length, belongs to both panels, and isn't torn apart by folding them.
pub spec fn joins(hinge: Hinge, a: Placed, b: Placed) -> Bool {
  opaque
  hinge.from != hinge.to
    and a.flat.has(hinge.from)
    and a.flat.has(hinge.to)
    and b.flat.has(hinge.from)
    and b.flat.has(hinge.to)
    and a.pose.agrees_with(b.pose, hinge.from)
    and a.pose.agrees_with(b.pose, hinge.to)
    and a.pose.normal() != b.pose.normal()
}

// The panel has the size that its formulas give, and hangs from the parent that its crease names.
pub spec fn has_its_size_and_parent(design: Design, name: Name, placed: Placed) -> Bool {
  design.panels.get(name) is some(panel)
    and 0 < placed.flat.x.to - placed.flat.x.from == design.measure(panel.width)
    and 0 < placed.flat.y.to - placed.flat.y.from == design.measure(panel.height)
    and placed.hinge?.parent == panel.crease?.parent
}

// The panel is the front, or else it lies where its crease says, both flat and folded.
pub spec fn is_in_its_place(design: Design, layout: Layout, name: Name) -> Bool {
  placed = layout.get(name) else return true
  panel = design.panels.get(name) else return false
  crease = panel.crease else return is_in_front(design, placed)
  parent = layout.get(crease.parent) else return false
  follows_crease(design, crease, parent, placed)
}

// It starts at the sheet's (0, 0), and stands upright, at the design's offset from resting against
// the middle of the contents' front.
pub spec fn is_in_front(design: Design, panel: Placed) -> Bool {
  opaque
  (left, near, bottom) = panel.pose.landing(Spot { x: panel.flat.x.from, y: panel.flat.y.from })
  (right, far, top) = panel.pose.landing(Spot { x: panel.flat.x.to, y: panel.flat.y.to })
  offset = design.front_offset
  panel.flat.x.from == 0
    and panel.flat.y.from == 0
    and panel.pose.is_upright()
    and left + right == millionths(design.inside.length) + 2 * design.measure(offset.x).units
    and bottom + top == millionths(design.inside.depth) + 2 * design.measure(offset.z).units
    and near + far == -millionths(design.thickness) + 2 * design.measure(offset.y).units
}

pub spec fn follows_crease(design: Design, crease: Crease, parent: Placed, child: Placed) -> Bool {
  opaque
  parent.flat.borders(crease.edge, child.flat)
    and parent.flat.offset_of(crease.edge, child.flat) == design.measure(crease.offset).units
    and parent.pose.turns_into(child.pose, crease.edge, crease.fold)
    and child.hinge is some(hinge)
    and is_whole_border(hinge, parent.flat, child.flat)
}

// If the panel has a hinge, that's all that it shares with its parent.
pub spec fn has_whole_hinge(layout: Layout, panel: Placed) -> Bool {
  hinge = panel.hinge else return true
  layout.get(hinge.parent) is some(parent)
    and joins(hinge, parent, panel)
    and is_whole_border(hinge, parent.flat, panel.flat)
}

// The hinge runs along all that the two panels have in common, and no further.
spec fn is_whole_border(hinge: Hinge, a: Rect, b: Rect) -> Bool {
  every spot: Spot {
    (a.has(spot) and b.has(spot))
      == (hinge.from.x <= spot.x <= hinge.to.x and hinge.from.y <= spot.y <= hinge.to.y)
  }
}

// The panel has a size, and its crease puts some of its length along the parent's edge.
pub spec fn reaches(design: Design, panel: Panel, parent_name: Name, parent: Placed) -> Bool {
  opaque
  crease = panel.crease else return false
  (length, room) = match crease.edge {
    :left | :right => (design.measure(panel.height), parent.flat.y)
    :bottom | :top => (design.measure(panel.width), parent.flat.x)
  }

  crease.parent == parent_name
    and design.has_size(panel)
    and -length.units < design.measure(crease.offset).units < room.to.units - room.from.units
}

// Every panel that reaches this one is in the layout.
pub spec fn has_children_of(
  design: Design,
  layout: Layout,
  parent_name: Name,
  parent: Placed,
) -> Bool {
  every name, panel in design.panels {
    if reaches(design, panel, parent_name, parent) { layout.has(name) }
  }
}

// If any panel could be the front, one is.
pub spec fn has_a_front(design: Design, layout: Layout) -> Bool {
  every _, panel in design.panels {
    if panel.crease is none and design.has_size(panel) {
      any name: Name { is_root(layout, name) }
    }
  }
}

// The hole has its own size, is exactly its distance from its edge of the panel, and starts at its
// offset along that edge.
pub spec fn is_anchored(design: Design, hole: Hole, cut: Rect, panel: Rect) -> Bool {
  opaque
  distance = match hole.anchor.edge {
    :left => cut.x.from.units - panel.x.from.units
    :right => panel.x.to.units - cut.x.to.units
    :bottom => cut.y.from.units - panel.y.from.units
    :top => panel.y.to.units - cut.y.to.units
  }

  distance == millionths(hole.anchor.distance)
    and panel.offset_of(hole.anchor.edge, cut) == design.measure(hole.anchor.offset).units
    and cut.x.to.units - cut.x.from.units == millionths(hole.width)
    and cut.y.to.units - cut.y.from.units == millionths(hole.height)
}

// The hole is cut where it belongs, unless its panel isn't in the layout.
pub spec fn is_cut(
  design: Design,
  layout: Layout,
  cutouts: Cutouts,
  name: Name,
  hole: Hole,
) -> Bool {
  panel = layout.get(hole.anchor.panel) else return true
  cutouts.get(name) is some(cutout)
    and cutout.panel == hole.anchor.panel
    and is_anchored(design, hole, cutout.flat, panel.flat)
}
