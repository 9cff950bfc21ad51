// Works out where each panel lies on the flat sheet, and where it lands when the sheet is folded.
import ./design { Design, Hole, Name, Panel }
import ./plane { Rect, Span, Spot }
import ./sizes { half, in_mm, Mm }
import ./space { Block, Point, Pose }

// A crease as it's drawn, along the border that a panel shares with its parent.
pub data Hinge { parent: Name, from: Spot, to: Spot }

pub data Placed { flat: Rect, pose: Pose, hinge: Hinge? }

// The middle of the folded board, which has no thickness.
pub fn Placed.folded(self) -> Block { @pose.land_rect(@flat) }

// Where that is on the axis that's perpendicular to it.
pub fn Placed.level(self) -> Mm { @folded().along(@pose.normal()).from }

// The folded panel, or a part of it, seen along that axis.
pub fn Placed.outline(self) -> Rect { @outline_of(@flat) }

pub fn Placed.outline_of(self, part: Rect) -> Rect {
  @pose.land_rect(part).seen_along(@pose.normal())
}

// The folded panel, with the board's thickness.
pub fn Placed.solid(self, board: Mm) -> Block {
  Block.extruded(@pose.normal(), Span.starting(@level() - half(board), board), @outline())
}

// Each panel comes after its parent.
pub type Layout = Map<Name, Placed>

// Places the front panel, and every panel that's joined to it by creases. The rest are left out,
// as is any that has no size.
pub fn lay_out(design: Design) -> Layout {
  var layout = Layout(), parents = Deque<(Name, Placed)>()
  for name, panel in design.panels {
    if panel.crease is none and design.has_size(panel) {
      front = place_front(design, panel)
      layout[name] = front
      parents.push_back((name, front))
      break
    }
  }

  while parents.pop_front() is some((parent_name, parent)) {
    for name, panel in design.panels {
      child = place_child(design, panel, parent_name, parent) else continue
      layout[name] = child
      parents.push_back((name, child))
    }
  }

  layout
}

// The front panel has its bottom left corner at the sheet's (0, 0). Folded, it rests against the
// middle of the front of the contents, whose own corner is at (0, 0, 0).
fn place_front(design: Design, panel: Panel) -> Placed {
  (width, height) = (design.measure(panel.width), design.measure(panel.height))
  flat = Rect { x: Span.starting(0, width), y: Span.starting(0, height) }
  contents = design.contents()
  corner = Point {
    x: half(contents.x.size() - width),
    y: -half(design.board()),
    z: half(contents.z.size() - height),
  }

  Placed { flat, pose: Pose.upright(corner), hinge: none }
}

// Returns none unless the panel is creased to this parent, and some of it lies along that edge.
fn place_child(design: Design, panel: Panel, parent_name: Name, parent: Placed) -> Placed? {
  crease = try panel.crease
  if crease.parent != parent_name or not design.has_size(panel) { return none }

  (width, height) = (design.measure(panel.width), design.measure(panel.height))
  flat = parent.flat.beside(crease.edge, design.measure(crease.offset), width, height)
  (from, to) = try parent.flat.border_with(flat)
  pose = parent.pose.folded(crease.edge, crease.fold, from)
  Placed { flat, pose, hinge: Hinge { parent: parent_name, from, to } }
}

// A hole as it's drawn on the flat sheet.
pub data Cutout { panel: Name, flat: Rect }

// Places each hole whose panel is in the layout, whether or not it fits there.
pub fn cut_holes(design: Design, layout: Layout) -> Map<Name, Cutout> {
  var cutouts = Map<Name, Cutout>()
  for name, hole in design.holes {
    panel = layout.get(hole.anchor.panel) else continue
    cutouts[name] = Cutout { panel: hole.anchor.panel, flat: place_hole(design, hole, panel.flat) }
  }

  cutouts
}

fn place_hole(design: Design, hole: Hole, panel: Rect) -> Rect {
  (distance, offset) = (in_mm(hole.anchor.distance), design.measure(hole.anchor.offset))
  panel.inset(hole.anchor.edge, distance, offset, in_mm(hole.width), in_mm(hole.height))
}
