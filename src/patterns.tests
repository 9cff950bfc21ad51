// Generated patterns whose sizes are a few whole millimetres, for comparing dies with plain models.
import ./design { Anchor, Crease, Design, Hole, Name, Panel }
import ./layout { lay_out }
import ./plane { Edge }
import ./samples { carton }
import ./sizes { Formula }
import ./space { Fold }

pub fn fixed(size: Str) -> Formula { Formula.read(size) else panic("it's valid") }

pub type Cells = Int where 1 <= it <= 4
pub type Shift = Int where -3 <= it <= 3

pub data Flap {
  parent: u8,
  edge: Edge,
  offset: Shift,
  width: Cells,
  height: Cells,
  fold: Fold,
  has_hole: Bool,
}

pub type Flaps = List<Flap> where it.size <= 20

fn whole(size: Int) -> Formula { fixed("{size}") }

// Leaves out each flap that would miss its parent, or overlap another panel.
pub fn pattern_of(flaps: [Flap]) -> Design {
  var design = Design { ..carton(), panels: Map(), holes: Map() }
  design.panels["front"] = Panel { width: whole(4), height: whole(3) }
  for i, flap in flaps {
    name: Name = "{i}"
    parent = design.panels.keys()[Int(flap.parent) % design.panels.size]
    crease = Crease { parent, edge: flap.edge, offset: whole(flap.offset), fold: flap.fold }
    design.panels[name] = Panel { width: whole(flap.width), height: whole(flap.height), crease }

    layout = lay_out(design)
    if not (layout.get(name) is some(placed)
        and layout.all((other, panel) => other == name or not panel.flat.overlaps(placed.flat))) {
      _ = design.panels.swap_remove(name)
    } else if flap.has_hole and flap.width >= 3 and flap.height >= 3 {
      anchor = Anchor { panel: name, edge: :left, distance: 1, offset: whole(1) }
      design.holes[name] = Hole { width: 1, height: 1, anchor }
    }
  }

  design
}
