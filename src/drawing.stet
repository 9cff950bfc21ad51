// The two sets of coordinates that clients are sent.
import json { Json }
import ./design { Design, Name }
import ./layout { cut_holes, lay_out }
import ./plane { Spot }
import ./space { Point, Pose }

// `folded[i]` is where `flat[i]` lands.
pub data Shape { flat: List<Spot>, folded: List<Point> }

// A crease has the name of the panel that it joins to its parent.
pub data Drawing { panels: Map<Name, Shape>, creases: Map<Name, Shape>, holes: Map<Name, Shape> }
pub Drawing is Json

pub fn draw(design: Design) -> Drawing {
  layout = lay_out(design)
  var drawing = Drawing { panels: Map(), creases: Map(), holes: Map() }
  for name, panel in layout {
    drawing.panels[name] = shape(panel.flat.corners(), panel.pose)
    if panel.hinge is some(hinge) {
      drawing.creases[name] = shape([hinge.from, hinge.to], panel.pose)
    }
  }

  for name, cutout in cut_holes(design, layout) {
    drawing.holes[name] = shape(cutout.flat.corners(), layout[cutout.panel].pose)
  }

  drawing
}

fn shape(take flat: List<Spot>, pose: Pose) -> Shape {
  folded = flat.map(spot => pose.land(spot))
  Shape { flat, folded }
}
