// The two sets of coordinates that clients are sent.
import json { Json }
import ./design { Design, Name }
import ./guarantees { makes_a_carton }
import ./layout { cut_holes, lay_out, Cutouts, Layout }
import ./measuring { cartons_measure_up, measures_up }
import ./placement { hangs_in, is_one_piece }
import ./plane { Rect, Spot }
import ./space { Point, Pose }

// `folded[i]` is where `flat[i]` lands.
pub data Shape { flat: List<Spot>, folded: List<Point> }

// A crease has the name of the panel that it joins to its parent.
pub data Drawing { panels: Map<Name, Shape>, creases: Map<Name, Shape>, holes: Map<Name, Shape> }
pub Drawing is Json

// Each folded point is where its flat one lands.
pub spec fn Shape.is_folded_by(self, pose: Pose) -> Bool {
  @folded.size == @flat.size and every i, point in @folded {
    (point.x.units, point.y.units, point.z.units) == pose.landing(@flat[i])
  }
}

// The corners go counterclockwise from the bottom left.
pub spec fn Shape.outlines(self, rect: Rect, pose: Pose) -> Bool {
  opaque
  @is_folded_by(pose)
    and @flat.size == 4
    and @flat[0].x == rect.x.from == @flat[3].x
    and @flat[1].x == rect.x.to == @flat[2].x
    and @flat[0].y == rect.y.from == @flat[1].y
    and @flat[2].y == rect.y.to == @flat[3].y
}

// These three say that a part is drawn if it's in the layout, and isn't otherwise.
pub spec fn shows_panel(drawn: Shape?, layout: Layout, name: Name) -> Bool {
  panel = layout.get(name) else return drawn is none
  drawn is some(shape) and shape.outlines(panel.flat, panel.pose)
}

// Folded, a crease is where both of its panels put it.
pub spec fn shows_crease(drawn: Shape?, layout: Layout, name: Name) -> Bool {
  panel = layout.get(name) else return drawn is none
  hinge = panel.hinge else return drawn is none
  drawn is some(shape)
    and shape.flat == [hinge.from, hinge.to]
    and shape.is_folded_by(panel.pose)
    and layout.get(hinge.parent) is some(parent)
    and shape.is_folded_by(parent.pose)
}

pub spec fn shows_hole(drawn: Shape?, layout: Layout, cutouts: Cutouts, name: Name) -> Bool {
  cutout = cutouts.get(name) else return drawn is none
  drawn is some(shape)
    and layout.get(cutout.panel) is some(panel)
    and shape.outlines(cutout.flat, panel.pose)
}

pub spec fn Drawing.shows(self, layout: Layout, cutouts: Cutouts) -> Bool {
  every name: Name {
    shows_panel(@panels.get(name), layout, name)
      and shows_crease(@creases.get(name), layout, name)
      and shows_hole(@holes.get(name), layout, cutouts, name)
  }
}

pub fn draw(design: Design) -> Drawing {
  claim result.shows(lay_out(design), cut_holes(design, lay_out(design)))

  // Every accepted design makes a carton, as `problems_of` claims. So does an old revision, even if
  // it's now below the minimums, or has a blocked hole or panels that are too tight.
  claim if makes_a_carton(design, lay_out(design), cut_holes(design, lay_out(design))) {
    measures_up(design, result)
  }

  layout = lay_out(design)
  cutouts = cut_holes(design, layout)
  drawing = Drawing {
    panels: draw_panels(layout),
    creases: draw_creases(layout),
    holes: draw_holes(layout, cutouts),
  }

  prove if makes_a_carton(design, layout, cutouts) { measures_up(design, drawing) } by {
    cartons_measure_up(design, layout, cutouts, drawing)
  }

  drawing
}

fn draw_panels(layout: Layout) -> Map<Name, Shape> {
  claim every name: Name { shows_panel(result.get(name), layout, name) }

  var shapes = Map<Name, Shape>()
  for name, panel in layout { shapes[name] = outline(panel.flat, panel.pose) }
  shapes
}

fn draw_creases(layout: Layout) -> Map<Name, Shape> {
  proved require is_one_piece(layout)
  claim every name: Name { shows_crease(result.get(name), layout, name) }

  var shapes = Map<Name, Shape>()
  for name, panel in layout {
    invariant every other: Name {
      if _rest.has(other) {
        not shapes.has(other)
      } else {
        shows_crease(shapes.get(other), layout, other)
      }
    }

    prove hangs_in(layout, name)
    if panel.hinge is some(hinge) { shapes[name] = shape([hinge.from, hinge.to], panel.pose) }
  }

  shapes
}

fn draw_holes(layout: Layout, cutouts: Cutouts) -> Map<Name, Shape> {
  claim every name: Name { shows_hole(result.get(name), layout, cutouts, name) }

  var shapes = Map<Name, Shape>()
  for name, cutout in cutouts {
    shapes[name] = outline(cutout.flat, layout[cutout.panel].pose)
  }

  shapes
}

fn outline(rect: Rect, pose: Pose) -> Shape {
  claim result.outlines(rect, pose)

  shape(rect.corners(), pose)
}

fn shape(take flat: List<Spot>, pose: Pose) -> Shape {
  claim result.flat == old flat and result.is_folded_by(pose)

  folded = flat.map(spot => pose.land(spot))
  Shape { flat, folded }
}
