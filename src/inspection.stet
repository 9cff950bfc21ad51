// Decides whether a design makes a carton, and says what's wrong if it doesn't.
import ./design { Design, Name }
import ./layout { cut_holes, lay_out, Cutout, Layout, Placed }
import ./plane { Rect, Span }
import ./problem { GlueJoint, HoleInPanel, OnePanel, OpenSide, Problem, TwoHoles, TwoPanels }
import ./sizes { half, Mm }
import ./space { Block, Side }

// The most panels that a design may have, and also the most holes. Checks compare every pair.
const max_parts = 200

// A design is accepted if it has no problems.
pub fn problems_of(design: Design) -> List<Problem> {
  if design.panels.size > max_parts or design.holes.size > max_parts { return [:too_many_parts] }

  layout = lay_out(design)

  // Anything else that's wrong may only be because these panels are missing.
  unplaced = unplaced_panels(design, layout)
  if not unplaced.is_empty() { return unplaced }

  cutouts = cut_holes(design, layout)
  touching = touching_holes(cutouts)

  // Looking for board between holes that cross each other can take seconds, so glue waits until
  // they're apart.
  glue = if touching.is_empty() { missed_glue(design, layout, cutouts) } else { [] }
  flat_overlaps(layout)
    + folded_overlaps(design, layout)
    + blocking_panels(design, layout)
    + uncovered_sides(design, layout)
    + glue
    + stray_holes(design, layout, cutouts)
    + touching
}

fn unplaced_panels(design: Design, layout: Layout) -> List<Problem> {
  var problems = List<Problem>()
  for name, panel in design.panels {
    if not design.has_size(panel) {
      problems.push(:no_size(OnePanel { panel: name }))
    } else if not layout.has(name) {
      problems.push(:detached(OnePanel { panel: name }))
    }
  }

  problems
}

fn flat_overlaps(layout: Layout) -> List<Problem> {
  clashes = clashing_pairs(layout, (a, b) => a.flat.overlaps(b.flat))
  clashes.map(panels => Problem.overlap_flat(TwoPanels { panels }))
}

fn folded_overlaps(design: Design, layout: Layout) -> List<Problem> {
  clashes = clashing_pairs(layout, (a, b) => collide(a, b, design.board()))
  clashes.map(panels => Problem.overlap_folded(TwoPanels { panels }))
}

// Parallel panels each need their whole thickness. Panels at right angles may meet at the middle of
// the board, as they do at a crease, but not go through each other.
fn collide(a: Placed, b: Placed, board: Mm) -> Bool {
  if a.pose.normal() == b.pose.normal() {
    a.solid(board).overlaps(b.solid(board))
  } else {
    a.folded().overlaps(b.folded())
  }
}

fn blocking_panels(design: Design, layout: Layout) -> List<Problem> {
  var problems = List<Problem>()
  for name, panel in layout {
    if panel.solid(design.board()).overlaps(design.contents()) {
      problems.push(:blocks_contents(OnePanel { panel: name }))
    }
  }

  problems
}

fn uncovered_sides(design: Design, layout: Layout) -> List<Problem> {
  var problems = List<Problem>()
  for side in Side.all {
    outline = design.contents().seen_along(side.axis)
    gap = outline.gap(covers_of(design, layout, side)) else continue
    depth = Span.starting(level_of(design, side), 0)
    problems.push(:uncovered(OpenSide { side, gap: Block.extruded(side.axis, depth, gap) }))
  }

  problems
}

// The outlines of the panels that lie over a side of the contents.
fn covers_of(design: Design, layout: Layout, side: Side) -> List<Rect> {
  var covers = List<Rect>()
  for _, panel in layout {
    if lies_over(design, panel, side) { covers.push(panel.outline()) }
  }

  covers
}

// Flaps lie in layers, so a panel may be this many thicknesses clear of the side that it covers.
const max_layers_beneath = 3

fn lies_over(design: Design, panel: Placed, side: Side) -> Bool {
  offset = panel.level() - level_of(design, side)
  clearance = (if side.is_far { offset } else { -offset }) - half(design.board())
  panel.pose.normal() == side.axis and 0 <= clearance <= design.board() * max_layers_beneath
}

// Where a side of the contents is on its axis.
fn level_of(design: Design, side: Side) -> Mm {
  span = design.contents().along(side.axis)
  if side.is_far { span.to } else { span.from }
}

fn missed_glue(design: Design, layout: Layout, cutouts: Map<Name, Cutout>) -> List<Problem> {
  var problems = List<Problem>()
  for name, panel in design.panels {
    target = panel.glued_to else continue
    joint = GlueJoint { flap: name, panel: target }
    if glue_patch(design, layout, cutouts, joint) is none { problems.push(:glue_misses(joint)) }
  }

  problems
}

// Returns the outline of a place where the flap's face lies right against its panel's, and neither
// has a hole.
fn glue_patch(
  design: Design,
  layout: Layout,
  cutouts: Map<Name, Cutout>,
  joint: GlueJoint,
) -> Rect? {
  flap = try layout.get(joint.flap)
  target = try layout.get(joint.panel)
  if flap.pose.normal() != target.pose.normal() { return none }
  if (flap.level() - target.level()).abs() != design.board() { return none }

  var holes = List<Rect>()
  for _, cutout in cutouts {
    if cutout.panel == joint.flap { holes.push(flap.outline_of(cutout.flat)) }
    if cutout.panel == joint.panel { holes.push(target.outline_of(cutout.flat)) }
  }

  flap.outline().common(target.outline()).gap(holes)
}

// A hole has to have board all around it, or holes could cut the pattern in two.
fn stray_holes(design: Design, layout: Layout, cutouts: Map<Name, Cutout>) -> List<Problem> {
  var problems = List<Problem>()
  for name, hole in design.holes {
    fits = layout.get(hole.anchor.panel) is some(panel)
      and cutouts.get(name) is some(cutout)
      and panel.flat.surrounds(cutout.flat)
    if not fits {
      problems.push(:hole_outside(HoleInPanel { hole: name, panel: hole.anchor.panel }))
    }
  }

  problems
}

fn touching_holes(cutouts: Map<Name, Cutout>) -> List<Problem> {
  clashes = clashing_pairs(cutouts, (a, b) => a.flat.touches(b.flat))
  clashes.map(holes => Problem.holes_touch(TwoHoles { holes }))
}

// Lists each pair once, with its names in alphabetical order.
fn clashing_pairs<T>(parts: Map<Name, T>, clash: fn(T, T) -> Bool) -> List<(Name, Name)> {
  var pairs = List<(Name, Name)>()
  for first, a in parts {
    for second, b in parts {
      if first < second and clash(a, b) { pairs.push((first, second)) }
    }
  }

  pairs
}
