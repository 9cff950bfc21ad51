// Decides whether a design makes a carton, and says what's wrong if it doesn't.
import ./design { Design, Name }
import ./layout { lay_out, Layout, Placed }
import ./plane { Rect, Span }
import ./problem { GlueJoint, OnePanel, OpenSide, Problem, TwoPanels }
import ./sizes { half, Mm }
import ./space { Block, Side }

// A design is accepted if it has no problems.
pub fn problems_of(design: Design) -> List<Problem> {
  layout = lay_out(design)

  // Anything else that's wrong may only be because these panels are missing.
  unplaced = unplaced_panels(design, layout)
  if not unplaced.is_empty() { return unplaced }

  flat_overlaps(layout)
    + folded_overlaps(design, layout)
    + blocking_panels(design, layout)
    + uncovered_sides(design, layout)
    + missed_glue(design, layout)
}

fn unplaced_panels(design: Design, layout: Layout) -> List<Problem> {
  var problems = List<Problem>()
  for name, panel in design.panels {
    if not design.has_size(panel) {
      problems.push(:no_size(OnePanel { panel: name }))
    } else if not layout.has(name) {
      problems.push(:detached(OnePanel { panel: name }))
    }
  }

  problems
}

fn flat_overlaps(layout: Layout) -> List<Problem> {
  clashes = clashing_pairs(layout, (a, b) => a.flat.overlaps(b.flat))
  clashes.map(panels => Problem.overlap_flat(TwoPanels { panels }))
}

fn folded_overlaps(design: Design, layout: Layout) -> List<Problem> {
  clashes = clashing_pairs(layout, (a, b) => collide(a, b, design.board()))
  clashes.map(panels => Problem.overlap_folded(TwoPanels { panels }))
}

// Parallel panels each need their whole thickness. Panels at right angles may meet at the middle of
// the board, as they do at a crease, but not go through each other.
fn collide(a: Placed, b: Placed, board: Mm) -> Bool {
  if a.pose.normal() == b.pose.normal() {
    a.solid(board).overlaps(b.solid(board))
  } else {
    a.folded().overlaps(b.folded())
  }
}

fn blocking_panels(design: Design, layout: Layout) -> List<Problem> {
  var problems = List<Problem>()
  for name, panel in layout {
    if panel.solid(design.board()).overlaps(design.contents()) {
      problems.push(:blocks_contents(OnePanel { panel: name }))
    }
  }

  problems
}

fn uncovered_sides(design: Design, layout: Layout) -> List<Problem> {
  var problems = List<Problem>()
  for side in Side.all {
    outline = design.contents().seen_along(side.axis)
    gap = outline.gap(covers_of(design, layout, side)) else continue
    depth = Span.starting(level_of(design, side), 0)
    problems.push(:uncovered(OpenSide { side, gap: Block.extruded(side.axis, depth, gap) }))
  }

  problems
}

// The outlines of the panels that lie over a side of the contents.
fn covers_of(design: Design, layout: Layout, side: Side) -> List<Rect> {
  var covers = List<Rect>()
  for _, panel in layout {
    if lies_over(design, panel, side) { covers.push(panel.outline()) }
  }

  covers
}

// Flaps lie in layers, so a panel may be this many thicknesses clear of the side that it covers.
const max_layers_beneath = 3

fn lies_over(design: Design, panel: Placed, side: Side) -> Bool {
  offset = panel.level() - level_of(design, side)
  clearance = (if side.is_far { offset } else { -offset }) - half(design.board())
  panel.pose.normal() == side.axis and 0 <= clearance <= design.board() * max_layers_beneath
}

// Where a side of the contents is on its axis.
fn level_of(design: Design, side: Side) -> Mm {
  span = design.contents().along(side.axis)
  if side.is_far { span.to } else { span.from }
}

fn missed_glue(design: Design, layout: Layout) -> List<Problem> {
  var problems = List<Problem>()
  for name, panel in design.panels {
    target = panel.glued_to else continue
    if not can_glue(design, layout, name, target) {
      problems.push(:glue_misses(GlueJoint { flap: name, panel: target }))
    }
  }

  problems
}

// Two panels can be glued if some of one's face lies right against the other's.
fn can_glue(design: Design, layout: Layout, flap_name: Name, target_name: Name) -> Bool {
  flap = layout.get(flap_name) else return false
  target = layout.get(target_name) else return false
  flap.pose.normal() == target.pose.normal()
    and (flap.level() - target.level()).abs() == design.board()
    and not flap.outline().common(target.outline()).is_empty()
}

// Lists each pair once, with its names in alphabetical order.
fn clashing_pairs<T>(parts: Map<Name, T>, clash: fn(T, T) -> Bool) -> List<(Name, Name)> {
  var pairs = List<(Name, Name)>()
  for first, a in parts {
    for second, b in parts {
      if first < second and clash(a, b) { pairs.push((first, second)) }
    }
  }

  pairs
}
