// Finds panels that take each other's space or the contents', flat or folded.
import ../design { Design, Name }
import ../faults { is_blocking, is_flat_overlap, is_folded_overlap, is_tight_pair }
import ../guarantees {
  both_claim, goes_into, is_apart_when_flat, is_apart_when_folded, is_in_board, is_in_contents,
  leaves_room_for_board, leaves_room_for_contents,
}
import ../layout { Layout, Placed }
import ../problem { OnePanel, Problem, TwoPanels }
import ../space { Axis, Block, Point }
import ./pairs { pairs_where }

pub fn flat_overlaps(layout: Layout) -> List<Problem> {
  claim result.is_empty() == is_apart_when_flat(layout)
  claim every problem: Problem { result.has(problem) == is_flat_overlap(layout, problem) }

  pairs = pairs_where(layout, (a, b) => a.flat.overlaps(b.flat))
  pairs.map(panels => Problem.overlap_flat(TwoPanels { panels }))
}

pub fn folded_overlaps(design: Design, layout: Layout) -> List<Problem> {
  claim result.is_empty() == is_apart_when_folded(design, layout)
  claim every problem: Problem {
    result.has(problem) == is_folded_overlap(design, layout, problem)
  }

  bodies = bodies_of(design, layout)
  prove every first, a in layout {
    every second, b in layout {
      bodies[first].collides_with(bodies[second])
        == any point: Point { both_claim(design, a, b, point) }
    }
  } by {
    collisions_are_exact(design, a, b, bodies[first], bodies[second])
  }

  pairs = pairs_where(bodies, (a, b) => a.collides_with(b))

  // The claims are proved without this step, but only by a long search.
  prove every problem: Problem {
    if is_folded_overlap(design, layout, problem) {
      problem is :overlap_folded(named) and pairs.has(named.panels)
    }
  }

  pairs.map(panels => Problem.overlap_folded(TwoPanels { panels }))
}

pub fn tight_pairs(design: Design, layout: Layout) -> List<Problem> {
  claim result.is_empty() == leaves_room_for_board(design, layout)
  claim every problem: Problem {
    result.has(problem) == is_tight_pair(design, layout, problem)
  }

  bodies = bodies_of(design, layout)
  prove every first, a in layout {
    every second, b in layout {
      bodies[first].enters(bodies[second]) == any point: Point { goes_into(design, a, b, point) }
    }
  } by {
    entering_is_exact(design, a, b, bodies[first], bodies[second])
  }

  pairs = pairs_where(bodies, (a, b) => a.enters(b) or b.enters(a))
  prove every problem: Problem {
    if is_tight_pair(design, layout, problem) {
      problem is :too_tight(named) and pairs.has(named.panels)
    }
  }

  pairs.map(panels => Problem.too_tight(TwoPanels { panels }))
}

pub fn blocking_panels(design: Design, layout: Layout) -> List<Problem> {
  claim result.is_empty() == leaves_room_for_contents(design, layout)
  claim every problem: Problem { result.has(problem) == is_blocking(design, layout, problem) }

  var problems = List<Problem>()
  for name, panel in layout {
    invariant every problem: Problem {
      problems.has(problem)
        == (is_blocking(design, layout, problem)
          and problem is :blocks_contents(named)
          and not _rest.has(named.panel))
    }

    if enters_contents(design, panel) { problems.push(:blocks_contents(OnePanel { panel: name })) }
  }

  problems
}

fn enters_contents(design: Design, panel: Placed) -> Bool {
  claim result == any point: Point {
    is_in_contents(design, point) and is_in_board(design, panel, point)
  }

  (solid, contents) = (panel.solid(design.board()), design.contents())
  prove if solid.overlaps(contents) {
    is_in_contents(design, solid.meeting(contents)) and solid.covers(solid.meeting(contents))
  }

  solid.overlaps(contents)
}

// The space that a folded panel takes, without its thickness and with it.
data Body { normal: Axis, middle: Block, solid: Block }

fn bodies_of(design: Design, layout: Layout) -> Map<Name, Body> {
  claim every name, _ in result { layout.has(name) }
  claim every name, panel in layout {
    result.get(name) is some(body) and is_body_of(design, body, panel)
  }

  var bodies = Map<Name, Body>()
  for name, panel in layout {
    invariant every done, placed in layout {
      _rest.has(done) or (bodies.get(done) is some(body) and is_body_of(design, body, placed))
    }

    bodies[name] = Body.of(design, panel)
  }

  bodies
}

fn Body.of(design: Design, panel: Placed) -> Body {
  claim is_body_of(design, result, panel)

  Body { normal: panel.pose.normal(), middle: panel.folded(), solid: panel.solid(design.board()) }
}

// Parallel panels each need their whole thickness. Panels at right angles may meet at the middle of
// the board, as they do at a crease, but not go through each other.
fn Body.collides_with(self, other: Body) -> Bool {
  if @normal == other.normal {
    @solid.overlaps(other.solid)
  } else {
    @middle.overlaps(other.middle)
  }
}

// Its middle may touch the other's face, or lie along the other's border as it does at a crease.
fn Body.enters(self, other: Body) -> Bool {
  @normal != other.normal and @middle.overlaps(other.solid)
}

spec fn is_body_of(design: Design, body: Body, panel: Placed) -> Bool {
  opaque
  body.normal == panel.pose.normal()
    and body.is_whole()
    and body.middle.along(body.normal).from.units == panel.pose.level()
    and body.solid.seen_along(body.normal) == body.middle.seen_along(body.normal)
    and every point: Point {
      is_in_board(design, panel, point) == body.solid.covers(point)
        and panel.pose.is_over(panel.flat, point)
          == body.middle.seen_along(body.normal).covers(point.seen_along(body.normal))
        and every axis: Axis {
          panel.pose.straddles(panel.flat, point, axis)
            == body.middle.straddles(body.normal, point, axis)
        }
    }
}

spec fn Body.is_whole(self) -> Bool {
  @solid.covers(@solid.lowest_corner())
    and @middle.along(@normal).from == @middle.along(@normal).to
    and not @middle.seen_along(@normal).is_empty()
}

proof fn collisions_are_exact(design: Design, a: Placed, b: Placed, first: Body, second: Body) {
  require is_body_of(design, first, a), is_body_of(design, second, b)
  claim first.collides_with(second) == any point: Point { both_claim(design, a, b, point) }

  if first.collides_with(second) {
    if first.normal == second.normal {
      prove both_claim(design, a, b, first.solid.meeting(second.solid))
    } else {
      prove both_claim(design, a, b, first.middle.meeting(second.middle))
    }
  }
}

proof fn entering_is_exact(design: Design, a: Placed, b: Placed, first: Body, second: Body) {
  require is_body_of(design, first, a), is_body_of(design, second, b)
  claim first.enters(second) == any point: Point { goes_into(design, a, b, point) }

  if first.enters(second) {
    prove goes_into(design, a, b, first.middle.meeting(second.solid))
  }
}
