// Decides whether a design makes a carton, and says what's wrong if it doesn't.
import ./blank { blank_of }
import ./design { Design, Name }
import ./faults {
  could_be_front, has_a_rival, is_bare, is_blocked_hole, is_blocking, is_close_pair,
  is_flat_overlap, is_folded_overlap, is_in_last_stage, is_laid_out, is_missed_glue, is_open_side,
  is_oversize, is_real, is_short_crease, is_stray_hole, is_thin_rim, is_tight_pair, is_too_large,
  is_touching, is_unplaced, is_weak_glue, is_weakness, names_every_fault, names_side,
}
import ./guarantees {
  blocks_at, both_claim, fits_its_sheet, goes_into, hangs_firmly, has_board_around_holes,
  has_board_between_holes, has_long_creases, has_wide_rim, has_wide_rims, is_apart_when_flat,
  is_apart_when_folded, is_closed_on, is_firmly_glued, is_glued, is_in_board, is_in_contents,
  is_sturdy, is_wall, keeps_holes_apart, keeps_holes_open, leaves_room_for_board,
  leaves_room_for_contents, makes_a_carton, meet_at, meet_over, places_every_panel,
}
import ./layout { cut_holes, lay_out, Cutouts, Layout, Placed }
import ./placement {
  hangs_in, has_whole_hinge, is_drawn_as_designed, is_one_piece, lies_as_designed,
}
import ./plane { Rect, Span, Spot }
import ./problem {
  BlockedHole, GlueJoint, HoleInPanel, OnePanel, OpenSide, Oversize, Problem, SheetSize, TwoHoles,
  TwoPanels,
}
import ./sizes { half, in_mm, Mm }
import ./space { Axis, Block, Point, Side }

part obstructions, weaknesses

// The most panels that a design may have, and also the most holes. Checks compare every pair.
const max_parts = 200

// A design is accepted if it has no problems.
pub fn problems_of(design: Design) -> List<Problem> {
  claim if result.is_empty() {
    places_every_panel(design, lay_out(design)) and is_one_piece(lay_out(design))
  }

  claim if result.is_empty() { is_apart_when_flat(lay_out(design)) }
  claim if result.is_empty() { is_apart_when_folded(design, lay_out(design)) }
  claim if result.is_empty() { leaves_room_for_contents(design, lay_out(design)) }
  claim if result.is_empty() {
    every side: Side { is_closed_on(design, lay_out(design), side) }
  }

  claim if result.is_empty() {
    is_glued(design, lay_out(design), cut_holes(design, lay_out(design)))
  }

  claim if result.is_empty() {
    has_board_around_holes(design, lay_out(design), cut_holes(design, lay_out(design)))
  }

  claim if result.is_empty() { has_board_between_holes(cut_holes(design, lay_out(design))) }
  claim if result.is_empty() {
    is_sturdy(design, lay_out(design), cut_holes(design, lay_out(design)))
  }

  claim if result.is_empty() {
    keeps_holes_open(design, lay_out(design), cut_holes(design, lay_out(design)))
  }

  claim if result.is_empty() { leaves_room_for_board(design, lay_out(design)) }
  claim if result.is_empty() { fits_its_sheet(design, lay_out(design)) }

  // No design is held without cause, and nothing is named falsely.
  claim if not is_too_large(design)
      and makes_a_carton(design, lay_out(design), cut_holes(design, lay_out(design)))
      and is_sturdy(design, lay_out(design), cut_holes(design, lay_out(design)))
      and keeps_holes_open(design, lay_out(design), cut_holes(design, lay_out(design)))
      and leaves_room_for_board(design, lay_out(design))
      and fits_its_sheet(design, lay_out(design)) {
    result.is_empty()
  }

  claim every problem in result {
    is_real(design, lay_out(design), cut_holes(design, lay_out(design)), problem)
  }

  // Nothing is left out, except for what waits until an earlier stage is right.
  claim if is_too_large(design) { result == [:too_many_parts] }
  claim if not is_too_large(design) {
    every problem: Problem {
      if is_unplaced(design, lay_out(design), problem) { result.has(problem) }
    }
  }

  claim if is_laid_out(design, lay_out(design)) {
    names_every_fault(design, lay_out(design), cut_holes(design, lay_out(design)), result)
  }

  // The last stage's problems are named only if there's no other, and then all of them are.
  claim if not is_too_large(design)
      and makes_a_carton(design, lay_out(design), cut_holes(design, lay_out(design))) {
    every problem: Problem {
      result.has(problem)
        == is_in_last_stage(design, lay_out(design), cut_holes(design, lay_out(design)), problem)
    }
  } else {
    every problem in result {
      not is_in_last_stage(design, lay_out(design), cut_holes(design, lay_out(design)), problem)
    }
  }

  if design.panels.size > max_parts or design.holes.size > max_parts { return [:too_many_parts] }

  layout = lay_out(design)

  // Anything else that's wrong may only be because these panels are missing.
  unplaced = unplaced_panels(design, layout)
  if not unplaced.is_empty() { return unplaced }

  cutouts = cut_holes(design, layout)
  faults = faults_of(design, layout, cutouts)
  if not faults.is_empty() { return faults }

  prove every name, panel in layout { has_whole_hinge(layout, panel) } by {
    prove hangs_in(layout, name)
      and lies_as_designed(design, layout, name)
      and is_drawn_as_designed(design, name, panel)
  }

  oversize_blank(design, layout)
    + weaknesses_of(design, layout, cutouts)
    + blocked_holes(design, layout, cutouts)
    + tight_pairs(design, layout)
}

// A design that has passed. A proof about a change to the store doesn't know what was checked
// before the change began, but it does know this type's claim.
pub type Passed { pub readonly design: Design }
  claim problems_of(@design).is_empty()

pub type Finding = passed(Passed) | refused(List<Problem>)

pub fn inspect(design: Design) -> Finding {
  claim match result {
    :passed(passed) => identical(passed.design, design)
    :refused(problems) => problems == problems_of(design) and not problems.is_empty()
  }

  problems = problems_of(design)
  if problems.is_empty() { :passed(Passed { design }) } else { :refused(problems) }
}

fn unplaced_panels(design: Design, layout: Layout) -> List<Problem> {
  proved require every name, placed in layout { is_drawn_as_designed(design, name, placed) }
  proved require is_one_piece(layout)

  claim result.is_empty() == places_every_panel(design, layout)
  claim every problem: Problem { result.has(problem) == is_unplaced(design, layout, problem) }

  is_front_in_doubt = has_several_fronts(design)
  var problems = List<Problem>()
  for name, panel in design.panels {
    invariant every problem: Problem {
      problems.has(problem)
        == (is_unplaced(design, layout, problem)
          and problem is :no_size(named) | :several_fronts(named) | :detached(named)
          and not _rest.has(named.panel))
    }

    if not design.has_size(panel) {
      problems.push(:no_size(OnePanel { panel: name }))
    } else if is_front_in_doubt {
      if panel.crease is none { problems.push(:several_fronts(OnePanel { panel: name })) }
    } else if not layout.has(name) {
      problems.push(:detached(OnePanel { panel: name }))
    }
  }

  // Each panel that's left out is named, unless the rivals for the front are.
  prove every name: Name {
    if has_a_rival(design, name) { problems.has(:several_fronts(OnePanel { panel: name })) }
  }

  prove if is_front_in_doubt { not problems.is_empty() }
  prove every name, _ in design.panels {
    is_front_in_doubt
      or layout.has(name)
      or problems.has(:no_size(OnePanel { panel: name }))
      or problems.has(:detached(OnePanel { panel: name }))
  }

  problems
}

fn has_several_fronts(design: Design) -> Bool {
  claim result == any name: Name { has_a_rival(design, name) }

  var front: Name? = none
  for name, panel in design.panels {
    invariant every other: Name {
      (front == some(other)) == (could_be_front(design, other) and not _rest.has(other))
    }

    if panel.crease is none and design.has_size(panel) {
      if front is not none { return true }
      front = name
    }
  }

  false
}

fn faults_of(design: Design, layout: Layout, cutouts: Cutouts) -> List<Problem> {
  claim every problem in result {
    is_real(design, layout, cutouts, problem)
      and not is_in_last_stage(design, layout, cutouts, problem)
  }

  claim names_every_fault(design, layout, cutouts, result)
  claim if makes_a_carton(design, layout, cutouts) { result.is_empty() }
  claim if result.is_empty() and places_every_panel(design, layout) and is_one_piece(layout) {
    makes_a_carton(design, layout, cutouts)
  }

  touching = touching_holes(cutouts)

  // Looking for board between holes that cross each other can take seconds, so glue waits until
  // they're apart.
  glue = if touching.is_empty() { missed_glue(design, layout, cutouts) } else { [] }
  flat_overlaps(layout)
    + folded_overlaps(design, layout)
    + blocking_panels(design, layout)
    + uncovered_sides(design, layout)
    + glue
    + stray_holes(design, layout, cutouts)
    + touching
}

fn flat_overlaps(layout: Layout) -> List<Problem> {
  claim result.is_empty() == is_apart_when_flat(layout)
  claim every problem: Problem { result.has(problem) == is_flat_overlap(layout, problem) }

  clashes = clashing_pairs(layout, (a, b) => a.flat.overlaps(b.flat))
  clashes.map(panels => Problem.overlap_flat(TwoPanels { panels }))
}

fn folded_overlaps(design: Design, layout: Layout) -> List<Problem> {
  claim result.is_empty() == is_apart_when_folded(design, layout)
  claim every problem: Problem {
    result.has(problem) == is_folded_overlap(design, layout, problem)
  }

  bodies = bodies_of(design, layout)
  prove every first, a in layout {
    every second, b in layout {
      bodies[first].collides_with(bodies[second])
        == any point: Point { both_claim(design, a, b, point) }
    }
  } by {
    collisions_are_exact(design, a, b, bodies[first], bodies[second])
  }

  clashes = clashing_pairs(bodies, (a, b) => a.collides_with(b))

  // The claims are proved without this step, but only by a long search.
  prove every problem: Problem {
    if is_folded_overlap(design, layout, problem) {
      problem is :overlap_folded(named) and clashes.has(named.panels)
    }
  }

  clashes.map(panels => Problem.overlap_folded(TwoPanels { panels }))
}

// The space that a folded panel takes, without its thickness and with it.
data Body { normal: Axis, middle: Block, solid: Block }

fn bodies_of(design: Design, layout: Layout) -> Map<Name, Body> {
  claim every name, _ in result { layout.has(name) }
  claim every name, panel in layout {
    result.get(name) is some(body) and is_body_of(design, body, panel)
  }

  var bodies = Map<Name, Body>()
  for name, panel in layout {
    invariant every done, placed in layout {
      _rest.has(done) or (bodies.get(done) is some(body) and is_body_of(design, body, placed))
    }

    bodies[name] = Body.of(design, panel)
  }

  bodies
}

fn Body.of(design: Design, panel: Placed) -> Body {
  claim is_body_of(design, result, panel)

  Body { normal: panel.pose.normal(), middle: panel.folded(), solid: panel.solid(design.board()) }
}

spec fn is_body_of(design: Design, body: Body, panel: Placed) -> Bool {
  opaque
  body.normal == panel.pose.normal()
    and body.is_whole()
    and body.middle.along(body.normal).from.units == panel.pose.level()
    and body.solid.seen_along(body.normal) == body.middle.seen_along(body.normal)
    and every point: Point {
      is_in_board(design, panel, point) == body.solid.covers(point)
        and panel.pose.is_over(panel.flat, point)
          == body.middle.seen_along(body.normal).covers(point.seen_along(body.normal))
        and every axis: Axis {
          panel.pose.straddles(panel.flat, point, axis)
            == body.middle.straddles(body.normal, point, axis)
        }
    }
}

spec fn Body.is_whole(self) -> Bool {
  @solid.covers(@solid.lowest_corner())
    and @middle.along(@normal).from == @middle.along(@normal).to
    and not @middle.seen_along(@normal).is_empty()
}

proof fn collisions_are_exact(design: Design, a: Placed, b: Placed, first: Body, second: Body) {
  require is_body_of(design, first, a), is_body_of(design, second, b)
  claim first.collides_with(second) == any point: Point { both_claim(design, a, b, point) }

  if first.collides_with(second) {
    if first.normal == second.normal {
      prove both_claim(design, a, b, first.solid.meeting(second.solid))
    } else {
      prove both_claim(design, a, b, first.middle.meeting(second.middle))
    }
  }
}

// Parallel panels each need their whole thickness. Panels at right angles may meet at the middle of
// the board, as they do at a crease, but not go through each other.
fn Body.collides_with(self, other: Body) -> Bool {
  if @normal == other.normal {
    @solid.overlaps(other.solid)
  } else {
    @middle.overlaps(other.middle)
  }
}

fn blocking_panels(design: Design, layout: Layout) -> List<Problem> {
  claim result.is_empty() == leaves_room_for_contents(design, layout)
  claim every problem: Problem { result.has(problem) == is_blocking(design, layout, problem) }

  var problems = List<Problem>()
  for name, panel in layout {
    invariant every problem: Problem {
      problems.has(problem)
        == (is_blocking(design, layout, problem)
          and problem is :blocks_contents(named)
          and not _rest.has(named.panel))
    }

    if blocks_contents(design, panel) { problems.push(:blocks_contents(OnePanel { panel: name })) }
  }

  problems
}

fn blocks_contents(design: Design, panel: Placed) -> Bool {
  claim result == any point: Point {
    is_in_contents(design, point) and is_in_board(design, panel, point)
  }

  (solid, contents) = (panel.solid(design.board()), design.contents())
  prove if solid.overlaps(contents) {
    is_in_contents(design, solid.meeting(contents)) and solid.covers(solid.meeting(contents))
  }

  solid.overlaps(contents)
}

fn uncovered_sides(design: Design, layout: Layout) -> List<Problem> {
  claim every side: Side {
    is_closed_on(design, layout, side) or names_side(result, side)
  }

  claim every problem in result { is_open_side(design, layout, problem) }

  var problems = List<Problem>()
  for side in Side.all {
    invariant every problem in problems { is_open_side(design, layout, problem) }

    gap = gap_on(design, layout, side) else continue
    depth = Span.starting(level_of(design, side), 0)
    problems.push(:uncovered(OpenSide { side, gap: Block.extruded(side.axis, depth, gap) }))
  }

  problems
}

fn gap_on(design: Design, layout: Layout, side: Side) -> Rect? {
  claim (result is none) == is_closed_on(design, layout, side)
  claim if result is some(gap) { is_bare(design, layout, side, gap) }

  outline = design.contents().seen_along(side.axis)
  gap = try outline.gap(covers_of(design, layout, side))
  spec corner = Block.extruded(side.axis, Span { from: 0, to: 0 }, gap).lowest_corner()
  prove gap.covers(corner.seen_along(side.axis)) and is_in_contents(design, corner)
  gap
}

// The outlines of the panels that lie over a side of the contents.
fn covers_of(design: Design, layout: Layout, side: Side) -> List<Rect> {
  claim every point: Point {
    every cover in result {
      if cover.covers(point.seen_along(side.axis)) {
        any _, panel in layout {
          is_wall(design, panel, side) and panel.pose.is_over(panel.flat, point)
        }
      }
    }
  }

  claim every _, panel in layout {
    if is_wall(design, panel, side) {
      any cover in result {
        every point: Point {
          cover.covers(point.seen_along(side.axis)) == panel.pose.is_over(panel.flat, point)
        }
      }
    }
  }

  var covers = List<Rect>()
  for _, panel in layout {
    if lies_over(design, panel, side) { covers.push(panel.outline()) }
  }

  covers
}

// Flaps lie in layers, so a panel may be this many thicknesses clear of the side that it covers.
const max_layers_beneath = 3

fn lies_over(design: Design, panel: Placed, side: Side) -> Bool {
  claim result == is_wall(design, panel, side)

  offset = panel.level() - level_of(design, side)
  clearance = (if side.is_far { offset } else { -offset }) - half(design.board())
  panel.pose.normal() == side.axis and 0 <= clearance <= design.board() * max_layers_beneath
}

// Where a side of the contents is on its axis.
fn level_of(design: Design, side: Side) -> Mm {
  span = design.contents().along(side.axis)
  if side.is_far { span.to } else { span.from }
}

fn missed_glue(design: Design, layout: Layout, cutouts: Cutouts) -> List<Problem> {
  claim result.is_empty() == is_glued(design, layout, cutouts)
  claim every problem: Problem {
    result.has(problem) == is_missed_glue(design, layout, cutouts, problem)
  }

  var problems = List<Problem>()
  for name, panel in design.panels {
    invariant every problem: Problem {
      problems.has(problem)
        == (is_missed_glue(design, layout, cutouts, problem)
          and problem is :glue_misses(named)
          and not _rest.has(named.flap))
    }

    target = panel.glued_to else continue
    joint = GlueJoint { flap: name, panel: target }
    if glue_point(design, layout, cutouts, joint) is none { problems.push(:glue_misses(joint)) }
  }

  problems
}

// Returns a point that's in line with where the flap's face lies right against its panel's, and
// neither has a hole.
fn glue_point(design: Design, layout: Layout, cutouts: Cutouts, joint: GlueJoint) -> Point? {
  claim if result is some(point) {
    meet_at(design, layout, cutouts, joint.flap, joint.panel, point)
  }

  claim if result is none {
    every point: Point {
      not meet_at(design, layout, cutouts, joint.flap, joint.panel, point)
    }
  }

  contact = try contact_at(design, layout, cutouts, joint)
  patch = try contact.area.gap(contact.holes)
  Block.extruded(contact.normal, Span { from: 0, to: 0 }, patch).lowest_corner()
}

// Where a flap and its panel lie face to face, and the holes of both, all seen along `normal`.
data Contact { normal: Axis, area: Rect, holes: List<Rect> }

// Returns none unless the two are parallel, and one thickness apart.
fn contact_at(design: Design, layout: Layout, cutouts: Cutouts, joint: GlueJoint) -> Contact? {
  claim every point: Point {
    meet_at(design, layout, cutouts, joint.flap, joint.panel, point)
      == (result is some(contact)
        and contact.area.covers(point.seen_along(contact.normal))
        and every hole in contact.holes { not hole.covers(point.seen_along(contact.normal)) })
  }

  claim if result is some(contact) {
    layout.get(joint.flap)?.pose.normal() == some(contact.normal)
      and every hole in contact.holes { not hole.is_empty() }
  }

  flap = try layout.get(joint.flap)
  target = try layout.get(joint.panel)
  if flap.pose.normal() != target.pose.normal() { return none }
  if (flap.level() - target.level()).abs() != design.board() { return none }

  Contact {
    normal: flap.pose.normal(),
    area: flap.outline().common(target.outline()),
    holes: holes_in(cutouts, joint.flap, flap) + holes_in(cutouts, joint.panel, target),
  }
}

// The outlines of a folded panel's holes.
fn holes_in(cutouts: Cutouts, name: Name, panel: Placed) -> List<Rect> {
  claim every point: Point {
    every _, cutout in cutouts {
      if cutout.panel == name and panel.pose.is_over(cutout.flat, point) {
        any hole in result { hole.covers(point.seen_along(panel.pose.normal())) }
      }
    }
  }

  claim every point: Point {
    every hole in result {
      if hole.covers(point.seen_along(panel.pose.normal())) {
        any _, cutout in cutouts {
          cutout.panel == name and panel.pose.is_over(cutout.flat, point)
        }
      }
    }
  }

  claim every hole in result { not hole.is_empty() }

  var holes = List<Rect>()
  for _, cutout in cutouts {
    if cutout.panel == name { holes.push(panel.outline_of(cutout.flat)) }
  }

  holes
}

// A hole has to have board all around it, or holes could cut the pattern in two.
fn stray_holes(design: Design, layout: Layout, cutouts: Cutouts) -> List<Problem> {
  claim result.is_empty() == has_board_around_holes(design, layout, cutouts)
  claim every problem: Problem {
    result.has(problem) == is_stray_hole(design, layout, cutouts, problem)
  }

  var problems = List<Problem>()
  for name, hole in design.holes {
    invariant every problem: Problem {
      problems.has(problem)
        == (is_stray_hole(design, layout, cutouts, problem)
          and problem is :hole_outside(named)
          and not _rest.has(named.hole))
    }

    fits = layout.get(hole.anchor.panel) is some(panel)
      and cutouts.get(name) is some(cutout)
      and panel.flat.surrounds(cutout.flat)
    if not fits {
      problems.push(:hole_outside(HoleInPanel { hole: name, panel: hole.anchor.panel }))
    }
  }

  problems
}

fn touching_holes(cutouts: Cutouts) -> List<Problem> {
  claim result.is_empty() == has_board_between_holes(cutouts)
  claim every problem: Problem { result.has(problem) == is_touching(cutouts, problem) }

  clashes = clashing_pairs(cutouts, (a, b) => a.flat.touches(b.flat))
  clashes.map(holes => Problem.holes_touch(TwoHoles { holes }))
}

fn oversize_blank(design: Design, layout: Layout) -> List<Problem> {
  claim result.is_empty() == fits_its_sheet(design, layout)
  claim every problem: Problem { result.has(problem) == is_oversize(design, layout, problem) }

  sheet = design.sheet else return []
  least = (blank_of(layout) else return []).grown(in_mm(sheet.margin))
  needs = SheetSize { width: least.x.size(), height: least.y.size() }
  if needs.width <= in_mm(sheet.width) and needs.height <= in_mm(sheet.height) { return [] }
  [:too_big_for_sheet(Oversize { needs })]
}

// Lists each pair once, with its names in alphabetical order.
fn clashing_pairs<T>(parts: Map<Name, T>, clash: pure fn(T, T) -> Bool) -> List<(Name, Name)> {
  claim every first, a in parts {
    every second, b in parts {
      if first < second and clash(a, b) { result.has((first, second)) }
    }
  }

  claim every pair in result {
    pair.0 < pair.1
      and parts.get(pair.0) is some(a)
      and parts.get(pair.1) is some(b)
      and clash(a, b)
  }

  var pairs = List<(Name, Name)>()
  for first, a in parts {
    for second, b in parts {
      if first < second and clash(a, b) { pairs.push((first, second)) }
    }
  }

  pairs
}
