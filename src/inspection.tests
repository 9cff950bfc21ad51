import json
import random
import ./checks/walls { level_of }
import ./design { Name }
import ./plane { Span }
import ./problem { OpenSide, Oversize, SheetSize }
import ./samples { carton, carton_with }
import ./sizes { half, Formula, Mm }
import ./space { Block, Side }

// The problems of the sample carton once these changes are made, as a client would see them.
fn found(changes: Str) -> List<Text> {
  problems_of(carton_with(changes)).map(problem => json.encode(problem))
}

fn found_in_panels(changes: Str) -> List<Text> { found(`{"panels":` + changes + "}") }

test "the sample carton has no problems" { expect problems_of(carton()) == [] }

test "a panel that shrinks to nothing is named" {
  height = each(`0`, `"depth - 151"`)
  expect found_in_panels(`{"lid": {"height": ` + height + "}}")
    == [`{"kind":"no_size","panel":"lid"}`]
}

test "removing a panel detaches those beyond it" {
  expect found_in_panels(`{"left": null}`)
    == [`{"kind":"detached","panel":"top_left"}`, `{"kind":"detached","panel":"bottom_left"}`]
}

test "panels that are only creased to each other are detached" {
  changes = `{"top_left": {"crease": {"parent": "top_right"}}, "top_right": {"crease": {"parent": "top_left"}}}`
  expect found_in_panels(changes)
    == [`{"kind":"detached","panel":"top_left"}`, `{"kind":"detached","panel":"top_right"}`]
}

test "a design with no front panel is all detached" {
  problems = problems_of(
    carton_with(`{"panels": {"front": {"crease": {"parent": "left", "edge": "right"}}}}`)
  )
  expect problems.size == 12 and problems.all(problem => problem is :detached(_))
}

test "a flap with no crease is named, and isn't taken for the front" {
  design = carton_with(`{"panels": {"flap": {"width": 10, "height": 10}}}`)

  // Many JSON writers sort an object's members, which puts "flap" before "front".
  panels = Map.of(design.panels.keys().sorted(), name => (name, design.panels[name]))
  expect json.encode(problems_of(Design { ..design, panels }))
    == `[{"kind":"several_fronts","panel":"flap"},{"kind":"several_fronts","panel":"front"}]`
}

type Damage = no_crease | no_size | wider | removed
type Damages = List<(u8, Damage)> where it.size <= 3

// A side may have several gaps, and any of them may be the one that's shown.
fn findings(design: Design) -> Set<Text> {
  Set.of(problems_of(design).map(problem => {
    if problem is :uncovered(open) { "{open.side}" } else { json.encode(problem) }
  }))
}

test "the problems don't depend on the order of the panels" (damages: Damages, seed: Int) {
  var design = carton()
  for (which, damage) in damages {
    name = design.panels.keys()[Int(which) % design.panels.size]
    match damage {
      :no_crease => design.panels[name].crease = none
      :no_size => design.panels[name].width = sizes.zero
      :wider => design.panels[name].width = Formula.read("300") else panic("it's valid")
      :removed => _ = design.panels.swap_remove(name)
    }
  }

  var names = design.panels.keys(), rng = random.new(seed)
  rng.shuffle(edit names)
  shuffled = Design { ..design, panels: Map.of(names, name => (name, design.panels[name])) }
  expect findings(shuffled) == findings(design)
}

test "panels may touch when flat, but not overlap by the least amount" {
  expect found_in_panels(`{"lid": {"width": "length + 1.5*thickness"}}`) == []
  expect found_in_panels(`{"lid": {"width": "length + 1.5*thickness + 0.001"}}`)
    == [`{"kind":"overlap_flat","panels":["lid","top_right"]}`]
}

fn open_sides(changes: Str) -> List<Side> {
  problems_of(carton_with(changes)).filter_map(problem => {
    if problem is :uncovered(open) { open.side } else { none }
  })
}

test "a slit between two flaps is found, however thin" {
  design =
    carton_with(`{"panels": {"floor_back": {"height": "0.5*width + 0.5*thickness - 0.001"}}}`)
  gap = Block {
    x: Span { from: 49.25, to: 150.25 },
    y: Span { from: 60, to: 60.001 },
    z: Span { from: 0, to: 0 },
  }

  expect problems_of(design) == [:uncovered(OpenSide { side: :bottom, gap })]
}

test "a lid that's missing, folded outward or too short leaves the top uncovered" {
  lid = each(`null`, `{"crease": {"fold": "outward"}}`, `{"height": 120}`)
  expect open_sides(`{"panels": {"lid": ` + lid + "}}") == [:top]
}

test "a design with no panels covers nothing" {
  design = Design { ..carton(), panels: Map(), holes: Map() }
  expect problems_of(design).size == 6
}

test "a side is covered from at most three thicknesses away" {
  // The back wall stays where it is, whatever the width of the contents.
  fixed = `"panels": {"right": {"width": 120.5}}`
  expect open_sides(`{"inside": {"width": 120}, ` + fixed + "}") == []
  expect not open_sides(`{"inside": {"width": 118.5}, ` + fixed + "}").has(:back)
  expect open_sides(`{"inside": {"width": 118.499}, ` + fixed + "}").has(:back)
  expect open_sides(`{"inside": {"width": 120.001}, ` + fixed + "}").has(:back)
}

// How many thicknesses there are between each wall and the contents.
type Layers = Int where 0 <= it <= 3
data Room { left: Layers, right: Layers, front: Layers, back: Layers, bottom: Layers, top: Layers }

fn six_walls(room: Room) -> Design {
  length = json.quote("length + {1 + room.left + room.right}*thickness")
  width = json.quote("width + {1 + room.front + room.back}*thickness")
  depth = json.quote("depth + {1 + room.bottom + room.top}*thickness")
  json.decode_strict<Design>("""
    \{"inside": \{"length": 200, "width": 120, "depth": 150}, "thickness": 0.457,
    "front_offset": \{
      "x": "{(room.right - room.left) * 5}e-1*thickness",
      "y": "-{room.front}*thickness",
      "z": "{(room.top - room.bottom) * 5}e-1*thickness"},
    "panels": \{
      "front": \{"width": {length}, "height": {depth}},
      "left": \{"width": {width}, "height": {depth}, "crease": {crease_on("front", "left")}},
      "right": \{"width": {width}, "height": {depth}, "crease": {crease_on("front", "right")}},
      "bottom": \{"width": {length}, "height": {width}, "crease": {crease_on("front", "bottom")}},
      "top": \{"width": {length}, "height": {width}, "crease": {crease_on("front", "top")}},
      "back": \{"width": {length}, "height": {depth}, "crease": {crease_on("top", "top")}}}}
    """)
}

fn crease_on(parent: Str, edge: Str) -> Text {
  json.object().put("parent", parent).put("edge", edge).finish()
}

test "a box is accepted however its spare room is shared among its sides" (room: Room) {
  design = six_walls(room)
  expect problems_of(design) == []

  layout = lay_out(design)
  clearances = Side.all.map(side => {
    (layout[side.name].level() - level_of(design, side)).abs() - half(design.board())
  })

  layers = [room.left, room.right, room.front, room.back, room.bottom, room.top]
  for i, clearance in clearances { expect clearance == design.board() * layers[i] }
}

test "flaps in one layer may meet, but not overlap" {
  expect found_in_panels(`{"floor_back": {"height": "0.5*width + 0.5*thickness + 0.001"}}`)
    == [`{"kind":"overlap_folded","panels":["floor_back","floor_front"]}`]
}

test "flaps collide if their layers are less than a thickness apart" {
  expect found_in_panels(`{"right": {"height": "depth + thickness + 0.001"}}`)
    .has(`{"kind":"overlap_folded","panels":["lid","top_right"]}`)
}

test "a flap can't go through a wall" {
  // A lid may go over one, if the wall stops at its face.
  longer = `{"lid": {"height": "width + thickness + 5"}`
  expect found_in_panels(longer + "}") == [`{"kind":"too_tight","panels":["back","lid"]}`]
  expect found_in_panels(longer + `, "back": {"height": "depth + 2.5*thickness"}}`) == []

  // The back wall is taller than the right one, so this flap runs into it when flat too.
  expect found_in_panels(`{"top_right": {"width": "width + thickness"}}`) == [
    `{"kind":"overlap_flat","panels":["back","top_right"]}`,
    `{"kind":"overlap_folded","panels":["back","top_right"]}`,
  ]
}

test "panels that are too tight are named only once there's no other problem" {
  tight = `{"top_right": {"crease": {"offset": 0}}`
  expect found_in_panels(tight + "}") == [`{"kind":"too_tight","panels":["front","top_right"]}`]
  expect found_in_panels(tight + `, "seam": {"glued_to": "right"}}`)
    == [`{"kind":"glue_misses","flap":"seam","panel":"right"}`]
}

test "a panel can't take the contents' space" {
  tuck =
    `{"width": 50, "height": 10, "crease": {"parent": "top_right", "edge": "top", "offset": 20}}`
  expect found_in_panels(`{"tuck": ` + tuck + "}") == [`{"kind":"blocks_contents","panel":"tuck"}`]
}

test "a glue flap has to lie against its own panel" {
  // These are far away, at right angles, the flap itself, and not there at all.
  target = each("right", "front", "seam", "missing")
  expect found_in_panels(`{"seam": {"glued_to": "` + target + `"}}`)
    == [`{"kind":"glue_misses","flap":"seam","panel":"` + target + `"}`]
}

test "a glue flap misses a panel that's the least bit too far from it" {
  expect found_in_panels(`{"back": {"width": "length + 2*thickness + 0.001"}}`)
    == [`{"kind":"glue_misses","flap":"seam","panel":"left"}`]
}

test "a glue flap misses a panel that it only reaches the edge of" {
  missed = `{"kind":"glue_misses","flap":"seam","panel":"left"}`
  expect found_in_panels(`{"left": {"width": "width + thickness - 15"}}`).has(missed)
  expect not found_in_panels(`{"left": {"width": "width + thickness - 14.999"}}`).has(missed)
}

test "a glue flap misses a panel that has a hole just there" {
  window = `{"width": 17, "height": 140, "anchor": {"panel": "left", "edge": "right", "distance": 1, "offset": 5}}`
  over_window = `"seam": {"height": 130, "crease": {"offset": 10}}, "left": {"width": "width + 2"}`
  missed = `{"kind":"glue_misses","flap":"seam","panel":"left"}`
  expect not found(`{"panels": {` + over_window + `}}`).has(missed)
  expect found(`{"panels": {` + over_window + `}, "holes": {"window": ` + window + "}}").has(missed)
}

test "only the part of a flap that lies against its panel counts toward its square" {
  // The floor flap is 60.25 mm deep, and the flap that it's glued to starts this far back.
  shifted = `{"bottom_right": {"width": 20, "crease": {"offset": 55.25}}}`
  expect found_in_panels(shifted) == []
  expect found_in_panels(shifted.replace("55.25", "55.251"))
    == [`{"kind":"weak_glue","flap":"floor_front","panel":"bottom_right"}`]
}

test "a glued square may touch the holes of both the flap and its panel" {
  // Between them, these two slots leave a strip 5 mm wide, down the middle of the seam.
  slots = """
    \{"holes": \{
      "in_flap": \{"width": 1, "height": 144,
        "anchor": \{"panel": "seam", "edge": "right", "distance": 4, "offset": 3}},
      "in_wall": \{"width": 1, "height": 144,
        "anchor": \{"panel": "left", "edge": "right", "distance": 10, "offset": 3}}}}
    """

  blocked = `{"kind":"hole_blocked","hole":"in_wall","flap":"seam"}`
  expect found(slots) == [blocked]
  expect found(slots.replace(`"distance": 10`, `"distance": 9.999`))
    == [`{"kind":"weak_glue","flap":"seam","panel":"left"}`, blocked]

  // This seam stops at the wall's slot.
  expect found(slots.replace(`{"holes"`, `{"panels": {"seam": {"width": 10}}, "holes"`)) == []
}

test "each flap is named with each hole that it's over, in just the panel that it's glued to" {
  // Both floor flaps lie over these holes, but only the front one is glued there.
  holes = [
    vent("a", "bottom_right", "top", "10", "55"),
    vent("b", "bottom_right", "top", "30", "55"),
  ]
  expect found_in_holes(holes) == [
    `{"kind":"hole_blocked","hole":"a","flap":"floor_front"}`,
    `{"kind":"hole_blocked","hole":"b","flap":"floor_front"}`,
  ]

  // Only the back one is over the first of these, and the second is in the flap itself.
  expect found_in_holes([vent("a", "bottom_right", "top", "10", "60")]) == []
  expect found_in_holes([vent("a", "seam", "top", "50", "3").replace("10", "9")]) == []
}

test "the board between a flap's own holes still blocks a hole" {
  hole = vent("a", "bottom_right", "top", "10", "10").replace(`"height": 10`, `"height": 23`)
  own = [
    vent("b", "floor_front", "right", "10", "40"),
    vent("c", "floor_front", "right", "23", "40"),
  ]
  expect found_in_holes([hole] + own) == [`{"kind":"hole_blocked","hole":"a","flap":"floor_front"}`]

  whole = own[0].replace(`"width": 10`, `"width": 23`)
  expect found_in_holes([hole, whole]) == []
}

test "a hole that no longer fits its panel is named" {
  outside: List<Text> = [
    `{"kind":"hole_outside","hole":"right_hand","panel":"right"}`,
    `{"kind":"hole_outside","hole":"left_hand","panel":"left"}`,
  ]

  expect found(`{"inside": {"depth": 44.501}}`)
    == outside.map(problem => problem.replace("hole_outside", "thin_rim"))
  expect found(`{"inside": {"depth": 44.5}}`) == outside
  expect found(`{"inside": {"width": 70}}`) == outside
}

test "a hole needs a panel" {
  expect found(`{"holes": {"left_hand": {"anchor": {"panel": "missing"}}}}`)
    == [`{"kind":"hole_outside","hole":"left_hand","panel":"missing"}`]
}

test "holes need board between them" {
  moved = `{"holes": {"left_hand": {"anchor": {"panel": "right", "distance": `
  expect found(moved + "48}}}}") == []
  expect found(moved + "45.001}}}}")
    == [`{"kind":"holes_close","holes":["left_hand","right_hand"]}`]
  expect found(moved + "45}}}}") == [`{"kind":"holes_touch","holes":["left_hand","right_hand"]}`]
}

// A 10 mm square hole, as a member of a design's holes.
fn vent(name: Str, panel: Str, edge: Str, distance: Str, offset: Str) -> Text {
  """
    "{name}": \{"width": 10, "height": 10, "anchor": \{
      "panel": "{panel}", "edge": "{edge}", "distance": {distance}, "offset": {offset}}}
    """
}

fn found_in_holes(holes: [Text]) -> List<Text> { found(`{"holes": {` + holes.join(", ") + "}}") }

test "a hole needs 3 mm of board toward every border" {
  edge = each("left", "right", "bottom", "top")
  expect found_in_holes([vent("vent", "lid", edge, "3", "3")]) == []
  expect found_in_holes([vent("vent", "lid", edge, "2.999", "3")])
    == [`{"kind":"thin_rim","hole":"vent","panel":"lid"}`]
}

test "two holes need 3 mm between them along just one axis" {
  // They're 3.25 mm apart along the diagonal at the last of these.
  (x, y, is_enough) = each(
    ("63", "50", true),
    ("37", "50", true),
    ("50", "63", true),
    ("61", "37", true),
    ("37.001", "50", false),
    ("50", "62.999", false),
    ("62.3", "62.3", false),
  )

  problems = found_in_holes([vent("b", "lid", "left", "50", "50"), vent("a", "lid", "left", x, y)])
  expect problems == if is_enough { [] } else { [`{"kind":"holes_close","holes":["a","b"]}`] }
}

test "holes that are close across a crease have only thin rims" {
  expect found_in_holes([
    vent("a", "front", "top", "1", "50"),
    vent("b", "lid", "bottom", "1", "50"),
  ])
    == [
      `{"kind":"thin_rim","hole":"a","panel":"front"}`,
      `{"kind":"thin_rim","hole":"b","panel":"lid"}`,
    ]
}

test "a crease is only as long as what an overhanging panel shares with its parent" {
  // The lid is 200.5 mm wide, and this tab hangs over one end of its far edge.
  (enough, short) = each(("-25", "-25.001"), ("195.5", "195.501"))
  tab = `{"tab": {"width": 30, "height": 10, "crease": {"parent": "lid", "edge": "top", "fold": "outward", "offset": `
  expect found_in_panels(tab + enough + "}}}") == []
  expect found_in_panels(tab + short + "}}}") == [`{"kind":"short_crease","panel":"tab"}`]
}

test "an upright crease needs 5 mm too" {
  expect found_in_panels(`{"seam": {"height": 5}}`) == []
  expect found_in_panels(`{"seam": {"height": 4.999}}`) == [
    `{"kind":"weak_glue","flap":"seam","panel":"left"}`,
    `{"kind":"short_crease","panel":"seam"}`,
  ]
}

fn too_big(width: Mm, height: Mm) -> Problem {
  :too_big_for_sheet(Oversize { needs: SheetSize { width, height } })
}

fn problems_on(sheet: Str) -> List<Problem> { problems_of(carton_with(`{"sheet": ` + sheet + "}")) }

test "a blank may fit its sheet exactly, but isn't turned to make it fit" {
  expect problems_on(`{"width": 657.5, "height": 332.25, "gap": 50}`) == []

  small = each(
    `{"width": 657.499, "height": 332.25}`,
    `{"width": 657.5, "height": 332.249}`,
    `{"width": 400, "height": 700}`,
  )
  expect problems_on(small) == [too_big(657.5, 332.25)]
}

test "a sheet's margin is kept clear on all four sides" {
  sheet = `{"width": 677.5, "height": 352.25, "margin": 10}`
  expect problems_on(sheet) == []
  expect problems_on(sheet.replace("677.5", "677.499")) == [too_big(677.5, 352.25)]
  expect problems_on(sheet.replace("352.25", "352.249")) == [too_big(677.5, 352.25)]
  expect problems_on(sheet.replace("10", "10000")) == [too_big(20_657.5, 20_332.25)]
}

test "a design has at most 200 panels and 200 holes" {
  var design = carton()
  (panel, hole) = (design.panels["lid"], design.holes["left_hand"])
  for i in design.panels.size..200 { design.panels["panel_{i}"] = panel }
  for i in design.holes.size..200 { design.holes["hole_{i}"] = hole }
  expect not problems_of(design).has(:too_many_parts)

  if each(true, false) { design.panels["extra"] = panel } else { design.holes["extra"] = hole }
  expect problems_of(design) == [:too_many_parts]
}
