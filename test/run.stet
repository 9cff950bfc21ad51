// Sends the built server the largest designs that it allows, and kills it to see that they're
// saved.
import exec
import json { Json }
import unix
import ./built_server { as_ann, start }

data Crease { parent: Text, edge: Text, offset: Int = 0 }
data Panel { width: Text, height: Text, crease: Crease? = none, glued_to: Text? = none }
data Anchor { panel: Text = "lid", edge: Text = "left", distance: Int, offset: Int }
data Hole { width: Int, height: Int, anchor: Anchor }
data Inside { length: Int = 1000, width: Int = 1000, depth: Int = 100 }
data Sheet { width: Int = 10_000, height: Int = 10_000, gap: Int = 0 }

data Design is Json {
  inside: Inside = Inside {},
  thickness: Int = 1,
  panels: Map<Text, Panel>,
  holes: Map<Text, Hole>,
  sheet: Sheet = Sheet {},
}

data NewCarton is Json { title: Text, design: Design }

data Drawing { panels: Map<Text, json.RawJson>, holes: Map<Text, json.RawJson> }
data Carton is Json { id: Text, revision: Int, drawing: Drawing }
data PerSheet { count: Int }

data Die is Json {
  cuts: List<json.RawJson>,
  creases: List<json.RawJson>,
  area: Int,
  per_sheet: PerSheet,
}

data Problem { kind: Text }
data Held is Json { id: Text, problems: List<Problem> }

fn panel(width: Str, height: Str, parent: Str, edge: Str, offset: Int = 0) -> Panel {
  Panel { width, height, crease: Crease { parent, edge, offset } }
}

fn long_name(prefix: Str, number: Int) -> Text { "{prefix}{number}".pad_end(64, '_') }

// Under its lid are two layers of strips that cross, which leaves the most gaps to look at.
fn largest_design() -> Design {
  var panels = Map.of_pairs<Text, Panel>([
    ("front", Panel { width: "length + 1", height: "depth + 3" }),
    ("right", panel("width + 1", "depth + 1", "front", "right", 1)),
    ("back", panel("length + 1", "depth + 4", "right", "right", -1)),
    ("left", panel("width + 1", "depth + 1", "back", "right", 1)),
    ("floor", panel("length + 1", "width + 1", "front", "bottom")),
    ("lid", panel("length + 1", "width + 1", "back", "top")),
  ])

  for i in 0..97 {
    panels[long_name("under", i)] = panel("5", "length", "right", "top", 10 * i + 5)
    panels[long_name("over", i)] = Panel {
      ..panel("5", "width", "front", "top", 10 * i + 5),
      glued_to: "lid",
    }
  }

  // The vents are between the glued strips.
  var holes = Map<Text, Hole>()
  for i in 0..200 {
    holes[long_name("vent", i)] = Hole {
      width: 1,
      height: 1,
      anchor: Anchor { edge: "right", distance: 10 * (i % 97) + 12, offset: 4 * i + 5 },
    }
  }

  Design { panels, holes }
}

// All its strips are in one place, and all are glued to a lid that a grid of holes has cut away.
fn worst_design() -> Design {
  var design = largest_design()
  for i in 0..97 {
    strip = Panel { ..panel("length", "width", "front", "top"), glued_to: "lid" }
    design.panels[long_name("under", i)] = strip
    design.panels[long_name("over", i)] = strip
  }

  for i in 0..100 {
    design.holes[long_name("vent", i)] = Hole {
      width: 2,
      height: 999,
      anchor: Anchor { distance: 9 * i + 5, offset: 1 },
    }

    design.holes[long_name("vent", 100 + i)] = Hole {
      width: 999,
      height: 2,
      anchor: Anchor { distance: 1, offset: 9 * i + 5 },
    }
  }

  design.holes[long_name("vent", 199)] = Hole {
    width: 1000,
    height: 1000,
    anchor: Anchor { distance: 1, offset: 1 },
  }

  design
}

// Each glued strip lies under 200 slits, which leave it no square anywhere, and blocks them all.
fn weakest_design() -> Design {
  var design = largest_design()
  for i in 0..200 {
    design.holes[long_name("vent", i)] = Hole {
      width: 995,
      height: 1,
      anchor: Anchor { distance: 3, offset: 5 * i + 1 },
    }
  }

  design
}

// Its blank is 30 by 40 mm, with 20 cuts and 5 creases. The sheet has 50 columns of 40, which makes
// the most lines that a file may have.
fn fullest_sheet() -> Design {
  hole = Hole { width: 1, height: 1, anchor: Anchor { distance: 4, offset: 4 } }
  Design {
    inside: Inside { length: 9, width: 9, depth: 9 },
    panels: Map.of_pairs<Text, Panel>([
      ("front", Panel { width: "10", height: "10" }),
      ("left", panel("10", "10", "front", "left")),
      ("right", panel("10", "10", "front", "right")),
      ("floor", panel("10", "10", "front", "bottom")),
      ("lid", panel("10", "10", "front", "top")),
      ("back", panel("10", "10", "lid", "top")),
    ]),
    holes: Map.of_pairs<Text, Hole>([
      ("upper", hole),
      ("lower", Hole { ..hole, anchor: Anchor { ..hole.anchor, panel: "floor" } }),
    ]),
    sheet: Sheet { width: 50 * 31, height: 40 * 41, gap: 1 },
  }
}

fn main() {
  var server = start()
  api = as_ann("/join")

  began = Clock.monotonic()
  id = api.post_json<Carton>("/cartons", json.encode(NewCarton {
    title: "Crate",
    design: largest_design(),
  })).id

  resized = api.post_json<Carton>("/cartons/{id}/edits?base=1", `{"inside": {"length": 2000}}`)
  if resized.revision != 2
      or resized.drawing.panels.size != 200
      or resized.drawing.holes.size != 200 {
    panic("the largest design wasn't resized")
  }

  Log.line("creating and resizing the largest design took {Clock.monotonic() - began}")

  asked = Clock.monotonic()
  die = api.get_json<Die>("/cartons/{id}/revisions/2/die")
  svg = api.get("/cartons/{id}/revisions/2/die.svg").text()
  Log.line("its die and its SVG file took {Clock.monotonic() - asked}")
  if die.creases.size != 199 or svg.count("<line ") != die.cuts.size + 199 {
    panic("the largest die has the wrong lines")
  }

  walls = 2001 * 103 + 2001 * 104 + 2 * 1001 * 101 + 2 * 2001 * 1001
  if die.area != walls + 97 * 5 * (2000 + 1000) - 200 or die.per_sheet.count != 3 {
    panic("the largest die takes the wrong amount of board")
  }

  three_up = api.get("/cartons/{id}/revisions/2/sheet.svg").text()
  if three_up.cut_text("creases-inward").1?.count("<line ") != 3 * 199 {
    panic("the largest design's sheet has the wrong creases")
  }

  cube = api.post_json<Carton>("/cartons", json.encode(NewCarton {
    title: "Cube",
    design: fullest_sheet(),
  })).id

  drawn = Clock.monotonic()
  fullest = api.get("/cartons/{cube}/revisions/1/sheet.svg").text()
  Log.line("the fullest sheet's SVG file took {Clock.monotonic() - drawn}")
  if not fullest.contains(", 2000 up</title>") or fullest.count("<line ") != 50_000 {
    panic("the fullest sheet has the wrong lines")
  }

  sent = Clock.monotonic()
  held = api.post_json<Held>("/cartons/{id}/edits?base=2", json.encode(worst_design()))
  Log.line("holding the worst design took {Clock.monotonic() - sent}")
  if held.problems.count(problem => problem.kind == "overlap_flat") != 194 * 193 / 2 {
    panic("not every overlap was named")
  }

  if held.problems.count(problem => problem.kind == "holes_touch") != 100 * 99 + 199 {
    panic("not every pair of touching holes was named")
  }

  weakened = Clock.monotonic()
  weak = api.post_json<Held>("/cartons/{id}/edits?base=2", json.encode(weakest_design()))
  Log.line("holding the weakest design took {Clock.monotonic() - weakened}")
  if weak.problems.count(problem => problem.kind == "weak_glue") != 97 {
    panic("not every weak joint was named")
  }

  if weak.problems.count(problem => problem.kind == "hole_blocked") != 97 * 200 {
    panic("not every blocked hole was named")
  }

  _ = exec.stop(server, :kill, 0s)
  server = start()
  if api.get_json<Carton>("/cartons/{id}") != resized { panic("the merged edit is lost") }
  if api.get_json<Held>("/cartons/{id}/held/{held.id}") != held { panic("the held edit is lost") }
  if api.post_json<Held>("/cartons/{id}/held/{held.id}/retry", "\{}") != held {
    panic("it's no longer held")
  }

  // On Windows, :term is a kill.
  stopped = exec.stop(server, :term, 10s)
  if stopped is not :exited(0) and Process.system() is not :windows {
    panic("the server didn't stop cleanly")
  }
}
