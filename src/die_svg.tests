import ./die { die_for }
import ./design { Design, Sheet }
import ./samples { carton, carton_with, overhanging_tab, rect, standard_sheet, with_value }
import ./sheet_die { sheet_die_for }

fn between(text: Str, start: Str, end: Str) -> Text {
  rest = text.cut_text(start).1 else panic("it has no {start}")
  rest.cut_text(end).0
}

fn group(svg: Str, id: Str) -> Text { between(svg, "<g id=\"{id}\"", "</g>") }
fn attribute(element: Str, name: Str) -> Text { between(element, " {name}=\"", "\"") }

test "the page is the blank, and each kind of line has its own group and color" {
  svg = svg_of(die_for(carton_with(overhanging_tab)), "Tea")
  expect attribute(svg, "width") == "657.5mm" and attribute(svg, "height") == "352.25mm"
  expect attribute(svg, "viewBox") == "0 0 657.5 352.25"

  groups = [group(svg, "cuts"), group(svg, "creases-inward"), group(svg, "creases-outward")]
  expect groups.map(it => it.count("<line ")) == [48, 11, 1] and svg.count("<line ") == 60
  expect groups.map(it => it.contains("stroke-dasharray")) == [false, true, true]
  expect Set.of(groups.map(it => attribute(it, "stroke"))).size == 3
  expect groups[2].contains(`<line x1="15" y1="20" x2="35" y2="20"/>`)
}

// A group's lines, as points on the page.
fn lines_in(svg: Str, id: Str) -> List<(Spot, Spot)> {
  group(svg, id).lines().filter(it => it.starts_with("<line ")).map(element => {
    at = ["x1", "y1", "x2", "y2"].map(
      name => Mm.read(attribute(element, name)) else panic("no number")
    )
    ends(at[0], at[1], at[2], at[3])
  })
}

fn ends(x1: Mm, y1: Mm, x2: Mm, y2: Mm) -> (Spot, Spot) {
  (Spot { x: x1, y: y1 }, Spot { x: x2, y: y2 })
}

// With the tab, the sample's blank has its top left corner at (-15, 292).
fn read_back(svg: Str, id: Str) -> List<(Spot, Spot)> {
  lines_in(svg, id).map(((from, to)) => ends(from.x - 15, 292 - from.y, to.x - 15, 292 - to.y))
}

test "the file has the die's own lines, with the top up" {
  die = die_for(carton_with(overhanging_tab))
  svg = svg_of(die, "Tea")
  expect read_back(svg, "cuts") == die.cuts.map(cut => (cut.from, cut.to))
  for fold in Fold.all {
    expect read_back(svg, "creases-{fold.name}")
      == die.creases.filter(it => it.fold == fold).map(it => (it.from, it.to))
  }
}

const group_ids: List<Text> = ["cuts", "creases-inward", "creases-outward"]

fn sheet_svg(design: Design) -> Text { sheet_svg_of(sheet_die_for(design), "Tea") }
fn line_counts(svg: Str) -> List<Int> { group_ids.map(id => lines_in(svg, id).size) }

// The smallest rectangle around all the lines.
fn reach_of(svg: Str) -> Rect? {
  spots = group_ids.flat_map(id => lines_in(svg, id)).flat_map(((from, to)) => [from, to])
  (xs, ys) = (spots.map(it => it.x), spots.map(it => it.y))
  rect(try xs.min(), try ys.min(), try xs.max(), try ys.max())
}

test "a sheet's page is the sheet, with its spare board at the right and the top" {
  svg = sheet_svg(carton_with(standard_sheet))
  expect attribute(svg, "width") == "1400mm" and attribute(svg, "height") == "1020mm"
  expect attribute(svg, "viewBox") == "0 0 1400 1020"
  expect between(svg, "<title>", "</title>") == "Tea, 4 up"
  expect line_counts(svg) == [176, 44, 0] and reach_of(svg) == rect(10, 342.5, 1328, 1010)
  expect lines_in(svg, "cuts").has(ends(25, 1010, 225.5, 1010))
  expect lines_in(svg, "cuts").has(ends(685.5, 674.75, 886, 674.75))
}

test "a row that just fits reaches the top margin" {
  svg = sheet_svg(carton_with(with_value(standard_sheet, "sheet.height", "1022.75")))
  expect between(svg, "<title>", "</title>") == "Tea, 6 up"
  expect line_counts(svg) == [264, 66, 0] and reach_of(svg) == rect(10, 10, 1328, 1012.75)
}

test "each blank on a sheet has its outward creases" {
  svg = sheet_svg(Design {
    ..carton_with(overhanging_tab),
    sheet: carton_with(standard_sheet).sheet,
  })

  expect line_counts(svg) == [192, 44, 4]
  expect Set.of(lines_in(svg, "creases-outward")) == Set.of([
    ends(25, 322.5, 45, 322.5),
    ends(685.5, 322.5, 705.5, 322.5),
    ends(25, 677.75, 45, 677.75),
    ends(685.5, 677.75, 705.5, 677.75),
  ])
}

test "a sheet that's exactly the blank has the blank's own file" {
  sheet = Sheet { width: 657.5, height: 332.25, gap: each(3, 0) }
  expect sheet_svg(Design { ..carton(), sheet }) == svg_of(die_for(carton()), "Tea, 1 up")
}

// Each blank's two floors reach its bottom, and the lid of the one below lies against the first.
test "with no gap, the cut between a lid and the floor above it is drawn once" {
  svg = sheet_svg(Design { ..carton(), sheet: Sheet { width: 657.5, height: 664.5 } })
  expect line_counts(svg)[1] == 22
  expect lines_in(svg, "cuts").filter(((from, to)) => from.y == 332.25 == to.y)
    == [ends(15, 332.25, 215.5, 332.25), ends(336, 332.25, 537, 332.25)]
}

test "a title is escaped, and loses only what XML forbids" {
  (title, written) = each(
    ("Fish & <chips>", "Fish &amp; &lt;chips&gt;"),
    ("</title><line/>]]>", "&lt;/title&gt;&lt;line/&gt;]]&gt;"),
    ("&amp; <!-- é 📦", "&amp;amp; &lt;!-- é 📦"),
    ("a\tb\r\n", "a\tb&#13;\n"),
    ("\u{0}\u{1}\u{b}\u{1b}\u{fffe}\u{ffff}", "\u{fffd}\u{fffd}\u{fffd}\u{fffd}\u{fffd}\u{fffd}"),
  )

  expect between(svg_of(die_for(carton()), title), "<title>", "</title>") == written
}

test "no title breaks the file or adds to it" (title: Text) {
  die = die_for(carton())
  svg = svg_of(die, title)
  written = between(svg, "<title>", "</title>")
  expect svg == svg_of(die, "TITLE").replace("TITLE", written)

  var plain = written
  for escape in ["&lt;", "&gt;", "&quot;", "&#39;", "&#13;", "&amp;"] {
    plain = plain.replace(escape, "")
  }

  for c in plain.chars {
    expect c is not '<' | '>' | '&'
    expect Int(c) is 0x9 | 0xa | 0x20..=0xfffd | 0x10000..=0x10ffff
  }
}
