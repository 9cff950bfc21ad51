import ./die { die_for }
import ./samples { carton, carton_with, overhanging_tab }

fn between(text: Str, start: Str, end: Str) -> Text {
  rest = text.cut_text(start).1 else panic("it has no {start}")
  rest.cut_text(end).0
}

fn group(svg: Str, id: Str) -> Text { between(svg, "<g id=\"{id}\"", "</g>") }
fn attribute(element: Str, name: Str) -> Text { between(element, " {name}=\"", "\"") }

test "the page is the blank, and each kind of line has its own group and color" {
  svg = svg_of(die_for(carton_with(overhanging_tab)), "Tea")
  expect attribute(svg, "width") == "657.5mm" and attribute(svg, "height") == "352.25mm"
  expect attribute(svg, "viewBox") == "0 0 657.5 352.25"

  groups = [group(svg, "cuts"), group(svg, "creases-inward"), group(svg, "creases-outward")]
  expect groups.map(it => it.count("<line ")) == [48, 11, 1] and svg.count("<line ") == 60
  expect groups.map(it => it.contains("stroke-dasharray")) == [false, true, true]
  expect Set.of(groups.map(it => attribute(it, "stroke"))).size == 3
  expect groups[2].contains(`<line x1="15" y1="20" x2="35" y2="20"/>`)
}

// With the tab, the sample's blank has its top left corner at (-15, 292).
fn read_back(svg: Str, id: Str) -> List<(Spot, Spot)> {
  group(svg, id).lines().filter(it => it.starts_with("<line ")).map(element => {
    at = ["x1", "y1", "x2", "y2"].map(
      name => Mm.read(attribute(element, name)) else panic("no number")
    )
    (Spot { x: at[0] - 15, y: 292 - at[1] }, Spot { x: at[2] - 15, y: 292 - at[3] })
  })
}

test "the file has the die's own lines, with the top up" {
  die = die_for(carton_with(overhanging_tab))
  svg = svg_of(die, "Tea")
  expect read_back(svg, "cuts") == die.cuts.map(cut => (cut.from, cut.to))
  for fold in Fold.all {
    expect read_back(svg, "creases-{fold.name}")
      == die.creases.filter(it => it.fold == fold).map(it => (it.from, it.to))
  }
}

test "a title is escaped, and loses only what XML forbids" {
  (title, written) = each(
    ("Fish & <chips>", "Fish &amp; &lt;chips&gt;"),
    ("</title><line/>]]>", "&lt;/title&gt;&lt;line/&gt;]]&gt;"),
    ("&amp; <!-- é 📦", "&amp;amp; &lt;!-- é 📦"),
    ("a\tb\r\n", "a\tb&#13;\n"),
    ("\u{0}\u{1}\u{b}\u{1b}\u{fffe}\u{ffff}", "\u{fffd}\u{fffd}\u{fffd}\u{fffd}\u{fffd}\u{fffd}"),
  )

  expect between(svg_of(die_for(carton()), title), "<title>", "</title>") == written
}

test "no title breaks the file or adds to it" (title: Text) {
  die = die_for(carton())
  svg = svg_of(die, title)
  written = between(svg, "<title>", "</title>")
  expect svg == svg_of(die, "TITLE").replace("TITLE", written)

  var plain = written
  for escape in ["&lt;", "&gt;", "&quot;", "&#39;", "&#13;", "&amp;"] {
    plain = plain.replace(escape, "")
  }

  for c in plain.chars {
    expect c is not '<' | '>' | '&'
    expect Int(c) is 0x9 | 0xa | 0x20..=0xfffd | 0x10000..=0x10ffff
  }
}
