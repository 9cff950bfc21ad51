// A die's lines as an SVG file, at full size.
import markup
import ./die { Blank, CreaseLine, Cut, Die }
import ./plane { Rect, Span, Spot }
import ./sheet_die { SheetDie }
import ./sizes { in_mm, Mm }
import ./space { Fold }

pub fn svg_of(die: Die, title: Str) -> Text {
  Blank { x, y, width, height } = die.blank
  page = Rect { x: Span.starting(x, width), y: Span.starting(y, height) }
  file_of(page, die.cuts, die.creases, title)
}

pub fn sheet_svg_of(die: SheetDie, title: Str) -> Text {
  (width, height) = (in_mm(die.sheet.width), in_mm(die.sheet.height))
  page = Rect { x: Span.starting(0, width), y: Span.starting(0, height) }
  file_of(page, die.cuts, die.creases, "{title}, {die.places.size} up")
}

fn file_of(page: Rect, cuts: [Cut], creases: [CreaseLine], title: Str) -> Text {
  (width, height) = (number(page.x.size()), number(page.y.size()))
  cut_lines = cuts.map(cut => line(page, cut.from, cut.to))
  (inward, outward) = (crease_lines(page, creases, :inward), crease_lines(page, creases, :outward))
  file: Html = """
    <svg xmlns="http://www.w3.org/2000/svg" width="{width}mm" height="{height}mm" viewBox="0 0 {width} {height}" stroke-width="0.25">
    <title>{title}</title>
    <g id="cuts" stroke="black">
    {cut_lines}</g>
    <g id="creases-inward" stroke="red" stroke-dasharray="3 2">
    {inward}</g>
    <g id="creases-outward" stroke="blue" stroke-dasharray="3 2">
    {outward}</g>
    </svg>

    """

  // A reader of XML would take a bare carriage return in the title for a line feed.
  file.xml().replace("\r", "&#13;")
}

fn crease_lines(page: Rect, creases: [CreaseLine], fold: Fold) -> List<Html> {
  creases.filter(crease => crease.fold == fold).map(crease => line(page, crease.from, crease.to))
}

fn line(page: Rect, from: Spot, to: Spot) -> Html {
  ((x1, y1), (x2, y2)) = (on_page(page, from), on_page(page, to))
  "<line x1=\"{x1}\" y1=\"{y1}\" x2=\"{x2}\" y2=\"{y2}\"/>\n"
}

// The page is measured from its top left corner, and its y runs down.
fn on_page(page: Rect, spot: Spot) -> (Text, Text) {
  (number(spot.x - page.x.from), number(page.y.to - spot.y))
}

fn number(length: Mm) -> Text { length.text().without_trailing_zeros() }
