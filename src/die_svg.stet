// A die's lines as an SVG file, at full size.
import markup
import ./die { Blank, Die }
import ./plane { Spot }
import ./sizes { Mm }
import ./space { Fold }

pub fn svg_of(die: Die, title: Str) -> Text {
  (width, height) = (number(die.blank.width), number(die.blank.height))
  cuts = die.cuts.map(cut => line(die.blank, cut.from, cut.to))
  (inward, outward) = (crease_lines(die, :inward), crease_lines(die, :outward))
  file: Html = """
    <svg xmlns="http://www.w3.org/2000/svg" width="{width}mm" height="{height}mm" viewBox="0 0 {width} {height}" stroke-width="0.25">
    <title>{title}</title>
    <g id="cuts" stroke="black">
    {cuts}</g>
    <g id="creases-inward" stroke="red" stroke-dasharray="3 2">
    {inward}</g>
    <g id="creases-outward" stroke="blue" stroke-dasharray="3 2">
    {outward}</g>
    </svg>

    """

  // A reader of XML would take a bare carriage return in the title for a line feed.
  file.xml().replace("\r", "&#13;")
}

fn crease_lines(die: Die, fold: Fold) -> List<Html> {
  die.creases
    .filter(crease => crease.fold == fold)
    .map(crease => line(die.blank, crease.from, crease.to))
}

fn line(blank: Blank, from: Spot, to: Spot) -> Html {
  ((x1, y1), (x2, y2)) = (on_page(blank, from), on_page(blank, to))
  "<line x1=\"{x1}\" y1=\"{y1}\" x2=\"{x2}\" y2=\"{y2}\"/>\n"
}

// The page is measured from the blank's top left corner, and its y runs down.
fn on_page(blank: Blank, spot: Spot) -> (Text, Text) {
  (number(spot.x - blank.x), number(blank.y + blank.height - spot.y))
}

fn number(length: Mm) -> Text { length.text().without_trailing_zeros() }
