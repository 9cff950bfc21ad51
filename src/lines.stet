// Horizontal and vertical lines on the flat sheet, and how they're joined and shortened.
import ./plane { Rect, Span, Spot }
import ./sizes { Mm }

// `level` is a vertical line's x, or a horizontal one's y. `span` is along the other axis.
pub data Line { is_vertical: Bool, level: Mm, span: Span }

// The second spot is straight to the right of the first, or straight above it.
pub fn Line.between(from: Spot, to: Spot) -> Line {
  if from.x == to.x {
    Line { is_vertical: true, level: from.x, span: Span { from: from.y, to: to.y } }
  } else {
    Line { is_vertical: false, level: from.y, span: Span { from: from.x, to: to.x } }
  }
}

pub fn Line.start(self) -> Spot { @spot_at(@span.from) }
pub fn Line.end(self) -> Spot { @spot_at(@span.to) }

fn Line.spot_at(self, along: Mm) -> Spot {
  if @is_vertical { Spot { x: @level, y: along } } else { Spot { x: along, y: @level } }
}

fn Line.is_in_line_with(self, other: Line) -> Bool {
  @is_vertical == other.is_vertical and @level == other.level
}

pub fn sides_of(rect: Rect) -> List<Line> {
  [
    Line { is_vertical: false, level: rect.y.from, span: rect.x },
    Line { is_vertical: false, level: rect.y.to, span: rect.x },
    Line { is_vertical: true, level: rect.x.from, span: rect.y },
    Line { is_vertical: true, level: rect.x.to, span: rect.y },
  ]
}

// Makes one line of any that overlap or meet end to end. The horizontal ones come first, and each
// kind is in order of its level and then its start.
pub fn join(lines: [Line]) -> List<Line> {
  var joined = List<Line>()
  for line in lines.sorted_by(line => (line.is_vertical, line.level, line.span.from)) {
    if edit joined.last() is some(last)
        and last.is_in_line_with(line)
        and line.span.from <= last.span.to {
      last.span.to = max(last.span.to, line.span.to)
    } else {
      joined.push(line)
    }
  }

  joined
}

// What's left of the lines, in the same order, once all that runs along `gap` is taken out.
pub fn without(lines: [Line], gap: Line) -> List<Line> {
  var left = List<Line>()
  for line in lines {
    if line.is_in_line_with(gap) and line.span.overlaps(gap.span) {
      before = Span { from: line.span.from, to: gap.span.from }
      after = Span { from: gap.span.to, to: line.span.to }
      if not before.is_empty() { left.push(Line { ..line, span: before }) }
      if not after.is_empty() { left.push(Line { ..line, span: after }) }
    } else {
      left.push(line)
    }
  }

  left
}
