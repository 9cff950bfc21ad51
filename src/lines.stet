// Horizontal and vertical lines on the flat sheet, and how they're joined and shortened.
import ./plane { Rect, Span, Spot }
import ./sizes { Mm }

// `level` is a vertical line's x, or a horizontal one's y. `span` is along the other axis.
pub data Line { is_vertical: Bool, level: Mm, span: Span }

// For claims: the shortest stretch of line, which runs a millionth of a millimetre to the right of
// its start, or up from it.
pub data Step { is_vertical: Bool, start: Spot }

pub spec fn Line.has(self, step: Step) -> Bool {
  @is_vertical == step.is_vertical
    and if @is_vertical {
      step.start.x == @level and @span.from <= step.start.y < @span.to
    } else {
      step.start.y == @level and @span.from <= step.start.x < @span.to
    }
}

pub spec fn is_on_any(step: Step, lines: [Line]) -> Bool {
  any line in lines { line.has(step) }
}

// Each has some length, they're in order, and no two meet end to end.
pub spec fn are_tidy(lines: [Line]) -> Bool {
  (every line in lines { line.span.from < line.span.to }) and every j in 0..lines.size {
    every i in 0..j { lines[i].ends_before(lines[j]) }
  }
}

pub spec fn Line.ends_before(self, other: Line) -> Bool {
  if @is_vertical != other.is_vertical { return other.is_vertical }
  @level < other.level or (@level == other.level and @span.to < other.span.from)
}

spec fn Line.starts_by(self, other: Line) -> Bool {
  if @is_vertical != other.is_vertical { return other.is_vertical }
  @level < other.level or (@level == other.level and @span.from <= other.span.from)
}

// The second spot is straight to the right of the first, or straight above it.
pub fn Line.between(from: Spot, to: Spot) -> Line {
  if from.x == to.x {
    Line { is_vertical: true, level: from.x, span: Span { from: from.y, to: to.y } }
  } else {
    Line { is_vertical: false, level: from.y, span: Span { from: from.x, to: to.x } }
  }
}

pub fn Line.start(self) -> Spot { @spot_at(@span.from) }
pub fn Line.end(self) -> Spot { @spot_at(@span.to) }

fn Line.spot_at(self, along: Mm) -> Spot {
  if @is_vertical { Spot { x: @level, y: along } } else { Spot { x: along, y: @level } }
}

fn Line.is_in_line_with(self, other: Line) -> Bool {
  @is_vertical == other.is_vertical and @level == other.level
}

pub fn sides_of(rect: Rect) -> List<Line> {
  [
    Line { is_vertical: false, level: rect.y.from, span: rect.x },
    Line { is_vertical: false, level: rect.y.to, span: rect.x },
    Line { is_vertical: true, level: rect.x.from, span: rect.y },
    Line { is_vertical: true, level: rect.x.to, span: rect.y },
  ]
}

// Makes one line of any that overlap or meet end to end. The horizontal ones come first, and each
// kind is in order of its level and then its start.
pub fn join(lines: [Line]) -> List<Line> {
  proved require every line in lines { not line.span.is_empty() }
  claim are_tidy(result)
  claim every step: Step { is_on_any(step, result) == is_on_any(step, lines) }

  sorted = lines.sorted_by(line => (line.is_vertical, line.level, line.span.from))
  var joined = List<Line>()
  for done, line in sorted {
    invariant if joined.last() is some(last) {
      every i in done..sorted.size { last.starts_by(sorted[i]) }
    }

    invariant every step: Step { is_on_any(step, joined) == is_on_any(step, sorted[..done]) }

    if edit joined.last() is some(last)
        and last.is_in_line_with(line)
        and line.span.from <= last.span.to {
      last.span.to = max(last.span.to, line.span.to)
    } else {
      joined.push(line)
    }
  }

  joined
}

// What's left of the lines, in the same order, once all that runs along `gap` is taken out.
pub fn without(lines: [Line], gap: Line) -> List<Line> {
  proved require are_tidy(lines), not gap.span.is_empty()
  claim are_tidy(result)
  claim every step: Step {
    is_on_any(step, result) == (is_on_any(step, lines) and not gap.has(step))
  }

  var left = List<Line>()
  for done, line in lines {
    invariant every kept in left {
      every i in done..lines.size { kept.ends_before(lines[i]) }
    }

    if line.is_in_line_with(gap) and line.span.overlaps(gap.span) {
      before = Span { from: line.span.from, to: gap.span.from }
      after = Span { from: gap.span.to, to: line.span.to }
      if not before.is_empty() { left.push(Line { ..line, span: before }) }
      if not after.is_empty() { left.push(Line { ..line, span: after }) }
    } else {
      left.push(line)
    }
  }

  left
}
