// Lengths, and the formulas that tie a panel's size to the contents and the board.
import json { Json }

// A length that the service works out. A formula's value needs five places and half of it needs
// six, so nothing is ever rounded, and edges that are meant to meet do so exactly.
pub type Mm = Decimal(6)

// A length that someone types, in millimetres.
pub type Measure = Decimal(3)
pub type Length = Measure where 0 < it <= 10_000
pub type Clearance = Measure where 0 <= it <= 10_000

pub fn in_mm(length: Clearance) -> Mm { Mm.units(length.units * 1000) }

// For claims, which count in an Mm's units. A Length's are thousandths of a millimetre.
pub spec fn millionths(length: Clearance) -> Int { length.units * 1000 }

pub fn half(length: Mm) -> Mm { length.div(2, :down) }

// The space that the contents need.
pub data Inside { length: Length, width: Length, depth: Length }

type Factor = Decimal(2)
type Multiple = Factor where -100 <= it <= 100
type Allowance = Measure where -10_000 <= it <= 10_000

// A multiple of each dimension plus an allowance, written as in "0.5*width + thickness - 2".
pub type Formula {
  length: Multiple = 0,
  width: Multiple = 0,
  depth: Multiple = 0,
  thickness: Multiple = 0,
  allowance: Allowance = 0,
}

pub const zero = Formula {}

pub fn Formula.value(self, inside: Inside, thickness: Length) -> Mm {
  // Nothing is rounded. A factor's units are hundredths.
  claim 100 * result.units
    == @length.units * millionths(inside.length)
      + @width.units * millionths(inside.width)
      + @depth.units * millionths(inside.depth)
      + @thickness.units * millionths(thickness)
      + 100 * @allowance.units * 1000

  scaled = @length.units * inside.length.units
    + @width.units * inside.width.units
    + @depth.units * inside.depth.units
    + @thickness.units * thickness.units
  Mm.units(scaled * 10 + @allowance.units * 1000)
}

pub Formula is Shown {
  fn text(self) -> Text {
    var text = ""
    terms = [("length", @length), ("width", @width), ("depth", @depth), ("thickness", @thickness)]
    for (name, factor) in terms {
      if factor == 0 { continue }
      size = Factor(factor).abs()
      add_term(
        edit text,
        factor < 0,
        if size == 1 { "{name}" } else { "{size.text().without_trailing_zeros()}*{name}" },
      )
    }

    if @allowance != 0 or text.is_empty() {
      add_term(edit text, @allowance < 0, Measure(@allowance).abs().text().without_trailing_zeros())
    }

    text
  }
}

fn add_term(edit text: Text, is_negative: Bool, term: Str) {
  if text.is_empty() {
    if is_negative { text.add("-") }
  } else {
    text.add(if is_negative { " - " } else { " + " })
  }

  text.add(term)
}

pub Formula is FromText {
  is_number = true
  misfit = "must be a number or a formula such as 0.5*width + thickness - 2"

  fn read(text: Str) -> Formula? {
    var formula = Formula {}, sign = 1, rest = text.trim()
    if rest.strip_prefix("-") is some(unsigned) {
      sign = -1
      rest = unsigned
    }

    while find_operator(rest) is some(at) {
      formula = try formula.plus(sign, rest[..at].trim())
      sign = if rest[at] == '-' { -1 } else { 1 }
      rest = rest[at + 1..]
    }

    formula.plus(sign, rest.trim())
  }
}

// Finds the first + or - that isn't an exponent's sign, as in 1E+2. No name ends with an e.
fn find_operator(text: Str) -> Size? {
  for at, byte in text.bytes {
    if byte is '+' | '-' and (at == 0 or text[at - 1].lower_ascii() != 'e') { return at }
  }

  none
}

// Adds a term such as "2", "width" or "0.5*width". Returns none if it's malformed or too large.
fn Formula.plus(self, sign: Int, term: Str) -> Formula? {
  if Measure.read(term) is some(number) {
    amount = try Allowance.of(number)
    return Formula { ..self, allowance: try Allowance.of(@allowance + amount * sign) }
  }

  (factor, name) = match term.cut('*') {
    (number, some(name)) => (try Multiple.of(try Factor.read(number.trim())), name.trim())
    (name, none) => (Multiple(1), name)
  }

  match name {
    "length" => Formula { ..self, length: try Multiple.of(@length + factor * sign) }
    "width" => Formula { ..self, width: try Multiple.of(@width + factor * sign) }
    "depth" => Formula { ..self, depth: try Multiple.of(@depth + factor * sign) }
    "thickness" => Formula { ..self, thickness: try Multiple.of(@thickness + factor * sign) }
    else => none
  }
}
