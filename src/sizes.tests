fn value_of(text: Str) -> Mm? {
  formula = try Formula.read(text)
  formula.value(Inside { length: 100, width: 60.001, depth: 40 }, 0.457)
}

test "a formula's value is exact" {
  expect value_of("15") == 15
  expect value_of("length + thickness") == 100.457
  expect value_of("0.5*width") == 30.0005
  expect value_of("0.01*width") == 0.60001
  expect value_of(" -depth+2 * thickness - 0.001 ") == -39.087
  expect value_of("width + width - 1 - 2") == 117.002
}

type Symbol = length | width | depth | thickness
type Hundredths = Int where 0 <= it <= 1000

// It's a plain number if it has no symbol.
data Term { is_negative: Bool, number: Hundredths, symbol: Symbol? }
type Terms = List<Term> where 1 <= it.size <= 10

test "a formula comes to the sum of its terms" (terms: Terms, inside: Inside, thickness: Length) {
  var text = "", millionths = 0
  for term in terms {
    if term.is_negative { text.add("-") } else if not text.is_empty() { text.add(" + ") }
    text.add("{term.number / 100}.{(term.number % 100).zero_pad(2)}")
    if term.symbol is some(symbol) { text.add("*{symbol.name}") }

    thousandths = match term.symbol {
      some(:length) => inside.length.units
      some(:width) => inside.width.units
      some(:depth) => inside.depth.units
      some(:thickness) => thickness.units
      none => 1000
    }

    millionths += term.number * thousandths * if term.is_negative { -10 } else { 10 }
  }

  expect Formula.read(text)?.value(inside, thickness) == Mm.units(millionths)
}

test "a malformed formula is refused" {
  text = each(
    "",
    "-",
    "1 +",
    "+1",
    "1 + -2",
    "--1",
    "height",
    "2width",
    "width*2",
    "width/2",
    "1 2",
    "length*width",
    "2*3*width",
    "é",
  )
  expect value_of(text) is none
}

test "a number that's too large or too fine is refused, and not rounded" {
  text = each(
    "10000.001",
    "10000 + 1",
    "0.0001",
    "101*width",
    "100*width + width",
    "0.333*width",
    "9223372036854775.807 + 1",
    "99999999999999999999",
  )
  expect value_of(text) is none
}

test "a formula is printed in one form" {
  expect "{Formula.read("-2.50 + 1.0*thickness+0.50*width") else panic("it's valid")}"
    == "0.5*width + thickness - 2.5"
  expect "{zero}" == "0"
}

test "a formula reads back from its text, which is how it's stored" (formula: Formula) {
  expect Formula.read("{formula}") == formula
}

test "no text makes the reader panic" (text: Text) { _ = Formula.read(text) }

test "JSON may give a formula as a number" {
  expect json.decode<List<Formula>>(`[-12.5, "-12.5"]`).all(formula => "{formula}" == "-12.5")
}

// Java's BigDecimal writes 100 that way once its trailing zeros are stripped.
test "a size may have an exponent with a sign" {
  expect json.try_decode<List<Formula>>(`[1E+2, 5e-1]`)?.map(formula => "{formula}").join(" ")
    == "100 0.5"
}

type Digits = Int where -999 <= it <= 999
type Power = Int where 0 <= it <= 3

test "a number is the same in a formula as alone, however it's written" (
  digits: Digits,
  power: Power,
) {
  text = "{digits}{each("", ".0", ".25")}{each("e", "E")}{each("", "+", "-")}{power}"
  expected = Measure.read(text).map(number => Mm.units(number.units * 1000))
  is_allowed = expected is some(number) and number.abs() <= 10_000
  expect value_of(text) == if is_allowed { expected } else { none }
  if is_allowed {
    expect value_of("{text} + depth") == expected.map(number => number + 40)
  }
}
