// Exact conversion between decimal text and half-precision numbers.
import half { F16 }

// Every half, and every midpoint between two, is a multiple of 2^-25. So 25 decimal places hold it
// exactly, and any further digits only matter for breaking a tie.
const places = 25
const five_to_the_places = power(5, places)

// The largest half is 65504.
const max_whole_digits = 5

pub type Problem = not_a_number | too_large

// The half that's nearest to a decimal, and whether the two are equal.
pub data Nearest { value: F16, is_exact: Bool }

// A decimal without its sign, in units of 10^-25. `has_more` says that a later digit wasn't zero.
data Magnitude { scaled: i128 = 0, has_more: Bool = false }

fn power(base: Int, exponent: Int) -> i128 {
  var product: i128 = 1
  for _ in 0..exponent { product *= base }
  product
}

// No text has enough digits to make up for an exponent at Int's limit, so that stands in for one
// that's beyond it.
fn parse_exponent(text: Str) -> Int? {
  digits = text.strip_prefix("-") else text.trim_prefix("+")
  if digits.is_empty() or not digits.bytes.all(digit => digit.is_digit()) { return none }
  text.to_int() else if text.starts_with("-") { Int.min_value() } else { Int.max_value() }
}

fn parse_magnitude(text: Str) -> Magnitude {
  lowered = text.lower_ascii()
  (mantissa, exponent_text) = lowered.cut('e')
  exponent = parse_exponent(exponent_text else "0") else fail Problem.not_a_number
  (whole, fraction) = mantissa.cut('.')
  digits = concat([whole, fraction else ""])
  if digits.is_empty() or not digits.all(digit => digit.is_digit()) { fail Problem.not_a_number }

  var magnitude = Magnitude {}
  for i, digit in digits {
    if digit == '0' { continue }
    place = i128(exponent) + whole.size - 1 - i + places
    if place >= places + max_whole_digits { fail Problem.too_large }
    if place < 0 {
      magnitude.has_more = true
    } else {
      magnitude.scaled += i128(digit - '0') * power(10, Int(place))
    }
  }

  magnitude
}

// Reads a decimal such as -1.5 or 2e-3. A tie goes to the even half.
//
// `to_float` won't do for this. It would round to an F64 first, which can turn a number that's just
// past a midpoint into a tie, and so give the wrong neighbor.
pub fn parse(text: Str) -> Nearest {
  unsigned = text.strip_prefix("-") else text.trim_prefix("+")
  magnitude = parse_magnitude(unsigned)

  // A number that's strictly between two multiples of 2^-25 rounds as their middle does.
  steps = Int(magnitude.scaled / five_to_the_places)
  is_between = magnitude.has_more or magnitude.scaled % five_to_the_places != 0
  size = F64(2 * steps + if is_between { 1 } else { 0 }).ldexp(-places - 1)
  number = if text.starts_with("-") { -size } else { size }

  value = F16.from_f64(number)
  if not widen(value).is_finite() { fail Problem.too_large }
  Nearest { value, is_exact: widen(value) == number }
}

fn widen(value: F16) -> F64 { F64(value.to_f32()) }

// Returns every digit of the value, with no rounding.
pub fn show(value: F16) -> Text {
  number = widen(value)
  if number.is_nan() { return "nan" }
  sign = if value.bits() >= 0x8000 { "-" } else { "" }
  if not number.is_finite() { return "{sign}inf" }

  var digits = number.abs().to_fixed(places)
  while digits.ends_with("0") { _ = digits.pop() }
  "{sign}{digits.trim_suffix(".")}"
}
