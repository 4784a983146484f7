fn bits_of(text: Str) -> u16 { parse(text).value.bits() }

test bits_of {
  "1"                       => 0x3c00
  "+1.5"                    => 0x3e00
  "-2."                     => 0xc000
  ".5"                      => 0x3800
  "0.1"                     => 0x2e66
  "-0"                      => 0x8000
  "125E-3"                  => 0x3000
  "0.0000015e+6"            => 0x3e00
  "6e-8"                    => 0x0001
  "65519.999"               => 0x7bff
  "0e9223372036854775807"   => 0x0000
  "1e-9223372036854775808"  => 0x0000
  "1e-99999999999999999999" => 0x0000
  "1.000488281250000000001" => 0x3c01  // By way of an F64, this would be a tie, and give 0x3c00.
}

test "what isn't a decimal is refused" {
  text = each("", "-", ".", "e5", "1e", "1.2.3", "--1", "-+1", "1 ", "1,5", "nan", "1e1.5")
  expect parse(text) fails :not_a_number
}

test "a number that would round to infinity is refused" {
  expect parse(each("65520", "-65520", "99999.9", "1e5", "1e9223372036854775807")) fails :too_large
}

test "an exponent may have any number of digits" {
  digits = each("1", "9").repeat(each(3..45))
  (sign, zero) = each(("", u16(0)), ("-", u16(0x8000)))
  expect parse("{sign}1.5e-{digits}") == Nearest { value: F16.from_bits(zero), is_exact: false }
  expect parse("{sign}0.0e{digits}") == Nearest { value: F16.from_bits(zero), is_exact: true }
  expect parse("{sign}0.01e+{digits}") fails :too_large
  expect parse("{sign}15e-{"0".repeat(digits.size)}1") == parse("{sign}1.5")
  for mistyped in ["{digits}x", "-+{digits}", "{digits}.0"] {
    expect parse("0e{mistyped}") fails :not_a_number
  }
}

fn shown(bits: u16) -> Text { show(F16.from_bits(bits)) }

test shown {
  0x0000 => "0"
  0x8000 => "-0"
  0x5640 => "100"
  0x2e66 => "0.0999755859375"
  0x0001 => "0.000000059604644775390625"
  0xfbff => "-65504"
  0x7c00 => "inf"
  0xfc00 => "-inf"
  0xffff => "nan"
}

// IEEE 754's value for a positive half, in units of 10^-25, worked out in integers alone.
fn model_value(bits: Int) -> i128 {
  exponent = bits / 1024
  fraction = bits % 1024
  significand = if exponent == 0 { fraction } else { 1024 + fraction }
  i128(significand) * (1 << max(exponent, 1)) * 298_023_223_876_953_125  // That's 5^25.
}

test "every finite half is shown exactly, and reads back as itself" {
  for bits in 0..0x7c00 {
    text = shown(u16(bits))
    (whole, fraction) = text.cut('.')
    digits = "{whole}{(fraction else "").pad_end(25, '0')}"
    expect digits.pad_start(30, '0') == "{model_value(bits)}".pad_start(30, '0')
    expect shown(u16(bits + 0x8000)) == "-{text}"
    expect parse(text) == Nearest { value: F16.from_bits(u16(bits)), is_exact: true }
    expect parse("-{text}") == Nearest { value: F16.from_bits(u16(bits + 0x8000)), is_exact: true }
  }
}

test "every midpoint goes to the even half, and a hair to either side goes to the nearer one" {
  for below in 0..0x7bff {
    midpoint = (model_value(below) + model_value(below + 1)) / 2
    for (text, bits) in [
      ("{midpoint}e-25", below + below % 2),
      ("{midpoint}.001e-25", below + 1),
      ("{midpoint - 1}.999e-25", below),
    ] {
      expect parse(text) == Nearest { value: F16.from_bits(u16(bits)), is_exact: false }
    }
  }
}
