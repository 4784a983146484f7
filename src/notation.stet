// How values are typed and shown.
import codec
import half { F16 }
import ./halves
import ./values { Integer, Kind, Length, Value }

// `was_rounded` is true only for a decimal that no half equals.
pub data Parsed { value: Value, was_rounded: Bool = false }

// Reads a number without a sign, in decimal, or in hex after 0x, or in binary after 0b.
fn parse_natural(text: Str) -> i128? {
  lowered = text.lower_ascii()
  radix = if lowered.starts_with("0x") { 16 } else if lowered.starts_with("0b") { 2 } else { 10 }
  digits = if radix == 10 { lowered.bytes } else { lowered.bytes[2..] }
  if digits.is_empty() { return none }

  var n: i128 = 0
  for digit in digits {
    shifted = try n.checked_mul(radix)
    n = try shifted.checked_add(try digit.to_digit(radix))
  }

  n
}

// Reads an address or a count.
pub fn parse_size(text: Str) -> Size? { Size.of(try parse_natural(text)) }

// Reads pairs of hex digits, which may have spaces between them.
pub fn parse_bytes(text: Str) -> List<u8>? {
  var bytes = List<u8>()
  for word in text.words() { bytes.append(try codec.from_hex(word)) }
  bytes
}

fn parse_signed(text: Str) -> i128? {
  if text.strip_prefix("-") is some(digits) { return -(try parse_natural(digits)) }
  parse_natural(text.trim_prefix("+"))
}

// A half is a decimal, or its own bits, which is the only way to give an infinity or a NaN.
fn parse_half(text: Str) -> Parsed? {
  if text.lower_ascii().strip_prefix("0x") is some(digits) {
    if digits.size != 4 { return none }
    return Parsed { value: :half(F16.from_bits(u16(try digits.parse_digits(16)))) }
  }

  nearest = halves.parse(text) catch _ { return none }
  Parsed { value: :half(nearest.value), was_rounded: not nearest.is_exact }
}

table parse_flag(text: Str) -> Bool? {
  "on" or "1"  => true
  "off" or "0" => false
  else         => none
}

// Text is taken as it stands, unless it's in quotes, where \", \\ and \xNN each stand for a byte.
fn parse_text(text: Str) -> List<u8>? {
  var rest = text.bytes.strip_prefix("\"") else return text.bytes
  var bytes = List<u8>()
  loop {
    match rest {
      ['"'] => return bytes
      ['\\', '"' | '\\', ..] => {
        bytes.push(rest[1])
        rest = rest[2..]
      }
      ['\\', 'x', _, _, ..] => {
        bytes.append(try codec.from_hex(rest[2..4]))
        rest = rest[4..]
      }
      [] | ['"' | '\\', ..] => return none
      [byte, ..] => {
        bytes.push(byte)
        rest = rest[1..]
      }
    }
  }
}

// Returns none if the text isn't in the kind's notation. The value may still be too large.
fn parse_any_size(kind: Kind, text: Str) -> Parsed? {
  match kind {
    :integer(_) => Parsed { value: :integer(try parse_signed(text)) }
    :half(_) => parse_half(text)
    :flag(_) => Parsed { value: :flag(try parse_flag(text)) }
    :text(length) => {
      var bytes = try parse_text(text)
      bytes.grow_to(length, 0)
      Parsed { value: :text(bytes) }
    }
    :bytes(_) => Parsed { value: :bytes(try parse_bytes(text)) }
    :checksum(checksum) => Parsed {
      value: :checksum(try parse_signed(text), checksum.method.width),
    }
  }
}

pub fn parse(kind: Kind, text: Str) -> Parsed? {
  claim if result is some(parsed) { kind.can_hold(parsed.value) }

  // A number, a text or bytes are taken whole if they fit, and are otherwise refused.
  claim if kind is :integer(integer) and parse_signed(text) is some(n) {
    fits = integer.lowest() <= n <= integer.highest()
    result == if fits { Parsed { value: :integer(n) } } else { none }
  }

  claim if kind is :checksum(checksum) and parse_signed(text) is some(n) {
    width = checksum.method.width
    result == if 0 <= n < width.count { Parsed { value: :checksum(n, width) } } else { none }
  }

  claim if kind is :bytes(length) and parse_bytes(text) is some(bytes) {
    result == if bytes.size == length { Parsed { value: :bytes(bytes) } } else { none }
  }

  claim if kind is :text(length) and parse_text(text) is some(bytes) {
    if bytes.size > length {
      result is none
    } else {
      result?.value is some(:text(padded))
        and every i in 0..length { padded.get(i) == (bytes.get(i) else 0) }
    }
  }

  parsed = try parse_any_size(kind, text)
  if kind.can_hold(parsed.value) { parsed } else { none }
}

// Says what `parse` accepts, for someone who typed something else.
pub fn expectation(kind: Kind) -> Text {
  match kind {
    :integer(integer) => "a whole number from {integer.lowest()} to {integer.highest()}"
    :half(_) => "a decimal from -65504 to 65504, or four hex digits of bits such as 0x3c00"
    :flag(_) => "on or off"
    :text(length) => "at most {length.with_noun("byte", "bytes")} of text, bare or in quotes with "
      + `\", \\ and \xNN`
    :bytes(length) => "exactly {length.with_noun("byte", "bytes")} in hex, two digits for each"
    :checksum(checksum) => "a whole number from 0 to {checksum.method.width.count - 1}"
  }
}

pub fn show_address(address: Int) -> Text { "0x{address.hex(4)}" }

pub fn show_bytes(bytes: [u8]) -> Text { bytes.map(byte => byte.hex(2)).join(" ") }

pub fn is_printable(byte: u8) -> Bool { byte is ' '..='~' }

// Hides only the padding. Whatever follows a zero in a damaged text is still shown.
fn show_text(bytes: [u8]) -> Text {
  var text = "\""
  for byte in values.without_padding(bytes) {
    if byte is '"' | '\\' { text.push('\\') }
    if is_printable(byte) { text.push(byte) } else { text.add("\\x{byte.hex(2)}") }
  }

  text + "\""
}

// A half is followed by its bits, and an integer from 10 up by its hex.
pub fn show(value: Value) -> Text {
  match value {
    :integer(n) => if n < 10 { "{n}" } else { "{n} (0x{u64(n).hex(2)})" }
    :half(number) => "{halves.show(number)} (0x{number.bits().hex(4)})"
    :flag(is_on) => if is_on { "on" } else { "off" }
    :text(bytes) => show_text(bytes)
    :bytes(bytes) => show_bytes(bytes)
    :checksum(n, width) => "0x{u64(n).hex(2 * width.size)}"
  }
}
