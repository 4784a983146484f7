import ./values { Checksum, Width }

const byte: Kind = :integer(Integer { width: :bits8, is_signed: false, order: :little })
const small: Kind = :integer(Integer { width: :bits8, is_signed: true, order: :little })
const long: Kind = :integer(Integer { width: :bits64, is_signed: false, order: :big })
const crc16: Kind = :checksum(Checksum { method: :crc16be, first: 0, last: 0 })

fn retyped(kind: Kind, text: Str) -> Text {
  parsed = parse(kind, text) else return "refused"
  if parsed.was_rounded { "about {show(parsed.value)}" } else { show(parsed.value) }
}

test retyped {
  byte, "7"                  => "7"
  byte, "+010"               => "10 (0x0a)"
  byte, "0XfF"               => "255 (0xff)"
  byte, "0b101"              => "5"
  small, "-0x80"             => "-128"
  long, "0xffffffffffffffff" => "18446744073709551615 (0xffffffffffffffff)"
  :half(:big), "1.5"         => "1.5 (0x3e00)"
  :half(:big), "0.1"         => "about 0.0999755859375 (0x2e66)"
  :half(:big), "1e-9"        => "about 0 (0x0000)"
  :half(:big), "0xFFFF"      => "nan (0xffff)"
  :flag(3), "on"             => "on"
  :flag(3), "0"              => "off"
  :text(4), "a b"            => `"a b"`
  :text(4), `a\"b`           => `"a\\\"b"`
  :text(4), `""`             => `""`
  :text(4), `" \x00\x1B"`    => `" \x00\x1b"`
  :text(4), "éé"             => `"\xc3\xa9\xc3\xa9"`
  :bytes(3), "00Ff 1a"       => "00 ff 1a"
  crc16, "10"                => "0x000a"
  crc16, "0xFFFF"            => "0xffff"
  crc16, "65536"             => "refused"
  crc16, "-1"                => "refused"
}

test "what doesn't fit, or is mistyped, is refused" {
  for text in ["256", "-1", "", "0x", "0b2", "1.0", "1 2", "--1", "é"] {
    expect parse(byte, text) is none
  }

  for text in ["128", "-129", "0xff"] { expect parse(small, text) is none }
  for text in ["18446744073709551616", "9".repeat(50)] { expect parse(long, text) is none }
  for text in ["65520", "0x10", "0x10000", "0x+123", "inf"] {
    expect parse(:half(:big), text) is none
  }

  expect parse(:flag(0), "2") is none
  for text in ["abcde", "ééa", `"`, `"a`, `"a"b"`, `"a\"`, `"\n"`, `"\x1"`, `"\xzz"`] {
    expect parse(:text(4), text) is none
  }

  for text in ["00", "00 11 22", "0 011", "zz00"] { expect parse(:bytes(2), text) is none }
}

test "a number that's too large isn't taken for its low bits" {
  zeros = "0".repeat(each(2, 4, 8, 16, 32, 64) - 1)
  expect parse(each(byte, small), "{each("", "-")}0x1{zeros}5") is none
}

test "any text or bytes can be typed back as they're shown" (bytes: List<u8>) {
  length = Length.of(bytes.size) else return
  for kind in [Kind.text(length), :bytes(length)] {
    value = kind.decode(bytes)
    expect parse(kind, show(value)) == Parsed { value }
    expect show(value).bytes.all(c => 32 <= c < 127)
  }
}

test "any integer can be typed back as it's shown" (integer: Integer, bytes: [u8; 8]) {
  kind = Kind.integer(integer)
  value = kind.decode(bytes[..kind.size()])
  for word in show(value).words() {
    expect parse(kind, word.trim_prefix("(").trim_suffix(")")) == Parsed { value }
  }
}
