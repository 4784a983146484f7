// Random layouts, and a plain model of their fields. This imports none of the program's code, so
// that a slip there can't be in both.
import random { Rng }

pub type Shape =
  | integer(size: Int, is_signed: Bool, is_big: Bool)
  | half(is_big: Bool)
  | flag(bit: Int)
  | text(size: Int)
  | bytes(size: Int)

pub data ModelField { name: Text, address: Int, shape: Shape }

// The first field is the version.
pub data ModelLayout { page: Int, fields: List<ModelField> }

pub const model_version_field = ModelField {
  name: "version",
  address: 0,
  shape: :integer(1, false, false),
}

pub fn ModelField.size(self) -> Int {
  match @shape {
    :integer(size, _, _) | :text(size) | :bytes(size) => size
    :half(_) => 2
    :flag(_) => 1
  }
}

pub fn ModelField.is_in(self, memory: [u8]) -> Bool { @address + @size() <= memory.size }

fn suffix(is_big: Bool) -> Str {
  if is_big { "be" } else { "le" }
}

pub fn ModelField.type_name(self) -> Text {
  match @shape {
    :integer(size, is_signed, is_big) => {
      name = if is_signed { "i{size * 8}" } else { "u{size * 8}" }
      if size == 1 { name } else { name + suffix(is_big) }
    }
    :half(is_big) => "f16{suffix(is_big)}"
    :flag(bit) => "flag {bit}"
    :text(size) => "text {size}"
    :bytes(size) => "bytes {size}"
  }
}

fn unsigned(bytes: [u8], is_big: Bool) -> i128 {
  var n: i128 = 0
  for byte in if is_big { copy bytes } else { bytes.reversed() } { n = n * 256 + byte }
  n
}

fn half_text(bits: Int) -> Text {
  sign = if bits >= 0x8000 { "-" } else { "" }
  (exponent, fraction) = (bits / 1024 % 32, bits % 1024)
  if exponent == 31 {
    return if fraction == 0 { "{sign}inf" } else { "nan" }
  }

  // Long division, of a number of steps of 2^-25.
  var rest = (if exponent == 0 { fraction } else { 1024 + fraction }) * 2.pow(max(exponent, 1))
  one = 2.pow(25)
  var text = "{sign}{rest / one}{if rest % one == 0 { "" } else { "." }}"
  while rest % one != 0 {
    rest = rest % one * 10
    text.add_int(rest / one)
  }

  text
}

fn quoted(bytes: [u8]) -> Text {
  var end = bytes.size
  while end > 0 and bytes[end - 1] == 0 { end -= 1 }
  pieces = bytes[..end].map(byte => match byte {
    '"' | '\\' => "\\{Char(byte)}"
    32..=126 => "{Char(byte)}"
    else => "\\x{byte.hex(2)}"
  })

  "\"{pieces.join("")}\""
}

pub fn spaced_hex(bytes: [u8]) -> Text { bytes.map(byte => byte.hex(2)).join(" ") }

// The ways to type the value that the field has in this memory. The shell shows the first, and then
// any second in brackets.
pub fn ModelField.spellings(self, memory: [u8]) -> List<Text> {
  bytes = memory[@address..][..@size()]
  match @shape {
    :integer(size, is_signed, is_big) => {
      var n = unsigned(bytes, is_big)
      if is_signed and n >= (i128(1) << (8 * size - 1)) { n -= i128(1) << (8 * size) }
      if n < 10 { ["{n}"] } else { ["{n}", "0x{u64(n).hex(2)}"] }
    }
    :half(is_big) => {
      bits = Int(unsigned(bytes, is_big))
      [half_text(bits), "0x{bits.hex(4)}"]
    }
    :flag(bit) => [if Int(bytes[0]) / 2.pow(bit) % 2 == 1 { "on" } else { "off" }]
    :text(_) => [quoted(bytes)]
    :bytes(_) => [spaced_hex(bytes)]
  }
}

pub fn ModelField.shown(self, memory: [u8]) -> Text {
  spellings = @spellings(memory)
  if spellings.size == 1 { spellings[0] } else { "{spellings[0]} ({spellings[1]})" }
}

pub fn pick<T: Copy>(edit rng: Rng, items: [T]) -> T {
  rng.choice(items) else panic("there's something to pick")
}

fn random_shape(edit rng: Rng) -> Shape {
  match rng.below(7) {
    0 | 1 => :integer(pick(edit rng, [1, 2, 4, 8]), rng.chance(0.5), rng.chance(0.5))
    2 => :half(rng.chance(0.5))
    3 | 4 => :flag(rng.below(8))
    5 => :text(rng.between(1, 12))
    else => :bytes(rng.between(1, 12))
  }
}

// Fields often touch, share a byte, or lie at or across the end of a page. Every layout uses the
// same names, in other places and for other types.
pub fn random_layout(edit rng: Rng) -> ModelLayout {
  page = pick(edit rng, [1, 2, 3, 4, 8, 16, 24, 32, 64, 128, 256])
  var fields: List<ModelField> = [model_version_field], free = 1
  for i in 0..6 {
    var field = ModelField { name: "f{i}", address: free, shape: random_shape(edit rng) }
    previous = fields[i]
    if field.shape is :flag(bit) and previous.shape is :flag(taken) and taken < bit {
      field.address = previous.address
    } else if rng.chance(0.4) {
      field.address = max(free, (free / page + 1) * page - rng.below(field.size() + 1))
    }

    free = field.address + field.size()
    fields.push(field)
  }

  ModelLayout { page, fields }
}

// The layout as a file, with its lines in any order.
pub fn ModelLayout.file(self, version: u8, edit rng: Rng) -> Text {
  var lines = @fields[1..].map(field => "{field.address} {field.name} {field.type_name()}")
  lines.append(["version {version}", "page {@page}"])
  rng.shuffle(edit lines)
  lines.join("\n")
}
