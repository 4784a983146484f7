// Random layouts, and a plain model of their fields. This imports none of the program's code, so
// that a slip there can't be in both.
import random { Rng }

pub type Shape =
  | integer(size: Int, is_signed: Bool, is_big: Bool)
  | half(is_big: Bool)
  | flag(bit: Int)
  | text(size: Int)
  | bytes(size: Int)
  | checksum(method: Text, first: Int, last: Int)

pub data ModelField { name: Text, address: Int, shape: Shape }

// The first field is the version.
pub data ModelLayout { page: Int, fields: List<ModelField> }

pub const model_version_field = ModelField {
  name: "version",
  address: 0,
  shape: :integer(1, false, false),
}

pub fn ModelField.size(self) -> Int {
  match @shape {
    :integer(size, _, _) | :text(size) | :bytes(size) => size
    :half(_) => 2
    :flag(_) => 1
    :checksum(method, _, _) => if method.ends_with("8") {
      1
    } else if method.contains("16") {
      2
    } else {
      4
    }
  }
}

pub fn ModelField.is_in(self, memory: [u8]) -> Bool { @address + @size() <= memory.size }

fn suffix(is_big: Bool) -> Str {
  if is_big { "be" } else { "le" }
}

pub fn ModelField.type_name(self) -> Text {
  match @shape {
    :integer(size, is_signed, is_big) => {
      name = if is_signed { "i{size * 8}" } else { "u{size * 8}" }
      if size == 1 { name } else { name + suffix(is_big) }
    }
    :half(is_big) => "f16{suffix(is_big)}"
    :flag(bit) => "flag {bit}"
    :text(size) => "text {size}"
    :bytes(size) => "bytes {size}"
    :checksum(method, first, last) => "{method} 0x{first.hex(4)} 0x{last.hex(4)}"
  }
}

fn unsigned(bytes: [u8], is_big: Bool) -> i128 {
  var n: i128 = 0
  for byte in if is_big { copy bytes } else { bytes.reversed() } { n = n * 256 + byte }
  n
}

fn half_text(bits: Int) -> Text {
  sign = if bits >= 0x8000 { "-" } else { "" }
  (exponent, fraction) = (bits / 1024 % 32, bits % 1024)
  if exponent == 31 {
    return if fraction == 0 { "{sign}inf" } else { "nan" }
  }

  // Long division, of a number of steps of 2^-25.
  var rest = (if exponent == 0 { fraction } else { 1024 + fraction }) * 2.pow(max(exponent, 1))
  one = 2.pow(25)
  var text = "{sign}{rest / one}{if rest % one == 0 { "" } else { "." }}"
  while rest % one != 0 {
    rest = rest % one * 10
    text.add_int(rest / one)
  }

  text
}

fn quoted(bytes: [u8]) -> Text {
  var end = bytes.size
  while end > 0 and bytes[end - 1] == 0 { end -= 1 }
  pieces = bytes[..end].map(byte => match byte {
    '"' | '\\' => "\\{Char(byte)}"
    32..=126 => "{Char(byte)}"
    else => "\\x{byte.hex(2)}"
  })

  "\"{pieces.join("")}\""
}

pub fn spaced_hex(bytes: [u8]) -> Text { bytes.map(byte => byte.hex(2)).join(" ") }

// The ways to type the value that the field has in this memory. The shell shows the first, and then
// any second in brackets.
pub fn ModelField.spellings(self, memory: [u8]) -> List<Text> {
  bytes = memory[@address..][..@size()]
  match @shape {
    :integer(size, is_signed, is_big) => {
      var n = unsigned(bytes, is_big)
      if is_signed and n >= (i128(1) << (8 * size - 1)) { n -= i128(1) << (8 * size) }
      if n < 10 { ["{n}"] } else { ["{n}", "0x{u64(n).hex(2)}"] }
    }
    :half(is_big) => {
      bits = Int(unsigned(bytes, is_big))
      [half_text(bits), "0x{bits.hex(4)}"]
    }
    :flag(bit) => [if Int(bytes[0]) / 2.pow(bit) % 2 == 1 { "on" } else { "off" }]
    :text(_) => [quoted(bytes)]
    :bytes(_) => [spaced_hex(bytes)]
    :checksum(method, _, _) => [
      "0x{u64(unsigned(bytes, method.ends_with("be"))).hex(2 * bytes.size)}",
    ]
  }
}

pub fn ModelField.shown(self, memory: [u8]) -> Text {
  spellings = @spellings(memory)
  if spellings.size == 1 { spellings[0] } else { "{spellings[0]} ({spellings[1]})" }
}

pub fn ModelField.sort(self) -> Str {
  match @shape {
    :integer(_, _, _) => "a whole number"
    :half(_) => "a half-precision number"
    :flag(_) => "a flag"
    :text(_) => "a text"
    :bytes(_) => "a list of bytes"
    :checksum(_, _, _) => "a checksum"
  }
}

// The bytes that would make this field show what `original`, of the same sort, shows in `source`.
// There are none if the value doesn't fit, since what's left of it then shows as something else.
pub fn ModelField.copied_bytes(
  self,
  memory: [u8],
  original: ModelField,
  source: [u8],
) -> List<u8>? {
  var bytes = copy source[original.address..][..original.size()]
  if original.shape is :integer(_, _, true) | :half(true) { bytes.reverse() }
  is_negative = original.shape is :integer(_, true, _) and bytes[bytes.size - 1] >= 0x80
  bytes.grow_to(@size(), if is_negative { 0xff } else { 0 })
  bytes.truncate(@size())
  if @shape is :integer(_, _, true) | :half(true) { bytes.reverse() }
  if @shape is :flag(bit) {
    mask = u8(2.pow(bit))
    bytes = [(memory[@address] & ~mask) | if original.shown(source) == "on" { mask } else { 0 }]
  }

  if @shown(concat([memory[..@address], bytes])) == original.shown(source) { bytes } else { none }
}

// A CRC that isn't reflected, a bit at a time.
fn high_crc(bytes: [u8], width: Int, polynomial: Int, start: Int) -> Int {
  var register = start
  for byte in bytes {
    for bit in reverse 0..8 {
      is_divided = (register >> (width - 1)) != Int((byte >> bit) & 1)
      register = (register * 2 % 2.pow(width)) ^ if is_divided { polynomial } else { 0 }
    }
  }

  register
}

fn zip_crc(bytes: [u8]) -> Int {
  var register = 0xffff_ffff
  for byte in bytes {
    register ^= Int(byte)
    for _ in 0..8 {
      register = (register / 2) ^ if register % 2 == 1 { 0xedb8_8320 } else { 0 }
    }
  }

  register ^ 0xffff_ffff
}

// The memory with just this checksum put right, or none if the memory cuts it or its range off.
pub fn ModelField.put_right(self, memory: [u8]) -> List<u8>? {
  :checksum(method, first, last) = @shape else panic("it's a checksum")
  if not @is_in(memory) or last >= memory.size { return none }
  bytes = memory[first..last + 1]
  value = match method {
    "sum8" => (256 - bytes.sum(byte => Int(byte)) % 256) % 256
    "crc8" => high_crc(bytes, 8, 0x07, 0)
    "crc16le" | "crc16be" => high_crc(bytes, 16, 0x1021, 0xffff)
    else => zip_crc(bytes)
  }

  var right = copy memory
  for i in 0..@size() {
    at = @address + if method.ends_with("be") { @size() - 1 - i } else { i }
    right[at] = u8(value / 256.pow(i) % 256)
  }

  right
}

// Each round puts at least one more checksum right for good, so this needs no order.
pub fn sealed(memory: [u8], checksums: [ModelField]) -> List<u8> {
  var result = copy memory
  for _ in checksums {
    for field in checksums {
      if field.put_right(result) is some(right) { result = right }
    }
  }

  result
}

pub fn pick<T: Copy>(edit rng: Rng, items: [T]) -> T {
  rng.choice(items) else panic("there's something to pick")
}

// Half of the time, the sort goes by the field's place, so that layouts have fields to copy.
fn random_shape(edit rng: Rng, place: Int) -> Shape {
  match if rng.chance(0.5) { [0, 5, 2, 3, 4, 6][place] } else { rng.below(7) } {
    0 | 1 => :integer(pick(edit rng, [1, 2, 4, 8]), rng.chance(0.5), rng.chance(0.5))
    2 => :half(rng.chance(0.5))
    3 | 4 => :flag(rng.below(8))
    5 => :text(rng.between(1, 12))
    else => :bytes(rng.between(1, 12))
  }
}

const methods: List<Text> = ["sum8", "crc8", "crc16le", "crc16be", "crc32le", "crc32be"]

// Gives each checksum a range, in a random order. A range stops short of the checksums that have
// none yet, so there's no cycle. It may take in part of another, or run past the last field.
fn choose_ranges(edit fields: List<ModelField>, end: Int, edit rng: Rng) {
  var waiting =
    List.filled_by(fields.size, i => i).filter(i => fields[i].shape is :checksum(_, _, _))
  rng.shuffle(edit waiting)
  while waiting.last() is some(i) {
    taken =
      waiting.flat_map(each => List.filled_by(fields[each].size(), at => fields[each].address + at))
    first = pick(edit rng, List.filled_by(end, at => at).filter(at => not taken.has(at)))
    limit = taken.filter(at => at > first).min() else end + 2
    last = if rng.chance(0.6) { limit - 1 } else { rng.between(first, limit - 1) }
    :checksum(method, _, _) = fields[i].shape else panic("it's a checksum")
    fields[i].shape = :checksum(copy method, first, last)
    _ = waiting.pop()
  }
}

// Fields often touch, share a byte, or lie at or across the end of a page. Every layout uses the
// same names, in other places and for other types.
pub fn random_layout(edit rng: Rng) -> ModelLayout {
  page = pick(edit rng, [1, 2, 3, 4, 8, 16, 24, 32, 64, 128, 256])
  var fields: List<ModelField> = [model_version_field], free = 1
  var shapes = List.filled_by(6, place => random_shape(edit rng, place))
  for _ in 0..pick(edit rng, [0, 0, 1, 3, 3]) {
    shapes.insert(rng.below(shapes.size + 1), :checksum(pick(edit rng, methods), 0, 0))
  }

  for i, shape in shapes {
    var field = ModelField { name: "f{i}", address: free, shape }
    previous = fields[i]
    if field.shape is :flag(bit) and previous.shape is :flag(taken) and taken < bit {
      field.address = previous.address
    } else if rng.chance(0.4) {
      field.address = max(free, (free / page + 1) * page - rng.below(field.size() + 1))
    }

    free = field.address + field.size()
    fields.push(field)
  }

  choose_ranges(edit fields, free, edit rng)
  ModelLayout { page, fields }
}

// The layout as a file, with its lines in any order.
pub fn ModelLayout.file(self, version: u8, edit rng: Rng) -> Text {
  var lines = @fields[1..].map(field => "{field.address} {field.name} {field.type_name()}")
  lines.append(["version {version}", "page {@page}"])
  rng.shuffle(edit lines)
  lines.join("\n")
}
