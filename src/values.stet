// The kinds of field, and how each keeps its value in bytes.
import half { F16 }

pub type ByteOrder = little | big
pub type Bit = Int where 0 <= it <= 7
pub type Length = Size where it >= 1

// `count` is how many different numbers an integer of this width can hold.
pub table Width | size: Length | count: i128 {
  bits8         | 1            | 0x100
  bits16        | 2            | 0x1_0000
  bits32        | 4            | 0x1_0000_0000
  bits64        | 8            | 0x1_0000_0000_0000_0000
}

// A signed integer is in two's complement.
pub data Integer { width: Width, is_signed: Bool, order: ByteOrder }

pub fn Integer.lowest(self) -> i128 {
  if @is_signed { -@width.count / 2 } else { 0 }
}

pub fn Integer.highest(self) -> i128 { @lowest() + @width.count - 1 }

// The types of checksum, by the names that a layout file gives them.
pub table Method | width: Width | order: ByteOrder {
  sum8           | :bits8       | :little
  crc8           | :bits8       | :little
  crc16le        | :bits16      | :little
  crc16be        | :bits16      | :big
  crc32le        | :bits32      | :little
  crc32be        | :bits32      | :big
}

// It covers the bytes at the addresses from `first` to `last`, both included.
pub data Checksum { method: Method, first: Size, last: Size } where first <= last

pub type Kind =
  | integer(Integer)
  | half(ByteOrder)
  | flag(Bit)
  | text(Length)
  | bytes(Length)
  | checksum(Checksum)

// A text has all of its field's bytes, including the zeros that pad it.
pub type Value =
  | integer(i128)
  | half(F16)
  | flag(Bool)
  | text(List<u8>)
  | bytes(List<u8>)
  | checksum(i128, Width)

// The number of bytes that a field of this kind touches.
pub fn Kind.size(self) -> Length {
  match self {
    :integer(integer) => integer.width.size
    :half(_) => 2
    :flag(_) => 1
    :text(length) | :bytes(length) => length
    :checksum(checksum) => checksum.method.width.size
  }
}

pub fn Kind.can_hold(self, value: Value) -> Bool {
  match self {
    :integer(integer) => value is :integer(n) and integer.lowest() <= n <= integer.highest()
    :half(_) => value is :half(_)
    :flag(_) => value is :flag(_)
    :text(length) => value is :text(bytes) and bytes.size == length
    :bytes(length) => value is :bytes(bytes) and bytes.size == length
    :checksum(checksum) =>
      value is :checksum(n, width) and width == checksum.method.width and 0 <= n < width.count
  }
}

// A value can only be copied between fields of one sort.
pub table Sort | description: Str {
  integer      | "a whole number"
  half         | "a half-precision number"
  flag         | "a flag"
  text         | "a text"
  bytes        | "a list of bytes"
  checksum     | "a checksum"
}

pub table sort_of(kind: Kind) -> Sort {
  :integer(_)  => :integer
  :half(_)     => :half
  :flag(_)     => :flag
  :text(_)     => :text
  :bytes(_)    => :bytes
  :checksum(_) => :checksum
}

pub fn without_padding(text: [u8]) -> [u8] {
  text[..(text.find_last_where(byte => byte != 0) else -1) + 1]
}

// Whether the values are equal, apart from the zeros that pad a text.
pub spec fn is_same_value(a: Value, b: Value) -> Bool {
  if a is :text(x) and b is :text(y) {
    return every i in 0..max(x.size, y.size) { (x.get(i) else 0) == (y.get(i) else 0) }
  }

  a == b
}

// Returns another field's value as this kind holds it, or none if it doesn't fit.
pub fn Kind.fit(self, value: Value) -> Value? {
  claim if result is some(fitted) { @can_hold(fitted) and is_same_value(fitted, value) }

  // A text fits if only zeros are left over.
  claim (result is not none)
    == if self is :text(length) and value is :text(bytes) {
      every i in length..bytes.size { bytes[i] == 0 }
    } else {
      @can_hold(value)
    }

  if self is :text(length) and value is :text(bytes) {
    var padded = copy without_padding(bytes)
    if padded.size > length { return none }
    padded.grow_to(length, 0)
    return :text(padded)
  }

  if @can_hold(value) { value } else { none }
}

// The number that the bytes are the digits of, in base 256.
spec fn number_in(bytes: [u8], order: ByteOrder) -> Int {
  if bytes.size == 0 { return 0 }
  match order {
    :little => bytes[0] + 256 * number_in(bytes[1..], order)
    :big => 256 * number_in(bytes[..bytes.size - 1], order) + bytes[bytes.size - 1]
  }
}

fn read_unsigned(bytes: [u8], width: Width, order: ByteOrder) -> u64 {
  require bytes.size == width.size
  claim result < width.count
  claim result == number_in(bytes, order)

  match (width, order) {
    (:bits8, _) => bytes[0]
    (:bits16, :little) => bytes.load_le16(0)
    (:bits16, :big) => bytes.load_be16(0)
    (:bits32, :little) => bytes.load_le32(0)
    (:bits32, :big) => bytes.load_be32(0)
    (:bits64, :little) => bytes.load_le64(0)
    (:bits64, :big) => bytes.load_be64(0)
  }
}

fn unsigned_bytes(n: u64, width: Width, order: ByteOrder) -> List<u8> {
  require n < width.count
  claim result.size == width.size and read_unsigned(result, width, order) == n

  match order {
    :little => copy n.le_bytes()[..width.size]
    :big => copy n.be_bytes()[8 - width.size..]
  }
}

pub fn Kind.decode(self, bytes: [u8]) -> Value {
  require bytes.size == @size()

  // Since `encode` undoes this, a field holds just the values that its bytes can stand for.
  claim @can_hold(result)
  claim match self {
    :integer(integer) => {
      top = if integer.order == :big { bytes[0] } else { bytes[bytes.size - 1] }
      is_negative = integer.is_signed and top >= 0x80
      result is :integer(n)
        and n == number_in(bytes, integer.order) - if is_negative { integer.width.count } else { 0 }
    }
    :half(order) => result is :half(number) and number.bits() == number_in(bytes, order)
    :flag(bit) => result == :flag((bytes[0] & (u8(1) << bit)) != 0)
    :text(_) | :bytes(_) => result is :text(held) | :bytes(held) and held == bytes
    :checksum(checksum) =>
      result is :checksum(n, _) and n == number_in(bytes, checksum.method.order)
  }

  match self {
    :integer(integer) => {
      n = i128(read_unsigned(bytes, integer.width, integer.order))
      :integer(if n > integer.highest() { n - integer.width.count } else { n })
    }
    :half(order) => :half(F16.from_bits(u16(read_unsigned(bytes, :bits16, order))))
    :flag(bit) => :flag(has_bit(bytes[0], bit))
    :text(_) => :text(bytes)
    :bytes(_) => :bytes(bytes)
    :checksum(Checksum { method, .. }) =>
      :checksum(read_unsigned(bytes, method.width, method.order), method.width)
  }
}

// Apart from a flag, which shares its byte, a value changes whenever one of its bytes does.
pub proof fn bytes_decide_value(kind: Kind, a: [u8], b: [u8]) {
  require kind is not :flag(_), a.size == kind.size(), b.size == kind.size()

  claim if kind.decode(a) == kind.decode(b) { a == b }
}

fn has_bit(byte: u8, bit: Bit) -> Bool { ((byte >> bit) & 1) == 1 }

// Returns the bytes that replace `current`, which a flag shares with the rest of its byte.
pub fn Kind.encode(self, value: Value, current: [u8]) -> List<u8> {
  require @can_hold(value), current.size == @size()
  claim result.size == @size() and @decode(result) == value
  claim if self is :flag(bit) {
    every other: Bit {
      if other != bit { has_bit(result[0], other) == has_bit(current[0], other) }
    }
  }

  match (self, value) {
    (:integer(integer), :integer(n)) => {
      unsigned = if n < 0 { n + integer.width.count } else { n }
      unsigned_bytes(u64(unsigned), integer.width, integer.order)
    }
    (:half(order), :half(number)) => unsigned_bytes(number.bits(), :bits16, order)
    (:flag(bit), :flag(is_on)) => {
      mask = u8(1) << bit
      [if is_on { current[0] | mask } else { current[0] & ~mask }]
    }
    (_, :text(bytes) | :bytes(bytes)) => bytes
    (:checksum(checksum), :checksum(n, width)) =>
      unsigned_bytes(u64(n), width, checksum.method.order)
    else => panic("the field can hold the value")
  }
}
