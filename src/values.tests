import codec

fn unsigned(width: Width, order: ByteOrder) -> Kind {
  :integer(Integer { width, is_signed: false, order })
}

fn signed(width: Width, order: ByteOrder) -> Kind {
  :integer(Integer { width, is_signed: true, order })
}

fn checksum(method: Method) -> Kind { :checksum(Checksum { method, first: 0, last: 0 }) }

// Returns the value's bytes in hex, after writing it over bytes of 0x55.
fn stored(kind: Kind, value: Value) -> Text {
  bytes = kind.encode(value, List.filled(kind.size(), u8(0x55)))
  expect kind.decode(bytes) == value
  codec.hex(bytes)
}

test stored {
  unsigned(:bits8, :little), :integer(255)                    => "ff"
  unsigned(:bits16, :little), :integer(0x1234)                => "3412"
  unsigned(:bits16, :big), :integer(0x1234)                   => "1234"
  unsigned(:bits32, :little), :integer(0x1234_5678)           => "78563412"
  unsigned(:bits32, :big), :integer(0x1234_5678)              => "12345678"
  unsigned(:bits64, :little), :integer(0xf102_0304_0506_0708) => "08070605040302f1"
  unsigned(:bits64, :big), :integer(0xf102_0304_0506_0708)    => "f102030405060708"
  signed(:bits8, :little), :integer(-128)                     => "80"
  signed(:bits16, :little), :integer(32767)                   => "ff7f"
  signed(:bits32, :big), :integer(-2)                         => "fffffffe"
  signed(:bits64, :big), :integer(-0x8000_0000_0000_0000)     => "8000000000000000"
  :half(:little), :half(F16.from_f32(1.5))                    => "003e"
  :half(:big), :half(F16.from_bits(0x7d01))                   => "7d01"
  :flag(0), :flag(false)                                      => "54"
  :flag(7), :flag(true)                                       => "d5"
  :text(3), :text("ab\0".bytes)                               => "616200"
  :bytes(2), :bytes([0, 255])                                 => "00ff"
  checksum(:crc8), :checksum(0xf4, :bits8)                    => "f4"
  checksum(:crc16le), :checksum(0x29b1, :bits16)              => "b129"
  checksum(:crc32be), :checksum(0xcbf4_3926, :bits32)         => "cbf43926"
}

test "an integer holds just its range" {
  (kind, lowest, highest) = each(
    (unsigned(:bits8, :little), i128(0), i128(255)),
    (signed(:bits16, :big), i128(-32768), i128(32767)),
    (unsigned(:bits64, :big), i128(0), i128(u64.max_value())),
    (signed(:bits64, :little), i128(Int.min_value()), i128(Int.max_value())),
  )
  expect kind.can_hold(:integer(lowest)) and kind.can_hold(:integer(highest))
  expect not kind.can_hold(:integer(lowest - 1)) and not kind.can_hold(:integer(highest + 1))
}

fn fitted(kind: Kind, value: Value) -> Text { stored(kind, kind.fit(value) else return "refused") }

test fitted {
  signed(:bits16, :big), :integer(-3)                       => "fffd"
  unsigned(:bits8, :little), :integer(255)                  => "ff"
  unsigned(:bits8, :little), :integer(256)                  => "refused"
  unsigned(:bits64, :little), :integer(-1)                  => "refused"
  signed(:bits64, :little), :integer(0x8000_0000_0000_0000) => "refused"
  :half(:big), :half(F16.from_bits(0x7c01))                 => "7c01"
  :half(:big), :half(F16.from_bits(0x8000))                 => "8000"
  :flag(3), :flag(true)                                     => "5d"
  :text(4), :text("ab".bytes)                               => "61620000"
  :text(2), :text("ab\0\0".bytes)                           => "6162"
  :text(1), :text("\0\0".bytes)                             => "00"
  :text(3), :text("\0a \0".bytes)                           => "006120"
  :text(2), :text("a\0b".bytes)                             => "refused"
  :bytes(2), :bytes([1, 0])                                 => "0100"
  :bytes(1), :bytes([1, 0])                                 => "refused"
  :bytes(3), :bytes([1, 0])                                 => "refused"
  :bytes(2), :text([1, 0])                                  => "refused"
}
