fn summary(text: Str) -> Text {
  layout = parse(text) catch e { return "{e.line_number else 0}: {e.message}" }
  fields = layout.fields.map(field => "{field.address} {field.name} {type_name(field.kind)}")
  "v{layout.version}/{layout.page_size}: {fields.join(", ")}"
}

test "fields come out in order, whatever the file's order, comments and line endings" {
  text = "\u{feff}# Board\r\n0x10 gain f16be # volts\r\n\r\n page\t0x10\nversion 2\n"
    + "9 b flag 7\n9 a flag 0\n1 page text 8\n10 net.mac bytes 6"
  expect summary(text)
    == "v2/16: 0 version u8, 1 page text 8, 9 a flag 0, 9 b flag 7, 10 net.mac bytes 6, "
      + "16 gain f16be"
}

test parse_type {
  ["u16be"]               => :integer(Integer { width: :bits16, is_signed: false, order: :big })
  ["i32le"]               => :integer(Integer { width: :bits32, is_signed: true, order: :little })
  ["f16le"]               => :half(:little)
  ["u16"]                 => none
  ["u8", "2"]             => none
  ["flag", "8"]           => none
  ["text", "0"]           => none
  ["bytes"]               => none
  ["crc16be", "7", "0x7"] => :checksum(Checksum { method: :crc16be, first: 7, last: 7 })
  ["crc16", "1", "2"]     => none
  ["crc8", "1"]           => none
  ["sum8"]                => none
  ["sum8", "-1", "2"]     => none
}

test summary {
  ""                                     => "0: there's no 'version NUMBER' line"
  "version 1"                            => "0: there's no 'page SIZE' line"
  "version 256"                          => "1: a version is from 0 to 255"
  "version 1\nversion 1"                 => "2: the version is given twice"
  "page 0"                               => "1: a page has 1 or more bytes"
  "page 8\npage 8"                       => "2: the page size is given twice"
  "version"                              => "1: {line_help}"
  "gain 4 f16le"                         => "1: {line_help}"
  "-1 gain f16le"                        => "1: {line_help}"
  "0xffffffffffffffff a u8"              => "1: {line_help}"
  "1 gain"                               => "1: {type_help}"
  "1 é u8"                               => "1: a name may only have ASCII letters, digits, _, . and -"
  "1 a u8\n2 a u8"                       => "2: there's already a field named a"
  "1 version u8"                         => "1: there's already a field named version"
  "version 1\npage 8\n0 a flag 7"        => "3: a overlaps version"
  "version 1\npage 8\n4 a u8\n1 b u32le" => "3: a overlaps b"
  "0x10 a crc8 5 4"                      => "1: the first address, 5, is above the last, 4"
}

// Each of these is placed in 8 bytes, so that they often collide.
type Address = Int where 1 <= it <= 8
type Shape = flag(Bit) | byte | word

test "a layout is accepted exactly when no bit is taken twice" (placed: List<(Address, Shape)>) {
  var text = "version 1\npage 4\n", bits = List<Int>()
  for i, (address, shape) in placed.first_items(5) {
    (name, first, count) = match shape {
      :flag(bit) => ("flag {bit}", bit, 1)
      :byte => ("i8", 0, 8)
      :word => ("u16le", 0, 16)
    }

    text.add("{address} f{i} {name}\n")
    for bit in 0..count { bits.push(address * 8 + first + bit) }
  }

  if Set.of(bits).size == bits.size {
    expect parse(text).fields.size == min(placed.size, 5) + 1
  } else {
    expect summary(text).contains(" overlaps ")
  }
}
