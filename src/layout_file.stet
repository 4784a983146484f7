// Reads the engineer's layout files, whose format is in README.md.
import ./coverage
import ./layouts { Field, Layout }
import ./notation { show_address }
import ./pages { PageSize }
import ./values { Bit, ByteOrder, Checksum, Integer, Kind, Length, Method, Width }

// `line_number` is none for something that's missing from the whole file.
pub data BadLayout { line_number: Int?, message: Text }

data BadLine { message: Text }

table order_suffix(order: ByteOrder) -> Str {
  :little => "le"
  :big    => "be"
}

// Returns a field's type as a layout file writes it.
pub fn type_name(kind: Kind) -> Text {
  match kind {
    :integer(integer) => {
      letter = if integer.is_signed { "i" } else { "u" }
      suffix = if integer.width == :bits8 { "" } else { order_suffix(integer.order) }
      "{letter}{integer.width.size * 8}{suffix}"
    }
    :half(order) => "f16{order_suffix(order)}"
    :flag(bit) => "flag {bit}"
    :text(length) => "text {length}"
    :bytes(length) => "bytes {length}"
    :checksum(Checksum { method, first, last }) =>
      "{method.name} {show_address(first)} {show_address(last)}"
  }
}

fn list_number_types() -> Map<Text, Kind> {
  var kinds = List<Kind>()
  for order in ByteOrder.all {
    kinds.push(:half(order))
    for width in Width.all {
      for is_signed in [false, true] { kinds.push(:integer(Integer { width, is_signed, order })) }
    }
  }

  Map.of(kinds, kind => (type_name(kind), kind))
}

const number_types = list_number_types()

fn parse_checksum(name: Str, first_text: Str, last_text: Str) -> Checksum? {
  method = try Method.from_name(name)
  first = try notation.parse_size(first_text)
  last = try notation.parse_size(last_text)
  if first > last {
    fail BadLine { message: "the first address, {first_text}, is above the last, {last_text}" }
  }

  Checksum { method, first, last }
}

fn parse_type(words: [Str]) -> Kind? {
  match words {
    ["flag", bit] => :flag(try Bit.of(try notation.parse_size(bit)))
    ["text", length] => :text(try Length.of(try notation.parse_size(length)))
    ["bytes", length] => :bytes(try Length.of(try notation.parse_size(length)))
    [name, first, last] => :checksum(try parse_checksum(name, first, last))
    [name] => try number_types.get(name)
    else => none
  }
}

const line_help = "expected 'version NUMBER', 'page SIZE' or 'ADDRESS NAME TYPE'"

const type_help = "expected a type: u8, i8, one of u16 i16 u32 i32 u64 i64 f16 with le or be "
  + "after it, flag BIT (0 to 7), text LENGTH, bytes LENGTH, or one of sum8 crc8 crc16le crc16be "
  + "crc32le crc32be with FIRST LAST after it"

fn parse_field(words: [Str]) -> Field {
  require words.size >= 2

  address = notation.parse_size(words[0]) else fail BadLine { message: line_help }
  name = words[1]
  if not name.bytes.all(c => c.is_letter() or c.is_digit() or c is '_' | '.' | '-') {
    fail BadLine { message: "a name may only have ASCII letters, digits, _, . and -" }
  }

  kind = parse_type(words[2..]) else fail BadLine { message: type_help }
  Field { name, address, kind }
}

// What the lines have said so far. Each field is kept by its name, with its line's number.
data Draft {
  version: u8? = none,
  page_size: PageSize? = none,
  fields: Map<Text, (Int, Field)> = Map(),
}

fn parse_version(text: Str) -> u8? { u8.of(try notation.parse_size(text)) }
fn parse_page_size(text: Str) -> PageSize? { PageSize.of(try notation.parse_size(text)) }

fn Draft.add_line(edit self, line_number: Int, words: [Str]) {
  match words {
    [] => {}
    ["version", text] => {
      if @version is not none { fail BadLine { message: "the version is given twice" } }
      version = parse_version(text) else fail BadLine { message: "a version is from 0 to 255" }
      @version = version
    }
    ["page", text] => {
      if @page_size is not none { fail BadLine { message: "the page size is given twice" } }
      size = parse_page_size(text) else fail BadLine { message: "a page has 1 or more bytes" }
      @page_size = size
    }
    [_] => fail BadLine { message: line_help }
    else => {
      field = parse_field(words)
      if field.name == layouts.version_field.name or @fields.has(field.name) {
        fail BadLine { message: "there's already a field named {field.name}" }
      }

      @fields[field.name] = (line_number, field)
    }
  }
}

fn missing(line: Str) -> BadLayout {
  BadLayout { line_number: none, message: "there's no '{line}' line" }
}

fn cycle_message(cycle: coverage.Cycle) -> Text {
  through: Text = match cycle.through {
    [] => ""
    [only] => ", through {only}"
    [first, second] => ", through {first} and {second}"
    [first, ..] => ", through {first} and {cycle.through.size - 1} others"
  }

  "{cycle.name} covers itself{through}"
}

pub fn parse(contents: [u8]) -> Layout {
  // Bytes that aren't UTF-8 are harmless in a comment, and are refused anywhere else.
  text = contents.utf8_lossy()
  var draft = Draft {}
  for index, line in text.trim_prefix("\u{feff}").lines() {
    draft.add_line(index + 1, line.cut('#').0.words().list()) catch e {
      fail BadLayout { line_number: index + 1, message: e.message }
    }
  }

  version = draft.version else fail missing("version NUMBER")
  page_size = draft.page_size else fail missing("page SIZE")
  var layout = Layout.new(version, page_size)
  for (line_number, field) in draft.fields.values().sorted_by(((_, each)) => each.start_bit()) {
    layout.add(field) catch e {
      fail BadLayout { line_number, message: "{field.name} overlaps {e.other}" }
    }
  }

  _ = coverage.seal_order(layout) catch e {
    fail BadLayout { line_number: draft.fields.get(e.name)?.0, message: cycle_message(e) }
  }

  layout
}
