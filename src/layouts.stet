// Where the fields live under one layout version.
import ./pages { PageSize }
import ./values { Bit, Integer, Kind }

pub data Field { name: Text, address: Size, kind: Kind }

// The address just after the field.
pub fn Field.end(self) -> Int { @address + @kind.size() }

// Fields are placed by the bit, so that flags can share a byte.
pub fn Field.start_bit(self) -> Int {
  @address * 8 + if @kind is :flag(bit) { bit } else { 0 }
}

pub fn Field.end_bit(self) -> Int {
  if @kind is :flag(_) { @start_bit() + 1 } else { @end() * 8 }
}

// Whether this bit of the byte at `address` belongs to the field.
pub spec fn owns(field: Field, address: Int, bit: Int) -> Bool {
  if field.kind is :flag(own_bit) {
    address == field.address and bit == own_bit
  } else {
    field.address <= address < field.address + field.kind.size() and 0 <= bit < 8
  }
}

// Every layout starts with this field.
pub const version_field = Field {
  name: "version",
  address: 0,
  kind: :integer(Integer { width: :bits8, is_signed: false, order: :little }),
}

// `positions` says where in `fields` each name is.
pub type Layout {
  pub readonly version: u8,
  pub readonly page_size: PageSize,
  pub readonly fields: List<Field>,
  positions: Map<Text, Size>,
}
  claim @fields.size >= 1 and @fields[0] == version_field
  // Each field ends before any later one starts.
  claim every j in 0..@fields.size {
    every i in 0..j { @fields[i].end_bit() <= @fields[j].start_bit() }
  }
  claim every name: Text {
    @positions.get(name) == @fields.find_where(field => field.name == name)
  }

// No bit belongs to two fields.
pub proof fn fields_never_overlap(layout: Layout, i: Size, j: Size, address: Int, bit: Int) {
  require i < layout.fields.size, j < layout.fields.size, i != j

  claim not (owns(layout.fields[i], address, bit) and owns(layout.fields[j], address, bit))
}

// `other` is the name of the field that's in the way.
pub data Overlap { other: Text }

pub fn Layout.new(version: u8, page_size: PageSize) -> Layout {
  claim result.version == version and result.page_size == page_size and result.fields.size == 1

  Layout {
    version,
    page_size,
    fields: [version_field],
    positions: Map.of_pairs([(version_field.name, 0)]),
  }
}

// Fields have to be added in the order of their `start_bit`.
pub fn Layout.add(edit self, take field: Field) {
  claim succeeds == every other in old @fields { other.end_bit() <= (old field).start_bit() }
  claim @fields == if succeeds { old @fields + [old field] } else { old @fields }
  claim @version == old @version and @page_size == old @page_size

  last = @fields[@fields.size - 1]
  if field.start_bit() < last.end_bit() { fail Overlap { other: last.name } }
  _ = @positions.get_or_insert(field.name, @fields.size)
  @fields.push(field)
}

pub fn Layout.field_named(self, name: Str) -> Field? {
  claim result == @fields.first_where(field => field.name == name)

  @fields[try @positions.get(name)]
}

// The fields that have a byte at an address from `start` up to `end`.
pub fn Layout.fields_within(self, start: Int, end: Int) -> [Field] {
  claim every field in @fields {
    if field.end() > start and field.address < end { result.has(field) }
  }

  claim every field in result { field.end() > start and field.address < end }

  rest = @fields[@fields.partition_point(field => field.end() <= start)..]
  rest[..rest.partition_point(field => field.address < end)]
}
