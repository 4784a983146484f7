// Reading and writing fields in an image's bytes.
import ./layouts { Field, Layout }
import ./pages { PageSize, Write }
import ./values { Value }

// Unlike a write, a read carries on into the next page. Returns none if the image ends too soon.
pub fn read_field(memory: [u8], field: Field) -> Value? {
  claim (result is not none) == (field.end() <= memory.size)

  field.kind.decode(try memory.slice(field.address, field.end()))
}

// Returns the one write that the device is sent to set the field.
pub fn field_write(memory: [u8], field: Field, value: Value, page_size: PageSize) -> Write {
  require field.end() <= memory.size, field.kind.can_hold(value)
  claim result.address == field.address and result.bytes.size == field.kind.size()
  claim result.page_size == page_size and result.fits(memory.size)

  bytes = field.kind.encode(value, memory[field.address..field.end()])
  Write { address: field.address, bytes, page_size }
}

// A field that the write changes. `before` and `after` differ.
pub data Change { name: Text, before: Value, after: Value }

// Says what the write would do to the layout's fields, without doing it.
pub fn changes(memory: [u8], layout: Layout, write: Write) -> List<Change> {
  require write.fits(memory.size)

  var written = copy memory
  write.apply(edit written)
  (start, end) = (write.page_start(), write.page_end())
  layout.fields.filter_map(field => {
    if field.end() <= start or field.address >= end { return none }
    before = try read_field(memory, field)
    after = try read_field(written, field)
    if before == after { none } else { Change { name: field.name, before, after } }
  })
}

// This is only here to be proved. After a write to field i that didn't wrap, that field reads as
// the value written, and any other field j reads as it did.
pub fn reads_back(memory: [u8], layout: Layout, i: Size, j: Size, value: Value) -> Bool {
  require i < layout.fields.size, j < layout.fields.size
  require layout.fields[i].end() <= memory.size, layout.fields[i].kind.can_hold(value)
  claim result

  write = field_write(memory, layout.fields[i], value, layout.page_size)
  if write.wraps() { return true }

  var written = copy memory
  write.apply(edit written)
  expected = if i == j { copy value } else { read_field(memory, layout.fields[j]) }
  read_field(written, layout.fields[j]) == expected
}
