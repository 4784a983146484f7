// Reading and writing fields in an image's bytes.
import ./layouts { Field, Layout }
import ./pages { PageSize, Write }
import ./values { Value }

// Unlike a write, a read carries on into the next page. Returns none if the image ends too soon.
pub fn read_field(memory: [u8], field: Field) -> Value? {
  claim (result is not none) == (field.end() <= memory.size)

  field.kind.decode(try memory.slice(field.address, field.end()))
}

// Returns the one write that the device is sent to set the field.
pub fn field_write(memory: [u8], field: Field, value: Value, page_size: PageSize) -> Write {
  require field.end() <= memory.size, field.kind.can_hold(value)
  claim result.address == field.address and result.bytes.size == field.kind.size()
  claim result.page_size == page_size and result.fits(memory.size)
  claim field.kind.decode(result.bytes) == value

  bytes = field.kind.encode(value, memory[field.address..field.end()])
  Write { address: field.address, bytes, page_size }
}

// `before` and `after` differ. A field that the image cuts off has no value to give.
pub type Effect = set(before: Value, after: Value) | past_the_end

// A field that a write changes.
pub data Change { name: Text, effect: Effect }

// The whole image after a write, for the claims below. The shell doesn't copy that much.
fn after_write(memory: [u8], write: Write) -> List<u8> {
  require write.fits(memory.size)
  claim pages.is_carried_out(write, memory, result)

  var written = copy memory
  write.apply(edit written)
  written
}

// Says what the write would do to the layout's fields, without doing it.
pub fn changes(memory: [u8], layout: Layout, write: Write) -> List<Change> {
  require write.fits(memory.size)

  // No field that the write would change is left out.
  claim every field in layout.fields {
    if read_field(memory, field) is some(before)
        and read_field(after_write(memory, write), field) is some(after)
        and before != after {
      result.has(Change { name: field.name, effect: :set(before, after) })
    }
  }

  // Nor is any that has a byte to itself which would change, even if it can't be read.
  claim every field in layout.fields {
    every at in field.address..min(field.end(), memory.size) {
      if field.kind is not :flag(_) and after_write(memory, write)[at] != memory[at] {
        any change in result { change.name == field.name }
      }
    }
  }

  (start, end) = write.reach()
  layout.fields_within(start, end).filter_map(field => change_to(field, memory, write))
}

fn change_to(field: Field, memory: [u8], write: Write) -> Change? {
  claim if field.kind is not :flag(_) and field.address <= memory.size {
    kept = min(field.end(), memory.size)
    memory[field.address..kept] == write.preview(memory, field.address, kept)
      or (result is some(change) and change.name == field.name)
  }

  end = min(field.end(), memory.size)
  was = try memory.slice(field.address, end)
  now = write.preview(memory, field.address, end)
  if was == now { return none }
  if field.end() > memory.size { return Change { name: field.name, effect: :past_the_end } }

  // A flag's byte can change while the flag doesn't.
  (before, after) = (field.kind.decode(was), field.kind.decode(now))
  proof if field.kind is not :flag(_) { values.bytes_decide_value(field.kind, was, now) }
  if before == after { none } else { Change { name: field.name, effect: :set(before, after) } }
}

// A write to a field that stays in its page reads back, and leaves the layout's other fields alone.
pub proof fn write_reads_back(was: [u8], now: [u8], layout: Layout, field: Field, value: Value) {
  require layout.fields.has(field), field.end() <= was.size, field.kind.can_hold(value)

  spec write = field_write(was, field, value, layout.page_size)

  require not pages.crosses_boundary(write), pages.is_carried_out(write, was, now)

  claim read_field(now, field) == value
  claim every other in layout.fields {
    other == field or read_field(now, other) == read_field(was, other)
  }

  claim field == layouts.version_field or now[0] == was[0]
}
