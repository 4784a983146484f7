// The terms that the shell's claims are stated in. They look things up for themselves, and don't
// call the shell's helpers, so that a slip in one of those can't change what's claimed.
import ./access
import ./catalog { Catalog }
import ./commands { Command }
import ./images { Memory }
import ./layouts { Field }
import ./notation
import ./pages { Write }

// Whether the write is made at the page size that the layout for the image's first byte gives.
// With no such layout, it has to be of one byte, which lands in the same place at any size.
pub spec fn has_layouts_page_size(write: Write, catalog: Catalog, memory: Memory) -> Bool {
  match catalog.by_version.get(memory[0]) {
    some(layout) => write.page_size == layout.page_size
    none => write.bytes.size == 1
  }
}

// The field of this name under the image's version, if the image has all of it.
pub spec fn field_named(name: Str, catalog: Catalog, memory: Memory) -> Field? {
  field = match catalog.by_version.get(memory[0]) {
    some(layout) => try layout.fields.first_where(each => each.name == name)
    none => if name == layouts.version_field.name { layouts.version_field } else { return none }
  }

  if field.end() <= memory.size { field } else { none }
}

// The write that a command asks for. It's none for other commands, and for one to be refused.
pub spec fn requested_write(command: Command, catalog: Catalog, memory: Memory) -> Write? {
  page_size = catalog.by_version.get(memory[0])?.page_size
  match command {
    :write(name, text) => {
      field = try field_named(name, catalog, memory)
      parsed = try notation.parse(field.kind, text)
      access.field_write(memory, field, parsed.value, page_size else 1)
    }
    :poke(address, bytes) => {
      write = Write { address, bytes, page_size: try page_size }
      if write.fits(memory.size) { write } else { none }
    }
    else => none
  }
}
