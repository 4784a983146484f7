// The terms that the shell's claims are stated in. They look things up for themselves, and don't
// call the shell's helpers, so that a slip in one of those can't change what's claimed.
import ./catalog { Catalog }
import ./images { Memory }
import ./pages { Write }

// Whether the write is made at the page size that the layout for the image's first byte gives.
// With no such layout, it has to be of one byte, which lands in the same place at any size.
pub spec fn has_layouts_page_size(write: Write, catalog: Catalog, memory: Memory) -> Bool {
  match catalog.by_version.get(memory[0]) {
    some(layout) => write.page_size == layout.page_size
    none => write.bytes.size == 1
  }
}
