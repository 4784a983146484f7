// Setting an image's checksums to their right values.
import ./access { Change }
import ./checksums
import ./coverage
import ./images { Image }
import ./layouts { Field, Layout }
import ./pages { PageSize, Write }
import ./values { Value }

spec fn is_same_outside(was: [u8], now: [u8], start: Int, end: Int) -> Bool {
  now.size == was.size and every at in 0..was.size { start <= at < end or now[at] == was[at] }
}

// Whether every byte that differs is one of a checksum's own.
pub spec fn differ_only_in_checksums(was: [u8], now: [u8], layout: Layout) -> Bool {
  now.size == was.size and every at in 0..was.size {
    now[at] == was[at] or any field in layout.fields {
      field.kind is :checksum(_) and field.address <= at < field.end()
    }
  }
}

// Sets the field by one device write for each page that it lies in, so that none of them wraps.
fn store(edit image: Image, field: Field, value: Value, page_size: PageSize) {
  require field.end() <= image.memory.size, field.kind.can_hold(value)
  claim before Image.apply(_, write) {
    write.page_size == page_size and not pages.crosses_boundary(write)
  }

  claim image.file_name == old image.file_name and image.saved == old image.saved
  claim access.read_field(image.memory, field) == value
  claim is_same_outside(old image.memory, image.memory, field.address, field.end())

  bytes = access.field_write(image.memory, field, value, page_size).bytes
  var done = 0
  while done < bytes.size {
    invariant every i in 0..done { image.memory[field.address + i] == bytes[i] }

    address = field.address + done
    count = min(bytes.size - done, page_size - address % page_size)
    image.apply(Write { address, bytes: bytes[done..done + count], page_size })
    done += count
  }
}

// Returns the checksums that changed, in address order. The image mustn't cut any off.
pub fn seal(edit image: Image, layout: Layout) -> List<Change> {
  claim checksums.are_all_ok(image.memory, layout)
  claim differ_only_in_checksums(old image.memory, image.memory, layout)
  claim image.memory[0] == (old image.memory)[0]
  claim image.file_name == old image.file_name and image.saved == old image.saved
  claim before Image.apply(_, write) {
    write.page_size == layout.page_size and not pages.crosses_boundary(write)
  }

  order = coverage.seal_order(layout) catch _ { panic("a layout file with a cycle is refused") }
  var changes = List<(Int, Change)>()
  for done, field in order {
    invariant every i in 0..done { checksums.is_ok(image.memory, order[i]) }

    before = access.read_field(image.memory, field) else panic("the image has the checksum")
    after = checksums.right_value(image.memory, field) else panic("the image has the range")
    if before != after {
      store(edit image, field, after, layout.page_size)
      changes.push((field.address, Change { name: field.name, effect: :set(before, after) }))
    }
  }

  changes.sorted_by(((address, _)) => address).map(((_, change)) => change)
}
