// Setting an image's checksums to their right values.
import ./access { Change }
import ./checksums
import ./coverage
import ./images { Image, Memory }
import ./layouts { Field, Layout }
import ./pages { PageSize, Write }
import ./values { Value }

// What's known of the state that an image was loaded in. If its version had no layout, that byte
// may be part of the damage, so its bytes are kept to be judged once the version has been mended.
pub type Arrival = trusted | damaged | unknown_version(Memory)

// Whether a seal under this layout could hide damage that the image came with.
pub fn Arrival.is_suspect(self, layout: Layout) -> Bool {
  match self {
    :trusted => false
    :damaged => true
    :unknown_version(memory) => {
      var mended = copy memory
      mended[0] = layout.version
      not checksums.faults(mended, layout).is_empty()
    }
  }
}

// Sets the field by one device write for each page that it lies in, so that none of them wraps.
fn store(edit image: Image, field: Field, value: Value, page_size: PageSize) {
  require field.end() <= image.memory.size, field.kind.can_hold(value)

  bytes = access.field_write(image.memory, field, value, page_size).bytes
  var done = 0
  while done < bytes.size {
    address = field.address + done
    count = min(bytes.size - done, page_size - address % page_size)
    image.apply(Write { address, bytes: bytes[done..done + count], page_size })
    done += count
  }
}

// Returns the checksums that changed, in address order. The image mustn't cut any off.
pub fn seal(edit image: Image, layout: Layout) -> List<Change> {
  order = coverage.seal_order(layout) catch _ { panic("a layout file with a cycle is refused") }
  var changes = List<(Int, Change)>()
  for field in order {
    before = access.read_field(image.memory, field) else panic("the image has the checksum")
    after = checksums.right_value(image.memory, field) else panic("the image has the range")
    if before != after {
      store(edit image, field, after, layout.page_size)
      changes.push((field.address, Change { name: field.name, before, after }))
    }
  }

  changes.sorted_by(((address, _)) => address).map(((_, change)) => change)
}
