// Which checksums cover which others, and so the order that they have to be sealed in.
import sorted { SortedMap }
import ./layouts { Field, Layout }

// Whether `outer` is a checksum whose range has any byte of `inner`.
pub fn covers(outer: Field, inner: Field) -> Bool {
  outer.kind is :checksum(checksum)
    and checksum.first < inner.end()
    and inner.address <= checksum.last
}

// The checksum `name` covers the first of `through`, each of those covers the next, and the last
// covers `name`. If there are none, it covers itself directly.
pub data Cycle { name: Text, through: List<Text> }

// No checksum takes more bytes than this.
const max_size = 4

// Finds a checksum that this one covers, among some that are kept by their addresses.
fn find_covered(outer: Field, others: SortedMap<Int, Field>) -> Int? {
  proved require others.is_valid()
  proved require every entry in others.entries() {
    entry.key == entry.value.address and entry.value.kind is :checksum(_)
  }

  claim if result is none {
    every entry in others.entries() { not covers(outer, entry.value) }
  }

  :checksum(checksum) = outer.kind else return none
  for entry in others.iter().greater_than(checksum.first - max_size).at_most(checksum.last) {
    if covers(outer, entry.value) { return entry.key }
  }

  none
}

spec fn are_checksums_of(layout: Layout, by_address: SortedMap<Int, Field>) -> Bool {
  by_address.is_valid() and every entry in by_address.entries() {
    entry.key == entry.value.address
      and entry.value.kind is :checksum(_)
      and layout.fields.has(entry.value)
  }
}

// Lists the layout's checksums, each after all that it covers. This is a depth-first search that
// builds no graph, since n checksums can have some n * n / 2 pairs in which one covers the other.
pub fn seal_order(layout: Layout) -> List<Field> {
  claim if succeeds {
    every field in layout.fields {
      if field.kind is :checksum(_) { result.has(field) }
    }
      and every field in result { field.kind is :checksum(_) and layout.fields.has(field) }
      and every j in 0..result.size {
        every i in 0..=j { not covers(result[i], result[j]) }
      }
  }

  var waiting = SortedMap<Int, Field>()
  for done, field in layout.fields {
    invariant are_checksums_of(layout, waiting)
    invariant every i in 0..done {
      if layout.fields[i].kind is :checksum(_) {
        waiting.get(layout.fields[i].address) == layout.fields[i]
      }
    }

    if field.kind is :checksum(_) { _ = waiting.put(field.address, field) }
  }

  // Each checksum on the path is waiting for the next. One that was entered is on it until it's
  // done.
  var order = List<Field>(), path = List<Int>(), entered = Set<Int>()
  loop {
    invariant are_checksums_of(layout, waiting)
    invariant every each in layout.fields {
      if each.kind is :checksum(_) { order.has(each) or waiting.get(each.address) == each }
    }

    invariant every each in order { each.kind is :checksum(_) and layout.fields.has(each) }
    invariant every each in order {
      every entry in waiting.entries() { not covers(each, entry.value) }
    }

    invariant every j in 0..order.size {
      every i in 0..=j { not covers(order[i], order[j]) }
    }

    address = path.pop() else waiting.first()?.key else return order
    field = waiting.get(address) else panic("the path's checksums are waiting")
    entered.add(address)
    match find_covered(field, waiting) {
      none => {
        order.push(field)
        _ = waiting.remove(address)
      }
      some(covered) => {
        path.push(address)
        if entered.has(covered) { fail cycle_on(path, covered, waiting) }
        path.push(covered)
      }
    }
  }
}

// The last checksum on the path covers the one at `start`, which is also on it.
fn cycle_on(path: [Int], start: Int, waiting: SortedMap<Int, Field>) -> Cycle {
  at = path.find(start) else panic("the cycle's start is on the path")
  names = path[at..].map(address => waiting.get(address)?.name else panic("the path is waiting"))
  Cycle { name: names[0], through: names[1..] }
}
