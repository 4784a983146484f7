import ./values { Checksum, Method }

// These are small, so that ranges often begin or end inside a checksum.
type Gap = Int where 0 <= it <= 2
type Address = Int where 0 <= it <= 24
type Extent = Int where 0 <= it <= 4
type Drawn = List<(Gap, Method, Address, Extent)> where it.size <= 6

test "a cycle is found exactly when a checksum depends on one of its own bytes" (drawn: Drawn) {
  var layout = Layout.new(1, 8), owners = Map<Int, Int>(), free = 1
  for i, (gap, method, first, extent) in drawn {
    kind = values.Kind.checksum(Checksum { method, first, last: first + extent })
    layout.add(Field { name: "{i}", address: free + gap, kind })
    for at in 0..kind.size() { owners[free + gap + at] = i }
    free += gap + kind.size()
  }

  // A pair (a, b) says that a has a byte of b in its range.
  var direct = Set<(Int, Int)>()
  for i, (_, _, first, extent) in drawn {
    for at in first..=first + extent {
      if owners.get(at) is some(owner) { direct.add((i, owner)) }
    }
  }

  order = seal_order(layout) catch e {
    ring = ([e.name] + e.through).map(name => name.to_int() else panic("names are numbers"))
    for i, each in ring { expect direct.has((each, ring[(i + 1) % ring.size])) }
    return
  }

  // An order like this can only exist if there's no cycle.
  names = order.map(field => field.name)
  expect names.sorted() == List.filled_by(drawn.size, i => "{i}")
  for (outer, inner) in direct {
    expect (names.find("{inner}") else 99) < (names.find("{outer}") else -1)
  }
}
