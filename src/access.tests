import random
import ./layout_file
import ./model_layouts
import ./notation

// `across` has two bytes in each of the first two pages.
fn sample_layout() -> Layout {
  layout_file.parse("version 1\npage 4\n1 a flag 0\n1 b flag 1\n2 across bytes 4\n6 last u16be")
}

test "a read crosses pages, but stops at the image's end" {
  fields = sample_layout().fields
  expect read_field([1, 0, 2, 3, 4, 5, 6], fields[3]) == :bytes([2, 3, 4, 5])
  expect read_field([1, 0, 2, 3, 4, 5, 6], fields[4]) is none
  expect read_field([1, 0, 2, 3, 4, 5, 1, 0], fields[4]) == :integer(256)
}

test "a flag is written with the rest of its byte" {
  expect field_write([1, 0xf1], sample_layout().fields[2], :flag(true), 4)
    == Write { address: 1, bytes: [0xf3], page_size: 4 }
}

test "a write that wraps changes the fields at the start of its page" {
  layout = sample_layout()
  memory: List<u8> = [1, 0, 0, 0, 0, 0, 0, 0]
  write = field_write(memory, layout.fields[3], :bytes([7, 8, 9, 2]), layout.page_size)
  expect changes(memory, layout, write) == [
    Change { name: "version", effect: :set(:integer(1), :integer(9)) },
    Change { name: "b", effect: :set(:flag(false), :flag(true)) },
    Change { name: "across", effect: :set(:bytes([0, 0, 0, 0]), :bytes([7, 8, 0, 0])) },
  ]
}

test "every field of a random layout file reads as a plain model does" (seed: u64) {
  var rng = random.new(seed)
  model = model_layouts.random_layout(edit rng)
  layout = layout_file.parse(model.file(7, edit rng))
  expect layout.version == 7 and layout.page_size == model.page
  expect layout.fields.size == model.fields.size

  memory = rng.bytes(11 * model.page + 92)
  for i, expected in model.fields {
    field = layout.fields[i]
    expect field.name == expected.name and field.address == expected.address
    expect layout_file.type_name(field.kind) == expected.type_name()
    expect read_field(memory, field).map(value => notation.show(value)) == expected.shown(memory)
  }
}

test "a write lists just the fields that it changes a bit of, wherever the image ends" (seed: u64) {
  var rng = random.new(seed)
  model = model_layouts.random_layout(edit rng)
  layout = layout_file.parse(model.file(7, edit rng))
  end = model.fields[model.fields.size - 1].address + 12
  for _ in 0..200 {
    memory = rng.bytes(rng.between(1, end))
    address = if rng.chance(0.5) {
      rng.below(memory.size)
    } else {
      max(memory.size - rng.between(1, 8), 0)
    }

    size = rng.between(1, if rng.chance(0.2) { 3 * model.page } else { 6 })
    places =
      List.filled_by(size, i => address / model.page * model.page + (address + i) % model.page)
    if places.any(at => at >= memory.size) { continue }

    // Most bytes are written as they were, and the rest with one bit flipped.
    bytes = places.map(at => memory[at] ^ if rng.chance(0.3) { u8(1) << rng.below(8) } else { 0 })
    var after = copy memory
    for i, at in places { after[at] = bytes[i] }

    changed = model.fields.filter(field => {
      mask = if field.shape is :flag(bit) { u8(1) << bit } else { u8(0xff) }
      List
        .filled_by(field.size(), i => field.address + i)
        .any(at => at < memory.size and ((memory[at] ^ after[at]) & mask) != 0)
    })

    write = Write { address, bytes, page_size: layout.page_size }
    expect changes(memory, layout, write).map(change => change.name)
      == changed.map(field => field.name)
  }
}
