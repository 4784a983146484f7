// The terms that the shell's claims are stated in. They look things up for themselves, and don't
// call the shell's helpers, so that a slip in one of those can't change what's claimed.
import io
import ./access
import ./catalog { Catalog }
import ./checksums
import ./commands { Command }
import ./damage { Arrival, Damage, Origin }
import ./images { Destination, Image, Memory }
import ./layouts { Field }
import ./notation
import ./pages { PageSize, Write }
import ./sealing
import ./values { Value }

// The page size that a write to a field is made at. Without a layout the real one is unknown, but
// then the only field is the version's one byte, which lands in the same place at any size.
spec fn field_page_size(catalog: Catalog, memory: Memory) -> PageSize {
  catalog.by_version.get(memory[0])?.page_size else 1
}

// Whether the write is made at the page size that the layout for the image's first byte gives.
// With no such layout, it has to be of one byte, which lands in the same place at any size.
pub spec fn has_layouts_page_size(write: Write, catalog: Catalog, memory: Memory) -> Bool {
  match catalog.by_version.get(memory[0]) {
    some(layout) => write.page_size == layout.page_size
    none => write.bytes.size == 1
  }
}

// The field of this name under the image's version, if the image has all of it.
pub spec fn field_named(name: Str, catalog: Catalog, memory: Memory) -> Field? {
  field = match catalog.by_version.get(memory[0]) {
    some(layout) => try layout.fields.first_where(each => each.name == name)
    none => if name == layouts.version_field.name { layouts.version_field } else { return none }
  }

  if field.end() <= memory.size { field } else { none }
}

// What `read` has to show for this name.
pub spec fn reading(name: Str, catalog: Catalog, memory: Memory) -> Value? {
  access.read_field(memory, try field_named(name, catalog, memory))
}

// The write that a command asks for. It's none for other commands, and for one to be refused.
pub spec fn requested_write(command: Command, catalog: Catalog, memory: Memory) -> Write? {
  match command {
    :write(name, text) => {
      field = try field_named(name, catalog, memory)
      parsed = try notation.parse(field.kind, text)
      access.field_write(memory, field, parsed.value, field_page_size(catalog, memory))
    }
    :poke(address, bytes) => {
      write = Write { address, bytes, page_size: try catalog.by_version.get(memory[0])?.page_size }
      if write.fits(memory.size) { write } else { none }
    }
    else => none
  }
}

// Whether the field's first byte and its last are in different pages, so that a write to it wraps.
spec fn lies_across_pages(field: Field, catalog: Catalog, memory: Memory) -> Bool {
  page_size = field_page_size(catalog, memory)
  field.address / page_size != (field.end() - 1) / page_size
}

// Whether every field but this one, in the layout that `was` has, reads in `now` as it did. Only
// the version's own field may switch that layout.
spec fn leaves_others(field: Field, catalog: Catalog, was: Memory, now: Memory) -> Bool {
  (field == layouts.version_field or now[0] == was[0])
    and if catalog.by_version.get(was[0]) is some(layout) {
      every other in layout.fields {
        other == field or access.read_field(now, other) == access.read_field(was, other)
      }
    }
}

// Whether a write to the field, unless it wraps, has left it holding the value and the other fields
// as they were.
pub spec fn is_set(field: Field, value: Value, catalog: Catalog, was: Memory, now: Memory) -> Bool {
  lies_across_pages(field, catalog, was)
    or (access.read_field(now, field) == value and leaves_others(field, catalog, was, now))
}

// Whether `write NAME TEXT`, unless it's refused or wraps, has left the name reading as that value
// and the other fields as they were.
pub spec fn reads_back(name: Str, text: Str, catalog: Catalog, was: Memory, now: Memory) -> Bool {
  field = field_named(name, catalog, was) else return true
  parsed = notation.parse(field.kind, text) else return true
  lies_across_pages(field, catalog, was)
    or (reading(name, catalog, now) == parsed.value and leaves_others(field, catalog, was, now))
}

// The field that a copy of this name may set.
pub spec fn copy_target(name: Str, catalog: Catalog, memory: Memory) -> Field? {
  field = try field_named(name, catalog, memory)
  if field.kind is :checksum(_) { none } else { field }
}

// The write that a copy from `source` asks for. It's none for one to be refused.
pub spec fn requested_copy(name: Str, catalog: Catalog, memory: Memory, source: Memory) -> Write? {
  field = try copy_target(name, catalog, memory)
  value = try field.kind.fit(try reading(name, catalog, source))
  access.field_write(memory, field, value, field_page_size(catalog, memory))
}

// Whether a copy, unless it wraps, has left the name reading as it does in `source` and the other
// fields as they were.
pub spec fn reads_as_source(
  name: Str,
  source: Memory,
  catalog: Catalog,
  was: Memory,
  now: Memory,
) -> Bool {
  field = field_named(name, catalog, was) else return false
  original = reading(name, catalog, source) else return false
  lies_across_pages(field, catalog, was)
    or (reading(name, catalog, now) is some(value)
      and values.is_same_value(value, original)
      and leaves_others(field, catalog, was, now))
}

// Whether a checksum that isn't ok covers any of the named field.
pub spec fn is_damaged(name: Str, catalog: Catalog, memory: Memory) -> Bool {
  layout = catalog.by_version.get(memory[0]) else return false
  field_named(name, catalog, memory) is some(field) and checksums.is_in_doubt(memory, layout, field)
}

// Whether the layout for the image's first byte has any checksum.
pub spec fn has_checksums(catalog: Catalog, memory: Memory) -> Bool {
  layout = catalog.by_version.get(memory[0]) else return false
  any field in layout.fields { field.kind is :checksum(_) }
}

// Whether every checksum under the image's version is ok, as it is if there are none.
pub spec fn is_sound(catalog: Catalog, memory: Memory) -> Bool {
  layout = catalog.by_version.get(memory[0]) else return true
  checksums.are_all_ok(memory, layout)
}

// Whether there are checksums to seal, and the image has all of each one and of its range.
pub spec fn is_sealable(catalog: Catalog, memory: Memory) -> Bool {
  layout = catalog.by_version.get(memory[0]) else return false
  has_checksums(catalog, memory) and every field in layout.fields {
    if field.kind is :checksum(checksum) {
      field.end() <= memory.size and checksum.last < memory.size
    }
  }
}

// Whether `now` is `was` with every checksum ok, and no other byte changed.
pub spec fn is_sealed(catalog: Catalog, was: Memory, now: Memory) -> Bool {
  layout = catalog.by_version.get(was[0]) else return false
  now[0] == was[0] and is_sound(catalog, now) and sealing.differ_only_in_checksums(was, now, layout)
}

// What the shell has to remember of an image that it has just loaded.
pub spec fn arrival_of(catalog: Catalog, memory: Memory) -> Arrival {
  if catalog.by_version.get(memory[0]) is none { return :unknown_version(memory) }
  if is_sound(catalog, memory) { :sound } else { :damaged }
}

// Whether the image came with damage that a seal under its present version could hide, and that
// hasn't been agreed to.
spec fn has_loaded_damage(arrival: Arrival, catalog: Catalog, memory: Memory) -> Bool {
  layout = catalog.by_version.get(memory[0]) else return false
  match arrival {
    :sound | :agreed_to => false
    :damaged => true
    :unknown_version(loaded) => not checksums.are_all_ok(loaded.with_item_at(0, memory[0]), layout)
  }
}

// The damage that a seal has to be given a yes for, if there's any.
pub spec fn damage_at_stake(known: Damage, catalog: Catalog, memory: Memory) -> Origin? {
  if has_loaded_damage(known.arrival, catalog, memory) {
    return if known.has_copied_damage { :loaded_and_copied } else { :loaded }
  }

  if known.has_copied_damage { :copied } else { none }
}

// Whether a save there can destroy nothing: there's no file, or it's the image's own, as it was
// left.
pub spec fn is_harmless(destination: Destination, image: Image) -> Bool {
  contents = destination.seen.bytes else return true
  destination.file_name == image.file_name and contents == image.saved
}

// Whether the read stops within 64 MiB, and is of something just seen not to be a pipe or a device.
pub spec fn is_bounded_read(path: Path, max_bytes: Int) -> Bool {
  max_bytes <= 64 * 1024 * 1024
    and last io.stat(path) returned found
    and found?.kind is not some(:pipe | :socket | :char_device | :block_device)
}
