// `write`, `copy` and `poke`, which each make one device write.
part of shell

// Carries out a write, unless it wraps and the user says no. Returns whether it was made.
fn Shell.submit(edit self, write: Write) -> Bool {
  // Wrapping.
  claim before Image.apply(_, applied) {
    applied == write and (not pages.crosses_boundary(write) or last dialog.confirm returned true)
  }

  // Reports. The only question is about this write, and what it would do to the layout in force.
  claim before dialog.confirm(warning, _) {
    pages.crosses_boundary(write)
      and old @image is some(image)
      and warning == reports.wrap_warning(
        write,
        access.changes(image.memory, (old @catalog).layout(image.memory[0]), write),
      )
  }

  // Once it's made, the same list is reported.
  claim if succeeds and result and old @image is some(image) {
    listed = access.changes(image.memory, (old @catalog).layout(image.memory[0]), write)
    Console.print(reports.write_done(write, listed)) called
  }

  changes = access.changes(@loaded().memory, @layout(), write)
  if write.wraps() and not dialog.confirm(reports.wrap_warning(write, changes), "Write anyway?") {
    Console.print("nothing was written")
    return false
  }

  edit image = @image else panic("a write is made for the loaded image")
  old_version = image.version()
  image.apply(write)
  Console.print(reports.write_done(write, changes))
  if image.version() != old_version {
    Console.print("the version changed: {@layout_status(@loaded())}")
  }

  true
}

fn misfit(field: Field) -> Refusal {
  Refusal { message: "{field.name} takes {notation.expectation(field.kind)}" }
}

fn Shell.set_field(edit self, field: Field, value: Value) -> Bool {
  proved require @image is some(image) and @catalog.layout(image.memory[0]).fields.has(field)
  claim if old @image is some(was) {
    @image is some(now) and rules.is_set(field, value, old @catalog, was.memory, now.memory)
  }

  write = access.field_write(@loaded().memory, field, value, @layout().page_size)
  spec was = @loaded().memory
  spec layout = @layout()
  is_written = @submit(write)

  // The prover finds its way without this step, but takes far longer.
  proof if not pages.crosses_boundary(write) and @image is some(now) {
    access.write_reads_back(was, now.memory, layout, field, value)
  }

  is_written
}

fn Shell.write_field(edit self, name: Str, text: Str) {
  claim if old @image is some(was) {
    @image is some(now) and rules.reads_back(name, text, old @catalog, was.memory, now.memory)
  }

  field = @field(name)
  parsed = notation.parse(field.kind, text) else fail misfit(field)
  if parsed.was_rounded {
    Console.print("{text} rounds to {notation.show(parsed.value)} in half precision")
  }

  _ = @set_field(field, parsed.value)
}

// Finds the field of the same name and sort in the source of a copy.
fn Shell.counterpart(self, field: Field, source: Image) -> Field {
  claim if succeeds {
    rules.field_named(field.name, @catalog, source.memory) == result
  }

  (name, file_name) = (field.name, source.file_name)
  found = @field_in(source, :source, name)
  (here, there) = (values.sort_of(field.kind), values.sort_of(found.kind))
  if here != there {
    fail Refusal {
      message: "{name} is {here.description} here, but {there.description} in {file_name}",
    }
  }

  found
}

fn Shell.copy_field(edit self, name: Str, file_name: Str) {
  claim if succeeds and old @image is some(was) {
    last Image.load(file_name) returned source
      and @image is some(now)
      and rules.reads_as_source(name, source.memory, old @catalog, was.memory, now.memory)
  }

  field = @field(name)
  if field.kind is :checksum(_) {
    fail Refusal { message: "{name} is a checksum, which can't be copied; use seal" }
  }

  source = read_image(file_name)
  original = @counterpart(field, source)
  held = access.read_field(source.memory, original) else panic("the image has the field")
  value = field.kind.fit(held) else fail misfit(field)

  // The source's checksums stay behind, so a seal here would make a damaged value look sound.
  faults = checksums.faults_covering(source.memory, @catalog.layout(source.version()), original)
  dialog.show_warning(reports.source_warnings(file_name, faults))
  spec was = @loaded().memory
  prove rules.field_named(name, @catalog, was) == field
  prove rules.reading(name, @catalog, source.memory) == held
  prove values.is_same_value(value, held)
  is_written = @set_field(field, value)
  if is_written and not faults.is_empty() { @damage.note_damaged_copy() }
}

fn Shell.poke(edit self, address: Size, bytes: [u8]) {
  image = @loaded()
  if not @catalog.has(image.version()) {
    fail Refusal {
      message: "the page size is unknown without a layout for version {image.version()}",
    }
  }

  write = Write { address, bytes, page_size: @layout().page_size }
  if not write.fits(image.memory.size) { fail past_the_end("the write", image) }
  _ = @submit(write)
}
