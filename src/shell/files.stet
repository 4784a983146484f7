// `load` and `save`, and guarding unsaved changes.
part of shell

// Only `--image` allows a pipe, as in `--image <(xxd -r dump)`. There are no changes to lose yet if
// that hangs.
fn read_image(file_name: Str, allows_pipe: Bool = false) -> Image {
  {
    if not allows_pipe { images.refuse_pipe_or_device(file_name) }
    Image.load(file_name)
  } catch e {
    fail match e {
      io.Error(cause) => Refusal { message: "can't load {cause.unquoted()}" }
      images.EmptyImage(_) => Refusal { message: "can't load {file_name}: it's empty" }
    }
  }
}

pub fn Shell.load(edit self, file_name: Str, allows_pipe: Bool = false) {
  // Damage is warned of, and remembered.
  claim if succeeds {
    @image is some(image)
      and @damage.arrival == rules.arrival_of(@catalog, image.memory)
      and dialog.show_warning(
        reports.checksum_warnings(checksums.faults(image.memory, @catalog.layout(image.memory[0])))
      ) returned _
  }

  image = read_image(file_name, allows_pipe)
  size = reports.byte_count(image.memory.size)
  faults = checksums.faults(image.memory, @catalog.layout(image.version()))
  dialog.print_sanitized("loaded {file_name} ({size}): {@layout_status(image)}")

  // This refuses the load if it can't be printed, so the old image has to be there still.
  dialog.show_warning(reports.checksum_warnings(faults))
  @damage = Damage.at_load(@catalog, image.memory, faults)
  @image = image
}

fn cannot_save(cause: io.Error) -> Refusal { Refusal { message: "can't save {cause.unquoted()}" } }

fn Shell.save(edit self, chosen_name: Text?) {
  faults = checksums.faults(@loaded().memory, @layout())
  if not faults.is_empty()
      and not dialog.confirm(reports.checksum_warnings(faults), "Save anyway?") {
    Console.print("nothing was saved")
    return
  }

  own_name = @loaded().file_name
  file_name = chosen_name else own_name
  destination = Destination.inspect(file_name) catch e { fail cannot_save(e) }
  if @loaded().hazard(destination) is some(hazard)
      and not dialog.confirm("warning: {file_name} {hazard.description}.", "Overwrite it?") {
    Console.print("nothing was saved")
    return
  }

  edit image = @image else panic("an image is loaded")
  image.save(destination) catch e { fail cannot_save(e) }
  dialog.print_sanitized("saved {file_name} ({reports.byte_count(image.memory.size)})")
}

fn Shell.may_discard(self) -> Bool {
  image = @image else return true
  not image.has_unsaved_changes()
    or dialog.confirm("warning: {image.file_name} has unsaved changes.", "Discard them?")
}

pub fn Shell.refuse_if_unsaved(self) {
  if @image is some(image) and image.has_unsaved_changes() {
    fail Refusal { message: "{image.file_name} has unsaved changes; end with save or quit" }
  }
}
