// The longer claims of `Shell.run`, in the same order and under the same headings. `was` is the
// shell before a command, and `now` is the shell after it. Like the terms in rules.stet, these call
// none of the shell's helpers.
part of shell

// Where bytes land, and Wrapping.

// A write is made to the loaded image, at the page size of the layout that's in force for it. Only
// a seal makes more than one, and none of those wraps.
spec fn may_apply(command: Command, was: Shell, image: Image, write: Write) -> Bool {
  was.image is some(start)
    and rules.has_layouts_page_size(write, was.catalog, start.memory)
    and if command is :seal { not pages.crosses_boundary(write) } else { image == start }
}

// A write that's asked for is carried out just as the device would, unless it crosses a page
// boundary and gets no yes. Nothing else but a load, a copy or a seal changes a byte.
spec fn writes_like_the_device(command: Command, was: Shell, now: Shell, is_refused: Bool) -> Bool {
  if command is not :load(_) | :copy(_, _) | :seal and was.image is some(start) {
    now.image is some(end) and match rules.requested_write(command, now.catalog, start.memory) {
      some(write) if not pages.crosses_boundary(write) or dialog.confirm returned true =>
        not is_refused and pages.is_carried_out(write, start.memory, end.memory)
      some(_) => end.memory == start.memory
      none => end.memory == start.memory and if command is :write(_, _) | :poke(_, _) { is_refused }
    }
  }
}

// A copy is such a write too, of the value in the named file. It's refused if there's no such
// write, and otherwise only if the file can't be read, or the user can't be warned or asked.
spec fn copies_like_a_write(command: Command, was: Shell, now: Shell, is_refused: Bool) -> Bool {
  if command is :copy(name, file_name) and was.image is some(start) {
    now.image is some(end)
      and if last Image.load(file_name) returned source {
        match rules.requested_copy(name, now.catalog, start.memory, source.memory) {
          some(_) if dialog.show_warning failed or dialog.confirm failed => is_refused
          some(write) if not pages.crosses_boundary(write) or dialog.confirm returned true =>
            not is_refused and pages.is_carried_out(write, start.memory, end.memory)
          some(_) => end.memory == start.memory
          none => is_refused
        }
      } else {
        is_refused
          and (rules.copy_target(name, now.catalog, start.memory) is none
            or images.refuse_pipe_or_device(file_name) failed
            or Image.load(file_name) failed)
      }
  }
}

// Reading back.

// After a write to a field that didn't wrap, it reads as the value written, and no other changes.
spec fn written_value_reads_back(command: Command, was: Shell, now: Shell) -> Bool {
  if command is :write(name, text) and was.image is some(start) {
    now.image is some(end) and rules.reads_back(name, text, now.catalog, start.memory, end.memory)
  }
}

// After a copy that didn't wrap, the field reads as it does in that file, and no other changes.
spec fn copied_value_reads_back(command: Command, was: Shell, now: Shell) -> Bool {
  if command is :copy(name, file_name) and was.image is some(start) {
    last Image.load(file_name) returned source
      and now.image is some(end)
      and rules.reads_as_source(name, source.memory, now.catalog, start.memory, end.memory)
  }
}

// Sealing.

// A seal leaves every checksum ok and every other byte as it was, unless it gets a no. It's only
// refused if there's nothing that it could seal, or its question gets no answer.
spec fn seals_just_the_checksums(was: Shell, now: Shell, is_refused: Bool) -> Bool {
  if was.image is some(start) {
    is_refused == (not rules.is_sealable(now.catalog, start.memory) or dialog.confirm failed)
      and now.image is some(end)
      and if is_refused or dialog.confirm returned false {
        end.memory == start.memory
      } else {
        rules.is_sealed(now.catalog, start.memory, end.memory)
      }
  }
}

// Sealing damage.

// Whether there was a yes to sealing, after a warning of just this damage.
spec fn has_agreed_to_seal(origin: Origin) -> Bool {
  dialog.confirm(reports.damage_warning(origin), "Seal anyway?") returned true
}

// Damage that an image came with, or that was copied into it, is only sealed after such a yes.
spec fn may_seal(was: Shell) -> Bool {
  if was.image is some(start)
      and rules.damage_at_stake(was.damage, was.catalog, start.memory) is some(origin) {
    has_agreed_to_seal(origin)
  }
}

// Nothing makes the shell forget the damage that an image came with but that yes, or another image.
spec fn remembers_loaded_damage(was: Shell, now: Shell) -> Bool {
  origin: Origin = if was.damage.has_copied_damage { :loaded_and_copied } else { :loaded }
  if Shell.load returned _ {
    now.image is some(end) and now.damage.arrival == rules.arrival_of(now.catalog, end.memory)
  } else {
    now.damage.arrival == if has_agreed_to_seal(origin) { :agreed_to } else { was.damage.arrival }
  }
}

// The same goes for a damaged value, from the moment that a copy writes it.
spec fn remembers_copied_damage(command: Command, was: Shell, now: Shell) -> Bool {
  now.damage.has_copied_damage
    == if command is :copy(name, file_name) {
      was.damage.has_copied_damage
        or (Image.apply called
          and last Image.load(file_name) returned source
          and rules.is_damaged(name, now.catalog, source.memory))
    } else {
      was.damage.has_copied_damage
        and Shell.load never returned _
        and not (has_agreed_to_seal(:loaded_and_copied) or has_agreed_to_seal(:copied))
    }
}

// Files.

// Only `save` changes a file: the one that it names, or else the image's own. If that could destroy
// anything, it takes a yes.
spec fn may_save(command: Command, was: Shell, image: Image, destination: Destination) -> Bool {
  was.image == image
    and command is :save(chosen_name)
    and destination.file_name == (chosen_name else image.file_name)
    and (rules.is_harmless(destination, image)
      or last dialog.confirm(_, "Overwrite it?") returned true)
}

// A load gives the image that the named file holds, unless it's declined.
spec fn loads_the_file(file_name: Str, was: Shell, now: Shell) -> Bool {
  (dialog.confirm returned false and now.image == was.image)
    or any Image.load(name) returned image { name == file_name and now.image == image }
}

// Unsaved changes.

// Changes only count as saved once they are.
spec fn remembers_unsaved_changes(command: Command, was: Shell, now: Shell) -> Bool {
  if was.image is some(start) and command is not :load(_) {
    Image.save returned _
      or (now.image is some(end) and end.saved == start.saved and end.file_name == start.file_name)
  }
}

// It takes a yes to leave unsaved changes, or to load over them. A copy only reads an image.
spec fn asks_before_discarding(command: Command, was: Shell, stays_open: Bool) -> Bool {
  if was.image is some(start) and start.memory != start.saved {
    dialog.confirm(_, "Discard them?") returned true
      or (stays_open and (command is :copy(_, _) or Image.load never called))
  }
}

// Checking.

// An image passes `check` just if it has checksums, and they're all ok.
spec fn passes_check(was: Shell, now: Shell) -> Bool {
  was.image is some(start)
    and rules.has_checksums(now.catalog, start.memory)
    and rules.is_sound(now.catalog, start.memory)
}
