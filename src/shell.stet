// Carries out the shell's commands. This file has the state, the lookups that commands share, and
// `Shell.run` with its claims. The commands themselves are in the parts.
part shell/reading, shell/writing, shell/checking, shell/files

import file_changes
import io
import extra/term_ui as ui
import ./access
import ./catalog { Catalog }
import ./checksums { Finding }
import ./commands { Command, Span }
import ./damage { Damage, Origin }
import ./dialog
import ./images { Destination, Image }
import ./layouts { Field, Layout }
import ./notation
import ./pages { Write }
import ./refusals { Refusal }
import ./reports
import ./rules
import ./sealing
import ./values { Value }

pub type Shell { catalog: Catalog, pub readonly image: Image? = none, damage: Damage = Damage() }

pub type Next = carry_on | leave

pub fn Shell.new(take catalog: Catalog) -> Shell { Shell { catalog } }

fn Shell.loaded(self) -> read Image {
  @image else fail Refusal { message: "no image is loaded; use load FILE" }
}

// This follows the image's first byte, as the firmware does, even when a write changes it.
fn Shell.layout(self) -> read Layout { @catalog.layout(@loaded().version()) }

pub fn Shell.complete(self, before_cursor: Str) -> ui.Completions {
  image = @image else return commands.complete(before_cursor, [])
  commands.complete(before_cursor, @catalog.layout(image.version()).fields)
}

fn Shell.layout_status(self, image: Image) -> Text {
  if not @catalog.has(image.version()) {
    return "no layout was given for version {image.version()}, so the only field is version"
  }

  reports.layout_status(@catalog.layout(image.version()), image.memory.size)
}

// Whether an image is the loaded one or the source of a copy, which a refusal names by its file.
type Role = loaded | source

fn past_the_end(subject: Str, image: Image, role: Role = :loaded) -> Refusal {
  place: Str = if role == :source { image.file_name } else { "the image" }
  size = reports.byte_count(image.memory.size)
  Refusal { message: "{subject} runs past the end of {place}, which has {size}" }
}

// Finds a field under the image's own version. The image has to have all of it.
fn Shell.field_in(self, image: Image, role: Role, name: Str) -> Field {
  claim if succeeds { rules.field_named(name, @catalog, image.memory) == result }

  field = @catalog.layout(image.version()).field_named(name) else {
    place: Text = if role == :source { " in {image.file_name}," } else { "" }
    fail Refusal { message: "there's no field '{name}'{place} under version {image.version()}" }
  }

  if field.end() > image.memory.size { fail past_the_end(name, image, role) }
  field
}

fn Shell.field(self, name: Str) -> Field { @field_in(@loaded(), :loaded, name) }

// Whether there was a yes to sealing, after a warning of just this damage.
spec fn has_agreed_to_seal(origin: Origin) -> Bool {
  dialog.confirm(reports.damage_warning(origin), "Seal anyway?") returned true
}

pub fn Shell.run(edit self, command: Command) -> Next {
  // No command has a way around the warning. A seal needs none, since its writes don't wrap.
  claim never uses Image.apply except [Shell.submit, Shell.seal]

  // A write is made to the loaded image, at the page size of the layout that's in force for it.
  claim identical(@catalog, old @catalog)
  claim before Image.apply(image, write) {
    old @image is some(was)
      and rules.has_layouts_page_size(write, old @catalog, was.memory)
      and if command is :seal { not pages.crosses_boundary(write) } else { image == was }
  }

  // A write that's asked for is carried out just as the device would, unless it crosses a page
  // boundary and gets no yes. Nothing else but a load, a copy or a seal changes a byte.
  claim if command is not :load(_) | :copy(_, _) | :seal and old @image is some(was) {
    @image is some(now) and match rules.requested_write(command, @catalog, was.memory) {
      some(write) if not pages.crosses_boundary(write) or dialog.confirm returned true =>
        succeeds and pages.is_carried_out(write, was.memory, now.memory)
      some(_) => now.memory == was.memory
      none => now.memory == was.memory and if command is :write(_, _) | :poke(_, _) { fails }
    }
  }

  // After a write to a field that didn't wrap, it reads as the value written, and no other changes.
  claim if command is :write(name, text) and old @image is some(was) {
    @image is some(now) and rules.reads_back(name, text, @catalog, was.memory, now.memory)
  }

  // A copy is such a write too, of the value in the named file. It's refused if there's no such
  // write, and otherwise only if the file can't be read, or the user can't be warned or asked.
  claim if command is :copy(name, file_name) and old @image is some(was) {
    @image is some(now)
      and if last Image.load(file_name) returned source {
        match rules.requested_copy(name, @catalog, was.memory, source.memory) {
          some(_) if dialog.show_warning failed or dialog.confirm failed => fails
          some(write) if not pages.crosses_boundary(write) or dialog.confirm returned true =>
            succeeds and pages.is_carried_out(write, was.memory, now.memory)
          some(_) => now.memory == was.memory
          none => fails
        }
      } else {
        fails
          and (rules.copy_target(name, @catalog, was.memory) is none
            or images.refuse_pipe_or_device(file_name) failed
            or Image.load(file_name) failed)
      }
  }

  // After a copy that didn't wrap, the field reads as it does in that file, and no other changes.
  claim if command is :copy(name, file_name) and succeeds and old @image is some(was) {
    last Image.load(file_name) returned source
      and @image is some(now)
      and rules.reads_as_source(name, source.memory, @catalog, was.memory, now.memory)
  }

  // And that reading is what `read` prints.
  claim if command is :read(name) { Shell.show_field(name: name) called }

  // An image passes `check` just if it has checksums, and they're all ok.
  claim if command is :check {
    succeeds
      == (old @image is some(was)
        and rules.has_checksums(@catalog, was.memory)
        and rules.is_sound(@catalog, was.memory))
  }

  // A seal leaves every checksum ok and every other byte as it was, unless it gets a no. It's only
  // refused if there's nothing that it could seal, or its question gets no answer.
  claim if command is :seal and old @image is some(was) {
    fails == (not rules.is_sealable(@catalog, was.memory) or dialog.confirm failed)
      and @image is some(now)
      and if fails or dialog.confirm returned false {
        now.memory == was.memory
      } else {
        rules.is_sealed(@catalog, was.memory, now.memory)
      }
  }

  // Damage that an image came with, or that was copied into it, is only sealed after a warning and
  // a yes.
  claim before Image.apply(_, _) {
    if command is :seal
        and old @image is some(was)
        and rules.damage_at_stake(old @damage, old @catalog, was.memory) is some(origin) {
      has_agreed_to_seal(origin)
    }
  }

  // And nothing makes the shell forget that damage but such a yes, or another image.
  claim if Shell.load returned _ {
    @image is some(now) and @damage.arrival == rules.arrival_of(@catalog, now.memory)
  } else {
    origin: Origin = if old @damage.has_copied_damage { :loaded_and_copied } else { :loaded }
    @damage.arrival == if has_agreed_to_seal(origin) { :agreed_to } else { old @damage.arrival }
  }

  claim @damage.has_copied_damage
    == if command is :copy(name, file_name) {
      old @damage.has_copied_damage
        or (Image.apply called
          and last Image.load(file_name) returned source
          and rules.is_damaged(name, @catalog, source.memory))
    } else {
      old @damage.has_copied_damage
        and Shell.load never returned _
        and not (has_agreed_to_seal(:loaded_and_copied) or has_agreed_to_seal(:copied))
    }

  // Only `save` changes a file: the one that it names, or else the image's own. If that could
  // destroy anything, it takes a yes.
  claim never uses files except [files.read, Image.save]
  claim before Image.save(image, destination) {
    old @image == image
      and command is :save(chosen_name)
      and destination.file_name == (chosen_name else image.file_name)
      and (rules.is_harmless(destination, image)
        or last dialog.confirm(_, "Overwrite it?") returned true)
  }

  // An image with a checksum that isn't ok is only saved after a yes to a warning about each.
  claim before Image.save(image, _) {
    faults = checksums.faults(image.memory, (old @catalog).layout(image.memory[0]))
    rules.is_sound(old @catalog, image.memory)
      or dialog.confirm(reports.checksum_warnings(faults), "Save anyway?") returned true
  }

  // Naming a pipe, a device or a huge file can't hang the shell or fill its memory.
  claim before io.read(path, max_bytes) { rules.is_bounded_read(path, max_bytes) }
  claim before file_changes.snapshot(path, max_bytes) { rules.is_bounded_read(path, max_bytes) }
  claim never uses files except [io.stat, io.read, file_changes.snapshot, Image.save]

  // Changes only count as saved once they are, and a save that isn't made was declined or refused.
  claim if old @image is some(was) and command is not :load(_) {
    Image.save returned _
      or (@image is some(now) and now.saved == was.saved and now.file_name == was.file_name)
  }

  claim if command is :save(_) and succeeds {
    Image.save returned _ or dialog.confirm returned false
  }

  // It takes a yes to leave unsaved changes, or to load over them. A copy only reads an image.
  claim if old @image is some(was) and was.memory != was.saved {
    dialog.confirm(_, "Discard them?") returned true
      or ((fails or result == :carry_on) and (command is :copy(_, _) or Image.load never called))
  }

  // A load gives the image that the named file holds, unless it's declined or refused.
  claim if command is :load(file_name) and succeeds {
    (dialog.confirm returned false and @image == old @image)
      or any Image.load(name) returned image { name == file_name and @image == image }
  }

  // A question that gets no answer refuses its command, which has then changed no file.
  claim if dialog.confirm failed { fails and Image.save never called }

  // A command that's refused changes nothing.
  claim if fails { @image == old @image }

  match command {
    :load(file_name) => if @may_discard() { @load(file_name) }
    :fields => Console.print(reports.field_table(@layout(), @loaded().memory))
    :read(name) => @show_field(name)
    :write(name, text) => @write_field(name, text)
    :copy(name, file_name) => @copy_field(name, file_name)
    :dump(span) => @dump(span)
    :poke(address, bytes) => @poke(address, bytes)
    :check => @check()
    :seal => @seal()
    :save(file_name) => @save(file_name)
    :help => Console.print(commands.help())
    :quit => if @may_discard() { return :leave }
  }

  :carry_on
}
