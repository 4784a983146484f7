// Carries out the shell's commands. This file has the state, the lookups that commands share, and
// `Shell.run` with its claims. The commands themselves are in the parts.
part shell/reading, shell/writing, shell/checking, shell/files, shell/promises

import file_changes
import io
import extra/term_ui as ui
import ./access
import ./catalog { Catalog }
import ./checksums { Finding }
import ./commands { Command, Span }
import ./damage { Damage, Origin }
import ./dialog
import ./images { Destination, Image }
import ./layouts { Field, Layout }
import ./notation
import ./pages { Write }
import ./refusals { Refusal }
import ./reports
import ./rules
import ./sealing
import ./values { Value }

pub type Shell { catalog: Catalog, pub readonly image: Image? = none, damage: Damage = Damage() }

pub type Next = carry_on | leave

pub fn Shell.new(take catalog: Catalog) -> Shell { Shell { catalog } }

fn Shell.loaded(self) -> read Image {
  @image else fail Refusal { message: "no image is loaded; use load FILE" }
}

// This follows the image's first byte, as the firmware does, even when a write changes it.
fn Shell.layout(self) -> read Layout { @catalog.layout(@loaded().version()) }

pub fn Shell.complete(self, before_cursor: Str) -> ui.Completions {
  image = @image else return commands.complete(before_cursor, [])
  commands.complete(before_cursor, @catalog.layout(image.version()).fields)
}

fn Shell.layout_status(self, image: Image) -> Text {
  if not @catalog.has(image.version()) {
    return "no layout was given for version {image.version()}, so the only field is version"
  }

  reports.layout_status(@catalog.layout(image.version()), image.memory.size)
}

// Whether an image is the loaded one or the source of a copy, which a refusal names by its file.
type Role = loaded | source

fn past_the_end(subject: Str, image: Image, role: Role = :loaded) -> Refusal {
  place: Str = if role == :source { image.file_name } else { "the image" }
  size = reports.byte_count(image.memory.size)
  Refusal { message: "{subject} runs past the end of {place}, which has {size}" }
}

// Finds a field under the image's own version. The image has to have all of it.
fn Shell.field_in(self, image: Image, role: Role, name: Str) -> Field {
  claim if succeeds { rules.field_named(name, @catalog, image.memory) == result }

  field = @catalog.layout(image.version()).field_named(name) else {
    place: Text = if role == :source { " in {image.file_name}," } else { "" }
    fail Refusal { message: "there's no field '{name}'{place} under version {image.version()}" }
  }

  if field.end() > image.memory.size { fail past_the_end(name, image, role) }
  field
}

fn Shell.field(self, name: Str) -> Field { @field_in(@loaded(), :loaded, name) }

// The claims are grouped by the rules in NOTES.md, and shell/promises.stet spells out the longer
// ones. README.md says where the other rules are proved.
pub fn Shell.run(edit self, command: Command) -> Next {
  // Where bytes land, and Wrapping. No command but a seal has a way around `submit`, which warns.
  claim never uses Image.apply except [Shell.submit, Shell.seal]
  claim identical(@catalog, old @catalog)
  claim before Image.apply(image, write) { may_apply(command, old self, image, write) }
  claim writes_like_the_device(command, old self, self, is_refused: fails)
  claim copies_like_a_write(command, old self, self, is_refused: fails)

  // Reading back. The reading that these speak of is what `show_field` prints.
  claim written_value_reads_back(command, old self, self)
  claim if succeeds { copied_value_reads_back(command, old self, self) }
  claim if command is :read(name) { Shell.show_field(name: name) called }

  // Sealing.
  claim if command is :seal { seals_just_the_checksums(old self, self, is_refused: fails) }

  // Sealing damage.
  claim before Image.apply(_, _) {
    if command is :seal { may_seal(old self) }
  }

  claim remembers_loaded_damage(old self, self)
  claim remembers_copied_damage(command, old self, self)

  // Saving damage. It takes a yes, to a warning about each checksum that isn't ok.
  claim before Image.save(image, _) {
    faults = checksums.faults(image.memory, (old @catalog).layout(image.memory[0]))
    rules.is_sound(old @catalog, image.memory)
      or dialog.confirm(reports.checksum_warnings(faults), "Save anyway?") returned true
  }

  // Files. A save that isn't made was declined or refused.
  claim never uses files except [files.read, Image.save]
  claim before Image.save(image, destination) { may_save(command, old self, image, destination) }
  claim if command is :save(_) and succeeds {
    Image.save returned _ or dialog.confirm returned false
  }

  claim if command is :load(file_name) and succeeds { loads_the_file(file_name, old self, self) }

  // Unsaved changes.
  claim remembers_unsaved_changes(command, old self, self)
  claim asks_before_discarding(command, old self, stays_open: fails or result == :carry_on)

  // Scripts. A question that gets no answer refuses its command, which has then changed no file.
  claim if dialog.confirm failed { fails and Image.save never called }

  // The last three groups are promises that only README.md makes.

  // Checking.
  claim if command is :check { succeeds == passes_check(old self, self) }

  // Limits. Naming a pipe, a device or a huge file can't hang the shell or fill its memory.
  claim before io.read(path, max_bytes) { rules.is_bounded_read(path, max_bytes) }
  claim before file_changes.snapshot(path, max_bytes) { rules.is_bounded_read(path, max_bytes) }
  claim never uses files except [io.stat, io.read, file_changes.snapshot, Image.save]

  // Refusals. A command that's refused changes nothing.
  claim if fails { @image == old @image }

  match command {
    :load(file_name) => if @may_discard() { @load(file_name) }
    :fields => Console.print(reports.field_table(@layout(), @loaded().memory))
    :read(name) => @show_field(name)
    :write(name, text) => @write_field(name, text)
    :copy(name, file_name) => @copy_field(name, file_name)
    :dump(span) => @dump(span)
    :poke(address, bytes) => @poke(address, bytes)
    :check => @check()
    :seal => @seal()
    :save(file_name) => @save(file_name)
    :help => Console.print(commands.help())
    :quit => if @may_discard() { return :leave }
  }

  :carry_on
}
