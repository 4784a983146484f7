// Makes up a session, and works out from SPEC.md and NOTES.md what the shell has to say and save.
// This imports none of the program's code, so that a slip there can't be in both.
import random { Rng }
import ./model_layouts { ModelField, ModelLayout, model_version_field, pick, spaced_hex }

pub type Stream = typed | output | error
pub data Line { stream: Stream, text: Text }

pub data Session {
  rng: Rng,
  layouts: Map<u8, ModelLayout> = Map(),
  files: Map<Text, List<u8>> = Map(),
  file_name: Text = "",
  memory: List<u8> = [],
  lines: List<Line> = [],
}

const images: [Str] = ["a", "b", "c"]

// Versions 1 to 3 each get a layout of their own. An image may be too short for some of them.
pub fn Session.new(seed: u64) -> Session {
  var session = Session { rng: random.new(seed) }, longest = 1
  for version in u8(1)..=3 {
    layout = model_layouts.random_layout(edit session.rng)
    session.files["v{version}"] = layout.file(version, edit session.rng).bytes
    longest = max(longest, layout.fields[layout.fields.size - 1].address + 12)
    session.layouts[version] = layout
  }

  for i, name in images {
    size = if session.rng.chance(0.3) { session.rng.below(longest) } else { longest }
    session.files[name] = concat([[u8(i + 1)], session.random_bytes(size)])
  }

  session
}

// Half of these are versions or extremes, so that a wrap onto byte 0 often finds another layout.
fn Session.random_bytes(edit self, count: Int) -> List<u8> {
  var bytes = @rng.bytes(count)
  for edit byte in bytes {
    if @rng.chance(0.5) {
      byte = pick<u8>(edit @rng, [0, 1, 2, 3, 1, 2, 3, 0x7f, 0x80, 0xff])
    }
  }

  bytes
}

fn Session.add(edit self, stream: Stream, text: Str) { @lines.push(Line { stream, text }) }

// Has the shell ask a question, and picks the answer.
fn Session.ask(edit self, question: Str) -> Bool {
  @add(:error, "{question} [y/N]")
  is_yes = @rng.chance(0.6)
  @add(:typed, pick(edit @rng, if is_yes { ["y", "YES"] } else { ["n", ""] }))
  is_yes
}

fn Session.fields(self) -> List<ModelField> {
  @layouts.get(@memory[0])?.fields else [model_version_field]
}

fn Session.status(self) -> Text {
  version = @memory[0]
  layout = @layouts.get(version)
    else return "no layout was given for version {version}, so the only field is version"
  status = "layout version {version}, with {layout.page}-byte pages"
  cut_off = layout.fields.count(field => not field.is_in(@memory))
  if cut_off == 0 { return status }
  "{status}; the image is too short for {cut_off.with_noun("field", "fields")}"
}

fn bytes_text(count: Int) -> Text { count.with_noun("byte", "bytes") }

fn span_text(first: Int, last: Int) -> Text {
  if first == last { "0x{first.hex(4)}" } else { "0x{first.hex(4)}-0x{last.hex(4)}" }
}

fn Session.list_changes(edit self, stream: Stream, after: [u8]) {
  changes = @fields().filter(field => field.is_in(after)).filter_map(field => {
    (was, now) = (field.shown(@memory), field.shown(after))
    if was == now { none } else { "  {field.name}: {was} -> {now}" }
  })

  if changes.is_empty() { @add(stream, "  no field changes") }
  for change in changes { @add(stream, change) }
}

// Without a layout, only the version can be written, and any page size will do for that.
fn Session.page(self) -> Int { @layouts.get(@memory[0])?.page else 1 }

// The specification's formula.
fn Session.landing(self, address: Int, i: Int) -> Int {
  address / @page() * @page() + (address + i) % @page()
}

fn Session.device_write(edit self, address: Int, bytes: [u8]) {
  var after = copy @memory
  for i, byte in bytes { after[@landing(address, i)] = byte }

  page = @page()
  start = address / page * page
  excess = address + bytes.size - (start + page)
  subject = "{bytes_text(bytes.size)} at 0x{address.hex(4)}"
  if excess > 0 {
    whole = span_text(start, start + page - 1)
    wrapped = span_text(start, start + min(excess, page) - 1)
    own = if bytes.size > page { ", overwriting some of this write" } else { "" }
    @add(:error, "warning: writing {subject} runs past the end of page {whole}.")
    @add(:error, "The last {bytes_text(excess)} will wrap to {wrapped}{own}:")
    @list_changes(:error, after)
    if not @ask("Write anyway?") {
      @add(:output, "nothing was written")
      return
    }
  }

  @add(:output, "wrote {subject}{if excess > 0 { ", wrapping" } else { "" }}")
  @list_changes(:output, after)
  is_new_version = after[0] != @memory[0]
  @memory = after
  if is_new_version { @add(:output, "the version changed: {@status()}") }
}

// Picks the bytes first, and types the value that they stand for, so the model needs no encoder.
fn Session.write(edit self, field: ModelField) {
  var wanted = copy @memory
  bytes = @random_bytes(field.size())
  for i, byte in bytes {
    mask = if field.shape is :flag(bit) { u8(2.pow(bit)) } else { u8(0xff) }
    edit place = wanted[field.address + i]
    place = (place & ~mask) | (byte & mask)
  }

  spellings = field.spellings(wanted).filter(text => text is not "nan" | "inf" | "-inf")
  @add(:typed, "write {field.name} {pick(edit @rng, spellings)}")
  @device_write(field.address, wanted[field.address..][..field.size()])
}

// Most pokes start near the end of a page, and a few are longer than one.
fn Session.poke(edit self) {
  page = @page()
  near_end = @rng.between(1, 3) * page - @rng.between(0, min(page, 4))
  address = if @rng.chance(0.7) { near_end } else { @rng.below(@memory.size) }
  bytes = @random_bytes(@rng.between(1, if @rng.chance(0.2) { 2 * page + 1 } else { 6 }))
  if not @layouts.has(@memory[0]) { return }
  if List.filled_by(bytes.size, i => @landing(address, i)).any(at => at >= @memory.size) { return }
  @add(:typed, "poke {address} {spaced_hex(bytes)}")
  @device_write(address, bytes)
}

fn Session.read(edit self, field: ModelField) {
  @add(:typed, "read {field.name}")
  @add(:output, "{field.name} = {field.shown(@memory)}")
}

fn Session.may_discard(edit self) -> Bool {
  if @memory == (@files.get(@file_name) else []) { return true }
  @add(:error, "warning: {@file_name} has unsaved changes.")
  @ask("Discard them?")
}

fn Session.load(edit self, name: Str) {
  @add(:typed, "load {name}")
  if not @may_discard() { return }
  @memory = @files.get(name) else return
  @file_name = name
  @add(:output, "loaded {name} ({bytes_text(@memory.size)}): {@status()}")
}

fn Session.save(edit self, chosen_name: Str) {
  @add(:typed, "save {chosen_name}")
  name = if chosen_name == "" { copy @file_name } else { "{chosen_name}" }
  if name != @file_name and @files.has(name) {
    @add(:error, "warning: {name} already exists.")
    if not @ask("Overwrite it?") {
      @add(:output, "nothing was saved")
      return
    }
  }

  @files[name] = @memory
  @file_name = name
  @add(:output, "saved {name} ({bytes_text(@memory.size)})")
}

fn Session.step(edit self) {
  field = pick(edit @rng, @fields().filter(each => each.is_in(@memory)))
  match @rng.below(12) {
    0..=4 => {
      @write(field)
      if @fields().has(field) { @read(field) }
    }
    5..=7 => @poke()
    8 => @write(model_version_field)
    9 => @read(field)
    10 => @load(pick(edit @rng, images))
    else => @save(pick(edit @rng, ["", "", "a", "b", "new"]))
  }
}

// It ends with a save, so that the files show every byte of the image.
pub fn Session.play(edit self, step_count: Int) {
  @load(pick(edit @rng, images))
  for _ in 0..step_count { @step() }
  @save("last")
}

pub fn Session.text(self, streams: [Stream]) -> Text {
  @lines.filter(line => streams.has(line.stream)).map(line => "{line.text}\n").join("")
}
