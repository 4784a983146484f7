// Makes up a session, and works out from SPEC.md and NOTES.md what the shell has to say and save.
// This imports none of the program's code, so that a slip there can't be in both.
import random { Rng }
import unicode
import ./model_layouts { ModelField, ModelLayout, model_version_field, pick, spaced_hex }

pub type Stream = command | answer | output | error
pub data Line { stream: Stream, text: Text }

// Where a question's answer is among the lines, and what the files held when it was asked.
data Question { answer_at: Size, files: Map<Text, List<u8>> }

data Refused { message: Text }

// A script stops at its first error, so only a session at a terminal `makes_mistakes`.
pub data Session {
  rng: Rng,
  makes_mistakes: Bool,
  layouts: Map<u8, ModelLayout> = Map(),
  files: Map<Text, List<u8>> = Map(),
  file_name: Text = "",
  memory: List<u8> = [],
  as_loaded: List<u8> = [],
  has_agreed_to_seal: Bool = false,
  has_copied_damage: Bool = false,
  lines: List<Line> = [],
  questions: List<Question> = [],
}

const images: [Str] = ["a", "b", "c"]

// Versions 1 to 3 each get a layout of their own. An image may be too short for some of them, and
// its checksums may be wrong.
pub fn Session.new(seed: u64, makes_mistakes: Bool) -> Session {
  var session = Session { rng: random.new(seed), makes_mistakes }, longest = 1
  for version in u8(1)..=3 {
    layout = model_layouts.random_layout(edit session.rng)
    session.files["v{version}"] = layout.file(version, edit session.rng).bytes
    longest = max(longest, layout.fields[layout.fields.size - 1].address + 12)
    session.layouts[version] = layout
  }

  for i, name in images {
    var size = longest
    if session.rng.chance(0.3) {
      // A write can only wrap in a page that the image has all of.
      page = session.layouts.get(u8(i + 1))?.page else panic("it has a layout")
      size = session.rng.below(longest)
      if session.rng.chance(0.5) { size = (size + 1).round_up(page) - 1 }
    }

    var image = concat([[u8(i + 1)], session.random_bytes(size)])
    if session.rng.chance(0.6) {
      image = model_layouts.sealed(image, session.checksums(image[0]))
    }

    session.files[name] = image
  }

  session
}

// Half of these are versions or extremes, so that a wrap onto byte 0 often finds another layout.
fn Session.random_bytes(edit self, count: Int) -> List<u8> {
  var bytes = @rng.bytes(count)
  for edit byte in bytes {
    if @rng.chance(0.5) {
      byte = pick<u8>(edit @rng, [0, 1, 2, 3, 1, 2, 3, 0x7f, 0x80, 0xff])
    }
  }

  bytes
}

fn Session.add(edit self, stream: Stream, text: Str) { @lines.push(Line { stream, text }) }

// A command that's refused changes nothing, in the image or in a file.
fn Session.refuse(edit self, command: Str, message: Str) {
  if not @makes_mistakes { return }
  @add(:command, command)
  @add(:error, "error: {message}")
}

// Has the shell ask a question, and picks the answer. Returns none for one that's refused.
fn Session.ask(edit self, question: Str) -> Bool? {
  @add(:error, "{question} [y/N]")
  @questions.push(Question { answer_at: @lines.size, files: @files })
  if @makes_mistakes and @rng.chance(0.1) {
    @add(:answer, "yep")
    @add(:error, "error: expected y or n, but got 'yep'")
    return none
  }

  // Only at a terminal is Enter alone a no.
  last_no = if @makes_mistakes { "" } else { " No " }
  is_yes = @rng.chance(0.6)
  @add(:answer, pick(edit @rng, if is_yes { ["y", "yes", "YES"] } else { ["n", "no", last_no] }))
  is_yes
}

fn Session.fields_of(self, version: u8) -> List<ModelField> {
  @layouts.get(version)?.fields else [model_version_field]
}

fn Session.fields(self) -> List<ModelField> { @fields_of(@memory[0]) }

fn Session.checksums(self, version: u8) -> List<ModelField> {
  layout = @layouts.get(version) else return []
  layout.fields.filter(field => field.shape is :checksum(_, _, _))
}

// The lines of `check`.
fn Session.verdicts(self, memory: [u8]) -> List<Text> {
  @checksums(memory[0]).map(field => {
    right = field.put_right(memory) else return "{field.name}: past the image's end"
    if right == memory { return "{field.name}: ok" }
    "{field.name}: bad, holds {field.shown(memory)} but should be {field.shown(right)}"
  })
}

fn Session.faults(self, memory: [u8]) -> List<Text> {
  @verdicts(memory).filter(line => not line.ends_with(": ok"))
}

// Returns whether there was anything to warn of.
fn Session.warn_of_faults(edit self) -> Bool {
  faults = @faults(@memory)
  for fault in faults { @add(:error, "warning: {fault}") }
  not faults.is_empty()
}

fn Session.status(self) -> Text {
  version = @memory[0]
  layout = @layouts.get(version)
    else return "no layout was given for version {version}, so the only field is version"
  status = "layout version {version}, with {layout.page}-byte pages"
  cut_off = layout.fields.count(field => not field.is_in(@memory))
  if cut_off == 0 { return status }
  "{status}; the image is too short for {cut_off.with_noun("field", "fields")}"
}

fn bytes_text(count: Int) -> Text { count.with_noun("byte", "bytes") }

fn Session.past_the_end(self, subject: Str) -> Text {
  "{subject} runs past the end of the image, which has {bytes_text(@memory.size)}"
}

fn span_text(first: Int, last: Int) -> Text {
  if first == last { "0x{first.hex(4)}" } else { "0x{first.hex(4)}-0x{last.hex(4)}" }
}

fn Session.list_changes(edit self, stream: Stream, after: [u8]) {
  changes = @fields().filter_map(field => {
    if not field.is_in(after) {
      is_changed = field.address < after.size and after[field.address..] != @memory[field.address..]
      return if is_changed { "  {field.name}: changes, but is past the image's end" } else { none }
    }

    (was, now) = (field.shown(@memory), field.shown(after))
    if was == now { none } else { "  {field.name}: {was} -> {now}" }
  })

  if changes.is_empty() { @add(stream, "  no field changes") }
  for change in changes { @add(stream, change) }
}

// Without a layout, only the version can be written, and any page size will do for that.
fn Session.page(self) -> Int { @layouts.get(@memory[0])?.page else 1 }

// The specification's formula.
fn Session.landing(self, address: Int, i: Int) -> Int {
  address / @page() * @page() + (address + i) % @page()
}

// Returns whether the write was made.
fn Session.device_write(edit self, address: Int, bytes: [u8]) -> Bool {
  var after = copy @memory
  for i, byte in bytes { after[@landing(address, i)] = byte }

  page = @page()
  start = address / page * page
  excess = address + bytes.size - (start + page)
  subject = "{bytes_text(bytes.size)} at 0x{address.hex(4)}"
  if excess > 0 {
    whole = span_text(start, start + page - 1)
    wrapped = span_text(start, start + min(excess, page) - 1)
    own = if bytes.size > page { ", overwriting some of this write" } else { "" }
    @add(:error, "warning: writing {subject} runs past the end of page {whole}.")
    @add(:error, "The last {bytes_text(excess)} will wrap to {wrapped}{own}:")
    @list_changes(:error, after)
    is_yes = @ask("Write anyway?") else return false
    if not is_yes {
      @add(:output, "nothing was written")
      return false
    }
  }

  @add(:output, "wrote {subject}{if excess > 0 { ", wrapping" } else { "" }}")
  @list_changes(:output, after)
  is_new_version = after[0] != @memory[0]
  @memory = after
  if is_new_version { @add(:output, "the version changed: {@status()}") }
  true
}

// Picks the bytes first, and types the value that they stand for, so the model needs no encoder.
fn Session.write(edit self, field: ModelField) {
  var wanted = copy @memory
  bytes = @random_bytes(field.size())
  for i, byte in bytes {
    mask = if field.shape is :flag(bit) { u8(2.pow(bit)) } else { u8(0xff) }
    edit place = wanted[field.address + i]
    place = (place & ~mask) | (byte & mask)
  }

  spellings = field.spellings(wanted).filter(text => text is not "nan" | "inf" | "-inf")
  @add(:command, "write {field.name} {pick(edit @rng, spellings)}")
  _ = @device_write(field.address, wanted[field.address..][..field.size()])
}

// Most pokes start near the end of a page, or in a field that the image ends in. A few are longer
// than a page.
fn Session.poke(edit self) {
  page = @page()
  near_end = @rng.between(1, 3) * page - @rng.between(0, min(page, 4))
  var address = if @rng.chance(0.7) { near_end } else { @rng.below(@memory.size) }
  cut = @fields().first_where(field => field.address < @memory.size and not field.is_in(@memory))
  if cut is some(field) and @rng.chance(0.5) {
    address = @rng.between(field.address, @memory.size - 1)
  }

  bytes = @random_bytes(@rng.between(1, if @rng.chance(0.2) { 2 * page + 1 } else { 6 }))
  command = "poke {address} {spaced_hex(bytes)}"
  if not @layouts.has(@memory[0]) {
    @refuse(command, "the page size is unknown without a layout for version {@memory[0]}")
  } else if List.filled_by(bytes.size, i => @landing(address, i)).any(at => at >= @memory.size) {
    @refuse(command, @past_the_end("the write"))
  } else {
    @add(:command, command)
    _ = @device_write(address, bytes)
  }
}

fn misfit_message(field: ModelField) -> Text {
  takes: Text = match field.shape {
    :integer(size, is_signed, _) => {
      count = i128(1) << (8 * size)
      low = if is_signed { -count / 2 } else { 0 }
      "a whole number from {low} to {low + count - 1}"
    }
    :half(_) => "a decimal from -65504 to 65504, or four hex digits of bits such as 0x3c00"
    :flag(_) => "on or off"
    :text(size) => "at most {bytes_text(size)} of text, bare or in quotes with " + `\", \\ and \xNN`
    :bytes(size) => "exactly {bytes_text(size)} in hex, two digits for each"
    :checksum(_, _, _) => "a whole number from 0 to {256.pow(field.size()) - 1}"
  }

  "{field.name} takes {takes}"
}

// Tries a value that's only just too large, or too small, for the field.
fn Session.write_misfit(edit self, field: ModelField) {
  is_above = @rng.chance(0.5)
  value: Text = match field.shape {
    :integer(size, is_signed, _) => {
      count = i128(1) << (8 * size)
      low = if is_signed { -count / 2 } else { 0 }
      "{if is_above { low + count } else { low - 1 }}"
    }
    :half(_) => "{if is_above { 65520 } else { -65520 }}"
    :flag(_) => "{if is_above { 2 } else { -1 }}"
    :text(size) => "x".repeat(size + 1)
    :bytes(size) => "ab".repeat(if is_above or size == 1 { size + 1 } else { size - 1 })
    :checksum(_, _, _) => "{if is_above { 256.pow(field.size()) } else { -1 }}"
  }

  @refuse("write {field.name} {value}", misfit_message(field))
}

// Finds the field to copy from, or says why there's none.
fn Session.original(self, field: ModelField, file_name: Str) -> ModelField {
  name = field.name
  if field.sort() == "a checksum" {
    fail Refused { message: "{name} is a checksum, which can't be copied; use seal" }
  }

  source = @files.get(file_name)
    else fail Refused { message: "can't load {file_name}: no such file or folder" }
  original = @fields_of(source[0]).first_where(each => each.name == name) else fail Refused {
    message: "there's no field '{name}' in {file_name}, under version {source[0]}",
  }

  if not original.is_in(source) {
    size = bytes_text(source.size)
    fail Refused { message: "{name} runs past the end of {file_name}, which has {size}" }
  }

  if original.sort() != field.sort() {
    fail Refused { message: "{name} is {field.sort()} here, but {original.sort()} in {file_name}" }
  }

  original
}

fn Session.copy_field(edit self, field: ModelField, file_name: Str) {
  command = "copy {field.name} {file_name}"
  original = @original(field, file_name) catch e {
    @refuse(command, e.message)
    return
  }

  source = @files.get(file_name) else panic("the file has the field")
  bytes = field.copied_bytes(@memory, original, source) else {
    @refuse(command, misfit_message(field))
    return
  }

  @add(:command, command)
  addresses = List.filled_by(original.size(), i => original.address + i)
  verdicts = @verdicts(source)
  var is_damaged = false
  for i, checksum in @checksums(source[0]) {
    :checksum(_, first, last) = checksum.shape else panic("it's a checksum")
    if addresses.any(at => first <= at <= last) and not verdicts[i].ends_with(": ok") {
      @add(:error, "warning: {file_name}: {verdicts[i]}")
      is_damaged = true
    }
  }

  if @device_write(field.address, bytes) and is_damaged { @has_copied_damage = true }
}

// Copies a field that another image has too, often from a damaged one, and may then seal.
fn Session.copy_shared_field(edit self) {
  var choices = List<(ModelField, Text)>()
  for name in images {
    source = @files.get(name) else panic("an image is never removed")
    weight = if @faults(source).is_empty() { 1 } else { 3 }
    for field in @fields()[1..].filter(each => each.is_in(@memory)) {
      _ = @original(field, name) catch _ { continue }
      choices.grow_by(weight, (field, name))
    }
  }

  (field, name) = @rng.choice(choices) else return
  @copy_field(field, name)
  if @rng.chance(0.3) { @seal() }
}

// Names a field that only other layouts have, or that the image is too short for.
fn Session.name_missing_field(edit self) {
  name = "f{@rng.below(10)}"
  command = if @rng.chance(0.5) { "read {name}" } else { "write {name} 01" }
  match @fields().first_where(field => field.name == name) {
    none => @refuse(command, "there's no field '{name}' under version {@memory[0]}")
    some(field) => if not field.is_in(@memory) { @refuse(command, @past_the_end(name)) }
  }
}

fn Session.read(edit self, field: ModelField) {
  @add(:command, "read {field.name}")
  @add(:output, "{field.name} = {field.shown(@memory)}")
}

fn Session.list_fields(edit self) {
  page = @page()
  rows: List<List<Text>> = @fields().map(field => {
    crosses = field.address / page != (field.address + field.size() - 1) / page
    kind = field.type_name() + if crosses { " (wraps)" } else { "" }
    value = if field.is_in(@memory) { field.shown(@memory) } else { "(past the image's end)" }
    ["0x{field.address.hex(4)}", field.name, kind, value]
  })

  @add(:command, "fields")
  for row in unicode.format_table(rows, []).lines() { @add(:output, row) }
}

// Returns false, after trying the command, if the version has nothing to check or to seal.
fn Session.has_checksums_for(edit self, command: Str) -> Bool {
  version = @memory[0]
  if not @checksums(version).is_empty() { return true }
  if @layouts.has(version) {
    @refuse(command, "layout version {version} has no checksums")
  } else {
    @refuse(command, "no layout was given for version {version}, so there are no checksums")
  }

  false
}

fn Session.check(edit self) {
  is_sound = @faults(@memory).is_empty()
  if not @has_checksums_for("check") or not (is_sound or @makes_mistakes) { return }
  @add(:command, "check")
  for line in @verdicts(@memory) { @add(:output, line) }
  if not is_sound { @add(:error, "error: not every checksum is ok") }
}

// An image that came with no layout is judged under the version that it has now.
fn Session.came_damaged(self) -> Bool {
  version = if @layouts.has(@as_loaded[0]) { @as_loaded[0] } else { @memory[0] }
  not @faults(concat([[version], @as_loaded[1..]])).is_empty()
}

fn Session.seal(edit self) {
  if not @has_checksums_for("seal") { return }
  checksums = @checksums(@memory[0])
  if checksums.first_where(field => field.put_right(@memory) is none) is some(field) {
    @refuse("seal", @past_the_end(field.name))
    return
  }

  @add(:command, "seal")
  after = model_layouts.sealed(@memory, checksums)
  if after == @memory {
    @add(:output, "nothing to seal")
    return
  }

  has_loaded_damage = @came_damaged() and not @has_agreed_to_seal
  if has_loaded_damage {
    @add(:error, "warning: this image's checksums weren't all ok when it was loaded.")
  }

  if @has_copied_damage {
    @add(:error, "warning: a value was copied from an image whose checksums weren't all ok.")
  }

  if has_loaded_damage or @has_copied_damage {
    is_yes = @ask("Seal anyway?") else return
    if not is_yes {
      @add(:output, "nothing was written")
      return
    }

    if has_loaded_damage { @has_agreed_to_seal = true }
    @has_copied_damage = false
  }

  for field in checksums {
    (was, now) = (field.shown(@memory), field.shown(after))
    if was != now { @add(:output, "sealed {field.name}: {was} -> {now}") }
  }

  @memory = after
}

fn Session.may_discard(edit self) -> Bool {
  if @memory == (@files.get(@file_name) else []) { return true }
  @add(:error, "warning: {@file_name} has unsaved changes.")
  @ask("Discard them?") else false
}

fn Session.load(edit self, name: Str) {
  @add(:command, "load {name}")
  if not @may_discard() { return }
  contents = @files.get(name) else {
    @add(:error, "error: can't load {name}: no such file or folder")
    return
  }

  @memory = contents
  @as_loaded = @memory
  @has_agreed_to_seal = false
  @has_copied_damage = false
  @file_name = name
  @add(:output, "loaded {name} ({bytes_text(@memory.size)}): {@status()}")
  _ = @warn_of_faults()
}

fn Session.save(edit self, chosen_name: Str) {
  @add(:command, "save {chosen_name}")
  if @warn_of_faults() {
    is_yes = @ask("Save anyway?") else return
    if not is_yes {
      @add(:output, "nothing was saved")
      return
    }
  }

  if chosen_name == "no/folder" {
    @add(:error, "error: can't save no/folder: no such file or folder")
    return
  }

  name = if chosen_name == "" { copy @file_name } else { "{chosen_name}" }
  if name != @file_name and @files.has(name) {
    @add(:error, "warning: {name} already exists.")
    is_yes = @ask("Overwrite it?") else return
    if not is_yes {
      @add(:output, "nothing was saved")
      return
    }
  }

  @files[name] = @memory
  @file_name = name
  @add(:output, "saved {name} ({bytes_text(@memory.size)})")
}

fn Session.step(edit self) {
  field = pick(edit @rng, @fields().filter(each => each.is_in(@memory)))
  match @rng.below(27) {
    0..=4 => {
      @write(field)
      if @fields().has(field) { @read(field) }
    }
    5..=7 => @poke()
    8 => @write(model_version_field)
    9 => @read(field)
    10 => @load(pick(edit @rng, images))
    11 => @write_misfit(field)
    12 | 13 => @name_missing_field()
    14 => if @makes_mistakes { @load("missing") }
    15 => if @makes_mistakes { @save("no/folder") }
    16 => @list_fields()
    17 => @check()
    18..=20 => @seal()
    21 | 22 => @copy_field(field, pick(edit @rng, ["a", "b", "c", "new"]))
    23..=25 => @copy_shared_field()
    else => @save(pick(edit @rng, ["", "", "a", "b", "new"]))
  }
}

// It ends with a save, so that the files show every byte of the image.
pub fn Session.play(edit self, step_count: Int) {
  @load(pick(edit @rng, images))
  for _ in 0..step_count { @step() }
  while @file_name != "last" { @save("last") }
}

// Puts a line that's no answer after one of a script's questions, if it has any. The rest of the
// script is still there, the real answer included, but none of it is run. Returns the exit code.
pub fn Session.miss_an_answer(edit self) -> u8 {
  if @questions.is_empty() { return 0 }
  question = @questions[@rng.below(@questions.size)]
  blanks: List<Text> = ["", "", "  ", "\t", " \r", "\u{b}", "\u{c}", "\u{a0}", " \u{3000}\t"]
  line = pick(edit @rng, blanks + ["save", "# yes", "nope", "y n", "0"])
  got = if blanks.has(line) { "a blank line" } else { "'{line}'" }

  rest = @lines.split_off(question.answer_at)
  @add(:answer, line)
  @add(:error, "error: expected y or n, but got {got}")
  @lines.append(rest.filter(each => each.stream is :command | :answer))
  @files = question.files
  1
}

pub fn Session.text(self, streams: [Stream]) -> Text {
  @lines.filter(line => streams.has(line.stream)).map(line => "{line.text}\n").join("")
}

// What a dumb terminal shows, without what's typed.
pub fn Session.screen(self) -> Text {
  pieces = @lines.map(line => match line.stream {
    :command => "eeprom> "
    :answer => ""
    :output | :error => "{line.text}\n"
  })

  pieces.join("")
}

// Without this, a change to the odds could leave the sessions passing, but trying very little.
test "the sessions reach every kind of event" {
  var text = ""
  for seed in u64(0)..60 {
    var session = Session(seed, true)
    session.play(60)
    text.add(session.screen())
  }

  for event in [
    ", wrapping",
    "overwriting some of this",
    "nothing was written",
    "nothing was saved",
    "Discard them?",
    "the version changed: layout",
    "the version changed: no layout",
    "with 32-byte pages",
    "with 64-byte pages",
    "with 256-byte pages",
    "is too short for",
    "takes a whole number",
    "takes a decimal",
    "takes on or off",
    "takes at most",
    "takes exactly",
    "there's no field",
    "page size is unknown",
    "the write runs past the end of the image",
    "can't load",
    "can't save",
    "expected y or n",
    "(wraps)",
    ": ok",
    ": bad, holds",
    ": past the image's end",
    "changes, but is past the image's end\neeprom>",
    "changes, but is past the image's end\nWrite anyway?",
    "not every checksum is ok",
    "has no checksums",
    "so there are no checksums",
    "nothing to seal",
    "eeprom> sealed",
    "Seal anyway? [y/N]\nsealed",
    "Seal anyway? [y/N]\nnothing was written",
    "Save anyway? [y/N]\nsaved",
    "Save anyway? [y/N]\nnothing was saved",
    "Save anyway? [y/N]\nwarning: ",
    "can't be copied",
    " here, but a checksum in ",
    " here, but a text in ",
    ", under version ",
    "runs past the end of a, ",
    "eeprom> warning: a: ",
    "eeprom> warning: a value was copied",
    "when it was loaded.\nwarning: a value was copied",
  ] {
    expect text.contains(event)
  }
}
