// An EEPROM image in memory, and its file.
import file_changes { Snapshot }
import io
import system
import ./pages { Write }

pub type Memory = List<u8> where it.size >= 1

// `saved` is what the file held when it was last loaded or saved.
pub type Image {
  pub readonly file_name: Text,
  pub readonly memory: Memory,
  pub readonly saved: List<u8>,
}

pub data EmptyImage { file_name: Text }

// Whoever types at the shell is its operator, and may name any file.
fn path_of(file_name: Str) -> Path { system.any_path(file_name) }

// This is far more than any EEPROM holds, so a larger file was named by mistake.
const max_file_size = 64 * 1024 * 1024

// Reading a pipe or a device may never end. The only way out of that would be to kill the shell,
// with its unsaved changes.
pub fn refuse_pipe_or_device(file_name: Str) {
  path = path_of(file_name)
  if io.stat(path)?.kind is some(:pipe | :socket | :char_device | :block_device) {
    fail io.error(path, :not_file)
  }
}

pub fn Image.load(file_name: Str) -> Image {
  claim if succeeds {
    result.file_name == file_name
      and result.saved == result.memory
      and any io.read(path, _) returned bytes {
        path == system.any_path(file_name) and bytes == result.memory
      }
  }

  memory = io.read(path_of(file_name), max_file_size)
  if memory.is_empty() { fail EmptyImage { file_name } }
  Image { file_name, memory, saved: memory }
}

pub fn Image.version(self) -> u8 { @memory[0] }

// This is the only way to change an image's bytes.
pub fn Image.apply(edit self, write: Write) {
  require write.fits(@memory.size)
  claim pages.is_carried_out(write, old @memory, @memory)
  claim @file_name == old @file_name and @saved == old @saved

  write.apply(edit @memory)
}

pub fn Image.has_unsaved_changes(self) -> Bool { @memory != @saved }

// A file to save to, as it was before the user was asked about it.
pub type Destination { pub readonly file_name: Text, pub readonly seen: Snapshot }

pub fn Destination.inspect(file_name: Str) -> Destination {
  claim if succeeds {
    result.file_name == file_name and any file_changes.snapshot(path, _) returned seen {
      path == system.any_path(file_name) and seen.bytes == result.seen.bytes
    }
  }

  refuse_pipe_or_device(file_name)
  Destination { file_name, seen: file_changes.snapshot(path_of(file_name), max_file_size) }
}

// What a save could destroy that the user may not expect it to.
pub table Hazard | description: Str {
  other_file     | "already exists"
  changed_file   | "has changed since it was last loaded or saved"
}

pub fn Image.hazard(self, destination: Destination) -> Hazard? {
  contents = try destination.seen.bytes
  if destination.file_name != @file_name { return :other_file }
  if contents != @saved { :changed_file } else { none }
}

// The umask is taken from this. A file that's overwritten keeps its own mode.
const new_file_mode = 0o666

// Fails if the destination has changed since it was inspected. Otherwise it's the image's file now.
pub fn Image.save(edit self, destination: Destination) {
  claim @memory == old @memory
  claim if fails { @saved == old @saved and @file_name == old @file_name }
  claim if succeeds { @saved == @memory and @file_name == destination.file_name }

  // The whole image goes to the file that was inspected, and only then counts as saved.
  claim before Snapshot.replace_if_unchanged(seen, path, bytes, _) {
    seen.bytes == destination.seen.bytes
      and path == system.any_path(destination.file_name)
      and bytes == old @memory
  }

  claim if succeeds { Snapshot.replace_if_unchanged returned _ }
  claim never uses files except [Snapshot.replace_if_unchanged]

  destination.seen.replace_if_unchanged(path_of(destination.file_name), @memory, new_file_mode)
  @file_name = destination.file_name
  @saved = @memory
}
