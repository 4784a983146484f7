// An EEPROM image in memory, and its file.
import io
import system
import ./pages { Write }

pub type Memory = List<u8> where it.size >= 1

pub type Image { pub readonly file_name: Text, pub readonly memory: Memory }

pub data EmptyImage { file_name: Text }

// Whoever types at the shell is its operator, and may name any file.
fn path_of(file_name: Str) -> Path { system.any_path(file_name) }

pub fn Image.load(file_name: Str) -> Image {
  memory = io.read(path_of(file_name))
  if memory.is_empty() { fail EmptyImage { file_name } }
  Image { file_name, memory }
}

pub fn Image.version(self) -> u8 { @memory[0] }

// This is the only way to change an image's bytes.
pub fn Image.apply(edit self, write: Write) {
  require write.fits(@memory.size)

  write.apply(edit @memory)
}
