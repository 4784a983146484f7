// An EEPROM image in memory, and its file.
import io
import system

pub type Memory = List<u8> where it.size >= 1

pub type Image { pub readonly file_name: Text, pub readonly memory: Memory }

pub data EmptyImage { file_name: Text }

// Whoever types at the shell is its operator, and may name any file.
fn path_of(file_name: Str) -> Path { system.any_path(file_name) }

pub fn Image.load(file_name: Str) -> Image {
  memory = io.read(path_of(file_name))
  if memory.is_empty() { fail EmptyImage { file_name } }
  Image { file_name, memory }
}

pub fn Image.version(self) -> u8 { @memory[0] }
