// Talking to the user, or to a script that's piped in.
import io
import printf
import system
import ./commands { Refusal }

// Prints a line that may have a file's name or other outside text in it.
pub fn say(line: Str) { Console.print(printf.replace_control_chars(line)) }

pub fn complain(message: Str) { io.print_error(printf.replace_control_chars(message)) }

// Returns none at the end of the input.
pub fn read_command() -> Text? {
  line = try io.read_stdin_line(system.no_limit)
  line.into_text() else fail Refusal { message: "the line isn't UTF-8" }
}
