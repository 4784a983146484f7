// Talking to the user, or to a script that's piped in.
import io
import printf
import system
import ./commands { Refusal }

// Prints a line that may have a file's name or other outside text in it.
pub fn say(line: Str) { Console.print(printf.replace_control_chars(line)) }

pub fn complain(message: Str) { io.print_error(printf.replace_control_chars(message)) }

fn read_plain_line() -> Text? {
  line = try io.read_stdin_line(system.no_limit)
  line.into_text() else fail Refusal { message: "the line isn't UTF-8" }
}

// Returns none at the end of the input.
pub fn read_command() -> Text? { read_plain_line() }

table parse_answer(answer: Str) -> Bool? {
  "y" or "yes"      => true
  "n" or "no" or "" => false
  else              => none
}

// A script answers with its next line. If that's a command, then its author didn't expect the
// question, so it's an error and not a no.
fn ask_plainly(question: Str) -> Bool {
  io.print_error("{question} [y/N]")
  answer = read_plain_line() else fail Refusal { message: "the input ended before an answer" }
  parse_answer(answer.trim().lower_ascii())
    else fail Refusal { message: "expected y or n, but got '{answer}'" }
}

// Shows the warning, and returns true only if the user then says yes.
pub fn confirm(warning: Str, question: Str) -> Bool {
  for line in warning.lines() { complain(line) }
  ask_plainly(question)
}
