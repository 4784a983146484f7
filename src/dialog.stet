// Talking to the user, or to a script that's piped in.
//
// To print a command's result, use `Console.print`, or `print_sanitized` if it has a file's name in
// it. For a warning use `show_warning`, for a question `confirm`, and for a refusal `show_error`.
import io
import printf
import screen_io { Interrupted, ScreenIo }
import system
import terminal { NoTerminal }
import extra/prompt
import extra/term_ui as ui
import ./refusals { Refusal }
import ./typing

// A pipe that the shell prints to has closed, so it would be working unseen. SIGPIPE can't be
// counted on to end it: standard error never raises that, and nor does anything after Ctrl-C.
pub data OutputClosed {}

// Fails if anything that was printed has been lost to a closed pipe.
pub fn flush() {
  if Stdout.flush() is :failed(:closed) { fail OutputClosed {} }
}

// Returns whether the text was written to standard error.
fn write_stderr(text: Str) -> Bool {
  outcome = Stderr.write(text)
  if outcome is :failed(:closed) { fail OutputClosed {} }
  outcome is :done
}

// Prints a result that may have a file's name or other outside text in it, with its control
// characters replaced.
pub fn print_sanitized(line: Str) { Console.print(printf.replace_control_chars(line)) }

// Whether the line has gone where the user is looking. That's standard error, unless they're typing
// at a terminal that only standard output leads to, which is then where prompts are drawn.
spec fn has_reached_user(line: Str) -> Bool {
  is_error_watched = Terminal.is_terminal(:error) returned true
    or Terminal.is_terminal(:input) returned false
    or Terminal.is_terminal(:output) returned false
  (is_error_watched and Stderr.write("{line}\n".bytes) returned :done)
    or (Terminal.is_terminal(:output) returned true and Console.print(line) called)
}

// Puts one line of a warning, a question or an error where the user is looking, and fails if it
// can't.
fn show_line(message: Str) {
  claim if succeeds { has_reached_user(printf.replace_control_chars(message)) }

  line = printf.replace_control_chars(message)
  if not is_script() and not Terminal.is_terminal(:error) and Terminal.is_terminal(:output) {
    Console.print(line)
    _ = write_stderr("{line}\n")
  } else if not write_stderr("{line}\n") {
    fail Refusal { message: "can't write to standard error" }
  }
}

// Shows why something was refused. If that fails, there's nowhere left to say so.
pub fn show_error(message: Str) {
  show_line(message) catch Refusal(_) {}
}

fn read_plain_line() -> Text? {
  line = try if is_script() { io.read_stdin_line(system.no_limit) } else { typing.read_line() }
  line.into_text() else fail Refusal { message: "the line isn't UTF-8" }
}

pub fn is_script() -> Bool { not Terminal.is_terminal(:input) }

const label = "eeprom> "

// Reads commands, and remembers this session's for the arrow keys and Ctrl-R.
pub type CommandReader { editor: typing.Editor }

pub fn CommandReader.new() -> CommandReader { CommandReader { editor: typing.Editor.new(label) } }

// Returns none at the end of the input. Ctrl-C gives a blank line.
pub fn CommandReader.read(edit self, complete: fn(Str) -> ui.Completions) -> Text? {
  if is_script() { return read_plain_line() }

  typed = @editor.read(complete) catch NoTerminal {
    // This terminal can't draw the editor, as when TERM is dumb.
    _ = write_stderr(label)
    return read_plain_line()
  }

  match typed {
    :text(line) => line
    :interrupted => ""
    :eof => none
  }
}

table parse_answer(answer: Str) -> Bool? {
  "y" or "yes"      => true
  "n" or "no" or "" => false
  else              => none
}

// A script answers with its next line. If that's a command or is blank, then its author didn't
// expect the question, so it's an error and not a no. At a terminal, Enter alone is a no.
fn ask_plainly(question: Str) -> Bool {
  claim if succeeds {
    last read_plain_line returned some(line)
      and result == (line.trim().lower_ascii() is "y" | "yes")
  }

  show_line("{question} [y/N]")
  answer = read_plain_line() else fail Refusal { message: "the input ended before an answer" }
  if is_script() and answer.is_blank() {
    fail Refusal { message: "expected y or n, but got a blank line" }
  }

  parse_answer(answer.trim().lower_ascii())
    else fail Refusal { message: "expected y or n, but got '{answer}'" }
}

// If the warning can't be shown, this refuses the command.
pub fn show_warning(warning: Str) {
  // Every line is shown, in order.
  claim before show_line(line) { warning.lines().get(show_line.calls.size) == line }
  claim if succeeds {
    show_line.calls.size == warning.lines().size and show_line never failed
  }

  for line in warning.lines() { show_line(line) }
}

// Shows the warning, and returns true only if the user then says yes.
pub fn confirm(warning: Str, question: Str) -> Bool {
  claim before ask_plainly(_) { show_warning(warning) returned _ }
  claim before prompt.confirm(_, default) { show_warning(warning) returned _ and default == false }
  claim if succeeds and result { ask_plainly returned true or prompt.confirm returned true }
  claim if succeeds and not result {
    ask_plainly never returned true and prompt.confirm never returned true
  }

  // A script only gets an answer by spelling it out, on the one line after the question.
  claim if succeeds and Terminal.is_terminal(:input) never returned true {
    read_plain_line.calls.size == 1
      and last read_plain_line returned some(line)
      and line.trim().lower_ascii() is "y" | "yes" | "n" | "no"
  }

  show_warning(warning)
  if is_script() { return ask_plainly(question) }

  terminal.prompt(screen => with ScreenIo = screen {
    // Ctrl-C and Ctrl-D mean no. A signal still ends the shell, since `terminal.prompt` then fails.
    prompt.confirm(question, false) catch Interrupted { false }
  }) catch NoTerminal {
    ask_plainly(question)
  }
}
