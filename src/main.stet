// eeprom LAYOUT... [--image FILE]
//
// Reads the layout files, and then takes commands until the input ends.
import cli
import io
import sockets
import ./catalog { Catalog }
import ./commands
import ./dialog { CommandReader, OutputClosed }
import ./images
import ./layout_file
import ./refusals { Refusal }
import ./shell { Next, Shell }

type LayoutFiles = List<cli.File> where it.size > 0

// Reads and writes the fields of an EEPROM image. Type help in the shell for its commands.
data Options {
  layouts: LayoutFiles,  // one file for each layout version
  image: cli.File?,      // load this image first
}

Options is cli.Cli { layouts as "LAYOUT", image as "-i --image FILE" }

// Only commands change the image or a file, so the claims of `Shell.run` cover the whole program.
claim never uses images.Image.apply except [Shell.run]
claim never uses files except [files.read, Shell.run]
claim never uses images.Image.load except [start, Shell.run]
claim never uses Shell.run except [take_command]

// Only `dialog.confirm` reads anything but commands, so its claims say what counts as an answer.
claim never uses Stdin except [CommandReader.read, dialog.confirm]

fn read_catalog(files: [cli.File]) -> Catalog {
  var catalog = Catalog.new()
  for file in files {
    contents = io.read(file.path()) catch e { fail Refusal { message: "{e.unquoted()}" } }
    layout = layout_file.parse(contents) catch e {
      line = if e.line_number is some(number) { ":{number}" } else { "" }
      fail Refusal { message: "{file.text()}{line}: {e.message}" }
    }

    if catalog.has(layout.version) {
      fail Refusal { message: "{file.text()}: an earlier file has version {layout.version} too" }
    }

    catalog.add(layout)
  }

  catalog
}

fn start(options: Options) -> Shell {
  var shell = Shell.new(read_catalog(options.layouts))
  if options.image is some(file) { shell.load(file.text(), allows_pipe: true) }
  shell
}

// `has_input_ended` says whether the latest read found the end of the input.
fn take_command(edit shell: Shell, edit reader: CommandReader, edit has_input_ended: Bool) -> Next {
  claim has_input_ended == (CommandReader.read returned none)

  // Unless a command leaves, unsaved changes are only left when the input ends twice in a row.
  claim if succeeds and result == :leave and Shell.run never returned :leave { has_input_ended }
  claim if has_input_ended {
    shell.image == old shell.image
      and fails
        == (not old has_input_ended and shell.image is some(image) and image.memory != image.saved)
  }

  // No command runs once earlier output has been lost to a closed pipe, which a flush would report.
  claim before Shell.run(_, _) {
    any Stdout.flush() returned outcome { outcome is not :failed(:closed) }
  }

  is_repeat = replace(edit has_input_ended, false)
  dialog.flush()
  line = reader.read(text => shell.complete(text)) else {
    // This only refuses once, since input that has ended for good can't answer a question.
    has_input_ended = true
    if not is_repeat { shell.refuse_if_unsaved() }
    return :leave
  }

  command = commands.parse(line) else return :carry_on
  shell.run(command)
}

// Returns the exit code.
fn take_commands(edit shell: Shell) -> u8 {
  // Nothing here can drop the image by starting over.
  claim never uses Shell.new

  // A script reads nothing more after a question that it didn't answer, and exits with 1. So does
  // main if this fails, as when the input can't be read.
  claim before CommandReader.read(_, _) {
    dialog.confirm never failed or Terminal.is_terminal(:input) returned true
  }

  claim if dialog.confirm failed and Terminal.is_terminal(:input) never returned true {
    fails or result == 1
  }

  var reader = CommandReader.new(), has_input_ended = false
  loop {
    invariant dialog.confirm never failed or Terminal.is_terminal(:input) returned true

    next = take_command(edit shell, edit reader, edit has_input_ended) catch Refusal(refusal) {
      dialog.show_error("error: {refusal.message}")

      // The rest of a script counts on this command, and could go on to save a half-done patch.
      if dialog.is_script() { return 1 }
      continue
    }

    if next == :leave { return 0 }
  }
}

// At a terminal no other error ends the shell, and a closed pipe would normally end it by SIGPIPE.
// So when that signal doesn't come, the shell still exits with the code that it would have given.
const closed_pipe_code = 141

fn main() -> u8 {
  options = cli.read<Options>("eeprom") catch e { return cli.report(e) }
  var shell = start(options) catch e {
    if e is Refusal(refusal) {
      dialog.show_error("eeprom: {refusal.message}") catch OutputClosed {}
    }

    return 2
  }

  // A script that can't print stops as it does at any other error, with 1.
  if dialog.is_script() {
    return take_commands(edit shell) catch OutputClosed { 1 }
  }

  // Without the line editor, Ctrl-C is a signal, which would end the shell with unsaved changes.
  sockets.ignore_signals([:int], () => take_commands(edit shell)) catch OutputClosed {
    closed_pipe_code
  }
}
