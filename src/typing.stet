// Taking whole lines from a terminal.
//
// Whenever the line editor isn't open, it's the terminal that collects a line. It keeps the first
// 4,095 bytes and the line ending, and drops the rest without a sign.
import io
import screen_io { ScreenIo }
import sockets
import system
import tasks
import terminal
import extra/prompt
import extra/term_ui as ui
import ./refusals { Refusal }

// A line of this many bytes may have had more.
const kept_bytes = 4095

fn too_long() -> Refusal {
  size = kept_bytes.with_commas()
  Refusal { message: "the line is too long; the terminal may have cut it at {size} bytes" }
}

// Adds what's typed to `line`, up to a line ending or the end of the input. `io.read_stdin_line`
// won't do, since it doesn't say how many bytes it took.
fn read_into(edit line: List<u8>) {
  while not line.ends_with("\n") {
    match Stdin.read(1) {
      :ok(byte) => line.extend(byte)
      :closed => return
      :failed(reason) => fail input_error(reason)
      :canceled | :timed_out => fail input_error(:canceled)
      :malformed => fail input_error(:other)
    }
  }
}

fn input_error(reason: system.FsError) -> io.Error { io.Error { path: "standard input", reason } }

// Takes a byte that has been typed already, if there is one.
fn read_waiting_byte() -> u8? {
  :ok(bytes) = tasks.limit_waits(5ms, () => Stdin.read(1)) else return none
  try bytes.first()
}

// Drops what has been typed already, up to a line ending. Returns whether there was anything.
fn skip_waiting_line() -> Bool {
  var byte = read_waiting_byte() else return false
  while byte != '\n' { byte = read_waiting_byte() else break }
  true
}

// Reads a line without the line editor. Returns none at the end of the input. Ctrl-C gives a blank
// line, as it does in the editor.
pub fn read_line() -> List<u8>? {
  var typed = List<u8>()
  sockets.receive_signals([:int], signals => {
    tasks.cancel_when(() => read_into(edit typed), () => { _ = signals.next() })
  }) catch io.Error { reason: :canceled, .. } {
    _ = Stderr.write("\n")

    // The signal can come late, once the start of the next line has been read.
    if not typed.is_empty() and skip_waiting_line() {
      fail Refusal { message: "the line was interrupted" }
    }

    return some([])
  }

  if typed.is_empty() { return none }
  if (typed.strip_suffix("\n") else typed).size >= kept_bytes { fail too_long() }
  line = typed.strip_suffix("\r\n") else typed.strip_suffix("\n") else typed
  copy (line.strip_prefix("\u{feff}") else line)
}

// The bytes on their way to the line editor: the first, if that was read already, and how many it
// has had. Its tasks can only share those through a port.
port Keys {
  take_first() -> u8?
  add(count: Size)
}

shared type KeyTally { first: u8? = none, count: Int = 0 }

KeyTally is Keys {
  fn take_first(edit self) -> u8? { @first.take() }
  fn add(edit self, count: Size) { @count += count }
}

type TalliedScreen {}

TalliedScreen is ScreenIo {
  forward size, palette, is_full_screen, hold, release, draw, write, wait_for_resize, suspend

  fn read(self, max_bytes: Size) -> ScreenIo.read {
    answer: ScreenIo.read = match Keys.take_first() {
      some(byte) => :bytes([byte])
      none => ScreenIo.read(max_bytes)
    }

    match answer {
      :bytes(bytes) => Keys.add(bytes.size)
      :closed | :timed_out | :canceled | :malformed => {}
    }

    answer
  }
}

// The line editor. It takes a line of any length, unless that was typed ahead and may have been
// cut.
pub type Editor { input: prompt.Input, has_opened: Bool = false }

pub fn Editor.new(label: Str) -> Editor { Editor { input: prompt.Input.new(label, []) } }

// Fails with NoTerminal if the editor can't be drawn.
pub fn Editor.read(edit self, complete: fn(Str) -> ui.Completions) -> prompt.LineResult {
  // Until the terminal is raw, a line can only be read if it's finished.
  finished = if @has_opened { read_waiting_byte() } else { none }
  var tally = KeyTally {}, was_typed_ahead = false
  line = terminal.prompt(screen => {
    _ = Terminal.set_input_mode(:raw)
    tally.first = finished else read_waiting_byte()
    was_typed_ahead = tally.first is not none
    with ScreenIo = screen, Keys = edit tally, ScreenIo = TalliedScreen {} { @input.read(complete) }
  })

  // Keep Ctrl-C a key until the next prompt. As a signal, it would end the shell if it came just as
  // that prompt opened, even though main ignores it.
  _ = Terminal.set_input_mode(:no_echo)
  @has_opened = true

  // A line that wasn't finished may go on after the place where it was cut.
  size = tally.count - 1  // The last byte was Enter.
  may_be_cut = was_typed_ahead and (size == kept_bytes or (size > kept_bytes and finished is none))
  if line is :text(_) and may_be_cut {
    @input.pop_history()
    fail too_long()
  }

  line
}
