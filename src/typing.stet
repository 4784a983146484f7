// Taking whole lines from a terminal.
//
// Whenever the line editor isn't open, it's the terminal that collects a line. It keeps the first
// 4,095 bytes and the line ending, and drops the rest without a sign.
//
// That limit is Linux's, and so are two more things that the editor relies on. A terminal that's
// collecting lines only lets a finished one be read, but gives up an unfinished one too once it's
// made raw. And while it's raw, it drops nothing.
import io
import screen_io { ScreenIo }
import sockets
import system
import tasks
import terminal
import extra/prompt
import extra/term_ui as ui
import ./refusals { Refusal }

// A line of this many bytes may have had more.
const kept_bytes = 4095

fn too_long() -> Refusal {
  size = kept_bytes.with_commas()
  Refusal { message: "the line is too long; the terminal may have cut it at {size} bytes" }
}

// Adds what's typed to `line`, up to a line ending or the end of the input. `io.read_stdin_line`
// won't do, since it doesn't say how many bytes it took.
fn read_into(edit line: List<u8>) {
  while not line.ends_with("\n") {
    match Stdin.read(1) {
      :ok(byte) => line.extend(byte)
      :closed => return
      :failed(reason) => fail input_error(reason)
      :canceled | :timed_out => fail input_error(:canceled)
      :malformed => fail input_error(:other)
    }
  }
}

fn input_error(reason: system.FsError) -> io.Error { io.Error { path: "standard input", reason } }

// A read that's allowed no time is canceled untried, so a look at the input has to wait a little.
// The exact time isn't critical. A waiting byte comes at once, and two looks don't slow a prompt.
const glance = 5ms

// Takes a byte that has been typed already, if there is one.
fn read_waiting_byte() -> u8? {
  :ok(bytes) = tasks.limit_waits(glance, () => Stdin.read(1)) else return none
  try bytes.first()
}

// Drops what has been typed already, up to a line ending. Returns whether there was anything.
fn skip_waiting_line() -> Bool {
  var byte = read_waiting_byte() else return false
  while byte != '\n' { byte = read_waiting_byte() else break }
  true
}

// Reads a line without the line editor. Returns none at the end of the input. Ctrl-C gives a blank
// line, as it does in the editor.
pub fn read_line() -> List<u8>? {
  var typed = List<u8>()
  sockets.receive_signals([:int], signals => {
    tasks.cancel_when(() => read_into(edit typed), () => { _ = signals.next() })
  }) catch io.Error { reason: :canceled, .. } {
    _ = Stderr.write("\n")

    // The signal can come late, once the start of the next line has been read.
    if not typed.is_empty() and skip_waiting_line() {
      fail Refusal { message: "the line was interrupted" }
    }

    return some([])
  }

  if typed.is_empty() { return none }
  if (typed.strip_suffix("\n") else typed).size >= kept_bytes { fail too_long() }
  line = typed.strip_suffix("\r\n") else typed.strip_suffix("\n") else typed
  copy (line.strip_prefix("\u{feff}") else line)
}

// The bytes on their way to the line editor: the first, if that was read already, and how many it
// has had. Its tasks can only share those through a port.
port Keys {
  take_first() -> u8?
  add(count: Size)
}

shared type KeyTally { first: u8? = none, count: Int = 0 }

KeyTally is Keys {
  fn take_first(edit self) -> u8? { @first.take() }
  fn add(edit self, count: Size) { @count += count }
}

type TalliedScreen {}

TalliedScreen is ScreenIo {
  forward size, palette, is_full_screen, hold, release, draw, write, wait_for_resize, suspend

  fn read(self, max_bytes: Size) -> ScreenIo.read {
    answer: ScreenIo.read = match Keys.take_first() {
      some(byte) => :bytes([byte])
      none => ScreenIo.read(max_bytes)
    }

    match answer {
      :bytes(bytes) => Keys.add(bytes.size)
      :closed | :timed_out | :canceled | :malformed => {}
    }

    answer
  }
}

// How much of a line was known to be waiting when the editor opened.
type TypedAhead = nothing | whole_line | part_of_line

// Whether the terminal may have cut a line that reached the editor as `size` bytes and an Enter.
fn may_be_cut(typed_ahead: TypedAhead, size: Int) -> Bool {
  match typed_ahead {
    // All of it was typed while the terminal was raw.
    :nothing => false
    // A cut would have left just `kept_bytes`. A longer line came in while the terminal was still
    // raw from the prompt before, as when several lines are pasted.
    :whole_line => size == kept_bytes
    // A cut would have left `kept_bytes`, and more may have been typed at the prompt since.
    :part_of_line => size >= kept_bytes
  }
}

// The line editor. It takes a line of any length, unless that was typed ahead and may have been
// cut. `is_known_to_draw` is set once it has been drawn on this terminal.
pub type Editor { input: prompt.Input, is_known_to_draw: Bool = false }

pub fn Editor.new(label: Str) -> Editor { Editor { input: prompt.Input.new(label, []) } }

// Returns the line, how much of it was typed ahead, and how many bytes came before its Enter.
//
// It looks for a waiting byte twice. Before the terminal is raw, a byte means that a whole line is
// waiting. One that only turns up afterward is from a line that wasn't finished.
fn Editor.read_and_measure(
  edit self,
  complete: fn(Str) -> ui.Completions,
) -> (prompt.LineResult, TypedAhead, Int) {
  // If the editor then couldn't be drawn, the plain prompt would get the line without this byte. So
  // the first prompt skips this look, and treats any waiting line as unfinished, which is stricter.
  var tally = KeyTally { first: if @is_known_to_draw { read_waiting_byte() } else { none } }
  var typed_ahead: TypedAhead = if tally.first is none { :nothing } else { :whole_line }
  line = terminal.prompt(screen => {
    _ = Terminal.set_input_mode(:raw)
    if typed_ahead == :nothing and read_waiting_byte() is some(byte) {
      tally.first = byte
      typed_ahead = :part_of_line
    }

    with ScreenIo = screen, Keys = edit tally, ScreenIo = TalliedScreen {} { @input.read(complete) }
  })

  @is_known_to_draw = true
  (line, typed_ahead, tally.count - 1)
}

// Fails with NoTerminal if the editor can't be drawn.
pub fn Editor.read(edit self, complete: fn(Str) -> ui.Completions) -> prompt.LineResult {
  (line, typed_ahead, size) = @read_and_measure(complete)

  // Keep Ctrl-C a key until the next prompt. As a signal, it would end the shell if it came just as
  // that prompt opened, even though main ignores it.
  _ = Terminal.set_input_mode(:no_echo)

  if line is :text(_) and may_be_cut(typed_ahead, size) {
    @input.pop_history()
    fail too_long()
  }

  line
}
