// Taking whole lines from a terminal.
//
// Whenever the line editor isn't open, it's the terminal that collects a line. It keeps the first
// 4,095 bytes and the line ending, and drops the rest without a sign.
import io
import sockets
import system
import tasks
import ./commands { Refusal }

// A line of this many bytes may have had more.
const kept_bytes = 4095

fn too_long() -> Refusal {
  size = kept_bytes.with_commas()
  Refusal { message: "the line is too long; the terminal may have cut it at {size} bytes" }
}

// Adds what's typed to `line`, up to a line ending or the end of the input. `io.read_stdin_line`
// won't do, since it doesn't say how many bytes it took.
fn read_into(edit line: List<u8>) {
  while not line.ends_with("\n") {
    match Stdin.read(1) {
      :ok(byte) => line.extend(byte)
      :closed => return
      :failed(reason) => fail input_error(reason)
      :canceled | :timed_out => fail input_error(:canceled)
      :malformed => fail input_error(:other)
    }
  }
}

fn input_error(reason: system.FsError) -> io.Error { io.Error { path: "standard input", reason } }

// Takes a byte that has been typed already, if there is one.
fn read_waiting_byte() -> u8? {
  :ok(bytes) = tasks.limit_waits(5ms, () => Stdin.read(1)) else return none
  try bytes.first()
}

// Drops what has been typed already, up to a line ending. Returns whether there was anything.
fn skip_waiting_line() -> Bool {
  var byte = read_waiting_byte() else return false
  while byte != '\n' { byte = read_waiting_byte() else break }
  true
}

// Reads a line without the line editor. Returns none at the end of the input. Ctrl-C gives a blank
// line, as it does in the editor.
pub fn read_line() -> List<u8>? {
  var typed = List<u8>()
  sockets.receive_signals([:int], signals => {
    tasks.cancel_when(() => read_into(edit typed), () => { _ = signals.next() })
  }) catch io.Error { reason: :canceled, .. } {
    _ = Stderr.write("\n")

    // The signal can come late, once the start of the next line has been read.
    if not typed.is_empty() and skip_waiting_line() {
      fail Refusal { message: "the line was interrupted" }
    }

    return some([])
  }

  if typed.is_empty() { return none }
  if (typed.strip_suffix("\n") else typed).size >= kept_bytes { fail too_long() }
  line = typed.strip_suffix("\r\n") else typed.strip_suffix("\n") else typed
  copy (line.strip_prefix("\u{feff}") else line)
}
