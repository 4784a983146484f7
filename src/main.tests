// Runs the real main on a simulated machine. This file has the tests of starting up, and the
// helpers for those in end_to_end/, which has a file for each subject.
import extra/tui
import server/scenarios { CommandResult, HostProcess, becomes_true, run_command, write_file }

const v1_layout: [u8] = embed "../examples/v1.layout"
const v2_layout: [u8] = embed "../examples/v2.layout"
const v3_layout: [u8] = embed "../examples/checksums/v3.layout"

// The example images have versions 1, 2 and 3. Only version 3 has checksums.
pub const old_board: [u8] = embed "../examples/old.bin"
pub const board: [u8] = embed "../examples/board.bin"
pub const good: [u8] = embed "../examples/checksums/good.bin"

pub fn patched(image: [u8], address: Size, bytes: [u8]) -> List<u8> {
  concat([image[..address], bytes, image[address + bytes.size..]])
}

// The example board after `write trim 1`.
pub const trimmed_board = patched(board, 0x0d, [1])

// The good image with a bit flipped in `gain`, which both `cal` and `body` cover.
pub const hurt = patched(good, 0x13, [0x3f])

// What `check` says of that image.
pub const body_is_bad = "body: bad, holds 0x507ccbaa but should be 0x8dea122f"
pub const cal_is_bad = "cal: bad, holds 0xbd3b but should be 0x8a0b"

// Runs the scene on a machine that has the program, and the example layouts and images.
pub fn with_examples(scene: fn()) {
  files: List<(Str, [u8])> = [
    ("v1", v1_layout),
    ("v2", v2_layout),
    ("v3", v3_layout),
    ("old.bin", old_board),
    ("board.bin", board),
    ("half_board.bin", board[..32]),   // This ends in the middle of `cycles`.
    ("short_board.bin", board[..19]),  // This ends in the middle of `offset`.
    ("good.bin", good),
    ("hurt.bin", hurt),
    ("short_good.bin", good[..24]),  // This has `body`, but not all of its range.
    ("blank.bin", [0xff, 0xff]),
    ("empty.bin", []),
  ]
  scenarios.run(main, autostart: false, files: files, scene)
}

pub const board_loaded = "loaded board.bin (64 bytes): layout version 2, with 16-byte pages\n"

// Runs a script on the image. The result leaves out the line that says it's loaded.
pub fn on_image(name: Str, script: Str) -> CommandResult {
  result = run_command("v1 v2 v3 -i {name}", input: script)
  expect result.stdout.starts_with(
    if name == "board.bin" { board_loaded } else { "loaded {name} " }
  )
  CommandResult { ..result, stdout: result.stdout.cut('\n').1 else "" }
}

pub fn on_board(script: Str) -> CommandResult { on_image("board.bin", script) }

pub fn refused(message: Str) -> CommandResult {
  CommandResult { exit_code: 1, stderr: "error: {message}\n" }
}

pub const blank_error = "error: expected y or n, but got a blank line\n"

// What the terminal shows, without the blanks at the ends of its lines.
pub fn screen(process: HostProcess) -> Text {
  var pane = tui.Pane.new(80, 24, 0)
  _ = pane.push(process.terminal_output().bytes)
  pane.frame(0).text().lines().map(line => line.trim_end()).join("\n").trim_end()
}

// Types the keys, and waits until the screen ends with the text.
pub fn press(process: HostProcess, keys: Str, expected: Str) {
  process.type_text(keys)
  _ = becomes_true(1s, () => screen(process).ends_with(expected))
  expect screen(process).last_bytes(expected.size) == expected
}

test "the shell doesn't start with a bad layout or image" with scenarios {
  with_examples(() => {
    write_file("bad", "version 3\npage 8\n1 a u16le\n2 b u8")
    for (arguments, message) in [
      ("v1 bad", "bad:4: b overlaps a"),
      ("empty.bin", "empty.bin: there's no 'version NUMBER' line"),
      ("v1 v2 v1", "v1: an earlier file has version 1 too"),
      ("x", "x: no such file or folder"),
      ("v1 -i x", "can't load x: no such file or folder"),
    ] {
      expect run_command(arguments) == CommandResult { exit_code: 2, stderr: "eeprom: {message}\n" }
    }

    expect run_command("").exit_code == 2
  })
}

test "the last --image counts" with scenarios {
  with_examples(() => {
    expect run_command("v2 -i short_board.bin --image board.bin")
      == CommandResult { stdout: board_loaded }
  })
}

test "the shell doesn't start with a mistake in a checksum" with scenarios {
  (lines, message) = each(
    ("0x10 a crc8 5 4", "3: the first address, 5, is above the last, 4"),
    ("0x10 a crc16le 0x11 0x20", "3: a covers itself"),
    ("1 a crc8 2 2\n2 b crc8 3 3\n3 c crc8 1 1", "3: a covers itself, through b and c"),
    ("0x10 a crc32le 0 3\n0x13 b u8", "4: b overlaps a"),
    ("1 a crc8 2 2\n2 b crc32le 6 6\n6 c crc8 5 5", "4: b covers itself, through c"),
  )
  with_examples(() => {
    write_file("bad", "version 3\npage 16\n{lines}")
    expect run_command("bad") == CommandResult { exit_code: 2, stderr: "eeprom: bad:{message}\n" }
  })
}
