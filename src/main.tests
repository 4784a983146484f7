// Runs the real main on a simulated machine. This file has the tests of starting up, and the
// helpers for those in end_to_end/, which has a file for each subject.
import codec
import extra/tui
import server/scenarios {
  CommandResult, HostProcess, becomes_true, read_file_bytes, run_command, start_command, write_file,
}

const v1_layout: [u8] = embed "../examples/v1.layout"
const v2_layout: [u8] = embed "../examples/v2.layout"
const v3_layout: [u8] = embed "../examples/checksums/v3.layout"

// The example images have versions 1, 2 and 3. Only version 3 has checksums.
const old_board: [u8] = embed "../examples/old.bin"
pub const board: [u8] = embed "../examples/board.bin"
const good: [u8] = embed "../examples/checksums/good.bin"

fn patched(image: [u8], address: Size, bytes: [u8]) -> List<u8> {
  concat([image[..address], bytes, image[address + bytes.size..]])
}

// The example board after `write trim 1`.
pub const trimmed_board = patched(board, 0x0d, [1])

// The good image with a bit flipped in `gain`, which both `cal` and `body` cover.
const hurt = patched(good, 0x13, [0x3f])

// What `check` says of that image.
const body_is_bad = "body: bad, holds 0x507ccbaa but should be 0x8dea122f"
const cal_is_bad = "cal: bad, holds 0xbd3b but should be 0x8a0b"

// Runs the scene on a machine that has the program, and the example layouts and images.
pub fn with_examples(scene: fn()) {
  files: List<(Str, [u8])> = [
    ("v1", v1_layout),
    ("v2", v2_layout),
    ("v3", v3_layout),
    ("old.bin", old_board),
    ("board.bin", board),
    ("half_board.bin", board[..32]),   // This ends in the middle of `cycles`.
    ("short_board.bin", board[..19]),  // This ends in the middle of `offset`.
    ("good.bin", good),
    ("hurt.bin", hurt),
    ("short_good.bin", good[..24]),  // This has `body`, but not all of its range.
    ("blank.bin", [0xff, 0xff]),
    ("empty.bin", []),
  ]
  scenarios.run(main, autostart: false, files: files, scene)
}

pub const board_loaded = "loaded board.bin (64 bytes): layout version 2, with 16-byte pages\n"

// Runs a script on the image. The result leaves out the line that says it's loaded.
pub fn on_image(name: Str, script: Str) -> CommandResult {
  result = run_command("v1 v2 v3 -i {name}", input: script)
  expect result.stdout.starts_with(
    if name == "board.bin" { board_loaded } else { "loaded {name} " }
  )
  CommandResult { ..result, stdout: result.stdout.cut('\n').1 else "" }
}

pub fn on_board(script: Str) -> CommandResult { on_image("board.bin", script) }

pub fn refused(message: Str) -> CommandResult {
  CommandResult { exit_code: 1, stderr: "error: {message}\n" }
}

pub const blank_error = "error: expected y or n, but got a blank line\n"

// What the terminal shows, without the blanks at the ends of its lines.
pub fn screen(process: HostProcess) -> Text {
  var pane = tui.Pane.new(80, 24, 0)
  _ = pane.push(process.terminal_output().bytes)
  pane.frame(0).text().lines().map(line => line.trim_end()).join("\n").trim_end()
}

// Types the keys, and waits until the screen ends with the text.
pub fn press(process: HostProcess, keys: Str, expected: Str) {
  process.type_text(keys)
  _ = becomes_true(1s, () => screen(process).ends_with(expected))
  expect screen(process).last_bytes(expected.size) == expected
}

test "the shell doesn't start with a bad layout or image" with scenarios {
  with_examples(() => {
    write_file("bad", "version 3\npage 8\n1 a u16le\n2 b u8")
    for (arguments, message) in [
      ("v1 bad", "bad:4: b overlaps a"),
      ("empty.bin", "empty.bin: there's no 'version NUMBER' line"),
      ("v1 v2 v1", "v1: an earlier file has version 1 too"),
      ("x", "x: no such file or folder"),
      ("v1 -i x", "can't load x: no such file or folder"),
    ] {
      expect run_command(arguments) == CommandResult { exit_code: 2, stderr: "eeprom: {message}\n" }
    }

    expect run_command("").exit_code == 2
  })
}

test "the last --image counts" with scenarios {
  with_examples(() => {
    expect run_command("v2 -i short_board.bin --image board.bin")
      == CommandResult { stdout: board_loaded }
  })
}

test "a checksum is shown in hex, and written like an unsigned number" with scenarios {
  with_examples(() => {
    expect on_image("good.bin", "fields").stdout.lines()[2..5] == [
      "0x000a  id_sum   sum8 0x0000 0x0009             0x01",
      "0x000b  trim     i8                             -3",
      "0x000e  body     crc32le 0x0012 0x001f (wraps)  0x507ccbaa",
    ]
    expect on_image("good.bin", "write cal 65536")
      == refused("cal takes a whole number from 0 to 65535")

    result = on_image("good.bin", "write body 0\nn\nwrite cal 0\nread body")
    expect result.stderr.starts_with("warning: writing 4 bytes at 0x000e runs past the end of page")
    expect result.stdout.lines() == [
      "nothing was written",
      "wrote 2 bytes at 0x0016",
      "  cal: 0xbd3b -> 0x0000",
      "body = 0x507ccbaa",
    ]
  })
}

test "the shell doesn't start with a mistake in a checksum" with scenarios {
  (lines, message) = each(
    ("0x10 a crc8 5 4", "3: the first address, 5, is above the last, 4"),
    ("0x10 a crc16le 0x11 0x20", "3: a covers itself"),
    ("1 a crc8 2 2\n2 b crc8 3 3\n3 c crc8 1 1", "3: a covers itself, through b and c"),
    ("0x10 a crc32le 0 3\n0x13 b u8", "4: b overlaps a"),
    ("1 a crc8 2 2\n2 b crc32le 6 6\n6 c crc8 5 5", "4: b covers itself, through c"),
  )
  with_examples(() => {
    write_file("bad", "version 3\npage 16\n{lines}")
    expect run_command("bad") == CommandResult { exit_code: 2, stderr: "eeprom: bad:{message}\n" }
  })
}

test "check judges the bytes as they stand, and stops a script unless all are ok" with scenarios {
  with_examples(() => {
    expect on_image("good.bin", "check")
      == CommandResult { stdout: "id_sum: ok\nbody: ok\ncal: ok\n" }
    expect on_image("good.bin", "poke 0x13 3f\ncheck\nsave out.bin") == CommandResult {
      ..refused("not every checksum is ok"),
      stdout: "wrote 1 byte at 0x0013\n  gain: 1.5 (0x3e00) -> 1.75 (0x3f00)\n"
        + "id_sum: ok\n{body_is_bad}\n{cal_is_bad}\n",
    }

    expect read_file_bytes("out.bin") is none
  })
}

test "an image with no checksums doesn't pass, and nor does an erased chip" with scenarios {
  command = each("check", "seal")
  with_examples(() => {
    expect on_board(command) == refused("layout version 2 has no checksums")
    expect on_image("blank.bin", command)
      == refused("no layout was given for version 255, so there are no checksums")
    expect run_command("v3", input: command) == refused("no image is loaded; use load FILE")
  })
}

const hurt_warnings = "warning: {body_is_bad}\nwarning: {cal_is_bad}\n"

test "a damaged image loads with a warning for each checksum, and no question" with scenarios {
  with_examples(() => {
    expect on_image("hurt.bin", "check\nsave out.bin") == CommandResult {
      exit_code: 1,
      stdout: "id_sum: ok\n{body_is_bad}\n{cal_is_bad}\n",
      stderr: "{hurt_warnings}error: not every checksum is ok\n",
    }

    expect read_file_bytes("out.bin") is none
    expect on_image("good.bin", "load hurt.bin\nload short_good.bin\nread body") == CommandResult {
      stdout: "loaded hurt.bin (32 bytes): layout version 3, with 16-byte pages\n"
        + "loaded short_good.bin (24 bytes): layout version 3, with 16-byte pages\nbody = 0x507ccbaa\n",
      stderr: "{hurt_warnings}warning: body: past the image's end\n",
    }
  })
}

const id_sum_question = "warning: id_sum: bad, holds 0x01 but should be 0x00\nSave anyway? [y/N]\n"

test "a bad checksum is only saved after a yes, which doesn't also overwrite a file"
    with scenarios {
  with_examples(() => {
    write_file("other.bin", "theirs")
    start = "write trim 1\nsave\nwrite serial SN-004218\nsave other.bin\n"
    stopped = on_image("good.bin", "{start}\nsave other.bin\ny\ny")
    expect stopped.exit_code == 1 and stopped.stderr == "{id_sum_question}{blank_error}"
    expect on_image("good.bin", "{start}y\nn").stdout.ends_with("nothing was saved\n")
    expect read_file_bytes("other.bin") == "theirs".bytes

    write_file("good.bin", good)
    result = on_image("good.bin", "{start}n\nsave other.bin\ny\ny")
    expect result.exit_code == 0
    expect result.stderr
      == "{id_sum_question.repeat(2)}warning: other.bin already exists.\nOverwrite it? [y/N]\n"
    expect result.stdout.ends_with("nothing was saved\nsaved other.bin (32 bytes)\n")
    expect read_file_bytes("other.bin") == patched(good, 0x09, [0x38, 0x01, 0x01])
  })
}

test "every save of a damaged or short image asks, even with no changes" with scenarios {
  (name, warnings) =
    each(("hurt.bin", hurt_warnings), ("short_good.bin", "warning: body: past the image's end\n"))
  with_examples(() => {
    result = on_image(name, "save out.bin\ny\nsave\ny")
    expect result.exit_code == 0
    expect result.stderr == warnings + "{warnings}Save anyway? [y/N]\n".repeat(2)
    expect read_file_bytes("out.bin") == read_file_bytes(name)
  })
}

test "a patch is sealed from the inside out, and saved without a question" with scenarios {
  with_examples(() => {
    result = on_image("good.bin", "write gain 2\nread cal\nseal\ncheck\nseal\nsave out.bin")
    expect result.exit_code == 0 and result.stderr == ""
    expect result.stdout.lines() == [
      "wrote 2 bytes at 0x0012",
      "  gain: 1.5 (0x3e00) -> 2 (0x4000)",
      "cal = 0xbd3b",
      "sealed body: 0x507ccbaa -> 0x2f45b867",
      "sealed cal: 0xbd3b -> 0x7e32",
      "id_sum: ok",
      "body: ok",
      "cal: ok",
      "nothing to seal",
      "saved out.bin (32 bytes)",
    ]
    expect read_file_bytes("out.bin")
      == patched(good, 0x0e, [0x67, 0xb8, 0x45, 0x2f, 0x00, 0x40, 0x00, 0xb4, 0x7e, 0x32])
  })
}

test "each type of checksum is sealed in its own byte order, at any page size" with scenarios {
  page = each(16, 1, 3)
  with_examples(() => {
    places = [
      "0x0a a sum8", "0x0b b crc8", "0x0c c crc16le", "0x0e d crc16be", "0x10 e crc32le",
      "0x14 f crc32be",
    ]
    write_file("v4", "version 4\npage {page}\n{places.join(" 1 9\n")} 1 9")
    write_file("image", "\u{4}123456789" + "\0".repeat(14))
    expect run_command("v4 -i image", input: "seal\ny\nsave").exit_code == 0
    expect read_file_bytes("image").map(bytes => codec.hex(bytes))
      == "04313233343536373839" + "23f4b12929b12639f4cbcbf43926"
  })
}

const seal_question =
  "warning: this image's checksums weren't all ok when it was loaded.\n" + "Seal anyway? [y/N]\n"

test "damage is only sealed after a yes, and then the shell doesn't ask again" with scenarios {
  with_examples(() => {
    result = on_image("hurt.bin", "seal\nn\nseal\ny\nwrite gain 1.5\nseal\nsave out.bin")
    expect result.exit_code == 0 and result.stderr == hurt_warnings + seal_question.repeat(2)
    expect result.stdout.lines()[..3] == [
      "nothing was written",
      "sealed body: 0x507ccbaa -> 0x29f44bbc",
      "sealed cal: 0xbd3b -> 0x8a0b",
    ]
    expect read_file_bytes("out.bin") == good

    expect on_image("hurt.bin", "seal\n\nsave")
      == CommandResult { exit_code: 1, stderr: "{hurt_warnings}{seal_question}{blank_error}" }
    expect on_image("hurt.bin", "seal\ny").stderr
      .ends_with("has unsaved changes; end with save or quit\n")
    expect read_file_bytes("hurt.bin") == hurt
  })
}

test "only a yes or a sound image ends the question about damage" with scenarios {
  (name, script, asks) = each(
    ("hurt.bin", "save out.bin\ny", true),
    ("hurt.bin", "write gain 1.5\nseal\nsave", true),
    ("hurt.bin", "write version 2\nsave\nwrite version 3", true),
    ("hurt.bin", "write cal 0\nload good.bin\nn", true),
    ("hurt.bin", "seal\ny\nload hurt.bin\ny", true),
    ("good.bin", "load hurt.bin", true),
    ("hurt.bin", "load good.bin", false),
    ("hurt.bin", "seal\ny\nsave\nload hurt.bin", false),
    ("board.bin", "write version 3", false),
  )
  with_examples(() => {
    result =
      on_image(name, "{script}\nwrite offset 1\nseal\n{if asks { "y\n" } else { "" }}check\nsave")

    // A question that isn't expected would get `check` for its answer, and a stray y is no command.
    expect result.exit_code == 0
  })
}

test "at a terminal, a checksum that was spoiled on purpose is sealed without a question"
    with scenarios {
  with_examples(() => {
    process = start_command("v3 -i good.bin", has_terminal: true)
    press(process, "write cal 65536\r", "from 0 to 65535\neeprom>")
    press(process, "write body 0\r", "Write anyway? [y/N]")
    press(process, "n\r", "nothing was written\neeprom>")
    press(process, "write cal 0\r", "  cal: 0xbd3b -> 0x0000\neeprom>")
    press(process, "ch\t\r", "should be 0xbd3b\nerror: not every checksum is ok\neeprom>")
    expect screen(process).contains("id_sum: ok\nbody: bad, holds 0x507ccbaa but should be 0x")
    press(process, "se\t\r", "eeprom> seal\nsealed cal: 0x0000 -> 0xbd3b\neeprom>")
    press(process, "write version 9\r", "the only field is ver\nsion\neeprom>")  // At 80 columns.
    for command in ["check", "seal"] {
      press(
        process,
        "{command}\r",
        "{command}\nerror: no layout was given for version 9, so there are no checksums\neeprom>",
      )
    }
  })
}

test "at a terminal, a seal is refused if the image cuts off a checksum" with scenarios {
  with_examples(() => {
    process = start_command("v3 -i short_good.bin", has_terminal: true)
    press(process, "", "16-byte pages\nwarning: body: past the image's end\neeprom>")
    press(
      process,
      "check\r",
      "id_sum: ok\nbody: past the image's end\ncal: ok\nerror: not every checksum is ok\neeprom>",
    )
    press(process, "read body\r", "body = 0x507ccbaa\neeprom>")
    press(process, "write gain 2\r", "2 (0x4000)\neeprom>")
    press(
      process,
      "seal\r",
      "seal\nerror: body runs past the end of the image, which has 24 bytes\neeprom>",
    )
    press(process, "read cal\r", "cal = 0xbd3b\neeprom>")
  })
}

test "mending a damaged version doesn't let a seal hide the rest of the damage" with scenarios {
  (image, asks) = each(
    (patched(hurt, 0, [0x83]), true),
    (List.filled(32, u8(0xff)), true),
    (patched(good, 0, [0x83]), false),
  )
  with_examples(() => {
    write_file("returned", image)
    answers = if asks { "n\nseal\ny\n" } else { "" }
    script = "write version 3\nwrite offset 1\nseal\n{answers}write gain 2\nseal\ncheck\nsave"
    result = on_image("returned", script)
    expect result.exit_code == 0 and result.stderr == seal_question.repeat(if asks { 2 } else { 0 })
  })
}

test "fields are copied from another layout version, whose file doesn't change" with scenarios {
  with_examples(() => {
    result = on_board("copy serial old.bin\ncopy heater old.bin\ncopy gain old.bin\nsave")
    expect result.exit_code == 0 and result.stderr == ""
    expect result.stdout.lines() == [
      "wrote 11 bytes at 0x0001",
      `  serial: "SN-004217" -> "SN-0007"`,
      "wrote 1 byte at 0x000c",
      "  heater: on -> off",
      "wrote 2 bytes at 0x0010",
      "  gain: 1.5 (0x3e00) -> 1.099609375 (0x3c66)",
      "saved board.bin (64 bytes)",
    ]
    expect read_file_bytes("old.bin") == old_board
    expect read_file_bytes("board.bin")
      == patched(patched(board, 1, "SN-0007\0\0\0\0\0"), 0x10, [0x66, 0x3c])
  })
}

test "a copy from a sound image is sealed and saved like any patch" with scenarios {
  with_examples(() => {
    write_file("old board.bin", old_board)
    first = "copy gain old board.bin\nread cal\nseal\nsave out.bin"
    result = on_image("good.bin", "{first}\nload good.bin\ncopy gain out.bin\nseal\nsave")
    expect result.exit_code == 0 and result.stderr == ""
    expect result.stdout.contains("\ncal = 0xbd3b\n")
    sealed = "sealed body: 0x507ccbaa -> 0x633527e8\nsealed cal: 0xbd3b -> 0xad10\n"
    expect result.stdout.count(sealed) == 2
    expect read_file_bytes("good.bin") == read_file_bytes("out.bin")
  })
}

test "a copy reads the file as it is on disk, and keeps other unsaved changes" with scenarios {
  with_examples(() => {
    restored = on_board("write gain 2\ncopy gain board.bin")
    expect restored.exit_code == 0 and restored.stderr == ""
    expect restored.stdout.ends_with("  gain: 2 (0x4000) -> 1.5 (0x3e00)\n")

    unsaved = on_board("copy gain old.bin")
    expect unsaved.stderr == "error: board.bin has unsaved changes; end with save or quit\n"
    expect read_file_bytes("board.bin") == board

    expect on_board("write trim 1\nwrite gain 2\ncopy gain board.bin\nsave").exit_code == 0
    expect read_file_bytes("board.bin") == trimmed_board
  })
}

test "a copy that would wrap asks as a write does" with scenarios {
  with_examples(() => {
    result = on_board("copy cycles board.bin\nn\ncopy cycles board.bin\ny\nsave out.bin")
    expect result.exit_code == 0 and result.stderr.count("Write anyway?") == 2
    expect result.stdout.lines() == [
      "nothing was written",
      "wrote 4 bytes at 0x001e, wrapping",
      "  gain: 1.5 (0x3e00) -> 0 (0x0000)",
      "saved out.bin (64 bytes)",
    ]
    expect result.stderr
      == on_board("write cycles 87\nn\nwrite cycles 87\ny\nsave typed.bin").stderr
    expect read_file_bytes("out.bin") == read_file_bytes("typed.bin")
  })
}

test "at a terminal, a copy follows each field's own width, order and bit" with scenarios {
  with_examples(() => {
    fields = "1 gain f16be\n3 trim i16be\n5 heater flag 3\n6 hours u8\n7 offset u16le"
    write_file("v5", "version 5\npage 16\n{fields}")
    five = concat([[5], List.filled(15, u8(0))])
    write_file("five", five)
    write_file("nan.bin", patched(old_board, 0x0a, [0x01, 0xfe]))

    process = start_command("v1 v2 v5 -i five", has_terminal: true)
    press(process, "co\t ga\t board.bin\r", "  gain: 0 (0x0000) -> 1.5 (0x3e00)\neeprom>")
    press(process, "copy trim board.bin\r", "  trim: 0 -> -3\neeprom>")
    press(process, "copy heater board.bin\r", "  heater: off -> on\neeprom>")
    press(
      process,
      "copy hours board.bin\r",
      "error: hours takes a whole number from 0 to 255\neeprom>",
    )
    press(
      process,
      "copy offset board.bin\r",
      "error: offset is a whole number here, but a half-precision number in board.bin\neeprom>",
    )
    press(process, "save\r", "saved five (16 bytes)\neeprom>")
    expect read_file_bytes("five") == patched(five, 1, [0x3e, 0x00, 0xff, 0xfd, 0x08])
    press(process, "copy gain nan.bin\r", "  gain: 1.5 (0x3e00) -> nan (0xfe01)\neeprom>")
  })
}

test "at a terminal, a copy that's refused leaves nothing to save" with scenarios {
  with_examples(() => {
    write_file("unknown.bin", List.filled(16, u8(0xff)))
    write_file("short_old.bin", old_board[..11])
    process = start_command("v1 v2 v3 -i old.bin", has_terminal: true)
    for (operands, message) in [
      (
        "serial board.bin",
        `serial takes at most 8 bytes of text, bare or in quotes with \", \\ and \` + "\nxNN",
      ),
      ("mac board.bin", "there's no field 'mac' under version 1"),
      ("gain", "usage: copy FIELD FILE"),
      ("gain missing.bin", "can't load missing.bin: no such file or folder"),
      ("gain empty.bin", "can't load empty.bin: it's empty"),
      ("gain unknown.bin", "there's no field 'gain' in unknown.bin, under version 255"),
      ("gain short_old.bin", "gain runs past the end of short_old.bin, which has 11 bytes"),
    ] {
      press(process, "copy {operands}\r", "error: {message}\neeprom>")
    }

    process.type_text("quit\r")
    expect process.wait_for_exit(1s) == 0
  })
}

test "a script stops at a copy of a checksum, or of a field that's missing or cut off"
    with scenarios {
  with_examples(() => {
    expect on_image("good.bin", "copy cal good.bin")
      == refused("cal is a checksum, which can't be copied; use seal")
    expect on_image("good.bin", "copy trim old.bin")
      == refused("there's no field 'trim' in old.bin, under version 1")
    expect run_command("v1", input: "copy gain old.bin")
      == refused("no image is loaded; use load FILE")
    expect on_image("short_board.bin", "copy offset board.bin")
      == refused("offset runs past the end of the image, which has 19 bytes")

    write_file("v2", "version 2\npage 16\n1 cal u16be")
    expect on_board("copy cal good.bin")
      == refused("cal is a whole number here, but a checksum in good.bin")
  })
}

const source_warnings = "warning: hurt.bin: {body_is_bad}\nwarning: hurt.bin: {cal_is_bad}\n"
const copied_warning = "warning: a value was copied from an image whose checksums weren't all ok.\n"
const copied_question = "{copied_warning}Seal anyway? [y/N]\n"

test "damage that's copied from another image is only sealed after a warning and a yes"
    with scenarios {
  with_examples(() => {
    expect on_image("good.bin", "copy gain hurt.bin\nseal\nsave") == CommandResult {
      exit_code: 1,
      stdout: "wrote 2 bytes at 0x0012\n  gain: 1.5 (0x3e00) -> 1.75 (0x3f00)\n",
      stderr: "{source_warnings}{copied_question}error: expected y or n, but got 'save'\n",
    }

    expect read_file_bytes("good.bin") == good

    result = on_image("good.bin", "copy gain hurt.bin\nseal\nn\nseal\ny\nwrite gain 1.5\nseal")
    expect result.exit_code == 0 and result.stderr == source_warnings + copied_question.repeat(2)
  })
}

test "one question covers the damage that was loaded and the damage that was copied"
    with scenarios {
  with_examples(() => {
    result = on_image("hurt.bin", "copy gain hurt.bin\nseal\ny\nwrite gain 2\nseal\nsave")
    expect result.exit_code == 0
    expect result.stderr
      == hurt_warnings + source_warnings + seal_question.replace("Seal", "{copied_warning}Seal")
  })
}

test "a seal only asks about a copy that was made, of a value that a bad checksum covers"
    with scenarios {
  (name, script, asks) = each(
    ("good.bin", "copy gain short_good.bin", true),
    ("good.bin", "copy gain hurt.bin\nsave out.bin\ny", true),
    ("good.bin", "copy gain hurt.bin\ncopy trim good.bin", true),
    ("good.bin", "copy gain hurt.bin\nload good.bin\nn", true),
    ("hurt.bin", "seal\ny\ncopy gain hurt.bin", true),
    ("board.bin", "copy offset hurt.bin\nwrite version 3", true),
    ("across", "copy gain hurt.bin\ny\nwrite version 3", true),
    ("across", "copy gain hurt.bin\nn\nwrite version 3", false),
    ("good.bin", "copy serial hurt.bin\ncopy trim hurt.bin", false),
    ("good.bin", "copy gain hurt.bin\nload good.bin\ny", false),
  )
  with_examples(() => {
    write_file("v1", "version 1\npage 16\n0x1f gain f16le")
    write_file("across", concat([[1], List.filled(39, u8(0))]))
    result =
      on_image(name, "{script}\nwrite offset 1\nseal\n{if asks { "y\n" } else { "" }}check\nsave")
    expect result.exit_code == 0 and result.stderr.ends_with(copied_question) == asks
  })
}
