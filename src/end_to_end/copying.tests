// `copy`. Copying a damaged value is in damage.tests.
import server/scenarios { read_file_bytes, run_command, start_command, write_file }
import ../main {
  board, old_board, on_board, on_image, patched, press, refused, trimmed_board, with_examples,
}

test "fields are copied from another layout version, whose file doesn't change" with scenarios {
  with_examples(() => {
    result = on_board("copy serial old.bin\ncopy heater old.bin\ncopy gain old.bin\nsave")
    expect result.exit_code == 0 and result.stderr == ""
    expect result.stdout.lines() == [
      "wrote 11 bytes at 0x0001",
      `  serial: "SN-004217" -> "SN-0007"`,
      "wrote 1 byte at 0x000c",
      "  heater: on -> off",
      "wrote 2 bytes at 0x0010",
      "  gain: 1.5 (0x3e00) -> 1.099609375 (0x3c66)",
      "saved board.bin (64 bytes)",
    ]
    expect read_file_bytes("old.bin") == old_board
    expect read_file_bytes("board.bin")
      == patched(patched(board, 1, "SN-0007\0\0\0\0\0"), 0x10, [0x66, 0x3c])
  })
}

test "a copy from a sound image is sealed and saved like any patch" with scenarios {
  with_examples(() => {
    write_file("old board.bin", old_board)
    first = "copy gain old board.bin\nread cal\nseal\nsave out.bin"
    result = on_image("good.bin", "{first}\nload good.bin\ncopy gain out.bin\nseal\nsave")
    expect result.exit_code == 0 and result.stderr == ""
    expect result.stdout.contains("\ncal = 0xbd3b\n")
    sealed = "sealed body: 0x507ccbaa -> 0x633527e8\nsealed cal: 0xbd3b -> 0xad10\n"
    expect result.stdout.count(sealed) == 2
    expect read_file_bytes("good.bin") == read_file_bytes("out.bin")
  })
}

test "a copy reads the file as it is on disk, and keeps other unsaved changes" with scenarios {
  with_examples(() => {
    restored = on_board("write gain 2\ncopy gain board.bin")
    expect restored.exit_code == 0 and restored.stderr == ""
    expect restored.stdout.ends_with("  gain: 2 (0x4000) -> 1.5 (0x3e00)\n")

    unsaved = on_board("copy gain old.bin")
    expect unsaved.stderr == "error: board.bin has unsaved changes; end with save or quit\n"
    expect read_file_bytes("board.bin") == board

    expect on_board("write trim 1\nwrite gain 2\ncopy gain board.bin\nsave").exit_code == 0
    expect read_file_bytes("board.bin") == trimmed_board
  })
}

test "a copy that would wrap asks as a write does" with scenarios {
  with_examples(() => {
    result = on_board("copy cycles board.bin\nn\ncopy cycles board.bin\ny\nsave out.bin")
    expect result.exit_code == 0 and result.stderr.count("Write anyway?") == 2
    expect result.stdout.lines() == [
      "nothing was written",
      "wrote 4 bytes at 0x001e, wrapping",
      "  gain: 1.5 (0x3e00) -> 0 (0x0000)",
      "saved out.bin (64 bytes)",
    ]
    expect result.stderr
      == on_board("write cycles 87\nn\nwrite cycles 87\ny\nsave typed.bin").stderr
    expect read_file_bytes("out.bin") == read_file_bytes("typed.bin")
  })
}

test "at a terminal, a copy follows each field's own width, order and bit" with scenarios {
  with_examples(() => {
    fields = "1 gain f16be\n3 trim i16be\n5 heater flag 3\n6 hours u8\n7 offset u16le"
    write_file("v5", "version 5\npage 16\n{fields}")
    five = concat([[5], List.filled(15, u8(0))])
    write_file("five", five)
    write_file("nan.bin", patched(old_board, 0x0a, [0x01, 0xfe]))

    process = start_command("v1 v2 v5 -i five", has_terminal: true)
    press(process, "co\t ga\t board.bin\r", "  gain: 0 (0x0000) -> 1.5 (0x3e00)\neeprom>")
    press(process, "copy trim board.bin\r", "  trim: 0 -> -3\neeprom>")
    press(process, "copy heater board.bin\r", "  heater: off -> on\neeprom>")
    press(
      process,
      "copy hours board.bin\r",
      "error: hours takes a whole number from 0 to 255\neeprom>",
    )
    press(
      process,
      "copy offset board.bin\r",
      "error: offset is a whole number here, but a half-precision number in board.bin\neeprom>",
    )
    press(process, "save\r", "saved five (16 bytes)\neeprom>")
    expect read_file_bytes("five") == patched(five, 1, [0x3e, 0x00, 0xff, 0xfd, 0x08])
    press(process, "copy gain nan.bin\r", "  gain: 1.5 (0x3e00) -> nan (0xfe01)\neeprom>")
  })
}

test "at a terminal, a copy that's refused leaves nothing to save" with scenarios {
  with_examples(() => {
    write_file("unknown.bin", List.filled(16, u8(0xff)))
    write_file("short_old.bin", old_board[..11])
    process = start_command("v1 v2 v3 -i old.bin", has_terminal: true)
    for (operands, message) in [
      (
        "serial board.bin",
        `serial takes at most 8 bytes of text, bare or in quotes with \", \\ and \` + "\nxNN",
      ),
      ("mac board.bin", "there's no field 'mac' under version 1"),
      ("gain", "usage: copy FIELD FILE"),
      ("gain missing.bin", "can't load missing.bin: no such file or folder"),
      ("gain empty.bin", "can't load empty.bin: it's empty"),
      ("gain unknown.bin", "there's no field 'gain' in unknown.bin, under version 255"),
      ("gain short_old.bin", "gain runs past the end of short_old.bin, which has 11 bytes"),
    ] {
      press(process, "copy {operands}\r", "error: {message}\neeprom>")
    }

    process.type_text("quit\r")
    expect process.wait_for_exit(1s) == 0
  })
}

test "a script stops at a copy of a checksum, or of a field that's missing or cut off"
    with scenarios {
  with_examples(() => {
    expect on_image("good.bin", "copy cal good.bin")
      == refused("cal is a checksum, which can't be copied; use seal")
    expect on_image("good.bin", "copy trim old.bin")
      == refused("there's no field 'trim' in old.bin, under version 1")
    expect run_command("v1", input: "copy gain old.bin")
      == refused("no image is loaded; use load FILE")
    expect on_image("short_board.bin", "copy offset board.bin")
      == refused("offset runs past the end of the image, which has 19 bytes")

    write_file("v2", "version 2\npage 16\n1 cal u16be")
    expect on_board("copy cal good.bin")
      == refused("cal is a whole number here, but a checksum in good.bin")
  })
}

test "a copy looks for its field before it reads the file, which can't be a folder" with scenarios {
  with_examples(() => {
    expect on_board("copy nope missing.bin") == refused("there's no field 'nope' under version 2")
    expect on_board("copy gain .") == refused("can't load .: it's a folder")
  })
}
