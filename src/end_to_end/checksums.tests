// Checksums as fields, `check` and `seal`. What it takes to seal or save damage is in damage.tests.
import codec
import server/scenarios { CommandResult, read_file_bytes, run_command, start_command, write_file }
import ../main {
  body_is_bad, cal_is_bad, good, on_board, on_image, patched, press, refused, screen, with_examples,
}

test "a checksum is shown in hex, and written like an unsigned number" with scenarios {
  with_examples(() => {
    expect on_image("good.bin", "fields").stdout.lines()[2..5] == [
      "0x000a  id_sum   sum8 0x0000 0x0009             0x01",
      "0x000b  trim     i8                             -3",
      "0x000e  body     crc32le 0x0012 0x001f (wraps)  0x507ccbaa",
    ]
    expect on_image("good.bin", "write cal 65536")
      == refused("cal takes a whole number from 0 to 65535")

    result = on_image("good.bin", "write body 0\nn\nwrite cal 0\nread body")
    expect result.stderr.starts_with("warning: writing 4 bytes at 0x000e runs past the end of page")
    expect result.stdout.lines() == [
      "nothing was written",
      "wrote 2 bytes at 0x0016",
      "  cal: 0xbd3b -> 0x0000",
      "body = 0x507ccbaa",
    ]
  })
}

test "check judges the bytes as they stand, and stops a script unless all are ok" with scenarios {
  with_examples(() => {
    expect on_image("good.bin", "check")
      == CommandResult { stdout: "id_sum: ok\nbody: ok\ncal: ok\n" }
    expect on_image("good.bin", "poke 0x13 3f\ncheck\nsave out.bin") == CommandResult {
      ..refused("not every checksum is ok"),
      stdout: "wrote 1 byte at 0x0013\n  gain: 1.5 (0x3e00) -> 1.75 (0x3f00)\n"
        + "id_sum: ok\n{body_is_bad}\n{cal_is_bad}\n",
    }

    expect read_file_bytes("out.bin") is none
  })
}

test "an image with no checksums doesn't pass, and nor does an erased chip" with scenarios {
  command = each("check", "seal")
  with_examples(() => {
    expect on_board(command) == refused("layout version 2 has no checksums")
    expect on_image("blank.bin", command)
      == refused("no layout was given for version 255, so there are no checksums")
    expect run_command("v3", input: command) == refused("no image is loaded; use load FILE")
  })
}

test "a patch is sealed from the inside out, and saved without a question" with scenarios {
  with_examples(() => {
    result = on_image("good.bin", "write gain 2\nread cal\nseal\ncheck\nseal\nsave out.bin")
    expect result.exit_code == 0 and result.stderr == ""
    expect result.stdout.lines() == [
      "wrote 2 bytes at 0x0012",
      "  gain: 1.5 (0x3e00) -> 2 (0x4000)",
      "cal = 0xbd3b",
      "sealed body: 0x507ccbaa -> 0x2f45b867",
      "sealed cal: 0xbd3b -> 0x7e32",
      "id_sum: ok",
      "body: ok",
      "cal: ok",
      "nothing to seal",
      "saved out.bin (32 bytes)",
    ]
    expect read_file_bytes("out.bin")
      == patched(good, 0x0e, [0x67, 0xb8, 0x45, 0x2f, 0x00, 0x40, 0x00, 0xb4, 0x7e, 0x32])
  })
}

test "each type of checksum is sealed in its own byte order, at any page size" with scenarios {
  page = each(16, 1, 3)
  with_examples(() => {
    places = [
      "0x0a a sum8", "0x0b b crc8", "0x0c c crc16le", "0x0e d crc16be", "0x10 e crc32le",
      "0x14 f crc32be",
    ]
    write_file("v4", "version 4\npage {page}\n{places.join(" 1 9\n")} 1 9")
    write_file("image", "\u{4}123456789" + "\0".repeat(14))
    expect run_command("v4 -i image", input: "seal\ny\nsave").exit_code == 0
    expect read_file_bytes("image").map(bytes => codec.hex(bytes))
      == "04313233343536373839" + "23f4b12929b12639f4cbcbf43926"
  })
}

test "at a terminal, a checksum that was spoiled on purpose is sealed without a question"
    with scenarios {
  with_examples(() => {
    process = start_command("v3 -i good.bin", has_terminal: true)
    press(process, "write cal 65536\r", "from 0 to 65535\neeprom>")
    press(process, "write body 0\r", "Write anyway? [y/N]")
    press(process, "n\r", "nothing was written\neeprom>")
    press(process, "write cal 0\r", "  cal: 0xbd3b -> 0x0000\neeprom>")
    press(process, "ch\t\r", "should be 0xbd3b\nerror: not every checksum is ok\neeprom>")
    expect screen(process).contains("id_sum: ok\nbody: bad, holds 0x507ccbaa but should be 0x")
    press(process, "se\t\r", "eeprom> seal\nsealed cal: 0x0000 -> 0xbd3b\neeprom>")
    press(process, "write version 9\r", "the only field is ver\nsion\neeprom>")  // At 80 columns.
    for command in ["check", "seal"] {
      press(
        process,
        "{command}\r",
        "{command}\nerror: no layout was given for version 9, so there are no checksums\neeprom>",
      )
    }
  })
}

test "at a terminal, a seal is refused if the image cuts off a checksum" with scenarios {
  with_examples(() => {
    process = start_command("v3 -i short_good.bin", has_terminal: true)
    press(process, "", "16-byte pages\nwarning: body: past the image's end\neeprom>")
    press(
      process,
      "check\r",
      "id_sum: ok\nbody: past the image's end\ncal: ok\nerror: not every checksum is ok\neeprom>",
    )
    press(process, "read body\r", "body = 0x507ccbaa\neeprom>")
    press(process, "write gain 2\r", "2 (0x4000)\neeprom>")
    press(
      process,
      "seal\r",
      "seal\nerror: body runs past the end of the image, which has 24 bytes\neeprom>",
    )
    press(process, "read cal\r", "cal = 0xbd3b\neeprom>")
  })
}
