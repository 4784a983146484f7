// `write` and `poke`, and how they wrap.
import server/scenarios { CommandResult, read_file_bytes, run_command, start_command, write_file }
import ../main { board, on_board, on_image, press, refused, with_examples }

test "a write that stays in its page reads back, and asks nothing" with scenarios {
  with_examples(() => {
    result = on_board("write gain 0.1\nread gain\nwrite debug on\nread heater\nwrite trim -3\nsave")
    expect result.stderr == ""
    expect result.stdout.lines() == [
      "0.1 rounds to 0.0999755859375 (0x2e66) in half precision",
      "wrote 2 bytes at 0x0010",
      "  gain: 1.5 (0x3e00) -> 0.0999755859375 (0x2e66)",
      "gain = 0.0999755859375 (0x2e66)",
      "wrote 1 byte at 0x000c",
      "  debug: off -> on",
      "heater = on",
      "wrote 1 byte at 0x000d",
      "  no field changes",
      "saved board.bin (64 bytes)",
    ]
  })
}

test "a value that doesn't fit is refused" with scenarios {
  with_examples(() => {
    expect on_board("write trim 128") == refused("trim takes a whole number from -128 to 127")
    expect on_board("write debug yes") == refused("debug takes on or off")
    expect on_board("write mac 00")
      == refused("mac takes exactly 6 bytes in hex, two digits for each")
    expect on_board("write gain 1e5").stderr.contains("gain takes a decimal from -65504 to 65504")
    expect on_board("write serial SN-000000001").stderr.contains("serial takes at most 11 bytes")
  })
}

const cycles_warning = """
  warning: writing 4 bytes at 0x001e runs past the end of page 0x0010-0x001f.
  The last 2 bytes will wrap to 0x0010-0x0011:
    gain: 1.5 (0x3e00) -> 2 (0x4000)
    cycles: 87 (0x57) -> 5
  Write anyway? [y/N]

  """

test "a write that wraps is only made after a warning and a yes" with scenarios {
  with_examples(() => {
    write = "write cycles 0x40000005\n"
    accepted = on_board("{write}Yes\nsave\nread gain\nread cycles")
    expect accepted.stderr == cycles_warning
    expect accepted.stdout.starts_with("wrote 4 bytes at 0x001e, wrapping\n")
    expect accepted.stdout.ends_with("gain = 2 (0x4000)\ncycles = 5\n")

    write_file("board.bin", board)
    for answer in ["n", "no"] {
      expect on_board("{write}{answer}\nread gain") == CommandResult {
        stdout: "nothing was written\ngain = 1.5 (0x3e00)\n",
        stderr: cycles_warning,
      }
    }

    for (rest, message) in [
      ("read gain", "expected y or n, but got 'read gain'"),
      ("\nread gain", "expected y or n, but got a blank line"),
      ("", "the input ended before an answer"),
    ] {
      expect on_board("{write}{rest}")
        == CommandResult { exit_code: 1, stderr: "{cycles_warning}error: {message}\n" }
    }
  })
}

test "at a terminal, only a yes lets a write wrap" with scenarios {
  with_examples(() => {
    process = start_command("v2 -i board.bin", has_terminal: true)
    for keys in ["n\r", "\r", "\u{3}", "\u{4}"] {
      press(process, "write cycles 0x40000005\r", cycles_warning.trim_end())
      press(process, keys, "nothing was written\neeprom>")
    }

    press(process, "read gain\r", "gain = 1.5 (0x3e00)\neeprom>")
    press(process, "write cycles 0x40000005\r", "[y/N]")
    press(process, "y\rread gain\r", "gain = 2 (0x4000)\neeprom>")

    press(process, "\u{4}", "end with save or quit\neeprom>")
    process.type_text("\u{4}")
    expect process.wait_for_exit(1s) == 0
    expect read_file_bytes("board.bin") == board
  })
}

// Writes a layout with a field at the end of the first page, and another across that of the second.
fn write_paged_layout(version: u8, page: Int) {
  fields = "{page - 2} edge bytes 2\n{2 * page - 1} across bytes 2"
  write_file("p{version}", "version {version}\npage {page}\n{fields}")
}

test "a write and a poke wrap at the layout's page size, however large" with scenarios {
  page = each(3, 8, 16, 24, 32, 64, 128, 256, 512, 4096)
  command = each("write across", "poke {2 * page - 1}")
  with_examples(() => {
    var memory = List.filled(3 * page, u8(0))
    write_paged_layout(0, page)
    write_file("image", memory)
    result = run_command("p0 -i image", input: "write edge 0102\n{command} 0304\ny\nsave")
    expect result.exit_code == 0 and result.stderr.count("warning: ") == 1
    expect result.stderr.contains("past the end of page 0x{page.hex(4)}-0x{(2 * page - 1).hex(4)}.")

    for (at, byte) in [(page - 2, 1), (page - 1, 2), (2 * page - 1, 3), (page, 4)] {
      memory[at] = u8(byte)
    }

    expect read_file_bytes("image") == memory
  })
}

test "the layout follows the version when that's written" with scenarios {
  with_examples(() => {
    result = on_board("write version 9\nread version\nwrite version 1\nread serial")
    expect result.stdout.lines() == [
      "wrote 1 byte at 0x0000",
      "  version: 2 -> 9",
      "the version changed: no layout was given for version 9, so the only field is version",
      "version = 9",
      "wrote 1 byte at 0x0000",
      "  version: 9 -> 1",
      "the version changed: layout version 1, with 16-byte pages",
      "serial = \"SN-00421\"",
    ]
  })
}

// Versions 1 and 2 have the same fields, but `word` only lies across the smaller pages of
// version 1. The images `small` and `large` have those versions, and are otherwise zeros.
fn with_two_chips(scene: fn()) {
  with_examples(() => {
    for (name, version, page) in [("small", 1, 32), ("large", 2, 64)] {
      write_file("v{version}", "version {version}\npage {page}\n95 word bytes 2")
      write_file(name, concat([[u8(version)], List.filled(127, u8(0))]))
    }

    scene()
  })
}

test "the page size follows the version, however that changes" with scenarios {
  (image, switch, wraps) = each(
    ("small", "load large", false),
    ("large", "load small", true),
    ("small", "write version 2", false),
    ("large", "write version 1", true),
    ("small", "poke 0 02", false),
    ("large", "poke 0 01", true),
    ("small", "poke 31 0002\ny", false),
    ("large", "poke 63 0001\ny", true),
    ("small", "poke 31 0002\nn", true),
    ("large", "write version 1\nload small\nn\nwrite version 2", false),
    ("large", "write version 1\nload large\ny", false),
  )
  command = each("write word", "poke 95")
  with_two_chips(() => {
    answer = if wraps { "y\n" } else { "" }
    script = "{switch}\n{command} aabb\n{answer}save out"
    result = run_command("v1 v2 -i {image}", input: script)
    expect result.exit_code == 0
    expect result.stderr.contains("at 0x005f runs past the end of page 0x0040-0x005f") == wraps

    var expected = List.filled(128, u8(0))
    expected[0] = if wraps { 1 } else { 2 }
    expected[95] = 0xaa
    expected[if wraps { 64 } else { 96 }] = 0xbb
    expect read_file_bytes("out") == expected
  })
}

test "a write that changes the version wraps at the page size that it began with" with scenarios {
  with_two_chips(() => {
    zeros = "00".repeat(31)
    expect run_command("v1 v2 -i small", input: "poke 0 02{zeros}02\ny\nsave").exit_code == 0
    expect read_file_bytes("small") == concat([[2], List.filled(127, u8(0))])

    result = run_command("v1 v2 -i large", input: "poke 0 01{zeros}ff\nsave")
    expect result.exit_code == 0 and result.stderr == ""
    expect read_file_bytes("large")
      == concat([[1], List.filled(31, u8(0)), [0xff], List.filled(95, u8(0))])
  })
}

test "two pokes set a field that lies across pages" with scenarios {
  with_examples(() => {
    result = on_board("poke 0x1e 0500\npoke 0x20 00 40\nsave\nread cycles\nread gain")
    expect result.stderr == ""
    expect result.stdout.ends_with("cycles = 1073741829 (0x40000005)\ngain = 1.5 (0x3e00)\n")
  })
}

test "a poke of more than a page overwrites itself" with scenarios {
  with_examples(() => {
    result = on_board("poke 0x3f 000102030405060708090a0b0c0d0e0f1011\ny\ndump 0x30 16")
    expect result.stderr.contains("17 bytes will wrap to 0x0030-0x003f, overwriting some of this")
    expect result.stdout.contains("0x0030  11 02 03 04 05 06 07 08 09 0a 0b 0c 0d 0e 0f 10 ")
  })
}

test "a poke needs the bytes to be there, and the page size" with scenarios {
  with_examples(() => {
    expect on_board("poke 64 00")
      == refused("the write runs past the end of the image, which has 64 bytes")
    expect on_board("load short_board.bin\npoke 18 0000").stderr
      .contains("runs past the end of the image")
    expect on_board("load blank.bin\npoke 0 00").stderr
      == "error: the page size is unknown without a layout for version 255\n"
  })
}

const cycles_is_cut = "  cycles: changes, but is past the image's end"

test "a write reports a field that the image cuts off, if it changes" with scenarios {
  with_examples(() => {
    result = on_image("half_board.bin", "poke 0x1e 57\npoke 0x1e 01\npoke 0x1d 01 02\nsave")
    expect result.exit_code == 0 and result.stderr == ""
    expect result.stdout.lines() == [
      "wrote 1 byte at 0x001e",
      "  no field changes",
      "wrote 1 byte at 0x001e",
      cycles_is_cut,
      "wrote 2 bytes at 0x001d",
      "  hours: 1200 (0x4b0) -> 16778416 (0x10004b0)",
      cycles_is_cut,
      "saved half_board.bin (32 bytes)",
    ]
  })
}

test "a wrap warning lists a field that the image cuts off" with scenarios {
  with_examples(() => {
    result = on_image("half_board.bin", "poke 0x1f 01 02\nn")
    expect result.exit_code == 0 and result.stdout == "nothing was written\n"
    expect result.stderr.lines() == [
      "warning: writing 2 bytes at 0x001f runs past the end of page 0x0010-0x001f.",
      "The last 1 byte will wrap to 0x0010:",
      "  gain: 1.5 (0x3e00) -> 1.501953125 (0x3e02)",
      cycles_is_cut,
      "Write anyway? [y/N]",
    ]
  })
}
