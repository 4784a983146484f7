// Looking at an image: `read`, `fields`, `dump` and `help`.
import server/scenarios { CommandResult, run_command, write_file }
import ../main { on_board, refused, with_examples }

test "fields are read by the image's own layout version" with scenarios {
  with_examples(() => {
    expect on_board("read gain\n\n# a comment\nread serial\nquit\nread gain")
      == CommandResult { stdout: "gain = 1.5 (0x3e00)\nserial = \"SN-004217\"\n" }
    expect on_board("fields").stdout.lines() == [
      "0x0000  version  u8             2",
      "0x0001  serial   text 11        \"SN-004217\"",
      "0x000c  heater   flag 0         on",
      "0x000c  debug    flag 7         off",
      "0x000d  trim     i8             -3",
      "0x0010  gain     f16le          1.5 (0x3e00)",
      "0x0012  offset   f16le          -0.25 (0xb400)",
      "0x0014  mac      bytes 6        02 00 5e 10 0a 07",
      "0x001a  hours    u32le          1200 (0x4b0)",
      "0x001e  cycles   u32le (wraps)  87 (0x57)",
    ]

    write_file("tiny.bin", "\u{1}OLD\0\0\0\0\0\0\0<")
    expect on_board("load tiny.bin\nread gain").stdout
      == "loaded tiny.bin (12 bytes): layout version 1, with 16-byte pages\ngain = 1 (0x3c00)\n"
  })
}

test "the case of a field's name matters" with scenarios {
  with_examples(() => {
    write_file("v4", "version 4\npage 8\n1 gain u8\n2 Gain u8")
    write_file("image", [4, 1, 2])
    expect run_command("v4 -i image", input: "read gain\nread Gain\nread GAIN") == CommandResult {
      ..refused("there's no field 'GAIN' under version 4"),
      stdout: "loaded image (3 bytes): layout version 4, with 8-byte pages\ngain = 1\nGain = 2\n",
    }
  })
}

test "what there is of a short or a blank image can be read" with scenarios {
  with_examples(() => {
    expect on_board("load short_board.bin\nread gain\nread offset") == CommandResult {
      ..refused("offset runs past the end of the image, which has 19 bytes"),
      stdout: "loaded short_board.bin (19 bytes): layout version 2, with 16-byte pages; "
        + "the image is too short for 4 fields\ngain = 1.5 (0x3e00)\n",
    }

    expect on_board("load short_board.bin\nfields").stdout
      .contains("u32le          (past the image's end)")
    expect on_board("load blank.bin\nfields").stdout.lines() == [
      "loaded blank.bin (2 bytes): no layout was given for version 255, so the only field is version",
      "0x0000  version  u8  255 (0xff)",
    ]
  })
}

test "dump shows the image, or a part of it" with scenarios {
  with_examples(() => {
    expect on_board("dump").stdout.lines().size == 4
    expect on_board("dump 1 18").stdout.lines() == [
      "0x0001  53 4e 2d 30 30 34 32 31 37 00 00 01 fd ff ff 00  |SN-004217.......|",
      "0x0011  3e 00                                            |>.|",
    ]
    expect on_board("dump 63 2")
      == refused("the span runs past the end of the image, which has 64 bytes")
  })
}

test "help lists the commands, with no image loaded" with scenarios {
  with_examples(() => {
    expect run_command("v1", input: "help") == CommandResult {
      stdout: """
        load FILE               load an image
        fields                  list every field, with its place and its value
        read FIELD              show a field's value
        write FIELD VALUE       set a field
        copy FIELD FILE         set a field to the value that it has in another image
        dump [ADDRESS COUNT]    show bytes in hex, or the whole image
        poke ADDRESS BYTES      write hex bytes at an address
        check                   say whether each checksum is ok
        seal                    set every checksum to its right value
        save [FILE]             save the image, to its own file or another
        help                    show this list
        quit                    leave the shell

        """,
    }
  })
}
