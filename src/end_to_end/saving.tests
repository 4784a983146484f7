// `save`, and the questions that protect files and unsaved changes.
import server/scenarios {
  becomes_true, check_all_or_nothing, check_concurrent, read_file_bytes, start_command, write_file,
}
import ../main {
  board, board_loaded, on_board, press, refused, screen, trimmed_board, with_examples,
}

test "only save changes a file, and saving elsewhere leaves the original" with scenarios {
  with_examples(() => {
    expect on_board("save new\nwrite trim 1\nsave").exit_code == 0
    expect read_file_bytes("board.bin") == board and read_file_bytes("new") == trimmed_board
    expect on_board("save no/folder") == refused("can't save no/folder: no such file or folder")
    expect on_board("write trim 1\nsave").stdout.ends_with("saved board.bin (64 bytes)\n")
    expect read_file_bytes("board.bin") == trimmed_board
  })
}

test "a file's name is taken just as it's typed" with scenarios {
  name = each("Board.bin", "board #7.BIN", "\"board.bin\"", "~", "-", "é")
  with_examples(() => {
    result = on_board("write trim 1\nsave {name}\nload board.bin\nload {name}\nread trim")
    expect result.stderr == "" and result.stdout.ends_with("trim = 1\n")
    expect read_file_bytes(name) == trimmed_board and read_file_bytes("board.bin") == board
  })
}

test "another file is only overwritten after a yes, even if it's a copy" with scenarios {
  with_examples(() => {
    write_file("backup", board)
    declined = on_board("write trim 1\nsave backup\nn")
    expect declined.stderr.starts_with("warning: backup already exists.\nOverwrite it? [y/N]\n")
    expect declined.stdout.ends_with("nothing was saved\n") and read_file_bytes("backup") == board
    expect on_board("write trim 1\nsave backup\ny").exit_code == 0
    expect read_file_bytes("backup") == trimmed_board
  })
}

test "what someone else saves meanwhile isn't overwritten unseen" with scenarios {
  with_examples(() => {
    process = start_command("v2 -i board.bin")
    expect becomes_true(1s, () => process.stdout() == board_loaded)
    write_file("board.bin", "theirs")
    process.type_text("save\n")
    expect becomes_true(1s, () => process.stderr().contains("board.bin has changed since"))
    write_file("board.bin", "theirs again")
    process.type_text("y\n")
    expect process.wait_for_exit(1s) == 1
    expect read_file_bytes("board.bin") == "theirs again".bytes
  })
}

test "unsaved changes aren't dropped without a warning" with scenarios {
  with_examples(() => {
    question = "warning: board.bin has unsaved changes.\nDiscard them? [y/N]\n"
    kept = on_board("write trim 1\nquit\nn\nload blank.bin\nn\nread trim\nquit\ny")
    expect kept.exit_code == 0 and kept.stderr == question.repeat(3)
    expect kept.stdout.ends_with("trim = 1\n")
    expect on_board("write trim 1\nload board.bin\ny\nread trim").stdout.ends_with("trim = -3\n")
    expect on_board("write trim 1\nwrite trim -3\nquit").stderr == ""

    ended = on_board("write trim 1")
    expect ended.exit_code == 1
    expect ended.stderr == "error: board.bin has unsaved changes; end with save or quit\n"
    expect read_file_bytes("board.bin") == board
  })
}

test "at a terminal, a yes overwrites a file or discards changes" with scenarios {
  with_examples(() => {
    process = start_command("v2 -i board.bin", has_terminal: true)
    press(
      process,
      "write trim 1\rsave blank.bin\r",
      "blank.bin already exists.\nOverwrite it? [y/N]",
    )
    press(process, "y\r", "saved blank.bin (64 bytes)\neeprom>")
    press(
      process,
      "write trim 2\rload board.bin\r",
      "blank.bin has unsaved changes.\nDiscard them? [y/N]",
    )
    press(process, "y\rread trim\r", "trim = -3\neeprom>")
    press(process, "write trim 3\rquit\r", "board.bin has unsaved changes.\nDiscard them? [y/N]")
    process.type_text("y\r")
    expect process.wait_for_exit(1s) == 0
    expect read_file_bytes("blank.bin") == trimmed_board and read_file_bytes("board.bin") == board
  })
}

test "at a terminal, Ctrl-D warns again after another command, or a failed save" with scenarios {
  with_examples(() => {
    process = start_command("v2 -i board.bin", has_terminal: true)
    for (command, reply) in [("write trim 1", "-3 -> 1"), ("save no/folder", "file or folder")] {
      press(process, "{command}\r", "{reply}\neeprom>")
      press(process, "\u{4}", "end with save or quit\neeprom>")
    }

    press(process, "save\r", "saved board.bin (64 bytes)\neeprom>")
    process.type_text("\u{4}")
    expect process.wait_for_exit(1s) == 0 and read_file_bytes("board.bin") == trimmed_board
  })
}

test "at a terminal, Ctrl-D warns again after a mistyped command, or any other line"
    with scenarios {
  keys = each("sve\r", "write gain\r", "# a comment\r", "\r", "save\u{3}")
  with_examples(() => {
    process = start_command("v2 -i board.bin", has_terminal: true)
    press(process, "write trim 1\r\u{4}", "end with save or quit\neeprom>")
    process.type_text("{keys}\u{4}")
    expect process.wait_for_exit(1s) is none
    expect screen(process).count("end with save or quit") == 2
  })
}

test "whatever fails, the file is the old image or the new one" with scenarios {
  with_examples(
    () => check_all_or_nothing("v2 -i board.bin", input: "write trim 1\nwrite gain 2\nsave")
  )
}

test "whatever fails, a save elsewhere leaves the old file or the whole image" with scenarios {
  save = each("save new", "save blank.bin\ny")
  with_examples(() => check_all_or_nothing("v2 -i board.bin", input: "write trim 1\n{save}"))
}

test "of two shells that patch one file at once, neither loses the other's patch" with scenarios {
  with_examples(
    () => check_concurrent(
      "v2 -i board.bin",
      "v2 -i board.bin",
      busy: ["changed"],
      first_input: "write trim 1\nsave",
      second_input: "write gain 2\nsave",
    )
  )
}
