// Where a script stops, and where it carries on.
import server/scenarios {
  CommandResult, becomes_true, read_file_bytes, run_command, start_command, write_file,
}
import ../main { blank_error, board, board_loaded, on_board, refused, trimmed_board, with_examples }

test "a script stops at its first error" with scenarios {
  with_examples(() => {
    expect on_board("read gian\nread gain") == refused("there's no field 'gian' under version 2")
    expect on_board("load x\nread gain") == refused("can't load x: no such file or folder")
    expect on_board("load empty.bin") == refused("can't load empty.bin: it's empty")
    expect on_board("\u{1b}[2J") == refused("there's no command '\u{fffd}[2J'; try help")
    expect run_command("v1", input: "fields") == refused("no image is loaded; use load FILE")
    expect run_command("v1", input: [0xff]) == refused("the line isn't UTF-8")
  })
}

test "a blank line stops a script before it patches or overwrites the wrong file" with scenarios {
  (command, question) = each(
    ("load other", "warning: board.bin has unsaved changes.\nDiscard them? [y/N]\n"),
    ("save other", "warning: other already exists.\nOverwrite it? [y/N]\n"),
  )
  with_examples(() => {
    write_file("other", board)
    expect on_board("write trim 1\n{command}\n\nwrite gain 2\nsave\n") == CommandResult {
      exit_code: 1,
      stdout: "wrote 1 byte at 0x000d\n  trim: -3 -> 1\n",
      stderr: "{question}{blank_error}",
    }

    expect read_file_bytes("board.bin") == board and read_file_bytes("other") == board
  })
}

test "a line of white space stops a script before it saves without a write" with scenarios {
  with_examples(() => {
    result = on_board("write cycles 88\r\n  \r\nsave out\r\n")
    expect result.exit_code == 1 and result.stdout == ""
    expect result.stderr.starts_with("warning: writing 4 bytes at 0x001e runs past the end")
    expect result.stderr.ends_with("Write anyway? [y/N]\n{blank_error}")
    expect read_file_bytes("out") is none
  })
}

test "a script that stops at a blank line keeps what it had saved" with scenarios {
  with_examples(() => {
    result = on_board("write trim 1\nsave first\nwrite trim 2\nquit\n\nsave\n")
    expect result.exit_code == 1 and result.stderr.ends_with("Discard them? [y/N]\n{blank_error}")
    expect read_file_bytes("first") == trimmed_board and read_file_bytes("board.bin") == board
  })
}

test "a blank line stops a script that's asked about a file that has changed" with scenarios {
  with_examples(() => {
    process = start_command("v2 -i board.bin")
    expect becomes_true(1s, () => process.stdout() == board_loaded)
    write_file("board.bin", "theirs")
    process.type_text("save\n\nsave\ny\n")
    expect process.wait_for_exit(1s) == 1 and process.stdout() == board_loaded
    expect process.stderr().ends_with("Overwrite it? [y/N]\n{blank_error}")
    expect read_file_bytes("board.bin") == "theirs".bytes
  })
}

test "a script carries on after a no, and skips blank lines between commands" with scenarios {
  with_examples(() => {
    result = on_board("write cycles 88\nn\n\nwrite trim 1\n\nsave out\n")
    expect result.exit_code == 0 and result.stdout.starts_with("nothing was written\n")
    expect read_file_bytes("out") == trimmed_board
  })
}
