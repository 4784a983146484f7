// Typing at a terminal: completion, prompts, answers and Ctrl-C.
import tasks
import server/scenarios { read_file_bytes, start_command }
import ../main { press, screen, trimmed_board, with_examples }

test "at a terminal, names complete, and an error doesn't end the shell" with scenarios {
  with_examples(() => {
    process = start_command("v1 v2", has_terminal: true)
    press(process, "read \t\r", "error: usage: read FIELD\neeprom>")
    press(process, "lo\t", "eeprom> load")
    press(process, " board.bin\r", "16-byte pages\neeprom>")
    press(process, "read ga\t\r", "gain = 1.5 (0x3e00)\neeprom>")
    press(process, "oops\u{3}", "\neeprom>")
    press(process, "\u{1b}[A", "eeprom> read gain")
    process.type_text("\rquit\r")
    expect process.wait_for_exit(1s) == 0
  })
}

test "at a terminal, the names that complete follow the version" with scenarios {
  with_examples(() => {
    process = start_command("v1 v2 -i board.bin", has_terminal: true)
    press(process, "write version 1\r", "16-byte pages\neeprom>")
    press(process, "read h\t\r", "heater = on\neeprom>")
    press(process, "read cy\t\r", "there's no field 'cy' under version 1\neeprom>")
    press(process, "write version 2\r", "16-byte pages\neeprom>")
    press(process, "read cy\t\r", "cycles = 87 (0x57)\neeprom>")
  })
}

test "a dumb terminal gets plain prompts" with scenarios {
  with_examples(() => {
    process = start_command("TERM=dumb v2 -i board.bin", has_terminal: true)
    process.type_text("oops\rwrite cycles 0x40000005\ry\rsave\rquit\r")
    expect process.wait_for_exit(1s) == 0
    expect process.terminal_output().contains("eeprom> warning: writing 4 bytes")
    expect process.terminal_output().contains("saved board.bin")
  })
}

test "at any terminal, Enter alone answers no" with scenarios {
  term = each("xterm", "dumb")
  with_examples(() => {
    process = start_command("TERM={term} v2 -i board.bin", has_terminal: true)
    press(process, "write cycles 88\r", "Write anyway? [y/N]")
    press(process, "\r", "nothing was written\neeprom>")
    press(process, "read cycles\r", "cycles = 87 (0x57)\neeprom>")
    expect not screen(process).contains("error")
  })
}

test "wherever any terminal waits, Ctrl-C goes back to the prompt and changes nothing"
    with scenarios {
  term = each("xterm", "dumb")
  (keys, wait) = each(
    ("", "eeprom>"),
    ("write cycles 0x40000005\r", "Write anyway? [y/N]"),
    ("save blank.bin\r", "Overwrite it? [y/N]"),
    ("load blank.bin\r", "Discard them? [y/N]"),
    ("quit\r", "Discard them? [y/N]"),
  )
  with_examples(() => {
    process = start_command("TERM={term} v2 -i board.bin", has_terminal: true)
    press(process, "write trim 1\r", "-3 -> 1\neeprom>")
    press(process, keys, wait)

    // Only the line editor takes Ctrl-C as a key. Any other time, the terminal sends a signal.
    if term == "dumb" { process.signal(:int) } else { process.type_text("\u{3}") }
    expect process.wait_for_exit(1s) is none and screen(process).ends_with("eeprom>")

    press(process, "save\r", "saved board.bin (64 bytes)\neeprom>")
    expect read_file_bytes("board.bin") == trimmed_board
      and read_file_bytes("blank.bin") == [0xff, 0xff]
    expect not screen(process).contains("error")
  })
}

test "whenever a signal comes, a dumb terminal doesn't run the rest of a line" with scenarios {
  delay = each(0ms, 1ms, 5ms, 20ms, 100ms)
  with_examples(() => {
    process = start_command("TERM=dumb v2 -i board.bin", has_terminal: true)
    press(process, "", "eeprom>")
    process.type_text("#{" ".repeat(4000)}save out\r")
    _ = tasks.sleep(delay)
    process.signal(:int)
    expect process.wait_for_exit(1m) is none

    press(process, "read trim\r", "trim = -3\neeprom>")
    expect read_file_bytes("out") is none
  })
}
