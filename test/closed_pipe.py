#!/usr/bin/env python3
"""Closes the pipes that the built program, $PROGRAM, prints to."""
import itertools
import os
import select
import signal
from pathlib import Path

from driver import EXAMPLES, Terminal, run_script

LAYOUT = str(EXAMPLES / "v2.layout")
ARGUMENTS = [LAYOUT, "-i", "board.bin"]
BOARD = (EXAMPLES / "board.bin").read_bytes()


def start_logged(*tee):
    """Makes a change under `2>&1 | tee`, and presses Ctrl-C."""
    Path("board.bin").write_bytes(BOARD)
    terminal = Terminal(ARGUMENTS, pipe_to=[*tee, "log"])
    terminal.press("", "eeprom> ")
    terminal.press("write gain 2\r", "2 (0x4000)", "eeprom> ")
    terminal.wait_until_idle()
    terminal.press("\x03")
    return terminal


def wait_until_closed(pipe):
    poll = select.poll()
    poll.register(pipe, select.POLLERR)
    assert poll.poll(30_000)


def wait_for_prompt(pipe):
    shown = b""
    while not shown.endswith(b"eeprom> "):
        assert select.select([pipe], [], [], 30)[0]
        shown += os.read(pipe, 4096)


# Ctrl-C ends tee, and the shell doesn't work on unseen.
terminal = start_logged("tee")
wait_until_closed(terminal.pipe)
terminal.press("write trim 5\rsave\r")
exit_code = terminal.exit_code()
assert Path("board.bin").read_bytes() == BOARD
assert exit_code not in [0, None]

# If tee outlives Ctrl-C, so does the shell.
terminal = start_logged("tee", "-i")
terminal.press("", "eeprom> ")
terminal.press("write trim 5\rsave\r", "saved board.bin (64 bytes)", "eeprom> ")
terminal.quit()
assert Path("board.bin").read_bytes() == BOARD[:0x0D] + b"\x05\xff\xff\x00\x40" + BOARD[0x12:]

# Whichever pipe is closed, and whatever came before, a command whose output is lost is the last.
LOST = {
    1: ["read gain", "write trim 5", "fields"],
    2: ["oops", "write trim 500", "write cycles 88\ry", "quit\rn", "\x04"],
}
cases = [(streams, line) for streams in [[1], [2], [1, 2]] for n in streams for line in LOST[n]]
for term, is_interrupted, (streams, line) in itertools.product(["xterm", "dumb"], [0, 1], cases):
    Path("board.bin").write_bytes(BOARD)
    reading, writing = os.pipe()
    terminal = Terminal(ARGUMENTS, term, {stream: writing for stream in streams})

    # The prompt is on standard error, unless the line editor can be drawn on standard output.
    is_prompt_piped = 2 in streams and (1 in streams or term == "dumb")
    for keys in ["", "write gain 2\r"] + ["\x03"] * is_interrupted:
        terminal.wait_until_idle()
        if is_prompt_piped:
            terminal.press(keys)
            wait_for_prompt(reading)
        else:
            terminal.press(keys, "\n" if keys else "", "eeprom> ")

    os.close(reading)
    os.close(writing)
    terminal.press(f"{line}\rsave\r")
    exit_code = terminal.exit_code()
    assert Path("board.bin").read_bytes() == BOARD, (term, is_interrupted, streams, line)
    assert exit_code in [141, -signal.SIGPIPE], (term, is_interrupted, streams, line, exit_code)

# The same goes for a script, even if it was started with SIGPIPE ignored.
for stream, line in [("stdout", "read gain"), ("stderr", "write cycles 88\ny")]:
    for restore_signals in [True, False]:
        reading, writing = os.pipe()
        os.close(reading)
        script = f"load board.bin\n{line}\nsave new.bin\n"
        result = run_script([LAYOUT], script, restore_signals=restore_signals, **{stream: writing})
        assert result.returncode != 0 and not Path("new.bin").exists()
