#!/usr/bin/env python3
"""Closes the pipes that the built program, $PROGRAM, prints to."""
import select
from pathlib import Path

from driver import Terminal

EXAMPLES = Path(__file__).resolve().parent.parent / "examples"
ARGUMENTS = [str(EXAMPLES / "v2.layout"), "-i", "board.bin"]
BOARD = (EXAMPLES / "board.bin").read_bytes()


def start_logged(*tee):
    """Makes a change under `2>&1 | tee`, and presses Ctrl-C."""
    Path("board.bin").write_bytes(BOARD)
    terminal = Terminal(ARGUMENTS, pipe_to=[*tee, "log"])
    terminal.press("", "eeprom> ")
    terminal.press("write gain 2\r", "2 (0x4000)", "eeprom> ")
    terminal.press("\x03")
    return terminal


def wait_until_closed(pipe):
    poll = select.poll()
    poll.register(pipe, select.POLLERR)
    assert poll.poll(30_000)


# Ctrl-C ends tee, and the shell doesn't work on unseen.
terminal = start_logged("tee")
wait_until_closed(terminal.pipe)
terminal.press("write trim 5\rsave\r")
exit_code = terminal.exit_code()
assert Path("board.bin").read_bytes() == BOARD
assert exit_code not in [0, None]

# If tee outlives Ctrl-C, so does the shell.
terminal = start_logged("tee", "-i")
terminal.press("", "eeprom> ")
terminal.press("write trim 5\rsave\r", "saved board.bin (64 bytes)", "eeprom> ")
terminal.press("quit\r")
assert terminal.exit_code() == 0
assert Path("board.bin").read_bytes() == BOARD[:0x0D] + b"\x05\xff\xff\x00\x40" + BOARD[0x12:]
