#!/usr/bin/env python3
"""Types long lines at the built program, $PROGRAM, which has to run each whole or not at all."""
import os
import subprocess
from pathlib import Path

from driver import Terminal

ARGUMENTS = ["layout", "-i", "image"]
SIZE = 128 * 1024
TOO_LONG = "error: the line is too long"

# The line editor can't be drawn at either of these.
PLAIN_TERMINALS = [{"term": "dumb"}, {"pipe_to": ["cat"]}]

Path("layout").write_text("version 1\npage 8192\n1 note text 4500\n")


def image_with(note):
    return f"\1{note}".encode().ljust(SIZE, b"\0")


def start(**options):
    Path("image").write_bytes(image_with(""))
    terminal = Terminal(ARGUMENTS, **options)
    terminal.press("", "eeprom> ")
    return terminal


def expect_note(terminal, note):
    terminal.press("save\r", "saved image", "eeprom> ")
    saved = Path("image").read_bytes()
    assert saved == image_with(note), f"the note has {len(saved.rstrip(bytes(1))) - 1} bytes"


def leave(terminal):
    terminal.press("quit\r")
    assert terminal.exit_code() == 0


# A plain terminal takes a line of 4,094 bytes, and stays open after a longer one.
for options in PLAIN_TERMINALS:
    terminal = start(**options)
    terminal.press(f"write note {'x' * 4083}\r", "wrote 4,500 bytes", "eeprom> ")
    for line in [f"write note {'y' * 4400}", f"write note {'z' * 5000}", f"poke 1 {'41' * 3000}"]:
        shown = terminal.press(f"{line}\r", "eeprom> ")
        expect_note(terminal, "x" * 4083)
        assert TOO_LONG in shown
    leave(terminal)

# The line editor has no such limit, and nor has a script.
terminal = start()
terminal.press(f"write note {'y' * 4400}\r", "wrote 4,500 bytes", "eeprom> ")
terminal.press(f"write note {'z' * 5000}\r", "error: note takes at most 4,500 bytes", "eeprom> ")
expect_note(terminal, "y" * 4400)
leave(terminal)

Path("image").write_bytes(image_with(""))
result = subprocess.run(
    [os.environ["PROGRAM"], *ARGUMENTS],
    input=f"write note {'y' * 4400}\nsave\nwrite note {'z' * 5000}\nsave\n",
    capture_output=True, text=True, timeout=60,
)
assert result.returncode == 1 and "note takes at most 4,500 bytes" in result.stderr
assert Path("image").read_bytes() == image_with("y" * 4400)
