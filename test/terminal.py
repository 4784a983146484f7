#!/usr/bin/env python3
"""Drives the built program, $PROGRAM, through a real terminal."""
import os
import signal
from pathlib import Path

from driver import EXAMPLES, Terminal, start_on

Path("layout").write_text("version 1\npage 4\n1 first u8\n3 across u16be\n")
ORIGINAL = bytes([1, 0, 0, 0, 0, 0, 0, 0])

signal.alarm(120)

# Names complete, and a write wraps after a yes.
session = start_on(ORIGINAL)
session.press("write acr\t 0xab01\r", "will wrap to 0x0000", "Write anyway?")
session.press("y\r", "wrapping", "eeprom> ")
session.press("save\r", "saved image", "eeprom> ")
session.quit()
assert Path("image").read_bytes() == bytes([1, 0, 0, 0xAB, 0, 0, 0, 0])

# A pipe, a device or a huge file is refused at once, so the changes can still be saved elsewhere.
os.mkfifo("pipe")
with open("huge", "wb") as huge:
    huge.truncate(1024**3)  # This takes no room on the disk.
session = start_on(ORIGINAL)
session.press("write first 5\r", "first: 0 -> 5", "eeprom> ")
for name in ["huge", "pipe", "/dev/null", "/dev/zero", "/dev/tty"]:
    session.press(f"save {name}\r", f"can't save {name}: ", "eeprom> ")
    session.press(f"copy first {name}\r", f"can't load {name}: ", "eeprom> ")
    session.press(f"load {name}\r", "Discard them?")
    session.press("y\r", f"can't load {name}: ", "eeprom> ")
session.press("save\r", "saved image", "eeprom> ")
session.quit()
assert Path("image").read_bytes() == bytes([1, 5, 0, 0, 0, 0, 0, 0])

# With standard error redirected, the warnings are still on the terminal that the user answers at.
for errors in ["log", "/dev/full"]:
    session = start_on(ORIGINAL, outputs={2: os.open(errors, os.O_WRONLY | os.O_CREAT)})
    session.press("write across 0xab01\r", "will wrap to 0x0000", "Write anyway?")
    session.press("y\r", "wrapping", "eeprom> ")
    session.press("\x04", "has unsaved changes", "eeprom> ")
    session.press("\x04")
    assert session.exit_code() == 0
assert "will wrap to 0x0000" in Path("log").read_text()

# At a dumb terminal, Ctrl-D is no answer to a question. The shell stays open, with nothing written.
Path("board.bin").write_bytes((EXAMPLES / "board.bin").read_bytes())
session = Terminal([EXAMPLES / "v2.layout", "-i", "board.bin"], "dumb")
session.press("write cycles 88\r", "Write anyway?")
session.press("\x04", "error: the input ended before an answer", "eeprom> ")
session.press("read cycles\r", "cycles = 87 (0x57)", "eeprom> ")
session.quit()

# Ctrl-C during a long dump leaves the shell running, with its unsaved changes.
large = ORIGINAL + bytes(128 * 1024)
for term in ["xterm", "dumb"]:
    Path("large").write_bytes(large)
    session = start_on(ORIGINAL, term=term)
    session.press("load large\r", "loaded large", "eeprom> ")
    session.press("write first 5\r", "first: 0 -> 5", "eeprom> ")
    session.press("dump\r", "0x0010  00")
    session.press("\x03", "eeprom> ")
    session.press("save\r", "saved large", "eeprom> ")
    session.quit()
    assert Path("large").read_bytes() == bytes([1, 5]) + large[2:]

# So does holding it down, while one prompt closes and the next opens.
session = start_on(ORIGINAL)
session.press("write first 5\r", "first: 0 -> 5", "eeprom> ")
for _ in range(500):
    session.press("\x03", "^C")
session.press("save\r", "saved image", "eeprom> ")
session.quit()

# A terminal that closes during a question ends the shell, which saves nothing.
session = start_on(ORIGINAL)
session.press("write first 5\r", "first: 0 -> 5", "eeprom> ")
session.press("write across 1\r", "Write anyway?")
os.close(session.terminal)
assert session.exit_code() == -signal.SIGHUP
assert Path("image").read_bytes() == ORIGINAL
