#!/usr/bin/env python3
"""Types long lines at the built program, $PROGRAM, which has to run each whole or not at all."""
import itertools
import os
import random
import time
from pathlib import Path

from driver import Terminal, run_script, start_on

SIZE = 128 * 1024
BLANK = b"\1".ljust(SIZE, b"\0")
TOO_LONG = "error: the line is too long"

# The line editor can't be drawn at either of these.
PLAIN_TERMINALS = [{"term": "dumb"}, {"pipe_to": ["cat"]}]

Path("layout").write_text("version 1\npage 8192\n1 note text 4500\n")


def image_with(note):
    return f"\1{note}".encode().ljust(SIZE, b"\0")


def expect_note(terminal, note):
    terminal.press("save\r", "saved image", "eeprom> ")
    saved = Path("image").read_bytes()
    assert saved == image_with(note), f"the note has {len(saved.rstrip(bytes(1))) - 1} bytes"


# A plain terminal takes a line of 4,094 bytes, and stays open after a longer one.
for options in PLAIN_TERMINALS:
    terminal = start_on(BLANK, **options)
    terminal.press(f"write note {'x' * 4083}\r", "wrote 4,500 bytes", "eeprom> ")
    for line in [f"write note {'y' * 4400}", f"write note {'z' * 5000}", f"poke 1 {'41' * 3000}"]:
        shown = terminal.press(f"{line}\r", "eeprom> ")
        expect_note(terminal, "x" * 4083)
        assert TOO_LONG in shown
    terminal.quit()

# The line editor has no such limit, and nor has a script.
terminal = start_on(BLANK)
terminal.press(f"write note {'y' * 4400}\r", "wrote 4,500 bytes", "eeprom> ")
terminal.press(f"write note {'z' * 5000}\r", "error: note takes at most 4,500 bytes", "eeprom> ")
expect_note(terminal, "y" * 4400)
terminal.quit()

Path("image").write_bytes(BLANK)
script = f"write note {'y' * 4400}\nsave\nwrite note {'z' * 5000}\nsave\n"
result = run_script(["layout", "-i", "image"], script)
assert result.returncode == 1 and "note takes at most 4,500 bytes" in result.stderr
assert Path("image").read_bytes() == image_with("y" * 4400)

# Whatever its length, and however it starts and ends, a line counts in full or is refused. The
# limit counts every byte, including those of a byte-order mark, which the shell then drops.
rng = random.Random(1)
lengths = [*range(4091, 4100), *(rng.randrange(20, 4091) for _ in range(3)), 4500, 8191, 20_000]
for options in PLAIN_TERMINALS:
    terminal, note = start_on(BLANK, **options), ""
    for length, mark, ending in itertools.product(lengths, ["", "\ufeff"], ["\r", "\x04\x04"]):
        command = f"{mark}write note "
        room = length - len(command.encode())
        text = rng.choice("abcµ") * (room // 2)
        text += "d" * (room - len(text.encode()))
        shown = terminal.press(command + text + ending, "eeprom> ")
        note = text if length < 4095 else note
        expect_note(terminal, note)
        assert (TOO_LONG in shown) == (length >= 4095)

    # An answer is a line too, and this one is no yes.
    terminal.press("poke 8191 0001\r", "Write anyway?")
    terminal.press(f"y{' ' * 5000}or rather not\r", TOO_LONG, "eeprom> ")
    terminal.quit()

# The line editor only has the keys while its prompt is up. A dump that isn't being read holds that
# off, so the terminal collects the line, or the start of it.
for length, is_finished in itertools.product([100, 4094, 4095, 4096, 4400], [True, False]):
    terminal = start_on(BLANK)
    terminal.press("dump\r", "0x0010  00")
    text = "y" * (length - len("write note "))
    terminal.press(f"write note {text}" + "\r" * is_finished)
    time.sleep(0.2)  # The terminal takes keys in the background.
    if not is_finished:
        terminal.press("", "0x1fff0", "eeprom> ")
        terminal.press("end\r")
        text += "end"
    is_whole = len(f"write note {text}") < 4095
    terminal.press("", "wrote 4,500 bytes" if is_whole else TOO_LONG, "eeprom> ")
    expect_note(terminal, text if is_whole else "")
    terminal.quit()

# Nothing is dropped from a line that follows right behind another.
terminal = start_on(BLANK)
terminal.press(f"read note\rwrite note {'y' * 4400}\r", "wrote 4,500 bytes", "eeprom> ")
expect_note(terminal, "y" * 4400)
terminal.quit()

# A line can also be typed before the shell has started, here while it waits for its layout.
os.mkfifo("slow")
Path("image").write_bytes(BLANK)
terminal = Terminal(["slow", "-i", "image"])
terminal.press(f"write note {'y' * 4400}\r")
time.sleep(0.2)
Path("slow").write_text(Path("layout").read_text())
terminal.press("", TOO_LONG, "eeprom> ")
terminal.press("\x1b[A\rread note\r", 'note = ""', "eeprom> ")  # It isn't in the history.
terminal.quit()
