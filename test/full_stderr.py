#!/usr/bin/env python3
"""Runs scripts through the built program, $PROGRAM, when nothing can go to standard error."""
from pathlib import Path

from driver import run_script

ORIGINAL = bytes([1, 0, 0, 0, 0, 0, 0, 0])
Path("image").write_bytes(ORIGINAL)
full = open("/dev/full", "w")

# A script stops if its warning can't be printed at all.
Path("layout").write_text("version 1\npage 4\n1 first u8\n3 across u16be\n")
result = run_script(["layout", "-i", "image"], "write across 0xab01\ny\nsave\n", stderr=full)
assert result.returncode == 1
assert Path("image").read_bytes() == ORIGINAL

# So does one that can't be told that its image is damaged.
Path("summed").write_text("version 1\npage 4\n1 sum sum8 0 0\n")
result = run_script(["summed"], "load image\nread sum\n", stderr=full)
assert result.returncode == 1 and "sum = " not in result.stdout
