#!/usr/bin/env python3
"""Saves through a link with the built program, $PROGRAM."""
import os
from pathlib import Path

from driver import EXAMPLES, run_script

BOARD = (EXAMPLES / "board.bin").read_bytes()
Path("board.bin").write_bytes(BOARD)
os.symlink("board.bin", "soft.bin")
os.link("board.bin", "hard.bin")

# A save follows a symbolic link, but another hard link keeps the old bytes.
run_script([EXAMPLES / "v2.layout", "-i", "soft.bin"], "write trim 5\nsave", check=True)
assert Path("soft.bin").is_symlink()
assert Path("board.bin").read_bytes() == BOARD[:0x0D] + b"\x05" + BOARD[0x0E:]
assert Path("hard.bin").read_bytes() == BOARD
