#!/usr/bin/env python3
"""Checks and seals large images with the built program, $PROGRAM, against Python's own CRCs."""
import binascii
import random
import zlib
from pathlib import Path

from driver import run_script

rng = random.Random(1)


def run(lines, image, script):
    Path("layout").write_text("version 1\npage 16\n" + "\n".join(lines))
    Path("image").write_bytes(image)
    return run_script(["layout", "--image", "image"], script, timeout=120)


def expect_sealed(lines, image, expected):
    result = run(lines, image, "seal\ny\ncheck\nsave\nload image\nseal")
    assert result.returncode == 0, result.stderr[-500:]
    assert result.stdout.count(": ok\n") == len(lines)
    assert result.stdout.endswith("nothing to seal\n")
    assert Path("image").read_bytes() == expected


# In the largest image, each checksum covers all that follows it. The CRC-32 lies across pages.
SIZE = 64 * 1024 * 1024
image = b"\x01" + rng.randbytes(SIZE - 1)
memory = bytearray(image)
memory[18:20] = binascii.crc_hqx(memory[20:], 0xFFFF).to_bytes(2, "big")
memory[14:18] = zlib.crc32(memory[18:]).to_bytes(4, "little")
memory[13] = -sum(memory[14:]) % 256
lines = [f"13 a sum8 14 {SIZE - 1}", f"14 b crc32le 18 {SIZE - 1}", f"18 c crc16be 20 {SIZE - 1}"]
expect_sealed(lines, image, memory)

# A 2 Mbit image is full of checksums, each of which covers the next.
SIZE = 256 * 1024
image = b"\x01" + rng.randbytes(SIZE - 1)
memory = bytearray(image)
for address in reversed(range(1, SIZE - 1)):
    memory[address] = -memory[address + 1] % 256
lines = [f"{address} c{address} sum8 {address + 1} {address + 1}" for address in range(1, SIZE - 1)]
expect_sealed(lines, image, memory)

# One more closes the ring, and the message stays short.
result = run(lines + [f"{SIZE - 1} last sum8 1 1"], image, "")
assert result.returncode == 2
assert result.stderr == f"eeprom: layout:3: c1 covers itself, through c2 and {SIZE - 3} others\n"

# Each of 20,000 checksums covers all the later ones, which makes 200 million such pairs.
SIZE = 4 * 20_000 + 2
image = b"\x01" + rng.randbytes(SIZE - 1)
memory = bytearray(image)
addresses = range(1, SIZE - 1, 4)
for address in reversed(addresses):
    memory[address:address + 4] = zlib.crc32(memory[address + 4:]).to_bytes(4, "big")
expect_sealed([f"{at} c{at} crc32be {at + 4} {SIZE - 1}" for at in addresses], image, memory)

# All of those cover the last byte, so a copy of it from the damaged image warns of each.
Path("damaged").write_bytes(image)
lines = [f"{at} c{at} crc32be {at + 4} {SIZE - 1}" for at in addresses] + [f"{SIZE - 1} end u8"]
result = run(lines, memory, "copy end damaged")
assert result.returncode == 0 and result.stderr.count("warning: damaged: ") == len(addresses)
