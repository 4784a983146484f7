#!/usr/bin/env python3
"""Runs each command of the built program, $PROGRAM, on a 4 Mbit image that's full of fields."""
import random
import struct
import subprocess
from pathlib import Path

from driver import run_script

SIZE = 512 * 1024
PAGE = 256

rng = random.Random(1)
memory = bytearray(b"\x01" + rng.randbytes(SIZE - 1))
original = bytes(memory)
Path("image").write_bytes(original)

# The halves are at odd addresses, so one lies across each page boundary.
addresses = list(range(1, SIZE - 1, 2))
rng.shuffle(addresses)
fields = "".join(f"{address} h{address} f16le\n" for address in addresses)
Path("layout").write_text(f"version 1\npage {PAGE}\n{fields}")

script = ["fields", "dump"]


def write(command, address, data):
    script.append(command)
    if address // PAGE != (address + len(data) - 1) // PAGE:
        script.append("y")
    for i, byte in enumerate(data):
        memory[address // PAGE * PAGE + (address + i) % PAGE] = byte


for address in addresses[:500] + [2 * PAGE - 1]:
    value = rng.uniform(-1, 1) * 10 ** rng.randint(-8, 4)
    write(f"write h{address} {value!r}", address, struct.pack("<e", value))

for address in addresses[400:600] + [3 * PAGE - 1]:
    write(f"copy h{address} image", address, original[address:address + 2])

everything = rng.randbytes(SIZE)
write(f"poke 1000 {everything.hex()}", 1000, everything)
script += ["save", "load image", "read h999"]

result = run_script(["layout", "--image", "image"], "\n".join(script), timeout=120)
assert result.returncode == 0, result.stderr[-500:]
assert Path("image").read_bytes() == memory
assert result.stdout.count(" f16le ") == len(addresses)
assert result.stdout.endswith(f"(0x{memory[1000]:02x}{memory[999]:02x})\n")

# The largest image can be piped in, saved, loaded and saved over, but one more byte is refused.
largest = b"\x01" + bytes(64 * 1024 * 1024 - 1)
for image, exit_code in [(largest, 0), (largest + b"\0", 2)]:
    Path("source").write_bytes(image)
    with subprocess.Popen(["cat", "source"], stdout=subprocess.PIPE) as cat:
        pipe = cat.stdout.fileno()
        result = run_script(
            ["layout", "--image", f"/dev/fd/{pipe}"], "save copy\nload copy\nwrite h1 1\nsave",
            timeout=120, pass_fds=[pipe],
        )
    assert result.returncode == exit_code, result.stderr
assert Path("copy").read_bytes() == b"\x01\x00\x3c" + largest[3:]

# A text that fills the largest image can be copied, but nothing from a file with one more byte.
text = b"x" * (len(largest) - 2)
Path("wide1").write_text(f"version 1\npage {len(largest)}\n1 all text {len(text) + 1}")
Path("wide2").write_text(f"version 2\npage {len(largest)}\n2 all text {len(text)}")
Path("image").write_bytes(largest)
for extra, exit_code in [(b"\0", 1), (b"", 0)]:
    Path("source").write_bytes(b"\x02\0" + text + extra)
    result = run_script(["wide1", "wide2", "--image", "image"], "copy all source\nsave", timeout=120)
    assert result.returncode == exit_code, result.stderr
assert Path("image").read_bytes() == b"\x01" + text + b"\0"
