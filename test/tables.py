#!/usr/bin/env python3
"""Times scripts that go through a whole calibration table, with the built program, $PROGRAM."""
import resource
from pathlib import Path

from driver import run_script


def run(count, page, script):
    """Returns what was printed, and the seconds of processor time that it took."""
    fields = "".join(f"{2 + 2 * i} f{i} f16le\n" for i in range(count))
    Path("layout").write_text(f"version 1\npage {page}\n{fields}")
    Path("image").write_bytes(b"\x01" + bytes(2 * count + 1))
    Path("script").write_text("".join(f"{line}\n" for line in script) + "save\n")
    before = resource.getrusage(resource.RUSAGE_CHILDREN)
    with open("script") as commands, open("output", "w") as output:
        run_script(
            ["layout", "-i", "image"], stdin=commands, stdout=output, check=True, timeout=120,
        )
    after = resource.getrusage(resource.RUSAGE_CHILDREN)
    seconds = after.ru_utime + after.ru_stime - before.ru_utime - before.ru_stime
    return Path("output").read_text().splitlines()[1:-1], seconds


def fill(count, page):
    printed, seconds = run(count, page, [f"write f{i} 1.5" for i in range(count)])
    assert Path("image").read_bytes() == b"\x01\x00" + b"\x00\x3e" * count
    assert printed[0::2] == [f"wrote 2 bytes at 0x{2 + 2 * i:04x}" for i in range(count)]
    assert printed[1::2] == [f"  f{i}: 0 (0x0000) -> 1.5 (0x3e00)" for i in range(count)]
    return seconds


def read(count, page):
    printed, seconds = run(count, page, [f"read f{i}" for i in range(count)])
    assert printed == [f"f{i} = 0 (0x0000)" for i in range(count)]
    return seconds


def poke(count, page):
    printed, seconds = run(count, page, [f"poke {2 + 2 * i} 003e" for i in range(count)])
    assert printed[1::2] == [f"  f{i}: 0 (0x0000) -> 1.5 (0x3e00)" for i in range(count)]
    return seconds


# A large table is filled in seconds.
seconds = fill(65_000, 256)
assert seconds < 10, f"65,000 writes took {seconds:.1f} s"

# A command on one field takes no longer for the size of the layout, the image or the page. So 16
# times the table takes about 16 times as long, and not 256 times.
for job, page in [(read, 256), (poke, 256), (fill, 256), (fill, 1024 * 1024)]:
    small, large = job(262_000 // 16, page), job(262_000, page)
    assert large < 48 * small, f"{job.__name__} took {small:.1f} s, and then {large:.1f} s"
