#!/usr/bin/env python3
"""Looks at the modes of the files that the built program, $PROGRAM, saves."""
import stat
from pathlib import Path

from driver import EXAMPLES, run_script

ARGUMENTS = [EXAMPLES / "v2.layout", "-i", "board.bin"]
SCRIPT = "write gain 2\nsave\nsave private.bin\ny\nsave open.bin\ny\nsave new.bin\nsave link\n"

for umask, new_mode in [(0o022, 0o644), (0o002, 0o664), (0o077, 0o600), (0, 0o666)]:
    folder = Path(f"{umask:03o}")
    folder.mkdir()
    old_modes = {"board.bin": 0o640, "private.bin": 0o600, "open.bin": 0o666}
    for name, mode in old_modes.items():
        (folder / name).write_bytes((EXAMPLES / "board.bin").read_bytes())
        (folder / name).chmod(mode)
    (folder / "link").symlink_to("linked.bin")

    run_script(ARGUMENTS, SCRIPT, cwd=folder, umask=umask, check=True)
    for name, mode in {**old_modes, "new.bin": new_mode, "linked.bin": new_mode}.items():
        found = stat.S_IMODE((folder / name).stat().st_mode)
        assert found == mode, f"{name} has mode {found:04o} under a umask of {umask:03o}"
        assert (folder / name).read_bytes()[0x10:0x12] == b"\x00\x40"
