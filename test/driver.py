"""Runs the built program, $PROGRAM, on a script or at a real terminal, for the tests beside this."""
import os
import pty
import select
import signal
import subprocess
import time
from pathlib import Path

EXAMPLES = Path(__file__).resolve().parent.parent / "examples"


def run_script(arguments, script=None, timeout=60, **options):
    """Pipes the script in, and captures both outputs as text.

    The `options` are for `subprocess.run`, and may send any of the three streams elsewhere.
    """
    options = {"stdout": subprocess.PIPE, "stderr": subprocess.PIPE, **options}
    command = [os.environ["PROGRAM"], *arguments]
    return subprocess.run(command, input=script, text=True, timeout=timeout, **options)


class Terminal:
    def __init__(self, arguments, term="xterm", outputs={}, pipe_to=None):
        """Starts the program.

        `outputs` maps 1 or 2 to a descriptor for that stream. With `pipe_to`, both streams go to
        that command, as they do after `2>&1 |`.
        """
        if pipe_to:
            reading, self.pipe = os.pipe()
            outputs = {1: self.pipe, 2: self.pipe}
        self.pid, self.terminal = pty.fork()
        if self.pid == 0:
            for number in [signal.SIGINT, signal.SIGPIPE]:
                signal.signal(number, signal.SIG_DFL)
            if pipe_to:
                subprocess.Popen(pipe_to, stdin=reading)
            for stream, descriptor in outputs.items():
                os.dup2(descriptor, stream)
            os.execve(os.environ["PROGRAM"], ["eeprom", *arguments], {"TERM": term})
        if pipe_to:
            os.close(reading)
        os.set_blocking(self.terminal, False)

    def press(self, keys, *expected):
        """Types the keys, and waits for each of the texts in turn. Returns what was shown."""
        unsent, shown, at = keys.encode(), b"", 0
        deadline = time.monotonic() + 30
        for text in expected or [""]:
            while unsent or shown.find(text.encode(), at) < 0:
                assert time.monotonic() < deadline, f"expected {text!r}, but got {shown[-500:]!r}"
                writers = [self.terminal] if unsent else []
                can_read, can_write, _ = select.select([self.terminal], writers, [], 1)
                if can_write:
                    unsent = unsent[os.write(self.terminal, unsent):]
                elif can_read:
                    shown += os.read(self.terminal, 65536)
            at = shown.find(text.encode(), at) + len(text)
        return shown.decode(errors="replace")

    def wait_until_idle(self):
        """A plain prompt is printed a moment before the shell starts to listen for Ctrl-C."""
        while Path(f"/proc/{self.pid}/stat").read_text().rpartition(") ")[2].startswith("R"):
            time.sleep(0.01)

    def exit_code(self):
        """Waits for the program to end. Returns None if it's still running after 10 seconds."""
        deadline = time.monotonic() + 10
        while time.monotonic() < deadline:
            pid, status = os.waitpid(self.pid, os.WNOHANG)
            if pid:
                return os.waitstatus_to_exitcode(status)
            time.sleep(0.01)

    def quit(self):
        """Leaves the shell, which has to end cleanly and without a question."""
        self.press("quit\r")
        assert self.exit_code() == 0


def start_on(image, **options):
    """Writes the file `image`, opens it at a Terminal under the file `layout`, and waits for the
    prompt. The `options` are the Terminal's.
    """
    Path("image").write_bytes(image)
    terminal = Terminal(["layout", "-i", "image"], **options)
    terminal.press("", "eeprom> ")
    return terminal
