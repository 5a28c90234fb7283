"""Runs the built program on a terminal of its own, for the scripts beside this file."""
import fcntl
import os
import pty
import select
import struct
import subprocess
import termios
import time


class Program:
    def __init__(self, plan):
        self.keyboard, terminal = pty.openpty()
        fcntl.ioctl(terminal, termios.TIOCSWINSZ, struct.pack("4H", 24, 80, 0, 0))
        command = [os.environ["PROGRAM"], plan]
        self.process = subprocess.Popen(command, stdin=terminal, stdout=terminal)
        os.close(terminal)

    def __enter__(self):
        return self

    def __exit__(self, *_):
        self.process.kill()

    def read(self):
        try:
            return os.read(self.keyboard, 65536)
        except OSError:
            return b""  # On Linux, this is how a read says that the program has closed the terminal.

    def press(self, keys, expected):
        os.write(self.keyboard, keys)
        output, give_up = b"", time.monotonic() + 40
        while expected not in output:
            assert time.monotonic() < give_up, f"it didn't show {expected}"
            if select.select([self.keyboard], [], [], 1)[0]:
                more = self.read()
                assert more, f"it ended before it showed {expected}"
                output += more

    def quit(self, keys):
        os.write(self.keyboard, keys)
        while self.read():
            pass
        assert self.process.wait() == 0
