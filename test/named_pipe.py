#!/usr/bin/env python3
"""Names a pipe for a sheet. Opening one that nothing else has open could hang the program."""
import os
from pathlib import Path

from terminal import Program

os.mkfifo("pipe")
with Program("plan.json") as program:
    program.press(b"", b"example")
    program.press(b"xw\x15pipe\r", b"NOT WRITTEN")

    # Ctrl-L draws the whole screen again, so the message is only sent if it's still there.
    program.press(b"\x15a.txt\x0c", b"NOT WRITTEN")
    program.press(b"\r", b"Wrote a.txt")
    program.quit(b"q")

assert Path("pipe").is_fifo() and Path("a.txt").read_text().startswith("Center line\n")
