#!/usr/bin/env python3
"""Keeps a plan behind links that lead out of the starting folder, which only a real disk shows."""
import json
import os
from pathlib import Path

from terminal import Program

for folder in ("start", "outside"):
    os.mkdir(folder)

plan, notes = Path("outside/plan.json").resolve(), Path("outside/notes.txt").resolve()
notes.write_text("hello")
os.chdir("start")
links = {
    "usb": "../outside",
    "link.json": plan,
    "chain.json": "link.json",
    "notes.txt": notes,
    "new.txt": "../outside/new.txt",
}
for name, target in links.items():
    os.symlink(target, name)

# However the way to the plan is spelled, it's saved in the real file, and no link takes a sheet.
starts = ("", "../start/", os.getcwd() + "/")
ends = ("usb/plan.json", "link.json", "chain.json", "usb/../outside/plan.json")
for path in (start + end for start in starts for end in ends):
    sites = [{"name": name, "begins": 36000, "totality": 120} for name in ("Quay", "Ridge")]
    plan.write_text(json.dumps({"sites": sites, "cameras": []}))
    with Program(path) as program:
        program.press(b"", b"Quay")
        program.press(b"2d", b"Delete")
        program.press(b"yw\r", b"Wrote script.txt")
        for name in links:
            program.press(b"w\x15" + name.encode() + b"\r", b"NOT WRITTEN")
            program.press(b"\x1b", b"rehearse")
        program.quit(b"q")

    assert json.loads(plan.read_text())["sites"] == sites[1:]
    assert Path("script.txt").read_text().startswith("Ridge\n")
    assert notes.read_text() == "hello" and all(os.path.islink(name) for name in links)
    assert sorted(os.listdir("../outside")) == ["notes.txt", "plan.json"]
    os.remove("script.txt")

# A plan that isn't there yet is made where its link leads.
for path in ("usb/plan.json", "link.json"):
    plan.unlink()
    with Program(path) as program:
        program.press(b"", b"example")
        program.press(b"x", b"Center line")
        program.quit(b"q")

    assert "Center line" in plan.read_text() and os.path.islink("link.json")
