#!/usr/bin/env python3
"""Opens, edits, rehearses, prints and runs a plan far larger than any expedition's."""
import json
import random
import time

from terminal import Program

random.seed(1)


def burst(number, may_wait):
    return {
        "name": f"Burst {number}",
        "anchor": "middle",
        "offset": random.randint(-200, 200),
        "exposures": ["1/500", "1/30", "0.5"],
        "repeats": random.randint(1, 5),
        "light": "totality",
        "priority": "required" if number % 10 == 0 else {"optional": random.randint(1, 9)},
        "may_wait": may_wait,
    }


def camera(write_speed, may_wait):
    return {
        "name": f"W{write_speed}/{may_wait}",
        "body": {
            "frame_mb": 40,
            "buffer_mb": 800,
            "card_gb": 512,
            "write_mb_per_second": write_speed,
            "frame_gap": 0.1,
        },
        "filter": {"off_at": -15, "on_at": 10, "change_time": 3, "bare_sun_limit": 20},
        "bursts": [burst(number, may_wait) for number in range(200)],
    }


# Every camera is overbooked. Bursts that may wait for all of totality are the slowest to fit.
sites = [{"name": f"Site {n}", "begins": 60000, "totality": 400 - 30 * n} for n in range(10)]
cameras = [camera(speed, may_wait) for speed in (40, 200) for may_wait in (5, 400)]

# The exact search has most to do when every order works, since the light never runs out.
longest = {"repeats": 9999, "light": "filter_off", "priority": "required"}
eight = {**camera(40, 0), "bursts": [{**burst(number, 0), **longest} for number in range(8)]}
eight["body"]["card_gb"] = 10_000
del eight["filter"]
cameras.append(eight)

with open("plan.json", "w") as file:
    json.dump({"sites": sites, "cameras": cameras}, file)

with Program("plan.json") as program:
    program.press(b"", b"rehearse")
    program.press(b"2d", b"Delete")
    began = time.monotonic()
    program.press(b"yr", b"Rehearsal")
    refit_time = time.monotonic() - began
    program.press(b"\x1b", b"rehearse")
    program.press(b"w\r", b"Wrote script.txt")
    program.press(b"l+2\r", b"LIVE")

    # If each step refitted the plan, these would take ten times as long as that.
    began = time.monotonic()
    program.press(b"+" * 10, b"UTC+2:00:01")
    assert time.monotonic() - began < refit_time * 3
    program.quit(b"qy")

# The file didn't say who changes the filters, so they're saved as the photographer's own.
for filtered in cameras[:-1]:
    filtered["filter"]["changed_by"] = ""

sites[1]["utc_offset"] = 7201
with open("plan.json") as file:
    assert json.load(file) == {"sites": sites[1:], "cameras": cameras}

# Below its five lines of headings, the sheet has a whole row for each burst and filter change.
with open("script.txt", encoding="utf-8") as file:
    sheet = file.read().splitlines()
assert sheet[0] == "Site 1" and len(sheet) == 5 + 4 * (200 + 2) + 8
assert all(row.endswith("s)") for row in sheet[5:])
