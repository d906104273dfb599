#!/usr/bin/env python3
"""Downloads a rack of awkward names from the built page, and opens each file in an empty rack.

A page test's downloads never reach a disk, so only this shows that the browser saves them.
"""
import json
import pathlib
import sys
import tempfile
import time

from chromium import PATIENCE_SECONDS, STEPS, serve_and_open

FAMILY = "👨\u200d👩\u200d👧\u200d👦"
ACCENT = "\u0301"

# The longest in each way that a name can be, and then some that a disk wouldn't take as they are.
NAMES = [
    "W" * 40, "🇬🇧" * 40, "की" * 40, FAMILY * 40, "e" + ACCENT * 150, "é" + ACCENT * 1279,
    ("é" + ACCENT * 31) * 40, "../up", '\\/:*?"<>|', "..", "CON", "~", "%2F%00", "a\u202eb",
]


def roll_named(name):
    """The triad, held for a second on a fresh organ."""
    start = {"steam_in_boiler": 425_000, "fire": {"coal": 0, "door_ticks": 0},
             "whistles": [{"warmth": 8500, "water": 0}] * 32, "drain_ticks": 0}
    return json.dumps({"name": name, "score": 66, "wide_pipes": [], "start": start, "events": [],
                       "notes": [[note, 0, 100] for note in [0, 4, 7]]})


def fill_rack(tab, address, files):
    tab.visit(address, STEPS)
    tab.evaluate("press('My rolls')")
    tab.expect("an empty rack", "texts('.rack hgroup p')", lambda found: found == ["0 of 20 in your rack"])
    for name, file in zip(NAMES, files):
        tab.evaluate(f"choose({json.dumps(file)})")
        tab.expect(f"{name} at 66%", "texts('.fact')", lambda found: found[:2] == [name, "66%"])


def download(tab, name):
    with tempfile.TemporaryDirectory() as folder:
        tab.call("Browser.setDownloadBehavior", behavior="allow", downloadPath=folder)
        tab.evaluate(f"press({json.dumps('Download ' + name)})")
        deadline = time.monotonic() + PATIENCE_SECONDS
        while time.monotonic() < deadline:
            for file in pathlib.Path(folder).iterdir():
                if file.name.endswith(".json") and file.stat().st_size > 0:
                    return file.read_text(encoding="utf-8")
            time.sleep(0.1)
    sys.exit(f"no file was saved for a name of {len(name.encode())} bytes: {name}")


with serve_and_open() as (tab, address):
    fill_rack(tab, address, map(roll_named, NAMES))
    downloads = [download(tab, name) for name in NAMES]

# This is another browser.
with serve_and_open() as (tab, address):
    fill_rack(tab, address, downloads)
