#!/usr/bin/env python3
"""Opens, plays and keeps the heaviest roll that the limits allow in the built page, which mustn't stall.

The page tests only pretend to use another thread, so only this covers the real one.
"""
import json
import sys
import time

from chromium import STEPS, serve_and_open

# A stalled page would take many seconds. This leaves room for a slow and busy machine.
LONGEST_FRAME_MS = 3000

HELPERS = STEPS + """
window.longestFrame = 0;
let lastFrame;
requestAnimationFrame(function count(now) {
  longestFrame = Math.max(longestFrame, now - (lastFrame ?? now));
  lastFrame = now;
  window.frames_ = (window.frames_ ?? 0) + 1;
  requestAnimationFrame(count);
});
"""


def heaviest_roll():
    """Every valve flutters for 90 seconds, across 44 minute-long silences that are full of chores."""
    events = []
    for at in range(201, 8999, 201):
        for half_second in range(116):
            events.append({"at": at, "event": {"chore": "stoke"}})
            if half_second % 3 == 0:
                events.append({"at": at, "event": {"chore": "drain"}})
            events.append({"at": at, "event": {"unheard": 50}})
    start = {"steam_in_boiler": 500_000, "fire": {"coal": 36_000, "door_ticks": 50},
             "whistles": [{"warmth": 0, "water": 2000}] * 32, "drain_ticks": 120}
    notes = [[note, at, at + 1] for note in range(32) for at in range(note % 2, 9000, 2)]
    return {"name": "Heaviest", "score": 99, "wide_pipes": ["main", "aft"], "start": start,
            "events": events, "notes": notes}


def timed(tab, what, steps):
    tab.evaluate("longestFrame = 0; frames_ = 0")
    began = time.monotonic()
    steps()
    longest, frames = tab.evaluate("[longestFrame, frames_]")
    print(f"{what}: {time.monotonic() - began:.1f} s, {frames} frames, the longest {longest:.0f} ms")
    if longest > LONGEST_FRAME_MS:
        sys.exit(f"the page stalled while {what}")


def open_file(tab, text, selector, expected):
    tab.evaluate(f"choose({json.dumps(text)})")
    tab.expect(expected, f"texts('{selector}')", lambda found: expected in found, seconds=120)


def play(tab, seconds):
    tab.evaluate("press('Play Heaviest')")
    time.sleep(seconds)
    tab.evaluate("press('Stop the roll')")
    tab.expect("the roll's page", "texts('dialog h2')", lambda found: found == ["Heaviest"])
    time.sleep(1)


def keep(tab, name):
    """The playing was stopped early, so the whole roll is gone through to find its idle pipes."""
    tab.evaluate("press('Keep this roll')")
    tab.expect("the name's field", "document.activeElement.tagName", lambda tag: tag == "INPUT")
    tab.call("Input.insertText", text=name)
    tab.evaluate("press('Keep')")
    said = f"It's in My rolls, as “{name}”."
    tab.expect(said, "texts('.keeping')", lambda found: found == [said], seconds=120)


with serve_and_open() as (tab, address):
    tab.visit(address, HELPERS)
    tab.evaluate("press('My rolls')")
    tab.expect("the rack", "texts('dialog h2')", lambda found: found == ["My rolls"])
    roll = json.dumps(heaviest_roll())
    timed(tab, "opening", lambda: open_file(tab, roll, ".fact", "Heaviest"))
    timed(tab, "refusing", lambda: open_file(
        tab, roll.ljust(16_000_001), "[role=alert]", "That file isn't a whole roll."))
    timed(tab, "playing", lambda: play(tab, 8))
    timed(tab, "keeping", lambda: keep(tab, "Copy"))
    made, *parts = [int(figure.replace(",", "")) for figure in tab.evaluate("texts('.ledger b')")]
    if made != sum(parts):
        sys.exit(f"{made} units were made, but the books have {parts}")
