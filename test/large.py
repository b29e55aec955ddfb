#!/usr/bin/env python3
"""Opens tables far larger than a thermostat's in the built program, $PROGRAM, and edits them."""
import csv
import os
import time

from running import PROGRAM, Terminal, read, write
from tables import chain, latches, listener, names, switchboard


class Editor(Terminal):
    """Opens a table, and prints how long each press takes."""

    def __init__(self, name, lines):
        self.name = name
        write(name, "\n".join(lines))
        super().__init__([PROGRAM, name, "--tests", "large.csv"], rows=40, columns=140)

    def press(self, keys, *expected):
        started = time.monotonic()
        super().press(keys, *expected)
        print(f"{self.name} {keys!r}: {time.monotonic() - started:.2f} s")


editor = Editor("switchboard.table", switchboard(18))
editor.press("", "UNFINISHED", "Undecided")
editor.press("t", "the search isn't finished")
editor.press("++", "1 failure in 262,144 combinations", "Shortest sequence: 18 events")
editor.press("i", "0 failures", "UNFINISHED")
editor.quit()

editor = Editor("endless.table", switchboard(100))
editor.press("", "UNFINISHED")
editor.press("x", "Unhandled: on0 in idle")
editor.quit()

editor = Editor("latches.table", latches(24))
editor.press("", "UNFINISHED")
at_limit = "UNFINISHED: 0 failures in the first 1,600,091 combinations"
editor.press("++++", at_limit, "Undecided")
editor.press("+" * 20, at_limit, "Undecided", "limit has been reached")
editor.press("t", "the search isn't finished")
editor.press("i", "in the first 100,0")
editor.press("+", "in the first 200,0")
editor.press("+++", "in the first 1,600,")
editor.press("u+", "in the first 200,0")
editor.quit()

editor = Editor("latches.table", latches(20))
editor.press("", "UNFINISHED")
editor.press("+++", "in the first 800,")
editor.press("+", "0 failures in 1,048,576 combinations", "Holds: never o0 without o0")
editor.quit()

editor = Editor("listener.table", listener(24))
editor.press("", "0 failures in 1 combination", "Finding 1 of 24", "Holds: never @e0 without")
editor.press("t", "25 reachable cells")
tests = read("large.csv")
os.remove("large.csv")
unfinished = "UNFINISHED: 0 failures in 1 combination"
all_seen = " and ".join(f"(@{event} since @r)" for event in names("e", 24))
editor.press(f"c{all_seen}\r", unfinished, "Undecided", "search further")
editor.press("++++", unfinished, "Undecided", "reached")
editor.press("+", unfinished, "limit has been reached")
editor.press("\tj", "Finding 2 of 25", "Holds: never @e0 without")  # The rest are listed after it.
editor.press("t", "25 reachable cells")
assert read("large.csv") == tests
editor.quit()

editor = Editor("chain.table", chain(1000, 50, 20))
editor.press("", "1 failure in 2,000 combinations", "Shortest sequence: 1,000 events")
editor.press("\t", "e0 in s999")
editor.press("t", "50,000 reachable cells")
editor.press("\t\tlx", "Unhandled: e1 in s999")
editor.quit()

with open("large.csv") as file:
    rows = list(csv.DictReader(file))
tried = {(before["state"], row["event"]) for before, row in zip(rows, rows[1:]) if row["event"]}
assert len(tried) == 1000 * 50
