#!/usr/bin/env python3
"""Opens tables far larger than a thermostat's in the built program, $PROGRAM, and edits them."""
import csv
import fcntl
import os
import pty
import select
import struct
import subprocess
import termios
import time

from tables import chain, latches, listener, names, switchboard

REDRAW = "\x0c"  # Ctrl-L sends the whole screen again, so that its text arrives in one piece.


class Editor:
    def __init__(self, name, lines):
        self.name = name
        with open(name, "w") as file:
            file.write("\n".join(lines))
        self.keyboard, terminal = pty.openpty()
        fcntl.ioctl(terminal, termios.TIOCSWINSZ, struct.pack("4H", 40, 140, 0, 0))
        self.program = subprocess.Popen(
            [os.environ["PROGRAM"], name, "--tests", "large.csv"], stdin=terminal, stdout=terminal
        )
        os.close(terminal)

    def press(self, keys, *expected):
        started, output = time.monotonic(), b""
        if keys:
            os.write(self.keyboard, (keys + REDRAW).encode())
        while not all(text.encode() in output for text in expected):
            if not select.select([self.keyboard], [], [], 60)[0]:
                self.program.kill()
                raise AssertionError(f"{self.name} didn't show {expected}: {output[-3000:]}")
            output += os.read(self.keyboard, 65536)
        print(f"{self.name} {keys!r}: {time.monotonic() - started:.2f} s")

    def quit(self):
        os.write(self.keyboard, b"q")
        try:
            while os.read(self.keyboard, 65536):
                pass
        except OSError:
            pass  # This is how a read says that the program has closed the terminal.
        assert self.program.wait() == 0


def saved_tests():
    with open("large.csv", "rb") as file:
        return file.read()


editor = Editor("switchboard.table", switchboard(18))
editor.press("", "UNFINISHED", "Undecided")
editor.press("t", "the search isn't finished")
editor.press("++", "1 failure in 262,144 combinations", "Shortest sequence: 18 events")
editor.press("i", "0 failures", "UNFINISHED")
editor.quit()

editor = Editor("endless.table", switchboard(100))
editor.press("", "UNFINISHED")
editor.press("x", "Unhandled: on0 in idle")
editor.quit()

editor = Editor("latches.table", latches(24))
editor.press("", "UNFINISHED")
at_limit = "UNFINISHED: 0 failures in the first 1,600,091 combinations"
editor.press("++++", at_limit, "Undecided")
editor.press("+" * 20, at_limit, "Undecided", "limit has been reached")
editor.press("t", "the search isn't finished")
editor.press("i", "in the first 100,0")
editor.press("+", "in the first 200,0")
editor.press("+++", "in the first 1,600,")
editor.press("u+", "in the first 200,0")
editor.quit()

editor = Editor("latches.table", latches(20))
editor.press("", "UNFINISHED")
editor.press("+++", "in the first 800,")
editor.press("+", "0 failures in 1,048,576 combinations", "Holds: never o0 without o0")
editor.quit()

editor = Editor("listener.table", listener(24))
editor.press("", "0 failures in 1 combination", "Finding 1 of 24", "Holds: never @e0 without")
editor.press("t", "25 reachable cells")
tests = saved_tests()
os.remove("large.csv")
unfinished = "UNFINISHED: 0 failures in 1 combination"
all_seen = " and ".join(f"(@{event} since @r)" for event in names("e", 24))
editor.press(f"c{all_seen}\r", unfinished, "Undecided", "search further")
editor.press("++++", unfinished, "Undecided", "reached")
editor.press("+", unfinished, "limit has been reached")
editor.press("\tj", "Finding 2 of 25", "Holds: never @e0 without")  # The rest are listed after it.
editor.press("t", "25 reachable cells")
assert saved_tests() == tests
editor.quit()

editor = Editor("chain.table", chain(1000, 50, 20))
editor.press("", "1 failure in 2,000 combinations", "Shortest sequence: 1,000 events")
editor.press("\t", "e0 in s999")
editor.press("t", "50,000 reachable cells")
editor.press("\t\tlx", "Unhandled: e1 in s999")
editor.quit()

with open("large.csv") as file:
    rows = list(csv.DictReader(file))
tried = {(before["state"], row["event"]) for before, row in zip(rows, rows[1:]) if row["event"]}
assert len(tried) == 1000 * 50
