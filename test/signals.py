#!/usr/bin/env python3
"""Stops the built program, $PROGRAM, by a signal while it checks a table."""
import os
import signal
import subprocess
import tempfile
import time

from running import PROGRAM, read, write
from tables import latches, sparse_ring

EARLIER = "test,step,event,cell,state\n1,0,,startup,a\n"
SIGNALS = [signal.SIGTERM, signal.SIGINT, signal.SIGHUP]

# Its 20,000 empty cells each have a test, so saving them takes a while.
SLOW_TO_SAVE = sparse_ring(500, 40)


def start_check(lines):
    write("a.table", "\n".join(lines))
    write("out.csv", EARLIER)
    arguments = [PROGRAM, "--check", "a.table", "--tests", "out.csv"]
    return subprocess.Popen(arguments, stdout=subprocess.DEVNULL)


def saved_tests():
    assert sorted(os.listdir()) == ["a.table", "out.csv"], os.listdir()
    return read("out.csv")


# A shell can start us with some of these ignored, which the program would inherit.
for number in SIGNALS:
    signal.signal(number, signal.SIG_DFL)

with tempfile.TemporaryDirectory() as folder:
    os.chdir(folder)
    assert start_check(SLOW_TO_SAVE).wait(120) == 1
    complete = saved_tests()
    for number in SIGNALS:
        check = start_check(SLOW_TO_SAVE)
        while len(os.listdir()) == 2 and check.poll() is None:
            pass
        check.send_signal(number)
        assert check.wait(120) == -number
        assert saved_tests() in [EARLIER, complete]

        # These conditions would keep it searching for minutes.
        check = start_check(latches(24) + ["never -o0 and (@e1 since @e2)"] * 50)
        time.sleep(0.5)
        check.send_signal(number)
        try:
            assert check.wait(3) == -number and saved_tests() == EARLIER
        finally:
            check.kill()
