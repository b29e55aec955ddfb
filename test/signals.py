#!/usr/bin/env python3
"""Stops the built program, $PROGRAM, by a signal while it checks a table."""
import os
import signal
import subprocess
import tempfile
import time

from tables import latches, names

EARLIER = b"test,step,event,cell,state\n1,0,,startup,a\n"
SIGNALS = [signal.SIGTERM, signal.SIGINT, signal.SIGHUP]

# Its 20,000 empty cells each have a test, so saving them takes a while.
LOOP = ["events " + " ".join(["next"] + names("e", 40))]
for state in range(500):
    LOOP += [f"state s{state}", f"next: s{(state + 1) % 500}"]


def start_check(lines):
    with open("a.table", "w") as file:
        file.write("\n".join(lines))
    with open("out.csv", "wb") as file:
        file.write(EARLIER)
    arguments = [PROGRAM, "--check", "a.table", "--tests", "out.csv"]
    return subprocess.Popen(arguments, stdout=subprocess.DEVNULL)


def saved_tests():
    assert sorted(os.listdir()) == ["a.table", "out.csv"], os.listdir()
    with open("out.csv", "rb") as file:
        return file.read()


# A shell can start us with some of these ignored, which the program would inherit.
for number in SIGNALS:
    signal.signal(number, signal.SIG_DFL)

PROGRAM = os.path.abspath(os.environ["PROGRAM"])
with tempfile.TemporaryDirectory() as folder:
    os.chdir(folder)
    assert start_check(LOOP).wait(120) == 1
    complete = saved_tests()
    for number in SIGNALS:
        check = start_check(LOOP)
        while len(os.listdir()) == 2 and check.poll() is None:
            pass
        check.send_signal(number)
        assert check.wait(120) == -number
        assert saved_tests() in [EARLIER, complete]

        # These conditions would keep it searching for minutes.
        check = start_check(latches(24) + ["never -o0 and (@e1 since @e2)"] * 50)
        time.sleep(0.5)
        check.send_signal(number)
        try:
            assert check.wait(3) == -number and saved_tests() == EARLIER
        finally:
            check.kill()
