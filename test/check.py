#!/usr/bin/env python3
"""Runs the built program, $PROGRAM, with --check, on large tables and into a closed pipe."""
import os
import signal
import subprocess

from running import PROGRAM, read, write
from tables import chain, latches, listener, names, ring


def check(lines, output=subprocess.PIPE):
    """Returns the exit code, standard output and standard error, and then any saved tests."""
    write("a.table", "\n".join(lines))
    ended = subprocess.run(
        [PROGRAM, "--check", "a.table", "--tests", "out.csv"],
        stdin=subprocess.DEVNULL, stdout=output, stderr=subprocess.PIPE, text=True,
    )
    tests = None
    if os.path.exists("out.csv"):
        tests = read("out.csv")
        os.remove("out.csv")
    return (ended.returncode, ended.stdout, ended.stderr), tests


result, tests = check(chain(1000, 50, 20))
assert tests and result == (
    1,
    "Broken: never o0\n  0 startup -> s0 []\n"
    + "".join(f"  {step} e0 -> s{step} []\n" for step in range(1, 1000))
    + f"  1000 e0 -> s0 [{' '.join(names('o', 20))}]\n"
    + "FAILED: 1 failure in 2,000 combinations\n",
    "",
)

# Each of the 16,000 switches changes its output in some test.
result, tests = check(ring(1000, 8))
rows = [line.split(",") for line in tests.splitlines()[1:]]
shown = {(was[4], row[2]) for was, row in zip(rows, rows[1:]) if row[2] and was[5:] != row[5:]}
assert result[0] == 0 and len(shown) == 16_000

# This search only finishes at the fourth doubling.
result, tests = check(latches(20))
assert tests and result == (0, "PASSED: every condition holds and no event is unhandled\n", "")

result, tests = check(latches(24))
assert tests is None and result == (
    1,
    "Undecided: never o0 without o0\nUNFINISHED: 0 failures in the first 1,600,091 combinations\n",
    "everystate: the search isn't finished, so tests could miss cells\n",
)

# If nobody reads the result, short or long, the tests are still saved.
for lines in [listener(2), chain(1000, 50, 20)]:
    reader, writer = os.pipe()
    os.close(reader)
    assert check(lines, writer) == ((-signal.SIGPIPE, None, ""), check(lines)[1])
    os.close(writer)
