#!/usr/bin/env python3
"""Gives the built program, $PROGRAM, a table with no path of its own, as bash's <(…) does."""
import os
import subprocess
import time

from running import Terminal, read, write

TABLE = "events go\noutputs heat fan\nstartup a\nnever heat without fan\nstate a\n  go: a +heat +fan\n"
TESTS = "test,step,event,cell,state,heat,fan\n1,0,,startup,a,0,0\n1,1,go,transition,a,1,1\n"
PASSED = "PASSED: every condition holds and no event is unhandled\n"


def check(command):
    ended = subprocess.run(["bash", "-c", command], capture_output=True, text=True, timeout=60)
    return ended.returncode, ended.stdout, ended.stderr


write("a.table", TABLE)
os.mkfifo("named")
os.symlink("a.table", "link")
os.link("a.table", "hard_link")

for command in [
    '"$PROGRAM" --check a.table --tests out.csv',
    '"$PROGRAM" --check <(cat a.table) --tests out.csv',
    'cat a.table | "$PROGRAM" --check /dev/fd/0 --tests out.csv',
    'cat a.table | "$PROGRAM" --check /dev/stdin --tests out.csv',
    'cat a.table > named & "$PROGRAM" --check named --tests out.csv',
    'cp a.table gone; { rm gone; "$PROGRAM" --check /dev/fd/3 --tests out.csv; } 3< gone',
]:
    for _ in ["a new file", "over earlier tests"]:
        assert check(command) == (0, PASSED, ""), (command, check(command))
        assert read("out.csv") == TESTS
    os.remove("out.csv")

for command in [
    '"$PROGRAM" --check a.table --tests link',
    '"$PROGRAM" --check link --tests a.table',
    '"$PROGRAM" --check a.table --tests hard_link',
    '"$PROGRAM" --check /dev/fd/3 --tests a.table 3< a.table',
    '"$PROGRAM" --check /dev/fd/3 --tests /dev/fd/3 3< <(cat a.table)',
    '"$PROGRAM" --check <(cat a.table) --tests a.table',
    'cat a.table > named & "$PROGRAM" --check named --tests named',
]:
    code, output, complaint = check(command)
    assert (code, output) == (1, PASSED) and "can't save tests" in complaint, command
    assert read("a.table") == read("link") == read("hard_link") == TABLE

# Reading a pipe again would find it empty, or wait forever. These editors idle side by side.
editors = []
for number, command in enumerate([
    'exec "$PROGRAM" <(cat a.table)',
    'cat a.table > named & exec "$PROGRAM" named',
    'exec 3< a.table "$PROGRAM" /dev/fd/3',
]):
    editors.append(Terminal(["bash", "-c", f"{command} --tests {number}.csv"]))
try:
    time.sleep(5)
    for number, editor in enumerate(editors):
        assert b"CHANGED" not in editor.press("t", "saved 1 test")
        assert read(f"{number}.csv") == TESTS
        editor.quit()
finally:
    for editor in editors:
        editor.program.kill()
