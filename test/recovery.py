#!/usr/bin/env python3
"""Closes the terminal of the built program, $PROGRAM, while it has an edit that it can't save."""
import fcntl
import os
import pty
import select
import signal
import struct
import tempfile
import termios

TABLE = "events timer\nstartup idle\n\nstate idle\n  timer: ignore\n"
THEIRS = "state theirs\n"


def read(path):
    with open(path) as file:
        return file.read()


def write(path, text):
    with open(path, "w") as file:
        file.write(text)


def wait_for(keyboard, text):
    output = b""
    while text.encode() not in output:
        assert select.select([keyboard], [], [], 60)[0], f"it didn't show {text}: {output}"
        output += os.read(keyboard, 65536)


def close_after_unsaved_edit(path, table, notice):
    write(path, table)
    process, keyboard = pty.fork()
    if process == 0:
        fcntl.ioctl(0, termios.TIOCSWINSZ, struct.pack("4H", 24, 80, 0, 0))
        os.execv(os.environ["PROGRAM"], ["everystate", path])
    wait_for(keyboard, notice)
    write(path, THEIRS)
    os.write(keyboard, b"x\x0c")  # Ctrl-L sends the whole screen again, in one piece.
    wait_for(keyboard, "NOT SAVED")
    os.close(keyboard)
    assert os.waitstatus_to_exitcode(os.waitpid(process, 0)[1]) == -signal.SIGHUP
    assert read(path) == THEIRS


# The table isn't in the working folder, and a folder and two broken links have taken names.
with tempfile.TemporaryDirectory() as folder:
    path = f"{folder}/a.table"
    os.mkdir(f"{path}.recovered")
    os.symlink("missing", f"{path}.recovered-2")
    os.symlink(os.path.abspath("elsewhere"), f"{path}.recovered-3")
    close_after_unsaved_edit(path, TABLE, "found 3 recovery files")
    assert read(f"{path}.recovered-4") == TABLE.replace("ignore", "?")
    assert len(os.listdir(folder)) == 5 and not os.path.exists("elsewhere")
    os.remove(f"{path}.recovered-2")
    close_after_unsaved_edit(path, TABLE, "3 recovery files, and the newest is a.table.recovered-4")
