#!/usr/bin/env python3
"""Closes the terminal of the built program, $PROGRAM, while it has an edit that it can't save."""
import os
import signal
import tempfile

from running import PROGRAM, Terminal, read, write

TABLE = "events timer\nstartup idle\n\nstate idle\n  timer: ignore\n"
THEIRS = "state theirs\n"


def close_after_unsaved_edit(path, table, notice):
    write(path, table)
    editor = Terminal([PROGRAM, path])
    editor.press("", notice)
    write(path, THEIRS)
    editor.press("x", "NOT SAVED")
    assert editor.close() == -signal.SIGHUP
    assert read(path) == THEIRS


# The table isn't in the working folder, and a folder and two broken links have taken names.
with tempfile.TemporaryDirectory() as folder:
    path = f"{folder}/a.table"
    os.mkdir(f"{path}.recovered")
    os.symlink("missing", f"{path}.recovered-2")
    os.symlink(os.path.abspath("elsewhere"), f"{path}.recovered-3")
    close_after_unsaved_edit(path, TABLE, "found 3 recovery files")
    assert read(f"{path}.recovered-4") == TABLE.replace("ignore", "?")
    assert len(os.listdir(folder)) == 5 and not os.path.exists("elsewhere")
    os.remove(f"{path}.recovered-2")
    close_after_unsaved_edit(path, TABLE, "3 recovery files, and the newest is a.table.recovered-4")
