"""Helpers for the scripts: files, and the built program, $PROGRAM, on a terminal of its own."""
import fcntl
import os
import pty
import select
import struct
import subprocess
import termios

PROGRAM = os.path.abspath(os.environ["PROGRAM"])
REDRAW = "\x0c"  # Ctrl-L sends the whole screen again, so that its text arrives in one piece.


def read(path):
    with open(path, newline="") as file:
        return file.read()


def write(path, text):
    with open(path, "w") as file:
        file.write(text)


class Terminal:
    """Runs a command on a terminal that controls it, so that closing that sends it SIGHUP."""

    def __init__(self, command, rows=24, columns=80):
        self.keyboard, terminal = pty.openpty()
        fcntl.ioctl(terminal, termios.TIOCSWINSZ, struct.pack("4H", rows, columns, 0, 0))
        self.program = subprocess.Popen(
            command, stdin=terminal, stdout=terminal, start_new_session=True,
            preexec_fn=lambda: fcntl.ioctl(0, termios.TIOCSCTTY, 0),
        )
        os.close(terminal)

    def press(self, keys, *expected):
        """Types any keys, and returns what's drawn until each expected text has been."""
        if keys:
            os.write(self.keyboard, (keys + REDRAW).encode())
        output = b""
        while not all(text.encode() in output for text in expected):
            if not select.select([self.keyboard], [], [], 60)[0]:
                self.program.kill()
                raise AssertionError(f"it didn't show {expected}: {output[-3000:]}")
            output += os.read(self.keyboard, 65536)
        return output

    def quit(self):
        os.write(self.keyboard, b"q")
        try:
            while select.select([self.keyboard], [], [], 60)[0] and os.read(self.keyboard, 65536):
                pass
        except OSError:
            pass  # This is how a read says that the program has closed the terminal.
        assert self.program.wait(60) == 0

    def close(self):
        """Returns the exit code, or minus the signal that ended the program."""
        os.close(self.keyboard)
        return self.program.wait(60)
