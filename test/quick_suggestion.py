#!/usr/bin/env python3
"""Times r in $PROGRAM, in a rush with one controller: its picks, and then its refusal."""
import fcntl
import os
import pty
import signal
import struct
import subprocess
import termios
import time

signal.alarm(60)
keyboard, terminal = pty.openpty()
fcntl.ioctl(terminal, termios.TIOCSWINSZ, struct.pack("4H", 24, 80, 0, 0))
command = [os.environ["PROGRAM"], "--exercise", "34", "--staff", "1", "--pace", "1h"]
program = subprocess.Popen(command, stdin=terminal, stdout=terminal)
os.close(terminal)


def seconds_to_show(keys, text):
    start, seen = time.monotonic(), b""
    os.write(keyboard, keys)
    while text not in seen:
        seen += os.read(keyboard, 65536)
    return time.monotonic() - start


try:
    seconds_to_show(b"", b"Outlook")
    assert seconds_to_show(b"r", b"PREVIEW") < 2

    # Only the cells that change are sent, so the refusal has to follow a short notice.
    seconds_to_show(b"\r", b"Held.")
    assert seconds_to_show(b"r", b"longer") < 2
finally:
    program.kill()
    program.wait()
