#!/usr/bin/env python3
"""Runs $PROGRAM flat out past midnight to the next morning, scheduling its advice as it goes."""
import fcntl
import os
import pty
import signal
import struct
import subprocess
import termios

signal.alarm(300)
keyboard, terminal = pty.openpty()
fcntl.ioctl(terminal, termios.TIOCSWINSZ, struct.pack("4H", 50, 200, 0, 0))
options = ["--exercise", "4294967295", "--staff", "6", "--pace", "1ms"]
command = [os.environ["PROGRAM"], *options]
program = subprocess.Popen(command, stdin=terminal, stdout=terminal, stderr=subprocess.PIPE)
os.close(terminal)


def wait_for(text):
    recent = b""
    while text not in recent:
        recent = recent[-len(text):] + os.read(keyboard, 65536)


# The watch starts at 06:00, and each hour first appears at the far end of the time axis.
for hour in range(8, 30):
    wait_for(b"%02d:00" % (hour % 24))
    os.write(keyboard, b"a\r")

os.write(keyboard, b"q")
try:
    while os.read(keyboard, 65536):
        pass
except OSError:
    pass  # The program has closed its terminal.

# The display survives a panic, and reports it only as it closes.
_, errors = program.communicate()
assert (program.returncode, errors) == (0, b""), errors
