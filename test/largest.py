#!/usr/bin/env python3
# Plays the largest tangle that a game can start with, on a small terminal.
import fcntl
import os
import pty
import select
import struct
import subprocess
import termios
import time

terminal, child_end = pty.openpty()
fcntl.ioctl(terminal, termios.TIOCSWINSZ, struct.pack("HHHH", 24, 80, 0, 0))
command = [os.environ["PROGRAM"], "--level", "100", "--seed", "1"]
game = subprocess.Popen(command, stdin=child_end, stdout=child_end, stderr=child_end)


def wait_for(text):
    output = b""
    while text.encode() not in output:
        assert select.select([terminal], [], [], 30)[0], f"it didn't show {text}: {output!r}"
        output = output[-4096:] + os.read(terminal, 65536)


try:
    wait_for("106×106")

    # Spaces that are on the screen already aren't sent again, so these wait for single words.
    os.write(terminal, b"D" * 1000 + b"r")
    wait_for("over?")
    asked = time.monotonic()
    os.write(terminal, b"y")
    wait_for("loop?")
    assert time.monotonic() - asked < 1, "starting over took more than a second"

    # This tangle begins with a kink, so the hints after it's gone are the ones that need a search.
    asked = time.monotonic()
    os.write(terminal, b"h" + b" " * 10 + b"h")
    wait_for("Hints -10")
    assert time.monotonic() - asked < 1, "a hint took more than a second"

    os.write(terminal, b"wasdWASD " * 10 + b"u" * 100 + b"ky")
    wait_for("1060 points")

    asked = time.monotonic()
    os.write(terminal, b"v" + b"\x1b[B" * 200 + b"\x1b[C" * 200)
    wait_for("It's")
    assert 25 < time.monotonic() - asked < 35, "the replay didn't take about 30 seconds"

    os.write(terminal, b"?" + b"\x1b[B" * 50)
    wait_for("a knot gets stuck.")
    os.write(terminal, b"qq")
    wait_for("Level 100, score ")
    assert game.wait(30) == 0
finally:
    game.kill()
