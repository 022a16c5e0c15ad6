#!/usr/bin/env python3
"""Runs the built program on a day's log of a yard with 61 belts, all of them weighed, and then on a
week's log of a yard with 7."""
import contextlib
import datetime
import fcntl
import os
import pty
import random
import re
import select
import struct
import subprocess
import termios
import time


def write_files(stages, days, bad_scale=None):
    # Each stage sends 10 t/h to the product and 30 t/h around again.
    belts = [("in", "j0", 10 * stages + 10)]
    for stage in range(stages):
        here, onward = f"j{stage}", f"j{stage + 1}" if stage + 1 < stages else "out"
        belts += [(here, "out", 10), (here, onward, 10 * (stages - stage)), (here, here, 30)]

    with open("yard.txt", "w") as yard:
        print("feed in\nproduct out\njunction", *(f"j{stage}" for stage in range(stages)), file=yard)
        print("shift early 06:00\nshift late 14:00 target 999999\nshift night 22:00", file=yard)
        for at, (start, end, _) in enumerate(belts):
            print(f"belt b{at} from {start} to {end} takes {5 + at % 40}s scale S{at}", file=yard)

    noise = random.Random(1)
    with open("scales.csv", "w") as log:
        for second in range(0, days * 24 * 3600, 10):
            stamp = str(datetime.datetime(2020, 1, 1) + datetime.timedelta(seconds=second))
            for at, (_, _, tons) in enumerate(belts):
                gain = 1.5 if at == bad_scale else 1
                print(f"{stamp},S{at},{tons * gain * noise.gauss(1, 0.01):.2f}", file=log)


@contextlib.contextmanager
def running():
    screen, terminal = pty.openpty()
    fcntl.ioctl(terminal, termios.TIOCSWINSZ, struct.pack("HHHH", 40, 100, 0, 0))
    program = subprocess.Popen(
        [os.environ["PROGRAM"], "yard.txt", "scales.csv"],
        stdin=terminal,
        stdout=terminal,
        env={**os.environ, "TERM": "xterm"},
    )

    def press(keys, pattern, seconds=60):
        os.write(screen, keys)
        seen, started = b"", time.monotonic()
        while not re.search(pattern, seen, re.DOTALL):
            if select.select([screen], [], [], 1)[0]:
                seen += os.read(screen, 65536)
            assert time.monotonic() - started < seconds, f"didn't see {pattern} in time, in {seen}"
        print(f"saw {pattern} after {time.monotonic() - started:.2f} s")

    try:
        yield press
        press(b"q", rb"\x1b\[\?1049l")
        assert program.wait(10) == 0
    finally:
        program.kill()


write_files(stages=20, days=1, bad_scale=8)
with running() as press:
    press(b"", rb"(209\.[5-9]|210\.[0-5]) t/h.*S8 on b8 reads 50% high")
    press(b"[", rb"23:44:50")
    press(b"4", rb"16(79|80|81) t.*9983(18|19|20) t behind.*set aside 480 min")

write_files(stages=2, days=7)
with running() as press:
    press(b"", rb"t/h")
    press(b"4", rb"240 t.*999759 t behind", seconds=2)
    # Each arrow may take as long as a tick of the replay. Ctrl-L draws the whole title again.
    press(b"\x1b[D" * 30 + b"\x0c", rb"23:29:50", seconds=4.5)

    # A line of the first day is written over, and then the log grows.
    with open("scales.csv", "r+b") as log:
        log.seek(1_000_000)
        log.readline()
        log.write(b"X")
        log.seek(0, os.SEEK_END)
        log.write(b"2020-01-08 00:00:00,S0,30.00\n")
    press(b"", rb"Skipped", seconds=10)
