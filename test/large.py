#!/usr/bin/env python3
"""Runs the built program on a day's log of a yard with 61 belts, all of them weighed."""
import datetime
import fcntl
import os
import pty
import random
import re
import select
import struct
import subprocess
import termios
import time

STAGES = 20

# Each stage sends 10 t/h to the product and 30 t/h around again.
belts = [("in", "j0", 10 * STAGES + 10)]
for stage in range(STAGES):
    here, onward = f"j{stage}", f"j{stage + 1}" if stage + 1 < STAGES else "out"
    belts += [(here, "out", 10), (here, onward, 10 * (STAGES - stage)), (here, here, 30)]

with open("yard.txt", "w") as yard:
    print("feed in\nproduct out\njunction", *(f"j{stage}" for stage in range(STAGES)), file=yard)
    for at, (start, end, _) in enumerate(belts):
        print(f"belt b{at} from {start} to {end} takes {5 + at % 40}s scale S{at}", file=yard)

noise = random.Random(1)
with open("scales.csv", "w") as log:
    for second in range(0, 24 * 3600, 10):
        stamp = str(datetime.datetime(2020, 1, 1) + datetime.timedelta(seconds=second))
        for at, (_, _, tons) in enumerate(belts):
            gain = 1.5 if at == 8 else 1
            print(f"{stamp},S{at},{tons * gain * noise.gauss(1, 0.01):.2f}", file=log)

screen, terminal = pty.openpty()
fcntl.ioctl(terminal, termios.TIOCSWINSZ, struct.pack("HHHH", 40, 100, 0, 0))
program = subprocess.Popen(
    [os.environ["PROGRAM"], "yard.txt", "scales.csv"],
    stdin=terminal,
    stdout=terminal,
    env={**os.environ, "TERM": "xterm"},
)


def wait_for(pattern):
    seen, started = b"", time.monotonic()
    while not re.search(pattern, seen, re.DOTALL):
        assert time.monotonic() - started < 60, f"never saw {pattern} in {seen}"
        if select.select([screen], [], [], 1)[0]:
            seen += os.read(screen, 65536)
    print(f"saw {pattern} after {time.monotonic() - started:.2f} s")


try:
    wait_for(rb"(209\.[5-9]|210\.[0-5]) t/h.*S8 on b8 reads 50% high")
    os.write(screen, b"[")
    wait_for(rb"23:44:50")
    os.write(screen, b"q")
    wait_for(rb"\x1b\[\?1049l")
    assert program.wait(10) == 0
finally:
    program.kill()
