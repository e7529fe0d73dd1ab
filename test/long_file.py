#!/usr/bin/env python3
"""Follows a long file in the built program, $PROGRAM, and presses every key that answers.

Pass a count of rows to try another size.
"""
import datetime
import fcntl
import math
import os
import pty
import random
import select
import struct
import subprocess
import sys
import termios
import time

row_count = int(sys.argv[1]) if len(sys.argv) > 1 else 200_000
random.seed(1)
start = datetime.datetime(2027, 1, 1)


def row(second, flat, walk):
    tide = 50 + 20 * math.sin(second * math.tau / 7200) + random.gauss(0, 1)
    return f"{start + datetime.timedelta(seconds=second)},{walk:.2f},{tide:.1f},{flat:.1f}\n"


walk = 0
with open("log.csv", "w") as file:
    file.write("time,walk,tide,flat\n")
    for second in range(row_count):
        walk += random.gauss(0, 1)
        file.write(row(second, random.gauss(50, 2), walk))

keyboard, terminal = pty.openpty()
fcntl.ioctl(terminal, termios.TIOCSWINSZ, struct.pack("4H", 40, 200, 0, 0))


def follow(*options):
    command = [os.environ["PROGRAM"], "log.csv", *options]
    return subprocess.Popen(command, stdin=terminal, stdout=terminal)


def hear(text, keys=b""):
    """Types the keys, and waits until the program has sent the text in one piece."""
    began, output = time.monotonic(), b""
    os.write(keyboard, keys)
    while text.encode() not in output:
        assert time.monotonic() - began < 120, f"it didn't say {text!r}, but {output!r}"
        assert program.poll() is None, f"it ended, after {output!r}"
        if select.select([keyboard], [], [], 0.1)[0]:
            output += os.read(keyboard, 1 << 16)
    print(f"{time.monotonic() - began:5.2f} s: {text}")
    return output.decode()


def save(header, rows):
    with open("log.new", "w") as file:
        file.write(header)
        file.writelines(rows)
    os.rename("log.new", "log.csv")


program = follow()
try:
    opening = hear("flat has been steady")
    assert "tide has been swinging" in opening and "about 2 hours to a swing" in opening, opening

    with open("log.csv", "a") as file:
        file.write(row(row_count, 500, walk))
    hear("to 500.0 at")
    hear("flat has gone from", b"c")
    hear("The latest flat is 500.0", b"s")
    hear("The latest walk", b"\t")
    hear(f"walk has {row_count + 1:,} readings", b"d")
    hear("walk, readings", b"r")
    hear("Press Space for more.", b"w")
    hear("Listening.", b"\x1b[F")

    # It's saved without its oldest row, and then with its newest first.
    with open("log.csv") as file:
        header, _oldest, *rows = file.readlines()
    save(header, rows + [row(row_count + 1, 500, walk + 5000)])
    assert "starting over" not in hear("walk stepped up")
    save(header, reversed(rows))
    assert "reading from the bottom up" in hear(f"walk has {row_count:,} readings")
    save(header, reversed(rows + [row(row_count + 1, 500, walk + 5000)]))
    assert "starting over" not in hear("walk stepped up")

    # A log is rotated.
    os.rename("log.csv", "log.csv.1")
    with open("log.csv", "w") as file:
        file.write("time,load\n10:00,7\n")
    hear("load has one reading, 7 at 10:00.")

    os.write(keyboard, b"q")
    assert program.wait(timeout=30) == 0

    # Every number has a unit.
    rows = [
        f'{start + datetime.timedelta(seconds=second)},-3.5 °C,"£{900 + second:,}"\n'
        for second in range(row_count)
    ]
    save("time,temp,sales\n", rows)
    program = follow()
    assert "temp has been steady at -3.5 °C" in hear(f"from £900 to £{899 + row_count:,}.")
    os.write(keyboard, b"q")
    assert program.wait(timeout=30) == 0

    # There's one host more than are followed, and the last that's followed reads the highest.
    seconds = row_count // 201
    rows = [
        f"{start + datetime.timedelta(seconds=second)},h{host},{10 * host + random.gauss(0, 1):.1f}\n"
        for second in range(seconds)
        for host in range(1, 202)
    ]
    save("time,host,cpu\n", rows)
    program = follow("--by", "host")
    assert "more than 200 groups by host" in hear("Press g to compare them")
    with open("log.csv", "a") as file:
        file.write(f"{start + datetime.timedelta(seconds=seconds)},h7,5000\n")
    hear("h7 cpu stepped up")
    hear("The other 199 stories are the same.", b"c")
    ranked = hear("h199 is ", b"g")
    assert ranked.index("h7 is 5000") < ranked.index("h200 is ") < ranked.index("h199 is "), ranked
    hear(f"h200 cpu has {seconds:,} readings", b"jjw")
    hear("The latest h1 cpu", b"s")
    os.write(keyboard, b"q")
    assert program.wait(timeout=30) == 0

    save("time,host,cpu\n", reversed(rows))
    program = follow("--only", "host=h201")
    assert "reading from the bottom up" in hear(f"cpu has {seconds:,} readings")
finally:
    program.kill()
