#!/usr/bin/env python3
"""Plays the largest sheets through the built program, and checks every sample and message."""
import decimal
import os
import resource
import signal
import struct
import subprocess

from helpers import HEADER, RATE, capture, halves, read, write

RAMP, CUES = 48, 10_000
SETTINGS = ["--cues", "day/cues", "--depth", "400", "--ramp", "1ms"]

signal.alarm(120)
resource.setrlimit(resource.RLIMIT_NOFILE, (64, 64))  # A sheet has more clips than can be open.
decimal.getcontext().rounding = decimal.ROUND_HALF_UP  # as the messages round their seconds


def run(arguments):
    with open("in", "rb") as stdin:
        return subprocess.run(
            [os.environ["PROGRAM"], *arguments, *SETTINGS], stdin=stdin, capture_output=True
        )


# These begin and end on zero, so they aren't faded.
burst, tone = halves([0, 0.5, -0.5, 0]), halves([0, 0.25, 0])
os.mkdir("day")
write("day/burst", capture(burst))
write("tone", capture(tone))
os.symlink("../tone", "day/link")
tones = ["../tone", "link", os.path.abspath("tone")]
as_recorded = burst + bytes(2 * 48) + tone
at_level = halves([0, 0.1, -0.1, 0]) + bytes(2 * 48) + halves([0, 0.1, 0])
LEVEL = ["--level", "20"]
SPAN = 2 * RAMP + len(as_recorded) // 2

# Every sample of a silent program is a crossing. The cues come 60 ms apart, and then all at once.
silence = bytes(2 * 600 * RATE)
write("in", capture(silence))
for gap, options, alert in [(60, [], as_recorded), (0, [], as_recorded), (60, LEVEL, at_level)]:
    lines = [f"{i * gap}ms burst +1ms {tones[i % 3]}\n" for i in range(CUES)]
    write("day/cues", "".join(lines).encode())
    expected, messages = bytearray(capture(silence)), []
    for i in range(CUES):
        target = i * gap * 48
        start = max(target, i * SPAN)
        release = start + SPAN - RAMP
        expected[HEADER + 2 * (start + RAMP) : HEADER + 2 * release] = alert
        if start - target > RATE // 10:
            messages.append((i, "the duck is more than 100 ms off time, behind the cue before"))
        places = [f"{decimal.Decimal(at / RATE):.4f}s (sample {at})" for at in [start, release]]
        messages.append((i, "ducked at {}, released at {}".format(*places)))
    said = [f"splice: line {i + 1}: {message}" for i, message in messages]

    saved, live = run(["file", "in", "-o", "out", *options]), run(["live", *options])
    assert saved.returncode == 0 and read("out") == expected
    assert saved.stderr.decode().splitlines() == said
    assert live.returncode == 0 and live.stdout == expected
    by_line = sorted(live.stderr.decode().splitlines(), key=lambda line: int(line.split()[2][:-1]))
    assert by_line == said

# Each cue has a file of its own.
expected = bytearray(capture(silence))
for i in range(CUES):
    clip = struct.pack("<3H", 0, 1 + i, 0)
    write(f"day/{i}", capture(clip))
    at = HEADER + 2 * (i * 60 * 48 + RAMP)
    expected[at : at + len(clip)] = clip
write("day/cues", "".join(f"{i * 60}ms {i}\n" for i in range(CUES)).encode())
saved, live = run(["file", "in", "-o", "out"]), run(["live"])
assert saved.returncode == 0 and read("out") == expected
assert live.returncode == 0 and live.stdout == expected

# Written out, these cues would take petabytes, and reading or scaling the clip for each of its
# names would take minutes. Only the first begins, and it doesn't fit.
os.remove("out")
write("day/long", capture(halves([0.5]) * 120 * RATE))
for i in range(CUES):
    os.symlink("long", f"day/long{i}")
write("day/cues", "".join(f"0s +1000h long long long{i} +1000h\n" for i in range(CUES)).encode())
refusal = b"splice: line 1: the program ends with no zero crossing after the alert\n"
for options in [[], LEVEL]:
    saved, live = run(["file", "in", "-o", "out", *options]), run(["live", *options])
    assert saved.returncode == 1 and saved.stderr == refusal
    assert sorted(os.listdir()) == ["day", "in", "tone"]
    assert live.returncode == 1 and live.stderr.endswith(refusal)
    assert live.stdout == capture(silence)
