#!/usr/bin/env python3
"""Splices ten minutes of 48 kHz audio with the built program, as a file and through real pipes.

The program and the alert both peak at full scale. Python's own half floats check the result.
"""
import math
import os
import signal
import struct
import subprocess

from helpers import DELAY, HEADER, RATE, capture, halves, read, write

SECONDS, ALERT_SECONDS = 600, 8
TARGET, RAMP, FADE, FLOOR = 300 * RATE + 240, 960, 96, 10 ** (-12 / 20)
SETTINGS = ["--alert", "alert", "--at", "5m0.005s", "--depth", "12", "--ramp", "20ms"]
BLOCK = 2 * 480  # in bytes

signal.alarm(120)  # A filter that held a block back would otherwise hang this script.


def tones(frequencies, seconds):
    second = [
        sum(math.cos(2 * math.pi * hertz * i / RATE) for hertz in frequencies) / len(frequencies)
        for i in range(RATE)
    ]
    return capture(halves(second) * seconds)


def sample(data, at):
    return struct.unpack_from("<e", data, HEADER + 2 * at)[0]


def faded(at):
    part = min(at + 1, RATE * ALERT_SECONDS - at, FADE + 1)
    return struct.unpack("<e", struct.pack("<e", sample(alert, at) * part / (FADE + 1)))[0]


def is_crossing(at):
    return sample(program, at) == 0 or sample(program, at - 1) * sample(program, at) < 0


program, alert = tones([110, 331], SECONDS), tones([853, 960], ALERT_SECONDS)
write("in", program)
write("alert", alert)

subprocess.run([os.environ["PROGRAM"], "file", "in", "-o", "out", *SETTINGS], check=True)
output = read("out")

nearby = filter(is_crossing, range(TARGET - RATE, TARGET + RATE))
start = min(nearby, key=lambda at: abs(at - TARGET))
alert_end = start + RAMP + RATE * ALERT_SECONDS
release = next(filter(is_crossing, range(alert_end, alert_end + RATE)))
end = release + RAMP - 1

assert len(output) == len(program)
assert output[: HEADER + 2 * start] == program[: HEADER + 2 * start]
assert output[HEADER + 2 * end :] == program[HEADER + 2 * end :]
for at in range(start, end):
    steps = min(at - start + 1, RAMP, end - at)
    exact = sample(program, at) * (1 - (1 - FLOOR) * steps / RAMP)
    if start + RAMP <= at < alert_end:
        exact += faded(at - start - RAMP) * (1 - FLOOR)
    assert abs(sample(output, at)) <= 1, at
    assert abs(sample(output, at) - exact) <= abs(exact) / 2047 + 4e-8, at

# Each block of 10 ms is only sent once the one before has been answered.
live = subprocess.Popen(
    [os.environ["PROGRAM"], "live", *SETTINGS], stdin=subprocess.PIPE, stdout=subprocess.PIPE
)
streamed = bytearray()
for at in range(0, len(program), BLOCK):
    live.stdin.write(program[at : at + BLOCK])
    live.stdin.flush()
    due = max(min(at + BLOCK, len(program)) - DELAY, HEADER)
    streamed += live.stdout.read(due - len(streamed))
live.stdin.close()
streamed += live.stdout.read()
assert live.wait() == 0
assert streamed == output

# Input that's all there at once comes in the largest blocks.
with open("in", "rb") as file:
    assert subprocess.check_output([os.environ["PROGRAM"], "live", *SETTINGS], stdin=file) == output
