#!/usr/bin/env python3
"""Runs `live` with the kinds of standard input and output that a simulated machine doesn't have."""
import os
import random
import signal
import socket
import struct
import subprocess

RATE, HEADER = 48_000, 16
LIVE = [os.environ["PROGRAM"], "live", "--depth", "12", "--ramp", "20ms"]
ALERT = ["--alert", "alert", "--at", "3.5s"]

signal.alarm(120)
random.seed(1)


def capture(count):
    samples = [random.uniform(-1, 1) for _ in range(count)]
    return b"CAP1" + struct.pack(f"<Iq{count}e", RATE, -1, *samples)


def write(name, data):
    with open(name, "wb") as file:
        file.write(data)


def read(name):
    with open(name, "rb") as file:
        return file.read()


program, alert = capture(10 * RATE), capture(RATE)
write("alert", alert)
piped = subprocess.run([*LIVE, *ALERT], input=program, capture_output=True, check=True)
assert len(piped.stdout) == len(program)

for size in [9600, 4098]:
    ours, theirs = socket.socketpair(socket.AF_UNIX, socket.SOCK_SEQPACKET)
    with open("out", "wb") as out, theirs:
        live = subprocess.Popen([*LIVE, *ALERT], stdin=theirs, stdout=out)
    with ours:
        ours.send(program[:HEADER])
        for at in range(HEADER, len(program), size):
            ours.send(program[at : at + size])
    assert live.wait() == 0
    assert read("out") == piped.stdout, f"{len(read('out'))} of {len(program)} bytes came out"
