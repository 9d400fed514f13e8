#!/usr/bin/env python3
"""Runs `live` with the kinds of standard input and output that a simulated machine doesn't have."""
import itertools
import os
import random
import select
import signal
import socket
import subprocess
import tty
from subprocess import PIPE

from helpers import DELAY, HEADER, RATE, capture, halves, read, write

LIVE = [os.environ["PROGRAM"], "live", "--depth", "12", "--ramp", "20ms"]
ALERT = ["--alert", "alert", "--at", "3.5s"]

signal.alarm(120)
random.seed(1)


def noise(count):
    return capture(halves([random.uniform(-1, 1) for _ in range(count)]), is_open_ended=True)


program, alert = noise(10 * RATE), noise(RATE)
write("alert", alert)
piped = subprocess.run([*LIVE, *ALERT], input=program, capture_output=True, check=True)
assert len(piped.stdout) == len(program)

for size in [9600, 4098]:
    ours, theirs = socket.socketpair(socket.AF_UNIX, socket.SOCK_SEQPACKET)
    with open("out", "wb") as out, theirs:
        live = subprocess.Popen([*LIVE, *ALERT], stdin=theirs, stdout=out)
    with ours:
        ours.send(program[:HEADER])
        for at in range(HEADER, len(program), size):
            ours.send(program[at : at + size])
    assert live.wait() == 0
    assert read("out") == piped.stdout, f"{len(read('out'))} of {len(program)} bytes came out"


# Each of these returns the end to write to, the end to read from, and the largest piece to send.
def pipe(flags=0):
    theirs, ours = os.pipe2(flags | os.O_CLOEXEC)
    return ours, theirs, 1 << 15


def unix(kind):
    ours, theirs = socket.socketpair(socket.AF_UNIX, kind)
    return ours.detach(), theirs.detach(), 150_000


def udp():
    ours, theirs = socket.socket(type=socket.SOCK_DGRAM), socket.socket(type=socket.SOCK_DGRAM)
    theirs.bind(("127.0.0.1", 0))
    ours.connect(theirs.getsockname())
    return ours.detach(), theirs.detach(), 65_507


# However the input is carried and cut up, each piece is answered before the next is sent, and the
# output is the same as from a pipe.
INPUTS = {
    "pipe": pipe,
    "packet pipe": lambda: pipe(os.O_DIRECT),
    "stream socket": lambda: unix(socket.SOCK_STREAM),
    "packet socket": lambda: unix(socket.SOCK_SEQPACKET),
    "datagram socket": lambda: unix(socket.SOCK_DGRAM),
    "UDP socket": udp,
}
for name, connect in INPUTS.items():
    for _ in range(20):
        ours, theirs, largest = connect()
        live = subprocess.Popen([*LIVE, *ALERT], stdin=theirs, stdout=PIPE, stderr=PIPE)
        os.close(theirs)
        sent, output = 0, b""
        while sent < len(program):
            size = random.choice([largest, random.randint(1, 20), random.randint(1, largest)])
            sent += os.write(ours, program[sent : sent + size])
            due = 0 if sent < HEADER else max(sent - sent % 2 - DELAY, HEADER)
            while len(output) < due:
                assert select.select([live.stdout], [], [], 20)[0], f"{name}: no answer at {sent}"
                answer = os.read(live.stdout.fileno(), 1 << 20)
                assert answer, f"{name}: ended at {sent}"
                output += answer
        os.write(ours, b"")  # Datagrams have no other way to end.
        os.close(ours)
        rest, messages = live.communicate()
        assert (live.returncode, output + rest, messages) == (0, piped.stdout, piped.stderr), name


def shell(command):
    return subprocess.run(f'"$PROGRAM" {command} --depth 12 --ramp 20ms', shell=True, stderr=PIPE)


def write_inputs():
    for name, data in FILES.items():
        write(name, data)


FILES = {"in": program, "alert": alert, "tone": alert, "sheet": b"1s alert\n5s tone\n"}
REFUSAL = b"the output is one of the inputs"

for redirection, message in [
    (">> in", REFUSAL),
    ("1<> in", REFUSAL),
    (">> tone", b"line 2: " + REFUSAL + b" (tone)"),
    (">> sheet", REFUSAL),
]:
    write_inputs()
    run = shell(f"live --cues sheet < in {redirection}")
    assert all(read(name) == data for name, data in FILES.items()), f"{redirection} spoiled a file"
    assert (run.returncode, run.stderr) == (2, b"splice: " + message + b"\n"), redirection

# Whichever input the output is, and however it's reached, it stays as the shell left it.
write_inputs()
for name in FILES:
    os.link(name, f"hard-{name}")
    os.symlink(name, f"soft-{name}")
for cues, inputs in [("--cues sheet", FILES), ("--alert alert --at 1s", ["in", "alert"])]:
    for name, link, (command, is_emptied, is_told) in itertools.product(
        inputs,
        ["", "hard-", "soft-"],
        [
            ("live < in >> {}", False, True),
            ("live <> in 1<> {}", False, True),
            ("live < in > {}", True, True),
            ("live < in >> {} 2>&1", False, False),
            ("file in -o {}", False, True),
            ("file /dev/stdin -o /dev/stdout < in >> {}", False, True),
        ],
    ):
        write_inputs()
        run = shell(f"{command.format(link + name)} {cues}")
        for other, data in FILES.items():
            assert read(other) == (b"" if is_emptied and other == name else data), run.args
        assert run.returncode == 2, run.args
        assert (b"is one of the inputs" in run.stderr) == is_told, run.args

# Any other file will do, even one with an input's bytes.
write_inputs()
assert shell("live --alert alert --at 3.5s < in >> tone").returncode == 0
assert read("tone") == alert + piped.stdout

# So will one socket or terminal for both input and output.
short = noise(RATE // 2)
write("alert", noise(100))
SOON = [*LIVE, "--alert", "alert", "--at", "0s"]
expected = subprocess.run(SOON, input=short, capture_output=True, check=True).stdout
terminal = os.openpty()
tty.setraw(terminal[1])
for ours, theirs in [unix(socket.SOCK_STREAM)[:2], terminal]:
    live = subprocess.Popen(SOON, stdin=theirs, stdout=theirs, stderr=subprocess.DEVNULL)
    os.close(theirs)
    output = b""
    for at in range(0, len(short), 1000):
        os.write(ours, short[at : at + 1000])
        while len(output) < min(at + 1000, len(short)) - DELAY:
            answer = os.read(ours, 1 << 16)
            assert answer
            output += answer
    live.terminate()
    live.wait()
    assert output == expected[:-DELAY]
