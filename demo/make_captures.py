"""Writes a program, two clips and a cue sheet into the current folder, for README.md's examples."""
import math
import struct

RATE = 48_000
SHEET = """\
# the weekly test
1s    chime.cap +250ms chime.cap +500ms alert.cap
7.5s  chime.cap
"""


def write_tones(name, frequencies, seconds, peak):
    count = RATE * seconds
    level = peak / len(frequencies)
    samples = [
        level * sum(math.sin(2 * math.pi * hertz * i / RATE) for hertz in frequencies)
        for i in range(count)
    ]
    with open(name, "wb") as file:
        file.write(b"CAP1" + struct.pack("<IQ", RATE, count) + struct.pack(f"<{count}e", *samples))


write_tones("program.cap", [220.0, 277.18, 329.63], seconds=10, peak=0.9)
write_tones("alert.cap", [853, 960], seconds=2, peak=0.7)
write_tones("chime.cap", [1320], seconds=1, peak=0.3)
with open("cues.txt", "w") as file:
    file.write(SHEET)
