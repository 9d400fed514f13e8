# splice

Puts an alert into program audio without a click. It ducks the program from the zero crossing nearest
the time that you give, mixes in the alert, and brings the gain back up from a later zero crossing.

    stet build -o splice
    python3 demo/make_captures.py

    ./splice file program.cap -o spliced.cap --alert alert.cap --at 3.5s --depth 12 --ramp 20ms
    cat program.cap | ./splice live --alert alert.cap --at 3.5s --depth 12 --ramp 20ms > streamed.cap

Both print this on standard error:

    splice: ducked at 3.5001s (sample 168006), released at 5.5204s (sample 264977)

`--at` counts from the program's first sample, `--depth` is in decibels, and `--ramp` is how long the
gain takes to fall, and to rise again. If the alert is too loud to fit over a full-scale program at
that depth, the whole clip is turned down, and the tool says by how much.

- **`file`** saves the output only if the whole splice fits in the program.
- **`live`** takes blocks of any size, and answers each before it reads the next, a steady 25 ms
  behind. Its output is the same as `file`'s if there's a crossing within 12.5 ms of `--at`.
  Otherwise it starts at the next crossing.

The exit code is 1 if the splice doesn't fit, 2 for a bad option or input, and 3 if the output can't
be written. On the machine where it was written, an hour of 48 kHz audio takes 0.2 s as a file and
0.1 s as a stream, and mixing takes about 10 ns a sample. Only the alert is held in memory whole.

## The capture format

There's one channel, and every number is little-endian. The alert needs the program's sample rate.

| Bytes | Holds |
|-|-|
| 4 | `CAP1` |
| 4 | samples per second, from 1 to 768,000 |
| 8 | how many samples follow, or all ones if that isn't known, as in a live stream |
| the rest | the samples, as IEEE 754 half floats, with full scale at 1.0 |

## What's proved

These hold for the code that splices a block, which both commands use, for any samples and any size
of block.

- No sample in the ducked span is beyond full scale once it's rounded. That's checked on every
  sample, by a limiter. Wherever the program is itself within full scale, nothing is clipped: the
  output is the ducked program plus the scaled alert, apart from rounding.
- The gain moves by exactly one step on each sample of a ramp, and doesn't move anywhere else, even
  between blocks. The alert only plays while the program is fully ducked.
- Each ramp begins on a sample where the program is zero or changes sign. The rising one takes the
  first such sample after the alert.
- The search of a run of samples finds the crossing that's nearest to the target.
- Samples outside the ducked span keep their bits, and so do samples that are decoded or encoded.
- The live filter doesn't lose, repeat or reorder a sample, and holds none for longer than its delay.
- From a live block's bytes to the output's, nothing allocates, frees, waits or loops forever. Nor
  does it panic, in a stream of under 2,900 years.

## What's only tested

- Choosing which samples to search, and so that the start is the nearest crossing in a whole file or
  stream. Both commands' whole output is compared with a plain model's.
- The loops that read and write, and so the length of the output as a whole. The live loop's reads
  and writes aren't covered by the proof about the heap.
- Turning times and decibels into samples and steps, and turning an alert down no more than it needs.
- Headers, messages, exit codes, and that a failed run leaves the output file whole.
