# Notes

## Rules that must always hold

These hold for every cue. `--alert` and `--at` make one cue of one clip.

1. No mixed sample, once rounded to a 16-bit float, is beyond full scale (1.0).
2. During a ramp the gain moves by exactly one step each sample. It never skips or turns back.
3. Ducking starts and ends only where the program is zero or changes sign. That's where each ramp
   begins, and its last sample needn't be a crossing. It starts at the crossing nearest the
   requested time, except that `live` takes the next one if there's none within 12.5 ms. Only the
   crossings after the last step of the previous cue's rising ramp count.
4. The output has exactly as many samples as the program, even if that comes in packets, and those
   outside the ducked spans are copied bit for bit.
5. Mixing a live block never pauses, however many cues it has: it doesn't touch the heap, wait or
   loop forever. Between blocks, `live` waits for standard error to take each message, and only
   drops one that can't be written, as when the disk is full or the reader has gone.
6. A fade changes only the 2 ms at its end of the clip, and makes no sample louder. A clip that
   begins and ends on zero isn't changed by it at all.
7. In a run that succeeds, every cue plays once, whole and in the sheet's order, and the gain is
   fully back up before the next duck begins.
8. A sheet of one cue with one clip gives the same audio as `--alert` and `--at`, bit for bit.
9. A cue only plays what the names on its own line held at some moment of the run, even if the clips
   are replaced meanwhile.
10. With `--level`, all of a run's clips peak at the same level, however loud they were recorded.
    One factor applies to the whole of each clip, so it keeps its shape, and no duck or release
    moves.
11. A run that succeeds warns once of each duck or release whose delay is over 100 ms, and of no
    other. With `--level`, it does the same for each clip whose faded peak is over 1.0. No warning
    changes the audio or the exit code.
12. Neither command writes its output into one of its input files, by any name.

## Other rules

These are the ones that neither SPEC.md nor README.md gives.

### Timing

- Either zero is a crossing, and a NaN never is. Of two that are equally near a cue's time, once
  that's rounded to a sample, the earlier is used.
- The crossing itself takes a ramp's first step, and the steps are equal in amplitude, not in
  decibels. The alert begins on the sample after the falling ramp's last step.
- `live`'s 12.5 ms is rounded up to whole samples. The warnings' 100 ms, and each pause by itself,
  are rounded to the nearest. A sheet's times are compared before they're rounded.
- A release's delay is counted from the sample that follows the alert's last, which may be a
  pause's. A late duck is "behind the cue before" if any step of that cue's rising ramp comes at or
  after its own time, even if most of the delay is then the wait for a crossing.
- A cue whose time is past the program's last sample doesn't fit, even if a crossing is near.

### Samples

- With F samples in 2 ms, a fade's factors from that end inward are 1/(F+1) to F/(F+1), and where
  the fades overlap the smaller is used alone. At 250 samples a second or fewer, F is 0 and nothing
  fades. An end that's on either zero isn't faded.
- Each faded or scaled sample is the nearest 16-bit float, or from halfway the even one, so a very
  small sample may become zero.
- In the ducked span, a program sample that's already beyond full scale is ducked and then limited
  if it has to be, and one that's infinite or a NaN counts as silence. The tool says how many there
  were.

### Inputs and outputs

- These are refused: a clip that's empty or has a sample that isn't finite, a depth of 0 or less, a
  ramp that rounds to no samples, and a depth too small to give a step of 2^-42.
- `--cues`, `--alert` and `--at` can't be repeated. Of any other option, the last one counts.
- After a cue's time, any word that doesn't begin with `+` is a clip's name, even if it begins with
  `#`. A pause may be zero, and may begin or end a cue.
- The sheet's folder is the one in the path given to `--cues`, even if the sheet is a link. Two
  names for one file are one clip. A clip whose size or time changes while it's being read is
  refused.
- `file` needs a regular file for the program. Its output is a regular file, or /dev/null, which
  discards it. A pipe or any other device as the output exits with 3.
- `live` only counts standard output as one of its inputs if it's a regular file. If standard error
  is that file too, as after `2>&1`, this refusal has no message.
- `live` checks the options and the stream's header before it writes anything. If the stream then
  ends too soon, can't be read any further or disagrees with its header, that's reported at the end,
  once every whole sample has gone out.

### Messages

- A bad clip is reported at the first line that names it. A sheet with several faults has one of
  them reported, which needn't be the first. A refusal of the options, the sheet, a clip or the
  stream's header comes with no warnings.
- The warnings of clips beyond full scale come first, in the order that the sheet first names them.
  A cue's warnings of delay come once at most, before its "ducked at" line. `file` gives none of
  these unless it succeeds.
- `live` warns whether or not the run goes on to succeed. Before it writes anything, it warns of
  those clips and says which cues are turned down. It warns of a delay straight after the block that
  shows it, and counts the samples beyond full scale at the end. With `--alert` it then says where
  it ducked, but only if the run succeeds.
- With `--level`, the decibels by which a cue was turned down count from the level, and not from the
  clip as it was recorded.
