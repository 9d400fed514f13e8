# Notes

## Rules that must always hold

These hold for every cue. `--alert` and `--at` make one cue of one clip.

1. No mixed sample, once rounded to a 16-bit float, is beyond full scale (1.0).
2. During a ramp the gain moves by exactly one step each sample. It never skips or turns back.
3. Ducking starts and ends only where the program is zero or changes sign. That's where each ramp
   begins, and its last sample needn't be a crossing. It starts at the crossing nearest the
   requested time, except that `live` takes the next one if there's none within 12.5 ms. Only the
   crossings after the last step of the previous cue's rising ramp count.
4. The output has exactly as many samples as the program, even if that comes in packets.
5. Samples outside the ducked spans are copied bit for bit.
6. Mixing a live block never pauses, however many cues it has: it doesn't touch the heap, wait or
   loop forever. Between blocks, `live` waits for standard error to take each message, and only
   drops one that can't be written, as when the disk is full or the reader has gone.
7. A fade changes only the 2 ms at its end of the clip, and makes no sample louder. A clip that
   begins and ends on zero isn't changed by it at all.
8. A run that succeeds warns of a delayed duck or release exactly when that delay is over 100 ms.
9. In a run that succeeds, every cue plays once, whole and in the sheet's order, and the gain is
   fully back up before the next duck begins.
10. A sheet of one cue with one clip gives the same audio as `--alert` and `--at`, bit for bit.
11. With `--level`, all of a run's clips peak at the same level, however loud they were recorded,
    and each keeps its shape: one factor applies to the whole clip.
12. `--level` never moves a duck or a release.
13. A cue only plays what the names on its own line held at some moment of the run, even if the
    clips are replaced meanwhile.
14. With `--level`, a run that succeeds warns once of each clip whose faded peak is over 1.0, and of
    no other. That changes neither the audio nor the exit code.
15. Neither command writes its output into one of its input files, by any name.

## Other rules

- A sign change counts at the first sample of the new sign, which is the one that takes a ramp's
  first step. Either zero is a crossing, and a NaN never is.
- Times are rounded to the nearest sample first. If two crossings are then equally near, the earlier
  one is used. The live reach of 12.5 ms is rounded up to whole samples.
- The steps are equal in amplitude, not in decibels.
- The alert begins on the sample after the falling ramp's last step.
- Each end of the clip is faded unless its outermost sample is zero, of either sign. With F samples
  in 2 ms, the factors from that end inward are 1/(F+1) to F/(F+1), and where the fades overlap the
  smaller is used alone. Each result is the nearest 16-bit float, or from halfway the even one. The
  faded clip is what plays from then on. At 250 samples a second or fewer, F is 0 and nothing fades.
- `--level` scales each clip after it has been faded and checked. Its peak is its largest faded
  sample, of either sign, even if that's a stray one. Each result is the nearest 16-bit float, or
  from halfway the even one, so a very small sample may become zero. The scaled clip is what has to
  fit over the ducked program.
- The warnings of clips beyond full scale come before any other message, in the order that the sheet
  first names them. `file` says them only if it succeeds, and `live` before it writes anything. A
  refusal of the options, the sheet, a clip or the stream's header comes without them.
- There's no limit on the wait for a crossing, so the gain stays down after the alert for as long as
  the program doesn't cross zero.
- The alert gives way when it's too loud for the depth, even over a quiet program. Without
  `--level`, one stray loud sample turns its whole cue down, with the usual warning, and no other
  cue. With it, the warning's decibels count from the level, and not from the clip as recorded.
- The ducked span includes the rising ramp.
- The duck's delay is its distance from its cue's own time, either way, and the release's is counted
  from the sample that follows the alert's last, which may be a pause's. 100 ms is rounded to
  samples, and just that many gives no warning. Each warning is said once at most, before its cue's
  "ducked at" line, and changes neither the audio nor the exit code. `file` says them only if it
  succeeds. `live` says each straight after it has written the block that shows it, even for a cue
  that's still waiting, and whether or not the run goes on to succeed.
- A late duck is "behind the cue before" if any step of that cue's rising ramp comes at or after its
  own time, even if most of the delay is then the wait for a crossing.
- In the ducked span, a program sample that's already beyond full scale is ducked and then limited
  if it has to be, and one that's infinite or a NaN counts as silence. The tool says how many there
  were. Outside the span they're copied like any other.
- These are refused: a clip that's empty, is all zeros once it's faded or has a sample that isn't
  finite, a depth of 0 or less, a ramp that rounds to no samples, and a depth too small to give a
  step of 2^-42.
- `live` only counts standard output as one of its inputs if it's a regular file. If standard error
  is that file too, as after `2>&1`, this refusal has no message.
- `file` needs a regular file for the program. Its output is a regular file, or /dev/null, which
  discards it. A pipe or any other device as the output exits with 3. Pipes are for `live`.
- `file` saves nothing if the program's size or modification time changes while it's being read.
- `live` checks the options, the sheet, the clips and the stream's header before it writes anything.
  If the stream then ends too soon, can't be read any further or disagrees with its header, every
  whole sample that came in is still passed on, and the problem is reported at the end.
- `live` says which cues are turned down before it writes anything. It counts the samples beyond
  full scale at the end, even of a run that fails. With `--alert` it then says where it ducked, if
  the run succeeds. With a sheet it says that of each cue once its rising ramp has gone out.
- `--cues`, `--alert` and `--at` can't be repeated. Of any other option, the last one counts.
- A sheet's times are compared as they're written, before they're rounded, and each pause is rounded
  by itself. A pause may be zero, and may begin or end a cue.
- After a cue's time, a word that begins with `+` is a pause and any other is a clip's name, even if
  it begins with `#`. A name may be absolute or lead out of the sheet's folder, which is the one in
  the path given to `--cues`, even if the sheet is a link. Two names for one file are one clip.
- A clip that's replaced during loading plays as it was or as it is. One whose size or modification
  time changes while it's being read is refused.
- A bad clip is reported at the first line that names it. A sheet with several faults has one of
  them reported, which needn't be the first.
- A cue whose time is past the program's last sample doesn't fit, even if a crossing is near.
