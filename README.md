# splice

Puts an alert into program audio without a click. It ducks the program from the zero crossing
nearest the time that you give, mixes in the alert, and brings the gain back up from a later zero
crossing. With a cue sheet, it does that for a whole day's alerts in one run.

    stet build -o splice
    python3 demo/make_captures.py

    ./splice file program.cap -o spliced.cap --alert alert.cap --at 3.5s --depth 12 --ramp 20ms
    cat program.cap | ./splice live --alert alert.cap --at 3.5s --depth 12 --ramp 20ms > streamed.cap

Both print this on standard error:

    splice: ducked at 3.5001s (sample 168006), released at 5.5204s (sample 264977)

`--at` counts from the program's first sample, `--depth` is in decibels, and `--ramp` is how long
the gain takes to fall, and to rise again. Each end of the clip is faded over 2 ms, unless it's
already on zero. If the faded clip is too loud to fit over a full-scale program at that depth, all
of it is turned down, and the tool says by how much. If it's all zeros, it's refused.

- **`file`** saves the output only if the whole splice fits, and the program didn't change
  meanwhile.
- **`live`** takes blocks of any size, and answers each before it reads the next, a steady 25 ms
  behind. Its output is the same as `file`'s if there's a crossing within 12.5 ms of `--at`.
  Otherwise it starts at the next crossing, however late that is.

Both wait for a crossing for as long as it takes, and warn if the duck is more than 100 ms from
`--at`, or the release more than 100 ms after the alert. `live` does so as soon as its output shows
it, even if the crossing never comes.

The exit code is 1 if the splice doesn't fit, 2 for a bad option or input, and 3 if the output can't
be written. On the machine where it was written, an hour of 48 kHz audio takes 0.2 s as a file and
0.1 s as a stream, and mixing takes about 10 ns a sample. Only the clips are held in memory whole.

## Cue sheets

Either command takes `--cues SHEET` in place of `--alert` and `--at`. `--depth` and `--ramp` apply
to every cue.

    # the weekly test
    10m     burst.cap +1s burst.cap +1s tone.cap message.cap
    25m30s  chime.cap

Each line is a cue: a time, written as for `--at`, and then clips and pauses in playing order, with
spaces or tabs between them. A pause is `+` and a time, so a cue's own time can't begin with `+`. A
cue needs at least one clip. Relative names start from the sheet's folder. Blank lines are skipped,
and so are those whose first word begins with `#`. Times may repeat, but can't go backward. The
whole sheet and all of its clips are checked before anything is written.

- **A cue is one alert under one duck.** Each clip is faded by itself. If the cue is too loud, all
  of it is turned down by its highest peak, and no other cue is.
- **Cues never overlap.** Each one only takes a crossing that's after the last step of the previous
  cue's rising ramp. If it's more than 100 ms late, and that cue wasn't over by its time, the
  warning says that it's `behind the cue before`.
- **A message about a cue begins with its line,** as in `splice: line 3: ducked at …`. `live` says
  where each cue ducked as soon as its gain is back up, and warns of a late one while it's waiting.
- **If a cue doesn't fit,** the exit code is 1 and the first such line is named. `file` saves
  nothing, and `live` has still passed on every sample.

Each file is held in memory once, however often it plays, and a pause takes no room. 10,000 short
cues add about 0.1 s to an hour of audio.

## One level for every clip

Either command takes `--level DB`, with `--alert` or `--cues`. It says how many decibels below full
scale each clip peaks on air, from 0 to 60, and may have a fraction. Here the peak is about 0.501:

    ./splice file program.cap -o even.cap --alert alert.cap --at 3s --depth 12 --ramp 20ms --level 6

- **Each clip is turned up or down on its own,** even within a cue, by one factor. It's faded
  first, and its peak is then its largest sample, of either sign. Pauses stay silent, and a silent
  clip is still refused.
- **A clip whose peak is over 1.0 is warned of,** once, with the first line that names it. That
  sample may be damaged, and it still sets the factor, so the rest of the clip may be too quiet.
- **The level is that of the clip alone.** The ducked program plays under it, and no duck or release
  moves.
- **The level has to fit over a ducked full-scale program.** `--depth 12` leaves room for
  `--level 2.52`, and `--depth 6` for `--level 6.05`. If you ask for a louder one, every cue is
  turned down by the same amount, and the tool says by how much.

Each clip is scaled once, however often it plays. That takes no more memory, and about 0.1 s for ten
minutes of clips.

## Limits

- **A capture that's still being recorded.** `file` refuses it if it grows during the run.
  `live < FILE` stops at the size that it had at the start, and doesn't say so. To follow it, pipe
  `tail -c +1 -f FILE` into `live`.
- **`--level` can't tell a click within full scale, or a clip of only hiss, from real sound.** The
  click counts as the clip's peak, and the hiss is turned up to the level, both with no warning.
- **A signal,** such as Ctrl-C, ends the tool at once. `live` drops the 25 ms that it holds, and
  with `--alert` never says where it ducked. `file` leaves the output as it was, with a hidden,
  partly written file beside it.
- **A packet socket,** such as UDP or SEQPACKET, works as `live`'s input, with packets of up to
  8 MiB, which is more than Linux can send. An empty packet ends the input. A packet that UDP loses
  on the way is only noticed if the header has a count.
- **An output that's one of the inputs** is refused by both commands, with exit code 2. But after a
  plain `>`, the shell has already emptied that file.
- **`live` needs /dev/stdin and /dev/stdout** to notice that, or that its input is a socket. Where
  they're missing, as in a chroot with no /proc, it notices neither.
- **Standard error has to be read.** If it's a full pipe or a stopped terminal when `live` has a
  message to give, the stream waits for it.
- **A sheet can name any file that you can read,** by an absolute name, `..` or a link. It can't
  name one with a space or a tab in it.

## The capture format

There's one channel, and every number is little-endian. A clip needs the program's sample rate.

| Bytes | Holds |
|-|-|
| 4 | `CAP1` |
| 4 | samples per second, from 1 to 768,000 |
| 8 | how many samples follow, or all ones if that isn't known, as in a live stream |
| the rest | the samples, as IEEE 754 half floats, with full scale at 1.0 |

## What's proved

These hold for every cue of any run of `file` or `live` that succeeds, however the input is cut into
blocks, as long as the program's file doesn't change while it's read. "Apart from rounding" means to
within 1 part in 2,000, plus 1e-7.

The program:

- The output has the program's header, and exactly as many samples. Those outside the ducked spans
  keep their bits. Even if the splice doesn't fit or the input breaks off, `live` passes on as many
  samples as it read.
- `file` starts ducking at the crossing that's nearest to the cue's time. So does `live` if there's
  one within 12.5 ms, and otherwise it takes the next. Only crossings after the previous cue count.
- The gain starts to rise at the first crossing after the alert. It's fully back up before the next
  duck begins or the program ends. Both ramps begin on a crossing, but needn't finish on one.
- The gain moves by exactly one step on each sample of a ramp, and doesn't move anywhere else. It
  falls to the amplitude that's worked out from `--depth`, to within 2^-42 for each step.
- No sample in a ducked span is beyond full scale once it's rounded. That's checked on every sample,
  by a limiter. Wherever the program is itself within full scale, nothing is clipped: the output is
  the ducked program plus the alert, apart from rounding.

The alerts:

- Every cue plays once, whole and in order, while the program is fully ducked. Its alert is its
  clips and its silent pauses, end to end.
- Each end of a clip is faded, unless it's on zero. A fade is a straight line apart from rounding,
  changes only the 2 ms at its end, and makes no sample louder. No faded clip is all zeros.
- With `--level`, each faded clip is scaled by one factor, apart from rounding. It keeps its length,
  so no duck or release moves.
- After that, an alert is only turned down if its peak wouldn't fit over a ducked full-scale
  program, and then just enough.
- With `--level`, every clip peaks at the level, or at the room that the duck leaves if that's less.
  That's the clip alone, to within 1 part in 500, plus 1e-8.

Times and warnings:

- Times, pauses and `--ramp` are rounded to the nearest sample.
- A duck or a release gets one warning if it's more than 100 ms off time, and otherwise none. The
  warning blames the previous cue exactly when that wasn't over by this one's time. A run of `file`
  that fails gives none of these warnings.

These hold for each block of a live stream, however many cues it has.

- It's answered with every sample that has waited for the delay of 25 ms.
- From its bytes to the output's, nothing allocates, frees, waits or loops forever. Nor does it
  panic, in a stream of under 2,900 years. That limit is checked on every block.

## Where the proofs stop, and what's only tested

- The proofs begin with the options, the list of cues and the clips' samples. Reading the command
  line, the sheet and the clips' files is only tested. So is that a sheet of one clip gives the same
  bits as `--alert`.
- So it's only tested that a cue plays the files that its line names, with clips that are replaced,
  rewritten, linked and swapped at each step of a run. A rewrite in place is noticed by the file's
  size and time, so one that keeps both is missed.
- They don't say that an alert can be heard. A very shallow duck leaves almost no room for it, and
  one stray loud sample can make the rest of a clip very quiet. That `--level` warns of a sample
  beyond full scale is only tested.
- They end at the bytes that `live` writes to standard output, and that `file` hands to the save.
  A proof can't see into the save, so it goes by a record that `write` in src/file_mode.stet keeps.
  That the saved file is just those bytes, and that a failed run leaves it whole, is only tested.
- That an output which is one of the inputs is refused is only tested.
- That `file` refuses a program that changes is only tested. It goes by the file's size and time, so
  it misses a change that keeps both.
- They don't say that a run succeeds whenever the splice fits. Both commands' exit codes and whole
  output are compared with a plain model's, and scripts check ten minutes of audio and sheets of
  10,000 cues in Python.
- That a faded or scaled sample is the very nearest 16-bit float is only tested. So is that with
  `--level` the clips' peaks are exactly equal, and not just that close.
- They take `pow` on trust, so turning decibels into an amplitude is only tested. That a level's
  amplitude is in range, and that a clip has a peak to scale, are checked for every clip.
- Of a program sample that's beyond full scale or isn't a number, they only say that it comes out of
  the ducked span within full scale. Its level, and the count of such samples, are only tested.
- The live loop's reads, writes and messages come between blocks, and aren't covered by the proof
  about the heap and waiting. That it answers one block before it waits for the next is only tested.
- The proofs begin with what the reads return, so it's only tested that no part of a packet is lost.
- The proofs count the calls of `warn` in src/delays.stet. What it prints, and how soon `live` calls
  it, are only tested.
- So are which headers are refused, what a damaged stream's samples become, the messages and the
  exit codes.
