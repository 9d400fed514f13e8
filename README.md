# splice

`splice` puts an alert, such as a warning tone or a spoken message, into a radio station's audio
without a click. It turns the station's audio down, plays the alert over it, and turns it back up.
It works on a recording or on a live stream, and can play a whole day's alerts in one run.

This page uses a few terms:

- A **capture** is audio in the station's own format, which holds one channel of 16-bit floats.
  A sample is meant to stay within 1.0 of zero, and that limit is called **full scale**.
- The **program** is the station's audio, and a **clip** is a capture that an alert is made from.
- To **duck** the program is to lower its **gain**, or volume, so that the alert can be heard. The
  gain falls in equal steps, which make a **ramp**, and after the alert it's **released** to rise by
  another. The **ducked span** runs from the start of the first ramp to the end of the second.
- A **zero crossing** is a sample of the program that's zero, or has the opposite sign to the one
  before it. Each ramp begins on one, since a change is least likely to be heard there.
- A **cue** is one alert and the time at which it should play.

## Splicing an alert

Run these in the project's folder, to build the tool and make some audio to try it on:

    stet build -o splice
    python3 demo/make_captures.py

The demo writes four files there. program.cap is a chord that lasts 10 seconds, alert.cap is a
two-tone signal of 2 seconds, chime.cap is a quieter tone of 1 second, and cues.txt is the cue sheet
that's shown below.

The `file` command splices a recording, and `live` splices a stream from standard input to standard
output. Each of these puts the alert 3.5 seconds into the program, and writes a new capture of the
same length:

    ./splice file program.cap -o spliced.cap --alert alert.cap --at 3.5s --depth 12 --ramp 20ms
    cat program.cap | ./splice live --alert alert.cap --at 3.5s --depth 12 --ramp 20ms > streamed.cap

Both print this on standard error:

    splice: ducked at 3.5001s (sample 168006), released at 5.5204s (sample 264977)

`--at` counts from the program's first sample, `--depth` is how many decibels the program is ducked
by, and `--ramp` is how long the gain takes to fall, and to rise again. The duck begins at the zero
crossing that's nearest to `--at`, and the release at the first one after the alert.

Each end of the clip is faded over 2 ms, unless it's already on zero. If the faded clip is too loud
to fit over a full-scale program at that depth, all of it is turned down, however quiet the program
really is, and the tool says by how much. If it's all zeros, it's refused.

- **`file`** saves the output only if the whole splice fits before the program ends, and the program
  didn't change meanwhile.
- **`live`** takes blocks of any size, and answers each before it reads the next, a steady 25 ms
  behind. Its output is the same as `file`'s if there's a crossing within 12.5 ms of `--at`.
  Otherwise it starts at the next crossing, however late that is.

Both wait for a crossing for as long as it takes, even while the gain is down. They warn if the duck
is more than 100 ms from `--at`, or the release is more than 100 ms after the alert. `live` does so
as soon as its output shows it, even if the crossing never comes.

The exit code is 1 if the splice doesn't fit, 2 for a bad option or input, and 3 if the output can't
be written. On the machine where it was written, an hour of 48 kHz audio takes 0.2 s as a file and
0.1 s as a stream, and mixing takes about 10 ns a sample. Only the clips are held in memory whole.

## Cue sheets

A cue sheet is a text file that lists many alerts. The demo's cues.txt holds this:

    # the weekly test
    1s    chime.cap +250ms chime.cap +500ms alert.cap
    7.5s  chime.cap

Either command takes `--cues` in place of `--alert` and `--at`. `--depth` and `--ramp` apply to
every cue.

    ./splice file program.cap -o day.cap --cues cues.txt --depth 12 --ramp 20ms

That prints a line for each cue:

    splice: line 2: ducked at 0.9998s (sample 47988), released at 5.7709s (sample 277003)
    splice: line 3: ducked at 7.4999s (sample 359997), released at 8.5201s (sample 408965)

Each line of a sheet is a cue. It has a time, written as for `--at`, such as `7.5s` or `25m30s`, and
then clips and pauses in playing order, with spaces or tabs between them. A pause is `+` and a time,
so a cue's own time can't begin with `+`. A cue needs at least one clip. Relative names start from
the sheet's folder. Blank lines are skipped, and so are those whose first word begins with `#`.
Times may repeat, but can't go backward. The whole sheet and all of its clips are checked before
anything is written.

- **A cue is one alert under one duck.** Each clip is faded by itself. If the cue is too loud, all
  of it is turned down by its highest peak, and no other cue is.
- **Cues never overlap.** Each one only takes a crossing that's after the last step of the previous
  cue's rising ramp. If it's more than 100 ms late, and that cue wasn't over by its time, the
  warning says that it's `behind the cue before`.
- **A message about a cue begins with its line,** as in `splice: line 3: ducked at …`. `live` says
  where each cue ducked as soon as its gain is back up, and warns of a late one while it's waiting.
- **If a cue doesn't fit,** the exit code is 1 and the first such line is named. `file` saves
  nothing, and `live` has still passed on every sample.

Each file is held in memory once, however often it plays, and a pause takes no room. 10,000 short
cues add about 0.1 s to an hour of audio.

## One level for every clip

Either command takes `--level DB`, with `--alert` or `--cues`. It says how many decibels below full
scale each clip peaks on air, from 0 to 60, and may have a fraction. Here the peak is about 0.501:

    ./splice file program.cap -o even.cap --alert alert.cap --at 3s --depth 12 --ramp 20ms --level 6

- **Each clip is turned up or down on its own,** even within a cue, by one factor. It's faded
  first, and its peak is then its largest sample, of either sign. Pauses stay silent, and a silent
  clip is still refused.
- **A clip whose peak is over 1.0 is warned of,** once, with the first line that names it. That
  sample may be damaged, and it still sets the factor, so the rest of the clip may be too quiet.
- **The level is that of the clip alone.** The ducked program plays under it, and no duck or release
  moves.
- **The level has to fit over a ducked full-scale program.** `--depth 12` leaves room for
  `--level 2.52`, and `--depth 6` for `--level 6.05`. If you ask for a louder one, every cue is
  turned down by the same amount, and the tool says by how much.

Each clip is scaled once, however often it plays. That takes no more memory, and about 0.1 s for ten
minutes of clips.

## Limits

- **A capture that's still being recorded needs a pipe.** `file` refuses it if it grows during the
  run. `live < FILE` stops at the size that it had at the start, and doesn't say so. To follow it,
  pipe `tail -c +1 -f FILE` into `live`.
- **`--level` can't tell a click within full scale, or a clip of only hiss, from real sound.** The
  click counts as the clip's peak, and the hiss is turned up to the level, both with no warning.
- **A signal,** such as Ctrl-C, ends the tool at once. `live` drops the 25 ms that it holds, and
  with `--alert` never says where it ducked. `file` leaves the output as it was, with a hidden,
  partly written file beside it.
- **A packet socket,** such as UDP or SEQPACKET, works as `live`'s input, with packets of up to
  8 MiB, which is more than Linux can send. An empty packet ends the input. A packet that UDP loses
  on the way is only noticed if the header has a count.
- **An output that's one of the inputs** is refused by both commands, with exit code 2. But after a
  plain `>`, the shell has already emptied that file.
- **`live` needs /dev/stdin and /dev/stdout** to notice that, or that its input is a socket. Where
  they're missing, as in a chroot with no /proc, it notices neither.
- **Standard error has to be read.** If it's a full pipe or a stopped terminal when `live` has a
  message to give, the stream waits for it.
- **A sheet can name any file that you can read,** by an absolute name, `..` or a link. It can't
  name one with a space or a tab in it.

## The capture format

There's one channel, and every number is little-endian. A clip needs the program's sample rate.

| Bytes | Holds |
|-|-|
| 4 | `CAP1` |
| 4 | samples per second, from 1 to 768,000 |
| 8 | how many samples follow, or all ones if that isn't known, as in a live stream |
| the rest | the samples, as IEEE 754 half floats, with full scale at 1.0 |

## What's proved

Stet's prover shows that a statement is true for every input, where a test only tries some.
`stet prove --thorough` checks the proofs, and `stet test --thorough --scripts` runs the tests.

The statements in the next three lists hold for every cue of any run of `file` or `live` that
succeeds, however the input is cut into blocks, as long as the program's file doesn't change while
it's read. "Apart from rounding" means to within 1 part in 2,000, plus 1e-7.

### The program

- The output has the program's header, and exactly as many samples. Those outside the ducked spans
  keep their bits. Even if the splice doesn't fit or the input breaks off, `live` passes on as many
  samples as it read.
- `file` starts ducking at the crossing that's nearest to the cue's time. So does `live` if there's
  one within 12.5 ms, and otherwise it takes the next. Only crossings after the previous cue count.
- The gain starts to rise at the first crossing after the alert. It's fully back up before the next
  duck begins or the program ends. Both ramps begin on a crossing, but needn't finish on one.
- The gain moves by exactly one step on each sample of a ramp, and doesn't move anywhere else. It
  falls to the amplitude that's worked out from `--depth`, to within 2^-42 for each step.
- No sample in a ducked span is beyond full scale once it's rounded. That's checked on every sample,
  by a limiter. Wherever the program is itself within full scale, nothing is clipped: the output is
  the ducked program plus the alert, apart from rounding.

### The alerts

- Every cue plays once, whole and in order, while the program is fully ducked. Its alert is its
  clips and its silent pauses, end to end.
- Each end of a clip is faded, unless it's on zero. A fade is a straight line apart from rounding,
  changes only the 2 ms at its end, and makes no sample louder. No faded clip is all zeros.
- With `--level`, each faded clip is scaled by one factor, apart from rounding. It keeps its length,
  so no duck or release moves.
- After that, an alert is only turned down if its peak wouldn't fit over a ducked full-scale
  program, and then just enough.
- With `--level`, every clip peaks at the level, or at the room that the duck leaves if that's less.
  That's the clip alone, to within 1 part in 500, plus 1e-8.

### Times and warnings

- Times, pauses and `--ramp` are rounded to the nearest sample.
- A duck or a release gets one warning if it's more than 100 ms off time, and otherwise none. The
  warning blames the previous cue exactly when that wasn't over by this one's time. A run of `file`
  that fails gives none of these warnings.

### Each live block

These hold for each block of a live stream, however many cues it has.

- It's answered with every sample that has waited for the delay of 25 ms.
- From its bytes to the output's, nothing allocates, frees, waits or loops forever. Nor does it
  panic, in a stream of under 2,900 years. That limit is checked on every block.

## Where the proofs stop, and what's only tested

### Reading the inputs

- The proofs begin with the options, the list of cues and the clips' samples. Reading the command
  line, the sheet and the clips' files is only tested, and so is which headers are refused.
- So it's only tested that a sheet of one clip gives the same bits as `--alert`, and that a cue
  plays the files that its line names. Those tests replace, rewrite, link and swap clips at each
  step of a run.
- It's only tested that `file` refuses a program that changes, and that a clip which is rewritten in
  place is noticed. Both go by the file's size and time, so a change that keeps both is missed.
- The proofs take the program to be what the reads return, so it's only tested that no part of a
  packet is lost.

### Writing the output

- The proofs end at the bytes that `live` writes to standard output, and that `file` hands to the
  save. A proof can't see into the save, so it goes by a record that `write` in src/file_mode.stet
  keeps. It's only tested that the saved file is just those bytes, and that a failed run leaves it
  whole.
- It's only tested that an output which is one of the inputs is refused.
- `live`'s reads, writes and messages come between blocks, and aren't covered by the proof about
  memory and waiting. It's only tested that it answers one block before it waits for the next.

### The sound itself

- The proofs don't say that an alert can be heard. A very shallow duck leaves almost no room for it,
  and one stray loud sample can make the rest of a clip very quiet.
- It's only tested that a faded or scaled sample is the very nearest 16-bit float, and that with
  `--level` the clips' peaks are exactly equal, and not just close.
- The proofs take the `pow` function on trust, so turning decibels into an amplitude is only tested.
  The tool checks for every clip that the level's amplitude is in range, and that there's a peak to
  scale.
- If a program sample is beyond full scale or isn't a number, the proofs only say that it comes out
  of the ducked span within full scale. Its level is only tested, and so is what a damaged stream's
  samples become.

### Success, messages and exit codes

- The proofs don't say that a run succeeds whenever the splice fits. Tests compare both commands'
  exit codes and whole output with a plain model's, and Python scripts check ten minutes of audio
  and sheets of 10,000 cues.
- For the warnings of delay, the proofs count the calls of `warn` in src/delays.stet. What it
  prints, and how soon `live` calls it, are only tested.
- The other messages and the exit codes are only tested. That includes `--level`'s warning of a clip
  beyond full scale, and the count of the program's samples that were beyond it.

## Finding your way in the code

src/main.stet reads the options, and loader.stet reads the sheet and the clips. setup.stet turns
those into a splicer, which file_mode.stet or live_mode.stet passes the program through.
run_spec.stet says what a whole run is proved to do. Each module's tests are beside it, those of the
whole tool are in src/scenes, and the scripts in test/ try the built tool. NOTES.md has the rules
that must always hold, and the finer ones that this page leaves out.
