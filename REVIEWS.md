# Reviews

## 2027-01-07, of 582ebbf

### Bugs

**1. If clips are replaced while a sheet is being loaded, a cue can air a different clip, with no
warning.** It's enough to refresh them in the usual safe way, by writing a copy and renaming it. In
a scratch folder on ext4, with `splice` and the demo's two captures:

    cp alert.cap test.cap; cp program.cap flood.cap; mkfifo slow.cap
    printf '1s test.cap\n5s slow.cap\n9s flood.cap\n' > sheet
    (head -c 8 program.cap; printf '\377%.0s' 1 2 3 4 5 6 7 8; head -c 2400000 /dev/zero) > day.cap
    ./splice file day.cap -o out.cap --cues sheet --depth 12 --ramp 20ms &
    sleep 1; for f in test.cap flood.cap; do cp $f new; mv new $f; done
    cat alert.cap > slow.cap; wait $!

- **The right answer:** line 3 plays the 10 s of flood.cap, or the run is refused. That name held
  the same bytes at every moment, and README.md says that a cue's alert is its own clips.
- **What it did:** line 3 played the 2 s of test.cap, and flood.cap never aired. It printed
  `line 3: ducked at 9.0000s (sample 432000), released at 11.0200s (sample 528960)` and exited with
  0, in three runs of three.
- **How likely it is:** the pipe only makes the timing sure. With regular files alone, and a
  ten-minute clip on line 2, both `file` and `live` aired the wrong clip in all 12 runs where the
  refresh came 10 to 40 ms after the start. A refresh at 60 ms or later did no harm.

### For the owner to decide

Each of these is a known gap or follows from the rules, but could hurt on air. All were tried.

- **With `--level`, one stray sample can bury a clip, and nothing is said.** At `--level 6`, a
  message that peaks at 0.08 airs at 0.04 if it has one click at 1.0, and at 0.00004 if it has one
  damaged sample of 1000. Without `--level`, that second clip gets a warning of 62.51 dB.
- **With `--level`, a dead recording airs as loud noise.** Hiss at 0.00001 is turned up by 94 dB to
  0.501, with no message.
- **A level that doesn't fit is only warned of,** which is NOTES.md's open question.
  `--level 6 --depth 0.1` airs the alert at 0.011, and exits with 0.
- **`live` stops while standard error isn't read.** A sheet gives a line for each cue, so an unread
  pipe stopped the audio at about the 680th cue of a run that had nothing wrong with it.
- **There's no limit on the wait for a crossing.** Five seconds of silence with a DC offset of 0.001
  made a live alert 5 s late, and kept a file ducked for 3 s too long. Both were warned of.
- **A clip that's cut short isn't noticed if its header has no count.** A fifth of one aired, with
  exit code 0.
- **`file` misses a change to the program that keeps its size and time,** and exits with 0. Ctrl-C
  leaves its hidden partial file behind.

### What was tried, and found right

- 3,000 random sheets through both commands, against a model in Python written for this review. They
  had rates from 1 to 768,000, rare crossings, NaNs and overs, tiny and huge clips, and levels from
  0 to 60. Exit codes all matched, and so did the audio, places and warnings of delay and level of
  each run that succeeded.
- The edges and odd spellings of `--level`, `--depth` and times, and repeated options.
- Sheets with a byte order mark, CR LF, trailing comments, names that look like times or options or
  aren't UTF-8, and `..` through a linked folder.
- Outputs that are links, inputs or devices. Programs that are cut short, doubled, or replaced or
  rewritten in mid-run. `live` piped into itself, fed pieces of odd sizes in lockstep, and given
  closed, full and non-blocking streams.
- A 24-hour program (8 GB), an hour-long clip, a million cues, a cue of 600,000 parts and 20,000
  different clips. None took over 6 s, and `--level` added at most a fifth to the time.
