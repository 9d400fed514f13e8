# Reviews

## 2027-01-07, of 582ebbf

### Bugs

**1. If clips are replaced while a sheet is being loaded, a cue can air a different clip, with no
warning.** It's enough to refresh them in the usual safe way, by writing a copy and renaming it. In
a scratch folder on ext4, with `splice` and the demo's two captures:

    cp alert.cap test.cap; cp program.cap flood.cap; mkfifo slow.cap
    printf '1s test.cap\n5s slow.cap\n9s flood.cap\n' > sheet
    (head -c 8 program.cap; printf '\377%.0s' 1 2 3 4 5 6 7 8; head -c 2400000 /dev/zero) > day.cap
    ./splice file day.cap -o out.cap --cues sheet --depth 12 --ramp 20ms &
    sleep 1; for f in test.cap flood.cap; do cp $f new; mv new $f; done
    cat alert.cap > slow.cap; wait $!

- **The right answer:** line 3 plays the 10 s of flood.cap, or the run is refused. That name held
  the same bytes at every moment, and README.md says that a cue's alert is its own clips.
- **What it did:** line 3 played the 2 s of test.cap, and flood.cap never aired. It printed
  `line 3: ducked at 9.0000s (sample 432000), released at 11.0200s (sample 528960)` and exited with
  0, in three runs of three.
- **How likely it is:** the pipe only makes the timing sure. With regular files alone, and a
  ten-minute clip on line 2, both `file` and `live` aired the wrong clip in all 12 runs where the
  refresh came 10 to 40 ms after the start. A refresh at 60 ms or later did no harm.

### For the owner to decide

Each of these is a known gap or follows from the rules, but could hurt on air. All were tried.

- **With `--level`, one stray sample can bury a clip, and nothing is said.** At `--level 6`, a
  message that peaks at 0.08 airs at 0.04 if it has one click at 1.0, and at 0.00004 if it has one
  damaged sample of 1000. Without `--level`, that second clip gets a warning of 62.51 dB.
- **With `--level`, a dead recording airs as loud noise.** Hiss at 0.00001 is turned up by 94 dB to
  0.501, with no message.
- **A level that doesn't fit is only warned of,** which is NOTES.md's open question.
  `--level 6 --depth 0.1` airs the alert at 0.011, and exits with 0.
- **`live` stops while standard error isn't read.** A sheet gives a line for each cue, so an unread
  pipe stopped the audio at about the 680th cue of a run that had nothing wrong with it.
- **There's no limit on the wait for a crossing.** Five seconds of silence with a DC offset of 0.001
  made a live alert 5 s late, and kept a file ducked for 3 s too long. Both were warned of.
- **A clip that's cut short isn't noticed if its header has no count.** A fifth of one aired, with
  exit code 0.
- **`file` misses a change to the program that keeps its size and time,** and exits with 0. Ctrl-C
  leaves its hidden partial file behind.

### What was tried, and found right

- 3,000 random sheets through both commands, against a model in Python written for this review. They
  had rates from 1 to 768,000, rare crossings, NaNs and overs, tiny and huge clips, and levels from
  0 to 60. Exit codes all matched, and so did the audio, places and warnings of delay and level of
  each run that succeeded.
- The edges and odd spellings of `--level`, `--depth` and times, and repeated options.
- Sheets with a byte order mark, CR LF, trailing comments, names that look like times or options or
  aren't UTF-8, and `..` through a linked folder.
- Outputs that are links, inputs or devices. Programs that are cut short, doubled, or replaced or
  rewritten in mid-run. `live` piped into itself, fed pieces of odd sizes in lockstep, and given
  closed, full and non-blocking streams.
- A 24-hour program (8 GB), an hour-long clip, a million cues, a cue of 600,000 parts and 20,000
  different clips. None took over 6 s, and `--level` added at most a fifth to the time.

## 2027-01-07, second review, of 4b4e24f

The code is the same as above, and that review's bug still happens. The two here both take an
unusual setup, and are less serious than that one.

### Bugs

**1. `live` loses samples if its input is a packet socket with blocks of over 4,096 bytes.** That's
43 ms at 48 kHz. Run this in Python, beside `splice` and the demo's two captures. It sends the
program in blocks of 100 ms, under a live stream's header:

    import socket, subprocess
    a, b = socket.socketpair(socket.AF_UNIX, socket.SOCK_SEQPACKET)
    run = subprocess.Popen("./splice live --alert alert.cap --at 3.5s --depth 12 --ramp 20ms "
                           "> out.cap", shell=True, stdin=b)
    program = open("program.cap", "rb").read()
    a.send(program[:8] + b"\xff" * 8)
    for at in range(16, len(program), 9600): a.send(program[at:at + 9600])
    a.close(); print(run.wait())

- **The right answer:** out.cap has all 480,000 samples (960,016 bytes), or the run is refused.
  SPEC.md says that the output has exactly as many samples as the program, and README.md that `live`
  "takes blocks of any size".
- **What it did:** out.cap had 477,248 samples (954,512 bytes). Samples 2,048 to 4,799 were cut out,
  so the audio jumps there, and the alert came 57 ms later in the program than it should. There was
  no warning, and the exit code was 0, in every run.
- **How likely it is:** it takes a socket that keeps packets apart, handed straight to `live`. UDP
  did the same, and so did sending in real time. Blocks of 1 s lost 207,616 samples. Nothing was
  lost with a pipe, a stream socket or packets of up to 4,096 bytes. If the header has a count, the
  samples are still lost, but the run ends with 2.

**2. `live` writes into one of its own inputs, and exits with 0.**

    cp alert.cap tone.cap; echo '1s tone.cap' > sheet; cp program.cap p.cap
    ./splice live --cues sheet --depth 12 --ramp 20ms < p.cap >> p.cap
    ./splice live --cues sheet --depth 12 --ramp 20ms < program.cap >> tone.cap

- **The right answer:** each exits with 2, and writes nothing. NOTES.md says that "an output that's
  one of the inputs" is refused, and makes no exception for `live`. `file` does refuse it.
- **What it did:** each printed only where it ducked, and exited with 0. p.cap and tone.cap had each
  grown by 960,016 bytes, and the tool then refused them, as having more samples than their headers
  say. `>> sheet` spoiled the sheet likewise. With `< p.cap 1<> p.cap`, the original audio was
  overwritten.
- **How likely it is:** it takes a slip in a redirection. With a plain `>`, the shell has emptied
  the file before the tool starts, so no program could help.

### For the owner to decide

These are new since the list above. All were tried.

- **A cue's time may begin with `+`, and still counts from the program's start.** After
  `2s alert.cap`, the line `+5s alert.cap` airs at 5 s, with exit code 0. Elsewhere in a sheet `+5s`
  is a pause, so its writer may well have meant five seconds after the cue before.
- **A sheet that's cut short after any clip's name is taken as whole.** The first 12 bytes of a
  sheet of two cues aired half of the first and none of the second, with exit code 0. A lone CR
  doesn't end a line either, so a comment that ends with one hides the cue after it.
- **One missing clip keeps the whole program off the air.** With a bad name in the cue for 23h,
  `live` exits with 2 and passes on nothing. That's as the cue sheet's ticket asked.
- **A second header in a stream with no count is played as audio.** If the recorder restarts into
  the same pipe, `live` sends out samples of 2.6 and 56, or NaNs, and exits with 0. If the recorder
  stopped in mid-sample, all that follows is noise, half of it beyond full scale, and nothing is
  said until the stream ends. Two clips joined by `cat`, the first with no count, aired at 0.00001
  with `--level 6` and no warning, since the second header counts as stray samples.
- **`live < FILE` exits with 0 if the file grows or is rewritten.** It leaves out what was added, as
  README.md says. After a rewrite in place, it aired the start of one version and the rest of the
  other. If the file shrinks it exits with 2, but only says `it's busy`.
- **A signal leaves `live --alert` with no record of an alert that went on air,** as README.md
  says, and drops the last 25 ms. For a stream that never ends, that's the usual way to stop.
- **Runs of `file` that save to one output at the same time all succeed.** Six exited with 0, and
  the output was whole, but held just one of their alerts.
- **A message that can't be written is dropped,** though NOTES.md says that `live` never drops one.
  With standard error on a full disk, or its reader gone, the audio was right and the exit code 0.

### What was tried, and found right

- A live stream of 26 hours, with cues across and beyond sample 2^32. Its memory stayed at 1.3 MB.
- Blocks of 10 ms in real time, while 10,000 cues queued up. The slowest answer took 9 ms.
- Stalls of five and a half minutes in the header, the stream, the output's reader and a clip's
  pipe. Stopping and resuming the process, and a hangup under `nohup`.
- One stream socket as both input and output. Standard input at an offset in a file. 2,000 messages
  to a non-blocking pipe, socket or terminal that was read late, and none lost.
- Folders with odd names, and `//`, `/./` and trailing slashes in paths. Outputs that reach the
  program by a roundabout path, or have a 255-byte name. Links and `-o` in a `stet release` build.
- `file` killed four times while saving, and at a limit on file size. The old output stayed whole,
  and the next run cleared away the partial file.
- Sheets with NULs, control characters and huge times, and a capture given as the sheet. Repeats
  hidden by `--`, `=` or a shortened name. README.md's figures for `--level 2.52` and `6.05`.
