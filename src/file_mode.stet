// Splices a capture that's in a file. It holds a block at a time, however long the file is.

import half { F16 }
import io
import ./capture { Header, Rate, header_size, sample_size, samples_of_capture }
import ./crossing { is_crossing, is_nearest, silence }
import ./delays { Watch }
import ./failures { Failure, damaged_program }
import ./messages { about, say, time_name }
import ./outcome
import ./request { Clip, Request }
import ./run_spec { is_done, is_set_up }
import ./setup
import ./splicer { Splicer, turn_of }
import ./times { to_samples }

const block_size = 1 << 15

// A crossing is nearly always close by, and a sheet has many to find, so a search begins small.
const first_search_size = 1 << 9

// `stat` is from before the file's first read.
type Program { file: io.File, stat: io.Stat, header_bytes: List<u8>, rate: Rate, count: Size }
  claim @header_bytes.size == header_size

// Whether the file has held `contents` for every read, and that has this program's size.
spec fn Program.is_read_from(self, contents: [u8]) -> Bool {
  io.holds(@file.name, contents) and contents.size == header_size + sample_size * @count
}

// Saves the output only if every cue fits.
pub fn run(request: Request, take clips: List<Clip>, input: Path, output: Path) {
  claim never uses files except [files.read, io.save_with]
  claim before io.save_with(path, _, _) { path == output }
  claim Program.write_spliced.calls.size <= 1
  claim succeeds == (io.save_with returned _)

  // What's saved is what the file holds, with each cue spliced in from its nearest crossing.
  claim every contents: List<u8> {
    if succeeds and io.holds(input.display(), contents) {
      any Program.write_spliced(_, splicer, _, _) returned written {
        is_done(request, old clips, contents, written, splicer)
          and has_nearest_starts(splicer, samples_of_capture(contents))
      }
    }
  }

  // A delay is warned of just if it's too long, and the output was saved.
  claim if fails {
    delays.has_never_warned()
  } else {
    any outcome.check_fit(splicer) returned _ {
      any Program.open(_) returned program { delays.has_warned_of(splicer, program.rate) }
    }
  }

  program = Program.open(input)
  prepared = setup.prepare(request, clips, program.rate)
  var splicer = take prepared.splicer
  aim = program.aim(splicer)

  // This step saves the prover a long search.
  prove every contents: List<u8> {
    if io.holds(input.display(), contents) {
      program.is_read_from(contents)
        and program.header_bytes == contents[..header_size]
        and program.rate == capture.rate_in(contents)
        and is_on_course(splicer, samples_of_capture(contents), aim)
    }
  }

  io.save_with(output, add => {
    _ = program.write_spliced(edit splicer, aim, add)
    outcome.check_fit(splicer)
  }) catch io.Error(e) {
    fail Failure.write_failed("{e}")
  }

  prove is_set_up(splicer, request, old clips, program.rate)
  prove every contents: List<u8> {
    if io.holds(input.display(), contents) {
      splicer.program == samples_of_capture(contents)
        and has_nearest_starts(splicer, samples_of_capture(contents))
    }
  }

  prove every contents: List<u8> {
    if io.holds(input.display(), contents) {
      every Program.write_spliced(_, used, _, _) returned written {
        identical(used, splicer) and is_done(request, old clips, contents, written, splicer)
      }
    }
  }

  for warning in prepared.clip_warnings { say(warning) }
  report(splicer, program.rate)
}

// Says what became of each cue, and then of the program.
fn report(splicer: Splicer, rate: Rate) {
  require splicer.is_complete()
  claim delays.has_warned_of(splicer, rate)

  var watch = Watch(rate)
  for index, cue in splicer.cues {
    invariant to_samples(100ms, rate) == watch.limit and watch.is_shown_by(splicer)
    invariant watch.ducks >= index and watch.releases >= index
    invariant watch.has_warned_since(0, 0, splicer)

    watch.check(splicer, index + 1)
    say(outcome.placement(splicer, index, rate))
    say(outcome.turned_down_warning(cue))
  }

  say(outcome.overs_warning(splicer))
}

// Whether each cue that's over started on the nearest of the crossings in its turn.
spec fn has_nearest_starts(splicer: Splicer, program: [F16]) -> Bool {
  opaque
  every index in 0..splicer.finished {
    is_nearest_for(splicer, index, program, splicer.envelopes[index].start)
  }
}

// Whether the current cue, if there is one, is aimed at the nearest of the crossings in its turn.
spec fn is_aimed(splicer: Splicer, program: [F16], aim: Size) -> Bool {
  opaque
  is_nearest_for(splicer, splicer.finished, program, aim)
    and splicer.starts_from(splicer.finished, aim)
}

spec fn is_on_course(splicer: Splicer, program: [F16], aim: Size) -> Bool {
  has_nearest_starts(splicer, program) and is_aimed(splicer, program, aim)
}

// The splicer either ends the current cue, which started on its aim, or is still aimed at it.
proof fn step(before: Splicer, after: Splicer, program: [F16], aim: Size) {
  require is_on_course(before, program, aim), after.program.is_prefix_of(program)
  require after.is_step_from(before), after.starts_from(before.finished, aim)
  claim has_nearest_starts(after, program)
  claim if after.finished == before.finished { is_aimed(after, program, aim) }

  index = before.finished
  prove every earlier in 0..=index {
    turn_of(after.envelopes, earlier) == turn_of(before.envelopes, earlier)
  }

  prove every at in 0..after.program.size {
    is_crossing(silence, after.program, at) == is_crossing(silence, program, at)
  }
}

spec fn is_nearest_for(splicer: Splicer, index: Int, program: [F16], start: Int?) -> Bool {
  if 0 <= index < splicer.cues.size {
    is_nearest(
      silence,
      program,
      turn_of(splicer.envelopes, index),
      splicer.cues[index].target,
      start,
    )
  }
}

// Passes the header and all of the spliced samples to `add`. The result is those bytes.
fn Program.write_spliced(
  self,
  edit splicer: Splicer,
  first_aim: Size,
  add: fn([u8]) fails io.Error,
) -> ProofOnly<List<u8>> {
  require splicer.position == 0
  claim if succeeds { capture.is_capture(result, @header_bytes, splicer.output) }
  claim if succeeds {
    splicer.position == @count and splicer.is_set_like(old splicer)
  }

  claim every contents: List<u8> {
    if succeeds and @is_read_from(contents) { splicer.program == samples_of_capture(contents) }
  }

  claim every contents: List<u8> {
    if succeeds
        and @is_read_from(contents)
        and is_on_course(old splicer, samples_of_capture(contents), first_aim) {
      has_nearest_starts(splicer, samples_of_capture(contents))
    }
  }

  var bytes = List.filled(sample_size * block_size, u8(0))
  var samples = List.filled(block_size, silence)
  var written: ProofOnly<List<u8>> = proof_only([])
  var aim = first_aim
  write(@header_bytes, add, edit written)
  while splicer.position < @count {
    // All that has been written is the splicer's output, and all that it has seen is from the file.
    invariant capture.is_capture(written, @header_bytes, splicer.output)
    invariant every contents: List<u8> {
      if @is_read_from(contents) {
        splicer.program == samples_of_capture(contents)[..splicer.position]
      }
    }

    invariant every contents: List<u8> {
      if @is_read_from(contents)
          and is_on_course(old splicer, samples_of_capture(contents), first_aim) {
        is_on_course(splicer, samples_of_capture(contents), aim)
      }
    }

    size = min(block_size, @count - splicer.position)
    @read(splicer.position, edit bytes[..sample_size * size], edit samples[..size])
    @splice(edit splicer, edit aim, edit samples[..size])
    capture.encode(samples[..size], edit bytes[..sample_size * size])
    proof capture.extends(written, bytes[..sample_size * size])
    write(bytes[..sample_size * size], add, edit written)
  }

  written
}

// Splices a block, and aims each cue as its turn comes.
fn Program.splice(self, edit splicer: Splicer, edit aim: Size, edit block: [F16]) fails Failure {
  require splicer.position + block.size <= @count
  claim never uses files except [files.read]
  claim if succeeds {
    splicer.position == old splicer.position + block.size
      and splicer.program == old splicer.program + old block
      and splicer.output == old splicer.output + block
      and splicer.is_set_like(old splicer)
  }

  claim every contents: List<u8> {
    program = samples_of_capture(contents)
    if succeeds
        and @is_read_from(contents)
        and (old splicer.program + old block).is_prefix_of(program)
        and is_on_course(old splicer, program, old aim) {
      is_on_course(splicer, program, aim)
    }
  }

  var done = 0
  while done < block.size {
    invariant 0 <= done <= block.size and block[done..] == (old block)[done..]
    invariant splicer.position == old splicer.position + done
    invariant splicer.program == old splicer.program + (old block)[..done]
    invariant splicer.output == old splicer.output + block[..done]
    invariant splicer.is_set_like(old splicer)
    invariant every contents: List<u8> {
      program = samples_of_capture(contents)
      if @is_read_from(contents)
          and (old splicer.program + old block).is_prefix_of(program)
          and is_on_course(old splicer, program, old aim) {
        is_on_course(splicer, program, aim)
      }
    }

    spec before = splicer
    finished = splicer.finished
    done += splicer.process(edit block[done..], aim)
    prove splicer.program == old splicer.program + (old block)[..done]
    prove every contents: List<u8> {
      if (old splicer.program + old block).is_prefix_of(samples_of_capture(contents))
          and is_on_course(before, samples_of_capture(contents), aim) {
        has_nearest_starts(splicer, samples_of_capture(contents))
          and if splicer.finished == finished {
            is_aimed(splicer, samples_of_capture(contents), aim)
          }
      }
    } by {
      step(before, splicer, samples_of_capture(contents), aim)
    }

    if splicer.finished > finished { aim = @aim(splicer) }
  }
}

// Finds the crossing for the cue whose turn has just come. After the last cue, any aim will do.
fn Program.aim(self, splicer: Splicer) -> Size fails Failure {
  proved require splicer.is_at_turn()
  claim never uses files except [files.read]
  claim every contents: List<u8> {
    if succeeds and @is_read_from(contents) {
      is_aimed(splicer, samples_of_capture(contents), result)
    }
  }

  cue = splicer.cues.get(splicer.finished) else return 0
  if cue.target >= @count {
    message = "{time_name(cue.line)} is past the program's last sample"
    fail :does_not_fit(about(cue.line, message))
  }

  @nearest_crossing(splicer.position, max(cue.target, splicer.position)) else {
    reason = if splicer.finished == 0 {
      "never crosses zero"
    } else {
      "ends before ducking can start"
    }

    fail :does_not_fit(about(cue.line, "the program {reason}"))
  }
}

// A proof can't see what `add` is given, so always call it through this, which keeps a record.
fn write(bytes: [u8], add: fn([u8]) fails io.Error, edit written: ProofOnly<List<u8>>) {
  add(bytes)
  written = proof_only(written + bytes)
}

fn Program.open(path: Path) -> Program fails Failure {
  claim never uses files except [files.read]
  claim if succeeds { result.file.name == path.display() }
  claim every contents: List<u8> {
    if succeeds and io.holds(path.display(), contents) {
      result.is_read_from(contents)
        and result.header_bytes == contents[..header_size]
        and result.rate == capture.rate_in(contents)
    }
  }

  {
    file = io.open(path)
    stat = file.stat()
    size = file.size()
    header_bytes = file.read_exact(0, header_size) else fail capture.Damaged.no_header
    header = Header.parse(header_bytes)
    body_size = Size.of(size - header_size) else fail file.error(:changed)
    Program { file, stat, header_bytes, rate: header.rate, count: header.count_samples(body_size) }
  } catch e {
    fail match e {
      io.Error(error) => Failure.bad_input("{error}")
      capture.Damaged(damage) => damaged_program(damage)
    }
  }
}

// Fills `samples` from this position, by way of `bytes`. Fails if the file has changed since it was
// opened, since these samples might not belong with those that were read before.
fn Program.read(self, at: Size, edit bytes: [u8], edit samples: [F16]) fails Failure {
  require bytes.size == sample_size * samples.size, at + samples.size <= @count
  claim never uses files except [files.read]
  claim every contents: List<u8> {
    if succeeds and @is_read_from(contents) {
      samples == samples_of_capture(contents)[at..at + samples.size]
    }
  }

  {
    size = @file.read_at(header_size + sample_size * at, edit bytes)
    if size < bytes.size or @file.stat() != @stat { fail @file.error(:changed) }
  } catch e {
    fail Failure.bad_input("{e}")
  }

  capture.decode(bytes, edit samples)
}

// Searches outward from the target, up to a block each way at a time, but not before `from`.
fn Program.nearest_crossing(self, from: Size, target: Size) -> Size? fails Failure {
  require from <= target
  claim never uses files except [files.read]
  claim every contents: List<u8> {
    if succeeds and @is_read_from(contents) {
      is_nearest(silence, samples_of_capture(contents), from, target, result)
    }
  }

  var distance = 0
  while distance < max(target - from, @count - target) {
    invariant every contents: List<u8> {
      if @is_read_from(contents) {
        every at in max(target - distance, from)..target + distance {
          not is_crossing(silence, samples_of_capture(contents), at)
        }
      }
    }

    farther = distance + distance.clamp(first_search_size, block_size)
    earlier = @nearest_between(max(target - farther, from), target - distance, target)
    later = @nearest_between(target + distance, target + farther, target)
    if crossing.nearer(target, earlier, later) is some(found) { return found }
    distance = farther
  }

  none
}

// The range may reach past either end of the program.
fn Program.nearest_between(self, low: Int, high: Int, target: Size) -> Size? fails Failure {
  claim never uses files except [files.read]
  claim every contents: List<u8> {
    if succeeds and @is_read_from(contents) {
      is_nearest_between(samples_of_capture(contents), low, high, target, result)
    }
  }

  (from, to) = (max(low, 0), min(high, @count))
  if from >= to { return none }

  // The first item is the sample before the range, which is silence at the program's start.
  var samples = List.filled(1 + to - from, silence)
  first_read = max(from - 1, 0)
  var bytes = List.filled(sample_size * (to - first_read), u8(0))
  @read(first_read, edit bytes, edit samples[first_read + 1 - from..])
  prove every contents: List<u8> {
    if @is_read_from(contents) {
      every at in from..to {
        is_crossing(silence, samples_of_capture(contents), at)
          == is_crossing(samples[0], samples[1..], at - from)
      }
    }
  }

  from + try crossing.nearest(samples[0], samples[1..], target - from)
}

// Whether `found` is the nearest of the crossings from `low` up to `high`.
spec fn is_nearest_between(program: [F16], low: Int, high: Int, target: Int, found: Int?) -> Bool {
  (if found is some(at) { low <= at < high and is_crossing(silence, program, at) })
    and every other in low..high {
      if is_crossing(silence, program, other) {
        found is some(at) and ((at - target).abs(), at) <= ((other - target).abs(), other)
      }
    }
}
