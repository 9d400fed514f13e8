// Splices a capture as it streams from standard input to standard output. A block is whatever has
// arrived, and its answer is written before the next is read.

import half { F16 }
import io
import system
import ./capture { Header, Rate, header_size, sample_size, samples_of_capture }
import ./delays { Watch }
import ./failures { Failure, damaged_program }
import ./filter { Filter, has_starts, max_block }
import ./messages { say }
import ./mixer { Mixer }
import ./outcome
import ./request { Clip, Request }
import ./run_spec { is_done, is_set_up }
import ./setup { Prepared }
import ./splicer { Splicer }
import ./times { to_samples }

// What has gone out can't be taken back, so the warnings don't wait for the run to succeed.
pub fn run(request: Request, take clips: List<Clip>) fails Failure {
  claim never uses files except [files.read]

  // What goes out is what came in, with each cue spliced in from the right crossing.
  claim every contents: List<u8> {
    if succeeds and stdin_holds(contents) {
      io.printed() is some(out) and any outcome.check_fit(splicer) returned _ {
        is_done(request, old clips, contents, out, splicer)
          and has_starts(
            splicer,
            samples_of_capture(contents),
            capture.rate_in(contents).ceil_div(80),
            splicer.cues.size,
          )
      }
    }
  }

  // Even if the splice doesn't fit, just as much goes out as came in.
  claim every contents: List<u8> {
    if fails :does_not_fit(_) and stdin_holds(contents) {
      io.printed() is some(out) and out.size == contents.size
    }
  }

  // A delay is warned of just if it's too long.
  claim if succeeds {
    any outcome.check_fit(splicer) returned _ {
      any Header.parse(_) returned header { delays.has_warned_of(splicer, header.rate) }
    }
  }

  var input = io.stdin()
  header = read_header(edit input)
  Prepared { splicer: at_start, clip_warnings } = setup.prepare(request, clips, header.rate)
  for warning in clip_warnings { say(warning) }
  for cue in at_start.cues { say(outcome.turned_down_warning(cue)) }

  var mixer = Mixer(Filter(at_start, header.rate))
  relay(edit input, edit mixer, header.rate) catch failure {
    say(outcome.overs_warning(mixer.splicer()))
    fail failure
  }

  splicer = mixer.splicer()
  say(outcome.overs_warning(splicer))

  // Damage is only reported now, so that every whole sample has gone out first.
  body_size = sample_size * splicer.position + input.buffered().size
  _ = header.count_samples(body_size) catch damage { fail damaged_program(damage) }
  outcome.check_fit(splicer)
  for index in 0..splicer.cues.size {
    say_placement_if_due(:run_succeeded, splicer, index, header.rate)
  }

  // These steps save the prover a long search.
  prove is_set_up(splicer, request, old clips, header.rate)
  prove every contents: List<u8> {
    if stdin_holds(contents) {
      io.printed() is some(out) and is_done(request, old clips, contents, out, splicer)
    }
  }
}

// Leaves the header's bytes in the input, for `relay` to pass on.
fn read_header(edit input: io.Reader) -> Header fails Failure {
  proved require is_unread(input)
  claim never uses files except [files.read]
  claim is_unread(input) and input.name == (old input).name
  claim if succeeds { input.buffered().size >= header_size }
  claim every contents: List<u8> {
    if succeeds and io.holds(input.name, contents) {
      contents.size >= header_size
        and contents[..header_size] == input.buffered()[..header_size]
        and capture.rate_in(contents) == result.rate
    }
  }

  fill(edit input, header_size)
  Header.parse(input.buffered()) catch damage { fail damaged_program(damage) }
}

// Passes on the header, and then every whole sample, by way of the mixer. A delay is warned of once
// the samples that show it have gone out.
fn relay(edit input: io.Reader, edit mixer: Mixer, rate: Rate) fails Failure {
  proved require is_unread(input)
  proved require input.buffered().size >= header_size
  proved require mixer.filter.received().is_empty() and not mixer.filter.has_ended
  claim never uses files except [files.read]
  claim if succeeds {
    mixer.filter.is_set_like(old mixer.filter) and input.name == (old input).name
  }

  claim never fails :does_not_fit(_)

  // However the input ends, every whole sample that was read goes out, unless a write fails.
  spec header = (old input).buffered()[..header_size]
  claim if not (fails :write_failed(_)) {
    mixer.filter.is_finished()
      and has_printed(header, mixer.splicer().output)
      and input.position() == header_size + sample_size * mixer.splicer().output.size
      and input.buffered().size < sample_size
  }

  claim every contents: List<u8> {
    if succeeds and io.holds(input.name, contents) and contents.size >= header_size {
      mixer.splicer().program == samples_of_capture(contents)
        and contents.size
          == header_size + sample_size * mixer.splicer().position + input.buffered().size
    }
  }

  claim if succeeds { delays.has_warned_so_far(mixer.splicer(), rate) }
  claim if succeeds and mixer.splicer().is_complete() {
    delays.has_warned_of(mixer.splicer(), rate)
  }

  send(input.buffered()[..header_size])
  input.skip(header_size)
  var watch = Watch(rate)

  // A read that fails ends the stream, and is reported once the held samples have gone out.
  var read_failure: Failure? = none
  loop {
    invariant input.name == (old input).name and input.end == system.no_limit
    invariant not mixer.filter.has_ended and mixer.filter.is_set_like(old mixer.filter)
    invariant input.position() == header_size + sample_size * mixer.filter.received().size
    invariant if read_failure is none { has_taken(input, mixer.filter.received()) }
    invariant has_printed(header, mixer.splicer().output)
    invariant has_kept_up(watch, mixer.splicer(), rate)

    // Read a block, and mix it.
    fill(edit input, sample_size) catch failure { read_failure = failure }
    count = min(input.buffered().size / sample_size, max_block)
    (block, is_last) = (input.buffered()[..sample_size * count], count == 0)
    finished = mixer.splicer().finished
    spec before = mixer.splicer()
    size = mixer.process(block, is_last)

    // The block is the input's next, its answer is the output's next, and no warning is undone.
    proof capture.reads_on(input.position(), block)
    proof capture.extends(io.printed() else [], mixer.bytes[..size])
    proof delays.stays_judged(watch, before, mixer.splicer())
    prove has_kept_up(watch, mixer.splicer(), rate)

    // Send the answer, and then say what it shows.
    send(mixer.bytes[..size])
    announce(mixer.splicer(), finished, edit watch, rate)
    prove has_kept_up(watch, mixer.splicer(), rate)  // This saves the prover a long search.
    input.skip(sample_size * count)
    if is_last { break }
  }

  if read_failure is some(failure) { fail failure }
}

// Says what the latest block has shown. `finished` is how many cues were over before it.
fn announce(splicer: Splicer, finished: Size, edit watch: Watch, rate: Rate) {
  proved require watch.is_shown_by(splicer)
  claim watch.limit == old watch.limit and watch.is_shown_by(splicer)
  claim watch.is_up_to_date(splicer)
  claim watch.ducks >= old watch.ducks and watch.releases >= old watch.releases
  claim watch.has_warned_since(old watch.ducks, old watch.releases, splicer)
  claim if splicer.is_complete() { min(watch.ducks, watch.releases) == splicer.cues.size }

  for index in finished..splicer.finished {
    invariant watch.ducks >= old watch.ducks and watch.releases >= old watch.releases

    watch.check(splicer, index + 1)
    say_placement_if_due(:cue_over, splicer, index, rate)
  }

  watch.check(splicer, splicer.cues.size)
}

type Occasion = cue_over | run_succeeded

// Says where a cue ducked, on just one of the two occasions. A sheet may play all day, so each of
// its cues is announced as soon as it's over. With `--alert`, this is the last word of a run that
// succeeds.
fn say_placement_if_due(occasion: Occasion, splicer: Splicer, index: Size, rate: Rate) {
  due: Occasion = if splicer.cues[index].is_from_sheet() { :cue_over } else { :run_succeeded }
  if occasion == due { say(outcome.placement(splicer, index, rate)) }
}

spec fn is_unread(input: io.Reader) -> Bool {
  input.position() == 0 and input.end == system.no_limit
}

spec fn stdin_holds(contents: [u8]) -> Bool {
  every io.stdin() returned input { io.holds(input.name, contents) }
}

// Whether these are all of the samples before the input's position, whatever it holds.
spec fn has_taken(input: io.Reader, samples: [F16]) -> Bool {
  every contents: List<u8> {
    if io.holds(input.name, contents) and contents.size >= header_size {
      input.position() <= contents.size
        and samples == samples_of_capture(contents[..input.position()])
    }
  }
}

// Whether just the right warnings have been given, for all that the watch has judged.
spec fn has_kept_up(watch: Watch, splicer: Splicer, rate: Rate) -> Bool {
  to_samples(100ms, rate) == watch.limit
    and watch.is_shown_by(splicer)
    and watch.has_warned_since(0, 0, splicer)
}

// Whether all that has been printed is one capture, with this header and these samples.
spec fn has_printed(header: [u8], samples: [F16]) -> Bool {
  io.printed() is some(out) and capture.is_capture(out, header, samples)
}

// Waits for this many bytes, or the end of the input.
fn fill(edit input: io.Reader, size: Size) fails Failure {
  _ = input.fill(size) catch e { fail Failure.bad_input("{e}") }
}

fn send(bytes: [u8]) fails Failure {
  io.write_stdout(bytes) catch e { fail Failure.write_failed("{e}") }
}
