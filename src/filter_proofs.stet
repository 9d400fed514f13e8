// Why choosing from the queue, a block at a time, gives each cue the start that the whole stream
// calls for.

part of filter

// The samples that have gone out are all out of reach or too early, so it's enough to search the
// queue.
proof fn chosen_in_queue(
  sent: [F16],
  queue: [F16],
  is_last: Bool,
  from: Int,
  target: Int,
  reach: Int,
  found: Int?,
  aim: Int,
) {
  require reach >= 0, 0 <= from <= sent.size <= max(from, target - reach)
  require can_choose(sent.size + queue.size, is_last, target, reach)
  require is_nearest(sent.last() else silence, queue, 0, target - sent.size, found)
  require aim
    == if found is some(at) and (sent.size + at - target).abs() <= reach {
      sent.size + at
    } else {
      target
    }

  claim is_aim(sent + queue, is_last, from, target, reach, aim)
}

// A block only changes the aim if it brings the last sample within reach.
proof fn stays_chosen(
  received: [F16],
  block: [F16],
  is_last: Bool,
  from: Int,
  target: Int,
  reach: Int,
  aim: Int,
) {
  require reach >= 0, is_aim(received, false, from, target, reach, aim)
  require can_choose(received.size, false, target, reach)
  claim is_aim(received + block, is_last, from, target, reach, aim)
}

// A start that has waited for the delay is right, whatever comes later.
proof fn stays_started(
  received: [F16],
  block: [F16],
  from: Int,
  target: Int,
  reach: Int,
  start: Int?,
) {
  require reach >= 0, start is some(at) and at + 2 * reach < received.size
  require is_start(received, from, target, reach, start)
  claim is_start(received + block, from, target, reach, start)
}

// The first crossing from the right aim is the right start.
proof fn starts_on_aim(
  sent: [F16],
  queue: [F16],
  is_last: Bool,
  from: Int,
  target: Int,
  reach: Int,
  aim: Int,
  start: Int?,
) {
  require reach >= 0, is_aim(sent + queue, is_last, from, target, reach, aim)
  require is_first(silence, sent, max(aim, from), start)
  require if start is none {
    is_last and queue.is_empty()
  } else {
    is_last or queue.size >= 2 * reach
  }

  claim is_start(sent + queue, from, target, reach, start)
}

// A new block leaves the earlier cues' starts right. The current cue's aim is either final, or can
// still be chosen.
proof fn take_in(
  splicer: Splicer,
  received: [F16],
  block: [F16],
  is_last: Bool,
  reach: Int,
  aim: Int,
) {
  require reach >= 0, splicer.position == 0 or splicer.position + 2 * reach <= received.size
  require has_starts(splicer, received, reach, splicer.finished)
  require is_aimed(splicer, received, false, reach, aim)
  claim has_starts(splicer, received + block, reach, splicer.finished)
  claim if splicer.cues.get(splicer.finished) is some(cue) and received.size <= cue.target + reach {
    can_aim(splicer, reach)
  } else {
    is_aimed(splicer, received + block, is_last, reach, aim)
  }

  (cues, envelopes, current) = (splicer.cues, splicer.envelopes, splicer.finished)
  prove every index in 0..current {
    is_start(
      received + block,
      turn_of(envelopes, index),
      cues[index].target,
      reach,
      envelopes[index].start,
    )
  } by {
    stays_started(
      received,
      block,
      turn_of(envelopes, index),
      cues[index].target,
      reach,
      envelopes[index].start,
    )
  }

  if current < cues.size and received.size > cues[current].target + reach {
    stays_chosen(
      received,
      block,
      is_last,
      turn_of(envelopes, current),
      cues[current].target,
      reach,
      aim,
    )
  }
}

// The splicer either ends the current cue, which had the right start, or is still aimed at it.
proof fn step(before: Splicer, after: Splicer, queue: [F16], is_last: Bool, reach: Int, aim: Int) {
  spec received = after.program + queue

  require reach >= 0, is_last or queue.size >= 2 * reach
  require after.is_step_from(before), after.starts_from(before.finished, aim)
  require has_starts(before, received, reach, before.finished)
  require is_aimed(before, received, is_last, reach, aim)

  claim has_starts(after, received, reach, after.finished)
  claim if after.finished == before.finished { is_aimed(after, received, is_last, reach, aim) }

  index = before.finished
  prove every earlier in 0..=index {
    turn_of(after.envelopes, earlier) == turn_of(before.envelopes, earlier)
  }

  if after.finished > index {
    (from, target) = (turn_of(after.envelopes, index), after.cues[index].target)
    starts_on_aim(
      after.program,
      queue,
      is_last,
      from,
      target,
      reach,
      aim,
      after.envelopes[index].start,
    )
  }
}

// At the end of the stream, the current cue has the right start too, or there's none for it.
proof fn end_stream(splicer: Splicer, reach: Int, aim: Int) {
  require reach >= 0, has_starts(splicer, splicer.program, reach, splicer.finished)
  require is_aimed(splicer, splicer.program, true, reach, aim)
  claim has_starts(splicer, splicer.program, reach, splicer.finished + 1)
}
