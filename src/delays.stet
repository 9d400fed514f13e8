// Warns the engineer when a wait puts a ramp far from its time.

import ./capture { Rate }
import ./job
import ./splicer { Splicer, turn_of }

table Delay | warning: Str {
  duck      | "the duck is more than 100 ms off time, for want of a zero crossing"
  queue     | "the duck is more than 100 ms off time, behind the cue before"
  release   | "the release is more than 100 ms overdue, for want of a zero crossing"
}

// Remembers how many cues' ducks and releases have been judged. The cues are in order of time, so
// the output shows them in order too, and a block needn't look at them all. `limit` is in samples.
pub type Watch {
  pub readonly limit: Size,
  pub readonly ducks: Size = 0,
  pub readonly releases: Size = 0,
}

// Whether each cue has had each warning once if its ramp is more than 100 ms off, and otherwise
// never.
pub spec fn has_warned_of(splicer: Splicer, rate: Rate) -> Bool {
  job.to_samples(100ms, rate) is some(limit) and every index in 0..splicer.cues.size {
    (envelope, target) = (splicer.envelopes[index], splicer.cues[index].target)
    is_behind = turn_of(splicer.envelopes, index) > target
    envelope.start is some(start) and envelope.release is some(release) and {
      is_off_time = not (target - limit <= start <= target + limit)
      is_overdue = release > start + splicer.ramp.length + envelope.alert_size + limit
      warnings(index, :duck) == once_if(is_off_time and not is_behind)
        and warnings(index, :queue) == once_if(is_off_time and is_behind)
        and warnings(index, :release) == once_if(is_overdue)
    }
  }
}

pub spec fn has_never_warned() -> Bool { warn never called }

// How many times a cue has had this warning.
spec fn warnings(index: Size, delay: Delay) -> Int { warn(_, index, delay).calls.size }

spec fn once_if(condition: Bool) -> Int {
  if condition { 1 } else { 0 }
}

pub fn Watch.new(rate: Rate) -> Watch {
  Watch { limit: job.to_samples(100ms, rate) else panic("100 ms is in range") }
}

// Gives each warning about the first `count` cues that the splicer's output so far calls for,
// unless it has been given before. It only writes or allocates when it does give one.
pub fn Watch.check(edit self, splicer: Splicer, count: Size) {
  require count <= splicer.cues.size

  while @ducks < count and @shows_duck(splicer, @ducks) {
    if @is_duck_off_time(splicer, @ducks) {
      warn(splicer, @ducks, if is_behind(splicer, @ducks) { :queue } else { :duck })
    }

    @ducks += 1
  }

  while @releases < count and @shows_release(splicer, @releases) {
    if @is_release_overdue(splicer, @releases) { warn(splicer, @releases, :release) }
    @releases += 1
  }
}

// Whether the output so far settles if this cue's duck is off time.
fn Watch.shows_duck(self, splicer: Splicer, index: Size) -> Bool {
  splicer.envelopes[index].start is not none or @is_duck_off_time(splicer, index)
}

fn Watch.shows_release(self, splicer: Splicer, index: Size) -> Bool {
  splicer.envelopes[index].release is not none or @is_release_overdue(splicer, index)
}

// A ramp that hasn't begun can begin no sooner than the splicer's next sample.
fn Watch.is_duck_off_time(self, splicer: Splicer, index: Size) -> Bool {
  target = splicer.cues[index].target
  start = splicer.envelopes[index].start else return splicer.position - target > @limit
  (start - target).abs() > @limit
}

fn Watch.is_release_overdue(self, splicer: Splicer, index: Size) -> Bool {
  envelope = splicer.envelopes[index]
  start = envelope.start else return false
  alert_end = start + envelope.ramp.length + envelope.alert_size
  (envelope.release else splicer.position) - alert_end > @limit
}

// Whether the cue before wasn't over by this one's time. It's only asked once that time has passed
// or this cue has begun.
fn is_behind(splicer: Splicer, index: Size) -> Bool {
  if index == 0 { return false }
  after = splicer.envelopes[index - 1].after() else return true
  after > splicer.cues[index].target
}

fn warn(splicer: Splicer, index: Size, delay: Delay) {
  job.say(job.about(splicer.cues[index].line, delay.warning))
}
