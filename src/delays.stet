// Warns the engineer when a wait puts a ramp far from its time.

import ./capture { Rate }
import ./messages { about, say }
import ./splicer { Splicer, turn_of }
import ./times { to_samples }

table Delay | warning: Str {
  duck      | "the duck is more than 100 ms off time, for want of a zero crossing"
  queue     | "the duck is more than 100 ms off time, behind the cue before"
  release   | "the release is more than 100 ms overdue, for want of a zero crossing"
}

// Remembers how many cues' ducks and releases have been judged. The cues are in order of time, so
// the output shows them in order too, and a block needn't look at them all. `limit` is in samples.
pub type Watch {
  pub readonly limit: Size,
  pub readonly ducks: Size = 0,
  pub readonly releases: Size = 0,
}

// Whether each cue has had each warning once if its ramp is more than 100 ms off, and otherwise
// never.
pub spec fn has_warned_of(splicer: Splicer, rate: Rate) -> Bool {
  to_samples(100ms, rate) is some(limit) and every index in 0..splicer.cues.size {
    (envelope, target) = (splicer.envelopes[index], splicer.cues[index].target)
    is_behind = turn_of(splicer.envelopes, index) > target
    envelope.start is some(start) and envelope.release is some(release) and {
      is_off_time = not (target - limit <= start <= target + limit)
      is_overdue = release > start + splicer.ramp.length + envelope.alert_size + limit
      warnings(index, :duck) == once_if(is_off_time and not is_behind)
        and warnings(index, :queue) == once_if(is_off_time and is_behind)
        and warnings(index, :release) == once_if(is_overdue)
    }
  }
}

pub spec fn has_never_warned() -> Bool { warn never called }

// How many times a cue has had this warning.
spec fn warnings(index: Size, delay: Delay) -> Int { warn(_, index, delay).calls.size }

spec fn once_if(condition: Bool) -> Int {
  if condition { 1 } else { 0 }
}

pub fn Watch.new(rate: Rate) -> Watch {
  claim to_samples(100ms, rate) == result.limit and result.ducks == 0 and result.releases == 0

  Watch { limit: to_samples(100ms, rate) else panic("100 ms is in range") }
}

// Gives each warning about the first `count` cues that the splicer's output so far calls for,
// unless it has been given before. It only writes or allocates when it does give one.
pub fn Watch.check(edit self, splicer: Splicer, count: Size) {
  require count <= splicer.cues.size
  proved require @is_shown_by(splicer)
  claim @limit == old @limit and @ducks >= old @ducks and @releases >= old @releases
  claim @is_shown_by(splicer) and @has_warned_since(old @ducks, old @releases, splicer)
  claim if splicer.is_complete() { @ducks >= count and @releases >= count }
  claim if count == splicer.cues.size { @is_up_to_date(splicer) }

  while @ducks < count and @shows_duck(splicer, @ducks) {
    invariant @limit == old @limit and @ducks >= old @ducks and @releases == old @releases
    invariant @is_shown_by(splicer) and @has_warned_since(old @ducks, old @releases, splicer)

    if @is_duck_off_time(splicer, @ducks) {
      warn(splicer, @ducks, if is_behind(splicer, @ducks) { :queue } else { :duck })
    }

    @ducks += 1
  }

  while @releases < count and @shows_release(splicer, @releases) {
    invariant @limit == old @limit and @ducks >= old @ducks and @releases >= old @releases
    invariant @is_shown_by(splicer) and @has_warned_since(old @ducks, old @releases, splicer)

    if @is_release_overdue(splicer, @releases) { warn(splicer, @releases, :release) }
    @releases += 1
  }
}

// Whether the splicer's output settles all that has been judged.
pub spec fn Watch.is_shown_by(self, splicer: Splicer) -> Bool {
  max(@ducks, @releases) <= splicer.cues.size
    and (every index in 0..@ducks { @shows_duck(splicer, index) })
    and every index in 0..@releases { @shows_release(splicer, index) }
}

// Whether the splicer's output doesn't yet settle the next duck or release to be judged.
pub spec fn Watch.is_up_to_date(self, splicer: Splicer) -> Bool {
  (@ducks >= splicer.cues.size or not @shows_duck(splicer, @ducks))
    and (@releases >= splicer.cues.size or not @shows_release(splicer, @releases))
}

// Whether just the warnings that the output so far calls for have been given, even to cues that are
// still waiting. That takes the cues to be in order of time, as a sheet's have to be.
pub spec fn has_warned_so_far(splicer: Splicer, rate: Rate) -> Bool {
  to_samples(100ms, rate) is some(limit)
    and if is_in_order(splicer) {
      every index in 0..splicer.cues.size {
        warnings(index, :duck) == once_if(is_due(splicer, limit, index, :duck))
          and warnings(index, :queue) == once_if(is_due(splicer, limit, index, :queue))
          and warnings(index, :release) == once_if(is_due(splicer, limit, index, :release))
      }
    }
}

spec fn is_in_order(splicer: Splicer) -> Bool {
  every later in 0..splicer.cues.size {
    every earlier in 0..later { splicer.cues[earlier].target <= splicer.cues[later].target }
  }
}

// Whether just the right warnings have been given, since this many had been judged.
pub spec fn Watch.has_warned_since(self, ducks: Int, releases: Int, splicer: Splicer) -> Bool {
  every index in 0..splicer.cues.size {
    is_new = ducks <= index < @ducks
    warnings(index, :duck) == once_if(is_new and is_due(splicer, @limit, index, :duck))
      and warnings(index, :queue) == once_if(is_new and is_due(splicer, @limit, index, :queue))
      and warnings(index, :release)
        == once_if(releases <= index < @releases and is_due(splicer, @limit, index, :release))
  }
}

spec fn is_due(splicer: Splicer, limit: Size, index: Size, delay: Delay) -> Bool {
  opaque
  watch = Watch { limit }
  index < splicer.cues.size and match delay {
    :duck => watch.is_duck_off_time(splicer, index) and not is_behind(splicer, index)
    :queue => watch.is_duck_off_time(splicer, index) and is_behind(splicer, index)
    :release => watch.is_release_overdue(splicer, index)
  }
}

// Later samples don't change what has been judged.
pub proof fn stays_judged(watch: Watch, before: Splicer, after: Splicer) {
  require watch.is_shown_by(before), after.is_set_like(before), after.continues(before)
  claim watch.is_shown_by(after)
  claim every index in 0..watch.ducks {
    is_due(after, watch.limit, index, :duck) == is_due(before, watch.limit, index, :duck)
      and is_due(after, watch.limit, index, :queue) == is_due(before, watch.limit, index, :queue)
  }

  claim every index in 0..watch.releases {
    is_due(after, watch.limit, index, :release) == is_due(before, watch.limit, index, :release)
  }
}

// Whether the output so far settles if this cue's duck is off time.
fn Watch.shows_duck(self, splicer: Splicer, index: Size) -> Bool {
  require index < splicer.cues.size

  splicer.envelopes[index].start is not none or @is_duck_off_time(splicer, index)
}

fn Watch.shows_release(self, splicer: Splicer, index: Size) -> Bool {
  require index < splicer.cues.size

  splicer.envelopes[index].release is not none or @is_release_overdue(splicer, index)
}

// A ramp that hasn't begun can begin no sooner than the splicer's next sample.
fn Watch.is_duck_off_time(self, splicer: Splicer, index: Size) -> Bool {
  require index < splicer.cues.size

  target = splicer.cues[index].target
  start = splicer.envelopes[index].start else return splicer.position - target > @limit
  (start - target).abs() > @limit
}

fn Watch.is_release_overdue(self, splicer: Splicer, index: Size) -> Bool {
  require index < splicer.cues.size

  envelope = splicer.envelopes[index]
  start = envelope.start else return false
  (envelope.release else splicer.position) - envelope.alert_end(start) > @limit
}

// Whether the cue before wasn't over by this one's time. It's only asked once that time has passed
// or this cue has begun.
fn is_behind(splicer: Splicer, index: Size) -> Bool {
  require index < splicer.cues.size

  if index == 0 { return false }
  after = splicer.envelopes[index - 1].after_last_step() else return true
  after > splicer.cues[index].target
}

fn warn(splicer: Splicer, index: Size, delay: Delay) {
  say(about(splicer.cues[index].line, delay.warning))
}
