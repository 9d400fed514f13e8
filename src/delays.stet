// Warns the engineer when the wait for a zero crossing puts a ramp far from its time.

import ./capture { Rate }
import ./envelope { Envelope }
import ./job
import ./splicer { Splicer }

table Delay | warning: Str {
  duck      | "the duck is more than 100 ms off time, for want of a zero crossing"
  release   | "the release is more than 100 ms overdue, for want of a zero crossing"
}

// Remembers which warnings have been given. `target` and `limit` are in samples.
pub type Watch {
  pub readonly target: Size,
  pub readonly limit: Size,
  pub readonly warned_of_duck: Bool = false,
  pub readonly warned_of_release: Bool = false,
}

// Whether each warning has been given once if its ramp is more than 100 ms off, and otherwise
// never.
pub spec fn has_warned_of(envelope: Envelope, target: Int, rate: Rate) -> Bool {
  envelope.start is some(start)
    and envelope.release is some(release)
    and job.to_samples(100ms, rate) is some(limit)
    and has_warned(
      of_duck: not (target - limit <= start <= target + limit),
      of_release: release > start + envelope.ramp.length + envelope.alert_size + limit,
    )
}

pub spec fn has_warned(of_duck: Bool, of_release: Bool) -> Bool {
  warn(:duck).calls.size == (if of_duck { 1 } else { 0 })
    and warn(:release).calls.size == (if of_release { 1 } else { 0 })
}

pub fn Watch.new(target: Size, rate: Rate) -> Watch {
  Watch { target, limit: job.to_samples(100ms, rate) else panic("100 ms is in range") }
}

// Gives each warning that the splicer's output so far calls for, unless it has been given before.
// It only writes or allocates when it does give one.
pub fn Watch.check(edit self, splicer: Splicer) {
  if not @warned_of_duck and @is_duck_off_time(splicer) {
    warn(:duck)
    @warned_of_duck = true
  }

  if not @warned_of_release and @is_release_overdue(splicer) {
    warn(:release)
    @warned_of_release = true
  }
}

// Whether it has given just the warnings that the splicer's output so far calls for.
pub spec fn Watch.is_up_to_date(self, splicer: Splicer) -> Bool {
  @warned_of_duck == @is_duck_off_time(splicer)
    and @warned_of_release == @is_release_overdue(splicer)
}

// A ramp that hasn't begun can begin no sooner than the splicer's next sample.
fn Watch.is_duck_off_time(self, splicer: Splicer) -> Bool {
  start = splicer.envelopes[0].start else return splicer.position - @target > @limit
  (start - @target).abs() > @limit
}

fn Watch.is_release_overdue(self, splicer: Splicer) -> Bool {
  envelope = splicer.envelopes[0]
  start = envelope.start else return false
  alert_end = start + envelope.ramp.length + envelope.alert_size
  (envelope.release else splicer.position) - alert_end > @limit
}

fn warn(delay: Delay) { job.say(delay.warning) }
