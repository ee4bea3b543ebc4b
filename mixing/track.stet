// The motor's timeline. Every pulse is added through Track.run, which keeps to the motor's limits
// whatever it's asked for.
import ./motor { Motor, Percent }

pub data Pulse { from: Duration, until: Duration, strength: Percent }

// From this time until the next change, the motor runs at this strength. 0 is off.
pub data Change { at: Duration, strength: Percent }

// When the latest pulse ends, and how long the motor will then have run since it last rested.
type Gauge { stops_at: Duration, run_time: Duration }

fn Gauge.run_time_at(self, motor: Motor, time: Duration) -> Duration {
  if time - @stops_at >= motor.rest { 0s } else { @run_time }
}

fn Gauge.after(self, motor: Motor, pulse: Pulse) -> Gauge {
  run_time = @run_time_at(motor, pulse.from) + (pulse.until - pulse.from)
  Gauge { stops_at: pulse.until, run_time }
}

pub type Track {
  pub readonly motor: Motor,

  // What came before this time has been played, and the pulses are what's planned from it on.
  pub readonly now: Duration,
  pub readonly pulses: List<Pulse>,
  gauge_now: Gauge,
  gauge_at_end: Gauge,
}

pub fn Track.new(motor: Motor) -> Track {
  rested = Gauge { stops_at: -motor.rest, run_time: 0s }
  Track { motor, now: 0s, pulses: [], gauge_now: rested, gauge_at_end: rested }
}

pub fn Track.stops_at(self) -> Duration { @gauge_at_end.stops_at }

// Takes the plan as played up to the given time, and discards the rest of it.
pub fn Track.advance(edit self, now: Duration) {
  require now >= @now

  var gauge = @gauge_now
  for pulse in @pulses {
    if pulse.from >= now { break }
    gauge = gauge.after(@motor, Pulse { ..pulse, until: min(pulse.until, now) })
  }

  @now = now
  @pulses.clear()
  @gauge_now = gauge
  @gauge_at_end = gauge
}

// Returns how long the motor may run from the given time, if limit is the most between two rests.
pub fn Track.time_left(self, from: Duration, limit: Duration) -> Duration {
  max(min(limit, @motor.max_run) - @gauge_at_end.run_time_at(@motor, from), 0s)
}

// Returns the first time, from earliest on, when the motor can start anew and run for needed.
pub fn Track.ready_at(self, earliest: Duration, needed: Duration, limit: Duration) -> Duration {
  after_gap = max(earliest, @stops_at() + @motor.min_gap)
  if needed <= @time_left(after_gap, limit) { return after_gap }
  max(after_gap, @stops_at() + @motor.rest)
}

// Plays as much of a pattern's pulse as the limit allows, and returns the time that it got to.
pub fn Track.run(edit self, wanted: Pulse, limit: Duration) -> Duration {
  require wanted.from >= max(@now, @stops_at()) and wanted.strength > 0

  until = min(wanted.until, wanted.from + @time_left(wanted.from, limit))
  if until <= wanted.from { return wanted.from }

  pulse = Pulse { from: wanted.from, until, strength: @motor.strength_for(wanted.strength) }
  @pulses.push(pulse)
  @gauge_at_end = @gauge_at_end.after(@motor, pulse)
  until
}

// Returns the plan as changes of strength. The first is for now, and the last turns the motor off.
pub fn Track.changes(self) -> List<Change> {
  var changes: List<Change> = [Change { at: @now, strength: 0 }]
  for pulse in @pulses {
    add_change(edit changes, Change { at: pulse.from, strength: pulse.strength })
    add_change(edit changes, Change { at: pulse.until, strength: 0 })
  }

  changes
}

// Adds a change in place of any at the same time, unless it would leave the strength as it is.
pub fn add_change(edit changes: List<Change>, change: Change) {
  if changes.last()?.at == change.at { _ = changes.pop() }
  if changes.last()?.strength != change.strength { changes.push(change) }
}
