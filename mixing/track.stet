// The motor's timeline. Every pulse is added through Track.run, which keeps to the motor's limits
// whatever it's asked for.
import ./motor { Motor, Percent }
import ./rules

pub data Pulse { from: Duration, until: Duration, strength: Percent }

// From this time until the next change, the motor runs at this strength. 0 is off.
pub data Change { at: Duration, strength: Percent }

// When the motor last starts and stops, and how long it will then have run since it last rested.
pub data Gauge { starts_at: Duration, stops_at: Duration, run_time: Duration }

pub fn Gauge.run_time_at(self, motor: Motor, time: Duration) -> Duration {
  if time - @stops_at >= motor.rest { 0s } else { @run_time }
}

pub fn Gauge.after(self, motor: Motor, pulse: Pulse) -> Gauge {
  run_time = @run_time_at(motor, pulse.from) + (pulse.until - pulse.from)
  starts_at = if pulse.from == @stops_at { @starts_at } else { pulse.from }
  Gauge { starts_at, stops_at: pulse.until, run_time }
}

// Returns how long the motor may run from the given time, if limit is the most between two rests.
fn Gauge.time_left(self, motor: Motor, from: Duration, limit: Duration) -> Duration {
  max(min(limit, motor.max_run) - @run_time_at(motor, from), 0s)
}

// Returns the first time, from earliest on, when the motor can start something new that's silent
// for lead_in and then runs for needed.
pub fn Gauge.ready_at(
  self,
  motor: Motor,
  earliest: Duration,
  needed: Duration,
  limit: Duration,
  lead_in: Duration,
) -> Duration {
  after_gap = max(earliest, @stops_at + motor.min_gap)
  if needed <= @time_left(motor, after_gap, limit) { return after_gap }
  max(after_gap, @stops_at + max(motor.rest - lead_in, 0s))
}

// The gauge after the part of these pulses that lies before the given time.
pub spec fn Gauge.after_all(self, motor: Motor, pulses: [Pulse], time: Duration) -> Gauge {
  last = pulses.last() else return self
  earlier = @after_all(motor, pulses[..pulses.size - 1], time)
  if last.from >= time { return earlier }
  earlier.after(motor, Pulse { ..last, until: min(last.until, time) })
}

spec fn Gauge.measures(self, motor: Motor, pulses: [Pulse]) -> Bool {
  @run_time.micros() == rules.run_time(motor, pulses)
    and @run_time >= 0s
    and @starts_at <= @stops_at
    and @starts_at == (rules.last_turned_on(pulses) else -motor.rest)
    and @stops_at == if pulses.last() is some(last) { last.until } else { -motor.rest }
}

pub type Track {
  pub readonly motor: Motor,

  // What came before this time has been played, and the pulses are what's planned from it on.
  pub readonly now: Duration,
  pub readonly pulses: List<Pulse>,
  pub readonly gauge_now: Gauge,
  pub readonly gauge_at_end: Gauge,

  // Everything that the motor has played, which only the proofs keep.
  pub readonly played: ProofOnly<List<Pulse>> = proof_only([]),
}
  claim rules.keeps_running_limit(@motor, @played + @pulses)
  claim rules.keeps_min_gap(@motor, @played + @pulses)
  claim every pulse in @pulses { @motor.can_run_at(pulse.strength) }
  claim rules.are_in_order(@pulses)
  claim every pulse in @played {
    pulse.from < pulse.until <= @now and @motor.can_run_at(pulse.strength)
  }
  claim every pulse in @pulses { @now <= pulse.from and pulse.until <= @gauge_at_end.stops_at }
  claim @now >= 0s and @gauge_now.stops_at <= @now
  claim @gauge_now.measures(@motor, @played) and @gauge_at_end.measures(@motor, @played + @pulses)
  claim every time: Duration {
    time < @gauge_at_end.stops_at or @gauge_now.after_all(@motor, @pulses, time) == @gauge_at_end
  }
  claim every time: Duration {
    rules.pulse_strength_at(@pulses, time) == 0
      or @gauge_now.after_all(@motor, @pulses, time + 1us).run_time_at(@motor, time + 1us)
        == @gauge_now.after_all(@motor, @pulses, time).run_time_at(@motor, time) + 1us
  }

pub fn Track.new(motor: Motor) -> Track {
  rested = Gauge { starts_at: -motor.rest, stops_at: -motor.rest, run_time: 0s }
  Track { motor, now: 0s, pulses: [], gauge_now: rested, gauge_at_end: rested }
}

pub fn Track.starts_at(self) -> Duration { @gauge_at_end.starts_at }

pub fn Track.stops_at(self) -> Duration { @gauge_at_end.stops_at }

// Whether this track has played what the earlier one had played or planned up to the given time.
pub spec fn Track.carries_on(self, earlier: Track, now: Duration) -> Bool {
  @now == now
    and @motor == earlier.motor
    and @played == earlier.played + rules.cut_at(earlier.pulses, now)
}

// Whether these changes start now, play just what's planned, and end with the motor off.
pub spec fn Track.is_played_by(self, changes: [Change]) -> Bool {
  changes.size > 0
    and changes[0].at == @now
    and changes[changes.size - 1].strength == 0
    and rules.are_in_time_order(changes)
    and (every change in changes { change.strength == 0 or @motor.can_run_at(change.strength) })
    and every time: Duration { rules.strength_at(changes, time) == @strength_at(time) }
}

// Whether this is the earlier track, with nothing changed but the plan from the given time on.
pub spec fn Track.extends(self, earlier: Track, from: Duration) -> Bool {
  @now == earlier.now
    and @played == earlier.played
    and @motor == earlier.motor
    and @gauge_now == earlier.gauge_now
    and every time: Duration {
      (time >= from or @strength_at(time) == earlier.strength_at(time))
        and (time > from or @gauge_at(time) == earlier.gauge_at(time))
    }
}

pub spec fn Track.strength_at(self, time: Duration) -> Int {
  rules.pulse_strength_at(@pulses, time)
}

// The strength that the motor has had at the given time, or will have.
pub spec fn Track.felt_at(self, time: Duration) -> Int {
  rules.pulse_strength_at(@played + @pulses, time)
}

pub proof fn is_felt_as_planned(track: Track, time: Duration) {
  claim time < track.now or track.felt_at(time) == track.strength_at(time)

  rules.strength_of_joined(track.played, track.pulses, track.now, time)
}

pub proof fn keeps_the_past(earlier: Track, later: Track, time: Duration) {
  require time < later.now, earlier.now <= later.now, later.carries_on(earlier, later.now)
  claim later.felt_at(time) == earlier.felt_at(time)

  rules.history_is_faithful(earlier.pulses, later.now, time)
  rules.strength_of_joined(earlier.played, earlier.pulses, earlier.now, time)
  rules.strength_of_joined(
    earlier.played,
    rules.cut_at(earlier.pulses, later.now),
    earlier.now,
    time,
  )
  rules.strength_of_joined(later.played, later.pulses, later.now, time)
}

// Whether this track's history begins with all that the earlier one plays up to the given time.
pub spec fn Track.goes_on_from(self, earlier: Track, from: Duration) -> Bool {
  @now >= from
    and @motor == earlier.motor
    and (earlier.played + rules.cut_at(earlier.pulses, from)).is_prefix_of(@played)
}

// Whether these changes are all that the motor does from the given time on, and leave it off.
pub spec fn Track.has_played(self, changes: [Change], from: Duration) -> Bool {
  @allows_changes(changes, from) and changes.last()?.strength == 0 and every time: Duration {
    time < from or rules.strength_at(changes, time) == @felt_at(time)
  }
}

// Whether these changes are all that the motor has done from the given time until now.
pub spec fn Track.has_played_until_now(self, changes: [Change], from: Duration) -> Bool {
  (@allows_changes(changes, from) or (changes.is_empty() and from == @now))
    and (every change in changes { change.at < @now })
    and every time: Duration {
      not (from <= time < @now) or rules.strength_at(changes, time) == @felt_at(time)
    }
}

spec fn Track.allows_changes(self, changes: [Change], from: Duration) -> Bool {
  changes.first()?.at == from
    and rules.are_in_time_order(changes)
    and every change in changes { change.strength == 0 or @motor.can_run_at(change.strength) }
}

// What the gauge will read at the given time, if the plan is followed until then.
pub spec fn Track.gauge_at(self, time: Duration) -> Gauge {
  @gauge_now.after_all(@motor, @pulses, time)
}

// Whether the plan turns the motor on at the given time.
pub spec fn Track.turns_on_at(self, time: Duration) -> Bool {
  @strength_at(time) > 0 and @gauge_at(time).stops_at < time
}

pub spec fn Track.is_on_between(self, from: Duration, until: Duration) -> Bool {
  every time: Duration { not (from <= time < until) or @strength_at(time) > 0 }
}

// For how long the motor will have run since its last rest, at the given time.
pub spec fn Track.run_time_at(self, time: Duration) -> Duration {
  @gauge_at(time).run_time_at(@motor, time)
}

pub proof fn run_time_grows(track: Track, from: Duration, until: Duration) {
  require from <= until, track.is_on_between(from, until)
  decreases rules.micros_between(from, until)
  claim track.run_time_at(until) == track.run_time_at(from) + (until - from)

  if from < until { run_time_grows(track, from, until - 1us) }
}

// Whether each pulse that the plan starts lasts for min_pulse.
pub spec fn Track.keeps_min_pulse(self) -> Bool {
  every start: Duration {
    not @turns_on_at(start) or @is_on_between(start, start + @motor.min_pulse)
  }
}

// Takes the plan as played up to the given time, and discards the rest of it.
pub fn Track.advance(edit self, now: Duration) {
  require now >= @now
  claim @carries_on(old self, now) and @pulses.is_empty() and @stops_at() <= now
  claim @gauge_now == (old self).gauge_at(now) and @gauge_at_end == @gauge_now

  var gauge = @gauge_now
  for index, pulse in @pulses {
    spec done = @played + rules.cut_at(@pulses[..index], now)

    invariant gauge.measures(@motor, done) and gauge.stops_at <= now
    invariant rules.keeps_running_limit(@motor, done) and rules.keeps_min_gap(@motor, done)
    invariant every each in done {
      each.from < each.until <= now and @motor.can_run_at(each.strength)
    }

    invariant gauge == @gauge_now.after_all(@motor, @pulses[..index], now)
    invariant if index == 0 or @pulses[index - 1].until <= now {
      done == @played + @pulses[..index]
    }

    proof rules.prefix_keeps_limit(@motor, @played + @pulses, @played.size + index + 1)
    prove (@played + @pulses)[..@played.size + index + 1] == @played + @pulses[..index] + [pulse]
    if pulse.from < now {
      gauge = gauge.after(@motor, Pulse { ..pulse, until: min(pulse.until, now) })
    }
  }

  @played = proof_only(@played + rules.cut_at(@pulses, now))
  @now = now
  @pulses.clear()
  @gauge_now = gauge
  @gauge_at_end = gauge
}

pub fn Track.time_left(self, from: Duration, limit: Duration) -> Duration {
  @gauge_at_end.time_left(@motor, from, limit)
}

pub fn Track.ready_at(self, earliest: Duration, needed: Duration, limit: Duration) -> Duration {
  claim result >= earliest
  claim every time: Duration { time < result or @strength_at(time) == 0 }

  @gauge_at_end.ready_at(@motor, earliest, needed, limit, lead_in: 0s)
}

// Plays as much of a pattern's pulse as the limit allows, and returns the time that it got to.
pub fn Track.run(edit self, wanted: Pulse, limit: Duration) -> Duration {
  require wanted.from >= max(@now, @stops_at()) and wanted.strength > 0
  proved require wanted.from == @stops_at() or wanted.from >= @stops_at() + @motor.min_gap
  claim @now == old @now and @played == old @played and @motor == old @motor
  claim @stops_at() <= result <= max(wanted.from, wanted.until)
  claim result >= wanted.from
  claim result
    == max(wanted.from, min(wanted.until, wanted.from + (old self).time_left(wanted.from, limit)))
  claim @extends(old self, wanted.from)
  claim every time: Duration {
    if @turns_on_at(time) {
      (old self).turns_on_at(time)
        or (time == wanted.from < result and (old self).stops_at() < time)
    }
  }

  claim if result == wanted.from {
    identical(self, old self)
  } else {
    @gauge_at_end == (old @gauge_at_end).after(@motor, Pulse { ..wanted, until: result })
      and every time: Duration {
        time <= wanted.from
          or @gauge_at(time)
            == (old @gauge_at_end).after(@motor, Pulse { ..wanted, until: min(time, result) })
      }
  }

  claim every time: Duration {
    if wanted.from <= time < result {
      @strength_at(time) > 0
    } else {
      @strength_at(time) == (old self).strength_at(time)
    }
  }

  until = min(wanted.until, wanted.from + @time_left(wanted.from, limit))
  if until <= wanted.from { return wanted.from }

  pulse = Pulse { from: wanted.from, until, strength: @motor.strength_for(wanted.strength) }
  @pulses.push(pulse)
  @gauge_at_end = @gauge_at_end.after(@motor, pulse)
  until
}

// Returns the plan as changes of strength. The first is for now, and the last turns the motor off.
pub fn Track.changes(self) -> List<Change> {
  claim @is_played_by(result)

  var changes: List<Change> = [Change { at: @now, strength: 0 }]
  for index, pulse in @pulses {
    invariant changes.size > 0 and changes[0].at == @now and changes[changes.size - 1].strength == 0
    invariant changes[changes.size - 1].at
      <= if index == 0 { @now } else { @pulses[index - 1].until }
    invariant every change in changes { change.strength == 0 or @motor.can_run_at(change.strength) }
    invariant every time: Duration {
      rules.strength_at(changes, time) == rules.pulse_strength_at(@pulses[..index], time)
    }

    add_change(edit changes, Change { at: pulse.from, strength: pulse.strength })
    add_change(edit changes, Change { at: pulse.until, strength: 0 })
  }

  changes
}

// Adds a change in place of any at the same time, unless it would leave the strength as it is.
fn add_change(edit changes: List<Change>, change: Change) {
  require changes.is_empty() or changes[changes.size - 1].at <= change.at
  proved require rules.are_in_time_order(changes)
  claim every time: Duration {
    rules.strength_at(changes, time)
      == if time >= change.at { change.strength } else { rules.strength_at(old changes, time) }
  }

  if changes.last()?.at == change.at { _ = changes.pop() }
  if changes.last()?.strength != change.strength { changes.push(change) }
}
