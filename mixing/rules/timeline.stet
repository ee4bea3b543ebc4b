// What a list of changes or pulses has the motor do at each time.
part of rules

pub spec fn micros_between(from: Duration, until: Duration) -> Int {
  until.micros() - from.micros()
}

// The strength at which a motor that follows these changes runs at the given time.
pub spec fn strength_at(changes: [Change], time: Duration) -> Int {
  last = changes.last() else return 0
  if last.at <= time { last.strength } else { strength_at(changes[..changes.size - 1], time) }
}

pub spec fn are_in_time_order(changes: [Change]) -> Bool {
  every j in 0..changes.size {
    every i in 0..j { changes[i].at < changes[j].at }
  }
}

// The same for a motor that plays these pulses.
pub spec fn pulse_strength_at(pulses: [Pulse], time: Duration) -> Int {
  last = pulses.last() else return 0
  if last.from <= time < last.until { return last.strength }
  pulse_strength_at(pulses[..pulses.size - 1], time)
}

// Whether each pulse takes some time, and ends before the next one starts.
pub spec fn are_in_order(pulses: [Pulse]) -> Bool {
  every j in 0..pulses.size {
    0s <= pulses[j].from < pulses[j].until and every i in 0..j { pulses[i].until <= pulses[j].from }
  }
}

pub proof fn strength_is_of_covering_pulse(pulses: [Pulse], time: Duration) {
  require are_in_order(pulses)
  claim every pulse in pulses {
    if pulse.from <= time < pulse.until { pulse_strength_at(pulses, time) == pulse.strength }
  }

  claim pulse_strength_at(pulses, time) == 0
    or any pulse in pulses { pulse.from <= time < pulse.until }
}

pub proof fn strength_of_joined(
  earlier: [Pulse],
  later: [Pulse],
  border: Duration,
  time: Duration,
) {
  require every pulse in earlier { pulse.until <= border }
  require every pulse in later { pulse.from >= border }
  claim pulse_strength_at(earlier + later, time)
    == pulse_strength_at(if time < border { earlier } else { later }, time)
}

// The part of these pulses that lies before the given time.
pub spec fn cut_at(pulses: [Pulse], time: Duration) -> [Pulse] {
  last = pulses.last() else return []
  earlier = cut_at(pulses[..pulses.size - 1], time)
  if last.from < time {
    earlier + [Pulse { ..last, until: min(last.until, time) }]
  } else {
    earlier
  }
}

// A track's history grows by cut_at, so this says that the history is what the motor really did:
// all that was planned before the next call's time, and none of the rest.
pub proof fn history_is_faithful(planned: [Pulse], now: Duration, time: Duration) {
  claim every pulse in cut_at(planned, now) {
    any each in planned { each.from == pulse.from }
  }

  claim pulse_strength_at(cut_at(planned, now), time)
    == if time < now { pulse_strength_at(planned, time) } else { 0 }
}

// For how many microseconds these pulses run the motor before the given time.
pub spec fn time_on_before(pulses: [Pulse], time: Duration) -> Int {
  last = pulses.last() else return 0
  time_on_before(pulses[..pulses.size - 1], time)
    + max(micros_between(last.from, min(last.until, time)), 0)
}

pub proof fn time_on_stops_growing(pulses: [Pulse], end: Duration, later: Duration) {
  require end <= later and every pulse in pulses { pulse.until <= end }
  claim time_on_before(pulses, later) == time_on_before(pulses, end)
}

// Whether one of these pulses, which count from start, covers the given time.
pub spec fn has_pulse_at(pulses: [Pulse], start: Duration, time: Duration) -> Bool {
  any pulse in pulses { start + pulse.from <= time < start + pulse.until }
}

pub proof fn has_pulse_where_on(pulses: [Pulse], start: Duration, time: Duration) {
  require 0s <= start <= time < end_of_time and pulse_strength_at(pulses, time - start) > 0
  claim has_pulse_at(pulses, start, time)
}

// Whether, for what's left of a tick or an alert, the motor is on in its pulses and off in its
// gaps.
pub spec fn keeps_rhythm(track: Track, voice: Voice) -> Bool {
  every time: Duration {
    if max(voice.start, track.now) <= time < voice.end() {
      (track.strength_at(time) > 0) == has_pulse_at(voice.shape.pulses, voice.start, time)
    }
  }
}

// The same for a motor that follows these changes, from the given time on.
pub spec fn has_rhythm(changes: [Change], voice: Voice, from: Duration) -> Bool {
  every time: Duration {
    if max(voice.start, from) <= time < voice.end() {
      (strength_at(changes, time) > 0) == has_pulse_at(voice.shape.pulses, voice.start, time)
    }
  }
}
