// The terms in which the package's claims are stated. None of this is compiled, and it shares no
// logic with the code that it judges.
import ./motor { Motor }
import ./schedule { Event, Omission, Play, Request }
import ./track { Change, Pulse, Track }
import ./voice { Voice }

// The strength at which a motor that follows these changes runs at the given time.
pub spec fn strength_at(changes: [Change], time: Duration) -> Int {
  last = changes.last() else return 0
  if last.at <= time { last.strength } else { strength_at(changes[..changes.size - 1], time) }
}

// The same for a motor that plays these pulses.
pub spec fn pulse_strength_at(pulses: [Pulse], time: Duration) -> Int {
  last = pulses.last() else return 0
  if last.from <= time < last.until { return last.strength }
  pulse_strength_at(pulses[..pulses.size - 1], time)
}

// Whether each pulse takes some time, and ends before the next one starts.
pub spec fn are_in_order(pulses: [Pulse]) -> Bool {
  every j in 0..pulses.size {
    0s <= pulses[j].from < pulses[j].until and every i in 0..j { pulses[i].until <= pulses[j].from }
  }
}

pub spec fn micros_between(from: Duration, until: Duration) -> Int {
  until.micros() - from.micros()
}

// For how many microseconds the motor has run since its last rest, as the last of these pulses
// ends.
pub spec fn run_time(motor: Motor, pulses: [Pulse]) -> Int {
  last = pulses.last() else return 0
  earlier = pulses[..pulses.size - 1]
  length = micros_between(last.from, last.until)
  previous = earlier.last() else return length
  if micros_between(previous.until, last.from) >= motor.rest.micros() { return length }
  run_time(motor, earlier) + length
}

pub spec fn keeps_running_limit(motor: Motor, pulses: [Pulse]) -> Bool {
  pulses.is_empty()
    or (run_time(motor, pulses) <= motor.max_run.micros()
      and keeps_running_limit(motor, pulses[..pulses.size - 1]))
}

// The part of these pulses that lies before the given time.
pub spec fn cut_at(pulses: [Pulse], time: Duration) -> [Pulse] {
  last = pulses.last() else return []
  earlier = cut_at(pulses[..pulses.size - 1], time)
  if last.from < time {
    earlier + [Pulse { ..last, until: min(last.until, time) }]
  } else {
    earlier
  }
}

pub proof fn prefix_keeps_limit(motor: Motor, pulses: [Pulse], size: Int) {
  require keeps_running_limit(motor, pulses), 0 <= size <= pulses.size
  claim keeps_running_limit(motor, pulses[..size])
}

pub spec fn starts_in_time(request: Request, start: Duration) -> Bool {
  0 <= micros_between(request.at, start) <= request.pattern.max_delay.micros()
}

// Equal requests can't be told apart, so the claims that nothing is lost count them.

pub spec fn times_asked(events: [Event], request: Request) -> Int {
  events.count(
    event => event.at == request.at
      and event.action is :play(pattern)
      and pattern == request.pattern
  )
}

pub spec fn times_held(voices: [Voice], request: Request) -> Int {
  voices.count(voice => voice.request == request)
}

pub spec fn times_unfinished(voices: [Voice], request: Request, now: Duration) -> Int {
  voices.count(voice => voice.request == request and voice.end() > now)
}

pub spec fn times_played(plays: [Play], request: Request) -> Int {
  plays.count(play => play.request == request)
}

pub spec fn times_omitted(omissions: [Omission], request: Request) -> Int {
  omissions.count(omission => omission.request == request)
}

// Whether one of these pulses, which count from start, covers the given time.
pub spec fn has_pulse_at(pulses: [Pulse], start: Duration, time: Duration) -> Bool {
  any pulse in pulses { start + pulse.from <= time < start + pulse.until }
}

// Whether, for what's left of a tick or an alert, the motor is on in its pulses and off in its
// gaps.
pub spec fn keeps_rhythm(track: Track, voice: Voice) -> Bool {
  every time: Duration {
    if max(voice.start, track.now) <= time < voice.end() {
      (track.strength_at(time) > 0) == has_pulse_at(voice.shape.pulses, voice.start, time)
    }
  }
}
