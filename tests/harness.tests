// Draws random sessions on random motors, and records what the motor would feel. Every length is a
// whole number of milliseconds, so the motor is simply sampled once in each.
import haptics { Change, Event, Mixer, Motor, Omission, Pattern, Play, Schedule, Step }
import random { Rng }

pub fn random_motor(edit rng: Rng) -> Motor {
  min_pulse = rng.between(1, 12) * 1ms
  min_gap = rng.between(0, 12) * 1ms
  alert_reserve = rng.below(2) * rng.between(0, 80) * 1ms
  tick_reserve = rng.below(2) * rng.between(0, 60) * 1ms
  min_strength = rng.between(1, 40)
  Motor {
    drive: if rng.below(2) == 0 { :variable } else { :on_off },
    min_strength,
    max_strength: rng.between(min_strength, 100),
    min_pulse,
    min_gap,
    max_run: min_pulse + alert_reserve + tick_reserve + rng.between(0, 120) * 1ms,
    rest: min_gap + rng.between(1, 50) * 1ms,
    alert_reserve,
    tick_reserve,
  }
}

pub fn random_steps(edit rng: Rng, most: Int, longest_ms: Int) -> List<Step> {
  List.filled_by(rng.between(1, most), _ => Step {
    strength: if rng.below(3) == 0 { 0 } else { rng.between(1, 100) },
    length: rng.between(1, longest_ms) * 1ms,
  })
}

fn random_pattern(edit rng: Rng, name: Str) -> Pattern {
  pattern = match rng.below(4) {
    0 => Pattern.alert(name, random_steps(edit rng, 5, 50))
    1 => Pattern.texture(name, random_steps(edit rng, 4, 40), rng.between(1, 400) * 1ms)
    else => Pattern {
      ..Pattern.click(name),
      kind: :tick(rng.below(40) * 1ms),
      steps: random_steps(edit rng, 2, 10),
    }
  }

  Pattern { ..pattern, priority: rng.below(3), max_delay: rng.below(3) * rng.below(80) * 1ms }
}

pub data Call { events: List<Event>, now: Duration }

pub fn random_calls(edit rng: Rng) -> List<Call> {
  // Two of the patterns share a name.
  patterns = ["a", "b", "c", "d", "e", "a"].map(name => random_pattern(edit rng, name))
  var now = 0s
  List.filled_by(40, _ => {
    now += rng.below(if rng.below(8) == 0 { 200 } else { 12 }) * 1ms
    events = List.filled_by(rng.below(3), _ => {
      pattern = patterns[rng.below(patterns.size)]
      match rng.below(30) {
        0 => Event.cancel_all(now)
        1 | 2 => Event.cancel(pattern.name, now)
        else => Event.play(pattern, now - rng.below(2) * rng.below(20) * 1ms)
      }
    })

    Call { events, now }
  })
}

// What came of a session. A play that was cut short is in both plays and omissions.
pub data Session {
  motor: Motor,
  calls: List<Call>,
  schedules: List<Schedule>,
  strengths: List<Int> = [],
  plays: List<Play> = [],
  omissions: List<Omission> = [],
}

pub fn strength_at(changes: [Change], time: Duration) -> Int {
  changes.last_where(change => change.at <= time)?.strength else 0
}

// Returns the stretch for which a call's schedule was followed.
pub fn Session.span_of(self, index: Int) -> (Duration, Duration) {
  schedule = @schedules[index]
  ends = schedule.plays.map(play => play.end) + schedule.changes.map(change => change.at)
  (@calls[index].now, @calls.get(index + 1)?.now else (ends.max() else 0s) + 1ms)
}

pub fn run(motor: Motor, calls: [Call]) -> Session {
  var mixer = Mixer.new(motor)
  schedules = calls.map(call => mixer.mix(call.events, call.now))
  var session = Session { motor, calls, schedules }
  session.strengths.grow_to(calls[0].now.ms(), 0)
  for index, schedule in schedules {
    (from, until) = session.span_of(index)
    for ms in from.ms()..until.ms() {
      session.strengths.push(strength_at(schedule.changes, ms * 1ms))
    }

    session.omissions.extend(schedule.omissions)
    session.plays.extend(schedule.plays.filter(play => play.end <= until))
    for omission in schedule.omissions {
      start = omission.start else continue
      session.plays.push(Play { request: omission.request, start, end: omission.at })
    }
  }

  session
}

pub fn random_session(seed: u64) -> Session {
  var rng = random.new(seed)
  motor = random_motor(edit rng)
  run(motor, random_calls(edit rng))
}

pub fn is_texture(play: Play) -> Bool { play.request.pattern.kind is :texture(_) }
