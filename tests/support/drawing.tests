// Draws motors, patterns and the calls of a session at random. Every length is a whole number of
// milliseconds, unless a function takes a unit or says otherwise.
import haptics { Drive, Event, Motor, Pattern, Step }
import random { Rng }
import ./samples { buzzer }
import ./sessions { Call, Session, run }

// Returns a motor that soon has to rest, and may have reserves and a narrow range.
pub fn random_motor(edit rng: Rng) -> Motor {
  min_pulse = rng.between(1, 12) * 1ms
  min_gap = rng.between(0, 12) * 1ms
  alert_reserve = rng.below(2) * rng.between(0, 80) * 1ms
  tick_reserve = rng.below(2) * rng.between(0, 60) * 1ms
  min_strength = rng.between(1, 40)
  Motor {
    drive: if rng.below(2) == 0 { :variable } else { :on_off },
    min_strength,
    max_strength: rng.between(min_strength, 100),
    min_pulse,
    min_gap,
    max_run: min_pulse + alert_reserve + tick_reserve + rng.between(0, 120) * 1ms,
    rest: min_gap + rng.between(1, 50) * 1ms,
    alert_reserve,
    tick_reserve,
  }
}

// Returns a motor that never has to rest.
pub fn random_tireless_motor(edit rng: Rng, drive: Drive) -> Motor {
  (min_pulse, min_gap) = (rng.between(2, 20) * 1ms, rng.between(2, 30) * 1ms)
  Motor { drive, min_pulse, min_gap, max_run: 1h, rest: 100ms }
}

// Returns an on-off motor that never has to rest. Its min_pulse is 1 ms and up to extra_pulse more.
pub fn random_buzzer(
  edit rng: Rng,
  unit: Duration,
  extra_pulse: Duration = 30ms,
  longest_gap: Duration = 40ms,
) -> Motor {
  Motor {
    ..buzzer,
    min_pulse: 1ms + random_length(edit rng, extra_pulse, unit),
    min_gap: random_length(edit rng, longest_gap, unit),
    max_run: 1h,
  }
}

pub fn random_length(edit rng: Rng, most: Duration, unit: Duration) -> Duration {
  rng.between(0, most / unit) * unit
}

// Returns the time between two frames, which is up to 40 ms. Half of these are like a real clock's,
// which doesn't count in whole milliseconds.
pub fn random_pace(edit rng: Rng, shortest: Duration = 500us) -> Duration {
  unit = if rng.chance(0.5) { 1ms } else { 1us }
  rng.between(shortest.round_up(unit) / unit, 40ms / unit) * unit
}

pub fn random_steps(edit rng: Rng, most: Int, longest_ms: Int) -> List<Step> {
  List.filled_by(rng.between(1, most), _ => Step {
    strength: if rng.below(3) == 0 { 0 } else { rng.between(1, 100) },
    length: rng.between(1, longest_ms) * 1ms,
  })
}

// Returns a few steps that are mostly silent or solid, and of very different lengths.
pub fn random_extreme_steps(edit rng: Rng) -> List<Step> {
  List.filled_by(rng.between(1, 3), _ => Step {
    strength: [0, 100, rng.between(1, 99)][rng.below(3)],
    length: rng.between(1, [5, 40, 300][rng.below(3)]) * 1ms,
  })
}

fn random_pattern(edit rng: Rng, name: Str) -> Pattern {
  pattern = match rng.below(4) {
    0 => Pattern.alert(name, random_steps(edit rng, 5, 50))
    1 => Pattern.texture(name, random_steps(edit rng, 4, 40), rng.between(1, 400) * 1ms)
    else => Pattern {
      ..Pattern.click(name),
      kind: :tick(rng.below(40) * 1ms),
      steps: random_steps(edit rng, 2, 10),
    }
  }

  Pattern { ..pattern, priority: rng.below(3), max_delay: rng.below(3) * rng.below(80) * 1ms }
}

pub fn random_ring(edit rng: Rng, name: Str) -> Pattern {
  steps = random_steps(edit rng, 3, rng.between(1, 30))
  ring = Pattern.ring(name, steps, rng.between(1, 150) * 1ms, rng.between(1, 6), rng.below(4))
  Pattern { ..ring, max_delay: rng.below(3) * rng.below(80) * 1ms }
}

pub fn random_calls(edit rng: Rng, has_rings: Bool = false) -> List<Call> {
  // Two of the patterns share a name.
  var patterns = ["a", "b", "c", "d", "e", "a"].map(name => random_pattern(edit rng, name))
  if has_rings {
    for name in ["r", "s", "r", "a"].first_items(rng.between(1, 4)) {
      patterns.push(random_ring(edit rng, name))
    }
  }

  var now = 0s
  List.filled_by(40, _ => {
    now += rng.below(if rng.below(8) == 0 { 200 } else { 12 }) * 1ms
    events = List.filled_by(rng.below(3), _ => {
      pattern = patterns[rng.below(patterns.size)]
      match rng.below(30) {
        0 => Event.cancel_all(now)
        1 | 2 => Event.cancel(pattern.name, now)
        else => Event.play(pattern, now - rng.below(2) * rng.below(20) * 1ms)
      }
    })

    Call { events, now }
  })
}

// Gives most textures a fade, and cancels more of them, some more than once.
pub fn with_fades(edit rng: Rng, take calls: List<Call>) -> List<Call> {
  var names = List<Text>()
  for edit call in calls {
    for edit event in call.events {
      if edit event.action is :play(pattern) and pattern.kind is :texture(_) {
        pattern.fade = rng.below(4) * rng.between(1, 70) * 1ms
        names.push(pattern.name)
      }
    }

    if not names.is_empty() and rng.below(4) == 0 {
      cancel = Event.cancel(names[rng.below(names.size)], call.now - rng.below(3) * 1ms)
      call.events.insert(rng.between(0, call.events.size), cancel)
    }
  }

  calls
}

// A test that calls this runs four times: with and without rings, and with and without fades.
pub fn each_kind_of_calls(edit rng: Rng) -> List<Call> {
  calls = random_calls(edit rng, has_rings: each(false, true))
  if each(false, true) { with_fades(edit rng, calls) } else { calls }
}

pub fn random_session(seed: u64) -> Session {
  var rng = random.new(seed)
  motor = random_motor(edit rng)
  run(motor, each_kind_of_calls(edit rng))
}
