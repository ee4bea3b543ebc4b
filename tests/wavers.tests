// A throb on an on-off motor that's asked for on each frame, with steps that waver.
import haptics { Change, Event, Mixer, Motor, Pattern, Step }
import random

const buzzer = Motor { drive: :on_off, min_pulse: 20ms, min_gap: 30ms, max_run: 10s, rest: 100ms }

// A stretch in which the motor is on.
data Pulse { from: Duration, until: Duration }

fn pulses_of(changes: [Change]) -> List<Pulse> {
  List.filled_by(changes.size / 2, k => Pulse {
    from: changes[2 * k].at,
    until: changes[2 * k + 1].at,
  })
}

// Asks for a texture of 100 ms on each frame until the end. Its first step mustn't be silent.
fn throb(
  motor: Motor,
  end: Duration,
  steps_at: fn(Int) -> List<Step>,
  pace: Duration = 16ms,
) -> List<Pulse> {
  events = List.filled_by(end / pace + 1, k => {
    Event.play(Pattern.texture("throb", steps_at(k), length: 100ms), pace * k)
  })

  pulses_of(Mixer.new(motor).preview(events, 0s).changes)
}

fn time_on(pulses: [Pulse], from: Duration, length: Duration) -> Duration {
  pulses.sum(pulse => max(min(pulse.until, from + length) - max(pulse.from, from), 0s).micros())
    * 1us
}

fn expect_minimums(pulses: [Pulse], motor: Motor) {
  for index, pulse in pulses {
    expect pulse.until - pulse.from >= motor.min_pulse
    expect index == 0 or pulse.from - pulses[index - 1].until >= motor.min_gap
  }
}

fn expect_minute(pulses: [Pulse], beat: Duration, on_for: Duration, percent: Int) {
  for k in 0..1m / beat {
    expect (time_on(pulses, beat * k, beat) - on_for).abs() <= 50ms
  }

  expect (time_on(pulses, 0s, 1m) - 1m * percent / 100).abs() <= 1m * 3 / 100
  expect_minimums(pulses, buzzer)
}

test "a throb that wavers at random by a point keeps its beat and its strength" {
  var rng = random.new(each(1, 2, 3))
  (lowest, length, second, on_for, percent) = each(
    (88, 500ms, Step.off(300ms), 442ms, 55),
    (80, 300ms, Step.off(300ms), 241ms, 40),
    (70, 200ms, Step.off(200ms), 141ms, 35),
    (88, 500ms, Step.on(30, 300ms), 532ms, 67),
  )

  motor = if second.strength == 0 { buzzer } else { Motor { ..buzzer, max_run: 1h } }
  pulses = throb(motor, 1m, _ => [Step.on(lowest + rng.below(2), length), second])
  expect_minute(pulses, length + second.length, on_for, percent)
}

test "so does one that goes through a few strengths in turn" {
  (lowest, count, on_for) = each((88, 2, 442ms), (86, 5, 440ms))
  pulses = throb(buzzer, 1m, k => [Step.on(lowest + k % count, 500ms), Step.off(300ms)])
  expect_minute(pulses, beat: 800ms, on_for, percent: 55)
}

test "a large change doesn't wait for the old steps" {
  pulses = throb(buzzer, 1s, k => [Step.on(if k < 6 { 88 } else { 10 }, 500ms), Step.off(300ms)])
  expect 96ms <= pulses[0].until <= 116ms
}
