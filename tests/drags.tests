// A texture that's asked for again on each frame, judged by what the motor would feel.
import haptics { Event, Mixer, Motor, Pattern, Step }

const buzzer = Motor { drive: :on_off, min_pulse: 20ms, min_gap: 30ms, max_run: 10s, rest: 100ms }
const linear = Motor { drive: :variable, min_pulse: 5ms, min_gap: 10ms, max_run: 10s, rest: 100ms }

// What the motor played until the end of the last frame. A pulse or a gap that runs past that has
// no length here, but counts toward the starts and the share.
data Drag {
  starts: List<Duration> = [],
  pulses: List<Duration> = [],
  gaps: List<Duration> = [],
  percent_on: F64 = 0.0,
}

// Asks for a texture of 100 ms on each frame.
fn drag(motor: Motor, frames: Int, steps_at: fn(Int) -> List<Step>, pace: Duration = 16ms) -> Drag {
  events =
    List.filled_by(frames, k => Event.play(Pattern.texture("drag", steps_at(k), 100ms), pace * k))
  felt_until(events, motor, pace * frames)
}

fn felt_until(events: [Event], motor: Motor, end: Duration) -> Drag {
  changes = Mixer.new(motor).preview(events, 0s).changes
  switches = changes.chunks_by(change => change.strength > 0).map(chunk => chunk[0])

  var felt = Drag {}
  for index, switch in switches {
    if switch.at >= end { break }
    until = switches.get(index + 1)?.at else end + 1us
    length = min(until, end) - switch.at
    if switch.strength > 0 {
      felt.starts.push(switch.at)
      felt.percent_on += 100.0 * length.float_seconds() / end.float_seconds()
      if until <= end { felt.pulses.push(length) }
    } else if index > 0 and until <= end {
      felt.gaps.push(length)
    }
  }

  felt
}

fn are_within(lengths: [Duration], low: Duration, high: Duration = 1h) -> Bool {
  not lengths.is_empty() and lengths.all(length => low <= length <= high)
}

// Returns the most that the motor was on between two rests.
fn longest_run(felt: Drag, motor: Motor) -> Duration {
  var on_for = 0s, longest = 0s
  for index, pulse in felt.pulses {
    if index > 0 and felt.gaps[index - 1] >= motor.rest { on_for = 0s }
    on_for += pulse
    longest = max(longest, on_for)
  }

  longest
}

fn wavering(k: Int) -> List<Step> { [Step.on(28 + k % 5, 50ms)] }

test "a strength that wavers is felt as one steady texture" {
  felt = drag(buzzer, 300, wavering)
  expect 27.0 <= felt.percent_on <= 33.0
  expect are_within(felt.pulses, 20ms) and are_within(felt.gaps, 30ms, 60ms)
}

test "the share of time on follows a rising strength" {
  felt = drag(buzzer, 50, k => [Step.on(10 + k, 50ms)])
  expect 28.0 <= felt.percent_on <= 42.0
  expect are_within(felt.pulses, 20ms) and are_within(felt.gaps, 30ms)
}

fn engine(k: Int) -> List<Step> {
  length = (24 + k % 3) * 1ms
  [Step.on(60, length), Step.off(length)]
}

test "lengths that waver keep their rhythm" {
  felt = drag(linear, 300, engine)
  expect are_within(felt.pulses, 23ms, 27ms) and are_within(felt.gaps, 23ms, 27ms)
}

test "a much stronger texture doesn't wait out the old gap" {
  felt = drag(buzzer, 64, k => [Step.on(if k < 32 { 2 } else { 90 }, 50ms)])
  expect felt.starts[0] == 0ms and felt.pulses[0] == 20ms
  expect 512ms <= felt.starts[1] <= 562ms
}

test "a much weaker texture doesn't wait out the old pulse" {
  felt = drag(buzzer, 64, k => [Step.on(if k < 6 { 90 } else { 5 }, 50ms)])
  expect felt.starts[0] == 0ms and 96ms <= felt.pulses[0] <= 146ms
  expect are_within(felt.pulses[1..], 20ms, 20ms) and are_within(felt.gaps[1..], 380ms, 380ms)
}

test "steps that never change keep an exact rhythm" {
  felt = drag(buzzer, 300, _ => [Step.on(30, 50ms)])
  expect felt.starts.size == 72
  expect are_within(felt.pulses, 20ms, 20ms) and are_within(felt.gaps, 47ms, 47ms)
}

test "a strength that wavers still lets the motor rest" {
  motor = Motor { ..buzzer, max_run: 400ms }
  felt = drag(motor, 300, wavering)
  expect are_within(felt.pulses, 20ms) and felt.percent_on >= 24.0
  expect longest_run(felt, motor) <= 400ms
}
