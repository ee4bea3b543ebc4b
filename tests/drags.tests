// A texture that's asked for again on each frame, judged by what the motor would feel. Throbs,
// which also have a beat to keep, are in changing_throbs.tests.
import haptics { Drive, Event, Mixer, Motor, Pattern, Step }
import random
import ./support/drawing { random_extreme_steps, random_pace, random_tireless_motor }
import ./support/felt { Felt, are_within, drag, felt_of, is_whole, steady }
import ./support/samples { buzzer, cool_linear }

// Returns the most that the motor was on between two rests.
fn longest_run(felt: Felt, motor: Motor) -> Duration {
  gaps = felt.whole_gaps()
  var on_for = 0s, longest = 0s
  for index, pulse in felt.whole_pulses() {
    if index > 0 and gaps[index - 1] >= motor.rest { on_for = 0s }
    on_for += pulse
    longest = max(longest, on_for)
  }

  longest
}

fn wavering_strength(k: Int) -> List<Step> { [Step.on(28 + k % 5, 50ms)] }

test "a strength that wavers is felt as one steady texture" {
  felt = drag(buzzer, 300, wavering_strength)
  expect 27.0 <= felt.percent_on() <= 33.0
  expect are_within(felt.whole_pulses(), 20ms) and are_within(felt.whole_gaps(), 30ms, 60ms)
}

test "it keeps its strength on a quick motor too" {
  motor = Motor { ..buzzer, min_pulse: 5ms, min_gap: 5ms, max_run: 60s }
  felt = drag(motor, 300, k => [Step.on(53 + k % 5, 50ms)])
  expect 51.0 <= felt.percent_on() <= 58.0
  expect are_within(felt.whole_pulses(), 5ms) and are_within(felt.whole_gaps(), 5ms)
}

test "the share of time on follows a rising strength" {
  felt = drag(buzzer, 50, k => [Step.on(10 + k, 50ms)])
  expect 28.0 <= felt.percent_on() <= 42.0
  expect are_within(felt.whole_pulses(), 20ms) and are_within(felt.whole_gaps(), 30ms)
}

test "a strength that wavers twice in each millisecond is felt the same" {
  motor = Motor { ..buzzer, min_pulse: 12ms, min_gap: 14ms }
  felt = drag(motor, 4000, k => [Step.on(26 + k % 2, 16ms)], pace: 500us)
  expect 25.0 <= felt.percent_on() <= 28.0
}

fn wavering_lengths(k: Int) -> List<Step> {
  length = (24 + k % 3) * 1ms
  [Step.on(60, length), Step.off(length)]
}

test "lengths that waver keep their rhythm" {
  felt = drag(cool_linear, 300, wavering_lengths)
  expect are_within(felt.whole_pulses(), 23ms, 27ms) and are_within(felt.whole_gaps(), 23ms, 27ms)
}

test "a much stronger texture doesn't wait out the old gap" {
  felt = drag(buzzer, 64, k => [Step.on(if k < 32 { 2 } else { 90 }, 50ms)])
  expect felt.starts()[0] == 0ms and felt.whole_pulses()[0] == 20ms
  expect 512ms <= felt.starts()[1] <= 562ms
}

test "a much weaker texture doesn't wait out the old pulse" {
  felt = drag(buzzer, 64, k => [Step.on(if k < 6 { 90 } else { 5 }, 50ms)])
  expect felt.starts()[0] == 0ms and 96ms <= felt.whole_pulses()[0] <= 146ms
  expect are_within(felt.whole_pulses()[1..], 20ms, 20ms)
    and are_within(felt.whole_gaps()[1..], 380ms, 380ms)
}

test "steps that never change keep an exact rhythm" {
  felt = drag(buzzer, 300, _ => [Step.on(30, 50ms)])
  expect felt.starts().size == 72
  expect are_within(felt.whole_pulses(), 20ms, 20ms) and are_within(felt.whole_gaps(), 47ms, 47ms)
}

test "a strength that wavers still lets the motor rest" {
  motor = Motor { ..buzzer, max_run: 400ms }
  felt = drag(motor, 300, wavering_strength)
  expect are_within(felt.whole_pulses(), 20ms) and felt.percent_on() >= 24.0
  expect longest_run(felt, motor) <= 400ms
}

test "a strength that touches 0% or 100% is still felt as its mean" {
  (lowest, length) = (each(0, 96), each(16ms, 32ms, 50ms, 80ms))
  order = each([0, 1, 2, 3, 4], [0, 4, 0, 4, 2])
  felt = drag(Motor { ..buzzer, max_run: 1h }, 3000, k => [Step.on(lowest + order[k % 5], length)])
  expect (felt.percent_on() - F64(lowest + 2)).abs() <= 0.5
}

test "the share of time on follows the strength while the number of steps changes" {
  length = each(20ms, 50ms, 70ms, 200ms)
  felt = drag(buzzer, 300, k => List.filled(1 + k % 3, Step.on(30, length)))
  expect 27.0 <= felt.percent_on() <= 33.0
  expect are_within(felt.whole_pulses(), 20ms, 30ms) and are_within(felt.whole_gaps(), 30ms, 80ms)
}

test "steps that are now and then too fine for the motor still make one rhythm" {
  felt = drag(buzzer, 300, k => [Step.on(60, (29 + k % 3) * 1ms), Step.off((29 + k % 3) * 1ms)])
  expect are_within(felt.whole_pulses(), 20ms, 31ms) and are_within(felt.whole_gaps(), 30ms, 47ms)
}

// The rest draw their motors, steps and paces at random.

// Returns the start of a texture that's asked for once, and goes on for longer.
fn unchanging(motor: Motor, steps: [Step], length: Duration) -> Felt {
  steady(motor, steps, length + 1s).between(0s, length)
}

// Whether each length is among the examples, or between two, give or take a millisecond's rounding.
fn are_like(lengths: [Duration], examples: [Duration]) -> Bool {
  are_within(lengths, (examples.min() else 0s) - 1ms, (examples.max() else 0s) + 1ms)
}

test "each pulse and gap keeps its turn and its length while the steps waver" (seed: u64) {
  var rng = random.new(seed)
  (motor, pace) = (random_tireless_motor(edit rng, :variable), random_pace(edit rng))
  count = rng.between(1, 3)
  pulses = List.filled_by(count, _ => motor.min_pulse + rng.below(40) * 1ms)
  gaps = List.filled_by(count, _ => motor.min_gap + rng.below(40) * 1ms)
  frames = List.filled_by(3s / pace, _ => {
    var steps = List<Step>()
    for i in 0..count {
      steps.push(Step.on(rng.between(58, 62), pulses[i] + rng.below(3) * 1ms))
      steps.push(Step.off(gaps[i] + rng.below(3) * 1ms))
    }

    steps
  })

  felt = drag(motor, frames.size, k => frames[k], pace)
  expect felt.whole_gaps().size >= 20
  if is_whole(pace) {
    expect (felt.whole_pulses() + felt.whole_gaps()).all(is_whole)
  }

  for i, pulse in felt.whole_pulses() { expect -1ms <= pulse - pulses[i % count] <= 3ms }
  for i, gap in felt.whole_gaps() { expect -1ms <= gap - gaps[i % count] <= 3ms }
}

test "no pulse is lost while the lengths of its steps waver" (seed: u64) {
  var rng = random.new(seed)
  (motor, pace) = (random_tireless_motor(edit rng, :variable), rng.between(1, 8) * 500us)
  unit = each(1ms, 700us)
  strengths = List.filled_by(rng.between(2, 4), _ => rng.between(1, 100)) + [0]
  lengths = strengths.map(_ => rng.between(2, 8))
  events = List.filled_by(500ms / pace, k => {
    steps = List.filled_by(strengths.size, i => {
      Step.on(strengths[i], (lengths[i] + rng.below(3)) * unit)
    })

    Event.play(Pattern.texture("drag", steps, 100ms), pace * k)
  })

  expect Mixer.new(motor).preview(events, 0s).pauses.all(pause => pause.from >= 500ms)
}

test "an on-off motor plays a wavering strength like the strengths that it's between" (seed: u64) {
  var rng = random.new(seed)
  (motor, pace) = (random_tireless_motor(edit rng, :on_off), random_pace(edit rng))
  (lowest, length) = (rng.between(1, 95), rng.between(1, each(60, 1000)) * 1ms)
  choices: List<List<Step>> = List.filled_by(5, i => [Step.on(lowest + i, length)])
  examples = choices.map(steps => unchanging(motor, steps, 7s))

  felt = drag(motor, 7s / pace, _ => choices[rng.below(5)], pace)
  expect are_like(felt.whole_pulses(), examples.flat_map(example => example.whole_pulses()))
  expect are_like(felt.whole_gaps(), examples.flat_map(example => example.whole_gaps()))
  expect examples.any(example => example.percent_on() <= felt.percent_on() + 1.0)
  expect examples.any(example => example.percent_on() >= felt.percent_on() - 1.0)
}

test "no pace of changes slows a texture, in whatever unit the clock counts" (seed: u64) {
  var rng = random.new(seed)
  motor = random_tireless_motor(edit rng, each(Drive.all))
  pace = rng.between(1, 6) * [100us, 250us, 500us, 1ms][rng.below(4)]
  (strength, length) = (rng.between(20, 80), rng.between(1, 60) * 1ms)
  choices: List<List<Step>> = List.filled_by(2, i => {
    if motor.drive is :on_off { return [Step.on(strength + i, length)] }
    [Step.on(strength, length + i * 1ms), Step.off(length + i * 1ms)]
  })

  examples = choices.map(steps => unchanging(motor, steps, 1s))

  felt = drag(motor, 600ms / pace, k => choices[k % 2], pace)
  expect are_like(felt.whole_pulses(), examples.flat_map(example => example.whole_pulses()))
  expect are_like(felt.whole_gaps(), examples.flat_map(example => example.whole_gaps()))
}

test "a large change is felt within a shortest gap and one repeat of the new steps" (seed: u64) {
  var rng = random.new(seed)
  motor = random_tireless_motor(edit rng, each(Drive.all))
  slow = List.filled_by(rng.between(1, 3), _ => Step {
    strength: [0, 1, 50, 99, 100][rng.below(5)],
    length: rng.between(1, 3000) * 1ms,
  })

  quick: List<Step> = [Step.on(100, rng.between(20, 50) * 1ms), Step.off(rng.between(30, 50) * 1ms)]
  frame = rng.between(1, 200)

  felt = drag(motor, frame + 30, k => if k < frame { slow } else { quick })
  first = felt.starts().find_where(start => start >= 16ms * frame) else panic("it's never felt")
  expect felt.starts()[first] <= 16ms * frame + motor.min_gap + quick[0].length + quick[1].length
  expect are_within(felt.whole_pulses()[first + 1..], quick[0].length, quick[0].length)
  expect are_within(felt.whole_gaps()[first + 1..], quick[1].length, quick[1].length)
}

test "renewing with the same steps is the same as one long request" (seed: u64) {
  var rng = random.new(seed)
  (motor, pace) = (random_tireless_motor(edit rng, each(Drive.all)), random_pace(edit rng))
  steps = List.filled_by(rng.between(1, 4), _ => Step {
    strength: rng.below(2) * rng.between(1, 100),
    length: rng.between(1000, 90_000) * 1us,
  })

  // The first of these is the least that README.md advises.
  length = each(pace + motor.min_pulse, 100ms)
  renewed = drag(motor, 100, _ => steps, pace, length)
  long = unchanging(motor, steps, pace * 100)
  expect renewed.pulses() == long.pulses()
  expect renewed.whole_pulses() == long.whole_pulses() and renewed.whole_gaps() == long.whole_gaps()
}

test "changing the number of steps never leaves a texture stuck on or off" (seed: u64) {
  var rng = random.new(seed)
  (motor, pace) =
    (random_tireless_motor(edit rng, each(Drive.all)), rng.between(2000, 40_000) * 1us)
  choices = [2, rng.between(3, 5)].map(count => {
    var steps = List.filled_by(count, i => {
      Step.on(if i % 2 == 0 { rng.between(60, 90) } else { 0 }, rng.between(20, 90) * 1ms)
    })

    rng.shuffle(edit steps)
    steps
  })

  examples = choices.map(steps => unchanging(motor, steps, 2s))
  longest_pulse =
    examples.flat_map(example => example.whole_pulses()).max() else panic("it's silent")
  longest_gap = examples.flat_map(example => example.whole_gaps()).max() else panic("it's solid")

  felt = drag(motor, 2s / pace, k => choices[k % 2], pace.round_down(each(1us, 1ms)))
  expect are_within(felt.whole_pulses(), motor.min_pulse, longest_pulse + 1ms)
  expect are_within(felt.whole_gaps(), motor.min_gap, longest_gap + 1ms)
  expect felt.starts().size >= 1s / (longest_pulse + longest_gap + 2ms)
}

test "no renewal leaves a pulse or a gap too short, or overworks the motor" (seed: u64) {
  var rng = random.new(seed)
  motor = Motor {
    ..random_tireless_motor(edit rng, each(Drive.all)),
    max_run: rng.between(20, 400) * 1ms,
  }

  unit = each(1ms, 333us)

  // Renewals come at any pace, even several at once, and may be too short to last until the next.
  // Only such an end, or other feedback, is an excuse for a short pulse.
  var events = List<Event>()
  var excuses = List<Duration>()
  var now = 0s
  var steps = random_extreme_steps(edit rng)
  for _ in 0..200 {
    if rng.chance(0.7) { steps = random_extreme_steps(edit rng) }
    length = rng.between(1, if rng.chance(0.1) { 20 } else { 200 }) * 1ms
    events.push(Event.play(Pattern.texture("drag", steps, length), now))
    if rng.chance(0.03) {
      rumble = Pattern.texture(
        "rumble",
        random_extreme_steps(edit rng),
        90ms,
        priority: rng.between(-1, 1),
      )
      events.push(Event.play(if rng.chance(0.5) { rumble } else { Pattern.click("click") }, now))
      excuses.push(now)
    }

    pace = rng.below(3) * rng.below(15) * unit
    if length <= pace { excuses.extend([now + length, now + pace]) }
    now += pace
  }

  felt = felt_of(events, motor).between(0s, now)
  expect are_within(felt.whole_gaps(), motor.min_gap)
  expect longest_run(felt, motor) <= motor.max_run
  for i, pulse in felt.whole_pulses() {
    expect pulse >= motor.min_pulse or excuses.any(at => 0s < at - felt.starts()[i] <= pulse)
  }
}

test "a texture that changes during an alert goes on as it would after a silent one" (seed: u64) {
  var rng = random.new(seed)
  base = random_tireless_motor(edit rng, each(Drive.all))
  motor = Motor { ..base, min_gap: each(0ms, base.min_gap) }
  rhythm: List<Step> = [Step.on(70, 20ms), Step.off(30ms), Step.on(70, 20ms), Step.off(30ms)]

  var now = 0s
  renewals = List.filled_by(rng.between(2, 10), _ => {
    now += rng.between(1, 9) * 1ms
    Event.play(Pattern.texture("drag", random_extreme_steps(edit rng), 1s), now)
  })

  afterward = [rhythm, [Step.off(100ms)]].map(steps => {
    events = [Event.play(Pattern.alert("alert", steps), 0s)] + renewals
    Mixer.new(motor).preview(events, 0s).changes.filter(change => change.at >= 100ms)
  })

  expect afterward[0] == afterward[1]
}
