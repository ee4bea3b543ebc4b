// A throb that's asked for again with steps that waver or fade, mostly on an on-off motor.
import haptics { Event, Motor, Pattern, Step }
import random { Rng }
import ./support/drawing { random_pace, random_tireless_motor }
import ./support/felt { Felt, are_within, drag, felt_of, length_of, show_pulses, steady_steps }
import ./support/samples { buzzer, cool_linear }

// Asks for a texture of 100 ms on each frame until the end, and returns all that's felt of it.
fn wavering_until(
  motor: Motor,
  end: Duration,
  steps_at: fn(Int) -> List<Step>,
  pace: Duration = 16ms,
) -> Felt {
  drag(motor, end / pace + 1, steps_at, pace).between(0s, end + 100ms)
}

fn expect_minute(felt: Felt, beat: Duration, on_for: Duration, percent: Int) {
  for k in 0..1m / beat {
    expect (felt.between(beat * k, beat * (k + 1)).time_on() - on_for).abs() <= 50ms
  }

  expect (felt.between(0s, 1m).time_on() - 1m * percent / 100).abs() <= 1m * 3 / 100
  expect felt.keeps_minimums(buzzer)
}

test "a throb that wavers at random by a point keeps its beat and its strength" {
  var rng = random.new(each(1, 2, 3))
  (lowest, length, second, on_for, percent) = each(
    (88, 500ms, Step.off(300ms), 442ms, 55),
    (80, 300ms, Step.off(300ms), 241ms, 40),
    (70, 200ms, Step.off(200ms), 141ms, 35),
    (88, 500ms, Step.on(30, 300ms), 532ms, 67),
  )

  motor = if second.strength == 0 { buzzer } else { Motor { ..buzzer, max_run: 1h } }
  felt = wavering_until(motor, 1m, _ => [Step.on(lowest + rng.below(2), length), second])
  expect_minute(felt, length + second.length, on_for, percent)
}

test "so does one that goes through a few strengths in turn" {
  (lowest, count, on_for) = each((88, 2, 442ms), (86, 5, 440ms))
  felt = wavering_until(buzzer, 1m, k => [Step.on(lowest + k % count, 500ms), Step.off(300ms)])
  expect_minute(felt, beat: 800ms, on_for, percent: 55)
}

test "a large change doesn't wait for the old steps" {
  felt =
    wavering_until(buzzer, 1s, k => [Step.on(if k < 6 { 88 } else { 10 }, 500ms), Step.off(300ms)])
  expect 96ms <= felt.pulses()[0].until <= 116ms
}

test "a small change is felt from the next step on, even if no call follows" {
  events = [(88, 0ms), (92, 96ms)].map(((strength, at)) => {
    Event.play(Pattern.texture("throb", [Step.on(strength, 500ms), Step.off(300ms)], 1400ms), at)
  })

  expect show_pulses(felt_of(events, buzzer).pulses()) == "0-220 250-470 800-1260"
}

test "a change of length is small up to 4%, and a larger one doesn't wait" {
  (changed, first_three) =
    each((520ms, "0-220 250-470 800-1029"), (521ms, "0-226 257-486 818-1047"))
  events = [(500ms, 0ms), (changed, 96ms)].map(((length, at)) => {
    Event.play(Pattern.texture("throb", [Step.on(88, length), Step.off(300ms)], 2s), at)
  })

  expect show_pulses(felt_of(events, buzzer).pulses()[..3]) == first_three
}

test "small changes that add up to a large one don't wait" {
  felt = wavering_until(buzzer, 1s, k => [Step.on(max(88 - k, 83), 500ms), Step.off(300ms)])
  expect 80ms < felt.pulses()[0].until < 220ms
}

test "a step isn't finished as it began if its last gap counted on a silence that has gone" {
  felt = wavering_until(buzzer, 300ms, k => {
    [Step.on(90 + min(k, 1), 100ms), Step.on(100 * min(k, 1), 100ms), Step.off(100ms)]
  })

  // It's 16 ms into a pulse of 90, so it goes on from 17 ms into a solid step.
  expect show_pulses(felt.pulses()[..1]) == "0-199"
}

test "a throb that starts with its silence is felt while that wavers between 0% and 1%" {
  felt = drag(buzzer, 300, k => [Step.on(k % 2, 170ms), Step.on(89, 55ms)])
  expect felt.starts().size >= 20 and are_within(felt.whole_gaps(), 30ms, 180ms)
}

test "a step that wavers between faint and silent keeps the beat" {
  (motor, pace) = (Motor { ..cool_linear, min_gap: each(10ms, 30ms) }, each(1ms, 16ms))
  felt =
    drag(motor, 4s / pace, k => [Step.on(k % 2, 100ms), Step.on(60, 50ms), Step.off(100ms)], pace)
  rests = felt.whole_gaps().filter(gap => gap >= 60ms)
  expect 15 <= rests.size <= 16
}

fn throb(strength: Int) -> List<Step> { [Step.on(strength, 100ms), Step.off(100ms)] }

test "a throb that fades out gets weaker to the end" {
  // The milliseconds of time on so far, at the end of each stretch of 800 ms.
  totals = List.filled_by(6, i => {
    frames = 50 * (i + 1)
    (drag(buzzer, frames, k => throb(60 - k / 5)).percent_on() * F64(16 * frames) / 100.0).round()
  })

  stretches = List.filled_by(6, i => totals[i] - (totals.get(i - 1) else 0.0))
  for i, ms in [226.0, 186.0, 146.0, 106.0] { expect (stretches[i] - ms).abs() <= 10.0 }
  expect stretches[4..].all(ms => 75.0 <= ms <= 90.0)
}

test "a faint throb that wavers has one pulse to each beat" {
  felt = drag(buzzer, 300, k => throb(18 + k % 5))
  expect felt.starts().size >= 24 and are_within(felt.whole_pulses(), 20ms, 23ms)
  for i in 1..felt.starts().size {
    expect 194ms <= felt.starts()[i] - felt.starts()[i - 1] <= 206ms
  }
}

test "a throb that reaches 100% just after a pulse keeps its beat" {
  length = each(23ms, 100ms, 100_500us)
  events = [(96, 0ms), (100, length - 500us)].map(((strength, at)) => {
    Event.play(Pattern.texture("drag", [Step.on(strength, length), Step.off(200ms)], 1s), at)
  })

  felt = felt_of(events, buzzer).between(0s, 420ms)
  expect felt.starts().size == 2 and (felt.starts()[1] - length - 200ms).abs() <= 1ms
  expect felt.whole_pulses()[1] == length
}

// The rest draw their motors, steps and paces at random.

fn is_among(length: Duration, examples: [Duration]) -> Bool {
  examples.any(each => each <= length) and examples.any(each => each >= length)
}

// Returns steps whose rhythm the motor can keep, even if they're turned up by 4 points.
fn random_roomy_steps(edit rng: Rng, has_silence: Bool) -> List<Step> {
  var steps = List.filled_by(rng.between(if has_silence { 1 } else { 2 }, 3), _ => {
    if has_silence {
      return Step.on(rng.between(1, 96), rng.between(20, 900) * 1ms)
    }

    Step.on(rng.between(7, 86), rng.between(300, 900) * 1ms)
  })

  if has_silence {
    steps.insert(rng.between(1, steps.size), Step.off(rng.between(30, 400) * 1ms))
  }

  steps
}

test "each step is on the beat, with a steady one's time on, however strengths waver" (seed: u64) {
  var rng = random.new(seed)
  (motor, pace) = (random_tireless_motor(edit rng, :on_off), random_pace(edit rng, shortest: 4ms))
  steps = random_roomy_steps(edit rng, has_silence: each(true, false))
  wavers = steps.map(step => step.strength > 0 and rng.chance(0.8))
  choices = List.filled_by(each(2, 5), points => {
    List.filled_by(steps.size, i => {
      Step.on(steps[i].strength + if wavers[i] { points } else { 0 }, steps[i].length)
    })
  })

  (beat, is_random) = (length_of(steps), each(true, false))
  felt = wavering_until(
    motor,
    beat * 5,
    k => choices[if is_random { rng.below(choices.size) } else { k % choices.size }],
    pace,
  )

  examples = choices.map(choice => steady_steps(motor, choice).map(each => each.time_on()))
  for k in 0..5 {
    for i, step in steps {
      start = beat * k + length_of(steps[..i])
      expect is_among(
        felt.between(start, start + step.length).time_on(),
        examples.map(each => each[i]),
      )
      expect (felt.between(start, start + 1ms).time_on() == 1ms) == (step.strength > 0)
    }
  }

  expect Felt { ..felt, all: felt.all.filter(pulse => pulse.from < beat * 5) }.keeps_minimums(motor)
}

test "each beat has a steady one's length and time on while a length wavers too" (seed: u64) {
  var rng = random.new(seed)
  (motor, pace) = (random_tireless_motor(edit rng, :on_off), random_pace(edit rng, shortest: 4ms))
  (strength, length) = (rng.between(10, 99), rng.between(100, 900) * 1ms)
  choices: List<List<Step>> = List.filled_by(8, i => {
    [Step.on(strength + i % 2, length + i / 2 * 1ms), Step.off(400ms)]
  })

  felt = wavering_until(motor, (length + 400ms) * 8, _ => choices[rng.below(8)], pace)
  starts = felt.starts().filter(start => felt.between(start - 400ms, start).time_on() == 0s)
  examples = choices.map(choice => steady_steps(motor, choice)[0].time_on())
  for k in 0..7 {
    beat = starts[k + 1] - starts[k]
    expect is_among(beat, choices.map(length_of))
    expect is_among(felt.between(starts[k], starts[k + 1]).time_on(), examples)
  }
}

test "bursts keep their beat on an on-off motor while their strength wavers" (seed: u64) {
  var rng = random.new(seed)
  pace = random_pace(edit rng)
  (lowest, length) = (rng.between(20, 70), rng.between(50, 600) * 1ms)
  felt =
    drag(buzzer, 12s / pace, _ => [Step.on(lowest + rng.below(5), length), Step.off(400ms)], pace)

  starts = felt.starts()
  beats = starts.filter(start => not starts.any(other => 0s < start - other < 300ms))
  beat = length + 400ms
  expect beats.size >= 12
  for i in 1..beats.size {
    expect (beats[i] - beats[i - 1] - beat).abs() <= beat * 3 / 100
  }
}

test "a throb keeps its beat and its share at any strength that wavers" (seed: u64) {
  var rng = random.new(seed)
  pace = random_pace(edit rng)
  (lowest, length) = (each(1, rng.between(1, 96), 96), rng.between(20, 99) * 1ms)
  felt =
    drag(buzzer, 6s / pace, _ => [Step.on(lowest + rng.below(5), length), Step.off(200ms)], pace)

  shares = [lowest, lowest + 4].map(strength => max(length * strength / 100, buzzer.min_pulse))
  expect are_within(felt.whole_pulses(), shares[0] - 2ms, shares[1] + 2ms)
  expect felt.starts().size >= 19
  for i in 1..felt.starts().size {
    expect (felt.starts()[i] - felt.starts()[i - 1] - length - 200ms).abs() <= 6ms
  }
}

test "one small change, at any moment, moves a throb's beat no more than its pulse" (seed: u64) {
  var rng = random.new(seed)
  motor = random_tireless_motor(edit rng, :on_off)

  // The step is too short to hold two pulses at any strength.
  length = rng.between(motor.min_pulse.ms(), 2 * (motor.min_pulse + motor.min_gap).ms() - 1) * 1ms
  weaker = each(1, rng.between(1, 96), 96)
  (before, after) = each((weaker, weaker + 4), (weaker + 4, weaker))
  for ms in 0..=length.ms() {
    events = [(before, 0ms), (after, ms * 1ms)].map(((strength, at)) => {
      Event.play(Pattern.texture("drag", [Step.on(strength, length), Step.off(200ms)], 1s), at)
    })

    starts = felt_of(events, motor).between(0s, length + 250ms).starts()
    expect starts.size == 2 and (starts[1] - length - 200ms).abs() <= length * 4 / 100 + 1ms
  }
}

test "no beat of a throb that's fading out is longer than an earlier one" (seed: u64) {
  var rng = random.new(seed)
  pace = random_pace(edit rng)
  (frames, length) = (rng.between(1, 6) * 1s / pace, rng.between(20, 99) * 1ms)
  felt = drag(buzzer, frames, k => [Step.on(100 - 100 * k / frames, length), Step.off(200ms)], pace)

  expect felt.whole_pulses().size >= 3
  for i, pulse in felt.whole_pulses() {
    expect felt.whole_pulses()[..i].all(earlier => pulse <= earlier + 1ms)
  }
}
