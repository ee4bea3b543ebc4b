// A throb on an on-off motor that's asked for on each frame, with steps that waver.
import haptics { Event, Motor, Pattern, Step }
import random { Rng }
import ./support/drawing { random_pace, random_tireless_motor }
import ./support/felt { Felt, drag, felt_of, length_of, show_pulses, steady_steps }
import ./support/samples { buzzer }

// Asks for a texture of 100 ms on each frame until the end, and returns all that's felt of it.
fn wavering_until(
  motor: Motor,
  end: Duration,
  steps_at: fn(Int) -> List<Step>,
  pace: Duration = 16ms,
) -> Felt {
  drag(motor, end / pace + 1, steps_at, pace).between(0s, end + 100ms)
}

fn expect_minute(felt: Felt, beat: Duration, on_for: Duration, percent: Int) {
  for k in 0..1m / beat {
    expect (felt.between(beat * k, beat * (k + 1)).time_on() - on_for).abs() <= 50ms
  }

  expect (felt.between(0s, 1m).time_on() - 1m * percent / 100).abs() <= 1m * 3 / 100
  expect felt.keeps_minimums(buzzer)
}

test "a throb that wavers at random by a point keeps its beat and its strength" {
  var rng = random.new(each(1, 2, 3))
  (lowest, length, second, on_for, percent) = each(
    (88, 500ms, Step.off(300ms), 442ms, 55),
    (80, 300ms, Step.off(300ms), 241ms, 40),
    (70, 200ms, Step.off(200ms), 141ms, 35),
    (88, 500ms, Step.on(30, 300ms), 532ms, 67),
  )

  motor = if second.strength == 0 { buzzer } else { Motor { ..buzzer, max_run: 1h } }
  felt = wavering_until(motor, 1m, _ => [Step.on(lowest + rng.below(2), length), second])
  expect_minute(felt, length + second.length, on_for, percent)
}

test "so does one that goes through a few strengths in turn" {
  (lowest, count, on_for) = each((88, 2, 442ms), (86, 5, 440ms))
  felt = wavering_until(buzzer, 1m, k => [Step.on(lowest + k % count, 500ms), Step.off(300ms)])
  expect_minute(felt, beat: 800ms, on_for, percent: 55)
}

test "a large change doesn't wait for the old steps" {
  felt =
    wavering_until(buzzer, 1s, k => [Step.on(if k < 6 { 88 } else { 10 }, 500ms), Step.off(300ms)])
  expect 96ms <= felt.pulses()[0].until <= 116ms
}

test "a small change is felt from the next step on, even if no call follows" {
  events = [(88, 0ms), (92, 96ms)].map(((strength, at)) => {
    Event.play(Pattern.texture("throb", [Step.on(strength, 500ms), Step.off(300ms)], 1400ms), at)
  })

  expect show_pulses(felt_of(events, buzzer).pulses()) == "0-220 250-470 800-1260"
}

test "a change of length is small up to 4%, and a larger one doesn't wait" {
  (changed, first_three) =
    each((520ms, "0-220 250-470 800-1029"), (521ms, "0-226 257-486 818-1047"))
  events = [(500ms, 0ms), (changed, 96ms)].map(((length, at)) => {
    Event.play(Pattern.texture("throb", [Step.on(88, length), Step.off(300ms)], 2s), at)
  })

  expect show_pulses(felt_of(events, buzzer).pulses()[..3]) == first_three
}

test "small changes that add up to a large one don't wait" {
  felt = wavering_until(buzzer, 1s, k => [Step.on(max(88 - k, 83), 500ms), Step.off(300ms)])
  expect 80ms < felt.pulses()[0].until < 220ms
}

test "a step isn't finished as it began if its last gap counted on a silence that has gone" {
  felt = wavering_until(buzzer, 300ms, k => {
    [Step.on(90 + min(k, 1), 100ms), Step.on(100 * min(k, 1), 100ms), Step.off(100ms)]
  })

  // It's 16 ms into a pulse of 90, so it goes on from 17 ms into a solid step.
  expect show_pulses(felt.pulses()[..1]) == "0-199"
}

// The rest draw their motors, steps and paces at random.

fn is_among(length: Duration, examples: [Duration]) -> Bool {
  examples.any(each => each <= length) and examples.any(each => each >= length)
}

// Returns steps whose rhythm the motor can keep, even if they're turned up by 4 points.
fn random_roomy_steps(edit rng: Rng, has_silence: Bool) -> List<Step> {
  var steps = List.filled_by(rng.between(if has_silence { 1 } else { 2 }, 3), _ => {
    if has_silence {
      return Step.on(rng.between(1, 96), rng.between(20, 900) * 1ms)
    }

    Step.on(rng.between(7, 86), rng.between(300, 900) * 1ms)
  })

  if has_silence {
    steps.insert(rng.between(1, steps.size), Step.off(rng.between(30, 400) * 1ms))
  }

  steps
}

test "each step is on the beat, with a steady one's time on, however strengths waver" (seed: u64) {
  var rng = random.new(seed)
  (motor, pace) = (random_tireless_motor(edit rng, :on_off), random_pace(edit rng, shortest: 4ms))
  steps = random_roomy_steps(edit rng, has_silence: each(true, false))
  wavers = steps.map(step => step.strength > 0 and rng.chance(0.8))
  choices = List.filled_by(each(2, 5), points => {
    List.filled_by(steps.size, i => {
      Step.on(steps[i].strength + if wavers[i] { points } else { 0 }, steps[i].length)
    })
  })

  (beat, is_random) = (length_of(steps), each(true, false))
  felt = wavering_until(
    motor,
    beat * 5,
    k => choices[if is_random { rng.below(choices.size) } else { k % choices.size }],
    pace,
  )

  examples = choices.map(choice => steady_steps(motor, choice).map(each => each.time_on()))
  for k in 0..5 {
    for i, step in steps {
      start = beat * k + length_of(steps[..i])
      expect is_among(
        felt.between(start, start + step.length).time_on(),
        examples.map(each => each[i]),
      )
      expect (felt.between(start, start + 1ms).time_on() == 1ms) == (step.strength > 0)
    }
  }

  expect Felt { ..felt, all: felt.all.filter(pulse => pulse.from < beat * 5) }.keeps_minimums(motor)
}

test "each beat has a steady one's length and time on while a length wavers too" (seed: u64) {
  var rng = random.new(seed)
  (motor, pace) = (random_tireless_motor(edit rng, :on_off), random_pace(edit rng, shortest: 4ms))
  (strength, length) = (rng.between(10, 99), rng.between(100, 900) * 1ms)
  choices: List<List<Step>> = List.filled_by(8, i => {
    [Step.on(strength + i % 2, length + i / 2 * 1ms), Step.off(400ms)]
  })

  felt = wavering_until(motor, (length + 400ms) * 8, _ => choices[rng.below(8)], pace)
  starts = felt.starts().filter(start => felt.between(start - 400ms, start).time_on() == 0s)
  examples = choices.map(choice => steady_steps(motor, choice)[0].time_on())
  for k in 0..7 {
    beat = starts[k + 1] - starts[k]
    expect is_among(beat, choices.map(length_of))
    expect is_among(felt.between(starts[k], starts[k + 1]).time_on(), examples)
  }
}
