// A texture with silences between its pulses, such as a heartbeat, that's asked for once.
import haptics { Motor, Pattern, Step }
import random { Rng }
import ./support/drawing { random_buzzer, random_length }
import ./support/felt { Felt, length_of, show_pulses, steady, steady_steps }
import ./support/samples { buzzer }
import ./support/schedules { alone }

fn on_buzzer(steps: [Step], length: Duration) -> Text {
  show_pulses(steady(buzzer, steps, length).pulses())
}

test "a throb's pulses last for its strength's share of their step" {
  (strength, ms) =
    each((1, 20), (10, 20), (19, 20), (20, 20), (50, 50), (70, 70), (71, 71), (80, 80), (100, 100))
  expect on_buzzer([Step.on(strength, 100ms), Step.off(100ms)], 600ms)
    == "0-{ms} 200-{200 + ms} 400-{400 + ms}"
}

test "so do those of a throb that's too quick for a pulse and a gap in one step" {
  (strength, ms) = each((10, 20), (30, 20), (40, 20), (60, 30), (90, 45))
  expect on_buzzer([Step.on(strength, 50ms), Step.off(50ms)], 300ms)
    == "0-{ms} 100-{100 + ms} 200-{200 + ms}"
}

test "a faint beat is one shortest pulse, however long its step" {
  expect on_buzzer([Step.on(5, 300ms), Step.off(100ms)], 800ms) == "0-20 400-420"
  expect on_buzzer([Step.on(7, 300ms), Step.off(100ms)], 800ms) == "0-21 400-421"
}

test "a pulse runs on into the next if the gap between them would be too short" {
  expect on_buzzer([Step.on(80, 100ms), Step.on(10, 100ms), Step.off(100ms)], 900ms)
    == "0-120 300-420 600-720"
}

test "the next pulse may be the first of the next repeat" {
  (strength, beats) = each((80, "0-20 200-320"), (70, "0-20 200-270 300-320"))
  expect on_buzzer([Step.on(10, 100ms), Step.off(100ms), Step.on(strength, 100ms)], 400ms) == beats
}

test "a step of many pulses spreads its odd milliseconds among them and their gaps" {
  (strength, count, beats) =
    each((91, 11, "0-12 13-25 26-38 39-50 51-63 "), (90, 14, "0-10 11-20 21-30 "))
  motor = Motor { ..buzzer, min_pulse: 9ms, min_gap: 1ms }
  pulses = steady(motor, [Step.on(strength, 142ms), Step.off(58ms)], 200ms).pulses()
  expect pulses.size == count and show_pulses(pulses).starts_with(beats)
}

test "a faint alert keeps its whole pulses" {
  alert = Pattern.alert("alert", [Step.on(10, 100ms), Step.off(100ms), Step.on(10, 100ms)])
  expect show_pulses(Felt.of(alone(alert, buzzer)).pulses()) == "0-100 200-300"
}

test "a throb that's too fine for the motor is played at its mean strength" {
  expect on_buzzer([Step.on(60, 10ms), Step.off(10ms)], 200ms) == "0-20 67-87 134-154"
}

test "a texture with no silent step loses its beat if a point takes it to its mean" {
  in_rhythm = steady(buzzer, [Step.on(94, 500ms), Step.on(30, 300ms)], 1600ms)
  long = in_rhythm.pulses().filter(pulse => pulse.until - pulse.from > 100ms)
  expect show_pulses(long) == "0-470 800-1270" and in_rhythm.time_on() == 1120ms
  expect on_buzzer([Step.on(95, 500ms), Step.on(30, 300ms)], 1600ms)
    == List.filled_by(15, k => "{104 * k}-{104 * k + 73} ").join("") + "1560-1600"
}

test "a variable motor plays a faint throb faintly, for the whole of its step" {
  motor = Motor { ..buzzer, drive: :variable, min_pulse: 5ms, min_gap: 10ms }
  throb = Pattern.texture("throb", [Step.on(10, 100ms), Step.off(100ms)], 400ms)
  changes = alone(throb, motor).changes
  expect changes.map(change => (change.at, change.strength))
    == [(0ms, 10), (100ms, 0), (200ms, 10), (300ms, 0)]
}

// The rest draw their motors and steps at random. Half of them don't count in whole milliseconds.

// Returns steps whose rhythm the motor can keep. At least one of them is silent.
fn random_throb(edit rng: Rng, motor: Motor, unit: Duration) -> List<Step> {
  count = rng.between(2, 6)
  silent = rng.below(count)
  List.filled_by(count, index => {
    extra = random_length(edit rng, [5ms, 80ms, 500ms][rng.below(3)], unit)
    if index == silent or rng.chance(0.2) { return Step.off(max(motor.min_gap, 1ms) + extra) }
    Step.on([100, rng.between(1, 10), rng.between(1, 99)][rng.below(3)], motor.min_pulse + extra)
  })
}

test "turning down a throb's pulses never gives it more time on" (seed: u64) {
  var rng = random.new(seed)
  unit = each(1ms, 1us)
  motor = random_buzzer(edit rng, unit)
  var steps = random_throb(edit rng, motor, unit), least = 1h
  loop {
    by_step = steady_steps(motor, steps)
    total = by_step.sum(felt => felt.time_on().micros()) * 1us
    expect total <= least

    // A step of several pulses is rounded down, unless that would make them shorter than min_pulse.
    rounding = if unit == 1ms { 0 } else { by_step.count(felt => felt.time_on() > 0s) }
    least = min(least, total + rounding * 1ms)

    if steps.all(step => step.strength <= 1) { break }
    for edit step in steps {
      if step.strength > 1 { step.strength = max(step.strength - rng.below(8), 1) }
    }
  }
}

test "each step of a throb is on for its share of the time, from its start" (seed: u64) {
  var rng = random.new(seed)
  unit = each(1ms, 1us)
  motor = random_buzzer(edit rng, unit)
  steps = random_throb(edit rng, motor, unit)
  for index, felt in steady_steps(motor, steps) {
    (step, pulses) = (steps[index], felt.pulses())
    if step.strength == 0 {
      expect pulses.is_empty()
      continue
    }

    expect pulses[0].from == length_of(steps[..index])
    share = step.length * step.strength / 100
    wanted = max(share.round_down(1ms), motor.min_pulse)
    if step.strength == 100 {
      expect felt.time_on() == step.length
    } else if steps[(index + 1) % steps.size].strength > 0
        and step.length - wanted < motor.min_gap {
      expect felt.time_on() == step.length
    } else if share < motor.min_pulse or step.length - share < motor.min_gap {
      expect pulses.size == 1 and felt.time_on() == wanted
    } else {
      expect share.round_down(1ms) <= felt.time_on() <= share
    }
  }
}

test "a throb keeps the motor's minimums, and none of it is left out" (seed: u64) {
  var rng = random.new(seed)
  unit = each(1ms, 1us)
  motor = random_buzzer(edit rng, unit)
  steps = random_throb(edit rng, motor, unit)
  felt = steady(motor, steps, length_of(steps) * 3)
  expect felt.keeps_minimums(motor)
  expect felt.time_on() == steady(motor, steps, length_of(steps)).time_on() * 3
}
