// The share of the time for which an on-off motor plays a texture's strength.
import haptics { Motor, Step }
import random { Rng }
import ./support/drawing { random_buzzer, random_length }
import ./support/felt { Pulse, is_whole, length_of, steady }
import ./support/samples { buzzer }

fn on_off(min_pulse: Duration, min_gap: Duration) -> Motor {
  Motor { drive: :on_off, min_pulse, min_gap, max_run: 60s, rest: 100ms }
}

test "a step's time on is rounded once, and spread over its pulses" {
  whole = steady(on_off(5ms, 5ms), [Step.on(54, 142ms)], 1420ms)
  for k in 0..10 {
    felt = whole.between(142ms * k, 142ms * (k + 1))
    expect felt.starts()[0] == felt.from and felt.time_on() == 76ms
    expect felt.pulse_lengths().map(pulse => pulse.ms()) == [7, 6, 6, 7, 6, 6, 7, 6, 6, 7, 6, 6]
    expect felt.gap_lengths().map(gap => gap.ms()) == [5, 6, 5, 6, 5, 6, 5, 6, 5, 6, 5, 6]
  }
}

test "a silent step after it stays silent" {
  felt = steady(on_off(10ms, 10ms), [Step.on(52, 500ms), Step.off(100ms)], 1200ms)
  for start in [0ms, 600ms] {
    expect felt.between(start, start + 500ms).time_on() == 260ms
    expect felt.between(start + 500ms, start + 600ms).pulses().is_empty()
  }
}

test "turning a step up on a quick motor gives it more time on" {
  (least, strength) = (each(5ms, 1ms), each(10..=90))
  felt = steady(on_off(least, least), [Step.on(strength, 50ms)], 500ms)
  for k in 0..10 {
    expect felt.between(50ms * k, 50ms * (k + 1)).time_on() == strength / 2 * 1ms
  }
}

test "a motor with no min_gap has no more pulses than milliseconds of silence" {
  (min_pulse, strength, length, count) = each((1ms, 90, 100ms, 10), (1900us, 95, 10ms, 1))
  felt = steady(on_off(min_pulse, 0ms), [Step.on(strength, length)], 1s).between(0s, length)
  expect felt.pulse_lengths() == List.filled(count, 9ms)
  expect felt.gap_lengths() == List.filled(count, 1ms)
}

test "a very short step that has room keeps its length, though it loses much of its share" {
  felt = steady(Motor { ..buzzer, min_pulse: 1ms, min_gap: 1ms }, [Step.on(61, 3ms)], 30ms)
  expect felt.pulses() == List.filled_by(10, k => Pulse { from: 3ms * k, until: 3ms * k + 1ms })
}

test "a texture that's played at its mean is within 2 points of it on a quick motor" {
  expect 5.7s <= steady(on_off(2ms, 2ms), [Step.on(59, 3ms)], 10s).time_on() <= 6.1s

  two = steady(on_off(5ms, 5ms), [Step.on(100, 4ms), Step.on(10, 4ms)], 10s)
  expect 5.3s <= two.time_on() <= 5.7s
}

test "one whose shortest cycle is near enough keeps that cycle" {
  felt = steady(on_off(20ms, 30ms), [Step.on(30, 50ms)], 10s).between(0s, 670ms)
  expect felt.pulse_lengths() == List.filled(10, 20ms)
  expect felt.gap_lengths() == List.filled(10, 47ms)
}

// The rest draw quick motors at random. Half of them don't count in whole milliseconds.

// Half of these need no gap.
fn random_quick_buzzer(edit rng: Rng, unit: Duration) -> Motor {
  most = [2ms, 6ms, 30ms][rng.below(3)]
  longest_gap = rng.below(2) * most
  Motor { ..random_buzzer(edit rng, unit, extra_pulse: most, longest_gap), max_run: 60s }
}

// Returns the fewest whole milliseconds that have room for a pulse and a gap at this strength.
fn least_room(strength: Int, motor: Motor) -> Duration {
  var room = 1ms
  while room * strength < motor.min_pulse * 100 or room * (100 - strength) < motor.min_gap * 100 {
    room += 1ms
  }

  room
}

fn are_even(lengths: [Duration], least: Duration) -> Bool {
  shortest = lengths.min() else return false
  shortest >= least and lengths.all(length => length <= shortest + 1ms)
}

test "each step that has room gets its share, in even pulses and gaps" (seed: u64) {
  var rng = random.new(seed)
  unit = each(1ms, 1us)
  motor = random_quick_buzzer(edit rng, unit)
  steps = List.filled_by(rng.between(1, 3), _ => {
    strength = rng.between(1, 99)
    extra = random_length(edit rng, [3ms, 60ms, 600ms][rng.below(3)], unit)
    Step.on(strength, least_room(strength, motor) + extra)
  })

  whole = steady(motor, steps, length_of(steps) * 2)
  expect unit == 1us or whole.pulses().all(pulse => is_whole(pulse.from) and is_whole(pulse.until))

  var start = 0s
  for step in steps + steps {
    felt = whole.between(start, start + step.length)
    (pulses, gaps) = (felt.pulse_lengths(), felt.gap_lengths())
    share = step.length * step.strength / 100
    expect share.round_down(1ms) <= felt.time_on() <= share
    expect is_whole(felt.time_on()) or pulses.all(pulse => pulse == motor.min_pulse)

    expect felt.starts()[0] == start and gaps.size == pulses.size
    expect are_even(pulses, motor.min_pulse) and are_even(gaps, motor.min_gap)

    // With no min_gap, there may not be a millisecond of silence for each cycle that fits.
    cycles = step.length / least_room(step.strength, motor)
    silence = step.length - share.round_down(1ms)
    most = if motor.min_gap > 0s { cycles } else { max(silence / 1ms, 1) }
    expect pulses.size == min(cycles, most)
    start += step.length
  }
}

test "a texture at its mean has the shortest cycle that comes within 2 points" (seed: u64) {
  var rng = random.new(seed)
  unit = each(1ms, 1us)
  motor = random_quick_buzzer(edit rng, unit)

  // The first step is too fine for any motor, unless a silent step lets it be one shortest pulse.
  weakest = if motor.min_pulse > 1ms { 0 } else { 1 }
  steps = [Step.on(each(rng.between(1, 98), 99), 1ms)] + List.filled_by(rng.below(3), _ => {
    strength = if rng.chance(0.3) { 100 } else { rng.between(weakest, 100) }
    Step.on(strength, 1ms + random_length(edit rng, 20ms, unit))
  })

  weighted = steps.sum(step => step.strength * step.length.micros())
  mean = weighted.ceil_div(length_of(steps).micros())
  whole = steady(motor, steps, 10s)
  if mean == 100 {
    expect whole.pulse_lengths() == [10s]
    return
  }

  (pulse, cycle) = (whole.all[0].until, whole.all[1].from)
  felt = whole.between(0s, cycle * 3)
  expect felt.pulse_lengths() == [pulse, pulse, pulse]
  expect felt.gap_lengths() == List.filled(3, cycle - pulse)
  expect pulse >= motor.min_pulse and cycle - pulse >= motor.min_gap
  expect is_whole(cycle) and (is_whole(pulse) or pulse == motor.min_pulse)
  expect cycle * (mean - 2) <= pulse * 100 <= cycle * mean

  for ms in least_room(mean, motor).ms()..cycle.ms() {
    expect max(ms * mean / 100 * 1ms, motor.min_pulse) * 100 < ms * (mean - 2) * 1ms
  }
}
