// The share of the time for which an on-off motor plays a texture's strength.
import haptics { Change, Event, Mixer, Motor, Pattern, Step }
import random { Rng }
import ./harness { strength_at }

fn on_off(min_pulse: Duration, min_gap: Duration) -> Motor {
  Motor { drive: :on_off, min_pulse, min_gap, max_run: 60s, rest: 100ms }
}

fn play(motor: Motor, steps: [Step], length: Duration) -> List<Change> {
  Mixer.new(motor).preview([Event.play(Pattern.texture("hum", steps, length), 0s)], 0s).changes
}

// The lengths of the pulses and of the gaps in a stretch of time.
data Felt { pulses: List<Duration> = [], gaps: List<Duration> = [] }

fn felt_in(changes: [Change], from: Duration, length: Duration) -> Felt {
  var felt = Felt {}
  for index, change in changes {
    until = min(changes.get(index + 1)?.at else from + length, from + length)
    edit lengths = if change.strength > 0 { felt.pulses } else { felt.gaps }
    if max(change.at, from) < until { lengths.push(until - max(change.at, from)) }
  }

  felt
}

fn Felt.time_on(self) -> Duration { @pulses.sum(pulse => pulse.micros()) * 1us }

test "a step's time on is rounded once, and spread over its pulses" {
  changes = play(on_off(5ms, 5ms), [Step.on(54, 142ms)], 1420ms)
  for round in 0..10 {
    felt = felt_in(changes, 142ms * round, 142ms)
    expect strength_at(changes, 142ms * round) > 0 and felt.time_on() == 76ms
    expect felt.pulses.map(pulse => pulse.ms()) == [7, 6, 6, 7, 6, 6, 7, 6, 6, 7, 6, 6]
    expect felt.gaps.map(gap => gap.ms()) == [5, 6, 5, 6, 5, 6, 5, 6, 5, 6, 5, 6]
  }
}

test "a silent step after it stays silent" {
  changes = play(on_off(10ms, 10ms), [Step.on(52, 500ms), Step.off(100ms)], 1200ms)
  for start in [0ms, 600ms] {
    expect felt_in(changes, start, 500ms).time_on() == 260ms
    expect felt_in(changes, start + 500ms, 100ms).pulses.is_empty()
  }
}

test "turning a step up on a quick motor gives it more time on" {
  (least, strength) = (each(5ms, 1ms), each(10..=90))
  changes = play(on_off(least, least), [Step.on(strength, 50ms)], 500ms)
  for round in 0..10 {
    expect felt_in(changes, 50ms * round, 50ms).time_on() == strength / 2 * 1ms
  }
}

test "a motor with no min_gap has no more pulses than milliseconds of silence" {
  (min_pulse, strength, length, count) = each((1ms, 90, 100ms, 10), (1900us, 95, 10ms, 1))
  felt = felt_in(play(on_off(min_pulse, 0ms), [Step.on(strength, length)], 1s), 0s, length)
  expect felt.pulses == List.filled(count, 9ms) and felt.gaps == List.filled(count, 1ms)
}

test "a very short step that has room keeps its length, though it loses much of its share" {
  changes = play(Motor { ..on_off(1ms, 1ms), max_run: 10s }, [Step.on(61, 3ms)], 30ms)
  expect changes.map(change => (change.at.ms(), Int(change.strength)))
    == List.filled_by(20, k => if k % 2 == 0 { (k / 2 * 3, 100) } else { (k / 2 * 3 + 1, 0) })
}

test "a texture that's played at its mean is within 2 points of it on a quick motor" {
  one = play(on_off(2ms, 2ms), [Step.on(59, 3ms)], 10s)
  expect 5.7s <= felt_in(one, 0s, 10s).time_on() <= 6.1s

  two = play(on_off(5ms, 5ms), [Step.on(100, 4ms), Step.on(10, 4ms)], 10s)
  expect 5.3s <= felt_in(two, 0s, 10s).time_on() <= 5.7s
}

test "one whose shortest cycle is near enough keeps that cycle" {
  felt = felt_in(play(on_off(20ms, 30ms), [Step.on(30, 50ms)], 10s), 0s, 670ms)
  expect felt.pulses == List.filled(10, 20ms) and felt.gaps == List.filled(10, 47ms)
}

// The rest draw quick motors at random. Half of them don't count in whole milliseconds.

fn random_length(edit rng: Rng, most: Duration, unit: Duration) -> Duration {
  rng.between(0, most / unit) * unit
}

fn random_motor(edit rng: Rng, unit: Duration) -> Motor {
  most = [2ms, 6ms, 30ms][rng.below(3)]
  min_pulse = 1ms + random_length(edit rng, most, unit)
  on_off(min_pulse, min_gap: rng.below(2) * random_length(edit rng, most, unit))
}

// Returns the fewest whole milliseconds that have room for a pulse and a gap at this strength.
fn least_room(strength: Int, motor: Motor) -> Duration {
  var room = 1ms
  while room * strength < motor.min_pulse * 100 or room * (100 - strength) < motor.min_gap * 100 {
    room += 1ms
  }

  room
}

fn are_even(lengths: [Duration], least: Duration) -> Bool {
  shortest = lengths.min() else return false
  shortest >= least and lengths.all(length => length <= shortest + 1ms)
}

fn is_whole(time: Duration) -> Bool { time == time.round_down(1ms) }

test "each step that has room gets its share, in even pulses and gaps" (seed: u64) {
  var rng = random.new(seed)
  unit = each(1ms, 1us)
  motor = random_motor(edit rng, unit)
  steps = List.filled_by(rng.between(1, 3), _ => {
    strength = rng.between(1, 99)
    extra = random_length(edit rng, [3ms, 60ms, 600ms][rng.below(3)], unit)
    Step.on(strength, least_room(strength, motor) + extra)
  })

  changes = play(motor, steps, steps.sum(step => step.length.micros()) * 2us)
  expect unit == 1us or changes.all(change => is_whole(change.at))

  var start = 0s
  for step in steps + steps {
    felt = felt_in(changes, start, step.length)
    share = step.length * step.strength / 100
    expect share.round_down(1ms) <= felt.time_on() <= share
    expect is_whole(felt.time_on()) or felt.pulses.all(pulse => pulse == motor.min_pulse)

    expect strength_at(changes, start) > 0 and felt.gaps.size == felt.pulses.size
    expect are_even(felt.pulses, motor.min_pulse) and are_even(felt.gaps, motor.min_gap)

    // With no min_gap, there may not be a millisecond of silence for each cycle that fits.
    cycles = step.length / least_room(step.strength, motor)
    silence = step.length - share.round_down(1ms)
    gaps = if motor.min_gap > 0s { cycles } else { max(silence / 1ms, 1) }
    expect felt.pulses.size == min(cycles, gaps)
    start += step.length
  }
}

test "a texture at its mean has the shortest cycle that comes within 2 points" (seed: u64) {
  var rng = random.new(seed)
  unit = each(1ms, 1us)
  motor = random_motor(edit rng, unit)

  // The first step is too fine for any motor, unless a silent step lets it be one shortest pulse.
  weakest = if motor.min_pulse > 1ms { 0 } else { 1 }
  steps = [Step.on(each(rng.between(1, 98), 99), 1ms)] + List.filled_by(rng.below(3), _ => {
    strength = if rng.chance(0.3) { 100 } else { rng.between(weakest, 100) }
    Step.on(strength, 1ms + random_length(edit rng, 20ms, unit))
  })

  weighted = steps.sum(step => step.strength * step.length.micros())
  mean = weighted.ceil_div(steps.sum(step => step.length.micros()))
  changes = play(motor, steps, 10s)
  if mean == 100 {
    expect felt_in(changes, 0s, 10s).pulses == [10s]
    return
  }

  (pulse, cycle) = (changes[1].at, changes[2].at)
  felt = felt_in(changes, 0s, cycle * 3)
  expect felt.pulses == [pulse, pulse, pulse] and felt.gaps == List.filled(3, cycle - pulse)
  expect pulse >= motor.min_pulse and cycle - pulse >= motor.min_gap
  expect is_whole(cycle) and (is_whole(pulse) or pulse == motor.min_pulse)
  expect cycle * (mean - 2) <= pulse * 100 <= cycle * mean

  for ms in least_room(mean, motor).ms()..cycle.ms() {
    expect max(ms * mean / 100 * 1ms, motor.min_pulse) * 100 < ms * (mean - 2) * 1ms
  }
}
