// The share of the time for which an on-off motor plays a texture's strength.
import haptics { Change, Event, Mixer, Motor, Pattern, Step }
import ./harness { strength_at }

fn on_off(min_pulse: Duration, min_gap: Duration) -> Motor {
  Motor { drive: :on_off, min_pulse, min_gap, max_run: 60s, rest: 100ms }
}

fn play(motor: Motor, steps: [Step], length: Duration) -> List<Change> {
  Mixer.new(motor).preview([Event.play(Pattern.texture("hum", steps, length), 0s)], 0s).changes
}

// The lengths of the pulses and of the gaps in a stretch of time.
data Felt { pulses: List<Duration> = [], gaps: List<Duration> = [] }

fn felt_in(changes: [Change], from: Duration, length: Duration) -> Felt {
  var felt = Felt {}
  for index, change in changes {
    until = min(changes.get(index + 1)?.at else from + length, from + length)
    edit lengths = if change.strength > 0 { felt.pulses } else { felt.gaps }
    if max(change.at, from) < until { lengths.push(until - max(change.at, from)) }
  }

  felt
}

fn Felt.time_on(self) -> Duration { @pulses.sum(pulse => pulse.micros()) * 1us }

test "a step's time on is rounded once, and spread over its pulses" {
  changes = play(on_off(5ms, 5ms), [Step.on(54, 142ms)], 1420ms)
  for round in 0..10 {
    felt = felt_in(changes, 142ms * round, 142ms)
    expect strength_at(changes, 142ms * round) > 0 and felt.time_on() == 76ms
    expect felt.pulses.size == 12 and felt.pulses.all(pulse => pulse == 6ms or pulse == 7ms)
    expect felt.gaps.all(gap => gap == 5ms or gap == 6ms)
  }
}

test "a silent step after it stays silent" {
  changes = play(on_off(10ms, 10ms), [Step.on(52, 500ms), Step.off(100ms)], 1200ms)
  for start in [0ms, 600ms] {
    expect felt_in(changes, start, 500ms).time_on() == 260ms
    expect felt_in(changes, start + 500ms, 100ms).pulses.is_empty()
  }
}

test "turning a step up on a quick motor gives it more time on" {
  (least, strength) = (each(5ms, 1ms), each(10..=90))
  changes = play(on_off(least, least), [Step.on(strength, 50ms)], 500ms)
  for round in 0..10 {
    expect felt_in(changes, 50ms * round, 50ms).time_on() == strength / 2 * 1ms
  }
}
