// A texture with silences between its pulses, such as a heartbeat, that's asked for once.
import haptics { Event, Mixer, Motor, Pattern, Step }

const buzzer = Motor { drive: :on_off, min_pulse: 20ms, min_gap: 30ms, max_run: 10s, rest: 100ms }

// A stretch in which the motor is on.
data Beat { from: Duration, until: Duration }

fn beats_of(pattern: Pattern, motor: Motor) -> List<Beat> {
  changes = Mixer.new(motor).preview([Event.play(pattern, 0s)], 0s).changes
  var beats = List<Beat>()
  for index, change in changes {
    if change.strength > 0 {
      beats.push(Beat { from: change.at, until: changes[index + 1].at })
    }
  }

  beats
}

fn show(beats: [Beat]) -> Text {
  beats.map(beat => "{beat.from.ms()}-{beat.until.ms()}").join(" ")
}

fn on_buzzer(steps: [Step], length: Duration) -> Text {
  show(beats_of(Pattern.texture("throb", steps, length), buzzer))
}

test "a throb's pulses last for its strength's share of their step" {
  (strength, ms) =
    each((1, 20), (10, 20), (19, 20), (20, 20), (50, 50), (70, 70), (71, 71), (80, 80), (100, 100))
  expect on_buzzer([Step.on(strength, 100ms), Step.off(100ms)], 600ms)
    == "0-{ms} 200-{200 + ms} 400-{400 + ms}"
}

test "so do those of a throb that's too quick for a pulse and a gap in one step" {
  (strength, ms) = each((10, 20), (30, 20), (40, 20), (60, 30), (90, 45))
  expect on_buzzer([Step.on(strength, 50ms), Step.off(50ms)], 300ms)
    == "0-{ms} 100-{100 + ms} 200-{200 + ms}"
}

test "a faint beat is one shortest pulse, however long its step" {
  expect on_buzzer([Step.on(5, 300ms), Step.off(100ms)], 800ms) == "0-20 400-420"
  expect on_buzzer([Step.on(7, 300ms), Step.off(100ms)], 800ms) == "0-21 400-421"
}

test "a pulse runs on into the next if the gap between them would be too short" {
  expect on_buzzer([Step.on(80, 100ms), Step.on(10, 100ms), Step.off(100ms)], 900ms)
    == "0-120 300-420 600-720"
}

test "the next pulse may be the first of the next round" {
  (strength, beats) = each((80, "0-20 200-320"), (70, "0-20 200-270 300-320"))
  expect on_buzzer([Step.on(10, 100ms), Step.off(100ms), Step.on(strength, 100ms)], 400ms) == beats
}

test "a faint alert keeps its whole pulses" {
  alert = Pattern.alert("alert", [Step.on(10, 100ms), Step.off(100ms), Step.on(10, 100ms)])
  expect show(beats_of(alert, buzzer)) == "0-100 200-300"
}

test "a throb that's too fine for the motor is played at its mean strength" {
  expect on_buzzer([Step.on(60, 10ms), Step.off(10ms)], 200ms) == "0-20 67-87 134-154"
}

test "a variable motor plays a faint throb faintly, for the whole of its step" {
  linear = Motor { ..buzzer, drive: :variable, min_pulse: 5ms, min_gap: 10ms }
  throb = Pattern.texture("throb", [Step.on(10, 100ms), Step.off(100ms)], 400ms)
  changes = Mixer.new(linear).preview([Event.play(throb, 0s)], 0s).changes
  expect changes.map(change => (change.at, change.strength))
    == [(0ms, 10), (100ms, 0), (200ms, 10), (300ms, 0)]
}
