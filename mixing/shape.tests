import ./track { Track }
import /tests/support/samples { crisp, crisp_buzzer }
import /tests/support/schedules { show }

// Returns what the motor plays for the pattern, followed by the pattern's whole length.
fn played(pattern: Pattern, motor: Motor) -> Text {
  shape = adapt(pattern, motor)
  var track = Track.new(motor)
  for pulse in shape.pulses {
    expect track.run(pulse, run_limit(pattern, motor)) == pulse.until
  }

  "{show(track.changes())} in {shape.length}"
}

fn alert_of(steps: [Step]) -> Pattern { Pattern.alert("alert", steps) }

test "a pattern that the motor can play is left as it is" {
  pattern = alert_of([Step.off(7ms), Step.on(30, 2ms), Step.on(90, 3ms), Step.off(5ms)])
  expect played(pattern, crisp) == "0:0 7:30 9:90 12:0 in 17ms"
}

test "pulses and gaps that are too short to feel are stretched" {
  pattern = alert_of([Step.on(30, 1ms), Step.on(90, 1ms), Step.off(1ms), Step.on(50, 1ms)])
  expect played(pattern, crisp) == "0:30 1:90 5:0 10:50 15:0 in 15ms"
}

test "an on-off motor keeps the rhythm and loses the strengths" {
  pattern = alert_of([Step.on(30, 40ms), Step.on(90, 40ms), Step.off(50ms), Step.on(10, 8ms)])
  expect played(pattern, crisp_buzzer) == "0:100 80:0 130:100 150:0 in 150ms"
}

test "a gap grows into a rest if the next pulse wouldn't fit" {
  pattern = alert_of([Step.on(80, 300ms), Step.off(20ms), Step.on(80, 201ms)])
  expect played(pattern, crisp) == "0:80 300:0 400:80 601:0 in 601ms"
  expect adapt(pattern, crisp).first_run(crisp) == 300ms
}

test "pulses that just fit need no rest" {
  pattern = alert_of([Step.on(80, 300ms), Step.off(20ms), Step.on(80, 200ms)])
  expect played(pattern, crisp) == "0:80 300:0 320:80 520:0 in 520ms"
  expect adapt(pattern, crisp).first_run(crisp) == 500ms
}

test "a designed gap that's a whole rest gives the running time back" {
  pattern = alert_of([
    Step.on(80, 300ms),
    Step.off(100ms),
    Step.on(80, 100ms),
    Step.off(20ms),
    Step.on(80, 400ms),
  ])
  expect played(pattern, crisp) == "0:80 300:0 400:80 500:0 520:80 920:0 in 920ms"
}

test "a pulse that's longer than the motor may run is split by rests" {
  pattern = alert_of([Step.on(80, 1001ms)])
  expect played(pattern, crisp) == "0:80 500:0 600:80 1100:0 1200:80 1205:0 in 1.205s"
}

test "only an alert may use the reserve" {
  motor = Motor { ..crisp, alert_reserve: 490ms }
  expect played(Pattern.click("click"), motor) == "0:80 10:0 110:80 115:0 in 115ms"
  expect played(alert_of([Step.on(80, 15ms)]), motor) == "0:80 15:0 in 15ms"
}

fn pulsed_texture(steps: [Step]) -> Text {
  played(Pattern.texture("texture", steps, 1s), crisp_buzzer)
}

test "an on-off motor plays a texture's strength as a share of the time" {
  expect pulsed_texture([Step.on(25, 10ms)]) == "0:100 20:0 in 80ms"
  expect pulsed_texture([Step.on(80, 10ms)]) == "0:100 80:0 in 100ms"
  expect pulsed_texture([Step.on(100, 10ms)]) == "0:100 20:0 in 20ms"
  expect pulsed_texture([Step.on(50, 100ms), Step.on(25, 80ms)])
    == "0:100 25:0 50:100 75:0 100:100 120:0 in 180ms"
}

test "an on-off motor keeps a texture's rhythm if it's slow enough" {
  expect pulsed_texture([Step.on(80, 60ms), Step.off(400ms)]) == "0:100 48:0 in 460ms"
}

test "a texture that's too fine for an on-off motor is played at its mean strength" {
  expect pulsed_texture([Step.on(50, 4ms), Step.off(4ms)]) == "0:100 20:0 in 80ms"
  expect pulsed_texture([Step.on(1, 1ms), Step.off(1s)]) == "0:100 20:0 in 2s"
  expect pulsed_texture([Step.off(1ms)]) == "0:0 in 20ms"
}

test "pulsing a texture keeps to whole milliseconds" {
  expect pulsed_texture([Step.on(30, 10ms)]) == "0:100 20:0 in 67ms"
  shape = adapt(Pattern.texture("texture", [Step.on(33, 200ms)], 1s), crisp_buzzer)
  expect shape.pulses.map(pulse => (pulse.from, pulse.until))
    == [(0ms, 22ms), (66ms, 88ms), (133ms, 155ms)]
}

test "the mean strength of thousands of years of steps doesn't overflow" {
  expect mean_strength(List.filled(26_000_000, Step.on(99, 1h))) == 99
}
