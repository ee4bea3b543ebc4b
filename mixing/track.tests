import /tests/support/samples { crisp }
import /tests/support/schedules { show }

fn Track.run_between(edit self, from: Duration, until: Duration, level: Percent = 50) -> Duration {
  @run(Pulse { from, until, strength: level }, @motor.max_run)
}

test "an empty track turns the motor off" { expect show(Track.new(crisp).changes()) == "0:0" }

test "pulses that touch need no change unless their strengths differ" {
  var track = Track.new(crisp)
  _ = track.run_between(0ms, 10ms)
  _ = track.run_between(10ms, 20ms)
  _ = track.run_between(20ms, 30ms, 80)
  _ = track.run_between(40ms, 50ms, 80)
  expect show(track.changes()) == "0:50 20:80 30:0 40:80 50:0"
}

test "only a whole rest gives the running time back" {
  var track = Track.new(crisp)
  expect track.run_between(0ms, 300ms) == 300ms
  expect track.run_between(399ms, 1s) == 599ms
  expect track.run_between(698ms, 1s) == 698ms
  expect track.run_between(699ms, 2s) == 1199ms
}

test "a limit can be lower than the motor's, but not higher" {
  var track = Track.new(crisp)
  expect track.run(Pulse { from: 0ms, until: 1s, strength: 50 }, 200ms) == 200ms
  expect track.run(Pulse { from: 200ms, until: 1s, strength: 50 }, 1h) == 500ms
}

test "what was played counts against the limit, and what was discarded doesn't" {
  var track = Track.new(crisp)
  _ = track.run_between(0ms, 400ms)
  _ = track.run_between(410ms, 450ms)
  track.advance(100ms)
  expect show(track.changes()) == "100:0"
  expect track.run_between(100ms, 1s) == 500ms
}

test "the motor is ready after a gap, or after a rest if it has too little time left" {
  var track = Track.new(crisp)
  expect track.ready_at(0ms, 500ms, 500ms) == 0ms
  _ = track.run_between(0ms, 400ms)
  expect track.ready_at(400ms, 100ms, 500ms) == 405ms
  expect track.ready_at(400ms, 101ms, 500ms) == 500ms
  expect track.ready_at(600ms, 500ms, 500ms) == 600ms
}
