// Ticks, alerts and rings over a rumble, on a motor that keeps some of its running time for them.
import haptics { Event, Mixer, Motor, Pattern, Schedule, Step }
import random
import sim
import tasks
import ./support/drawing { random_calls, random_motor, random_session, random_steps }
import ./support/motor_model { played_alone, run_time_after, unreserved }
import ./support/samples { hot_buzzer, linear, ringtone }
import ./support/schedules { ask, show, times_of }
import ./support/sessions { Call, Session, run }

const keyboard = Motor { ..linear, tick_reserve: 100ms }

fn over_engine(
  motor: Motor,
  events: [Event],
  strength: Int = 60,
  length: Duration = 2s,
) -> Schedule {
  engine = Pattern.texture("engine", [Step.on(strength, 200ms)], length)
  Mixer.new(motor).preview([Event.play(engine, 0s)] + events, 0s)
}

fn clicks(count: Int, from: Duration, pace: Duration) -> List<Event> {
  List.filled_by(count, k => Event.play(Pattern.click("click"), from + pace * k))
}

fn starts_of(schedule: Schedule, name: Str) -> List<Int> {
  schedule.plays.filter(play => play.request.pattern.name == name).map(play => play.start.ms())
}

test "a texture rests once it has run for all but the two reserves" {
  schedule = over_engine(keyboard, [])
  expect show(schedule.changes) == "0:60 600:0 700:60 1300:0 1400:60 2000:0"
  expect schedule.pauses.map(pause => (pause.from, pause.until, pause.reason))
    == [(600ms, 700ms, :motor_not_ready), (1300ms, 1400ms, :motor_not_ready)]
}

test "a click in that rest has the texture beneath it, and the rest begins again" {
  schedule = over_engine(keyboard, [Event.play(Pattern.click("click"), 620ms)])
  expect show(schedule.changes).starts_with("0:60 600:0 620:95 635:0 735:60 ")
}

test "an alert may use what the click has left of the ticks' reserve" {
  (length, start) = each((385ms, 650), (386ms, 735))
  alert = Pattern.alert("alert", [Step.on(100, length)])
  events = [Event.play(Pattern.click("click"), 620ms), Event.play(alert, 650ms)]
  expect starts_of(over_engine(keyboard, events), "alert") == [start]
}

test "clicks that have used up their reserve wait for a rest, and leave the alerts' alone" {
  schedule = over_engine(keyboard, clicks(8, from: 620ms, pace: 50ms))
  expect starts_of(schedule, "click") == [620, 670, 720, 770, 820, 870, 985]
  expect schedule.omissions.map(omission => (omission.request.at, omission.reason))
    == [(920ms, :motor_not_ready)]
}

test "typing over an engine loses clicks without a reserve, and none with one" {
  (motor, strength, tick_reserve, played) = each(
    (keyboard, 60, 100ms, 40),
    (keyboard, 60, 0ms, 34),
    (hot_buzzer, 100, 40ms, 40),
    (hot_buzzer, 100, 0ms, 30),
  )

  typing = clicks(40, from: 75ms, pace: 150ms)
  schedule = over_engine(Motor { ..motor, tick_reserve }, typing, strength, length: 6s)
  expect starts_of(schedule, "click").size == played
}

fn hot_buzzer_with(tick_reserve: Duration) -> Motor { Motor { ..hot_buzzer, tick_reserve } }

test "the two reserves have to leave a texture one shortest pulse" {
  motor = hot_buzzer_with(tick_reserve: 180ms)
  expect show(over_engine(motor, [], strength: 100).changes)
    .starts_with("0:100 20:0 120:100 140:0 ")

  sim.allow_panics(1)
  expect tasks.isolated(() => hot_buzzer_with(tick_reserve: 181ms)) fails tasks.StopReport { .. }
}

test "a tick still waits for min_gap after a texture's pulse" {
  motor = Motor { ..keyboard, min_gap: 40ms, tick_reserve: each(0..=100) * 1ms }
  detent = Pattern.detent("detent")
  dropped = over_engine(motor, [Event.play(detent, 100ms)])
  expect dropped.omissions.map(omission => omission.reason) == [:motor_not_ready]

  patient = Pattern { ..detent, max_delay: 40ms }
  expect starts_of(over_engine(motor, [Event.play(patient, 100ms)]), "detent") == [140]
}

test "rounds that are less than a rest apart need a reserve that they all fit in" {
  (alert_reserve, played, skipped) = each(
    (300ms, "9710-10010 13010-13310", "10700 11700"),
    (800ms, "9700-10000 10700-11000 11700-12000 12700-13000", ""),
  )
  var mixer = Mixer.new(Motor { ..linear, max_run: 10s, rest: 3s, alert_reserve })
  _ = ask(edit mixer, [Pattern.texture("engine", [Step.on(60, 200ms)], 1m)], 0s)
  schedule = ask(edit mixer, [ringtone], 9700ms)
  expect times_of(schedule, "call") == played
  expect schedule.skips.map(skip => "{skip.request.at.ms()}").join(" ") == skipped
}

// The rest draw their motors and sessions at random.

test "a texture never runs the motor into either reserve" (seed: u64) {
  session = random_session(seed)
  for ms, strength in session.strengths {
    if strength == 0 or session.is_taken(ms) { continue }
    expect run_time_after(session.strengths[..=ms], session.motor) <= unreserved(session.motor)
  }
}

// Returns for how long ticks and alerts had run the motor since its last rest, at the given time.
fn Session.reserve_used(self, now: Duration) -> Duration {
  var used = 0s, silence = 0s
  for ms in reverse 0..now.ms() {
    silence = if @strengths[ms] == 0 { silence + 1ms } else { 0s }
    if silence >= @motor.rest { break }
    if @strengths[ms] > 0 and @is_taken(ms) { used += 1ms }
  }

  used
}

test "a tick that fits in what's left of its reserve waits for no rest" (seed: u64) {
  var rng = random.new(seed)
  base = random_motor(edit rng)
  reserve = base.min_pulse + rng.below(60) * 1ms
  motor = Motor {
    ..base,
    max_run: base.max_run - base.tick_reserve + reserve,
    tick_reserve: reserve,
  }

  // Beneath it all is a rumble that takes whatever running time it can get.
  rumble = Pattern.texture("rumble", [Step.on(100, 50ms)], 2s, priority: -1)
  calls = [Call { events: [Event.play(rumble, 0s)], now: 0s }] + random_calls(edit rng)
  session = run(motor, calls)

  var mixer = Mixer.new(motor)
  for call in calls {
    _ = mixer.mix(call.events, call.now)
    left = reserve - session.reserve_used(call.now)
    if left < motor.min_pulse { continue }

    tick = Pattern { ..Pattern.click("tick"), max_delay: motor.min_gap, steps: [Step.on(80, left)] }
    preview = mixer.preview([Event.play(tick, call.now)], call.now)
    expect preview.plays.any(play => play.request.pattern == tick)
  }
}

test "a warning that fits in the reserve waits for no rest from ticks and textures" (seed: u64) {
  var rng = random.new(seed)
  base = random_motor(edit rng)
  reserve = base.min_pulse + rng.below(40) * 1ms
  motor = Motor {
    ..base,
    max_run: base.max_run - base.alert_reserve + reserve,
    alert_reserve: reserve,
  }

  warning = Pattern.alert("warning", [Step.on(70, reserve)])
  var mixer = Mixer.new(motor)
  for call in random_calls(edit rng) {
    lower =
      call.events.filter(event => not (event.action is :play(pattern) and pattern.kind is :alert))
    _ = mixer.mix(lower, call.now)
    now = call.now + rng.below(20) * 1ms
    play = mixer.preview([Event.play(warning, now)], now).plays[0]
    expect play.request.pattern == warning and play.start - now <= motor.min_gap
  }
}

test "the reserve that README.md advises keeps a whole ring from waiting for a rest" (seed: u64) {
  var rng = random.new(seed)
  base = random_motor(edit rng)
  (steps, rounds) = (random_steps(edit rng, 3, 20) + [Step.on(80, 5ms)], rng.between(1, 6))
  design = played_alone(Pattern.alert("call", steps), Motor { ..base, max_run: 1h })
  time_on = design.count(strength => strength > 0) * 1ms

  // Half a period has to allow for the min_gap that the first round may wait for.
  (space, reserve) = each(
    (base.min_gap * 2 + rng.below(60) * 1ms, time_on * rounds),
    (base.min_gap + base.rest, time_on),
  )

  motor = Motor {
    ..base,
    max_run: base.max_run - base.alert_reserve + reserve,
    alert_reserve: reserve,
  }

  // Beneath the ticks and textures is a rumble that takes whatever running time it can get.
  rumble = Pattern.texture("rumble", [Step.on(100, 50ms)], 4s, priority: -1)
  var calls = [Call { events: [Event.play(rumble, 0s)], now: 0s }] + random_calls(edit rng)
  for edit call in calls {
    call.events.retain(event => event.action is :play(pattern) and pattern.kind is not :alert)
  }

  ring = Pattern.ring("call", steps, period: design.size * 1ms + space, rounds)
  edit call = calls[rng.below(calls.size)]
  call.events.push(Event.play(ring, call.now))

  plays = run(motor, calls).plays.filter(play => play.request.pattern == ring)
  expect plays.size == rounds and plays.all(play => play.start <= play.request.at + motor.min_gap)
}
