// Ticks over a rumble, on a motor that keeps some of its running time for them.
import haptics { Event, Mixer, Motor, Pattern, Schedule, Step }
import sim
import tasks
import ./support/samples { hot_buzzer, linear }
import ./support/schedules { show }

const keyboard = Motor { ..linear, tick_reserve: 100ms }

fn over_engine(
  motor: Motor,
  events: [Event],
  strength: Int = 60,
  length: Duration = 2s,
) -> Schedule {
  engine = Pattern.texture("engine", [Step.on(strength, 200ms)], length)
  Mixer.new(motor).preview([Event.play(engine, 0s)] + events, 0s)
}

fn clicks(count: Int, from: Duration, pace: Duration) -> List<Event> {
  List.filled_by(count, k => Event.play(Pattern.click("click"), from + pace * k))
}

fn starts_of(schedule: Schedule, name: Str) -> List<Int> {
  schedule.plays.filter(play => play.request.pattern.name == name).map(play => play.start.ms())
}

test "a texture rests once it has run for all but the two reserves" {
  schedule = over_engine(keyboard, [])
  expect show(schedule.changes) == "0:60 600:0 700:60 1300:0 1400:60 2000:0"
  expect schedule.pauses.map(pause => (pause.from, pause.until, pause.reason))
    == [(600ms, 700ms, :motor_not_ready), (1300ms, 1400ms, :motor_not_ready)]
}

test "a click in that rest has the texture beneath it, and the rest begins again" {
  schedule = over_engine(keyboard, [Event.play(Pattern.click("click"), 620ms)])
  expect show(schedule.changes).starts_with("0:60 600:0 620:95 635:0 735:60 ")
}

test "an alert may use what the click has left of the ticks' reserve" {
  (length, start) = each((385ms, 650), (386ms, 735))
  alert = Pattern.alert("alert", [Step.on(100, length)])
  events = [Event.play(Pattern.click("click"), 620ms), Event.play(alert, 650ms)]
  expect starts_of(over_engine(keyboard, events), "alert") == [start]
}

test "clicks that have used up their reserve wait for a rest, and leave the alerts' alone" {
  schedule = over_engine(keyboard, clicks(8, from: 620ms, pace: 50ms))
  expect starts_of(schedule, "click") == [620, 670, 720, 770, 820, 870, 985]
  expect schedule.omissions.map(omission => (omission.request.at, omission.reason))
    == [(920ms, :motor_not_ready)]
}

test "typing over an engine loses clicks without a reserve, and none with one" {
  (motor, strength, tick_reserve, played) = each(
    (keyboard, 60, 100ms, 40),
    (keyboard, 60, 0ms, 34),
    (hot_buzzer, 100, 40ms, 40),
    (hot_buzzer, 100, 0ms, 30),
  )

  typing = clicks(40, from: 75ms, pace: 150ms)
  schedule = over_engine(Motor { ..motor, tick_reserve }, typing, strength, length: 6s)
  expect starts_of(schedule, "click").size == played
}

fn hot_buzzer_with(tick_reserve: Duration) -> Motor { Motor { ..hot_buzzer, tick_reserve } }

test "the two reserves have to leave a texture one shortest pulse" {
  motor = hot_buzzer_with(tick_reserve: 180ms)
  expect show(over_engine(motor, [], strength: 100).changes)
    .starts_with("0:100 20:0 120:100 140:0 ")

  sim.allow_panics(1)
  expect tasks.isolated(() => hot_buzzer_with(tick_reserve: 181ms)) fails tasks.StopReport { .. }
}

test "a tick still waits for min_gap after a texture's pulse" {
  motor = Motor { ..keyboard, min_gap: 40ms, tick_reserve: each(0..=100) * 1ms }
  detent = Pattern.detent("detent")
  dropped = over_engine(motor, [Event.play(detent, 100ms)])
  expect dropped.omissions.map(omission => omission.reason) == [:motor_not_ready]

  patient = Pattern { ..detent, max_delay: 40ms }
  expect starts_of(over_engine(motor, [Event.play(patient, 100ms)]), "detent") == [140]
}
