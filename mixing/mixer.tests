import ./pattern { Pattern, Step }
import /tests/support/samples { click, crisp, crisp_buzzer, detent, warning }
import /tests/support/schedules { ask, reasons, show }

test "a click plays at once" {
  var mixer = Mixer.new(crisp)
  schedule = ask(edit mixer, [click], 10ms)
  expect show(schedule.changes) == "10:80 25:0"
  expect schedule.plays.map(play => (play.start, play.end)) == [(10ms, 25ms)]
  expect schedule.omissions.is_empty()
}

test "a later schedule carries on from where the last had got to" {
  var mixer = Mixer.new(crisp)
  expect show(ask(edit mixer, [warning], 0ms).changes) == "0:70 100:0 150:70 250:0"
  expect show(ask(edit mixer, [], 60ms).changes) == "60:70 100:0 150:70 250:0"
  expect show(ask(edit mixer, [], 120ms).changes) == "120:0 150:70 250:0"

  ended = ask(edit mixer, [], 250ms)
  expect show(ended.changes) == "250:0" and ended.plays.is_empty() and ended.omissions.is_empty()
}

test "a tick may use all of its allowed delay, and no more" {
  var mixer = Mixer.new(crisp)
  late = mixer.mix([Event.play(detent, 0ms)], 30ms + 1us)
  expect reasons(late.omissions) == "detent: arrived too late" and late.plays.is_empty()
  expect show(mixer.mix([Event.play(detent, 10ms)], 40ms).changes) == "40:40 48:0"
}

test "a short silence at a tick's start doesn't make it late" {
  var mixer = Mixer.new(crisp_buzzer)
  prompt = Pattern { ..click, max_delay: 10ms, steps: [Step.off(1ms), Step.on(80, 20ms)] }
  expect show(ask(edit mixer, [prompt], 0ms).changes) == "0:0 1:100 21:0"
}

test "a short silence at a tick's end doesn't keep the next one from playing" {
  var mixer = Mixer.new(crisp_buzzer)
  first = Pattern { ..click, name: "first", steps: [Step.on(80, 20ms), Step.off(1ms)] }
  expect show(ask(edit mixer, [first, click], 0ms).changes) == "0:100 20:0 41:100 61:0"
}

test "the higher priority goes first, and a gap keeps the two apart" {
  var mixer = Mixer.new(crisp)
  expect show(ask(edit mixer, [detent, click], 0ms).changes) == "0:80 15:0 20:40 28:0"
}

test "of equal priorities the earlier event goes first, and then the first in the list" {
  var mixer = Mixer.new(crisp)
  events =
    [("a", 2ms), ("b", 1ms), ("c", 2ms)].map(((name, at)) => Event.play(Pattern.click(name), at))
  expect mixer.mix(events, 2ms).plays.map(play => play.request.pattern.name) == ["b", "a", "c"]
}

test "a tick doesn't play in an alert's gap, though it would fit" {
  var mixer = Mixer.new(crisp)
  _ = ask(edit mixer, [warning], 0ms)
  schedule = ask(edit mixer, [click], 110ms)
  expect show(schedule.changes) == "110:0 150:70 250:0"
  expect reasons(schedule.omissions) == "click: couldn't wait for warning"
  expect show(ask(edit mixer, [click], 205ms).changes) == "205:70 250:0 255:80 270:0"
}

test "silence at an alert's start and end is kept too" {
  var mixer = Mixer.new(crisp)
  alert = Pattern.alert("alert", [Step.off(15ms), Step.on(90, 10ms), Step.off(15ms)])
  expect show(ask(edit mixer, [click, alert], 0ms).changes) == "0:0 15:90 25:0 45:80 60:0"
}

test "an alert interrupts a lower one, and waits for an equal one" {
  var mixer = Mixer.new(crisp)
  _ = ask(edit mixer, [warning], 0ms)
  equal = Pattern.alert("equal", [Step.on(50, 40ms)])
  expect show(ask(edit mixer, [equal], 20ms).changes) == "20:70 100:0 150:70 250:0 255:50 295:0"

  schedule = ask(edit mixer, [Pattern.alert("alarm", [Step.on(100, 30ms)], priority: 200)], 50ms)
  expect show(schedule.changes) == "50:0 55:100 85:0 90:50 130:0"
  expect reasons(schedule.omissions) == "warning: interrupted by alarm"
  expect schedule.omissions[0].start == 0ms and schedule.omissions[0].at == 50ms
}

test "a request that can't be played interrupts nothing" {
  var mixer = Mixer.new(crisp)
  _ = ask(edit mixer, [warning], 0ms)
  schedule = ask(edit mixer, [Pattern { ..click, priority: 200, max_delay: 0s }], 50ms)
  expect show(schedule.changes) == "50:70 100:0 150:70 250:0"
  expect reasons(schedule.omissions) == "click: couldn't wait for the motor"
}

test "a planned tick gives way to an alert that comes before it starts" {
  var mixer = Mixer.new(crisp)
  _ = ask(edit mixer, [click, detent], 0ms)
  schedule = ask(edit mixer, [warning], 17ms)
  expect show(schedule.changes) == "17:0 20:70 120:0 170:70 270:0"
  expect reasons(schedule.omissions) == "detent: couldn't wait for warning"
}

test "an alert waits for a rest rather than be cut short, and no tick spoils that rest" {
  var mixer = Mixer.new(crisp)
  _ = ask(edit mixer, [Pattern.alert("long", [Step.on(50, 400ms)])], 0ms)
  schedule = ask(edit mixer, [warning, click], 410ms)
  expect show(schedule.changes) == "410:0 500:70 600:0 650:70 750:0"
  expect reasons(schedule.omissions) == "click: couldn't wait for warning"
}

test "the silence at an alert's start counts toward the rest that it needs" {
  (silence, start) = each((100ms, 505ms), (60ms, 540ms))
  var mixer = Mixer.new(crisp)
  _ = ask(edit mixer, [Pattern.alert("long", [Step.on(50, 500ms)])], 0ms)
  alert = Pattern.alert("alert", [Step.off(silence), Step.on(80, 100ms)])
  schedule = ask(edit mixer, [Pattern { ..alert, max_delay: 50ms }], 500ms)
  expect schedule.plays.map(play => play.start) == [start]
}

test "a request that just misses its turn is told whether another or the motor was in its way" {
  (max_delay, reason) =
    each((405ms - 1us, "long"), (405ms, "the motor"), (500ms - 1us, "the motor"))
  long = Pattern.alert("long", [Step.on(50, 400ms)])
  var mixer = Mixer.new(crisp)
  schedule = ask(edit mixer, [long, Pattern { ..warning, max_delay }], 0ms)
  expect reasons(schedule.omissions) == "warning: couldn't wait for {reason}"
}

test "the law on warnings can tell when one is pushed aside" {
  (priority, is_played) = each((99, true), (101, false))
  other = Pattern.alert("other", [Step.on(50, 40ms)], priority)
  first = Call { events: [Event.play(warning, 0ms)], now: 0ms }
  later = Call { events: [Event.play(other, 120ms)], now: 120ms }
  expect plays_warning(Mixer.new(crisp), Request { pattern: warning, at: 0ms }, first, [later])
    == is_played
}

test "a wrong time is refused, and changes nothing" {
  var mixer = Mixer.new(crisp)
  _ = ask(edit mixer, [warning], 10ms)
  expect ask(edit mixer, [click], 9ms) fails :went_backward
  expect mixer.mix([Event.play(click, 21ms)], 20ms) fails :event_in_future
  expect show(ask(edit mixer, [], 10ms).changes) == "10:70 110:0 160:70 260:0"
}

test "the extremes of priority are in order" {
  var mixer = Mixer.new(crisp)
  lowest = Pattern { ..detent, priority: Int.min_value() }
  highest = Pattern { ..click, priority: Int.max_value() }
  expect show(ask(edit mixer, [lowest, highest], 0ms).changes) == "0:80 15:0 20:40 28:0"
}

test "canceling a pattern ends its requests, and lets the others move up" {
  var mixer = Mixer.new(crisp)
  _ = ask(
    edit mixer,
    [warning, warning, Pattern.alert("notice", [Step.on(50, 40ms)], priority: 50)],
    0ms,
  )
  schedule = mixer.mix([Event.cancel("warning", 20ms), Event.cancel("unknown", 20ms)], 20ms)
  expect show(schedule.changes) == "20:0 25:50 65:0"
  expect reasons(schedule.omissions) == "warning: canceled, warning: canceled"
  expect schedule.omissions.map(omission => omission.start) == [some(0ms), none]
}

test "a cancel applies to the events before it in the list, and not to those after" {
  var mixer = Mixer.new(crisp)
  events = [Event.play(warning, 0ms), Event.cancel_all(0ms), Event.play(click, 0ms)]
  schedule = mixer.mix(events, 0ms)
  expect show(schedule.changes) == "0:80 15:0"
  expect reasons(schedule.omissions) == "warning: canceled"
}

test "canceling everything turns the motor off, even if the clock has gone back" {
  var mixer = Mixer.new(crisp)
  _ = ask(edit mixer, [warning, warning], 20ms)
  now = each(-5ms, 10ms, 20ms, 60ms)
  schedule = mixer.cancel_all(now)
  expect schedule.changes == [Change { at: now, strength: 0 }] and schedule.plays.is_empty()
  expect reasons(schedule.omissions) == "warning: canceled, warning: canceled"
  expect show(ask(edit mixer, [], 60ms).changes) == "60:0"
}

test "canceling doesn't make the mixer forget how long the motor has run" {
  var mixer = Mixer.new(crisp)
  _ = ask(edit mixer, [Pattern.alert("long", [Step.on(50, 500ms)])], 0ms)
  _ = mixer.cancel_all(400ms)
  expect ask(edit mixer, [warning], 400ms).plays[0].start == 500ms
}

test "a hundred detents at once become one" {
  var mixer = Mixer.new(crisp)
  schedule = ask(edit mixer, List.filled(100, detent), 0ms)
  expect show(schedule.changes) == "0:40 8:0"
  expect schedule.omissions.size == 99 and schedule.omissions.all(each => each.reason is :merged)
}

// Asks for a detent every 2 ms, and returns when those that weren't merged start.
fn spin(motor: Motor) -> List<Int> {
  var mixer = Mixer.new(motor), starts = List<Int>()
  for ms in 0..100 by 2 {
    schedule = ask(edit mixer, [detent], ms * 1ms)
    expect schedule.omissions.all(omission => omission.reason is :merged)
    if schedule.omissions.is_empty() { starts.push(schedule.plays[0].start.ms()) }
  }

  starts
}

test "a spin is thinned to the tick's spacing, or to the pace of a slower motor" {
  expect spin(crisp) == [0, 30, 60, 90]
  expect spin(crisp_buzzer) == [0, 40, 80]
}

test "ticks of different names aren't merged, and nor are alerts" {
  var mixer = Mixer.new(crisp)
  expect ask(edit mixer, [detent, Pattern.detent("other")], 0ms).plays.size == 2
  expect ask(edit mixer, [warning, warning], 1s).plays.size == 2
}

test "a tick is merged into one that's still playing, whatever its priority and the motor's gap" {
  var mixer = Mixer.new(Motor { ..crisp, min_gap: each(0ms, 5ms) })
  dense = Pattern { ..click, kind: :tick(0ms) }
  _ = ask(edit mixer, [dense], 0ms)
  schedule = ask(edit mixer, [Pattern { ..dense, priority: each(0, 20, 99) }], 10ms)
  expect show(schedule.changes) == "10:80 15:0"
    and reasons(schedule.omissions) == "click: merged into another"
}

test "a tick that has ended stands for another until the motor's gap is over" {
  (gap, now, changes) =
    each((0ms, 15ms, "15:80 30:0"), (5ms, 19ms, "19:0"), (5ms, 20ms, "20:80 35:0"))
  var mixer = Mixer.new(Motor { ..crisp, min_gap: gap })
  dense = Pattern { ..click, kind: :tick(0ms) }
  _ = ask(edit mixer, [dense], 0ms)
  expect show(ask(edit mixer, [dense], now).changes) == changes
}

test "a tick isn't merged into one that was never felt" {
  var mixer = Mixer.new(crisp)
  _ = ask(edit mixer, [detent], 0ms)
  _ = mixer.cancel_all(0ms)
  schedule = mixer.mix([Event.play(detent, -1s), Event.play(detent, 1ms)], 1ms)
  expect show(schedule.changes) == "1:40 9:0"
}

test "a warning is felt in full among a hundred detents" {
  var mixer = Mixer.new(crisp)
  schedule = ask(edit mixer, List.filled(50, detent) + [warning] + List.filled(50, detent), 0ms)
  expect show(schedule.changes) == "0:70 100:0 150:70 250:0"
  expect schedule.omissions.count(omission => omission.reason == :busy("warning")) == 100
}

test "a clock that counts from long ago gives the same schedule" {
  years = each(57, 30_000)
  now = years * 365 * 24h
  var mixer = Mixer.new(crisp)
  changes = ask(edit mixer, [warning, click], now).changes
  expect show(changes.map(change => Change { ..change, at: change.at - now }))
    == "0:70 100:0 150:70 250:0"
}

test "the motor ends up off even where times and limits run out of range" {
  forever = Duration.from_ms(Int.max_value())
  patient = Pattern { ..warning, max_delay: forever }
  rumble = Pattern.texture("rumble", [Step.on(40, 10ms)], 1s)
  var mixer = Mixer.new(Motor { ..each(crisp, crisp_buzzer), max_run: each(500ms, forever) })
  for now in [0s, forever - 400ms, forever - 1us, forever] {
    schedule =
      ask(edit mixer, [patient, patient, rumble, Pattern { ..click, kind: :tick(forever) }], now)
    expect schedule.changes.last()?.strength == 0
  }
}
