import ./pattern { Pattern, Step }
import /tests/support/samples { click, crisp, detent, warning }
import /tests/support/schedules { reasons, show }

test "a spin is thinned, gives way to a warning, and then carries on" {
  spin = List.filled_by(100, i => Event.play(detent, i * 4ms))
  schedule = Mixer.new(crisp).preview(spin + [Event.play(warning, 70ms)], 0ms)
  expect show(schedule.changes)
    == "0:40 8:0 32:40 40:0 64:40 70:0 75:70 175:0 225:70 325:0 330:40 338:0 360:40 368:0 392:40 400:0"
  expect schedule.plays.size + schedule.omissions.size == 101
}

test "a pause that spans several events is reported in one piece" {
  rumble = Pattern.texture("rumble", [Step.on(40, 10ms)], 400ms)
  events = [Event.play(rumble, 0ms), Event.play(warning, 50ms), Event.play(click, 100ms)]
  schedule = Mixer.new(crisp).preview(events, 0ms)
  expect schedule.pauses
    == [Pause { texture: "rumble", from: 50ms, until: 310ms, reason: :lowered }]
  expect schedule.plays.map(play => play.request.pattern.name) == ["warning", "rumble"]
  expect reasons(schedule.omissions) == "click: couldn't wait for warning"
}

test "a preview starts from what the mixer is playing, and leaves the mixer as it was" {
  var mixer = Mixer.new(crisp)
  _ = mixer.mix([Event.play(warning, 0ms)], 0ms)
  expect show(mixer.preview([Event.cancel_all(160ms)], 50ms).changes) == "50:70 100:0 150:70 160:0"
  expect show(mixer.mix([], 10ms).changes) == "10:70 100:0 150:70 250:0"
}

test "a preview of nothing leaves the motor off" {
  expect show(Mixer.new(crisp).preview([], 0ms).changes) == "0:0"
}

test "events that are already due are applied in the order given, as they are in mixing" {
  key = Pattern.click("key")
  (events, now, changes, omitted) = each<(List<Event>, Duration, Text, Text)>(
    ([Event.play(key, 10ms), Event.cancel_all(5ms)], 10ms, "10:0", "key: canceled"),
    ([Event.cancel("key", 10ms), Event.play(key, 5ms)], 10ms, "10:80 25:0", ""),
    ([Event.play(key, 0ms)], 100ms, "100:0", "key: arrived too late"),
  )

  var mixer = Mixer.new(crisp)
  preview = mixer.preview(events, now)
  expect show(preview.changes) == changes and reasons(preview.omissions) == omitted
  expect mixer.mix(events, now) == preview
}
