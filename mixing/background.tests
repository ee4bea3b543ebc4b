import ./mixer { Mixer }
import ./motor { Motor }
import ./pattern { Pattern, Step }
import ./schedule { Event }
import /tests/support/samples { click, crisp, crisp_buzzer, linear, warning }
import /tests/support/schedules { ask, reasons, show, show_pauses }

const rumble = Pattern.texture("rumble", [Step.on(40, 10ms)], 400ms)
const ridges = Pattern.texture("ridges", [Step.on(60, 20ms), Step.off(10ms)], 80ms)

test "a texture repeats for its length" {
  var mixer = Mixer.new(crisp)
  schedule = ask(edit mixer, [ridges], 5ms)
  expect show(schedule.changes) == "5:60 25:0 35:60 55:0 65:60 85:0" and schedule.pauses.is_empty()
}

test "a texture with no silence has no short pulse, so its steps keep their lengths" {
  var mixer = Mixer.new(Motor { ..crisp, min_pulse: 10ms })
  grain = Pattern.texture("grain", [Step.on(100, 2ms), Step.on(10, 2ms)], 12ms)
  expect show(ask(edit mixer, [grain], 0ms).changes) == "0:100 2:10 4:100 6:10 8:100 10:10 12:0"
}

test "a gap that runs on into the next repeat is stretched as a whole, if at all" {
  (half, changes) = each((3ms, "0:0 3:60 23:0 29:60 49:0"), (2ms, "0:0 2:60 22:0 27:60 47:0"))
  var mixer = Mixer.new(crisp)
  texture = Pattern.texture("texture", [Step.off(half), Step.on(60, 20ms), Step.off(half)], 50ms)
  expect show(ask(edit mixer, [texture], 0ms).changes) == changes
}

test "a pulse that runs on into the next repeat is only stretched for its part in the first" {
  var mixer = Mixer.new(crisp)
  texture = Pattern.texture("texture", [Step.on(60, 2ms), Step.off(9ms), Step.on(30, 1ms)], 25ms)
  expect show(ask(edit mixer, [texture], 0ms).changes) == "0:60 5:0 14:30 15:60 20:0"
}

test "rumble is lowered beneath an alert, stays out of its gap, and then comes back" {
  var mixer = Mixer.new(crisp)
  _ = ask(edit mixer, [rumble], 0ms)
  schedule = ask(edit mixer, [warning], 50ms)
  expect show(schedule.changes) == "50:0 55:80 155:0 205:80 305:0 310:40 400:0"
  expect show_pauses(schedule.pauses) == "rumble lowered 50-310"
}

test "even a texture of the highest priority stays out of an alert's gap" {
  var mixer = Mixer.new(crisp, texture_share: 0)
  schedule = ask(edit mixer, [Pattern { ..rumble, priority: 999 }, warning], 0ms)
  expect show(schedule.changes) == "0:70 100:0 150:70 250:0 255:40 400:0"
}

test "a tick and a texture together don't exceed the motor's strength" {
  var mixer = Mixer.new(Motor { ..crisp, max_strength: 90 }, texture_share: 100)
  expect show(ask(edit mixer, [click, ridges], 0ms).changes).starts_with("0:90 15:0 ")
}

test "of several textures, the highest is the one beneath a tick, until it ends" {
  var mixer = Mixer.new(crisp)
  brief = Pattern.texture("brief", [Step.on(60, 10ms)], 10ms, priority: 1)
  expect show(ask(edit mixer, [rumble, brief, click], 0ms).changes) == "0:95 10:90 15:0 20:40 400:0"
}

test "a pulse starts without a rest if there's running time for just min_pulse of it" {
  (max_run, changes) = each((25ms, "0:60 20:0 30:60 35:0"), (25ms - 1us, "0:60 20:0"))
  var mixer = Mixer.new(Motor { ..crisp, max_run })
  expect show(ask(edit mixer, [ridges], 0ms).changes) == changes
}

test "a long texture pauses for the motor's rests" {
  var mixer = Mixer.new(crisp)
  schedule = ask(edit mixer, [Pattern { ..rumble, kind: :texture(1150ms) }], 0ms)
  expect show(schedule.changes) == "0:40 500:0 600:40 1100:0"
  expect show_pauses(schedule.pauses)
    == "rumble motor_not_ready 500-600, rumble motor_not_ready 1100-1150"
}

test "a steady texture is planned in one piece, however long it lasts" {
  var mixer = Mixer.new(Motor { ..crisp, max_run: 1h })
  hum = Pattern.texture("hum", [Step.on(40, 1ms)], 1h)
  expect show(ask(edit mixer, [hum], 0ms).changes) == "0:40 3600000:0"

  // A piece for each of its steps would make these calls take minutes.
  for ms in 1..10_000 { expect ask(edit mixer, [], ms * 1ms).changes.size == 2 }
}

test "the reserve lets an alert start without waiting for a rest" {
  (reserve, start) = each((0ms, 490ms), (200ms, 390ms))
  var mixer = Mixer.new(Motor { ..crisp, alert_reserve: reserve })
  _ = ask(edit mixer, [rumble], 0ms)
  expect ask(edit mixer, [warning], 390ms).plays[0].start == start
}

test "renewing a texture extends it, and keeps its rhythm" {
  var mixer = Mixer.new(crisp)
  _ = ask(edit mixer, [ridges], 0ms)
  schedule = ask(edit mixer, [ridges], 18ms)
  expect show(schedule.changes) == "18:60 20:0 30:60 50:0 60:60 80:0 90:60 98:0"
  expect reasons(schedule.omissions) == "ridges: renewed"
}

test "the higher texture is felt until it ends, and of equals the newer" {
  var mixer = Mixer.new(crisp)
  _ = ask(edit mixer, [rumble], 0ms)
  schedule = ask(edit mixer, [ridges], 10ms)
  expect show(schedule.changes) == "10:60 30:0 40:60 60:0 70:60 90:40 400:0"
  expect show_pauses(schedule.pauses) == "rumble outranked 10-90"
  expect show(ask(edit mixer, [Pattern { ..rumble, priority: 1 }], 20ms).changes) == "20:40 420:0"
}

test "of equal textures that began together, the one whose name sorts first is felt" {
  a = Pattern.texture("a", [Step.on(30, 50ms)], 100ms)
  b = Pattern.texture("b", [Step.on(60, 50ms)], 200ms)
  var mixer = Mixer.new(linear)
  expect show(ask(edit mixer, each([a, b], [b, a]), 0ms).changes) == "0:30 100:60 200:0"
}

test "a sliver of a pulse isn't played" {
  var mixer = Mixer.new(crisp)
  schedule = ask(edit mixer, [Pattern { ..ridges, kind: :texture(34ms) }], 0ms)
  expect show(schedule.changes) == "0:60 20:0"
    and show_pauses(schedule.pauses) == "ridges too_short 30-34"
}

test "a texture can be canceled, and a late one doesn't renew it" {
  var mixer = Mixer.new(crisp)
  _ = ask(edit mixer, [rumble], 0ms)
  expect show(mixer.mix([Event.play(rumble, 1ms)], 200ms).changes) == "200:40 400:0"
  schedule = mixer.mix([Event.cancel("rumble", 210ms)], 210ms)
  expect show(schedule.changes) == "210:0" and reasons(schedule.omissions) == "rumble: canceled"
}

test "a texture that takes over in the middle of a pulse may leave it short" {
  var mixer = Mixer.new(crisp)
  _ = ask(edit mixer, [rumble], 0ms)
  brief = Pattern.texture("brief", [Step.on(60, 5ms)], 2ms, priority: 2)
  hush = Pattern.texture("hush", [Step.off(5ms)], 1s, priority: 1)
  expect show(ask(edit mixer, [brief, hush], 1ms).changes) == "1:60 3:0"
}

test "a renewal whose priority hands the motor over does so at once, even in a pulse" {
  var mixer = Mixer.new(crisp)
  hush = Pattern.texture("hush", [Step.off(5ms)], 1s, priority: -1)
  _ = ask(edit mixer, [ridges, hush], 0ms)
  expect show(ask(edit mixer, [Pattern { ..ridges, priority: -2 }], 1ms).changes) == "1:0"
}

fn ridges_of(steps: [Step]) -> Pattern { Pattern { ..ridges, steps } }

test "other steps go on from the same step, and as far through it" {
  var mixer = Mixer.new(crisp)
  _ = ask(edit mixer, [ridges], 0ms)
  schedule = ask(edit mixer, [ridges_of([Step.on(70, 40ms), Step.off(5ms)])], 35ms)
  expect show(schedule.changes) == "35:70 65:0 70:70 110:0"
}

test "another number of steps goes on in the pulse or gap that's nearest to the same place" {
  twice = ridges_of([Step.on(70, 8ms), Step.off(20ms), Step.on(90, 8ms), Step.off(20ms)])
  (now, start) = each((5ms, "5:70 11:0 31:90 "), (15ms, "15:90 17:0 37:70 "), (25ms, "25:0 35:70 "))
  var mixer = Mixer.new(crisp)
  _ = ask(edit mixer, [ridges], 0ms)
  expect show(ask(edit mixer, [twice], now).changes).starts_with(start)
}

test "changing a texture's steps doesn't make it the newer one" {
  var mixer = Mixer.new(crisp)
  _ = ask(edit mixer, [ridges], 0ms)
  _ = ask(edit mixer, [rumble], 1ms)
  expect show(ask(edit mixer, [ridges_of([Step.on(90, 7ms)])], 12ms).changes) == "12:40 401:0"
}

test "changes that undo each other in one call lose no time" {
  var mixer = Mixer.new(crisp)
  _ = ask(edit mixer, [ridges], 0ms)
  other = ridges_of([Step.on(60, 40ms), Step.off(10ms)])
  expect show(ask(edit mixer, [other, ridges, other, ridges], 7ms).changes)
    .starts_with("7:60 20:0 30:60 ")
}

test "a silent stretch stops an on-off motor's rhythm until the strength comes back" {
  var mixer = Mixer.new(crisp_buzzer)
  faint = Pattern.texture("drag", [Step.on(25, 50ms)], 200ms)
  _ = ask(edit mixer, [faint], 0ms)
  (stop, next) = each((15ms, 160), (50ms, 130))
  _ = ask(edit mixer, [Pattern { ..faint, steps: [Step.off(50ms)] }], stop)
  expect show(ask(edit mixer, [faint], 100ms).changes).starts_with("100:0 {next}:100 ")
}

test "a pulse that has begun is finished, unless the new request ends first" {
  (length, changes) = each((80ms, "1:60 5:0"), (2ms, "1:60 3:0"))
  var mixer = Mixer.new(crisp)
  _ = ask(edit mixer, [ridges], 0ms)
  silence = Pattern.texture("ridges", [Step.off(10ms)], length)
  expect show(ask(edit mixer, [silence], 1ms).changes) == changes
  expect show(ask(edit mixer, [], 1ms).changes) == changes
  expect show(mixer.mix([Event.cancel("ridges", 2ms)], 2ms).changes) == "2:0"
}

test "the next pulse waits for a gap that's cut short, and isn't lost" {
  var mixer = Mixer.new(crisp)
  _ = ask(edit mixer, [ridges_of([Step.on(60, 5ms), Step.on(60, 100ms)])], 0ms)
  schedule = ask(edit mixer, [ridges_of([Step.on(60, 5ms), Step.off(10ms)])], 75ms)
  expect show(schedule.changes).starts_with("75:0 80:60 85:0 95:60 ")

  // Nor is it lost by making up for the wait just as it starts.
  renewed = ask(edit mixer, [ridges_of([Step.on(70, 5ms), Step.off(10ms)])], 80ms)
  expect show(renewed.changes).starts_with("80:70 85:0 ")
}

test "a change just as a shortest pulse is due doesn't lose that pulse" {
  var mixer = Mixer.new(crisp)
  _ = ask(edit mixer, [ridges_of([Step.on(60, 2ms), Step.on(90, 3ms), Step.off(20ms)])], 0ms)

  // This is 1.9 ms into the new gap, of which 0.9 ms is rounded off.
  slower = ask(edit mixer, [ridges_of([Step.on(60, 2ms), Step.on(90, 3ms), Step.off(38ms)])], 6ms)
  expect show(slower.changes).starts_with("6:0 43:60 ")

  schedule =
    ask(edit mixer, [ridges_of([Step.on(60, 3ms), Step.on(90, 2ms), Step.off(38ms)])], 43ms)
  expect show(schedule.changes).starts_with("43:60 46:90 48:0 ")
}

test "a gap that has begun is finished before the next pulse, which is whole" {
  var mixer = Mixer.new(crisp)
  _ = ask(edit mixer, [ridges_of([Step.on(60, 5ms), Step.off(1ms), Step.off(9ms)])], 0ms)
  schedule = ask(edit mixer, [ridges_of([Step.on(60, 5ms), Step.off(9ms), Step.off(1ms)])], 6ms)
  expect show(schedule.changes).starts_with("6:0 10:60 15:0 25:60 ")
}

test "a texture that isn't felt doesn't wait for what the motor is playing" {
  above = each(
    Pattern { ..rumble, kind: :texture(10ms), priority: 1 },
    Pattern { ..click, steps: [Step.on(80, 5ms)] },
  )
  var mixer = Mixer.new(crisp, texture_share: 0)
  _ = ask(edit mixer, [above, ridges_of([Step.on(60, 20ms), Step.off(20ms)])], 0ms)
  schedule = ask(edit mixer, [ridges_of([Step.off(20ms), Step.on(60, 20ms)])], 1ms)
  expect show(schedule.changes).contains(" 20:60 40:0 ")
}

test "nor does one beneath a tick on a motor that needs no gap" {
  var mixer = Mixer.new(Motor { ..crisp, min_gap: 0ms })
  _ = ask(edit mixer, [click, ridges_of([Step.on(60, 20ms), Step.off(20ms)])], 0ms)
  schedule = ask(edit mixer, [ridges_of([Step.off(20ms), Step.on(60, 20ms)])], 1ms)
  expect show(schedule.changes) == "1:80 15:0 20:60 40:0 60:60 80:0"
}

test "a texture that changes during a rest keeps its place" {
  var mixer = Mixer.new(Motor { ..crisp, max_run: 10ms, rest: 15ms })
  _ = ask(edit mixer, [ridges], 0ms)
  schedule = ask(edit mixer, [ridges_of([Step.on(70, 20ms), Step.off(10ms)])], 11ms)
  expect show(schedule.changes).starts_with("11:0 30:70 ")
}
