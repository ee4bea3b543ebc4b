// Fades, by example. Times in the expected answers are in milliseconds.
import haptics { Event, Mixer, Motor, Pattern, Step }
import sim
import tasks
import ./support/samples { linear }
import ./support/schedules { ask, cancel, omissions_of, plays_of, show }

const engine = Pattern.texture("engine", [Step.on(60, 200ms)], length: 5s, fade: 200ms)
const dying_engine = "300:60 320:54 340:48 360:42 380:36 400:30 420:24 440:18 460:12 480:6 500:0"

fn engine_with(fade: Duration) -> Pattern { Pattern { ..engine, fade } }

// Returns a mixer that was asked for this pattern at 0.
fn playing(pattern: Pattern, motor: Motor = linear) -> Mixer {
  var mixer = Mixer.new(motor)
  _ = ask(edit mixer, [pattern], 0s)
  mixer
}

// Returns a mixer whose engine is fading from 300 to 500.
fn fading_engine() -> Mixer {
  var mixer = playing(engine)
  _ = cancel(edit mixer, "engine", 300ms)
  mixer
}

test "a canceled engine dies away in ten parts, as a request of its own" {
  var mixer = playing(engine)
  schedule = cancel(edit mixer, "engine", 300ms)
  expect show(schedule.changes) == dying_engine
  expect omissions_of(schedule) == ["engine 0: canceled"] and schedule.omissions[0].start == 0s
  expect plays_of(schedule) == ["engine 300: 300-500"]
  expect schedule.plays[0].request.pattern == engine
}

test "a texture has no fade unless it's given one" {
  var mixer = playing(Pattern.texture("engine", engine.steps, length: 5s))
  schedule = cancel(edit mixer, "engine", 300ms)
  expect show(schedule.changes) == "300:0" and schedule.plays.is_empty()
}

test "a fade is from 0 to an hour" {
  expect engine_with(fade: 0s).fade == 0s and engine_with(fade: 1h).fade == 1h

  fade = each(-1ms, 1h + 1ms)
  sim.allow_panics(2)
  expect tasks.isolated(() => engine_with(fade)) fails tasks.StopReport { .. }
  expect tasks.isolated(
    () => Pattern.texture("engine", engine.steps, 5s, fade: fade)
  ) fails tasks.StopReport { .. }
}

test "a throb keeps its rhythm as it fades" {
  throb = Pattern.texture("throb", [Step.on(50, 30ms), Step.off(30ms)], length: 5s, fade: 100ms)
  var mixer = playing(throb)
  expect show(cancel(edit mixer, "throb", 130ms).changes)
    == "130:50 140:45 150:0 180:25 190:20 200:15 210:0"
}

test "a drag fades past its own length, but not if it just runs out" {
  drag = Pattern.texture("drag", [Step.on(35, 50ms)], length: 100ms, fade: 205ms)
  var mixer = playing(drag)
  for frame in 1..10 { _ = ask(edit mixer, [drag], 16ms * frame) }
  expect show(ask(edit mixer, [drag], 160ms).changes) == "160:35 260:0"
  expect show(mixer.preview([Event.cancel("drag", 260ms)], 160ms).changes) == "160:35 260:0"
  expect show(cancel(edit mixer, "drag", 170ms).changes)
    == "170:35 190:32 211:28 231:25 252:21 272:18 293:14 313:11 334:7 354:4 375:0"
}

test "a fade is lowered beneath a click, and keeps its place in time" {
  var mixer = fading_engine()
  expect show(ask(edit mixer, [Pattern.click("key")], 400ms).changes)
    == "400:0 410:87 420:86 425:0 435:24 440:18 460:12 480:6 500:0"
}

test "canceling a fade neither restarts nor shortens it" {
  var mixer = fading_engine()
  schedule = cancel(edit mixer, "engine", 400ms)
  expect show(schedule.changes) == "400:30 420:24 440:18 460:12 480:6 500:0"
  expect schedule.omissions.is_empty() and plays_of(schedule) == ["engine 300: 300-500"]
}

test "asking again renews a fade at full strength" {
  var mixer = fading_engine()
  schedule = ask(edit mixer, [engine], 400ms)
  expect show(schedule.changes).starts_with("400:60 700:0 800:60 ")
  expect plays_of(schedule) == ["engine 400: 400-5400"]
  expect omissions_of(schedule) == ["engine 300: renewed"]
}

test "a texture that began at the cancel's own time doesn't fade" {
  var mixer = Mixer.new(linear)
  schedule = mixer.mix([Event.play(engine, 0s), Event.cancel("engine", 0s)], 0s)
  expect show(schedule.changes) == "0:0" and schedule.plays.is_empty()
  expect omissions_of(schedule) == ["engine 0: canceled"]

  // Nor does it in a call of its own, or if its event was earlier.
  _ = mixer.mix([Event.play(engine, 10ms)], 50ms)
  expect show(cancel(edit mixer, "engine", 50ms).changes) == "50:0"
}

test "one that was only renewed then does" {
  var mixer = playing(engine)
  schedule = mixer.mix([Event.play(engine, 300ms), Event.cancel("engine", 300ms)], 300ms)
  expect show(schedule.changes) == dying_engine and plays_of(schedule) == ["engine 300: 300-500"]
  expect omissions_of(schedule) == ["engine 0: renewed", "engine 300: canceled"]
}

test "an on-off motor ignores a fade" {
  solid = Pattern { ..engine, steps: [Step.on(100, 200ms)] }
  var mixer = playing(solid, Motor { ..linear, drive: :on_off })
  schedule = cancel(edit mixer, "engine", 100ms)
  expect show(schedule.changes) == "100:0" and schedule.plays.is_empty()
}

test "canceling everything starts no fade, and ends one at once" {
  (before, omitted) = each((playing(engine), 0), (fading_engine(), 300))
  var mixer = copy before
  for schedule in [before.preview([Event.cancel_all(400ms)], 400ms), mixer.cancel_all(400ms)] {
    expect show(schedule.changes) == "400:0" and schedule.plays.is_empty()
    expect omissions_of(schedule) == ["engine {omitted}: canceled"]
  }

  expect show(mixer.mix([], 401ms).changes) == "401:0"
}

test "a canceled request and its fade are each reported once" {
  var mixer = playing(engine)
  first = cancel(edit mixer, "engine", 300ms)
  expect omissions_of(first) == ["engine 0: canceled"]
  expect plays_of(first) == ["engine 300: 300-500"]

  second = mixer.mix([Event.cancel_all(400ms)], 400ms)
  expect show(second.changes) == "400:0" and second.plays.is_empty()
  expect omissions_of(second) == ["engine 300: canceled"]
}

test "so is each request and each fade at the time of a cancel, though they're all equal" {
  (again, stop) = (Event.play(engine, 300ms), Event.cancel("engine", 300ms))
  var mixer = playing(engine)
  schedule = mixer.mix([stop, stop, again, stop], 300ms)
  expect omissions_of(schedule)
    == ["engine 0: canceled", "engine 300: renewed", "engine 300: canceled"]
  expect plays_of(schedule) == ["engine 300: 300-500"]
}

test "a pulse that's finished for earlier steps is no stronger than the fade's own" {
  (steps, changes) = each(
    ([Step.off(20ms), Step.off(20ms)], "2:0"),
    ([Step.off(20ms), Step.on(10, 20ms)], "2:10 5:0 24:8 "),
  )

  var mixer = playing(Pattern { ..engine, steps: [Step.on(90, 20ms), Step.off(20ms)] })
  expect show(ask(edit mixer, [Pattern { ..engine, steps, fade: 100ms }], 1ms).changes)
    .starts_with("1:90 5:0")
  expect show(cancel(edit mixer, "engine", 2ms).changes).starts_with(changes)
}

test "a pulse that a renewal has to finish goes back to full strength" {
  var mixer = playing(Pattern { ..engine, steps: [Step.on(90, 20ms), Step.off(20ms)] })
  expect show(cancel(edit mixer, "engine", 20ms).changes).starts_with("20:0 40:81 ")
  expect show(ask(edit mixer, [Pattern { ..engine, steps: [Step.off(20ms)] }], 41ms).changes)
    == "41:90 45:0"
}

test "a fade counts from the call's time, and not the event's" {
  var mixer = playing(engine)
  expect show(mixer.mix([Event.cancel("engine", 10ms)], 300ms).changes) == dying_engine
}

test "a fade keeps its place among textures of its priority" {
  hum = Pattern.texture("hum", [Step.on(20, 50ms)], 400ms)
  var newer = playing(engine)
  _ = ask(edit newer, [hum], 50ms)
  expect show(cancel(edit newer, "engine", 300ms).changes) == "300:20 450:18 460:12 480:6 500:0"

  var older = playing(Pattern { ..hum, kind: :texture(600ms) })
  _ = ask(edit older, [engine], 50ms)
  expect show(cancel(edit older, "engine", 300ms).changes).ends_with(" 480:6 500:20 600:0")
}

test "a tick of its name is canceled, and doesn't disturb a fade" {
  var mixer = fading_engine()
  schedule =
    mixer.mix([Event.play(Pattern.click("engine"), 400ms), Event.cancel("engine", 400ms)], 400ms)
  expect show(schedule.changes).starts_with("400:30 ")
    and omissions_of(schedule) == ["engine 400: canceled"]
}

test "a fade's parts are whole milliseconds from the cancel, and its end is exact" {
  (fade, micros) = each(
    (500us, "0:6 500:0"),
    (5ms, "0:54 1000:42 2000:30 3000:18 4000:6 5000:0"),
    (2500us, "0:42 1000:18 2000:6 2500:0"),
  )

  var mixer = playing(engine_with(fade))
  now = 300ms + 1us
  changes = cancel(edit mixer, "engine", now).changes
  expect changes.map(change => "{(change.at - now).micros()}:{change.strength}").join(" ") == micros
}

test "one schedule plays the longest fade, and the faintest step is felt to its end" {
  faint = Pattern { ..engine, steps: [Step.on(each(1, 100), 1ms)], fade: 1h }
  var mixer = playing(faint, Motor { ..linear, max_run: 2h })
  changes = cancel(edit mixer, "engine", 1ms).changes
  expect changes.size == if faint.steps[0].strength == 1 { 2 } else { 11 }
  expect changes.last()?.at == 1h + 1ms
}
