// Rings, by example. Times in the expected answers are in milliseconds.
import haptics { Event, Mixer, Motor, Pattern, Schedule, Step }
import sim
import tasks
import ./support/samples { hot_buzzer, linear, ringtone }
import ./support/schedules { alone, ask, omissions_of, show, show_pauses, skips_of, times_of }

const on_the_beat = "0-300 1000-1300 2000-2300 3000-3300"

fn alert(name: Str, length: Duration, priority: Int) -> Pattern {
  Pattern.alert(name, [Step.on(100, length)], priority)
}

fn ring(
  name: Str,
  length: Duration,
  period: Duration,
  rounds: Int,
  priority: Int = 100,
) -> Pattern {
  Pattern.ring(name, [Step.on(100, length)], period, rounds, priority)
}

fn with_call(events: [Event], motor: Motor = linear) -> Schedule {
  Mixer.new(motor).preview([Event.play(ringtone, 0s)] + events, 0s)
}

test "one schedule plays every round, each as a request of its own" {
  var mixer = Mixer.new(linear)
  schedule = ask(edit mixer, [ringtone], 0s)
  expect times_of(schedule, "call") == on_the_beat
  expect schedule.plays.map(play => play.request.at) == [0s, 1s, 2s, 3s]
  expect schedule.plays.all(play => play.request.pattern == ringtone)
  expect show(schedule.changes).ends_with(" 2300:0 3000:80 3100:0 3200:80 3300:0")
  expect with_call([]) == schedule
}

test "a ring that's mixed late keeps the beat of its event" {
  (now, first, omissions) = each<(Duration, Text, List<Text>)>(
    (40ms, "40-340 ", []),
    (500ms, "500-800 ", []),
    (501ms, "", ["call 0: arrived too late"]),
  )

  var mixer = Mixer.new(linear)
  schedule = mixer.mix([Event.play(ringtone, 0s)], now)
  expect times_of(schedule, "call") == "{first}1000-1300 2000-2300 3000-3300"
  expect omissions_of(schedule) == omissions
}

test "a ring needs a period from 1 ms to an hour, and from 1 to 1,000 rounds" {
  expect ring("least", 1ms, 1ms, 1).priority == 100 and ring("most", 1ms, 1h, 1000).max_delay == 2s

  (period, rounds) = each((1s, 0), (1s, 1001), (999us, 4), (1h + 1us, 4))
  sim.allow_panics(1)
  expect tasks.isolated(() => ring("call", 100ms, period, rounds)) fails tasks.StopReport { .. }
}

test "a click plays between rounds if it ends a gap before the next" {
  clicks = [150ms, 500ms, 975ms, 1976ms].map(at => Event.play(Pattern.click("click"), at))
  schedule = with_call(clicks)
  expect times_of(schedule, "click") == "500-515 975-990"
  expect omissions_of(schedule)
    == ["click 150: couldn't wait for call", "click 1976: couldn't wait for call"]
  expect times_of(schedule, "call") == on_the_beat
}

test "a lower alert takes the first space that it fits in" {
  (length, at, played) = each(
    (200ms, 700ms, "700-900"),
    (200ms, 900ms, "1310-1510"),
    (680ms, 400ms, "1310-1990"),
    (681ms, 400ms, ""),
    (681ms, 1400ms, "3310-3991"),
  )

  schedule = with_call([Event.play(alert("notice", length, priority: 50), at)])
  expect times_of(schedule, "notice") == played and times_of(schedule, "call") == on_the_beat
  expect omissions_of(schedule).join("")
    == if played.is_empty() { "notice 400: couldn't wait for call" } else { "" }
}

test "an alert of equal priority doesn't make way, and delays just one round" {
  schedule = with_call([Event.play(alert("notice", 200ms, priority: 100), 900ms)])
  expect times_of(schedule, "notice") == "900-1100"
  expect times_of(schedule, "call") == "0-300 1110-1410 2000-2300 3000-3300"
}

test "a round goes ahead of an equal alert that's asked for just as it's due" {
  schedule = with_call([Event.play(alert("notice", 200ms, priority: 100), 1s)])
  expect times_of(schedule, "call") == on_the_beat and times_of(schedule, "notice") == "1310-1510"
}

test "an alarm interrupts a round, which isn't made up for" {
  schedule = with_call([Event.play(alert("alarm", 200ms, priority: 200), 1050ms)])
  expect times_of(schedule, "alarm") == "1060-1260"
  expect omissions_of(schedule) == ["call 1000: interrupted by alarm"]
  expect times_of(schedule, "call") == "0-300 2000-2300 3000-3300"
}

test "a round waits for half a period or its max_delay, whichever is less" {
  (max_delay, length, second) =
    each((2s, 590ms, "1500-1800 "), (2s, 591ms, ""), (50ms, 140ms, "1050-1350 "), (50ms, 141ms, ""))
  events = [
    Event.play(Pattern { ..ringtone, max_delay }, 0s),
    Event.play(alert("alarm", length, priority: 200), 900ms),
  ]

  schedule = Mixer.new(linear).preview(events, 0s)
  expect times_of(schedule, "call") == "0-300 {second}2000-2300 3000-3300"
  expect skips_of(schedule).join("")
    == if second.is_empty() { "call 1000: couldn't wait for alarm" } else { "" }
}

test "a lower ring's rounds make way for a higher one's" {
  schedule = with_call([Event.play(ring("timer", 200ms, 1s, 3, priority: 50), 900ms)])
  expect times_of(schedule, "timer") == "1310-1510 2310-2510 3310-3510"
  expect times_of(schedule, "call") == on_the_beat
}

test "a ring interrupts a lower alert, even if its first round is too late to play" {
  (now, first) = each((100ms, "110-410 "), (600ms, ""))
  var mixer = Mixer.new(linear)
  _ = ask(edit mixer, [alert("notice", 1s, priority: 50)], 50ms)
  schedule = mixer.mix([Event.play(ringtone, 0s)], now)
  expect omissions_of(schedule).has("notice 50: interrupted by call")
  expect times_of(schedule, "call") == "{first}1000-1300 2000-2300 3000-3300"
}

test "canceling a ring ends it at once, and it can be asked for afresh" {
  var mixer = Mixer.new(linear)
  _ = ask(edit mixer, [ringtone], 0s)
  schedule = mixer.mix([each(Event.cancel("call", 1050ms), Event.cancel_all(1050ms))], 1050ms)
  expect show(schedule.changes) == "1050:0"
  expect omissions_of(schedule)
    == ["call 1000: canceled", "call 2000: canceled", "call 3000: canceled"]
  expect schedule.omissions.map(omission => omission.start) == [some(1s), none, none]
  expect times_of(ask(edit mixer, [ringtone], 1500ms), "call")
    == "1500-1800 2500-2800 3500-3800 4500-4800"
}

fn play_engine(strength: Int = 60, at: Duration = 0s) -> Event {
  Event.play(Pattern.texture("engine", [Step.on(strength, 200ms)], 2500ms), at)
}

test "an engine plays between the rounds, and beneath their pulses" {
  schedule = with_call([play_engine()])
  expect show(schedule.changes)
    == [
      "0:95 100:0 200:95 300:0 310:60 910:0",
      "1000:95 1100:0 1200:95 1300:0 1310:60 1910:0",
      "2000:95 2100:0 2200:95 2300:0 2310:60 2500:0",
      "3000:80 3100:0 3200:80 3300:0",
    ].join(" ")

  expect show_pauses(schedule.pauses)
    == [
      "engine lowered 0-310, engine motor_not_ready 910-990",
      "engine lowered 990-1310, engine motor_not_ready 1910-1990",
      "engine lowered 1990-2310",
    ].join(", ")
}

test "an engine stops a gap before a round is due" {
  schedule = with_call([play_engine()], Motor { ..linear, alert_reserve: 0s })
  expect show(schedule.changes).contains(" 310:60 990:0 1000:95 ")
  expect show(schedule.changes).contains(" 1310:60 1990:0 2000:95 ")
  expect times_of(schedule, "call") == on_the_beat
}

test "a round waits for the rest that an engine has made it need" {
  long = Pattern { ..ringtone, steps: [Step.on(80, 400ms)] }
  mixer = Mixer.new(Motor { ..linear, alert_reserve: 0s })
  schedule = mixer.preview([Event.play(long, 0s), play_engine()], 0s)
  expect times_of(schedule, "call") == "0-400 1090-1490 2090-2490 3000-3400"
}

test "an engine keeps its rests between rounds on an on-off motor" {
  schedule = with_call([play_engine(strength: 100)], hot_buzzer)
  expect show(schedule.changes)
    .contains(" 300:0 330:100 430:0 530:100 730:0 830:100 970:0 1000:100 ")
  expect times_of(schedule, "call") == on_the_beat
}

test "a texture starts no pulse that a round would leave too short" {
  (at, changes, pauses) = each(
    (985ms, " 300:0 985:60 990:0 1000:95 ", "engine lowered 990-1310"),
    (986ms, " 300:0 1000:95 ", "engine too_short 986-990, engine lowered 990-1310"),
  )

  schedule = with_call([play_engine(at: at)])
  expect show(schedule.changes).contains(changes)
    and show_pauses(schedule.pauses).starts_with(pauses)
}

test "a texture that's outranked over several rounds has one pause for that" {
  hum = Pattern.texture("hum", [Step.on(20, 50ms)], 3100ms, priority: -1)
  var mixer = Mixer.new(linear)
  schedule = mixer.mix([Event.play(ringtone, 0s), play_engine(), Event.play(hum, 0s)], 0s)
  expect show_pauses(schedule.pauses.filter(pause => pause.texture == "hum"))
    == "hum outranked 0-2500, hum motor_not_ready 2910-2990, hum lowered 2990-3100"
}

test "nothing lower is played while an alert waits for a space, unless it will find none" {
  (length, clicks) = each((680ms, ""), (681ms, "500-515"))
  var mixer = Mixer.new(linear)
  _ = ask(edit mixer, [ringtone], 0s)
  notice = Event.play(Pattern { ..alert("notice", length, priority: 50), max_delay: 1s }, 500ms)
  schedule = mixer.mix([notice, Event.play(Pattern.click("click"), 500ms)], 500ms)
  expect times_of(schedule, "click") == clicks
}

test "a round that will find no space doesn't keep an engine from playing" {
  timer = Event.play(ring("timer", 800ms, 2s, 1, priority: 50), 0s)
  var mixer = Mixer.new(linear)
  schedule = mixer.mix([Event.play(ringtone, 0s), timer, play_engine()], 0s)
  expect times_of(schedule, "timer") == ""
    and show(schedule.changes) == show(with_call([play_engine()]).changes)
}

test "an alert that waits for a space is the one that interrupts a lower one" {
  events = [
    Event.play(alert("hint", 200ms, priority: 30), 400ms),
    Event.play(alert("notice", 600ms, priority: 50), 500ms),
  ]

  expect omissions_of(with_call(events)) == ["hint 400: interrupted by notice"]
}

test "many rings that crowd each other out are planned quickly" {
  events = List.filled_by(60, k => {
    Event.play(ring("ring {k}", if k % 2 == 0 { 1ms } else { 700ms }, 2s, 3, priority: k), k * 12ms)
  })

  var mixer = Mixer.new(linear)
  expect times_of(mixer.mix(events, 708ms), "ring 59") == "708-1408 2708-3408 4708-5408"
}

// Returns a mixer that has the call, and has just been asked for an alarm from 500 to 4,500.
fn under_alarm() -> (Mixer, Schedule) {
  steps = List.filled_by(16, k => if k % 2 == 0 { Step.on(100, 100ms) } else { Step.off(400ms) })
  var mixer = Mixer.new(linear)
  _ = ask(edit mixer, [ringtone], 0s)
  schedule = ask(edit mixer, [Pattern.alert("alarm", steps, priority: 200)], 500ms)
  (mixer, schedule)
}

const behind_alarm: List<Text> = [
  "call 1000: couldn't wait for alarm",
  "call 2000: couldn't wait for alarm",
  "call 3000: couldn't wait for alarm",
]

test "each schedule says which rounds it leaves out, and gives none up until its time has passed" {
  var (mixer, first) = under_alarm()
  for schedule in [first, mixer.mix([], 700ms), mixer.mix([], 1s)] {
    expect skips_of(schedule) == behind_alarm and schedule.omissions.is_empty()
  }

  later = mixer.mix([], 1s + 1us)
  expect omissions_of(later) == behind_alarm[..1] and skips_of(later) == behind_alarm[1..]
  expect later.omissions[0].start is none
  expect omissions_of(mixer.mix([], 1h)) == behind_alarm[1..]
  expect mixer.mix([], 2h).omissions.is_empty()
}

test "rounds play after all if their way is cleared before they're given up" {
  (now, second, omitted) = each((1000ms, "1010-1310 ", 0), (1200ms, "", 1))
  var (mixer, _) = under_alarm()
  schedule = mixer.mix([Event.cancel("alarm", now)], now)
  expect omissions_of(schedule) == behind_alarm[..omitted] + ["alarm 500: canceled"]
  expect times_of(schedule, "call") == "{second}2000-2300 3000-3300" and schedule.skips.is_empty()
}

test "a cancel ends the rounds that are left out for now too" {
  var (mixer, _) = under_alarm()
  schedule = mixer.mix([Event.cancel("call", 1200ms)], 1200ms)
  expect omissions_of(schedule) == [behind_alarm[0], "call 2000: canceled", "call 3000: canceled"]
  expect schedule.skips.is_empty() and mixer.mix([Event.cancel("alarm", 2s)], 2s).plays.is_empty()
}

test "a round that was left out keeps its place ahead of a ring that was asked for later" {
  var mixer = Mixer.new(linear)
  hasty = Pattern { ..ring("hasty", 100ms, 1s, 2), max_delay: 0s }
  _ = mixer.mix([Event.play(hasty, 0s), Event.play(ringtone, 0s)], 0s)
  expect ask(edit mixer, [alert("alarm", 200ms, priority: 200)], 900ms).skips.size == 1
  schedule = mixer.mix([Event.cancel("alarm", 950ms)], 950ms)
  expect times_of(schedule, "hasty") == "1000-1100"
}

test "a warning that's asked for on every frame rings once in each period" {
  brief = ring("warning", 100ms, 1s, 1)
  schedule = Mixer.new(linear).preview(List.filled_by(150, k => Event.play(brief, k * 16ms)), 0s)
  expect times_of(schedule, "warning") == "0-100 1008-1108 2016-2116"
  expect schedule.omissions.size == 147 and schedule.omissions.all(each => each.reason is :merged)
}

test "asking again changes nothing until the last period is over, however late that's mixed" {
  (at, now, is_merged) = each(
    (0ms, 0ms, true),
    (1050ms, 1050ms, true),
    (3999ms, 3999ms, true),
    (3999ms, 4010ms, true),
    (1000ms, 3000ms, true),
    (4000ms, 4000ms, false),
  )

  var mixer = Mixer.new(linear)
  _ = ask(edit mixer, [ringtone], 0s)
  unasked = mixer.preview([], now)
  schedule = mixer.mix([Event.play(ring("call", 50ms, 200ms, 2, priority: 300), at)], now)
  if is_merged {
    expect omissions_of(schedule) == ["call {at.ms()}: merged into another"]
    expect Schedule { ..schedule, omissions: [] } == unasked
  } else {
    expect times_of(schedule, "call") == "4000-4050 4200-4250"
  }
}

test "a ring is forgotten once it has been over for as long as it lasted" {
  (now, omissions) = each<(Duration, List<Text>)>(
    (7999ms, ["call 3999: merged into another"]),
    (8000ms, [3999, 4999, 5999, 6999].map(due => "call {due}: arrived too late")),
  )

  var mixer = Mixer.new(linear)
  _ = ask(edit mixer, [ringtone], 0s)
  expect omissions_of(mixer.mix([Event.play(ringtone, 3999ms)], now)) == omissions
}

test "a ring isn't merged into one of another name, or into an alert" {
  var mixer = Mixer.new(linear)
  patterns = [alert("call", 50ms, priority: 100), ringtone, ring("timer", 50ms, 1s, 1)]
  schedule = mixer.mix((patterns[..] + [patterns[0]]).map(pattern => Event.play(pattern, 0s)), 0s)
  expect schedule.plays.size == 7 and schedule.omissions.is_empty()
}

test "a ring whose rounds are over can be canceled, and then asked for afresh" {
  schedule = with_call([Event.cancel("call", 3400ms), Event.play(ringtone, 3500ms)])
  expect times_of(schedule, "call").starts_with("{on_the_beat} 3500-3800 ")
  expect schedule.omissions.is_empty()
}

const warning_ring = ring("warning", 200ms, period: 1m, rounds: 1)

test "a warning that's asked for on every frame is felt as soon as an alarm is over" {
  steps = List.filled_by(20, k => if k % 2 == 0 { Step.on(90, 100ms) } else { Step.off(300ms) })
  var mixer = Mixer.new(linear)
  _ = ask(edit mixer, [Pattern.alert("alarm", steps, priority: 200)], 0s)
  for at in 100..=4996 by 16 {
    schedule = ask(edit mixer, [warning_ring], at * 1ms)
    expect omissions_of(schedule).join(", ") == match at {
      100 => ""
      101..=2020 => "warning {at - 16}: couldn't wait for alarm"
      else => "warning {at}: merged into another"
    }

    expect times_of(schedule, "warning") == if 2020 <= at < 4210 { "4010-4210" } else { "" }
  }
}

test "a ring that came too late can be asked for afresh" {
  var mixer = Mixer.new(linear)
  expect omissions_of(mixer.mix([Event.play(warning_ring, 0s)], 3s))
    == ["warning 0: arrived too late"]
  expect times_of(ask(edit mixer, [warning_ring], 3016ms), "warning") == "3016-3216"
  expect omissions_of(ask(edit mixer, [warning_ring], 4s)) == ["warning 4000: merged into another"]
}

test "so can one whose only round was interrupted" {
  var mixer = Mixer.new(linear)
  _ = ask(edit mixer, [warning_ring], 0s)
  expect omissions_of(ask(edit mixer, [alert("alarm", 100ms, priority: 200)], 50ms))
    == ["warning 0: interrupted by alarm"]
  expect times_of(ask(edit mixer, [warning_ring], 64ms), "warning") == "170-370"
  expect omissions_of(ask(edit mixer, [warning_ring], 1s)) == ["warning 1000: merged into another"]
}

test "a call can merge a ring, and also omit the last round of its name" {
  var mixer = Mixer.new(linear)
  _ = ask(edit mixer, [warning_ring], 0s)
  alarm = alert("alarm", 100ms, priority: 200)
  schedule = mixer.mix([Event.play(alarm, 50ms), Event.play(warning_ring, 50ms)], 50ms)
  expect omissions_of(schedule)
    == ["warning 50: merged into another", "warning 0: interrupted by alarm"]
  expect times_of(schedule, "alarm") == "60-160"
  expect times_of(ask(edit mixer, [warning_ring], 64ms), "warning") == "170-370"
}

test "a ring that has lost just some of its rounds isn't over" {
  var mixer = Mixer.new(linear)
  _ = mixer.mix(
    [Event.play(alert("alarm", 600ms, priority: 200), 0s), Event.play(ringtone, 0s)],
    0s,
  )
  schedule = ask(edit mixer, [ringtone], 700ms)
  expect omissions_of(schedule)
    == ["call 0: couldn't wait for alarm", "call 700: merged into another"]
  expect times_of(schedule, "call") == "1000-1300 2000-2300 3000-3300"
}

test "nor is one whose rounds are only skipped" {
  var mixer = Mixer.new(linear)
  _ = ask(edit mixer, [alert("alarm", 3s, priority: 200)], 0s)
  expect ask(edit mixer, [warning_ring], 100ms).skips.size == 1
  expect omissions_of(ask(edit mixer, [warning_ring], 100ms))
    == ["warning 100: merged into another"]
}

test "nor is one whose name an earlier ring's last round has, though that round is omitted" {
  var mixer = Mixer.new(linear)
  _ = ask(edit mixer, [ring("warning", 500ms, period: 100ms, rounds: 1, priority: 50)], 0s)
  expect omissions_of(ask(edit mixer, [warning_ring], 200ms))
    == ["warning 0: interrupted by warning"]
  expect omissions_of(ask(edit mixer, [warning_ring], 300ms))
    == ["warning 300: merged into another"]
}

test "a drag that's renewed on every frame doesn't move any of 1,000 rounds" {
  set_time_limit(120s)
  var mixer = Mixer.new(linear)
  _ = ask(edit mixer, [Pattern { ..ringtone, kind: :ring(1s, 1000) }], 0s)
  drag = Pattern.texture("drag", [Step.on(40, 50ms)], 100ms)
  for frame in 0..600 {
    now = frame * 16ms
    rounds = ask(edit mixer, [drag], now).plays.filter(play => play.request.pattern.name == "call")
    expect rounds.size == 1000 - (now + 700ms) / 1s
    expect rounds.all(play => play.start == play.request.at)
  }
}

test "a round that can't wait at all is told that an alarm is in its way, up to its due time" {
  var mixer = Mixer.new(linear)
  _ = ask(edit mixer, [Pattern { ..ringtone, max_delay: 0s }], 0s)
  _ = ask(edit mixer, [alert("alarm", 500ms, priority: 200)], 900ms)
  expect skips_of(mixer.mix([], each(990ms, 995ms, 1s))) == behind_alarm[..1]
}

test "a call that's answered in its third round has played two" {
  schedule = with_call([Event.play(Pattern.click("key"), 500ms), Event.cancel("call", 2050ms)])
  expect schedule.plays.map(play => "{play.start}: {play.request.pattern.name}")
    == ["0s: call", "500ms: key", "1s: call"]
  expect omissions_of(schedule) == ["call 2000: canceled", "call 3000: canceled"]
}

// Returns a ring whose period is 1 s.
fn ring_of(steps: [Step], rounds: Int) -> Pattern { Pattern.ring("long", steps, 1s, rounds) }

const filled = ring_of([Step.on(80, 300ms), Step.off(700ms)], rounds: 60)

// Returns the plays of that ring from this round on, if each starts when it's due.
fn long_from(first: Int) -> Text {
  List.filled_by(59 - first, k => "{(first + k) * 1000}-{(first + k) * 1000 + 990} ").join("")
    + "59000-60000"
}

test "a ring whose steps fill its period keeps its beat, and its silence" {
  expect times_of(alone(filled, linear), "long") == long_from(0)
    and alone(filled, linear).skips.is_empty()

  clicks = [500ms, 992ms].map(at => Event.play(Pattern.click("click"), at))
  schedule = Mixer.new(linear).preview([Event.play(filled, 0s)] + clicks, 0s)
  expect times_of(schedule, "long") == long_from(0)
  expect omissions_of(schedule)
    == ["click 500: couldn't wait for long", "click 992: couldn't wait for long"]
}

test "so does a quick one on an on-off motor" {
  quick = Pattern.ring("quick", [Step.on(80, 100ms), Step.off(100ms)], period: 200ms, rounds: 20)
  plays = alone(quick, Motor { ..hot_buzzer, alert_reserve: 0s }).plays
  expect plays.map(play => play.start) == List.filled_by(20, k => k * 200ms)
  expect plays[0].end == 170ms
}

test "a late round gives up more of its silence, so the ring catches up" {
  events = [Event.play(filled, 0s), Event.play(alert("notice", 200ms, priority: 100), 500ms)]
  schedule = Mixer.new(linear).preview(events, 0s)
  expect times_of(schedule, "notice") == "1000-1200"
  expect times_of(schedule, "long") == "0-990 1210-1990 {long_from(2)}"
  expect show(schedule.changes).contains(" 1210:80 1510:0 2000:80 ")
}

test "a round gives up its silence even if the next is skipped, and the last keeps all of it" {
  events = [
    Event.play(ring_of(filled.steps, rounds: 3), 0s),
    Event.play(alert("notice", 600ms, priority: 100), 500ms),
  ]

  schedule = Mixer.new(linear).preview(events, 0s)
  expect times_of(schedule, "long") == "0-990 2000-3000"
  expect skips_of(schedule) == ["long 1000: couldn't wait for notice"]
  expect times_of(schedule, "notice") == "1000-1600"
}

test "a round holds up the next if its last pulse ends too late, or it has none" {
  (steps, played) = each<(List<Step>, Text)>(
    ([Step.off(700ms), Step.on(80, 300ms)], "0-1000 1010-2010 2020-3020"),
    ([Step.off(695ms), Step.on(80, 300ms), Step.off(50ms)], "0-995 1005-2000 2010-3055"),
    ([Step.off(1s)], "0-1000 1010-2010 2020-3020"),
  )

  expect times_of(alone(ring_of(steps, rounds: 3), linear), "long") == played
}

test "a round makes way for a higher one with just the silence that it will have" {
  timer = Pattern.ring("timer", [Step.on(80, 50ms), Step.off(1s)], 500ms, 2, priority: 50)
  expect times_of(with_call([Event.play(timer, 400ms)]), "timer") == "400-890"
}
