// A picker is spun over an engine's rumble, and a warning arrives in the middle of it. This draws
// what two different motors make of that.
import haptics { Change, Event, Mixer, Motor, Pattern, Schedule, Step }

const linear = Motor {
  drive: :variable,
  min_pulse: 5ms,
  min_gap: 10ms,
  max_run: 1s,
  rest: 100ms,
  alert_reserve: 300ms,
}

const buzzer = Motor {
  drive: :on_off,
  min_pulse: 20ms,
  min_gap: 30ms,
  max_run: 400ms,
  rest: 100ms,
  alert_reserve: 200ms,
}

const detent = Pattern.detent("detent", strength: 50)
const rumble = Pattern.texture("rumble", [Step.on(25, 50ms)], length: 900ms)
const warning = Pattern.alert("warning", [Step.on(90, 80ms), Step.off(70ms), Step.on(90, 80ms)])

const bars = ["_", "▁", "▂", "▃", "▄", "▅", "▆", "▇", "█"]

fn strength_at(changes: [Change], time: Duration) -> Int {
  changes.last_where(change => change.at <= time)?.strength else 0
}

fn draw(changes: [Change]) -> Text {
  var line = ""
  for ms in 0..changes[changes.size - 1].at.ms() by 10 {
    // A tick can be shorter than a column, so each column shows the stronger of two samples.
    strength = max(strength_at(changes, ms * 1ms), strength_at(changes, (ms + 5) * 1ms))
    line.add(bars[(strength * 8).ceil_div(100)])
  }

  line
}

fn report(title: Str, schedule: Schedule) {
  Console.print("{title}, at 10 ms a column:")
  Console.print("  {draw(schedule.changes)}")

  var counts = Map<Text, Int>()
  for play in schedule.plays { counts.increment("{play.request.pattern.name}: played") }
  for each in schedule.omissions {
    counts.increment("{each.request.pattern.name}: {each.reason}")
  }

  for outcome, count in counts { Console.print("  {count} × {outcome}") }
}

fn main() {
  var events = List.filled_by(100, notch => Event.play(detent, at: 100ms + notch * 6ms))
  events.push(Event.play(rumble, at: 0ms))
  events.push(Event.play(warning, at: 300ms))

  report("A variable motor", Mixer.new(linear).preview(events, now: 0ms))
  report("An on-off motor", Mixer.new(buzzer).preview(events, now: 0ms))
}
