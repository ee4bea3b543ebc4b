// Asks a mixer for a schedule, and writes its parts as text. Times there are in milliseconds.
import haptics { Change, Event, Mixer, Motor, Omission, Pattern, Pause, Request, Schedule }

// Asks for these patterns at this very time.
pub fn ask(edit mixer: Mixer, patterns: [Pattern], now: Duration) -> Schedule {
  mixer.mix(patterns.map(pattern => Event.play(pattern, now)), now)
}

pub fn cancel(edit mixer: Mixer, name: Str, now: Duration) -> Schedule {
  mixer.mix([Event.cancel(name, now)], now)
}

// Returns what's played for a pattern that's asked for at 0, and has the motor to itself.
pub fn alone(pattern: Pattern, motor: Motor) -> Schedule {
  Mixer.new(motor).preview([Event.play(pattern, 0s)], 0s)
}

// Writes changes as "milliseconds:strength".
pub fn show(changes: [Change]) -> Text {
  changes.map(change => "{change.at.ms()}:{change.strength}").join(" ")
}

// Writes each pause as "texture reason from-until".
pub fn show_pauses(pauses: [Pause]) -> Text {
  pauses.map(p => "{p.texture} {p.reason.name} {p.from.ms()}-{p.until.ms()}").join(", ")
}

// Writes the plays of one name as "start-end".
pub fn times_of(schedule: Schedule, name: Str) -> Text {
  plays = schedule.plays.filter(play => play.request.pattern.name == name)
  plays.map(play => "{play.start.ms()}-{play.end.ms()}").join(" ")
}

// These three name each request by its pattern and its time.
pub fn plays_of(schedule: Schedule) -> List<Text> {
  schedule.plays.map(each => "{name_of(each.request)}: {each.start.ms()}-{each.end.ms()}")
}

pub fn omissions_of(schedule: Schedule) -> List<Text> {
  schedule.omissions.map(each => "{name_of(each.request)}: {each.reason}")
}

pub fn skips_of(schedule: Schedule) -> List<Text> {
  schedule.skips.map(each => "{name_of(each.request)}: {each.reason}")
}

fn name_of(request: Request) -> Text { "{request.pattern.name} {request.at.ms()}" }

// This is shorter, for a test in which the requests' times don't matter.
pub fn reasons(omissions: [Omission]) -> Text {
  omissions.map(omission => "{omission.request.pattern.name}: {omission.reason}").join(", ")
}
