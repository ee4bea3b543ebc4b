// Draws random sessions on random motors, and records what the motor would feel. Every length is a
// whole number of milliseconds, so the motor is simply sampled once in each.
import haptics { Event, Mixer, Motor, Omission, Pattern, Play, Request, Schedule, Step }
import random { Rng }
import ./support/felt { strength_at }
import ./support/schedules { alone, cancel }

pub fn random_motor(edit rng: Rng) -> Motor {
  min_pulse = rng.between(1, 12) * 1ms
  min_gap = rng.between(0, 12) * 1ms
  alert_reserve = rng.below(2) * rng.between(0, 80) * 1ms
  tick_reserve = rng.below(2) * rng.between(0, 60) * 1ms
  min_strength = rng.between(1, 40)
  Motor {
    drive: if rng.below(2) == 0 { :variable } else { :on_off },
    min_strength,
    max_strength: rng.between(min_strength, 100),
    min_pulse,
    min_gap,
    max_run: min_pulse + alert_reserve + tick_reserve + rng.between(0, 120) * 1ms,
    rest: min_gap + rng.between(1, 50) * 1ms,
    alert_reserve,
    tick_reserve,
  }
}

pub fn random_steps(edit rng: Rng, most: Int, longest_ms: Int) -> List<Step> {
  List.filled_by(rng.between(1, most), _ => Step {
    strength: if rng.below(3) == 0 { 0 } else { rng.between(1, 100) },
    length: rng.between(1, longest_ms) * 1ms,
  })
}

fn random_pattern(edit rng: Rng, name: Str) -> Pattern {
  pattern = match rng.below(4) {
    0 => Pattern.alert(name, random_steps(edit rng, 5, 50))
    1 => Pattern.texture(name, random_steps(edit rng, 4, 40), rng.between(1, 400) * 1ms)
    else => Pattern {
      ..Pattern.click(name),
      kind: :tick(rng.below(40) * 1ms),
      steps: random_steps(edit rng, 2, 10),
    }
  }

  Pattern { ..pattern, priority: rng.below(3), max_delay: rng.below(3) * rng.below(80) * 1ms }
}

pub fn random_ring(edit rng: Rng, name: Str) -> Pattern {
  steps = random_steps(edit rng, 3, rng.between(1, 30))
  ring = Pattern.ring(name, steps, rng.between(1, 150) * 1ms, rng.between(1, 6), rng.below(4))
  Pattern { ..ring, max_delay: rng.below(3) * rng.below(80) * 1ms }
}

pub data Call { events: List<Event>, now: Duration }

pub fn random_calls(edit rng: Rng, has_rings: Bool = false) -> List<Call> {
  // Two of the patterns share a name.
  var patterns = ["a", "b", "c", "d", "e", "a"].map(name => random_pattern(edit rng, name))
  if has_rings {
    for name in ["r", "s", "r", "a"].first_items(rng.between(1, 4)) {
      patterns.push(random_ring(edit rng, name))
    }
  }

  var now = 0s
  List.filled_by(40, _ => {
    now += rng.below(if rng.below(8) == 0 { 200 } else { 12 }) * 1ms
    events = List.filled_by(rng.below(3), _ => {
      pattern = patterns[rng.below(patterns.size)]
      match rng.below(30) {
        0 => Event.cancel_all(now)
        1 | 2 => Event.cancel(pattern.name, now)
        else => Event.play(pattern, now - rng.below(2) * rng.below(20) * 1ms)
      }
    })

    Call { events, now }
  })
}

// Gives most textures a fade, and cancels more of them, some more than once.
pub fn with_fades(edit rng: Rng, take calls: List<Call>) -> List<Call> {
  var names = List<Text>()
  for edit call in calls {
    for edit event in call.events {
      if edit event.action is :play(pattern) and pattern.kind is :texture(_) {
        pattern.fade = rng.below(4) * rng.between(1, 70) * 1ms
        names.push(pattern.name)
      }
    }

    if not names.is_empty() and rng.below(4) == 0 {
      cancel = Event.cancel(names[rng.below(names.size)], call.now - rng.below(3) * 1ms)
      call.events.insert(rng.between(0, call.events.size), cancel)
    }
  }

  calls
}

// A test that calls this runs four times: with and without rings, and with and without fades.
pub fn each_kind_of_calls(edit rng: Rng) -> List<Call> {
  calls = random_calls(edit rng, has_rings: each(false, true))
  if each(false, true) { with_fades(edit rng, calls) } else { calls }
}

// What came of a session. A play that was cut short is in both plays and omissions.
pub data Session {
  motor: Motor,
  calls: List<Call>,
  schedules: List<Schedule>,
  strengths: List<Int> = [],
  plays: List<Play> = [],
  omissions: List<Omission> = [],
}

// Returns the stretch for which a call's schedule was followed.
pub fn Session.span_of(self, index: Int) -> (Duration, Duration) {
  schedule = @schedules[index]
  ends = schedule.plays.map(play => play.end) + schedule.changes.map(change => change.at)
  (@calls[index].now, @calls.get(index + 1)?.now else (ends.max() else 0s) + 1ms)
}

pub fn run(motor: Motor, calls: [Call]) -> Session {
  var mixer = Mixer.new(motor)
  schedules = calls.map(call => mixer.mix(call.events, call.now))
  var session = Session { motor, calls, schedules }
  session.strengths.grow_to(calls[0].now.ms(), 0)
  for index, schedule in schedules {
    (from, until) = session.span_of(index)
    for ms in from.ms()..until.ms() {
      session.strengths.push(strength_at(schedule.changes, ms * 1ms))
    }

    session.omissions.extend(schedule.omissions)
    session.plays.extend(schedule.plays.filter(play => play.end <= until))
    for omission in schedule.omissions {
      start = omission.start else continue
      session.plays.push(Play { request: omission.request, start, end: omission.at })
    }
  }

  session
}

pub fn random_session(seed: u64) -> Session {
  var rng = random.new(seed)
  motor = random_motor(edit rng)
  run(motor, each_kind_of_calls(edit rng))
}

pub fn is_texture(play: Play) -> Bool { play.request.pattern.kind is :texture(_) }

pub fn is_ring(pattern: Pattern) -> Bool { pattern.kind is :ring(_, _) }

// Returns the pattern, or one round of it if it's a ring.
pub fn once(pattern: Pattern) -> Pattern {
  if is_ring(pattern) { Pattern { ..pattern, kind: :alert } } else { pattern }
}

pub fn deadline_of(request: Request) -> Duration {
  deadline = request.at + request.pattern.max_delay
  if request.pattern.kind is :ring(period, _) {
    min(deadline, request.at + period / 2)
  } else {
    deadline
  }
}

pub fn is_canceled_by(event: Event, pattern: Pattern) -> Bool {
  event.action is :cancel_all or event.action == :cancel(pattern.name)
}

// Returns the requests that an event makes, unless it's a ring that's merged.
pub fn requests_of(event: Event) -> List<Request> {
  :play(pattern) = event.action else return []
  :ring(period, rounds) = pattern.kind else return [Request { pattern, at: event.at }]
  List.filled_by(rounds, k => Request { pattern, at: event.at + period * k })
}

// A ring that hasn't been canceled, with those of its rounds that haven't been omitted.
data Ring { name: Text, at: Duration, length: Duration, rounds: List<Request> }

// Applies an event to the latest ring of each name, and returns whether it's a ring that's merged.
fn is_merged(event: Event, edit rings: List<Ring>, now: Duration) -> Bool {
  rings.retain(ring => event.action is not :cancel_all and event.action != :cancel(ring.name))
  :play(pattern) = event.action else return false
  :ring(period, count) = pattern.kind else return false
  if rings.first_where(ring => ring.name == pattern.name) is some(last)
      and not last.rounds.is_empty()
      and event.at < last.at + last.length
      and now < last.at + last.length * 2 {
    return true
  }

  rounds = requests_of(event).filter(round => now <= deadline_of(round))
  rings.retain(ring => ring.name != pattern.name)
  rings.push(Ring { name: pattern.name, at: event.at, length: period * count, rounds })
  false
}

// Returns, for each event of each call, whether it's a ring that a plain model says is merged.
pub fn Session.merges(self) -> List<List<Bool>> {
  var rings = List<Ring>(), merges = List<List<Bool>>()
  for index, call in @calls {
    // A call gives up skips before it looks at its events, and plans what's left after that.
    given_up = (@schedules.get(index - 1)?.skips else []).filter(skip => skip.request.at < call.now)
    for edit ring in rings {
      ring.rounds.retain(round => given_up.all(skip => skip.request != round))
    }

    merges.push(call.events.map(event => is_merged(event, edit rings, call.now)))
    for omission in @schedules[index].omissions[given_up.size..] {
      if omission.reason is :merged | :too_late | :canceled { continue }
      for edit ring in rings { ring.rounds.retain(round => round != omission.request) }
    }
  }

  merges
}

pub fn is_renewed_by(later: Pattern, earlier: Pattern) -> Bool {
  later.kind is :texture(_) and earlier.kind is :texture(_) and later.name == earlier.name
}

// A texture that's wanted, in a plain model of which ones are.
pub data Texture { request: Request, began: Duration, end: Duration, is_fade: Bool = false }

// Returns what a fade that has gone on for this long makes of a step's strength.
pub fn faded(level: Int, fade: Duration, elapsed: Duration) -> Int {
  parts_over = [1, 2, 3, 4, 5, 6, 7, 8, 9].count(part => (fade * part / 10).ms() <= elapsed.ms())
  (level * (100 - 10 * parts_over) + 99) / 100
}

// Returns the strength that a texture of one step has at the given time.
pub fn Texture.level_at(self, time: Duration) -> Int {
  level = @request.pattern.steps[0].strength
  if @is_fade { faded(level, @request.pattern.fade, time - @request.at) } else { level }
}

// Applies an event to the textures that are wanted, and returns the fade that it starts, if any.
pub fn apply(edit textures: List<Texture>, event: Event, now: Duration, motor: Motor) -> Request? {
  textures.retain(each => each.end > now)
  match event.action {
    :cancel_all => textures.clear()
    :cancel(name) => {
      index =
        try textures.find_where(each => each.request.pattern.name == name and not each.is_fade)
      canceled = textures.remove(index)
      pattern = canceled.request.pattern
      if pattern.fade > 0s and canceled.began != now and motor.drive is :variable {
        request = Request { pattern, at: now }
        textures.push(Texture { ..canceled, request, end: now + pattern.fade, is_fade: true })
        return request
      }
    }
    :play(pattern) => if pattern.kind is :texture(length) and now - event.at <= pattern.max_delay {
      began =
        textures.first_where(each => is_renewed_by(pattern, each.request.pattern))?.began else now
      textures.retain(each => not is_renewed_by(pattern, each.request.pattern))
      textures.push(Texture {
        request: Request { pattern, at: event.at },
        began,
        end: now + length,
      })
    }
  }

  none
}

// Brings a list of the textures that are wanted up to date, with the one to be felt first.
pub fn follow(edit textures: List<Texture>, call: Call, motor: Motor) {
  textures.retain(each => each.end > call.now)
  for event in call.events { _ = apply(edit textures, event, call.now, motor) }
  textures.sort_by(
    each => (-each.request.pattern.priority, -each.began, each.request.pattern.name[..])
  )
}

pub fn scaled(level: Int, motor: Motor) -> Int {
  motor.min_strength + (motor.max_strength - motor.min_strength) * level / 100
}

// Returns all that a session asks for, with a request for each fade, and for each round of a ring
// that isn't merged.
pub fn Session.requests(self) -> List<Request> {
  var requests = List<Request>(), textures = List<Texture>()
  merges = @merges()
  for index, call in @calls {
    for k, event in call.events {
      asked = requests_of(event)
      requests.extend(if merges[index][k] { asked[..1] } else { asked[..] })
      if apply(edit textures, event, call.now, @motor) is some(fade) { requests.push(fade) }
    }
  }

  requests
}

// Returns the strength in each millisecond of a pattern that has the motor to itself.
pub fn played_alone(pattern: Pattern, motor: Motor) -> List<Int> {
  schedule = alone(once(pattern), motor)
  List.filled_by(schedule.plays[0].end.ms(), ms => strength_at(schedule.changes, ms * 1ms))
}

// Returns for how long the motor has run since its last rest, once it has played these strengths.
pub fn run_time_after(strengths: [Int], motor: Motor) -> Duration {
  var on_for = 0s
  for stretch in reverse strengths.chunks_by(strength => strength > 0) {
    if stretch[0] > 0 {
      on_for += stretch.size * 1ms
    } else if stretch.size * 1ms >= motor.rest {
      break
    }
  }

  on_for
}

// Whether the motor could play a tick or an alert straight after these strengths.
pub fn could_follow(pattern: Pattern, before: [Int], motor: Motor) -> Bool {
  limit = motor.max_run - if pattern.kind is :tick(_) { motor.alert_reserve } else { 0s }
  var strengths = copy before
  for stretch in played_alone(pattern, motor).chunks_by(strength => strength > 0) {
    strengths.extend(stretch)
    if stretch[0] > 0 and run_time_after(strengths, motor) > limit { return false }
  }

  before.last_items(motor.min_gap.ms()).all(strength => strength == 0)
}
