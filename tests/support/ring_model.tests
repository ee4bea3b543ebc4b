// Plain models of rings: which rounds they ask for, which of them are merged, and when each starts.
import haptics { Event, Motor, Pattern, Play, Request }
import ./motor_model { could_follow, played_alone }
import ./sessions { Session }

pub fn is_ring(pattern: Pattern) -> Bool { pattern.kind is :ring(_, _) }

// Returns the pattern, or one round of it if it's a ring.
pub fn once(pattern: Pattern) -> Pattern {
  if is_ring(pattern) { Pattern { ..pattern, kind: :alert } } else { pattern }
}

pub fn deadline_of(request: Request) -> Duration {
  deadline = request.at + request.pattern.max_delay
  if request.pattern.kind is :ring(period, _) {
    min(deadline, request.at + period / 2)
  } else {
    deadline
  }
}

// Returns the requests that an event makes, unless it's a ring that's merged.
pub fn requests_of(event: Event) -> List<Request> {
  :play(pattern) = event.action else return []
  :ring(period, rounds) = pattern.kind else return [Request { pattern, at: event.at }]
  List.filled_by(rounds, k => Request { pattern, at: event.at + period * k })
}

// A ring that hasn't been canceled, with those of its rounds that haven't been omitted.
data Ring { name: Text, at: Duration, length: Duration, rounds: List<Request> }

// Applies an event to the latest ring of each name, and returns whether it's a ring that's merged.
fn is_merged(event: Event, edit rings: List<Ring>, now: Duration) -> Bool {
  rings.retain(ring => event.action is not :cancel_all and event.action != :cancel(ring.name))
  :play(pattern) = event.action else return false
  :ring(period, count) = pattern.kind else return false
  if rings.first_where(ring => ring.name == pattern.name) is some(last)
      and not last.rounds.is_empty()
      and event.at < last.at + last.length
      and now < last.at + last.length * 2 {
    return true
  }

  rounds = requests_of(event).filter(round => now <= deadline_of(round))
  rings.retain(ring => ring.name != pattern.name)
  rings.push(Ring { name: pattern.name, at: event.at, length: period * count, rounds })
  false
}

// Returns, for each event of each call, whether it's a ring that a plain model says is merged.
pub fn merges_in(session: Session) -> List<List<Bool>> {
  var rings = List<Ring>(), merges = List<List<Bool>>()
  for index, call in session.calls {
    // A call gives up skips before it looks at its events, and plans what's left after that.
    given_up =
      (session.schedules.get(index - 1)?.skips else []).filter(skip => skip.request.at < call.now)
    for edit ring in rings {
      ring.rounds.retain(round => given_up.all(skip => skip.request != round))
    }

    merges.push(call.events.map(event => is_merged(event, edit rings, call.now)))
    for omission in session.schedules[index].omissions[given_up.size..] {
      if omission.reason is :merged | :too_late | :canceled { continue }
      for edit ring in rings { ring.rounds.retain(round => round != omission.request) }
    }
  }

  merges
}

pub fn without_last_silence(strengths: [Int]) -> [Int] {
  strengths[..(strengths.find_last_where(strength => strength > 0) else strengths.size - 1) + 1]
}

// Returns what an alert or a round plays from this start. asked has all the rounds of its ring.
fn played_from(start: Duration, request: Request, asked: [Request], motor: Motor) -> List<Int> {
  var strengths = played_alone(request.pattern, motor)
  next = asked.first_where(each => each.pattern == request.pattern and each.at > request.at)
    else return strengths
  while start + strengths.size * 1ms > next.at - motor.min_gap
      and without_last_silence(strengths).size < strengths.size {
    _ = strengths.pop()
  }

  strengths
}

// Returns the plays of these alerts and rounds, which are in the order in which they were asked
// for. It goes on from the strengths that have been felt, a millisecond at a time, and takes those
// of textures when nothing waits. Any that isn't known to be patient tries its wait out first.
pub fn modeled(
  take requests: List<Request>,
  take felt: List<Int>,
  textures: [Int],
  take patient: List<Request>,
  asked: [Request],
  motor: Motor,
) -> List<Play> {
  var plays = List<Play>()
  loop {
    now = felt.size * 1ms
    index = requests.find_min_by(each => (each.at > now, -each.pattern.priority, each.at))
      else return plays
    first = copy requests[index]
    if first.at > now {
      felt.push(textures.get(felt.size) else 0)
      continue
    }

    higher = requests.filter(each => each.pattern.priority > first.pattern.priority)
    strengths = played_from(now, first, asked, motor)
    end = now + strengths.size * 1ms
    if now > deadline_of(first) {
      _ = requests.remove(index)
    } else if higher.all(each => end + motor.min_gap <= each.at)
        and could_follow(first.pattern, felt, motor) {
      plays.push(Play { request: requests.remove(index), start: now, end })
      felt.extend(strengths)
      felt.grow_by(motor.min_gap.ms(), 0)
    } else if patient.has(first) {
      felt.push(0)
    } else if modeled(higher + [first], felt, [], [first], asked, motor)
        .any(play => play.request == first) {
      patient.push(first)
    } else {
      _ = requests.remove(index)
    }
  }
}
