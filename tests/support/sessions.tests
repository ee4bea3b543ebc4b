// Runs a series of calls, and records what the motor would feel. Every length in them is a whole
// number of milliseconds, so the motor is simply sampled once in each.
import haptics { Event, Mixer, Motor, Omission, Play, Request, Schedule }
import ./felt { strength_at }
import ./ring_model { merges_in, requests_of }
import ./texture_model { Texture, apply }

pub data Call { events: List<Event>, now: Duration }

// What came of a session. A play that was cut short is in both plays and omissions.
pub data Session {
  motor: Motor,
  calls: List<Call>,
  schedules: List<Schedule>,
  strengths: List<Int> = [],
  plays: List<Play> = [],
  omissions: List<Omission> = [],
}

// Returns the stretch for which a call's schedule was followed.
pub fn Session.span_of(self, index: Int) -> (Duration, Duration) {
  schedule = @schedules[index]
  ends = schedule.plays.map(play => play.end) + schedule.changes.map(change => change.at)
  (@calls[index].now, @calls.get(index + 1)?.now else (ends.max() else 0s) + 1ms)
}

pub fn run(motor: Motor, calls: [Call]) -> Session {
  var mixer = Mixer.new(motor)
  schedules = calls.map(call => mixer.mix(call.events, call.now))
  var session = Session { motor, calls, schedules }
  session.strengths.grow_to(calls[0].now.ms(), 0)
  for index, schedule in schedules {
    (from, until) = session.span_of(index)
    for ms in from.ms()..until.ms() {
      session.strengths.push(strength_at(schedule.changes, ms * 1ms))
    }

    session.omissions.extend(schedule.omissions)
    session.plays.extend(schedule.plays.filter(play => play.end <= until))
    for omission in schedule.omissions {
      start = omission.start else continue
      session.plays.push(Play { request: omission.request, start, end: omission.at })
    }
  }

  session
}

pub fn is_texture(play: Play) -> Bool { play.request.pattern.kind is :texture(_) }

// Whether a tick or an alert had the motor in this millisecond.
pub fn Session.is_taken(self, ms: Int) -> Bool {
  @plays.any(play => not is_texture(play) and play.start <= ms * 1ms < play.end)
}

// Returns all that a session asks for, with a request for each fade, and for each round of a ring
// that isn't merged.
pub fn requests_in(session: Session) -> List<Request> {
  var requests = List<Request>(), textures = List<Texture>()
  merges = merges_in(session)
  for index, call in session.calls {
    for k, event in call.events {
      asked = requests_of(event)
      requests.extend(if merges[index][k] { asked[..1] } else { asked[..] })
      if apply(edit textures, event, call.now, session.motor) is some(fade) { requests.push(fade) }
    }
  }

  requests
}
