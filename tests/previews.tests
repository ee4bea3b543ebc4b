// Previews of random sessions, compared with the calls that they stand for.
import haptics { Mixer, Pause, Schedule }
import random
import ./support/drawing { each_kind_of_calls, random_motor }
import ./support/felt { strength_at }
import ./support/sessions { Call, Session, requests_in, run }

// Returns a session that has a call for the events that are due at first, in the order given, and
// one for each later time at which there are events. It returns their preview too.
fn previewed_session(seed: u64) -> (Session, Schedule) {
  var rng = random.new(seed)
  motor = random_motor(edit rng)
  events = each_kind_of_calls(edit rng).flat_map(call => call.events)
  now = each(0, rng.below(400)) * 1ms
  later = events.filter(event => event.at > now).sorted_by(event => event.at)
  calls = [Call { events: events.filter(event => event.at <= now), now }]
    + later.chunks_by(event => event.at).map(batch => Call { events: batch, now: batch[0].at })
  (run(motor, calls), Mixer.new(motor).preview(events, now))
}

test "a preview of a call's events is the schedule that the call returns" (seed: u64) {
  var rng = random.new(seed), mixer = Mixer.new(random_motor(edit rng))
  for call in each_kind_of_calls(edit rng) {
    preview = mixer.preview(call.events, call.now)
    schedule = mixer.mix(call.events, call.now)

    // A preview joins a pause to the one that it carries on, and that has a test of its own.
    expect Schedule { ..preview, pauses: schedule.pauses } == schedule
  }
}

test "a preview is what the same events give one call at a time" (seed: u64) {
  (session, preview) = previewed_session(seed)
  expect preview.plays == session.plays.filter(play => preview.plays.has(play))
  expect preview.omissions == session.omissions
  expect preview.skips == session.schedules[session.schedules.size - 1].skips
  expect preview.plays.size + preview.omissions.size + preview.skips.size
    == requests_in(session).size
  for ms, strength in session.strengths {
    expect strength_at(preview.changes, ms * 1ms) == strength
  }
}

fn paused_at(pauses: [Pause], time: Duration) -> List<Text> {
  current = pauses.filter(pause => pause.from <= time < pause.until)
  current.map(pause => "{pause.texture} {pause.reason.name}").sorted()
}

test "a preview has the pauses of those calls, each in one piece" (seed: u64) {
  (session, preview) = previewed_session(seed)
  for index, schedule in session.schedules {
    (from, until) = session.span_of(index)
    for ms in from.ms()..until.ms() {
      expect paused_at(preview.pauses, ms * 1ms) == paused_at(schedule.pauses, ms * 1ms)
    }
  }

  for pause in preview.pauses {
    expect not preview.pauses.any(next => {
      next.texture == pause.texture and next.reason == pause.reason and next.from == pause.until
    })
  }
}
