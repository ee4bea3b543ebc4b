// The rules that any session has to keep, judged from outside by what the motor would feel.
import haptics { Change, Event, Mixer, Motor, Pattern, Schedule }
import random
import ./support/drawing { each_kind_of_calls, random_motor, random_session, random_steps }
import ./support/felt { strength_at }
import ./support/ring_model { deadline_of, once }
import ./support/schedules { alone }
import ./support/sessions { Call, is_texture, requests_in, run }
import ./support/texture_model { Texture, follow }

test "the motor keeps to its strengths and its running time" (seed: u64) {
  session = random_session(seed)
  motor = session.motor
  var on_for = 0s, off_for: Duration = motor.rest
  for strength in session.strengths {
    if strength == 0 {
      off_for += 1ms
      continue
    }

    expect motor.min_strength <= strength <= motor.max_strength
    expect motor.drive is :variable or strength == motor.max_strength
    if off_for >= motor.rest { on_for = 0s }
    on_for += 1ms
    off_for = 0s
    expect on_for <= motor.max_run
  }
}

test "every schedule starts now, is in order and ends with the motor off" (seed: u64) {
  session = random_session(seed)
  for index, schedule in session.schedules {
    changes = schedule.changes
    expect changes[0].at == session.calls[index].now and changes.last()?.strength == 0
    for i in 1..changes.size {
      expect changes[i - 1].at < changes[i].at and changes[i - 1].strength != changes[i].strength
    }
  }
}

test "no gap is too short, and nor is a pulse unless an event came during it" (seed: u64) {
  session = random_session(seed)
  var end = 0s
  for stretch in session.strengths.chunks_by(strength => strength > 0) {
    start = end
    end += stretch.size * 1ms
    if stretch[0] > 0 {
      was_changed =
        session.calls.any(call => start < call.now <= end and not call.events.is_empty())
      expect end - start >= session.motor.min_pulse or was_changed
    } else if start > 0s and end.ms() < session.strengths.size {
      expect end - start >= session.motor.min_gap
    }
  }
}

test "each request is played to its end or omitted, exactly once, and starts in time" (seed: u64) {
  session = random_session(seed)
  var open = requests_in(session)
  never_started =
    session.omissions.filter(omission => omission.start is none).map(each => each.request)
  skipped = session.schedules[session.schedules.size - 1].skips.map(skip => skip.request)
  for request in session.plays.map(play => play.request) + never_started + skipped {
    _ = open.swap_remove(open.find(request) else panic("it was reported twice"))
  }

  expect open.is_empty()
  for play in session.plays {
    expect play.request.at <= play.start <= deadline_of(play.request)
  }
}

test "a tick or an alert has the rhythm that it would have alone, gaps and all" (seed: u64) {
  session = random_session(seed)
  for play in session.plays.filter(each => not is_texture(each)) {
    by_itself = alone(once(play.request.pattern), session.motor)
    for ms in play.start.ms()..play.end.ms() {
      own = strength_at(by_itself.changes, ms * 1ms - play.start)
      expect (session.strengths[ms] > 0) == (own > 0) and session.strengths[ms] >= own
    }
  }
}

test "an alert is at least as long as it was designed, in its gaps and in its pulses" (seed: u64) {
  var rng = random.new(seed)
  motor = random_motor(edit rng)
  steps = random_steps(edit rng, 6, 40)
  alert = Event.play(Pattern.alert("alert", steps), 0s)
  session = run(motor, [Call { events: [alert], now: 0s }])

  // Taking out what was added has to leave the design: it's a subsequence of what's felt.
  var felt = 0
  for step in steps {
    for _ in 0..step.length.ms() {
      while (session.strengths[felt] > 0) != (step.strength > 0) { felt += 1 }
      felt += 1
    }
  }

  expect felt <= session.plays[0].end.ms()
}

test "the motor only runs for something that's said to be playing" (seed: u64) {
  session = random_session(seed)
  for ms, strength in session.strengths {
    expect strength == 0 or session.plays.any(play => play.start <= ms * 1ms < play.end)
  }
}

test "a texture is felt as it would be alone, except in its pauses" (seed: u64) {
  session = random_session(seed)
  tireless = Motor { ..session.motor, max_run: 1h }
  var textures = List<Texture>()
  for index, schedule in session.schedules {
    follow(edit textures, session.calls[index], session.motor)
    (from, until) = session.span_of(index)
    for play in schedule.plays.filter(is_texture) {
      // A renewal or a fade takes its rhythm from an earlier request, and has a test of its own.
      pattern = play.request.pattern
      if session.omissions.any(o => o.reason is :renewed and o.at == play.start) { continue }
      if textures.any(each => each.is_fade and each.request == play.request) { continue }

      by_itself = Mixer.new(tireless).preview([Event.play(pattern, play.start)], play.start)
      pauses = (schedule.pauses + by_itself.pauses).filter(pause => pause.texture == pattern.name)
      for ms in from.ms()..min(until, play.end).ms() {
        if pauses.any(pause => pause.from <= ms * 1ms < pause.until) { continue }
        expect session.strengths[ms] == strength_at(by_itself.changes, ms * 1ms)
      }
    }
  }
}

test "ticks of one name keep their spacing" (seed: u64) {
  session = random_session(seed)
  ticks = session.plays.filter(play => play.request.pattern.kind is :tick(_))
  for first in ticks {
    :tick(spacing) = first.request.pattern.kind else continue
    for second in ticks.filter(play => play.request.pattern.name == first.request.pattern.name) {
      expect not (first.start < second.start < first.start + spacing)
    }
  }
}

// A call without events only omits the rounds that were left out, and whose due time has passed.
fn expect_same_skips(before: Schedule, after: Schedule, now: Duration) {
  passed = before.skips.filter(skip => skip.request.at < now)
  expect after.omissions.map(each => (each.request, each.reason))
    == passed.map(each => (each.request, each.reason))
  expect after.skips.map(skip => skip.request)
    == before.skips[passed.size..].map(skip => skip.request)
}

test "a call without events changes nothing" (seed: u64) {
  session = random_session(seed)
  for index in 1..session.calls.size {
    call = session.calls[index]
    if not call.events.is_empty() { continue }

    (before, after) = (session.schedules[index - 1], session.schedules[index])
    expect_same_skips(before, after, call.now)
    expect after.plays == before.plays.filter(play => play.end > call.now)
    expect after.changes[0].strength == strength_at(before.changes, call.now)
    expect after.changes[1..] == before.changes.filter(change => change.at > call.now)
  }
}

test "after everything is canceled the motor stays off" (seed: u64) {
  var rng = random.new(seed), mixer = Mixer.new(random_motor(edit rng))
  calls = each_kind_of_calls(edit rng).first_items(rng.between(1, 40))
  for call in calls { _ = mixer.mix(call.events, call.now) }

  now = calls[calls.size - 1].now + rng.below(20) * 1ms
  expect mixer.cancel_all(now).changes == [Change { at: now, strength: 0 }]
  expect mixer.mix([], now + 1ms).changes == [Change { at: now + 1ms, strength: 0 }]
}

test "lower feedback holds up a warning for a rest at most, and never cuts it" (seed: u64) {
  var rng = random.new(seed)
  motor = random_motor(edit rng)
  warning = Pattern.alert("warning", random_steps(edit rng, 4, 30))
  var calls = each_kind_of_calls(edit rng)
  for edit call in calls { call.events.retain(event => event.action is :play(_)) }
  edit call = calls[rng.below(calls.size)]
  call.events.push(Event.play(warning, call.now))

  session = run(motor, calls)
  expect not session.omissions.any(omission => omission.request.pattern == warning)
  play = session.plays.first_where(each => each.request.pattern == warning) else panic("it's lost")
  expect play.start - play.request.at <= motor.rest
}

// A real clock doesn't count in whole milliseconds, and a motor's figures needn't either.
test "odd microseconds neither stop the mixer nor unsettle its plan" (seed: u64) {
  var rng = random.new(seed)
  base = random_motor(edit rng)
  var mixer = Mixer.new(Motor {
    ..base,
    min_pulse: base.min_pulse + rng.below(500) * 1us,
    min_gap: base.min_gap + rng.below(500) * 1us,
    max_run: base.max_run + rng.between(500, 999) * 1us,
    rest: base.rest + rng.below(500) * 1us,
  })

  var now = 0s
  for call in each_kind_of_calls(edit rng) {
    now = max(now, call.now) + rng.below(1000) * 1us
    before = mixer.mix(call.events, now)
    now += rng.below(3000) * 1us
    after = mixer.mix([], now)
    expect_same_skips(before, after, now)
    expect after.changes[0].strength == strength_at(before.changes, now)
    expect after.changes[1..] == before.changes.filter(change => change.at > now)
  }
}
