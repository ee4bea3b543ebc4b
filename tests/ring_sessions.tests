// Rings among other feedback on random motors, against their rules and a plain model.
import haptics { Event, Motor, Pattern, Request, Step }
import random
import ./support/drawing { random_calls, random_motor, random_ring, random_session, random_steps }
import ./support/motor_model { could_follow, played_alone }
import ./support/ring_model {
  deadline_of, is_ring, merges_in, modeled, once, requests_of, without_last_silence,
}
import ./support/sessions { Call, is_texture, run }

test "lower feedback never cuts a round, and holds it up for a gap or a rest at most" (seed: u64) {
  var rng = random.new(seed)
  motor = random_motor(edit rng)
  steps = random_steps(edit rng, 3, 20)
  length = played_alone(Pattern.alert("call", steps), motor).size * 1ms

  // The period has room for each round to wait for a rest.
  period = length + motor.rest * 2 + rng.below(100) * 1ms
  ring = Pattern.ring("call", steps, period, rounds: 5)
  var calls = random_calls(edit rng, has_rings: true)
  for edit call in calls { call.events.retain(event => event.action is not :cancel_all) }
  edit call = calls[rng.below(calls.size)]
  asked_at = call.now
  call.events.push(Event.play(ring, asked_at))

  session = run(motor, calls)
  expect not session.omissions.any(omission => omission.request.pattern == ring)
  plays = session.plays.filter(play => play.request.pattern == ring)
  expect plays.map(play => play.request.at) == List.filled_by(5, k => asked_at + period * k)
  for k, play in plays {
    due = play.request.at
    ready = if k == 0 { due + motor.min_gap } else { due }
    expect due <= play.start <= due + motor.rest and play.end == play.start + length
    expect play.start <= ready
      or not could_follow(ring, session.strengths[..play.start.ms() - 1], motor)
  }
}

test "nothing lower starts from a gap before a round is due until it has ended" (seed: u64) {
  session = random_session(seed)
  gap = session.motor.min_gap
  for schedule in session.schedules {
    for round in schedule.plays.filter(play => is_ring(play.request.pattern)) {
      for other in schedule.plays.filter(play => not is_texture(play)) {
        if other.request.pattern.priority < round.request.pattern.priority {
          expect other.end + gap <= round.request.at or round.end + gap <= other.start
        }
      }
    }
  }
}

test "a ring is merged just if one of its name goes on, with a round not omitted" (seed: u64) {
  session = random_session(seed)
  for index, merges in merges_in(session) {
    var expected = List<Request>()
    for k, event in session.calls[index].events {
      if merges[k] { expected.push(requests_of(event)[0]) }
    }

    merged = session.schedules[index].omissions.filter(each => each.reason is :merged)
    expect merged.map(each => each.request).filter(each => is_ring(each.pattern)) == expected
  }
}

test "a warning that's asked for until the motor is free has been felt by then" (seed: u64) {
  var rng = random.new(seed)
  motor = random_motor(edit rng)
  warning = Pattern {
    ..Pattern.ring("warning", random_steps(edit rng, 3, 30), period: 1h, rounds: 1),
    priority: rng.below(3),
    max_delay: rng.below(80) * 1ms,
  }

  var calls = random_calls(edit rng, has_rings: true)
  for edit call in calls {
    call.events.push(Event.play(warning, call.now - rng.below(2) * rng.below(40) * 1ms))
  }

  free_at = run(motor, calls).strengths.size * 1ms + motor.rest
  calls.push(Call { events: [Event.play(warning, free_at)], now: free_at })
  session = run(motor, calls)
  expect session.plays.any(play => {
    play.request.pattern == warning
      and not session.omissions.any(
        each => each.request == play.request and each.start == play.start
      )
  })
}

test "a ring that's alone is on its beat if its pulses end a gap before the next" (seed: u64) {
  var rng = random.new(seed)
  motor = Motor { ..random_motor(edit rng), max_run: 1h }
  steps = random_steps(edit rng, 4, 40) + [Step.on(80, 5ms), Step.off(rng.between(1, 90) * 1ms)]
  design = played_alone(Pattern.alert("call", steps), motor)
  pulses = without_last_silence(design)
  period = pulses.size * 1ms + motor.min_gap + each(0, rng.below(100)) * 1ms
  rounds = rng.between(1, 30)

  ring = Event.play(Pattern.ring("call", steps, period, rounds), 0s)
  session = run(motor, [Call { events: [ring], now: 0s }])
  expect session.plays.map(play => play.start) == List.filled_by(rounds, k => period * k)
  for k, play in session.plays {
    expect without_last_silence(session.strengths[play.start.ms()..play.end.ms()]) == pulses
    whole = design.size * 1ms
    expect play.end - play.start
      == if k < rounds - 1 { min(whole, period - motor.min_gap) } else { whole }
  }
}

test "rings and alerts start when a plain model says" (seed: u64) {
  var rng = random.new(seed)
  motor = random_motor(edit rng)
  var events = List.filled_by(rng.between(2, 7), k => {
    ring = Pattern {
      ..random_ring(edit rng, "{k}"),
      priority: rng.below(6),
      max_delay: rng.below(200) * 1ms,
    }

    Event.play(if rng.below(4) == 0 { once(ring) } else { ring }, rng.below(60) * -1ms)
  })

  requests = events.flat_map(requests_of)
  rumble = Pattern.texture("rumble", random_steps(edit rng, 2, 40), rng.between(1, 900) * 1ms)
  events.push(Event.play(rumble, 0s))
  session = run(motor, [Call { events, now: 0s }])
  expect session.plays.filter(play => not is_texture(play))
    == modeled(requests, [], session.strengths, [], requests, motor)
}

test "the motor isn't blamed for a round that something ahead of it has crowded out" (seed: u64) {
  session = random_session(seed)
  for schedule in session.schedules {
    for skip in schedule.skips.filter(each => each.reason is :motor_not_ready) {
      for play in schedule.plays.filter(each => not is_texture(each)) {
        is_ahead = play.request.at < skip.request.at
          and play.request.pattern.priority >= skip.request.pattern.priority
        expect not is_ahead or play.end + session.motor.min_gap <= deadline_of(skip.request)
      }
    }
  }
}

test "a drag that changes on every frame has no pulse too short between rounds" (seed: u64) {
  var rng = random.new(seed)
  motor = random_motor(edit rng)
  frame = rng.between(1, 16) * 1ms
  var calls = List.filled_by(60, k => {
    drag = Pattern.texture("drag", random_steps(edit rng, 2, 40), frame + motor.min_pulse)
    Call { events: [Event.play(drag, frame * k)], now: frame * k }
  })

  calls[0].events.push(Event.play(random_ring(edit rng, "call"), 0s))
  for stretch in run(motor, calls).strengths.chunks_by(strength => strength > 0) {
    expect stretch[0] == 0 or stretch.size * 1ms >= motor.min_pulse
  }
}
