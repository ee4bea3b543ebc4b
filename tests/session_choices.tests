// What the mixer chooses in random sessions, where the claims would allow it more than one answer.
import haptics { Event, Motor, Pattern, Request, Step }
import random
import ./support/drawing { each_kind_of_calls, random_motor, random_session }
import ./support/felt { strength_at }
import ./support/motor_model { could_follow, played_alone, run_time_after, scaled, unreserved }
import ./support/ring_model { deadline_of, merges_in, requests_of }
import ./support/sessions { Session, is_texture, run }
import ./support/texture_model { Texture, apply, follow, is_renewed_by }

// Returns the strength in each millisecond before until, if no call came after this one.
fn Session.planned(self, index: Int, until: Duration) -> List<Int> {
  now = @calls[index].now.ms()
  changes = @schedules[index].changes
  List.filled_by(until.ms(), ms => {
    if ms < now { @strengths[ms] } else { strength_at(changes, ms * 1ms) }
  })
}

// Returns when the gap ends that follows what ticks and alerts had played before this call.
fn Session.first_turn(self, index: Int) -> Duration {
  now = @calls[index].now
  played = @plays.filter(play => not is_texture(play) and play.start < now)
  max(now, played.map(play => min(play.end, now) + @motor.min_gap).max() else now)
}

// Whether this call keeps a time from textures. A tick or an alert has it from a gap before it's
// due until a gap after it ends, and a round that's left out has the gap before it's due.
fn Session.is_kept(self, index: Int, time: Duration) -> Bool {
  (schedule, gap) = (@schedules[index], @motor.min_gap)
  time < @first_turn(index)
    or schedule.plays.any(
      play => not is_texture(play) and play.request.at - gap <= time < play.end + gap
    )
    or schedule.skips.any(skip => skip.request.at - gap <= time < skip.request.at)
}

test "a tick or an alert only waits for its turn, a gap or a rest that it needs" (seed: u64) {
  session = random_session(seed)
  motor = session.motor
  for index, schedule in session.schedules {
    var turn = session.first_turn(index)
    for play in schedule.plays.filter(each => not is_texture(each)) {
      // It may have made way for a higher round, though that was then left out.
      follows_skip = schedule.skips.any(skip => {
        skip.request.at == play.start
          and skip.request.pattern.priority > play.request.pattern.priority
      })

      if play.start > max(turn, play.request.at) and not follows_skip {
        sooner = session.planned(index, play.start - 1ms)
        expect not could_follow(play.request.pattern, sooner, motor)
      }

      turn = play.end + motor.min_gap
    }
  }
}

fn is_canceled_by(event: Event, pattern: Pattern) -> Bool {
  event.action is :cancel_all or event.action == :cancel(pattern.name)
}

test "a cancel ends just the requests that it names and that came before it" (seed: u64) {
  session = random_session(seed)
  var held = List<Request>(), textures = List<Texture>()
  merges = merges_in(session)
  for index, call in session.calls {
    var canceled = List<Request>()
    for k, event in call.events {
      // A fade is only ended by canceling everything.
      fades = textures.filter(each => each.is_fade and event.action is not :cancel_all)
      ended = held.filter(
        each => is_canceled_by(event, each.pattern) and not fades.any(fade => fade.request == each)
      )
      held.retain(each => not ended.has(each))
      canceled.append(ended)
      if apply(edit textures, event, call.now, session.motor) is some(fade) { held.push(fade) }
      if merges[index][k] { continue }

      for request in requests_of(event).filter(each => call.now <= deadline_of(each)) {
        held.retain(each => not is_renewed_by(request.pattern, each.pattern))
        held.push(request)
      }
    }

    schedule = session.schedules[index]
    reported = schedule.omissions.filter(omission => omission.reason is :canceled)
    expect reported.map(omission => omission.request) == canceled

    (_, until) = session.span_of(index)
    held = schedule.plays.filter(play => play.end > until).map(play => play.request)
    held.append(schedule.skips.map(skip => skip.request).filter(round => round.at >= until))
  }
}

// The rest use a variable motor and textures of one strength, which have no place to keep.
fn steady_session(seed: u64) -> Session {
  var rng = random.new(seed), calls = each_kind_of_calls(edit rng)
  for edit call in calls {
    for edit event in call.events {
      if edit event.action is :play(pattern) and pattern.kind is :texture(_) {
        pattern.steps = [Step.on(rng.between(1, 100), rng.between(1, 40) * 1ms)]
      }
    }
  }

  run(Motor { ..random_motor(edit rng), drive: :variable }, calls)
}

test "a tick or an alert has its own strength, and a quarter of the leading texture's" (seed: u64) {
  session = steady_session(seed)
  full_range = Motor { ..session.motor, min_strength: 1, max_strength: 100 }
  var textures = List<Texture>()
  for index, call in session.calls {
    follow(edit textures, call, session.motor)
    (from, until) = session.span_of(index)
    for play in session.schedules[index].plays.filter(each => not is_texture(each)) {
      for offset, own in played_alone(play.request.pattern, full_range) {
        time = play.start + offset * 1ms
        if own == 0 or not (from <= time < until) { continue }

        beneath = textures.first_where(each => each.end > time)?.level_at(time) else 0
        expect session.strengths[time.ms()] == scaled(min(own + beneath / 4, 100), session.motor)
      }
    }
  }
}

test "the leading texture is felt at its strength, unless a pause truly says why" (seed: u64) {
  session = steady_session(seed)
  motor = session.motor
  var textures = List<Texture>()
  for index, call in session.calls {
    follow(edit textures, call, session.motor)
    schedule = session.schedules[index]
    (from, until) = session.span_of(index)
    for ms in from.ms()..until.ms() {
      time = ms * 1ms
      for rank, texture in textures.filter(each => each.end > time) {
        reasons = schedule.pauses
          .filter(
            pause => pause.texture == texture.request.pattern.name
              and pause.from <= time < pause.until
          )
          .map(pause => pause.reason)

        past = session.strengths[..ms]
        if rank > 0 {
          expect reasons == [:outranked]
        } else if session.is_kept(index, time) {
          expect reasons == [:lowered]
        } else if session.strengths[ms] > 0 {
          expect reasons.is_empty()
          expect session.strengths[ms] == scaled(texture.level_at(time), motor)
        } else if reasons == [:too_short] {
          requests =
            schedule.plays.map(play => play.request) + schedule.skips.map(skip => skip.request)
          stops = requests.map(request => request.at - motor.min_gap).filter(stop => stop > time)
          end = min(texture.end, stops.min() else texture.end)
          expect end - time < motor.min_pulse and (past.last() else 0) == 0
        } else {
          time_left = unreserved(motor) - run_time_after(past, motor)
          is_in_gap = past.last_items(motor.min_gap.ms()).any(strength => strength > 0)
          expect reasons == [:motor_not_ready] and (is_in_gap or time_left < motor.min_pulse)
        }
      }
    }
  }
}
