// Fades in random sessions, judged against their rules and a plain model.
import haptics { Event, Mixer, Motor, Pattern, Schedule }
import random
import ./support/drawing { random_calls, random_motor, random_session, random_steps, with_fades }
import ./support/felt { strength_at }
import ./support/motor_model { scaled }
import ./support/sessions { Call, Session, is_texture, run }
import ./support/texture_model { Texture, faded, follow }

fn strongest(pattern: Pattern) -> Int { pattern.steps.map(step => step.strength).max() else 0 }

test "the textures that play are those of the model, fades and all" (seed: u64) {
  session = random_session(seed)
  var textures = List<Texture>()
  for index, call in session.calls {
    follow(edit textures, call, session.motor)
    plays = session.schedules[index].plays.filter(is_texture)
    expect plays.map(play => (play.request, play.end))
      == textures.map(each => (each.request, each.end))
  }
}

// One texture, whose steps keep changing, is asked for and canceled in quick succession.
fn fickle_session(seed: u64) -> Session {
  var rng = random.new(seed), now = 0s
  motor = Motor { ..random_motor(edit rng), drive: :variable }
  calls = List.filled_by(30, _ => {
    now += rng.below(if rng.below(4) == 0 { 60 } else { 4 }) * 1ms
    texture = Pattern.texture("drag", random_steps(edit rng, 3, 20), rng.between(1, 99) * 1ms)
    Call { events: List.filled(rng.below(2), Event.play(texture, now)), now }
  })

  run(motor, with_fades(edit rng, calls))
}

test "a canceled texture is never stronger than its steps, and is over within its fade" (
  seed: u64,
) {
  session = fickle_session(seed)
  var latest: Pattern? = none, canceled_at: Duration? = none
  for index, call in session.calls {
    for event in call.events {
      if event.action is :play(pattern) {
        latest = pattern
        canceled_at = none
      } else {
        canceled_at = canceled_at else call.now
      }
    }

    pattern = latest else continue
    start = canceled_at else continue
    changes = session.schedules[index].changes
    expect changes.all(change => change.strength <= scaled(strongest(pattern), session.motor))
    expect changes.last()?.at == call.now
      or changes.all(change => change.at <= start + pattern.fade)
  }
}

test "a fade is the texture as it would have gone on, at each part's share" (seed: u64) {
  var rng = random.new(seed)
  motor = Motor { ..random_motor(edit rng), drive: :variable }
  full_range = Motor { ..motor, min_strength: 1, max_strength: 100 }
  fade = rng.between(1, rng.between(1, 300)) * 1ms
  texture = Pattern.texture("engine", random_steps(edit rng, 4, 40), 200ms, fade: fade)
  first = Event.play(texture, 0s)
  at = rng.between(1, 199) * 1ms

  fading = Mixer.new(motor).preview([first, Event.cancel("engine", at)], 0s)
  renewal = Event.play(Pattern { ..texture, kind: :texture(fade) }, at)
  renewed = Mixer.new(full_range).preview([first, renewal], 0s)
  expect fading.pauses == renewed.pauses
  for ms in 0..=fade.ms() {
    level = faded(strength_at(renewed.changes, at + ms * 1ms), fade, elapsed: ms * 1ms)
    expect strength_at(fading.changes, at + ms * 1ms)
      == if level == 0 { 0 } else { scaled(level, motor) }
  }
}

fn without_fades(take schedule: Schedule) -> Schedule {
  for edit play in schedule.plays { play.request.pattern.fade = 0s }
  for edit omission in schedule.omissions { omission.request.pattern.fade = 0s }
  for edit skip in schedule.skips { skip.request.pattern.fade = 0s }
  schedule
}

test "a fade changes nothing on an on-off motor, or on anything but a texture" (seed: u64) {
  var rng = random.new(seed)
  motor = random_motor(edit rng)
  plain = random_calls(edit rng, has_rings: true)
  var calls = copy plain
  for edit call in calls {
    for edit event in call.events {
      if edit event.action is :play(pattern)
          and (motor.drive is :on_off or pattern.kind is not :texture(_)) {
        pattern.fade = 100ms
      }
    }
  }

  expect run(motor, calls).schedules.map(each => without_fades(each)) == run(motor, plain).schedules
}
