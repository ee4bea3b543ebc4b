// What the mixer chooses in random sessions, where the claims would allow it more than one answer.
import haptics { Event, Mixer, Motor, Pattern }
import ./harness { Session, is_texture, random_session, strength_at }

// Returns the strength in each millisecond before until, if no call came after this one.
fn Session.planned(self, index: Int, until: Duration) -> List<Int> {
  now = @calls[index].now.ms()
  changes = @schedules[index].changes
  List.filled_by(until.ms(), ms => {
    if ms < now { @strengths[ms] } else { strength_at(changes, ms * 1ms) }
  })
}

// Returns the strength in each millisecond of a pattern that has the motor to itself.
fn played_alone(pattern: Pattern, motor: Motor) -> List<Int> {
  alone = Mixer.new(motor).preview([Event.play(pattern, 0s)], 0s)
  List.filled_by(alone.plays[0].end.ms(), ms => strength_at(alone.changes, ms * 1ms))
}

// Returns for how long the motor has run since its last rest, once it has played these strengths.
fn run_time_after(strengths: [Int], motor: Motor) -> Duration {
  var on_for = 0s
  for stretch in reverse strengths.chunks_by(strength => strength > 0) {
    if stretch[0] > 0 {
      on_for += stretch.size * 1ms
    } else if stretch.size * 1ms >= motor.rest {
      break
    }
  }

  on_for
}

// Whether the motor could play a tick or an alert straight after these strengths.
fn could_follow(pattern: Pattern, before: [Int], motor: Motor) -> Bool {
  limit = motor.max_run - if pattern.kind is :alert { 0s } else { motor.alert_reserve }
  var strengths = copy before
  for stretch in played_alone(pattern, motor).chunks_by(strength => strength > 0) {
    strengths.extend(stretch)
    if stretch[0] > 0 and run_time_after(strengths, motor) > limit { return false }
  }

  before.last_items(motor.min_gap.ms()).all(strength => strength == 0)
}

test "a tick or an alert only waits for its turn, a gap or a rest that it needs" (seed: u64) {
  session = random_session(seed)
  motor = session.motor
  for index, schedule in session.schedules {
    now = session.calls[index].now
    played = session.plays.filter(play => not is_texture(play) and play.start < now)
    var turn = max(now, played.map(play => min(play.end, now) + motor.min_gap).max() else now)
    for play in schedule.plays.filter(each => not is_texture(each)) {
      if play.start > turn {
        sooner = session.planned(index, play.start - 1ms)
        expect not could_follow(play.request.pattern, sooner, motor)
      }

      turn = play.end + motor.min_gap
    }
  }
}
