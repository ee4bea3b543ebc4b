// A plain model of a motor's strength and running time, with a strength for each millisecond.
import haptics { Motor, Pattern }
import ./felt { strength_at }
import ./ring_model { once }
import ./schedules { alone }

pub fn scaled(level: Int, motor: Motor) -> Int {
  motor.min_strength + (motor.max_strength - motor.min_strength) * level / 100
}

pub fn unreserved(motor: Motor) -> Duration {
  motor.max_run - motor.alert_reserve - motor.tick_reserve
}

// Returns the strength in each millisecond of a pattern that has the motor to itself.
pub fn played_alone(pattern: Pattern, motor: Motor) -> List<Int> {
  schedule = alone(once(pattern), motor)
  List.filled_by(schedule.plays[0].end.ms(), ms => strength_at(schedule.changes, ms * 1ms))
}

// Returns for how long the motor has run since its last rest, once it has played these strengths.
pub fn run_time_after(strengths: [Int], motor: Motor) -> Duration {
  var on_for = 0s
  for stretch in reverse strengths.chunks_by(strength => strength > 0) {
    if stretch[0] > 0 {
      on_for += stretch.size * 1ms
    } else if stretch.size * 1ms >= motor.rest {
      break
    }
  }

  on_for
}

// Whether the motor could play a tick or an alert straight after these strengths.
pub fn could_follow(pattern: Pattern, before: [Int], motor: Motor) -> Bool {
  limit = motor.max_run - if pattern.kind is :tick(_) { motor.alert_reserve } else { 0s }
  var strengths = copy before
  for stretch in played_alone(pattern, motor).chunks_by(strength => strength > 0) {
    strengths.extend(stretch)
    if stretch[0] > 0 and run_time_after(strengths, motor) > limit { return false }
  }

  before.last_items(motor.min_gap.ms()).all(strength => strength == 0)
}
