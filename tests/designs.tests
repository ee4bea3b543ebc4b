// One pattern on a motor that has nothing else to play, compared with how it was designed.
import haptics { Motor, Pattern, Step }
import random
import ./support/drawing { random_steps }
import ./support/felt { strength_at }
import ./support/schedules { alone }

// Returns the strength that these steps ask for in each millisecond.
fn sampled(steps: [Step]) -> List<Int> {
  steps.flat_map(step => List.filled(step.length.ms(), Int(step.strength)))
}

// Returns the slowest motor that can play each pulse of a design, and each gap between two of them.
fn slowest_motor_for(design: [Int]) -> Motor {
  var min_pulse = 100ms, min_gap = 100ms
  stretches = design.chunks_by(strength => strength > 0)
  for index, stretch in stretches {
    if stretch[0] > 0 {
      min_pulse = min(min_pulse, stretch.size * 1ms)
    } else if 0 < index < stretches.size - 1 {
      min_gap = min(min_gap, stretch.size * 1ms)
    }
  }

  Motor { drive: :variable, min_pulse, min_gap, max_run: 1h, rest: 100ms }
}

fn is_felt_as(pattern: Pattern, motor: Motor, design: [Int]) -> Bool {
  schedule = alone(pattern, motor)
  schedule.plays[0].end == design.size * 1ms
    and List.filled_by(design.size, ms => strength_at(schedule.changes, ms * 1ms)) == design
}

test "a tick or an alert that the motor can play as designed is played just so" (seed: u64) {
  var rng = random.new(seed)
  steps = random_steps(edit rng, 6, 20)
  design = sampled(steps)
  slowest = slowest_motor_for(design)
  time_on = design.count(strength => strength > 0) * 1ms
  motor = Motor { ..slowest, max_run: max(time_on, slowest.min_pulse) }
  pattern = each(Pattern.alert("alert", steps), Pattern { ..Pattern.click("click"), steps })
  expect is_felt_as(pattern, motor, design)
}

test "so is a texture, in every repeat" (seed: u64) {
  var rng = random.new(seed)
  steps = random_steps(edit rng, 6, 20)

  // The last repeat runs on into a part of another, so that its last pulse isn't a part of one.
  repeat = sampled(steps)
  design = repeat + repeat + repeat + repeat.chunks_by(strength => strength > 0)[0]
  texture = Pattern.texture("texture", steps, design.size * 1ms)
  expect is_felt_as(texture, slowest_motor_for(design), design)
}
