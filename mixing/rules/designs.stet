// What a shape keeps of its pattern's design: the steps, and on an on-off motor their strength.
part of rules

pub spec fn micros_of(steps: [Step]) -> Int { steps.sum(step => step.length.micros()) }

// Whether a shape has each of a pattern's steps, in order.
pub spec fn keeps_design(shape: Shape, pattern: Pattern, motor: Motor) -> Bool {
  is_texture = pattern.kind is :texture(_)
  (is_texture and may_be_too_fine(pattern.steps, motor))
    or (shape.step_starts.size == pattern.steps.size and every index, step in pattern.steps {
      keeps_step(shape, index, step)
        and ((is_texture and motor.drive is :on_off) or plays_step_in_full(shape, index, step))
    })
}

// Whether a shape's step at this index is what was designed: no shorter, and silent if it was.
pub spec fn keeps_step(shape: Shape, index: Int, step: Step) -> Bool {
  0 <= index < shape.step_starts.size
    and shape.step_starts[index] + step.length <= shape.end_of_step(index)
    and (step.strength > 0 or every time: Duration {
      if shape.step_starts[index] <= time < shape.end_of_step(index) {
        shape.strength_at(time) == 0
      }
    })
}

// Whether the motor is on for all of a step's designed length, even if rests have been put into it.
pub spec fn plays_step_in_full(shape: Shape, index: Int, step: Step) -> Bool {
  0 <= index < shape.step_starts.size
    and (step.strength == 0
      or shape.length == end_of_time
      or time_on_before(shape.pulses, shape.end_of_step(index))
        >= time_on_before(shape.pulses, shape.step_starts[index]) + step.length.micros())
}

// Whether a shape's first pulse comes as soon as it was designed to.
pub spec fn is_felt_on_time(shape: Shape, steps: [Step]) -> Bool {
  first = steps.find_where(step => step.strength > 0) else return true
  shape.length == end_of_time or shape.pulses.first()?.from.micros() == micros_of(steps[..first])
}

pub spec fn is_within_steps(strength: Int, steps: [Step]) -> Bool {
  strength == 0 or any step in steps { strength <= step.strength }
}

// Whether a motor is too coarse for a texture's steps, which are then played at their mean
// strength.
pub spec fn may_be_too_fine(steps: [Step], motor: Motor) -> Bool {
  motor.drive is :on_off
    and (steps.all(step => step.strength > 0)
      or steps.any(
        step => step.length < if step.strength > 0 { motor.min_pulse } else { motor.min_gap }
      ))
}

// Whether a step's whole milliseconds have room for a pulse and a gap at its strength. A silent
// step only needs the gap, and a solid one the pulse.
pub spec fn has_room(step: Step, motor: Motor) -> Bool {
  if step.strength == 0 { return step.length >= motor.min_gap }
  if step.strength == 100 { return step.length >= motor.min_pulse }
  micros = step.length.ms() * 1000
  micros * step.strength >= motor.min_pulse.micros() * 100
    and micros * (100 - step.strength) >= motor.min_gap.micros() * 100
}

pub spec fn is_played_at_mean(steps: [Step], motor: Motor) -> Bool {
  may_be_too_fine(steps, motor) and any step in steps { not has_room(step, motor) }
}

// Whether an on-off motor that plays this shape gives a texture the strength that was asked for.
pub spec fn keeps_strength(shape: Shape, steps: [Step], motor: Motor) -> Bool {
  if is_played_at_mean(steps, motor) { return is_near(shape, mean_of(steps)) }
  every index, step in steps { not has_room(step, motor) or gets_share(shape, index, step) }
}

// Whether this many microseconds are a strength's share of a length, or under a millisecond less.
pub spec fn is_share(time_on: Int, strength: Int, length: Duration) -> Bool {
  time_on * 100 <= length.micros() * strength < (time_on + 1000) * 100
}

// Whether the motor is on for a step's share of the time, in a shape's step at this index.
pub spec fn gets_share(shape: Shape, index: Int, step: Step) -> Bool {
  start = shape.step_starts.get(index) else return false
  end = shape.end_of_step(index)
  time_on = time_on_before(shape.pulses, end) - time_on_before(shape.pulses, start)
  shape.length == end_of_time
    or (end == start + step.length and is_share(time_on, step.strength, step.length))
}

// The steps' mean strength, rounded up.
pub spec fn mean_of(steps: [Step]) -> Int {
  steps.sum(step => step.strength * step.length.micros()).ceil_div(max(micros_of(steps), 1))
}

// Whether a shape is on for this percentage of its length, or for up to 2 points less.
pub spec fn is_near(shape: Shape, percent: Int) -> Bool {
  length = shape.length.micros()
  length * (percent - 2) <= time_on_before(shape.pulses, shape.length) * 100 <= length * percent
}
