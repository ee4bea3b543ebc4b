// Adapts a texture for a variable motor.
part of shape

// Stretches pulses and gaps to the motor's minimums.
fn looped(steps: [Step], motor: Motor) -> Shape {
  proved require steps.size > 0
  claim result.is_complete() and result.has_added(Shape {}, steps)
  claim result.is_within_steps(steps)

  var shape = Shape {}, done = 0
  while done < steps.size {
    invariant shape.has_added(Shape {}, steps[..done]) and shape.is_within_steps(steps)

    alike = leading_alike(steps[done..])
    shape.add_stretched(alike, least_in_loop(steps, done, done + alike.size, motor))
    done += alike.size
  }

  shape
}

// Returns how long a pulse or a gap of a texture has to be, given the steps that it's made of.
fn least_in_loop(steps: [Step], first: Int, end: Int, motor: Motor) -> Duration {
  proved require 0 <= first < end <= steps.size

  is_on = steps[first].strength > 0
  least = if is_on { motor.min_pulse } else { motor.min_gap }
  ends_are_alike = (steps[0].strength > 0) == (steps[steps.size - 1].strength > 0)
  if not ends_are_alike { return least }

  // The last steps run on into the first, so only the two together have to be long enough. But in
  // the first repeat, an opening pulse stands alone.
  match (first == 0, end == steps.size) {
    (true, true) => 0s
    (true, false) => if is_on { least } else { 0s }
    (false, true) => if is_on { 0s } else { least - length_of(leading_alike(steps)) }
    (false, false) => least
  }
}
