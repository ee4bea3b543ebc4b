// Adapts a tick or an alert, for either kind of motor.
part of shape

// Stretches pulses and gaps to the motor's minimums, and adds the rests that the limit calls for.
fn stretched(steps: [Step], motor: Motor, limit: Duration) -> Shape {
  proved require steps.size > 0 and limit >= motor.min_pulse
  claim result.is_complete() and result.has_added(Shape {}, steps)
  claim rules.suits_motor(result, motor, limit) and rules.is_felt_on_time(result, steps)

  spec first_on = steps.find_where(step => step.strength > 0) else steps.size
  var shape = Shape {}, run_time = 0s, done = 0
  while done < steps.size {
    invariant shape.has_added(Shape {}, steps[..done]) and (done > 0 or run_time == 0s)
    invariant shape.suits_so_far(motor, limit, 0s) and run_time >= 0s
    invariant limit == end_of_time or shape.run_time(motor) <= run_time.micros()
    invariant shape.length == end_of_time
      or if done <= first_on {
        shape.lead_in() == shape.length
          and shape.length.micros() == micros_of(steps[..done])
          and run_time == 0s
      } else {
        shape.pulses.size > 0 and shape.lead_in().micros() == micros_of(steps[..first_on])
      }

    alike = leading_alike(steps[done..])
    done += alike.size
    if alike[0].strength == 0 {
      // A silence at either end isn't between two pulses, and the mixer leaves a gap there anyway.
      is_between = not shape.pulses.is_empty() and done < steps.size
      shape.add_stretched(alike, least: if is_between { motor.min_gap } else { 0s })
      if done == steps.size { break }
      if shape.last_gap() >= motor.rest { run_time = 0s }
      continue
    }

    // Resting in a gap that the pattern already has keeps its pulses whole.
    if run_time > 0s and run_time + max(length_of(alike), motor.min_pulse) > limit {
      shape.add(0, max(motor.rest - shape.last_gap(), 0s))
      run_time = 0s
    }

    run_time += shape.add_burst(alike, motor, limit)
  }

  prove every index in 0..shape.pulses.size {
    rules.run_ahead(motor, shape.pulses, index) <= limit.micros()
  } by {
    run_ahead_fits(motor, shape.pulses, limit, index)
  }

  shape
}

// Adds steps that have no silence between them, with a rest after each limit of running. Returns
// the length of the part after the last rest.
fn Shape.add_burst(edit self, steps: [Step], motor: Motor, limit: Duration) -> Duration {
  proved require steps.size > 0 and limit >= motor.min_pulse
  proved require every step in steps { step.strength > 0 }
  proved require @suits_so_far(motor, limit, 0s)
  proved require limit == end_of_time
    or @run_time(motor) <= 0
    or @run_time(motor) + max(micros_of(steps), motor.min_pulse.micros()) <= limit.micros()
  claim @has_added(old self, steps) and @suits_so_far(motor, limit, 0s) and result >= 0s
  claim @lead_in() == (old self).lead_in()
  claim limit == end_of_time
    or @run_time(motor) <= max((old self).run_time(motor), 0) + result.micros()

  // What the motor had already run for, which run_time doesn't count.
  spec carried = max(@run_time(motor), 0)
  var run_time = 0s
  for index, step in steps {
    invariant @has_added(old self, steps[..index]) and @lead_in() == (old self).lead_in()
    invariant @is_in_burst(motor, limit, run_time)
    invariant limit == end_of_time or @run_time(motor) <= carried + run_time.micros()
    invariant run_time.micros() <= micros_of(steps[..index])

    @start_step()
    spec before = self
    var left: Duration = step.length
    while left > 0s {
      invariant @step_starts == before.step_starts and @extends(before)
      invariant 0s <= left <= step.length and @lead_in() == before.lead_in()
      invariant @is_in_burst(motor, limit, run_time)
      invariant limit == end_of_time or @run_time(motor) <= carried + run_time.micros()
      invariant run_time.micros() + left.micros() <= micros_of(steps[..index + 1])
      invariant @length >= before.length + (step.length - left)
      invariant @length == end_of_time
        or @time_on_before(@length)
          == before.time_on_before(before.length) + (step.length - left).micros()

      if run_time == limit {
        @add(0, motor.rest)
        run_time = 0s
      }

      part = min(left, limit - run_time)
      @add(step.strength, part)
      run_time += part
      left -= part
    }
  }

  if run_time >= motor.min_pulse { return run_time }
  @add(steps[steps.size - 1].strength, motor.min_pulse - run_time)
  motor.min_pulse
}
