// Adapts a pattern to what one motor can play. There are three ways, and each has a file: a tick or
// an alert is stretched, and a texture is looped on a variable motor and pulsed on an on-off one.
// This file chooses among them, and has what the first two share.
part of shape

// Returns how long this pattern may run the motor between two rests.
pub fn run_limit(pattern: Pattern, motor: Motor) -> Duration {
  match pattern.kind {
    :alert | :ring(_, _) => motor.max_run
    :tick(_) => motor.max_run - motor.alert_reserve
    :texture(_) => motor.max_run - motor.alert_reserve - motor.tick_reserve
  }
}

// Returns a shape that the motor can play in full once it has rested.
pub fn adapt(pattern: Pattern, motor: Motor) -> Shape {
  claim never panics
  claim terminates
  claim result.is_complete() and rules.keeps_design(result, pattern, motor)
  claim if pattern.kind is :texture(_) {
    result.is_texture_of(pattern.steps, motor)
  } else {
    rules.suits_motor(result, motor, run_limit(pattern, motor))
      and rules.is_felt_on_time(result, pattern.steps)
  }

  if pattern.kind is :texture(_) { return adapt_texture(pattern.steps, motor) }
  stretched(pattern.steps, motor, run_limit(pattern, motor))
}

// A texture's rests depend on what else has been played, so they're left until it's played.
pub fn adapt_texture(steps: [Step], motor: Motor) -> Shape {
  proved require steps.size > 0
  claim motor.drive is :variable or rules.keeps_strength(result, steps, motor)
  claim motor.drive is :on_off or result.is_within_steps(steps)

  if motor.drive is :on_off { pulsed(steps, motor) } else { looped(steps, motor) }
}

pub spec fn Shape.is_within_steps(self, steps: [Step]) -> Bool {
  every pulse in @pulses { rules.is_within_steps(pulse.strength, steps) }
}

// Whether this is the shape that any texture with these steps gets.
pub spec fn Shape.is_texture_of(self, steps: [Step], motor: Motor) -> Bool {
  steps.size > 0 and adapt_texture(steps, motor) returns _ and adapt_texture(steps, motor) == self
}

// Returns the first steps, for as long as they're all silent or none is.
fn leading_alike(steps: [Step]) -> [Step] {
  require steps.size > 0
  claim 0 < result.size <= steps.size and result == steps[..result.size]
  claim every step in result { (step.strength > 0) == (steps[0].strength > 0) }

  is_on = steps[0].strength > 0
  steps[..steps.find_where(step => (step.strength > 0) != is_on) else steps.size]
}

// Adds steps as they were designed, and stretches the last of them if they're shorter than least.
fn Shape.add_stretched(edit self, steps: [Step], least: Duration) {
  spec is_silent = steps.all(step => step.strength == 0)

  proved require steps.size > 0
  claim @has_added(old self, steps)
  claim @length.micros()
    == min((old @length).micros() + max(micros_of(steps), least.micros()), end_of_time.micros())
  claim not is_silent or @pulses == old @pulses
  claim every pulse in @pulses {
    (old @pulses).has(pulse) or rules.is_within_steps(pulse.strength, steps)
  }

  for index, step in steps {
    invariant @has_added(old self, steps[..index]) and (not is_silent or @pulses == old @pulses)
    invariant @length.micros()
      == min((old @length).micros() + micros_of(steps[..index]), end_of_time.micros())

    @start_step()
    @add(step.strength, step.length)
  }

  @add(steps[steps.size - 1].strength, max(least - length_of(steps), 0s))
}

fn length_of(steps: [Step]) -> Duration {
  claim result.micros() == min(micros_of(steps), end_of_time.micros())

  var total = 0s
  for step in steps { total += step.length }
  total
}
