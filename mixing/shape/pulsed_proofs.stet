// The terms and lemmas that show a pulsed texture to get its share of the time.
part of shape

spec fn Shape.time_on_since(self, earlier: Shape) -> Int {
  @time_on_before(@length) - @time_on_before(earlier.length)
}

spec fn micros_in(lengths: [Duration]) -> Int { lengths.sum(length => length.micros()) }

// If a step has room for so many cycles, its share has room for their pulses, and the rest for
// their gaps.
proof fn cycles_fit(step: Step, motor: Motor, count: Int) {
  spec cycle = shortest_cycle(step.strength, motor).micros()
  spec length = step.length.micros()

  require 0 < step.strength < 100, count == length / cycle

  claim 0 <= count <= 1h / 1ms
  claim motor.min_pulse.micros() * count * 100 <= length * step.strength
  claim motor.min_gap.micros() * count * 100 <= length * (100 - step.strength)

  prove motor.min_pulse.micros() * 100 <= cycle * step.strength
  prove motor.min_gap.micros() * 100 <= cycle * (100 - step.strength)
  prove cycle * count <= length
}

// A step has room for a pulse and a gap just if it's as long as the shortest cycle.
proof fn room_is_a_cycle(step: Step, motor: Motor) {
  spec micros = step.length.ms() * 1000
  spec pulse = motor.min_pulse.micros() * 100
  spec gap = motor.min_gap.micros() * 100

  claim (step.length >= shortest_cycle(step.strength, motor)) == rules.has_room(step, motor)

  if 0 < step.strength < 100 {
    // The cycle is rounded up to milliseconds, so only the step's whole milliseconds count.
    prove (step.length >= shortest_cycle(step.strength, motor))
      == (micros >= max(pulse.ceil_div(step.strength), gap.ceil_div(100 - step.strength)))

    is_at_least_quotient(micros, pulse, step.strength)
    is_at_least_quotient(micros, gap, 100 - step.strength)
  }
}

proof fn is_at_least_quotient(number: Int, dividend: Int, divisor: Int) {
  require divisor > 0
  claim (number >= dividend.ceil_div(divisor)) == (number * divisor >= dividend)
}
