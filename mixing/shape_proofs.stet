// The terms and lemmas for a shape that's still being built.
part of shape

// Whether this is the earlier shape, with nothing changed before that one's end.
spec fn Shape.extends(self, earlier: Shape) -> Bool {
  @length >= earlier.length
    and earlier.step_starts.is_prefix_of(@step_starts)
    and every time: Duration {
      (time >= earlier.length or @strength_at(time) == earlier.strength_at(time))
        and (time > earlier.length or @time_on_before(time) == earlier.time_on_before(time))
    }
}

spec fn Shape.time_on_before(self, time: Duration) -> Int { rules.time_on_before(@pulses, time) }

spec fn Shape.time_on_since(self, earlier: Shape) -> Int {
  @time_on_before(@length) - @time_on_before(earlier.length)
}

// Whether this is the earlier shape, followed by these steps in full.
spec fn Shape.has_added(self, earlier: Shape, steps: [Step]) -> Bool {
  first = earlier.step_starts.size
  @extends(earlier)
    and @step_starts.size == first + steps.size
    and (@step_starts.get(first) else @length) == earlier.length
    and every index, step in steps {
      rules.keeps_step(self, first + index, step)
        and rules.plays_step_in_full(self, first + index, step)
    }
}

// For how many microseconds the motor has run since its last rest, at the shape's end.
spec fn Shape.run_time(self, motor: Motor) -> Int {
  if @length == end_of_time or @last_gap() >= motor.rest {
    0
  } else {
    rules.run_time(motor, @pulses)
  }
}

// Whether the shape so far suits the motor, provided that its last pulse goes on for owed.
spec fn Shape.suits_so_far(self, motor: Motor, limit: Duration, owed: Duration) -> Bool {
  rules.keeps_min_gap(motor, @pulses)
    and (@pulses.is_empty()
      or @length == end_of_time
      or @last_gap() == 0s
      or @last_gap() >= motor.min_gap)
    and (limit == end_of_time or runs_within(motor, @pulses, limit))
    and every index, pulse in @pulses {
      if rules.follows_gap(@pulses, index) {
        pulse.from + motor.min_pulse <= @length + owed and every time: Duration {
          if pulse.from <= time < min(pulse.from + motor.min_pulse, @length) {
            @strength_at(time) > 0
          }
        }
      }
    }
}

// Whether the shape suits the motor so far, part of the way through steps that have no silence.
spec fn Shape.is_in_burst(self, motor: Motor, limit: Duration, run_time: Duration) -> Bool {
  0s <= run_time <= limit
    and @suits_so_far(motor, limit, max(motor.min_pulse - run_time, 0s))
    and if run_time == 0s {
      @suits_so_far(motor, limit, 0s)
    } else {
      @length == end_of_time or (@pulses.size > 0 and @last_gap() == 0s)
    }
}

spec fn runs_within(motor: Motor, pulses: [Pulse], limit: Duration) -> Bool {
  pulses.is_empty()
    or (rules.run_time(motor, pulses) <= limit.micros()
      and runs_within(motor, pulses[..pulses.size - 1], limit))
}

// A run that fits the limit when it's counted from its start also does when it's counted from its
// end.
proof fn run_ahead_fits(motor: Motor, pulses: [Pulse], limit: Duration, index: Int) {
  require rules.are_in_order(pulses), 0 <= index < pulses.size
  require limit == end_of_time or runs_within(motor, pulses, limit)
  decreases pulses.size - index

  spec length = rules.micros_between(pulses[index].from, pulses[index].until)
  claim limit == end_of_time
    or rules.run_time(motor, pulses[..index + 1]) - length + rules.run_ahead(motor, pulses, index)
      <= limit.micros()
  claim pulses[index].from.micros() + rules.run_ahead(motor, pulses, index) <= end_of_time.micros()
  claim rules.run_ahead(motor, pulses, index) <= limit.micros()

  run_time_is_not_negative(motor, pulses[..index])
  if index + 1 < pulses.size { run_ahead_fits(motor, pulses, limit, index + 1) }
}

proof fn run_time_is_not_negative(motor: Motor, pulses: [Pulse]) {
  require every pulse in pulses { pulse.from < pulse.until }
  claim rules.run_time(motor, pulses) >= 0
}

spec fn micros_in(lengths: [Duration]) -> Int { lengths.sum(length => length.micros()) }

// If a step has room for so many cycles, its share has room for their pulses, and the rest for
// their gaps.
proof fn cycles_fit(step: Step, motor: Motor, count: Int) {
  spec cycle = shortest_cycle(step.strength, motor).micros()
  spec length = step.length.micros()

  require 0 < step.strength < 100, count == length / cycle

  claim 0 <= count <= 1h / 1ms
  claim motor.min_pulse.micros() * count * 100 <= length * step.strength
  claim motor.min_gap.micros() * count * 100 <= length * (100 - step.strength)

  prove motor.min_pulse.micros() * 100 <= cycle * step.strength
  prove motor.min_gap.micros() * 100 <= cycle * (100 - step.strength)
  prove cycle * count <= length
}

// A step has room for a pulse and a gap just if it's as long as the shortest cycle.
proof fn room_is_a_cycle(step: Step, motor: Motor) {
  spec micros = step.length.ms() * 1000
  spec pulse = motor.min_pulse.micros() * 100
  spec gap = motor.min_gap.micros() * 100

  claim (step.length >= shortest_cycle(step.strength, motor)) == rules.has_room(step, motor)

  if 0 < step.strength < 100 {
    // The cycle is rounded up to milliseconds, so only the step's whole milliseconds count.
    prove (step.length >= shortest_cycle(step.strength, motor))
      == (micros >= max(pulse.ceil_div(step.strength), gap.ceil_div(100 - step.strength)))

    is_at_least_quotient(micros, pulse, step.strength)
    is_at_least_quotient(micros, gap, 100 - step.strength)
  }
}

proof fn is_at_least_quotient(number: Int, dividend: Int, divisor: Int) {
  require divisor > 0
  claim (number >= dividend.ceil_div(divisor)) == (number * divisor >= dividend)
}
