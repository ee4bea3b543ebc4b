// The terms and lemmas that show a tick or an alert to suit the motor.
part of shape

// For how many microseconds the motor has run since its last rest, at the shape's end.
spec fn Shape.run_time(self, motor: Motor) -> Int {
  if @length == end_of_time or @last_gap() >= motor.rest {
    0
  } else {
    rules.run_time(motor, @pulses)
  }
}

// Whether the shape so far suits the motor, provided that its last pulse goes on for owed.
spec fn Shape.suits_so_far(self, motor: Motor, limit: Duration, owed: Duration) -> Bool {
  rules.keeps_min_gap(motor, @pulses)
    and (@pulses.is_empty()
      or @length == end_of_time
      or @last_gap() == 0s
      or @last_gap() >= motor.min_gap)
    and (limit == end_of_time or runs_within(motor, @pulses, limit))
    and every index, pulse in @pulses {
      if rules.follows_gap(@pulses, index) {
        pulse.from + motor.min_pulse <= @length + owed and every time: Duration {
          if pulse.from <= time < min(pulse.from + motor.min_pulse, @length) {
            @strength_at(time) > 0
          }
        }
      }
    }
}

// Whether the shape suits the motor so far, part of the way through steps that have no silence.
spec fn Shape.is_in_burst(self, motor: Motor, limit: Duration, run_time: Duration) -> Bool {
  0s <= run_time <= limit
    and @suits_so_far(motor, limit, max(motor.min_pulse - run_time, 0s))
    and if run_time == 0s {
      @suits_so_far(motor, limit, 0s)
    } else {
      @length == end_of_time or (@pulses.size > 0 and @last_gap() == 0s)
    }
}

spec fn runs_within(motor: Motor, pulses: [Pulse], limit: Duration) -> Bool {
  pulses.is_empty()
    or (rules.run_time(motor, pulses) <= limit.micros()
      and runs_within(motor, pulses[..pulses.size - 1], limit))
}

// A run that fits the limit when it's counted from its start also does when it's counted from its
// end.
proof fn run_ahead_fits(motor: Motor, pulses: [Pulse], limit: Duration, index: Int) {
  require rules.are_in_order(pulses), 0 <= index < pulses.size
  require limit == end_of_time or runs_within(motor, pulses, limit)
  decreases pulses.size - index

  spec length = rules.micros_between(pulses[index].from, pulses[index].until)
  claim limit == end_of_time
    or rules.run_time(motor, pulses[..index + 1]) - length + rules.run_ahead(motor, pulses, index)
      <= limit.micros()
  claim pulses[index].from.micros() + rules.run_ahead(motor, pulses, index) <= end_of_time.micros()
  claim rules.run_ahead(motor, pulses, index) <= limit.micros()

  run_time_is_not_negative(motor, pulses[..index])
  if index + 1 < pulses.size { run_ahead_fits(motor, pulses, limit, index + 1) }
}

proof fn run_time_is_not_negative(motor: Motor, pulses: [Pulse]) {
  require every pulse in pulses { pulse.from < pulse.until }
  claim rules.run_time(motor, pulses) >= 0
}
