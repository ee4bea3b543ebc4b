// The motor's limits: its running time, its reserves, and its shortest pulse and gap.
part of rules

// For how many microseconds the motor has run since its last rest, as the last of these pulses
// ends.
pub spec fn run_time(motor: Motor, pulses: [Pulse]) -> Int {
  last = pulses.last() else return 0
  earlier = pulses[..pulses.size - 1]
  length = micros_between(last.from, last.until)
  previous = earlier.last() else return length
  if micros_between(previous.until, last.from) >= motor.rest.micros() { return length }
  run_time(motor, earlier) + length
}

// When the motor was last turned on, if it plays these pulses.
pub spec fn last_turned_on(pulses: [Pulse]) -> Duration? {
  last = try pulses.last()
  earlier = pulses[..pulses.size - 1]
  if earlier.last()?.until == last.from { last_turned_on(earlier) } else { last.from }
}

pub spec fn keeps_running_limit(motor: Motor, pulses: [Pulse]) -> Bool {
  pulses.is_empty()
    or (run_time(motor, pulses) <= motor.max_run.micros()
      and keeps_running_limit(motor, pulses[..pulses.size - 1]))
}

pub proof fn prefix_keeps_limit(motor: Motor, pulses: [Pulse], size: Int) {
  require keeps_running_limit(motor, pulses), 0 <= size <= pulses.size
  claim keeps_running_limit(motor, pulses[..size])
}

// The running time that's in neither reserve, which is all that a texture may use.
pub spec fn unreserved(motor: Motor) -> Duration {
  motor.max_run - motor.alert_reserve - motor.tick_reserve
}

// For how many microseconds these pulses run the motor from the start of one until the next rest.
pub spec fn run_ahead(motor: Motor, pulses: [Pulse], index: Int) -> Int {
  decreases max(pulses.size - index, 0)
  claim result >= 0

  pulse = pulses.get(index) else return 0
  length = max(micros_between(pulse.from, pulse.until), 0)
  next = pulses.get(index + 1) else return length
  if micros_between(pulse.until, next.from) >= motor.rest.micros() { return length }
  length + run_ahead(motor, pulses, index + 1)
}

// Whether each of these pulses either runs on from the one before, or leaves a gap that can be
// felt.
pub spec fn keeps_min_gap(motor: Motor, pulses: [Pulse]) -> Bool {
  every i in 1..pulses.size {
    pulses[i].from == pulses[i - 1].until
      or micros_between(pulses[i - 1].until, pulses[i].from) >= motor.min_gap.micros()
  }
}

// Whether the motor is off just before this one of the pulses.
pub spec fn follows_gap(pulses: [Pulse], index: Int) -> Bool {
  0 <= index < pulses.size and (index == 0 or pulses[index - 1].until < pulses[index].from)
}

// Whether a rested motor can play a shape as it stands, with at most limit of running between
// rests.
pub spec fn suits_motor(shape: Shape, motor: Motor, limit: Duration) -> Bool {
  keeps_min_gap(motor, shape.pulses) and every index, pulse in shape.pulses {
    run_ahead(motor, shape.pulses, index) <= limit.micros()
      and (not follows_gap(shape.pulses, index) or every time: Duration {
        if pulse.from <= time < pulse.from + motor.min_pulse { shape.strength_at(time) > 0 }
      })
  }
}
