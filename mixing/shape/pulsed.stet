// Adapts a texture for an on-off motor, which can only feel weaker by being on for less of the
// time.
part of shape

fn pulsed(steps: [Step], motor: Motor) -> Shape {
  proved require steps.size > 0 and motor.drive is :on_off
  claim result.is_complete()
  claim rules.may_be_too_fine(steps, motor)
    or (result.step_starts.size == steps.size
      and every index, step in steps { rules.keeps_step(result, index, step) })
  claim rules.keeps_strength(result, steps, motor)

  var shape = Shape {}
  if can_keep_rhythm(steps, motor) {
    for index, step in steps {
      invariant shape.step_starts.size == index
        and if index == 0 { shape.length == 0s } else { shape.is_complete() }
      invariant every i in 0..index { rules.keeps_step(shape, i, steps[i]) }
      invariant every i in 0..index {
        not rules.has_room(steps[i], motor) or rules.gets_share(shape, i, steps[i])
      }

      shape.start_step()
      proof room_is_a_cycle(step, motor)
      if step.length >= shortest_cycle(step.strength, motor) {
        shape.add_cycles(step, motor)
      } else {
        shape.add_one_pulse(step, next: steps[(index + 1) % steps.size], motor)
      }
    }
  } else {
    shape.start_step()
    shape.add_mean_cycle(mean_strength(steps), motor)
  }

  shape
}

fn can_keep_rhythm(steps: [Step], motor: Motor) -> Bool {
  proved require motor.drive is :on_off
  claim result == not rules.is_played_at_mean(steps, motor)

  prove every step in steps {
    (step.length >= shortest_cycle(step.strength, motor)) == rules.has_room(step, motor)
  } by {
    room_is_a_cycle(step, motor)
  }

  // Without a silence, steps that are too short to pulse would add up to a motor that's always on.
  has_silence = steps.any(step => step.strength == 0)
  steps.all(step => {
    step.length >= shortest_cycle(step.strength, motor)
      or (has_silence and step.strength > 0 and step.length >= motor.min_pulse)
  })
}

// Returns the shortest pulse and gap in which the motor is on for this percentage of the time.
fn shortest_cycle(strength: Percent, motor: Motor) -> Duration {
  if strength == 0 { return motor.min_gap }
  if strength == 100 { return motor.min_pulse }
  for_pulse = (motor.min_pulse.micros() * 100).ceil_div(strength)
  for_gap = (motor.min_gap.micros() * 100).ceil_div(100 - strength)
  (max(for_pulse, for_gap) * 1us).round_up(1ms)
}

// Fills a step with as many cycles as fit, which has to be at least one.
fn Shape.add_cycles(edit self, step: Step, motor: Motor) {
  proved require step.length >= shortest_cycle(step.strength, motor)
  claim @extends(old self)
    and @length == old @length + step.length
    and @step_starts == old @step_starts
  claim step.strength > 0 or every time: Duration { time < old @length or @strength_at(time) == 0 }
  claim @length == end_of_time
    or rules.is_share(@time_on_since(old self), step.strength, step.length)

  if step.strength is 0 | 100 { return @add(step.strength, step.length) }

  var count = step.length / shortest_cycle(step.strength, motor)
  proof cycles_fit(step, motor, count)

  // Gaps that came to nothing would join some of the pulses, and leave them uneven.
  if motor.min_gap == 0s {
    silence = step.length - share_of(step.length, step.strength, least: 0s)
    count = min(count, max(silence / 1ms, 1))
  }

  time_on = share_of(step.length, step.strength, least: motor.min_pulse * count)
  time_off = step.length - time_on

  // The gaps go in reverse, so that their rounding doesn't add to the pulses'.
  pulses = spread(time_on, count, least: motor.min_pulse)
  gaps = spread(time_off, count, least: motor.min_gap)
  for done in 0..count {
    spec so_far = micros_in(pulses[..done]) + micros_in(gaps[count - done..])

    invariant @extends(old self) and @step_starts == old @step_starts
    invariant @length.micros() == min((old @length).micros() + so_far, end_of_time.micros())
    invariant @length == end_of_time or @time_on_since(old self) == micros_in(pulses[..done])

    @add(step.strength, pulses[done])
    @add(0, gaps[count - 1 - done])
  }
}

// Cuts a total into parts that differ by a millisecond at most, with the longer ones spread evenly
// from the first on. They're whole milliseconds if the total and least are.
fn spread(total: Duration, count: Int, least: Duration) -> List<Duration> {
  proved require 1 <= count <= 1h / 1ms and least >= 0s and least * count <= total <= 1h
  claim result.size == count and micros_in(result) == total.micros()
  claim every part in result { part >= least }

  shortest = max((total / count).round_down(1ms), least)
  spare = total - shortest * count
  prove 0s <= spare <= 1h
  prove (spare * count).micros() == spare.micros() * count
  var parts = List<Duration>(), given = 0s
  for done in 0..count {
    invariant 0s <= given <= spare and (done < count or given == spare)
    invariant given.micros() <= (spare.micros() * done / count).round_up(1000)
    invariant micros_in(parts) == shortest.micros() * done + given.micros()

    due = min((spare * (done + 1) / count).round_up(1ms), spare)
    parts.push(shortest + (due - given))
    given = due
  }

  parts
}

// Adds the one cycle that repeats for a texture that's played at its mean strength.
fn Shape.add_mean_cycle(edit self, strength: Percent, motor: Motor) {
  proved require @length == 0s
  claim rules.is_near(self, strength) and @step_starts == old @step_starts
  claim @length >= shortest_cycle(strength, motor)

  var cycle = shortest_cycle(strength, motor)
  if strength is 0 | 100 { return @add(strength, cycle) }

  // Rounding costs the pulse under a millisecond, which is under 2 points of a cycle of 50 ms.
  while share_of(cycle, strength, least: motor.min_pulse) * 100 < cycle * (strength - 2) {
    decreases 50 - cycle.ms()
    invariant shortest_cycle(strength, motor) <= cycle <= max(shortest_cycle(strength, motor), 51ms)
    invariant motor.min_pulse.micros() * 100 <= cycle.micros() * strength

    cycle += 1ms
  }

  pulse = share_of(cycle, strength, least: motor.min_pulse)
  @add(strength, pulse)
  @add(0, cycle - pulse)
}

// Adds a step that no cycle fits in. A silent step after it is always long enough to be its gap.
fn Shape.add_one_pulse(edit self, step: Step, next: Step, motor: Motor) {
  proved require step.length >= motor.min_pulse
  claim @extends(old self)
    and @length == old @length + step.length
    and @step_starts == old @step_starts

  pulse = share_of(step.length, step.strength, least: motor.min_pulse)
  gap = step.length - pulse

  // Cutting the pulse to make room isn't always possible, and moving the next would break the beat.
  if next.strength > 0 and gap < motor.min_gap { return @add(step.strength, step.length) }

  @add(step.strength, pulse)
  @add(0, gap)
}

// Returns a strength's share of a length, or least if that's longer. Many drivers count in
// milliseconds, and would round finer times up or down as they liked.
fn share_of(length: Duration, strength: Percent, least: Duration) -> Duration {
  max((length * strength / 100).round_down(1ms), least)
}

// This rounds up, so that a faint texture doesn't become silence.
fn mean_strength(steps: [Step]) -> Percent {
  proved require steps.size > 0
  claim (result == 0) == steps.all(step => step.strength == 0)
  claim result == rules.mean_of(steps)

  var weighted: i128 = 0, total: i128 = 0
  for index, step in steps {
    invariant 0 <= weighted <= total * 100 and index <= total <= index * 3_600_000_000
    invariant (weighted == 0) == steps[..index].all(each => each.strength == 0)
    invariant total == micros_of(steps[..index])
    invariant weighted == steps[..index].sum(each => each.strength * each.length.micros())

    weighted += step.strength * step.length.micros()
    total += step.length.micros()
  }

  Int((weighted + total - 1) / total)
}
