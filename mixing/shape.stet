// Adapts a pattern to what one motor can play.
part shape_proofs

import ./motor { Motor, Percent }
import ./pattern { Pattern, Step }
import ./rules { micros_of }
import ./span { Span, end_of_time }
import ./track { Pulse }

// An adapted pattern. Its times count from its start, and it's silent between its pulses.
pub type Shape {
  pub readonly pulses: List<Pulse> = [],
  pub readonly length: Duration = 0s,

  // Where each of the pattern's steps starts. Steps that are played at their mean count as one.
  pub readonly step_starts: List<Duration> = [],
}
  claim @length >= 0s and rules.are_in_order(@pulses)
  claim every pulse in @pulses { pulse.until <= @length and pulse.strength > 0 }
  claim every j in 0..@step_starts.size {
    0s <= @step_starts[j] <= @length and every i in 0..j { @step_starts[i] <= @step_starts[j] }
  }

pub spec fn Shape.strength_at(self, offset: Duration) -> Int {
  rules.pulse_strength_at(@pulses, offset)
}

pub spec fn Shape.end_of_step(self, index: Int) -> Duration {
  @step_starts.get(index + 1) else @length
}

// Whether it takes some time, and each offset in it is in one of its steps.
pub spec fn Shape.is_complete(self) -> Bool {
  @length > 0s and @step_starts.size > 0 and @step_starts[0] == 0s
}

fn Shape.add(edit self, strength: Percent, length: Duration) {
  require length >= 0s
  claim @pulses
    == if strength > 0 and old @length < @length {
      old @pulses + [Pulse { from: old @length, until: @length, strength }]
    } else {
      old @pulses
    }

  claim @extends(old self) and @length == old @length + length and @step_starts == old @step_starts
  claim every time: Duration {
    time < old @length or @strength_at(time) == if time < @length { strength } else { 0 }
  }

  claim @time_on_before(@length)
    == @time_on_before(old @length)
      + if strength > 0 { rules.micros_between(old @length, @length) } else { 0 }

  from = @length
  @length += length
  proof rules.time_on_stops_growing(@pulses, from, @length)
  if strength > 0 and from < @length { @pulses.push(Pulse { from, until: @length, strength }) }
}

// Notes that what's added next is for the pattern's next step.
fn Shape.start_step(edit self) { @step_starts.push(@length) }

// Returns how long the shape is silent at its start.
pub fn Shape.lead_in(self) -> Duration { @pulses.first()?.from else @length }

// Returns how long the shape has been silent at its end.
fn Shape.last_gap(self) -> Duration { @length - (@pulses.last()?.until else 0s) }

// Returns how long the shape runs the motor before it first lets it rest.
pub fn Shape.first_run(self, motor: Motor) -> Duration {
  claim result.micros() == rules.run_ahead(motor, @pulses, 0)

  var total = 0s
  for index, pulse in @pulses {
    invariant 0s <= total <= if index == 0 { 0s } else { @pulses[index - 1].until }
    invariant rules.run_ahead(motor, @pulses, 0)
      == total.micros()
        + if 0 < index < @pulses.size
            and @pulses[index].from - @pulses[index - 1].until >= motor.rest {
              0
            } else {
              rules.run_ahead(motor, @pulses, index)
            }

    if index > 0 and pulse.from - @pulses[index - 1].until >= motor.rest { break }
    total += pulse.until - pulse.from
  }

  total
}

// Returns the pulse or the silence that starts at an offset within the shape.
pub fn Shape.part_at(self, offset: Duration) -> Pulse {
  proved require 0s <= offset < @length
  claim result.from == offset < result.until <= @length
  claim every time: Duration {
    if offset <= time < result.until { @strength_at(time) == result.strength }
  }

  next = @pulses.get(@pulses.partition_point(pulse => pulse.until <= offset))
    else return Pulse { from: offset, until: @length, strength: 0 }

  if offset < next.from { return Pulse { from: offset, until: next.from, strength: 0 } }
  Pulse { ..next, from: offset }
}

pub fn Shape.whole(self) -> Span { Span { from: 0s, until: @length } }

pub fn Shape.step_count(self) -> Int { @step_starts.size }

pub fn Shape.step(self, index: Int) -> Span {
  proved require 0 <= index < @step_starts.size
  claim result.is_within(@whole())

  Span { from: @step_starts[index], until: @step_starts.get(index + 1) else @length }
}

pub fn Shape.step_index_at(self, offset: Duration) -> Int {
  proved require @is_complete() and 0s <= offset < @length
  claim 0 <= result < @step_starts.size and @step_starts[result] <= offset < @end_of_step(result)

  @step_starts.partition_point(start => start <= offset) - 1
}

// Returns the unbroken stretches of a span in which the motor is on, or those in which it's off.
pub fn Shape.runs(self, span: Span, is_on: Bool) -> List<Span> {
  proved require span.is_within(@whole())
  claim @are_runs(result, span, is_on)

  var runs = List<Span>(), from = span.from
  while from < span.until {
    invariant span.from <= from <= span.until
      and @are_runs(runs, Span { ..span, until: from }, is_on)

    part = @part_at(from)
    until = min(part.until, span.until)
    if (part.strength > 0) == is_on {
      if edit runs.last() is some(last) and last.until == from {
        last.until = until
      } else {
        runs.push(Span { from, until })
      }
    }

    from = until
  }

  runs
}

pub spec fn Shape.are_runs(self, runs: [Span], span: Span, is_on: Bool) -> Bool {
  (every j in 0..runs.size {
    span.from <= runs[j].from < runs[j].until <= span.until
      and every i in 0..j { runs[i].until <= runs[j].from }
  })
    and every time: Duration {
      if span.has(time) {
        ((@strength_at(time) > 0) == is_on) == any run in runs { run.has(time) }
      }
    }
}

// Whether it's a single step, in which the motor never changes.
pub fn Shape.is_steady(self) -> Bool {
  proved require @is_complete()

  @step_count() == 1 and @part_at(0s).until == @length
}

// Returns how long this pattern may run the motor between two rests.
pub fn run_limit(pattern: Pattern, motor: Motor) -> Duration {
  match pattern.kind {
    :alert | :ring(_, _) => motor.max_run
    :tick(_) => motor.max_run - motor.alert_reserve
    :texture(_) => motor.max_run - motor.alert_reserve - motor.tick_reserve
  }
}

// Returns a shape that the motor can play in full once it has rested.
pub fn adapt(pattern: Pattern, motor: Motor) -> Shape {
  claim never panics
  claim terminates
  claim result.is_complete() and rules.keeps_design(result, pattern, motor)
  claim if pattern.kind is :texture(_) {
    result.is_texture_of(pattern.steps, motor)
  } else {
    rules.suits_motor(result, motor, run_limit(pattern, motor))
      and rules.is_felt_on_time(result, pattern.steps)
  }

  if pattern.kind is :texture(_) { return adapt_texture(pattern.steps, motor) }
  stretched(pattern.steps, motor, run_limit(pattern, motor))
}

// A texture's rests depend on what else has been played, so they're left until it's played.
pub fn adapt_texture(steps: [Step], motor: Motor) -> Shape {
  proved require steps.size > 0
  claim motor.drive is :variable or rules.keeps_strength(result, steps, motor)
  claim motor.drive is :on_off or result.is_within_steps(steps)

  if motor.drive is :on_off { pulsed(steps, motor) } else { looped(steps, motor) }
}

pub spec fn Shape.is_within_steps(self, steps: [Step]) -> Bool {
  every pulse in @pulses { rules.is_within_steps(pulse.strength, steps) }
}

// Whether this is the shape that any texture with these steps gets.
pub spec fn Shape.is_texture_of(self, steps: [Step], motor: Motor) -> Bool {
  steps.size > 0 and adapt_texture(steps, motor) returns _ and adapt_texture(steps, motor) == self
}

// Adapts a tick or an alert. It stretches pulses and gaps to the motor's minimums, and adds the
// rests that the limit calls for.
fn stretched(steps: [Step], motor: Motor, limit: Duration) -> Shape {
  proved require steps.size > 0 and limit >= motor.min_pulse
  claim result.is_complete() and result.has_added(Shape {}, steps)
  claim rules.suits_motor(result, motor, limit) and rules.is_felt_on_time(result, steps)

  spec first_on = steps.find_where(step => step.strength > 0) else steps.size
  var shape = Shape {}, run_time = 0s, done = 0
  while done < steps.size {
    invariant shape.has_added(Shape {}, steps[..done]) and (done > 0 or run_time == 0s)
    invariant shape.suits_so_far(motor, limit, 0s) and run_time >= 0s
    invariant limit == end_of_time or shape.run_time(motor) <= run_time.micros()
    invariant shape.length == end_of_time
      or if done <= first_on {
        shape.lead_in() == shape.length
          and shape.length.micros() == micros_of(steps[..done])
          and run_time == 0s
      } else {
        shape.pulses.size > 0 and shape.lead_in().micros() == micros_of(steps[..first_on])
      }

    alike = leading_alike(steps[done..])
    done += alike.size
    if alike[0].strength == 0 {
      // A silence at either end isn't between two pulses, and the mixer leaves a gap there anyway.
      is_between = not shape.pulses.is_empty() and done < steps.size
      shape.add_stretched(alike, least: if is_between { motor.min_gap } else { 0s })
      if done == steps.size { break }
      if shape.last_gap() >= motor.rest { run_time = 0s }
      continue
    }

    // Resting in a gap that the pattern already has keeps its pulses whole.
    if run_time > 0s and run_time + max(length_of(alike), motor.min_pulse) > limit {
      shape.add(0, max(motor.rest - shape.last_gap(), 0s))
      run_time = 0s
    }

    run_time += shape.add_burst(alike, motor, limit)
  }

  prove every index in 0..shape.pulses.size {
    rules.run_ahead(motor, shape.pulses, index) <= limit.micros()
  } by {
    run_ahead_fits(motor, shape.pulses, limit, index)
  }

  shape
}

// Returns the first steps, for as long as they're all silent or none is.
fn leading_alike(steps: [Step]) -> [Step] {
  require steps.size > 0
  claim 0 < result.size <= steps.size and result == steps[..result.size]
  claim every step in result { (step.strength > 0) == (steps[0].strength > 0) }

  is_on = steps[0].strength > 0
  steps[..steps.find_where(step => (step.strength > 0) != is_on) else steps.size]
}

// Adds steps as they were designed, and stretches the last of them if they're shorter than least.
fn Shape.add_stretched(edit self, steps: [Step], least: Duration) {
  spec is_silent = steps.all(step => step.strength == 0)

  proved require steps.size > 0
  claim @has_added(old self, steps)
  claim @length.micros()
    == min((old @length).micros() + max(micros_of(steps), least.micros()), end_of_time.micros())
  claim not is_silent or @pulses == old @pulses
  claim every pulse in @pulses {
    (old @pulses).has(pulse) or rules.is_within_steps(pulse.strength, steps)
  }

  for index, step in steps {
    invariant @has_added(old self, steps[..index]) and (not is_silent or @pulses == old @pulses)
    invariant @length.micros()
      == min((old @length).micros() + micros_of(steps[..index]), end_of_time.micros())

    @start_step()
    @add(step.strength, step.length)
  }

  @add(steps[steps.size - 1].strength, max(least - length_of(steps), 0s))
}

// Adds steps that have no silence between them, with a rest after each limit of running. Returns
// the length of the part after the last rest.
fn Shape.add_burst(edit self, steps: [Step], motor: Motor, limit: Duration) -> Duration {
  proved require steps.size > 0 and limit >= motor.min_pulse
  proved require every step in steps { step.strength > 0 }
  proved require @suits_so_far(motor, limit, 0s)
  proved require limit == end_of_time
    or @run_time(motor) <= 0
    or @run_time(motor) + max(micros_of(steps), motor.min_pulse.micros()) <= limit.micros()
  claim @has_added(old self, steps) and @suits_so_far(motor, limit, 0s) and result >= 0s
  claim @lead_in() == (old self).lead_in()
  claim limit == end_of_time
    or @run_time(motor) <= max((old self).run_time(motor), 0) + result.micros()

  // What the motor had already run for, which run_time doesn't count.
  spec carried = max(@run_time(motor), 0)
  var run_time = 0s
  for index, step in steps {
    invariant @has_added(old self, steps[..index]) and @lead_in() == (old self).lead_in()
    invariant @is_in_burst(motor, limit, run_time)
    invariant limit == end_of_time or @run_time(motor) <= carried + run_time.micros()
    invariant run_time.micros() <= micros_of(steps[..index])

    @start_step()
    spec before = self
    var left: Duration = step.length
    while left > 0s {
      invariant @step_starts == before.step_starts and @extends(before)
      invariant 0s <= left <= step.length and @lead_in() == before.lead_in()
      invariant @is_in_burst(motor, limit, run_time)
      invariant limit == end_of_time or @run_time(motor) <= carried + run_time.micros()
      invariant run_time.micros() + left.micros() <= micros_of(steps[..index + 1])
      invariant @length >= before.length + (step.length - left)
      invariant @length == end_of_time
        or @time_on_before(@length)
          == before.time_on_before(before.length) + (step.length - left).micros()

      if run_time == limit {
        @add(0, motor.rest)
        run_time = 0s
      }

      part = min(left, limit - run_time)
      @add(step.strength, part)
      run_time += part
      left -= part
    }
  }

  if run_time >= motor.min_pulse { return run_time }
  @add(steps[steps.size - 1].strength, motor.min_pulse - run_time)
  motor.min_pulse
}

// Adapts a texture for a variable motor. It stretches pulses and gaps to the motor's minimums.
fn looped(steps: [Step], motor: Motor) -> Shape {
  proved require steps.size > 0
  claim result.is_complete() and result.has_added(Shape {}, steps)
  claim result.is_within_steps(steps)

  var shape = Shape {}, done = 0
  while done < steps.size {
    invariant shape.has_added(Shape {}, steps[..done]) and shape.is_within_steps(steps)

    alike = leading_alike(steps[done..])
    shape.add_stretched(alike, least_in_loop(steps, done, done + alike.size, motor))
    done += alike.size
  }

  shape
}

// Returns how long a pulse or a gap of a texture has to be, given the steps that it's made of.
fn least_in_loop(steps: [Step], first: Int, end: Int, motor: Motor) -> Duration {
  proved require 0 <= first < end <= steps.size

  is_on = steps[first].strength > 0
  least = if is_on { motor.min_pulse } else { motor.min_gap }
  ends_are_alike = (steps[0].strength > 0) == (steps[steps.size - 1].strength > 0)
  if not ends_are_alike { return least }

  // The last steps run on into the first, so only the two together have to be long enough. But in
  // the first round, an opening pulse stands alone.
  match (first == 0, end == steps.size) {
    (true, true) => 0s
    (true, false) => if is_on { least } else { 0s }
    (false, true) => if is_on { 0s } else { least - length_of(leading_alike(steps)) }
    (false, false) => least
  }
}

// Adapts a texture for an on-off motor, which can only feel weaker by being on for less of the
// time.
fn pulsed(steps: [Step], motor: Motor) -> Shape {
  proved require steps.size > 0 and motor.drive is :on_off
  claim result.is_complete()
  claim rules.may_be_too_fine(steps, motor)
    or (result.step_starts.size == steps.size
      and every index, step in steps { rules.keeps_step(result, index, step) })
  claim rules.keeps_strength(result, steps, motor)

  var shape = Shape {}
  if can_keep_rhythm(steps, motor) {
    for index, step in steps {
      invariant shape.step_starts.size == index
        and if index == 0 { shape.length == 0s } else { shape.is_complete() }
      invariant every i in 0..index { rules.keeps_step(shape, i, steps[i]) }
      invariant every i in 0..index {
        not rules.has_room(steps[i], motor) or rules.gets_share(shape, i, steps[i])
      }

      shape.start_step()
      proof room_is_a_cycle(step, motor)
      if step.length >= shortest_cycle(step.strength, motor) {
        shape.add_cycles(step, motor)
      } else {
        shape.add_one_pulse(step, next: steps[(index + 1) % steps.size], motor)
      }
    }
  } else {
    shape.start_step()
    shape.add_mean_cycle(mean_strength(steps), motor)
  }

  shape
}

fn can_keep_rhythm(steps: [Step], motor: Motor) -> Bool {
  proved require motor.drive is :on_off
  claim result == not rules.is_played_at_mean(steps, motor)

  prove every step in steps {
    (step.length >= shortest_cycle(step.strength, motor)) == rules.has_room(step, motor)
  } by {
    room_is_a_cycle(step, motor)
  }

  // Without a silence, steps that are too short to pulse would add up to a motor that's always on.
  has_silence = steps.any(step => step.strength == 0)
  steps.all(step => {
    step.length >= shortest_cycle(step.strength, motor)
      or (has_silence and step.strength > 0 and step.length >= motor.min_pulse)
  })
}

// Returns the shortest pulse and gap in which the motor is on for this percentage of the time.
fn shortest_cycle(strength: Percent, motor: Motor) -> Duration {
  if strength == 0 { return motor.min_gap }
  if strength == 100 { return motor.min_pulse }
  for_pulse = (motor.min_pulse.micros() * 100).ceil_div(strength)
  for_gap = (motor.min_gap.micros() * 100).ceil_div(100 - strength)
  (max(for_pulse, for_gap) * 1us).round_up(1ms)
}

// Fills a step with as many cycles as fit, which has to be at least one.
fn Shape.add_cycles(edit self, step: Step, motor: Motor) {
  proved require step.length >= shortest_cycle(step.strength, motor)
  claim @extends(old self)
    and @length == old @length + step.length
    and @step_starts == old @step_starts
  claim step.strength > 0 or every time: Duration { time < old @length or @strength_at(time) == 0 }
  claim @length == end_of_time
    or rules.is_share(@time_on_since(old self), step.strength, step.length)

  if step.strength is 0 | 100 { return @add(step.strength, step.length) }

  var count = step.length / shortest_cycle(step.strength, motor)
  proof cycles_fit(step, motor, count)

  // Gaps that came to nothing would join some of the pulses, and leave them uneven.
  if motor.min_gap == 0s {
    silence = step.length - share_of(step.length, step.strength, least: 0s)
    count = min(count, max(silence / 1ms, 1))
  }

  time_on = share_of(step.length, step.strength, least: motor.min_pulse * count)
  time_off = step.length - time_on

  // The gaps go in reverse, so that their rounding doesn't add to the pulses'.
  pulses = spread(time_on, count, least: motor.min_pulse)
  gaps = spread(time_off, count, least: motor.min_gap)
  for done in 0..count {
    spec so_far = micros_in(pulses[..done]) + micros_in(gaps[count - done..])

    invariant @extends(old self) and @step_starts == old @step_starts
    invariant @length.micros() == min((old @length).micros() + so_far, end_of_time.micros())
    invariant @length == end_of_time or @time_on_since(old self) == micros_in(pulses[..done])

    @add(step.strength, pulses[done])
    @add(0, gaps[count - 1 - done])
  }
}

// Cuts a total into parts that differ by a millisecond at most, with the longer ones spread evenly
// from the first on. They're whole milliseconds if the total and least are.
fn spread(total: Duration, count: Int, least: Duration) -> List<Duration> {
  proved require 1 <= count <= 1h / 1ms and least >= 0s and least * count <= total <= 1h
  claim result.size == count and micros_in(result) == total.micros()
  claim every part in result { part >= least }

  shortest = max((total / count).round_down(1ms), least)
  spare = total - shortest * count
  prove 0s <= spare <= 1h
  prove (spare * count).micros() == spare.micros() * count
  var parts = List<Duration>(), given = 0s
  for done in 0..count {
    invariant 0s <= given <= spare and (done < count or given == spare)
    invariant given.micros() <= (spare.micros() * done / count).round_up(1000)
    invariant micros_in(parts) == shortest.micros() * done + given.micros()

    prove spare.micros() * done / count <= spare.micros() * (done + 1) / count
    due = min((spare * (done + 1) / count).round_up(1ms), spare)
    parts.push(shortest + (due - given))
    given = due
  }

  parts
}

// Adds the one cycle that repeats for a texture that's played at its mean strength.
fn Shape.add_mean_cycle(edit self, strength: Percent, motor: Motor) {
  proved require @length == 0s
  claim rules.is_near(self, strength) and @step_starts == old @step_starts
  claim @length >= shortest_cycle(strength, motor)

  var cycle = shortest_cycle(strength, motor)
  if strength is 0 | 100 { return @add(strength, cycle) }

  // Rounding costs the pulse under a millisecond, which is under 2 points of a cycle of 50 ms.
  while share_of(cycle, strength, least: motor.min_pulse) * 100 < cycle * (strength - 2) {
    decreases 50 - cycle.ms()
    invariant shortest_cycle(strength, motor) <= cycle <= max(shortest_cycle(strength, motor), 51ms)
    invariant motor.min_pulse.micros() * 100 <= cycle.micros() * strength

    cycle += 1ms
  }

  pulse = share_of(cycle, strength, least: motor.min_pulse)
  @add(strength, pulse)
  @add(0, cycle - pulse)
}

// Adds a step that no cycle fits in. A silent step after it is always long enough to be its gap.
fn Shape.add_one_pulse(edit self, step: Step, next: Step, motor: Motor) {
  proved require step.length >= motor.min_pulse
  claim @extends(old self)
    and @length == old @length + step.length
    and @step_starts == old @step_starts

  pulse = share_of(step.length, step.strength, least: motor.min_pulse)
  gap = step.length - pulse

  // Cutting the pulse to make room isn't always possible, and moving the next would break the beat.
  if next.strength > 0 and gap < motor.min_gap { return @add(step.strength, step.length) }

  @add(step.strength, pulse)
  @add(0, gap)
}

// Returns a strength's share of a length, or least if that's longer. Many drivers count in
// milliseconds, and would round finer times up or down as they liked.
fn share_of(length: Duration, strength: Percent, least: Duration) -> Duration {
  max((length * strength / 100).round_down(1ms), least)
}

// This rounds up, so that a faint texture doesn't become silence.
fn mean_strength(steps: [Step]) -> Percent {
  proved require steps.size > 0
  claim (result == 0) == steps.all(step => step.strength == 0)
  claim result == rules.mean_of(steps)

  var weighted: i128 = 0, total: i128 = 0
  for index, step in steps {
    invariant 0 <= weighted <= total * 100 and index <= total <= index * 3_600_000_000
    invariant (weighted == 0) == steps[..index].all(each => each.strength == 0)
    invariant total == micros_of(steps[..index])
    invariant weighted == steps[..index].sum(each => each.strength * each.length.micros())

    weighted += step.strength * step.length.micros()
    total += step.length.micros()
  }

  Int((weighted + total - 1) / total)
}

fn length_of(steps: [Step]) -> Duration {
  claim result.micros() == min(micros_of(steps), end_of_time.micros())

  var total = 0s
  for step in steps { total += step.length }
  total
}
