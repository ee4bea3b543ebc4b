// A pattern as one motor plays it. shape/adapt.stet makes one.
part shape/adapt, shape/looped, shape/pulsed, shape/pulsed_proofs
part shape/stretched, shape/stretched_proofs

import ./motor { Motor, Percent }
import ./pattern { Pattern, Step }
import ./rules { micros_of }
import ./span { Span, end_of_time }
import ./track { Pulse }

// An adapted pattern. Its times count from its start, and it's silent between its pulses.
pub type Shape {
  pub readonly pulses: List<Pulse> = [],
  pub readonly length: Duration = 0s,

  // Where each of the pattern's steps starts. Steps that are played at their mean count as one.
  pub readonly step_starts: List<Duration> = [],
}
  claim @length >= 0s and rules.are_in_order(@pulses)
  claim every pulse in @pulses { pulse.until <= @length and pulse.strength > 0 }
  claim every j in 0..@step_starts.size {
    0s <= @step_starts[j] <= @length and every i in 0..j { @step_starts[i] <= @step_starts[j] }
  }

pub spec fn Shape.strength_at(self, offset: Duration) -> Int {
  rules.pulse_strength_at(@pulses, offset)
}

pub spec fn Shape.end_of_step(self, index: Int) -> Duration {
  @step_starts.get(index + 1) else @length
}

// Whether it takes some time, and each offset in it is in one of its steps.
pub spec fn Shape.is_complete(self) -> Bool {
  @length > 0s and @step_starts.size > 0 and @step_starts[0] == 0s
}

fn Shape.add(edit self, strength: Percent, length: Duration) {
  require length >= 0s
  claim @pulses
    == if strength > 0 and old @length < @length {
      old @pulses + [Pulse { from: old @length, until: @length, strength }]
    } else {
      old @pulses
    }

  claim @extends(old self) and @length == old @length + length and @step_starts == old @step_starts
  claim every time: Duration {
    time < old @length or @strength_at(time) == if time < @length { strength } else { 0 }
  }

  claim @time_on_before(@length)
    == @time_on_before(old @length)
      + if strength > 0 { rules.micros_between(old @length, @length) } else { 0 }

  from = @length
  @length += length
  proof rules.time_on_stops_growing(@pulses, from, @length)
  if strength > 0 and from < @length { @pulses.push(Pulse { from, until: @length, strength }) }
}

// Notes that what's added next is for the pattern's next step.
fn Shape.start_step(edit self) { @step_starts.push(@length) }

// Returns how long the shape is silent at its start.
pub fn Shape.lead_in(self) -> Duration { @pulses.first()?.from else @length }

// Returns how long the shape has been silent at its end.
fn Shape.last_gap(self) -> Duration { @length - (@pulses.last()?.until else 0s) }

// Returns how long the shape runs the motor before it first lets it rest.
pub fn Shape.first_run(self, motor: Motor) -> Duration {
  claim result.micros() == rules.run_ahead(motor, @pulses, 0)

  var total = 0s
  for index, pulse in @pulses {
    invariant 0s <= total <= if index == 0 { 0s } else { @pulses[index - 1].until }
    invariant rules.run_ahead(motor, @pulses, 0)
      == total.micros()
        + if 0 < index < @pulses.size
            and @pulses[index].from - @pulses[index - 1].until >= motor.rest {
              0
            } else {
              rules.run_ahead(motor, @pulses, index)
            }

    if index > 0 and pulse.from - @pulses[index - 1].until >= motor.rest { break }
    total += pulse.until - pulse.from
  }

  total
}

// Returns the pulse or the silence that starts at an offset within the shape.
pub fn Shape.part_at(self, offset: Duration) -> Pulse {
  proved require 0s <= offset < @length
  claim result.from == offset < result.until <= @length
  claim every time: Duration {
    if offset <= time < result.until { @strength_at(time) == result.strength }
  }

  next = @pulses.get(@pulses.partition_point(pulse => pulse.until <= offset))
    else return Pulse { from: offset, until: @length, strength: 0 }

  if offset < next.from { return Pulse { from: offset, until: next.from, strength: 0 } }
  Pulse { ..next, from: offset }
}

pub fn Shape.whole(self) -> Span { Span { from: 0s, until: @length } }

pub fn Shape.step_count(self) -> Int { @step_starts.size }

pub fn Shape.step(self, index: Int) -> Span {
  proved require 0 <= index < @step_starts.size
  claim result.is_within(@whole())

  Span { from: @step_starts[index], until: @step_starts.get(index + 1) else @length }
}

pub fn Shape.step_index_at(self, offset: Duration) -> Int {
  proved require @is_complete() and 0s <= offset < @length
  claim 0 <= result < @step_starts.size and @step_starts[result] <= offset < @end_of_step(result)

  @step_starts.partition_point(start => start <= offset) - 1
}

// Returns the unbroken stretches of a span in which the motor is on, or those in which it's off.
pub fn Shape.runs(self, span: Span, is_on: Bool) -> List<Span> {
  proved require span.is_within(@whole())
  claim @are_runs(result, span, is_on)

  var runs = List<Span>(), from = span.from
  while from < span.until {
    invariant span.from <= from <= span.until
      and @are_runs(runs, Span { ..span, until: from }, is_on)

    part = @part_at(from)
    until = min(part.until, span.until)
    if (part.strength > 0) == is_on {
      if edit runs.last() is some(last) and last.until == from {
        last.until = until
      } else {
        runs.push(Span { from, until })
      }
    }

    from = until
  }

  runs
}

pub spec fn Shape.are_runs(self, runs: [Span], span: Span, is_on: Bool) -> Bool {
  (every j in 0..runs.size {
    span.from <= runs[j].from < runs[j].until <= span.until
      and every i in 0..j { runs[i].until <= runs[j].from }
  })
    and every time: Duration {
      if span.has(time) {
        ((@strength_at(time) > 0) == is_on) == any run in runs { run.has(time) }
      }
    }
}

// Whether it's a single step, in which the motor never changes.
pub fn Shape.is_steady(self) -> Bool {
  proved require @is_complete()

  @step_count() == 1 and @part_at(0s).until == @length
}

// These are the terms for a shape that's still being built.

// Whether this is the earlier shape, with nothing changed before that one's end.
spec fn Shape.extends(self, earlier: Shape) -> Bool {
  @length >= earlier.length
    and earlier.step_starts.is_prefix_of(@step_starts)
    and every time: Duration {
      (time >= earlier.length or @strength_at(time) == earlier.strength_at(time))
        and (time > earlier.length or @time_on_before(time) == earlier.time_on_before(time))
    }
}

spec fn Shape.time_on_before(self, time: Duration) -> Int { rules.time_on_before(@pulses, time) }

// Whether this is the earlier shape, followed by these steps in full.
spec fn Shape.has_added(self, earlier: Shape, steps: [Step]) -> Bool {
  first = earlier.step_starts.size
  @extends(earlier)
    and @step_starts.size == first + steps.size
    and (@step_starts.get(first) else @length) == earlier.length
    and every index, step in steps {
      rules.keeps_step(self, first + index, step)
        and rules.plays_step_in_full(self, first + index, step)
    }
}
