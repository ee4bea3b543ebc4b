// Where a texture has got to in its repeating shape, and where it goes on if its steps change.
import ./motor { Motor, Percent }
import ./rules
import ./shape { Shape }
import ./span { Span, end_of_time }
import ./track { Pulse, Track }

pub type Playhead {
  // The shape repeats from this time on, beginning at this offset within it.
  since: Duration,
  offset: Duration = 0s,

  // Before then, the motor finishes this pulse and is off for any time that's left. texture.stet
  // says when a pulse is held in this way, and when a whole step is finished in its place.
  held: Pulse? = none,

  // What was rounded off the offset to keep to whole milliseconds. It's given back at later
  // changes that come on a whole millisecond, so that frequent changes don't slow the texture.
  remainder: Duration = 0s,

  // How far the offset is behind the steps' beat, for the sake of whole pulses and gaps. It's made
  // up at later changes.
  lag: Duration = 0s,
}

pub fn Playhead.new(now: Duration) -> Playhead { Playhead { since: now } }

// The strength that a texture of this shape has at the given time.
pub spec fn Playhead.strength_at(self, shape: Shape, time: Duration) -> Int {
  if @held is some(pulse) and time < pulse.until { return pulse.strength }
  if time < @since { 0 } else { shape.strength_at(@offset_at(shape, time)) }
}

pub spec fn Playhead.offset_at(self, shape: Shape, time: Duration) -> Duration {
  if shape.length == 0s { return 0s }
  (@offset.micros() + rules.micros_between(@since, time)).floor_mod(shape.length.micros()) * 1us
}

pub spec fn Playhead.stays(
  self,
  shape: Shape,
  is_on: Bool,
  from: Duration,
  until: Duration,
) -> Bool {
  every time: Duration {
    not (from <= time < until) or (@strength_at(shape, time) > 0) == is_on
  }
}

// Whether it's still finishing a pulse of earlier steps.
pub spec fn Playhead.is_holding_at(self, time: Duration) -> Bool {
  @held is some(pulse) and time < pulse.until
}

pub spec fn Playhead.only_starts_at(self, time: Duration) -> Bool {
  @since == time and @held is none
}

pub spec fn Playhead.held_strength(self) -> Int { @held?.strength else 0 }

// Returns the pulse or the silence from this time on.
pub fn Playhead.part_at(self, shape: Shape, time: Duration) -> Pulse {
  proved require shape.is_complete()
  claim result.from == time and (time < result.until or result.until == end_of_time)
  claim every later: Duration {
    if time <= later < result.until { @strength_at(shape, later) == result.strength }
  }

  if @held is some(pulse) and time < pulse.until { return Pulse { ..pulse, from: time } }
  if time < @since { return Pulse { from: time, until: @since, strength: 0 } }

  part = shape.part_at(wrap(@offset.micros() + time.micros() - @since.micros(), shape))
  until = if shape.is_steady() { end_of_time } else { time + (part.until - part.from) }
  Pulse { ..part, from: time, until }
}

// Returns the index of the step that it's in, and when that ends, unless that hasn't begun yet.
pub fn Playhead.step_under_way(self, shape: Shape, now: Duration) -> (Size, Duration)? {
  proved require shape.is_complete()
  claim result is not some((index, _)) or index < shape.step_count()

  time = max(now, @since)
  offset = wrap(@offset.micros() + time.micros() - @since.micros(), shape)
  index = shape.step_index_at(offset)
  step = shape.step(index)
  if offset == step.from { none } else { (index, time + (step.until - offset)) }
}

// Returns the playhead that goes on from this offset at the given time, as far off its beat as this
// one is.
pub fn Playhead.resumed(self, since: Duration, offset: Duration) -> Playhead {
  Playhead { ..self, since, offset, held: none }
}

// Returns the playhead that goes on in the later shape from where this one is in the earlier.
pub fn Playhead.mapped(
  self,
  earlier: Shape,
  later: Shape,
  motor: Motor,
  now: Duration,
) -> Playhead {
  proved require earlier.is_complete() and later.is_complete()
  claim never panics
  claim terminates
  claim result.since == now and result.held is none and 0s <= result.offset <= later.length

  // A steady shape is one endless pulse or gap, so time gets no further through it.
  elapsed = if earlier.is_steady() { 0s } else { max(now - @since, 0s) }
  played = wrap(@offset.micros() + elapsed.micros(), earlier)

  // Times that have been whole milliseconds so far have to stay so.
  is_whole = played == played.round_down(1ms)
  given_back = if is_whole { skippable(earlier, played, most: @remainder) } else { 0s }
  offset = wrap((played + given_back).micros(), earlier)

  // If the steps don't pair up, all of them count as one, and there's no beat to keep.
  are_paired = earlier.step_count() == later.step_count()
  index = earlier.step_index_at(offset)
  old_step = if are_paired { earlier.step(index) } else { earlier.whole() }
  new_step = if are_paired { later.step(index) } else { later.whole() }

  // The lag includes a wait for the motor, of which a part may not have happened.
  lag = if are_paired { @lag - max(@since - now, 0s) } else { 0s }
  on_beat = rescale(offset, old_step, new_step) + lag

  (run, exact) = Place.of(earlier, old_step, offset).counterpart(later, new_step, on_beat, motor)
  rounded = if is_whole { run.from + (exact - run.from).round_down(1ms) } else { exact }

  // A lag of more than a step is given up, since making it up would skip steps.
  most_lag = if are_paired { new_step.length() } else { 0s }
  Playhead {
    since: now,
    offset: wrap(rounded.micros(), later),
    remainder: @remainder - given_back + (exact - rounded),
    lag: (on_beat - exact).clamp(-most_lag, most_lag),
  }
}

// Delays a playhead that has just been mapped, so that it leaves no pulse or gap too short.
// The track has no plan yet, and strength is what the earlier shape would be playing now.
pub fn Playhead.wait_for_motor(edit self, shape: Shape, track: Track, strength: Percent) {
  proved require shape.is_complete() and @since == track.now and @held is none
  proved require track.stops_at() <= track.now
  claim never panics
  claim terminates
  claim not @is_holding_at(track.now + track.motor.min_pulse)
  claim if track.stops_at() == track.now and strength > 0 {
    @stays(shape, true, track.now, track.starts_at() + track.motor.min_pulse)
  }

  motor = track.motor
  if track.stops_at() == track.now {
    @since += @shortfall(shape, is_on: true, until: track.starts_at() + motor.min_pulse)
    @held = Pulse { from: track.now, until: @since, strength }
    prove every time: Duration {
      time < @since
        or @strength_at(shape, time) == (old self).strength_at(shape, time - (@since - track.now))
    }

    if @part_at(shape, @since).strength == 0 {
      @since += @shortfall(shape, is_on: false, until: @since + motor.min_gap)
    }
  } else if strength == 0 {
    // If the motor were off in a pulse, that would be a pause, in which a texture keeps its place.
    @since += @shortfall(shape, is_on: false, until: track.stops_at() + motor.min_gap)
  }

  @lag += @since - track.now
}

// Returns this playhead, with any pulse that it's finishing for earlier steps turned down to most.
pub fn Playhead.holding_at_most(self, most: Percent) -> Playhead {
  Playhead {
    ..self,
    held: @held.map(pulse => Pulse { ..pulse, strength: min(pulse.strength, most) }),
  }
}

// Returns by how much the shape fails to stay on, or off, until the given time.
fn Playhead.shortfall(self, shape: Shape, is_on: Bool, until: Duration) -> Duration {
  proved require shape.is_complete() and @since >= 0s
  claim 0s <= result <= max(until - @since, 0s)
  claim @stays(shape, is_on, @since, until - result)

  var time = @since
  while time < until {
    part = @part_at(shape, time)
    if (part.strength > 0) != is_on { return until - time }
    time = part.until
  }

  0s
}

// An offset in a shape, with the step that it's in, and the pulse or the gap of that step. It's
// before 0 in a run that leads from one repeat of the steps into the next.
type Place { offset: Duration, step: Span, run: Span, is_on: Bool }
  claim @run.has(@offset)

fn Place.of(shape: Shape, step: Span, offset: Duration) -> Place {
  proved require step.is_within(shape.whole()) and step.has(offset)

  is_on = shape.part_at(offset).strength > 0
  runs = joined_runs(shape, step, is_on)
  run = runs.first_where(each => offset < each.until)
    else return Place { offset: offset - shape.length, step, run: runs[0], is_on }
  Place { offset, step, run, is_on }
}

// Returns the pulses or the gaps of a step. If that's the whole shape, one that runs on from its
// end into its start counts once, and begins before 0.
fn joined_runs(shape: Shape, step: Span, is_on: Bool) -> List<Span> {
  proved require step.is_within(shape.whole())

  var runs = shape.runs(step, is_on)
  if runs.size > 1 and runs[0].from == 0s and runs[runs.size - 1].until == shape.length {
    last = runs.remove(runs.size - 1)
    runs[0].from = last.from - shape.length
  }

  runs
}

// Returns the pulse or the gap to go on in within a step of another shape, and the offset in that
// shape. It's as far through a pulse or a gap as this place is, and as near the beat as can be.
fn Place.counterpart(
  self,
  shape: Shape,
  step: Span,
  on_beat: Duration,
  motor: Motor,
) -> (Span, Duration) {
  proved require shape.is_complete() and step.is_within(shape.whole())

  runs = joined_runs(shape, step, @is_on)
  beat = (step, on_beat.clamp(step.from, step.until))

  // A gap this short leads into a silent step. If it has shrunk to nothing then its step is over,
  // since going back into the pulse would mean waiting for a whole gap.
  if runs.is_empty() and not @is_on and @run != @step and @run.length() < motor.min_gap {
    return (Span { from: step.until, until: step.until }, step.until)
  }

  // A step may have turned solid or silent. If that's endless, it has only just begun.
  nearest = runs.min_by(run => (wrap(rescale(@offset, @run, run).micros(), shape) - on_beat).abs())
    else return if shape.is_steady() { (step, 0s) } else { beat }

  // A step that's a single pulse or gap in both shapes can make up a lag. It has to have begun, or
  // what's left of a pulse could be too short to start.
  if @run == @step and nearest == step and @offset - @step.from >= 1ms { return beat }

  (nearest, rescale(@offset, @run, nearest))
}

// Returns how much of a shape can be skipped from this offset, without getting into a pulse that
// hasn't begun. What's left of that could be too short to start.
fn skippable(shape: Shape, offset: Duration, most: Duration) -> Duration {
  proved require shape.is_complete()

  latest = shape.part_at(wrap(offset.micros() - 1, shape))
  if latest.strength > 0 { most } else { min(most, latest.until - latest.from - 1us) }
}

// Returns the offset that a repeating shape has reached after this many microseconds.
fn wrap(micros: Int, shape: Shape) -> Duration {
  proved require shape.length > 0s
  claim 0s <= result < shape.length and result.micros() == micros.floor_mod(shape.length.micros())

  micros.floor_mod(shape.length.micros()) * 1us
}

// Returns the offset that's as far through the later span as this one is through the earlier.
fn rescale(offset: Duration, earlier: Span, later: Span) -> Duration {
  proved require earlier.has(offset) and later.from <= later.until
  claim later.from <= result <= later.until

  done = (offset - earlier.from).micros()
  micros = later.length().micros().mul_div(done, earlier.length().micros(), :floor)
    else panic("the offset is within its span")
  later.from + micros * 1us
}
