// On an on-off motor, one point of strength can turn a step of two pulses into a step of one. No
// place in the new step then has as much time left, and as much time on, as the place in the old.
// So a step that changes just a little is finished as it began.
import ./pattern { Step }
import ./playhead { Playhead }
import ./shape { Shape }
import ./track { Pulse }

// The most that a small change moves a strength by, in points, and a length, in percent.
const small_change = 4

// A texture as it was before a change, which plays on until its step at this index ends.
pub type Leftover {
  pub readonly steps: List<Step>,
  pub readonly shape: Shape,
  pub readonly playhead: Playhead,
  pub readonly index: Size,
  pub readonly until: Duration,
}
  claim @shape.is_complete() and @index < @steps.size

// Returns none if no step is under way, or there's no beat to keep. A lone step has none, and nor
// have steps that are played at their mean.
pub fn Leftover.of(steps: [Step], shape: Shape, playhead: Playhead, now: Duration) -> Leftover? {
  proved require shape.is_complete()

  if steps.size == 1 or shape.step_count() != steps.size { return none }
  (index, until) = try playhead.step_under_way(shape, now)
  Leftover { steps, shape, playhead, index, until }
}

// Whether later steps, which have this shape, change its step just a little.
pub fn Leftover.is_close_to(self, later: [Step], shape: Shape) -> Bool {
  if later.size != @steps.size or shape.step_count() != later.size { return false }

  // A step's last gap may count on the silence of the next.
  next = (@index + 1) % later.size
  is_small_change(@steps[@index], later[@index])
    and (@steps[next].strength == 0) == (later[next].strength == 0)
}

// Returns the pulse or the silence from this time on.
pub fn Leftover.part_at(self, time: Duration) -> Pulse {
  part = @playhead.part_at(@shape, time)
  Pulse { ..part, until: min(part.until, @until) }
}

fn is_small_change(before: Step, after: Step) -> Bool {
  before != after
    and min(before.strength, after.strength) > 0
    and (after.strength - before.strength).abs() <= small_change
    and (after.length - before.length).abs() * 100 <= before.length * small_change
}
