// On an on-off motor, one point of strength can turn a step of two pulses into a step of one. No
// place in the new step then has as much time left, and as much time on, as the place in the old.
// So a step that changes just a little is finished as it began.
import ./pattern { Step }
import ./playhead { Playhead }
import ./shape { Shape }
import ./track { Pulse }

// The most that a small change moves a strength by, in points, and a length, in percent.
const small_change = 4

// A texture as it was before a change, which plays on until its step at this index ends.
pub type Leftover {
  pub readonly steps: List<Step>,
  pub readonly shape: Shape,
  pub readonly playhead: Playhead,
  pub readonly index: Size,
  pub readonly until: Duration,
}
  claim @shape.is_complete()

// Returns what's left of the step that a texture is in, if the later steps change that a little.
// Both lists of steps have to be played in their rhythm.
pub fn Leftover.of(
  steps: [Step],
  shape: Shape,
  playhead: Playhead,
  later: [Step],
  now: Duration,
) -> Leftover? {
  proved require shape.is_complete() and shape.step_count() == steps.size == later.size
  claim if result is some(leftover) {
    leftover.shape == shape
      and leftover.playhead == playhead
      and leftover.index < later.size
      and later[leftover.index].strength > 0
  }

  (index, until) = try playhead.step_under_way(shape, now)
  if not is_small_change(steps[index], later[index]) { return none }

  // A step's last gap may count on the silence of the next.
  next = (index + 1) % steps.size
  if (steps[next].strength == 0) != (later[next].strength == 0) { return none }
  Leftover { steps, shape, playhead, index, until }
}

// Returns the pulse or the silence from this time on.
pub fn Leftover.part_at(self, time: Duration) -> Pulse {
  part = @playhead.part_at(@shape, time)
  Pulse { ..part, until: min(part.until, @until) }
}

fn is_small_change(before: Step, after: Step) -> Bool {
  before != after
    and min(before.strength, after.strength) > 0
    and (after.strength - before.strength).abs() <= small_change
    and (after.length - before.length).abs() * 100 <= before.length * small_change
}
