// How a canceled texture dies away: in ten equal parts, each a tenth weaker than the one before.
import ./pattern { Fade }
import ./rules
import ./span { end_of_time }
import ./track { Pulse }

// Returns a pulse or a silence as it is in a fade from start. The result ends early if it reaches
// the fade's next part.
pub fn weakened(pulse: Pulse, start: Duration, fade: Fade) -> Pulse {
  proved require start >= 0s
  claim result.from == pulse.from and result.until <= pulse.until
  claim pulse.from >= pulse.until or result.from < result.until
  claim every time: Duration {
    if result.from <= time < result.until {
      result.strength == rules.faded(pulse.strength, start, fade, time)
    }
  }

  part = part_at(fade, pulse.from - start)
  prove every time: Duration {
    if pulse.from <= time < end_of_time and (part == 10 or time < start + end_of_part(fade, part)) {
      rules.parts_over(start, fade, time, 9) == part - 1
    }
  } by {
    is_in_part(start, fade, time, part, 9)
  }

  Pulse {
    from: pulse.from,
    until: if part < 10 { min(pulse.until, start + end_of_part(fade, part)) } else { pulse.until },
    strength: (pulse.strength * (11 - part)).ceil_div(10),
  }
}

// Returns when one part gives way to the next, counting from the fade's start.
fn end_of_part(fade: Fade, part: Int) -> Duration { (fade * part / 10).round_down(1ms) }

// Returns the part that a fade is in after this long, from 1 to 10. A search would be plainer, but
// the compiler lifts its ten times out of the loop that plays textures, which slows them all.
fn part_at(fade: Fade, elapsed: Duration) -> Int {
  claim 1 <= result <= 10
  claim result == 1 or elapsed >= end_of_part(fade, result - 1)
  claim result == 10 or elapsed < end_of_part(fade, result)

  if elapsed < 0s { return 1 }

  // A part has given way if its exact end comes before the next whole millisecond.
  next = elapsed.round_down(1ms) + 1ms
  if next > fade { 10 } else { (next.micros() * 10).ceil_div(fade.micros()) }
}

proof fn is_in_part(start: Duration, fade: Fade, time: Duration, part: Int, parts: Int) {
  require 1 <= part <= parts + 1, parts <= 9, start >= 0s, time < end_of_time
  require part == 1 or time >= start + end_of_part(fade, part - 1)
  require part == 10 or time < start + end_of_part(fade, part)
  claim rules.parts_over(start, fade, time, parts) == part - 1

  if parts >= part { is_in_part(start, fade, time, part, parts - 1) }
}
