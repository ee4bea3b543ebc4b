// How a canceled texture dies away: in ten equal parts, each a tenth weaker than the one before.
import hint
import ./pattern { Fade }
import ./rules
import ./track { Pulse }

// Returns a pulse or a silence as it is in a fade from start. The result ends early if it reaches
// the fade's next part.
pub fn weakened(pulse: Pulse, start: Duration, fade: Fade) -> Pulse {
  proved require start >= 0s
  claim result.from == pulse.from and result.until <= pulse.until
  claim pulse.from >= pulse.until or result.from < result.until
  claim every time: Duration {
    if result.from <= time < result.until {
      result.strength == rules.faded(pulse.strength, start, fade, time)
    }
  }

  // If this were inlined, the parts' times would be worked out for textures that aren't fading.
  hint.no_inline()

  var part = 1
  while part < 10 and pulse.from >= start + end_of_part(fade, part) { part += 1 }

  prove every time: Duration {
    if pulse.from <= time < rules.end_of_time
        and (part == 10 or time < start + end_of_part(fade, part)) {
      rules.parts_over(start, fade, time, 9) == part - 1
    }
  } by {
    is_in_part(start, fade, time, part, 9)
  }

  Pulse {
    from: pulse.from,
    until: if part < 10 { min(pulse.until, start + end_of_part(fade, part)) } else { pulse.until },
    strength: (pulse.strength * (11 - part)).ceil_div(10),
  }
}

// Returns when one part gives way to the next, counting from the fade's start.
fn end_of_part(fade: Fade, part: Int) -> Duration { (fade * part / 10).round_down(1ms) }

proof fn is_in_part(start: Duration, fade: Fade, time: Duration, part: Int, parts: Int) {
  require 1 <= part <= parts + 1, parts <= 9, start >= 0s, time < rules.end_of_time
  require part == 1 or time >= start + end_of_part(fade, part - 1)
  require part == 10 or time < start + end_of_part(fade, part)
  claim rules.parts_over(start, fade, time, parts) == part - 1

  if parts >= part { is_in_part(start, fade, time, part, parts - 1) }
}
