// How a canceled texture dies away: in ten equal parts, each a tenth weaker than the one before.
import ./pattern { Fade }
import ./track { Pulse }

// Returns a pulse or a silence as it is in a fade from start. The result ends early if it reaches
// the fade's next part.
pub fn weakened(pulse: Pulse, start: Duration, fade: Fade) -> Pulse {
  var tenths = 10, until = pulse.until
  for done in 1..10 {
    next_at = start + (fade * done / 10).round_down(1ms)
    if pulse.from < next_at {
      until = min(until, next_at)
      break
    }

    tenths -= 1
  }

  Pulse { from: pulse.from, until, strength: (pulse.strength * tenths).ceil_div(10) }
}
