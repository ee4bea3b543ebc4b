// The spaces that rounds leave for ticks and alerts of lower priority.
import ./motor { Motor }
import ./voice { Voice }

// Returns the first round that a tick or an alert has to make way for, if it had this start. The
// rounds are those still to come, in order of time.
pub fn round_in_way(voice: Voice, start: Duration, rounds: [Voice], motor: Motor) -> read Voice? {
  clear_at = start + voice.shape.length + motor.min_gap
  round =
    try rounds.first_where(each => each.due() >= clear_at or each.priority() > voice.priority())
  if round.due() < clear_at { round } else { none }
}
