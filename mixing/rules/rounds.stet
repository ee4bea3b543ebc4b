// A ring's rounds.
part of rules

// The request for one of a ring's rounds, which count from 0.
pub spec fn round_of(ring: Pattern, at: Duration, index: Int) -> Request {
  :ring(period, _) = ring.kind else return Request { pattern: ring, at }
  Request { pattern: ring, at: at + period * index }
}

// Whether a voice is a round, and not its ring's last.
pub spec fn has_next_round(voice: Voice) -> Bool {
  voice.role is :round(round)
    and voice.request.pattern.kind is :ring(_, rounds)
    and round.index + 1 < rounds
}

// Whether a voice's ring, if it's a round, is one that these events asked for.
pub spec fn is_of_ring_in(voice: Voice, events: [Event]) -> Bool {
  voice.role is not :round(round) or events.has(Event.play(voice.request.pattern, round.asked_at))
}

// When the gap before a ring's next round would start, if this is a round.
pub spec fn gap_before_next_round(round: Request, motor: Motor) -> Duration? {
  if round.pattern.kind is :ring(period, _) { round.at + period - motor.min_gap } else { none }
}

pub spec fn is_merged(ring: Pattern, at: Duration, omissions: [Omission]) -> Bool {
  any omission in omissions {
    omission.reason is :merged and omission.request == Request { pattern: ring, at }
  }
}

pub spec fn may_follow(round: Request, event: Event) -> Bool {
  event.action is :play(pattern)
    and pattern == round.pattern
    and pattern.kind is :ring(_, _)
    and (event.at < round.at or round.at == end_of_time)
}
