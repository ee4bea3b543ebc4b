// A ring's rounds.
part of rules

// The request for one of a ring's rounds, which count from 0.
pub spec fn round_of(ring: Pattern, at: Duration, index: Int) -> Request {
  :ring(period, _) = ring.kind else return Request { pattern: ring, at }
  Request { pattern: ring, at: at + period * index }
}

// When the gap before a ring's next round would start, if this is a round.
pub spec fn gap_before_next_round(round: Request, motor: Motor) -> Duration? {
  if round.pattern.kind is :ring(period, _) { round.at + period - motor.min_gap } else { none }
}

pub spec fn is_merged(ring: Pattern, at: Duration, omissions: [Omission]) -> Bool {
  any omission in omissions {
    omission.reason is :merged and omission.request == Request { pattern: ring, at }
  }
}

pub spec fn may_follow(round: Request, event: Event) -> Bool {
  event.action is :play(pattern)
    and pattern == round.pattern
    and pattern.kind is :ring(_, _)
    and (event.at < round.at or round.at == end_of_time)
}
