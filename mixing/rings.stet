// The rings that have been asked for, which others of the same name are merged into.
//
// A ring lasts for all of its periods, unless every one of its rounds is omitted. So it counts the
// rounds that were accepted, which leaves out any that came too late. After that, a round can be
// omitted in two ways:
// - It's canceled, and then its whole ring is forgotten.
// - A plan leaves it out, and it's given up once its due time has passed. That's in the same call,
//   or else at the start of a later one, so the mixer calls Rings.give_up at both points.
// Mixer.is_replanned claims that no omission has any other cause.
import ./motor { Motor }
import ./rules
import ./schedule { Request }
import ./span { Span }
import ./voice { LeftOut }

// What a round knows of its ring.
pub data Round {
  // The ring's serial number. Its name won't do, since a last round may outlast its ring, and
  // still be playing when another of that name has begun.
  ring: u64,

  // When the ring was asked for, and which of its rounds this is, counting from 0.
  asked_at: Duration,
  index: Int,

  // If its ring has another, the time by which it has to end to let that start.
  ends_by: Duration?,
}

// Returns one of the rounds of the ring that has this request and serial number.
pub fn Round.of(request: Request, ring: u64, index: Int, motor: Motor) -> Round {
  proved require request.pattern.kind is :ring(_, rounds) and 0 <= index < rounds
  claim result.asked_at == request.at
  claim result.suits(rules.round_of(request.pattern, request.at, index), motor)

  :ring(period, rounds) = request.pattern.kind else panic("only a ring has rounds")
  next_due = request.at + period * index + period
  ends_by = if index < rounds - 1 { some(next_due - motor.min_gap) } else { none }
  Round { ring, asked_at: request.at, index, ends_by }
}

// Whether this request is the round that it says it is, and only has to make way if there's a next.
pub spec fn Round.suits(self, request: Request, motor: Motor) -> Bool {
  :ring(_, rounds) = request.pattern.kind else return false
  0 <= @index < rounds
    and @asked_at <= request.at
    and request == rules.round_of(request.pattern, @asked_at, @index)
    and @ends_by
      == if @index + 1 < rounds { rules.gap_before_next_round(request, motor) } else { none }
}

// rounds_left counts those that haven't been omitted, even if they've been played.
pub data Ring { serial: u64, span: Span, rounds_left: Int }

pub type Rings { latest: Map<Text, Ring> = Map() }

pub fn Rings.new() -> Rings { Rings {} }

// Whether the latest ring of this name hasn't ended by the given time.
pub fn Rings.is_ringing(self, name: Str, time: Duration) -> Bool {
  @latest.get(name) is some(ring) and time < ring.span.until
}

// Puts a ring in the place of the last of its name. One with no rounds is over at once.
pub fn Rings.begin(edit self, name: Str, ring: Ring) {
  if ring.rounds_left > 0 { @latest[name] = ring } else { @forget(name) }
}

pub fn Rings.forget(edit self, name: Str) { _ = @latest.swap_remove(name) }

// Counts off the rounds among these that are given up now.
pub fn Rings.give_up(edit self, left_out: [LeftOut], now: Duration) {
  for each in left_out {
    :round(round) = each.voice.role else continue
    if each.is_final(now) { @count_off(each.voice.name(), round) }
  }
}

fn Rings.count_off(edit self, name: Str, round: Round) {
  edit ring = @latest.get(name) else return
  if ring.serial != round.ring { return }
  if ring.rounds_left > 1 { ring.rounds_left -= 1 } else { @forget(name) }
}

// An event from a ring's time may be mixed after its end. So it's remembered until a repeat of it
// would be too late for every round.
pub fn Rings.advance(edit self, now: Duration) {
  @latest.retain((_, ring) => now < ring.span.until + ring.span.length())
}
