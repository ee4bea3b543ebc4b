// The rings that have been asked for. One lasts for all of its periods, whatever came of its
// rounds.
import ./shape { Span }

pub type Rings { latest: Map<Text, Span> = Map() }

pub fn Rings.new() -> Rings { Rings {} }

// Whether the latest ring of this name hasn't ended by the given time.
pub fn Rings.is_ringing(self, name: Str, time: Duration) -> Bool {
  @latest.get(name) is some(span) and time < span.until
}

pub fn Rings.begin(edit self, name: Str, at: Duration, length: Duration) {
  @latest[name] = Span { from: at, until: at + length }
}

pub fn Rings.cancel(edit self, name: Str) { _ = @latest.swap_remove(name) }

// An event from a ring's time may be mixed after its end. So it's remembered until a repeat of it
// would be too late for every round.
pub fn Rings.advance(edit self, now: Duration) {
  @latest.retain((_, span) => now < span.until + span.length())
}
