// Stretches of time, and where time ends.

// Times stop here, some 36,000 years from their origin, so nothing can be played beyond it.
pub const end_of_time = Duration.from_ms(Int.max_value())

// A stretch of a shape, a plan or a ring.
pub data Span { from: Duration, until: Duration }

pub fn Span.length(self) -> Duration { @until - @from }

pub spec fn Span.has(self, offset: Duration) -> Bool { @from <= offset < @until }

pub spec fn Span.is_within(self, outer: Span) -> Bool {
  outer.from <= @from <= @until <= outer.until
}
