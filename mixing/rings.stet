// The rings that have been asked for. One lasts for all of its periods, unless every one of its
// rounds is omitted.
import ./pattern { Rounds }
import ./span { Span }
import ./voice { LeftOut }

type Ring {
  span: Span,

  // Its rounds have the serial numbers from this one on. That tells them from others of its name,
  // such as an earlier ring's last round, which may outlast that ring.
  first_serial: u64,
  rounds: Rounds,
  not_omitted: Rounds,
}

pub type Rings { latest: Map<Text, Ring> = Map() }

pub fn Rings.new() -> Rings { Rings {} }

// Whether the latest ring of this name hasn't ended by the given time.
pub fn Rings.is_ringing(self, name: Str, time: Duration) -> Bool {
  @latest.get(name) is some(ring) and time < ring.span.until
}

pub fn Rings.begin(edit self, name: Str, span: Span, rounds: Rounds, first_serial: u64) {
  @latest[name] = Ring { span, first_serial, rounds, not_omitted: rounds }
}

pub fn Rings.cancel(edit self, name: Str) { _ = @latest.swap_remove(name) }

// Notes that the request with this name and serial number is omitted, whatever its kind.
pub fn Rings.omit(edit self, name: Str, serial: u64) {
  edit ring = @latest.get(name) else return
  if serial -% ring.first_serial >= u64(ring.rounds) { return }
  if ring.not_omitted > 1 { ring.not_omitted -= 1 } else { @cancel(name) }
}

// Does the same for those of these that are given up now.
pub fn Rings.omit_final(edit self, left_out: [LeftOut], now: Duration) {
  for each in left_out {
    if each.is_final(now) { @omit(each.voice.name(), each.voice.serial) }
  }
}

// An event from a ring's time may be mixed after its end. So it's remembered until a repeat of it
// would be too late for every round.
pub fn Rings.advance(edit self, now: Duration) {
  @latest.retain((_, ring) => now < ring.span.until + ring.span.length())
}
