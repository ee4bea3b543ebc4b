// What the ticks and alerts so far require of the next ones.
import ./motor { Motor }
import ./rules
import ./schedule { Play }
import ./voice { Voice }

pub type Spacing {
  // When the last of them ends, with the gap that sets it apart from whatever follows.
  pub readonly free_at: Duration = 0s,

  // For a tick's name, the time until which others of that name are merged into it.
  crowded_until: Map<Text, Duration> = Map(),

  // All of them, each as far as it had got whenever it was noted. Only the proofs keep this.
  pub readonly plays: ProofOnly<List<Play>> = proof_only([]),
}

pub fn Spacing.new() -> Spacing { Spacing {} }

// Whether the times that it keeps are those that its plays call for, from now on.
pub spec fn Spacing.is_accurate(self, motor: Motor, now: Duration) -> Bool {
  (every play in @plays {
    rules.next_tick_at(play) is not some(next)
      or next <= now
      or @crowds(play.request.pattern.name, next - 1us)
  })
    and every name, until in @crowded_until {
      any play in @plays { rules.stands_for(play, name, until - 1us, motor) }
    }
}

pub spec fn Spacing.crowds(self, name: Text, time: Duration) -> Bool {
  @crowded_until.get(name) is some(until) and time < until
}

// Whether a voice is spaced from each of the plays.
pub spec fn Spacing.allows(self, voice: Voice) -> Bool {
  every play in @plays { rules.are_spaced(play, voice.as_play()) }
}

// Notes that a voice is played until end.
pub fn Spacing.note(edit self, voice: Voice, end: Duration, motor: Motor) {
  proved require 0s <= end
  claim @free_at == end + motor.min_gap
  claim @plays == old @plays + [Play { request: voice.request, start: voice.start, end }]
  claim every now: Duration {
    if (old self).is_accurate(motor, now) and (old self).allows(voice) { @is_accurate(motor, now) }
  }

  claim every name: Text, time: Duration {
    if name == voice.name() and voice.request.pattern.kind is :tick(_) {
      @crowds(name, time) or time > end or time >= voice.end()
    } else {
      @crowds(name, time) == (old self).crowds(name, time)
    }
  }

  @free_at = end + motor.min_gap
  @plays = proof_only(@plays + [Play { request: voice.request, start: voice.start, end }])
  if voice.request.pattern.kind is :tick(spacing) {
    // One that's still playing at end covers that instant too, even on a motor that needs no gap.
    quiet_at = if end < voice.end() { max(@free_at, end + 1us) } else { @free_at }
    @crowded_until[voice.name()] = max(voice.start + spacing, quiet_at)
  }
}

// Notes what has been played of a plan by now, and forgets the ticks that are too long ago to
// matter.
pub fn Spacing.advance(edit self, voices: [Voice], motor: Motor, now: Duration) {
  proved require rules.are_apart(voices, motor) and every voice in voices { @allows(voice) }
  proved require @is_accurate(motor, now) and @free_at <= now + motor.min_gap
  claim @is_accurate(motor, now) and @free_at <= now + motor.min_gap
  claim @plays == old @plays + rules.played_until(voices, now)
  claim @free_at == old @free_at or any voice in voices {
    voice.start < now and @free_at <= voice.end() + motor.min_gap
  }

  claim every voice in voices { not (voice.start < now < voice.end()) or @allows(voice) }
  claim every voice in voices {
    not rules.is_tick_under_way(voice, now) or @crowds(voice.request.pattern.name, now)
  }

  for index, voice in voices {
    invariant @is_accurate(motor, now) and @free_at <= now + motor.min_gap
    invariant @plays == old @plays + rules.played_until(voices[..index], now)
    invariant every later in voices[index..] { @allows(later) }
    invariant every other in voices[..index] {
      not (other.start < now < other.end()) or @allows(other)
    }

    invariant every other in voices[..index] {
      not rules.is_tick_under_way(other, now) or @crowds(other.request.pattern.name, now)
    }

    if voice.has_started(now) { @note(voice, min(voice.end(), now), motor) }
  }

  @crowded_until.retain((_, until) => until > now)
}

// Returns the spacing that a plan starts from.
pub fn Spacing.from(self, now: Duration) -> Spacing {
  Spacing { ..self, free_at: max(@free_at, now) }
}

pub fn Spacing.is_crowded(self, voice: Voice, now: Duration) -> Bool {
  claim result
    == (voice.request.pattern.kind is :tick(_) and @crowds(voice.request.pattern.name, now))

  voice.request.pattern.kind is :tick(_)
    and @crowded_until.get(voice.name()) is some(until)
    and now < until
}
