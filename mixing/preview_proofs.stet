// The terms and lemmas that show a preview to be what its mixer's track plays.
part of mixer

proof fn counts_unfinished(voices: [Voice], now: Duration) {
  spec plays = voices.map(voice => voice.as_play())
  claim plays.filter(play => play.end <= now)
    == voices.filter(voice => voice.end() <= now).map(voice => voice.as_play())
  claim every request: Request {
    rules.times_played(plays.filter(play => play.end <= now), request)
        + rules.times_unfinished(voices, request, now)
      == rules.times_played(plays, request)
  }
}

proof fn stays_asked_for(voice: Voice, history: [Event], past: [Event], events: [Event]) {
  require rules.is_of_ring_in(voice, history)
  require every event in history { past.has(event) or events.has(event) }
  claim rules.is_of_ring_in(voice, past + events)
}

spec fn is_before(time: Duration, until: Duration?) -> Bool { until is not some(end) or time < end }

spec fn can_join(earlier: [Change], next: [Change]) -> Bool {
  next.size > 0
    and rules.are_in_time_order(earlier)
    and rules.are_in_time_order(next)
    and every change in earlier { change.at < next[0].at }
}

// Whether these changes are the earlier ones, and then the next ones up to a time.
spec fn is_joined(changes: [Change], earlier: [Change], next: [Change], until: Duration?) -> Bool {
  first = next.first() else return false
  rules.are_in_time_order(changes)
    and earlier.is_prefix_of(changes)
    and (earlier.size > 0 or not is_before(first.at, until) or changes.first() == first)
    and (until is not none or changes.last()?.strength == next[next.size - 1].strength)
    and (every change in changes {
      earlier.has(change) or (next.has(change) and is_before(change.at, until))
    })
    and every time: Duration {
      not is_before(time, until)
        or rules.strength_at(changes, time)
          == rules.strength_at(if time < first.at { earlier } else { next }, time)
    }
}

proof fn settles_the_past(
  before: Track,
  after: Track,
  settled: [Change],
  replaced: [Change],
  joined: [Change],
  from: Duration,
) {
  require from <= before.now < after.now, after.carries_on(before, after.now)
  require before.has_played_until_now(settled, from), before.is_played_by(replaced)
  require is_joined(joined, settled, replaced, after.now)
  claim after.has_played_until_now(joined, from)

  prove every time: Duration {
    if from <= time < after.now { rules.strength_at(joined, time) == after.felt_at(time) }
  } by {
    track.keeps_the_past(before, after, time)
    track.is_felt_as_planned(before, time)
  }
}

proof fn settles_the_rest(
  last: Track,
  settled: [Change],
  latest: [Change],
  joined: [Change],
  from: Duration,
) {
  require from <= last.now, last.has_played_until_now(settled, from), last.is_played_by(latest)
  require is_joined(joined, settled, latest, none)
  claim last.has_played(joined, from)

  prove every time: Duration {
    time < from or rules.strength_at(joined, time) == last.felt_at(time)
  } by {
    track.is_felt_as_planned(last, time)
  }
}

// Whether the motor has kept a voice's rhythm since the given time, and will keep it to its end.
spec fn is_felt_in_rhythm(felt: Track, voice: Voice, from: Duration) -> Bool {
  every time: Duration {
    if max(voice.start, from) <= time < voice.end() {
      (felt.felt_at(time) > 0) == rules.has_pulse_at(voice.shape.pulses, voice.start, time)
    }
  }
}

proof fn starts_each_rhythm(mixer: Mixer) {
  require every voice in mixer.foreground { rules.keeps_rhythm(mixer.track, voice) }
  claim every voice in mixer.foreground { is_felt_in_rhythm(mixer.track, voice, mixer.track.now) }

  prove every time: Duration {
    time < mixer.track.now or mixer.track.felt_at(time) == mixer.track.strength_at(time)
  } by {
    track.is_felt_as_planned(mixer.track, time)
  }
}

proof fn keeps_each_rhythm(before: Mixer, after: Mixer, ended: [Voice], from: Duration) {
  spec now = after.track.now

  require before.track.now <= now, after.track.carries_on(before.track, now)
  require every voice in ended + before.held() {
    voice.is_texture() or is_felt_in_rhythm(before.track, voice, from)
  }

  require every voice in after.foreground {
    rules.keeps_rhythm(after.track, voice) and (voice.start >= now or before.foreground.has(voice))
  }

  claim every voice in ended + before.held() {
    voice.is_texture() or voice.end() > now or is_felt_in_rhythm(after.track, voice, from)
  }

  claim every voice in after.foreground { is_felt_in_rhythm(after.track, voice, from) }

  starts_each_rhythm(after)
  prove every time: Duration {
    time >= now or after.track.felt_at(time) == before.track.felt_at(time)
  } by {
    track.keeps_the_past(before.track, after.track, time)
  }
}
