// Plays out a whole list of events at once, for a recording, a test or a scripted effect.
part of mixer

// Returns what the motor would do from now on, if each event were given to this mixer at its own
// time. Events that are already due are given now, in the order that they're in. The mixer itself
// doesn't change.
pub fn Mixer.preview(self, events: [Event], now: Duration) -> Schedule fails TimeError {
  claim never panics
  claim terminates
  claim fails == (now < @track.now)

  // The changes are what some track plays after this mixer's past, so they keep a track's limits.
  claim if succeeds {
    any track: Track {
      track.goes_on_from(@track, now) and track.has_played(result.changes, now)
    }
  }

  claim if succeeds {
    every play in result.plays { rules.starts_in_time(play.request, play.start) }
  }

  claim if succeeds {
    every request: Request {
      rules.adds_up(
        times_reported(result, request),
        @times_wanted(in_turn(events, now), now, request),
        request,
        events,
      )
    }
  }

  claim if succeeds {
    every play in result.plays {
      play.request.pattern.kind is :texture(_) or any voice: Voice {
        voice.as_play() == play
          and voice.suits(@track.motor)
          and rules.is_of_ring_in(voice, @history + events)
          and rules.has_rhythm(result.changes, voice, now)
      }
    }
  }

  var mixer = copy self
  in_order = in_turn(events, now)
  var done = count_due(in_order, now)
  var whole = Schedule { changes: [], plays: [], pauses: [], omissions: [] }
  var latest = mixer.mix(in_order[..done], now)
  proof starts_each_rhythm(mixer)

  // The voices of whole's plays.
  spec var ended = List<Voice>()
  while done < in_order.size {
    decreases in_order.size - done
    invariant 0 <= done <= in_order.size
      and every event in in_order[done..] { event.at > mixer.track.now }
    invariant mixer.track.goes_on_from(@track, now) and mixer.track.is_played_by(latest.changes)
    invariant mixer.track.has_played_until_now(whole.changes, now)
    invariant whole.plays == ended.map(voice => voice.as_play())
    invariant every voice in ended { voice.end() <= mixer.track.now and voice.suits(@track.motor) }
    invariant every event in mixer.history { @history.has(event) or events.has(event) }
    invariant every voice in ended { rules.is_of_ring_in(voice, mixer.history) }
    invariant every voice in ended + mixer.held() {
      voice.is_texture() or is_felt_in_rhythm(mixer.track, voice, now)
    }

    invariant latest.plays == mixer.held().map(voice => voice.as_play())
    invariant latest.skips == mixer.skipped.map(each => each.as_skip()) and whole.skips.is_empty()
    invariant every play in whole.plays + latest.plays {
      rules.starts_in_time(play.request, play.start)
    }

    invariant every request: Request {
      rules.adds_up(
        times_reported(whole, request) + times_reported(latest, request),
        @times_wanted(in_order[..done], now, request),
        request,
        events,
      )
    }

    invariant every name: Text {
      Slot.of(mixer.background.voices, name, @track.motor, mixer.track.now)
        == @slot_at(name, now).after_all(in_order[..done])
    }

    at = in_order[done].at
    batch = in_order[done..done + count_due(in_order[done..], at)]
    spec earlier = whole
    spec last = latest
    spec before = mixer
    append_settled(edit whole, latest, until: at)
    latest = mixer.mix(batch, at)
    prove every request: Request {
      rules.times_asked(in_order[..done + batch.size], request)
        == rules.times_asked(in_order[..done], request) + rules.times_asked(batch, request)
    }

    prove in_order[..done + batch.size] == in_order[..done] + batch
    prove every name: Text {
      before.slot_at(name, at) == @slot_at(name, now).after_all(in_order[..done]).at(at)
    } by {
      drops_the_ended(before.background.voices, name, @track.motor, before.track.now, at)
    }

    prove every name: Text {
      @slot_at(name, now).after_all(in_order[..done] + batch)
        == before.slot_at(name, at).after_all(batch)
    } by {
      counts_a_batch(@slot_at(name, now), in_order[..done], batch, at)
    }

    prove every request: Request {
      slot = @slot_at(request.pattern.name, now)
      slot.times_faded(in_order[..done] + batch, request)
        == slot.times_faded(in_order[..done], request)
          + before.slot_at(request.pattern.name, at).times_faded(batch, request)
    } by {
      counts_a_batch(@slot_at(request.pattern.name, now), in_order[..done], batch, at)
    }

    done += batch.size
    proof settles_the_past(
      before.track, mixer.track, earlier.changes, last.changes, whole.changes, now,
    )
    proof counts_unfinished(before.held(), at)
    proof keeps_each_rhythm(before, mixer, ended, now)
    prove whole.plays == earlier.plays + last.plays.filter(play => play.end <= at)
    spec ended = ended + before.held().filter(voice => voice.end() <= at)
    prove every request: Request {
      times_reported(whole, request) + before.times_wanted([], at, request)
        == times_reported(earlier, request) + times_reported(last, request)
    }
  }

  spec settled = whole.changes
  append_settled(edit whole, latest, until: none)
  proof settles_the_rest(mixer.track, settled, latest.changes, whole.changes, now)
  prove whole.plays == (ended + mixer.held()).map(voice => voice.as_play())
  prove every voice in ended + mixer.held() { rules.is_of_ring_in(voice, @history + events) } by {
    stays_asked_for(voice, mixer.history, @history, events)
  }

  prove every voice in ended + mixer.held() {
    voice.suits(@track.motor)
      and (voice.is_texture() or rules.has_rhythm(whole.changes, voice, now))
  }

  Schedule { ..whole, skips: latest.skips }
}

// Returns the events in the order in which they're applied.
fn in_turn(events: [Event], now: Duration) -> List<Event> {
  claim is_permutation(result, events)
  claim every j in 0..result.size {
    every i in 0..j { result[i].at <= max(result[j].at, now) }
  }

  events.sorted_by(event => max(event.at, now))
}

// Returns how many of these events have come by now. The others follow them in order of time.
fn count_due(events: [Event], now: Duration) -> Int {
  proved require every j in 0..events.size {
    every i in 0..j { events[i].at <= max(events[j].at, now) }
  }

  claim 0 <= result <= events.size
  claim every index, event in events { (event.at <= now) == (index < result) }

  events.partition_point(event => event.at <= now)
}

// Adds what a schedule settles before the next one replaces it, or all of it if none does.
fn append_settled(edit whole: Schedule, next: Schedule, until: Duration?) {
  proved require can_join(whole.changes, next.changes)
  claim is_joined(whole.changes, old whole.changes, next.changes, until)
  claim whole.plays
    == old whole.plays + next.plays.filter(play => play.end <= (until else play.end))
  claim whole.omissions == old whole.omissions + next.omissions and whole.skips == old whole.skips

  append_changes(edit whole.changes, next.changes, until)
  whole.plays.extend(next.plays.filter(play => play.end <= (until else play.end)))
  whole.omissions.extend(next.omissions)
  for pause in next.pauses {
    end = min(pause.until, until else pause.until)
    if pause.from < end { join_pause(edit whole.pauses, Pause { ..pause, until: end }) }
  }
}

fn append_changes(edit changes: List<Change>, next: [Change], until: Duration?) {
  proved require can_join(changes, next)
  claim is_joined(changes, old changes, next, until)

  for index, change in next {
    invariant if index == 0 {
      changes == old changes
    } else {
      changes.size > 0
        and changes[changes.size - 1].strength == next[index - 1].strength
        and changes[changes.size - 1].at <= next[index - 1].at
        and ((old changes).size > 0 or changes[0] == next[0])
    }

    invariant every time: Duration {
      rules.strength_at(changes, time) == rules.strength_at(
        if index == 0 or time < next[0].at { old changes } else { next[..index] },
        time,
      )
    }

    if until is some(end) and change.at >= end {
      prove every time: Duration {
        time >= end or rules.strength_at(next, time) == rules.strength_at(next[..index], time)
      }

      break
    }

    if changes.last()?.strength != change.strength { changes.push(change) }
  }
}

// Joins the pause to the last one of its texture, if it carries that on.
fn join_pause(edit pauses: List<Pause>, pause: Pause) {
  if edit pauses.last_where(each => each.texture == pause.texture) is some(last)
      and last.until == pause.from
      and last.reason == pause.reason {
    last.until = pause.until
  } else {
    pauses.push(pause)
  }
}
