// What a queue promises as events are applied to it. None of this is compiled.
part of queue

// What each change needs of a queue, and leaves true. The track has no plan yet, and each name has
// one texture at most, which has begun and suits the motor.
pub spec fn Queue.is_sound(self, track: Track) -> Bool {
  track.stops_at() <= track.now
    and rules.has_one_texture_per_name(@voices)
    and every voice in @voices {
      not voice.is_texture() or (voice.start <= track.now and voice.suits(track.motor))
    }
}

// Whether this queue is all that these events should make of the earlier one.
pub spec fn Queue.obeys(self, earlier: Queue, events: [Event], track: Track) -> Bool {
  @follows(earlier, events, track)
    and @adds_only_for(earlier, events, track.now)
    and (every event in events { @has_rounds_of(event) })
    and every request: Request {
      rules.adds_up(@tally(request), earlier.times_wanted(events, track, request), request, events)
    }
}

// The part of that which is about the voices that it holds.
pub spec fn Queue.follows(self, earlier: Queue, events: [Event], track: Track) -> Bool {
  @is_sound(track)
    and @felt == earlier.felt
    and @comes_from(earlier.voices, track)
    and @accounts_for(earlier, track.now)
    and rules.count_started(@voices, track.now) <= rules.count_started(earlier.voices, track.now)
    // The slots say what becomes of each texture. One that no event is for keeps its place too.
    and (every name: Text {
      @slot(name, track) == earlier.slot(name, track).after_all(events)
    })
    and rules.leaves_alone(@voices, earlier.voices, events)
    and (not earlier.finishes_pulse(track)
      or (any event in events { rules.cancels(event, @felt) })
      or @finishes_pulse(track))
}

// Whether each omission and each round that's new is owed to one of these events.
pub spec fn Queue.adds_only_for(self, earlier: Queue, events: [Event], now: Duration) -> Bool {
  (every omission in @omissions {
    earlier.omissions.has(omission) or rules.is_caused_by(omission, events, now)
  })
    and every voice in @voices {
      earlier.voices.has(voice) or rules.is_of_ring_in(voice, events)
    }
}

pub spec fn Queue.tally(self, request: Request) -> Int {
  rules.times_held(@voices, request) + rules.times_omitted(@omissions, request)
}

pub spec fn Queue.slot(self, name: Text, track: Track) -> Slot {
  Slot.of(@voices, name, track.motor, track.now)
}

// How often a request is to be counted, once these events have been applied.
spec fn Queue.times_wanted(self, events: [Event], track: Track, request: Request) -> Int {
  @tally(request)
    + rules.times_asked(events, request)
    + @slot(request.pattern.name, track).times_faded(events, request)
}

// Whether it has every round of a ring that this event asks for, unless that was merged.
pub spec fn Queue.has_rounds_of(self, event: Event) -> Bool {
  :play(ring) = event.action else return true
  :ring(_, rounds) = ring.kind else return true
  rules.is_merged(ring, event.at, @omissions)
    or every index in 0..rounds { @tally(rules.round_of(ring, event.at, index)) > 0 }
}

// Whether each voice is one of the earlier ones, or else has just been accepted.
pub spec fn Queue.comes_from(self, earlier: [Voice], track: Track) -> Bool {
  every voice in @voices {
    earlier.has(voice)
      or (voice.suits(track.motor)
        and (voice.start == track.now or (voice.is_round() and voice.start > track.now)))
  }
}

// Whether each voice that had started is still there as it was, or else is said to be cut short.
pub spec fn Queue.accounts_for(self, earlier: Queue, now: Duration) -> Bool {
  earlier.omissions.is_prefix_of(@omissions) and every voice in earlier.voices {
    voice.start >= now or @voices.has(voice) or rules.is_cut_short(voice, @omissions)
  }
}

// Whether the texture that has the motor is still there, and would finish the pulse that it's in.
pub spec fn Queue.finishes_pulse(self, track: Track) -> Bool {
  (any voice in @voices { @is_felt(voice) })
    and every voice in @voices { not @is_felt(voice) or voice.finishes_pulse(track) }
}

pub spec fn Queue.is_felt(self, voice: Voice) -> Bool {
  voice.is_texture() and @felt == voice.request.pattern.name
}

// Whether the ticks and alerts are in the order in which they're to have the motor.
pub spec fn Queue.is_in_order(self, now: Duration) -> Bool {
  every j in 0..@voices.size {
    every i in 0..j {
      @voices[i].is_texture()
        or @voices[j].is_texture()
        or rules.goes_before(@voices[i], @voices[j], now)
    }
  }
}

// The name of the one texture that an event may change, unless it cancels everything.
spec fn texture_name(event: Event) -> Text? {
  match event.action {
    :play(pattern) => if pattern.kind is :texture(_) { pattern.name } else { none }
    :cancel(name) => name
    :cancel_all => none
  }
}

proof fn changes_one_slot(earlier: Queue, later: Queue, event: Event, track: Track) {
  require earlier.is_sound(track), later.is_sound(track)
  require event.at <= track.now, event.action is not :cancel_all
  require rules.keeps_textures(later.voices, earlier.voices, texture_name(event))
  require texture_name(event) is not some(name)
    or later.slot(name, track) == earlier.slot(name, track).after(event)
  claim every name: Text {
    later.slot(name, track) == earlier.slot(name, track).after_all([event])
  }

  keeps_slots(later.voices, earlier.voices, texture_name(event))
}

// A queue that obeys some events, and then one more, obeys them all.
proof fn obeys_in_turn(
  first: Queue,
  middle: Queue,
  last: Queue,
  events: [Event],
  index: Int,
  track: Track,
) {
  require 0 <= index < events.size, every event in events { event.at <= track.now }
  require middle.obeys(first, events[..index], track), last.obeys(middle, [events[index]], track)
  claim last.obeys(first, events[..index + 1], track)
}

// Whether this is the earlier queue, once all that an event is for has been omitted.
spec fn Queue.has_omitted_for(
  self,
  earlier: Queue,
  event: Event,
  reason: Reason,
  now: Duration,
) -> Bool {
  @felt == earlier.felt
    and rules.has_one_texture_per_name(@voices)
    and rules.count_started(@voices, now) <= rules.count_started(earlier.voices, now)
    and (every voice in @voices {
      earlier.voices.has(voice) and not rules.disturbs(event, voice)
    })
    and (every voice in earlier.voices { rules.disturbs(event, voice) or @voices.has(voice) })
    and @accounts_for(earlier, now)
    and every omission in @omissions {
      earlier.omissions.has(omission) or any voice in earlier.voices {
        rules.disturbs(event, voice) and omission == voice.omit(reason, now)
      }
    }
}

// What follows if a queue omits what a request renews, which leaves rest, and then adds its voice.
proof fn adds_a_voice(
  earlier: Queue,
  rest: Queue,
  later: Queue,
  added: Voice,
  event: Event,
  track: Track,
) {
  spec now = track.now

  require earlier.is_sound(track), rest.has_omitted_for(earlier, event, :renewed, now)
  require later.voices == rest.voices + [added], later.omissions == rest.omissions
  require later.felt == rest.felt, event.action == :play(added.request.pattern), event.at <= now
  require added.suits(track.motor), rules.is_of_ring_in(added, [event]), not added.is_fading()
  require added.start >= now,
    added.is_round() or (added.start == now and added.request.at == event.at)
  require added.role is not :texture(texture)
    or if earlier.voices.any(voice => rules.disturbs(event, voice)) {
      any voice in earlier.voices {
        rules.disturbs(event, voice) and voice.texture().began == texture.began
      }
    } else {
      texture.began == now
    }

  require not earlier.finishes_pulse(track)
    or not later.is_felt(added)
    or added.finishes_pulse(track)

  claim later.follows(earlier, [event], track) and later.adds_only_for(earlier, [event], now)

  prove if added.is_texture() {
    later.slot(added.name(), track) == earlier.slot(added.name(), track).after(event)
  } by {
    finds_texture(later.voices, added.name())
    finds_texture(earlier.voices, added.name())
  }

  changes_one_slot(earlier, later, event, track)
  prove later.comes_from(earlier.voices, track)
}

// The same if it omits what a cancel ends, and then adds any fade.
proof fn cancels_a_name(
  earlier: Queue,
  rest: Queue,
  later: Queue,
  fade: Voice?,
  name: Text,
  at: Duration,
  track: Track,
) {
  spec (now, event, slot) = (track.now, Event.cancel(name, at), earlier.slot(name, track))

  require earlier.is_sound(track), rest.has_omitted_for(earlier, event, :canceled, now), at <= now
  require later.voices == if fade is some(voice) { rest.voices + [voice] } else { rest.voices }
  require later.omissions == rest.omissions, later.felt == rest.felt
  require fade?.request == slot.fade_for(event)
  require fade is not some(voice)
    or (voice.name() == name
      and voice.suits(track.motor)
      and texture_of(voice) == slot.texture_after(event))

  claim later.follows(earlier, [event], track) and later.adds_only_for(earlier, [event], now)

  finds_texture(earlier.voices, name)
  prove every omission in later.omissions {
    earlier.omissions.has(omission) or rules.is_called_for(omission, event, now)
  }

  prove rest.accounts_for(earlier, now)
  prove rules.count_started(rest.voices, now) <= rules.count_started(earlier.voices, now)
  prove rules.has_one_texture_per_name(rest.voices)
  prove if earlier.finishes_pulse(track) and not rules.cancels(event, earlier.felt) {
    rest.finishes_pulse(track)
  }

  prove every voice in rest.voices {
    if fade is not none { not voice.is_texture() or voice.name() != name }
  }

  prove later.is_sound(track)
  prove rules.keeps_textures(later.voices, earlier.voices, name)
  prove later.slot(name, track) == slot.after(event) by { finds_texture(later.voices, name) }
  changes_one_slot(earlier, later, event, track)
}
