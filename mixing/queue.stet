// The requests that want the motor, while a call's events are being applied to them.
import ./motor { Motor }
import ./rings { Ring, Rings, Round }
import ./rules
import ./schedule { Event, Omission, Reason, Request }
import ./slot { Slot, finds_texture, keeps_slots }
import ./span { Span }
import ./track { Track }
import ./voice { LeftOut, Voice, is_round_for }

pub data Queue {
  voices: List<Voice>,
  omissions: List<Omission> = [],

  // The name of the texture that had the motor when the call came, if one did.
  felt: Text?,

  // The number of the latest request.
  serial: u64,
  rings: Rings,
}

pub spec fn Queue.tally(self, request: Request) -> Int {
  rules.times_held(@voices, request) + rules.times_omitted(@omissions, request)
}

pub spec fn Queue.slot(self, name: Text, track: Track) -> Slot {
  Slot.of(@voices, name, track.motor, track.now)
}

// How often a request is to be counted, once these events have been applied.
spec fn Queue.times_wanted(self, events: [Event], track: Track, request: Request) -> Int {
  @tally(request)
    + rules.times_asked(events, request)
    + @slot(request.pattern.name, track).times_faded(events, request)
}

// Whether its textures are what this event makes of the earlier queue's.
spec fn Queue.follows(self, earlier: Queue, event: Event, track: Track) -> Bool {
  every name: Text { @slot(name, track) == earlier.slot(name, track).after(event) }
}

// Whether it has every round of a ring that this event asks for, unless that was merged.
pub spec fn Queue.has_rounds_of(self, event: Event) -> Bool {
  :play(ring) = event.action else return true
  :ring(_, rounds) = ring.kind else return true
  rules.is_merged(ring, event.at, @omissions)
    or every index in 0..rounds { @tally(rules.round_of(ring, event.at, index)) > 0 }
}

// Whether each voice is one of the earlier ones, or else has just been accepted.
pub spec fn Queue.comes_from(self, earlier: [Voice], track: Track, now: Duration) -> Bool {
  every voice in @voices {
    earlier.has(voice)
      or (voice.suits(track.motor)
        and (voice.start == now or (voice.is_round() and voice.start > now)))
  }
}

// Whether each voice that had started is still there as it was, or else is said to be cut short.
pub spec fn Queue.accounts_for(self, earlier: Queue, now: Duration) -> Bool {
  earlier.omissions.is_prefix_of(@omissions) and every voice in earlier.voices {
    voice.start >= now or @voices.has(voice) or rules.is_cut_short(voice, @omissions)
  }
}

// Whether the texture that has the motor is still there, and would finish the pulse that it's in.
pub spec fn Queue.finishes_pulse(self, track: Track) -> Bool {
  (any voice in @voices { @is_felt(voice) })
    and every voice in @voices { not @is_felt(voice) or voice.finishes_pulse(track) }
}

pub spec fn Queue.is_felt(self, voice: Voice) -> Bool {
  voice.is_texture() and @felt == voice.request.pattern.name
}

pub spec fn cancels(event: Event, name: Text?) -> Bool {
  event.action is :cancel_all or (event.action is :cancel(canceled) and name == canceled)
}

spec fn asks_for_texture(event: Event, name: Text) -> Bool {
  event.action is :play(pattern) and pattern.kind is :texture(_) and pattern.name == name
}

// Whether these events cancel a name, and don't ask for a texture of that name afterward.
spec fn leave_canceled(events: [Event], name: Text) -> Bool {
  last = events.last() else return false
  cancels(last, name)
    or (not asks_for_texture(last, name) and leave_canceled(events[..events.size - 1], name))
}

// Whether these events have started the fades that they should, and have left all others alone.
pub spec fn obeys_cancels(
  voices: [Voice],
  earlier: [Voice],
  events: [Event],
  motor: Motor,
  now: Duration,
) -> Bool {
  (every voice in voices {
    not voice.is_texture() or may_remain(voice, earlier, events, motor, now)
  })
    and every texture in earlier {
      not texture.is_texture() or goes_on(texture, voices, events, motor, now)
    }
}

// All that's left of a canceled texture is a fade that's over in time. Unless it's asked for, a
// texture is as it was, or has just begun to fade.
spec fn may_remain(
  voice: Voice,
  earlier: [Voice],
  events: [Event],
  motor: Motor,
  now: Duration,
) -> Bool {
  pattern = voice.request.pattern
  (not leave_canceled(events, pattern.name)
      or (voice.is_fading() and voice.end() <= now + pattern.fade))
    and (earlier.has(voice)
      or (any event in events { asks_for_texture(event, pattern.name) })
      or ((any event in events { cancels(event, pattern.name) })
        and any texture in earlier { rules.is_fade_of(voice, texture, motor, now) }))
}

// Unless it's asked for or everything is canceled, a fade goes on as it was, and a texture that's
// canceled gets its fade.
spec fn goes_on(
  texture: Voice,
  voices: [Voice],
  events: [Event],
  motor: Motor,
  now: Duration,
) -> Bool {
  name = texture.request.pattern.name
  if any event in events { asks_for_texture(event, name) or event.action is :cancel_all } {
    return true
  }

  if texture.is_fading() or not (any event in events { cancels(event, name) }) {
    return voices.has(texture)
  }

  not rules.has_fade(texture, motor, now)
    or any voice in voices { rules.is_fade_of(voice, texture, motor, now) }
}

// Whether these voices have the same textures as the earlier ones, apart from any of this name.
pub spec fn keeps_textures(voices: [Voice], earlier: [Voice], except: Text?) -> Bool {
  (every voice in voices {
    not voice.is_texture() or except == voice.request.pattern.name or earlier.has(voice)
  })
    and every voice in earlier {
      not voice.is_texture() or except == voice.request.pattern.name or voices.has(voice)
    }
}

pub proof fn only_textures_count(
  voices: [Voice],
  earlier: [Voice],
  same_voices: [Voice],
  same_earlier: [Voice],
  events: [Event],
  motor: Motor,
  now: Duration,
) {
  require obeys_cancels(voices, earlier, events, motor, now)
  require keeps_textures(same_voices, voices, none), keeps_textures(earlier, same_earlier, none)
  claim obeys_cancels(same_voices, same_earlier, events, motor, now)
}

spec fn texture_name(request: Request) -> Text? {
  if request.pattern.kind is :texture(_) { request.pattern.name } else { none }
}

// Whether the ticks and alerts are in the order in which they're to have the motor.
pub spec fn Queue.is_in_order(self, now: Duration) -> Bool {
  every j in 0..@voices.size {
    every i in 0..j {
      @voices[i].is_texture()
        or @voices[j].is_texture()
        or rules.goes_before(@voices[i], @voices[j], now)
    }
  }
}

// Whether the track has no plan yet, and each texture has begun and suits its motor.
pub spec fn Queue.can_be_renewed(self, track: Track) -> Bool {
  track.stops_at() <= track.now and every voice in @voices {
    not voice.is_texture() or (voice.start <= track.now and voice.suits(track.motor))
  }
}

// Whether an omission is one that these events call for.
pub spec fn is_caused_by(omission: Omission, events: [Event], now: Duration) -> Bool {
  any event in events { is_called_for(omission, event, now) }
}

pub spec fn is_called_for(omission: Omission, event: Event, now: Duration) -> Bool {
  omitted = omission.request.pattern
  match event.action {
    :cancel_all => omission.reason is :canceled
    :cancel(name) => omission.reason is :canceled and omitted.name == name
    :play(pattern) => if pattern.kind is :ring(_, _) {
      omitted == pattern
        and if omission.reason is :merged {
          omission.request.at == event.at
        } else {
          omission.reason is :too_late
            and event.at <= omission.request.at
            and rules.deadline(omission.request) < now
        }
    } else if rules.starts_in_time(Request { pattern, at: event.at }, now) {
      omission.reason is :renewed
        and omitted.name == pattern.name
        and omitted.kind is :texture(_)
        and pattern.kind is :texture(_)
    } else {
      omission.reason is :too_late and omission.request == Request { pattern, at: event.at }
    }
  }
}

// Whether an omission is of one of these rounds, for the same reason, after its due time.
pub spec fn was_skipped(omission: Omission, skipped: [LeftOut], now: Duration) -> Bool {
  omission.start is none and omission.request.at < now and any each in skipped {
    each.voice.request == omission.request and each.reason == omission.reason
  }
}

// Gives up the skipped rounds whose due time has passed, and lets the others try again.
pub fn Queue.take_back(edit self, skipped: [LeftOut], track: Track, now: Duration) {
  proved require every each in skipped { each.voice.is_round() and each.voice.suits(track.motor) }
  claim every request: Request {
    @tally(request) == (old self).tally(request) + rules.times_left_out(skipped, request)
  }

  claim @felt == old @felt and (old @voices).is_prefix_of(@voices)
  claim if rules.has_one_texture_per_name(old @voices) { rules.has_one_texture_per_name(@voices) }
  claim if (old self).finishes_pulse(track) { @finishes_pulse(track) }
  claim if (old self).can_be_renewed(track) { @can_be_renewed(track) }
  claim rules.count_started(@voices, now) == rules.count_started(old @voices, now)
  claim every omission in @omissions {
    (old @omissions).has(omission) or was_skipped(omission, skipped, now)
  }

  claim @comes_from(old @voices, track, now) and keeps_textures(@voices, old @voices, none)

  for each in skipped {
    if each.is_final(now) {
      @omissions.push(Omission { ..each.as_omission(now), start: none })
    } else {
      @voices.push(each.voice)
    }
  }
}

pub fn Queue.apply(edit self, events: [Event], track: Track, now: Duration) {
  proved require now == track.now and @can_be_renewed(track)
  proved require rules.has_one_texture_per_name(@voices)
  proved require every event in events { event.at <= now }
  claim every request: Request {
    rules.adds_up(@tally(request), (old self).times_wanted(events, track, request), request, events)
  }

  claim every name: Text {
    @slot(name, track) == (old self).slot(name, track).after_all(events)
  }

  claim every event in events { @has_rounds_of(event) }
  claim if events.last()?.action is some(:cancel_all) { @voices.is_empty() }
  claim @felt == old @felt and rules.has_one_texture_per_name(@voices)
  claim if (old self).finishes_pulse(track) and not events.any(event => cancels(event, @felt)) {
    @finishes_pulse(track)
  }

  claim rules.count_started(@voices, now) <= rules.count_started(old @voices, now)
  claim every omission in @omissions {
    (old @omissions).has(omission) or is_caused_by(omission, events, now)
  }

  claim @comes_from(old @voices, track, now) and @accounts_for(old self, now)
  claim obeys_cancels(@voices, old @voices, events, track.motor, now)

  for index, event in events {
    // The proof is slow without the second of these.
    invariant @can_be_renewed(track) and @accounts_for(old self, now)
    invariant rules.has_one_texture_per_name(@voices)
    invariant obeys_cancels(@voices, old @voices, events[..index], track.motor, now)
    invariant every name: Text {
      @slot(name, track) == (old self).slot(name, track).after_all(events[..index])
    }

    invariant every done in events[..index] { @has_rounds_of(done) }
    invariant every request: Request {
      rules.adds_up(
        @tally(request),
        (old self).times_wanted(events[..index], track, request),
        request,
        events,
      )
    }

    match event.action {
      :play(pattern) => @ask(Request { pattern, at: event.at }, track, now)
      :cancel(name) => @cancel(name, track, now)
      :cancel_all => {
        @omit_where(_ => true, :canceled, now)
        @rings = Rings.new()
        prove every name: Text { @slot(name, track).texture is none } by {
          finds_texture(@voices, name)
        }
      }
    }
  }
}

// Adds a request, or one for each round if it's a ring.
fn Queue.ask(edit self, request: Request, track: Track, now: Duration) {
  spec event = Event.play(request.pattern, request.at)

  proved require now == track.now and @can_be_renewed(track) and request.at <= now
  claim every other: Request {
    least = (old self).tally(other) + if other == request { 1 } else { 0 }
    @tally(other) == least or (@tally(other) > least and rules.may_follow(other, event))
  }

  claim @has_rounds_of(event) and @felt == old @felt and @can_be_renewed(track)
  claim if rules.has_one_texture_per_name(old @voices) { rules.has_one_texture_per_name(@voices) }
  claim if (old self).finishes_pulse(track) { @finishes_pulse(track) }
  claim rules.count_started(@voices, now) <= rules.count_started(old @voices, now)
  claim every omission in @omissions {
    (old @omissions).has(omission) or is_called_for(omission, event, now)
  }

  claim @comes_from(old @voices, track, now) and @accounts_for(old self, now)
  claim keeps_textures(@voices, old @voices, texture_name(request))
  claim if rules.has_one_texture_per_name(old @voices) { @follows(old self, event, track) }

  :ring(period, rounds) = request.pattern.kind else {
    _ = @add(request, round: none, track, now)
    return
  }

  if @rings.is_ringing(request.pattern.name, request.at) {
    @omissions.push(Omission { request, reason: :merged, at: now, start: none })
    return
  }

  serial = @next_serial()
  var accepted = 0
  for index in 0..rounds {
    invariant every done in 0..index {
      @tally(rules.round_of(request.pattern, request.at, done)) > 0
    }

    invariant every other: Request {
      least = (old self).tally(other) + if other == request and index > 0 { 1 } else { 0 }
      @tally(other) == least or (@tally(other) > least and rules.may_follow(other, event))
    }

    invariant if rules.has_one_texture_per_name(old @voices) {
      rules.has_one_texture_per_name(@voices) and @follows(old self, event, track)
    }

    round = Round.of(request, serial, index, track.motor)
    due = request.at + period * index
    if @add(Request { ..request, at: due }, round, track, now) { accepted += 1 }
  }

  span = Span { from: request.at, until: request.at + period * rounds }
  @rings.begin(request.pattern.name, Ring { serial, span, rounds_left: accepted })
}

fn Queue.next_serial(edit self) -> u64 {
  @serial +%= 1
  @serial
}

// Returns false if the request has come too late.
fn Queue.add(edit self, request: Request, round: Round?, track: Track, now: Duration) -> Bool {
  proved require is_round_for(round, request, track.motor)
  proved require now == track.now and @can_be_renewed(track)
  proved require request.at <= now or request.pattern.kind is :ring(_, _)
  claim every other: Request {
    @tally(other) == (old self).tally(other) + if other == request { 1 } else { 0 }
  }

  claim @felt == old @felt
  claim if rules.has_one_texture_per_name(old @voices) { rules.has_one_texture_per_name(@voices) }
  claim if (old self).finishes_pulse(track) { @finishes_pulse(track) }

  claim rules.count_started(@voices, now) <= rules.count_started(old @voices, now)
  claim every omission in @omissions {
    (old @omissions).has(omission)
      or (is_called_for(omission, Event.play(request.pattern, request.at), now)
        and omission.reason is not :merged)
  }

  claim @comes_from(old @voices, track, now) and @accounts_for(old self, now)
  claim keeps_textures(@voices, old @voices, texture_name(request))
  claim if rules.has_one_texture_per_name(old @voices) {
    @follows(old self, Event.play(request.pattern, request.at), track)
  } by {
    keeps_slots(@voices, old @voices, texture_name(request))
    finds_texture(@voices, request.pattern.name)
    finds_texture(old @voices, request.pattern.name)
  }

  start = max(now, request.at)
  var voice = Voice.accept(request, round, track.motor, start, @next_serial()) else {
    @omissions.push(Omission { request, reason: :too_late, at: now, start: none })
    return false
  }

  if voice.is_texture()
      and @voices.first_where(each => is_renewed_by(each, voice)) is some(earlier) {
    voice.renew(earlier, track, is_felt: @felt == earlier.name())
    @omit_where(each => is_renewed_by(each, voice), :renewed, now)
  }

  @voices.push(voice)
  true
}

// Ends the requests of this name, apart from a fade. A texture may leave one behind.
fn Queue.cancel(edit self, name: Str, track: Track, now: Duration) {
  spec event = Event.cancel(name, now)

  proved require now == track.now and @can_be_renewed(track)
  proved require rules.has_one_texture_per_name(@voices)
  claim every request: Request {
    is_fade = (old self).slot(name, track).fade_for(event) == request
    @tally(request) == (old self).tally(request) + if is_fade { 1 } else { 0 }
  }

  claim @felt == old @felt and @can_be_renewed(track) and rules.has_one_texture_per_name(@voices)
  claim if (old self).finishes_pulse(track) and not cancels(event, @felt) { @finishes_pulse(track) }
  claim rules.count_started(@voices, now) <= rules.count_started(old @voices, now)
  claim every omission in @omissions {
    (old @omissions).has(omission) or is_called_for(omission, event, now)
  }

  claim @comes_from(old @voices, track, now) and @accounts_for(old self, now)
  claim every voice in @voices {
    ((old @voices).has(voice) and (voice.name() != name or voice.is_fading()))
      or (voice.name() == name
        and any texture in old @voices { rules.is_fade_of(voice, texture, track.motor, now) })
  }

  claim every voice in old @voices {
    if voice.name() != name or voice.is_fading() {
      @voices.has(voice)
    } else if rules.has_fade(voice, track.motor, now) {
      any each in @voices { rules.is_fade_of(each, voice, track.motor, now) }
    }
  }

  claim @follows(old self, event, track) by {
    keeps_slots(@voices, old @voices, name)
    finds_texture(@voices, name)
    finds_texture(old @voices, name)
  }

  fade = @fade_of(name, track, now)
  prove @slot(name, track).fade_for(event) == fade?.request by { finds_texture(@voices, name) }
  @omit_where(voice => voice.name() == name and not voice.is_fading(), :canceled, now)
  prove every omission in @omissions {
    (old @omissions).has(omission) or is_called_for(omission, event, now)
  }

  prove @accounts_for(old self, now)
  prove rules.count_started(@voices, now) <= rules.count_started(old @voices, now)
  prove rules.has_one_texture_per_name(@voices)
  prove if (old self).finishes_pulse(track) and not cancels(event, @felt) { @finishes_pulse(track) }
  prove every voice in @voices {
    if fade is not none { not voice.is_texture() or voice.name() != name }
  }

  if take fade is some(voice) { @voices.push(voice) }
  @rings.forget(name)
}

// Returns the fade that canceling this name would start.
fn Queue.fade_of(self, name: Str, track: Track, now: Duration) -> Voice? {
  proved require now == track.now and @can_be_renewed(track)
  claim if result is some(fade) {
    fade.name() == name
      and fade.suits(track.motor)
      and any voice in @voices { rules.is_fade_of(fade, voice, track.motor, now) }
  } else {
    every voice in @voices {
      voice.name() != name or not rules.has_fade(voice, track.motor, now)
    }
  }

  claim if result is some(fade) and rules.has_one_texture_per_name(@voices) {
    every voice in @voices {
      not voice.is_texture()
        or voice.name() != name
        or rules.is_fade_of(fade, voice, track.motor, now)
    }
  }

  texture =
    try @voices.first_where(voice => voice.can_fade(track.motor, now) and voice.name() == name)
  prove every voice in @voices {
    if rules.has_one_texture_per_name(@voices) and voice.is_texture() and voice.name() == name {
      voice == texture
    }
  } by {
    rules.name_tells_texture(@voices, voice, texture)
  }

  texture.fade_from(now)
}

fn is_renewed_by(earlier: Voice, later: Voice) -> Bool {
  earlier.is_texture() and earlier.name() == later.name()
}

fn Queue.omit_where(edit self, matches: pure fn(Voice) -> Bool, reason: Reason, now: Duration) {
  claim every request: Request { @tally(request) == (old self).tally(request) }

  @omissions.append(@voices.filter(matches).map(voice => voice.omit(reason, now)))
  @voices.retain(voice => not matches(voice))
}

// Puts the highest priority first. Among equals, what has started leads, and then the earliest
// event, and then what was asked for first.
pub fn Queue.sort(edit self, now: Duration) {
  claim every request: Request { @tally(request) == (old self).tally(request) }
  claim is_permutation(@voices, old @voices)
  claim @omissions == old @omissions and @felt == old @felt
  claim if rules.has_one_texture_per_name(old @voices) { rules.has_one_texture_per_name(@voices) }
  claim if rules.count_started(@voices, now) <= 1 { @is_in_order(now) }

  @voices.sort_by(
    voice => (-i128(voice.priority()), not voice.has_started(now), voice.request.at, voice.serial)
  )
}
