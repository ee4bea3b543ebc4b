// The requests that want the motor, while a call's events are being applied to them. The time
// is the track's throughout.
part queue_promises

import ./rings { Ring, Rings, Round }
import ./rules
import ./schedule { Event, Omission, Reason, Request }
import ./slot { Slot, finds_texture, keeps_slots, texture_of }
import ./span { Span }
import ./track { Track }
import ./voice { LeftOut, Voice, allows_start, is_round_for }

pub data Queue {
  voices: List<Voice>,
  omissions: List<Omission> = [],

  // The name of the texture that had the motor when the call came, if one did.
  felt: Text?,

  // The number of the latest voice or ring.
  serial: u64,
  rings: Rings,
}

// Gives up the skipped rounds whose due time has passed, and lets the others try again.
pub fn Queue.take_back(edit self, take skipped: List<LeftOut>, track: Track) {
  proved require @is_sound(track)
  proved require every each in skipped { each.voice.is_round() and each.voice.suits(track.motor) }
  claim @follows(old self, [], track) by { keeps_slots(@voices, old @voices, none) }
  claim (old @voices).is_prefix_of(@voices)
  claim every voice in @voices {
    (old @voices).has(voice) or any each in old skipped { each.voice == voice }
  }

  claim every request: Request {
    @tally(request) == (old self).tally(request) + rules.times_left_out(old skipped, request)
  }

  claim every omission in @omissions {
    (old @omissions).has(omission) or rules.was_skipped(omission, old skipped, track.now)
  }

  for index, each in take skipped {
    invariant every request: Request {
      @tally(request)
        == (old self).tally(request) + rules.times_left_out((old skipped)[..index], request)
    }

    if each.is_final(track.now) {
      @omissions.push(Omission { ..each.as_omission(track.now), start: none })
    } else {
      @voices.push(each.voice)
    }
  }
}

pub fn Queue.apply(edit self, events: [Event], track: Track) {
  proved require @is_sound(track) and every event in events { event.at <= track.now }
  claim @obeys(old self, events, track)
  claim if events.last()?.action is some(:cancel_all) { @voices.is_empty() }

  for index, event in events {
    invariant @obeys(old self, events[..index], track)

    spec before = self
    match event.action {
      :play(pattern) => @ask(Request { pattern, at: event.at }, track)
      :cancel(name) => @cancel(name, proof_only(event.at), track)
      :cancel_all => @cancel_all(proof_only(event.at), track)
    }

    proof obeys_in_turn(old self, before, self, events, index, track)
  }
}

// Adds a request, or one for each round if it's a ring.
fn Queue.ask(edit self, take request: Request, track: Track) {
  spec event = Event.play((old request).pattern, (old request).at)

  proved require @is_sound(track) and request.at <= track.now
  claim @obeys(old self, [event], track)

  if request.pattern.kind is not :ring(_, _) {
    _ = @add(request, round: none, track)
  } else if @rings.is_ringing(request.pattern.name, request.at) {
    @omissions.push(Omission { request, reason: :merged, at: track.now, start: none })
  } else {
    @add_ring(request, track)
  }
}

fn Queue.add_ring(edit self, request: Request, track: Track) {
  spec event = Event.play(request.pattern, request.at)

  proved require @is_sound(track) and request.at <= track.now
  proved require request.pattern.kind is :ring(_, _)
  claim @obeys(old self, [event], track)

  :ring(period, rounds) = request.pattern.kind else panic("it's a ring")
  serial = @next_serial()
  var accepted = 0
  for index in 0..rounds {
    invariant @follows(old self, [event], track) and @adds_only_for(old self, [event], track.now)
    invariant every done in 0..index {
      @tally(rules.round_of(request.pattern, request.at, done)) > 0
    }

    invariant every other: Request {
      least = (old self).tally(other) + if other == request and index > 0 { 1 } else { 0 }
      @tally(other) == least or (@tally(other) > least and rules.may_follow(other, event))
    }

    round = Round.of(request, serial, index, track.motor)
    due = request.at + period * index
    if @add(Request { ..request, at: due }, round, track) { accepted += 1 }
  }

  span = Span { from: request.at, until: request.at + period * rounds }
  @rings.begin(request.pattern.name, Ring { serial, span, rounds_left: accepted })
}

// Returns false if the request has come too late.
fn Queue.add(edit self, take request: Request, round: Round?, track: Track) -> Bool {
  spec event = Event.play((old request).pattern, round?.asked_at else (old request).at)

  proved require @is_sound(track) and event.at <= track.now
  proved require is_round_for(round, request, track.motor)
  claim @follows(old self, [event], track)
  claim @adds_only_for(old self, [event], track.now)
  claim every other: Request {
    @tally(other) == (old self).tally(other) + if other == old request { 1 } else { 0 }
  }

  start = max(track.now, request.at)
  if not allows_start(request, start) {
    @omissions.push(Omission { request, reason: :too_late, at: track.now, start: none })
    proof changes_one_slot(old self, self, event, track)
    return false
  }

  var voice = Voice.new(request, round, track.motor, start, @next_serial())
  if voice.is_texture()
      and @voices.first_where(each => is_renewed_by(each, voice)) is some(earlier) {
    voice.renew(earlier, track, is_felt: @felt == earlier.name())
    @omit_where(each => is_renewed_by(each, voice), :renewed, track.now)
    prove every each in old @voices { is_renewed_by(each, voice) == rules.disturbs(event, each) }
    prove @has_omitted_for(old self, event, :renewed, track.now)
  }

  spec (rest, added) = (self, voice)
  @voices.push(voice)
  proof adds_a_voice(old self, rest, self, added, event, track)
  true
}

fn is_renewed_by(earlier: Voice, later: Voice) -> Bool {
  earlier.is_texture() and earlier.name() == later.name()
}

fn Queue.next_serial(edit self) -> u64 {
  @serial +%= 1
  @serial
}

// Ends the requests of this name, apart from a fade. A texture may leave one behind.
fn Queue.cancel(edit self, name: Str, at: ProofOnly<Duration>, track: Track) {
  spec event = Event.cancel(name, at)

  proved require @is_sound(track) and at <= track.now
  claim @obeys(old self, [event], track)
  claim every voice in @voices {
    if voice.name() == name { voice.is_fading() } else { (old @voices).has(voice) }
  }

  fade = @fade_of(name, track)
  @omit_where(voice => voice.name() == name and not voice.is_fading(), :canceled, track.now)
  spec (rest, added) = (self, fade)
  if take fade is some(voice) { @voices.push(voice) }
  @rings.forget(name)
  proof cancels_a_name(old self, rest, self, added, name, at, track)
}

// Returns the fade that canceling this name would start.
fn Queue.fade_of(self, name: Str, track: Track) -> Voice? {
  spec slot = @slot(name, track)
  spec event = Event.cancel(name, track.now)

  proved require @is_sound(track)
  claim result?.request == slot.fade_for(event)
  claim if result is some(fade) {
    fade.name() == name
      and fade.suits(track.motor)
      and texture_of(fade) == slot.texture_after(event)
  }

  proof finds_texture(@voices, name)
  texture = try @voices.first_where(
    voice => voice.can_fade(track.motor, track.now) and voice.name() == name
  )

  texture.fade_from(track.now)
}

fn Queue.cancel_all(edit self, at: ProofOnly<Duration>, track: Track) {
  proved require @is_sound(track) and at <= track.now
  claim @obeys(old self, [Event.cancel_all(at)], track) and @voices.is_empty()

  @omit_where(_ => true, :canceled, track.now)
  @rings = Rings.new()
  prove every name: Text { @slot(name, track).texture is none }
}

fn Queue.omit_where(edit self, matches: pure fn(Voice) -> Bool, reason: Reason, now: Duration) {
  claim every request: Request { @tally(request) == (old self).tally(request) }

  @omissions.append(@voices.filter(matches).map(voice => voice.omit(reason, now)))
  @voices.retain(voice => not matches(voice))
}

// Puts the highest priority first. Among equals, what has started leads, and then the earliest
// event, and then what was asked for first.
pub fn Queue.sort(edit self, now: Duration) {
  claim every request: Request { @tally(request) == (old self).tally(request) }
  claim is_permutation(@voices, old @voices)
  claim @omissions == old @omissions and @felt == old @felt
  claim if rules.has_one_texture_per_name(old @voices) { rules.has_one_texture_per_name(@voices) }
  claim if rules.count_started(@voices, now) <= 1 { @is_in_order(now) }

  @voices.sort_by(
    voice => (-i128(voice.priority()), not voice.has_started(now), voice.request.at, voice.serial)
  )
}
