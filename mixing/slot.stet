// A plain model of what events do to the texture that has some name: when it begins, is renewed,
// fades and ends. It also tells how many fades they start. One call can start several, and they may
// equal each other and the requests between them. None of this is compiled.
import ./motor { Motor }
import ./rules
import ./schedule { Event, Request }
import ./voice { Voice }

pub spec data Occupant {
  request: Request,
  began: Duration,
  start: Duration,
  end: Duration,
  is_fading: Bool,
}

// The texture of one name, if there is one, at some time.
pub spec data Slot { name: Text, motor: Motor, now: Duration, texture: Occupant? }

pub spec fn Slot.at(self, time: Duration) -> Slot {
  if time <= @now { return self }
  has_ended = @texture is some(texture) and texture.end <= time
  Slot { ..self, now: time, texture: if has_ended { none } else { @texture } }
}

// The fade that an event starts, if it's applied now.
pub spec fn Slot.fade_for(self, event: Event) -> Request? {
  texture = try @texture
  starts_one = event.action is :cancel(name)
    and name == @name
    and texture.request.pattern.kind is :texture(_)
    and texture.request.pattern.fade > 0s
    and not texture.is_fading
    and texture.began < @now
    and @motor.drive is :variable
  if starts_one { Request { pattern: texture.request.pattern, at: @now } } else { none }
}

// The texture that's left once an event has been applied now.
pub spec fn Slot.texture_after(self, event: Event) -> Occupant? {
  match event.action {
    :cancel_all => none
    :cancel(name) => {
      texture = try @texture
      if name != @name or texture.is_fading { return texture }
      fade = try @fade_for(event)
      end = @now + fade.pattern.fade
      Occupant { request: fade, began: texture.began, start: @now, end, is_fading: true }
    }
    :play(pattern) => {
      :texture(length) = pattern.kind else return @texture
      request = Request { pattern, at: event.at }
      if pattern.name != @name or not rules.starts_in_time(request, @now) { return @texture }
      began = @texture?.began else @now
      Occupant { request, began, start: @now, end: @now + length, is_fading: false }
    }
  }
}

pub spec fn Slot.after(self, event: Event) -> Slot {
  Slot { ..self, texture: @texture_after(event) }
}

// The slot after these events, each of which is applied at its own time, or now if that has passed.
pub spec fn Slot.after_all(self, events: [Event]) -> Slot {
  last = events.last() else return self
  @after_all(events[..events.size - 1]).at(last.at).after(last)
}

// How many of the fades that those events start are this request.
pub spec fn Slot.times_faded(self, events: [Event], request: Request) -> Int {
  claim result >= 0 and (result == 0 or request.pattern.kind is :texture(_))

  last = events.last() else return 0
  earlier = events[..events.size - 1]
  @times_faded(earlier, request)
    + if @after_all(earlier).at(last.at).fade_for(last) == request { 1 } else { 0 }
}

pub spec fn is_named(voice: Voice, name: Text) -> Bool {
  voice.is_texture() and voice.request.pattern.name == name
}

pub spec fn texture_of(voice: Voice) -> Occupant? {
  :texture(texture) = voice.role else return none
  Occupant {
    request: voice.request,
    began: texture.began,
    start: voice.start,
    end: voice.end(),
    is_fading: texture.is_fading,
  }
}

pub spec fn texture_named(voices: [Voice], name: Text) -> Occupant? {
  opaque
  texture_of(try voices.first_where(voice => is_named(voice, name)))
}

pub spec fn Slot.of(voices: [Voice], name: Text, motor: Motor, now: Duration) -> Slot {
  Slot { name, motor, now, texture: texture_named(voices, name) }
}

pub proof fn finds_texture(voices: [Voice], name: Text) {
  require rules.has_one_texture_per_name(voices)
  claim texture_named(voices, name) is none or any voice in voices { is_named(voice, name) }
  claim every voice in voices {
    not is_named(voice, name) or texture_named(voices, name) == texture_of(voice)
  }

  if voices.first_where(voice => is_named(voice, name)) is some(first) {
    prove every voice in voices {
      if is_named(voice, name) { voice == first }
    } by {
      rules.name_tells_texture(voices, first, voice)
    }
  }
}

pub proof fn keeps_slots(voices: [Voice], earlier: [Voice], except: Text?) {
  require rules.has_one_texture_per_name(voices), rules.has_one_texture_per_name(earlier)
  require rules.keeps_textures(voices, earlier, except)
  claim every name: Text {
    except == name or texture_named(voices, name) == texture_named(earlier, name)
  } by {
    // Each side's texture is the one voice of that name, and they share it.
    finds_texture(voices, name)
    finds_texture(earlier, name)
  }
}

pub proof fn unfinished_have_one_per_name(voices: [Voice], now: Duration) {
  require rules.has_one_texture_per_name(voices)
  claim rules.has_one_texture_per_name(voices.filter(voice => voice.end() > now))
}

pub proof fn drops_the_ended(
  voices: [Voice],
  name: Text,
  motor: Motor,
  from: Duration,
  until: Duration,
) {
  spec unfinished = voices.filter(voice => voice.end() > until)

  require rules.has_one_texture_per_name(voices), from < until

  claim Slot.of(unfinished, name, motor, until) == Slot.of(voices, name, motor, from).at(until)

  finds_texture(voices, name)
  finds_texture(unfinished, name)
}

// Events that all come at one later time can be counted by themselves.
pub proof fn counts_a_batch(slot: Slot, done: [Event], batch: [Event], at: Duration) {
  spec reached = slot.after_all(done).at(at)

  require batch.size > 0, every event in batch { event.at == at }

  claim slot.after_all(done + batch) == reached.after_all(batch)
  claim every request: Request {
    slot.times_faded(done + batch, request)
      == slot.times_faded(done, request) + reached.times_faded(batch, request)
  }

  if batch.size > 1 { counts_a_batch(slot, done, batch[..batch.size - 1], at) }
}
