// The requests that want the motor, while a call's events are being applied to them.
import ./motor { Motor }
import ./schedule { Event, Omission, Reason, Request }
import ./voice { Voice }

pub data Queue { voices: List<Voice>, omissions: List<Omission> = [] }

pub fn Queue.apply(edit self, event: Event, motor: Motor, now: Duration) {
  match event.action {
    :play(pattern) => @add(Request { pattern, at: event.at }, motor, now)
    :cancel(name) => @omit_where(voice => voice.name() == name, :canceled, now)
    :cancel_all => @omit_where(_ => true, :canceled, now)
  }
}

fn Queue.add(edit self, take request: Request, motor: Motor, now: Duration) {
  var voice = Voice.accept(request, motor, now) else {
    @omissions.push(Omission { request, reason: :too_late, at: now, start: none })
    return
  }

  if voice.is_texture()
      and @voices.first_where(each => is_renewed_by(each, voice)) is some(earlier) {
    voice.carry_on_from(earlier)
    @omit_where(each => is_renewed_by(each, voice), :renewed, now)
  }

  @voices.push(voice)
}

fn is_renewed_by(earlier: Voice, later: Voice) -> Bool {
  earlier.is_texture() and earlier.name() == later.name()
}

fn Queue.omit_where(edit self, matches: pure fn(Voice) -> Bool, reason: Reason, now: Duration) {
  for voice in @voices {
    if matches(voice) { @omissions.push(voice.omit(reason, now)) }
  }

  @voices.retain(voice => not matches(voice))
}

// Puts the highest priority first. Among equals, what has started leads, and then the earliest
// event.
pub fn Queue.sort(edit self, now: Duration) {
  @voices.sort_by(voice => (-i128(voice.priority()), not voice.has_started(now), voice.request.at))
}
