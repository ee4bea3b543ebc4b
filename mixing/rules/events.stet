// What a call's events may do to the requests that came before them.
part of rules

pub spec fn cancels(event: Event, name: Text?) -> Bool {
  event.action is :cancel_all or (event.action is :cancel(canceled) and name == canceled)
}

pub spec fn asks_for_texture(event: Event, name: Text) -> Bool {
  event.action is :play(pattern) and pattern.kind is :texture(_) and pattern.name == name
}

// Whether each earlier voice is still there just as it was, unless one of these events is for it.
pub spec fn leaves_alone(voices: [Voice], earlier: [Voice], events: [Event]) -> Bool {
  every voice in earlier {
    voices.has(voice) or any event in events { disturbs(event, voice) }
  }
}

pub spec fn disturbs(event: Event, voice: Voice) -> Bool {
  name = voice.request.pattern.name
  match event.action {
    :cancel_all => true
    :cancel(canceled) => canceled == name and not voice.is_fading()
    :play(_) => voice.is_texture() and asks_for_texture(event, name)
  }
}

// Whether an omission is one that these events call for.
pub spec fn is_caused_by(omission: Omission, events: [Event], now: Duration) -> Bool {
  any event in events { is_called_for(omission, event, now) }
}

pub spec fn is_called_for(omission: Omission, event: Event, now: Duration) -> Bool {
  omitted = omission.request.pattern
  match event.action {
    :cancel_all => omission.reason is :canceled
    :cancel(name) => omission.reason is :canceled and omitted.name == name
    :play(pattern) => if pattern.kind is :ring(_, _) {
      omitted == pattern
        and if omission.reason is :merged {
          omission.request.at == event.at
        } else {
          omission.reason is :too_late
            and event.at <= omission.request.at
            and deadline(omission.request) < now
        }
    } else if starts_in_time(Request { pattern, at: event.at }, now) {
      omission.reason is :renewed
        and omitted.name == pattern.name
        and omitted.kind is :texture(_)
        and pattern.kind is :texture(_)
    } else {
      omission.reason is :too_late and omission.request == Request { pattern, at: event.at }
    }
  }
}

// Whether an omission is of one of these rounds, for the same reason, after its due time.
pub spec fn was_skipped(omission: Omission, skipped: [LeftOut], now: Duration) -> Bool {
  omission.start is none and omission.request.at < now and any each in skipped {
    each.voice.request == omission.request and each.reason == omission.reason
  }
}
