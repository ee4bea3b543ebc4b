// Laws that follow from what mix promises. Nothing runs this code: it's only here to be proved.
part of mixer

pub data Call { events: List<Event>, now: Duration }

// Asks for a warning in the first call, and then for any amount of lower feedback. Returns whether
// every schedule has the warning start within a rest of that call, and go on to its end unchanged.
pub fn plays_warning(take mixer: Mixer, warning: Request, first: Call, later: [Call]) -> Bool {
  spec latest = first.now + (old mixer).track.motor.rest

  proved require warning.pattern.kind is :alert and latest <= warning.at + warning.pattern.max_delay
  proved require every voice in mixer.foreground {
    voice.end() <= first.now or voice.priority() < warning.pattern.priority
  }

  proved require has_only_lower(mixer.skipped, warning) and asks_for(warning, first.events)
  proved require every call in later {
    every event in call.events { is_lower(event, warning) }
  }

  claim if succeeds { result }

  deadline = first.now + mixer.track.motor.rest
  spec at_first = mixer
  var schedule = mixer.mix(first.events, first.now)
  proof warning_takes_the_lead(at_first, mixer, first, schedule, warning, latest)
  for call in later {
    invariant mixer.leads_with(warning, latest)
      and schedule.plays.first() == mixer.foreground[0].as_play()
    invariant every omission in schedule.omissions { omission.request != warning }

    play = play_of(warning, schedule, deadline) else return false
    if play.end <= call.now { return true }

    spec before = mixer
    schedule = mixer.mix(call.events, call.now)
    proof warning_keeps_the_lead(before, mixer, call, schedule, warning, latest)
    if play.start < call.now and schedule.plays.first() != play { return false }
  }

  play_of(warning, schedule, deadline) is not none
}

fn play_of(warning: Request, schedule: Schedule, deadline: Duration) -> Play? {
  play = try schedule.plays.first()
  is_omitted = schedule.omissions.any(omission => omission.request == warning)
  if play.request == warning and play.start <= deadline and not is_omitted { play } else { none }
}

// Whether an event is a texture, a tick, an alert or a ring of lower priority, or a cancel of
// something else.
spec fn is_lower(event: Event, warning: Request) -> Bool {
  match event.action {
    :play(pattern) => pattern.kind is :texture(_) or pattern.priority < warning.pattern.priority
    :cancel(name) => name != warning.pattern.name
    :cancel_all => false
  }
}

spec fn has_only_lower(skipped: [LeftOut], warning: Request) -> Bool {
  every each in skipped { each.voice.priority() < warning.pattern.priority }
}

// Whether these events ask for the warning once, and all the others are lower.
spec fn asks_for(warning: Request, events: [Event]) -> Bool {
  rules.times_asked(events, warning) == 1 and every event in events {
    is_lower(event, warning) or event == Event.play(warning.pattern, warning.at)
  }
}

// Whether a warning is ahead of all else, and is sure to start by latest.
spec fn Mixer.leads_with(self, warning: Request, latest: Duration) -> Bool {
  first = @foreground.first() else return false
  first.request == warning
    and warning.at <= @track.now
    and has_only_lower(@skipped, warning)
    and first.start <= latest
    and (first.start < @track.now or @rested_at() <= latest)
    and every i in 1..@foreground.size { @foreground[i].priority() < warning.pattern.priority }
}

// If nothing else of its priority is held or asked for, the warning is the one request of it that's
// left.
proof fn warning_is_first(
  before: Mixer,
  after: Mixer,
  call: Call,
  schedule: Schedule,
  warning: Request,
  latest: Duration,
) {
  require after.is_replanned(before, call.events, call.now, schedule)
  require warning.pattern.kind is :alert, latest <= warning.at + warning.pattern.max_delay
  require every voice in before.foreground {
    voice.end() <= call.now
      or voice.request == warning
      or voice.priority() < warning.pattern.priority
  }

  require every event in call.events {
    is_lower(event, warning)
      or (event == Event.play(warning.pattern, warning.at)
        and rules.starts_in_time(warning, call.now))
  }

  require has_only_lower(before.skipped, warning), warning.at <= call.now
  require rules.times_unfinished(before.held(), warning, call.now)
      + rules.times_asked(call.events, warning)
    == 1
  require after.rested_at() <= latest or any voice in before.foreground {
    voice.request == warning and voice.start < call.now < voice.end()
  }

  claim every omission in schedule.omissions { omission.request != warning }
  claim after.foreground.size > 0 and after.foreground[0].request == warning
  claim every i in 1..after.foreground.size {
    after.foreground[i].priority() < warning.pattern.priority
  }

  claim has_only_lower(after.skipped, warning)
    and not after.has_ring_above(warning.pattern.priority)

  prove every request: Request {
    if request.pattern.kind is not :texture(_) and times_reported(schedule, request) > 0 {
      request == warning or request.pattern.priority < warning.pattern.priority
    }
  } by {
    wanted_is_lower(
      before.foreground, before.background.voices, before.skipped, call, warning, request,
    )
  }

  prove every voice in after.foreground {
    voice.request == warning or voice.priority() < warning.pattern.priority
  } by {
    prove rules.times_played(schedule.plays, voice.request) > 0
  }

  prove every each in after.skipped { each.voice.priority() < warning.pattern.priority }

  prove not after.has_ring_above(warning.pattern.priority)
  prove rules.times_left_out(before.skipped, warning) == 0
    and rules.times_skipped(schedule.skips, warning) == 0
  prove times_reported(schedule, warning) == 1

  prove every omission in schedule.omissions { omission.request != warning } by {
    prove omission.request != warning or rules.times_played(schedule.plays, warning) == 0
    prove omission.request != warning
      or every voice in after.foreground { voice.priority() < warning.pattern.priority }
  }

  prove rules.times_played(schedule.plays, warning) == 1
  prove rules.times_played(schedule.plays, warning) == rules.times_held(after.held(), warning)
  prove rules.times_held(after.foreground, warning) == 1
}

// A tick or an alert that's unfinished, skipped or asked for is either the warning or below it.
proof fn wanted_is_lower(
  foreground: [Voice],
  textures: [Voice],
  skipped: [LeftOut],
  call: Call,
  warning: Request,
  wanted: Request,
) {
  require wanted.pattern.kind is not :texture(_), every voice in textures { voice.is_texture() }
  require every voice in foreground {
    voice.end() <= call.now
      or voice.request == warning
      or voice.priority() < warning.pattern.priority
  }

  require every event in call.events {
    is_lower(event, warning) or event == Event.play(warning.pattern, warning.at)
  }

  require warning.pattern.kind is :alert, has_only_lower(skipped, warning)
  require rules.times_unfinished(foreground + textures, wanted, call.now)
        + rules.times_left_out(skipped, wanted)
        + rules.times_asked(call.events, wanted)
      > 0
    or any event in call.events { rules.may_follow(wanted, event) }

  claim wanted == warning or wanted.pattern.priority < warning.pattern.priority
}

proof fn warning_takes_the_lead(
  before: Mixer,
  after: Mixer,
  call: Call,
  schedule: Schedule,
  warning: Request,
  latest: Duration,
) {
  require after.is_replanned(before, call.events, call.now, schedule)
  require warning.pattern.kind is :alert, latest <= warning.at + warning.pattern.max_delay
  require latest == call.now + before.track.motor.rest,
    every event in call.events { event.at <= call.now }
  require every voice in before.foreground {
    voice.end() <= call.now or voice.priority() < warning.pattern.priority
  }

  require has_only_lower(before.skipped, warning), asks_for(warning, call.events)
  claim after.leads_with(warning, latest)
  claim every omission in schedule.omissions { omission.request != warning }

  warning_is_first(before, after, call, schedule, warning, latest)
}

proof fn warning_keeps_the_lead(
  before: Mixer,
  after: Mixer,
  call: Call,
  schedule: Schedule,
  warning: Request,
  latest: Duration,
) {
  require after.is_replanned(before, call.events, call.now, schedule), before.track.now <= call.now
  require warning.pattern.kind is :alert, latest <= warning.at + warning.pattern.max_delay
  require before.leads_with(warning, latest), call.now < before.foreground[0].end()
  require every event in call.events { is_lower(event, warning) }
  claim after.leads_with(warning, latest)
  claim every omission in schedule.omissions { omission.request != warning }
  claim before.foreground[0].start >= call.now
    or after.foreground[0].as_play() == before.foreground[0].as_play()

  warning_is_first(before, after, call, schedule, warning, latest)
}

// A tick or an alert is played to the end of its last silence, unless it's a round of a ring that
// was asked for with more rounds after it. So a ring's last round keeps all of its silence, and so
// does a ring of one round.
pub proof fn last_round_keeps_its_silence(mixer: Mixer, voice: Voice) {
  spec pattern = voice.request.pattern

  require mixer.foreground.has(voice)

  claim voice.end() == voice.start + voice.shape.length
    or (pattern.kind is :ring(_, rounds) and any event in mixer.history {
      event.action == :play(pattern)
        and any index in 0..rounds - 1 { voice.request == rules.round_of(pattern, event.at, index) }
    })
}

// All that a call leaves of a canceled texture is a fade that's over in time.
pub proof fn cancel_leaves_only_a_fade(before: Mixer, after: Mixer, call: Call, voice: Voice) {
  spec name = voice.request.pattern.name

  require before.leaves_textures(after.background.voices, call.events, call.now)
  require before.track.now <= call.now, every event in call.events { event.at <= call.now }
  require after.background.voices.has(voice), leave_canceled(call.events, name)

  claim voice.is_fading() and voice.end() <= call.now + voice.request.pattern.fade

  unfinished_have_one_per_name(before.background.voices, call.now)
  finds_texture(before.background.voices.filter(each => each.end() > call.now), name)
  finds_texture(after.background.voices, name)
  canceled_slot_fades(before.slot_at(name, call.now), call.events)
}

// Whether these events cancel a name, and don't ask for a texture of that name afterward.
spec fn leave_canceled(events: [Event], name: Text) -> Bool {
  last = events.last() else return false
  rules.cancels(last, name)
    or (not rules.asks_for_texture(last, name) and leave_canceled(events[..events.size - 1], name))
}

spec fn fades_in_time(slot: Slot) -> Bool {
  texture = slot.texture else return true
  not texture.is_fading or texture.end <= slot.now + texture.request.pattern.fade
}

proof fn canceled_slot_fades(slot: Slot, events: [Event]) {
  spec left = slot.after_all(events)

  require fades_in_time(slot), every event in events { event.at <= slot.now }

  claim left.now == slot.now and left.name == slot.name and fades_in_time(left)
  claim not leave_canceled(events, slot.name) or (left.texture?.is_fading else true)

  if events.size > 0 { canceled_slot_fades(slot, events[..events.size - 1]) }
}
