// What a mixer promises of each schedule. None of this is compiled.
part of mixer

// What a call promises, given the mixer as it was before and the schedule that it returns.
spec fn Mixer.is_replanned(
  self,
  before: Mixer,
  events: [Event],
  now: Duration,
  schedule: Schedule,
) -> Bool {
  @goes_on_from(before, now)
    and @is_planned_as(schedule)
    // Whatever was unfinished or is asked for is either played or omitted, and nothing else is.
    and (every request: Request {
      times_reported(schedule, request) == before.times_wanted(events, now, request)
    })
    and (every omission in schedule.omissions {
      is_caused_by(omission, events, now) or @had_to_omit(omission)
    })
    // What has started goes on as it was planned, or is said to be cut short.
    and (every voice in @foreground { voice.start >= now or before.foreground.has(voice) })
    and (every voice in before.foreground {
      not (voice.start < now < voice.end())
        or @foreground.has(voice)
        or rules.is_cut_short(voice, schedule.omissions)
    })
    and (events.last()?.action != some(:cancel_all) or schedule.plays.is_empty())
}

// Whether this mixer remembers all that the earlier one has played by now.
spec fn Mixer.goes_on_from(self, before: Mixer, now: Duration) -> Bool {
  @track.carries_on(before.track, now) and @remembers(before) and @rests_while_waiting(before)
}

// Whether a schedule is this mixer's plan, and that plays its voices as it should. The plan is on a
// track that remembers all that has been played, so it keeps the track's limits.
spec fn Mixer.is_planned_as(self, schedule: Schedule) -> Bool {
  @track.is_played_by(schedule.changes)
    and @track.keeps_min_pulse()
    and schedule.plays == @held().map(voice => voice.as_play())
    and (every play in schedule.plays { rules.starts_in_time(play.request, play.start) })
    and (every voice in @foreground { rules.keeps_rhythm(@track, voice) })
    and @background.is_felt_or_paused(@track, schedule.pauses)
    and @runs_only_for_voices()
    and @is_in_order_of_priority()
    and @merges_ticks()
    and (schedule.plays.size > 0 or @track.pulses.is_empty())
}

spec fn Mixer.held(self) -> [Voice] { @foreground + @background.voices }

spec fn times_reported(schedule: Schedule, request: Request) -> Int {
  rules.times_played(schedule.plays, request) + rules.times_omitted(schedule.omissions, request)
}

spec fn Mixer.times_wanted(self, events: [Event], now: Duration, request: Request) -> Int {
  rules.times_unfinished(@held(), request, now) + rules.times_asked(events, request)
}

// Whether the ticks and alerts play in order of priority, each within a rest of the one before.
spec fn Mixer.is_in_order_of_priority(self) -> Bool {
  every j in 0..@foreground.size {
    @foreground[j].start <= @latest_start(j) and every i in 0..j {
      rules.goes_before(@foreground[i], @foreground[j], @track.now)
    }
  }
}

spec fn Mixer.latest_start(self, index: Int) -> Duration {
  if @foreground.get(index - 1) is some(previous) {
    previous.end() + @track.motor.rest
  } else {
    @rested_at()
  }
}

// Whether this mixer has noted all the ticks and alerts that the earlier one has played by now.
spec fn Mixer.remembers(self, before: Mixer) -> Bool {
  @played.plays == before.played.plays + rules.played_until(before.foreground, @track.now)
    and every voice in before.foreground {
      not rules.is_tick_under_way(voice, @track.now)
        or @played.crowds(voice.request.pattern.name, @track.now)
    }
}

// Whether no tick waits while another of its name is playing or waiting.
spec fn Mixer.merges_ticks(self) -> Bool {
  @track.now == end_of_time or every j in 0..@foreground.size {
    pattern = @foreground[j].request.pattern
    pattern.kind is not :tick(_)
      or @foreground[j].start < @track.now
      or (not @played.crowds(pattern.name, @track.now) and every i in 0..j {
        @foreground[i].request.pattern.kind is not :tick(_) or @foreground[i].name() != pattern.name
      })
  }
}

// When the motor will have rested from all that it has played so far.
spec fn Mixer.rested_at(self) -> Duration {
  max(max(@track.now, @played.free_at), @track.gauge_now.stops_at + @track.motor.rest)
}

// Whether the motor has gone on resting, if the earlier mixer's first tick or alert is still to
// start.
spec fn Mixer.rests_while_waiting(self, before: Mixer) -> Bool {
  first = before.foreground.first() else return true
  first.start < @track.now or @rested_at() <= max(before.rested_at(), @track.now)
}

// Whether a tick or an alert is left out for the reason given, and never for a lower one's sake.
spec fn Mixer.had_to_omit(self, omission: Omission) -> Bool {
  pattern = omission.request.pattern
  deadline = omission.request.at + pattern.max_delay
  motor = @track.motor
  pattern.kind is not :texture(_) and match omission.reason {
    :interrupted(name) => any other in @foreground {
      other.name() == name and other.priority() > pattern.priority
    }
    :busy(name) => omission.start is none and any other in @foreground {
      other.name() == name
        and other.priority() >= pattern.priority
        and deadline < other.end() + motor.min_gap
    }
    :motor_not_ready => omission.start is none
      and (deadline < @rested_at() or any other in @foreground {
        other.priority() >= pattern.priority and deadline < other.end() + motor.rest
      })
    :merged => omission.start is none
      and pattern.kind is :tick(_)
      and any play in @played.plays + @foreground.map(voice => voice.as_play()) {
        rules.stands_for(play, pattern.name, @track.now, motor)
      }
    :too_late | :renewed | :canceled => false
  }
}

// Whether the motor is only on in a pulse of a tick or an alert, or else, once those are over, in a
// pulse of the texture that's felt.
spec fn Mixer.runs_only_for_voices(self) -> Bool {
  every time: Duration {
    @track.strength_at(time) == 0
      or if time < @planned.free_at {
        @is_in_foreground_pulse(time)
      } else {
        @background.is_on_at(time)
      }
  }
}

spec fn Mixer.is_in_foreground_pulse(self, time: Duration) -> Bool {
  any voice in @foreground { rules.has_pulse_at(voice.shape.pulses, voice.start, time) }
}

// Whether a texture's pulse, which the earlier mixer had begun, still lasts for min_pulse, however
// the texture has been renewed. It needn't if the texture is canceled, ends or loses the motor.
spec fn Mixer.finishes_pulse(self, before: Mixer, events: [Event]) -> Bool {
  texture = @background.voices.first() else return true
  name = texture.request.pattern.name
  every index, earlier in before.background.voices {
    if earlier.request.pattern.name == name
        and before.is_cut_off_in_pulse(index, @track.now)
        and @foreground.is_empty()
        and not events.any(event => cancels(event, name)) {
      @keeps_pulse_on(texture)
    }
  }
}

spec fn Mixer.keeps_pulse_on(self, texture: Voice) -> Bool {
  until = @track.gauge_now.starts_at + @track.motor.min_pulse
  @track.is_on_between(@track.now, min(until, texture.end()))
}

// Whether this time is within the first min_pulse of a pulse, and the plan has the texture at this
// index play all the rest of that.
spec fn Mixer.is_cut_off_in_pulse(self, index: Int, time: Duration) -> Bool {
  gauge = @track.gauge_at(time)
  until = gauge.starts_at + @track.motor.min_pulse
  gauge.stops_at == time
    and @planned.free_at <= time < until
    and @track.is_on_between(time, until)
    and @background.is_felt(index, time)
    and @background.is_felt(index, until - 1us)
}

// The rest are for the steps of a call.

// Whether a queue is what these events make of this mixer's voices.
spec fn Mixer.leads_to(self, queue: Queue, events: [Event], now: Duration) -> Bool {
  (every request: Request { queue.tally(request) == @times_wanted(events, now, request) })
    and (every omission in queue.omissions { is_caused_by(omission, events, now) })
    and (every voice in queue.voices {
      voice.is_texture() or voice.start >= now or @foreground.has(voice)
    })
    and (every voice in @foreground {
      not (voice.start < now < voice.end())
        or queue.voices.has(voice)
        or rules.is_cut_short(voice, queue.omissions)
    })
    and (events.last()?.action != some(:cancel_all) or queue.voices.is_empty())
}

// Whether nothing is planned yet, and the queue's voices are fit to be placed in their order.
spec fn Mixer.can_plan(self, queue: Queue) -> Bool {
  @foreground.is_empty()
    and @is_foreground_sound()
    and (every voice in queue.voices { @can_place(voice) })
    and rules.has_one_texture_per_name(queue.voices)
    and queue.is_in_order(@track.now)
}

// Whether each of the queue's voices is either planned, or omitted for a reason.
spec fn Mixer.has_placed(self, queue: Queue, schedule: Schedule) -> Bool {
  (every request: Request { times_reported(schedule, request) == queue.tally(request) })
    and queue.omissions.is_prefix_of(schedule.omissions)
    and (every omission in schedule.omissions {
      queue.omissions.has(omission) or @had_to_omit(omission)
    })
    and (every voice in @foreground { voice.start >= @track.now or queue.voices.has(voice) })
    and (every voice in queue.voices {
      voice.is_texture()
        or voice.start >= @track.now
        or @foreground.has(voice)
        or rules.is_cut_short(voice, schedule.omissions)
    })
    and (queue.voices.size > 0 or schedule.plays.is_empty())
}

// Whether the texture that has the motor, and the running time, are enough for the pulse it's in.
spec fn Mixer.can_finish_pulse(self, queue: Queue) -> Bool {
  @planned.free_at == @track.now and queue.finishes_pulse(@track) and has_time_for_pulse(@track)
}

spec fn has_time_for_pulse(unplanned: Track) -> Bool {
  (now, motor) = (unplanned.now, unplanned.motor)
  unplanned.starts_at() + motor.min_pulse <= now + unplanned.time_left(now, rules.unreserved(motor))
}

// Whether the ticks and alerts so far are planned as they should be.
spec fn Mixer.is_foreground_sound(self) -> Bool {
  @plays_just_foreground()
    and @has_noted_foreground()
    and @merges_ticks()
    and @is_in_order_of_priority()
}

spec fn Mixer.plays_just_foreground(self) -> Bool {
  @track.keeps_min_pulse()
    and (every voice in @foreground { rules.keeps_rhythm(@track, voice) })
    and (every time: Duration {
      @track.strength_at(time) == 0 or (time < @planned.free_at and @is_in_foreground_pulse(time))
    })
    and if @foreground.last() is some(last) {
      @planned.free_at == last.end() + @track.motor.min_gap
        and max(@track.now, @track.stops_at()) <= last.end()
    } else {
      @planned.free_at == max(@played.free_at, @track.now)
        and @track.pulses.is_empty()
        and @track.gauge_at_end == @track.gauge_now
    }
}

spec fn Mixer.has_noted_foreground(self) -> Bool {
  now = @track.now
  @planned.plays == @played.plays + @foreground.map(voice => voice.as_play())
    and @planned.is_accurate(@track.motor, now)
    and (now == end_of_time
      or ((every name: Text { not @played.crowds(name, now) or @planned.crowds(name, now) })
        and every voice in @foreground {
          voice.request.pattern.kind is not :tick(_)
            or @planned.crowds(voice.request.pattern.name, now)
        }))
}

// Whether a tick or an alert may come next, at the start that it has.
spec fn Mixer.can_append(self, voice: Voice) -> Bool {
  (now, motor) = (@track.now, @track.motor)
  not voice.is_texture()
    and @can_place(voice)
    and (every other in @foreground { rules.goes_before(other, voice, now) })
    and if voice.has_started(now) {
      @foreground.is_empty()
    } else {
      max(@planned.free_at, @track.stops_at()) <= voice.start <= @latest_start(@foreground.size)
        and can_finish(@track.gauge_at_end, motor, voice, voice.start)
        and (voice.request.pattern.kind is not :tick(_)
          or not @planned.crowds(voice.request.pattern.name, now))
    }
}

// Whether a voice suits the motor and, if it has started, the motor can play the rest of it.
spec fn Mixer.can_place(self, voice: Voice) -> Bool {
  voice.suits(@track.motor)
    and voice.request.at <= @track.now
    and (not voice.is_texture() or voice.start <= @track.now)
    and (voice.is_texture()
      or not voice.has_started(@track.now)
      or (voice.end() > @track.now
        and @played.allows(voice)
        and can_finish(@track.gauge_now, @track.motor, voice, @track.now)))
}

// Ticks and alerts don't overlap, so at most one of them is under way.
proof fn unfinished_are_distinct(
  foreground: [Voice],
  textures: [Voice],
  motor: Motor,
  now: Duration,
) {
  spec unfinished = (foreground + textures).filter(voice => voice.end() > now)

  require rules.are_apart(foreground, motor), every voice in foreground { not voice.is_texture() }
  require rules.has_one_texture_per_name(textures), every voice in textures { voice.is_texture() }

  claim rules.has_one_texture_per_name(unfinished) and rules.count_started(unfinished, now) <= 1

  prove foreground.count(voice => voice.start < now < voice.end()) <= 1
}

spec fn name_of_first_texture(voices: [Voice]) -> Text? {
  voices.first_where(voice => voice.is_texture())?.request.pattern.name
}

// The earlier plan shows that the texture and the running time are enough for the rest of the
// pulse.
proof fn pulse_can_be_finished(before: Mixer, index: Int, unplanned: Track, fresh: Queue) {
  spec now = unplanned.now
  spec motor = unplanned.motor
  spec until = unplanned.starts_at() + motor.min_pulse

  require before.is_cut_off_in_pulse(index, now), motor == before.track.motor
  require unplanned.gauge_at_end == before.track.gauge_at(now)
  require fresh.voices == before.held().filter(voice => voice.end() > now),
    rules.has_one_texture_per_name(fresh.voices)
  require fresh.felt == name_of_first_texture(fresh.voices)

  claim fresh.finishes_pulse(unplanned)
    and fresh.felt == before.background.voices[index].request.pattern.name
  claim has_time_for_pulse(unplanned)

  track.run_time_grows(before.track, now, until - 1us)
  prove before.track.strength_at(until - 1us) > 0
  texture = before.background.voices[index]
  prove every time: Duration { not (now <= time < until) or texture.strength_at(time) > 0 }

  prove fresh.voices.first_where(voice => voice.is_texture()) == texture
  prove every voice in fresh.voices {
    if fresh.is_felt(voice) { voice == texture }
  } by {
    rules.name_tells_texture(fresh.voices, voice, texture)
  }
}
