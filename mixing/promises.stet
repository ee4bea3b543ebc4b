// What a mixer promises of each schedule. None of this is compiled.
part of mixer

// What a call promises, given the mixer as it was before and the schedule that it returns.
spec fn Mixer.is_replanned(
  self,
  before: Mixer,
  events: [Event],
  now: Duration,
  schedule: Schedule,
) -> Bool {
  @goes_on_from(before, now)
    and @history == before.history + events
    and @is_planned_as(schedule)
    // Whatever was unfinished or is asked for is played, skipped or omitted, and nothing else is.
    and (every request: Request {
      rules.adds_up(
        times_reported(schedule, request),
        before.times_wanted(events, now, request),
        request,
        events,
      )
    })
    and before.leaves_textures(@background.voices, events, now)
    and (every event in events { reports_rounds_of(schedule, event) })
    and (every omission in schedule.omissions {
      rules.is_caused_by(omission, events, now)
        or rules.was_skipped(omission, before.skipped, now)
        or @had_to_give_up(omission)
    })
    // What has started goes on as it was planned, or is said to be cut short.
    and (every voice in @foreground { voice.start >= now or before.foreground.has(voice) })
    and (every voice in before.foreground {
      not (voice.start < now < voice.end())
        or @foreground.has(voice)
        or rules.is_cut_short(voice, schedule.omissions)
    })
    and (events.last()?.action != some(:cancel_all)
      or (schedule.plays.is_empty() and schedule.skips.is_empty()))
}

// Whether this mixer remembers all that the earlier one has played by now.
spec fn Mixer.goes_on_from(self, before: Mixer, now: Duration) -> Bool {
  @track.carries_on(before.track, now) and @remembers(before) and @rests_while_waiting(before)
}

// Whether a schedule is this mixer's plan, and that plays its voices as it should. The plan is on a
// track that remembers all that has been played, so it keeps the track's limits.
spec fn Mixer.is_planned_as(self, schedule: Schedule) -> Bool {
  @track.is_played_by(schedule.changes)
    and @track.keeps_min_pulse()
    and schedule.plays == @held().map(voice => voice.as_play())
    and schedule.skips == @skipped.map(each => each.as_skip())
    and (every each in @skipped { each.voice.due() >= @track.now and @had_to_leave_out(each) })
    and (every round in @rounds_ahead {
      round.is_round() and round.due() > @track.now and times_reported(schedule, round.request) > 0
    })
    and (every play in schedule.plays { rules.starts_in_time(play.request, play.start) })
    and (every voice in @foreground { rules.keeps_rhythm(@track, voice) })
    and @background.is_felt_or_paused(@track, schedule.pauses)
    and @runs_only_for_voices()
    and @is_in_order_of_priority()
    and @merges_ticks()
    and (schedule.plays.size > 0 or @track.pulses.is_empty())
}

spec fn Mixer.held(self) -> [Voice] { @foreground + @background.voices }

spec fn times_reported(schedule: Schedule, request: Request) -> Int {
  rules.times_played(schedule.plays, request)
    + rules.times_omitted(schedule.omissions, request)
    + rules.times_skipped(schedule.skips, request)
}

// Whether a ring that this event asks for is either merged, or has each round reported on its beat.
spec fn reports_rounds_of(schedule: Schedule, event: Event) -> Bool {
  :play(ring) = event.action else return true
  :ring(_, rounds) = ring.kind else return true
  rules.is_merged(ring, event.at, schedule.omissions) or every index in 0..rounds {
    times_reported(schedule, rules.round_of(ring, event.at, index)) > 0
  }
}

spec fn Mixer.times_wanted(self, events: [Event], now: Duration, request: Request) -> Int {
  rules.times_unfinished(@held(), request, now)
    + rules.times_left_out(@skipped, request)
    + rules.times_asked(events, request)
    + @slot_at(request.pattern.name, now).times_faded(events, request)
}

spec fn Mixer.slot_at(self, name: Text, now: Duration) -> Slot {
  Slot.of(@background.voices.filter(voice => voice.end() > now), name, @track.motor, now)
}

// Whether these voices have the textures that the events make of this mixer's unfinished ones.
spec fn Mixer.leaves_textures(self, voices: [Voice], events: [Event], now: Duration) -> Bool {
  rules.leaves_alone(voices, @background.voices.filter(voice => voice.end() > now), events)
    and every name: Text {
      Slot.of(voices, name, @track.motor, now) == @slot_at(name, now).after_all(events)
    }
}

// Whether the ticks and alerts play in order of priority, apart from those that fit in before a
// round is due, and none is held up for more than a rest.
spec fn Mixer.is_in_order_of_priority(self) -> Bool {
  every j in 0..@foreground.size {
    @is_prompt(@foreground[j], j) and every i in 0..j {
      rules.may_precede(@foreground[i], @foreground[j], @track.now, @track.motor)
    }
  }
}

// Whether a tick or an alert with this place in the order starts within a rest of the one before,
// or of the time that it's due. It needn't if it may have had to wait for a space between rounds.
spec fn Mixer.is_prompt(self, voice: Voice, index: Int) -> Bool {
  voice.start <= @latest_start(index)
    or (voice.request.at > @track.now and voice.start <= voice.request.at + @track.motor.rest)
    or @has_ring_above(voice.request.pattern.priority)
}

spec fn Mixer.latest_start(self, index: Int) -> Duration {
  if @foreground.get(index - 1) is some(previous) {
    previous.end() + @track.motor.rest
  } else {
    @rested_at()
  }
}

spec fn Mixer.has_ring_above(self, priority: Int) -> Bool {
  any round in @rounds_ahead { round.request.pattern.priority > priority }
}

spec fn Mixer.is_ring_above(self, name: Text, priority: Int) -> Bool {
  any round in @rounds_ahead {
    round.request.pattern.name == name and round.request.pattern.priority > priority
  }
}

// Whether this mixer has noted all the ticks and alerts that the earlier one has played by now.
spec fn Mixer.remembers(self, before: Mixer) -> Bool {
  @played.plays == before.played.plays + rules.played_until(before.foreground, @track.now)
    and every voice in before.foreground {
      not rules.is_tick_under_way(voice, @track.now)
        or @played.crowds(voice.request.pattern.name, @track.now)
    }
}

// Whether no tick waits while another of its name is playing or waiting.
spec fn Mixer.merges_ticks(self) -> Bool {
  @track.now == end_of_time or every j in 0..@foreground.size {
    pattern = @foreground[j].request.pattern
    pattern.kind is not :tick(_)
      or @foreground[j].start < @track.now
      or (not @played.crowds(pattern.name, @track.now) and every i in 0..j {
        @foreground[i].request.pattern.kind is not :tick(_) or @foreground[i].name() != pattern.name
      })
  }
}

// When the motor will have rested from all that it has played so far.
spec fn Mixer.rested_at(self) -> Duration {
  max(max(@track.now, @played.free_at), @track.gauge_now.stops_at + @track.motor.rest)
}

// Whether the motor has gone on resting, if the earlier mixer's first tick or alert is still to
// start.
spec fn Mixer.rests_while_waiting(self, before: Mixer) -> Bool {
  first = before.foreground.first() else return true
  first.start < @track.now
    or first.request.at > before.track.now
    or @rested_at() <= max(before.rested_at(), @track.now)
}

// Whether an omission has its cause, and isn't of a round whose due time has yet to pass.
spec fn Mixer.had_to_give_up(self, omission: Omission) -> Bool {
  @had_to_omit(omission)
    and (omission.request.pattern.kind is not :ring(_, _) or omission.request.at < @track.now)
}

spec fn Mixer.had_to_leave_out(self, each: LeftOut) -> Bool {
  each.voice.suits(@track.motor)
    and rules.is_of_ring_in(each.voice, @history)
    and @had_to_omit(each.as_omission(@track.now))
}

// Whether a tick or an alert is left out for the reason given, and never for a lower one's sake.
spec fn Mixer.had_to_omit(self, omission: Omission) -> Bool {
  pattern = omission.request.pattern
  deadline = rules.deadline(omission.request)
  motor = @track.motor
  pattern.kind is not :texture(_) and match omission.reason {
    :interrupted(name) => @is_ring_above(name, pattern.priority)
      or any other in @foreground { other.name() == name and other.priority() > pattern.priority }
    :busy(name) => omission.start is none
      and (@is_ring_above(name, pattern.priority) or any other in @foreground {
        other.name() == name
          and other.priority() >= pattern.priority
          and deadline < other.end() + motor.min_gap
      })
    :motor_not_ready => omission.start is none
      and (deadline < @rested_at()
        or (omission.request.at > @track.now and deadline < omission.request.at + motor.rest)
        or @has_ring_above(pattern.priority)
        or any other in @foreground {
          other.priority() >= pattern.priority and deadline < other.end() + motor.rest
        })
    :merged => omission.start is none
      and pattern.kind is :tick(_)
      and any play in @played.plays + @foreground.map(voice => voice.as_play()) {
        rules.stands_for(play, pattern.name, @track.now, motor)
      }
    :too_late | :renewed | :canceled => false
  }
}

// Whether the motor is only on in a pulse of a tick or an alert, or else in a pulse of the texture
// that's felt, at a time that they leave free, and outside both reserves.
spec fn Mixer.runs_only_for_voices(self) -> Bool {
  (every time: Duration {
    @track.strength_at(time) == 0
      or @is_in_foreground_pulse(time)
      or (@track.now <= time < @filled_until and @background.is_on_at(time) and @is_free_at(time))
  })
    and every time: Duration {
      @track.strength_at(time) == 0
        or @is_in_foreground_pulse(time)
        or @track.run_time_at(time) < rules.unreserved(@track.motor)
    }
}

// A tick or an alert has the motor from min_gap before it's due until min_gap after it ends.
spec fn Mixer.is_free_at(self, time: Duration) -> Bool {
  time >= @played.free_at and every voice in @foreground {
    time >= voice.end() + @track.motor.min_gap or time < voice.request.at - @track.motor.min_gap
  }
}

spec fn Mixer.is_in_foreground_pulse(self, time: Duration) -> Bool {
  any voice in @foreground { rules.has_pulse_at(voice.shape.pulses, voice.start, time) }
}

// Whether a texture's pulse, which the earlier mixer had begun, still lasts for min_pulse, however
// the texture has been renewed. It needn't if the texture is canceled, ends or loses the motor.
spec fn Mixer.finishes_pulse(self, before: Mixer, events: [Event]) -> Bool {
  texture = @background.voices.first() else return true
  name = texture.request.pattern.name
  every index, earlier in before.background.voices {
    if earlier.request.pattern.name == name
        and before.is_cut_off_in_pulse(index, @track.now)
        and @foreground.is_empty()
        and @rounds_ahead.is_empty()
        and not events.any(event => rules.cancels(event, name)) {
      @keeps_pulse_on(texture)
    }
  }
}

spec fn Mixer.keeps_pulse_on(self, texture: Voice) -> Bool {
  until = @track.gauge_now.starts_at + @track.motor.min_pulse
  @track.is_on_between(@track.now, min(until, texture.end()))
}

// Whether this time is within the first min_pulse of a pulse, and the plan has the texture at this
// index play all the rest of that.
spec fn Mixer.is_cut_off_in_pulse(self, index: Int, time: Duration) -> Bool {
  gauge = @track.gauge_at(time)
  until = gauge.starts_at + @track.motor.min_pulse
  gauge.stops_at == time
    and @planned.free_at <= time < until
    and @track.is_on_between(time, until)
    and @background.is_felt(index, time)
    and @background.is_felt(index, until - 1us)
}

// The rest are for the steps of a call.

// Whether a queue is what these events make of this mixer's voices.
spec fn Mixer.leads_to(self, queue: Queue, events: [Event], now: Duration) -> Bool {
  (every request: Request {
    rules.adds_up(queue.tally(request), @times_wanted(events, now, request), request, events)
  })
    and @leaves_textures(queue.voices, events, now)
    and (every event in events { queue.has_rounds_of(event) })
    and (every omission in queue.omissions {
      rules.is_caused_by(omission, events, now) or rules.was_skipped(omission, @skipped, now)
    })
    and (every voice in queue.voices {
      voice.is_texture() or voice.start >= now or @foreground.has(voice)
    })
    and (every voice in @foreground {
      not (voice.start < now < voice.end())
        or queue.voices.has(voice)
        or rules.is_cut_short(voice, queue.omissions)
    })
    and (events.last()?.action != some(:cancel_all) or queue.voices.is_empty())
}

// Whether nothing is planned yet, and the queue's voices are fit to be placed in their order.
spec fn Mixer.can_plan(self, queue: Queue) -> Bool {
  @foreground.is_empty()
    and @filled_until == @track.now
    and @is_foreground_sound()
    and (every voice in queue.voices { @can_place(voice) })
    and rules.has_one_texture_per_name(queue.voices)
    and queue.is_in_order(@track.now)
}

// Whether each of the queue's voices is either planned, or omitted for a reason.
spec fn Mixer.has_placed(self, queue: Queue, schedule: Schedule) -> Bool {
  (every request: Request { times_reported(schedule, request) == queue.tally(request) })
    and queue.omissions.is_prefix_of(schedule.omissions)
    and (every omission in schedule.omissions {
      queue.omissions.has(omission) or @had_to_give_up(omission)
    })
    and (every voice in @foreground { voice.start >= @track.now or queue.voices.has(voice) })
    and (every voice in queue.voices {
      voice.is_texture()
        or voice.start >= @track.now
        or @foreground.has(voice)
        or rules.is_cut_short(voice, schedule.omissions)
    })
    and (queue.voices.size > 0 or (schedule.plays.is_empty() and schedule.skips.is_empty()))
}

// Whether the texture that has the motor, and the running time, are enough for the pulse it's in.
spec fn Mixer.can_finish_pulse(self, queue: Queue) -> Bool {
  @planned.free_at == @track.now and queue.finishes_pulse(@track) and has_time_for_pulse(@track)
}

spec fn has_time_for_pulse(unplanned: Track) -> Bool {
  (now, motor) = (unplanned.now, unplanned.motor)
  unplanned.starts_at() + motor.min_pulse <= now + unplanned.time_left(now, rules.unreserved(motor))
}

// Whether the ticks and alerts so far are planned as they should be.
spec fn Mixer.is_foreground_sound(self) -> Bool {
  @plays_just_its_voices()
    and @has_noted_foreground()
    and @merges_ticks()
    and @is_in_order_of_priority()
}

spec fn Mixer.plays_just_its_voices(self) -> Bool {
  @track.keeps_min_pulse()
    and (every voice in @foreground { rules.keeps_rhythm(@track, voice) })
    and @runs_only_for_voices()
    and @filled_until >= @track.now
    and if @foreground.last() is some(last) {
      @planned.free_at == last.end() + @track.motor.min_gap
        and @track.now <= last.end()
        and @track.stops_at() <= max(last.end(), @filled_until)
    } else {
      @planned.free_at == max(@played.free_at, @track.now)
        and @track.stops_at() <= @filled_until
        and (@filled_until > @track.now
          or (@track.pulses.is_empty() and @track.gauge_at_end == @track.gauge_now))
    }
}

spec fn Mixer.has_noted_foreground(self) -> Bool {
  now = @track.now
  @planned.plays == @played.plays + @foreground.map(voice => voice.as_play())
    and @planned.is_accurate(@track.motor, now)
    and (now == end_of_time
      or ((every name: Text { not @played.crowds(name, now) or @planned.crowds(name, now) })
        and every voice in @foreground {
          voice.request.pattern.kind is not :tick(_)
            or @planned.crowds(voice.request.pattern.name, now)
        }))
}

// Whether this is the earlier mixer, with no change but a plan that has got further.
spec fn Mixer.is_same_plan_as(self, earlier: Mixer) -> Bool {
  @track.extends(earlier.track, @track.now)
    and identical(@played, earlier.played)
    and identical(@background, earlier.background)
    and @rounds_ahead == earlier.rounds_ahead
    and @history == earlier.history
}

// Whether these ticks and alerts are fit to be placed in turn, now that the plan has reached this
// time. The last of those that are waiting goes first.
spec fn Mixer.can_line_up(self, waiting: [Voice], rounds: [Voice], time: Duration) -> Bool {
  time >= max(@planned.free_at, @filled_until)
    and rules.are_in_line(waiting, @track.now)
    and (every voice in waiting { voice.due() <= time and @can_come_next(voice, time) })
    and (every round in rounds { @can_come_next(round, time) })
    and every voice in waiting {
      every round in rounds { voice.due() <= round.due() }
    }
}

// Whether a tick or an alert may follow all that's planned, and hasn't been kept waiting for
// nothing.
spec fn Mixer.can_come_next(self, voice: Voice, time: Duration) -> Bool {
  @can_follow(voice)
    and (time <= max(@planned.free_at, voice.due()) or @has_ring_above(voice.priority()))
}

spec fn Mixer.can_follow(self, voice: Voice) -> Bool {
  not voice.is_texture()
    and @can_place(voice)
    and @filled_until <= max(@track.now, voice.due() - @track.motor.min_gap)
    and every other in @foreground { rules.may_precede(other, voice, @track.now, @track.motor) }
}

// Whether a tick or an alert may come next, at the start that it has.
spec fn Mixer.can_append(self, voice: Voice) -> Bool {
  (now, motor) = (@track.now, @track.motor)
  @can_follow(voice)
    and if voice.has_started(now) {
      @foreground.is_empty()
    } else {
      max(@planned.free_at, @track.stops_at()) <= voice.start
        and @is_prompt(voice, @foreground.size)
        and can_finish(@track.gauge_at_end, motor, voice, voice.start)
        and (voice.request.pattern.kind is not :tick(_)
          or not @planned.crowds(voice.request.pattern.name, now))
    }
}

// Whether a voice that had started goes on as it was, or else is left out.
spec fn Mixer.has_kept_or_cut(self, voice: Voice, left_out: [LeftOut]) -> Bool {
  not voice.has_started(@track.now)
    or @foreground.has(voice)
    or any each in left_out { each.voice == voice }
}

// Whether the textures' pulses are played or paused, as far as textures have been planned.
spec fn Mixer.has_told_pauses(self, pauses: [Pause]) -> Bool {
  @background.is_on_or_paused(@track, pauses, @track.now, @filled_until)
    and (@filled_until == @track.now or @background.is_paused_when_outranked(pauses, @track.now))
}

// Whether the motor is in a pulse that the first texture can carry on until the given time.
spec fn Mixer.can_go_on_until(self, until: Duration) -> Bool {
  @planned.free_at == @track.now
    and @background.voices.size > 0
    and can_go_on(@track, @background.voices[0], @track.now, until)
}

// Whether a voice suits the motor and, if it has started, the motor can play the rest of it.
spec fn Mixer.can_place(self, voice: Voice) -> Bool {
  voice.suits(@track.motor)
    and rules.is_of_ring_in(voice, @history)
    and (voice.request.at <= @track.now or voice.is_round())
    and (not voice.is_texture() or voice.start <= @track.now)
    and (voice.is_texture()
      or not voice.has_started(@track.now)
      or (voice.end() > @track.now
        and @played.allows(voice)
        and can_finish(@track.gauge_now, @track.motor, voice, @track.now)))
}

// Ticks and alerts don't overlap, so at most one of them is under way.
proof fn unfinished_are_distinct(
  foreground: [Voice],
  textures: [Voice],
  motor: Motor,
  now: Duration,
) {
  spec unfinished = (foreground + textures).filter(voice => voice.end() > now)

  require rules.are_apart(foreground, motor), every voice in foreground { not voice.is_texture() }
  require rules.has_one_texture_per_name(textures), every voice in textures { voice.is_texture() }

  claim rules.has_one_texture_per_name(unfinished) and rules.count_started(unfinished, now) <= 1

  prove foreground.count(voice => voice.start < now < voice.end()) <= 1
}

spec fn name_of_first_texture(voices: [Voice]) -> Text? {
  voices.first_where(voice => voice.is_texture())?.request.pattern.name
}

// The earlier plan shows that the texture and the running time are enough for the rest of the
// pulse.
proof fn pulse_can_be_finished(before: Mixer, index: Int, unplanned: Track, fresh: Queue) {
  spec now = unplanned.now
  spec motor = unplanned.motor
  spec until = unplanned.starts_at() + motor.min_pulse

  require before.is_cut_off_in_pulse(index, now), motor == before.track.motor
  require unplanned.gauge_at_end == before.track.gauge_at(now)
  require fresh.voices == before.held().filter(voice => voice.end() > now),
    rules.has_one_texture_per_name(fresh.voices)
  require fresh.felt == name_of_first_texture(fresh.voices)

  claim fresh.finishes_pulse(unplanned)
    and fresh.felt == before.background.voices[index].request.pattern.name
  claim has_time_for_pulse(unplanned)

  track.run_time_grows(before.track, now, until - 1us)
  prove before.track.strength_at(until - 1us) > 0
  texture = before.background.voices[index]
  prove every time: Duration { not (now <= time < until) or texture.strength_at(time) > 0 }

  prove fresh.voices.first_where(voice => voice.is_texture()) == texture
  prove every voice in fresh.voices {
    if fresh.is_felt(voice) { voice == texture }
  } by {
    rules.name_tells_texture(fresh.voices, voice, texture)
  }
}
