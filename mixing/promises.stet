// What a mixer promises of each schedule. None of this is compiled.
part of mixer

// What a call promises, given the mixer as it was before and the schedule that it returns.
spec fn Mixer.is_replanned(
  self,
  before: Mixer,
  events: [Event],
  now: Duration,
  schedule: Schedule,
) -> Bool {
  // The schedule is the plan of a track that remembers all that has been played, so it keeps the
  // track's limits.
  @track.carries_on(before.track, now)
    and @track.is_played_by(schedule.changes)
    and @track.keeps_min_pulse()
    and schedule.plays == @held().map(voice => voice.as_play())
    and @runs_only_for_voices()
    and @remembers(before)
    and @rests_while_waiting(before)
    and (every voice in @foreground { voice.start >= now or before.foreground.has(voice) })
    // What has started goes on as it was planned, or is said to be cut short.
    and (every voice in before.foreground {
      not (voice.start < now < voice.end())
        or @foreground.has(voice)
        or rules.is_cut_short(voice, schedule.omissions)
    })
    and @merges_ticks()
    and @is_in_order_of_priority()
    and (every omission in schedule.omissions {
      is_caused_by(omission, events, now) or @had_to_omit(omission)
    })
    and @background.is_felt_or_paused(@track, schedule.pauses)
    and (every play in schedule.plays { rules.starts_in_time(play.request, play.start) })
    and (every voice in @held() { voice.is_texture() or rules.keeps_rhythm(@track, voice) })
    // Whatever was unfinished or is asked for is either played or omitted, and nothing else is.
    and (every request: Request {
      rules.times_played(schedule.plays, request) + rules.times_omitted(schedule.omissions, request)
        == rules.times_unfinished(before.held(), request, now) + rules.times_asked(events, request)
    })
    and (schedule.plays.size > 0 or @track.pulses.is_empty())
    and (events.last()?.action != some(:cancel_all) or schedule.plays.is_empty())
}

spec fn Mixer.held(self) -> [Voice] { @foreground + @background.voices }

// Whether the ticks and alerts play in order of priority, each within a rest of the one before.
spec fn Mixer.is_in_order_of_priority(self) -> Bool {
  every j in 0..@foreground.size {
    @foreground[j].start <= @latest_start(j) and every i in 0..j {
      rules.goes_before(@foreground[i], @foreground[j], @track.now)
    }
  }
}

spec fn Mixer.latest_start(self, index: Int) -> Duration {
  if @foreground.get(index - 1) is some(previous) {
    previous.end() + @track.motor.rest
  } else {
    @rested_at()
  }
}

// Whether this mixer has noted all the ticks and alerts that the earlier one has played by now.
spec fn Mixer.remembers(self, before: Mixer) -> Bool {
  @played.plays == before.played.plays + rules.played_until(before.foreground, @track.now)
    and every voice in before.foreground {
      not rules.is_tick_under_way(voice, @track.now)
        or @played.crowds(voice.request.pattern.name, @track.now)
    }
}

// Whether no tick waits while another of its name is playing or waiting.
spec fn Mixer.merges_ticks(self) -> Bool {
  @track.now == end_of_time or every j in 0..@foreground.size {
    pattern = @foreground[j].request.pattern
    pattern.kind is not :tick(_)
      or @foreground[j].start < @track.now
      or (not @played.crowds(pattern.name, @track.now) and every i in 0..j {
        @foreground[i].request.pattern.kind is not :tick(_) or @foreground[i].name() != pattern.name
      })
  }
}

// When the motor will have rested from all that it has played so far.
spec fn Mixer.rested_at(self) -> Duration {
  max(max(@track.now, @played.free_at), @track.gauge_now.stops_at + @track.motor.rest)
}

// Whether the motor has gone on resting, if the earlier mixer's first tick or alert is still to
// start.
spec fn Mixer.rests_while_waiting(self, before: Mixer) -> Bool {
  first = before.foreground.first() else return true
  first.start < @track.now or @rested_at() <= max(before.rested_at(), @track.now)
}

// Whether a tick or an alert is left out for the reason given, and never for a lower one's sake.
spec fn Mixer.had_to_omit(self, omission: Omission) -> Bool {
  pattern = omission.request.pattern
  deadline = omission.request.at + pattern.max_delay
  motor = @track.motor
  pattern.kind is not :texture(_) and match omission.reason {
    :interrupted(name) => any other in @foreground {
      other.name() == name and other.priority() > pattern.priority
    }
    :busy(name) => omission.start is none and any other in @foreground {
      other.name() == name
        and other.priority() >= pattern.priority
        and deadline < other.end() + motor.min_gap
    }
    :motor_not_ready => omission.start is none
      and (deadline < @rested_at() or any other in @foreground {
        other.priority() >= pattern.priority and deadline < other.end() + motor.rest
      })
    :merged => omission.start is none
      and pattern.kind is :tick(_)
      and any play in @played.plays + @foreground.map(voice => voice.as_play()) {
        rules.stands_for(play, pattern.name, @track.now, motor)
      }
    :too_late | :renewed | :canceled => false
  }
}

// Whether the motor is only on in a pulse of a tick or an alert, or else, once those are over, in a
// pulse of the texture that's felt.
spec fn Mixer.runs_only_for_voices(self) -> Bool {
  every time: Duration {
    @track.strength_at(time) == 0
      or if time < @planned.free_at {
        @is_in_foreground_pulse(time)
      } else {
        @background.is_on_at(time)
      }
  }
}

spec fn Mixer.is_in_foreground_pulse(self, time: Duration) -> Bool {
  any voice in @foreground { rules.has_pulse_at(voice.shape.pulses, voice.start, time) }
}

// The rest are for the steps of a call.

// Whether the ticks and alerts so far are planned as they should be.
spec fn Mixer.is_foreground_sound(self) -> Bool {
  @plays_just_foreground()
    and @has_noted_foreground()
    and @merges_ticks()
    and @is_in_order_of_priority()
}

spec fn Mixer.plays_just_foreground(self) -> Bool {
  @track.keeps_min_pulse()
    and (every voice in @foreground { rules.keeps_rhythm(@track, voice) })
    and (every time: Duration {
      @track.strength_at(time) == 0 or (time < @planned.free_at and @is_in_foreground_pulse(time))
    })
    and if @foreground.last() is some(last) {
      @planned.free_at == last.end() + @track.motor.min_gap
        and max(@track.now, @track.stops_at()) <= last.end()
    } else {
      @planned.free_at == max(@played.free_at, @track.now)
        and @track.pulses.is_empty()
        and @track.gauge_at_end == @track.gauge_now
    }
}

spec fn Mixer.has_noted_foreground(self) -> Bool {
  now = @track.now
  @planned.plays == @played.plays + @foreground.map(voice => voice.as_play())
    and @planned.is_accurate(@track.motor, now)
    and (now == end_of_time
      or ((every name: Text { not @played.crowds(name, now) or @planned.crowds(name, now) })
        and every voice in @foreground {
          voice.request.pattern.kind is not :tick(_)
            or @planned.crowds(voice.request.pattern.name, now)
        }))
}

// Whether a tick or an alert may come next, at the start that it has.
spec fn Mixer.can_append(self, voice: Voice) -> Bool {
  (now, motor) = (@track.now, @track.motor)
  not voice.is_texture()
    and @can_place(voice)
    and (every other in @foreground { rules.goes_before(other, voice, now) })
    and if voice.has_started(now) {
      @foreground.is_empty()
    } else {
      max(@planned.free_at, @track.stops_at()) <= voice.start <= @latest_start(@foreground.size)
        and can_finish(@track.gauge_at_end, motor, voice, voice.start)
        and (voice.request.pattern.kind is not :tick(_)
          or not @planned.crowds(voice.request.pattern.name, now))
    }
}

// Whether a voice suits the motor and, if it has started, the motor can play the rest of it.
spec fn Mixer.can_place(self, voice: Voice) -> Bool {
  voice.suits(@track.motor)
    and voice.request.at <= @track.now
    and (not voice.is_texture() or voice.start <= @track.now)
    and (voice.is_texture()
      or not voice.has_started(@track.now)
      or (voice.end() > @track.now
        and @played.allows(voice)
        and can_finish(@track.gauge_now, @track.motor, voice, @track.now)))
}
