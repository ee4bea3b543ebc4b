// What a mixer promises of each schedule. None of this is compiled.
part of mixer

// What a call promises, given the mixer as it was before and the schedule that it returns.
spec fn Mixer.is_replanned(
  self,
  before: Mixer,
  events: [Event],
  now: Duration,
  schedule: Schedule,
) -> Bool {
  // The schedule is the plan of a track that remembers all that has been played, so it keeps the
  // track's limits.
  @track.carries_on(before.track, now)
    and @track.is_played_by(schedule.changes)
    and @track.keeps_min_pulse()
    and schedule.plays == @voices().map(voice => voice.as_play())
    and @runs_only_for_voices()
    and @background.is_felt_or_paused(@track, schedule.pauses)
    and (every play in schedule.plays { rules.starts_in_time(play.request, play.start) })
    and (every voice in @voices() { voice.is_texture() or rules.keeps_rhythm(@track, voice) })
    // Whatever was unfinished or is asked for is either played or omitted, and nothing else is.
    and (every request: Request {
      rules.times_played(schedule.plays, request) + rules.times_omitted(schedule.omissions, request)
        == rules.times_unfinished(before.voices(), request, now)
          + rules.times_asked(events, request)
    })
    and (schedule.plays.size > 0 or @track.pulses.is_empty())
    and (events.last()?.action != some(:cancel_all) or schedule.plays.is_empty())
}

// Whether the motor is only on in a pulse of a tick or an alert, or else, once those are over, in a
// pulse of the texture that's felt.
spec fn Mixer.runs_only_for_voices(self) -> Bool {
  every time: Duration {
    @track.strength_at(time) == 0
      or if time < @planned.free_at {
        @is_in_foreground_pulse(time)
      } else {
        @background.is_on_at(time)
      }
  }
}

spec fn Mixer.is_in_foreground_pulse(self, time: Duration) -> Bool {
  any voice in @foreground { rules.has_pulse_at(voice.shape.pulses, voice.start, time) }
}

// Whether each tick and alert so far is played as it should be, and ends before anything can
// follow.
spec fn Mixer.is_foreground_sound(self) -> Bool {
  @planned.free_at >= @track.now
    and @track.keeps_min_pulse()
    and (@foreground.size > 0
      or (@track.pulses.is_empty() and @track.gauge_at_end == @track.gauge_now))
    and (every time: Duration {
      @track.strength_at(time) == 0 or (time < @planned.free_at and @is_in_foreground_pulse(time))
    })
    and every voice in @foreground { rules.keeps_rhythm(@track, voice) }
}

// Whether a voice suits the motor and, if it has started, the motor can play the rest of it.
spec fn Mixer.can_place(self, voice: Voice) -> Bool {
  voice.suits(@track.motor)
    and (not voice.is_texture() or voice.start <= @track.now)
    and (voice.is_texture()
      or not voice.has_started(@track.now)
      or (voice.end() > @track.now
        and can_finish(@track.gauge_now, @track.motor, voice, @track.now)))
}
