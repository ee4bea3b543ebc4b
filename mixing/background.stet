// Textures, which get whatever the ticks and alerts leave. Only one is felt at a time.
import ./motor { Percent }
import ./rules
import ./schedule { Pause, PauseReason, Request }
import ./shape { run_limit }
import ./span { Span, end_of_time }
import ./track { Pulse, Track }
import ./voice { Voice }

// The first of these voices that hasn't ended is the one that's felt.
pub type Background { pub readonly voices: List<Voice> }
  claim every voice in @voices { voice.is_texture() }
  claim every j in 0..@voices.size {
    every i in 0..j { @voices[i].priority() >= @voices[j].priority() }
  }

// Whether the texture at this index is the one that's felt at the given time.
pub spec fn Background.is_felt(self, index: Int, time: Duration) -> Bool {
  0 <= index < @voices.size
    and time < @voices[index].end()
    and every i in 0..index { @voices[i].end() <= time }
}

// Whether the texture that's felt at the given time is in one of its pulses.
pub spec fn Background.is_on_at(self, time: Duration) -> Bool {
  any index in 0..@voices.size {
    @is_felt(index, time) and @voices[index].strength_at(time) > 0
  }
}

// Whether, from the given time on, the motor isn't run into either of its reserves.
pub spec fn leaves_reserve(track: Track, from: Duration) -> Bool {
  every time: Duration {
    time < from
      or track.strength_at(time) == 0
      or track.run_time_at(time) < rules.unreserved(track.motor)
  }
}

// Whether the motor is in a pulse at from, and a texture and the running time let it go on so long.
pub spec fn can_go_on(track: Track, voice: Voice, from: Duration, until: Duration) -> Bool {
  track.stops_at() == from
    and voice.is_on_between(from, until)
    and until <= from + track.time_left(from, rules.unreserved(track.motor))
}

// Whether all that's left of each texture's pulses is either played, or in one of its pauses.
pub spec fn Background.is_felt_or_paused(self, track: Track, pauses: [Pause]) -> Bool {
  @is_paused_when_outranked(pauses, track.now)
    and @is_on_or_paused(track, pauses, track.now, end_of_time)
}

pub spec fn Background.is_paused_when_outranked(self, pauses: [Pause], from: Duration) -> Bool {
  every index in 0..@voices.size { @is_one_paused_when_outranked(index, pauses, from) }
}

spec fn Background.is_one_paused_when_outranked(
  self,
  index: Int,
  pauses: [Pause],
  from: Duration,
) -> Bool {
  voice = @voices.get(index) else return true
  every time: Duration {
    if from <= time < voice.end() { @is_felt(index, time) or is_paused(pauses, voice, time) }
  }
}

// Whether the pulses of the texture that's felt are played or paused, between these times.
pub spec fn Background.is_on_or_paused(
  self,
  track: Track,
  pauses: [Pause],
  from: Duration,
  until: Duration,
) -> Bool {
  every index in 0..@voices.size { @is_one_on_or_paused(index, track, pauses, from, until) }
}

spec fn Background.is_one_on_or_paused(
  self,
  index: Int,
  track: Track,
  pauses: [Pause],
  from: Duration,
  until: Duration,
) -> Bool {
  voice = @voices.get(index) else return true
  every time: Duration {
    if from <= time < until and @is_felt(index, time) and voice.strength_at(time) > 0 {
      track.strength_at(time) > 0 or is_paused(pauses, voice, time)
    }
  }
}

spec fn is_paused(pauses: [Pause], voice: Voice, time: Duration) -> Bool {
  any pause in pauses {
    pause.texture == voice.name() and pause.from <= time < pause.until
  }
}

pub fn Background.of(take voices: List<Voice>) -> Background {
  proved require every voice in voices { voice.is_texture() }
  claim is_permutation(result.voices, old voices)
  claim if rules.has_one_texture_per_name(old voices) {
    rules.has_one_texture_per_name(result.voices)
  }

  claim every request: Request {
    rules.times_held(result.voices, request) == rules.times_held(old voices, request)
  }

  // Among equals the newest leads. The name settles a tie, so that a renewal can't change the
  // order.
  voices.sort_by(voice => (-i128(voice.priority()), -voice.texture().began, voice.name()))
  Background { voices }
}

pub fn Background.into_voices(take self) -> List<Voice> { @voices }

// Returns a pulse of a tick or an alert with a share of the texture beneath it. The result ends
// early if the texture changes.
pub fn Background.blend(self, pulse: Pulse, share: Percent) -> Pulse {
  claim result.from == pulse.from
    and result.until <= pulse.until
    and result.strength >= pulse.strength
  claim pulse.from >= pulse.until or result.from < result.until

  voice = @voices.first_where(each => each.end() > pulse.from) else return pulse
  beneath = voice.loop_at(pulse.from)
  Pulse {
    from: pulse.from,
    until: min(pulse.until, beneath.until),
    strength: min(pulse.strength + beneath.strength * share / 100, 100),
  }
}

// Plays the textures in a space that ticks and alerts leave, and returns the times when one isn't
// felt in full. Those count from since, which is where the last space ended, or now for the first.
pub fn Background.play(self, edit track: Track, since: Duration, space: Span) -> List<Pause> {
  spec free_at = space.from

  proved require since >= track.now
  claim if leaves_reserve(old track, free_at) { leaves_reserve(track, free_at) }

  // The first texture carries on a pulse that the motor is in.
  claim every until: Duration {
    if @voices.size > 0
        and free_at == track.now
        and until <= space.until
        and can_go_on(old track, @voices[0], free_at, until) {
      track.is_on_between(free_at, until)
    }
  }

  claim track.extends(old track, free_at)
  claim every time: Duration {
    track.strength_at(time) == 0
      or (old track).strength_at(time) > 0
      or (time < space.until and @is_on_at(time))
  }

  claim track.stops_at() <= max((old track).stops_at(), space.until)
  claim since > track.now or @is_paused_when_outranked(result, track.now)
  claim @is_on_or_paused(track, result, since, space.until)
  claim if (old track).keeps_min_pulse() { track.keeps_min_pulse() }
  claim if @voices.is_empty() { identical(track, old track) }

  var pauses = List<Pause>(), turn = track.now
  for index, voice in @voices {
    invariant index > 0 or (turn == track.now and identical(track, old track))
    invariant turn >= track.now and every i in 0..index { @voices[i].end() <= turn }
    invariant turn == track.now or any i in 0..index { @voices[i].end() == turn }
    invariant since > track.now
      or every i in 0..index { @is_one_paused_when_outranked(i, pauses, since) }
    invariant every i in 0..index { @is_one_on_or_paused(i, track, pauses, since, space.until) }

    // Being outranked has nothing to do with the spaces, so it's told once, in one piece.
    if since == track.now { add_pause(edit pauses, voice, since, turn, :outranked) }
    add_pause(edit pauses, voice, max(turn, since), space.from, :lowered)
    play_texture(
      edit track,
      edit pauses,
      voice,
      max(turn, space.from),
      min(voice.end(), space.until),
    )
    turn = max(turn, voice.end())
  }

  pauses
}

fn play_texture(
  edit track: Track,
  edit pauses: List<Pause>,
  voice: Voice,
  from: Duration,
  end: Duration,
) {
  proved require from >= track.now and end <= voice.end() and voice.is_texture()
  claim every start: Duration {
    if leaves_reserve(old track, start) { leaves_reserve(track, start) }
  }

  claim every until: Duration {
    if until <= end and can_go_on(old track, voice, from, until) {
      track.is_on_between(from, until)
    }
  }

  claim track.extends(old track, from) and track.stops_at() <= max((old track).stops_at(), end)
  claim (old pauses).is_prefix_of(pauses)
  claim every time: Duration {
    if from <= time < end and voice.strength_at(time) > 0 {
      track.strength_at(time) > 0 or is_paused(pauses, voice, time)
    } else {
      track.strength_at(time) == (old track).strength_at(time)
    }
  }

  claim every time: Duration {
    (old track).strength_at(time) == 0 or track.strength_at(time) > 0
  }

  claim if (old track).keeps_min_pulse() { track.keeps_min_pulse() }

  motor = track.motor
  limit = run_limit(voice.request.pattern, motor)
  var time = from

  // When the last pulse that this texture started will have lasted for min_pulse.
  spec var owed = from
  while time < end {
    decreases rules.micros_between(time, end)
    invariant time >= from and track.extends(old track, from)
    invariant track.stops_at() <= max((old track).stops_at(), end)
    invariant every start: Duration {
      if leaves_reserve(old track, start) { leaves_reserve(track, start) }
    }

    // A pulse that the motor was already in goes on for as long as it can.
    invariant every until: Duration {
      if until <= end and can_go_on(old track, voice, from, until) {
        track.is_on_between(from, min(time, until))
          and (time >= until or can_go_on(track, voice, time, until))
      }
    }

    invariant every at: Duration {
      if from <= at < min(time, end) and voice.strength_at(at) > 0 {
        track.strength_at(at) > 0 or is_paused(pauses, voice, at)
      } else {
        track.strength_at(at) == (old track).strength_at(at)
      }
    }

    // A new pulse only starts if the texture and the running time are enough for min_pulse.
    invariant owed <= time
      or (track.stops_at() == time
        and owed <= end
        and voice.is_on_between(time, owed)
        and owed <= time + track.time_left(time, limit))

    invariant every start: Duration {
      if track.turns_on_at(start) and not (old track).turns_on_at(start) {
        start + motor.min_pulse <= owed
          and track.is_on_between(start, min(start + motor.min_pulse, time))
      }
    }

    var part = voice.loop_at(time)
    part.until = min(part.until, end)
    can_carry_on = track.stops_at() == time and track.time_left(time, limit) > 0s
    ready = if can_carry_on { time } else { track.ready_at(time, motor.min_pulse, limit) }
    if part.strength == 0 {
      time = part.until
    } else if ready > time {
      add_pause(edit pauses, voice, time, min(ready, end), :motor_not_ready)
      time = ready
    } else if not can_carry_on and not stays_on(voice, time, time + motor.min_pulse, end) {
      add_pause(edit pauses, voice, time, part.until, :too_short)
      time = part.until
    } else {
      spec owed = if can_carry_on { owed } else { time + motor.min_pulse }
      time = track.run(part, limit)
    }
  }
}

fn stays_on(voice: Voice, from: Duration, until: Duration, end: Duration) -> Bool {
  proved require end <= voice.end() and voice.is_texture()
  claim result == (until <= end and voice.is_on_between(from, until))

  if until > end { return false }

  var time = from
  while time < until {
    part = voice.loop_at(time)
    if part.strength == 0 { return false }
    time = part.until
  }

  true
}

// Adds the part of this stretch that comes before the texture's end, if there is any.
fn add_pause(
  edit pauses: List<Pause>,
  voice: Voice,
  from: Duration,
  until: Duration,
  reason: PauseReason,
) {
  end = min(until, voice.end())
  if from < end {
    pauses.push(Pause { texture: voice.name(), from, until: end, reason })
  }
}
