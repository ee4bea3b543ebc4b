// Plays a tick or an alert that has been given the motor.
import ./background { Background }
import ./motor { Motor, Percent }
import ./rules
import ./shape { run_limit }
import ./span { end_of_time }
import ./track { Gauge, Pulse, Track }
import ./voice { Voice }

// Whether, at this time, a voice is in its pulse of this index or in the gap before it.
spec fn is_due(voice: Voice, index: Int, time: Duration) -> Bool {
  pulses = voice.shape.pulses
  0 <= index < pulses.size
    and voice.start <= time < voice.start + pulses[index].until
    and (index == 0 or voice.start + pulses[index - 1].until <= time)
}

// Whether a motor with this gauge can go on with that pulse, and all that follows before a rest.
spec fn is_ready(gauge: Gauge, motor: Motor, voice: Voice, index: Int, time: Duration) -> Bool {
  pulse = voice.shape.pulses.get(index) else return true
  from = max(voice.start + pulse.from, time)
  needed = rules.run_ahead(motor, voice.shape.pulses, index)
    - rules.micros_between(voice.start + pulse.from, from)
  limit = run_limit(voice.request.pattern, motor)
  starts_anew = from == voice.start + pulse.from and rules.follows_gap(voice.shape.pulses, index)
  from == end_of_time
    or (gauge.run_time_at(motor, from).micros() + needed <= limit.micros()
      and if starts_anew { gauge.stops_at + motor.min_gap <= from } else { gauge.stops_at == from })
}

// Whether a motor with this gauge can play all that a voice has left at this time.
pub spec fn can_finish(gauge: Gauge, motor: Motor, voice: Voice, time: Duration) -> Bool {
  every index in 0..voice.shape.pulses.size {
    if is_due(voice, index, time) { is_ready(gauge, motor, voice, index, time) }
  }
}

// Whether a voice can be finished, whenever the next call comes and discards the rest of its plan.
pub spec fn can_resume(track: Track, voice: Voice) -> Bool {
  every time: Duration {
    time < track.now or can_finish(track.gauge_at(time), track.motor, voice, time)
  }
}

// Whether a voice has a pulse that starts at this time, after a gap.
spec fn opens_at(voice: Voice, time: Duration) -> Bool {
  any index in 0..voice.shape.pulses.size {
    rules.follows_gap(voice.shape.pulses, index)
      and time == voice.start + voice.shape.pulses[index].from
  }
}

// Whether the motor is only turned on where it was on the earlier track, or where the voice opens.
spec fn turns_on_only_for(track: Track, earlier: Track, voice: Voice) -> Bool {
  every time: Duration {
    not track.turns_on_at(time)
      or earlier.turns_on_at(time)
      or (time >= max(voice.start, earlier.now) and opens_at(voice, time))
  }
}

// Adds what's left of a tick or an alert to the track.
pub fn play_in_full(edit track: Track, voice: Voice, background: Background, share: Percent) {
  spec begin = max(voice.start, old track.now)

  proved require every time: Duration { time < voice.start or track.strength_at(time) == 0 }
  proved require not voice.is_texture() and voice.suits(track.motor) and track.stops_at() <= begin
  proved require can_finish(track.gauge_at_end, track.motor, voice, begin)
  claim never panics
  claim terminates
  claim can_resume(track, voice)
  claim track.stops_at() <= max(begin, voice.end())
  claim every time: Duration {
    time < voice.start
      or track.strength_at(time) == 0
      or (time < voice.end() and rules.has_pulse_at(voice.shape.pulses, voice.start, time))
  }

  claim if (old track).keeps_min_pulse() { track.keeps_min_pulse() }
  claim track.extends(old track, voice.start) and rules.keeps_rhythm(track, voice)

  limit = run_limit(voice.request.pattern, track.motor)
  for index, pulse in voice.shape.pulses {
    spec reached = if index == 0 {
      begin
    } else {
      max(begin, voice.start + voice.shape.pulses[index - 1].until)
    }

    invariant track.extends(old track, voice.start) and track.stops_at() <= reached
    invariant turns_on_only_for(track, old track, voice)
    invariant reached > begin or identical(track, old track)

    // The motor is ready for this pulse, and was for the rest of the voice at each moment so far.
    invariant not is_due(voice, index, reached)
      or is_ready(track.gauge_at_end, track.motor, voice, index, reached)
    invariant every time: Duration {
      not (begin <= time < reached) or can_finish(track.gauge_at(time), track.motor, voice, time)
    }

    // From the voice's start on, the motor is on just in the pulses that are done.
    invariant every time: Duration {
      if time >= max(voice.start, track.now) {
        (track.strength_at(time) > 0)
          == rules.has_pulse_at(voice.shape.pulses[..index], voice.start, time)
      }
    }

    var from = max(voice.start + pulse.from, track.now)
    until = voice.start + pulse.until
    spec before = track
    spec first = from
    while from < until {
      invariant first <= from <= max(first, until) and track.extends(before, first)
      invariant track.stops_at() <= max(reached, from)
        and (from > first or identical(track, before))
      invariant turns_on_only_for(track, old track, voice)
      invariant from == first or track.stops_at() == from
      invariant first >= until or is_ready(track.gauge_at_end, track.motor, voice, index, from)
      invariant every time: Duration {
        not (reached <= time < min(from, until))
          or is_ready(track.gauge_at(time), track.motor, voice, index, time)
      }

      invariant every time: Duration {
        if first <= time < from {
          track.strength_at(time) > 0
        } else {
          track.strength_at(time) == before.strength_at(time)
        }
      }

      part = background.blend(Pulse { ..pulse, from, until }, share)
      from = track.run(part, limit)
      if from != part.until {
        panic("a tick or an alert only starts if the motor can play it all")
      }
    }
  }

  // The shape has min_pulse of pulses after each gap, and the track has kept to the shape.
  prove every time: Duration {
    if time >= begin and opens_at(voice, time) {
      track.is_on_between(time, time + track.motor.min_pulse)
    }
  } by {
    prove every later: Duration {
      if time <= later < time + track.motor.min_pulse {
        rules.has_pulse_at(voice.shape.pulses, voice.start, later)
      }
    } by {
      rules.has_pulse_where_on(voice.shape.pulses, voice.start, later)
    }
  }
}
