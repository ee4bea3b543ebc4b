// This file is only here for its proofs. The package's users can't import it.
import ./mixing/motor { Motor }
import ./mixing/rules { micros_between }
import ./mixing/track { Gauge, Pulse, Track }
import ./mixing/voice { Voice }

spec fn time_on(pulses: [Pulse]) -> Int { pulses.sum(p => micros_between(p.from, p.until)) }

spec fn has_no_rest(motor: Motor, pulses: [Pulse]) -> Bool {
  every i in 1..pulses.size {
    micros_between(pulses[i - 1].until, pulses[i].from) < motor.rest.micros()
  }
}

// The running-time limit as the motor feels it. Take any stretch of what it has played and is about
// to play. Unless there's a whole rest in it, the motor is on for no more than max_run.
pub proof fn never_overheats(track: Track, first: Int, end: Int) {
  spec all = track.played + track.pulses

  require 0 <= first < end <= all.size, has_no_rest(track.motor, all[first..end])

  claim time_on(all[first..end]) <= track.motor.max_run.micros()

  rules.prefix_keeps_limit(track.motor, all, end)
  run_time_covers(track.motor, all[..end], first)
}

proof fn run_time_covers(motor: Motor, pulses: [Pulse], first: Int) {
  require every pulse in pulses { pulse.from < pulse.until }
  require 0 <= first <= pulses.size, has_no_rest(motor, pulses[first..])
  claim time_on(pulses[first..]) <= rules.run_time(motor, pulses)

  if pulses.size > 0 {
    earlier = pulses[..pulses.size - 1]
    run_time_covers(motor, earlier, min(first, earlier.size))
  }
}

// The proofs of min_pulse go by the track's gauge, so this says that the gauge misses no pulse: if
// the motor is off, and on a microsecond later, it stays on for min_pulse.
pub proof fn no_pulse_is_too_short(track: Track, start: Duration) {
  require track.keeps_min_pulse(), track.strength_at(start) > 0
  require rules.pulse_strength_at(track.played + track.pulses, start - 1us) == 0
  claim track.is_on_between(start, start + track.motor.min_pulse)

  rules.strength_is_of_covering_pulse(track.pulses, start)
  gauge_stops_with_a_pulse(track.gauge_now, track.motor, track.pulses, start)
  is_on_in_each_pulse(track.played + track.pulses, start - 1us)
}

proof fn gauge_stops_with_a_pulse(gauge: Gauge, motor: Motor, pulses: [Pulse], time: Duration) {
  claim gauge.after_all(motor, pulses, time) == gauge or any pulse in pulses {
    pulse.from < time and gauge.after_all(motor, pulses, time).stops_at <= pulse.until
  }
}

proof fn is_on_in_each_pulse(pulses: [Pulse], time: Duration) {
  require every pulse in pulses { pulse.strength > 0 }
  claim every pulse in pulses {
    not (pulse.from <= time < pulse.until) or rules.pulse_strength_at(pulses, time) > 0
  }
}

// A mixer claims that its ticks and alerts suit the motor and keep their rhythm. So each gap that
// was designed has a stretch of its own, no shorter than it, in which the motor is off. Only the
// silence after a round's last pulse may end sooner, at min_gap before the next round is due, and
// only if there is a next round.
pub proof fn designed_gaps_stay_silent(track: Track, alert: Voice, index: Int, offset: Duration) {
  spec steps = alert.request.pattern.steps
  spec time = alert.start + offset

  require not alert.is_texture(), alert.suits(track.motor), rules.keeps_rhythm(track, alert)
  require 0 <= index < steps.size, steps[index].strength == 0
  require alert.shape.step_starts[index]
    <= offset
    < alert.shape.step_starts[index] + steps[index].length

  claim track.strength_at(time) == 0
    or (rules.has_next_round(alert)
      and rules.gap_before_next_round(alert.request, track.motor) is some(gap)
      and time >= gap
      and alert.shape.pulses.last() is some(last)
      and time >= alert.start + last.until)

  rules.strength_is_of_covering_pulse(alert.shape.pulses, offset)
  rules.strength_is_of_covering_pulse(track.pulses, time)
}

// Nothing else of a tick or an alert is ever left out of its play.
pub proof fn only_a_last_silence_is_cut(alert: Voice, motor: Motor) {
  require not alert.is_texture(), alert.suits(motor)
  claim alert.end() == alert.start + alert.shape.length
    or (rules.has_next_round(alert)
      and rules.gap_before_next_round(alert.request, motor) is some(gap)
      and alert.shape.pulses.last() is some(last)
      and alert.end() == max(gap, alert.start + last.until)
      and alert.end() < alert.start + alert.shape.length)
}

// A mixer claims that its textures suit the motor, and only run it where they have some strength.
// They have none in a silent step, once any pulse that was begun before a renewal has been
// finished.
pub proof fn silent_steps_stay_silent(voice: Voice, motor: Motor, index: Int, time: Duration) {
  spec steps = voice.request.pattern.steps

  require voice.is_texture(), voice.suits(motor), not rules.may_be_too_fine(steps, motor)
  require 0 <= index < steps.size, steps[index].strength == 0, voice.is_in_step(index, time)

  claim voice.strength_at(time) == 0
    or (voice.texture().playhead.is_holding_at(time) and time < voice.start + motor.min_pulse)
}

// They suit it as they fade too, so a fade never has more strength than one of its steps.
pub proof fn fade_is_within_its_steps(fade: Voice, motor: Motor, time: Duration) {
  require fade.is_fading(), fade.suits(motor)
  claim rules.is_within_steps(fade.strength_at(time), fade.request.pattern.steps)

  offset = fade.texture().playhead.offset_at(fade.shape, time)
  rules.strength_is_of_covering_pulse(fade.shape.pulses, offset)
}
