// The terms in which the package's claims are stated. None of this is compiled, and it shares no
// logic with the code that it judges.
import ./motor { Motor }
import ./pattern { Fade, Pattern, Step }
import ./schedule { Event, Omission, Play, Request, Skip }
import ./shape { Shape }
import ./span { end_of_time }
import ./track { Change, Pulse, Track }
import ./voice { LeftOut, Voice }

// The strength at which a motor that follows these changes runs at the given time.
pub spec fn strength_at(changes: [Change], time: Duration) -> Int {
  last = changes.last() else return 0
  if last.at <= time { last.strength } else { strength_at(changes[..changes.size - 1], time) }
}

pub spec fn are_in_time_order(changes: [Change]) -> Bool {
  every j in 0..changes.size {
    every i in 0..j { changes[i].at < changes[j].at }
  }
}

// The same for a motor that plays these pulses.
pub spec fn pulse_strength_at(pulses: [Pulse], time: Duration) -> Int {
  last = pulses.last() else return 0
  if last.from <= time < last.until { return last.strength }
  pulse_strength_at(pulses[..pulses.size - 1], time)
}

// Whether each pulse takes some time, and ends before the next one starts.
pub spec fn are_in_order(pulses: [Pulse]) -> Bool {
  every j in 0..pulses.size {
    0s <= pulses[j].from < pulses[j].until and every i in 0..j { pulses[i].until <= pulses[j].from }
  }
}

pub proof fn strength_is_of_covering_pulse(pulses: [Pulse], time: Duration) {
  require are_in_order(pulses)
  claim every pulse in pulses {
    if pulse.from <= time < pulse.until { pulse_strength_at(pulses, time) == pulse.strength }
  }

  claim pulse_strength_at(pulses, time) == 0
    or any pulse in pulses { pulse.from <= time < pulse.until }
}

pub proof fn strength_of_joined(
  earlier: [Pulse],
  later: [Pulse],
  border: Duration,
  time: Duration,
) {
  require every pulse in earlier { pulse.until <= border }
  require every pulse in later { pulse.from >= border }
  claim pulse_strength_at(earlier + later, time)
    == pulse_strength_at(if time < border { earlier } else { later }, time)
}

pub spec fn micros_between(from: Duration, until: Duration) -> Int {
  until.micros() - from.micros()
}

// For how many microseconds the motor has run since its last rest, as the last of these pulses
// ends.
pub spec fn run_time(motor: Motor, pulses: [Pulse]) -> Int {
  last = pulses.last() else return 0
  earlier = pulses[..pulses.size - 1]
  length = micros_between(last.from, last.until)
  previous = earlier.last() else return length
  if micros_between(previous.until, last.from) >= motor.rest.micros() { return length }
  run_time(motor, earlier) + length
}

// When the motor was last turned on, if it plays these pulses.
pub spec fn last_turned_on(pulses: [Pulse]) -> Duration? {
  last = try pulses.last()
  earlier = pulses[..pulses.size - 1]
  if earlier.last()?.until == last.from { last_turned_on(earlier) } else { last.from }
}

pub spec fn keeps_running_limit(motor: Motor, pulses: [Pulse]) -> Bool {
  pulses.is_empty()
    or (run_time(motor, pulses) <= motor.max_run.micros()
      and keeps_running_limit(motor, pulses[..pulses.size - 1]))
}

// The running time that's in neither reserve, which is all that a texture may use.
pub spec fn unreserved(motor: Motor) -> Duration {
  motor.max_run - motor.alert_reserve - motor.tick_reserve
}

// The part of these pulses that lies before the given time.
pub spec fn cut_at(pulses: [Pulse], time: Duration) -> [Pulse] {
  last = pulses.last() else return []
  earlier = cut_at(pulses[..pulses.size - 1], time)
  if last.from < time {
    earlier + [Pulse { ..last, until: min(last.until, time) }]
  } else {
    earlier
  }
}

// A track's history grows by cut_at, so this says that the history is what the motor really did:
// all that was planned before the next call's time, and none of the rest.
pub proof fn history_is_faithful(planned: [Pulse], now: Duration, time: Duration) {
  claim every pulse in cut_at(planned, now) {
    any each in planned { each.from == pulse.from }
  }

  claim pulse_strength_at(cut_at(planned, now), time)
    == if time < now { pulse_strength_at(planned, time) } else { 0 }
}

pub proof fn prefix_keeps_limit(motor: Motor, pulses: [Pulse], size: Int) {
  require keeps_running_limit(motor, pulses), 0 <= size <= pulses.size
  claim keeps_running_limit(motor, pulses[..size])
}

pub spec fn starts_in_time(request: Request, start: Duration) -> Bool {
  delay = micros_between(request.at, start)
  0 <= delay <= request.pattern.max_delay.micros()
    and (request.pattern.kind is not :ring(period, _) or delay * 2 <= period.micros())
}

// The latest time at which a request may start.
pub spec fn deadline(request: Request) -> Duration {
  latest = request.at + request.pattern.max_delay
  if request.pattern.kind is :ring(period, _) {
    min(latest, request.at + period / 2)
  } else {
    latest
  }
}

// Whether one tick or alert is to have the motor before another. Among equal priorities, what has
// started goes on, and then the earlier event goes first.
pub spec fn goes_before(first: Voice, second: Voice, now: Duration) -> Bool {
  (first_priority, second_priority) =
    (first.request.pattern.priority, second.request.pattern.priority)
  if first_priority != second_priority { return first_priority > second_priority }
  second.start >= now and (first.start < now or first.request.at <= second.request.at)
}

// Whether one tick or alert may be played ahead of another. A lower one may only take a space that
// ends min_gap before a round is due.
pub spec fn may_precede(first: Voice, second: Voice, now: Duration, motor: Motor) -> Bool {
  goes_before(first, second, now)
    or (second.request.at > now and first.end() + motor.min_gap <= second.request.at)
}

// Whether each of these ticks and alerts goes before the ones that are earlier in the list.
pub spec fn are_in_line(waiting: [Voice], now: Duration) -> Bool {
  every j in 0..waiting.size {
    every i in 0..j { goes_before(waiting[j], waiting[i], now) }
  }
}

pub spec fn are_due_in_order(rounds: [Voice]) -> Bool {
  every j in 0..rounds.size {
    every i in 0..j { rounds[i].request.at <= rounds[j].request.at }
  }
}

// When another tick of the same name may start, if this is a tick.
pub spec fn next_tick_at(play: Play) -> Duration? {
  if play.request.pattern.kind is :tick(spacing) { play.start + spacing } else { none }
}

// Whether, if these are two ticks of one name, the later keeps the earlier one's spacing.
pub spec fn are_spaced(earlier: Play, later: Play) -> Bool {
  earlier.request.pattern.name != later.request.pattern.name
    or later.request.pattern.kind is not :tick(_)
    or (earlier.request == later.request and earlier.start == later.start)
    or next_tick_at(earlier) is not some(next)
    or next <= later.start
}

// Whether ticks and alerts follow one another with a gap, and ticks of one name keep their spacing.
pub spec fn are_apart(voices: [Voice], motor: Motor) -> Bool {
  every j in 0..voices.size {
    every i in 0..j {
      voices[i].end() + motor.min_gap <= voices[j].start
        and are_spaced(voices[i].as_play(), voices[j].as_play())
    }
  }
}

// Whether this is a tick that another of this name may be merged into, at the given time.
pub spec fn stands_for(play: Play, name: Text, time: Duration, motor: Motor) -> Bool {
  play.request.pattern.name == name
    and next_tick_at(play) is some(next)
    and (time < next or time <= play.end or time < play.end + motor.min_gap)
}

// The part of these voices that has been played by the given time.
pub spec fn played_until(voices: [Voice], now: Duration) -> [Play] {
  last = voices.last() else return []
  earlier = played_until(voices[..voices.size - 1], now)
  if last.start >= now { return earlier }
  earlier + [Play { request: last.request, start: last.start, end: min(last.end(), now) }]
}

pub spec fn is_tick_under_way(voice: Voice, now: Duration) -> Bool {
  voice.request.pattern.kind is :tick(_) and voice.start < now < voice.end()
}

// Whether one of these omissions says that a voice was given up after it had started.
pub spec fn is_cut_short(voice: Voice, omissions: [Omission]) -> Bool {
  any omission in omissions {
    omission.request == voice.request and omission.start == voice.start
  }
}

pub spec fn has_one_texture_per_name(voices: [Voice]) -> Bool {
  every name: Text {
    voices.count(
      voice => voice.request.pattern.kind is :texture(_) and voice.request.pattern.name == name
    ) <= 1
  }
}

pub proof fn name_tells_texture(voices: [Voice], one: Voice, other: Voice) {
  spec name = one.request.pattern.name

  require has_one_texture_per_name(voices), voices.has(one), voices.has(other)
  require one.is_texture(), other.is_texture(), other.request.pattern.name == name

  claim one == other

  prove voices.count(
    voice => voice.request.pattern.kind is :texture(_) and voice.request.pattern.name == name
  ) <= 1
}

// How many of these voices are ticks or alerts that have started.
pub spec fn count_started(voices: [Voice], now: Duration) -> Int {
  voices.count(voice => voice.request.pattern.kind is not :texture(_) and voice.start < now)
}

// Equal requests can't be told apart, so the claims that nothing is lost count them.

pub spec fn times_asked(events: [Event], request: Request) -> Int {
  events.count(
    event => event.at == request.at
      and event.action is :play(pattern)
      and pattern == request.pattern
  )
}

// Whether a request is counted as often as it was wanted. An event asks for a ring's first round,
// so the later rounds of one that these events ask for come on top of that.
pub spec fn adds_up(counted: Int, wanted: Int, request: Request, events: [Event]) -> Bool {
  counted == wanted or (counted > wanted and any event in events { may_follow(request, event) })
}

// The request for one of a ring's rounds, which count from 0.
pub spec fn round_of(ring: Pattern, at: Duration, index: Int) -> Request {
  :ring(period, _) = ring.kind else return Request { pattern: ring, at }
  Request { pattern: ring, at: at + period * index }
}

// When the gap before a ring's next round would start, if this is a round.
pub spec fn gap_before_next_round(round: Request, motor: Motor) -> Duration? {
  if round.pattern.kind is :ring(period, _) { round.at + period - motor.min_gap } else { none }
}

pub spec fn is_merged(ring: Pattern, at: Duration, omissions: [Omission]) -> Bool {
  any omission in omissions {
    omission.reason is :merged and omission.request == Request { pattern: ring, at }
  }
}

pub spec fn may_follow(round: Request, event: Event) -> Bool {
  event.action is :play(pattern)
    and pattern == round.pattern
    and pattern.kind is :ring(_, _)
    and (event.at < round.at or round.at == end_of_time)
}

pub spec fn times_held(voices: [Voice], request: Request) -> Int {
  voices.count(voice => voice.request == request)
}

pub spec fn times_unfinished(voices: [Voice], request: Request, now: Duration) -> Int {
  voices.count(voice => voice.request == request and voice.end() > now)
}

pub spec fn times_left_out(left_out: [LeftOut], request: Request) -> Int {
  left_out.count(each => each.voice.request == request)
}

pub spec fn times_skipped(skips: [Skip], request: Request) -> Int {
  skips.count(skip => skip.request == request)
}

pub spec fn times_played(plays: [Play], request: Request) -> Int {
  plays.count(play => play.request == request)
}

pub spec fn times_omitted(omissions: [Omission], request: Request) -> Int {
  omissions.count(omission => omission.request == request)
}

// For how many microseconds these pulses run the motor before the given time.
pub spec fn time_on_before(pulses: [Pulse], time: Duration) -> Int {
  last = pulses.last() else return 0
  time_on_before(pulses[..pulses.size - 1], time)
    + max(micros_between(last.from, min(last.until, time)), 0)
}

pub proof fn time_on_stops_growing(pulses: [Pulse], end: Duration, later: Duration) {
  require end <= later and every pulse in pulses { pulse.until <= end }
  claim time_on_before(pulses, later) == time_on_before(pulses, end)
}

// Whether a shape's step at this index is what was designed: no shorter, and silent if it was.
pub spec fn keeps_step(shape: Shape, index: Int, step: Step) -> Bool {
  0 <= index < shape.step_starts.size
    and shape.step_starts[index] + step.length <= shape.end_of_step(index)
    and (step.strength > 0 or every time: Duration {
      if shape.step_starts[index] <= time < shape.end_of_step(index) {
        shape.strength_at(time) == 0
      }
    })
}

// Whether the motor is on for all of a step's designed length, even if rests have been put into it.
pub spec fn plays_step_in_full(shape: Shape, index: Int, step: Step) -> Bool {
  0 <= index < shape.step_starts.size
    and (step.strength == 0
      or shape.length == end_of_time
      or time_on_before(shape.pulses, shape.end_of_step(index))
        >= time_on_before(shape.pulses, shape.step_starts[index]) + step.length.micros())
}

// Whether a motor is too coarse for a texture's steps, which are then played at their mean
// strength.
pub spec fn may_be_too_fine(steps: [Step], motor: Motor) -> Bool {
  motor.drive is :on_off
    and (steps.all(step => step.strength > 0)
      or steps.any(
        step => step.length < if step.strength > 0 { motor.min_pulse } else { motor.min_gap }
      ))
}

// Whether a step's whole milliseconds have room for a pulse and a gap at its strength. A silent
// step only needs the gap, and a solid one the pulse.
pub spec fn has_room(step: Step, motor: Motor) -> Bool {
  if step.strength == 0 { return step.length >= motor.min_gap }
  if step.strength == 100 { return step.length >= motor.min_pulse }
  micros = step.length.ms() * 1000
  micros * step.strength >= motor.min_pulse.micros() * 100
    and micros * (100 - step.strength) >= motor.min_gap.micros() * 100
}

pub spec fn is_played_at_mean(steps: [Step], motor: Motor) -> Bool {
  may_be_too_fine(steps, motor) and any step in steps { not has_room(step, motor) }
}

// Whether this many microseconds are a strength's share of a length, or under a millisecond less.
pub spec fn is_share(time_on: Int, strength: Int, length: Duration) -> Bool {
  time_on * 100 <= length.micros() * strength < (time_on + 1000) * 100
}

// Whether the motor is on for a step's share of the time, in a shape's step at this index.
pub spec fn gets_share(shape: Shape, index: Int, step: Step) -> Bool {
  start = shape.step_starts.get(index) else return false
  end = shape.end_of_step(index)
  time_on = time_on_before(shape.pulses, end) - time_on_before(shape.pulses, start)
  shape.length == end_of_time
    or (end == start + step.length and is_share(time_on, step.strength, step.length))
}

// The steps' mean strength, rounded up.
pub spec fn mean_of(steps: [Step]) -> Int {
  steps.sum(step => step.strength * step.length.micros()).ceil_div(max(micros_of(steps), 1))
}

// Whether a shape is on for this percentage of its length, or for up to 2 points less.
pub spec fn is_near(shape: Shape, percent: Int) -> Bool {
  length = shape.length.micros()
  length * (percent - 2) <= time_on_before(shape.pulses, shape.length) * 100 <= length * percent
}

// Whether an on-off motor that plays this shape gives a texture the strength that was asked for.
pub spec fn keeps_strength(shape: Shape, steps: [Step], motor: Motor) -> Bool {
  if is_played_at_mean(steps, motor) { return is_near(shape, mean_of(steps)) }
  every index, step in steps { not has_room(step, motor) or gets_share(shape, index, step) }
}

// Whether a shape has each of a pattern's steps, in order.
pub spec fn keeps_design(shape: Shape, pattern: Pattern, motor: Motor) -> Bool {
  is_texture = pattern.kind is :texture(_)
  (is_texture and may_be_too_fine(pattern.steps, motor))
    or (shape.step_starts.size == pattern.steps.size and every index, step in pattern.steps {
      keeps_step(shape, index, step)
        and ((is_texture and motor.drive is :on_off) or plays_step_in_full(shape, index, step))
    })
}

pub spec fn micros_of(steps: [Step]) -> Int { steps.sum(step => step.length.micros()) }

// Whether a shape's first pulse comes as soon as it was designed to.
pub spec fn is_felt_on_time(shape: Shape, steps: [Step]) -> Bool {
  first = steps.find_where(step => step.strength > 0) else return true
  shape.length == end_of_time or shape.pulses.first()?.from.micros() == micros_of(steps[..first])
}

// For how many microseconds these pulses run the motor from the start of one until the next rest.
pub spec fn run_ahead(motor: Motor, pulses: [Pulse], index: Int) -> Int {
  decreases max(pulses.size - index, 0)
  claim result >= 0

  pulse = pulses.get(index) else return 0
  length = max(micros_between(pulse.from, pulse.until), 0)
  next = pulses.get(index + 1) else return length
  if micros_between(pulse.until, next.from) >= motor.rest.micros() { return length }
  length + run_ahead(motor, pulses, index + 1)
}

// Whether each of these pulses either runs on from the one before, or leaves a gap that can be
// felt.
pub spec fn keeps_min_gap(motor: Motor, pulses: [Pulse]) -> Bool {
  every i in 1..pulses.size {
    pulses[i].from == pulses[i - 1].until
      or micros_between(pulses[i - 1].until, pulses[i].from) >= motor.min_gap.micros()
  }
}

// Whether the motor is off just before this one of the pulses.
pub spec fn follows_gap(pulses: [Pulse], index: Int) -> Bool {
  0 <= index < pulses.size and (index == 0 or pulses[index - 1].until < pulses[index].from)
}

// Whether a rested motor can play a shape as it stands, with at most limit of running between
// rests.
pub spec fn suits_motor(shape: Shape, motor: Motor, limit: Duration) -> Bool {
  keeps_min_gap(motor, shape.pulses) and every index, pulse in shape.pulses {
    run_ahead(motor, shape.pulses, index) <= limit.micros()
      and (not follows_gap(shape.pulses, index) or every time: Duration {
        if pulse.from <= time < pulse.from + motor.min_pulse { shape.strength_at(time) > 0 }
      })
  }
}

// Whether one of these pulses, which count from start, covers the given time.
pub spec fn has_pulse_at(pulses: [Pulse], start: Duration, time: Duration) -> Bool {
  any pulse in pulses { start + pulse.from <= time < start + pulse.until }
}

pub proof fn has_pulse_where_on(pulses: [Pulse], start: Duration, time: Duration) {
  require 0s <= start <= time < end_of_time and pulse_strength_at(pulses, time - start) > 0
  claim has_pulse_at(pulses, start, time)
}

// Whether, for what's left of a tick or an alert, the motor is on in its pulses and off in its
// gaps.
pub spec fn keeps_rhythm(track: Track, voice: Voice) -> Bool {
  every time: Duration {
    if max(voice.start, track.now) <= time < voice.end() {
      (track.strength_at(time) > 0) == has_pulse_at(voice.shape.pulses, voice.start, time)
    }
  }
}

// The same for a motor that follows these changes, from the given time on.
pub spec fn has_rhythm(changes: [Change], voice: Voice, from: Duration) -> Bool {
  every time: Duration {
    if max(voice.start, from) <= time < voice.end() {
      (strength_at(changes, time) > 0) == has_pulse_at(voice.shape.pulses, voice.start, time)
    }
  }
}

// How many of a fade's first parts have given way to the next by the given time.
pub spec fn parts_over(start: Duration, fade: Fade, time: Duration, parts: Int) -> Int {
  claim 0 <= result <= max(parts, 0)

  if parts <= 0 { return 0 }
  if micros_between(start, time) >= fade.micros() * parts / 10_000 * 1000 { return parts }
  parts_over(start, fade, time, parts - 1)
}

// What's left of a strength at the given time, in a fade from start. It's never more, and never
// turns a pulse into a silence.
pub spec fn faded(strength: Int, start: Duration, fade: Fade, time: Duration) -> Int {
  claim strength < 0 or (0 <= result <= strength and (result > 0) == (strength > 0))

  (strength * (10 - parts_over(start, fade, time, 9)) + 9) / 10
}

// Whether a voice is a texture that's to fade if its name is canceled now.
pub spec fn has_fade(voice: Voice, motor: Motor, now: Duration) -> Bool {
  voice.request.pattern.kind is :texture(_)
    and voice.request.pattern.fade > 0s
    and not voice.is_fading
    and voice.began < now
    and motor.drive is not :on_off
}

// Whether a voice is the fade that a texture is to have if it's canceled now. That's a request of
// its own, with the priority and the place that the texture had.
pub spec fn is_fade_of(fade: Voice, texture: Voice, motor: Motor, now: Duration) -> Bool {
  has_fade(texture, motor, now)
    and fade.is_fading
    and fade.request == Request { pattern: texture.request.pattern, at: now }
    and fade.start == now
    and fade.end() == now + texture.request.pattern.fade
    and fade.began == texture.began
}

pub spec fn is_within_steps(strength: Int, steps: [Step]) -> Bool {
  strength == 0 or any step in steps { strength <= step.strength }
}
