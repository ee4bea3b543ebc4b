// A request that the mixer has accepted, from then until it ends or is omitted.
import ./fade { weakened }
import ./leftover { Leftover }
import ./motor { Motor }
import ./playhead { Playhead }
import ./rules
import ./schedule { Omission, Play, Reason, Request, Skip }
import ./shape { Shape, adapt, run_limit }
import ./span { end_of_time }
import ./track { Pulse, Track }

pub type Voice {
  pub readonly request: Request,
  pub readonly shape: Shape,
  pub readonly start: Duration,

  // Voices are numbered in the order in which they're accepted.
  pub readonly serial: u64,

  // When a texture began, which is before its start if it renews another.
  pub readonly began: Duration,
  pub readonly playhead: Playhead,

  // A step that a texture finishes as it began, before its playhead takes over.
  pub readonly leftover: Frozen<Leftover>? = none,

  // Whether it's a canceled texture's fade. If so, start is the time of the cancel.
  pub readonly is_fading: Bool = false,

  // If it's a round and its ring has another, the time by which it has to end to let that start.
  pub readonly ends_by: Duration? = none,
}
  claim rules.starts_in_time(@request, @start) and @start >= 0s and @shape.is_complete()

// Whether its shape is its pattern as adapted to this motor, and a pulse that it took over from
// other steps is over within min_pulse. In a fade, that pulse is no stronger than its own steps.
pub spec fn Voice.suits(self, motor: Motor) -> Bool {
  pattern = @request.pattern
  rules.keeps_design(@shape, pattern, motor)
    and if @is_texture() {
      @shape.is_texture_of(pattern.steps, motor)
        and not @playhead.is_holding_at(@start + motor.min_pulse)
        and (@leftover is not some(leftover)
          or (motor.drive is :on_off
            and leftover.index < pattern.steps.size
            and pattern.steps[leftover.index].strength > 0))
        and (not @is_fading
          or (motor.drive is :variable
            and pattern.fade > 0s
            and rules.is_within_steps(@playhead.held_strength(), pattern.steps)))
    } else {
      rules.suits_motor(@shape, motor, run_limit(pattern, motor))
        and rules.is_felt_on_time(@shape, pattern.steps)
        and (@ends_by is none or @ends_by == rules.gap_before_next_round(@request, motor))
    }
}

// Returns none if the request can't wait for this start.
pub fn Voice.accept(
  request: Request,
  motor: Motor,
  start: Duration,
  serial: u64,
  has_next_round: Bool,
) -> Voice? {
  proved require start >= 0s
  claim (result is not none) == rules.starts_in_time(request, start)
  claim if result is some(voice) {
    voice.request == request
      and voice.start == start
      and voice.suits(motor)
      and not voice.is_fading
      and voice.began == start
  }

  if not allows_start(request, start) { return none }
  shape = adapt(request.pattern, motor)
  ends_by: Duration? = match request.pattern.kind {
    :ring(period, _) if has_next_round => request.at + period - motor.min_gap
    else => none
  }

  Voice { request, shape, start, serial, began: start, playhead: Playhead.new(start), ends_by }
}

pub fn Voice.can_start_at(self, start: Duration) -> Bool { allows_start(@request, start) }

pub fn Voice.moved_to(take self, start: Duration) -> Voice {
  proved require start >= 0s and rules.starts_in_time(@request, start)

  Voice { ..self, start }
}

// Takes up a texture where the request that this one renews has got to. is_felt says whether the
// track has been playing that request.
pub fn Voice.carry_on_from(edit self, earlier: Voice, track: Track, is_felt: Bool) {
  proved require @is_texture()
    and not @is_fading
    and @suits(track.motor)
    and earlier.is_texture()
    and earlier.suits(track.motor)
  proved require max(earlier.start, track.stops_at()) <= @start and @start == track.now
  claim @suits(track.motor) and @request == old @request and @start == old @start
  claim @began == earlier.began and not @is_fading
  claim if is_felt and earlier.finishes_pulse(track) { @finishes_pulse(track) }

  @began = earlier.began
  if @request.pattern.steps == earlier.request.pattern.steps {
    @playhead = earlier.playhead
    @leftover = earlier.leftover
    return
  }

  leftover = earlier.leftover_at(@start, track.motor)
    else return @carry_over(earlier.shape, earlier.playhead, track, is_felt)

  // The next step is a new one, so a pulse can't count on that to last for min_pulse.
  is_pulse_safe = not is_felt or leftover.until >= track.starts_at() + track.motor.min_pulse
  if is_pulse_safe and leftover.is_close_to(@request.pattern.steps, @shape) {
    @playhead = leftover.playhead.resumed(leftover.until, @shape.step(leftover.index).until)
    @leftover = leftover
  } else {
    @carry_over(leftover.shape, leftover.playhead, track, is_felt)
  }
}

// Returns what's left of the step that a texture is in, if an on-off motor is keeping its beat.
fn Voice.leftover_at(self, now: Duration, motor: Motor) -> Frozen<Leftover>? {
  if @leftover is some(leftover) and now < leftover.until { return leftover }
  if motor.drive is :variable { return none }
  Frozen.of(try Leftover.of(@request.pattern.steps, @shape, @playhead, now))
}

// Goes on at once from where this playhead is in another shape.
fn Voice.carry_over(edit self, shape: Shape, playhead: Playhead, track: Track, is_felt: Bool) {
  proved require shape.is_complete() and track.stops_at() <= @start and @start == track.now

  @playhead = playhead.carried_over(shape, @shape, track.motor, @start)
  @leftover = none
  if is_felt {
    @playhead.wait_for_motor(@shape, track, playhead.part_at(shape, @start).strength)
  }
}

// Whether canceling its name now starts a fade.
pub fn Voice.can_fade(self, motor: Motor, now: Duration) -> Bool {
  @request.pattern.fade > 0s
    and @is_texture()
    and not @is_fading
    and @began < now
    and motor.drive is :variable
}

// Returns the request that takes a canceled texture's place, and carries on its rhythm.
pub fn Voice.fade_from(self, now: Duration) -> Voice {
  proved require now >= 0s

  playhead = @playhead.holding_at_most(@request.pattern.strongest())
  Voice { ..self, request: Request { ..@request, at: now }, start: now, playhead, is_fading: true }
}

fn allows_start(request: Request, start: Duration) -> Bool {
  request.at <= start <= request.at + request.pattern.allowed_delay()
}

pub fn Voice.name(self) -> Str { @request.pattern.name }

pub fn Voice.priority(self) -> Int { @request.pattern.priority }

pub fn Voice.due(self) -> Duration { @request.at }

pub fn Voice.is_texture(self) -> Bool { @request.pattern.kind is :texture(_) }

pub fn Voice.is_round(self) -> Bool { @request.pattern.kind is :ring(_, _) }

pub fn Voice.end(self) -> Duration {
  :texture(length) = @request.pattern.kind else return @end_from(@start)
  @start + if @is_fading { @request.pattern.fade } else { length }
}

// Returns when a tick or an alert would end, if it had this start. A round gives up as much of the
// silence after its last pulse as would hold up its ring's next.
pub fn Voice.end_from(self, start: Duration) -> Duration {
  whole = start + @shape.length
  limit = @ends_by else return whole
  last = @shape.pulses.last() else return whole
  min(whole, max(limit, start + last.until))
}

// The strength that a texture has at the given time, whether or not it's felt.
pub spec fn Voice.strength_at(self, time: Duration) -> Int {
  full = @unfaded_at(time)
  if @is_fading { rules.faded(full, @start, @request.pattern.fade, time) } else { full }
}

spec fn Voice.unfaded_at(self, time: Duration) -> Int {
  if @leftover is some(leftover) and time < leftover.until {
    leftover.playhead.strength_at(leftover.shape, time)
  } else {
    @playhead.strength_at(@shape, time)
  }
}

// Whether a texture is in its step of this index at the given time.
pub spec fn Voice.is_in_step(self, index: Int, time: Duration) -> Bool {
  if @leftover is some(leftover) and time < leftover.until { return index == leftover.index }
  0 <= index < @shape.step_starts.size
    and @shape.step_starts[index] <= @playhead.offset_at(@shape, time) < @shape.end_of_step(index)
}

pub spec fn Voice.is_on_between(self, from: Duration, until: Duration) -> Bool {
  until <= @end() and every time: Duration { not (from <= time < until) or @strength_at(time) > 0 }
}

// Whether the motor is in a pulse, and a texture that went on would make that last for min_pulse.
pub spec fn Voice.finishes_pulse(self, track: Track) -> Bool {
  track.stops_at() == track.now and every time: Duration {
    not (track.now <= time < track.starts_at() + track.motor.min_pulse) or @unfaded_at(time) > 0
  }
}

// Returns the pulse or the silence that a texture has from this time on.
pub fn Voice.loop_at(self, time: Duration) -> Pulse {
  claim time == end_of_time or result.strength == @strength_at(time)
  claim result.from == time and result.until <= @end() and (time < result.until or time >= @end())
  claim every later: Duration {
    if time <= later < result.until { @strength_at(later) == result.strength }
  }

  var part = if @leftover is some(leftover) and time < leftover.until {
    leftover.part_at(time)
  } else {
    @playhead.part_at(@shape, time)
  }

  if @is_fading { part = weakened(part, @start, @request.pattern.fade) }
  Pulse { ..part, until: min(part.until, @end()) }
}

// A voice that's due exactly now hasn't started, since a new schedule replaces that instant too.
pub fn Voice.has_started(self, now: Duration) -> Bool { @start < now }

pub fn Voice.as_play(self) -> Play { Play { request: @request, start: @start, end: @end() } }

pub fn Voice.omit(self, reason: Reason, now: Duration) -> Omission {
  start = if @has_started(now) { some(@start) } else { none }
  Omission { request: @request, reason, at: now, start }
}

// A tick or an alert that a plan has no place for.
pub data LeftOut { voice: Voice, reason: Reason }

// A round isn't given up until its due time has passed, since its way may yet be cleared.
pub fn LeftOut.is_final(self, now: Duration) -> Bool { not @voice.is_round() or @voice.due() < now }

pub fn LeftOut.as_omission(self, now: Duration) -> Omission { @voice.omit(@reason, now) }

pub fn LeftOut.as_skip(self) -> Skip { Skip { request: @voice.request, reason: @reason } }
