// What only a texture's voice has: a place in its steps, which it keeps through renewals and a
// fade.
//
// When a renewal changes the steps, the old ones may have something to finish, in one of two ways:
// - For the sake of the beat, a small change on an on-off motor waits for the step that's under
//   way. That step is the leftover, and the playhead only starts once it has ended.
// - Any other change is made at once. For the sake of the motor, the playhead may then hold the
//   pulse that's under way, until it has lasted for min_pulse.
// A renewal never does both. But a leftover keeps the playhead that its steps had, so it also
// finishes any pulse which that was holding from an earlier change.
part of voice

pub type Texture {
  // This is before the voice's start if it renews another.
  pub readonly began: Duration,

  // Whether it's a canceled texture's fade. If so, the voice's start is the time of the cancel.
  pub readonly is_fading: Bool = false,

  // How long the voice lasts, which is the pattern's length or its fade.
  pub readonly length: Duration,
  pub readonly playhead: Playhead,

  // A leftover has its own steps and shape, which never change. It's Frozen so that all the
  // renewals during its step can share those, and so that a voice stays small and quick to move.
  pub readonly leftover: Frozen<Leftover>? = none,
}
  claim @leftover is not some(leftover) or @playhead.only_starts_at(leftover.until)

pub fn Texture.new(now: Duration, length: Duration) -> Texture {
  Texture { began: now, length, playhead: Playhead.new(now) }
}

pub fn Voice.texture(self) -> read Texture {
  proved require @is_texture()

  :texture(texture) = @role else panic("a voice's role is that of its kind")
  texture
}

pub fn Voice.is_fading(self) -> Bool { @role is :texture(texture) and texture.is_fading }

// Returns the leftover if it's in charge at this time. Otherwise the playhead is.
fn Texture.leftover_at(self, time: Duration) -> read Frozen<Leftover>? {
  if @leftover is some(leftover) and time < leftover.until { leftover } else { none }
}

// Returns the pulse or the silence that a texture has from this time on.
pub fn Voice.loop_at(self, time: Duration) -> Pulse {
  proved require @is_texture()
  claim time == end_of_time or result.strength == @strength_at(time)
  claim result.from == time and result.until <= @end() and (time < result.until or time >= @end())
  claim every later: Duration {
    if time <= later < result.until { @strength_at(later) == result.strength }
  }

  texture = @texture()
  var part = if texture.leftover_at(time) is some(leftover) {
    leftover.part_at(time)
  } else {
    texture.playhead.part_at(@shape, time)
  }

  if texture.is_fading { part = weakened(part, @start, @request.pattern.fade) }
  Pulse { ..part, until: min(part.until, @end()) }
}

// Takes up a texture where an earlier request for it has got to. is_felt says whether the track has
// been playing that request.
pub fn Voice.renew(edit self, earlier: Voice, track: Track, is_felt: Bool) {
  proved require @is_texture() and not @is_fading() and @suits(track.motor)
  proved require earlier.is_texture() and earlier.suits(track.motor)
  proved require max(earlier.start, track.stops_at()) <= @start and @start == track.now
  claim @suits(track.motor) and @request == old @request and @start == old @start
  claim @role is :texture(texture) and texture.began == earlier.texture().began
  claim not @is_fading()
  claim if is_felt and earlier.finishes_pulse(track) { @finishes_pulse(track) }

  var texture = Texture { ..earlier.texture(), is_fading: false, length: @texture().length }
  if @request.pattern.steps != earlier.request.pattern.steps {
    texture.change_steps(earlier, later: self, track, is_felt)
  }

  @role = :texture(texture)
}

// Moves from an earlier request's steps into a later one's, in one of the two ways.
fn Texture.change_steps(edit self, earlier: Voice, later: Voice, track: Track, is_felt: Bool) {
  proved require track.stops_at() <= track.now

  step = @step_to_finish(earlier, track)
    else return @change_at_once(earlier.shape, @playhead, later.shape, track, is_felt)

  // The next step is a new one, so a pulse can't count on that to last for min_pulse.
  is_pulse_safe = not is_felt or step.until >= track.starts_at() + track.motor.min_pulse
  if is_pulse_safe and step.is_close_to(later.request.pattern.steps, later.shape) {
    playhead = step.playhead.resumed(step.until, later.shape.step(step.index).until)
    self = Texture { ..self, playhead, leftover: step }
  } else {
    @change_at_once(step.shape, step.playhead, later.shape, track, is_felt)
  }
}

// Returns what's left of the step that's being played, if an on-off motor is keeping its beat.
fn Texture.step_to_finish(self, voice: Voice, track: Track) -> Frozen<Leftover>? {
  if @leftover_at(track.now) is some(leftover) { return leftover }
  if track.motor.drive is :variable { return none }
  Frozen.of(try Leftover.of(voice.request.pattern.steps, voice.shape, @playhead, track.now))
}

// Goes on in the later shape from where this playhead is in the earlier one.
fn Texture.change_at_once(
  edit self,
  earlier: Shape,
  playhead: Playhead,
  later: Shape,
  track: Track,
  is_felt: Bool,
) {
  proved require earlier.is_complete() and later.is_complete() and track.stops_at() <= track.now

  @leftover = none
  @playhead = playhead.mapped(earlier, later, track.motor, track.now)
  if is_felt {
    @playhead.wait_for_motor(later, track, playhead.part_at(earlier, track.now).strength)
  }
}

// Whether canceling its name now starts a fade.
pub fn Voice.can_fade(self, motor: Motor, now: Duration) -> Bool {
  @request.pattern.fade > 0s
    and @role is :texture(texture)
    and not texture.is_fading
    and texture.began < now
    and motor.drive is :variable
}

// Returns the request that takes a canceled texture's place, and carries on its rhythm.
pub fn Voice.fade_from(self, now: Duration) -> Voice {
  proved require @is_texture() and now >= 0s

  playhead = @texture().playhead.holding_at_most(@request.pattern.strongest())
  fade = Texture { ..@texture(), is_fading: true, length: @request.pattern.fade, playhead }
  Voice { ..self, request: Request { ..@request, at: now }, start: now, role: :texture(fade) }
}

// The rest are terms for the claims.

// Whether a voice's shape is its steps as adapted to this motor, and a pulse that it took over from
// other steps is over within min_pulse. In a fade, that pulse is no stronger than its own steps.
spec fn Texture.suits(self, voice: Voice, motor: Motor) -> Bool {
  pattern = voice.request.pattern
  voice.shape.is_texture_of(pattern.steps, motor)
    and not @playhead.is_holding_at(voice.start + motor.min_pulse)
    and (@leftover is not some(leftover)
      or (motor.drive is :on_off
        and leftover.index < pattern.steps.size
        and pattern.steps[leftover.index].strength > 0))
    and (not @is_fading
      or (motor.drive is :variable
        and pattern.fade > 0s
        and rules.is_within_steps(@playhead.held_strength(), pattern.steps)))
}

// The strength that a texture has at the given time, whether or not it's felt.
pub spec fn Voice.strength_at(self, time: Duration) -> Int {
  full = @unfaded_at(time)
  if @is_fading() { rules.faded(full, @start, @request.pattern.fade, time) } else { full }
}

spec fn Voice.unfaded_at(self, time: Duration) -> Int {
  :texture(texture) = @role else return 0
  if texture.leftover is some(leftover) and time < leftover.until {
    leftover.playhead.strength_at(leftover.shape, time)
  } else {
    texture.playhead.strength_at(@shape, time)
  }
}

// Whether a texture is in its step of this index at the given time.
pub spec fn Voice.is_in_step(self, index: Int, time: Duration) -> Bool {
  :texture(texture) = @role else return false
  if texture.leftover is some(leftover) and time < leftover.until { return index == leftover.index }
  offset = texture.playhead.offset_at(@shape, time)
  0 <= index < @shape.step_starts.size
    and @shape.step_starts[index] <= offset < @shape.end_of_step(index)
}

pub spec fn Voice.is_on_between(self, from: Duration, until: Duration) -> Bool {
  until <= @end() and every time: Duration { not (from <= time < until) or @strength_at(time) > 0 }
}

// Whether the motor is in a pulse, and a texture that went on would make that last for min_pulse.
pub spec fn Voice.finishes_pulse(self, track: Track) -> Bool {
  track.stops_at() == track.now and every time: Duration {
    not (track.now <= time < track.starts_at() + track.motor.min_pulse) or @unfaded_at(time) > 0
  }
}
