// Decides what the motor plays. Each call plans afresh from the present: ticks and alerts get the
// motor one after another, in order of priority, and textures get the time that's left.
part preview

import ./background { Background }
import ./motor { Motor, Percent }
import ./queue { Queue }
import ./schedule { Event, Omission, Pause, Reason, Request, Schedule }
import ./shape { run_limit }
import ./track { Change, Pulse, Track }
import ./voice { Voice }

pub type TimeError = went_backward | event_in_future

TimeError is Shown {
  fn text(self) -> Text {
    match self {
      :went_backward => "the time is earlier than one that the mixer was given before"
      :event_in_future => "an event is later than the present time"
    }
  }
}

// What the ticks and alerts so far require of the next ones.
type Spacing {
  // When the last of them ends, with the gap that sets it apart from whatever follows.
  free_at: Duration = 0s,

  // For a tick's name, the time until which others of that name are merged into it.
  crowded_until: Map<Text, Duration> = Map(),
}

fn Spacing.note(edit self, voice: Voice, end: Duration, motor: Motor) {
  @free_at = end + motor.min_gap
  if voice.request.pattern.kind is :tick(spacing) {
    @crowded_until[voice.name()] = max(voice.start + spacing, @free_at)
  }
}

fn Spacing.is_crowded(self, voice: Voice, now: Duration) -> Bool {
  voice.request.pattern.kind is :tick(_)
    and @crowded_until.get(voice.name()) is some(until)
    and now < until
}

pub type Mixer {
  track: Track,
  texture_share: Percent,

  // The ticks and alerts that are playing or planned, in order of time.
  foreground: List<Voice> = [],
  background: Background,

  // A plan may be discarded, so the next one starts from the spacing of what has really been
  // played.
  played: Spacing = Spacing {},
  planned: Spacing = Spacing {},
}

// texture_share is how much of a texture's strength is left beneath a tick or an alert.
pub fn Mixer.new(motor: Motor, texture_share: Percent = 25) -> Mixer {
  Mixer { track: Track.new(motor), texture_share, background: Background.of([]) }
}

// Takes the events since the last call, and returns a schedule that replaces the last one from now
// on. The mixer assumes that the motor followed the last one until now.
pub fn Mixer.mix(edit self, events: [Event], now: Duration) -> Schedule fails TimeError {
  if now < @track.now { fail :went_backward }
  if events.any(event => event.at > now) { fail :event_in_future }

  @replan(events, now)
}

// Returns a schedule that turns the motor off now. Unlike mix, it can't fail, whatever the time is.
pub fn Mixer.cancel_all(edit self, now: Duration) -> Schedule {
  // Stopping sooner than the mixer thinks is safe, but forgetting what it has played wouldn't be.
  latest = max(now, @track.now)
  schedule = @replan([Event.cancel_all(latest)], latest)
  Schedule { ..schedule, changes: [Change { at: now, strength: 0 }] }
}

fn Mixer.replan(edit self, events: [Event], now: Duration) -> Schedule {
  var queue = Queue { voices: @advance(now) }
  for event in events { queue.apply(event, @track.motor, now) }

  @background = Background.of(queue.voices.filter(voice => voice.is_texture()))
  queue.voices.retain(voice => not voice.is_texture())
  queue.sort(now)
  var omissions = take queue.omissions
  for voice in take queue.voices {
    if @place(voice) is some(omission) { omissions.push(omission) }
  }

  pauses = @background.play(edit @track, @planned.free_at)
  plays =
    @foreground.map(voice => voice.as_play()) + @background.voices.map(voice => voice.as_play())
  Schedule { changes: @track.changes(), plays, pauses, omissions }
}

// Moves on to the given time and clears the plan. Returns the voices that haven't ended.
fn Mixer.advance(edit self, now: Duration) -> List<Voice> {
  @track.advance(now)
  var unfinished = replace(edit @foreground, [])
  for voice in unfinished {
    if voice.has_started(now) { @played.note(voice, min(voice.end(), now), @track.motor) }
  }

  @played.crowded_until.retain((_, until) => until > now)
  @planned = Spacing { ..@played, free_at: max(@played.free_at, now) }
  unfinished.extend(@background.voices)
  @background = Background.of([])
  unfinished.retain(voice => voice.end() > now)
  unfinished
}

// Plans a tick or an alert after those that have been planned, or says why it can't be.
fn Mixer.place(edit self, take voice: Voice) -> Omission? {
  now = @track.now
  motor = @track.motor
  if voice.has_started(now) {
    if @foreground.first() is some(other) { return voice.omit(:interrupted(other.name()), now) }
  } else {
    if @planned.is_crowded(voice, now) { return voice.omit(:merged, now) }

    limit = run_limit(voice.request.pattern, motor)
    start = @track.ready_at(@planned.free_at, voice.shape.first_run(motor), limit)
    if not voice.move_to(start) {
      reason = @reason_for_delay(voice.request)
      return voice.omit(reason, now)
    }
  }

  play_in_full(edit @track, voice, @background, @texture_share)
  @planned.note(voice, voice.end(), motor)
  @foreground.push(voice)
  none
}

fn Mixer.reason_for_delay(self, request: Request) -> Reason {
  deadline = request.at + request.pattern.max_delay
  if @foreground.last() is some(other) and @planned.free_at > deadline {
    return :busy(other.name())
  }

  :motor_not_ready
}

// Adds what's left of a tick or an alert to the track.
fn play_in_full(edit track: Track, voice: Voice, background: Background, share: Percent) {
  limit = run_limit(voice.request.pattern, track.motor)
  for pulse in voice.shape.pulses {
    var from = max(voice.start + pulse.from, track.now)
    until = voice.start + pulse.until
    while from < until {
      part = background.blend(Pulse { ..pulse, from, until }, share)
      from = track.run(part, limit)
      if from != part.until {
        panic("a tick or an alert only starts if the motor can play it all")
      }
    }
  }
}
