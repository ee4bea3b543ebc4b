// What goes into a mixer, and what comes out.
import ./pattern { Pattern }
import ./track { Change }

pub type Action =
  | play(Pattern)
  // Ends every request for the pattern of this name, whether it's playing or waiting. A texture
  // that has a fade then dies away.
  | cancel(Text)
  // Ends everything at once, even a fade.
  | cancel_all

// Something that happened in the interface. Every time in this package counts from one origin of
// the caller's choice, such as when the app started.
pub data Event { at: Duration, action: Action }

pub fn Event.play(pattern: Pattern, at: Duration) -> Event { Event { at, action: :play(pattern) } }

pub fn Event.cancel(name: Str, at: Duration) -> Event { Event { at, action: :cancel(name) } }

pub fn Event.cancel_all(at: Duration) -> Event { Event { at, action: :cancel_all } }

// A pattern that was asked for, and when. Each round of a ring is one, from the time that it's due,
// and so is a texture's fade, from the time that it starts.
pub data Request { pattern: Pattern, at: Duration }

pub data Play { request: Request, start: Duration, end: Duration }

pub type Reason =
  // Its allowed delay had passed by the time that the mixer was given it.
  | too_late
  // It's a tick, and one of the same name that's waiting or was just played stands for it. Or
  // it's a ring, and one of the same name hasn't ended.
  | merged
  // It couldn't wait for this pattern, which has at least its priority.
  | busy(Text)
  // It couldn't wait for the motor to fall silent or to rest.
  | motor_not_ready
  // This pattern of higher priority cut it short.
  | interrupted(Text)
  // It's a texture, and a newer request for it has taken over.
  | renewed
  | canceled

Reason is Shown {
  fn text(self) -> Text {
    match self {
      :too_late => "arrived too late"
      :merged => "merged into another"
      :busy(name) => "couldn't wait for {name}"
      :motor_not_ready => "couldn't wait for the motor"
      :interrupted(name) => "interrupted by {name}"
      :renewed => "renewed"
      :canceled => "canceled"
    }
  }
}

// A request that was given up at the time `at`. If a part of it had been played, `start` says from
// when.
pub data Omission { request: Request, reason: Reason, at: Duration, start: Duration? }

// A round that isn't planned, but isn't given up until its due time has passed.
pub data Skip { request: Request, reason: Reason }

pub type PauseReason =
  // It's lowered beneath the pulses of ticks and alerts, and silent in their gaps. That starts
  // min_gap before a round is due.
  | lowered
  // Another texture is felt in its place.
  | outranked
  // The motor has to fall silent or to rest.
  | motor_not_ready
  // What's left of a pulse is shorter than the motor can play.
  | too_short

// A stretch in which a texture keeps its place in time, but isn't felt in full.
pub data Pause { texture: Text, from: Duration, until: Duration, reason: PauseReason }

pub data Schedule {
  // What the motor is to do, in order of time. The last change turns it off.
  changes: List<Change>,

  // The requests that those changes play, and the stretches of textures that they leave out. Like
  // the changes, they're replaced by the next schedule's.
  plays: List<Play>,
  pauses: List<Pause>,

  // An omission is final, so it's only reported once.
  omissions: List<Omission>,

  // The rounds that are left out for now, in order of time. The next schedule replaces them too.
  skips: List<Skip> = [],
}
