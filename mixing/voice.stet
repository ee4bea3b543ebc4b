// A request that the mixer has accepted, from then until it ends or is omitted.
import ./motor { Motor }
import ./schedule { Omission, Play, Reason, Request }
import ./shape { Shape, adapt }

pub type Voice {
  pub readonly request: Request,
  pub readonly shape: Shape,
  pub readonly start: Duration,
}

// Returns none if it's too late to play the request.
pub fn Voice.accept(request: Request, motor: Motor, now: Duration) -> Voice? {
  if not allows_start(request, now) { return none }
  Voice { request, shape: adapt(request.pattern, motor), start: now }
}

// Moves the start, unless the request can't wait that long. Returns whether it did.
pub fn Voice.move_to(edit self, start: Duration) -> Bool {
  if not allows_start(@request, start) { return false }
  @start = start
  true
}

fn allows_start(request: Request, start: Duration) -> Bool {
  request.at <= start <= request.at + request.pattern.max_delay
}

pub fn Voice.name(self) -> Str { @request.pattern.name }

pub fn Voice.priority(self) -> Int { @request.pattern.priority }

pub fn Voice.end(self) -> Duration { @start + @shape.length }

// A voice that's due exactly now hasn't started, since a new schedule replaces that instant too.
pub fn Voice.has_started(self, now: Duration) -> Bool { @start < now }

pub fn Voice.as_play(self) -> Play { Play { request: @request, start: @start, end: @end() } }

pub fn Voice.omit(take self, reason: Reason, now: Duration) -> Omission {
  start = if @has_started(now) { some(@start) } else { none }
  Omission { request: @request, reason, at: now, start }
}
