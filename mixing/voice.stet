// A request that the mixer has accepted, from then until it ends or is omitted.
part texture

import ./fade { weakened }
import ./leftover { Leftover }
import ./motor { Motor }
import ./pattern { Pattern }
import ./playhead { Playhead }
import ./rings { Round }
import ./rules
import ./schedule { Omission, Play, Reason, Request, Skip }
import ./shape { Shape, adapt, run_limit }
import ./span { end_of_time }
import ./track { Pulse, Track }

pub type Voice {
  pub readonly request: Request,
  pub readonly shape: Shape,
  pub readonly start: Duration,

  // Voices are numbered in the order in which they're accepted.
  pub readonly serial: u64,
  pub readonly role: Role,
}
  claim rules.starts_in_time(@request, @start) and @start >= 0s and @shape.is_complete()
  claim @role.is_for(@request.pattern)

// What a voice has that depends on its kind. A tick or an alert is single, and needs nothing more.
pub type Role = single | round(Round) | texture(Texture)

pub spec fn Role.is_for(self, pattern: Pattern) -> Bool {
  match pattern.kind {
    :tick(_) | :alert => self is :single
    :ring(_, _) => self is :round(_)
    :texture(length) => self is :texture(texture)
      and texture.length == if texture.is_fading { pattern.fade } else { length }
  }
}

// Whether its shape is its pattern as adapted to this motor.
pub spec fn Voice.suits(self, motor: Motor) -> Bool {
  pattern = @request.pattern
  rules.keeps_design(@shape, pattern, motor)
    and if @role is :texture(texture) {
      texture.suits(self, motor)
    } else {
      rules.suits_motor(@shape, motor, run_limit(pattern, motor))
        and rules.is_felt_on_time(@shape, pattern.steps)
        and (@role is not :round(round) or round.suits(@request, motor))
    }
}

pub fn Voice.new(
  take request: Request,
  round: Round?,
  motor: Motor,
  start: Duration,
  serial: u64,
) -> Voice {
  proved require start >= 0s and rules.starts_in_time(request, start)
  proved require is_round_for(round, request, motor)
  claim result.request == old request and result.start == start and result.suits(motor)
  claim if result.role is :round(each) { round == each }
  claim if result.role is :texture(texture) { texture.began == start and not texture.is_fading }

  role: Role = match request.pattern.kind {
    :tick(_) | :alert => :single
    :texture(length) => :texture(Texture.new(start, length))
    :ring(_, _) => :round(round else panic("a ring's requests are its rounds"))
  }

  shape = adapt(request.pattern, motor)
  Voice { request, shape, start, serial, role }
}

// Whether there's a round just if the request is for a ring, and it suits that request.
pub spec fn is_round_for(round: Round?, request: Request, motor: Motor) -> Bool {
  (round is not none) == (request.pattern.kind is :ring(_, _))
    and (round is not some(each) or each.suits(request, motor))
}

pub fn Voice.can_start_at(self, start: Duration) -> Bool { allows_start(@request, start) }

pub fn Voice.moved_to(take self, start: Duration) -> Voice {
  proved require start >= 0s and rules.starts_in_time(@request, start)

  // Without these, Mixer.place_all isn't proved to return.
  claim never panics
  claim result.request == old @request and result.role == old @role

  Voice { ..self, start }
}

pub fn allows_start(request: Request, start: Duration) -> Bool {
  claim start < 0s or result == rules.starts_in_time(request, start)

  request.at <= start <= request.at + request.pattern.allowed_delay()
}

pub fn Voice.name(self) -> Str { @request.pattern.name }

pub fn Voice.priority(self) -> Int { @request.pattern.priority }

pub fn Voice.due(self) -> Duration { @request.at }

pub fn Voice.is_texture(self) -> Bool { @request.pattern.kind is :texture(_) }

pub fn Voice.is_round(self) -> Bool { @request.pattern.kind is :ring(_, _) }

pub fn Voice.end(self) -> Duration {
  if @role is :texture(texture) { @start + texture.length } else { @end_from(@start) }
}

// Returns when a tick or an alert would end, if it had this start. A round gives up as much of the
// silence after its last pulse as would hold up its ring's next.
pub fn Voice.end_from(self, start: Duration) -> Duration {
  whole = start + @shape.length
  :round(round) = @role else return whole
  limit = round.ends_by else return whole
  last = @shape.pulses.last() else return whole
  min(whole, max(limit, start + last.until))
}

// A voice that's due exactly now hasn't started, since a new schedule replaces that instant too.
pub fn Voice.has_started(self, now: Duration) -> Bool { @start < now }

pub fn Voice.as_play(self) -> Play { Play { request: @request, start: @start, end: @end() } }

pub fn Voice.omit(self, reason: Reason, now: Duration) -> Omission {
  start = if @has_started(now) { some(@start) } else { none }
  Omission { request: @request, reason, at: now, start }
}

// A tick or an alert that a plan has no place for.
pub data LeftOut { voice: Voice, reason: Reason }

// A round isn't given up until its due time has passed, since its way may yet be cleared.
pub fn LeftOut.is_final(self, now: Duration) -> Bool { not @voice.is_round() or @voice.due() < now }

pub fn LeftOut.as_omission(self, now: Duration) -> Omission { @voice.omit(@reason, now) }

pub fn LeftOut.as_skip(self) -> Skip { Skip { request: @voice.request, reason: @reason } }
