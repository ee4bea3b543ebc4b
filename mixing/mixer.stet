// Decides what the motor plays. Each call plans afresh from the present: ticks and alerts get the
// motor one after another, in order of priority, and textures get the time that's left. A ring's
// rounds are alerts that join the others as the plan reaches the time when each is due.
part laws, preview, preview_proofs, promises

import ./background { Background, can_go_on, leaves_reserve }
import ./foreground { can_finish, can_resume, play_in_full }
import ./motor { Motor, Percent }
import ./queue { Queue }
import ./rings { Rings }
import ./rules
import ./schedule { Event, Omission, Pause, Play, Reason, Request, Schedule }
import ./slot {
  Slot, counts_a_batch, drops_the_ended, finds_texture, keeps_slots, unfinished_have_one_per_name,
}
import ./space { Lookahead, earliest_start, round_in_way }
import ./spacing { Spacing }
import ./span { Span, end_of_time }
import ./track { Change, Track }
import ./voice { LeftOut, Voice }

pub type TimeError = went_backward | event_in_future

TimeError is Shown {
  fn text(self) -> Text {
    match self {
      :went_backward => "the time is earlier than one that the mixer was given before"
      :event_in_future => "an event is later than the present time"
    }
  }
}

pub type Mixer {
  track: Track,
  texture_share: Percent,

  // The ticks and alerts that are playing or planned, in order of time.
  foreground: List<Voice> = [],
  background: Background,

  // Textures are planned up to this time.
  filled_until: Duration = 0s,

  // The rounds that were still to come when the plan was made. Only the proofs keep this.
  rounds_ahead: ProofOnly<List<Voice>> = proof_only([]),

  // The rounds that the last schedule left out before their due time had passed.
  skipped: List<LeftOut> = [],

  // A plan may be discarded, so the next one starts from the spacing of what has really been
  // played.
  played: Spacing = Spacing.new(),
  planned: Spacing = Spacing.new(),

  // The number of the latest voice or ring.
  serial: u64 = 0,
  rings: Rings = Rings.new(),

  // All the events that it has been given. Only the proofs keep this.
  history: ProofOnly<List<Event>> = proof_only([]),
}
  // Whenever the next call comes, the motor will be able to finish each tick and alert.
  claim every voice in @foreground {
    not voice.is_texture()
      and voice.suits(@track.motor)
      and voice.end() + @track.motor.min_gap <= @planned.free_at
      and (voice.request.at <= @track.now or voice.is_round())
      and can_resume(@track, voice)
      and @played.allows(voice)
  }
  claim rules.are_apart(@foreground, @track.motor)
  claim every each in @skipped { each.voice.is_round() and each.voice.suits(@track.motor) }
  // Each round is one that was asked for, so it's right about whether it's its ring's last.
  claim every voice in @foreground { rules.is_of_ring_in(voice, @history) }
  claim every each in @skipped { rules.is_of_ring_in(each.voice, @history) }
  // The motor is left to rest until the first of them starts, unless that's a round still to come.
  claim every time: Duration {
    @foreground.is_empty()
      or @foreground[0].request.at > @track.now
      or time > @foreground[0].start
      or @track.gauge_at(time) == @track.gauge_now
  }
  claim @played.free_at <= min(@planned.free_at, @track.now + @track.motor.min_gap)
  claim @played.is_accurate(@track.motor, @track.now)
  claim every voice in @background.voices {
    voice.is_texture() and voice.suits(@track.motor) and voice.start <= @track.now
  }
  claim rules.has_one_texture_per_name(@background.voices)
  // After the ticks and alerts, the motor only runs for the felt texture, and not into a reserve.
  claim leaves_reserve(@track, @planned.free_at)
  claim every time: Duration {
    time < @planned.free_at or @track.strength_at(time) == 0 or @background.is_on_at(time)
  }

// texture_share is how much of a texture's strength is left beneath a tick or an alert.
pub fn Mixer.new(motor: Motor, texture_share: Percent = 25) -> Mixer {
  Mixer { track: Track.new(motor), texture_share, background: Background.of([]) }
}

// Takes the events since the last call, and returns a schedule that replaces the last one from now
// on. The mixer assumes that the motor followed the last one until now.
pub fn Mixer.mix(edit self, events: [Event], now: Duration) -> Schedule fails TimeError {
  claim never panics
  claim terminates
  claim fails == (now < old @track.now or events.any(event => event.at > now))
  claim if fails { identical(self, old self) } else { @is_replanned(old self, events, now, result) }
  claim if succeeds { @finishes_pulse(old self, events) }

  if now < @track.now { fail :went_backward }
  if events.any(event => event.at > now) { fail :event_in_future }

  @replan(events, now)
}

// Returns a schedule that turns the motor off now. Unlike mix, it can't fail, whatever the time is.
pub fn Mixer.cancel_all(edit self, now: Duration) -> Schedule {
  claim never panics
  claim terminates
  claim result.changes == [Change { at: now, strength: 0 }] and result.plays.is_empty()
  claim @held().is_empty() and @skipped.is_empty() and @track.pulses.is_empty()
  claim @track.carries_on(old @track, max(now, old @track.now))
  claim every request: Request {
    rules.times_omitted(result.omissions, request)
      == (old self).times_wanted([], @track.now, request)
  }

  // Stopping sooner than the mixer thinks is safe, but forgetting what it has played wouldn't be.
  latest = max(now, @track.now)
  schedule = @replan([Event.cancel_all(latest)], latest)
  Schedule { ..schedule, changes: [Change { at: now, strength: 0 }] }
}

fn Mixer.replan(edit self, events: [Event], now: Duration) -> Schedule {
  proved require now >= @track.now and every event in events { event.at <= now }
  claim @is_replanned(old self, events, now, result)
  claim @finishes_pulse(old self, events)

  queue = @gather(events, now)
  spec gathered = queue.voices
  schedule = @plan(queue)
  proof keeps_slots(@background.voices, gathered, none)
  schedule
}

// Moves on to the given time, and returns all that wants the motor after these events.
fn Mixer.gather(edit self, events: [Event], now: Duration) -> Queue {
  proved require now >= @track.now and every event in events { event.at <= now }
  claim @goes_on_from(old self, now) and @can_plan(result) and @history == old @history + events
  claim (old self).leads_to(result, events, now)
  claim every index in 0..(old @background).voices.size {
    if (old self).is_cut_off_in_pulse(index, now)
        and not events.any(
          event => rules.cancels(event, (old @background).voices[index].request.pattern.name)
        ) {
      result.felt == (old @background).voices[index].request.pattern.name
        and @can_finish_pulse(result)
    }
  }

  voices = @advance(now)
  @rings.give_up(@skipped, now)
  var queue = Queue { felt: @felt_texture(voices), voices, serial: @serial, rings: @rings }
  prove every index in 0..(old @background).voices.size {
    if (old self).is_cut_off_in_pulse(index, now) {
      queue.felt == (old @background).voices[index].request.pattern.name
        and @can_finish_pulse(queue)
    }
  } by {
    pulse_can_be_finished(old self, index, @track, queue)
  }

  spec unfinished = (old @background).voices.filter(voice => voice.end() > now)
  prove rules.keeps_textures(queue.voices, unfinished, none)

  // The next step needs a long search without this one.
  proof unfinished_have_one_per_name((old @background).voices, now)
  proof keeps_slots(queue.voices, unfinished, none)
  queue.take_back(replace(edit @skipped, []), @track)
  queue.apply(events, @track)
  @history = proof_only(@history + events)
  spec unsorted = queue.voices
  queue.sort(now)
  prove rules.keeps_textures(queue.voices, unsorted, none)
  proof keeps_slots(queue.voices, unsorted, none)
  @serial = queue.serial
  @rings = queue.rings
  queue
}

// Gives the motor to the queue's voices, and returns the schedule for that.
fn Mixer.plan(edit self, take queue: Queue) -> Schedule {
  proved require @can_plan(queue)
  claim @track.extends(old @track, @track.now) and identical(@played, old @played)
  claim @is_planned_as(result) and @has_placed(old queue, result) and @history == old @history
  claim rules.keeps_textures(@background.voices, (old queue).voices, none)
  claim if (old self).can_finish_pulse(old queue)
      and @foreground.is_empty()
      and @rounds_ahead.is_empty()
      and @background.voices.first() is some(texture)
      and (old queue).is_felt(texture) {
    @keeps_pulse_on(texture)
  }

  // The textures have to be known first, since they're blended into the ticks and alerts.
  @background = Background.of(queue.voices.filter(voice => voice.is_texture()))
  (waiting, rounds) = split_by_due(take queue.voices, @track.now)
  @rounds_ahead = proof_only(rounds)
  spec due = waiting
  prove every until: Duration {
    if (old self).can_finish_pulse(old queue)
        and @background.voices.first() is some(texture)
        and (old queue).is_felt(texture)
        and until == min(@track.gauge_now.starts_at + @track.motor.min_pulse, texture.end()) {
      @can_go_on_until(until)
    }
  }

  (left_out, pauses) = @place_all(waiting, rounds)
  (dropped, skipped) = split_by_finality(left_out, @track.now)
  @skipped = skipped
  @rings.give_up(left_out, @track.now)
  spec given_up = dropped
  prove every omission in dropped { @had_to_give_up(omission) }
  prove every request: Request {
    rules.times_held(@background.voices, request)
        + rules.times_held(@foreground, request)
        + rules.times_left_out(@skipped, request)
        + rules.times_omitted(dropped, request)
      == rules.times_held((old queue).voices, request)
  }

  plays = plays_of(@foreground) + plays_of(@background.voices)
  omissions = queue.omissions + dropped
  skips = @skipped.map(each => each.as_skip())
  prove every request: Request {
    rules.times_skipped(skips, request) == rules.times_left_out(@skipped, request)
  }

  prove every each in @skipped { @had_to_leave_out(each) }
  schedule = Schedule { changes: @track.changes(), plays, pauses, omissions, skips }
  prove every request: Request {
    times_reported(schedule, request) == (old queue).tally(request)
  }

  prove every round in @rounds_ahead { times_reported(schedule, round.request) > 0 } by {
    prove (old queue).voices.has(round)
    prove rules.times_held((old queue).voices, round.request) > 0
  }

  prove every voice in (old queue).voices {
    if not voice.is_texture() and voice.start < @track.now and not @foreground.has(voice) {
      rules.is_cut_short(voice, schedule.omissions)
    }
  } by {
    prove voice.due() < @track.now and due.has(voice)
    prove any each in left_out { each.voice == voice }
    prove rules.is_cut_short(voice, given_up)
  }

  schedule
}

// Returns the ticks and alerts that are due, with the first in line last, and the rounds that are
// still to come, in order of time.
fn split_by_due(take voices: List<Voice>, now: Duration) -> (List<Voice>, List<Voice>) {
  proved require every voice in voices { voice.due() <= now or voice.is_round() }
  proved require every j in 0..voices.size {
    every i in 0..j {
      voices[i].is_texture()
        or voices[j].is_texture()
        or rules.goes_before(voices[i], voices[j], now)
    }
  }

  claim rules.are_in_line(result.0, now) and rules.are_due_in_order(result.1)
  claim every voice in result.0 {
    (old voices).has(voice) and not voice.is_texture() and voice.due() <= now
  }

  claim every round in result.1 { (old voices).has(round) and round.due() > now }
  claim every voice in old voices {
    voice.is_texture() or voice.due() > now or result.0.has(voice)
  }

  claim every request: Request {
    rules.times_held(result.0, request) + rules.times_held(result.1, request)
      == if request.pattern.kind is :texture(_) { 0 } else { rules.times_held(old voices, request) }
  }

  var rounds = voices.filter(voice => voice.due() > now)
  rounds.sort_by(round => round.due())
  voices.retain(voice => not voice.is_texture() and voice.due() <= now)
  voices.reverse()
  (voices, rounds)
}

// Returns the omissions of those that are given up now, and the rounds that aren't yet.
fn split_by_finality(left_out: [LeftOut], now: Duration) -> (List<Omission>, List<LeftOut>) {
  claim every omission in result.0 {
    any each in left_out { each.is_final(now) and omission == each.as_omission(now) }
  }

  claim every each in left_out {
    not each.is_final(now) or result.0.has(each.as_omission(now))
  }

  claim every each in result.1 { left_out.has(each) and not each.is_final(now) }
  claim every request: Request {
    rules.times_omitted(result.0, request) + rules.times_left_out(result.1, request)
      == rules.times_left_out(left_out, request)
  }

  var omissions = List<Omission>(), skipped = List<LeftOut>()
  for each in left_out {
    if each.is_final(now) { omissions.push(each.as_omission(now)) } else { skipped.push(each) }
  }

  skipped.sort_by(each => (each.voice.due(), each.voice.serial))
  (omissions, skipped)
}

// Returns the name of the texture that has the motor, given the voices that advance returned.
fn Mixer.felt_texture(self, voices: [Voice]) -> Text? {
  spec is_taken = @played.free_at > @track.now or rules.count_started(voices, @track.now) > 0

  claim result == if is_taken { none } else { name_of_first_texture(voices) }

  // A tick or an alert has the motor while it's playing, and in any gap that follows it.
  is_playing = voices.any(voice => not voice.is_texture() and voice.has_started(@track.now))
  if is_playing or @played.free_at > @track.now { return none }
  voices.first_where(voice => voice.is_texture())?.name()
}

// Moves on to the given time and clears the plan. Returns the voices that haven't ended.
fn Mixer.advance(edit self, now: Duration) -> List<Voice> {
  proved require now >= @track.now
  claim every voice in result { @can_place(voice) }
  claim result == (old self).held().filter(voice => voice.end() > now)
    and rules.has_one_texture_per_name(result)
  claim @track.gauge_now == (old @track).gauge_at(now) and @background.voices.is_empty()
  claim @played.free_at <= old @planned.free_at
  claim every voice in result { voice.is_texture() or (old @foreground).has(voice) }
  claim @is_foreground_sound() and rules.count_started(result, now) <= 1
  claim @goes_on_from(old self, now)
  claim every voice in old @foreground { voice.end() <= now or result.has(voice) }
  claim @track.pulses.is_empty() and @foreground.is_empty() and @filled_until == now
  claim @skipped == old @skipped and @history == old @history
  claim every request: Request {
    rules.times_held(result, request) == rules.times_unfinished((old self).held(), request, now)
  }

  proof unfinished_are_distinct(@foreground, @background.voices, @track.motor, now)
  @track.advance(now)
  @rings.advance(now)
  @played.advance(@foreground, @track.motor, now)
  @planned = @played.from(now)
  var unfinished = replace(edit @foreground, [])
  unfinished.append(replace(edit @background, Background.of([])).into_voices())
  unfinished.retain(voice => voice.end() > now)
  @filled_until = now
  unfinished
}

// Plans ticks and alerts, with textures in the spaces between them. Returns those that are left
// out, and the textures' pauses. The last of those that are waiting goes first, and the rounds that
// are still to come are in order of time.
fn Mixer.place_all(
  edit self,
  take waiting: List<Voice>,
  rounds: [Voice],
) -> (List<LeftOut>, List<Pause>) {
  proved require @foreground.is_empty() and @filled_until == @track.now and @is_foreground_sound()
  proved require rounds == @rounds_ahead and rules.are_due_in_order(rounds)
  proved require every round in rounds { round.due() > @track.now }
  proved require @can_line_up(waiting, rounds, @planned.free_at)
  claim @is_foreground_sound() and @is_same_plan_as(old self)
  claim @background.is_felt_or_paused(@track, result.1)
  claim every each in result.0 { @had_to_leave_out(each) }
  claim @foreground.size + result.0.size == (old waiting).size + rounds.size
  claim @foreground.size + @background.voices.size > 0 or @track.pulses.is_empty()
  claim every voice in @foreground {
    not voice.has_started(@track.now) or (old waiting).has(voice)
  }

  claim every voice in old waiting { @has_kept_or_cut(voice, result.0) }
  claim every request: Request {
    rules.times_held(@foreground, request) + rules.times_left_out(result.0, request)
      == rules.times_held(old waiting, request) + rules.times_held(rounds, request)
  }

  claim every until: Duration {
    if @foreground.is_empty() and rounds.is_empty() and (old self).can_go_on_until(until) {
      @track.is_on_between(@track.now, until)
    }
  }

  var left_out = List<LeftOut>(), pauses = List<Pause>()
  var time = @planned.free_at, next = 0, lookahead = Lookahead.new()
  loop {
    decreases (
      2 * (rounds.size - next) + waiting.size,
      if next < rounds.size and rounds[next].due() > time { 1 } else { 0 },
    )
    invariant 0 <= next <= rounds.size and @is_foreground_sound() and @is_same_plan_as(old self)
    invariant @can_line_up(waiting, rounds[next..], time)
    invariant @has_told_pauses(pauses)
    invariant @foreground.size + left_out.size + waiting.size == (old waiting).size + next
    invariant @foreground.size + @background.voices.size > 0 or @track.pulses.is_empty()
    invariant every each in left_out { @had_to_leave_out(each) }
    invariant every voice in @foreground {
      not voice.has_started(@track.now) or (old waiting).has(voice)
    }

    invariant every voice in waiting {
      not voice.has_started(@track.now) or (old waiting).has(voice)
    }

    invariant every voice in old waiting { waiting.has(voice) or @has_kept_or_cut(voice, left_out) }
    invariant every request: Request {
      rules.times_held(@foreground, request)
          + rules.times_left_out(left_out, request)
          + rules.times_held(waiting, request)
        == rules.times_held(old waiting, request) + rules.times_held(rounds[..next], request)
    }

    invariant if @foreground.is_empty() and rounds.is_empty() {
      identical(self, old self) and time == @planned.free_at
    }

    if rounds.get(next) is some(round) and round.due() <= time {
      next += 1

      // This keeps the line short when a long alert has crowded out many rounds.
      reason = @reason_for_delay(round)
      if reason is :busy(_) {
        prove @had_to_leave_out(LeftOut { voice: round, reason })
        left_out.push(LeftOut { voice: round, reason })
      } else {
        line_up(edit waiting, round, proof_only(@track.now))
      }
    } else if waiting.pop() is some(voice) {
      match @turn_of(voice, time, rounds[next..], edit lookahead) {
        :starts_at(start) => {
          @append(voice.moved_to(start))
          time = max(time, @planned.free_at)
        }
        :waits_until(due) => {
          waiting.push(voice)
          time = due
        }
        :left_out(reason) => left_out.push(LeftOut { voice, reason })
      }
    } else if rounds.get(next) is some(round) {
      space = Span { from: time, until: round.due() - @track.motor.min_gap }
      if space.from < space.until { @fill(space, edit pauses) }
      time = round.due()
    } else {
      break
    }
  }

  @fill(Span { from: time, until: end_of_time }, edit pauses)
  (left_out, pauses)
}

// Puts a round that has come due behind all that's waiting with its priority or a higher one.
fn line_up(edit waiting: List<Voice>, round: Voice, now: ProofOnly<Duration>) {
  proved require rules.are_in_line(waiting, now) and round.start >= now
  proved require every voice in waiting { voice.due() <= round.due() }
  claim rules.are_in_line(waiting, now) and is_permutation(waiting, old waiting + [round])

  waiting.insert(waiting.partition_point(each => each.priority() < round.priority()), round)
}

// Gives the textures a space that comes after all that has been planned.
fn Mixer.fill(edit self, space: Span, edit pauses: List<Pause>) {
  proved require @is_foreground_sound() and @has_told_pauses(pauses)
  proved require max(@planned.free_at, @filled_until) <= space.from <= space.until
  claim @is_foreground_sound() and @is_same_plan_as(old self) and @filled_until == space.until
  claim @foreground == old @foreground and identical(@planned, old @planned)
  claim @background.voices.size > 0 or identical(@track, old @track)
  claim @background.is_paused_when_outranked(pauses, @track.now) and @has_told_pauses(pauses)
  claim every until: Duration {
    if space.from == @track.now and until <= space.until and (old self).can_go_on_until(until) {
      @track.is_on_between(@track.now, until)
    }
  }

  pauses.append(@background.play(edit @track, @filled_until, space))
  @filled_until = space.until
}

type Turn = starts_at(Duration) | waits_until(Duration) | left_out(Reason)

// Decides on the tick or the alert that's first in line, once the plan has reached the given time.
fn Mixer.turn_of(
  self,
  voice: Voice,
  time: Duration,
  rounds: [Voice],
  edit lookahead: Lookahead,
) -> Turn {
  proved require @is_foreground_sound() and @can_come_next(voice, time) and voice.due() <= time
  proved require time >= @planned.free_at and rules.are_due_in_order(rounds)
  proved require every round in rounds { round.due() > time and @rounds_ahead.has(round) }
  claim match result {
    :starts_at(start) => rules.starts_in_time(voice.request, start)
      and (if voice.has_started(@track.now) { start == voice.start } else { start >= time })
      and @can_append(voice.moved_to(start))
      and every round in rounds {
        round.priority() <= voice.priority()
          or voice.end_from(start) + @track.motor.min_gap <= round.due()
      }
    :waits_until(due) => rounds.size > 0
      and due >= rounds[0].due()
      and @has_ring_above(voice.priority())
      and every round in rounds { round.priority() <= voice.priority() or round.due() >= due }
    :left_out(reason) => @had_to_leave_out(LeftOut { voice, reason })
  }

  now = @track.now
  motor = @track.motor
  if voice.has_started(now) {
    // Rounds may have been planned ahead of the one that it has really given way to.
    if (@foreground.first_where(each => each.due() <= now) else @foreground.first())
        is some(other) {
      return :left_out(:interrupted(other.name()))
    }

    round = round_in_way(voice, voice.start, rounds, motor) else return :starts_at(voice.start)
    return :left_out(:interrupted(round.name()))
  }

  if @planned.is_crowded(voice, now) { return :left_out(:merged) }

  start = earliest_start(voice, time, @track.gauge_at_end, motor)
  if not voice.can_start_at(start) { return :left_out(@reason_for_delay(voice)) }

  round = round_in_way(voice, start, rounds, motor) else return :starts_at(start)
  if lookahead.finds_space(voice, time, rounds, @track) { return :waits_until(round.due()) }
  :left_out(:busy(round.name()))
}

// Adds a tick or an alert whose start is settled.
fn Mixer.append(edit self, take voice: Voice) {
  proved require @is_foreground_sound() and @can_append(voice)
  claim @is_foreground_sound() and @foreground == old @foreground + [old voice]
  claim @is_same_plan_as(old self) and @filled_until == old @filled_until
  claim @track.extends(old @track, @filled_until)

  play_in_full(edit @track, voice, @background, @texture_share)
  prove @track.extends(old @track, @filled_until)
  @planned.note(voice, voice.end(), @track.motor)
  @foreground.push(voice)
  prove @foreground[@foreground.size - 1] == old voice
  prove every i in 0..@foreground.size - 1 { @foreground[i] == (old @foreground)[i] }
  prove @plays_just_its_voices()
  prove @has_noted_foreground()
}

fn Mixer.reason_for_delay(self, voice: Voice) -> Reason {
  deadline = voice.due() + voice.request.pattern.allowed_delay()
  if @foreground.last() is some(other) and @planned.free_at > deadline {
    return :busy(other.name())
  }

  :motor_not_ready
}

fn plays_of(voices: [Voice]) -> List<Play> {
  claim result == voices.map(voice => voice.as_play())
  claim every play in result { rules.starts_in_time(play.request, play.start) }
  claim every request: Request {
    rules.times_played(result, request) == rules.times_held(voices, request)
  }

  voices.map(voice => voice.as_play())
}
