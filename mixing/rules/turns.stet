// When a request may start, in what order ticks and alerts go, and how far apart.
part of rules

pub spec fn starts_in_time(request: Request, start: Duration) -> Bool {
  delay = micros_between(request.at, start)
  0 <= delay <= request.pattern.max_delay.micros()
    and (request.pattern.kind is not :ring(period, _) or delay * 2 <= period.micros())
}

// The latest time at which a request may start.
pub spec fn deadline(request: Request) -> Duration {
  latest = request.at + request.pattern.max_delay
  if request.pattern.kind is :ring(period, _) {
    min(latest, request.at + period / 2)
  } else {
    latest
  }
}

// Whether one tick or alert is to have the motor before another. Among equal priorities, what has
// started goes on, and then the earlier event goes first.
pub spec fn goes_before(first: Voice, second: Voice, now: Duration) -> Bool {
  (first_priority, second_priority) =
    (first.request.pattern.priority, second.request.pattern.priority)
  if first_priority != second_priority { return first_priority > second_priority }
  second.start >= now and (first.start < now or first.request.at <= second.request.at)
}

// Whether one tick or alert may be played ahead of another. A lower one may only take a space that
// ends min_gap before a round is due.
pub spec fn may_precede(first: Voice, second: Voice, now: Duration, motor: Motor) -> Bool {
  goes_before(first, second, now)
    or (second.request.at > now and first.end() + motor.min_gap <= second.request.at)
}

// Whether each of these ticks and alerts goes before the ones that are earlier in the list.
pub spec fn are_in_line(waiting: [Voice], now: Duration) -> Bool {
  every j in 0..waiting.size {
    every i in 0..j { goes_before(waiting[j], waiting[i], now) }
  }
}

pub spec fn are_due_in_order(rounds: [Voice]) -> Bool {
  every j in 0..rounds.size {
    every i in 0..j { rounds[i].request.at <= rounds[j].request.at }
  }
}

// How many of these voices are ticks or alerts that have started.
pub spec fn count_started(voices: [Voice], now: Duration) -> Int {
  voices.count(voice => voice.request.pattern.kind is not :texture(_) and voice.start < now)
}

// When another tick of the same name may start, if this is a tick.
pub spec fn next_tick_at(play: Play) -> Duration? {
  if play.request.pattern.kind is :tick(spacing) { play.start + spacing } else { none }
}

// Whether, if these are two ticks of one name, the later keeps the earlier one's spacing.
pub spec fn are_spaced(earlier: Play, later: Play) -> Bool {
  earlier.request.pattern.name != later.request.pattern.name
    or later.request.pattern.kind is not :tick(_)
    or (earlier.request == later.request and earlier.start == later.start)
    or next_tick_at(earlier) is not some(next)
    or next <= later.start
}

// Whether ticks and alerts follow one another with a gap, and ticks of one name keep their spacing.
pub spec fn are_apart(voices: [Voice], motor: Motor) -> Bool {
  every j in 0..voices.size {
    every i in 0..j {
      voices[i].end() + motor.min_gap <= voices[j].start
        and are_spaced(voices[i].as_play(), voices[j].as_play())
    }
  }
}

// Whether this is a tick that another of this name may be merged into, at the given time.
pub spec fn stands_for(play: Play, name: Text, time: Duration, motor: Motor) -> Bool {
  play.request.pattern.name == name
    and next_tick_at(play) is some(next)
    and (time < next or time <= play.end or time < play.end + motor.min_gap)
}

// The part of these voices that has been played by the given time.
pub spec fn played_until(voices: [Voice], now: Duration) -> [Play] {
  last = voices.last() else return []
  earlier = played_until(voices[..voices.size - 1], now)
  if last.start >= now { return earlier }
  earlier + [Play { request: last.request, start: last.start, end: min(last.end(), now) }]
}

pub spec fn is_tick_under_way(voice: Voice, now: Duration) -> Bool {
  voice.request.pattern.kind is :tick(_) and voice.start < now < voice.end()
}
