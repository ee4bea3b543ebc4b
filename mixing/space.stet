// The spaces that rounds leave for ticks and alerts of lower priority.
import ./motor { Motor }
import ./rules
import ./shape { run_limit }
import ./track { Gauge, Pulse, Track }
import ./voice { Voice }

// Returns the first round that a tick or an alert has to make way for, if it had this start. The
// rounds are those still to come, in order of time.
pub fn round_in_way(voice: Voice, start: Duration, rounds: [Voice], motor: Motor) -> read Voice? {
  spec end = voice.end_from(start) + motor.min_gap

  proved require rules.are_due_in_order(rounds)
  claim if result is some(first) {
    rounds.has(first) and first.priority() > voice.priority() and first.due() < end
  }

  claim every each in rounds {
    each.priority() <= voice.priority() or each.due() >= (result?.due() else end)
  }

  clear_at = voice.end_from(start) + motor.min_gap
  round =
    try rounds.first_where(each => each.due() >= clear_at or each.priority() > voice.priority())
  if round.due() < clear_at { round } else { none }
}

// Nothing lower is played while a tick or an alert waits, so it mustn't wait for a space that never
// comes. This tries the wait out beforehand, on a gauge alone.
pub type Lookahead {
  // What has been found in this plan so far. Without the first, each ring could double the work.
  hopeless: Set<Wait> = Set(),
  sure: Set<u64> = Set(),
}

pub fn Lookahead.new() -> Lookahead { Lookahead {} }

// A voice that's first in line at some time, which is all that its fate depends on.
type Wait { serial: u64, time: Duration, gauge: Gauge }

// A plan as far as it has been tried. next and waiting are positions in the list of rounds, and the
// last that's waiting goes first.
type Trial { time: Duration, gauge: Gauge, next: Size, waiting: List<Size> }

// Where a trial goes on from, without a round, if that round's wait turns out to be hopeless.
type Fallback { wait: Wait, trial: Trial }

// Returns whether a tick or an alert that's first in line at this time would start in time, if it
// waited. The rounds are those still to come after that time, in order.
pub fn Lookahead.finds_space(
  edit self,
  voice: Voice,
  time: Duration,
  rounds: [Voice],
  track: Track,
) -> Bool {
  proved require rules.are_due_in_order(rounds)
  claim never panics
  claim terminates

  if @sure.has(voice.serial) { return true }

  motor = track.motor
  var trial = Trial { time, gauge: track.gauge_at_end, next: 0, waiting: [] }
  var fallbacks = List<Fallback>()
  loop {
    decreases weight(trial.work(rounds)) + fallbacks.sum(each => weight(each.trial.work(rounds)))
    invariant trial.is_within(rounds) and every each in fallbacks { each.trial.is_within(rounds) }

    spec work = trial.work(rounds)
    first = if trial.waiting.last() is some(index) { rounds[index] } else { voice }
    wait = Wait { serial: first.serial, time: trial.time, gauge: trial.gauge }
    is_waiting = fallbacks.last()?.wait.serial == first.serial
    start = earliest_start(first, trial.time, trial.gauge, motor)

    if not first.can_start_at(start) or @hopeless.has(wait) {
      if trial.waiting.pop() is none { return false }
      if is_waiting and fallbacks.pop() is some(fallback) {
        @hopeless.add(fallback.wait)
        trial = fallback.trial
      }
    } else if round_in_way(first, start, rounds[trial.next..], motor) is some(round) {
      if not is_waiting {
        var without = copy trial
        if without.waiting.pop() is not none { fallbacks.push(Fallback { wait, trial: without }) }
      }

      trial.go_to(round.due(), rounds, above: voice.priority())
      proof weight_falls(trial.work(rounds), work)
    } else {
      if trial.waiting.pop() is none { break }
      if is_waiting { _ = fallbacks.pop() }
      trial.play(first, start, motor)
      trial.go_to(first.end_from(start) + motor.min_gap, rounds, above: voice.priority())
      proof weight_falls(trial.work(rounds), work)
    }
  }

  @sure.add(voice.serial)
  true
}

// Moves on to the given time, and lines up the rounds that have come due, unless they're too late
// or no higher than this priority.
fn Trial.go_to(edit self, time: Duration, rounds: [Voice], above: Int) {
  proved require @is_within(rounds)
  claim @is_within(rounds) and @work(rounds) <= (old self).work(rounds)
  claim if rounds.get(old @next) is some(first) and first.due() <= time {
    @work(rounds) < (old self).work(rounds)
  }

  @time = time
  while rounds.get(@next) is some(round) and round.due() <= @time {
    invariant @is_within(rounds) and @next >= old @next
    invariant @work(rounds) <= (old self).work(rounds) - (@next - old @next)

    if round.priority() > above and round.can_start_at(@time) {
      @waiting.insert(@waiting.partition_point(i => rounds[i].priority() < round.priority()), @next)
    }

    @next += 1
  }
}

fn Trial.play(edit self, voice: Voice, start: Duration, motor: Motor) {
  for pulse in voice.shape.pulses {
    @gauge =
      @gauge.after(motor, Pulse { ..pulse, from: start + pulse.from, until: start + pulse.until })
  }
}

// Returns the first time, from the given one on, when the motor can play all of a tick or an alert.
pub fn earliest_start(voice: Voice, time: Duration, gauge: Gauge, motor: Motor) -> Duration {
  limit = run_limit(voice.request.pattern, motor)
  gauge.ready_at(motor, time, voice.shape.first_run(motor), limit, voice.shape.lead_in())
}

spec fn Trial.is_within(self, rounds: [Voice]) -> Bool {
  @next <= rounds.size and every index in @waiting { index < rounds.size }
}

// Each round has to be lined up, and then played or left out.
spec fn Trial.work(self, rounds: [Voice]) -> Int { 2 * (rounds.size - @next) + @waiting.size }

// A wait turns one trial into two that have less work left, so those have to weigh less together.
spec fn weight(work: Int) -> Int {
  claim result >= 1

  if work <= 0 { 1 } else { 3 * weight(work - 1) }
}

proof fn weight_falls(less: Int, more: Int) {
  require 0 <= less < more
  decreases more
  claim 3 * weight(less) <= weight(more)

  if less < more - 1 { weight_falls(less, more - 1) }
}
