// The spaces that rounds leave for ticks and alerts of lower priority.
import ./motor { Motor }
import ./shape { run_limit }
import ./track { Gauge, Pulse, Track }
import ./voice { Voice }

// Returns the first round that a tick or an alert has to make way for, if it had this start. The
// rounds are those still to come, in order of time.
pub fn round_in_way(voice: Voice, start: Duration, rounds: [Voice], motor: Motor) -> read Voice? {
  clear_at = start + voice.shape.length + motor.min_gap
  round =
    try rounds.first_where(each => each.due() >= clear_at or each.priority() > voice.priority())
  if round.due() < clear_at { round } else { none }
}

// Nothing lower is played while a tick or an alert waits, so it mustn't wait for a space that never
// comes. This tries the wait out beforehand, on a gauge alone.
pub type Lookahead {
  // What has been found in this plan so far. Without the first, each ring could double the work.
  hopeless: Set<Wait> = Set(),
  sure: Set<u64> = Set(),
}

pub fn Lookahead.new() -> Lookahead { Lookahead {} }

// A voice that's first in line at some time, which is all that its fate depends on.
type Wait { serial: u64, time: Duration, gauge: Gauge }

// A plan as far as it has been tried. next and waiting are positions in the list of rounds, and the
// last that's waiting goes first.
type Trial { time: Duration, gauge: Gauge, next: Size, waiting: List<Size> }

// Where a trial goes on from, without a round, if that round's wait turns out to be hopeless.
type Fallback { wait: Wait, trial: Trial }

// Returns whether a tick or an alert that's first in line at this time would start in time, if it
// waited. The rounds are those still to come, in order of time.
pub fn Lookahead.finds_space(
  edit self,
  voice: Voice,
  time: Duration,
  rounds: [Voice],
  track: Track,
) -> Bool {
  if @sure.has(voice.serial) { return true }

  motor = track.motor
  var trial = Trial { time, gauge: track.gauge_at_end, next: 0, waiting: [] }
  var fallbacks = List<Fallback>()
  loop {
    trial.admit(rounds, above: voice.priority())
    first = if trial.waiting.last() is some(index) { rounds[index] } else { voice }
    wait = Wait { serial: first.serial, time: trial.time, gauge: trial.gauge }
    is_waiting = fallbacks.last()?.wait.serial == first.serial
    start = earliest_start(first, trial.time, trial.gauge, motor)

    if not first.can_start_at(start) or @hopeless.has(wait) {
      if trial.waiting.pop() is none { return false }
      if is_waiting and fallbacks.pop() is some(fallback) {
        @hopeless.add(fallback.wait)
        trial = fallback.trial
      }
    } else if round_in_way(first, start, rounds[trial.next..], motor) is some(round) {
      if not is_waiting {
        var without = copy trial
        if without.waiting.pop() is not none { fallbacks.push(Fallback { wait, trial: without }) }
      }

      trial.time = round.due()
    } else {
      if trial.waiting.pop() is none { break }
      if is_waiting { _ = fallbacks.pop() }
      trial.play(first, start, motor)
    }
  }

  @sure.add(voice.serial)
  true
}

// Lines up the rounds that have come due, unless they're too late or no higher than this priority.
fn Trial.admit(edit self, rounds: [Voice], above: Int) {
  while rounds.get(@next) is some(round) and round.due() <= @time {
    if round.priority() > above and round.can_start_at(@time) {
      @waiting.insert(@waiting.partition_point(i => rounds[i].priority() < round.priority()), @next)
    }

    @next += 1
  }
}

fn Trial.play(edit self, voice: Voice, start: Duration, motor: Motor) {
  for pulse in voice.shape.pulses {
    @gauge =
      @gauge.after(motor, Pulse { ..pulse, from: start + pulse.from, until: start + pulse.until })
  }

  @time = start + voice.shape.length + motor.min_gap
}

// Returns the first time, from the given one on, when the motor can play all of a tick or an alert.
pub fn earliest_start(voice: Voice, time: Duration, gauge: Gauge, motor: Motor) -> Duration {
  limit = run_limit(voice.request.pattern, motor)
  gauge.ready_at(motor, time, voice.shape.first_run(motor), limit, voice.shape.lead_in())
}
