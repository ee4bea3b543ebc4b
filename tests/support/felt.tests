// What a motor that follows a schedule would feel.
import haptics { Change, Event, Mixer, Motor, Pattern, Schedule, Step }
import ./schedules { alone }

// An unbroken stretch in which the motor is on, at any strength.
pub data Pulse { from: Duration, until: Duration }

// A schedule's pulses, and the window of time in which they're looked at.
pub data Felt { all: List<Pulse>, from: Duration, until: Duration }

pub fn Felt.of(schedule: Schedule) -> Felt {
  switches = schedule.changes.chunks_by(change => change.strength > 0).map(chunk => chunk[0])
  var all = List<Pulse>()
  for index, switch in switches {
    if switch.strength > 0 {
      all.push(Pulse { from: switch.at, until: switches[index + 1].at })
    }
  }

  Felt { all, from: 0s, until: all.last()?.until else 0s }
}

pub fn Felt.between(self, from: Duration, until: Duration) -> Felt { Felt { ..self, from, until } }

// Returns the pulses in the window. One that crosses an edge is cut there.
pub fn Felt.pulses(self) -> List<Pulse> {
  inside = @all.filter(pulse => max(pulse.from, @from) < min(pulse.until, @until))
  inside.map(pulse => Pulse { from: max(pulse.from, @from), until: min(pulse.until, @until) })
}

pub fn Felt.starts(self) -> List<Duration> { @pulses().map(pulse => pulse.from) }

pub fn Felt.pulse_lengths(self) -> List<Duration> { @pulses().map(each => each.until - each.from) }

// Returns the length of each silence in the window, even at its edges.
pub fn Felt.gap_lengths(self) -> List<Duration> {
  ends = [@from] + @pulses().map(pulse => pulse.until)
  starts = @starts() + [@until]
  List.filled_by(ends.size, i => starts[i] - ends[i]).filter(length => length > 0s)
}

// These two return the lengths of just the pulses, and the gaps between two pulses, that the
// window has all of.
pub fn Felt.whole_pulses(self) -> List<Duration> {
  @all.filter(pulse => @has(pulse.from, pulse.until)).map(pulse => pulse.until - pulse.from)
}

pub fn Felt.whole_gaps(self) -> List<Duration> {
  var gaps = List<Duration>()
  for i in 1..@all.size {
    if @has(@all[i - 1].until, @all[i].from) { gaps.push(@all[i].from - @all[i - 1].until) }
  }

  gaps
}

fn Felt.has(self, from: Duration, until: Duration) -> Bool { @from <= from and until <= @until }

pub fn Felt.time_on(self) -> Duration { @pulse_lengths().sum(length => length.micros()) * 1us }

pub fn Felt.percent_on(self) -> F64 {
  100.0 * @time_on().float_seconds() / (@until - @from).float_seconds()
}

// Whether no pulse, and no gap between two pulses, is too short for the motor.
pub fn Felt.keeps_minimums(self, motor: Motor) -> Bool {
  @whole_pulses().all(length => length >= motor.min_pulse)
    and @whole_gaps().all(length => length >= motor.min_gap)
}

// Writes each pulse as "from-until", in milliseconds.
pub fn show_pulses(pulses: [Pulse]) -> Text {
  pulses.map(pulse => "{pulse.from.ms()}-{pulse.until.ms()}").join(" ")
}

pub fn strength_at(changes: [Change], time: Duration) -> Int {
  changes.last_where(change => change.at <= time)?.strength else 0
}

// Returns what's felt of these events, each at its own time.
pub fn felt_of(events: [Event], motor: Motor) -> Felt {
  Felt.of(Mixer.new(motor).preview(events, 0s))
}

// Returns what's felt of a texture that's asked for once, at 0.
pub fn steady(motor: Motor, steps: [Step], length: Duration) -> Felt {
  Felt.of(alone(Pattern.texture("steady", steps, length), motor))
}

// Asks for a texture of the given length on each frame, and returns what's felt of those frames.
pub fn drag(
  motor: Motor,
  frames: Int,
  steps_at: fn(Int) -> List<Step>,
  pace: Duration = 16ms,
  length: Duration = 100ms,
) -> Felt {
  events =
    List.filled_by(frames, k => Event.play(Pattern.texture("drag", steps_at(k), length), pace * k))
  felt_of(events, motor).between(0s, pace * frames)
}

pub fn length_of(steps: [Step]) -> Duration { steps.sum(step => step.length.micros()) * 1us }

// Returns what's felt of each of a texture's steps, the first time that they're played.
pub fn steady_steps(motor: Motor, steps: [Step]) -> List<Felt> {
  felt = steady(motor, steps, length_of(steps) * 2)
  List.filled_by(steps.size, i => felt.between(length_of(steps[..i]), length_of(steps[..=i])))
}

pub fn is_whole(time: Duration) -> Bool { time == time.round_down(1ms) }

pub fn are_within(lengths: [Duration], low: Duration, high: Duration = 1h) -> Bool {
  not lengths.is_empty() and lengths.all(length => low <= length <= high)
}
