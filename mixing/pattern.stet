// Feedback as its developer designs it, for any motor.
import ./motor { Delay, Length, Percent }

// A strength of 0 is silence.
pub data Step { strength: Percent, length: Length }

pub fn Step.on(strength: Percent, length: Length) -> Step { Step { strength, length } }

pub fn Step.off(length: Length) -> Step { Step { strength: 0, length } }

pub type Rounds = Int where 1 <= it <= 1000

pub type Fade = Duration where 0s <= it <= 1h

pub type Kind =
  // Ticks of the same name start at least this far apart, and those in between are merged.
  | tick(Delay)
  // The steps repeat in the background for this long. Asking again renews them without a break.
  | texture(Length)
  | alert
  // An alert that's due once in each period, for this many rounds.
  | ring(Length, Rounds)

pub data Pattern {
  // Patterns with the same name count as the same feedback, even if their steps differ.
  name: Text,
  kind: Kind,

  // A higher number goes first, and interrupts a lower one. Textures are only compared with each
  // other, since they always give way to ticks and alerts.
  priority: Int,

  // How long after its event the pattern may still start.
  max_delay: Delay,
  steps: List<Step>,

  // How long a texture takes to die away once its name is canceled. Other kinds ignore it.
  fade: Fade = 0s,
} where not steps.is_empty(), "a pattern needs a step"

// A light tick for each notch of a picker or a slider.
pub fn Pattern.detent(name: Str, strength: Percent = 40) -> Pattern {
  Pattern {
    name,
    kind: :tick(30ms),
    priority: 10,
    max_delay: 30ms,
    steps: [Step.on(strength, 8ms)],
  }
}

// A firm tick for a button or a switch.
pub fn Pattern.click(name: Str, strength: Percent = 80) -> Pattern {
  Pattern {
    name,
    kind: :tick(30ms),
    priority: 20,
    max_delay: 50ms,
    steps: [Step.on(strength, 15ms)],
  }
}

pub fn Pattern.texture(
  name: Str,
  steps: [Step],
  length: Length,
  priority: Int = 0,
  fade: Fade = 0s,
) -> Pattern {
  Pattern { name, kind: :texture(length), priority, max_delay: 100ms, steps, fade }
}

pub fn Pattern.alert(name: Str, steps: [Step], priority: Int = 100) -> Pattern {
  Pattern { name, kind: :alert, priority, max_delay: 2s, steps }
}

pub fn Pattern.ring(
  name: Str,
  steps: [Step],
  period: Length,
  rounds: Rounds,
  priority: Int = 100,
) -> Pattern {
  Pattern { ..Pattern.alert(name, steps, priority), kind: :ring(period, rounds) }
}

// Returns how late a request for this pattern may start.
internal fn Pattern.allowed_delay(self) -> Duration {
  if @kind is :ring(period, _) { min(@max_delay, period / 2) } else { @max_delay }
}

// Returns the strength of its strongest step.
internal fn Pattern.strongest(self) -> Percent {
  @steps.map(step => step.strength).max() else panic("a pattern has a step")
}
