// The motors and patterns that the examples use. A test that needs another says how it differs.
import haptics { Motor, Pattern, Step }

pub const linear = Motor {
  drive: :variable,
  min_pulse: 5ms,
  min_gap: 10ms,
  max_run: 1s,
  rest: 100ms,
  alert_reserve: 300ms,
}

// It runs for ten seconds before it has to rest, as the buzzer does.
pub const cool_linear = Motor { ..linear, max_run: 10s, alert_reserve: 0s }

pub const buzzer = Motor {
  drive: :on_off,
  min_pulse: 20ms,
  min_gap: 30ms,
  max_run: 10s,
  rest: 100ms,
}

// It soon has to rest, and keeps half of its running time for alerts.
pub const hot_buzzer = Motor { ..buzzer, max_run: 400ms, alert_reserve: 200ms }

// These two have no reserve, and their pulses and gaps have the same minimum, which keeps the
// expected schedules easy to read.
pub const crisp = Motor {
  drive: :variable,
  min_pulse: 5ms,
  min_gap: 5ms,
  max_run: 500ms,
  rest: 100ms,
}

pub const crisp_buzzer = Motor { ..crisp, drive: :on_off, min_pulse: 20ms, min_gap: 20ms }

pub const detent = Pattern.detent("detent")
pub const click = Pattern.click("click")

pub const warning =
  Pattern.alert("warning", [Step.on(70, 100ms), Step.off(50ms), Step.on(70, 100ms)])

pub const ringtone = Pattern.ring(
  "call",
  [Step.on(80, 100ms), Step.off(100ms), Step.on(80, 100ms)],
  period: 1s,
  rounds: 4,
)
