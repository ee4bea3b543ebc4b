// Motors, patterns and helpers that several files of tests share.
import ./motor { Motor }
import ./pattern { Pattern, Step }
import ./schedule { Omission }
import ./track { Change }

// Its strengths are the patterns' own, which keeps the expected schedules easy to read.
pub const crisp = Motor {
  drive: :variable,
  min_pulse: 5ms,
  min_gap: 5ms,
  max_run: 500ms,
  rest: 100ms,
}

pub const buzzer = Motor {
  drive: :on_off,
  min_pulse: 20ms,
  min_gap: 20ms,
  max_run: 500ms,
  rest: 100ms,
}

pub const detent = Pattern.detent("detent")
pub const click = Pattern.click("click")

pub const warning =
  Pattern.alert("warning", [Step.on(70, 100ms), Step.off(50ms), Step.on(70, 100ms)])

// Writes changes as "milliseconds:strength".
pub fn show(changes: [Change]) -> Text {
  changes.map(change => "{change.at.ms()}:{change.strength}").join(" ")
}

pub fn reasons(omissions: [Omission]) -> Text {
  omissions.map(omission => "{omission.request.pattern.name}: {omission.reason}").join(", ")
}
