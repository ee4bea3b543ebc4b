// Motors and helpers that several files of tests share.
import ./motor { Motor }
import ./track { Change }

// Its strengths are the patterns' own, which keeps the expected schedules easy to read.
pub const crisp = Motor {
  drive: :variable,
  min_pulse: 5ms,
  min_gap: 5ms,
  max_run: 500ms,
  rest: 100ms,
}

pub const buzzer = Motor {
  drive: :on_off,
  min_pulse: 20ms,
  min_gap: 20ms,
  max_run: 500ms,
  rest: 100ms,
}

// Writes changes as "milliseconds:strength".
pub fn show(changes: [Change]) -> Text {
  changes.map(change => "{change.at.ms()}:{change.strength}").join(" ")
}
