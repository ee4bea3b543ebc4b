import /tests/support/samples { crisp, crisp_buzzer }

test "levels are scaled into the motor's range" {
  motor = Motor { ..crisp, min_strength: 20, max_strength: 60 }
  expect [0, 1, 50, 100].map(level => motor.strength_for(level)) == [0, 20, 40, 60]
}

test "a motor with the full range plays each level as it is" {
  level = each(0..=100)
  expect crisp.strength_for(level) == level
}

test "an on-off motor has one strength" {
  motor = Motor { ..crisp_buzzer, max_strength: 70 }
  expect [0, 1, 50, 100].map(level => motor.strength_for(level)) == [0, 70, 70, 70]
}
