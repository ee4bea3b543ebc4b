import ./pattern { Step }
import ./shape { adapt_texture }
import /tests/support/samples { crisp }

test "a lag is made up by at most a step's length" {
  (lag, kept) = each((12ms, 2ms), (1s, 20ms), (-1s, -20ms))
  ridges = adapt_texture([Step.on(60, 20ms), Step.off(10ms)], crisp)
  expect Playhead { since: 0s, lag }.mapped(ridges, ridges, crisp, 10ms).lag == kept
}
