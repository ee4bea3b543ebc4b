// Times the calls of a drag beneath the longest ring there is. Each has to fit in a frame on
// average.
import haptics { Event, Mixer, Motor, Pattern, Step }

const linear = Motor {
  drive: :variable,
  min_pulse: 5ms,
  min_gap: 10ms,
  max_run: 1s,
  rest: 100ms,
  alert_reserve: 300ms,
}

const beat: List<Step> = [Step.on(80, 100ms), Step.off(100ms), Step.on(80, 100ms)]
const call = Pattern.ring("call", beat, period: 1s, rounds: 1000)
const drag = Pattern.texture("drag", [Step.on(40, 50ms)], length: 100ms)
const frame = 16ms
const frames = 600

fn main() -> u8 {
  var mixer = Mixer.new(linear)
  _ = mixer.mix([Event.play(call, at: 0s)], now: 0s)

  started = Clock.monotonic()
  for index in 0..frames {
    _ = mixer.mix([Event.play(drag, at: frame * index)], now: frame * index)
  }

  average = (Clock.monotonic() - started) / frames

  Console.print("A call takes {average} on average.")
  if average < frame { 0 } else { 1 }
}
