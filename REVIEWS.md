# Reviews

## 2027-01-09, after fades
**No bug found.**

### What was tried
- The random tests in tests/, for six minutes, on motors with longer minimums and rests than they draw.
- 6,000 drags whose strengths and lengths change slowly, on both drives, with steady and jittery clocks.
  Each was within 3 points of the time on that its steps have when they don't change.
- 200,000 sessions of two textures with ever-changing steps, in milliseconds and in odd microseconds.
  No pulse or gap was too short, and whole milliseconds stayed whole.
- Ties and sizes. A call with 100,000 ticks or tied alerts takes 0.1 s. One with 20 rings of 1,000 rounds
  that crowd each other took 0.2 s at worst.
- The gaps that README.md and NOTES.md name, as below.

### For the owner to decide
Each of these could hurt a user, though it's documented or could be meant. Unless it says otherwise, the
motor and "call" are README.md's, the engine is 60% for a minute from 0, and times are in milliseconds.

1. **A rumble can cost a warning, or a whole call.** With a `max_run` of 10 s, a `rest` of 3 s and no
   reserve, which is the default, a default alert with 200 ms on is asked for at 9,900. It's dropped as
   `motor_not_ready`. With a `rest` of 5 s, all four rounds of "call" are skipped.
2. **A reserve that a round fits in, as README.md advises, doesn't protect the later rounds.** With a
   `max_run` of 10 s, a `rest` of 3 s and an `alert_reserve` of 300 ms, "call" is asked for at 9,700.
   Rounds two and three are skipped, and the last is 310 ms late. Without the engine, all are on time.
3. **A warning that's a ring of one round can be merged into one that was never felt.** It has a `period`
   of a minute, and is asked for on every frame from 100, during a higher alarm that ends at 4,000. The
   first request is dropped and the others are `merged`, so it's first felt at 60,100.
4. **An alert that fits in no space of a higher ring is lost.** One of 1.2 s at priority 50, asked for at
   400 during "call", is dropped as `busy`, and doesn't come back if the call is answered.
5. **A rumble costs ticks by default.** With no `tick_reserve`, a click at 700 is dropped. With a `min_gap`
   of 40 ms, so is a detent at 100.
6. **A preview doesn't treat past events as README.md says, or as `mix` does.** README.md says that each
   comes at its own time, but a click at 0 that's previewed at 100 is `too_late`. And at 10, given a cancel
   of "key" at 10 and then a click "key" at 5, `mix` plays the click, while `preview` says it's `canceled`.
7. **One short silence flattens a throb on an on-off motor.** With minimums of 20 ms and 30 ms, a heartbeat
   of 80% for 100, off for 25, 80% for 100 and off for 800 becomes a pulse every 125 ms, with no beat.
8. **A fade can be felt as a new buzz.** With a `fade` of 200, the engine is canceled at 710, in its rest.
   The motor stays off, and then comes on at 36% at 800.
9. **Some strengths are well off on a quick on-off motor.** README.md's and NOTES.md's figures are right:
   22% for 16 to 17%, 40% for 23 to 27%, and 33% for 61%.
10. **Long patterns are slow.** Previewing an hour's throb with five clicks a second takes 16 s, against
    0.03 s if the throb is renewed each second. On an on-off motor, a step of an hour takes 50 ms for each
    renewal, which is three frames, even if the texture lasts for 100 ms.

## 2027-01-09, a second look
**Two bugs found.** Times are in milliseconds. Unless it says otherwise, the motor is README.md's. The
buzzer is on-off, with a `min_pulse` of 20 ms, a `min_gap` of 30 ms and a `rest` of 100 ms.

### Bug 1: a ring whose steps fill its period drifts off its beat and loses rounds
**Input.** This is asked for at 0, with nothing else on the motor:
`Pattern.ring("call", [Step.on(80, 300ms), Step.off(700ms)], period: 1s, rounds: 60)`

**Right answer.** All 60 rounds play on the beat, as they do without the silent step. The steps fit the
period, and 700 ms of silence is more than a `min_gap` or a `rest`. NOTES.md's rule 15 says that a ring
keeps its beat, and README.md that a round that's late "doesn't move the others".

**What it did.** The rounds start at 0, 1,010, 2,020, 3,030 and so on, until one is 500 ms late. The
round due at 51,000 is skipped, as "couldn't wait for call".
- On the buzzer with a `max_run` of 400 ms, take 100 ms on and 100 ms off, with a `period` of 200. The
  rounds start at 0, 230, 460, 690 and 1,000, and every fifth is skipped.
- With `Step.off(690ms)` and 1,000 rounds, the ring alone is on time. Add a default alert of 200 ms at 500,
  and all 999 later rounds are 210 ms late.

README.md does give each alert `min_gap` of silence on both sides, and no round is over half a `period`
late. But it doesn't say that a round's own silence won't do for that gap, or that lateness adds up.

### Bug 2: a throb that wavers by one point can turn ragged, and too strong
**Input.** The buzzer has a `max_run` of 10 s. Every 16 ms from 0, for ten minutes, this is asked for:
`Pattern.texture("t", [Step.on(88 + rng.below(2), 500ms), Step.off(300ms)], length: 100ms)`
`rng` is `random.new(1)`.

**Right answer.** Each beat of 800 ms is on for about 440 to 445 ms, which is 55% to 56% of the time, as it
is at a steady 88% or 89%. Rule 9 promises one unbroken texture at the strength that's asked for. None of
its exceptions applies: no step turns silent, it's never played at its mean, and random changes don't keep
in step with the pulses. Wavering between 87% and 88%, or 89% and 90%, gives the right answer.

**What it did.** The first four beats are on for 594, 358, 550 and 578 ms. The longest silence is 563 ms,
against 355 ms when it's steady. It's on for 60% of the time, and for 59% to 61% with nine other seeds.
- Shorter throbs do it too. With 80% or 81% for 300 ms and silence for 300 ms, it's on for 44% in place
  of 40% to 41%. With 70% or 71% for 200 ms and silence for 200 ms, the first beats have 103 and 181 ms on,
  in place of 140 to 142.
- Regular changes, which rule 9 may excuse, are far worse. With k as the frame's number, `88 + k % 2` is on
  for 73% of the time, and `86 + k % 5` for 33%.

### What was tried
- The package from another program, by `stet add`: README.md's three samples, the demo, `stet release`, and
  ten ways of making a motor, a pattern or a mixer invalid after the fact, which were all refused.
- 700,000 random sessions, each with one thing changed: the clock's origin, an extra request that's dropped
  or canceled at once, a lowest texture, empty calls among several rings, or a variable motor's strengths.
  None changed what it shouldn't.
- 8,800 drags that waver at random, with several renewals in a call, detents and rests. One was over 4 points
  off, which led to bug 2.
- Five million frames on one mixer, with ever-new names. It stayed under 14 MB, and didn't slow down.
- Rings whose rounds fill their period, and the cases below.

### For the owner to decide
These follow on from the ten above. Each could hurt a user, though it's documented or could be meant.

11. **A repeated alert crowds out a different warning.** One of 200 ms that's asked for on 30 frames from 0
    plays 11 times. Another alert of the same priority, at 470, is dropped as `busy`.
12. **A silent texture silences a rumble, and so does its fade.** Over an engine, a drag of 0% with a `fade`
    of 2 s is asked for at 16 and canceled at 100. The motor stays off, and the engine is `outranked`.
13. **A texture that's renewed from 0% starts with a whole gap.** One step of 0% becomes 80% for 100 ms and
    silence for 900 ms at 16, and is first felt at 916. On the buzzer, one that becomes 3% is felt at 663.
14. **A request can be merged into one that isn't felt.** During an alert from 0 to 100, a detent at 105 is
    merged into one from 85, which a click at 106 then crowds out. A ring of one round with a `period` of a
    minute is `too_late` if it's mixed 3 s after its event, and asking again is then `merged`.
15. **An alert with soft steps, and no silent ones, loses its rhythm on an on-off motor.** 100%, 5% and 100%,
    for 80 ms each, is one buzz of 240 ms.
16. **Two more inputs are slow.** Beneath a ring of 1,000 rounds of 3,000 steps, such as a sampled ringtone,
    a click takes 94 ms to mix. A preview of textures that each have their own name, 60 ms apart, takes
    0.4 s for 20,000 and 16 s for 80,000.
