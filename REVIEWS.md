# Reviews

## 2027-01-09, after fades
**No bug found.**

### What was tried
- The random tests in tests/, for six minutes, on motors with longer minimums and rests than they draw.
- 6,000 drags whose strengths and lengths change slowly, on both drives, with steady and jittery clocks.
  Each was within 3 points of the time on that its steps have when they don't change.
- 200,000 sessions of two textures with ever-changing steps, in milliseconds and in odd microseconds.
  No pulse or gap was too short, and whole milliseconds stayed whole.
- Ties and sizes. A call with 100,000 ticks or tied alerts takes 0.1 s. One with 20 rings of 1,000 rounds
  that crowd each other took 0.2 s at worst.
- The gaps that README.md and NOTES.md name, as below.

### For the owner to decide
Each of these could hurt a user, though it's documented or could be meant. Unless it says otherwise, the
motor and "call" are README.md's, the engine is 60% for a minute from 0, and times are in milliseconds.

1. **A rumble can cost a warning, or a whole call.** With a `max_run` of 10 s, a `rest` of 3 s and no
   reserve, which is the default, a default alert with 200 ms on is asked for at 9,900. It's dropped as
   `motor_not_ready`. With a `rest` of 5 s, all four rounds of "call" are skipped.
2. **A reserve that a round fits in, as README.md advises, doesn't protect the later rounds.** With a
   `max_run` of 10 s, a `rest` of 3 s and an `alert_reserve` of 300 ms, "call" is asked for at 9,700.
   Rounds two and three are skipped, and the last is 310 ms late. Without the engine, all are on time.
3. **A warning that's a ring of one round can be merged into one that was never felt.** It has a `period`
   of a minute, and is asked for on every frame from 100, during a higher alarm that ends at 4,000. The
   first request is dropped and the others are `merged`, so it's first felt at 60,100.
4. **An alert that fits in no space of a higher ring is lost.** One of 1.2 s at priority 50, asked for at
   400 during "call", is dropped as `busy`, and doesn't come back if the call is answered.
5. **A rumble costs ticks by default.** With no `tick_reserve`, a click at 700 is dropped. With a `min_gap`
   of 40 ms, so is a detent at 100.
6. **A preview doesn't treat past events as README.md says, or as `mix` does.** README.md says that each
   comes at its own time, but a click at 0 that's previewed at 100 is `too_late`. And at 10, given a cancel
   of "key" at 10 and then a click "key" at 5, `mix` plays the click, while `preview` says it's `canceled`.
7. **One short silence flattens a throb on an on-off motor.** With minimums of 20 ms and 30 ms, a heartbeat
   of 80% for 100, off for 25, 80% for 100 and off for 800 becomes a pulse every 125 ms, with no beat.
8. **A fade can be felt as a new buzz.** With a `fade` of 200, the engine is canceled at 710, in its rest.
   The motor stays off, and then comes on at 36% at 800.
9. **Some strengths are well off on a quick on-off motor.** README.md's and NOTES.md's figures are right:
   22% for 16 to 17%, 40% for 23 to 27%, and 33% for 61%.
10. **Long patterns are slow.** Previewing an hour's throb with five clicks a second takes 16 s, against
    0.03 s if the throb is renewed each second. On an on-off motor, a step of an hour takes 50 ms for each
    renewal, which is three frames, even if the texture lasts for 100 ms.
