# Notes

## What must always hold
1. The motor is never driven harder than it allows, and an on-off motor is only ever on or off.
2. The motor never runs longer than it may without a rest, however often the schedule is replaced
   or a texture is renewed. Every schedule ends with the motor off.
3. A tick is felt within its allowed delay, or not at all.
4. The silent gaps of an alert stay silent for as long as the alert plays.
5. Canceling everything turns the motor off at once, and nothing that was asked for comes back.
6. Nothing vanishes: whatever is asked for is played, or I'm told why it wasn't.
7. Ticks and rumble of lower priority never cut a warning short, and hold it up for one rest at most.
8. Renewing a texture never leaves a pulse too short to feel, unless the new request ends first, or
   its new priority hands the motor to another texture.
9. A texture that I change a little at a time feels like one unbroken texture, at the strength that I
   asked for. That doesn't cover one that keeps going back and forth between its rhythm and its mean,
   a step that keeps going back and forth between silent and not, or changes that keep in step with
   the pulses, apart from those of rule 21.
10. On an on-off motor, turning down the pulses of a throbbing texture never gives it more time on,
    apart from rounding to milliseconds. This doesn't outrank the other rules, so it has three exceptions:
    - A step reaches 0%, which can change whether the texture is played at its mean strength.
    - The motor's rests, since a weaker texture's gaps may be whole rests where a stronger one pauses.
    - One beat at a renewal that changes how many pulses a step has.
11. A texture's silent steps stay silent, unless it's played at its mean strength, and its pulses and
    gaps keep the motor's minimums.
12. Textures never use up the ticks' reserve. A tick waits for no rest if `tick_reserve` has room for
    it, and for all the ticks and alerts that play between the motor's last rest and it.
13. Only alerts use the alerts' reserve.
14. On an on-off motor, a step that has room for a pulse and a gap at its strength gets its share of
    time, to within a millisecond, apart from what's lost to pauses. That's unless another step is so
    fine that the texture is played at its mean.
15. A ring keeps its beat until it ends or I cancel it. Whatever happens to one round, no other starts
    before it's due, or over half a `period` after.
16. Lower feedback never cuts a round short, and only holds it up by `min_gap` at a ring's start, or for
    one rest that the motor needs.
17. A fading texture is never stronger than its steps, and is over within `fade` of the cancel, unless I
    ask for it again.
18. A cancel stops a texture at once if it has no fade.
19. A ring is never merged into one whose rounds have all been omitted.
20. A ring that's alone on a motor that needs no extra rest starts each round when it's due, if its pulses
    end `min_gap` before the next.
21. A throb that wavers by a point keeps its beat and its strength, whether that's at random or regular,
    and even if none of its steps is silent. The first two exceptions of rule 9 apply here too.

Rules 1 to 14 hold with rings too, and a round counts as an alert in them. A fade counts as a texture.

## Other rules
- An omission is final. A request that was dropped behind an alert doesn't come back if that alert is
  canceled, and an alert that was interrupted isn't played again. A skip isn't an omission yet.
- An alert whose `max_delay` is shorter than the motor's `rest` can be dropped while the motor rests.
  A silence at the start of a tick or an alert counts toward that rest.
- A texture pauses for a rest once the running time reaches `max_run` less both reserves. A tick that's
  played in that rest has the texture beneath it as usual, and the rest then has to begin again.
- A motor whose two reserves leave less than `min_pulse` of `max_run` is refused.
- A tick or an alert doesn't start unless the motor can play all of it, and nothing lower is played
  while it waits, whether for a rest or for a space between rounds, even if the motor is idle. One that
  will find no space doesn't wait.
- A lower alert that's playing into a ring's later round is interrupted by the call that asks for the
  ring, even if the ring's first round can't be played.
- A tick or an alert that needs more running time than the motor has gets rests put into it. A gap grows
  into a rest if the pulse after it wouldn't fit, and a pulse that still doesn't is split by rests. That
  keeps pulses whole where it can, and isn't always the shortest way to play it.
- Among ticks and alerts of equal priority, the earlier event goes first. Among textures, the one that
  began last is felt, and renewing one doesn't count as beginning. Of those that began at the same `now`,
  it's the one whose name sorts first.
- A texture's priority only counts against other textures. Ticks and alerts always go ahead of it.
- A texture keeps its place in time while it's paused, so a pause doesn't make it end later. A renewed
  one lasts for the new request's length from then on, with the new request's steps.
- On a variable motor, a pulse or a gap that runs from a texture's last step into its first counts as
  one. But an opening pulse stands alone in the first round, so it's stretched to `min_pulse` in all.
- A texture that's too fine for an on-off motor becomes a steady pulse, within 2 points of its mean
  strength. Turning that mean up can cost it up to a point of time on.
- A step's time on isn't rounded down so far that its pulses would be under `min_pulse`. Its pulses and
  gaps are only fractions of a millisecond if its length or the motor's minimums call for that.
- A very short step that has room for a pulse and a gap isn't played at its mean, however much of its
  share the millisecond of rule 14 is. With minimums of 1 ms, 61% for 3 ms is on for 33% of the time.
- A small change doesn't wait for its step to end if that step or the next turns silent or back, or if
  the motor is in a pulse that began less than `min_pulse` before that end.
- If a renewed step has no pulse or no gap to carry on in, because it has turned silent or solid, the
  texture goes on from the same share of the way through that step. But if it was in a gap of under
  `min_gap` after that step's pulse, it goes on from the end of the step.
- A one-step texture at 0% is in an endless gap, and on an on-off motor, one at 100% is in an endless
  pulse. It gets no further through that until its strength changes.
- A changing texture can get off its beat by finishing a pulse or a gap. Later changes make that up, by
  up to a step's length, unless they wait for their step to end.
- A pulse can be shorter than `min_pulse` only if, while it's playing, there's a cancel, other feedback
  takes over, a renewal ends, or a renewal's new priority hands the motor to another texture.
- A cancel takes effect at the call's `now`, whatever its event's time is. It doesn't apply to a request
  that's given after it, even one whose event is earlier.
- A texture that's paused or outranked fades all the same, and its fade keeps its place in time. One that
  ends exactly at the cancel's `now` has run out.
- It's the latest request's `fade` that counts. On a tick, an alert or a ring, a `fade` is ignored.
- A fade of under 10 ms has parts that take no time, so it starts below 100%. Its end isn't rounded.
- If a texture is canceled while it's finishing a pulse of the steps that it had before a renewal, what's
  left of that pulse is no stronger than its strongest new step. If a fade is renewed, a pulse that has
  to be finished goes back to full strength.
- Lower feedback makes way for a round that isn't due yet even if that's left out, since its way may be
  cleared. A round that's left out takes no time from its due time on.
- A tick or an alert has to fit in a space with any rest that it needs first. So the one rest of rules 7
  and 16 can make it miss a space, and then it waits for a higher ring's round too.
- A round gives up its last silence even if the next round is skipped, and needs no space for that part.
- A round that's due exactly at a call's `now` isn't given up by that call, unless it's canceled. The
  `at` of a round's omission is the `now` of the call that has it.
- A round goes ahead of a tick, an alert or a round of its priority and its time if its ring was asked
  for first.
- A ring is merged if its event's time is before the end of the last ring of its name, however late it's
  mixed. That ring is forgotten once it has been over for as long as it lasted, or as soon as all of its
  rounds have been omitted.
- A call applies its events before it plans, so it can merge a ring and also omit the last round of that
  name. The next request starts a new ring.
- A texture with no silent step loses its beat if a point of strength takes it to its mean. On an on-off
  motor with minimums of 20 and 30 ms, 94% for 500 ms and then 30% for 300 ms has a beat, but at 95% it has
  none. With the two in turn, it's 4 points too strong.
- A mixer's time starts at 0. If every time given is a whole number of milliseconds, so is every time
  in a schedule.
- A step, a texture, `min_pulse` and `rest` are each from 1 ms to an hour long.
