# Notes
README.md explains the terms. In these rules a round counts as an alert, and a fade as a texture. A
*throb* is a texture with a beat, such as a heartbeat, and a *repeat* is one pass through a texture's steps.

## What must always hold
1. The motor is never driven harder than it allows, and an on-off motor is only ever on or off.
2. The motor never runs longer than it may without a rest, however often the schedule is replaced
   or a texture is renewed. Every schedule ends with the motor off.
3. A tick is felt within its allowed delay, or not at all.
4. The silent gaps of an alert stay silent for as long as the alert plays.
5. Canceling everything turns the motor off at once, and nothing that was asked for comes back.
6. Nothing vanishes: whatever is asked for is played, or I'm told why it wasn't.
7. Lower feedback never cuts a warning or a round short, and holds it up for one rest at most. It only holds
   up a round for a rest that the motor needs, or by `min_gap` at a ring's start.
8. Only alerts use the alerts' reserve, and textures never use the ticks'. A tick waits for no rest if
   `tick_reserve` has room for it, and for all the ticks and alerts that play between the motor's last rest
   and it.
9. A ring keeps its beat until it ends or I cancel it. Whatever happens to one round, no other starts
   before it's due, or over half a `period` after. If it's alone on a motor that needs no extra rest, and its
   pulses end `min_gap` before the next round, each round starts when it's due.
10. A ring is never merged into one whose rounds have all been omitted.
11. A texture's silent steps stay silent, unless it's played at its mean strength, and its pulses and
    gaps keep the motor's minimums.
12. Renewing a texture never leaves a pulse too short to feel, unless the new request ends first, or
    its new priority hands the motor to another texture.
13. A texture that I change a little at a time feels like one unbroken texture, at the strength that I
    asked for. A throb that wavers by a point keeps its beat too, whether that's at random or regular, and
    even if none of its steps is silent. This has three exceptions:
    - It keeps going back and forth between its rhythm and its mean.
    - A step keeps going back and forth between silent and not.
    - The changes keep in step with the pulses, and it isn't a throb that wavers by a point.
14. On an on-off motor, a step that has room for a pulse and a gap at its strength gets its share of
    time, to within a millisecond, apart from what's lost to pauses. That's unless another step is so
    fine that the texture is played at its mean.
15. On an on-off motor, turning down the pulses of a throb never gives it more time on, apart from rounding
    to milliseconds. This doesn't outrank the other rules, so it has three exceptions:
    - A step reaches 0%, which can change whether the texture is played at its mean strength.
    - The motor's rests, since a weaker texture's gaps may be whole rests where a stronger one pauses.
    - One beat at a renewal that changes how many pulses a step has.
16. A canceled texture is never stronger than its steps, and is over within its `fade`, unless I ask for it
    again. With no `fade`, it stops at once.

## Other rules
### Times, cancels and omissions
- A mixer's time starts at 0. If every time given is a whole number of milliseconds, so is every time
  in a schedule.
- A step, a texture, `min_pulse` and `rest` are each from 1 ms to an hour long, and a `fade` is from 0 to an
  hour.
- A cancel takes effect at the call's `now`, whatever its event's time is. It doesn't apply to a request
  that's given after it, even one whose event is earlier. A `cancel_all` whose time has gone backward counts
  as made at the latest time that the mixer was given.
- An omission is final. A request that was dropped behind an alert doesn't come back if that alert is
  canceled, and an alert that was interrupted isn't played again.
- A pulse can be shorter than `min_pulse` only if, while it's playing, there's a cancel, other feedback
  takes over, a renewal ends, or a renewal's new priority hands the motor to another texture.

### Rests and reserves
- Between two rests, alerts may take the running time up to `max_run`, and ticks up to `max_run` less
  `alert_reserve`. A texture pauses for a rest once it reaches `max_run` less both reserves. A motor on which
  that leaves less than `min_pulse` is refused.
- A tick that's played in a texture's rest has the texture beneath it as usual, and the rest then has to
  begin again. So steady typing can keep a rumble paused.
- An alert whose `max_delay` is shorter than the motor's `rest` can be dropped while the motor rests.
  A silence at the start of a tick or an alert counts toward that rest.
- A tick or an alert that needs more running time than the motor has gets rests put into it. A gap grows
  into a rest if the pulse after it wouldn't fit, and a pulse that still doesn't is split by rests. That
  keeps pulses whole where it can, and isn't always the shortest way to play it.
- Ticks and textures between rounds use running time, so a round may have to wait for a rest, and be skipped
  if it can't.
- In the `alert_reserve` for a whole ring, count a pulse that's under `min_pulse` as that long, and add any
  other alerts that may play since the motor's last rest. Four rounds of two 100 ms pulses need 800 ms. One
  round's time on is only enough if the silence between two rounds is at least `rest` plus `min_gap`, since
  the motor then rests in each. A ring that's too long for any reserve needs spaces that long, or fewer rounds.

### Ticks and alerts
- A tick is merged into one of its name that started less than its spacing ago, or that ended less than
  `min_gap` ago. Alerts aren't merged.
- A tick whose `max_delay` is under `min_gap` can be dropped over a rumble, whatever the reserve. It waits for
  `min_gap` after a texture's pulse, since that silence is what makes it felt. So with a `min_gap` of 40 ms, a
  detent needs a `max_delay` of at least 40 ms.
- A tick or an alert doesn't start unless the motor can play all of it, and nothing lower is played
  while it waits, whether for a rest or for a space between rounds, even if the motor is idle. One that
  will find no space doesn't wait.

### A ring's rounds
- Each round is reported as a request for the ring's pattern, whose `at` is when it's due. A cancel has an
  omission for the round that's playing and for each one to come.
- A round that can't start within its `max_delay` and half a `period` is skipped. One that's late, skipped or
  interrupted doesn't change when the others are due, and isn't made up for.
- A round that's left out is in `skips` until its due time has passed, and plays after all if its way is
  cleared by then. After that, the next call has it in its `omissions`, with that call's `now` as its `at`.
  A round that's due exactly at a call's `now` isn't given up by that call, unless it's canceled.
- The silence after a round's last pulse ends `min_gap` before the next round is due, if it would have lasted
  longer, and the round ends with it. So a late round catches up. It gives that silence up even if the next
  round is skipped, and needs no space for that part.
- If a round's last pulse ends later than that, the round ends with that pulse, and holds up the next. One
  with no pulse keeps its length, and can hold it up too. Such delays add up: silence for 700 ms and then a
  pulse of 300 ms, every second, starts at 0, 1,010, 2,020 ms and so on, until a round is skipped.
- A round goes ahead of a tick, an alert or a round of its priority and its time if its ring was asked
  for first.

### The spaces between rounds
- A lower tick or alert only starts if it will end `min_gap` before the next round is due. Otherwise it waits
  for the first space that it fits in, or is dropped as `busy`. Those of equal or higher priority don't make
  way.
- It has to fit in a space with any rest that it needs first. So the one rest of rule 7 can make it miss a
  space, and then it waits for a higher ring's round too.
- A lower alert that's playing into a ring's later round is interrupted by the call that asks for the
  ring, even if the ring's first round can't be played.
- Textures play until `min_gap` before each round is due, and are `lowered` from then.
- Lower feedback makes way for a round that isn't due yet even if that's left out, since its way may be
  cleared. A round that's left out takes no time from its due time on.

### Asking for a ring again
- A ring lasts for `rounds` times its `period`. Another of its name is merged, whatever its steps are, if its
  event's time is before that end, however late it's mixed.
- A ring is forgotten when it's canceled, when all of its rounds have been omitted for any reason, or once it
  has been over for as long as it lasted. Asking again then starts a new one. A skip isn't an omission yet.
- A call applies its events before it plans, so it can merge a ring and also omit the last round of that
  name. The next request starts a new ring.

### Textures
- A texture's priority only counts against other textures. Ticks and alerts always go ahead of it.
- Among textures of equal priority, the one that began last is felt, and renewing one doesn't count as
  beginning. Of those that began at the same `now`, it's the one whose name sorts first.
- A texture keeps its place in time while it's paused, so a pause doesn't make it end later.
- A pulse doesn't start unless `min_pulse` of the request is left, even if that's then renewed.
- On a variable motor, a pulse or a gap that runs from a texture's last step into its first counts as
  one. But an opening pulse stands alone in the first repeat, so it's stretched to `min_pulse` in all.

### Strength on an on-off motor
- A texture's step of 1% to 99% has as many pulses as fit, each with its gap, at the step's strength and the
  motor's minimums. It starts with a pulse and ends with a gap. With a `min_gap` of 0, it has no more pulses
  than it has milliseconds of silence to part them.
- Its time on is rounded down to whole milliseconds once for the whole step, but not so far that its pulses
  would be under `min_pulse`. Its pulses and gaps are only fractions of a millisecond if its length or the
  motor's minimums call for that.
- A very short step can lose much of its share that way, and isn't played at its mean if it has room for a
  pulse and a gap. With minimums of 1 ms, 61% for 3 ms is on for 33% of the time. So a steady strength needs
  a long step.
- Its pulses may differ by 1 ms, and so may its gaps. The longer pulses are spread evenly from the first
  one on, and the longer gaps from the last one back. With minimums of 5 ms, 54% for 142 ms is on for
  76 ms, in pulses of 7, 6, 6, 7, 6, 6… ms and gaps of 5, 6, 5, 6… ms.
- If a step has no room for one pulse and one gap, and none is silent, the whole texture is played at its
  mean strength. So a point of strength can cost such a texture its beat. With minimums of 20 and 30 ms, 94%
  for 500 ms and then 30% for 300 ms has a beat, but at 95% it has none.
- A mean is rounded up to a whole percent, and played as one pulse and one gap that repeat. The pulse is
  rounded down to whole milliseconds, in the shortest cycle where that costs no more than 2 points. With
  minimums of 2 ms, 59% is on for 4 ms in every 7. Turning a mean up can cost it up to a point of time on.
- A texture with a silent step keeps its rhythm if each step lasts for `min_pulse`, or for `min_gap` if it's
  silent. Otherwise it's played at its mean.
- In that rhythm, a step with no room for a pulse and a gap is one pulse from its start, and then silence.
  The pulse is the strength's share of the step, rounded down to whole milliseconds, and at least `min_pulse`.
- A gap after that pulse is filled if it would be under `min_gap`, so the pulse runs on into the next one.
  With a `min_gap` of 30 ms, 80% for 100 ms is an 80 ms pulse before a silent step, and solid before any other.
  So a step that's shorter than `min_pulse` plus `min_gap` only gets weaker if a silent step follows it.

### Renewals
- A renewed texture lasts for the new request's length from then on, with the new request's steps.
- New steps carry on in the same step, and the same share of the way through its pulse or gap. Halfway
  through a gap of 980 ms that becomes 30 ms, there are 15 ms to go.
- If the number of steps differs, they all count as one step. The texture carries on in the pulse or
  the gap, whichever it was in, that's nearest to the same share of the way through them. One that runs
  from the last step into the first counts once. The same goes for steps that turn too fine for an
  on-off motor, or back.
- If a renewed step has no pulse or no gap to carry on in, because it has turned silent or solid, the
  texture goes on from the same share of the way through that step. But if it was in a gap of under
  `min_gap` after that step's pulse, it goes on from the end of the step.
- A one-step texture at 0% is in an endless gap, and on an on-off motor, one at 100% is in an endless
  pulse. It gets no further through that until its strength changes.
- A pulse that has begun lasts for `min_pulse` even if the new steps are silent, and a gap for `min_gap`. If
  the new priority hands the motor to another texture, that takes over at once.
- A changing texture can get off its beat by finishing a pulse or a gap. Later changes make that up, by
  up to a step's length, unless they wait for their step to end.
- On an on-off motor, a small change to one of several steps waits for that step to end, if it has begun. A
  small change is up to 4 points of strength and 4% of length, counting from the step as it's being played.
  A throb that keeps changing by more can turn ragged.
- A small change doesn't wait if that step or the next turns silent or back, or if the motor is in a pulse
  that began less than `min_pulse` before the step's end.
- The first two exceptions of rule 13 can cost a texture much of its strength, or add to it: the 94% and 95%
  above, in turn, are 4 points too strong. So keep a wavering step at 1% or more, and well to one side of
  having room for a pulse and a gap.
- The third puts the strength off, unless the changes wait for their step to end. That's because the same part
  of each cycle keeps getting the same strength, and whole milliseconds are kept. With minimums of 4 ms, a lone
  step of 49 ms that's 16% and 17% in turn, every 16 ms, is on for 22%. With minimums of 1 ms, a lone step of
  4 ms that climbs from 23% to 27% and starts over, a point every millisecond, is on for 40%.

### Fades
- A fade carries on the texture's rhythm for `fade` from the call's `now`, even past the texture's own length.
  That one schedule plays all of it.
- The canceled request is omitted as `canceled`. The fade is a request of its own for the same pattern, whose
  `at` is that `now`.
- A fade has ten equal parts, at 100%, 90% and so on down to 10% of each step's strength. That's rounded up to
  a whole percent before it's scaled to the motor. So 60% goes through 54%, 48% and so on down to 6%.
- The times at which one part gives way to the next are rounded down to whole milliseconds, counting from the
  cancel. So a fade of under 10 ms has parts that take no time, and starts below 100%. Its end isn't rounded.
- A fade keeps the place that its texture had among others. A texture that's paused or outranked fades all
  the same, and its fade keeps its place in time.
- A texture that just runs out has no fade, and one that ends exactly at the cancel's `now` has run out.
  Canceling everything starts no fade, and ends any that's under way.
- It's the latest request's `fade` that counts. On a tick, an alert or a ring, a `fade` is ignored.
- If a texture is canceled while it's finishing a pulse of the steps that it had before a renewal, what's
  left of that pulse is no stronger than its strongest new step.
- Asking again renews a fade at full strength, even for a pulse that has to be finished.
