# haptics
Turns clicks, detents, textures and alerts into one schedule for a vibration motor. It merges crowded
ticks, lowers rumble beneath alerts, adapts patterns to the motor and drops what would come too late,
with a reason for each omission. It reads no clock and drives no hardware.

Add it to a program with `stet add PATH_TO_THIS_FOLDER local/haptics`.

```stet
import local/haptics { Event, Mixer, Motor, Pattern, Step }

const motor = Motor {
  drive: :variable,
  min_pulse: 5ms,
  min_gap: 10ms,
  max_run: 1s,
  rest: 100ms,
  alert_reserve: 300ms,
}

const detent = Pattern.detent("detent")
const rumble = Pattern.texture("rumble", [Step.on(40, 50ms)], length: 400ms)
const warning = Pattern.alert("warning", [Step.on(70, 80ms), Step.off(60ms), Step.on(70, 80ms)])

fn main() {
  var mixer = Mixer.new(motor)
  events = [Event.play(rumble, at: 0ms), Event.play(detent, at: 2ms), Event.play(warning, at: 5ms)]
  schedule = mixer.mix(events, now: 5ms)

  for change in schedule.changes { Console.print("{change.at}: {change.strength}%") }
  for each in schedule.omissions { Console.print("{each.request.pattern.name}: {each.reason}") }
}
```
```text
5ms: 80%
85ms: 0%
145ms: 80%
225ms: 0%
235ms: 40%
405ms: 0%
detent: couldn't wait for warning
```

demo/main.stet draws a hundred detents, a rumble and a warning on two kinds of motor. Build it with
`stet build demo/main.stet -o tmp/demo`.

## Driving a motor
Keep one `Mixer` for each motor. Whenever something happens, call `mix` with the new events and the
time, such as `Clock.monotonic() - started`. Throw away what's left of the last schedule, and follow
the new one's `changes`. There's no need to call it in between, since every schedule runs to the end
and turns the motor off. The limits hold as long as the motor follows the latest schedule.

| Call | What it does |
|-|-|
| `mix(events, now)` | Applies `Event.play`, `Event.cancel` and `Event.cancel_all` in the order given, and returns the new schedule. It fails, and changes nothing, if `now` goes backward or an event is later than `now`. |
| `cancel_all(now)` | Returns a schedule that turns the motor off now, with no fade. It can't fail. |
| `preview(events, now)` | Returns what would happen from `now` on. Events at or before `now` are applied at `now` in the order given, just as `mix` does, and each later one at its own time. It doesn't change the mixer, so it's for looking at, and not for driving a motor that the mixer also drives. |

| A schedule's | Holds |
|-|-|
| `changes` | Times and strengths, in percent. The first is for `now`. |
| `plays` | Each request that's playing or planned, with its start and end. |
| `pauses` | The stretches in which a texture is lowered or left out, and why. |
| `omissions` | The requests that were dropped or cut short in this call, and why: `too_late`, `merged`, `busy`, `motor_not_ready`, `interrupted`, `renewed` or `canceled`. |
| `skips` | The rounds of rings that are left out for now, and why. A preview has those of its last call. |

## Motors
| Field | Meaning |
|-|-|
| `drive` | `:variable` or `:on_off`. |
| `min_strength`, `max_strength` | Patterns are scaled into this range, which is 1 to 100 by default. An on-off motor runs at `max_strength`. |
| `min_pulse`, `min_gap` | Shorter pulses, and shorter silences between two pulses, are stretched to these. Each tick and alert also gets `min_gap` of silence on both sides. |
| `max_run`, `rest` | The motor may be on for `max_run` in all, and then has to be off for `rest` without a break. Shorter silences don't count as rest. |
| `alert_reserve` | The part of `max_run` that only alerts may use, 0 by default. An alert that fits in it needn't wait for the motor to rest from ticks and textures. |
| `tick_reserve` | A further part of `max_run` that textures may not use, 0 by default. A tick waits for no rest if this has room for it, and for all the ticks and alerts that have played since the motor's last rest. |

So between two rests, alerts may take the running time up to `max_run`, and ticks up to `max_run` less
`alert_reserve`. A texture pauses for a rest once it reaches `max_run` less both reserves, which has to
leave at least `min_pulse`. A tick that's played in that rest makes the rest begin again, so steady
typing can keep a rumble paused.

**A tick whose `max_delay` is under `min_gap` can be dropped over a rumble,** whatever the reserve. It
waits for `min_gap` after a texture's pulse, since that silence is what makes it felt. With a `min_gap`
of 40 ms, give a detent a `max_delay` of at least 40 ms, in place of its 30 ms.

A motor or a pattern that makes no sense, such as one with no steps, panics where it's built.

## Patterns
A pattern has a name, a kind, a priority, a `max_delay` and steps. To change a default, write
`Pattern { ..Pattern.click("key"), max_delay: 20ms }`.

| Made by | Kind | Priority | `max_delay` |
|-|-|-|-|
| `Pattern.texture(name, steps, length)` | `:texture(length)` | 0 | 100ms |
| `Pattern.detent(name)` | `:tick(30ms)` | 10 | 30ms |
| `Pattern.click(name)` | `:tick(30ms)` | 20 | 50ms |
| `Pattern.alert(name, steps)` | `:alert` | 100 | 2s |
| `Pattern.ring(name, steps, period, rounds)` | `:ring(period, rounds)` | 100 | 2s |

- **Ticks and alerts** play one at a time. A higher priority interrupts a lower one, and the others
  wait for up to their `max_delay`. A tick is merged into one of the same name that's waiting or
  playing, that started less than its spacing ago, or that ended less than `min_gap` ago.
- **Textures** repeat in the background, and only the highest is felt. Beneath the pulses of a tick or
  an alert, a quarter of a texture's strength is added (`Mixer.new(motor, texture_share: 25)`), and in
  their gaps it's silent. Each call plans a texture to its end, so for a drag or an engine, keep it
  short and ask for it again while it's wanted, as below. Give it a `fade` to have it die away when
  it's canceled.
- **On an on-off motor,** ticks and alerts keep their rhythm, and a texture's strength becomes the
  share of the time that the motor is on, as below.

## Rings
A ring is an alert that repeats on a beat, such as a call that rings until it's answered. It has a
`period` from 1 ms to an hour, and from 1 to 1,000 `rounds`. With the motor above:

```stet
const beat: List<Step> = [Step.on(80, 100ms), Step.off(100ms), Step.on(80, 100ms)]
const call = Pattern.ring("call", beat, period: 1s, rounds: 4)

fn main() {
  events = [
    Event.play(call, at: 0ms),
    Event.play(Pattern.click("key"), at: 500ms),
    Event.cancel("call", at: 2050ms),
  ]

  schedule = Mixer.new(motor).preview(events, now: 0ms)
  for play in schedule.plays { Console.print("{play.start}: {play.request.pattern.name}") }
  for each in schedule.omissions { Console.print("round at {each.request.at}: {each.reason}") }
}
```
```text
0s: call
500ms: key
1s: call
round at 2s: canceled
round at 3s: canceled
```

- **Each round is an alert of its own,** as if it were asked for when it's due. The first is due at the
  event's time, and each next one a `period` later. One schedule plays them all. Each is reported as a
  request for the ring's pattern, whose `at` is when it's due.
- **A round may be late by `max_delay` or half a `period`,** whichever is less, and is otherwise skipped.
  One that's late, skipped or interrupted doesn't change when the others are due, and isn't made up for.
- **Put a ring's silence at the end of its steps,** which may then fill its `period`. The silence after a
  round's last pulse ends `min_gap` before the next round is due, if it would have lasted longer, and the
  round ends with it. So a late round catches up. No pulse or other silence is shortened, and the last
  round keeps all of its silence.
- **A round's last pulse has to end `min_gap` before the next round is due.** If it ends later, the round
  ends with that pulse, and holds up the next. One with no pulse keeps its length, and can hold it up too.
  Such delays add up: silence for 700 ms and then a pulse of 300 ms, every second, starts at 0, 1,010,
  2,020 ms and so on, until a round is skipped.
- **Lower ticks and alerts make way.** One only starts if it will end `min_gap` before the next round is
  due. Otherwise it waits for the first space that it fits in, or is dropped as `busy`. Nothing lower
  than it is played while it waits. Those of equal or higher priority don't make way.
- **Textures play between the rounds,** until `min_gap` before each is due, and are `lowered` from then.
  They use running time, as ticks do, so a round may have to wait for a rest, and be skipped if it can't.
- **To protect a whole ring from that, give the motor an `alert_reserve` for the time on of all its rounds.**
  That's 800 ms for the call above. Count a pulse that's under `min_pulse` as that long, and add any other
  alerts that may play since the motor's last rest. One round's time on is only enough if the silence
  between two rounds is at least `rest` plus `min_gap`, since the motor then rests in each. A ring that's
  too long for any reserve needs spaces that long, or fewer rounds. Whatever the reserve, the first round
  may have to wait for `min_gap` after other feedback.
- **A round that's left out is in `skips` until its due time has passed,** and plays after all if its
  way is cleared by then. After that, the next call has it in its `omissions`.
- **Asking again is harmless.** A ring lasts for `rounds` times its `period`, and a ring of the same name
  in that time is `merged`, whatever its steps are. So a warning that's asked for on every frame can be
  a ring of one round.
- **A ring is over once every round of it has been omitted,** for any reason, and asking again starts a
  new one. So that warning is felt once its way is clear. A skip isn't an omission yet.
- **A cancel ends it at once,** with an omission for the round that's playing and each one to come. It
  can then be asked for afresh.

## Strength on an on-off motor
A texture's step of 1% to 99% has as many pulses as fit, each with its gap, at the step's strength and the
motor's minimums. It starts with a pulse and ends with a gap, and it's on for its strength's share of its
length, rounded down to whole milliseconds once for the whole step. A very short step can lose much of its
share that way, so give a steady strength a long step.

Its pulses may differ by 1 ms, and so may its gaps. The longer pulses are spread evenly from the first
one on, and the longer gaps from the last one back. With minimums of 5 ms, 54% for 142 ms is on for
76 ms, in pulses of 7, 6, 6, 7, 6, 6… ms and gaps of 5, 6, 5, 6… ms. With a `min_gap` of 0, a step has
no more pulses than it has milliseconds of silence to part them.

If a step has no room for one pulse and one gap, the whole texture is played at its mean strength, unless
it's a throb, as below. That's rounded up to a whole percent, and played as one pulse and one gap that
repeat. The pulse is rounded down to whole milliseconds, in the shortest cycle where that costs no more
than 2 points. With minimums of 2 ms, 59% is on for 4 ms in every 7.

## Throbs on an on-off motor
A texture with a silent step, such as a heartbeat, keeps its rhythm if each step lasts for `min_pulse`,
or for `min_gap` if it's silent. Otherwise it's played at its mean strength. If a step has no room for
even one pulse and one gap at its strength:
- It's one pulse from the start of the step, for the strength's share of the step, rounded down to
  whole milliseconds. The rest of the step is silent.
- That pulse lasts for at least `min_pulse`, so that a faint beat is still felt.
- **A gap that would be under `min_gap` is filled,** so the pulse runs on into the next one. With a
  `min_gap` of 30 ms, 80% for 100 ms is an 80 ms pulse before a silent step, and solid before any other.
  So a step that's shorter than `min_pulse` plus `min_gap` only gets weaker if a silent step follows it.

Turning a throb's pulses down, as far as 1%, gives a round of its steps no more time on, apart from
rounding to milliseconds. That doesn't count what's lost to the motor's rests, or the one beat in which
a renewal changes how many pulses a step has.

## Drags and engines
Asking for a texture again before it ends renews it, without breaking its rhythm. Its steps may change
each time, for example to follow a finger's speed.

**Make each request last for at least the longest time between two renewals, plus `min_pulse`.** With
frames of 16 ms and a `min_pulse` of 20 ms that's 36 ms, and 100 ms allows for some late frames. A pulse
doesn't start unless `min_pulse` of the request is left, so a shorter request loses pulses even if it's
then renewed.

- New steps carry on in the same step, and the same share of the way through its pulse or gap. Halfway
  through a gap of 980 ms that becomes 30 ms, there are 15 ms to go. So a small change is barely felt,
  and a large one doesn't wait for the old steps.
- **On an on-off motor, a small change to one of several steps waits for that step to end,** if it has
  begun. So a throb that wavers, at random or regularly, keeps its beat and its strength, even if none of
  its steps is silent. A small change is up to 4 points of strength and 4% of length, counting from the
  step as it's being played. A throb that keeps changing by more can turn ragged.
- **If the number of steps differs,** they all count as one step. The texture carries on in the pulse or
  the gap, whichever it was in, that's nearest to the same share of the way through them. One that runs
  from the last step into the first counts once. The same goes for steps that turn too fine for an
  on-off motor, or back.
- A pulse that has begun lasts for `min_pulse`, even if the new steps are silent, unless the new request
  ends sooner or its new priority hands the motor to another texture, which takes over at once. Gaps
  last for `min_gap`.

**Two kinds of change aren't small,** and a texture that keeps making them can lose much of its strength:
going back and forth between its rhythm and its mean on an on-off motor, and a step going back and forth
between silent and not. So keep a wavering step at 1% or more, and well to one side of having room for a
pulse and a gap.

**Changes that keep in step with the pulses can put the strength off,** unless they wait for their step to
end, as above. That's because the same part of each cycle keeps getting the same strength, and whole
milliseconds are kept. With minimums of 4 ms, a lone step of 49 ms that's 16% and 17% in turn, every 16 ms,
is on for 22%. With minimums of 1 ms, a lone step of 4 ms that climbs from 23% to 27% and starts over, a
point every millisecond, is on for 40%.

## Fades
A texture stops dead when it's canceled, unless it has a `fade`. That's from 0, the default, to an hour.
With the motor above:

```stet
const engine = Pattern.texture("engine", [Step.on(60, 200ms)], length: 5s, fade: 200ms)

fn main() {
  var mixer = Mixer.new(motor)
  _ = mixer.mix([Event.play(engine, at: 0ms)], now: 0ms)
  schedule = mixer.mix([Event.cancel("engine", at: 300ms)], now: 300ms)

  Console.print(schedule.changes.map(change => "{change.strength}%").join(" "))
  for each in schedule.omissions { Console.print("request at {each.request.at}: {each.reason}") }
  for play in schedule.plays { Console.print("request at {play.request.at}: until {play.end}") }
}
```
```text
60% 54% 48% 42% 36% 30% 24% 18% 12% 6% 0%
request at 0s: canceled
request at 300ms: until 500ms
```

- **When its name is canceled, it carries on in its rhythm** for `fade` from the call's `now`, even past
  its own length. That one schedule plays all of it.
- **A fade has ten equal parts,** at 100%, 90% and so on down to 10% of each step's strength. That's
  rounded up to a whole percent before it's scaled to the motor. The times at which one part gives way to
  the next are rounded down to whole milliseconds, counting from the cancel.
- **The request is omitted as `canceled`.** The fade is a request of its own for the same pattern, whose
  `at` is that `now`.
- **It's a texture like any other while it fades,** with the priority and the place that it had. Asking
  for it again renews it at full strength. Canceling its name again doesn't restart or shorten the fade.
- **There's no fade** for a texture that just runs out, or one that began at the cancel's own `now`.
  Renewing doesn't count as beginning. An on-off motor can't run more softly, so it ignores a `fade`.
- **Canceling everything still turns the motor off at once.** It starts no fade, and ends any that's
  under way.

## What's proved
This holds for any motor, patterns and series of calls to `mix` and `cancel_all`. It assumes that the
motor follows the latest schedule, that there's enough memory, and that no time reaches the end of a
`Duration`'s range, some 36,000 years from the origin. A `cancel_all` whose time has gone backward counts
as made at the latest time that the mixer was given. Unless a rule says otherwise, each round of a ring
counts as an alert that's asked for when it's due.

**These rules are about when the motor is on, and its limits.** How strong a pulse is within the motor's
range is only tested, for ticks, alerts, textures and fades alike.

**The calls**
- `mix`, `cancel_all` and `preview` always return, and never panic. They fail only for a wrong time.
- Nothing is lost: each request that's new or unfinished is in the call's `plays`, `skips` or `omissions`.
  It's there just once, and so is each fade that the call starts. For a new ring's later rounds, that
  they're there no more than once is only tested.
- Whatever is played starts no sooner than its event, and no more than its `max_delay` after it. A
  texture counts as started even while it's paused.
- `cancel_all`, or a call whose last event is `Event.cancel_all`, leaves the motor off, with nothing left
  to play.

**The motor**
- Every strength is 0 or within the motor's range, and an on-off motor only gets `max_strength`.
- The motor never runs for more than `max_run` without a whole rest, and no gap is shorter than
  `min_gap`, counting all that earlier schedules had it play. Every schedule ends with it off.
- Each pulse that a schedule starts is planned to last for `min_pulse`. A later call may cut it short.
- Outside ticks and alerts, it never runs past `max_run` less both reserves.
- The motor is only on in a pulse of a tick, an alert or the texture that's felt.

**Ticks and alerts**
- Adapting one keeps its steps in order. Each silent step stays silent and gets no shorter, and each
  other step keeps all of its time on. Its first pulse comes as long after its start as designed.
- Only a round is played for less than that length. It loses just silence after its last pulse, and none
  until `min_gap` before another round would be due.
- One that has started goes on as planned until it ends or is omitted, with the motor off in its gaps
  and on in its pulses.
- They play one at a time, in order of priority, except that a lower one may go first if it ends
  `min_gap` before a round is due. Among equals, one that has started goes on, and then the earlier event
  goes first.
- Each one that's played starts within a `rest` of the call, of the end of the one before, or of its due
  time if it's a round. That's unless a ring of higher priority has rounds to come.
- A warning of the kind `:alert` starts within a `rest` of the call that asks for it, and plays to its
  end, whatever textures and lower feedback come before or after it. That's if its `max_delay` lets it
  wait that long, it isn't canceled, and there's no other tick, alert or round of its priority or higher.
  **This doesn't cover a warning that's a ring,** even of one round, which can be merged or skipped.
- Ticks of one name keep their spacing, and none waits while another is waiting or playing.
- One is only `interrupted` by a higher priority, and only dropped as `busy` for an equal or higher one.
  A tick is only merged into one of its name that's waiting, playing or was just played.
- One is only dropped as `motor_not_ready` if it couldn't wait for its turn and then a `rest`, or a ring
  of higher priority has rounds to come. It isn't proved that the motor needed that rest. So apart from
  the warning above, **it's only tested that a tick, an alert or a round is played whenever it could be.**

**Rings**
- A ring is either merged, or each of its rounds is reported, with a due time that's on its beat.
- No round starts before it's due, or later than its `max_delay` or half its `period` allows.
- If a schedule plays a round, any lower tick or alert ahead of it ends `min_gap` before it's due. From
  then until `min_gap` after it ends, a texture can only be felt beneath the pulses of ticks and alerts.
- A round isn't omitted until its due time has passed, unless it's canceled or its ring is merged.

**Textures**
- Outside ticks and alerts, none is felt while a higher one lasts. All of a texture's pulses are played,
  except in its `pauses`. Where its pulses fall, and that it keeps having any, is only tested.
- A texture is silent while it's in a silent step, apart from up to `min_pulse` in which a renewal
  finishes a pulse. That leaves out one that's too fine for an on-off motor. Which step it's in at a
  given time is only tested.
- Adapting a texture to an on-off motor gives each step that has room for a pulse and a gap its own
  length, and its share of that as time on, or under 1 ms less. Room counts in whole milliseconds. A
  texture that's played at its mean is instead on for that share of its cycle, or up to 2 points less.
- If the last schedule had a texture play a pulse for `min_pulse`, it still lasts that long after any
  renewals. That's unless the texture is canceled, ends sooner or is no longer the first in line, a tick
  or an alert is planned, or a ring has rounds to come.

**Fades**
- Once a texture is canceled, it's over within its `fade`, unless it's asked for again. It stops at once
  if it has no `fade`, or on an on-off motor.
- Otherwise, canceling its name starts a fade that lasts for all of `fade`, with the priority that it had,
  if the texture began before that call's `now`. Nothing else starts a fade, and canceling the name again
  doesn't restart or shorten one. This leaves out a call that also asks for the texture or cancels
  everything. Renewing a texture doesn't count as beginning.
- The strength that's worked out for a fade is its part's share of the texture's, and never more than its
  strongest step. That the motor is given that strength, and that the rhythm carries on, is only tested.

**A preview** keeps the same limits on strength, running time and `min_gap`, counting the mixer's past,
and ends with the motor off. Its plays start in time, and the ticks and alerts among them keep their gaps
and pulses. It reports each request once, and each fade that it starts, though that's only tested for the
later rounds of a ring that it asks for.

mixing/promises.stet has what's claimed of each call, and mixing/laws.stet and proved.stet have what
follows from that.

## What isn't proved
That a motor or a pattern makes sense is checked at run time, where it's built.

Besides the gaps named above, these are only tested, by examples and by random sessions on random motors:
- Which texture is beneath a tick or an alert, and how much it adds.
- That a pattern is left as it is if the motor can play it so, and how it's stretched or rested if not.
- That a tick or an alert starts as soon as it can, in the first space between rounds that it fits in,
  and that a round is on time unless it has to wait. A plain model checks those for rings.
- That a round does give up its last silence for the next, and that a ring's last round doesn't.
- Which rings are merged, that a skip is final once its time has passed, and that a renewed texture
  finishes its pulse between rounds.
- That a cancel ends just the requests that it names and that came before it.
- That asking again renews a fade at full strength.
- Which of two equal textures is felt, and that a texture's pauses are needed and give the right reason.
- Where a texture carries on with new steps, so that it feels unbroken and keeps its strength, and a throb
  that wavers keeps its beat. "Drags and engines" has cases in which the strength is off.
- How a step's time on is spread over its pulses on an on-off motor, and how long a mean's cycle is.
- The share of a throb's step that has no room, and that a throb gets no more as it's turned down.
- That an alert, a whole ring or a tick that fits in its reserve waits for no rest.
- That a preview is what the same events give one call at a time. Its `min_pulse`, priorities, merging,
  textures and pauses rest on that.
