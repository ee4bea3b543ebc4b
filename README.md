# haptics
This package decides what a vibration motor plays when an app asks for more than it can do at once. A
fast spin of a picker can ask for a hundred tiny ticks just as a warning needs to be felt. You describe
the motor, and say what happened and when. The package merges the crowded ticks, lowers any rumble
beneath the warning, adapts each pattern to the motor and drops what would come too late. It returns one
schedule of timed strengths, and a reason for all that it left out. It reads no clock and drives no
hardware.

There are four kinds of feedback:
- A **tick** is a brief tap, such as a button's click or a picker's detent.
- An **alert** is a pattern that has to be felt whole, such as a warning.
- A **ring** is an alert that's played again on a beat, such as an incoming call. Each time is a **round**.
- A **texture** repeats in the background, such as an engine's rumble or the feel of a drag.

## A first schedule
Make a program with `stet new buzz tool empty`, and in its folder run
`stet add PATH_TO_THIS_FOLDER local/haptics`. Put this in src/main.stet, and start it with
`stet run src/main.stet`.

```stet
import local/haptics { Event, Mixer, Motor, Pattern, Step }

const motor = Motor { drive: :variable, min_pulse: 5ms, min_gap: 10ms, max_run: 1s, rest: 100ms }

// A step is a strength, in percent, and a length.
const detent = Pattern.detent("detent")
const rumble = Pattern.texture("rumble", [Step.on(40, 50ms)], length: 400ms)
const warning = Pattern.alert("warning", [Step.on(70, 80ms), Step.off(60ms), Step.on(70, 80ms)])

fn main() {
  var mixer = Mixer.new(motor)
  events = [Event.play(rumble, at: 0ms), Event.play(detent, at: 2ms), Event.play(warning, at: 5ms)]
  schedule = mixer.mix(events, now: 5ms)

  for change in schedule.changes { Console.print("{change.at}: {change.strength}%") }
  for each in schedule.omissions { Console.print("{each.request.pattern.name}: {each.reason}") }
}
```
```text
5ms: 80%
85ms: 0%
145ms: 80%
225ms: 0%
235ms: 40%
405ms: 0%
detent: couldn't wait for warning
```

The warning plays first, with a quarter of the rumble beneath its pulses and nothing in its gap. Then the
rumble has the motor to itself. The detent would have been too late by then, so it's dropped.

For a larger example, run `stet run demo/main.stet` in this folder. It draws what two kinds of motor make
of a hundred detents, a rumble and a warning.

## Driving a motor
Keep one `Mixer` for each motor. Whenever something happens, call `mix` with the new events and the
time, such as `Clock.monotonic() - started`. Throw away what's left of the last schedule, and follow
the new one's `changes`. There's no need to call it in between, since every schedule runs to the end
and turns the motor off. The motor's limits hold as long as it follows the latest schedule.

| Call | What it does |
|-|-|
| `mix(events, now)` | It applies `Event.play`, `Event.cancel` and `Event.cancel_all` in the order given, and returns the new schedule. It fails, and changes nothing, if `now` goes backward or an event is later than `now`. |
| `cancel_all(now)` | It returns a schedule that turns the motor off now. It can't fail. |
| `preview(events, now)` | It returns what would happen from `now` on. Events at or before `now` are applied at `now` in the order given, just as `mix` does, and each later one at its own time. It doesn't change the mixer, so it's for looking at, and not for driving a motor that the mixer also drives. |

A *request* is a pattern that was asked for, with its time. A schedule says what became of each one.

| Field | What it holds |
|-|-|
| `changes` | These are the motor's times and strengths, in percent. The first is for `now`. |
| `plays` | These are the requests that are playing or planned, each with its start and end. |
| `omissions` | These are the requests that this call dropped or cut short. The reason is `too_late`, `merged`, `busy`, `motor_not_ready`, `interrupted`, `renewed` or `canceled`. |
| `pauses` | These are the stretches in which a texture is lowered or left out, each with its reason. |
| `skips` | These are the rounds that are left out for now, each with its reason. A preview has those of its last call. |

## Patterns
A pattern has a name, a kind, steps, a priority and a `max_delay`, which is how long after its event it
may still start. To change a default, write `Pattern { ..Pattern.click("key"), max_delay: 20ms }`.

| Made by | Kind | Priority | `max_delay` |
|-|-|-|-|
| `Pattern.texture(name, steps, length)` | `:texture(length)` | 0 | 100ms |
| `Pattern.detent(name)` | `:tick(30ms)` | 10 | 30ms |
| `Pattern.click(name)` | `:tick(30ms)` | 20 | 50ms |
| `Pattern.alert(name, steps)` | `:alert` | 100 | 2s |
| `Pattern.ring(name, steps, period, rounds)` | `:ring(period, rounds)` | 100 | 2s |

**Ticks and alerts** play one at a time. A higher priority interrupts a lower one, and the others wait for
up to their `max_delay`. A tick is merged into one of the same name that's waiting or playing, or that has
only just been played. The 30 ms in its kind is its spacing, which is the least time between two starts.

**Rings** have a `period` from 1 ms to an hour, and from 1 to 1,000 `rounds`. The first round is due at the
event's time, and each next one a `period` later. Each round is an alert of its own, as if it were asked for
when it's due, and one schedule plays them all. Lower feedback plays in the spaces between them. Put a
ring's silence at the end of its steps, which may then fill its `period`. A cancel ends a ring at once.
Asking again while it rings is harmless, since that request is merged. So a warning that's asked for on
every frame can be a ring of one round.

**Textures** get the time that's left, and only the highest is felt. Beneath the pulses of a tick or an
alert, a quarter of a texture's strength is added, and in their gaps it's silent. To change that share,
write `Mixer.new(motor, texture_share: 50)`. A texture stops dead when it's canceled, unless you give it a
`fade`, which is how long it takes to die away.

Each call plans a texture to its end. So for a drag or an engine, keep it short, and ask for it again while
it's wanted. That *renews* it without breaking its rhythm, and its steps may change each time, for example
to follow a finger's speed. Make each request last for at least the longest time between two renewals, plus
the motor's `min_pulse`. With frames of 16 ms and a `min_pulse` of 20 ms that's 36 ms, and 100 ms allows for
some late frames.

## Motors
| Field | What it means |
|-|-|
| `drive` | A `:variable` motor can run at any strength in its range, and an `:on_off` one only at `max_strength`. |
| `min_strength`, `max_strength` | Patterns are scaled into this range, which is 1 to 100 by default. |
| `min_pulse`, `min_gap` | Shorter pulses, and shorter silences between two pulses, are stretched to these. Each tick and alert also gets `min_gap` of silence on both sides. |
| `max_run`, `rest` | The motor may be on for `max_run` in all, and then has to be off for `rest` without a break. Shorter silences don't count as rest. |
| `alert_reserve` | Only alerts may use this part of `max_run`, which is 0 by default. |
| `tick_reserve` | Textures may not use this further part of `max_run`, which is 0 by default. |

A long rumble can use up the motor's running time, so that a warning or a click has to wait for a rest, or
is dropped. The two reserves prevent that. An alert that fits in `alert_reserve` needn't wait for the motor
to rest from ticks and textures. To protect a whole ring, make that reserve the time on of all its rounds.

On an on-off motor, ticks and alerts keep their rhythm, and a texture's strength becomes the share of the
time that the motor is on. A texture whose steps are too fine for that is played at its mean strength.

A motor or a pattern that makes no sense, such as one with no steps, panics where it's built.
[NOTES.md](NOTES.md) has the finer rules, such as how late a round may be and how times are rounded.

## What's proved
These rules hold for any motor, patterns and series of calls to `mix` and `cancel_all`. The proofs assume
that the motor follows the latest schedule, that there's enough memory, and that no time reaches the end of
a `Duration`'s range, some 36,000 years from the origin. Unless a rule says otherwise, each round counts as
an alert that's asked for when it's due. The rules are about when the motor is on, and about its limits.

**The calls**
- `mix`, `cancel_all` and `preview` always return, and never panic. They fail only for a wrong time.
- Each request that's new or unfinished is in the call's `plays`, `skips` or `omissions`, and so is each fade
  that the call starts. Apart from a new ring's later rounds, each is proved to be there just once.
- Whatever is played starts no sooner than its event, and no more than its `max_delay` after it. A
  texture counts as started even while it's paused.
- `cancel_all`, or a call whose last event is `Event.cancel_all`, leaves the motor off, with nothing left
  to play.
- A preview keeps the limits below on strength, running time and `min_gap`, counting the mixer's past, and
  ends with the motor off. Its plays start in time, and the ticks and alerts among them keep their gaps and
  pulses. It reports each request and each fade once, apart from the later rounds of a ring that it asks for.

**The motor**
- Every strength is 0 or within the motor's range, and an on-off motor only gets `max_strength`.
- The motor never runs for more than `max_run` without a whole rest, and no gap is shorter than
  `min_gap`, counting all that earlier schedules had it play. Every schedule ends with it off.
- Each pulse that a schedule starts is planned to last for `min_pulse`. A later call may cut it short.
- Outside ticks and alerts, it never runs past `max_run` less both reserves.
- It's only on in a pulse of a tick, an alert or the texture that's felt.

**Ticks and alerts**
- Adapting one keeps its steps in order. Each silent step stays silent and gets no shorter, and each
  other step keeps all of its time on. Its first pulse comes as long after its start as designed.
- One that has started goes on as planned until it ends or is omitted, with the motor off in its gaps
  and on in its pulses.
- They play one at a time, in order of priority, except that a lower one may go first if it ends
  `min_gap` before a round is due. Among equals, one that has started goes on, and then the earlier event
  goes first.
- Each one that's played starts within a `rest` of the call, of the end of the one before, or of its due
  time if it's a round. That's unless a ring of higher priority has rounds to come.
- A warning of the kind `:alert`, which leaves out rings, starts within a `rest` of the call that asks for
  it. It plays to its end, whatever textures and lower feedback come before or after it. That's if its
  `max_delay` lets it wait that long, it isn't canceled, and there's no other tick, alert or round of its
  priority or higher.
- Ticks of one name keep their spacing, and none waits while another is waiting or playing. A tick is only
  merged into one of its name that's waiting, playing or was just played.
- One is only `interrupted` by a higher priority, and only dropped as `busy` for an equal or higher one.
  It's only dropped as `motor_not_ready` if it couldn't wait for its turn and then a `rest`, or a ring of
  higher priority has rounds to come.

**Rings**
- A ring is either merged, or each of its rounds is reported, with a due time that's on its beat.
- No round starts before it's due, or later than its `max_delay` or half its `period` allows.
- Of ticks, alerts and rounds, only a round that has a next one is ever planned to end early. It loses just
  silence after its last pulse, and none until `min_gap` before the next is due. So a ring's last round
  keeps all of its silence, and so does a ring of one round.
- If a schedule plays a round, any lower tick or alert ahead of it ends `min_gap` before it's due. From
  then until `min_gap` after it ends, a texture can only be felt beneath the pulses of ticks and alerts.
- A round isn't omitted until its due time has passed, unless it's canceled or its ring is merged.

**Textures**
- Outside ticks and alerts, none is felt while a higher one lasts. All of a texture's pulses are played,
  except in its `pauses`.
- A texture is silent while it's in a silent step, apart from up to `min_pulse` in which a renewal
  finishes a pulse. That leaves out one that's too fine for an on-off motor.
- Adapting a texture to an on-off motor gives each step that has room for a pulse and a gap its own
  length, and its share of that as time on, or under 1 ms less. Room counts in whole milliseconds. A
  texture that's played at its mean is instead on for that share of its cycle, or up to 2 points less.
- If the last schedule had a texture play a pulse for `min_pulse`, it still lasts that long after any
  renewals. That's unless the texture is canceled, ends sooner or is no longer the first in line, a tick
  or an alert is planned, or a ring has rounds to come.

**Fades**
- Once a texture is canceled, it's over within its `fade`, unless it's asked for again. It stops at once
  if it has no `fade`, or on an on-off motor.
- Otherwise, canceling its name starts a fade that lasts for all of `fade`, with the priority that it had,
  if the texture began before that call's `now`. Renewing doesn't count as beginning. Nothing else starts a
  fade, and canceling the name again doesn't restart or shorten one.
- The strength that's worked out for a fade is its part's share of the texture's, and never more than its
  strongest step.

mixing/promises.stet has what's claimed of each call, and mixing/laws.stet and proved.stet have what
follows from that. To check the proofs, run `stet prove --thorough`.

## What's only tested
These rules are tested by examples, and by random sessions on random motors. To run those, use
`stet test --thorough --scripts`.

- **Strength.** Tests check how strong each pulse is within the motor's range, for ticks, alerts, textures
  and fades alike. They also check which texture is beneath a tick or an alert, and how much it adds.
- **Ticks and alerts.** Apart from the warning above, only tests show that a tick, an alert or a round is
  played whenever it could be, and that the motor needed the rest for which one was dropped. They show that
  each starts as soon as it can, in the first space between rounds that it fits in. They also show that an
  alert, a whole ring or a tick that fits in its reserve waits for no rest.
- **Adapting.** Tests check that a pattern is left as it is if the motor can play it so, and how it's
  stretched or rested if not. On an on-off motor, they check how a step's time on is spread over its pulses,
  how long a mean's cycle is, what a step with no room for a pulse and a gap gets, and that a texture with
  silent steps gets no more time on as it's turned down.
- **Rings.** Tests check which rings are merged, and that a new ring's later rounds are reported just once.
  They check that a round is on time unless it has to wait, that it does give up its last silence for the
  next, and that a skip is final once its time has passed.
- **Textures.** Tests check which of two equal textures is felt, which step it's in, where its pulses fall
  and that it keeps having any. They check that its pauses are needed and give the right reason.
- **Renewals.** Tests check that a texture carries on unbroken with new steps, keeps its strength and its
  beat as it wavers, and finishes its pulse between rounds. NOTES.md has cases in which the strength is off.
- **Cancels and fades.** Tests check that a cancel ends just the requests that it names and that came
  before it. They check that the motor is given a fade's strength, that the rhythm carries on, and that
  asking again renews a fade at full strength.
- **Previews.** Tests check that a preview is what the same events give one call at a time. Its `min_pulse`,
  priorities, merging, textures, pauses and later rounds rest on that.
