// What a vibration motor can do, as its developer describes it.

pub type Percent = Int where 0 <= it <= 100

// A schedule lists every change up to its end, so a length of "forever" would fill the memory.
pub type Length = Duration where 1ms <= it <= 1h

pub type Delay = Duration where it >= 0s

pub type Drive = variable | on_off

pub data Motor {
  drive: Drive,

  // Patterns are scaled into this range. An on-off motor always runs at max_strength.
  min_strength: Percent = 1,
  max_strength: Percent = 100,

  // The shortest pulse, and the shortest silence between two pulses, that can be felt.
  min_pulse: Length,
  min_gap: Delay,

  // The motor may be on for max_run in all, and then has to be off for rest without a break.
  max_run: Duration,
  rest: Length,

  // The part of max_run that only alerts may use, so that they needn't wait for a rest.
  alert_reserve: Delay = 0s,

  // A further part of max_run that textures may not use, so that a rumble doesn't hold up ticks.
  tick_reserve: Delay = 0s,
}
  where 1 <= min_strength <= max_strength, "min_strength has to be from 1 to max_strength",
    min_gap <= rest, "rest can't be shorter than min_gap",
    min_pulse <= max_run - alert_reserve - tick_reserve,
    "max_run has to fit a pulse besides alert_reserve and tick_reserve"

// Returns the strength at which this motor plays a level of a pattern.
internal fn Motor.strength_for(self, level: Percent) -> Percent {
  claim if level == 0 { result == 0 } else { @can_run_at(result) }

  if level == 0 { return 0 }
  match @drive {
    :variable => @min_strength + (@max_strength - @min_strength) * level / 100
    :on_off => @max_strength
  }
}

pub spec fn Motor.can_run_at(self, strength: Int) -> Bool {
  @min_strength <= strength <= @max_strength and (@drive is :variable or strength == @max_strength)
}
