# Notes

## Open questions
- **Which running-time limit is meant?** The brief names none. Here a motor may be on for `max_run`
  in all, and then has to be off for `rest` without a break. Shorter silences don't count as rest.
  A data sheet's duty cycle has to be put in those terms.
- **How can rumble be lowered beneath an alert, yet stay out of its gaps?** Here it's added at
  reduced strength to the alert's pulses, and is silent between them.

## What must always hold
1. The motor is never driven harder than it allows, and an on-off motor is only ever on or off.
2. The motor never runs longer than it may without a rest, however often the schedule is replaced.
   Every schedule ends with the motor off.
3. A tick is felt within its allowed delay, or not at all.
4. The silent gaps of an alert stay silent for as long as the alert plays.
5. Canceling everything turns the motor off at once, and nothing that was asked for comes back.
6. Nothing vanishes: whatever is asked for is played, or I'm told why it wasn't.
7. Ticks and rumble of lower priority can't crowd out a warning.
