// Turns clicks, detents, textures and alerts into one schedule for a vibration motor.
//
// Describe the motor with a Motor and the feedback with Patterns, and give a Mixer each Event. It
// reads no clock and drives no hardware.

pub module

import ./mixing/mixer
import ./mixing/motor
import ./mixing/pattern
import ./mixing/schedule
import ./mixing/track

pub type Percent = motor.Percent
pub type Length = motor.Length
pub type Delay = motor.Delay
pub type Drive = motor.Drive
pub type Motor = motor.Motor

pub type Step = pattern.Step
pub type Rounds = pattern.Rounds
pub type Fade = pattern.Fade
pub type Kind = pattern.Kind
pub type Pattern = pattern.Pattern

pub type Action = schedule.Action
pub type Event = schedule.Event
pub type Mixer = mixer.Mixer
pub type TimeError = mixer.TimeError

pub type Schedule = schedule.Schedule
pub type Change = track.Change
pub type Request = schedule.Request
pub type Play = schedule.Play
pub type Pause = schedule.Pause
pub type PauseReason = schedule.PauseReason
pub type Omission = schedule.Omission
pub type Skip = schedule.Skip
pub type Reason = schedule.Reason
