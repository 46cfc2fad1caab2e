// A lossless coder for many-band satellite images.

pub module

import ./plans
import ./planning/schedule

pub type Unfit = schedule.Unfit

pub type Schedule = schedule.Schedule

pub type Camera = plans.Camera
pub type BandCount = plans.BandCount
pub type ColumnCount = plans.ColumnCount
pub type Plan = plans.Plan
pub type BadPlan = plans.BadPlan
