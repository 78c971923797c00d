// Integrates one long history on all cores, by the parareal method.

pub module

import ./engine/plan as plans

pub type Count = plans.Count

pub type Plan = plans.Plan
pub type PlanError = plans.PlanError
