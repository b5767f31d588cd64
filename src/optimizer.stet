// Chooses the day's plan: the cheapest that the search finds, and then without its short charges.
import ./day { Day }
import ./margin { Limits, are_limits, keeps_margin }
import ./plan { Plan, is_sound }
import ./search { Grid, GridSteps, best_plan }
import ./short_charges { without_short_charges }
import ./stage { CostPart, stages_of }

const default_grid_steps = 1000

// The very cheapest plan that the search finds, which may have short charges.
fn least_cost_plan(day: Day, limits: Limits, steps: GridSteps) -> Plan {
  proved require are_limits(day, limits)
  claim is_sound(day, result) and keeps_margin(day, limits, result)
  claim never panics

  stages = stages_of(day, limits, may_waste: false)
  best_plan(day, stages, List.filled(stages.size, CostPart(0)), Grid { steps })
}

pub fn cheapest_plan(day: Day, limits: Limits, steps: GridSteps = default_grid_steps) -> Plan {
  proved require are_limits(day, limits)

  // A workable day gets a plan.
  claim never panics
  claim terminates
  claim is_sound(day, result) and keeps_margin(day, limits, result)

  without_short_charges(day, limits, least_cost_plan(day, limits, steps))
}
