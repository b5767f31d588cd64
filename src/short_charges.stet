// Drops a plan's short charges, which last under 10 seconds.
//
// Sailing times are whole seconds, so the very cheapest plan often plugs in for a second to save a
// few øre. No crew would do that, and so such charges are dropped if that costs at most 0.1% more.
// That's done by searching again, with a penalty on them.
import ./day { Day }
import ./margin { Limits, are_limits, keeps_margin }
import ./plan { Plan, is_sound }
import ./search { Grid, best_plan, passes_stages }
import ./stage {
  CostPart, Stage, are_stages, can_arrive_nearly_full, shortest_useful_charge, stages_of,
  weight_of_money,
}
import ./units { joules_per_kwh }

// The grid for dropping short charges has both even steps and finer ones around the plan.
const retry_grid_steps = 250
const retry_grid_fineness = 16

// Dropping short charges one at a time takes a search of the whole day for each. This limits the
// stages in all those searches, and so keeps a very long day to seconds.
const max_retried_stages = 2500

// In joules times price.
const one_ore = joules_per_kwh * 100

// The calls at which the plan has a short charge.
fn short_charges_of(found: Plan) -> List<Size> {
  claim every call in result { call < found.stops.size }
  claim result.size == found.stops.count(stop => 1 <= stop.charging <= 9)
  claim never panics

  var calls = List<Size>()
  for i, stop in found.stops {
    if 0 < stop.charging < shortest_useful_charge { calls.push(i) }
  }

  calls
}

// In joules times price.
fn bill(day: Day, found: Plan) -> i128 {
  proved require is_sound(day, found)
  claim result
    == range_list(0, found.stops.size).sum(i => found.stops[i].bought() * day.calls[i].price())

  // No day costs more than the strongest charger would, at the highest price, for all of it.
  claim 0 <= result <= 1_000_000_000_000_000 * 48 * 3600
  claim never panics

  var total: i128 = 0
  for i, stop in found.stops {
    invariant 0
      <= total
      <= if i == 0 { 0 } else { 1_000_000_000_000_000 * found.stops[i - 1].end.time }

    // A stop buys no more than the strongest charger gives.
    prove 0 <= stop.bought() <= 100_000_000 * (stop.end.time - stop.start.time)

    // It pays no more than the highest price.
    prove 0 <= stop.bought() * day.calls[i].price() <= stop.bought() * 10_000_000
    total += i128(stop.bought()) * day.calls[i].price()
  }

  total
}

// What it may cost to drop the short charges of the very cheapest plan.
fn allowance(day: Day, cheapest: Plan) -> i128 {
  proved require is_sound(day, cheapest)

  bill(day, cheapest) / 1000
}

// What the search counts a short charge as costing extra. It has to be over the allowance, so that
// any way around the charge that the day can afford looks cheaper. Twice that leaves room for the
// search's costs being estimates, and the øre keeps it above zero on a day of free power. It's not
// a ban, since the day may need the charge. The real bill is checked afterward.
fn penalty_of(day: Day, cheapest: Plan) -> CostPart {
  proved require is_sound(day, cheapest)
  claim never panics

  (2 * allowance(day, cheapest) + one_ore) * weight_of_money
}

// The cheapest plan if each short charge has that penalty, except at the excused calls. Avoiding
// one mostly shifts only a little charge, so the grid is finest near the plan that has them.
fn penalized_plan(day: Day, stages: [Stage], cheapest: Plan, excused: [Size]) -> Plan {
  proved require are_stages(day, stages), is_sound(day, cheapest)
  claim is_sound(day, result) and passes_stages(day, stages, result)
  claim never panics

  penalty = penalty_of(day, cheapest)
  penalties: List<CostPart> =
    List.filled_by(stages.size, i => if excused.has(i) { 0 } else { penalty })
  centers = cheapest.stops.map(stop => stop.end.level)
  grid = Grid { steps: retry_grid_steps, centers, fineness: retry_grid_fineness }
  best_plan(day, stages, penalties, grid)
}

// Drops all the short charges that the day can do without. If that's more than the allowance pays
// for, it drops them one at a time, from the shortest.
pub fn without_short_charges(day: Day, limits: Limits, cheapest: Plan) -> Plan {
  proved require are_limits(day, limits),
    is_sound(day, cheapest),
    keeps_margin(day, limits, cheapest)
  claim is_sound(day, result) and keeps_margin(day, limits, result)

  // It never adds more than 0.1% to the bill, and only changes the plan to get fewer short charges.
  claim bill(day, result) * 1000 <= bill(day, cheapest) * 1001
  claim result == cheapest or short_charges_of(result).size < short_charges_of(cheapest).size
  claim never panics

  calls = short_charges_of(cheapest).sorted_by(call => cheapest.stops[call].charging)
  if calls.is_empty() { return cheapest }

  stages = stages_of(day, limits, may_waste: can_arrive_nearly_full(day, limits.bands))
  budget = bill(day, cheapest) + allowance(day, cheapest)
  tidiest = penalized_plan(day, stages, cheapest, excused: [])
  if short_charges_of(tidiest).size >= calls.size { return cheapest }
  if bill(day, tidiest) <= budget { return tidiest }

  var best = cheapest
  for call in calls.first_items(max_retried_stages / stages.size) {
    left = short_charges_of(best)
    if left.size == 1 or not left.has(call) { continue }
    tidier = penalized_plan(day, stages, cheapest, excused: left.filter(other => other != call))
    if short_charges_of(tidier).size < left.size and bill(day, tidier) <= budget { best = tidier }
  }

  best
}
