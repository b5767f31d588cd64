// Finds the cheapest speeds and charging, by dynamic programming over the battery's level.
//
// Working back from the day's end, it estimates what the rest of the day costs from a grid of
// levels at each call. Then it goes forward with exact levels, and takes the move that looks
// cheapest. Only the costs are estimates: every move stays inside the workable bands, so no plan is
// ever missed.
import ./day { Day }
import ./feasibility { Band, Obstacle }
import ./outlook { Outlook }
import ./plan { Plan, Proposal }
import ./stage {
  Move, Stage, best_move, can_arrive_nearly_full, shortest_useful_charge, stages_of,
  weight_of_money,
}
import ./units { Joules, joules_per_kwh }

type GridSteps = Int where it >= 1
const default_grid_steps = 1000
const max_refinements = 30

// The grid for dropping token charges has both even steps and finer ones around the plan.
const token_grid_steps = 250
const token_grid_fineness = 16

// Dropping token charges one at a time takes a search of the whole day for each. This limits the
// stages in all those searches, and so keeps a very long day to seconds.
const max_retried_stages = 2500

// In joules times price.
const one_ore = joules_per_kwh * 100

// Returns a move for each stage. `grid_at` gives the levels to sample, by the stage's index.
fn search(
  day: Day,
  stages: [Stage],
  penalties: [i128],
  grid_at: fn(Size) -> List<Int>,
) -> List<Move> {
  var outlooks = Deque<Outlook>()
  for i, stage in reverse stages {
    outlook = Outlook(stage.band, grid_at(i), level => {
      next = outlooks.first() else return stage.cost_of_target(level)
      stage.cost_of_target(level)
        + best_move(day, stages[i + 1], next, level, penalties[i + 1]).cost_to_end
    })

    outlooks.push_front(outlook)
  }

  var moves = List<Move>()
  for i, stage in stages {
    moves.push(
      best_move(day, stage, outlooks[i], moves.last()?.target else day.start_level, penalties[i])
    )
  }

  moves
}

fn even_grid(band: Band, steps: GridSteps) -> List<Int> {
  List.filled_by(steps, i => band.low + (band.high - band.low) * i / steps)
}

// A grid that's one joule fine at `center`. Further out, a step is its distance from there,
// divided by `fineness`.
fn grid_around(center: Joules, band: Band, fineness: GridSteps) -> List<Int> {
  var grid: List<Int> = [center], offset = 1
  while offset < band.high - band.low {
    grid.extend([center - offset, center + offset])
    offset += max(offset / fineness, 1)
  }

  grid
}

// A first search finds the shape of the plan, but leaves slivers of charge to be bought at the
// wrong quay. Searching again around the plan, for as long as that helps, gets rid of those.
fn refine(day: Day, stages: [Stage], penalties: [i128], take moves: List<Move>) -> Plan {
  for _ in 0..max_refinements {
    refined = search(day, stages, penalties, i => grid_around(moves[i].target, stages[i].band, 1))
    if refined.sum(move => move.cost) >= moves.sum(move => move.cost) { break }
    moves = refined
  }

  checked(day, Proposal {
    sailings: moves[1..].map(move => move.sailing),
    levels: moves.map(move => move.target),
  })
}

// The very cheapest plan that the search finds, which may have token charges.
fn least_cost_plan(day: Day, bands: [Band], steps: GridSteps) -> Plan {
  stages = stages_of(day, bands, may_waste: false)
  penalties = List.filled(stages.size, i128(0))
  refine(
    day,
    stages,
    penalties,
    search(day, stages, penalties, i => even_grid(stages[i].band, steps)),
  )
}

// The cheapest plan if a token charge counts for more than the whole allowance, except at the
// excused calls. Avoiding one mostly shifts only a little charge, so the grid is finest near the
// plan that has them.
fn penalized_plan(day: Day, stages: [Stage], cheapest: Plan, excused: [Size]) -> Plan {
  penalty = (2 * allowance(day, cheapest) + one_ore) * weight_of_money
  penalties = List.filled_by(stages.size, i => if excused.has(i) { 0 } else { penalty })
  moves = search(day, stages, penalties, i => {
    band = stages[i].band
    grid_around(cheapest.stops[i].end.level, band, token_grid_fineness)
      + even_grid(band, token_grid_steps)
  })

  refine(day, stages, penalties, moves)
}

fn checked(day: Day, proposal: Proposal) -> Plan {
  claim plan.is_sound(day, result)

  plan.follow(day, proposal) else panic("the search proposed a plan that breaks a rule")
}

// The calls at which the plan has a token charge.
fn token_calls(found: Plan) -> List<Size> {
  var calls = List<Size>()
  for i, stop in found.stops {
    if 0 < stop.charging < shortest_useful_charge { calls.push(i) }
  }

  calls
}

// In joules times price.
fn bill(day: Day, found: Plan) -> i128 {
  var total: i128 = 0
  for i, stop in found.stops { total += i128(stop.bought()) * day.calls[i].price() }
  total
}

// What it may cost to drop the token charges of the very cheapest plan.
fn allowance(day: Day, cheapest: Plan) -> i128 { bill(day, cheapest) / 1000 }

// Drops all the token charges that the day can do without. If that's more than the allowance pays
// for, it drops them one at a time, from the shortest.
fn without_tokens(day: Day, bands: [Band], cheapest: Plan) -> Plan {
  tokens = token_calls(cheapest).sorted_by(call => cheapest.stops[call].charging)
  if tokens.is_empty() { return cheapest }

  stages = stages_of(day, bands, may_waste: can_arrive_nearly_full(day, bands))
  budget = bill(day, cheapest) + allowance(day, cheapest)
  tidiest = penalized_plan(day, stages, cheapest, excused: [])
  if token_calls(tidiest).size >= tokens.size { return cheapest }
  if bill(day, tidiest) <= budget { return tidiest }

  var best = cheapest
  for call in tokens.first_items(max_retried_stages / stages.size) {
    left = token_calls(best)
    if left.size == 1 or not left.has(call) { continue }
    tidier = penalized_plan(day, stages, cheapest, excused: left.filter(other => other != call))
    if token_calls(tidier).size < left.size and bill(day, tidier) <= budget { best = tidier }
  }

  best
}

// Returns the cheapest plan that the search finds, or fails with the day's first obstacle.
//
// Sailing times are whole seconds, so the very cheapest plan often plugs in for a second to save a
// few øre. No crew would do that, and so such charges are dropped if that costs at most 0.1% more.
pub fn cheapest_plan(day: Day, steps: GridSteps = default_grid_steps) -> Plan {
  claim if succeeds { plan.is_sound(day, result) }
  claim if fails Obstacle { leg: blamed, .. } {
    every rival: Plan { not feasibility.gets_through(day, rival, blamed) }
  }

  claim if fails Obstacle { leg: blamed, .. } {
    blamed < day.legs.size
      and (blamed == 0 or any rival: Plan { feasibility.gets_through(day, rival, blamed - 1) })
  }

  bands = feasibility.bands(day)
  without_tokens(day, bands, least_cost_plan(day, bands, steps))
}
