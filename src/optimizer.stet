// Finds the cheapest speeds and charging, by dynamic programming over the battery's level.
//
// Working back from the day's end, it estimates what the rest of the day costs from a grid of
// levels at each call. Then it goes forward with exact levels, and takes the move that looks
// cheapest. Only the costs are estimates: every move stays inside the workable bands, so no plan is
// ever missed.
import ./band { Band }
import ./day { Day }
import ./feasibility { max_calls }
import ./margin { Limits, are_limits, keeps_margin, passes }
import ./outlook { Outlook, Sample, are_rising, levels_to_sample }
import ./plan { Plan, Proposal, is_sound }
import ./stage {
  CostPart, Move, Stage, admits_band, admits_start, are_stages, best_move, can_arrive_nearly_full,
  is_accepted, max_part, shortest_useful_charge, stages_of, weight_of_money,
}
import ./units { Joules, joules_per_kwh }

type GridSteps = Int where 1 <= it <= 1_000_000
const default_grid_steps = 1000
const max_refinements = 30

// The grid for dropping short charges has both even steps and finer ones around the plan.
const retry_grid_steps = 250
const retry_grid_fineness = 16

// Dropping short charges one at a time takes a search of the whole day for each. This limits the
// stages in all those searches, and so keeps a very long day to seconds.
const max_retried_stages = 2500

// In joules times price.
const one_ore = joules_per_kwh * 100

// The levels to sample at each stage: `steps` even steps through its band, and more around its
// center if it has one. Those are one joule apart at the center. Further out, a step is its
// distance from there, divided by `fineness`.
type Grid { steps: GridSteps = 1, centers: List<Joules> = [], fineness: GridSteps = 1 }

fn Grid.at(self, index: Size, band: Band) -> List<Int> {
  claim result.size < 1 << 44
  claim never panics

  width = band.high - band.low
  var levels = List.filled_by(@steps, i => band.low + width * i / @steps)
  center = @centers.get(index) else return levels
  levels.push(center)
  var offset = 1
  while offset < width {
    levels.extend([center - offset, center + offset])
    offset += max(offset / @fineness, 1)
  }

  levels
}

// The outlook covers the stage's band, and has at most three parts for each stage that's left.
spec fn is_outlook_at(stages: [Stage], index: Int, outlook: Outlook) -> Bool {
  0 <= index < stages.size <= max_calls
    and outlook.covers(stages[index].band.low)
    and outlook.covers(stages[index].band.high)
    and outlook.is_within(3 * max_part * (stages.size - index))
}

// Samples the cost of each target of a stage, with the rest of the day. The last stage has no
// `next` outlook.
fn outlook_at(
  day: Day,
  stages: [Stage],
  penalties: [CostPart],
  grid: Grid,
  index: Size,
  next: read Outlook?,
) -> Outlook {
  proved require are_stages(day, stages), index < stages.size == penalties.size
  proved require if next is some(after) { is_outlook_at(stages, index + 1, after) }
  claim is_outlook_at(stages, index, result)
  claim never panics

  band = stages[index].band
  levels = levels_to_sample(band, grid.at(index, band))
  var samples = List<Sample>()
  samples.reserve(levels.size)
  spec limit = 3 * max_part * (stages.size - index)
  for at, level in levels {
    invariant samples.size == at
    invariant every i, sample in samples {
      sample.level == levels[i] and -limit <= sample.cost <= limit
    }

    var cost: i128 = stages[index].cost_of_target(level)
    if next is some(after) {
      proof admits_band(day, stages, index, level)
      cost += best_move(day, stages[index + 1], after, level, penalties[index + 1]).cost_to_end
    }

    samples.push(Sample { level, cost })
  }

  Outlook(samples)
}

// Each move is allowed from where the one before it ends.
spec fn are_moves(day: Day, stages: [Stage], moves: [Move]) -> Bool {
  moves.size <= stages.size and every i, move in moves {
    stages[i].allows(day, if i == 0 { day.start_level } else { moves[i - 1].target }, move)
      and -3 * max_part <= move.cost <= 3 * max_part
  }
}

// Returns a move for each stage. `penalties` has what a short charge costs extra at each.
fn search(day: Day, stages: [Stage], penalties: [CostPart], grid: Grid) -> List<Move> {
  proved require are_stages(day, stages), penalties.size == stages.size
  claim result.size == stages.size and are_moves(day, stages, result)
  claim never panics

  // These run back from the day's end.
  var outlooks = List<Outlook>()
  for i in reverse 0..stages.size {
    invariant outlooks.size == stages.size - i
    invariant every j, outlook in outlooks { is_outlook_at(stages, stages.size - 1 - j, outlook) }

    outlook = outlook_at(day, stages, penalties, grid, i, outlooks.last())
    outlooks.push(outlook)
  }

  var moves = List<Move>()
  for i, stage in stages {
    invariant moves.size == i and are_moves(day, stages, moves)

    level = moves.last()?.target else day.start_level
    proof if i == 0 { admits_start(day, stages) } else { admits_band(day, stages, i - 1, level) }
    moves.push(best_move(day, stage, outlooks[stages.size - 1 - i], level, penalties[i]))
  }

  moves
}

fn total_cost(moves: [Move]) -> i128 {
  proved require moves.size <= max_calls
  proved require every move in moves { -3 * max_part <= move.cost <= 3 * max_part }
  claim never panics

  var total: i128 = 0
  for at, move in moves {
    invariant -3 * max_part * at <= total <= 3 * max_part * at

    total += move.cost
  }

  total
}

// This is `keeps_margin`, in terms of the stages.
spec fn passes_stages(day: Day, stages: [Stage], found: Plan) -> Bool {
  found.crossings.size < stages.size and every leg, crossing in found.crossings {
    next = stages[leg + 1]
    passes(day.heavy(next.kept_margin), leg, crossing.start.level, crossing.sailing, next.band.low)
  }
}

// The search on `grid` finds the shape of the plan, but leaves slivers of charge to be bought at
// the wrong quay. Searching again around the plan, for as long as that helps, gets rid of those.
fn best_plan(day: Day, stages: [Stage], penalties: [CostPart], grid: Grid) -> Plan {
  proved require are_stages(day, stages), penalties.size == stages.size
  claim is_sound(day, result) and passes_stages(day, stages, result)
  claim never panics

  var moves = search(day, stages, penalties, grid)
  for _ in 0..max_refinements {
    refined = search(day, stages, penalties, Grid { centers: moves.map(move => move.target) })
    if total_cost(refined) >= total_cost(moves) { break }
    moves = refined
  }

  plan_of(day, stages, moves)
}

fn plan_of(day: Day, stages: [Stage], moves: [Move]) -> Plan {
  proved require are_stages(day, stages), moves.size == stages.size, are_moves(day, stages, moves)
  claim is_sound(day, result) and passes_stages(day, stages, result)
  claim never panics

  proposal = Proposal {
    sailings: moves[1..].map(move => move.sailing),
    levels: moves.map(move => move.target),
  }

  prove every leg, sailing in proposal.sailings {
    next = stages[leg + 1]
    passes(day.heavy(next.kept_margin), leg, proposal.levels[leg], sailing, next.band.low)
      and plan.can_sail(day, leg, proposal.levels[leg], sailing, proposal.levels[leg + 1])
  } by {
    is_accepted(day, stages, leg + 1, moves[leg].target, moves[leg + 1])
  }

  // So the check can't refuse the proposal.
  prove plan.can_follow(day, proposal)
  plan.follow(day, proposal) else never
}

// The very cheapest plan that the search finds, which may have short charges.
fn least_cost_plan(day: Day, limits: Limits, steps: GridSteps) -> Plan {
  proved require are_limits(day, limits)
  claim is_sound(day, result) and keeps_margin(day, limits, result)
  claim never panics

  stages = stages_of(day, limits, may_waste: false)
  best_plan(day, stages, List.filled(stages.size, CostPart(0)), Grid { steps })
}

// The cheapest plan if a short charge counts for more than the whole allowance, except at the
// excused calls. Avoiding one mostly shifts only a little charge, so the grid is finest near the
// plan that has them.
fn penalized_plan(day: Day, stages: [Stage], cheapest: Plan, excused: [Size]) -> Plan {
  proved require are_stages(day, stages), is_sound(day, cheapest)
  claim is_sound(day, result) and passes_stages(day, stages, result)
  claim never panics

  penalty: CostPart = (2 * allowance(day, cheapest) + one_ore) * weight_of_money
  penalties: List<CostPart> =
    List.filled_by(stages.size, i => if excused.has(i) { 0 } else { penalty })
  centers = cheapest.stops.map(stop => stop.end.level)
  grid = Grid { steps: retry_grid_steps, centers, fineness: retry_grid_fineness }
  best_plan(day, stages, penalties, grid)
}

// The calls at which the plan has a short charge.
fn short_charges_of(found: Plan) -> List<Size> {
  claim every call in result { call < found.stops.size }
  claim result.size == found.stops.count(stop => 1 <= stop.charging <= 9)
  claim never panics

  var calls = List<Size>()
  for i, stop in found.stops {
    if 0 < stop.charging < shortest_useful_charge { calls.push(i) }
  }

  calls
}

// In joules times price.
fn bill(day: Day, found: Plan) -> i128 {
  proved require is_sound(day, found)
  claim result
    == range_list(0, found.stops.size).sum(i => found.stops[i].bought() * day.calls[i].price())

  // No day costs more than the strongest charger would, at the highest price, for all of it.
  claim 0 <= result <= 1_000_000_000_000_000 * 48 * 3600
  claim never panics

  var total: i128 = 0
  for i, stop in found.stops {
    invariant 0
      <= total
      <= if i == 0 { 0 } else { 1_000_000_000_000_000 * found.stops[i - 1].end.time }

    // A stop buys no more than the strongest charger gives.
    prove 0 <= stop.bought() <= 100_000_000 * (stop.end.time - stop.start.time)

    // It pays no more than the highest price.
    prove 0 <= stop.bought() * day.calls[i].price() <= stop.bought() * 10_000_000
    total += i128(stop.bought()) * day.calls[i].price()
  }

  total
}

// What it may cost to drop the short charges of the very cheapest plan.
fn allowance(day: Day, cheapest: Plan) -> i128 {
  proved require is_sound(day, cheapest)

  bill(day, cheapest) / 1000
}

// Drops all the short charges that the day can do without. If that's more than the allowance pays
// for, it drops them one at a time, from the shortest.
fn without_short_charges(day: Day, limits: Limits, cheapest: Plan) -> Plan {
  proved require are_limits(day, limits),
    is_sound(day, cheapest),
    keeps_margin(day, limits, cheapest)
  claim is_sound(day, result) and keeps_margin(day, limits, result)

  // It never adds more than 0.1% to the bill, and only changes the plan to get fewer short charges.
  claim bill(day, result) * 1000 <= bill(day, cheapest) * 1001
  claim result == cheapest or short_charges_of(result).size < short_charges_of(cheapest).size
  claim never panics

  calls = short_charges_of(cheapest).sorted_by(call => cheapest.stops[call].charging)
  if calls.is_empty() { return cheapest }

  stages = stages_of(day, limits, may_waste: can_arrive_nearly_full(day, limits.bands))
  budget = bill(day, cheapest) + allowance(day, cheapest)
  tidiest = penalized_plan(day, stages, cheapest, excused: [])
  if short_charges_of(tidiest).size >= calls.size { return cheapest }
  if bill(day, tidiest) <= budget { return tidiest }

  var best = cheapest
  for call in calls.first_items(max_retried_stages / stages.size) {
    left = short_charges_of(best)
    if left.size == 1 or not left.has(call) { continue }
    tidier = penalized_plan(day, stages, cheapest, excused: left.filter(other => other != call))
    if short_charges_of(tidier).size < left.size and bill(day, tidier) <= budget { best = tidier }
  }

  best
}

// Returns the cheapest plan that the search finds.
//
// Sailing times are whole seconds, so the very cheapest plan often plugs in for a second to save a
// few øre. No crew would do that, and so such charges are dropped if that costs at most 0.1% more.
pub fn cheapest_plan(day: Day, limits: Limits, steps: GridSteps = default_grid_steps) -> Plan {
  proved require are_limits(day, limits)

  // A workable day gets a plan.
  claim never panics
  claim terminates
  claim is_sound(day, result) and keeps_margin(day, limits, result)

  without_short_charges(day, limits, least_cost_plan(day, limits, steps))
}
