// Finds the cheapest speeds and charging, by dynamic programming over the battery's level.
//
// Working back from the day's end, it estimates what the rest of the day costs from a grid of
// levels at each call. Then it goes forward with exact levels, and takes the move that looks
// cheapest. Only the costs are estimates: every move stays inside the workable bands, so no plan is
// ever missed.
import ./day { Call, Day, Pace }
import ./feasibility { Band, Obstacle }
import ./outlook { Outlook }
import ./plan { Plan, Proposal, Stop }
import ./units { Joules, Seconds }

type GridSteps = Int where it >= 1
const default_grid_steps = 1000
const max_refinements = 30
const shortest_useful_charge: Seconds = 10

// A cost is mostly money, as joules times price. The two smaller weights settle ties: first for
// using less energy, and then for keeping the battery fuller.
const weight_of_money: i128 = 1_000_000_000_000
const weight_of_energy_used: i128 = 100_000_000
const weight_of_charge_kept: i128 = 1_000

// A call, the ways to get there, and the levels that it may end with.
type Stage { paces: List<Pace>, call: Call, band: Band }

// A stage buys the difference between its target and the level on arrival. So its cost splits into
// a part that depends only on the target, and one that depends only on the way there.
fn Stage.cost_of_target(self, target: Joules) -> i128 {
  (weight_of_money * @call.price() - weight_of_charge_kept) * target
}

fn Stage.cost_of_arrival(self, pace: Pace, arrival: Joules) -> i128 {
  weight_of_energy_used * pace.energy - weight_of_money * @call.price() * arrival
}

// A sailing time and the level to charge to afterward, with what they cost by themselves and
// together with the rest of the day.
type Move { sailing: Seconds, target: Joules, cost: i128, cost_to_end: i128 }

fn stages_of(day: Day) -> List<Stage> {
  bands = feasibility.bands(day)
  already_there = Pace { sailing: 0, energy: 0, stay: day.calls[0].ends - day.start }
  List.filled_by(day.calls.size, i => Stage {
    paces: if i == 0 { [already_there] } else { day.paces(i - 1) },
    call: day.calls[i],
    band: bands[i],
  })
}

// The cheapest way through a stage, for a ferry that sets out with `level`. The outlook has the
// cost of each target plus the rest of the day.
fn best_move(day: Day, stage: Stage, outlook: Outlook, level: Joules) -> Move {
  var best: Move? = none

  // The cheapest way to a target is the thriftiest pace that can reach it. So each pace only needs
  // to try the targets that the ones before it couldn't reach.
  var untried: Int = stage.band.low
  for pace in stage.paces {
    arrival = level - pace.energy
    if arrival < day.reserve or untried > stage.band.high { break }

    // Each pace costs more than the one before, so once one is hopeless the rest are too.
    getting_there = stage.cost_of_arrival(pace, arrival)
    if best is some(rival) and rival.cost_to_end <= getting_there + outlook.least { break }

    fullest = stage.call.fullest(day.battery, arrival, pace.stay)
    if fullest < untried { continue }

    target = outlook.cheapest(max(arrival, untried), fullest)
    untried = fullest + 1
    cost_to_end = getting_there + target.cost
    if best is some(rival) and rival.cost_to_end <= cost_to_end { continue }
    cost = getting_there + stage.cost_of_target(target.level)
    best = Move { sailing: pace.sailing, target: target.level, cost, cost_to_end }
  }

  best else panic("every level in a band leads into the next band")
}

// Returns a move for each stage. `grid_at` gives the levels to sample, by the stage's index.
fn search(day: Day, stages: [Stage], grid_at: fn(Size) -> List<Int>) -> List<Move> {
  var outlooks = Deque<Outlook>()
  for i, stage in reverse stages {
    outlook = Outlook(stage.band, grid_at(i), level => {
      next = outlooks.first() else return stage.cost_of_target(level)
      stage.cost_of_target(level) + best_move(day, stages[i + 1], next, level).cost_to_end
    })

    outlooks.push_front(outlook)
  }

  var moves = List<Move>()
  for i, stage in stages {
    moves.push(best_move(day, stage, outlooks[i], moves.last()?.target else day.start_level))
  }

  moves
}

fn even_grid(band: Band, steps: GridSteps) -> List<Int> {
  List.filled_by(steps, i => band.low + (band.high - band.low) * i / steps)
}

// A grid that's one joule fine at `center`, and twice as coarse with each step away from it.
fn grid_around(center: Joules, band: Band) -> List<Int> {
  var grid: List<Int> = [center], offset = 1
  while offset < band.high - band.low {
    grid.extend([center - offset, center + offset])
    offset *= 2
  }

  grid
}

// An even grid finds the shape of the plan, but leaves slivers of charge to be bought at the wrong
// quay. Searching again around the plan, for as long as that helps, gets rid of those.
fn propose(day: Day, steps: GridSteps) -> Proposal {
  stages = stages_of(day)
  var moves = search(day, stages, i => even_grid(stages[i].band, steps))
  for _ in 0..max_refinements {
    refined = search(day, stages, i => grid_around(moves[i].target, stages[i].band))
    if refined.sum(move => move.cost) >= moves.sum(move => move.cost) { break }
    moves = refined
  }

  Proposal {
    sailings: moves[1..].map(move => move.sailing),
    levels: moves.map(move => move.target),
  }
}

fn checked(day: Day, proposal: Proposal) -> Plan {
  claim plan.is_sound(day, result)

  plan.follow(day, proposal) else panic("the search proposed a plan that breaks a rule")
}

fn is_token_charge(stop: Stop) -> Bool { 0 < stop.charging < shortest_useful_charge }

// The same day without the chargers that the plan hardly uses, as far as it can do without them.
// The unused ones go too, or a token charge would just move to one of those.
fn without_token_chargers(day: Day, found: Plan) -> Day {
  var reduced = day
  for i, stop in found.stops {
    if stop.charging == 0 { reduced.calls[i].charger = none }
  }

  for i, stop in found.stops {
    if not is_token_charge(stop) { continue }
    charger = reduced.calls[i].charger.take()
    if not feasibility.is_workable(reduced) { reduced.calls[i].charger = charger }
  }

  reduced
}

// In joules times price.
fn bill(day: Day, found: Plan) -> i128 {
  var total: i128 = 0
  for i, stop in found.stops { total += i128(stop.bought()) * day.calls[i].price() }
  total
}

// Returns the cheapest plan that the search finds, or fails with the day's first obstacle.
//
// Sailing times are whole seconds, so the very cheapest plan often plugs in for a second to save a
// few øre. No crew would do that, and so such charges are dropped if that costs at most 0.1% more.
pub fn cheapest_plan(day: Day, steps: GridSteps = default_grid_steps) -> Plan {
  claim if succeeds { plan.is_sound(day, result) }
  claim if fails Obstacle { leg: blamed, .. } {
    every rival: Plan { not feasibility.gets_through(day, rival, blamed) }
  }

  claim if fails Obstacle { leg: blamed, .. } {
    blamed < day.legs.size
      and (blamed == 0 or any rival: Plan { feasibility.gets_through(day, rival, blamed - 1) })
  }

  cheapest = checked(day, propose(day, steps))
  if not cheapest.stops.any(is_token_charge) { return cheapest }

  proposal = propose(without_token_chargers(day, cheapest), steps) catch _ {
    panic("only chargers that the day can do without were taken away")
  }

  tidy = checked(day, proposal)
  if bill(day, tidy) * 1000 <= bill(day, cheapest) * 1001 { tidy } else { cheapest }
}
