// One step of the search: sailing to a call, and charging there.
import ./band { Band, are_workable }
import ./battery { Battery }
import ./day {
  Call, Day, Pace, exact_extra, extra, extra_grows, is_thriftiest_first, reaches_no_less,
  without_waste,
}
import ./margin { Limits, are_limits, can_reach_heavy, has_usual_pace, passes }
import ./outlook { Outlook, max_cost }
import ./plan { can_sail, can_stop }
import ./units { Joules, Permille, Seconds }

// A charge that takes less than this is a short charge.
pub const shortest_useful_charge: Seconds = 10

// A cost is mostly money, as joules times price. The two smaller weights settle ties: first for
// using less energy, and then for keeping the battery fuller.
pub const weight_of_money: i128 = 1_000_000_000_000
const weight_of_energy_used: i128 = 100_000_000
const weight_of_charge_kept: i128 = 1_000

// A move's cost has up to three parts: `cost_of_arrival`, `cost_of_target` and the penalty for a
// short charge. No part is further from zero than `max_part`, and the proofs count them to show
// that a whole day's cost can't overflow.
const parts_without_penalty = 2
const parts_with_penalty = parts_without_penalty + 1
const max_part: i128 = 37_000_000_000_000_000_000_000_000_000_000
pub type CostPart = i128 where -max_part <= it <= max_part
pub const max_move_cost: i128 = parts_with_penalty * max_part

// A call, the ways to get there, and the levels that it may end with. If it may waste energy, the
// search also tries reaching a target by paces that use more than they need to.
pub data Stage {
  index: Size,
  paces: List<Pace>,
  call: Call,
  band: Band,
  kept_margin: Permille,
  may_waste: Bool,
}

// A stage buys the difference between its target and the level on arrival. So its cost splits into
// a part that depends only on the target, and one that depends only on the way there.
pub fn Stage.cost_of_target(self, target: Joules) -> CostPart {
  (weight_of_money * @call.price() - weight_of_charge_kept) * target
}

fn Stage.cost_of_arrival(self, used: Joules, arrival: Joules) -> CostPart {
  weight_of_energy_used * used - weight_of_money * @call.price() * arrival
}

// A sailing time and the level to charge to afterward, with what they cost by themselves and
// together with the rest of the day.
pub data Move { sailing: Seconds, arrival: Joules, target: Joules, cost: i128, cost_to_end: i128 }

// Beyond the outlook's, its costs are no larger than so many parts. This rules out overflow.
pub spec fn Move.has_parts(self, count: Int, outlook: Outlook) -> Bool {
  -count * max_part <= @cost <= count * max_part and every limit: i128 {
    if outlook.is_within(limit) {
      -limit - (count - 1) * max_part <= @cost_to_end <= limit + (count - 1) * max_part
    }
  }
}

// How long a move may charge for.
type Charging = any_time | no_time | useful_time

// The highest level that a short charge can reach.
fn short_charge_limit(battery: Battery, call: Call, arrival: Joules) -> Joules {
  charger = call.charger else return arrival
  battery.charged(arrival, charger.power, shortest_useful_charge - 1)
}

// The only way to the day's first call.
fn already_there(day: Day) -> Pace {
  Pace { sailing: 0, energy: 0, stay: day.calls[0].ends - day.start }
}

spec fn is_way_to(day: Day, call: Int, pace: Pace) -> Bool {
  if call == 0 {
    day.start <= day.calls[0].ends and pace == already_there(day)
  } else {
    day.is_pace(call - 1, pace)
  }
}

// Each of the paces is a way to the call, and no other way is better than them all.
spec fn are_ways_to(day: Day, call: Int, paces: [Pace]) -> Bool {
  is_thriftiest_first(paces)
    and every pace in paces { is_way_to(day, call, pace) and pace.energy >= 0 }
    and every other: Pace {
      if is_way_to(day, call, other) {
        any pace in paces { pace.energy <= other.energy and pace.stay >= other.stay }
      }
    }
}

fn ways_to(day: Day, call: Size, may_waste: Bool) -> List<Pace> {
  require call < day.calls.size, day.start <= day.calls[0].ends
  claim are_ways_to(day, call, result)
  claim never panics

  if call == 0 { return [already_there(day)] }
  paces = day.paces(call - 1)
  if may_waste { paces } else { without_waste(paces) }
}

// There's a stage for each call of a workable day.
pub spec fn are_stages(day: Day, stages: [Stage]) -> Bool {
  day.is_usual()
    and are_workable(day, stages.map(stage => stage.band))
    and every i, stage in stages {
      stage.index == i
        and stage.call == day.calls[i]
        and are_ways_to(day, i, stage.paces)
        and (i == 0
          or can_reach_heavy(day, stage.kept_margin, i - 1, stages[i - 1].band.low, stage.band.low))
    }
}

pub fn stages_of(day: Day, limits: Limits, may_waste: Bool) -> List<Stage> {
  proved require are_limits(day, limits)
  claim are_stages(day, result)
  claim every i, stage in result {
    stage.band == limits.bands[i] and stage.kept_margin == limits.kept_margin
  }

  claim never panics

  spec bands = limits.bands
  prove every i in 1..bands.size {
    can_reach_heavy(day, limits.kept_margin, i - 1, bands[i - 1].low, bands[i].low)
  } by {
    has_usual_pace(day, limits.kept_margin, i - 1, bands[i - 1].low, bands[i - 1].low, bands[i].low)
  }

  var stages = List<Stage>()
  for i, band in limits.bands {
    invariant stages.map(stage => stage.band) == limits.bands[..i]

    stages.push(Stage {
      index: i,
      paces: ways_to(day, i, may_waste),
      call: day.calls[i],
      band,
      kept_margin: limits.kept_margin,
      may_waste,
    })
  }

  stages
}

// The highest level that the stage can end with, if the pace is sailed heavy.
pub spec fn Stage.heavy_reach(self, day: Day, level: Int, pace: Pace) -> Int {
  day.reach(@index, level - exact_extra(pace.energy, @kept_margin), pace)
}

// From `level`, some pace gets into the stage's band, heavy or not, and none gets above it.
pub spec fn Stage.admits(self, day: Day, level: Int) -> Bool {
  level <= day.battery.capacity
    and @index < day.calls.size
    and @call == day.calls[@index]
    and is_thriftiest_first(@paces)
    and every pace in @paces {
      pace.energy >= 0 and day.reach(@index, level, pace) <= @band.high
    }
    and any pace in @paces {
      day.reach(@index, level, pace) >= @heavy_reach(day, level, pace) >= @band.low
    }
}

// The move takes one of the stage's paces from `level`, and charges into the band. It could get
// there after a heavy crossing too.
pub spec fn Stage.allows(self, day: Day, level: Int, move: Move) -> Bool {
  @band.low <= move.target <= @band.high
    and day.least_arrival(@index) <= move.arrival <= move.target <= day.battery.capacity
    and any pace in @paces {
      pace.sailing == move.sailing
        and move.arrival == level - pace.energy
        and move.target <= day.reach(@index, level, pace)
        and @band.low <= @heavy_reach(day, level, pace)
    }
}

pub proof fn admits_start(day: Day, stages: [Stage]) {
  require are_stages(day, stages)
  claim stages[0].admits(day, day.start_level)

  prove is_way_to(day, 0, already_there(day))
}

// The search can't strand the ferry: every level in a band leads into the next band.
pub proof fn admits_band(day: Day, stages: [Stage], leg: Size, level: Int) {
  require are_stages(day, stages), leg + 1 < stages.size
  require stages[leg].band.low <= level <= stages[leg].band.high
  claim stages[leg + 1].admits(day, level)

  (from, next) = (stages[leg].band, stages[leg + 1])
  prove next.index == leg + 1 and are_ways_to(day, leg + 1, next.paces)
  prove every pace in next.paces { day.reach(next.index, level, pace) <= next.band.high } by {
    reaches_no_less(day, next.index, level, pace, from.high, pace)
  }

  prove every other: Pace {
    every pace in next.paces {
      if pace.energy <= other.energy and pace.stay >= other.stay {
        next.heavy_reach(day, from.low, other)
          <= next.heavy_reach(day, level, pace)
          <= day.reach(next.index, level, pace)
      }
    }
  } by {
    (less, more) =
      (exact_extra(pace.energy, next.kept_margin), exact_extra(other.energy, next.kept_margin))

    // The thriftier pace is also the thriftier one when both are sailed heavy.
    extra_grows(pace.energy, next.kept_margin, other.energy, next.kept_margin)
    reaches_no_less(day, next.index, from.low - more, other, level - less, pace)
    reaches_no_less(day, next.index, level - less, pace, level, pace)
  }
}

// A move that a stage allows is one that the check of the plan will accept.
pub proof fn is_accepted(day: Day, stages: [Stage], index: Size, level: Int, move: Move) {
  require are_stages(day, stages), index < stages.size, stages[index].allows(day, level, move)
  claim if index == 0 {
    can_stop(day, 0, level, day.calls[0].ends - day.start, move.target)
  } else {
    can_sail(day, index - 1, level, move.sailing, move.target)
  }

  spec stage = stages[index]
  claim if index > 0 {
    passes(day.heavy(stage.kept_margin), index - 1, level, move.sailing, stage.band.low)
  }
}

// Using more energy only helps if it makes room for a longer charge. So it's not worth trying
// unless the ferry can arrive somewhere so full that a short charge fills the battery.
pub fn can_arrive_nearly_full(day: Day, bands: [Band]) -> Bool {
  proved require are_workable(day, bands)
  claim never panics

  for leg in 0..day.legs.size {
    thriftiest = day.paces(leg).first() else continue
    arrival = bands[leg].high - thriftiest.energy
    if arrival >= day.reserve
        and short_charge_limit(day.battery, day.calls[leg + 1], arrival) == day.battery.capacity {
      return true
    }
  }

  false
}

// Sailed heavy, the pace still arrives with the reserve, and in time to charge to the least level.
fn Stage.passes_heavy(self, day: Day, level: Joules, pace: Pace) -> Bool {
  require 0 <= pace.energy <= level <= day.battery.capacity
  proved require @index < day.calls.size, @call == day.calls[@index]
  claim result == (@heavy_reach(day, level, pace) >= @band.low)
  claim never panics

  arrival = level - pace.energy - extra(pace.energy, @kept_margin)
  arrival >= day.least_arrival(@index)
    and @call.fullest(day.battery, arrival, pace.stay) >= @band.low
}

// The cheapest way through a stage, for a ferry that sets out with `level`. The outlook has the
// cost of each target plus the rest of the day.
fn cheapest_move(
  day: Day,
  stage: Stage,
  outlook: Outlook,
  level: Joules,
  charging: Charging,
) -> Move? {
  proved require stage.admits(day, level),
    outlook.covers(stage.band.low),
    outlook.covers(stage.band.high)
  claim if charging is :any_time { result is not none }
  claim if result is some(move) {
    stage.allows(day, level, move) and move.has_parts(parts_without_penalty, outlook)
  }

  claim never panics

  least_arrival = day.least_arrival(stage.index)
  var best: Move? = none

  // The cheapest way to a target is the thriftiest pace that can reach it. So each pace only needs
  // to try the targets that the ones before it couldn't reach.
  var untried: Int = stage.band.low
  for at, pace in stage.paces {
    invariant untried >= stage.band.low
    invariant if best is none and charging is :any_time {
      untried == stage.band.low and every tried in stage.paces[..at] {
        min(day.reach(stage.index, level, tried), stage.heavy_reach(day, level, tried))
          < stage.band.low
      }
    }

    arrival = level - pace.energy
    if arrival < least_arrival or untried > stage.band.high { break }

    // Each pace costs more than the one before, so once one is hopeless the rest are too.
    getting_there = stage.cost_of_arrival(pace.energy, arrival)
    if best is some(rival) and rival.cost_to_end <= getting_there + outlook.least { break }

    fullest = if charging is :no_time {
      arrival
    } else {
      stage.call.fullest(day.battery, arrival, pace.stay)
    }

    if fullest < untried { continue }
    emptiest = if charging is :useful_time {
      short_charge_limit(day.battery, stage.call, arrival) + 1
    } else {
      arrival
    }

    if fullest < emptiest { continue }

    // With no margin, a pace that has come this far passes, so the time to ask is saved.
    if stage.kept_margin > 0 and not stage.passes_heavy(day, level, pace) { continue }

    target = outlook.cheapest(max(emptiest, untried), fullest)
    if not stage.may_waste { untried = fullest + 1 }
    cost_to_end = getting_there + target.cost
    if best is some(rival) and rival.cost_to_end <= cost_to_end { continue }
    cost = getting_there + stage.cost_of_target(target.level)
    best = Move { sailing: pace.sailing, arrival, target: target.level, cost, cost_to_end }
  }

  best
}

// The same, for any length of charge, but a short charge costs `penalty` more.
pub fn best_move(
  day: Day,
  stage: Stage,
  outlook: Outlook,
  level: Joules,
  penalty: CostPart,
) -> Move {
  proved require stage.admits(day, level),
    outlook.covers(stage.band.low),
    outlook.covers(stage.band.high)
  claim stage.allows(day, level, result) and result.has_parts(parts_with_penalty, outlook)
  claim never panics

  var best = cheapest_move(day, stage, outlook, level, :any_time) else never
  if penalty == 0
      or not (best.arrival
        < best.target
        <= short_charge_limit(day.battery, stage.call, best.arrival)) {
    return best
  }

  // This bounds the cost to the day's end, so the penalty can't make it overflow.
  prove outlook.is_within(max_cost)
  best.cost += penalty
  best.cost_to_end += penalty
  for charging in [Charging.no_time, :useful_time] {
    other = cheapest_move(day, stage, outlook, level, charging) else continue
    if other.cost_to_end < best.cost_to_end { best = other }
  }

  best
}
