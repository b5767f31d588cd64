// One step of the search: sailing to a call, and charging there.
import ./battery { Battery }
import ./day { Call, Day, Pace, without_waste }
import ./feasibility { Band }
import ./outlook { Outlook }
import ./units { Joules, Seconds }

// A shorter charge than this is a token charge.
pub const shortest_useful_charge: Seconds = 10

// A cost is mostly money, as joules times price. The two smaller weights settle ties: first for
// using less energy, and then for keeping the battery fuller.
pub const weight_of_money: i128 = 1_000_000_000_000
const weight_of_energy_used: i128 = 100_000_000
const weight_of_charge_kept: i128 = 1_000

// A call, the ways to get there, and the levels that it may end with. If it may waste energy, the
// search also tries reaching a target by paces that use more than they need to.
pub data Stage { paces: List<Pace>, call: Call, band: Band, may_waste: Bool }

// A stage buys the difference between its target and the level on arrival. So its cost splits into
// a part that depends only on the target, and one that depends only on the way there.
pub fn Stage.cost_of_target(self, target: Joules) -> i128 {
  (weight_of_money * @call.price() - weight_of_charge_kept) * target
}

fn Stage.cost_of_arrival(self, pace: Pace, arrival: Joules) -> i128 {
  weight_of_energy_used * pace.energy - weight_of_money * @call.price() * arrival
}

// A sailing time and the level to charge to afterward, with what they cost by themselves and
// together with the rest of the day.
pub data Move { sailing: Seconds, arrival: Joules, target: Joules, cost: i128, cost_to_end: i128 }

// How long a move may charge for.
type Charging = any_time | no_time | useful_time

// The highest level that a token charge can reach.
fn token_limit(battery: Battery, call: Call, arrival: Joules) -> Joules {
  charger = call.charger else return arrival
  battery.charged(arrival, charger.power, shortest_useful_charge - 1)
}

pub fn stages_of(day: Day, bands: [Band], may_waste: Bool) -> List<Stage> {
  already_there = Pace { sailing: 0, energy: 0, stay: day.calls[0].ends - day.start }
  List.filled_by(day.calls.size, i => {
    paces: List<Pace> = if i == 0 { [already_there] } else { day.paces(i - 1) }
    Stage {
      paces: if may_waste { paces } else { without_waste(paces) },
      call: day.calls[i],
      band: bands[i],
      may_waste,
    }
  })
}

// Using more energy only helps if it makes room for a longer charge. So it's not worth trying
// unless the ferry can arrive somewhere so full that a token charge fills the battery.
pub fn can_arrive_nearly_full(day: Day, bands: [Band]) -> Bool {
  for leg in 0..day.legs.size {
    thriftiest = day.paces(leg).first() else continue
    arrival = bands[leg].high - thriftiest.energy
    if arrival >= day.reserve
        and token_limit(day.battery, day.calls[leg + 1], arrival) == day.battery.capacity {
      return true
    }
  }

  false
}

// The cheapest way through a stage, for a ferry that sets out with `level`. The outlook has the
// cost of each target plus the rest of the day.
fn cheapest_move(
  day: Day,
  stage: Stage,
  outlook: Outlook,
  level: Joules,
  charging: Charging,
) -> Move? {
  var best: Move? = none

  // The cheapest way to a target is the thriftiest pace that can reach it. So each pace only needs
  // to try the targets that the ones before it couldn't reach.
  var untried: Int = stage.band.low
  for pace in stage.paces {
    arrival = level - pace.energy
    if arrival < day.reserve or untried > stage.band.high { break }

    // Each pace costs more than the one before, so once one is hopeless the rest are too.
    getting_there = stage.cost_of_arrival(pace, arrival)
    if best is some(rival) and rival.cost_to_end <= getting_there + outlook.least { break }

    fullest = if charging is :no_time {
      arrival
    } else {
      stage.call.fullest(day.battery, arrival, pace.stay)
    }

    if fullest < untried { continue }
    emptiest = if charging is :useful_time {
      token_limit(day.battery, stage.call, arrival) + 1
    } else {
      arrival
    }

    if fullest < emptiest { continue }

    target = outlook.cheapest(max(emptiest, untried), fullest)
    if not stage.may_waste { untried = fullest + 1 }
    cost_to_end = getting_there + target.cost
    if best is some(rival) and rival.cost_to_end <= cost_to_end { continue }
    cost = getting_there + stage.cost_of_target(target.level)
    best = Move { sailing: pace.sailing, arrival, target: target.level, cost, cost_to_end }
  }

  best
}

// The same, for any length of charge, but a token charge costs `penalty` more.
pub fn best_move(day: Day, stage: Stage, outlook: Outlook, level: Joules, penalty: i128) -> Move {
  var best = cheapest_move(day, stage, outlook, level, :any_time)
    else panic("every level in a band leads into the next band")
  if penalty == 0
      or not (best.arrival < best.target <= token_limit(day.battery, stage.call, best.arrival)) {
    return best
  }

  best.cost += penalty
  best.cost_to_end += penalty
  for charging in [Charging.no_time, :useful_time] {
    other = cheapest_move(day, stage, outlook, level, charging) else continue
    if other.cost_to_end < best.cost_to_end { best = other }
  }

  best
}
