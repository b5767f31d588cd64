// A slow planner for tiny days, which tries every sailing time and every joule of charge. It calls
// none of the program's functions, so that it can't share their mistakes.
import ./day { Call, Day, Leg }

// A cost is joules times price.
pub type Verdict = cheapest(Int) | fails_on(Int)

// What a cost counts: the bill, each joule that's used, and each joule that a call ends with.
pub data Weights { bill: Int = 1, used: Int = 0, kept: Int = 0 }

pub fn heavy(usual: Int, margin: Int) -> Int { (usual * (1000 + margin) + 999) / 1000 }

pub fn energy(day: Day, leg: Leg, seconds: Int) -> Int? {
  speed = F64(leg.passage.distance * 3600) / F64(seconds) - F64(leg.passage.current)
  for i in 1..day.curve.points.size {
    (a, b) = (day.curve.points[i - 1], day.curve.points[i])
    if F64(a.speed) <= speed <= F64(b.speed) {
      slope = F64(b.power - a.power) / F64(b.speed - a.speed)
      power = F64(a.power) + slope * (speed - F64(a.speed))

      // The allowance is above a float's error at full size, and below the least true fraction.
      return heavy(try (power * F64(seconds) - 1e-5).ceil().to_int(), day.margin_in_force)
    }
  }

  none
}

pub fn one_second_later(day: Day, charger: Int, level: Int) -> Int {
  var next = level + charger, power = charger
  for taper in day.battery.tapers {
    // What the second would add above the taper shrinks with the power.
    knee = max(level, taper.level)
    slower = min(power, taper.limit)
    if next > knee { next = knee + (next - knee) * slower / power }
    power = slower
  }

  min(next, day.battery.capacity)
}

fn fullest(day: Day, call: Call, arrival: Int, level: Int) -> Int {
  charger = call.charger else return level
  var most = level
  for _ in arrival + charger.plugging..call.ends {
    most = one_second_later(day, charger.power, most)
  }

  most
}

// Whether a ferry that leaves on the leg with `level`, and arrives at `arrival` after a heavy
// crossing, has the reserve then, and could leave the next quay with `goal`.
pub fn passes_heavy(day: Day, margin: Int, leg: Size, level: Int, arrival: Int, goal: Int) -> Bool {
  next = day.calls[leg + 1]
  usual = energy(day, day.legs[leg], arrival - day.calls[leg].ends) else return false
  left = level - heavy(usual, margin)
  left >= day.reserve
    and arrival + next.loading <= next.ends
    and fullest(day, next, arrival, left) >= goal
}

// The lowest level to end each call with, if every later crossing is heavy. It's above the capacity
// if no level will do.
pub fn least_levels(day: Day, margin: Int) -> List<Int> {
  var least = List.filled(day.calls.size, Int(max(day.end_level, day.reserve)))
  for leg in reverse 0..day.legs.size {
    least[leg] = day.battery.capacity + 1
    for arrival in day.calls[leg].ends + 1..=day.legs[leg].due {
      while passes_heavy(day, margin, leg, least[leg] - 1, arrival, least[leg + 1]) {
        least[leg] -= 1
      }
    }
  }

  least
}

// Records the cost of each level that the ferry can leave with, unless a cheaper way is known.
fn stay(
  day: Day,
  call: Call,
  arrival: Int,
  level: Int,
  spent: Int,
  weights: Weights,
  edit costs: Map<Int, Int>,
) {
  if arrival + call.loading > call.ends { return }
  price = call.charger?.price else 0
  for target in level..=fullest(day, call, arrival, level) {
    cost = spent + (target - level) * price * weights.bill + target * weights.kept
    costs[target] = min(cost, costs.get(target) else cost)
  }
}

// With a margin, it only tries the legs that pass when they're sailed heavy.
pub fn solve(day: Day, weights: Weights = Weights {}, margin: Int = 0) -> Verdict {
  if day.start_level < day.reserve and not day.is_planned_again { return :fails_on(0) }
  least: List<Int> = if margin > 0 { least_levels(day, margin) } else { [] }
  var costs = Map<Int, Int>()
  stay(day, day.calls[0], day.start, day.start_level, 0, weights, edit costs)
  for i, leg in day.legs {
    var next = Map<Int, Int>()
    departure = day.calls[i].ends
    for arrival in departure + 1..=leg.due {
      used = energy(day, leg, arrival - departure) else continue
      for level, spent in costs {
        if level - used < day.reserve { continue }
        if margin > 0 and not passes_heavy(day, margin, i, level, arrival, least[i + 1]) {
          continue
        }

        stay(
          day,
          day.calls[i + 1],
          arrival,
          level - used,
          spent + used * weights.used,
          weights,
          edit next,
        )
      }
    }

    if next.is_empty() { return :fails_on(i) }
    costs = next
  }

  costs.retain((level, _) => level >= day.end_level)
  :cheapest(costs.values().min() else return :fails_on(day.legs.size - 1))
}
