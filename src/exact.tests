// An exact planner for days of a real ferry's size. It tries every sailing time and every level, in
// units of 100 kJ. On a day whose levels, powers and crossings all come to whole units, nothing is
// gained by stopping between two. Only a second that passes a taper can end between two units, and
// the planner rounds that one up, so no plan can cost less than what it finds. Like the model of
// tiny days, it calls none of the program's functions.
import random
import ./battery { Battery, Taper }
import ./day { Call, Charger, Day, Leg }
import ./model
import ./power_curve { Passage, Point, PowerCurve }
import ./samples { at, kwh, tiny_day }

pub const unit = 100_000
const impossible = 1 << 60

// Each knot adds a whole number of units a second.
const curve = PowerCurve {
  points: [
    Point { speed: 6_000, power: 2 * unit },
    Point { speed: 9_000, power: 5 * unit },
    Point { speed: 12_000, power: 11 * unit },
  ],
}

// A day in whole units. Its prices are often close, which is when short charges pay.
pub fn round_day(seed: u64, leg_count: Int) -> Day {
  var rng = random.new(seed), calls = List<Call>(), legs = List<Leg>()
  minutes = rng.between(8, 24)
  stay = rng.between(3, 8)
  spread = if rng.chance(0.7) { 10 } else { 200 }
  for i in 0..=leg_count {
    charger = Charger {
      power: rng.between(10, 30) * unit,
      price: 1_0000 + rng.between(0, spread) * 100,
      plugging: rng.below(3) * 30,
    }

    ends = at(1, (minutes + stay) * i)
    calls.push(Call {
      quay: "Quay",
      charger: if rng.chance(0.9) { charger } else { none },
      loading: 120,
      ends,
    })

    passage = Passage {
      distance: minutes * rng.between(22, 30) * 5,
      current: rng.between(-1, 1) * 1000,
    }

    if i > 0 { legs.push(Leg { passage, due: ends - stay * 60 }) }
  }

  percent = kwh(minutes * 40) / 100
  Day {
    ferry: none,
    battery: Battery {
      capacity: whole(100 * percent),
      tapers: [
        Taper { level: whole(80 * percent), limit: 6 * unit },
        Taper { level: whole(90 * percent), limit: 2 * unit },
      ],
    },
    curve,
    reserve: whole(20 * percent),
    start: at(0, 50),
    start_level: whole(rng.between(21, 90) * percent),
    end_level: whole(rng.between(0, 50) * percent),
    calls,
    legs,
  }
}

// A shuttle in whole units, whose cheap quay lacks a few seconds of charging for a round trip.
pub fn nearly_enough_shuttle(seed: u64, leg_count: Int) -> Day {
  var rng = random.new(seed), calls = List<Call>(), legs = List<Leg>()
  for i in 0..=leg_count {
    markup = if i % 2 == 0 { rng.between(0, 50) } else { rng.between(100, 600) }
    charger = Charger { power: 10 * unit, price: 1_0000 + markup, plugging: rng.between(4, 13) }
    calls.push(Call { quay: "Quay", charger, loading: 10, ends: 100 + i * 340 })
    if i > 0 {
      legs.push(Leg { passage: Passage { distance: 400, current: 0 }, due: i * 340 })
    }
  }

  Day {
    ferry: none,
    battery: Battery { capacity: rng.between(960, 1200) * unit, tapers: [] },
    curve,
    reserve: 100 * unit,
    start: 0,
    start_level: 100 * unit,
    end_level: 0,
    calls,
    legs,
  }
}

fn whole(joules: Int) -> Int { joules / unit * unit }

// By the seconds that it leaves at the call, the units that it takes to get there.
fn ways_to(day: Day, call: Size, step: Int) -> List<Int?> {
  ends = day.calls[call].ends
  departure = if call == 0 { day.start } else { day.calls[call - 1].ends }
  List.filled_by(ends - departure + 1, stay => {
    sailing = ends - stay - departure
    if stay < day.calls[call].loading { return none }
    if call == 0 {
      return if sailing == 0 { 0 } else { none }
    }

    if sailing == 0 or ends - stay > day.legs[call - 1].due { return none }
    joules = try model.energy(day, day.legs[call - 1], sailing)
    if joules % step != 0 { panic("the day isn't in whole units") }
    joules / step
  })
}

// By the seconds that it leaves at the next call, the fewest joules to leave with for the leg to
// pass when it's sailed heavy. That's above the capacity if no level will do.
fn needs_of(day: Day, margin: Int, leg: Size, goal: Int) -> List<Int> {
  ends = day.calls[leg + 1].ends
  List.filled_by(ends - day.calls[leg].ends, stay => {
    var low = 0, high = day.battery.capacity + 1
    while low < high and ends - stay <= day.legs[leg].due {
      middle = (low + high) / 2
      if model.passes_heavy(day, margin, leg, middle, ends - stay, goal) {
        high = middle
      } else {
        low = middle + 1
      }
    }

    high
  })
}

// What the day costs from each level before the way to a call, given what it costs from each level
// after the call. `after_short` applies instead after a charge of under 10 seconds.
fn costs_before(
  day: Day,
  call: Size,
  step: Int,
  needs: [Int],
  after: [Int],
  after_short: [Int],
) -> List<Int> {
  ways = ways_to(day, call, step)
  longest_stay = ways.find_last_where(way => way is not none) else 0
  charger = day.calls[call].charger else Charger { power: 1, price: 0, plugging: longest_stay }
  next = List.filled_by(
    after.size,
    level => model.one_second_later(day, charger.power, level * step).ceil_div(step),
  )
  ending_long = cheapest_within_a_second(next, charger.price, after)
  ending_short = cheapest_within_a_second(next, charger.price, after_short)

  var before = List.filled(after.size, impossible)
  lowest = if call == 0 and day.is_planned_again { 0 } else { day.reserve }
  for arrival in lowest / step..after.size {
    var level = arrival, least = after[arrival]
    for stay in 0..=longest_stay {
      if stay > charger.plugging {
        cost = if stay - charger.plugging < 10 { ending_short[level] } else { ending_long[level] }
        least = min(least, cost - arrival * charger.price)
        level = next[level]
      }

      if ways[stay] is some(used)
          and arrival + used < before.size
          and (needs.is_empty() or (arrival + used) * step >= needs[stay]) {
        before[arrival + used] = min(before[arrival + used], least)
      }
    }
  }

  before
}

// For each level, the least cost of unplugging during the next second, as if all of the battery's
// charge had been bought here.
fn cheapest_within_a_second(next: [Int], price: Int, after: [Int]) -> List<Int> {
  List.filled_by(after.size, level => {
    var least = impossible
    for target in level + 1..=next[level] { least = min(least, target * price + after[target]) }
    least
  })
}

// The least cost in joules times price. If `short_at` is given, only those calls may have a charge
// of under 10 seconds. What a margin needs isn't whole units. It's rounded up, so the cost may be
// over the least, unless `is_lenient` rounds it down, and then no plan can cost less.
pub fn least_cost(
  day: Day,
  short_at: [Size]? = none,
  step: Int = unit,
  margin: Int = 0,
  is_lenient: Bool = false,
) -> Int? {
  level_count = day.battery.capacity / step + 1
  ruled_out = List.filled(level_count, impossible)
  var costs =
    List.filled_by(level_count, level => if level * step < day.end_level { impossible } else { 0 })
  var goal: Int = max(day.end_level, day.reserve)
  for call in reverse 0..day.calls.size {
    var needs = List<Int>()
    if margin > 0 and call > 0 {
      needs = needs_of(day, margin, call - 1, goal)
      goal = try needs.min()
      if is_lenient { needs = needs.map(joules => joules / step * step) }
    }

    after_short = if short_at is some(calls) and not calls.has(call) { ruled_out } else { costs }
    costs = costs_before(day, call, step, needs, costs, after_short)
  }

  least = costs[day.start_level / step]
  if least < impossible / 2 { least * step } else { none }
}

test "joule by joule, it agrees with the planner for tiny days" (seed: u64) {
  day = tiny_day(seed)
  expect least_cost(day, step: 1) == if model.solve(day) is :cheapest(least) { least } else { none }
}
