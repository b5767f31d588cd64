import random
import ./day { Call, Charger, Leg }
import ./day_file
import ./exact
import ./feasibility { Obstacle }
import ./margin { limits_of }
import ./model
import ./power_curve { Passage }
import ./samples { at, kwh, round_trip, tiny_day, tiny_day_with_margin, tiny_rest }

fn cost(day: Day, found: Plan) -> Int {
  var total = 0
  for i, stop in found.stops {
    total += (stop.end.level - stop.start.level) * day.calls[i].price()
  }

  total
}

fn plan_for(day: Day, steps: GridSteps = default_grid_steps) -> Plan {
  cheapest_plan(day, limits_of(day), steps)
}

fn choices(day: Day) -> Proposal {
  found = plan_for(day)
  Proposal {
    sailings: found.crossings.map(crossing => crossing.sailing),
    levels: found.stops.map(stop => stop.end.level),
  }
}

test "the ferry sails slowly, and buys all that it needs at the cheap quay" {
  expect choices(round_trip())
    == Proposal { sailings: [1800, 1800], levels: [kwh(200), kwh(150), kwh(100)] }
}

test "it hurries just enough to have time to charge" {
  // Each minute saved on the way home uses 5 5/6 kWh, and brings in 10.
  var day = Day { ..round_trip(), reserve: kwh(50), end_level: kwh(245) }
  day.calls[1].charger = none
  expect choices(day) == Proposal { sailings: [1800, 1440], levels: [kwh(220), kwh(170), kwh(245)] }
}

test "it hurries to a cheap charger only if that pays for the extra energy" {
  // Hurrying home buys 10 kWh to gain 4 1/6, so it pays when the other quay costs over 2.40.
  var day = Day { ..round_trip(), reserve: kwh(50), end_level: kwh(245) }
  day.calls[1].charger = Charger { power: 600_000, price: 2_3000 }
  expect choices(day).sailings == [1800, 1800]
  day.calls[1].charger = Charger { power: 600_000, price: 2_5000 }
  expect choices(day).sailings == [1800, 1440]
}

test "it doesn't hurry to a charger that the taper holds back" {
  // Above the taper, a minute saved brings in less than it uses.
  var day = Day { ..round_trip(), start_level: kwh(500), end_level: kwh(430) }
  day.battery.tapers[0].level = kwh(200)
  day.calls[1].charger = Charger { power: 600_000, price: 100_0000 }
  expect choices(day) == Proposal { sailings: [1800, 1800], levels: [kwh(500), kwh(460), kwh(430)] }
}

test "at one price it charges early, and free power isn't wasted" {
  var day = round_trip()
  for edit call in day.calls { call.charger = Charger { power: 600_000, price: 1_0000 } }
  expect choices(day).levels == [kwh(200), kwh(150), kwh(100)]
  for edit call in day.calls { call.charger = Charger { power: 600_000, price: 0 } }
  expect choices(day) == Proposal { sailings: [1800, 1800], levels: [kwh(220), kwh(270), kwh(320)] }
}

// The cheap quays give all but 0.01 kWh, which the dear one could make up in a second.
fn nearly_enough() -> Day { Day { ..round_trip(), end_level: kwh(220) + 36_000 } }

test "it sails a second faster to avoid a short charge" {
  found = plan_for(nearly_enough())
  expect found.stops[1].charging == 0 and found.crossings[1].sailing == 1799
}

test "a short charge stays if the day needs it" {
  expect plan_for(Day { ..nearly_enough(), reserve: kwh(120) }).stops[1].charging == 1
}

test "a short charge stays if it saves more than 0.1%" {
  expect plan_for(Day { ..round_trip(), end_level: kwh(221) }).stops[1].charging == 6
}

test "a short charge that the day needs is made long enough to be useful" {
  day = day_file.parse("""
    battery 1000 kWh
    reserve 20%
    taper above 80% 600 kW
    speed 6 kn 170 kW
    speed 9 kn 400 kW
    speed 12 kn 960 kW
    charger A 2000 kW 1 kr/kWh plugging 60 s
    charger B 1200 kW 1 kr/kWh plugging 60 s
    start 05:50 26%
    leg A 06:00 B 06:22 3.1 nm current 0.6 kn loading 5 min price 1.01 kr/kWh
    leg B 06:30 A 06:52 3.1 nm current 0.6 kn loading 5 min price 1.10 kr/kWh
    leg A 07:00 B 07:22 3.1 nm current -0.1 kn loading 5 min price 1.06 kr/kWh
    end 07:22
    """)
  expect plan_for(day).stops.map(stop => stop.charging) == [537, 0, 10, 0]
}

fn short_charges(found: Plan) -> List<Size> {
  var calls = List<Size>()
  for i, stop in found.stops {
    if stop.charging is 1..=9 { calls.push(i) }
  }

  calls
}

// Expects that the plan costs at most 0.1% over the least, and that the exact planner can't do
// without any of its short charges for that. Returns how many it has.
fn check_short_charges(day: Day, found: Plan, step: Int = exact.unit) -> Int {
  margin = limits_of(day).kept_margin
  least = exact.least_cost(day, step: step, margin: margin) else panic("the day has a plan")
  budget = least + least / 1000
  expect least <= cost(day, found) <= budget

  kept = short_charges(found)
  for call in kept {
    without = exact.least_cost(day, kept.filter(other => other != call), step, margin)
    expect not (without is some(total) and total <= budget)
  }

  kept.size
}

test "on tiny days, no short charge stays that could be dropped" {
  // On 437 and 1185, the only way is to use more energy, and so make room for a longer charge.
  var kept = 0
  for seed in 0..1500 {
    day = tiny_day(u64(seed))
    found = plan_for(day) catch _ { continue }
    kept += check_short_charges(day, found, step: 1)
  }

  expect kept > 500
}

test "if it can't afford to drop every short charge, it drops those that it can" {
  set_time_limit(120s)
  var partly_dropped = 0
  for seed in 0..40 {
    day = exact.nearly_enough_shuttle(u64(seed), 12)
    before = short_charges(least_cost_plan(day, limits_of(day), default_grid_steps)).size
    if 0 < check_short_charges(day, plan_for(day)) < before { partly_dropped += 1 }
  }

  expect partly_dropped >= 5
}

test "at full size, no short charge stays that could be dropped" {
  set_time_limit(120s)
  first = each(0, 200, 400)
  for seed in first..first + 200 {
    day = exact.round_day(u64(seed), 3)
    found = plan_for(day) catch _ { continue }

    // The exact planner is slow, and has nothing to look for in a plan with no short charge.
    if not short_charges(found).is_empty() { _ = check_short_charges(day, found) }
  }
}

test "the cost is the least that trying every plan finds" {
  var workable = 0
  for seed in 0..3000 {
    day = tiny_day(u64(seed))
    match model.solve(day) {
      :fails_on(leg) => expect plan_for(day) fails Obstacle { leg, .. }
      :cheapest(least) => {
        expect cost(day, plan_for(day)) == least
        workable += 1
      }
    }
  }

  expect workable > 1000
}

test "planning again finds the least cost too, even from below the reserve" {
  var rescued = 0, stranded = 0
  for seed in 0..3000 {
    day = tiny_rest(u64(seed))
    is_low = day.start_level < day.reserve
    match model.solve(day) {
      :fails_on(failing) => {
        expect plan_for(day) fails Obstacle { leg, .. } and leg == failing
        if is_low { stranded += 1 }
      }
      :cheapest(least) => {
        expect cost(day, plan_for(day)) == least
        if is_low { rescued += 1 }
      }
    }
  }

  expect rescued > 100 and stranded > 100
}

test "with a margin, every leg passes when it's sailed heavy, at the least cost" {
  var dearer = 0
  for seed in 0..2000 {
    day = tiny_day_with_margin(u64(seed))
    limits = limits_of(day) catch _ { continue }
    found = cheapest_plan(day, limits)
    least = model.least_levels(day, limits.kept_margin)
    for leg, crossing in found.crossings {
      (level, arrival) = (crossing.start.level, crossing.end.time)
      expect model.passes_heavy(day, limits.kept_margin, leg, level, arrival, least[leg + 1])
    }

    paid = cost(day, least_cost_plan(day, limits, default_grid_steps))
    expect model.solve(day, margin: limits.kept_margin) == :cheapest(paid)
    if model.solve(day) != :cheapest(paid) { dearer += 1 }
    _ = check_short_charges(day, found, step: 1)
  }

  expect dearer > 100
}

test "of plans that cost the same, it uses the least energy, and then charges soonest" {
  // A tiny day uses and keeps under 10,000 joules, so each weight only settles the ties of the
  // last.
  weights = model.Weights { bill: 100_000_000, used: 10_000, kept: -1 }
  for seed in 0..1500 {
    day = tiny_day(u64(seed))
    :cheapest(least) = model.solve(day, weights) else continue
    found = least_cost_plan(day, limits_of(day), default_grid_steps)
    used = found.crossings.sum(crossing => crossing.start.level - crossing.end.level)
    kept = found.stops.sum(stop => stop.end.level)
    expect cost(day, found) * weights.bill + used * weights.used + kept * weights.kept == least
  }
}

test "even the coarsest grid finds a plan if there is one" (seed: u64) {
  day = tiny_day(seed)
  if model.solve(day) is :cheapest(least) { expect cost(day, plan_for(day, 1)) >= least }
}

// Twelve legs at full size, with varied currents, chargers and prices.
fn varied_day(seed: u64) -> Day {
  var rng = random.new(seed), calls = List<Call>(), legs = List<Leg>()
  for i in 0..=12 {
    charger = Charger { power: rng.between(500, 1200) * 1000, price: rng.between(3000, 3_0000) }
    calls.push(Call { quay: "Quay", charger, loading: 240, ends: at(6, 30 * i) })
    passage = Passage { distance: rng.between(2000, 3000), current: rng.between(-1500, 1500) }
    if i > 0 { legs.push(Leg { passage, due: at(6, 30 * i - 3) }) }
  }

  Day { ..round_trip(), start_level: kwh(400), end_level: kwh(200), calls, legs }
}

test "at full size, a grid that's ten times finer saves less than 0.05%" {
  set_time_limit(120s)
  day = varied_day(u64(each(0..8)))
  fine = cost(day, plan_for(day, 10 * default_grid_steps))
  expect (cost(day, plan_for(day)) - fine) * 2000 < fine
}

test "at full size, the search comes within 0.01% of the exact planner" {
  set_time_limit(120s)
  seed = each(0..16)
  day = exact.round_day(u64(seed), if seed == 0 { 34 } else { 3 + seed % 4 })
  least = exact.least_cost(day) else panic("these days are workable")
  expect least
    <= cost(day, least_cost_plan(day, limits_of(day), default_grid_steps))
    <= least + least / 10_000
}

test "at full size and with a margin, the search comes within 0.01% of the exact planner" {
  set_time_limit(120s)
  seed = each(0..12)
  day = Day { ..exact.round_day(u64(seed), 3 + seed % 4), asked_margin: [100, 250, 1000][seed % 3] }
  limits = limits_of(day)
  floor = exact.least_cost(day, margin: limits.kept_margin, is_lenient: true)
    else panic("these days are workable")
  paid = cost(day, least_cost_plan(day, limits, default_grid_steps))
  in_whole_units =
    exact.least_cost(day, margin: limits.kept_margin) else panic("these days are workable")
  expect floor <= paid <= in_whole_units + in_whole_units / 10_000
}
