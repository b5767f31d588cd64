import random
import ./day { Call, Charger, Leg }
import ./exact
import ./feasibility { Obstacle }
import ./margin { limits_of }
import ./model
import ./plan { Proposal }
import ./power_curve { Passage }
import ./samples { at, kwh, round_trip, tiny_day, tiny_day_with_margin, tiny_rest }
import ./short_charges { check_short_charges }

pub fn cost(day: Day, found: Plan) -> Int {
  var total = 0
  for i, stop in found.stops {
    total += (stop.end.level - stop.start.level) * day.calls[i].price()
  }

  total
}

pub fn plan_for(day: Day, steps: GridSteps = default_grid_steps) -> Plan {
  cheapest_plan(day, limits_of(day), steps)
}

pub fn very_cheapest(day: Day, limits: Limits) -> Plan {
  least_cost_plan(day, limits, default_grid_steps)
}

fn choices(day: Day) -> Proposal {
  found = plan_for(day)
  Proposal {
    sailings: found.crossings.map(crossing => crossing.sailing),
    levels: found.stops.map(stop => stop.end.level),
  }
}

test "the ferry sails slowly, and buys all that it needs at the cheap quay" {
  expect choices(round_trip())
    == Proposal { sailings: [1800, 1800], levels: [kwh(200), kwh(150), kwh(100)] }
}

test "it hurries just enough to have time to charge" {
  // Each minute saved on the way home uses 5 5/6 kWh, and brings in 10.
  var day = Day { ..round_trip(), reserve: kwh(50), end_level: kwh(245) }
  day.calls[1].charger = none
  expect choices(day) == Proposal { sailings: [1800, 1440], levels: [kwh(220), kwh(170), kwh(245)] }
}

test "it hurries to a cheap charger only if that pays for the extra energy" {
  // Hurrying home buys 10 kWh to gain 4 1/6, so it pays when the other quay costs over 2.40.
  var day = Day { ..round_trip(), reserve: kwh(50), end_level: kwh(245) }
  day.calls[1].charger = Charger { power: 600_000, price: 2_3000 }
  expect choices(day).sailings == [1800, 1800]
  day.calls[1].charger = Charger { power: 600_000, price: 2_5000 }
  expect choices(day).sailings == [1800, 1440]
}

test "it doesn't hurry to a charger that the taper holds back" {
  // Above the taper, a minute saved brings in less than it uses.
  var day = Day { ..round_trip(), start_level: kwh(500), end_level: kwh(430) }
  day.battery.tapers[0].level = kwh(200)
  day.calls[1].charger = Charger { power: 600_000, price: 100_0000 }
  expect choices(day) == Proposal { sailings: [1800, 1800], levels: [kwh(500), kwh(460), kwh(430)] }
}

test "at one price it charges early, and free power isn't wasted" {
  var day = round_trip()
  for edit call in day.calls { call.charger = Charger { power: 600_000, price: 1_0000 } }
  expect choices(day).levels == [kwh(200), kwh(150), kwh(100)]
  for edit call in day.calls { call.charger = Charger { power: 600_000, price: 0 } }
  expect choices(day) == Proposal { sailings: [1800, 1800], levels: [kwh(220), kwh(270), kwh(320)] }
}

test "the cost is the least that trying every plan finds" {
  var workable = 0
  for seed in 0..3000 {
    day = tiny_day(u64(seed))
    match model.solve(day) {
      :fails_on(leg) => expect plan_for(day) fails Obstacle { leg, .. }
      :cheapest(least) => {
        expect cost(day, plan_for(day)) == least
        workable += 1
      }
    }
  }

  expect workable > 1000
}

test "planning again finds the least cost too, even from below the reserve" {
  var rescued = 0, stranded = 0
  for seed in 0..3000 {
    day = tiny_rest(u64(seed))
    is_low = day.start_level < day.reserve
    match model.solve(day) {
      :fails_on(failing) => {
        expect plan_for(day) fails Obstacle { leg, .. } and leg == failing
        if is_low { stranded += 1 }
      }
      :cheapest(least) => {
        expect cost(day, plan_for(day)) == least
        if is_low { rescued += 1 }
      }
    }
  }

  expect rescued > 100 and stranded > 100
}

test "with a margin, every leg passes when it's sailed heavy, at the least cost" {
  var dearer = 0
  for seed in 0..2000 {
    day = tiny_day_with_margin(u64(seed))
    limits = limits_of(day) catch _ { continue }
    found = cheapest_plan(day, limits)
    least = model.least_levels(day, limits.kept_margin)
    for leg, crossing in found.crossings {
      (level, arrival) = (crossing.start.level, crossing.end.time)
      expect model.passes_heavy(day, limits.kept_margin, leg, level, arrival, least[leg + 1])
    }

    paid = cost(day, very_cheapest(day, limits))
    expect model.solve(day, margin: limits.kept_margin) == :cheapest(paid)
    if model.solve(day) != :cheapest(paid) { dearer += 1 }
    _ = check_short_charges(day, found, step: 1)
  }

  expect dearer > 100
}

test "of plans that cost the same, it uses the least energy, and then charges soonest" {
  // A tiny day uses and keeps under 10,000 joules, so each weight only settles the ties of the
  // last.
  weights = model.Weights { bill: 100_000_000, used: 10_000, kept: -1 }
  for seed in 0..1500 {
    day = tiny_day(u64(seed))
    :cheapest(least) = model.solve(day, weights) else continue
    found = very_cheapest(day, limits_of(day))
    used = found.crossings.sum(crossing => crossing.start.level - crossing.end.level)
    kept = found.stops.sum(stop => stop.end.level)
    expect cost(day, found) * weights.bill + used * weights.used + kept * weights.kept == least
  }
}

test "even the coarsest grid finds a plan if there is one" (seed: u64) {
  day = tiny_day(seed)
  if model.solve(day) is :cheapest(least) { expect cost(day, plan_for(day, 1)) >= least }
}

// Twelve legs at full size, with varied currents, chargers and prices.
fn varied_day(seed: u64) -> Day {
  var rng = random.new(seed), calls = List<Call>(), legs = List<Leg>()
  for i in 0..=12 {
    charger = Charger { power: rng.between(500, 1200) * 1000, price: rng.between(3000, 3_0000) }
    calls.push(Call { quay: "Quay", charger, loading: 240, ends: at(6, 30 * i) })
    passage = Passage { distance: rng.between(2000, 3000), current: rng.between(-1500, 1500) }
    if i > 0 { legs.push(Leg { passage, due: at(6, 30 * i - 3) }) }
  }

  Day { ..round_trip(), start_level: kwh(400), end_level: kwh(200), calls, legs }
}

test "at full size, a grid that's ten times finer saves less than 0.05%" {
  set_time_limit(120s)
  day = varied_day(u64(each(0..8)))
  fine = cost(day, plan_for(day, 10 * default_grid_steps))
  expect (cost(day, plan_for(day)) - fine) * 2000 < fine
}

test "at full size, the search comes within 0.01% of the exact planner" {
  set_time_limit(120s)
  seed = each(0..16)
  day = exact.round_day(u64(seed), if seed == 0 { 34 } else { 3 + seed % 4 })
  least = exact.least_cost(day) else panic("these days are workable")
  expect least <= cost(day, very_cheapest(day, limits_of(day))) <= least + least / 10_000
}

test "at full size and with a margin, the search comes within 0.01% of the exact planner" {
  set_time_limit(120s)
  seed = each(0..12)
  day = Day { ..exact.round_day(u64(seed), 3 + seed % 4), asked_margin: [100, 250, 1000][seed % 3] }
  limits = limits_of(day)
  floor = exact.least_cost(day, margin: limits.kept_margin, is_lenient: true)
    else panic("these days are workable")
  paid = cost(day, very_cheapest(day, limits))
  in_whole_units =
    exact.least_cost(day, margin: limits.kept_margin) else panic("these days are workable")
  expect floor <= paid <= in_whole_units + in_whole_units / 10_000
}
