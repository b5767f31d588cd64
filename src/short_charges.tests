import ./day_file
import ./exact
import ./margin { limits_of }
import ./optimizer { cost, plan_for, very_cheapest }
import ./samples { kwh, round_trip, tiny_day }

// The cheap quays give all but 0.01 kWh, which the dear one could make up in a second.
fn nearly_enough() -> Day { Day { ..round_trip(), end_level: kwh(220) + 36_000 } }

test "it sails a second faster to avoid a short charge" {
  found = plan_for(nearly_enough())
  expect found.stops[1].charging == 0 and found.crossings[1].sailing == 1799
}

test "a short charge stays if the day needs it" {
  expect plan_for(Day { ..nearly_enough(), reserve: kwh(120) }).stops[1].charging == 1
}

test "a short charge stays if it saves more than 0.1%" {
  expect plan_for(Day { ..round_trip(), end_level: kwh(221) }).stops[1].charging == 6
}

test "a short charge that the day needs is made long enough to be useful" {
  day = day_file.parse("""
    battery 1000 kWh
    reserve 20%
    taper above 80% 600 kW
    speed 6 kn 170 kW
    speed 9 kn 400 kW
    speed 12 kn 960 kW
    charger A 2000 kW 1 kr/kWh plugging 60 s
    charger B 1200 kW 1 kr/kWh plugging 60 s
    start 05:50 26%
    leg A 06:00 B 06:22 3.1 nm current 0.6 kn loading 5 min price 1.01 kr/kWh
    leg B 06:30 A 06:52 3.1 nm current 0.6 kn loading 5 min price 1.10 kr/kWh
    leg A 07:00 B 07:22 3.1 nm current -0.1 kn loading 5 min price 1.06 kr/kWh
    end 07:22
    """)
  expect plan_for(day).stops.map(stop => stop.charging) == [537, 0, 10, 0]
}

// Written apart from `short_charges_of`, so that one slip can't change both.
fn short_charges(found: Plan) -> List<Size> {
  var calls = List<Size>()
  for i, stop in found.stops {
    if stop.charging is 1..=9 { calls.push(i) }
  }

  calls
}

// Expects that the plan costs at most 0.1% over the least, and that the exact planner can't do
// without any of its short charges for that. Returns how many it has.
pub fn check_short_charges(day: Day, found: Plan, step: Int = exact.unit) -> Int {
  margin = limits_of(day).kept_margin
  least = exact.least_cost(day, step: step, margin: margin) else panic("the day has a plan")
  budget = least + least / 1000
  expect least <= cost(day, found) <= budget

  kept = short_charges(found)
  for call in kept {
    without = exact.least_cost(day, kept.filter(other => other != call), step, margin)
    expect not (without is some(total) and total <= budget)
  }

  kept.size
}

test "on tiny days, no short charge stays that could be dropped" {
  // On 437 and 1185, the only way is to use more energy, and so make room for a longer charge.
  var kept = 0
  for seed in 0..1500 {
    day = tiny_day(u64(seed))
    found = plan_for(day) catch _ { continue }
    kept += check_short_charges(day, found, step: 1)
  }

  expect kept > 500
}

test "if it can't afford to drop every short charge, it drops those that it can" {
  set_time_limit(120s)
  var partly_dropped = 0
  for seed in 0..40 {
    day = exact.nearly_enough_shuttle(u64(seed), 12)
    before = short_charges(very_cheapest(day, limits_of(day))).size
    if 0 < check_short_charges(day, plan_for(day)) < before { partly_dropped += 1 }
  }

  expect partly_dropped >= 5
}

test "at full size, no short charge stays that could be dropped" {
  set_time_limit(120s)
  first = each(0, 200, 400)
  for seed in first..first + 200 {
    day = exact.round_day(u64(seed), 3)
    found = plan_for(day) catch _ { continue }

    // The exact planner is slow, and has nothing to look for in a plan with no short charge.
    if not short_charges(found).is_empty() { _ = check_short_charges(day, found) }
  }
}
