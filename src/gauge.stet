// The levels that the crew compares with the gauge, and why a crew that goes by the card is safe.
import ./battery { fuller_stays_ahead }
import ./day { Call, Day, Pace, reaches_no_less }
import ./feasibility { Band }
import ./margin { Limits, are_limits, keeps_margin, passes }
import ./plan { Plan, Stop, is_sound, is_sound_stop }
import ./units { Joules }

pub type Percent = Decimal(1)

// How finely the card shows its levels. A step is in tenths of a percent.
pub table Precision | step: Int {
  tenths            | 1
  whole             | 10
}

// Writes a level that's already rounded to this precision.
pub fn Precision.format(self, level: Percent) -> Text {
  match self {
    :tenths => "{level}%"
    :whole => "{level.units / 10}%"
  }
}

fn rounded_up(day: Day, level: Joules, precision: Precision) -> Percent {
  spec capacity = day.battery.capacity
  claim (result.units - precision.step) * capacity < level * 1000 <= result.units * capacity
  claim result.units % precision.step == 0
  claim if level <= capacity { 0 <= result <= 100 }
  claim never panics

  Percent.units((level * 1000).ceil_div(day.battery.capacity).round_up(precision.step))
}

// A "Battery" on the card. Tenths are rounded down. Whole percents are the nearest, and a half goes
// up.
pub fn reading(day: Day, level: Joules, precision: Precision) -> Percent {
  spec capacity = day.battery.capacity
  claim result.units % precision.step == 0
  claim match precision {
    :tenths => result.units * capacity <= level * 1000 < (result.units + 1) * capacity
    :whole => (result.units - 5) * capacity <= level * 1000 < (result.units + 5) * capacity
  }

  claim if level <= capacity { 0 <= result <= 100 }

  tenths = level * 1000 / day.battery.capacity
  match precision {
    :tenths => Percent.units(tenths)
    :whole => Percent.units((tenths + 5) / 10 * 10)
  }
}

// The "Least" on the card, for the leg that leaves from this band's call.
pub fn least(day: Day, band: Band, precision: Precision) -> Percent {
  rounded_up(day, band.low, precision)
}

// Each stop's "Up to" on the card. It's an order to the crew, so it's rounded up, unless the card
// is in whole percents and a crew can safely go by the nearest ones.
pub fn up_to_levels(day: Day, limits: Limits, plan: Plan, precision: Precision) -> List<Percent> {
  proved require is_sound(day, plan), are_limits(day, limits), keeps_margin(day, limits, plan)
  claim never panics
  claim fits(plan, result) and is_enough(day, limits, plan, result)

  spec nearest_levels = plan.stops.map(stop => reading(day, stop.end.level, :whole))
  claim if precision is :whole and is_enough(day, limits, plan, nearest_levels) {
    result == nearest_levels
  } else {
    every i, stop in plan.stops { result[i] == rounded_up(day, stop.end.level, precision) }
  }

  if precision is :whole {
    nearest = plan.stops.map(stop => reading(day, stop.end.level, :whole))
    if can_go_by(day, limits, plan, nearest) { return nearest }
  }

  levels = plan.stops.map(stop => rounded_up(day, stop.end.level, precision))
  proof planned_is_enough(day, limits, plan, levels)
  levels
}

// Whatever the crossings before it took, a crew that unplugs at a whole "Up to" has no less than
// the plan, or than a crew with the card in tenths. It's never told to go past full.
pub proof fn whole_is_no_lower(day: Day, limits: Limits, plan: Plan, call: Size) {
  require is_sound(day, plan), are_limits(day, limits), keeps_margin(day, limits, plan)
  require call < plan.stops.size

  spec whole = up_to_levels(day, limits, plan, :whole)[call]
  claim plan.stops[call].end.level * 1000 <= whole.units * day.battery.capacity
  claim up_to_levels(day, limits, plan, :tenths)[call] <= whole <= 100
}

// Follows the crew that charges as little as these "Up to" levels allow. It has to keep the reserve
// and the margin on every leg, and end the day with the level asked for.
fn can_go_by(day: Day, limits: Limits, plan: Plan, up_to: [Percent]) -> Bool {
  proved require is_sound(day, plan), are_limits(day, limits), fits(plan, up_to)
  claim result == is_enough(day, limits, plan, up_to)
  claim never panics

  heavy = day.heavy(limits.margin)
  var level = unplugs_at(day, day.calls[0], plan.stops[0], up_to[0], day.start_level)
  for leg, crossing in plan.crossings {
    invariant level == lowest(day, plan, up_to, leg) and level <= day.battery.capacity
    invariant every done in 0..leg {
      passes_heavy(day, limits, plan, done, lowest(day, plan, up_to, done))
    }

    (call, stop) = (day.calls[leg + 1], plan.stops[leg + 1])
    after_heavy = level - (heavy.energy(leg, crossing.sailing) else never)
    if after_heavy < day.reserve { return false }
    fullest = call.fullest(day.battery, after_heavy, stop.loading + stop.waiting)
    if fullest < limits.bands[leg + 1].low { return false }

    after_usual = level - (day.energy(leg, crossing.sailing) else never)
    level = unplugs_at(day, call, stop, up_to[leg + 1], after_usual)
  }

  level >= day.end_level
}

// What a crew leaves with, if it goes by the gauge or the clock, whichever lets it stop first.
fn unplugs_at(day: Day, call: Call, stop: Stop, up_to: Percent, from: Joules) -> Joules {
  require from <= day.battery.capacity, 0 <= up_to <= 100, stop.loading + stop.waiting <= call.ends
  claim from <= result <= day.battery.capacity
  claim keeps_to_stop(day, call, stop, up_to, from, result)
  claim never panics

  charger = call.charger else return from
  by_gauge = (up_to.units * day.battery.capacity).ceil_div(1000)
  by_clock = day.battery.charged(from, charger.power, stop.charging)
  max(from, min(by_gauge, by_clock))
}

spec fn fits(plan: Plan, up_to: [Percent]) -> Bool {
  up_to.size == plan.stops.size and every level in up_to { 0 <= level <= 100 }
}

// What the crew that charges least leaves a call with. It's -1 once the battery is flat.
spec fn lowest(day: Day, plan: Plan, up_to: [Percent], call: Int) -> Int {
  require is_sound(day, plan), fits(plan, up_to), 0 <= call < plan.stops.size
  claim result <= day.battery.capacity
  decreases call

  from = if call == 0 {
    day.start_level
  } else {
    lowest(day, plan, up_to, call - 1)
      - (day.energy(call - 1, plan.crossings[call - 1].sailing) else 0)
  }

  if from < 0 { return -1 }
  unplugs_at(day, day.calls[call], plan.stops[call], up_to[call], from)
}

// From `level`, the leg passes when it's sailed heavy in the card's time.
pub spec fn passes_heavy(day: Day, limits: Limits, plan: Plan, leg: Int, level: Int) -> Bool {
  0 <= leg < plan.crossings.size
    and leg + 1 < limits.bands.size
    and passes(
      day.heavy(limits.margin),
      leg,
      level,
      plan.crossings[leg].sailing,
      limits.bands[leg + 1].low,
    )
}

// The crew that charges least keeps the margin on every leg, and ends with the level asked for.
spec fn is_enough(day: Day, limits: Limits, plan: Plan, up_to: [Percent]) -> Bool {
  require is_sound(day, plan), fits(plan, up_to)

  lowest(day, plan, up_to, day.legs.size) >= day.end_level and every leg in 0..day.legs.size {
    passes_heavy(day, limits, plan, leg, lowest(day, plan, up_to, leg))
  }
}

// A crew that arrives with `from` has done as the card says, if it leaves with `level`. At a stop
// with charging, it goes on until the gauge shows "Up to", or the stop's time for charging runs
// out, or it has charged for the printed time.
spec fn keeps_to_stop(
  day: Day,
  call: Call,
  stop: Stop,
  up_to: Percent,
  from: Joules,
  level: Joules,
) -> Bool {
  from <= level <= day.battery.capacity
    and if stop.charging > 0 and call.charger is some(charger) {
      level * 1000 >= up_to.units * day.battery.capacity
        or level >= call.fullest(day.battery, from, stop.loading + stop.waiting)
        or level >= day.battery.charged(from, charger.power, stop.charging)
    } else {
      true
    }
}

// What a crew that sails the card's times has when it reaches a call. `levels` has what it leaves
// each call with.
spec fn arrives_with(day: Day, plan: Plan, levels: [Joules], call: Int) -> Int {
  if call == 0 { return day.start_level }
  leg = call - 1
  levels[leg] - (day.energy(leg, plan.crossings[leg].sailing) else 0)
}

// Nothing is assumed of a stop that's reached with a flat battery.
pub spec fn keeps_to_card(day: Day, plan: Plan, up_to: [Percent], levels: [Joules]) -> Bool {
  levels.size == plan.stops.size == up_to.size and every i, stop in plan.stops {
    from = arrives_with(day, plan, levels, i)
    if from >= 0 {
      keeps_to_stop(day, day.calls[i], stop, up_to[i], from, levels[i])
    }
  }
}

// A crew that keeps to the card never goes below the reserve, and ends the day with the level asked
// for. It may go by the gauge at some stops, and by the clock at others. Only the arrival that a
// day is planned again from may be below the reserve.
pub proof fn card_is_safe(
  day: Day,
  limits: Limits,
  plan: Plan,
  precision: Precision,
  levels: [Joules],
) {
  require is_sound(day, plan), are_limits(day, limits), keeps_margin(day, limits, plan)
  require keeps_to_card(day, plan, up_to_levels(day, limits, plan, precision), levels)

  spec up_to = up_to_levels(day, limits, plan, precision)
  claim every call, level in levels {
    arrival = arrives_with(day, plan, levels, call)
    day.reserve <= level
      and arrival <= level
      and (arrival >= day.reserve or (call == 0 and day.earlier_legs is not none))
  } by {
    stays_ahead(day, limits, plan, up_to, levels, call)
  }

  claim levels[day.legs.size] >= day.end_level

  // It keeps the margin too. weather.stet says what that's worth.
  claim every leg in 0..day.legs.size { passes_heavy(day, limits, plan, leg, levels[leg]) } by {
    stays_ahead(day, limits, plan, up_to, levels, leg)
    passes_from_more(day, limits, plan, leg, lowest(day, plan, up_to, leg), levels[leg])
  }

  stays_ahead(day, limits, plan, up_to, levels, day.legs.size)
}

// No crew has less than the one that charges least.
proof fn stays_ahead(
  day: Day,
  limits: Limits,
  plan: Plan,
  up_to: [Percent],
  levels: [Joules],
  call: Int,
) {
  require is_sound(day, plan),
    day.weather == 0,
    fits(plan, up_to),
    is_enough(day, limits, plan, up_to)
  require keeps_to_card(day, plan, up_to, levels), 0 <= call < levels.size
  claim day.least_arrival(call) <= arrives_with(day, plan, levels, call) <= levels[call]
  claim day.reserve <= lowest(day, plan, up_to, call) <= levels[call] <= day.battery.capacity

  from = arrives_with(day, plan, levels, call)
  if call == 0 {
    unplugs_no_sooner(day, call, plan.stops[call], up_to[call], from, from, levels[call])
  } else {
    leg = call - 1
    stays_ahead(day, limits, plan, up_to, levels, leg)
    low = lowest(day, plan, up_to, leg) - (day.energy(leg, plan.crossings[leg].sailing) else 0)
    prove low >= day.reserve
    unplugs_no_sooner(day, call, plan.stops[call], up_to[call], low, from, levels[call])
  }
}

proof fn unplugs_no_sooner(
  day: Day,
  index: Int,
  stop: Stop,
  up_to: Percent,
  low: Joules,
  from: Joules,
  level: Joules,
) {
  require is_sound_stop(day, index, stop), 0 <= up_to <= 100, low <= from
  require keeps_to_stop(day, day.calls[index], stop, up_to, from, level)
  claim level >= unplugs_at(day, day.calls[index], stop, up_to, low)

  if day.calls[index].charger is some(charger) {
    (capacity, tapers, power) = (day.battery.capacity, day.battery.tapers, charger.power)
    planned = power * stop.charging
    most = power * charger.window(stop.loading + stop.waiting)
    fuller_stays_ahead(capacity, tapers, power, low, planned, from, planned)
    fuller_stays_ahead(capacity, tapers, power, low, planned, from, most)
  }
}

// "Up to" levels that are no lower than the plan's are enough.
proof fn planned_is_enough(day: Day, limits: Limits, plan: Plan, up_to: [Percent]) {
  require is_sound(day, plan), keeps_margin(day, limits, plan)
  require fits(plan, up_to), reaches_plan(day, plan, up_to)
  claim is_enough(day, limits, plan, up_to)

  keeps_up(day, plan, up_to, day.legs.size)
  prove every leg in 0..day.legs.size {
    passes_heavy(day, limits, plan, leg, lowest(day, plan, up_to, leg))
  } by {
    // The plan's level passes, and the crew has no less.
    keeps_up(day, plan, up_to, leg)
    passes_from_more(
      day,
      limits,
      plan,
      leg,
      plan.crossings[leg].start.level,
      lowest(day, plan, up_to, leg),
    )
  }
}

spec fn reaches_plan(day: Day, plan: Plan, up_to: [Percent]) -> Bool {
  up_to.size == plan.stops.size and every i, stop in plan.stops {
    stop.end.level * 1000 <= up_to[i].units * day.battery.capacity
  }
}

// With those, the crew never has less than the plan does.
proof fn keeps_up(day: Day, plan: Plan, up_to: [Percent], call: Int) {
  require is_sound(day, plan), fits(plan, up_to), reaches_plan(day, plan, up_to)
  require 0 <= call < plan.stops.size
  claim lowest(day, plan, up_to, call) >= plan.stops[call].end.level

  if call > 0 {
    keeps_up(day, plan, up_to, call - 1)
    stop = plan.stops[call]
    from = lowest(day, plan, up_to, call - 1)
      - (day.energy(call - 1, plan.crossings[call - 1].sailing) else 0)
    if day.calls[call].charger is some(charger) {
      (capacity, tapers, power) = (day.battery.capacity, day.battery.tapers, charger.power)
      planned = power * stop.charging
      fuller_stays_ahead(capacity, tapers, power, stop.start.level, planned, from, planned)
    }
  }
}

pub proof fn passes_from_more(
  day: Day,
  limits: Limits,
  plan: Plan,
  leg: Size,
  low: Int,
  level: Int,
) {
  require passes_heavy(day, limits, plan, leg, low), low <= level <= day.battery.capacity
  claim passes_heavy(day, limits, plan, leg, level)

  sailing = plan.crossings[leg].sailing
  heavy = day.heavy(limits.margin)
  pace = Pace {
    sailing,
    energy: heavy.energy(leg, sailing) else 0,
    stay: day.stay_after(leg, sailing),
  }

  reaches_no_less(day, leg + 1, low, pace, level, pace)
}
