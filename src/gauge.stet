// The levels that the crew compares with the gauge, and why a crew that goes by the card is safe.
import ./battery { fuller_stays_ahead }
import ./day { Call, Day }
import ./feasibility { Band }
import ./margin { Limits, are_limits }
import ./plan { Plan, Stop, is_sound, is_sound_stop }
import ./units { Joules }

pub type Percent = Decimal(1)

// How finely the card shows its levels. A step is in tenths of a percent.
pub table Precision | step: Int {
  tenths            | 1
  whole             | 10
}

// Writes a level that's already rounded to this precision.
pub fn Precision.format(self, level: Percent) -> Text {
  match self {
    :tenths => "{level}%"
    :whole => "{level.units / 10}%"
  }
}

fn rounded_up(day: Day, level: Joules, precision: Precision) -> Percent {
  spec capacity = day.battery.capacity
  claim (result.units - precision.step) * capacity < level * 1000 <= result.units * capacity
  claim if level <= capacity { result <= 100 }
  claim never panics

  Percent.units((level * 1000).ceil_div(day.battery.capacity).round_up(precision.step))
}

// A "Battery" on the card. Tenths are rounded down. Whole percents are the nearest, and a half goes
// up.
pub fn reading(day: Day, level: Joules, precision: Precision) -> Percent {
  spec capacity = day.battery.capacity
  claim result.units % precision.step == 0
  claim match precision {
    :tenths => result.units * capacity <= level * 1000 < (result.units + 1) * capacity
    :whole => (result.units - 5) * capacity <= level * 1000 < (result.units + 5) * capacity
  }

  tenths = level * 1000 / day.battery.capacity
  match precision {
    :tenths => Percent.units(tenths)
    :whole => Percent.units((tenths + 5) / 10 * 10)
  }
}

// The "Least" on the card, for the leg that leaves from this band's call.
pub fn least(day: Day, band: Band, precision: Precision) -> Percent {
  rounded_up(day, band.low, precision)
}

// Each stop's "Up to" on the card. It's an order to the crew, so it's rounded up, unless the card
// is in whole percents and a crew can safely go by the nearest ones.
pub fn up_to_levels(day: Day, limits: Limits, plan: Plan, precision: Precision) -> List<Percent> {
  proved require is_sound(day, plan), are_limits(day, limits)
  claim never panics

  if precision is :whole {
    nearest = plan.stops.map(stop => reading(day, stop.end.level, :whole))
    if can_go_by(day, limits, plan, nearest) { return nearest }
  }

  plan.stops.map(stop => rounded_up(day, stop.end.level, precision))
}

// Follows the crew that charges as little as these "Up to" levels allow. It has to keep the reserve
// and the margin on every leg, and end the day with the level asked for.
fn can_go_by(day: Day, limits: Limits, plan: Plan, up_to: [Percent]) -> Bool {
  proved require is_sound(day, plan), are_limits(day, limits), up_to.size == plan.stops.size

  heavy = day.heavy(limits.margin)
  var level = unplugs_at(day, day.calls[0], plan.stops[0], up_to[0], day.start_level)
  for leg, crossing in plan.crossings {
    (call, stop) = (day.calls[leg + 1], plan.stops[leg + 1])
    after_heavy = level - (heavy.energy(leg, crossing.sailing) else never)
    if after_heavy < day.reserve { return false }
    fullest = call.fullest(day.battery, after_heavy, stop.loading + stop.waiting)
    if fullest < limits.bands[leg + 1].low { return false }

    after_usual = level - (day.energy(leg, crossing.sailing) else never)
    level = unplugs_at(day, call, stop, up_to[leg + 1], after_usual)
  }

  level >= day.end_level
}

// What a crew leaves with, if it goes by the gauge or the clock, whichever lets it stop first.
fn unplugs_at(day: Day, call: Call, stop: Stop, up_to: Percent, from: Joules) -> Joules {
  require from <= day.battery.capacity

  charger = call.charger else return from
  by_gauge = (up_to.units * day.battery.capacity).ceil_div(1000)
  by_clock = day.battery.charged(from, charger.power, stop.charging)
  max(from, min(by_gauge, by_clock))
}

// A crew that arrives with `from` has done as the card says, if it leaves with `level`. At a stop
// with charging, it goes on until the gauge shows "Up to", or the stop's time for charging runs
// out, or it has charged for the printed time.
spec fn keeps_to_stop(day: Day, call: Call, stop: Stop, from: Joules, level: Joules) -> Bool {
  from <= level <= day.battery.capacity
    and if stop.charging > 0 and call.charger is some(charger) {
      level * 1000 >= rounded_up(day, stop.end.level, :tenths).units * day.battery.capacity
        or level >= call.fullest(day.battery, from, stop.loading + stop.waiting)
        or level >= day.battery.charged(from, charger.power, stop.charging)
    } else {
      true
    }
}

// What a crew that sails the card's times has when it reaches a call. `levels` has what it leaves
// each call with.
spec fn arrives_with(day: Day, plan: Plan, levels: [Joules], call: Int) -> Int {
  if call == 0 { return day.start_level }
  leg = call - 1
  levels[leg] - (day.energy(leg, plan.crossings[leg].sailing) else 0)
}

// Nothing is assumed of a stop that's reached with a flat battery.
spec fn keeps_to_card(day: Day, plan: Plan, levels: [Joules]) -> Bool {
  levels.size == plan.stops.size and every i, stop in plan.stops {
    from = arrives_with(day, plan, levels, i)
    if from >= 0 { keeps_to_stop(day, day.calls[i], stop, from, levels[i]) }
  }
}

// A crew that keeps to the card never goes below the reserve, and ends the day with the level asked
// for. It may go by the gauge at some stops, and by the clock at others. Only the arrival that a
// day is planned again from may be below the reserve.
pub proof fn card_is_safe(day: Day, plan: Plan, levels: [Joules]) {
  require is_sound(day, plan), keeps_to_card(day, plan, levels)
  claim every call, level in levels {
    arrival = arrives_with(day, plan, levels, call)
    day.reserve <= level
      and arrival <= level
      and (arrival >= day.reserve or (call == 0 and day.earlier_legs is not none))
  } by {
    stays_ahead(day, plan, levels, call)
  }

  claim levels[day.legs.size] >= day.end_level

  stays_ahead(day, plan, levels, day.legs.size)
}

// The crew never has less than the plan does.
proof fn stays_ahead(day: Day, plan: Plan, levels: [Joules], call: Int) {
  require is_sound(day, plan), keeps_to_card(day, plan, levels), 0 <= call < levels.size
  claim plan.stops[call].start.level <= arrives_with(day, plan, levels, call) <= levels[call]
  claim plan.stops[call].end.level <= levels[call] <= day.battery.capacity

  if call > 0 { stays_ahead(day, plan, levels, call - 1) }
  from = arrives_with(day, plan, levels, call)
  leaves_with_enough(day, call, plan.stops[call], from, levels[call])
}

proof fn leaves_with_enough(day: Day, index: Int, stop: Stop, from: Joules, level: Joules) {
  require is_sound_stop(day, index, stop), stop.start.level <= from
  require keeps_to_stop(day, day.calls[index], stop, from, level)
  claim level >= stop.end.level

  if day.calls[index].charger is some(charger) {
    (capacity, tapers, power) = (day.battery.capacity, day.battery.tapers, charger.power)
    planned = power * stop.charging
    most = power * charger.window(stop.loading + stop.waiting)
    fuller_stays_ahead(capacity, tapers, power, stop.start.level, planned, from, planned)
    fuller_stays_ahead(capacity, tapers, power, stop.start.level, planned, from, most)
  }
}
