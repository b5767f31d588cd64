// The levels that the crew compares with the gauge, and why a crew that goes by the card is safe.
import ./band { Band }
import ./battery { fuller_stays_ahead }
import ./day { Call, Day }
import ./plan { Plan, Stop, is_sound, is_sound_stop }
import ./units { Joules }

pub type Percent = Decimal(1)

// How finely the card shows its levels. A step is in tenths of a percent.
pub table Precision | step: Int {
  tenths            | 1
  whole             | 10
}

// Writes a level that's already rounded to this precision.
pub fn Precision.format(self, level: Percent) -> Text {
  match self {
    :tenths => "{level}%"
    :whole => "{level.units / 10}%"
  }
}

// The claims of `up_to` say what this does, for any level.
fn rounded_up(day: Day, level: Joules, precision: Precision) -> Percent {
  Percent.units((level * 1000).ceil_div(day.battery.capacity).round_up(precision.step))
}

// A level that's only reported, such as a "Battery" on the card. Tenths are rounded down, so that
// the battery never looks fuller than it is. Whole percents are the nearest, and a half goes up.
fn reading(day: Day, level: Joules, precision: Precision) -> Percent {
  spec capacity = day.battery.capacity
  claim result.units % precision.step == 0
  claim match precision {
    :tenths => result.units * capacity <= level * 1000 < (result.units + 1) * capacity
    :whole => (result.units - 5) * capacity <= level * 1000 < (result.units + 5) * capacity
  }

  claim if level <= capacity { 0 <= result <= 100 }

  tenths = level * 1000 / day.battery.capacity
  match precision {
    :tenths => Percent.units(tenths)
    :whole => Percent.units((tenths + 5) / 10 * 10)
  }
}

pub fn reading_text(day: Day, level: Joules, precision: Precision = :tenths) -> Text {
  precision.format(reading(day, level, precision))
}

// The "Least" on the card, for the leg that leaves from this band's call.
pub fn least(day: Day, band: Band, precision: Precision) -> Percent {
  rounded_up(day, band.low, precision)
}

// The stop's "Up to" on the card. It's an order to the crew, so it's rounded up.
pub fn up_to(day: Day, stop: Stop, precision: Precision) -> Percent {
  spec capacity = day.battery.capacity
  claim (result.units - precision.step) * capacity
    < stop.end.level * 1000
    <= result.units * capacity
  claim result.units % precision.step == 0
  claim if stop.end.level <= capacity { 0 <= result <= 100 }
  claim never panics

  rounded_up(day, stop.end.level, precision)
}

// A crew that unplugs at a whole "Up to" has no less than one that unplugs at the one in tenths.
pub proof fn whole_is_no_lower(day: Day, stop: Stop) {
  claim up_to(day, stop, :tenths) <= up_to(day, stop, :whole)
}

// A crew that arrives with `from` has done as the card says, if it leaves with `level`. At a stop
// with charging, it goes on until the gauge shows "Up to", or the stop's time for charging runs
// out, or it has charged for the printed time.
spec fn keeps_to_stop(
  day: Day,
  call: Call,
  stop: Stop,
  precision: Precision,
  from: Joules,
  level: Joules,
) -> Bool {
  from <= level <= day.battery.capacity
    and if stop.charging > 0 and call.charger is some(charger) {
      level * 1000 >= up_to(day, stop, precision).units * day.battery.capacity
        or level >= call.fullest(day.battery, from, stop.loading + stop.waiting)
        or level >= day.battery.charged(from, charger.power, stop.charging)
    } else {
      true
    }
}

// What a crew that sails the card's times has when it reaches a call. `levels` has what it leaves
// each call with.
spec fn arrives_with(day: Day, plan: Plan, levels: [Joules], call: Int) -> Int {
  if call == 0 { return day.start_level }
  leg = call - 1
  levels[leg] - (day.energy(leg, plan.crossings[leg].sailing) else 0)
}

// Nothing is assumed of a stop that's reached with a flat battery.
pub spec fn keeps_to_card(day: Day, plan: Plan, precision: Precision, levels: [Joules]) -> Bool {
  levels.size == plan.stops.size and every i, stop in plan.stops {
    from = arrives_with(day, plan, levels, i)
    if from >= 0 {
      keeps_to_stop(day, day.calls[i], stop, precision, from, levels[i])
    }
  }
}

// A crew that keeps to the card never goes below the reserve, and ends the day with the level asked
// for. It may go by the gauge at some stops, and by the clock at others. Only the arrival that a
// day is planned again from may be below the reserve.
pub proof fn card_is_safe(day: Day, plan: Plan, precision: Precision, levels: [Joules]) {
  require is_sound(day, plan), keeps_to_card(day, plan, precision, levels)
  claim every call, level in levels {
    arrival = arrives_with(day, plan, levels, call)
    day.reserve <= level
      and arrival <= level
      and (arrival >= day.reserve or (call == 0 and day.earlier_legs is not none))
  } by {
    stays_ahead(day, plan, precision, levels, call)
  }

  claim levels[day.legs.size] >= day.end_level

  // It leaves with at least the planned level, which is what `weather.margin_is_safe` asks for.
  claim every leg, crossing in plan.crossings {
    crossing.start.level <= levels[leg] <= day.battery.capacity
  } by {
    stays_ahead(day, plan, precision, levels, leg)
  }

  stays_ahead(day, plan, precision, levels, day.legs.size)
}

// The crew never has less than the plan does.
proof fn stays_ahead(day: Day, plan: Plan, precision: Precision, levels: [Joules], call: Int) {
  require is_sound(day, plan), keeps_to_card(day, plan, precision, levels), 0 <= call < levels.size
  claim plan.stops[call].start.level <= arrives_with(day, plan, levels, call) <= levels[call]
  claim plan.stops[call].end.level <= levels[call] <= day.battery.capacity

  if call > 0 { stays_ahead(day, plan, precision, levels, call - 1) }
  from = arrives_with(day, plan, levels, call)
  leaves_with_enough(day, call, plan.stops[call], precision, from, levels[call])
}

proof fn leaves_with_enough(
  day: Day,
  index: Int,
  stop: Stop,
  precision: Precision,
  from: Joules,
  level: Joules,
) {
  require is_sound_stop(day, index, stop), stop.start.level <= from
  require keeps_to_stop(day, day.calls[index], stop, precision, from, level)
  claim level >= stop.end.level

  if day.calls[index].charger is some(charger) {
    (capacity, tapers, power) = (day.battery.capacity, day.battery.tapers, charger.power)
    planned = power * stop.charging
    most = power * charger.window(stop.loading + stop.waiting)
    fuller_stays_ahead(capacity, tapers, power, stop.start.level, planned, from, planned)
    fuller_stays_ahead(capacity, tapers, power, stop.start.level, planned, from, most)
  }
}
