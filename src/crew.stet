// Why a crew can rely on the card: first with usual crossings, and then in heavy weather. These are
// only proofs, so nothing imports them.
import ./band { Band, are_least }
import ./battery { fuller_stays_ahead }
import ./day { Call, Day, Pace, reaches_no_less }
import ./feasibility { can_reach }
import ./gauge { Precision, up_to }
import ./margin { Limits, are_limits, keeps_margin }
import ./plan { Plan, Stop, can_sail, can_stop, is_sound, is_sound_stop }
import ./units { Joules, Seconds }

// A crew that arrives with `from` has done as the card says, if it leaves with `level`. At a stop
// with charging, it goes on until the gauge shows "Up to", or the stop's time for charging runs
// out, or it has charged for the printed time.
spec fn keeps_to_stop(
  day: Day,
  call: Call,
  stop: Stop,
  precision: Precision,
  from: Joules,
  level: Joules,
) -> Bool {
  from <= level <= day.battery.capacity
    and if stop.charging > 0 and call.charger is some(charger) {
      level * 1000 >= up_to(day, stop, precision).units * day.battery.capacity
        or level >= call.fullest(day.battery, from, stop.loading + stop.waiting)
        or level >= day.battery.charged(from, charger.power, stop.charging)
    } else {
      true
    }
}

// What a crew that sails the card's times has when it reaches a call. `levels` has what it leaves
// each call with.
spec fn arrives_with(day: Day, plan: Plan, levels: [Joules], call: Int) -> Int {
  if call == 0 { return day.start_level }
  leg = call - 1
  levels[leg] - (day.energy(leg, plan.crossings[leg].sailing) else 0)
}

// Nothing is assumed of a stop that's reached with a flat battery.
spec fn keeps_to_card(day: Day, plan: Plan, precision: Precision, levels: [Joules]) -> Bool {
  levels.size == plan.stops.size and every i, stop in plan.stops {
    from = arrives_with(day, plan, levels, i)
    if from >= 0 {
      keeps_to_stop(day, day.calls[i], stop, precision, from, levels[i])
    }
  }
}

// A crew that keeps to the card never goes below the reserve, and ends the day with the level asked
// for. It may go by the gauge at some stops, and by the clock at others. Only the arrival that a
// day is planned again from may be below the reserve.
pub proof fn card_is_safe(day: Day, plan: Plan, precision: Precision, levels: [Joules]) {
  require is_sound(day, plan), keeps_to_card(day, plan, precision, levels)
  claim every call, level in levels {
    arrival = arrives_with(day, plan, levels, call)
    day.reserve <= level
      and arrival <= level
      and (arrival >= day.reserve or (call == 0 and day.is_planned_again))
  } by {
    stays_ahead(day, plan, precision, levels, call)
  }

  claim levels[day.legs.size] >= day.end_level

  // It leaves with at least the planned level, which is what `margin_is_safe` asks for.
  claim every leg, crossing in plan.crossings {
    crossing.start.level <= levels[leg] <= day.battery.capacity
  } by {
    stays_ahead(day, plan, precision, levels, leg)
  }

  stays_ahead(day, plan, precision, levels, day.legs.size)
}

// The crew never has less than the plan does.
proof fn stays_ahead(day: Day, plan: Plan, precision: Precision, levels: [Joules], call: Int) {
  require is_sound(day, plan), keeps_to_card(day, plan, precision, levels), 0 <= call < levels.size
  claim plan.stops[call].start.level <= arrives_with(day, plan, levels, call) <= levels[call]
  claim plan.stops[call].end.level <= levels[call] <= day.battery.capacity

  if call > 0 { stays_ahead(day, plan, precision, levels, call - 1) }
  from = arrives_with(day, plan, levels, call)
  leaves_with_enough(day, call, plan.stops[call], precision, from, levels[call])
}

proof fn leaves_with_enough(
  day: Day,
  index: Int,
  stop: Stop,
  precision: Precision,
  from: Joules,
  level: Joules,
) {
  require is_sound_stop(day, index, stop), stop.start.level <= from
  require keeps_to_stop(day, day.calls[index], stop, precision, from, level)
  claim level >= stop.end.level

  if day.calls[index].charger is some(charger) {
    (capacity, tapers, power) = (day.battery.capacity, day.battery.tapers, charger.power)
    planned = power * stop.charging
    most = power * charger.window(stop.loading + stop.waiting)
    fuller_stays_ahead(capacity, tapers, power, stop.start.level, planned, from, planned)
    fuller_stays_ahead(capacity, tapers, power, stop.start.level, planned, from, most)
  }
}

// A ferry that ends this call with `level` can finish the day, at some speeds and at any cost.
spec fn can_finish(day: Day, call: Int, level: Int) -> Bool {
  decreases day.legs.size - call

  if call >= day.legs.size { return level >= max(day.end_level, day.reserve) }
  any sailing: Seconds {
    any target: Joules {
      can_sail(day, call, level, sailing, target) and can_finish(day, call + 1, target)
    }
  }
}

// Leaving with the printed "Least", or more, the day can be finished with every crossing heavy.
// With a step less, which is 0.1% or 1%, or less still, it can't.
pub proof fn least_is_exact(
  day: Day,
  limits: Limits,
  precision: Precision,
  leg: Size,
  level: Joules,
) {
  require are_limits(day, limits), leg < day.legs.size, level <= day.battery.capacity

  spec heavy = day.heavy(limits.kept_margin)
  spec printed = gauge.least(day, limits.bands[leg], precision).units
  claim printed <= 1000 and printed % precision.step == 0
  claim if level * 1000 >= printed * day.battery.capacity { can_finish(heavy, leg, level) }
  claim if level * 1000 <= (printed - precision.step) * day.battery.capacity {
    not can_finish(heavy, leg, level)
  }

  if level >= limits.bands[leg].low {
    finishes_from_least(heavy, limits.bands, leg, level)
  } else {
    fails_below_least(heavy, limits.bands, leg, level)
  }
}

// A crew that leaves with at least the planned level, sails the card's time, and uses at most the
// card's margin extra, arrives with at least the reserve, and can still finish the day with every
// later crossing heavy. By `card_is_safe`, a crew that keeps to the card has that level.
pub proof fn margin_is_safe(
  day: Day,
  limits: Limits,
  plan: Plan,
  leg: Size,
  level: Joules,
  used: Size,
) {
  require are_limits(day, limits), is_sound(day, plan), keeps_margin(day, limits, plan)
  require leg < day.legs.size, plan.crossings[leg].start.level <= level <= day.battery.capacity
  require day.curve.energy(day.legs[leg].passage, plan.crossings[leg].sailing) is some(usual)
    and (used - 1) * 1000 < usual * (1000 + limits.kept_margin)

  spec heavy = day.heavy(limits.kept_margin)
  spec stay = day.calls[leg + 1].ends - plan.crossings[leg].end.time
  claim level - used >= day.reserve
  claim any target: Joules {
    can_stop(day, leg + 1, level - used, stay, target) and can_finish(heavy, leg + 1, target)
  }

  crossing = plan.crossings[leg]
  worst = Pace {
    sailing: crossing.sailing,
    energy: heavy.energy(leg, crossing.sailing) else 0,
    stay,
  }

  reaches_no_less(day, leg + 1, crossing.start.level, worst, level, Pace { ..worst, energy: used })
  fullest = day.calls[leg + 1].fullest(day.battery, level - used, stay)
  finishes_from_least(heavy, limits.bands, leg + 1, fullest)

  // So the claim's target is the most that the stop can give.
  prove can_stop(day, leg + 1, level - used, stay, fullest)
}

proof fn finishes_from_least(day: Day, bands: [Band], call: Size, level: Joules) {
  require are_least(day, bands), call < bands.size, bands[call].low <= level <= day.battery.capacity
  claim can_finish(day, call, level)
  decreases day.legs.size - call

  if call == day.legs.size { return }
  least = bands[call].low
  prove every pace: Pace {
    if day.is_pace(call, pace) and day.reach(call + 1, least, pace) >= bands[call + 1].low {
      can_finish(day, call, level)
    }
  } by {
    reaches_no_less(day, call + 1, least, pace, level, pace)
    fullest = day.reach(call + 1, level, pace)
    finishes_from_least(day, bands, call + 1, fullest)
  }
}

proof fn fails_below_least(day: Day, bands: [Band], call: Size, level: Joules) {
  require are_least(day, bands), call < bands.size, level < bands[call].low
  claim not can_finish(day, call, level)
  decreases day.legs.size - call

  if call == day.legs.size { return }
  prove every sailing: Seconds {
    every target: Joules {
      if can_sail(day, call, level, sailing, target) { not can_finish(day, call + 1, target) }
    }
  } by {
    pace = Pace {
      sailing,
      energy: day.energy(call, sailing) else 0,
      stay: day.stay_after(call, sailing),
    }

    reaches_no_less(day, call + 1, level, pace, bands[call].low - 1, pace)

    // Whatever the ferry does, it leaves the next quay below the least level too.
    prove day.is_pace(call, pace) and target < bands[call + 1].low
    fails_below_least(day, bands, call + 1, target)
  }
}
