// Whether a day can be sailed at all, whatever it costs. Departure times are fixed, so all that one
// leg hands to the next is the battery's level, and a fuller battery is never worse. It's therefore
// enough to follow the ferry that leaves each quay as full as it can.
import ./battery { fuller_stays_ahead }
import ./day { Day, Pace }
import ./plan {
  Crossing, Plan, State, Stop, can_sail, can_stop, is_sound, is_sound_so_far, is_sound_stop,
}
import ./units { Joules, Seconds, seconds_per_hour }

// A workable day has no more, since each leg takes at least a second.
pub const max_calls = 48 * seconds_per_hour

pub type Reason =
  | starts_below_reserve
  | no_time_to_load  // before the day's first departure
  | leaves_below_reserve(fullest: Joules)
  | no_headway
  | too_slow(shortest: Int)
  | no_whole_second  // the curve is so narrow that its speeds fall between two sailing times
  | short_of_charge(fullest: Joules, least_used: Int)
  | short_at_end(fullest: Joules)

// The first leg that no plan gets through, counted from 0.
pub data Obstacle { leg: Size, reason: Reason }

// The rival plan gets through the leg and the stop after it without breaking a rule.
pub spec fn gets_through(day: Day, rival: Plan, leg: Size) -> Bool {
  is_sound_so_far(day, rival) and leg < rival.crossings.size
}

// No plan gets through this leg, and some plan gets through all those before it.
pub spec fn fails_first_on(day: Day, leg: Size) -> Bool {
  leg < day.legs.size
    and every rival: Plan { not gets_through(day, rival, leg) }
    and (leg == 0 or any rival: Plan { gets_through(day, rival, leg - 1) })
}

pub spec fn is_workable(day: Day) -> Bool {
  any plan: Plan { is_sound(day, plan) }
}

spec fn sets_out_behind(day: Day, rival: Plan, leg: Size, level: Joules) -> Bool {
  gets_through(day, rival, leg) and rival.stops[leg].end.level <= level
}

spec fn ends_behind(rival: Plan, leg: Size, level: Joules?) -> Bool {
  level is some(most) and rival.stops.get(leg + 1) is some(stop) and stop.end.level <= most
}

// The plan keeps every rule up to the end of this call, where it breaks off with `level`.
spec fn leads_to(day: Day, plan: Plan, call: Int, level: Int) -> Bool {
  is_sound_so_far(day, plan) and plan.crossings.size == call and plan.stops[call].end.level == level
}

// A stop that's plugged in for as long as it can be.
spec fn longest_stop(day: Day, index: Size, start: State, target: Joules) -> Stop {
  require index < day.calls.size
  require can_stop(day, index, start.level, day.calls[index].ends - start.time, target)
  claim if index < day.legs.size or target >= day.end_level { is_sound_stop(day, index, result) }

  call = day.calls[index]
  stay = call.ends - start.time
  Stop {
    start,
    loading: call.loading,
    waiting: stay - call.loading,
    charging: if call.charger is some(charger) { charger.window(stay) } else { 0 },
    end: State { time: call.ends, level: target },
  }
}

// The plan with one more leg, and the stop after it.
spec fn extended(
  day: Day,
  plan: Plan,
  leg: Size,
  level: Joules,
  sailing: Seconds,
  target: Joules,
) -> Plan {
  require leads_to(day, plan, leg, level), can_sail(day, leg, level, sailing, target)
  claim if leg + 1 < day.legs.size or target >= day.end_level {
    leads_to(day, result, leg + 1, target)
  }

  start = plan.stops[leg].end
  used = day.energy(leg, sailing) else 0
  end = State { time: start.time + sailing, level: level - used }
  Plan {
    stops: plan.stops + [longest_stop(day, leg + 1, end, target)],
    crossings: plan.crossings + [Crossing { start, sailing, end }],
  }
}

// Some plan ends this call with `level`, unless that's too little to end the day with.
pub spec fn is_reached(day: Day, call: Int, level: Int) -> Bool {
  (call == day.legs.size and level < day.end_level)
    or any plan: Plan { leads_to(day, plan, call, level) }
}

pub proof fn reaches_first(day: Day, target: Joules) {
  require can_stop(day, 0, day.start_level, day.calls[0].ends - day.start, target)
  claim is_reached(day, 0, target)

  stop = longest_stop(day, 0, State { time: day.start, level: day.start_level }, target)
  prove leads_to(day, Plan { stops: [stop], crossings: [] }, 0, target)
}

pub proof fn reaches_next(day: Day, leg: Size, level: Joules, target: Joules) {
  require is_reached(day, leg, level),
    any sailing: Seconds { can_sail(day, leg, level, sailing, target) }
  claim is_reached(day, leg + 1, target)

  prove every plan: Plan {
    every sailing: Seconds {
      if leads_to(day, plan, leg, level) and can_sail(day, leg, level, sailing, target) {
        is_reached(day, leg + 1, target)
      }
    }
  } by {
    prove if leg + 1 < day.legs.size or target >= day.end_level {
      leads_to(day, extended(day, plan, leg, level, sailing, target), leg + 1, target)
    }
  }
}

// A ferry that sets out on the leg with `level` can leave the next quay with `goal` or more.
pub spec fn can_reach(day: Day, leg: Int, level: Int, goal: Int) -> Bool {
  any pace: Pace {
    day.is_pace(leg, pace) and day.reach(leg + 1, level, pace) >= goal
  }
}

// The highest level that a call can end with.
pub fn fullest_at(day: Day, call: Size, level: Joules, stay: Seconds) -> Joules {
  require call < day.calls.size, level <= day.battery.capacity
  claim result <= day.battery.capacity
  claim every stop: Stop {
    if is_sound_stop(day, call, stop)
        and stop.start.level <= level
        and stop.loading + stop.waiting <= stay {
      stop.end.level <= result
    }
  } by {
    if day.calls[call].charger is some(charger) {
      fuller_stays_ahead(
        day.battery.capacity,
        day.battery.tapers,
        charger.power,
        stop.start.level,
        charger.power * stop.charging,
        level,
        charger.power * charger.window(stay),
      )
    }
  }

  day.calls[call].fullest(day.battery, level, stay)
}

// The highest level at the end of the next call, for a ferry that sets out on the leg with `level`
// and sails it in `sailing`. Returns none if it can't, or would arrive late or below the reserve.
fn fullest_by(day: Day, leg: Size, level: Joules, sailing: Seconds) -> Joules? {
  require leg < day.legs.size, level <= day.battery.capacity
  claim if result is some(most) { most <= day.battery.capacity }
  claim if result is some(most) { can_sail(day, leg, level, sailing, most) }
  claim if result is some(most) { can_reach(day, leg, level, most) }
  claim every pace: Pace {
    if day.is_pace(leg, pace) and pace.sailing == sailing {
      day.reach(leg + 1, level, pace) == (result else -1)
    }
  }

  claim every rival: Plan {
    if sets_out_behind(day, rival, leg, level) and rival.crossings[leg].sailing == sailing {
      ends_behind(rival, leg, result)
    }
  }

  used = try day.energy(leg, sailing)
  if sailing > day.longest_sailing(leg) or level - used < day.reserve { return none }
  spec pace = Pace { sailing, energy: used, stay: day.stay_after(leg, sailing) }
  prove day.is_pace(leg, pace) and day.reach(leg + 1, level, pace) >= 0
  fullest_at(day, leg + 1, level - used, day.stay_after(leg, sailing))
}

// The same, for the best of all sailing times.
pub fn fullest_after(day: Day, leg: Size, level: Joules) -> Joules? {
  require leg < day.legs.size, level <= day.battery.capacity
  claim if result is some(most) { most <= day.battery.capacity }
  claim if result is some(most) {
    any sailing: Seconds { can_sail(day, leg, level, sailing, most) }
  }

  claim every rival: Plan {
    if sets_out_behind(day, rival, leg, level) { ends_behind(rival, leg, result) }
  }

  claim if result is some(most) { can_reach(day, leg, level, most) }
  claim not can_reach(day, leg, level, (result else -1) + 1)
  claim never panics

  var best: Joules? = none
  for sailing in 0..day.longest_sailing(leg) + 1 {
    invariant every pace: Pace {
      if day.is_pace(leg, pace) and pace.sailing < sailing {
        day.reach(leg + 1, level, pace) <= (best else -1)
      }
    }

    invariant every rival: Plan {
      if sets_out_behind(day, rival, leg, level) and rival.crossings[leg].sailing < sailing {
        ends_behind(rival, leg, best)
      }
    }

    reached = fullest_by(day, leg, level, sailing) else continue
    best = max(reached, best else reached)
  }

  best
}

// Explains why a leg can't be sailed by a ferry that sets out with `level`.
fn diagnose(day: Day, leg: Size, level: Joules) -> Reason {
  passage = day.legs[leg].passage
  shortest = day.curve.shortest_sailing(passage) else return :no_headway
  if shortest > day.longest_sailing(leg) { return :too_slow(shortest) }
  thriftiest = day.paces(leg).first() else return :no_whole_second
  :short_of_charge(level, thriftiest.energy)
}

// The day can begin and end, and no call can end with more than its level here.
pub spec fn are_fullest(day: Day, levels: [Joules]) -> Bool {
  first = day.calls[0]
  levels.size == day.calls.size <= max_calls
    and day.start_level >= day.least_arrival(0)
    and day.start + first.loading <= first.ends
    and levels[0] == first.fullest(day.battery, day.start_level, first.ends - day.start)
    and levels[day.legs.size] >= max(day.end_level, day.reserve)
    and every level in levels { level <= day.battery.capacity }
    and every leg in 0..day.legs.size { is_most(day, leg, levels[leg], levels[leg + 1]) }
}

spec fn is_most(day: Day, leg: Int, level: Int, most: Int) -> Bool {
  can_reach(day, leg, level, most) and not can_reach(day, leg, level, most + 1)
}

// Returns the highest level that each call can end with, or fails with the first obstacle.
pub fn fullest_levels(day: Day) -> List<Joules> {
  claim if fails Obstacle { leg: blamed, .. } { fails_first_on(day, blamed) }
  claim if succeeds { are_fullest(day, result) }
  claim succeeds == is_workable(day)
  claim never panics

  first = day.calls[0]
  if day.start_level < day.least_arrival(0) {
    fail Obstacle { leg: 0, reason: :starts_below_reserve }
  }

  if day.start + first.loading > first.ends { fail Obstacle { leg: 0, reason: :no_time_to_load } }

  var level = fullest_at(day, 0, day.start_level, first.ends - day.start)
  if level < day.reserve {
    fail Obstacle { leg: 0, reason: :leaves_below_reserve(level) }
  }

  var levels: List<Joules> = [level]
  proof reaches_first(day, level)
  for leg in 0..day.legs.size {
    invariant levels.size == leg + 1 and levels[leg] == level >= day.reserve
    invariant day.calls[leg].ends >= leg

    // Some plan really has this level, and so the legs before this one can all be sailed.
    invariant is_reached(day, leg, level)
    invariant leg < 2 or any rival: Plan { gets_through(day, rival, leg - 2) }
    invariant every rival: Plan {
      if is_sound_so_far(day, rival) and leg < rival.stops.size {
        rival.stops[leg].end.level <= level
      }
    }

    spec before = level
    level = fullest_after(day, leg, level)
      else fail Obstacle { leg, reason: diagnose(day, leg, level) }
    proof reaches_next(day, leg, before, level)
    levels.push(level)
  }

  if level < day.end_level {
    fail Obstacle { leg: day.legs.size - 1, reason: :short_at_end(level) }
  }

  levels
}
