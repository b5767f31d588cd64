// The weather margin that a day can have, and the levels that it asks for.
import ./band { Band, are_least, are_workable, bands_of }
import ./day { Day, Pace, exact_extra, extra_grows, reaches_no_less }
import ./feasibility {
  Obstacle, are_fullest, can_reach, fails_first_on, fullest_at, is_reached, is_workable,
  reaches_first, reaches_next,
}
import ./plan { Plan, can_sail, is_sound, is_sound_stop }
import ./units { Joules, Permille, Seconds }

// What a plan has to keep to. The bottom of each band is the call's least level, for crossings that
// are heavy by the kept margin, and the top is the most that usual ones can leave with. If the kept
// margin is less than the one asked for, `cut_at` is the first leg that fails with all of that.
pub data Limits { kept_margin: Permille, cut_at: Size?, bands: List<Band> }

pub spec fn are_limits(day: Day, limits: Limits) -> Bool {
  day.is_usual()
    and (limits.cut_at else 0) < day.legs.size
    and are_workable(day, limits.bands)
    and are_least(day.heavy(limits.kept_margin), limits.bands)
}

// A ferry that sets out on the leg with `level`, and sails it in `sailing`, arrives with at least
// the reserve, and could leave the next quay with `goal` or more.
pub spec fn passes(day: Day, leg: Int, level: Int, sailing: Seconds, goal: Int) -> Bool {
  0 <= leg < day.legs.size
    and day.energy(leg, sailing) is some(used)
    and can_sail(day, leg, level, sailing, max(goal, level - used))
}

// Every leg of the plan passes when it's sailed heavy.
pub spec fn keeps_margin(day: Day, limits: Limits, plan: Plan) -> Bool {
  plan.crossings.size < limits.bands.size and every leg, crossing in plan.crossings {
    goal = limits.bands[leg + 1].low
    passes(day.heavy(limits.kept_margin), leg, crossing.start.level, crossing.sailing, goal)
  }
}

// This is `can_reach` for a heavy crossing, in terms of the usual paces that the search tries.
pub spec fn can_reach_heavy(day: Day, margin: Permille, leg: Int, level: Int, goal: Int) -> Bool {
  any pace: Pace {
    day.is_pace(leg, pace)
      and day.reach(leg + 1, level - exact_extra(pace.energy, margin), pace) >= goal
  }
}

// What a heavy crossing can reach, a usual one can too, from that level or a higher one.
pub proof fn has_usual_pace(
  day: Day,
  margin: Permille,
  leg: Size,
  level: Int,
  higher: Int,
  goal: Int,
) {
  require day.is_usual(), level <= higher <= day.battery.capacity
  require can_reach(day.heavy(margin), leg, level, goal)
  claim can_reach_heavy(day, margin, leg, level, goal) and can_reach(day, leg, higher, goal)

  heavy = day.heavy(margin)
  prove every pace: Pace {
    if heavy.is_pace(leg, pace) and heavy.reach(leg + 1, level, pace) >= goal {
      can_reach_heavy(day, margin, leg, level, goal) and can_reach(day, leg, higher, goal)
    }
  } by {
    usual = Pace { ..pace, energy: day.energy(leg, pace.sailing) else 0 }
    reaches_no_less(day, leg + 1, level - exact_extra(usual.energy, margin), usual, higher, usual)
  }
}

// Usual crossings can reach each least level.
proof fn reaches_least(day: Day, margin: Permille, bands: [Band], highs: [Joules], call: Int) {
  require day.is_usual(), are_fullest(day, highs), are_workable(day.heavy(margin), bands)
  require 0 <= call < highs.size
  claim bands[call].low <= highs[call]

  if call > 0 {
    reaches_least(day, margin, bands, highs, call - 1)
    has_usual_pace(day, margin, call - 1, bands[call - 1].low, highs[call - 1], bands[call].low)
  }
}

// A day that works with one margin works with any smaller one.
proof fn works_lighter(day: Day, lighter: Permille, heavier: Permille) {
  require lighter <= heavier
  claim if is_workable(day.heavy(heavier)) { is_workable(day.heavy(lighter)) }

  prove every plan: Plan {
    if is_sound(day.heavy(heavier), plan) { is_workable(day.heavy(lighter)) }
  } by {
    (light, first) = (day.heavy(lighter), plan.stops[0])
    level = fullest_at(light, 0, day.start_level, first.loading + first.waiting)
    reaches_first(light, level)
    stays_ahead_of(day, lighter, heavier, plan, 0, level)
  }
}

// In lighter weather, a ferry that sails the plan's times and charges all it can gets to the end.
proof fn stays_ahead_of(
  day: Day,
  lighter: Permille,
  heavier: Permille,
  plan: Plan,
  leg: Size,
  level: Joules,
) {
  require lighter <= heavier, is_sound(day.heavy(heavier), plan), leg <= day.legs.size
  require is_reached(day.heavy(lighter), leg, level)
  require plan.stops[leg].end.level <= level <= day.battery.capacity
  claim is_workable(day.heavy(lighter))
  decreases day.legs.size - leg

  if leg == day.legs.size { return }
  (light, sailing, stop) = (day.heavy(lighter), plan.crossings[leg].sailing, plan.stops[leg + 1])
  usual = day.curve.energy(day.legs[leg].passage, sailing) else 0

  // The lighter crossing uses no more.
  extra_grows(usual, lighter, usual, heavier)
  arrival = level - (light.energy(leg, sailing) else 0)
  prove is_sound_stop(light, leg + 1, stop) and stop.start.level <= arrival
  next = fullest_at(light, leg + 1, arrival, stop.loading + stop.waiting)
  prove can_sail(light, leg, level, sailing, next)
  reaches_next(light, leg, level, next)
  stays_ahead_of(day, lighter, heavier, plan, leg + 1, next)
}

// The first leg that fails if every crossing is this heavy.
fn failing_leg(day: Day, margin: Permille) -> Size? {
  claim (result is none) == is_workable(day.heavy(margin))
  claim if result is some(leg) { fails_first_on(day.heavy(margin), leg) }
  claim never panics

  _ = feasibility.fullest_levels(day.heavy(margin)) catch obstacle { return obstacle.leg }
  none
}

// The largest margin that works, for a day that works with none, but not with `too_large`.
fn largest_below(day: Day, too_large: Permille) -> Permille {
  proved require is_workable(day.heavy(0)), not is_workable(day.heavy(too_large))
  claim result < too_large
  claim is_workable(day.heavy(result)) and not is_workable(day.heavy(result + 1))
  claim never panics

  var low: Permille = 0, high = too_large
  while low + 1 < high {
    invariant low < high <= too_large

    middle = (low + high) / 2
    if failing_leg(day, middle) is none { low = middle } else { high = middle }
  }

  low
}

// The kept margin is the largest that works, up to the one asked for, and a cut is never silent.
spec fn is_best_margin(day: Day, asked: Permille, limits: Limits) -> Bool {
  kept = limits.kept_margin
  kept <= asked
    and is_workable(day.heavy(kept))
    and every larger in kept + 1..asked + 1 { not is_workable(day.heavy(larger)) }
    and if limits.cut_at is some(leg) {
      fails_first_on(day.heavy(asked), leg)
    } else {
      kept == asked
    }
}

// Fails with the first obstacle if the day doesn't work even with no margin.
pub fn limits_of(day: Day) -> Limits {
  require day.is_usual()

  // Every day gets an answer, and so by the claims below, a workable one gets its limits.
  claim never panics
  claim terminates
  claim if succeeds { are_limits(day, result) }
  claim if fails Obstacle { leg: blamed, .. } { fails_first_on(day, blamed) }
  claim if succeeds { is_best_margin(day, day.asked_margin else 0, result) }

  highs = feasibility.fullest_levels(day)
  asked = day.asked_margin else 0
  cut_at = failing_leg(day, asked)
  kept_margin = if cut_at is none { asked } else { largest_below(day, asked) }
  prove every larger in kept_margin + 1..asked + 1 { not is_workable(day.heavy(larger)) } by {
    works_lighter(day, kept_margin + 1, larger)
  }

  heavy_bands = bands_of(day.heavy(kept_margin)) catch _ { never }
  prove every call, high in highs { heavy_bands[call].low <= high } by {
    reaches_least(day, kept_margin, heavy_bands, highs, call)
  }

  bands = List.filled_by(highs.size, call => Band { low: heavy_bands[call].low, high: highs[call] })
  prove every leg in 0..day.legs.size {
    can_reach(day, leg, bands[leg].low, bands[leg + 1].low)
  } by {
    has_usual_pace(day, kept_margin, leg, bands[leg].low, bands[leg].low, bands[leg + 1].low)
  }

  Limits { kept_margin, cut_at, bands }
}
