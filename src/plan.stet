// A plan for the day, and the rules that it has to keep. The search only proposes speeds and
// battery levels. This module works out all that follows from them, and refuses unsafe ones.
import ./day { Day }
import ./units { Joules, Seconds }

// The seconds that each leg takes, and the battery's level at the end of each call.
pub data Proposal { sailings: List<Seconds>, levels: List<Joules> }

// The time of day, and what the battery holds then.
pub data State { time: Seconds, level: Joules }

// `charging` overlaps the loading and the waiting.
pub data Stop { start: State, loading: Seconds, waiting: Seconds, charging: Seconds, end: State }
pub data Crossing { start: State, sailing: Seconds, end: State }

pub fn Stop.bought(self) -> Int { @end.level - @start.level }

// There's a stop for each call, and a crossing for each leg.
pub data Plan { stops: List<Stop>, crossings: List<Crossing> }

pub spec fn is_sound_stop(day: Day, index: Int, stop: Stop) -> Bool {
  call = day.calls.get(index) else return false
  stop.end.time == call.ends
    and stop.loading == call.loading
    and stop.start.time + stop.loading + stop.waiting == stop.end.time
    and day.least_arrival(index) <= stop.start.level <= stop.end.level <= day.battery.capacity
    and (index < day.legs.size or stop.end.level >= day.end_level)
    and if call.charger is some(charger) {
      (stop.charging == 0 or stop.charging + charger.plugging <= stop.loading + stop.waiting)
        and stop.end.level <= day.battery.charged(stop.start.level, charger.power, stop.charging)
    } else {
      stop.charging == 0 and stop.end.level == stop.start.level
    }
}

pub spec fn is_sound_crossing(day: Day, index: Int, crossing: Crossing) -> Bool {
  leg = day.legs.get(index) else return false
  used = day.energy(index, crossing.sailing) else return false
  crossing.start.time + crossing.sailing == crossing.end.time
    and crossing.end.time <= leg.due
    and crossing.start.level - used == crossing.end.level
    and crossing.end.level >= day.reserve
}

// Says that the plan keeps every rule from the day's start to the end of the stop that follows its
// last crossing, which needn't be the day's last.
pub spec fn is_sound_so_far(day: Day, plan: Plan) -> Bool {
  plan.stops.size == plan.crossings.size + 1
    and plan.stops[0].start.time == day.start
    and plan.stops[0].start.level == day.start_level
    and every i, stop in plan.stops { is_sound_stop(day, i, stop) }
    and every i, crossing in plan.crossings {
      is_sound_crossing(day, i, crossing)
        and crossing.start == plan.stops[i].end
        and crossing.end == plan.stops[i + 1].start
    }
}

pub spec fn is_sound(day: Day, plan: Plan) -> Bool {
  plan.crossings.size == day.legs.size and is_sound_so_far(day, plan)
}

// Each crossing takes at least a second, which limits how many stops a day can have.
pub proof fn takes_time(day: Day, plan: Plan, index: Int) {
  require is_sound(day, plan), 0 <= index < plan.stops.size
  claim plan.stops[index].end.time >= day.start + index

  if index > 0 { takes_time(day, plan, index - 1) }
}

// A ferry that reaches the call with `level`, and stays for `stay`, can leave with `target`.
pub spec fn can_stop(day: Day, call: Int, level: Int, stay: Int, target: Int) -> Bool {
  0 <= call < day.calls.size
    and day.calls[call].loading <= stay <= day.calls[call].ends
    and day.least_arrival(call) <= level <= target <= day.battery.capacity
    and target <= day.calls[call].fullest(day.battery, level, stay)
}

// A ferry that sets out on the leg with `level` can sail it in `sailing`, and leave the next quay
// with `target`.
pub spec fn can_sail(day: Day, leg: Int, level: Int, sailing: Seconds, target: Int) -> Bool {
  0 <= leg < day.legs.size
    and sailing <= day.longest_sailing(leg)
    and day.energy(leg, sailing) is some(used)
    and can_stop(day, leg + 1, level - used, day.stay_after(leg, sailing), target)
}

fn make_stop(day: Day, index: Size, start: State, target: Joules) -> Stop? {
  require index < day.calls.size
  claim if result is some(stop) { stop.start == start and is_sound_stop(day, index, stop) }
  claim if can_stop(day, index, start.level, day.calls[index].ends - start.time, target)
      and (index < day.legs.size or target >= day.end_level) {
    result is not none
  }

  claim if result is some(stop) { stop.end.level == target }

  call = day.calls[index]
  stay = call.ends - start.time
  if stay < call.loading { return none }
  if not (day.least_arrival(index) <= start.level <= target <= day.battery.capacity) { return none }
  if index == day.legs.size and target < day.end_level { return none }

  var charging: Seconds = 0
  if target > start.level {
    charger = try call.charger
    charging =
      try day.battery.time_to_charge(start.level, charger.power, target, charger.window(stay))
  }

  end = State { time: call.ends, level: target }
  Stop { start, loading: call.loading, waiting: stay - call.loading, charging, end }
}

fn make_crossing(day: Day, index: Size, start: State, sailing: Seconds) -> Crossing? {
  require index < day.legs.size
  claim if result is some(crossing) {
    crossing.start == start and is_sound_crossing(day, index, crossing)
  }

  leg = day.legs[index]
  used = try day.energy(index, sailing)
  if start.time + sailing > leg.due or start.level - used < day.reserve { return none }
  Crossing { start, sailing, end: State { time: start.time + sailing, level: start.level - used } }
}

// Each step of the proposal can be taken from where the one before it ends.
pub spec fn can_follow(day: Day, proposal: Proposal) -> Bool {
  (sailings, levels) = (proposal.sailings, proposal.levels)
  sailings.size == day.legs.size
    and levels.size == day.calls.size
    and can_stop(day, 0, day.start_level, day.calls[0].ends - day.start, levels[0])
    and levels[day.legs.size] >= day.end_level
    and every leg, sailing in sailings { can_sail(day, leg, levels[leg], sailing, levels[leg + 1]) }
}

pub spec fn is_as_proposed(plan: Plan, proposal: Proposal) -> Bool {
  every i, crossing in plan.crossings {
    proposal.sailings.get(i) == crossing.sailing and proposal.levels.get(i) == crossing.start.level
  }
}

// Follows a proposal through the day. Returns none if it breaks a rule.
pub fn follow(day: Day, proposal: Proposal) -> Plan? {
  require proposal.sailings.size == day.legs.size, proposal.levels.size == day.calls.size
  claim if result is some(plan) { is_sound(day, plan) }
  claim if can_follow(day, proposal) { result is not none }
  claim if result is some(plan) { is_as_proposed(plan, proposal) }
  claim never panics

  // Nobody is left on the quay by an early departure, or adrift by a flat battery.
  claim if result is some(plan) {
    every i, crossing in plan.crossings {
      crossing.start.time >= day.calls[i].ends
        and crossing.start.level > crossing.end.level >= day.reserve
    }
  }

  // No second of the day is lost or counted twice.
  claim if result is some(plan) {
    plan.crossings.sum(crossing => crossing.sailing)
        + plan.stops.sum(stop => stop.loading + stop.waiting)
      == day.calls[day.legs.size].ends - day.start
  }

  morning = State { time: day.start, level: day.start_level }
  var plan = Plan { stops: [try make_stop(day, 0, morning, proposal.levels[0])], crossings: [] }
  for i in 0..day.legs.size {
    invariant plan.crossings.size == i and is_sound_so_far(day, plan)
    invariant plan.stops[i].end.level == proposal.levels[i] and is_as_proposed(plan, proposal)
    invariant plan.crossings.sum(crossing => crossing.sailing)
        + plan.stops.sum(stop => stop.loading + stop.waiting)
      == plan.stops[i].end.time - day.start

    crossing = try make_crossing(day, i, plan.stops[i].end, proposal.sailings[i])
    plan.stops.push(try make_stop(day, i + 1, crossing.end, proposal.levels[i + 1]))
    plan.crossings.push(crossing)
  }

  plan
}
