// A day's service as the crew entered it: the ferry, its timetable and the chargers.
import ./battery { Battery, fuller_stays_ahead }
import ./power_curve { Passage, PowerCurve }
import ./units { Joules, Permille, Price, Seconds, Watts, max_crossing }

// `plugging` is the part of each stop that goes to connecting and disconnecting.
pub data Charger { power: Watts, price: Price, plugging: Seconds = 0 }

// A call at a quay. It ends at the timetable's next departure, or with the day.
pub data Call { quay: Text, charger: Charger?, loading: Seconds, ends: Seconds }

// `due` is the timetable's arrival.
pub data Leg { passage: Passage, due: Seconds }

// Leg i sails from call i to call i + 1.
pub data Day {
  ferry: Text?,
  battery: Battery,
  curve: PowerCurve,
  reserve: Joules,
  start: Seconds,
  start_level: Joules,
  end_level: Joules,  // the least that the day may end with
  calls: List<Call>,
  legs: List<Leg>,
  asked_margin: Permille? = none,  // as the file asks for it
  // what every crossing uses extra, which is nothing in a day as it's read
  margin_in_force: Permille = 0,
  is_planned_again: Bool = false,  // it starts from a quay that the ferry has already reached
  earlier_legs: Size = 0,          // how many of the file's legs are left out
} where legs.size >= 1 and calls.size == legs.size + 1 and start_level <= battery.capacity

// What's left of the day, for a ferry that reached the leg's quay at `time` with `level`.
pub fn Day.rest_from(self, leg: Size, time: Seconds, level: Joules) -> Day {
  require not @is_planned_again, leg < @legs.size, level <= @battery.capacity

  Day {
    ..self,
    start: time,
    start_level: level,
    calls: @calls[leg..],
    legs: @legs[leg..],
    is_planned_again: true,
    earlier_legs: leg,
  }
}

// The crew counts the file's legs, from 1.
pub fn Day.leg_number(self, leg: Size) -> Int { @earlier_legs + leg + 1 }

// The least that the ferry may reach a call with. When the day is planned again, its first arrival
// has already happened.
pub fn Day.least_arrival(self, call: Int) -> Joules {
  if call == 0 and @is_planned_again { 0 } else { @reserve }
}

// A day as it's read has usual crossings, whatever margin it asks for. Planning has to start from
// such a day, since the card's figures are for usual crossings, and the search adds the margin to
// those itself. Given a heavy day, it would count the margin twice.
pub fn Day.is_usual(self) -> Bool { @margin_in_force == 0 }

// The same day with every crossing heavy, by this margin in place of any that was in force.
pub fn Day.heavy(self, margin: Permille) -> Day { Day { ..self, margin_in_force: margin } }

// What a heavy crossing uses on top of its usual joules.
pub fn extra(usual: Int, margin: Permille) -> Int {
  require 0 <= usual <= max_crossing
  claim result == exact_extra(usual, margin)

  (usual * margin).ceil_div(1000)
}

// The same for claims, whose numbers have no limit.
pub spec fn exact_extra(usual: Int, margin: Permille) -> Int {
  opaque

  claim if usual >= 0 { 0 <= result <= usual }
  claim if margin == 0 { result == 0 }

  (usual * margin).ceil_div(1000)
}

pub proof fn extra_grows(less: Int, lighter: Permille, more: Int, heavier: Permille) {
  require 0 <= less <= more, lighter <= heavier
  claim exact_extra(less, lighter) <= exact_extra(more, heavier)
}

// The joules that the leg takes, or none if sailing it in that time needs a speed outside the
// curve.
pub fn Day.energy(self, leg: Size, sailing: Seconds) -> Int? {
  require leg < @legs.size
  claim never panics

  // It's the usual joules plus the margin's share of them, rounded up to a joule.
  claim if @curve.energy(@legs[leg].passage, sailing) is some(usual) {
    result is some(used) and (used - 1) * 1000 < usual * (1000 + @margin_in_force) <= used * 1000
  } else {
    result is none
  }

  usual = try @curve.energy(@legs[leg].passage, sailing)
  usual + extra(usual, @margin_in_force)
}

// The latest arrival that both keeps the timetable and leaves time to load for the next leg. It's
// negative if that loading would have to begin before midnight.
pub fn Day.deadline(self, leg: Size) -> Int {
  require leg < @legs.size

  next = @calls[leg + 1]
  min(@legs[leg].due, next.ends - next.loading)
}

// The most seconds that the leg may take. It's zero or less if the timetable leaves it no time.
pub fn Day.longest_sailing(self, leg: Size) -> Int {
  require leg < @legs.size

  @deadline(leg) - @calls[leg].ends
}

// The time at the next quay, if the leg takes `sailing`.
pub fn Day.stay_after(self, leg: Size, sailing: Seconds) -> Seconds {
  require leg < @legs.size, sailing <= @longest_sailing(leg)

  @calls[leg + 1].ends - @calls[leg].ends - sailing
}

// One way to sail a leg: the time that it takes, the joules that it uses, and the stay that it
// leaves at the next quay.
pub data Pace { sailing: Seconds, energy: Int, stay: Seconds }

pub spec fn Day.is_pace(self, leg: Int, pace: Pace) -> Bool {
  0 <= leg < @legs.size
    and pace.sailing <= @longest_sailing(leg)
    and @energy(leg, pace.sailing) == pace.energy
    and pace.stay == @stay_after(leg, pace.sailing)
}

pub spec fn is_thriftiest_first(paces: [Pace]) -> Bool {
  every j in 0..paces.size {
    every i in 0..j { paces[i].energy <= paces[j].energy }
  }
}

// Every way to sail the leg on time, from the thriftiest. Of equals, the faster comes first.
pub fn Day.paces(self, leg: Size) -> List<Pace> {
  require leg < @legs.size
  claim never panics
  claim every pace in result { @is_pace(leg, pace) }
  claim every pace: Pace {
    if @is_pace(leg, pace) { result.has(pace) }
  }

  claim is_thriftiest_first(result)

  var found = List<Pace>()
  for sailing in 0..@longest_sailing(leg) + 1 {
    invariant every pace: Pace {
      if @is_pace(leg, pace) and pace.sailing < sailing { found.has(pace) }
    }

    energy = @energy(leg, sailing) else continue
    found.push(Pace { sailing, energy, stay: @stay_after(leg, sailing) })
  }

  found.sorted_by(pace => pace.energy)
}

// Leaves out a pace if a faster one uses no more energy, as happens at low speed against a current.
pub fn without_waste(paces: [Pace]) -> List<Pace> {
  proved require is_thriftiest_first(paces)
  claim is_thriftiest_first(result)
  claim every pace in result { paces.has(pace) }
  claim every pace in paces {
    any lean in result { lean.energy <= pace.energy and lean.stay >= pace.stay }
  }

  var kept = List<Pace>()
  for pace in paces {
    if kept.last() is some(thriftier) and thriftier.stay >= pace.stay { continue }
    kept.push(pace)
  }

  kept
}

// The seconds of a stay in which power can flow. Charging goes on while the ferry loads.
pub fn Charger.window(self, stay: Seconds) -> Seconds { max(stay - @plugging, 0) }

// The highest level that the battery can have after a stay at this call.
pub fn Call.fullest(self, battery: Battery, from: Joules, stay: Seconds) -> Joules {
  require from <= battery.capacity
  claim from <= result <= battery.capacity

  charger = @charger else return from
  battery.charged(from, charger.power, charger.window(stay))
}

// The highest level that the call can end with, for a ferry that sets out for it with `level` at
// this pace. It's -1 if the ferry would arrive with too little.
pub spec fn Day.reach(self, call: Int, level: Int, pace: Pace) -> Int {
  arrival = level - pace.energy
  if 0 <= call < @calls.size and @least_arrival(call) <= arrival <= @battery.capacity {
    @calls[call].fullest(@battery, arrival, pace.stay)
  } else {
    -1
  }
}

// A ferry that arrives with no less, and no later, can leave with no less.
pub proof fn reaches_no_less(day: Day, call: Int, low: Int, worse: Pace, high: Int, better: Pace) {
  require low - worse.energy <= high - better.energy <= day.battery.capacity,
    worse.stay <= better.stay
  claim day.reach(call, low, worse) <= day.reach(call, high, better)

  if day.calls.get(call)?.charger is some(charger) {
    fuller_stays_ahead(
      day.battery.capacity,
      day.battery.tapers,
      charger.power,
      low - worse.energy,
      charger.power * charger.window(worse.stay),
      high - better.energy,
      charger.power * charger.window(better.stay),
    )
  }
}

// Nothing can be bought at a quay with no charger, so its price makes no difference.
pub fn Call.price(self) -> Price { @charger?.price else 0 }
