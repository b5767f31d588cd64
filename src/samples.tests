// Days that the tests of several modules share.
import random
import ./battery { Battery, Taper }
import ./day { Call, Charger, Day, Leg }
import ./power_curve { Passage, Point, PowerCurve }
import ./units { Joules, Seconds }

pub fn kwh(amount: Int) -> Joules { amount * 3_600_000 }
pub fn at(hour: Int, minute: Int) -> Seconds { hour * 3600 + minute * 60 }

// Three miles out and back. A crossing takes 50 kWh in 30 minutes, 120 kWh in 18, or 200 kWh in 15.
// Both chargers give 10 kWh a minute, or 2 above 400 kWh.
pub fn round_trip() -> Day {
  home = Charger { power: 600_000, price: 1_0000 }
  away = Charger { power: 600_000, price: 2_0000 }
  passage = Passage { distance: 3_000, current: 0 }
  Day {
    ferry: none,
    battery: Battery { capacity: kwh(500), tapers: [Taper { level: kwh(400), limit: 120_000 }] },
    curve: PowerCurve {
      points: [
        Point { speed: 6_000, power: 100_000 },
        Point { speed: 10_000, power: 400_000 },
        Point { speed: 12_000, power: 800_000 },
      ],
    },
    reserve: kwh(100),
    start: at(5, 50),
    start_level: kwh(120),
    end_level: 0,
    calls: [
      Call { quay: "Vik", charger: home, loading: 300, ends: at(6, 0) },
      Call { quay: "Øy", charger: away, loading: 300, ends: at(6, 40) },
      Call { quay: "Vik", charger: home, loading: 0, ends: at(7, 20) },
    ],
    legs: [Leg { passage, due: at(6, 30) }, Leg { passage, due: at(7, 10) }],
  }
}

// A day of a few hundred joules and a few seconds a leg, so that every plan can be tried. Its curve
// needn't rise, its tapers needn't fall, and its timetable may be impossible.
pub fn tiny_day(seed: u64) -> Day {
  var rng = random.new(seed)
  capacity = rng.between(60, 240)
  knee = rng.between(10, capacity - 10)
  tapers: List<Taper> = [
    Taper { level: knee, limit: rng.between(2, 9) },
    Taper { level: rng.between(knee + 1, capacity - 1), limit: rng.between(1, 4) },
  ]

  points: List<Point> = [
    Point { speed: rng.between(0, 5) * 1000, power: rng.between(1, 5) },
    Point { speed: rng.between(6, 9) * 1000, power: rng.between(3, 9) },
    Point { speed: rng.between(10, 16) * 1000, power: rng.between(8, 24) },
  ]

  var calls = List<Call>(), legs = List<Leg>(), time = rng.between(2, 12)
  for i in 0..=rng.between(1, 5) {
    if i > 0 {
      passage = Passage { distance: rng.between(5, 20), current: rng.between(-3000, 3000) }
      time += rng.between(5, 14)
      legs.push(Leg { passage, due: time })
      time += rng.below(6)
    }

    charger = Charger {
      power: rng.between(1, 20),
      price: rng.below(5) * 5000,
      plugging: rng.below(3),
    }

    calls.push(Call {
      quay: "Quay",
      charger: if rng.chance(0.8) { charger } else { none },
      loading: rng.below(4),
      ends: time,
    })
  }

  Day {
    ferry: none,
    battery: Battery { capacity, tapers },
    curve: PowerCurve { points },
    reserve: rng.below(25),
    start: 0,
    start_level: rng.between(15, capacity),
    end_level: rng.below(capacity * 3 / 4),
    calls,
    legs,
  }
}

// What's left of a tiny day, often from below the reserve.
pub fn tiny_rest(seed: u64) -> Day {
  day = tiny_day(seed)
  var rng = random.new(~seed)
  leg = rng.below(day.legs.size)
  day.rest_from(leg, max(day.calls[leg].ends - rng.below(15), 0), rng.below(30))
}

// A tiny day or the rest of one, which asks for any margin.
pub fn tiny_day_with_margin(seed: u64) -> Day {
  day = if seed % 4 == 0 { tiny_rest(seed) } else { tiny_day(seed) }
  Day { ..day, asked_margin: Int(seed % 1001) * 37 % 1001 }
}

// The same day as `round_trip`, as a crew would write it.
pub const round_trip_file = """
  battery 500 kWh
  reserve 20%
  taper above 80% 120 kW
  speed 12 kn 800 kW
  speed 6 kn 100 kW
  speed 10 kn 400 kW
  charger Vik 600 kW 1 kr/kWh
  charger Øy 600 kW 2 kr/kWh
  start 05:50 24%
  leg Vik 06:00 Øy 06:30 3 nm loading 5 min
  leg Øy 06:40 Vik 07:10 3 nm loading 5 min
  end 07:20
  """
