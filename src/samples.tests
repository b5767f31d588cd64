// Days that the tests of several modules share.
import ./battery { Battery, Taper }
import ./day { Call, Charger, Day, Leg }
import ./power_curve { Passage, Point, PowerCurve }
import ./units { Joules, Seconds }

pub fn kwh(amount: Int) -> Joules { amount * 3_600_000 }
pub fn at(hour: Int, minute: Int) -> Seconds { hour * 3600 + minute * 60 }

// Three miles out and back. A crossing takes 50 kWh in 30 minutes, 120 kWh in 18, or 200 kWh in 15.
// Both chargers give 10 kWh a minute, or 2 above 400 kWh.
pub fn round_trip() -> Day {
  home = Charger { power: 600_000, price: 1_0000 }
  away = Charger { power: 600_000, price: 2_0000 }
  passage = Passage { distance: 3_000, current: 0 }
  Day {
    ferry: none,
    battery: Battery { capacity: kwh(500), tapers: [Taper { level: kwh(400), limit: 120_000 }] },
    curve: PowerCurve {
      points: [
        Point { speed: 6_000, power: 100_000 },
        Point { speed: 10_000, power: 400_000 },
        Point { speed: 12_000, power: 800_000 },
      ],
    },
    reserve: kwh(100),
    start: at(5, 50),
    start_level: kwh(120),
    end_level: 0,
    calls: [
      Call { quay: "Vik", charger: home, loading: 300, ends: at(6, 0) },
      Call { quay: "Øy", charger: away, loading: 300, ends: at(6, 40) },
      Call { quay: "Vik", charger: home, loading: 0, ends: at(7, 20) },
    ],
    legs: [Leg { passage, due: at(6, 30) }, Leg { passage, due: at(7, 10) }],
  }
}
