import ./feasibility { Obstacle }
import ./samples { kwh, round_trip }

test "the bands run from just enough to as full as can be" {
  // It pays to hurry to 10 knots, since 70 kWh more at sea buys 120 kWh at the quay.
  expect bands_of(round_trip()) == [
    Band { low: kwh(150), high: kwh(220) },
    Band { low: kwh(150), high: kwh(320) },
    Band { low: kwh(100), high: kwh(404) },
  ]
}

test "a day that doesn't work has no bands" {
  expect bands_of(Day { ..round_trip(), start_level: kwh(99) }) fails Obstacle { leg: 0, .. }
}
