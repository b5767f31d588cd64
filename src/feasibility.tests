import ./model
import ./power_curve { Passage }
import ./samples { at, kwh, round_trip, tiny_day }

test "a day that can't begin fails on its first leg" {
  expect fullest_levels(Day { ..round_trip(), start_level: kwh(99) }) fails Obstacle {
    leg: 0,
    reason: :starts_below_reserve,
  }

  expect fullest_levels(Day { ..round_trip(), start: at(5, 55) + 1 }) fails Obstacle {
    leg: 0,
    reason: :no_time_to_load,
  }
}

fn obstacle(day: Day) -> Obstacle? {
  _ = fullest_levels(day) catch found { return found }
  none
}

test "each kind of obstacle is told apart" {
  var day = round_trip()
  day.end_level = kwh(404) + 1
  expect obstacle(day) == Obstacle { leg: 1, reason: :short_at_end(kwh(404)) }
  day.calls[1].charger = none
  day.reserve = kwh(120)
  day.legs[1].due = at(6, 58)
  expect obstacle(day) == Obstacle { leg: 1, reason: :short_of_charge(kwh(170), kwh(120)) }
  day.legs[1].due = at(6, 55) - 1
  expect obstacle(day) == Obstacle { leg: 1, reason: :too_slow(900) }
  day.legs[1].passage = Passage { distance: 1, current: 0 }
  expect obstacle(day) == Obstacle { leg: 1, reason: :no_whole_second }
  day.legs[0].passage.current = -12_000
  expect obstacle(day) == Obstacle { leg: 0, reason: :no_headway }
}

test "the failing leg is the one that trying every plan finds" {
  var failing_legs = Set<Int>()
  for seed in 0..1500 {
    day = tiny_day(u64(seed))
    match model.solve(day) {
      :cheapest(_) => expect obstacle(day) is none
      :fails_on(leg) => {
        expect obstacle(day)?.leg == leg
        failing_legs.add(leg)
      }
    }
  }

  expect failing_legs.size == 5
}
