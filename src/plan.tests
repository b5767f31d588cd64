import ./day { Charger }
import ./samples { at, kwh, round_trip }

// This is at the limit of most rules: it arrives just in time and on the reserve, and charges for
// the whole of the last stop.
fn just_enough() -> Proposal {
  Proposal { sailings: [1800, 1800], levels: [kwh(150), kwh(150), kwh(200)] }
}

test "a proposal gives the times and levels of the whole day" {
  plan = follow(round_trip(), just_enough()) else panic("it keeps the rules")
  arrival = State { time: at(6, 30), level: kwh(100) }
  departure = State { time: at(6, 40), level: kwh(150) }
  expect plan.crossings[0].end == arrival
  expect plan.stops[1]
    == Stop { start: arrival, loading: 300, waiting: 300, charging: 300, end: departure }
  expect plan.stops.map(stop => stop.charging) == [180, 300, 600]
}

test "a day that's one second or one joule harder is refused" {
  var harder = round_trip()
  match each(0..7) {
    0 => harder.reserve += 1
    1 => harder.legs[0].due -= 1
    2 => harder.calls[1].loading = 601
    3 => harder.calls[1].charger = none
    4 => harder.calls[2].charger = Charger { power: 600_000, price: 0, plugging: 1 }
    5 => harder.start_level = kwh(100) - 1
    else => harder.end_level = kwh(200) + 1
  }

  expect follow(harder, just_enough()) is none
}

test "a proposal that the ferry can't carry out is refused" {
  var proposal = just_enough()
  match each(0..3) {
    0 => proposal.sailings[0] = 899
    1 => proposal.levels[2] += 1
    else => proposal.levels[2] = kwh(100) - 1
  }

  expect follow(round_trip(), proposal) is none
}
