import ./plan { Proposal, follow }
import ./samples { kwh, round_trip }

// The whole "Up to" of each stop that charges, for a plan that ends its calls with these kWh. A
// percent is 5 kWh, the reserve is 100 kWh, and each crossing takes 50.
fn whole_up_to(day: Day, levels: [Int]) -> Text {
  proposal = Proposal { sailings: [1800, 1800], levels: levels.map(level => kwh(level)) }
  plan = follow(day, proposal) else panic("the proposal keeps the rules")
  var shown = List<Text>()
  for stop in plan.stops {
    if stop.charging > 0 { shown.push(Precision.whole.format(up_to(day, stop, :whole))) }
  }

  shown.join(" ")
}

test "a whole Up to is rounded up, even if the crew could spare the difference" {
  expect whole_up_to(round_trip(), [202, 152, 102]) == "41%"
  expect whole_up_to(round_trip(), [203, 153, 103]) == "41%"
  expect whole_up_to(round_trip(), [152, 152, 111]) == "31% 31% 23%"
}

test "Up to is rounded up, if a crew would go below the reserve even legs later" {
  day = Day { ..round_trip(), reserve: kwh(100) + 1 }
  expect whole_up_to(day, [202, 152, 102]) == "41%"
  expect whole_up_to(day, [152, 162, 112]) == "31% 33%"
}

test "Up to is rounded up, whether or not the day would end with too little" {
  expect whole_up_to(Day { ..round_trip(), end_level: kwh(110) }, [200, 150, 112]) == "40% 23%"
  expect whole_up_to(Day { ..round_trip(), end_level: kwh(111) }, [200, 150, 112]) == "40% 23%"
}

test "Up to is rounded up, whether or not a crew that goes on by the clock needs it" {
  // A crew that unplugs at 32% is 2 kWh short, and still is after the next stop's printed time.
  expect whole_up_to(round_trip(), [162, 152, 102]) == "33% 31%"
  expect whole_up_to(round_trip(), [162, 150, 100]) == "33% 30%"
}

test "Up to is rounded up, whether or not a heavy crossing would go below the reserve" {
  expect whole_up_to(Day { ..round_trip(), margin: 100 }, [207, 157, 107]) == "42%"
  expect whole_up_to(Day { ..round_trip(), margin: 120 }, [207, 157, 107]) == "42%"
}

test "Up to is rounded up, if a heavy crossing would leave too little for the next" {
  var day = Day { ..round_trip(), margin: 60 }
  day.calls[1].charger = none
  expect whole_up_to(day, [207, 157, 107]) == "42%"
}

test "a whole Up to is above the level that the ferry arrives with" {
  day = Day { ..round_trip(), reserve: kwh(101), start_level: kwh(201) }
  expect whole_up_to(day, [202, 152, 102]) == "41%"
}

test "a whole level is the nearest, and a half goes up" {
  day = round_trip()
  half = kwh(455) / 2
  expect reading(day, half, :whole) == 46 and reading(day, half - 1, :whole) == 45
  expect reading(day, 0, :whole) == 0 and reading(day, kwh(500), :whole) == 100
}
