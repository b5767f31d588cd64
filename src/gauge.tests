import ./plan { Proposal, follow }
import ./samples { kwh, round_trip }

// The whole "Up to" of each stop that charges, for a plan that ends its calls with these kWh. A
// percent is 5 kWh, and each crossing takes 50.
fn whole_up_to(levels: [Int], day: Day = round_trip()) -> Text {
  proposal = Proposal { sailings: [1800, 1800], levels: levels.map(level => kwh(level)) }
  plan = follow(day, proposal) else panic("the proposal keeps the rules")
  var shown = List<Text>()
  for stop in plan.stops {
    if stop.charging > 0 { shown.push(Precision.whole.format(up_to(day, stop, :whole))) }
  }

  shown.join(" ")
}

test "a whole Up to is rounded up, from below a half as from above it" {
  expect whole_up_to([202, 152, 102]) == "41%"
  expect whole_up_to([203, 153, 103]) == "41%"
  expect whole_up_to([207, 157, 107]) == "42%"
}

test "each stop that charges has its own level rounded up" {
  expect whole_up_to([152, 152, 111]) == "31% 31% 23%"
  expect whole_up_to([152, 162, 112]) == "31% 33%"
  expect whole_up_to([162, 152, 102]) == "33% 31%"
}

test "an Up to that's exactly on a percent stays as it is" {
  expect whole_up_to([200, 150, 112]) == "40% 23%"
  expect whole_up_to([162, 150, 100]) == "33% 30%"
}

test "a whole Up to is above the level that the ferry arrives with" {
  expect whole_up_to([202, 152, 102], Day { ..round_trip(), start_level: kwh(201) }) == "41%"
}

test "a level in tenths is rounded down" {
  day = round_trip()
  expect reading_text(day, kwh(500) * 1999 / 10_000) == "19.9%"
  expect reading_text(day, kwh(500)) == "100.0%"
}

test "a whole level is the nearest, and a half goes up" {
  day = round_trip()
  half = kwh(455) / 2
  expect reading(day, half, :whole) == 46 and reading(day, half - 1, :whole) == 45
  expect reading(day, 0, :whole) == 0 and reading(day, kwh(500), :whole) == 100
}
