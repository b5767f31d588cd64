// Days that have no plan, and the reason that each is given.
import server/scenarios
import ../main { with_tool }
import ./helpers/answers { no_plan }
import ./helpers/days { homeward, outward, run, run_changed, there_and_back }

test "a day that's short of time names its first failing leg" with scenarios {
  with_tool(() => {
    expect run_changed("05:50", "05:56")
      == no_plan(outward, "Loading takes 5:00, but the day starts only 4:00 before the departure.")
    expect run_changed("07:10", "06:54")
      == no_plan(homeward, "It has to arrive by 06:54:00.\nAt top speed it would be 1:00 late.")
    expect run_changed("07:10 3 nm loading 5", "07:10 3 nm loading 27") == no_plan(
      outward,
      "It has to arrive with 27:00 left to load for the 06:40:00 departure.\n"
        + "At top speed it would be 2:00 late.",
    )
    expect run_changed("3 nm", "3 nm current -12 kn")
      == no_plan(outward, "Even at top speed, the ferry makes no headway against the current.")
    expect run_changed("3 nm", "0.001 nm")
      == no_plan(outward, "No speed on the power curve sails it in a whole number of seconds.")
  })
}

test "a day that's short of charge names its first failing leg" with scenarios {
  with_tool(() => {
    expect run_changed("24%", "19%")
      == no_plan(outward, "The day starts with 19.0%, which is below the reserve of 20.0%.")
    expect run_changed("Vik 600 kW", "Vik 60 kW") == no_plan(
      outward,
      "It takes at least 50.0 kWh to arrive by 06:30:00.\n"
        + "The ferry can set out with at most 30.0 kWh above the reserve.",
    )
    expect run_changed("07:20", "07:20 90%") == no_plan(
      homeward,
      "The day has to end with 90.0%, but after this leg the battery can reach only 80.8%.",
    )
  })
}

test "a leg that leaves too little time to load for the next is the one that fails" with scenarios {
  var day = there_and_back
  day.legs[1] = "Oppedal 06:40 Lavik 07:10 4 nm loading 12 min"
  with_tool(() => {
    expect run(day) == no_plan(
      "leg 1, Lavik 06:00:00 to Oppedal",
      "It has to arrive with 12:00 left to load for the 06:40:00 departure.\n"
        + "At top speed it would be 2:00 late.",
      no_charger_at: "Lavik, Oppedal",
    )
  })
}

test "a later leg fails if its current is as fast as the ferry" with scenarios {
  var day = there_and_back
  day.legs[1] = "Oppedal 06:40 Lavik 07:10 4 nm current -8 kn loading 5 min"
  with_tool(() => {
    expect run(day) == no_plan(
      "leg 2, Oppedal 06:40:00 to Lavik",
      "Even at top speed, the ferry makes no headway against the current.",
      no_charger_at: "Lavik, Oppedal",
    )
  })
}
