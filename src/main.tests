// These tests run the real main on a simulated machine.
import server/scenarios { CommandResult, run_command, start_command, write_file }
import ./command/helpers/answers { bad_input, no_plan }
import ./command/helpers/days { homeward, outward }
import ./samples { round_trip_file }

pub fn with_tool(scene: fn()) {
  scenarios.run(main, autostart: false, files: [("trip.day", round_trip_file)], scene)
}

fn run_changed(from: Str, to: Str) -> CommandResult {
  run_command("-", input: round_trip_file.replace(from, to))
}

test "a workable day gets its card, from a file or from standard input" with scenarios {
  with_tool(() => {
    card = run_command("trip.day").stdout
    expect card.starts_with("BRIDGE CARD\n")
    expect card.ends_with("Charging 80.0 kWh for 80.00 kr\n")
    expect run_command("-", input: round_trip_file) == CommandResult { stdout: card }
  })
}

test "a day that's short of time names its first failing leg" with scenarios {
  with_tool(() => {
    expect run_changed("05:50", "05:56")
      == no_plan(outward, "Loading takes 5:00, but the day starts only 4:00 before the departure.")
    expect run_changed("07:10", "06:54")
      == no_plan(homeward, "It has to arrive by 06:54:00.\nAt top speed it would be 1:00 late.")
    expect run_changed("07:10 3 nm loading 5", "07:10 3 nm loading 27") == no_plan(
      outward,
      "It has to arrive with 27:00 left to load for the 06:40:00 departure.\n"
        + "At top speed it would be 2:00 late.",
    )
    expect run_changed("3 nm", "3 nm current -12 kn")
      == no_plan(outward, "Even at top speed, the ferry makes no headway against the current.")
    expect run_changed("3 nm", "0.001 nm")
      == no_plan(outward, "No speed on the power curve sails it in a whole number of seconds.")
  })
}

test "a day that's short of charge names its first failing leg" with scenarios {
  with_tool(() => {
    expect run_changed("24%", "19%")
      == no_plan(outward, "The day starts with 19.0%, which is below the reserve of 20.0%.")
    expect run_changed("Vik 600 kW", "Vik 60 kW") == no_plan(
      outward,
      "It takes at least 50.0 kWh to arrive by 06:30:00.\n"
        + "The ferry can set out with at most 30.0 kWh above the reserve.",
    )
    expect run_changed("07:20", "07:20 90%") == no_plan(
      homeward,
      "The day has to end with 90.0%, but after this leg the battery can reach only 80.8%.",
    )
  })
}

// Twelve minutes at the quay, and then a crossing that takes 100 kWh.
fn run_one_charge(tapers: Str, charger: Str, start: Str, end: Str) -> CommandResult {
  run_command("-", input: """
    battery 1000 kWh
    reserve 20%
    {tapers}
    speed 6 kn 200 kW
    speed 12 kn 960 kW
    charger A {charger} 1 kr/kWh
    start 05:48 {start}
    leg A 06:00 B 06:30 3 nm loading 5 min
    end 06:30 {end}
    """)
}

test "a taper that's above the charger's power changes nothing" with scenarios {
  with_tool(() => {
    card = run_one_charge("taper above 80% 600 kW", "500 kW", "75.1%", "75.1%").stdout
    expect card.ends_with("Charging 100.0 kWh for 100.00 kr\n")

    steps = List.filled_by(80, i => "taper above {20 + i}% {3900 - 5 * i} kW")
    long_card = run_one_charge(steps.join("\n"), "3500 kW", "20%", "80%").stdout
    expect long_card.ends_with("Charging 700.0 kWh for 700.00 kr\n")
  })
}

test "charging goes on when it reaches a taper partway through a second" with scenarios {
  // That's 48 kWh in 345.6 seconds, and 26 kWh in the other 374.4.
  with_tool(() => {
    card = run_one_charge("taper above 80% 250 kW", "500 kW", "75.2%", "72.6%").stdout
    expect card.ends_with("Charging 74.0 kWh for 74.00 kr\n")
  })
}

test "input that can't be read exits with 2" with scenarios {
  with_tool(() => {
    expect run_command("x") == bad_input(`"x": no such file or folder`)
    expect run_changed("3 nm", "3 km") == bad_input(`line 10: expected "nm", but found "km"`)
    expect run_command("-", input: "")
      == bad_input(`the day needs a battery, as in "battery 1000 kWh"`)
    write_file("latin.day", [u8(0xd8), 'y'])
    expect run_command("latin.day") == bad_input("the day file has to be saved as UTF-8")
  })
}

test "a card that can't be written exits with 3" with scenarios {
  with_tool(() => {
    process = start_command("trip.day")
    process.close_output()
    expect process.wait_for_exit(1m) == 3
  })
}
