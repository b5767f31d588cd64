// These tests run the real main on a simulated machine. This file has the command's input and
// output, and command/ has a file for each other subject.
import server/scenarios { CommandResult, run_command, start_command, write_file }
import ./command/helpers/answers { Card, bad_input, printed }
import ./command/helpers/days { run_changed }
import ./samples { round_trip_file }

pub fn with_tool(scene: fn()) {
  scenarios.run(main, autostart: false, files: [("trip.day", round_trip_file)], scene)
}

test "a workable day gets its card, from a file or from standard input" with scenarios {
  with_tool(() => {
    card = run_command("trip.day").stdout
    expect card.starts_with("BRIDGE CARD\n")
    expect card.ends_with("Charging 80.0 kWh for 80.00 kr\n")
    expect run_command("-", input: round_trip_file) == CommandResult { stdout: card }
  })
}

test "a day file may be out of order, and use capitals, commas and seconds" with scenarios {
  day = """
    ferry MF Fjordlys
    battery 1000 kWh
    reserve 20%
    taper above 80% 600 kW
    speed 6 kn 170 kW
    speed 8 kn 300 kW
    taper above 90% 250 kW
    charger LAVIK 1200 kW 1 kr/kWh
    start 05:50 50%
    leg Lavik 06:00 Oppedal 06:30 4 nm current 1 kn loading 5 min
    leg Oppedal 06:40 Lavik 07:10 3,5 nm current -1 kn loading 300 s
    end 08:30 95%
    """
  card = Card {
    ferry: "MF Fjordlys",
    crossings: """
      Leg  From     To        Departs  Battery  Least   STW   SOG  Sailing   Arrives  Battery
        1  Lavik    Oppedal  06:00:00    70.0%  46.8%  7.00  8.00    30:00  06:30:00    58.2%
        2  Oppedal  Lavik    06:40:00    58.2%  35.0%  8.00  7.00    30:00  07:10:00    43.2%
      """,
    stops: """
      Leg  Quay       Begins  Loading  Waiting  Charging  Up to    kWh      kr
        1  Lavik    05:50:00     5:00     5:00     10:00  70.0%  200.0  200.00
        2  Oppedal  06:30:00     5:00     5:00         -
      end  Lavik    07:10:00     0:00    80:00     40:23  95.0%  517.5  517.50
      """,
    no_charger_at: "Oppedal",
    tightest: "leg 2, Oppedal 06:40:00 to Lavik",
    arrives_with: "43.2%, 232.5 kWh above the reserve, and 0:00 to spare",
    day: "05:50:00 to 08:30:00",
    times: "Sailing 60:00 + loading 10:00 + waiting 90:00 = 160:00",
    charging: "717.5 kWh for 717.50 kr",
  }

  with_tool(() => { expect run_command("-", input: day) == printed(card) })
}

test "input that can't be read exits with 2" with scenarios {
  with_tool(() => {
    expect run_command("x") == bad_input(`"x": no such file or folder`)
    expect run_changed("3 nm", "3 km") == bad_input(`line 10: expected "nm", but found "km"`)
    expect run_command("-", input: "")
      == bad_input(`the day needs a battery, as in "battery 1000 kWh"`)
    write_file("latin.day", [u8(0xd8), 'y'])
    expect run_command("latin.day") == bad_input("the day file has to be saved as UTF-8")
  })
}

test "a card that can't be written exits with 3" with scenarios {
  with_tool(() => {
    process = start_command("trip.day")
    process.close_output()
    expect process.wait_for_exit(1m) == 3
  })
}
