// These tests run the real main on a simulated machine.
import server/scenarios { CommandResult, run_command, start_command, write_file }
import ./command/helpers/answers { bad_input, no_plan, printed }
import ./command/helpers/days { homeward, morning, morning_card, outward }
import ./samples { round_trip_file }

pub fn with_tool(scene: fn()) {
  scenarios.run(main, autostart: false, files: [("trip.day", round_trip_file)], scene)
}

fn run_changed(from: Str, to: Str) -> CommandResult {
  run_command("-", input: round_trip_file.replace(from, to))
}

test "a workable day gets its card, from a file or from standard input" with scenarios {
  with_tool(() => {
    card = run_command("trip.day").stdout
    expect card.starts_with("BRIDGE CARD\n")
    expect card.ends_with("Charging 80.0 kWh for 80.00 kr\n")
    expect run_command("-", input: round_trip_file) == CommandResult { stdout: card }
  })
}

test "a day that's short of time names its first failing leg" with scenarios {
  with_tool(() => {
    expect run_changed("05:50", "05:56")
      == no_plan(outward, "Loading takes 5:00, but the day starts only 4:00 before the departure.")
    expect run_changed("07:10", "06:54")
      == no_plan(homeward, "It has to arrive by 06:54:00.\nAt top speed it would be 1:00 late.")
    expect run_changed("07:10 3 nm loading 5", "07:10 3 nm loading 27") == no_plan(
      outward,
      "It has to arrive with 27:00 left to load for the 06:40:00 departure.\n"
        + "At top speed it would be 2:00 late.",
    )
    expect run_changed("3 nm", "3 nm current -12 kn")
      == no_plan(outward, "Even at top speed, the ferry makes no headway against the current.")
    expect run_changed("3 nm", "0.001 nm")
      == no_plan(outward, "No speed on the power curve sails it in a whole number of seconds.")
  })
}

test "a day that's short of charge names its first failing leg" with scenarios {
  with_tool(() => {
    expect run_changed("24%", "19%")
      == no_plan(outward, "The day starts with 19.0%, which is below the reserve of 20.0%.")
    expect run_changed("Vik 600 kW", "Vik 60 kW") == no_plan(
      outward,
      "It takes at least 50.0 kWh to arrive by 06:30:00.\n"
        + "The ferry can set out with at most 30.0 kWh above the reserve.",
    )
    expect run_changed("07:20", "07:20 90%") == no_plan(
      homeward,
      "The day has to end with 90.0%, but after this leg the battery can reach only 80.8%.",
    )
  })
}

// Twelve minutes at the quay, and then a crossing that takes 100 kWh.
fn run_one_charge(tapers: Str, charger: Str, start: Str, end: Str) -> CommandResult {
  run_command("-", input: """
    battery 1000 kWh
    reserve 20%
    {tapers}
    speed 6 kn 200 kW
    speed 12 kn 960 kW
    charger A {charger} 1 kr/kWh
    start 05:48 {start}
    leg A 06:00 B 06:30 3 nm loading 5 min
    end 06:30 {end}
    """)
}

test "a taper that's above the charger's power changes nothing" with scenarios {
  with_tool(() => {
    card = run_one_charge("taper above 80% 600 kW", "500 kW", "75.1%", "75.1%").stdout
    expect card.ends_with("Charging 100.0 kWh for 100.00 kr\n")

    steps = List.filled_by(80, i => "taper above {20 + i}% {3900 - 5 * i} kW")
    long_card = run_one_charge(steps.join("\n"), "3500 kW", "20%", "80%").stdout
    expect long_card.ends_with("Charging 700.0 kWh for 700.00 kr\n")
  })
}

test "charging goes on when it reaches a taper partway through a second" with scenarios {
  // That's 48 kWh in 345.6 seconds, and 26 kWh in the other 374.4.
  with_tool(() => {
    card = run_one_charge("taper above 80% 250 kW", "500 kW", "75.2%", "72.6%").stdout
    expect card.ends_with("Charging 74.0 kWh for 74.00 kr\n")
  })
}

test "a comment that ends with a CR doesn't hide the taper after it" with scenarios {
  with_tool(() => {
    write_file(
      "day.txt",
      """
        battery 1000 kWh
        reserve 20%
        # Near full\rtaper above 80% 100 kW
        taper above 95% 50 kW
        speed 6 kn 170 kW
        speed 8 kn 300 kW
        charger Oppedal 1200 kW 1 kr/kWh
        start 05:40 80%
        leg Lavik 06:00 Oppedal 06:25 3.1 nm loading 5 min
        end 06:45 90%
        """,
    )
    expect run_command("day.txt") == no_plan(
      "leg 1, Lavik 06:00:00 to Oppedal",
      "The day has to end with 90.0%, but after this leg the battery can reach only 82.6%.\n"
        + "No charger at Lavik.",
    )
  })
}

test "a file with only CR endings may begin with a comment" with scenarios {
  with_tool(() => {
    day = "# Morning\r" + morning.text().replace("\n", "\r")
    expect run_command("-", input: day) == printed(morning_card)
  })
}

test "one file may mix the line ends of pasted text" with scenarios {
  with_tool(() => {
    day = """
      # One\u{b}battery 1000 kWh # two\u{c}reserve 20% # three\u{85}taper above 80% 600 kW # four\u{2029}speed 6 kn 170 kW
      speed 8 kn 300 kW
      start 05:40 70%
      leg Lavik 06:00 Oppedal 06:25 3.1 nm loading 5 min
      # And back\u{2028}leg Oppedal 06:30 Lavik 06:55 3.1 nm loading 5 min
      end 07:00
      """
    expect run_command("-", input: day) == CommandResult {
      stdout: """
        BRIDGE CARD
        Battery 1000.0 kWh, reserve 20.0%

        CROSSINGS (knots through the water, STW, and over the ground, SOG)
        Leg  From     To        Departs  Battery  Least   STW   SOG  Sailing   Arrives  Battery
          1  Lavik    Oppedal  06:00:00    70.0%  42.0%  7.44  7.44    25:00  06:25:00    59.0%
          2  Oppedal  Lavik    06:30:00    59.0%  31.0%  7.44  7.44    25:00  06:55:00    48.0%
        "Least" is the lowest level, rounded up, to leave with and still finish the day.
        Before leaving with less than "Battery", plan again, even if you have "Least".

        STOPS (before each leg; charging overlaps loading and waiting)
        Leg  Quay       Begins  Loading  Waiting  Charging  Up to  kWh  kr
          1  Lavik    05:40:00     5:00    15:00         -
          2  Oppedal  06:25:00     5:00     0:00         -
        end  Lavik    06:55:00     0:00     5:00         -
        Unplug at the "Up to" level, or sooner if the ferry has to leave.
        No charger at Lavik, Oppedal.

        TIGHTEST CROSSING: leg 2, Oppedal 06:30:00 to Lavik
        Arrives with 48.0%, 280.3 kWh above the reserve, and 0:00 to spare.

        THE DAY: 05:40:00 to 07:00:00
        Sailing 50:00 + loading 10:00 + waiting 20:00 = 80:00 (min:s)
        Charging 0.0 kWh for 0.00 kr

        """,
    }
  })
}

test "each line end counts once in a mistake's line number" with scenarios {
  with_tool(() => {
    day = "battery 1000 kWh\r\nreserve 20%\r\r\n# The curve\u{2028}speed 6 kn 170 kW\n"
      + "# Top speed\rspeed 8 kn 300 kV\n"
    expect run_command("-", input: day) == bad_input(`line 7: expected "kW", but found "kV"`)
  })
}

// The day starts before midnight, and its first leg leaves after it.
const night = """
  battery 1000 kWh
  reserve 20%
  taper above 80% 600 kW
  speed 6 kn 200 kW
  speed 12 kn 960 kW
  charger Ytre Oppedal 1500 kW 1 kr/kWh
  start 23:50 25%
  leg Ytre Oppedal 24:10 Lavik 24:40 3 nm loading 5 min
  leg Lavik 24:50 Ytre Oppedal 25:20 3 nm loading 5 min
  end 26:10 80%
  """

const after_midnight = "at 24:10:00 (after midnight, write 00:10 as 24:10)"

test "an --at that's 24 hours or more before leg 1 is a mistake" with scenarios {
  with_tool(() => {
    expect run_command("- --leg 1 --at 24:05 --level 25%", input: night).exit_code == 1
    for time in ["00:05", "00:10"] {
      expect run_command("- --leg 1 --at {time} --level 25%", input: night) == bad_input(
        "--at: it can't be 24 hours or more before leg 1's departure, {after_midnight}"
      )
    }
  })
}

test "a start that's 24 hours or more before leg 1 is a mistake" with scenarios {
  with_tool(() => {
    for options in ["", "--leg 2 --at 24:40 --level 50%"] {
      expect run_command("- {options}", input: night.replace("23:50", "00:10")) == bad_input(
        "line 7: the day starts 24 hours or more before its first departure, {after_midnight}"
      )
    }
  })
}

test "the first stop may last a second under 24 hours" with scenarios {
  with_tool(() => {
    card = CommandResult {
      stdout: """
        BRIDGE CARD
        Battery 1000.0 kWh, reserve 20.0%

        CROSSINGS (knots through the water, STW, and over the ground, SOG)
        Leg  From          To             Departs  Battery  Least   STW   SOG  Sailing   Arrives  Battery
          1  Ytre Oppedal  Lavik         24:10:00   100.0%  40.0%  6.00  6.00    30:00  24:40:00    90.0%
          2  Lavik         Ytre Oppedal  24:50:00    90.0%  30.0%  6.00  6.00    30:00  25:20:00    80.0%
        "Least" is the lowest level, rounded up, to leave with and still finish the day.
        Before leaving with less than "Battery", plan again, even if you have "Least".

        STOPS (before each leg; charging overlaps loading and waiting)
        Leg  Quay            Begins  Loading  Waiting  Charging   Up to    kWh      kr
          1  Ytre Oppedal  00:10:01     5:00  1434:59     42:00  100.0%  750.0  750.00
          2  Lavik         24:40:00     5:00     5:00         -
        end  Ytre Oppedal  25:20:00     0:00    50:00         -
        Unplug at the "Up to" level, or sooner if the ferry has to leave.
        No charger at Lavik.

        TIGHTEST CROSSING: leg 2, Lavik 24:50:00 to Ytre Oppedal
        Arrives with 80.0%, 600.0 kWh above the reserve, and 0:00 to spare.

        THE DAY: 00:10:01 to 26:10:00
        Sailing 60:00 + loading 10:00 + waiting 1489:59 = 1559:59 (min:s)
        Charging 750.0 kWh for 750.00 kr

        """,
    }

    expect run_command("-", input: night.replace("23:50", "00:10:01")) == card
    expect run_command("- --leg 1 --at 00:10:01 --level 25%", input: night) == card
  })
}

test "a later stop may last 24 hours, even if the day is planned again from it" with scenarios {
  with_tool(() => {
    day = round_trip_file.replace("06:40", "30:40").replace(" 07:", " 31:")
    for options in ["", "--leg 2 --at 06:30 --level 50%"] {
      expect run_command("- {options}", input: day).stdout.contains("06:30:00     5:00  1445:00")
    }
  })
}

test "a pasted name keeps its charger, and is printed as it was read" with scenarios {
  with_tool(() => {
    day = """
      battery 1000\u{202f}kWh
      reserve 20%
      taper above 80% 600 kW
      speed 6 kn 200 kW
      speed 12 kn 960 kW
      charger Ytre Oppedal 1500 kW 1 kr/kWh
      start 05:30 25%
      leg Ytre Oppe\u{ad}dal\u{200b} 06:00 Lavik 06:30 3 nm loading 5 min
      leg Lavik 06:40 Ytre\u{a0}Oppedal 07:10 3 nm loading 5 min
      end \u{200e}08:00 80%
      """
    expect run_command("-", input: day) == CommandResult {
      stdout: """
        BRIDGE CARD
        Battery 1000.0 kWh, reserve 20.0%

        CROSSINGS (knots through the water, STW, and over the ground, SOG)
        Leg  From          To             Departs  Battery  Least   STW   SOG  Sailing   Arrives  Battery
          1  Ytre Oppedal  Lavik         06:00:00    88.0%  40.0%  6.00  6.00    30:00  06:30:00    78.0%
          2  Lavik         Ytre Oppedal  06:40:00    78.0%  30.0%  6.00  6.00    30:00  07:10:00    68.0%
        "Least" is the lowest level, rounded up, to leave with and still finish the day.
        Before leaving with less than "Battery", plan again, even if you have "Least".

        STOPS (before each leg; charging overlaps loading and waiting)
        Leg  Quay            Begins  Loading  Waiting  Charging  Up to    kWh      kr
          1  Ytre Oppedal  05:30:00     5:00    25:00     30:00  88.0%  630.0  630.00
          2  Lavik         06:30:00     5:00     5:00         -
        end  Ytre Oppedal  07:10:00     0:00    50:00      4:48  80.0%  120.0  120.00
        Unplug at the "Up to" level, or sooner if the ferry has to leave.
        No charger at Lavik.

        TIGHTEST CROSSING: leg 2, Lavik 06:40:00 to Ytre Oppedal
        Arrives with 68.0%, 480.0 kWh above the reserve, and 0:00 to spare.

        THE DAY: 05:30:00 to 08:00:00
        Sailing 60:00 + loading 10:00 + waiting 80:00 = 150:00 (min:s)
        Charging 750.0 kWh for 750.00 kr

        """,
    }
  })
}

test "a misspelled last quay is named, in a refusal and on a card" with scenarios {
  with_tool(() => {
    day = """
      battery 1000 kWh
      reserve 20%
      taper above 80% 600 kW
      speed 6 kn 200 kW
      speed 12 kn 960 kW
      charger Ytre Oppedal 1500 kW 1 kr/kWh
      start 05:30 25%
      leg Ytre Oppedal 06:00 Lavik 06:30 3 nm loading 5 min
      leg Lavik 06:40 Ytre Opedal 07:10 3 nm loading 5 min
      end 08:00 80%
      """
    expect run_command("-", input: day) == no_plan(
      "leg 2, Lavik 06:40:00 to Ytre Opedal",
      "The day has to end with 80.0%, but after this leg the battery can reach only 68.0%.\n"
        + "No charger at Lavik, Ytre Opedal.",
    )
    expect run_command("-", input: day.replace("08:00 80%", "08:00 60%")).stdout
      .contains("has to leave.\nNo charger at Lavik, Ytre Opedal.\n\n")
  })
}

test "input that can't be read exits with 2" with scenarios {
  with_tool(() => {
    expect run_command("x") == bad_input(`"x": no such file or folder`)
    expect run_changed("3 nm", "3 km") == bad_input(`line 10: expected "nm", but found "km"`)
    expect run_command("-", input: "")
      == bad_input(`the day needs a battery, as in "battery 1000 kWh"`)
    write_file("latin.day", [u8(0xd8), 'y'])
    expect run_command("latin.day") == bad_input("the day file has to be saved as UTF-8")
  })
}

test "a card that can't be written exits with 3" with scenarios {
  with_tool(() => {
    process = start_command("trip.day")
    process.close_output()
    expect process.wait_for_exit(1m) == 3
  })
}
