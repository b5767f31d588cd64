// Day files that were pasted or mistyped: their line ends, their spaces and their quays' names.
import server/scenarios { run_command, write_file }
import ../main { with_tool }
import ./helpers/answers { Card, bad_input, no_plan, printed }
import ./helpers/days { DayFile, morning, morning_card, run, there_and_back, ytre_oppedal }

test "a comment that ends with a CR doesn't hide the taper after it" with scenarios {
  // Without the first taper, the day would reach its end level.
  day = DayFile {
    ..morning,
    tapers: ["80% 100 kW", "95% 50 kW"],
    chargers: ["Oppedal 1200 kW 1 kr/kWh"],
    start: "05:40 80%",
    end: "06:45 90%",
  }

  with_tool(() => {
    write_file("day.txt", day.text().replace("taper above 80%", "# Near full\rtaper above 80%"))
    expect run_command("day.txt") == no_plan(
      "leg 1, Lavik 06:00:00 to Oppedal",
      "The day has to end with 90.0%, but after this leg the battery can reach only 82.6%.",
      no_charger_at: "Lavik",
    )
  })
}

test "a file with only CR endings may begin with a comment" with scenarios {
  day = "# Morning\r" + morning.text().replace("\n", "\r")
  with_tool(() => { expect run_command("-", input: day) == printed(morning_card) })
}

test "one file may mix the line ends of pasted text" with scenarios {
  day = """
    # One\u{b}battery 1000 kWh # two\u{c}reserve 20% # three\u{85}taper above 80% 600 kW # four\u{2029}speed 6 kn 170 kW
    speed 8 kn 300 kW
    start 05:40 70%
    leg Lavik 06:00 Oppedal 06:25 3.1 nm loading 5 min
    # And back\u{2028}leg Oppedal 06:30 Lavik 06:55 3.1 nm loading 5 min
    end 07:00
    """
  card = Card {
    crossings: """
      Leg  From     To        Departs  Battery  Least   STW   SOG  Sailing   Arrives  Battery
        1  Lavik    Oppedal  06:00:00    70.0%  42.0%  7.44  7.44    25:00  06:25:00    59.0%
        2  Oppedal  Lavik    06:30:00    59.0%  31.0%  7.44  7.44    25:00  06:55:00    48.0%
      """,
    stops: """
      Leg  Quay       Begins  Loading  Waiting  Charging  Up to  kWh  kr
        1  Lavik    05:40:00     5:00    15:00         -
        2  Oppedal  06:25:00     5:00     0:00         -
      end  Lavik    06:55:00     0:00     5:00         -
      """,
    no_charger_at: "Lavik, Oppedal",
    tightest: "leg 2, Oppedal 06:30:00 to Lavik",
    arrives_with: "48.0%, 280.3 kWh above the reserve, and 0:00 to spare",
    day: "05:40:00 to 07:00:00",
    times: "Sailing 50:00 + loading 10:00 + waiting 20:00 = 80:00",
    charging: "0.0 kWh for 0.00 kr",
  }

  with_tool(() => { expect run_command("-", input: day) == printed(card) })
}

test "each line end counts once in a mistake's line number" with scenarios {
  with_tool(() => {
    day = "battery 1000 kWh\r\nreserve 20%\r\r\n# The curve\u{2028}speed 6 kn 170 kW\n"
      + "# Top speed\rspeed 8 kn 300 kV\n"
    expect run_command("-", input: day) == bad_input(`line 7: expected "kW", but found "kV"`)
  })
}

test "a pasted name keeps its charger, and is printed as it was read" with scenarios {
  day = DayFile {
    ..ytre_oppedal,
    battery: "1000\u{202f}kWh",
    legs: [
      "Ytre Oppe\u{ad}dal\u{200b} 06:00 Lavik 06:30 3 nm loading 5 min",
      "Lavik 06:40 Ytre\u{a0}Oppedal 07:10 3 nm loading 5 min",
    ],
    end: "\u{200e}08:00 80%",
  }

  card = Card {
    crossings: """
      Leg  From          To             Departs  Battery  Least   STW   SOG  Sailing   Arrives  Battery
        1  Ytre Oppedal  Lavik         06:00:00    88.0%  40.0%  6.00  6.00    30:00  06:30:00    78.0%
        2  Lavik         Ytre Oppedal  06:40:00    78.0%  30.0%  6.00  6.00    30:00  07:10:00    68.0%
      """,
    stops: """
      Leg  Quay            Begins  Loading  Waiting  Charging  Up to    kWh      kr
        1  Ytre Oppedal  05:30:00     5:00    25:00     30:00  88.0%  630.0  630.00
        2  Lavik         06:30:00     5:00     5:00         -
      end  Ytre Oppedal  07:10:00     0:00    50:00      4:48  80.0%  120.0  120.00
      """,
    no_charger_at: "Lavik",
    tightest: "leg 2, Lavik 06:40:00 to Ytre Oppedal",
    arrives_with: "68.0%, 480.0 kWh above the reserve, and 0:00 to spare",
    day: "05:30:00 to 08:00:00",
    times: "Sailing 60:00 + loading 10:00 + waiting 80:00 = 150:00",
    charging: "750.0 kWh for 750.00 kr",
  }

  with_tool(() => { expect run(day) == printed(card) })
}

test "a misspelled last quay is named, in a refusal and on a card" with scenarios {
  var day = ytre_oppedal
  day.legs[1] = "Lavik 06:40 Ytre Opedal 07:10 3 nm loading 5 min"
  with_tool(() => {
    expect run(day) == no_plan(
      "leg 2, Lavik 06:40:00 to Ytre Opedal",
      "The day has to end with 80.0%, but after this leg the battery can reach only 68.0%.",
      no_charger_at: "Lavik, Ytre Opedal",
    )
    expect run(DayFile { ..day, end: "08:00 60%" }).stdout
      .contains("has to leave.\nNo charger at Lavik, Ytre Opedal.\n\n")
  })
}

test "a misspelled charger is a mistake, though a missing option comes first" with scenarios {
  day = DayFile { ..there_and_back, chargers: ["Lavk 1200 kW 1 kr/kWh"] }
  with_tool(() => {
    expect run(day) == bad_input("line 6: no leg calls at Lavk")
    expect run(day, "--leg 2 --at 06:31")
      == bad_input("--level: it's missing (--leg, --at and --level come together)")
  })
}
