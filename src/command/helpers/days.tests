// The day files that the tests of several subjects share, and how to give one to the command.
import server/scenarios { CommandResult, run_command }
import ../../samples { round_trip_file }
import ./answers { Card }

// The lines of a day file, without their keywords. The defaults are the usual ferry, so that a test
// names only what's special about its own.
pub data DayFile {
  battery: Text = "1000 kWh",
  reserve: Text = "20%",
  margin: Text? = none,
  tapers: List<Text> = ["80% 600 kW"],
  speeds: List<Text> = ["6 kn 170 kW", "8 kn 300 kW"],
  chargers: List<Text> = [],
  start: Text,
  legs: List<Text>,
  end: Text,
}

pub fn DayFile.text(self) -> Text {
  var text = "battery {@battery}\nreserve {@reserve}\n"
  if @margin is some(margin) { text.add("margin {margin}\n") }
  for taper in @tapers { text.add("taper above {taper}\n") }
  for speed in @speeds { text.add("speed {speed}\n") }
  for charger in @chargers { text.add("charger {charger}\n") }
  text.add("start {@start}\n")
  for leg in @legs { text.add("leg {leg}\n") }
  text + "end {@end}\n"
}

pub fn run(day: DayFile, options: Str = "") -> CommandResult {
  run_command("- {options}", input: day.text())
}

// Three miles take 100 kWh at the slowest, and 240 kWh at the fastest.
pub const fast_ferry: List<Text> = ["6 kn 200 kW", "12 kn 960 kW"]

// One crossing. The cheapest plan leaves with 30.98%, and arrives on the reserve.
pub const morning = DayFile {
  chargers: ["Lavik 1200 kW 1 kr/kWh"],
  start: "05:40 25%",
  legs: ["Lavik 06:00 Oppedal 06:25 3.1 nm loading 5 min"],
  end: "06:30",
}

pub const morning_card = Card {
  crossings: """
    Leg  From   To        Departs  Battery  Least   STW   SOG  Sailing   Arrives  Battery
      1  Lavik  Oppedal  06:00:00    30.9%  31.0%  7.44  7.44    25:00  06:25:00    20.0%
    """,
  stops: """
    Leg  Quay       Begins  Loading  Waiting  Charging  Up to   kWh     kr
      1  Lavik    05:40:00     5:00    15:00      3:00  31.0%  59.8  59.83
    end  Oppedal  06:25:00     0:00     5:00         -
    """,
  no_charger_at: "Oppedal",
  tightest: "leg 1, Lavik 06:00:00 to Oppedal",
  arrives_with: "20.0%, 0.0 kWh above the reserve, and 0:00 to spare",
  day: "05:40:00 to 06:30:00",
  times: "Sailing 25:00 + loading 5:00 + waiting 20:00 = 50:00",
  charging: "59.8 kWh for 59.83 kr",
}

// Each crossing usually takes 150 kWh, and only Lavik has a charger.
pub const shuttle = DayFile {
  margin: "10%",
  chargers: ["Lavik 1200 kW 1 kr/kWh"],
  start: "05:30 30%",
  legs: [
    "Lavik 06:00 Oppedal 06:30 4 nm loading 5 min price 2 kr/kWh",
    "Oppedal 06:40 Lavik 07:10 4 nm loading 5 min",
    "Lavik 07:20 Oppedal 07:50 4 nm loading 5 min",
  ],
  end: "08:00",
}

// Two crossings that both need top speed, and a battery that needs no charging.
pub const there_and_back = DayFile {
  start: "05:50 90%",
  legs: [
    "Lavik 06:00 Oppedal 06:30 4 nm loading 5 min",
    "Oppedal 06:40 Lavik 07:10 4 nm loading 5 min",
  ],
  end: "07:20",
}

// Only the home quay has a charger, and its name has a space.
pub const ytre_oppedal = DayFile {
  speeds: fast_ferry,
  chargers: ["Ytre Oppedal 1500 kW 1 kr/kWh"],
  start: "05:30 25%",
  legs: [
    "Ytre Oppedal 06:00 Lavik 06:30 3 nm loading 5 min",
    "Lavik 06:40 Ytre Oppedal 07:10 3 nm loading 5 min",
  ],
  end: "08:00 80%",
}

// Runs `round_trip_file`, with `to` in place of each `from`.
pub fn run_changed(from: Str, to: Str) -> CommandResult {
  run_command("-", input: round_trip_file.replace(from, to))
}

// The legs of that file, as a refusal names them.
pub const outward = "leg 1, Vik 06:00:00 to Øy"
pub const homeward = "leg 2, Øy 06:40:00 to Vik"
