// What the command is expected to print. The tests give every figure, and this only adds the words
// around them, so it calls none of the program's functions.
import server/scenarios { CommandResult }

// What differs from one bridge card to another.
pub data Card {
  ferry: Text? = none,
  battery: Text = "1000.0 kWh",
  reserve: Text = "20.0%",
  margin: Text? = none,
  margin_cut_from: Text? = none,
  crossings: Text,
  stops: Text,
  no_charger_at: Text? = none,
  tightest: Text,
  arrives_with: Text,
  day: Text,
  times: Text,
  charging: Text,
}

pub fn printed(card: Card) -> CommandResult {
  ferry = card.ferry.map(name => ": {name}") else ""
  margin = card.margin.map(kept => ", margin {kept}") else ""
  lines: List<Text?> = [
    "BRIDGE CARD{ferry}",
    "Battery {card.battery}, reserve {card.reserve}{margin}",
    card.margin_cut_from.map(asked => "MARGIN CUT from {asked}."),
    "",
    "CROSSINGS (knots through the water, STW, and over the ground, SOG)",
    card.crossings,
    `"Least" is the lowest level, rounded up, to leave with and still finish the day.`,
    `Before leaving with less than "Battery", plan again, even if you have "Least".`,
    "",
    "STOPS (before each leg; charging overlaps loading and waiting)",
    card.stops,
    `Unplug at the "Up to" level, or sooner if the ferry has to leave.`,
    card.no_charger_at.map(quays => "No charger at {quays}."),
    "",
    "TIGHTEST CROSSING: {card.tightest}",
    "Arrives with {card.arrives_with}.",
    "",
    "THE DAY: {card.day}",
    "{card.times} (min:s)",
    "Charging {card.charging}",
  ]

  CommandResult { stdout: lines.filter_map(line => "{try line}\n").join("") }
}

pub fn no_plan(leg: Str, why: Str, no_charger_at: Str? = none) -> CommandResult {
  last_line = no_charger_at.map(quays => "No charger at {quays}.\n") else ""
  CommandResult {
    exit_code: 1,
    stderr: "No workable plan. The first failing leg is {leg}.\n{why}\n{last_line}",
  }
}

pub fn bad_input(message: Str) -> CommandResult {
  CommandResult { exit_code: 2, stderr: "ferryplan: {message}\n" }
}
