// Reads the options for planning again from a quay, and checks them against the day.
import ./day { Day }
import ./day_file { is_a_day_early, midnight_hint }
import ./line { Line, Mistake }
import ./show
import ./units { Permille, Seconds, share }

// The ferry reached the quay that this leg leaves from. The leg has its number in the file.
pub data Position { leg: Int, time: Seconds, level: Permille }

fn wrong(option: Str, why: Str) -> Mistake { Mistake { line: none, message: "{option}: {why}" } }

fn read_option<T>(option: Str, value: Str?, parse: fn(edit Line) -> T fails Mistake) -> T {
  text = value else fail wrong(option, "it's missing (--leg, --at and --level come together)")
  var line = Line.of_option(text)
  parsed = parse(edit line) catch mistake { fail wrong(option, mistake.message) }
  if not line.is_finished() { fail wrong(option, line.expected("nothing more").message) }
  parsed
}

// Returns none if none of the options is given.
pub fn read_position(leg: Str?, at: Str?, level: Str?) -> Position? {
  if leg is none and at is none and level is none { return none }
  Position {
    leg: read_option("--leg", leg, (edit line) => line.leg_number()),
    time: read_option("--at", at, (edit line) => line.time()),
    level: read_option("--level", level, (edit line) => line.quantity(:level)),
  }
}

// What's left of the whole day from this position.
pub fn rest_of(day: Day, position: Position) -> Day {
  if not (1 <= position.leg <= day.legs.size) {
    fail wrong("--leg", "the file has no leg {position.leg}, and its last is leg {day.legs.size}")
  }

  leg = position.leg - 1
  if position.time > day.calls[leg].ends {
    fail wrong("--at", "it can't be after {departure(day, leg)}")
  }

  if leg == 0 and is_a_day_early(position.time, day.calls[0].ends) {
    fail wrong("--at", "it can't be 24 hours or more before {departure(day, 0)} {midnight_hint}")
  }

  if leg > 0 and position.time <= day.calls[leg - 1].ends {
    fail wrong("--at", "it has to be after {departure(day, leg - 1)}")
  }

  day.rest_from(leg, position.time, share(day.battery.capacity, position.level))
}

fn departure(day: Day, leg: Size) -> Text {
  "leg {day.leg_number(leg)}'s departure, at {show.clock(day.calls[leg].ends)}"
}
