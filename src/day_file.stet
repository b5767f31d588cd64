// Reads a day file, whose lines README.md describes. It refuses a file that contradicts itself.
// Whether the ferry can keep the timetable is for the planner to say.
import unicode
import ./battery { Battery, Taper }
import ./day { Call, Charger, Day, Leg }
import ./line { Line, Mistake }
import ./power_curve { Passage, Point, PowerCurve }
import ./show
import ./units {
  Joules, Permille, Price, Seconds, Speed, Watts, joules_per_kwh, seconds_per_hour, share,
}

// The day's start or its end.
type Boundary { line: Int, time: Seconds, level: Permille }
type ChargerEntry { line: Int, quay: Text, charger: Charger }

type LegEntry {
  line: Int,
  from: Text,
  departs: Seconds,
  to: Text,
  leg: Leg,
  loading: Seconds,
  price: Price?,
}

// What the lines have said so far. Chargers are kept by the name key of their quay.
type Draft {
  ferry: Text? = none,
  capacity: Joules? = none,
  reserve: Permille? = none,
  margin: Permille? = none,
  start: Boundary? = none,
  end: Boundary? = none,
  tapers: Map<Permille, Watts> = Map(),
  speeds: Map<Speed, Watts> = Map(),
  chargers: Map<Text, ChargerEntry> = Map(),
  legs: List<LegEntry> = [],
}

fn set_once<T>(edit slot: T?, take value: T, line: Line, keyword: Str) {
  if slot is not none { fail line.mistake("\"{keyword}\" is given twice") }
  slot = value
}

fn read_power(edit line: Line) -> Watts { line.quantity(:power) * 100 }

fn Draft.read_line(edit self, take line: Line) {
  if line.accept("ferry") {
    name = line.rest("the ferry's name")
    set_once(edit @ferry, name, line, "ferry")
  } else if line.accept("battery") {
    capacity: Joules = line.quantity(:capacity) * (joules_per_kwh / 10)
    set_once(edit @capacity, capacity, line, "battery")
  } else if line.accept("reserve") {
    reserve: Permille = line.quantity(:level)
    set_once(edit @reserve, reserve, line, "reserve")
  } else if line.accept("margin") {
    margin: Permille = line.quantity(:margin)
    set_once(edit @margin, margin, line, "margin")
  } else if line.accept("start") {
    start = Boundary { line: line.number, time: line.time(), level: line.quantity(:level) }
    set_once(edit @start, start, line, "start")
  } else if line.accept("end") {
    time = line.time()
    level = if line.is_finished() { 0 } else { line.quantity(:level) }
    set_once(edit @end, Boundary { line: line.number, time, level }, line, "end")
  } else if line.accept("taper") {
    @read_taper(edit line)
  } else if line.accept("speed") {
    @read_speed(edit line)
  } else if line.accept("charger") {
    @read_charger(edit line)
  } else if line.accept("leg") {
    @read_leg(edit line)
  } else if not line.is_finished() {
    fail line.expected("ferry, battery, reserve, margin, taper, speed, charger, start, leg or end")
  }

  line.finish()
}

fn Draft.read_taper(edit self, edit line: Line) {
  line.keyword("above")
  level = line.quantity(:level)
  if level == 1000 { fail line.mistake("a taper has to begin below 100%") }
  if @tapers.has(level) { fail line.mistake("this level already has a taper") }
  @tapers[level] = read_power(edit line)
}

fn Draft.read_speed(edit self, edit line: Line) {
  speed = line.quantity(:speed)
  if @speeds.has(speed) { fail line.mistake("this speed already has a power") }
  @speeds[speed] = read_power(edit line)
}

fn Draft.read_charger(edit self, edit line: Line) {
  quay = line.quay()
  key = unicode.name_key(quay)
  if @chargers.has(key) { fail line.mistake("{quay} already has a charger") }
  power = read_power(edit line)
  price = line.quantity(:price)
  plugging = if line.accept("plugging") { line.duration() } else { 0 }
  @chargers[key] = ChargerEntry {
    line: line.number,
    quay,
    charger: Charger { power, price, plugging },
  }
}

fn is_same_quay(a: Str, b: Str) -> Bool { unicode.name_key(a) == unicode.name_key(b) }

fn Draft.read_leg(edit self, edit line: Line) {
  from = line.quay()
  departs = line.time()
  to = line.quay()
  due = line.time()
  distance = line.quantity(:distance)
  current = if line.accept("current") { line.quantity(:current) } else { 0 }
  line.keyword("loading")
  loading = line.duration()
  price: Price? = if line.accept("price") { line.quantity(:price) } else { none }

  if due <= departs {
    fail line.mistake("the leg has to arrive after it departs {midnight_hint}")
  }

  if @legs.last() is some(previous) {
    if not is_same_quay(previous.to, from) {
      fail line.mistake("the leg departs from {from}, but the ferry is at {previous.to}")
    }

    if departs < previous.leg.due {
      fail line.mistake("the leg departs before the one above it arrives {midnight_hint}")
    }
  }

  leg = Leg { passage: Passage { distance, current }, due }
  @legs.push(LegEntry { line: line.number, from, departs, to, leg, loading, price })
}

pub const midnight_hint = "(after midnight, write 00:10 as 24:10)"

// No time comes before the day's start, so only this can show that 24:05 was written as 00:05.
pub fn is_a_day_early(start: Seconds, first_departure: Seconds) -> Bool {
  first_departure - start >= 24 * seconds_per_hour
}

fn missing(what: Str, example: Str) -> Mistake {
  Mistake { line: none, message: "the day needs {what}, as in \"{example}\"" }
}

fn Draft.battery(self) -> Battery {
  capacity = @capacity else fail missing("a battery", "battery 1000 kWh")
  if @tapers.is_empty() {
    fail missing("a charging limit near full", "taper above 80% 600 kW")
  }

  tapers = @tapers.map((level, limit) => Taper { level: share(capacity, level), limit })
  Battery { capacity, tapers: tapers.sorted_by(taper => taper.level) }
}

fn Draft.curve(self) -> PowerCurve {
  if @speeds.size < 2 { fail missing("two or more speeds", "speed 10 kn 540 kW") }
  points = @speeds.map((speed, power) => Point { speed, power })
  PowerCurve { points: points.sorted_by(point => point.speed) }
}

fn Draft.charger_at(self, quay: Str) -> Charger? { @chargers.get(unicode.name_key(quay))?.charger }

fn Draft.call_before(self, entry: LegEntry) -> Call {
  var charger = @charger_at(entry.from)
  if entry.price is some(price) {
    usual = charger else fail Mistake {
      line: entry.line,
      message: "there's a price, but {entry.from} has no charger",
    }

    charger = Charger { ..usual, price }
  }

  Call { quay: entry.from, charger, loading: entry.loading, ends: entry.departs }
}

fn Draft.calls(self, start: Boundary, end: Boundary) -> List<Call> {
  last =
    @legs.last() else fail missing("a leg", "leg Lavik 06:00 Oppedal 06:25 3.1 nm loading 5 min")
  departure = "its first departure, at {show.clock(@legs[0].departs)}"
  if start.time > @legs[0].departs {
    fail Mistake { line: start.line, message: "the day starts after {departure}" }
  }

  if is_a_day_early(start.time, @legs[0].departs) {
    message = "the day starts 24 hours or more before {departure} {midnight_hint}"
    fail Mistake { line: start.line, message }
  }

  if end.time < last.leg.due {
    message = "the day ends before its last arrival, at {show.clock(last.leg.due)} {midnight_hint}"
    fail Mistake { line: end.line, message }
  }

  var calls = @legs.map(entry => @call_before(entry))
  calls.push(Call { quay: last.to, charger: @charger_at(last.to), loading: 0, ends: end.time })

  // A misspelled quay would otherwise lose its charger without a word.
  visited = Set.of(calls.map(call => unicode.name_key(call.quay)))
  for key, entry in @chargers {
    if not visited.has(key) {
      fail Mistake { line: entry.line, message: "no leg calls at {entry.quay}" }
    }
  }

  calls
}

// Turns every line end into one LF. CR LF has to go before a CR alone.
fn with_lf_ends(text: Str) -> Text {
  var unified = text.replace("\r\n", "\n")
  for end in ["\r", "\u{b}", "\u{c}", "\u{85}", "\u{2028}", "\u{2029}"] {
    unified = unified.replace(end, "\n")
  }

  unified
}

// Makes every space a plain one, and skips invisible characters, such as a byte-order mark.
fn as_it_looks(text: Str) -> Text {
  var plain = ""
  for char in text.chars {
    if unicode.is_default_ignorable(char) { continue }
    plain.push_char(if unicode.category(char) is :space_separator { ' ' } else { char })
  }

  plain
}

// Fails with the first mistake that it finds.
pub fn parse(text: Str) -> Day {
  var draft = Draft {}
  for index, content in with_lf_ends(as_it_looks(text)).lines() {
    draft.read_line(Line(index + 1, content))
  }

  battery = draft.battery()
  reserve = draft.reserve else fail missing("a reserve", "reserve 20%")
  start = draft.start else fail missing("a start", "start 05:40 70%")
  end = draft.end else fail missing("an end", "end 23:00")
  Day {
    ferry: draft.ferry,
    curve: draft.curve(),
    reserve: share(battery.capacity, reserve),
    asked_margin: draft.margin,
    start: start.time,
    start_level: share(battery.capacity, start.level),
    end_level: share(battery.capacity, end.level),
    calls: draft.calls(start, end),
    legs: draft.legs.map(entry => entry.leg),
    battery,
  }
}
