// Reads the names, times and quantities on one line of a day file, and checks their ranges.
import ./units { Seconds, seconds_per_hour }

// A mistake in the input. It has no line number if it's about an option, or the file as a whole.
pub data Mistake { line: Int?, message: Text }

// A quantity is read as a whole number of its last decimal place, which `low` and `high` are in
// too.
pub table Quantity | unit: Str | places: Int | low: Int | high: Int  | wanted: Str {
  capacity         | "kWh"     | 1           | 1        | 10_000_000 | "a capacity from 0.1 to 1000000 kWh"
  level            | "%"       | 1           | 0        | 1000       | "a battery level from 0 to 100%"
  margin           | "%"       | 1           | 0        | 1000       | "a margin from 0 to 100%"
  power            | "kW"      | 1           | 1        | 1_000_000  | "a power from 0.1 to 100000 kW"
  speed            | "kn"      | 3           | 0        | 100_000    | "a speed from 0 to 100 kn"
  current          | "kn"      | 3           | -100_000 | 100_000    | "a current from -100 to 100 kn"
  distance         | "nm"      | 3           | 1        | 1_000_000  | "a distance from 0.001 to 1000 nm"
  price            | "kr/kWh"  | 4           | 0        | 10_000_000 | "a price from 0 to 1000 kr/kWh"
}

// `unread` has no comment, and no space at either end.
pub type Line { pub readonly number: Int, unread: Str }

pub fn Line.new(number: Int, text: Str) -> Line { Line { number, unread: text.cut('#').0.trim() } }

// An option's value is written as in the file, but has no comment.
pub fn Line.of_option(value: Str) -> Line { Line { number: 1, unread: value.trim() } }

const number_chars = ascii_set("0123456789+-.,:")

fn leading_number(text: Str) -> Str? {
  number = text[..text.skip(0, number_chars)]
  if number.bytes.any(byte => byte.is_digit()) { number } else { none }
}

// A number is a word of its own, so that "20%" is the same as "20 %".
fn Line.peek(self) -> Str { leading_number(@unread) else @unread.words().first() else "" }

pub fn Line.is_finished(self) -> Bool { @unread.is_empty() }

pub fn Line.mistake(self, message: Str) -> Mistake { Mistake { line: @number, message } }

pub fn Line.expected(self, wanted: Str) -> Mistake {
  if @is_finished() { return @mistake("expected {wanted}, but the line ends") }
  @mistake("expected {wanted}, but found \"{@peek()}\"")
}

fn Line.advance(edit self) { @unread = @unread[@peek().size..].trim_start() }

// Reads the next word if it's this one, in upper or lower case.
pub fn Line.accept(edit self, word: Str) -> Bool {
  is_next = @peek().equals_no_case_ascii(word)
  if is_next { @advance() }
  is_next
}

pub fn Line.keyword(edit self, word: Str) {
  if not @accept(word) { fail @expected("\"{word}\"") }
}

pub fn Line.finish(self) {
  if not @is_finished() { fail @expected("the end of the line") }
}

// Reads all that's left of the line, which mustn't be empty.
pub fn Line.rest(edit self, wanted: Str) -> Text {
  if @is_finished() { fail @expected(wanted) }
  replace(edit @unread, "")
}

// Reads a name, which runs up to the next number.
pub fn Line.quay(edit self) -> Text {
  var parts = List<Text>()
  while not @is_finished() and leading_number(@unread) is none {
    parts.push(@peek())
    @advance()
  }

  if parts.is_empty() { fail @expected("a quay's name") }
  parts.join(" ")
}

// Takes a decimal point or a decimal comma. Surplus places are refused even if they're zeros, so
// that "1,200 kW" isn't taken for 1.2 kW.
fn parse_fixed(word: Str, places: Int) -> Int? {
  pointed = word.replace(",", ".")
  (whole, after_point) = pointed.cut('.')
  fraction = after_point else ""
  if whole.to_int() is none or fraction.size > places { return none }
  "{whole}{fraction.pad_end(places, '0')}".to_int()
}

pub fn Line.quantity(edit self, kind: Quantity) -> Int {
  if parse_fixed(@peek(), kind.places) is some(n) and kind.low <= n <= kind.high {
    @advance()
    @keyword(kind.unit)
    return n
  }

  fail @expected("{kind.wanted} with at most {kind.places.with_noun("decimal", "decimals")}")
}

pub fn Line.leg_number(edit self) -> Int {
  number = @peek().to_int() else fail @expected("a leg's number")
  @advance()
  number
}

fn parse_sixtieths(digits: Str) -> Int? {
  value = try digits.parse_digits(10)
  if digits.size == 2 and value < 60 { Int(value) } else { none }
}

fn parse_time(word: Str) -> Seconds? {
  (hours, rest) = word.cut(':')
  (minutes, seconds) = (try rest).cut(':')
  if hours.size > 2 { return none }
  on_the_hour = Int(try hours.parse_digits(10)) * seconds_per_hour
  Seconds.of(
    on_the_hour + (try parse_sixtieths(minutes)) * 60 + (try parse_sixtieths(seconds else "00"))
  )
}

pub fn Line.time(edit self) -> Seconds {
  time = parse_time(@peek()) else fail @expected("a time from 00:00 to 47:59:59")
  @advance()
  time
}

// Reads a length of time, such as "4 min" or "90 s".
pub fn Line.duration(edit self) -> Seconds {
  count = @peek().parse_digits(10) else fail @expected("a whole number of minutes or seconds")
  @advance()
  scale = if @accept("min") {
    60
  } else if @accept("s") {
    1
  } else {
    fail @expected(`"min" or "s"`)
  }

  Seconds.of(i128(count) * scale) else fail @mistake("a length of time has to be under 48 hours")
}
