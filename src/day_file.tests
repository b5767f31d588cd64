import random
import ./samples { kwh, round_trip, round_trip_file }

fn changed(from: Str, to: Str) -> Day { parse(round_trip_file.replace(from, to)) }

fn complaint(from: Str, to: Str) -> Text {
  _ = changed(from, to) catch mistake { return "{mistake.line else 0}: {mistake.message}" }
  "accepted"
}

test "a file is read into a day" {
  expect parse(round_trip_file) == round_trip()
  expect parse("\u{feff}" + round_trip_file.replace("\n", " # note\r\n\r\n")) == round_trip()
  expect changed("charger Øy", "CHARGER øy") == round_trip()
}

const line_ends: List<Text> = [
  "\n",
  "\r\n",
  "\r",
  "\u{b}",
  "\u{c}",
  "\u{85}",
  "\u{2028}",
  "\u{2029}",
]

const comments: List<Text> = ["#", " # note", "# Måren – Øy…", " # reserve 5%"]

fn refusal_of(text: Str) -> Mistake {
  _ = parse(text) catch mistake { return mistake }
  panic("the file was accepted")
}

// Each line gets a drawn end, and may get a comment. The last line may have no end.
fn with_drawn_ends(lines: [Text], edit rng: random.Rng) -> Text {
  var text = ""
  for i, line in lines {
    text.add(line)
    if rng.chance(0.5) { text.add(comments[rng.below(comments.size)]) }
    if i == lines.size - 1 and rng.chance(0.5) { break }
    end = line_ends[rng.below(line_ends.size)]

    // An empty line between a CR and an LF would be no line, but one CR LF.
    if end == "\n" and text.ends_with("\r") { text.add(" ") }
    text.add(end)
  }

  text
}

test "a file gets the same answer whichever line ends it uses" (seed: u64) {
  var rng = random.new(seed), lines = List<Text>()
  for line in round_trip_file.lines() {
    while rng.chance(0.4) { lines.push("") }
    lines.push(line)
  }

  expect parse(with_drawn_ends(lines, edit rng)) == round_trip()

  wrong = rng.below(lines.size + 1)
  lines.insert(wrong, "anchor")
  mistake = Mistake {
    line: wrong + 1,
    message: "expected ferry, battery, reserve, margin, taper, speed, charger, start, leg or end, "
      + `but found "anchor"`,
  }

  expect refusal_of(with_drawn_ends(lines, edit rng)) == mistake
}

test "a comment ends at a line end, and at no other character" {
  for code in 0..=0x10ffff {
    char = Char.of(u32(code)) else continue
    line_number: Int? = if line_ends.has("{char}") { 2 } else { none }
    expect refusal_of("#{char}anchor").line == line_number
  }
}

// Unicode's category Zs and its Default_Ignorable_Code_Point, written out apart from the library's.
table reads_as(code: Int) -> Str? {
  0x20 or 0xa0 or 0x1680 or 0x2000..=0x200a or 0x202f or 0x205f or 0x3000 => " "
  0xad or 0x34f or 0x61c or 0x115f..=0x1160 or 0x17b4..=0x17b5 or 0x180b..=0x180f => ""
  0x200b..=0x200f or 0x202a..=0x202e or 0x2060..=0x206f or 0x3164 => ""
  0xfe00..=0xfe0f or 0xfeff or 0xffa0 or 0xfff0..=0xfff8 => ""
  0x1bca0..=0x1bca3 or 0x1d173..=0x1d17a or 0xe0000..=0xe0fff => ""
  else => none
}

fn chars_read_as(plain: Str) -> List<Char> {
  var found = List<Char>()
  for code in 0..=0xe0fff {
    if reads_as(code) == plain and Char.of(u32(code)) is some(char) { found.push(char) }
  }

  found
}

const spaces: List<Char> = chars_read_as(" ")
const invisibles: List<Char> = chars_read_as("")

// Each space becomes a drawn one, and invisible characters go anywhere, even inside a CR LF.
fn as_pasted(text: Str, edit rng: random.Rng) -> Text {
  var pasted = ""
  for char in text.chars {
    while rng.chance(0.2) { pasted.push_char(invisibles[rng.below(invisibles.size)]) }
    pasted.push_char(if char == ' ' { spaces[rng.below(spaces.size)] } else { char })
  }

  pasted
}

test "a file gets the same answer whichever spaces and invisible characters it has" (seed: u64) {
  var rng = random.new(seed)
  file = " ferry MF  Vik \n\n" + round_trip_file.replace("Vik", "Ytre Vik")
  text = with_drawn_ends(file.lines().map(line => "{line}"), edit rng)
  expect parse(as_pasted(text, edit rng)) == parse(text)

  wrong = text.replace("leg Øy", "leg Indre Øy")
  expect refusal_of(as_pasted(wrong, edit rng)) == refusal_of(wrong)
}

test "spaces are read as plain ones, invisible characters are skipped, and the rest are kept" {
  for plane in 0..=0x10 {
    var written = "MF", name = "MF"
    for code in plane * 0x10000..(plane + 1) * 0x10000 {
      char = Char.of(u32(code)) else continue
      if char == '#' or line_ends.has("{char}") { continue }
      written.add("{char}x")
      name.add("{reads_as(code) else "{char}"}x")
    }

    expect parse("ferry {written}\n{round_trip_file}").ferry == name
  }
}

test "the optional parts are read" {
  expect changed("battery", "ferry MF Vik 2B # spare\nbattery").ferry == "MF Vik 2B"
  expect changed("end 07:20", "end 07:20 50%").end_level == kwh(250)
  expect changed("3 nm", "3 nm current -0.5 kn").legs[0].passage.current == -500
  expect changed("2 kr/kWh", "2 kr/kWh plugging 1 min").calls[1].charger?.plugging == 60
}

test "a margin takes the values that the reserve does, and is given once" {
  expect changed("20%", "20%\nmargin 0%").asked_margin == 0
  expect changed("20%", "20%\nMARGIN 7,5 %").asked_margin == 75
  expect changed("20%", "20%\nmargin 100%").asked_margin == 1000
  expect complaint("20%", "20%\nmargin 5%\nmargin 5%") == `4: "margin" is given twice`
  for value in ["-1%", "100.1%", "7.25%", ""] {
    expect complaint("20%", "20%\nmargin {value}")
      .starts_with("3: expected a margin from 0 to 100%")
  }
}

test "a leg's price applies only to the stop before it" {
  day = changed("06:30 3 nm loading 5 min", "06:30 3 nm loading 5 min price 3 kr/kWh")
  expect day.calls.map(call => call.price()) == [3_0000, 2_0000, 1_0000]
}

test "a mistake is reported with its line" {
  expect complaint("reserve", "reserv").starts_with("2: expected ferry, battery, reserve,")
  expect complaint("20%", "20% or so") == `2: expected the end of the line, but found "or"`
  expect complaint("20%", "20%\nreserve 5%") == `3: "reserve" is given twice`
  expect complaint("80%", "100%") == "3: a taper has to begin below 100%"
  expect complaint("120 kW", "120 kW\ntaper above 80% 5 kW") == "4: this level already has a taper"
  expect complaint("12 kn", "6.0 kn") == "5: this speed already has a power"
  expect complaint("charger Øy", "charger VIK") == "8: VIK already has a charger"
  expect complaint("charger Øy", "charger Øya") == "8: no leg calls at Øya"
  expect complaint(" loading 5 min", "") == `10: expected "loading", but the line ends`
}

test "a timetable has to hang together" {
  expect complaint("05:50", "06:01") == "9: the day starts after its first departure, at 06:00:00"
  expect complaint("06:30", "06:00").starts_with("10: the leg has to arrive after it departs")
  expect complaint("leg Øy", "leg Nes") == "11: the leg departs from Nes, but the ferry is at Øy"
  expect complaint("06:40", "06:29").starts_with("11: the leg departs before the one above it")
  expect complaint("07:20", "07:09").starts_with("12: the day ends before its last arrival")
}

test "a price needs a charger" {
  text = round_trip_file.replace("charger Øy", "#").replace("5 min", "5 min price 1 kr/kWh")
  expect parse(text) fails Mistake { line: 11, message: "there's a price, but Øy has no charger" }
}

test "a negative price is refused" {
  expect complaint("2 kr/kWh", "-0.0001 kr/kWh").starts_with("8: expected a price from 0 ")
  expect complaint("5 min", "5 min price -1 kr/kWh").starts_with("10: expected a price from 0 ")
}

test "a quay's name may hold a number, but no word of it may begin with one" {
  expect changed("Øy", "Kai-2").calls[1].quay == "Kai-2"
  expect complaint("Øy", "Kai 2") == `8: expected "kW", but found "600"`
}

test "nothing that matters has a default" {
  keyword = each("battery", "reserve", "taper", "speed", "start", "leg", "end")
  expect complaint(keyword, "#").starts_with("0: the day needs")
  expect complaint(keyword, "#").contains("\"{keyword} ")
}

test "a damaged file is refused, or else its times are in order" {
  for at in 0..round_trip_file.size {
    for byte in "09-+.,:% #\nx".bytes {
      var damaged = copy round_trip_file.bytes
      damaged[at] = byte
      day = parse(damaged.utf8_lossy()) catch _ { continue }
      for i, leg in day.legs {
        expect day.start <= day.calls[i].ends < leg.due <= day.calls[i + 1].ends
      }
    }
  }
}
