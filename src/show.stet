// How times and amounts are written for the crew.
import ./units { Permille, joules_per_kwh, seconds_per_hour }

// A time of day, such as 06:05:00. Past midnight it goes on from 24:00:00, as in a day file.
pub fn clock(time: Int) -> Text {
  require time >= 0

  "{(time / seconds_per_hour).zero_pad(2)}:{(time / 60 % 60).zero_pad(2)}:{(time % 60).zero_pad(2)}"
}

expect clock(21_907) == "06:05:07" and clock(90_000) == "25:00:00"

// A length of time, in minutes and seconds.
pub fn minutes(seconds: Int) -> Text {
  require seconds >= 0

  "{seconds / 60}:{(seconds % 60).zero_pad(2)}"
}

expect minutes(7) == "0:07" and minutes(3725) == "62:05"

type Tenths = Decimal(1)
type Hundredths = Decimal(2)

pub fn percent(share: Permille) -> Text { "{Tenths.units(share)}%" }

expect percent(54) == "5.4%" and percent(1000) == "100.0%"

pub fn kwh(joules: Int, rounding: Round = :half_up) -> Text {
  "{Tenths.from_ratio(joules, joules_per_kwh, rounding) else panic("the quotient is smaller")}"
}

expect kwh(3_600_001) == "1.0" and kwh(3_600_001, :up) == "1.1"

// `run` is a speed, in thousandths of a knot, times `seconds`.
pub fn knots(run: Int, seconds: Int) -> Text {
  require seconds > 0

  "{Hundredths.from_ratio(run, seconds * 1000, :half_up) else panic("the quotient is smaller")}"
}

expect knots(8_126 * 60, 60) == "8.13"
