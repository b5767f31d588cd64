// Rounds the levels that the crew compares with the gauge.
import ./band { Band }
import ./day { Day }
import ./plan { Stop }
import ./units { Joules }

pub type Percent = Decimal(1)

// How finely the card shows its levels. A step is in tenths of a percent.
pub table Precision | step: Int {
  tenths            | 1
  whole             | 10
}

// Writes a level that's already rounded to this precision.
pub fn Precision.format(self, level: Percent) -> Text {
  match self {
    :tenths => "{level}%"
    :whole => "{level.units / 10}%"
  }
}

// The claims of `up_to` say what this does, for any level.
fn rounded_up(day: Day, level: Joules, precision: Precision) -> Percent {
  Percent.units((level * 1000).ceil_div(day.battery.capacity).round_up(precision.step))
}

// A level that's only reported, such as a "Battery" on the card. Tenths are rounded down, so that
// the battery never looks fuller than it is. Whole percents are the nearest, and a half goes up.
fn reading(day: Day, level: Joules, precision: Precision) -> Percent {
  spec capacity = day.battery.capacity
  claim result.units % precision.step == 0
  claim match precision {
    :tenths => result.units * capacity <= level * 1000 < (result.units + 1) * capacity
    :whole => (result.units - 5) * capacity <= level * 1000 < (result.units + 5) * capacity
  }

  claim if level <= capacity { 0 <= result <= 100 }

  tenths = level * 1000 / day.battery.capacity
  match precision {
    :tenths => Percent.units(tenths)
    :whole => Percent.units((tenths + 5) / 10 * 10)
  }
}

pub fn reading_text(day: Day, level: Joules, precision: Precision = :tenths) -> Text {
  precision.format(reading(day, level, precision))
}

// The "Least" on the card, for the leg that leaves from this band's call.
pub fn least(day: Day, band: Band, precision: Precision) -> Percent {
  rounded_up(day, band.low, precision)
}

// The stop's "Up to" on the card. It's an order to the crew, so it's rounded up.
pub fn up_to(day: Day, stop: Stop, precision: Precision) -> Percent {
  spec capacity = day.battery.capacity
  claim (result.units - precision.step) * capacity
    < stop.end.level * 1000
    <= result.units * capacity
  claim result.units % precision.step == 0
  claim if stop.end.level <= capacity { 0 <= result <= 100 }
  claim never panics

  rounded_up(day, stop.end.level, precision)
}

// A crew that unplugs at a whole "Up to" has no less than one that unplugs at the one in tenths.
pub proof fn whole_is_no_lower(day: Day, stop: Stop) {
  claim up_to(day, stop, :tenths) <= up_to(day, stop, :whole)
}
