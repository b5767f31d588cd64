// The whole-number units that all planning is done in. A watt for a second is a joule, so charging
// needs no rounding. The upper limits are far beyond any ferry, and keep the products in an Int.

pub const joules_per_kwh = 3_600_000
pub const seconds_per_hour = 3600

// A length of time, or a time of day counted from midnight. A day's service may run past the next
// midnight, so this goes up to 47:59:59.
pub type Seconds = Int where 0 <= it < 48 * seconds_per_hour

pub type Joules = Int where 0 <= it <= 1_000_000 * joules_per_kwh
pub type Watts = Int where 1 <= it <= 100_000_000

// No usual crossing takes more joules than the highest power for the longest time.
pub const max_crossing = 100_000_000 * 48 * seconds_per_hour

// In thousandths of a nautical mile.
pub type Distance = Int where 1 <= it <= 1_000_000

// In thousandths of a knot.
pub type Speed = Int where 0 <= it <= 100_000

// In thousandths of a knot along the course. A current that helps the ferry is positive.
pub type Current = Int where -100_000 <= it <= 100_000

// In ten-thousandths of a krone for each kWh.
pub type Price = Int where 0 <= it <= 10_000_000

// In tenths of a percent.
pub type Permille = Int where 0 <= it <= 1000

// This is exact for a day file's capacity, which is a whole number of tenths of a kWh.
pub fn share(capacity: Joules, level: Permille) -> Joules { capacity * level / 1000 }
