// The units that the library counts in. All are whole numbers, so nothing is lost to rounding.
// Their limits are far beyond any real road or storm, and keep every total within 64 bits.

export const max_length_m = 50_000
export const min_width_cm = 100
export const max_width_cm = 2_000
export const max_lanes = 32
export const max_snowfall = 60_000
export const max_salt_rate = 1_000
export const max_traffic = 6_000
export const min_temperature = -1_000
export const max_temperature = 1_000
export const max_minutes = 527_040  // This is a leap year.
export const max_span = 4_320       // An outlook sees up to three days ahead.

pub const max_area = max_length_m * max_width_cm / 100
pub const max_grams = 100_000_000_000_000_000

// Snow, ice, water and salt are all counted by weight.
pub type Grams = Int where 0 <= it <= max_grams
pub type Meters = Int where 1 <= it <= max_length_m
pub type WidthCm = Int where min_width_cm <= it <= max_width_cm
pub type SquareMeters = Int where 1 <= it <= max_area
pub type Minutes = Int where 0 <= it <= max_minutes

// Grams on each square meter in an hour. 1,000 is about a centimeter of fresh snow.
pub type Snowfall = Int where 0 <= it <= max_snowfall

// Grams on each square meter in one pass.
pub type SaltRate = Int where 0 <= it <= max_salt_rate

// Vehicles in an hour.
pub type Traffic = Int where 0 <= it <= max_traffic

// How much of something moves in a minute, out of `full_rate`. A lane's traffic times the
// millionths that each vehicle moves is a Rate.
pub const full_rate = 60 * 1_000_000
pub type Rate = Int where 0 <= it <= full_rate

// What a rate has moved that doesn't yet make a whole gram, also out of `full_rate`.
pub type Remainder = Int where 0 <= it < full_rate

// Tenths of a degree Celsius.
pub type Temperature = Int where min_temperature <= it <= max_temperature

// Returns `part` out of every `whole` of an amount, rounded down.
pub fn share(amount: Grams, part: Int, whole: Int) -> Grams {
  proved require 0 <= part <= whole and whole > 0
  claim result == amount * part / whole and result <= amount

  Int(i128(amount) * i128(part) / i128(whole))
}

// Returns the whole grams of an amount that move in a minute. The rest of a gram waits for the next
// minute, or else a small lane or light traffic would move nothing, however long it went on.
pub fn flow(amount: Grams, rate: Rate, edit remainder: Remainder) -> Grams {
  claim result * full_rate + remainder == amount * rate + old remainder
  claim result <= amount

  due = i128(amount) * i128(rate) + i128(remainder)
  remainder = Int(due % full_rate)
  Int(due / full_rate)
}
