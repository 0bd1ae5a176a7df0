// When brine freezes, by the table that the console supplies.

import ./problem { Problem }
import ./units { Grams, Temperature, max_grams }

// One row of the table. `strength` is the grams of salt in a kilogram of brine, and `temperature`
// is where that brine freezes, in tenths of a degree Celsius.
pub data FreezingPoint { strength: Int, temperature: Int }

pub const max_strength = 1000

// How far from 0 °C a table may have plain water freeze, in tenths of a degree. One that's further
// off is probably in Fahrenheit.
pub const max_water_offset = 10

type Strength = Int where 0 <= it <= max_strength
data Row { strength: Strength, temperature: Temperature }

// Straight lines join the rows, and brine that's stronger than the last row freezes as that does.
pub type Curve { rows: List<Row> }
  claim @rows.size > 0 and @rows[0].strength == 0
  claim -10 <= @rows[0].temperature <= 10
  claim every weak in 0..@rows.size {
    every strong in weak + 1..@rows.size {
      @rows[weak].strength < @rows[strong].strength
        and @rows[weak].temperature >= @rows[strong].temperature
    }
  }

// A table that turns back up is refused. Past its lowest point it's the salt that comes out of the
// brine and not ice, so following it would refreeze a lane for having too much salt.
pub fn Curve.new(points: [FreezingPoint]) -> Curve fails Problem {
  claim succeeds == is_usable_table(points)
  claim if succeeds { result.is_from(points) }

  var rows = List<Row>()
  for point in points {
    strength = Strength.of(point.strength) else fail :bad_freezing_table
    temperature = Temperature.of(point.temperature) else fail :bad_temperature
    if rows.last() is some(last) and (strength <= last.strength or temperature > last.temperature) {
      fail :bad_freezing_table
    }

    rows.push(Row { strength, temperature })
  }

  if rows.is_empty() or rows[0].strength != 0 { fail :bad_freezing_table }
  if rows[0].temperature.abs() > max_water_offset { fail :bad_freezing_table }
  Curve { rows }
}

// Whether a table starts at plain water within a degree of 0 °C, stays in range, and gets stronger
// and no warmer.
pub spec fn is_usable_table(points: [FreezingPoint]) -> Bool {
  if points.is_empty() { return false }

  points[0].strength == 0 and -10 <= points[0].temperature <= 10 and every at, point in points {
    0 <= point.strength <= 1000
      and -1000 <= point.temperature <= 1000
      and if at > 0 {
        point.strength > points[at - 1].strength and point.temperature <= points[at - 1].temperature
      }
  }
}

pub spec fn Curve.is_from(self, points: [FreezingPoint]) -> Bool {
  @rows.size == points.size and every at, row in @rows {
    row.strength == points[at].strength and row.temperature == points[at].temperature
  }
}

// Whether `temperature` is below the curve at this brine's strength, with nothing rounded.
pub spec fn Curve.is_colder(self, temperature: Int, salt: Int, water: Int) -> Bool {
  brine = salt + water
  last = @rows[@rows.size - 1]
  if salt == 0 { return temperature < @rows[0].temperature }
  if 1000 * salt >= last.strength * brine { return temperature < last.temperature }

  any at in 1..@rows.size {
    (weak, strong) = (@rows[at - 1], @rows[at])
    weak.strength * brine <= 1000 * salt < strong.strength * brine
      and (weak.temperature - temperature) * (strong.strength - weak.strength) * brine
        > (weak.temperature - strong.temperature) * (1000 * salt - weak.strength * brine)
  }
}

// Returns the coldest temperature at which this brine stays liquid.
pub fn Curve.freezing_point(self, salt: Grams, water: Grams) -> Temperature {
  claim every temperature: Int {
    (temperature < result) == @is_colder(temperature, salt, water)
  }

  // Salt never makes water freeze sooner.
  claim result <= @rows[0].temperature

  if salt == 0 { return @rows[0].temperature }

  // Strengths are multiplied by the brine's weight, which saves dividing by it.
  brine = i128(salt + water)
  strength = 1000 * i128(salt)
  at = @rows.find_where(row => strength < i128(row.strength) * brine)
    else return @rows[@rows.size - 1].temperature

  (weak, strong) = (@rows[at - 1], @rows[at])
  along = strength - i128(weak.strength) * brine
  span = i128(strong.strength - weak.strength) * brine
  weak.temperature - Int(i128(weak.temperature - strong.temperature) * along / span)
}

// Returns the coldest temperature at which any brine stays liquid, which is the last row's.
pub fn Curve.lowest_point(self) -> Temperature { @rows[@rows.size - 1].temperature }

// Returns the most water that this much salt can keep liquid, or max_grams if there's no limit.
pub fn Curve.liquid_limit(self, salt: Grams, temperature: Temperature) -> Grams {
  claim every water: Grams {
    water == 0 or (water > result) == @is_colder(temperature, salt, water)
  }

  prove every water: Grams {
    @is_colder(temperature, salt, water) == @is_too_weak(temperature, salt, water) or water == 0
  } by {
    colder_means_too_weak(self, temperature, salt, water)
  }

  at = @rows.find_where(row => row.temperature <= temperature) else return 0
  if at == 0 { return max_grams }

  // The weakest brine that stays liquid has `weakest / drop` grams of salt in each kilogram.
  (weak, strong) = (@rows[at - 1], @rows[at])
  drop = weak.temperature - strong.temperature
  weakest =
    weak.strength * drop + (strong.strength - weak.strength) * (weak.temperature - temperature)
  water = i128(salt) * i128(1000 * drop - weakest) / i128(weakest)

  // Brine with any more water than that is too weak for this temperature.
  prove every liquid: Grams {
    (liquid > water) == is_below_line(weak, strong, temperature, salt, salt + liquid)
  }

  Int(min(water, i128(max_grams)))
}

// Whether the brine is weaker than the curve at `temperature`. This reads the table by temperature,
// where `is_colder` reads it by strength.
spec fn Curve.is_too_weak(self, temperature: Int, salt: Int, water: Int) -> Bool {
  at = @rows.find_where(row => row.temperature <= temperature) else return true
  if at == 0 { return false }

  (weak, strong) = (@rows[at - 1], @rows[at])
  is_below_line(weak, strong, temperature, salt, salt + water)
}

spec fn is_below_line(weak: Row, strong: Row, temperature: Int, salt: Int, brine: Int) -> Bool {
  (weak.temperature - temperature) * (strong.strength - weak.strength) * brine
    > (weak.temperature - strong.temperature) * (1000 * salt - weak.strength * brine)
}

// The two readings agree, because the curve never turns warmer.
proof fn colder_means_too_weak(curve: Curve, temperature: Int, salt: Grams, water: Grams) {
  claim water == 0
    or curve.is_colder(temperature, salt, water) == curve.is_too_weak(temperature, salt, water)

  if water == 0 { return }
  rows = curve.rows
  brine = salt + water
  by_temperature = rows.find_where(row => row.temperature <= temperature)
  by_strength = rows.find_where(row => 1000 * salt < row.strength * brine)
  if by_strength is some(at) {
    // The brine's strength lies between these two rows, and no others.
    prove every other in 1..rows.size {
      other == at
        or not rows[other - 1].strength * brine <= 1000 * salt < rows[other].strength * brine
    }

    prove 1000 * salt < rows[rows.size - 1].strength * brine
    line_is_between_rows(rows[at - 1], rows[at], temperature, salt, brine)
  }

  if by_temperature is some(at) and at > 0 {
    line_is_between_rows(rows[at - 1], rows[at], temperature, salt, brine)
  }
}

// A point is below the line through two rows if it's colder and no stronger than either one of
// them, and isn't if it's as warm and as strong as either.
proof fn line_is_between_rows(weak: Row, strong: Row, temperature: Int, salt: Int, brine: Int) {
  require brine > 0 and weak.strength < strong.strength and weak.temperature >= strong.temperature

  spec is_below = is_below_line(weak, strong, temperature, salt, brine)
  claim if temperature < strong.temperature and 1000 * salt <= strong.strength * brine { is_below }
  claim if temperature < weak.temperature and 1000 * salt <= weak.strength * brine { is_below }
  claim if temperature >= weak.temperature and 1000 * salt >= weak.strength * brine { not is_below }
  claim if temperature >= strong.temperature and 1000 * salt >= strong.strength * brine {
    not is_below
  }
}
