fn curve_of(rows: [(Int, Int)]) -> Curve {
  Curve(rows.map(((strength, temperature)) => FreezingPoint { strength, temperature }))
}

fn rock_salt() -> Curve {
  curve_of([(0, 0), (50, -30), (100, -66), (200, -165), (233, -211)])
}

test "brine at a row's strength freezes at that row's temperature" {
  expect rock_salt().freezing_point(0, 1000) == 0
  expect rock_salt().freezing_point(50, 950) == -30
  expect rock_salt().freezing_point(200, 800) == -165
  expect rock_salt().freezing_point(233, 767) == -211
}

test "between rows the point is on a straight line, rounded to the warmer tenth" {
  expect rock_salt().freezing_point(75, 925) == -48
  expect rock_salt().freezing_point(76, 924) == -48  // The line is at -48.72.
  expect rock_salt().freezing_point(1, 1_000_000) == 0
}

test "more salt than the table covers does no more good" {
  expect rock_salt().freezing_point(each(234, max_grams), each(0, 766)) == -211
}

test "a table may have a single row" {
  expect curve_of([(0, -5)]).freezing_point(each(0, 7), each(0, 7)) == -5
}

test "a table must start at pure water, and get stronger and no warmer" {
  expect curve_of([]) fails :bad_freezing_table
  expect curve_of([(50, -30)]) fails :bad_freezing_table
  expect curve_of([(0, 0), (50, -30), (each(40, 50, 1001), -40)]) fails :bad_freezing_table
  expect curve_of([(0, 0), (233, -211), (260, -20)]) fails :bad_freezing_table
  expect curve_of([(0, 0), (50, -1001)]) fails :bad_temperature
}

test "a table in Fahrenheit is refused" {
  expect curve_of([(0, 320), (233, -60)]) fails :bad_freezing_table
}

test "a table's first row must be from -1.0 to +1.0 °C" {
  expect curve_of([(0, each(-10, 10)), (233, -211)]) succeeds
  expect curve_of([(0, each(-11, 11)), (233, -211)]) fails :bad_freezing_table
}

test "a temperature that's out of range is refused as that, whatever the first row is" {
  expect curve_of([(0, 1001), (233, -211)]) fails :bad_temperature
  expect curve_of([(0, 320), (233, -1001)]) fails :bad_temperature
}

test "the liquid limit is the last gram before the brine freezes" (salt: u32, degrees: u8) {
  curve = rock_salt()
  temperature = -Int(degrees)
  limit = curve.liquid_limit(salt, temperature)
  if temperature == 0 {
    expect limit == max_grams
  } else {
    expect limit == 0 or temperature >= curve.freezing_point(salt, limit)
    expect temperature < curve.freezing_point(salt, limit + 1)
  }
}

test "a table whose strengths are in the wrong unit is told the limit" {
  _ = curve_of([(0, 0), (2330, -211)]) catch problem {
    expect problem.describe().contains("1,000")
    return
  }

  panic("the table was accepted")
}
