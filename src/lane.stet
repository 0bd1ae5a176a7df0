// One lane of one road, which is taken to be the same from end to end.

import ./units { Grams, Snowfall, SquareMeters, Temperature, max_area, max_grams, max_snowfall }

// The most snow that can land on one lane in a minute.
pub const max_fall = max_area * max_snowfall / 60

pub data Lane {
  area: SquareMeters,
  snowfall: Snowfall = 0,
  pavement: Temperature = 0,

  // Sixtieths of a gram that have fallen, and don't yet make a whole one.
  flakes: Int where 0 <= it < 60 = 0,
  snow: Grams = 0,
  ridge: Grams = 0,
  salt: Grams = 0,
}

// All the water on the lane, in whatever form.
pub spec fn Lane.held(self) -> Int { @snow + @ridge }

// Lets a minute's snow fall, and returns its weight.
pub fn Lane.catch_snow(edit self) -> Grams {
  proved require @held() + max_fall <= max_grams
  claim result <= max_fall and @held() == old @held() + result
  claim result * 60 + @flakes == old (@snowfall * @area + @flakes)

  sixtieths = @snowfall * @area + @flakes
  fallen = sixtieths / 60
  @flakes = sixtieths % 60
  @snow += fallen
  fallen
}

// Runs a blade down the lane, and returns the weight that it took off.
pub fn Lane.scrape(edit self) -> Grams {
  proved require @held() <= max_grams
  claim @held() == old @held() - result and @snow == 0 and @ridge == 0

  scraped = @snow + @ridge
  (@snow, @ridge) = (0, 0)
  scraped
}
