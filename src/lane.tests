import ./brine { FreezingPoint }

// This one falls by 0.1 °C for each gram of salt in a kilogram of brine.
fn curve() -> Curve {
  Curve([
    FreezingPoint { strength: 0, temperature: 0 },
    FreezingPoint { strength: 200, temperature: -200 },
  ])
}

// Returns the lane after some minutes of melting or freezing.
fn settled(take start: Lane, minutes: Int) -> Lane {
  var lane = start
  for _ in 0..minutes { lane.melt_or_freeze(curve()) }
  lane
}

test "snow melts on warm pavement, and not at the freezing point" {
  lane = Lane { area: 100, snow: 10_000 }
  expect settled(Lane { ..lane, pavement: 20 }, 1) is Lane { snow: 9400, water: 600, .. }
  expect settled(Lane { ..lane, pavement: each(0, -1) }, 60) is Lane { snow: 10_000, water: 0, .. }
}

test "salt melts snow until the brine is too weak to melt more" {
  lane = Lane { area: 100, pavement: -50, snow: 100_000, salt: 2000 }

  // These are the weights of water whose freezing point rounds to -5.0 °C.
  expect settled(lane, 600) is Lane { glaze: 0, water: 37_216..=38_000, .. }
}

test "salt does nothing on pavement that's colder than the whole table" {
  lane = Lane { area: 100, pavement: -201, snow: 100_000, salt: 50_000 }
  expect settled(lane, 60) == lane
}

test "ice at the pavement melts before the snow on top of it" {
  lane = Lane { area: 100, pavement: 20, glaze: 500, snow: 500, ridge: 500 }
  expect settled(lane, 1) is Lane { glaze: 0, snow: 400, ridge: 500, water: 600, .. }
}

test "brine stays liquid at its freezing point, and freezes a tenth of a degree below it" {
  lane = Lane { area: 100, water: 38_000, salt: 2000 }
  expect settled(Lane { ..lane, pavement: -50 }, 60).glaze == 0
  expect settled(Lane { ..lane, pavement: -51 }, 1).glaze == 30
}

test "freezing leaves the salt behind, and stops once the brine is strong enough" {
  lane = Lane { area: 100, pavement: -100, water: 38_000, salt: 2000 }
  expect settled(lane, 600) is Lane { glaze: 20_000, water: 18_000, salt: 2000, .. }
}

test "plain water freezes solid" {
  lane = Lane { area: 1, pavement: -1, water: 50 }
  expect settled(lane, 60) is Lane { glaze: 50, water: 0, .. }
}

test "the surface is named for the worst thing on it" {
  lane = Lane { area: 10, glaze: 1000, snow: 2000, ridge: 500, water: 500 }
  expect lane.surface() == :glazed
  expect Lane { ..lane, glaze: 999, packed: 1 }.surface() == :packed
  expect Lane { ..lane, glaze: 999 }.surface() == :snowy
  expect Lane { ..lane, glaze: 999, ridge: 499 }.surface() == :wet
  expect Lane { area: 10, water: 499 }.surface() == :dry
}

test "thin glaze names the surface once the lane is no longer wet" {
  expect Lane { area: 10, glaze: 999, water: 500 }.surface() == :wet
  expect Lane { area: 10, glaze: each(1, 999), water: 499 }.surface() == :glazed
  expect Lane { area: 10, glaze: 250, water: 249 }.surface() == :dry

  covered = Lane { area: 10, packed: 1000, snow: 2500 }
  expect Lane { ..covered, glaze: 500 }.surface() == :glazed
  expect Lane { ..covered, glaze: 499 }.surface() == :packed
}

test "thin ice counts toward packed and snowy, unless the lane has enough water to be wet" {
  icy = Lane { area: 10, packed: 499, glaze: 1 }
  expect icy.surface() == :packed
  expect Lane { ..icy, glaze: 0 }.surface() == :dry
  expect Lane { area: 10, packed: each(500, 999), water: 499 }.surface() == :packed
  expect Lane { area: 10, packed: each(500, 999), water: 500 }.surface() == :wet

  mixed = Lane { area: 10, snow: 2000, ridge: 100, packed: 300, glaze: 100 }
  expect mixed.surface() == :snowy
  expect Lane { ..mixed, snow: 1999 }.surface() == :dry
  expect Lane { ..mixed, water: 500 }.surface() == :wet
}

test "water counts toward thin packed ice, though glaze comes first" {
  expect Lane { area: 10, packed: each(1, 499), water: 499 }.surface() == :packed
  expect Lane { area: 10, packed: 200, glaze: 100, water: 200, snow: 2500 }.surface() == :packed
  expect Lane { area: 10, packed: 200, glaze: 100, water: 199 }.surface() == :dry
  expect Lane { area: 10, packed: 200, glaze: 300, water: 200 }.surface() == :glazed
}

test "a wet lane dissolves light snow, and heavy snow settles on it" {
  var lane = Lane { area: 10, snowfall: 900, water: 500 }
  expect lane.catch_snow() == 150
  expect lane.water == 600 and lane.snow == 50
}

test "brine drains at its own strength, and a film stays" {
  var lane = Lane { area: 100, water: 20_000, salt: 1000 }
  expect lane.drain() == Runoff { water: 100, salt: 5 }

  lane.water = 15_000
  expect lane.drain() == Runoff { water: 0, salt: 0 }
}

test "traffic packs dry snow, and splashes slush aside" {
  var dry = Lane { area: 100, traffic: 600, snow: 40_000, water: 9999 }
  expect dry.carry_traffic() == 0 and dry.packed == 200

  var slushy = Lane { area: 100, traffic: 600, snow: 40_000, water: 10_000 }
  expect slushy.carry_traffic() == 400 and slushy.packed == 0 and slushy.snow == 39_200
}

test "traffic carries off salt, wet or dry" {
  var wet = Lane { area: 100, traffic: 600, water: 10_000, salt: 1000 }
  expect wet.drain() == Runoff { water: 30, salt: 3 }

  var dry = Lane { area: 100, traffic: 600, salt: 1000 }
  expect dry.drain() == Runoff { water: 0, salt: 3 }
}

test "a blade lifts packed ice only once brine has loosened it, and never glaze" {
  var lane = Lane { area: 100, snow: 7, packed: 1000, glaze: 1000, water: 4999 }
  expect lane.scrape() == 7

  lane.water = 5000
  expect lane.scrape() == 500 and lane.packed == 500 and lane.glaze == 1000
}

// The tests below add up what each minute should move with nothing rounded, on lanes so small that
// it's often less than a gram. However long they run, the lane may lag by only a few grams.
type SmallArea = Int where 1 <= it <= 100
type Layer = Int where 0 <= it <= 500  // Grams on each square meter.

const minutes_watched = 600

// Returns the fraction that a minute's vehicles move, if each moves `percent`.
fn Lane.fraction_worn(self, percent: F64) -> F64 { F64(@traffic) / 60.0 * percent / 100.0 }

fn is_within(grams: F64, moved: Int, due: F64) -> Bool { (F64(moved) - due).abs() <= grams }

test "brine drains and sprays away at its rates, however small the lane" (
  area: SmallArea,
  water: Layer,
  salt: Layer,
  traffic: Traffic,
) {
  var lane = Lane { area, traffic, water: water * area, salt: salt * area }
  var water_due = 0.0, salt_due = 0.0
  for _ in 0..minutes_watched {
    // Water drains in whole grams, and it's the salt in those that has to add up.
    drained = F64(max(lane.water - 150 * area, 0) / 50) / F64(max(lane.water, 1))
    lost = drained + (1.0 - drained) * lane.fraction_worn(0.03)
    water_due += lost * F64(lane.water)
    salt_due += lost * F64(lane.salt)
    _ = lane.drain()
  }

  expect is_within(2.0, water * area - lane.water, water_due)
  expect is_within(2.0, salt * area - lane.salt, salt_due)
}

test "traffic packs, splashes and scatters at its rates, however small the lane" (
  area: SmallArea,
  snow: Layer,
  ridge: Layer,
  water: Layer,
  traffic: Traffic,
) {
  // The snow and the ridge are put back each minute, in weights that split evenly between the
  // sides.
  start = Lane {
    area,
    traffic,
    snow: 2 * snow * area,
    ridge: 4 * ridge * area,
    water: water * area,
  }

  var lane = copy start
  var knocked = 0, thrown = 0
  for _ in 0..minutes_watched {
    thrown += lane.carry_traffic()
    knocked += start.ridge - lane.ridge
    (lane.snow, lane.ridge) = (start.snow, start.ridge)
  }

  is_slush = 4 * start.water >= start.snow
  (snow_met, ridge_met) = (F64(minutes_watched * start.snow), F64(minutes_watched * start.ridge))
  pressed_due = if is_slush { 0.0 } else { snow_met * start.fraction_worn(0.05) }
  splashed_due = if is_slush { snow_met * start.fraction_worn(0.2) } else { 0.0 }
  knocked_due = ridge_met * start.fraction_worn(0.2)
  expect is_within(1.0, lane.packed, pressed_due)
  expect is_within(4.0, knocked, knocked_due)
  expect is_within(2.0, thrown, splashed_due / 2.0 + knocked_due / 4.0)
}
