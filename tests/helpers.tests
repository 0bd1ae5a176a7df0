// Sets up exercises and gives them orders, for the tests of the library as a whole.

import /plow { Blade, LaneId, Pass, Storm, Warning }
import /src/brine { FreezingPoint }
import /src/shoulder { Side }
import /src/warning { Reason }

pub const rock_salt: [FreezingPoint; 5] = [
  FreezingPoint { strength: 0, temperature: 0 },
  FreezingPoint { strength: 50, temperature: -30 },
  FreezingPoint { strength: 100, temperature: -66 },
  FreezingPoint { strength: 200, temperature: -165 },
  FreezingPoint { strength: 233, temperature: -211 },
]

// On a road of one lane, that one is `left_lane`.
pub const left_lane = LaneId { road: 0, lane: 0 }
pub const right_lane = LaneId { road: 0, lane: 1 }
pub const left_side = Int(Side.left)
pub const right_side = Int(Side.right)
pub const both_sides = [Side.left, Side.right]

// Returns an exercise with one road, and one truck that has `salt` on board and `room` for more.
// A lane of the usual size has 1,000 m², so a kilogram on it is 1 g/m².
pub fn exercise(
  lanes: Size = 1,
  length_m: Int = 250,
  width_cm: Int = 400,
  salt: Int = 1_000_000,
  room: Int = 0,
  table: [FreezingPoint] = rock_salt,
) -> Storm {
  var storm = Storm.new(table)
  _ = storm.add_road(length_m, List.filled(lanes, width_cm))
  storm.load_salt(storm.add_truck(salt + room), salt)
  storm
}

// Lets `grams` of snow fall on each square meter of a lane in an hour, and then stops the snow.
pub fn let_fall(edit storm: Storm, lane: LaneId, grams: Int, pavement: Int) {
  storm.set_weather(lane, grams, pavement)
  storm.advance(60)
  storm.set_weather(lane, 0, pavement)
}

// Makes a pass with no salt, and returns the weight of snow that it moved.
pub fn plow_lane(edit storm: Storm, lane: LaneId, blade: Blade) -> Int {
  storm.make_pass(Pass { truck: 0, lane, blade: Int(blade), salt_rate: 0 }).snow_moved
}

// Makes a pass with the salt that's on the truck.
pub fn spread_salt(
  edit storm: Storm,
  salt_rate: Int,
  blade: Blade = :raised,
  lane: LaneId = left_lane,
) {
  _ = storm.make_pass(Pass { truck: 0, lane, blade: Int(blade), salt_rate })
}

pub fn warning_of(reason: Reason, last_pass: Int? = none) -> Warning {
  Warning { lane: left_lane, reason, last_pass }
}

// Moves the clock on to `minute`, and expects just these warnings in each minute before it.
pub fn expect_until(edit storm: Storm, minute: Int, warnings: [Warning]) {
  expect storm.clock() < minute
  for now in storm.clock()..minute {
    expect (now, storm.warnings()) == (now, copy warnings)
    storm.advance(1)
  }
}

// Returns two cold lanes with 1,000 kg of snow on each, and no more falling.
pub fn snowy_lanes(salt: Int = 1_000_000) -> Storm {
  var storm = exercise(2, salt: salt)
  for lane in [left_lane, right_lane] { storm.set_weather(lane, 1000, -50) }
  storm.advance(60)
  for lane in [left_lane, right_lane] { storm.set_weather(lane, 0, -50) }
  storm
}

// Returns one lane at minute 65, on which `grams` of snow have melted on each square meter.
pub fn damp_lane(grams: Int, table: [FreezingPoint] = rock_salt) -> Storm {
  var storm = exercise(table: table)
  storm.set_weather(left_lane, grams, 20)
  storm.advance(60)
  storm.set_weather(left_lane, 0, 20)
  storm.advance(5)
  storm
}

// Returns that lane after a further hour at -5 °C.
pub fn frozen_lane(grams: Int) -> Storm {
  var storm = damp_lane(grams)
  storm.set_weather(left_lane, 0, -50)
  storm.advance(60)
  storm
}

// Returns one lane at -5 °C, on which `grams` of snow fell and traffic then drove for `minutes`.
pub fn driven_lane(grams: Int, minutes: Int) -> Storm {
  var storm = exercise()
  let_fall(edit storm, left_lane, grams, -50)
  storm.set_traffic(left_lane, 300)
  storm.advance(minutes)
  storm
}

// Returns lanes at minute 110 whose meltwater has had 20 minutes to freeze, and a full truck. At
// -2 °C, half of it has.
pub fn icy_lanes(
  lanes: Size = 1,
  salt: Int = 1_000_000,
  cold: Int = -20,
  length_m: Int = 250,
) -> Storm {
  var storm = exercise(lanes, length_m, salt: salt)
  for (snowfall, pavement, minutes) in [(400, 20, 60), (0, 20, 30), (0, cold, 20)] {
    for lane in 0..lanes {
      storm.set_weather(LaneId { road: 0, lane }, snowfall, pavement)
    }

    storm.advance(minutes)
  }

  storm
}

// The lengths of a bridge, a block and a stretch of highway.
pub const lengths = [20, 200, 2000]
