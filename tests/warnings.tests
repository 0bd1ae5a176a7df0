// Which lanes and junctions are warned of, and with what advice. Warnings of ice are also tested in
// ice.tests, and those in a wait in wait.tests.

import /plow { JunctionId, LaneId, LaneReport, Storm, Warning }
import /src/brine { FreezingPoint }
import /src/warning { Reason }
import ./helpers {
  damp_lane, driven_lane, exercise, expect_until, icy_lanes, left_lane, left_side, let_fall,
  plow_lane, right_lane, right_side, snowy_lanes, spread_salt, warning_of,
}

// Returns the sentence of the storm's one warning.
fn only_advice(storm: Storm) -> Text {
  [warning] = storm.warnings() else panic("there should be just one warning")
  warning.reason.describe()
}

// Returns two lanes on which these weights fell, after the left one's was plowed onto the right.
fn ridge_on_snow(ridge: Int, snow: Int) -> Storm {
  var storm = exercise(2)
  storm.set_weather(left_lane, ridge, -50)
  let_fall(edit storm, right_lane, snow, -50)
  storm.set_weather(left_lane, 0, -50)
  _ = plow_lane(edit storm, left_lane, :right)
  storm
}

// Returns a lane at minute 60 that was salted, and has since been snowed on until it's nearly deep.
fn snowed_over_brine() -> Storm {
  var storm = exercise()
  spread_salt(edit storm, 20)
  let_fall(edit storm, left_lane, 2400, -50)
  storm
}

// Returns one lane at -23 °C, on which deep snow has fallen under traffic.
fn bitter_lane() -> Storm {
  var storm = exercise()
  storm.set_traffic(left_lane, 300)
  let_fall(edit storm, left_lane, 3000, -230)
  storm
}

// Returns one lane that has frozen at -23 °C, with a table that goes down to -50 °C.
fn frozen_lane_with_strong_salt() -> Storm {
  var storm = damp_lane(90, [
    FreezingPoint { strength: 0, temperature: 0 },
    FreezingPoint { strength: 300, temperature: -500 },
  ])

  storm.set_weather(left_lane, 0, -230)
  storm.advance(60)
  storm
}

test "each reason gives its own advice" {
  reason = each(Reason.all)
  (storm, advice) = match reason {
    :ridge => (ridge_on_snow(250, 2260), "a ridge lies in the lane, so plow it")
    :deep_snow => (ridge_on_snow(240, 2260), "the snow is deep, so plow it")
    :refrozen => (frozen_lane_with_strong_salt(), "meltwater has refrozen, so salt it")
    :packed_ice => (driven_lane(340, 130), "snow is packed to ice, so salt it and then plow")
    :weak_brine => {
      var chilled = damp_lane(90)
      chilled.set_weather(left_lane, 0, -50)
      (chilled, "the water on it is close to freezing, so salt it")
    }
    :loose_snow => (snowed_over_brine(), "loose snow lies on it, so plow it and then salt it")
    :too_cold => {
      var plowed = bitter_lane()
      _ = plow_lane(edit plowed, left_lane, :right)
      (plowed, "it's too cold for salt, so warn drivers of ice")
    }
  }

  expect storm.warnings()[0].reason == reason and only_advice(storm) == advice
}

test "a warning says when the lane was last worked, and driving through doesn't count" {
  var storm = snowy_lanes(salt: 0)
  _ = plow_lane(edit storm, left_lane, :left)
  spread_salt(edit storm, 20, lane: right_lane)
  for lane in [left_lane, right_lane] { storm.set_weather(lane, 2500, -50) }
  storm.advance(60)
  expect storm.warnings() == [
    Warning { lane: left_lane, reason: :deep_snow, last_pass: 60 },
    Warning { lane: right_lane, reason: :deep_snow, last_pass: none },
  ]
}

// Ridges and deep snow call for a plow.

test "warnings follow a ridge across the road and into a junction" {
  var storm = snowy_lanes()
  street = storm.add_junction(0, right_side, 10)
  expect storm.warnings().is_empty()

  _ = plow_lane(edit storm, left_lane, :right)
  expect storm.warnings() == [Warning { lane: right_lane, reason: :ridge, last_pass: none }]
  expect storm.blocked_junctions().is_empty()

  _ = plow_lane(edit storm, right_lane, :right)
  expect storm.warnings().is_empty() and storm.blocked_junctions() == [street]

  _ = storm.clear_junction(street)
  expect storm.blocked_junctions().is_empty()
}

test "blocked junctions are listed by road, with the left side's first" {
  var storm = exercise(2)
  _ = storm.add_road(250, [400, 400])
  var expected = List<JunctionId>()
  for road in 0..2 {
    right = storm.add_junction(road, right_side, 10)
    expected.extend([
      storm.add_junction(road, left_side, 3),
      storm.add_junction(road, left_side, 10),
      right,
    ])
    for lane in 0..2 { storm.set_weather(LaneId { road, lane }, 1250, -50) }
  }

  // That's just 5 kg for each meter of the shoulder.
  storm.advance(60)
  for road in reverse 0..2 {
    _ = plow_lane(edit storm, LaneId { road, lane: 1 }, :right)
    _ = plow_lane(edit storm, LaneId { road, lane: 0 }, :left)
  }

  expect storm.blocked_junctions() == expected
}

test "a small ridge counts toward deep snow" {
  storm = ridge_on_snow(240, 2260)
  expect storm.lane(right_lane) is LaneReport { snow: 2_260_000, ridge: 240_000, .. }
  expect storm.warnings() == [Warning { lane: right_lane, reason: :deep_snow, last_pass: none }]
  expect ridge_on_snow(240, 2259).warnings().is_empty()
}

test "a little cold snow with no water under it gets no warning" {
  var storm = exercise()
  storm.set_weather(left_lane, 1000, -50)
  storm.advance(60)
  expect storm.lane(left_lane) is LaneReport { surface: :snowy, water: 0, .. }
  expect storm.warnings().is_empty()
}

// Loose snow is plowed before it's salted.

test "a little snow doesn't hide brine that's close to freezing" {
  var storm = exercise()
  spread_salt(edit storm, 20)
  storm.set_weather(left_lane, 2000, -20)
  storm.advance(30)
  expect storm.lane(left_lane)
    is LaneReport { surface: :snowy, snow: 577_067, water: 340_835, freezing_point: -26, .. }
  expect storm.warnings() == [warning_of(:loose_snow, 0)]
  expect only_advice(storm) == "loose snow lies on it, so plow it and then salt it"

  storm.set_weather(left_lane, 2000, -16)
  expect storm.lane(left_lane).surface == :snowy and storm.warnings().is_empty()

  storm.set_weather(left_lane, 2000, each(-17, -100))
  expect storm.lane(left_lane).surface == :snowy
  expect storm.warnings() == [warning_of(:loose_snow, 0)]
}

test "a lane with loose snow over weak brine is told to plow before it salts" {
  storm = snowed_over_brine()
  expect storm.lane(left_lane).snow == 2_143_100
  expect storm.warnings() == [warning_of(:loose_snow, 0)]
  expect only_advice(storm) == "loose snow lies on it, so plow it and then salt it"
}

test "one pass that plows and salts ends that warning, and salt alone only hides it for the wait" {
  var plowed = snowed_over_brine(), salted = snowed_over_brine()
  spread_salt(edit plowed, 20, :right)
  expect_until(edit plowed, 421, [])

  spread_salt(edit salted, 20)
  expect_until(edit salted, 80, [])
  expect salted.warnings() == [warning_of(:loose_snow, 60)]
}

test "250 g of loose snow on glaze calls for a plow first, unless it's too cold for salt" {
  (snowfall, pavement, snow, reason) = each(
    (15_000, -50, 250_000, Reason.loose_snow),
    (14_999, -50, 249_983, Reason.refrozen),
    (15_000, -230, 250_000, Reason.too_cold),
  )

  var storm = icy_lanes(cold: -50)
  storm.set_weather(left_lane, snowfall, pavement)
  storm.advance(1)
  expect storm.lane(left_lane).snow == snow and storm.lane(left_lane).surface == :glazed
  expect storm.warnings() == [warning_of(reason)]
}

// Salt isn't advised where it's too cold to work.

test "a dispatcher isn't told to go on salting a lane where it melts nothing" {
  var storm = bitter_lane()
  _ = plow_lane(edit storm, left_lane, :right)
  for _ in 0..4 {
    spread_salt(edit storm, 40)
    storm.advance(60)
    expect storm.lane(left_lane) is LaneReport { packed: 217_899, water: 0, .. }
    expect only_advice(storm) == "it's too cold for salt, so warn drivers of ice"
  }
}

test "a lane that freezes in bitter cold is too cold for salt, until it's mild enough" {
  var storm = damp_lane(90)
  storm.set_weather(left_lane, 0, -230)
  expect storm.lane(left_lane).surface == :wet and storm.warnings() == [warning_of(:too_cold)]

  storm.advance(60)
  expect storm.lane(left_lane) is LaneReport { surface: :glazed, glaze: 90_000, .. }
  expect storm.warnings() == [warning_of(:too_cold)]

  spread_salt(edit storm, 40)
  storm.advance(60)
  expect storm.lane(left_lane) is LaneReport { surface: :glazed, glaze: 90_000, salt: 40_000, .. }
  expect storm.warnings() == [warning_of(:too_cold, 125)]

  storm.set_weather(left_lane, 0, -202)
  expect storm.warnings() == [warning_of(:too_cold, 125)]

  storm.set_weather(left_lane, 0, -201)
  expect storm.warnings() == [warning_of(:refrozen, 125)]
}

test "it's the supplied table that says how cold is too cold" {
  storm = frozen_lane_with_strong_salt()
  expect storm.lane(left_lane).surface == :glazed and storm.warnings() == [warning_of(:refrozen)]
}

test "in bitter cold, deep snow is still plowed first, and a bare lane has no warning" {
  var storm = bitter_lane()
  expect storm.lane(left_lane).surface == :packed and storm.warnings() == [warning_of(:deep_snow)]

  _ = plow_lane(edit storm, left_lane, :right)
  expect storm.lane(left_lane) is LaneReport { surface: :packed, packed: 217_899, .. }
  expect storm.warnings() == [warning_of(:too_cold, 60)]

  var bare = exercise()
  let_fall(edit bare, left_lane, 0, -230)
  expect bare.lane(left_lane).surface == :dry and bare.warnings().is_empty()
}
