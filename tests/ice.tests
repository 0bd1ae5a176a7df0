// Even thin glaze or packed ice names the surface and has a warning, until salt clears it.

import /plow { LaneReport }
import ./helpers {
  damp_lane, driven_lane, frozen_lane, left_lane, plow_lane, spread_salt, warning_of,
}

test "a thin film of water is warned of all the way from wet to glazed" {
  var storm = damp_lane(90)
  expect storm.lane(left_lane) is LaneReport { surface: :wet, water: 90_000, .. }
  expect storm.warnings().is_empty()

  storm.set_weather(left_lane, 0, -50)
  storm.advance(1)
  expect storm.lane(left_lane) is LaneReport { surface: :wet, glaze: 15_000, water: 75_000, .. }
  expect storm.warnings() == [warning_of(:weak_brine)]

  storm.advance(2)
  expect storm.lane(left_lane) is LaneReport { surface: :glazed, glaze: 45_000, water: 45_000, .. }
  expect storm.warnings() == [warning_of(:refrozen)]

  storm.advance(57)
  expect storm.lane(left_lane) is LaneReport { surface: :glazed, glaze: 90_000, water: 0, .. }
  expect storm.warnings() == [warning_of(:refrozen)]
}

test "the least water that makes a lane wet is enough to glaze it" {
  enough = frozen_lane(50)
  expect enough.lane(left_lane) is LaneReport { surface: :glazed, glaze: 50_000, .. }
  expect enough.warnings() == [warning_of(:refrozen)]

  too_little = frozen_lane(49)
  expect too_little.lane(left_lane) is LaneReport { surface: :dry, glaze: 49_000, .. }
  expect too_little.warnings().is_empty()
}

test "fresh snow doesn't hide thin glaze" {
  var storm = frozen_lane(90)
  storm.set_weather(left_lane, 300, -50)
  storm.advance(60)
  expect storm.lane(left_lane) is LaneReport { surface: :glazed, snow: 300_000, glaze: 90_000, .. }
  expect storm.warnings() == [warning_of(:loose_snow)]
}

test "a blade leaves thin glaze and its warning, and enough salt clears both" {
  var storm = frozen_lane(90)
  expect plow_lane(edit storm, left_lane, :right) == 0
  expect storm.warnings() == [warning_of(:refrozen, 125)]

  spread_salt(edit storm, 20)
  storm.advance(30)
  expect storm.lane(left_lane) is LaneReport { surface: :wet, glaze: 0, water: 90_000, .. }
  expect storm.warnings().is_empty()
}

test "too little salt leaves a lane glazed, though its brine has stopped freezing" {
  var storm = damp_lane(90)
  spread_salt(edit storm, 3)
  storm.set_weather(left_lane, 0, -50)
  storm.advance(120)
  expect storm.lane(left_lane) is LaneReport { surface: :glazed, glaze: 54_429, water: 35_571, .. }
  expect storm.warnings() == [warning_of(:refrozen, 65)]
}

test "traffic turns a light fall from snowy to packed, and it stays packed" {
  var storm = driven_lane(340, 63)
  expect storm.lane(left_lane) is LaneReport { surface: :snowy, packed: 49_603, .. }
  expect storm.warnings().is_empty()

  storm.advance(1)
  expect storm.lane(left_lane) is LaneReport { surface: :packed, packed: 50_329, .. }
  expect storm.warnings() == [warning_of(:loose_snow)]

  storm.advance(66)
  expect storm.lane(left_lane) is LaneReport { surface: :packed, packed: 94_440, snow: 245_560, .. }
  expect storm.warnings() == [warning_of(:packed_ice)]
}

test "a blade leaves thin packed ice and its warning, and enough salt clears both" {
  var storm = driven_lane(340, 130)
  storm.set_traffic(left_lane, 0)
  _ = plow_lane(edit storm, left_lane, :right)
  expect storm.lane(left_lane) is LaneReport { surface: :packed, packed: 94_440, .. }
  expect storm.warnings() == [warning_of(:packed_ice, 190)]

  spread_salt(edit storm, 20)
  storm.advance(30)
  expect storm.lane(left_lane) is LaneReport { surface: :wet, water: 94_440, .. }
  expect storm.warnings().is_empty()
}

test "packed ice that a little salt has half melted is still packed" {
  var storm = driven_lane(340, 130)
  storm.set_traffic(left_lane, 0)
  spread_salt(edit storm, 4, :right)
  storm.advance(30)
  expect storm.lane(left_lane) is LaneReport { surface: :packed, packed: 47_012, water: 47_428, .. }
  expect storm.warnings() == [warning_of(:packed_ice, 190)]
}

test "snow that traffic has packed still counts toward a snowy lane" {
  enough = driven_lane(260, 30)
  expect enough.lane(left_lane) is LaneReport { surface: :snowy, snow: 241_191, packed: 18_809, .. }
  expect enough.warnings().is_empty()

  too_little = driven_lane(249, 30)
  expect too_little.lane(left_lane).surface == :dry and too_little.warnings().is_empty()
}
