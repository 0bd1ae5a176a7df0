// What each call accepts and refuses. The tests of the storm's own rules are in tests/.

import ./tests/helpers {
  exercise, left_lane, left_side, right_lane, right_side, rock_salt, snowy_lanes,
}

test "a road that makes no sense is refused" {
  var storm = Storm.new(rock_salt)
  expect storm.add_road(each(0, 50_001), [350]) fails :bad_length
  expect storm.add_road(100, List.filled(each(0, 33), 350)) fails :bad_lane_count
  expect storm.add_road(100, [350, each(99, 2001)]) fails :bad_width
  expect storm.add_road(1, [100]) == 0
  expect storm.add_road(50_000, List.filled(32, 2000)) == 1
}

test "trucks are numbered from 0, and one that makes no sense takes no number" {
  var storm = Storm.new(rock_salt)
  expect storm.add_truck(each(-1, 100_000_000_000_000_001)) fails :bad_weight
  expect storm.add_truck(0) == 0 and storm.add_truck(500) == 1
  expect storm.truck(1) == Truck { capacity: 500, salt: 0, spread: 0 }
}

test "weather that makes no sense is refused" {
  var storm = exercise(2)
  expect storm.set_weather(LaneId { road: each(-1, 1), lane: 0 }, 0, 0) fails :unknown_road
  expect storm.set_weather(LaneId { road: 0, lane: each(-1, 2) }, 0, 0) fails :unknown_lane
  expect storm.set_weather(left_lane, each(-1, 60_001), 0) fails :bad_snowfall
  expect storm.set_weather(left_lane, 0, each(-1001, 1001)) fails :bad_temperature
}

test "there's no report on a place or a truck that doesn't exist" {
  var storm = exercise(2)
  street = storm.add_junction(0, left_side, 10)
  wrong = each(-1, 1)
  expect storm.road(wrong) fails :unknown_road
  expect storm.truck(wrong) fails :unknown_truck
  expect storm.lane(LaneId { road: 0, lane: 2 * wrong }) fails :unknown_lane
  expect storm.junction(JunctionId { ..street, road: wrong }) fails :unknown_road
  expect storm.junction(JunctionId { ..street, side: each(-2, 0, 3) }) fails :bad_side
  expect storm.junction(JunctionId { ..street, junction: wrong }) fails :unknown_junction
}

test "the clock only goes forward, for up to 366 days" {
  var storm = Storm.new(rock_salt)
  expect storm.advance(-1) fails :bad_minutes
  storm.advance(366 * 24 * 60)
  expect storm.advance(1) fails :bad_minutes
}

test "the junctions on one side must fit along the road" {
  var storm = exercise(2)
  _ = storm.add_junction(0, left_side, 200)
  expect storm.add_junction(0, left_side, each(0, 51)) fails :bad_junction
  expect storm.add_junction(1, left_side, 5) fails :unknown_road
  expect storm.add_junction(0, left_side, 50)
    == JunctionId { road: 0, side: left_side, junction: 1 }
  expect storm.clear_junction(JunctionId {
    road: 0,
    side: right_side,
    junction: 0,
  }) fails :unknown_junction
}

test "a pass with a mistake in it doesn't plow" {
  var storm = snowy_lanes()
  pass = Pass { truck: 0, lane: left_lane, blade: Int(Blade.left), salt_rate: 0 }
  expect storm.make_pass(Pass { ..pass, truck: 1 }) fails :unknown_truck
  expect storm.make_pass(Pass { ..pass, salt_rate: each(-1, 1001) }) fails :bad_salt_rate
  expect storm.make_pass(Pass { ..pass, blade: each(-1, 3) }) fails :bad_blade
  expect storm.lane(left_lane).snow == 1_000_000
}

test "traffic that makes no sense is refused" {
  var storm = exercise(2)
  street = storm.add_junction(0, left_side, 10)
  expect storm.set_junction_traffic(street, each(-1, 6001)) fails :bad_traffic
  expect storm.set_traffic(left_lane, each(-1, 6001)) fails :bad_traffic
}

test "a pass with several mistakes is refused for its lane, truck, salt rate and blade in turn" {
  var storm = exercise()
  var pass = Pass { truck: 1, lane: right_lane, blade: 3, salt_rate: 1001 }
  expect storm.make_pass(pass) fails :unknown_lane
  pass.lane = left_lane
  expect storm.make_pass(pass) fails :unknown_truck
  pass.truck = 0
  expect storm.make_pass(pass) fails :bad_salt_rate
  pass.salt_rate = 0
  expect storm.make_pass(pass) fails :bad_blade
}

test "a junction with several mistakes is refused for its road, side and width in turn" {
  var storm = exercise()
  expect storm.add_junction(1, 5, 0) fails :unknown_road
  expect storm.add_junction(0, 5, 0) fails :bad_side
  expect storm.add_junction(0, left_side, 0) fails :bad_junction
}
