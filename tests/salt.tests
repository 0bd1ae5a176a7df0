// A truck spreads no more salt than it carries, and carries no more than it has room for.

import /plow { Blade, LaneReport, Pass, PassReport }
import /src/truck { Truck }
import ./helpers { exercise, left_lane, let_fall, plow_lane, right_lane, snowy_lanes, spread_salt }

test "a truck spreads what's ordered, then what's left, and then nothing" {
  var storm = exercise(2, salt: 0, room: 100_000)
  storm.load_salt(0, 50_000)
  pass = Pass { truck: 0, lane: left_lane, blade: Int(Blade.raised), salt_rate: 30 }
  expect storm.make_pass(pass) is PassReport { salt_spread: 30_000, salt_short: 0, .. }
  expect storm.make_pass(pass) is PassReport { salt_spread: 20_000, salt_short: 10_000, .. }
  expect storm.make_pass(pass) is PassReport { salt_spread: 0, salt_short: 30_000, .. }
  expect storm.truck(0) == Truck { capacity: 100_000, salt: 0, spread: 50_000 }
  expect storm.lane(left_lane).salt == 50_000 and storm.lane(right_lane).salt == 0
}

test "an empty truck still plows" {
  var storm = snowy_lanes(salt: 0)
  report =
    storm.make_pass(Pass { truck: 0, lane: left_lane, blade: Int(Blade.left), salt_rate: 30 })
  expect report == PassReport { snow_moved: 1_000_000, salt_spread: 0, salt_short: 30_000 }
}

test "a truck can be filled to the brim, and no further" {
  var storm = exercise(2, salt: 0, room: 100_000)
  storm.load_salt(0, 60_000)
  expect storm.load_salt(0, 40_001) fails :overloaded
  expect storm.load_salt(0, -1) fails :bad_weight
  expect storm.load_salt(1, 1) fails :unknown_truck
  storm.load_salt(0, 40_000)
  expect storm.truck(0).salt == 100_000
}

test "salt that would overflow the totals is refused" {
  var storm = exercise(2, salt: 0, room: 100_000)
  huge = storm.add_truck(100_000_000_000_000_000)
  storm.load_salt(huge, 100_000_000_000_000_000)
  expect storm.load_salt(0, 1) fails :too_much_salt
}

test "salt that's spread just ahead of the plow stays on the lane" {
  var storm = exercise()
  let_fall(edit storm, left_lane, 10_000, -50)
  spread_salt(edit storm, 20)
  storm.advance(1)
  expect plow_lane(edit storm, left_lane, :right) == 9_951_700
  expect storm.lane(left_lane) is LaneReport { water: 48_300, salt: 20_000, .. }
  expect storm.road(0).salt_lost == 0
}
