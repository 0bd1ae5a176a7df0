// Traffic undoes a truck's work, or helps it.

import /plow { Blade, LaneReport }
import /src/shoulder { Side }
import ./helpers {
  exercise, left_lane, left_side, lengths, plow_lane, right_lane, snowy_lanes, spread_salt,
}

test "traffic throws a ridge back onto the lane that it came from" {
  var storm = snowy_lanes()
  _ = plow_lane(edit storm, left_lane, :right)
  storm.set_traffic(right_lane, 600)
  storm.advance(1)
  expect storm.lane(right_lane) is LaneReport { ridge: 980_000, packed: 5000, .. }
  expect storm.lane(left_lane).snow == 5000 and storm.road(0).right_bank == 5000
}

test "two lanes with the same slush and traffic stay the same, and so do their banks" {
  var storm = snowy_lanes()
  for lane in [left_lane, right_lane] {
    spread_salt(edit storm, 40, lane: lane)
    storm.set_traffic(lane, 1800)
  }

  storm.advance(60)
  expect storm.road(0).left_bank > 0 and storm.road(0).left_bank == storm.road(0).right_bank
  expect storm.lane(left_lane) == storm.lane(right_lane)
}

test "traffic ices an unsalted lane, and helps to clear a salted one" {
  var plain = snowy_lanes(), salted = snowy_lanes()
  spread_salt(edit salted, 40)
  plain.set_traffic(left_lane, 600)
  salted.set_traffic(left_lane, 600)
  plain.advance(120)
  salted.advance(120)
  expect plain.lane(left_lane).surface == :packed and plain.road(0).left_bank == 0
  expect salted.lane(left_lane).surface == :wet and salted.road(0).left_bank > 0
}

test "a day's traffic takes half the salt off a bridge, as off a long road" {
  var storm = exercise(length_m: each(lengths), width_cm: 350)
  spread_salt(edit storm, 20)
  storm.set_traffic(left_lane, 100)
  storm.advance(24 * 60)

  // 2,400 vehicles that each take 0.03% leave 9.73 g of the 20.
  lane = storm.lane(left_lane)
  expect 10 * lane.salt / lane.area_m2 == 97
}

test "cars from a side street drag its ridge into the nearest lane" {
  var storm = snowy_lanes()
  (side, near, blade) =
    each((Side.left, left_lane, Blade.left), (Side.right, right_lane, Blade.right))
  street = storm.add_junction(0, Int(side), 10)
  _ = plow_lane(edit storm, near, blade)
  storm.set_junction_traffic(street, 120)
  storm.advance(1)
  expect storm.junction(street).ridge == 39_920 and storm.lane(near).snow == 80
}

test "a few cars an hour wear down a driveway's ridge" {
  var storm = snowy_lanes()
  driveway = storm.add_junction(0, left_side, 3)
  _ = plow_lane(edit storm, left_lane, :left)
  storm.set_junction_traffic(driveway, 3)
  storm.advance(72 * 60)

  // 216 cars that each drag 0.1% leave 9,669 g of the 12,000.
  expect storm.junction(driveway).ridge is 9669..=9670
}
