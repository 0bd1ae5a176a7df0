// A blade moves snow next door, on the side that was ordered, and junctions get their share.

import /plow { Blade, JunctionId, LaneId, Pass, RoadReport, Storm }
import /src/shoulder { LeftOrRight }
import ./helpers {
  both_sides, exercise, left_lane, left_side, let_fall, plow_lane, right_lane, right_side,
  rock_salt, snowy_lanes,
}
import ./random_orders { Order, all_lanes, hopper, obey }

test "a second pass carries the first one's ridge on to the shoulder" {
  var storm = snowy_lanes()
  expect plow_lane(edit storm, left_lane, :right) == 1_000_000
  expect storm.lane(left_lane).snow == 0
  expect storm.lane(right_lane).snow == 1_000_000 and storm.lane(right_lane).ridge == 1_000_000

  expect plow_lane(edit storm, right_lane, :right) == 2_000_000
  expect storm.road(0) is RoadReport { on_lanes: 0, left_bank: 0, right_bank: 2_000_000, .. }
}

test "plowing in the wrong order puts a ridge on the lane that was just cleared" {
  var storm = snowy_lanes()
  _ = plow_lane(edit storm, left_lane, :left)
  _ = plow_lane(edit storm, right_lane, :left)
  expect storm.lane(left_lane).ridge == 1_000_000
  expect storm.road(0) is RoadReport { left_bank: 1_000_000, right_bank: 0, .. }
}

test "a raised blade moves nothing" {
  var storm = snowy_lanes()
  expect plow_lane(edit storm, left_lane, :raised) == 0
  expect storm.lane(left_lane).snow == 1_000_000
}

test "a junction gets the snow that's thrown across its mouth, until it's cleared" {
  var storm = snowy_lanes()
  street = storm.add_junction(0, right_side, 10)
  driveway = storm.add_junction(0, right_side, 3)
  opposite = storm.add_junction(0, left_side, 10)
  _ = plow_lane(edit storm, left_lane, :right)
  expect storm.junction(street).ridge == 0

  _ = plow_lane(edit storm, right_lane, :right)
  expect storm.junction(street).ridge == 80_000 and storm.junction(driveway).ridge == 24_000
  expect storm.junction(opposite).ridge == 0
  expect storm.road(0) is RoadReport { across_junctions: 104_000, right_bank: 1_896_000, .. }

  expect storm.clear_junction(street) == 80_000
  expect storm.junction(street).ridge == 0 and storm.junction(driveway).ridge == 24_000
  expect storm.road(0).right_bank == 1_976_000
}

test "snow that won't divide among junctions goes to the bank" {
  var storm = exercise(length_m: 3, width_cm: 100)
  for _ in 0..3 { _ = storm.add_junction(0, left_side, 1) }
  storm.set_weather(left_lane, 100, -50)
  storm.advance(1)
  expect plow_lane(edit storm, left_lane, :left) == 5
  expect storm.road(0) is RoadReport { across_junctions: 3, left_bank: 2, .. }
}

test "a side that's given as a blade plows to that side, and a blade that's left out is raised" {
  (blade, left_bank, right_bank) =
    each((right_side, 0, 1_000_000), (left_side, 1_000_000, 0), (0, 0, 0))
  var storm = exercise()
  let_fall(edit storm, left_lane, 1000, -50)
  _ = storm.make_pass(Pass { truck: 0, lane: left_lane, blade, salt_rate: 0 })
  expect (storm.road(0).left_bank, storm.road(0).right_bank) == (left_bank, right_bank)
}

test "a blade that's given as a side puts a junction on that side, and a raised one is refused" {
  var storm = exercise()
  let_fall(edit storm, left_lane, 1000, -50)
  street = storm.add_junction(0, Int(Blade.left), 10)
  _ = plow_lane(edit storm, left_lane, :left)
  expect street.side == left_side and storm.junction(street).ridge == 40_000
  expect storm.add_junction(0, Int(Blade.raised), 10) fails :bad_side
}

// Returns a storm on three lanes, with a busy junction on one side.
fn lopsided_road(widths: [Int], side: LeftOrRight) -> Storm {
  var storm = Storm.new(rock_salt)
  _ = storm.add_road(37, widths)
  storm.load_salt(storm.add_truck(hopper), hopper)
  for other in both_sides {
    _ = storm.add_junction(0, Int(other), if other == side { 7 } else { 2 })
  }

  storm.set_junction_traffic(JunctionId { road: 0, side: Int(side), junction: 0 }, 90)
  for lane in 0..3 {
    storm.set_weather(LaneId { road: 0, lane }, 2000, -10)
    storm.set_traffic(LaneId { road: 0, lane }, 600)
  }

  storm
}

// Returns the same order, for a map that's drawn the other way round.
fn Order.mirrored(self) -> Order {
  match self {
    :weather(lane, snowfall, pavement) => :weather(2 - lane, snowfall, pavement)
    :traffic(lane, vehicles) => :traffic(2 - lane, vehicles)
    :pass(lane, :raised, dose) => :pass(2 - lane, :raised, dose)
    :pass(lane, :left, dose) => :pass(2 - lane, :right, dose)
    :pass(lane, :right, dose) => :pass(2 - lane, :left, dose)
    :clear(side) => :clear(if side == :left { :right } else { :left })
    :load(_) | :advance(_) => self
  }
}

test "a map that's drawn the other way round gives the mirror image" (orders: List<Order>) {
  var storm = lopsided_road([310, 365, 290], :left), mirror = lopsided_road([290, 365, 310], :right)
  for order in orders {
    obey(edit storm, order)
    obey(edit mirror, order.mirrored())
    storm.advance(5)
    mirror.advance(5)

    road = storm.road(0)
    expect all_lanes(mirror) == all_lanes(storm).reversed()
    expect mirror.road(0)
      == RoadReport { ..road, left_bank: road.right_bank, right_bank: road.left_bank }
  }
}
