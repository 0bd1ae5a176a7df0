// Snow falls as it was forecast, and none of it is lost as time passes.

import /plow { JunctionId, LaneId, LaneReport }
import ./helpers {
  both_sides, exercise, left_lane, let_fall, plow_lane, right_lane, right_side, spread_salt,
}
import ./random_orders { Order, all_lanes, busy_road, hopper, obey }

test "snow piles up on each lane at its own rate" {
  var storm = exercise(2)
  storm.set_weather(left_lane, 1000, -50)
  storm.set_weather(right_lane, 600, -50)
  storm.advance(90)
  expect storm.clock() == 90
  expect storm.lane(left_lane).snow == 1_500_000 and storm.lane(right_lane).snow == 900_000
  expect storm.road(0).fallen == 2_400_000
}

test "a flurry of less than a gram a minute still adds up" {
  var storm = exercise(length_m: 1, width_cm: 100)
  storm.set_weather(left_lane, 7, -50)
  storm.advance(120)
  expect storm.lane(left_lane).snow == 14
}

test "a lane's area is rounded down to whole square meters, for its snow and its salt" {
  var storm = exercise(length_m: 3, width_cm: 150)
  let_fall(edit storm, left_lane, 1000, -50)
  expect storm.lane(left_lane) is LaneReport { area_m2: 4, snow: 4000, .. }

  spread_salt(edit storm, 20)
  expect storm.truck(0).salt == 1_000_000 - 80
}

test "a junction or a road that's added in mid-storm starts bare" {
  var storm = exercise()
  storm.set_weather(left_lane, 1000, -50)
  storm.advance(60)
  _ = plow_lane(edit storm, left_lane, :right)
  street = storm.add_junction(0, right_side, 10)
  new_lane = LaneId { road: storm.add_road(250, [400]), lane: 0 }
  expect storm.junction(street).ridge == 0 and storm.road(0).right_bank == 1_000_000

  storm.advance(60)
  expect storm.lane(new_lane) is LaneReport { surface: :dry, pavement: 0, salt: 0, .. }
  expect storm.road(new_lane.road).on_lanes == 0

  _ = plow_lane(edit storm, left_lane, :right)
  expect storm.junction(street).ridge == 40_000 and storm.road(0).right_bank == 1_960_000
}

test "the reports account for all the snow that was forecast and salt that was loaded" (
  orders: List<Order>,
) {
  var storm = busy_road()
  var rates = [500, 500, 500]
  var sixtieths = [0, 0, 0]
  var loaded = storm.truck(0).spread
  for order in orders {
    room = hopper - storm.truck(0).salt
    obey(edit storm, order)
    lanes = all_lanes(storm)
    match order {
      :weather(lane, snowfall, _) => rates[lane] = snowfall
      :load(grams) => if grams <= room { loaded += grams }
      :advance(minutes) => for at, lane in lanes {
        sixtieths[at] += minutes * rates[at] * lane.area_m2
      }
      :traffic(..) | :pass(..) | :clear(_) => {}
    }

    road = storm.road(0)
    on_lanes = lanes.sum(lane => lane.snow + lane.ridge + lane.packed + lane.glaze + lane.water)
    ridges = both_sides.sum(
      side => storm.junction(JunctionId { road: 0, side: Int(side), junction: 0 }).ridge
    )
    expect on_lanes + ridges + road.left_bank + road.right_bank + road.runoff
      == sixtieths.sum(n => n / 60)
    expect lanes.sum(lane => lane.salt) + road.salt_lost + storm.truck(0).salt == loaded
  }
}

test "one long step is the same as many short ones" (orders: List<Order>) {
  var long = busy_road(), short = busy_road()
  for order in orders {
    obey(edit long, order)
    if order is :advance(minutes) {
      for _ in 0..minutes { short.advance(1) }
    } else {
      obey(edit short, order)
    }
  }

  expect long == short
}
