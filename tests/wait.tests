// After a pass with enough salt, a lane waits 20 minutes before more is advised.

import /plow { Blade, LaneId, LaneReport, Storm, Warning }
import /src/units { Traffic }
import /src/warning { Reason }
import ./helpers {
  driven_lane, exercise, expect_until, frozen_lane, icy_lanes, left_lane, plow_lane, right_lane,
  spread_salt, warning_of,
}
import ./random_orders { Order, all_lanes, busy_road, hopper, obey }

test "a salted lane leaves the warnings at once, though it's as icy as before" {
  var storm = icy_lanes()
  expect storm.clock() == 110 and storm.warnings() == [warning_of(:refrozen)]
  expect storm.lane(left_lane)
    is LaneReport { surface: :glazed, glaze: 120_000, water: 112_902, .. }

  spread_salt(edit storm, 20)
  expect storm.lane(left_lane)
    is LaneReport { surface: :glazed, glaze: 120_000, water: 112_902, .. }
  expect_until(edit storm, 171, [])
}

test "10 g begins a wait of 20 minutes, whatever the blade does" {
  var storm = icy_lanes()
  spread_salt(edit storm, 10, each(Blade.all))
  expect_until(edit storm, 130, [])
  expect storm.warnings() == [warning_of(:weak_brine, 110)]
}

test "less than 10 g begins no wait, even in two passes or when more was ordered" {
  (salt, passes, salt_rate, weak_at) =
    each((1_000_000, 1, 9, 122), (1_000_000, 2, 5, 125), (9999, 1, 20, 125))
  var storm = icy_lanes(salt: salt)
  for _ in 0..passes { spread_salt(edit storm, salt_rate) }
  expect_until(edit storm, 113, [warning_of(:refrozen, 110)])
  expect_until(edit storm, weak_at, [])
  expect_until(edit storm, 140, [warning_of(:weak_brine, 110)])
}

test "a truck that's short still begins a wait if 10 g left it" {
  var storm = icy_lanes(salt: 10_000)
  spread_salt(edit storm, 20)
  expect_until(edit storm, 130, [])
  expect storm.warnings() == [warning_of(:weak_brine, 110)]
}

test "a lighter pass neither ends nor lengthens a wait, and is still the last pass" {
  var storm = icy_lanes()
  spread_salt(edit storm, 10)
  expect_until(edit storm, 120, [])
  spread_salt(edit storm, each(0, 1), :right)
  expect_until(edit storm, 130, [])
  expect storm.warnings() == [warning_of(:weak_brine, 120)]
}

test "packed ice waits too, and another 10 g begins the 20 minutes again" {
  var storm = exercise()
  storm.set_weather(left_lane, 1000, -40)
  storm.set_traffic(left_lane, 600)
  storm.advance(120)
  storm.set_weather(left_lane, 0, -40)
  storm.set_traffic(left_lane, 0)
  spread_salt(edit storm, 10, :right)
  storm.advance(40)
  expect storm.lane(left_lane) is LaneReport { packed: 357_421, water: 143_400, .. }
  expect storm.warnings() == [warning_of(:packed_ice, 120)]

  spread_salt(edit storm, 10)
  expect_until(edit storm, 170, [])
  (is_salted_again, last_pass, over_at) = each((false, 160, 180), (true, 170, 190))
  if is_salted_again { spread_salt(edit storm, 10) }
  expect_until(edit storm, over_at, [])
  expect storm.warnings() == [warning_of(:packed_ice, last_pass)]
}

test "a wait is the salted lane's alone" {
  var storm = icy_lanes(2)
  spread_salt(edit storm, 20, lane: left_lane)
  expect_until(edit storm, 141, [Warning { lane: right_lane, reason: :refrozen, last_pass: none }])
}

// These lanes keep their warning in a wait.

test "deep snow and a ridge are warned of in a wait" {
  var storm = exercise(2)
  for lane in [left_lane, right_lane] { storm.set_weather(lane, 3000, -50) }
  storm.advance(60)
  spread_salt(edit storm, 20, lane: right_lane)
  expect_until(edit storm, 61, [
    Warning { lane: left_lane, reason: :deep_snow, last_pass: none },
    Warning { lane: right_lane, reason: :deep_snow, last_pass: 60 },
  ])

  _ = plow_lane(edit storm, left_lane, :right)
  expect storm.warnings() == [Warning { lane: right_lane, reason: :ridge, last_pass: 60 }]
}

test "a lane that's too cold for salt is warned of in a wait" {
  var storm = icy_lanes()
  storm.set_weather(left_lane, 0, -230)
  spread_salt(edit storm, 20)
  expect_until(edit storm, 141, [warning_of(:too_cold, 110)])
}

test "a lane that's still freezing is warned of in a wait, which runs on" {
  var storm = icy_lanes()
  spread_salt(edit storm, 10)
  storm.set_weather(left_lane, 0, -100)
  expect_until(edit storm, 112, [warning_of(:refrozen, 110)])
  expect storm.lane(left_lane).glaze > 120_000

  storm.set_weather(left_lane, 0, -20)
  expect_until(edit storm, 130, [])
  expect storm.warnings() == [warning_of(:weak_brine, 110)]
}

test "falling snow brings a warning back in a wait, once the lane is 0.2 °C below freezing" {
  var storm = icy_lanes(cold: -50)
  storm.set_weather(left_lane, 1000, -50)
  spread_salt(edit storm, 20)
  expect_until(edit storm, 112, [warning_of(:refrozen, 110)])
  expect_until(edit storm, 121, [])
  expect storm.warnings() == [warning_of(:weak_brine, 110)]
  expect storm.lane(left_lane).freezing_point == -48
}

test "a lane that was frozen solid or packed dry is warned of until its salt has melted 50 g" {
  var plowed = driven_lane(1000, 130)
  _ = plow_lane(edit plowed, left_lane, :right)
  (icy, reason) = each(
    (frozen_lane(140), Reason.refrozen),
    (driven_lane(1000, 130), Reason.loose_snow),
    (plowed, Reason.packed_ice),
  )

  var storm = copy icy
  began = storm.clock()
  spread_salt(edit storm, 10)
  expect_until(edit storm, began + 2, [warning_of(reason, began)])
  expect storm.lane(left_lane).water >= 50_000
  expect_until(edit storm, began + 20, [])
  expect not storm.warnings().is_empty()
}

test "a lane whose salt never melts 50 g is warned of all through its wait" {
  var storm = icy_lanes(cold: -140)
  spread_salt(edit storm, 10)
  expect_until(edit storm, 136, [warning_of(:refrozen, 110)])
}

// The rest of this file tries waits on random lanes and orders.

// These are where a light dose melts part of the ice, and its brine then stays at freezing point.
type Frost = Int where -130 <= it <= -20
type LightDose = Int where 10 <= it <= 20
type RoadLength = Int where 1 <= it <= 50_000

test "in steady weather, a wet lane that has left the list stays off it until its wait is over" (
  length_m: RoadLength,
  cold: Frost,
  salt_rate: LightDose,
  traffic: Traffic,
) {
  var storm = icy_lanes(salt: 4_000_000, cold: cold, length_m: length_m)
  storm.set_traffic(left_lane, traffic)
  spread_salt(edit storm, salt_rate)

  var has_left = false
  for _ in 0..20 {
    lane = storm.lane(left_lane)

    // On a few square meters, one gram of salt is worth 0.2 °C, which brings a warning back.
    is_a_gram_short = lane.area_m2 < 20 and lane.pavement <= lane.freezing_point - 2
    if has_left and lane.water >= 50 * lane.area_m2 and not is_a_gram_short {
      expect storm.warnings().is_empty()
    }

    has_left = has_left or storm.warnings().is_empty()
    storm.advance(1)
  }
}

// Makes a pass, but spreads its salt a gram on each square meter at a time, which begins no wait.
fn trickle(edit storm: Storm, lane: LaneId, blade: Blade, salt_rate: Int) {
  spread_salt(edit storm, 0, blade, lane)
  for _ in 0..salt_rate { spread_salt(edit storm, 1, :raised, lane) }
}

// Whether a wait hides this warning by the rules in README.md, going by the lane's report alone.
fn can_wait(reason: Reason, lane: LaneReport) -> Bool {
  least = 50 * lane.area_m2
  if lane.water + lane.glaze >= least and lane.pavement <= lane.freezing_point - 2 { return false }
  if lane.packed + lane.glaze >= least and lane.water < least { return false }
  reason is :refrozen | :packed_ice | :weak_brine | :loose_snow
}

test "a wait hides just what it should, and changes no weight or surface" (orders: List<Order>) {
  var storm = busy_road()
  storm.advance(60)
  storm.load_salt(0, hopper)

  // The twin gets all the same salt, and never has a wait.
  var twin = copy storm
  var over_at = [0, 0, 0]
  for order in orders {
    if order is :pass(at, blade, salt_rate) {
      lane = LaneId { road: 0, lane: at }
      carried = storm.truck(0).salt
      spread_salt(edit storm, salt_rate, blade, lane)
      trickle(edit twin, lane, blade, salt_rate)
      if carried - storm.truck(0).salt >= 10 * storm.lane(lane).area_m2 {
        over_at[at] = storm.clock() + 20
      }
    } else {
      obey(edit storm, order)
      obey(edit twin, order)
    }

    for _ in 0..7 {
      expect all_lanes(storm) == all_lanes(twin) and storm.road(0) == twin.road(0)

      lanes = all_lanes(twin)
      expect storm.warnings() == twin.warnings().filter(warning => {
        at = warning.lane.lane
        storm.clock() >= over_at[at] or not can_wait(warning.reason, lanes[at])
      })

      storm.advance(1)
      twin.advance(1)
    }
  }
}
