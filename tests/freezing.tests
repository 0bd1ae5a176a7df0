// Snow melts and dilutes the brine, which refreezes just when it's colder than the table says.

import /plow { LaneReport }
import /src/brine { FreezingPoint }
import /src/lane { Surface }
import /src/warning { Reason }
import ./helpers {
  exercise, left_lane, left_side, lengths, let_fall, plow_lane, right_lane, rock_salt, snowy_lanes,
  spread_salt, warning_of,
}
import ./random_orders { Order, all_lanes, busy_road, obey }

test "steady snow dilutes a salted lane until it refreezes, with no change of temperature" {
  var storm = exercise(2)
  spread_salt(edit storm, 20)
  storm.set_weather(left_lane, 400, -40)
  storm.advance(30)
  expect storm.lane(left_lane) is LaneReport { surface: :wet, glaze: 0, .. }

  while storm.lane(left_lane).freezing_point <= -40 and storm.clock() < 120 { storm.advance(1) }
  expect storm.lane(left_lane).glaze == 0
  storm.advance(1)
  expect storm.lane(left_lane).glaze > 0

  storm.advance(120)
  expect storm.lane(left_lane).surface == :glazed

  spread_salt(edit storm, 60)
  storm.advance(20)
  expect storm.lane(left_lane).glaze == 0
}

test "a flurry washes the salt off a bridge until it glazes, as on a long road" {
  var storm = exercise(length_m: each(lengths), width_cm: 350)
  spread_salt(edit storm, 20)
  storm.set_weather(left_lane, 60, -5)
  storm.advance(24 * 60)
  expect storm.lane(left_lane).surface == :glazed
}

test "a thaw drains away, and what's left turns to black ice overnight" {
  var storm = snowy_lanes()
  storm.set_weather(left_lane, 0, 30)
  storm.advance(600)
  expect storm.lane(left_lane) is LaneReport { surface: :wet, snow: 0, .. }
  expect storm.road(0).runoff == 1_000_000 - storm.lane(left_lane).water

  storm.set_weather(left_lane, 0, -20)
  storm.advance(60)
  expect storm.lane(left_lane) is LaneReport { surface: :glazed, water: 0, .. }
}

test "a week's thaw melts no bank or junction ridge, and dries no lane" {
  var storm = snowy_lanes()
  street = storm.add_junction(0, left_side, 5)
  _ = plow_lane(edit storm, left_lane, :left)
  for lane in [left_lane, right_lane] { storm.set_weather(lane, 0, 150) }
  storm.advance(7 * 24 * 60)
  expect storm.junction(street).ridge == 20_000 and storm.road(0).left_bank == 980_000
  expect storm.lane(right_lane) is LaneReport { surface: :wet, snow: 0, .. }
}

test "plain water freezes where the table's first row says, which needn't be 0 °C" {
  (first_row, surface, water, glaze, reason) = each(
    (-10, Surface.wet, 90_000, 0, Reason.weak_brine),
    (10, Surface.glazed, 0, 90_000, Reason.refrozen),
  )

  var storm = exercise(table: [
    FreezingPoint { strength: 0, temperature: first_row },
    FreezingPoint { strength: 233, temperature: -211 },
  ])

  let_fall(edit storm, left_lane, 90, 30)
  storm.set_weather(left_lane, 0, -5)
  storm.advance(60)
  lane = storm.lane(left_lane)
  expect (lane.surface, lane.water, lane.glaze) == (surface, water, glaze)
  expect storm.warnings() == [warning_of(reason)]
}

// Reads the table as a person would, in floating point and with none of the library's code.
fn plain_freezing_point(lane: LaneReport) -> F64 {
  strength = if lane.salt == 0 {
    0.0
  } else {
    1000.0 * F64(lane.salt) / F64(lane.salt + lane.water)
  }

  for at in 1..rock_salt.size {
    (weak, strong) = (rock_salt[at - 1], rock_salt[at])
    along = (strength - F64(weak.strength)) / F64(strong.strength - weak.strength)
    if along <= 1.0 {
      return F64(weak.temperature) + along * F64(strong.temperature - weak.temperature)
    }
  }

  -211.0
}

test "a wet lane refreezes when it's colder than the table says, and only then" (
  orders: List<Order>,
) {
  var storm = busy_road()
  for order in orders {
    obey(edit storm, order)
    before = all_lanes(storm)
    storm.advance(1)
    for at, after in all_lanes(storm) {
      degrees_under = plain_freezing_point(before[at]) - F64(before[at].pavement)

      // Floating point can't settle a tie. The tests of a lane have one.
      if degrees_under.abs() < 1e-9 { continue }
      expect (after.glaze > before[at].glaze) == (before[at].water > 0 and degrees_under > 0.0)
    }
  }
}
