// Returns a storm with a full truck, and one road whose lanes have 1,000 m² each.
fn exercise(lanes: Size = 1, salt: Int = 1_000_000) -> Storm {
  var storm = Storm.new(rock_salt)
  _ = storm.add_road(250, List.filled(lanes, 400))
  storm.load_salt(storm.add_truck(salt), salt)
  storm
}

const street = JunctionId { road: 0, side: right_side, junction: 0 }

// Returns a storm with a street on the right, and a centimeter an hour falling on every lane.
fn steady_snow(lanes: Size) -> Storm {
  var storm = exercise(lanes)
  _ = storm.add_junction(0, right_side, 10)
  for lane in 0..lanes { storm.set_weather(LaneId { road: 0, lane }, 1000, -50) }
  storm
}

fn lane_spell(lane: LaneId, reason: Reason, first_minute: Int, over_at: Int? = none) -> LaneSpell {
  LaneSpell { lane, reason, first_minute, over_at }
}

fn street_spell(first_minute: Int, over_at: Int? = none) -> JunctionSpell {
  JunctionSpell { junction: street, first_minute, over_at }
}

test "an outlook sees deep snow coming, as late as its last minute" {
  storm = steady_snow(1)
  expect storm.outlook(149).lane_spells.is_empty()
  expect storm.outlook(each(150, 180)).lane_spells == [lane_spell(only_lane, :deep_snow, 150)]
  expect storm.clock() == 0 and storm.lane(only_lane) is LaneReport { surface: :dry, snow: 0, .. }
}

test "spells go by the exercise's clock, and one that's already on begins now" {
  var storm = steady_snow(1)
  storm.advance(100)
  expect storm.outlook(80).lane_spells == [lane_spell(only_lane, :deep_snow, 150)]

  storm.advance(60)
  expect storm.outlook(0).lane_spells == [lane_spell(only_lane, :deep_snow, 160)]
}

test "a junction that's blocked now is open once traffic has worn its ridge down" {
  var storm = steady_snow(1)
  storm.advance(120)
  _ = storm.plow(only_lane, :right)
  expect storm.outlook(60).junction_spells == [street_spell(120)]

  // Each minute takes 1% of the 80 kg, and 47 of them leave less than 50 kg.
  storm.set_junction_traffic(street, 600)
  expect storm.outlook(46).junction_spells == [street_spell(120)]
  expect storm.outlook(47).junction_spells == [street_spell(120, 167)]
}

test "an outlook spans up to three days, within the exercise's 366" {
  var storm = exercise()
  expect storm.outlook(4320) succeeds
  expect storm.outlook(each(4321, -1, Int.min_value(), Int.max_value())) fails :bad_span

  storm.advance(366 * 24 * 60 - 10)
  expect storm.outlook(10) succeeds
  expect storm.outlook(11) fails :bad_span
}
