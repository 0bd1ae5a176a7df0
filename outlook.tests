// Returns a storm with a full truck, and one road whose lanes have 1,000 m² each.
fn exercise(lanes: Size = 1, salt: Int = 1_000_000) -> Storm {
  var storm = Storm.new(rock_salt)
  _ = storm.add_road(250, List.filled(lanes, 400))
  storm.load_salt(storm.add_truck(salt), salt)
  storm
}

// Returns that storm with a centimeter an hour falling on every lane.
fn steady_snow(lanes: Size) -> Storm {
  var storm = exercise(lanes)
  for lane in 0..lanes { storm.set_weather(LaneId { road: 0, lane }, 1000, -50) }
  storm
}

const street = JunctionId { road: 0, side: right_side, junction: 0 }

fn snow_by_street(lanes: Size) -> Storm {
  var storm = steady_snow(lanes)
  _ = storm.add_junction(0, right_side, 10)
  storm
}

fn lane_spell(lane: LaneId, reason: Reason, first_minute: Int, over_at: Int? = none) -> LaneSpell {
  LaneSpell { lane, reason, first_minute, over_at }
}

fn street_spell(first_minute: Int, over_at: Int? = none) -> JunctionSpell {
  JunctionSpell { junction: street, first_minute, over_at }
}

// Returns an outlook with no shortfall, for an exercise with one truck.
fn outlook_of(
  lanes: [LaneSpell],
  junctions: [JunctionSpell] = [],
  salt: Int = 1_000_000,
) -> Outlook {
  Outlook { lane_spells: lanes, junction_spells: junctions, shortfalls: [], salt_left: [salt] }
}

test "an outlook sees deep snow coming, as late as its last minute" {
  storm = steady_snow(1)
  expect storm.outlook(149, []) == outlook_of([])
  expect storm.outlook(each(150, 180), []) == outlook_of([lane_spell(only_lane, :deep_snow, 150)])
  expect storm.clock() == 0 and storm.lane(only_lane) is LaneReport { surface: :dry, snow: 0, .. }
}

test "spells go by the exercise's clock, and one that's already on begins now" {
  var storm = steady_snow(1)
  storm.advance(100)
  expect storm.outlook(80, []) == outlook_of([lane_spell(only_lane, :deep_snow, 150)])

  storm.advance(60)
  expect storm.outlook(0, []) == outlook_of([lane_spell(only_lane, :deep_snow, 160)])
}

test "a junction that's blocked now is open once traffic has worn its ridge down" {
  var storm = snow_by_street(1)
  storm.advance(120)
  _ = storm.plow(only_lane, :right)
  expect storm.outlook(60, []).junction_spells == [street_spell(120)]

  // Each minute takes 1% of the 80 kg, and 47 of them leave less than 50 kg.
  storm.set_junction_traffic(street, 600)
  expect storm.outlook(46, []).junction_spells == [street_spell(120)]
  expect storm.outlook(47, []).junction_spells == [street_spell(120, 167)]
}

test "an outlook spans up to three days, within the exercise's 366" {
  var storm = exercise()
  expect storm.outlook(4320, []) succeeds
  expect storm.outlook(each(4321, -1, Int.min_value(), Int.max_value()), []) fails Refusal {
    problem: :bad_span,
    step: none,
  }

  storm.advance(366 * 24 * 60 - 10)
  expect storm.outlook(10, []) succeeds
  expect storm.outlook(11, []) fails Refusal { problem: :bad_span, step: none }
}

fn weather(minute: Int, lane: LaneId, snowfall: Int, pavement: Int) -> Step {
  Step { minute, kind: Int(StepKind.set_weather), lane, snowfall, pavement }
}

fn plowing(minute: Int, lane: LaneId) -> Step {
  Step { minute, kind: Int(StepKind.make_pass), lane, blade: Int(Blade.right) }
}

fn salting(minute: Int, salt_rate: Int, lane: LaneId = only_lane) -> Step {
  Step { minute, kind: Int(StepKind.make_pass), lane, blade: Int(Blade.raised), salt_rate }
}

test "a minute is looked at once its steps are done, even if it's now" {
  var storm = steady_snow(1)
  storm.advance(160)
  expect storm.outlook(0, [plowing(160, only_lane)]) == outlook_of([])
}

test "a new reason begins a new spell, and salt in good time heads off the first two" {
  var storm = exercise()
  storm.let_fall(only_lane, 90, 20)
  storm.advance(5)
  forecast = [weather(100, only_lane, 0, -50), weather(200, only_lane, 0, -230)]
  expect storm.outlook(180, forecast) == outlook_of([
    lane_spell(only_lane, :weak_brine, 100, 103),
    lane_spell(only_lane, :refrozen, 103, 200),
    lane_spell(only_lane, :too_cold, 200),
  ])

  salted = storm.outlook(180, forecast + [salting(90, 20)])
  expect salted == outlook_of([lane_spell(only_lane, :too_cold, 200)], salt: 980_000)
  expect storm.truck(0).salt == 1_000_000 and storm.lane(only_lane).pavement == 20
}

test "an outlook follows a ridge across the road, in whatever order the steps are listed" {
  clearing = Step { minute: 230, kind: Int(StepKind.clear_junction), junction: street }
  plan = [plowing(180, left_lane), plowing(200, right_lane), clearing]
  outlook = snow_by_street(2).outlook(360, plan)
  spells = [
    lane_spell(left_lane, :deep_snow, 150, 180),
    lane_spell(right_lane, :deep_snow, 150, 180),
    lane_spell(right_lane, :ridge, 180, 200),
    lane_spell(left_lane, :deep_snow, 330),
    lane_spell(right_lane, :deep_snow, 350),
  ]

  expect outlook == outlook_of(spells, [street_spell(200, 230)])
  expect snow_by_street(2).outlook(360, plan.reversed()) == outlook
}

test "one minute's steps are carried out in the order listed" {
  storm = snow_by_street(2)
  plan = [plowing(180, left_lane), plowing(180, right_lane)]
  deep = [left_lane, right_lane].map(lane => lane_spell(lane, :deep_snow, 150, 180))
  expect storm.outlook(240, plan) == outlook_of(deep, [street_spell(180)])
  expect storm.outlook(240, plan.reversed())
    == outlook_of(deep + [lane_spell(right_lane, :ridge, 180)], [street_spell(180)])

  kind = Int(StepKind.set_junction_traffic)
  worn = storm.outlook(
    600,
    plan + [
      weather(180, left_lane, 0, -50),
      weather(180, right_lane, 0, -50),
      Step { minute: 180, kind, junction: street, vehicles_per_hour: 600 },
    ],
  )

  expect worn == outlook_of(deep, [street_spell(180, 337)])
}

test "twice the salt puts off refreezing by half an hour, as it does in the exercise" {
  (salt_rate, weak_at, frozen_at) = each((20, 28, 65), (40, 52, 95))
  var storm = exercise()
  storm.set_weather(only_lane, 500, -40)
  traffic = Step { minute: 0, kind: Int(StepKind.set_traffic), vehicles_per_hour: 300 }
  spells = [
    lane_spell(only_lane, :weak_brine, weak_at, frozen_at),
    lane_spell(only_lane, :refrozen, frozen_at),
  ]

  expect storm.outlook(240, [traffic, salting(0, salt_rate)])
    == outlook_of(spells, salt: 1_000_000 - 1000 * salt_rate)

  storm.set_traffic(only_lane, 300)
  _ = storm.make_pass(Pass { truck: 0, lane: only_lane, blade: Int(Blade.raised), salt_rate })
  for minute in 0..=240 {
    if minute < weak_at {
      expect storm.warnings().is_empty()
    } else {
      reason: Reason = if minute < frozen_at { :weak_brine } else { :refrozen }
      expect storm.warnings() == [warning_of(reason, 0)]
    }

    storm.advance(1)
  }
}

fn loading(minute: Int, grams: Int) -> Step {
  Step { minute, kind: Int(StepKind.load_salt), grams }
}

// Returns a storm whose truck has 30 kg of salt, and room for 20 kg more.
fn small_truck() -> Storm {
  var storm = Storm.new(rock_salt)
  _ = storm.add_road(250, [400])
  storm.load_salt(storm.add_truck(50_000), 30_000)
  storm
}

// Returns three passes and two loads, which are out of order.
fn salt_run(reload_at: Int) -> List<Step> {
  [salting(40, 60), salting(10, 20), salting(20, 20), loading(reload_at, 50_000), loading(50, 7000)]
}

test "shortfalls are listed in the order that the passes are made" {
  expect small_truck().outlook(60, salt_run(reload_at: 30)) == Outlook {
    ..outlook_of([], salt: 7000),
    shortfalls: [Shortfall { step: 2, grams: 10_000 }, Shortfall { step: 0, grams: 10_000 }],
  }
}

test "each truck has its own salt left, and one that has just enough isn't short" {
  var storm = small_truck()
  storm.load_salt(storm.add_truck(9000), 9000)
  _ = storm.add_truck(0)
  outlook = storm.outlook(0, [salting(0, 30), Step { ..salting(0, 4), truck: 1 }])
  expect outlook.shortfalls.is_empty() and outlook.salt_left == [0, 5000, 0]
}

test "a plan is refused at its first step that's out of place, or else its first that would fail" {
  storm = small_truck()
  plan = salt_run(reload_at: 15)
  expect storm.outlook(60, plan) fails Refusal { problem: :overloaded, step: some(3) }

  stray = salting(12, 20, right_lane)
  expect storm.outlook(60, plan + [stray]) fails Refusal { problem: :unknown_lane, step: some(5) }

  late = Step { ..stray, minute: each(61, -1, Int.min_value(), Int.max_value()) }
  expect storm.outlook(60, plan + [late]) fails Refusal { problem: :bad_step_minute, step: some(5) }

  odd = Step { ..stray, kind: each(6, -1, 256) }
  expect storm.outlook(60, plan + [odd]) fails Refusal { problem: :bad_step_kind, step: some(5) }
  expect storm.outlook(60, [odd, late]) fails Refusal { problem: :bad_step_kind, step: some(0) }
  expect storm.outlook(60, [late, odd]) fails Refusal { problem: :bad_step_minute, step: some(0) }
  expect storm.outlook(60, [Step { ..late, kind: odd.kind }]) fails Refusal {
    problem: :bad_step_minute,
    step: some(0),
  }

  expect storm.outlook(4321, [odd]) fails Refusal { problem: :bad_span, step: none }
  expect storm.truck(0).salt == 30_000 and storm.clock() == 0
}

test "a step can't be in the past, and can be in the span's last minute" {
  var storm = exercise()
  storm.advance(100)
  expect storm.outlook(20, [salting(100, 5), salting(120, 5)]) succeeds
  expect storm.outlook(20, [salting(each(0, 20, 99, 121), 5)]) fails Refusal {
    problem: :bad_step_minute,
    step: some(0),
  }
}

test "an outlook's own problems say what the mistake was" {
  expect Problem.bad_span.describe()
    == "a span must be 0 to 4,320 minutes, and end within the exercise's 366 days"
  expect Problem.bad_step_minute.describe()
    == "a step's minute must be from now to the end of the outlook's span"
  expect Problem.bad_step_kind.describe() == "there's no such kind of step"
}
