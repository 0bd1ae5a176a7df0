import random
import ./tests/helpers {
  exercise, icy_lanes, left_lane, left_side, let_fall, plow_lane, right_lane, right_side, rock_salt,
  spread_salt, warning_of,
}

// Returns an exercise with a centimeter an hour falling on every lane.
fn steady_snow(lanes: Size) -> Storm {
  var storm = exercise(lanes)
  for lane in 0..lanes { storm.set_weather(LaneId { road: 0, lane }, 1000, -50) }
  storm
}

const street = JunctionId { road: 0, side: right_side, junction: 0 }

fn snow_by_street(lanes: Size) -> Storm {
  var storm = steady_snow(lanes)
  _ = storm.add_junction(0, right_side, 10)
  storm
}

fn lane_spell(lane: LaneId, reason: Reason, first_minute: Int, over_at: Int? = none) -> LaneSpell {
  LaneSpell { lane, reason, first_minute, over_at }
}

fn street_spell(first_minute: Int, over_at: Int? = none) -> JunctionSpell {
  JunctionSpell { junction: street, first_minute, over_at }
}

// Returns an outlook with no shortfall, for an exercise with one truck.
fn outlook_of(
  lanes: [LaneSpell],
  junctions: [JunctionSpell] = [],
  salt: Int = 1_000_000,
) -> Outlook {
  Outlook { lane_spells: lanes, junction_spells: junctions, shortfalls: [], salt_left: [salt] }
}

test "an outlook sees deep snow coming, as late as its last minute" {
  storm = steady_snow(1)
  expect storm.outlook(149, []) == outlook_of([])
  expect storm.outlook(each(150, 180), []) == outlook_of([lane_spell(left_lane, :deep_snow, 150)])
  expect storm.clock() == 0 and storm.lane(left_lane) is LaneReport { surface: :dry, snow: 0, .. }
}

test "spells go by the exercise's clock, and one that's already on begins now" {
  var storm = steady_snow(1)
  storm.advance(100)
  expect storm.outlook(80, []) == outlook_of([lane_spell(left_lane, :deep_snow, 150)])

  storm.advance(60)
  expect storm.outlook(0, []) == outlook_of([lane_spell(left_lane, :deep_snow, 160)])
}

test "a junction that's blocked now is open once traffic has worn its ridge down" {
  var storm = snow_by_street(1)
  storm.advance(120)
  _ = plow_lane(edit storm, left_lane, :right)
  expect storm.outlook(60, []).junction_spells == [street_spell(120)]

  // Each minute takes 1% of the 80 kg, and 47 of them leave less than 50 kg.
  storm.set_junction_traffic(street, 600)
  expect storm.outlook(46, []).junction_spells == [street_spell(120)]
  expect storm.outlook(47, []).junction_spells == [street_spell(120, 167)]
}

test "an outlook spans up to three days, within the exercise's 366" {
  var storm = exercise()
  expect storm.outlook(4320, []) succeeds
  expect storm.outlook(each(4321, -1, Int.min_value(), Int.max_value()), []) fails Refusal {
    problem: :bad_span,
    step: none,
  }

  storm.advance(366 * 24 * 60 - 10)
  expect storm.outlook(10, []) succeeds
  expect storm.outlook(11, []) fails Refusal { problem: :bad_span, step: none }
}

fn weather(minute: Int, lane: LaneId, snowfall: Int, pavement: Int) -> Step {
  Step { minute, kind: Int(StepKind.set_weather), lane, snowfall, pavement }
}

fn plowing(minute: Int, lane: LaneId) -> Step {
  Step { minute, kind: Int(StepKind.make_pass), lane, blade: Int(Blade.right) }
}

fn salting(minute: Int, salt_rate: Int, lane: LaneId = left_lane) -> Step {
  Step { minute, kind: Int(StepKind.make_pass), lane, blade: Int(Blade.raised), salt_rate }
}

test "a minute is looked at once its steps are done, even if it's now" {
  var storm = steady_snow(1)
  storm.advance(160)
  expect storm.outlook(0, [plowing(160, left_lane)]) == outlook_of([])
}

test "a new reason begins a new spell, and salt in good time heads off the first two" {
  var storm = exercise()
  let_fall(edit storm, left_lane, 90, 20)
  storm.advance(5)
  forecast = [weather(100, left_lane, 0, -50), weather(200, left_lane, 0, -230)]
  expect storm.outlook(180, forecast) == outlook_of([
    lane_spell(left_lane, :weak_brine, 100, 103),
    lane_spell(left_lane, :refrozen, 103, 200),
    lane_spell(left_lane, :too_cold, 200),
  ])

  salted = storm.outlook(180, forecast + [salting(90, 20)])
  expect salted == outlook_of([lane_spell(left_lane, :too_cold, 200)], salt: 980_000)
  expect storm.truck(0).salt == 1_000_000 and storm.lane(left_lane).pavement == 20
}

test "an outlook follows a ridge across the road, in whatever order the steps are listed" {
  clearing = Step { minute: 230, kind: Int(StepKind.clear_junction), junction: street }
  plan = [plowing(180, left_lane), plowing(200, right_lane), clearing]
  outlook = snow_by_street(2).outlook(360, plan)
  spells = [
    lane_spell(left_lane, :deep_snow, 150, 180),
    lane_spell(right_lane, :deep_snow, 150, 180),
    lane_spell(right_lane, :ridge, 180, 200),
    lane_spell(left_lane, :deep_snow, 330),
    lane_spell(right_lane, :deep_snow, 350),
  ]

  expect outlook == outlook_of(spells, [street_spell(200, 230)])
  expect snow_by_street(2).outlook(360, plan.reversed()) == outlook
}

test "one minute's steps are carried out in the order listed" {
  storm = snow_by_street(2)
  plan = [plowing(180, left_lane), plowing(180, right_lane)]
  deep = [left_lane, right_lane].map(lane => lane_spell(lane, :deep_snow, 150, 180))
  expect storm.outlook(240, plan) == outlook_of(deep, [street_spell(180)])
  expect storm.outlook(240, plan.reversed())
    == outlook_of(deep + [lane_spell(right_lane, :ridge, 180)], [street_spell(180)])

  kind = Int(StepKind.set_junction_traffic)
  worn = storm.outlook(
    600,
    plan + [
      weather(180, left_lane, 0, -50),
      weather(180, right_lane, 0, -50),
      Step { minute: 180, kind, junction: street, vehicles_per_hour: 600 },
    ],
  )

  expect worn == outlook_of(deep, [street_spell(180, 337)])
}

test "twice the salt puts off refreezing by half an hour, as it does in the exercise" {
  (salt_rate, weak_at, frozen_at, snowy_at) = each((20, 28, 65, 100), (40, 52, 95, 130))
  var storm = exercise()
  storm.set_weather(left_lane, 500, -40)
  traffic = Step { minute: 0, kind: Int(StepKind.set_traffic), vehicles_per_hour: 300 }
  spells = [
    lane_spell(left_lane, :weak_brine, weak_at, frozen_at),
    lane_spell(left_lane, :refrozen, frozen_at, snowy_at),
    lane_spell(left_lane, :loose_snow, snowy_at),
  ]

  expect storm.outlook(240, [traffic, salting(0, salt_rate)])
    == outlook_of(spells, salt: 1_000_000 - 1000 * salt_rate)

  storm.set_traffic(left_lane, 300)
  _ = storm.make_pass(Pass { truck: 0, lane: left_lane, blade: Int(Blade.raised), salt_rate })
  for minute in 0..=240 {
    if minute < weak_at {
      expect storm.warnings().is_empty()
    } else if minute < snowy_at {
      reason: Reason = if minute < frozen_at { :weak_brine } else { :refrozen }
      expect storm.warnings() == [warning_of(reason, 0)]
    } else {
      expect storm.warnings() == [warning_of(:loose_snow, 0)]
    }

    storm.advance(1)
  }
}

test "an outlook follows the wait that a pass in its plan begins, and begins none itself" {
  storm = icy_lanes()
  spells = [lane_spell(left_lane, :refrozen, 110, 115), lane_spell(left_lane, :weak_brine, 135)]
  expect storm.outlook(60, [salting(115, 10)]) == outlook_of(spells, salt: 990_000)
  expect storm == icy_lanes()
}

test "an outlook follows a wait that's already running" {
  var storm = icy_lanes()
  spread_salt(edit storm, 10)
  storm.advance(10)
  expect storm.outlook(30, [])
    == outlook_of([lane_spell(left_lane, :weak_brine, 130)], salt: 990_000)
}

test "traffic on a salted lane doesn't bring its warning back for a minute at a time" {
  var storm = icy_lanes(cold: -110, length_m: each(250, 249, 8000))
  storm.set_traffic(left_lane, 150)
  spread_salt(edit storm, 10)
  expect storm.outlook(25, []).lane_spells
    == [lane_spell(left_lane, :refrozen, 110, 112), lane_spell(left_lane, :refrozen, 130)]
}

test "on a very small lane, traffic can still bring the warning back for a minute" {
  (length_m, blinks) = each((2, true), (5, false))
  var storm = icy_lanes(cold: -110, length_m: length_m)
  storm.set_traffic(left_lane, 600)
  spread_salt(edit storm, 10)

  first = lane_spell(left_lane, :refrozen, 110, 112)
  blink = lane_spell(left_lane, :refrozen, 127, 128)
  last = lane_spell(left_lane, :refrozen, 130)
  spells: List<LaneSpell> = if blinks { [first, blink, last] } else { [first, last] }
  expect storm.outlook(25, []).lane_spells == spells
}

fn loading(minute: Int, grams: Int) -> Step {
  Step { minute, kind: Int(StepKind.load_salt), grams }
}

// Returns three passes and two loads, which are out of order.
fn salt_run(reload_at: Int) -> List<Step> {
  [salting(40, 60), salting(10, 20), salting(20, 20), loading(reload_at, 50_000), loading(50, 7000)]
}

test "shortfalls are listed in the order that the passes are made" {
  expect exercise(salt: 30_000, room: 20_000).outlook(60, salt_run(reload_at: 30)) == Outlook {
    ..outlook_of([], salt: 7000),
    shortfalls: [Shortfall { step: 2, grams: 10_000 }, Shortfall { step: 0, grams: 10_000 }],
  }
}

test "each truck has its own salt left, and one that has just enough isn't short" {
  var storm = exercise(salt: 30_000, room: 20_000)
  storm.load_salt(storm.add_truck(9000), 9000)
  _ = storm.add_truck(0)
  outlook = storm.outlook(0, [salting(0, 30), Step { ..salting(0, 4), truck: 1 }])
  expect outlook.shortfalls.is_empty() and outlook.salt_left == [0, 5000, 0]
}

test "a plan is refused at its first step that's out of place, or else its first that would fail" {
  storm = exercise(salt: 30_000, room: 20_000)
  plan = salt_run(reload_at: 15)
  expect storm.outlook(60, plan) fails Refusal { problem: :overloaded, step: some(3) }

  stray = salting(12, 20, right_lane)
  expect storm.outlook(60, plan + [stray]) fails Refusal { problem: :unknown_lane, step: some(5) }

  late = Step { ..stray, minute: each(61, -1, Int.min_value(), Int.max_value()) }
  expect storm.outlook(60, plan + [late]) fails Refusal { problem: :bad_step_minute, step: some(5) }

  odd = Step { ..stray, kind: each(0, 7, -1, 256) }
  expect storm.outlook(60, plan + [odd]) fails Refusal { problem: :bad_step_kind, step: some(5) }
  expect storm.outlook(60, [odd, late]) fails Refusal { problem: :bad_step_kind, step: some(0) }
  expect storm.outlook(60, [late, odd]) fails Refusal { problem: :bad_step_minute, step: some(0) }
  expect storm.outlook(60, [Step { ..late, kind: odd.kind }]) fails Refusal {
    problem: :bad_step_minute,
    step: some(0),
  }

  expect storm.outlook(4321, [odd]) fails Refusal { problem: :bad_span, step: none }
  expect storm.truck(0).salt == 30_000 and storm.clock() == 0
}

test "a planned pass whose kind is left out is refused, and doesn't stop the snow" {
  var storm = steady_snow(1)
  storm.advance(60)
  pass = plowing(60, left_lane)
  expect storm.outlook(360, [pass]) == outlook_of([lane_spell(left_lane, :deep_snow, 210)])
  expect storm.outlook(360, [Step { ..pass, kind: 0 }]) fails Refusal {
    problem: :bad_step_kind,
    step: some(0),
  }
}

test "a step that reads a side is refused if that's left out" {
  kind = Int(each(StepKind.set_junction_traffic, StepKind.clear_junction))
  var storm = snow_by_street(1)
  _ = storm.add_junction(0, left_side, 10)
  expect storm.outlook(0, [Step { minute: 0, kind }]) fails Refusal {
    problem: :bad_side,
    step: some(0),
  }
}

test "a step can't be in the past, and can be in the span's last minute" {
  var storm = exercise()
  storm.advance(100)
  expect storm.outlook(20, [salting(100, 5), salting(120, 5)]) succeeds
  expect storm.outlook(20, [salting(each(0, 20, 99, 121), 5)]) fails Refusal {
    problem: :bad_step_minute,
    step: some(0),
  }
}

test "an outlook's own problems say what the mistake was" {
  expect Problem.bad_span.describe()
    == "a span must be 0 to 4,320 minutes, and end within the exercise's 366 days"
  expect Problem.bad_step_minute.describe()
    == "a step's minute must be from now to the end of the outlook's span"
  expect Problem.bad_step_kind.describe() == "there's no such kind of step"
}

// The rest of this file compares outlooks with a console that lives through the same minutes.

// Returns two roads and two trucks, some way into a storm.
fn random_county(edit rng: random.Rng) -> Storm {
  var storm = Storm.new(rock_salt)
  for road in 0..2 {
    _ = storm.add_road(37, [310, 365])
    storm.load_salt(storm.add_truck(20_000), 5000)
    for side in [1, 2, 1, 2] { _ = storm.add_junction(road, side, 3) }
    for lane in 0..2 {
      storm.set_weather(LaneId { road, lane }, rng.below(9000), 20 - rng.below(60))
    }
  }

  storm.advance(rng.below(30))
  storm
}

// Returns a number from `low` to `high`, or very rarely one that's just outside them.
fn mostly_within(edit rng: random.Rng, low: Int, high: Int) -> Int {
  match rng.below(400) {
    0 => low - 1
    1 => high + 1
    else => low + rng.below(high - low + 1)
  }
}

// Every field is filled in, whether or not the step's kind reads it.
fn random_step(edit rng: random.Rng, now: Int, span: Int) -> Step {
  Step {
    minute: mostly_within(edit rng, now, now + span),
    kind: if rng.below(3) == 0 { 5 } else { mostly_within(edit rng, 1, 6) },
    lane: LaneId { road: mostly_within(edit rng, 0, 1), lane: mostly_within(edit rng, 0, 1) },
    junction: JunctionId {
      road: mostly_within(edit rng, 0, 1),
      side: mostly_within(edit rng, 1, 2),
      junction: mostly_within(edit rng, 0, 1),
    },
    truck: mostly_within(edit rng, 0, 1),
    snowfall: mostly_within(edit rng, 0, 9000),
    pavement: 30 - rng.below(280),
    vehicles_per_hour: mostly_within(edit rng, 0, 6000),
    grams: mostly_within(edit rng, 0, 8000),
    blade: mostly_within(edit rng, 0, 2),
    salt_rate: mostly_within(edit rng, 0, 60),
  }
}

// Makes a step's call as a console would, and returns the grams short.
fn Storm.give_order(edit self, step: Step) -> Int fails Problem {
  if step.kind == 1 { @set_weather(step.lane, step.snowfall, step.pavement) }
  if step.kind == 2 { @set_traffic(step.lane, step.vehicles_per_hour) }
  if step.kind == 3 { @set_junction_traffic(step.junction, step.vehicles_per_hour) }
  if step.kind == 4 { @load_salt(step.truck, step.grams) }
  if step.kind == 6 { _ = @clear_junction(step.junction) }
  if step.kind != 5 { return 0 }

  pass = Pass { truck: step.truck, lane: step.lane, blade: step.blade, salt_rate: step.salt_rate }
  @make_pass(pass).salt_short
}

// Returns what was seen, its first minute and when it was over, for each run of minutes.
fn runs<T: Equal + Copy + Owned>(seen: [List<T>], now: Int) -> List<(T, Int, Int?)> {
  var found = List<(T, Int, Int?)>()
  for at, things in seen {
    for thing in things {
      if at > 0 and seen[at - 1].has(thing) { continue }
      length = seen[at..].find_where(later => not later.has(thing))
      found.push((thing, now + at, length.map(minutes => now + at + minutes)))
    }
  }

  found
}

// Carries a plan out in the exercise itself, and returns what happened.
fn Storm.live_through(edit self, span: Int, plan: [Step]) -> Outlook fails Refusal {
  now = @clock()
  for at, step in plan {
    if step.minute < now or step.minute > now + span {
      fail Refusal { problem: :bad_step_minute, step: at }
    }

    if step.kind < 1 or step.kind > 6 { fail Refusal { problem: :bad_step_kind, step: at } }
  }

  var warned = List<List<(LaneId, Reason)>>(), blocked = List<List<JunctionId>>()
  var shortfalls = List<Shortfall>()
  for minute in now..=now + span {
    @advance(minute - @clock()) catch _ { panic("the span is within the exercise") }
    for at, step in plan {
      if step.minute != minute { continue }
      grams = @give_order(step) catch problem { fail Refusal { problem, step: at } }
      if grams != 0 { shortfalls.push(Shortfall { step: at, grams }) }
    }

    warned.push(@warnings().map(warning => (warning.lane, warning.reason)))
    blocked.push(@blocked_junctions())
  }

  Outlook {
    lane_spells: runs(warned, now).map(run => lane_spell(run.0.0, run.0.1, run.1, run.2)),
    junction_spells: runs(blocked, now).map(((junction, first_minute, over_at)) => JunctionSpell {
      junction,
      first_minute,
      over_at,
    }),
    shortfalls,
    salt_left: @trucks.map(truck => truck.salt),
  }
}

test "an outlook comes true, or is refused as its plan would be, and changes nothing" (seed: u64) {
  var rng = random.new(seed)
  for _ in 0..10 {
    storm = random_county(edit rng)
    span = rng.below(90)
    var plan = List<Step>()
    for _ in 0..rng.below(40) { plan.push(random_step(edit rng, storm.clock(), span)) }

    before = copy storm
    var lived = copy storm
    happened = lived.live_through(span, plan) catch refusal {
      expect storm.outlook(span, plan) fails refusal
      expect storm == before
      continue
    }

    expect storm.outlook(span, plan) == happened
    expect storm == before
  }
}
