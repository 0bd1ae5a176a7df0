// Compares a minute on a road with a slow, plain reading of the rates in NOTES.md. The claims say
// that a minute loses nothing, but not how much it moves or where to.
//
// The model writes out its own numbers. It shares only `freezing_point` and `surface` with the
// code, since claims give both exactly.

import random
import ./brine { FreezingPoint }
import ./units { Remainder }

data PlainShoulder { bank: Int, junctions: List<Junction> }

data PlainRoad {
  lanes: List<Lane>,
  left: PlainShoulder,
  right: PlainShoulder,
  runoff: Int,
  salt_lost: Int,
}

fn Road.plain(self) -> PlainRoad {
  PlainRoad {
    lanes: @lanes,
    left: PlainShoulder { bank: @left.bank, junctions: @left.junctions },
    right: PlainShoulder { bank: @right.bank, junctions: @right.junctions },
    runoff: @runoff,
    salt_lost: @salt_lost,
  }
}

fn PlainRoad.run_minute(edit self, curve: Curve) {
  for at in 0..@lanes.size {
    melt_or_freeze_by_the_gram(edit @lanes[at], curve)
    let_snow_fall(edit @lanes[at])
    @drain(at)
  }

  var thrown = List<Int>()
  for edit lane in @lanes { thrown.push(drive(edit lane)) }
  for at, each_side in thrown { @land_beside(at, each_side) }
  @lanes[0].snow += @left.drag()
  @lanes[@lanes.size - 1].snow += @right.drag()
}

fn melt_or_freeze_by_the_gram(edit lane: Lane, curve: Curve) {
  tenths_above = lane.pavement - curve.freezing_point(lane.salt, lane.water)
  for _ in 0..(3 * lane.area * tenths_above.abs()).ceil_div(10) {
    if tenths_above < 0 {
      if lane.water == 0 or lane.pavement >= curve.freezing_point(lane.salt, lane.water) { return }
      lane.water -= 1
      lane.glaze += 1
    } else {
      if lane.pavement < curve.freezing_point(lane.salt, lane.water + 1) { return }
      if lane.glaze > 0 {
        lane.glaze -= 1
      } else if lane.packed > 0 {
        lane.packed -= 1
      } else if lane.snow > 0 {
        lane.snow -= 1
      } else if lane.ridge > 0 {
        lane.ridge -= 1
      } else {
        return
      }

      lane.water += 1
    }
  }
}

fn let_snow_fall(edit lane: Lane) {
  sixtieths = lane.flakes + lane.snowfall * lane.area
  dissolved = if lane.surface() == :wet { min(sixtieths / 60, 10 * lane.area) } else { 0 }
  lane.flakes = sixtieths % 60
  lane.water += dissolved
  lane.snow += sixtieths / 60 - dissolved
}

// Rates are in parts of 60,000,000, and so is what's kept of a gram for the next minute.
const parts = 60_000_000

// Returns the rate of a minute's vehicles, if each moves this many hundredths of a percent.
fn rate_of(vehicles_per_hour: Int, hundredths: Int) -> Int {
  parts * vehicles_per_hour * hundredths / (60 * 10_000)
}

fn moved(grams: Int, rate: Int, edit kept: Remainder) -> Int {
  due = kept + grams * rate
  kept = due % parts
  due / parts
}

fn PlainRoad.drain(edit self, at: Int) {
  edit lane = @lanes[at]
  drained = max(lane.water - 150 * lane.area, 0) / 50
  water =
    drained + moved(lane.water - drained, rate_of(lane.traffic, 3), edit lane.remainders.water)
  draining = drained * parts / max(lane.water, 1)
  losing = draining + (parts - draining) * rate_of(lane.traffic, 3) / parts
  salt = moved(lane.salt, losing, edit lane.remainders.salt)

  lane.water -= water
  lane.salt -= salt
  @runoff += water
  @salt_lost += salt
}

// Returns what's thrown to each side.
fn drive(edit lane: Lane) -> Int {
  is_slush = 4 * lane.water >= lane.snow
  (dry, slush) = if is_slush { (0, lane.snow) } else { (lane.snow, 0) }
  pressed = moved(dry, rate_of(lane.traffic, 5), edit lane.remainders.pressed)
  half_splashed = moved(slush / 2, rate_of(lane.traffic, 20), edit lane.remainders.splashed)
  quarter_knocked = moved(lane.ridge / 4, rate_of(lane.traffic, 20), edit lane.remainders.strewn)
  each_side = half_splashed + quarter_knocked

  lane.packed += pressed
  lane.ridge -= 4 * quarter_knocked
  lane.snow += 4 * quarter_knocked - pressed - 2 * each_side
  each_side
}

fn PlainRoad.land_beside(edit self, at: Int, each_side: Int) {
  for next in [at - 1, at + 1] {
    if next < 0 {
      @left.bank += each_side
    } else if next == @lanes.size {
      @right.bank += each_side
    } else {
      @lanes[next].snow += each_side
    }
  }
}

fn PlainShoulder.drag(edit self) -> Int {
  var total = 0
  for edit junction in @junctions {
    dragged = moved(junction.ridge, rate_of(junction.traffic, 10), edit junction.remainder)
    junction.ridge -= dragged
    total += dragged
  }

  total
}

// Returns nothing, a trace or plenty, so that layers run out and thresholds are crossed.
fn some_of(edit rng: random.Rng, plenty: Int) -> Int {
  match rng.below(3) {
    0 => 0
    1 => rng.below(plenty / 50 + 1)
    else => rng.below(plenty + 1)
  }
}

fn random_lane(edit rng: random.Rng) -> Lane {
  area = 1 + rng.below(20)
  Lane {
    area,
    snowfall: some_of(edit rng, 3000),
    pavement: 30 - rng.below(60) - some_of(edit rng, 250),
    traffic: some_of(edit rng, 6000),
    snow: some_of(edit rng, 1000 * area),
    ridge: some_of(edit rng, 1000 * area),
    packed: some_of(edit rng, 200 * area),
    glaze: some_of(edit rng, 200 * area),
    water: some_of(edit rng, 500 * area),
    salt: some_of(edit rng, 60 * area),
  }
}

fn random_shoulder(edit rng: random.Rng) -> Shoulder {
  var shoulder = Shoulder(10)
  for at in 0..rng.below(4) {
    _ = shoulder.add_junction(1 + rng.below(3))
    shoulder.set_traffic(at, some_of(edit rng, 6000))
  }

  shoulder.receive(some_of(edit rng, 50_000))
  shoulder
}

fn random_road(edit rng: random.Rng) -> Road {
  var lanes = List<Lane>()
  for _ in 0..=rng.below(4) { lanes.push(random_lane(edit rng)) }

  (left, right) = (random_shoulder(edit rng), random_shoulder(edit rng))
  on_lanes = lanes.sum(lane => lane.snow + lane.ridge + lane.packed + lane.glaze + lane.water)
  fallen = on_lanes + left.bank + left.ridges() + right.bank + right.ridges()
  Road { lanes, left, right, fallen, salt_spread: lanes.sum(lane => lane.salt) }
}

test "each minute moves what the plain rules say, to where they say" (seed: u64) {
  // The table has a level stretch, and its last row is within the pavement's range.
  rows = [(0, 0), (50, -30), (70, -30), (100, -66), (233, -211)]
  curve = Curve(rows.map(((strength, temperature)) => FreezingPoint { strength, temperature }))

  var rng = random.new(seed)
  var road = random_road(edit rng)
  var model = road.plain()
  for _ in 0..10 {
    road.advance(1, curve)
    model.run_minute(curve)
    expect road.plain() == model
  }
}
