// Compares a minute on a road with a slow, plain reading of the rates in NOTES.md. The claims say
// that a minute loses nothing, but not how much it moves or where to.
//
// The model writes out its own numbers. It shares only `freezing_point` and `surface` with the
// code, since claims give both exactly.

import random
import ./brine { FreezingPoint }

data PlainShoulder { bank: Int, junctions: List<Junction> }

data PlainRoad {
  lanes: List<Lane>,
  left: PlainShoulder,
  right: PlainShoulder,
  runoff: Int,
  salt_lost: Int,
}

fn Road.plain(self) -> PlainRoad {
  PlainRoad {
    lanes: @lanes,
    left: PlainShoulder { bank: @left.bank, junctions: @left.junctions },
    right: PlainShoulder { bank: @right.bank, junctions: @right.junctions },
    runoff: @runoff,
    salt_lost: @salt_lost,
  }
}

fn PlainRoad.run_minute(edit self, curve: Curve) {
  for at in 0..@lanes.size {
    melt_or_freeze_by_the_gram(edit @lanes[at], curve)
    let_snow_fall(edit @lanes[at])
    @drain(at)
  }

  for at in 0..@lanes.size { @drive(at) }
  @lanes[0].snow += @left.drag()
  @lanes[@lanes.size - 1].snow += @right.drag()
}

fn melt_or_freeze_by_the_gram(edit lane: Lane, curve: Curve) {
  tenths_above = lane.pavement - curve.freezing_point(lane.salt, lane.water)
  for _ in 0..(3 * lane.area * tenths_above.abs()).ceil_div(10) {
    if tenths_above < 0 {
      if lane.water == 0 or lane.pavement >= curve.freezing_point(lane.salt, lane.water) { return }
      lane.water -= 1
      lane.glaze += 1
    } else {
      if lane.pavement < curve.freezing_point(lane.salt, lane.water + 1) { return }
      if lane.glaze > 0 {
        lane.glaze -= 1
      } else if lane.packed > 0 {
        lane.packed -= 1
      } else if lane.snow > 0 {
        lane.snow -= 1
      } else if lane.ridge > 0 {
        lane.ridge -= 1
      } else {
        return
      }

      lane.water += 1
    }
  }
}

fn let_snow_fall(edit lane: Lane) {
  sixtieths = lane.flakes + lane.snowfall * lane.area
  dissolved = if lane.surface() == :wet { min(sixtieths / 60, 10 * lane.area) } else { 0 }
  lane.flakes = sixtieths % 60
  lane.water += dissolved
  lane.snow += sixtieths / 60 - dissolved
}

// Returns what a minute's vehicles move, if each moves this many hundredths of a percent.
fn moved(grams: Int, vehicles_per_hour: Int, hundredths: Int) -> Int {
  grams * vehicles_per_hour * hundredths / (60 * 10_000)
}

fn PlainRoad.drain(edit self, at: Int) {
  lane = copy @lanes[at]
  drained = max(lane.water - 150 * lane.area, 0) / 50
  var water = lane.water - drained, salt = lane.salt
  if drained > 0 { salt -= lane.salt * drained / lane.water }
  water -= moved(water, lane.traffic, 3)
  salt -= moved(salt, lane.traffic, 3)

  @lanes[at] = Lane { ..lane, water, salt }
  @runoff += lane.water - water
  @salt_lost += lane.salt - salt
}

fn PlainRoad.drive(edit self, at: Int) {
  lane = copy @lanes[at]
  is_slush = 4 * lane.water >= lane.snow
  pressed = if is_slush { 0 } else { moved(lane.snow, lane.traffic, 5) }
  splashed = if is_slush { moved(lane.snow, lane.traffic, 20) } else { 0 }
  knocked = moved(lane.ridge, lane.traffic, 20)
  each_side = splashed / 2 + knocked / 4

  @lanes[at].packed += pressed
  @lanes[at].ridge -= knocked
  @lanes[at].snow += knocked - pressed - 2 * each_side
  for next in [at - 1, at + 1] {
    if next < 0 {
      @left.bank += each_side
    } else if next == @lanes.size {
      @right.bank += each_side
    } else {
      @lanes[next].snow += each_side
    }
  }
}

fn PlainShoulder.drag(edit self) -> Int {
  var total = 0
  for edit junction in @junctions {
    dragged = moved(junction.ridge, junction.traffic, 10)
    junction.ridge -= dragged
    total += dragged
  }

  total
}

// Returns nothing, a trace or plenty, so that layers run out and thresholds are crossed.
fn some_of(edit rng: random.Rng, plenty: Int) -> Int {
  match rng.below(3) {
    0 => 0
    1 => rng.below(plenty / 50 + 1)
    else => rng.below(plenty + 1)
  }
}

fn random_lane(edit rng: random.Rng) -> Lane {
  area = 1 + rng.below(20)
  Lane {
    area,
    snowfall: some_of(edit rng, 3000),
    pavement: 30 - rng.below(60) - some_of(edit rng, 250),
    traffic: some_of(edit rng, 6000),
    snow: some_of(edit rng, 1000 * area),
    ridge: some_of(edit rng, 1000 * area),
    packed: some_of(edit rng, 200 * area),
    glaze: some_of(edit rng, 200 * area),
    water: some_of(edit rng, 500 * area),
    salt: some_of(edit rng, 60 * area),
  }
}

fn random_shoulder(edit rng: random.Rng) -> Shoulder {
  var shoulder = Shoulder(10)
  for at in 0..rng.below(4) {
    _ = shoulder.add_junction(1 + rng.below(3))
    shoulder.set_traffic(at, some_of(edit rng, 6000))
  }

  shoulder.receive(some_of(edit rng, 50_000))
  shoulder
}

fn random_road(edit rng: random.Rng) -> Road {
  var lanes = List<Lane>()
  for _ in 0..=rng.below(4) { lanes.push(random_lane(edit rng)) }

  (left, right) = (random_shoulder(edit rng), random_shoulder(edit rng))
  on_lanes = lanes.sum(lane => lane.snow + lane.ridge + lane.packed + lane.glaze + lane.water)
  fallen = on_lanes + left.bank + left.ridges() + right.bank + right.ridges()
  Road { lanes, left, right, fallen, salt_spread: lanes.sum(lane => lane.salt) }
}

test "each minute moves what the plain rules say, to where they say" (seed: u64) {
  // The table has a level stretch, and its last row is within the pavement's range.
  rows = [(0, 0), (50, -30), (70, -30), (100, -66), (233, -211)]
  curve = Curve(rows.map(((strength, temperature)) => FreezingPoint { strength, temperature }))

  var rng = random.new(seed)
  var road = random_road(edit rng)
  var model = road.plain()
  for _ in 0..10 {
    road.advance(1, curve)
    model.run_minute(curve)
    expect road.plain() == model
  }
}
