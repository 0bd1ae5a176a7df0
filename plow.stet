// Follows snow, packed ice and salt on each lane through a storm, for a dispatcher's console.
//
// Every number and code comes in as a plain Int and is checked here. A narrower type, even a
// variant, would make a mistyped order stop the C call, and the exercise would be lost with it.

must not panic

part outlook, rehearsal, terms

import ./src/brine { Curve, FreezingPoint, is_usable_table }
import ./src/lane { Lane, Surface }
import ./src/problem { Problem }
import ./src/road {
  Road, has_same_glaze, has_same_settings, has_thrown_aside, is_plowed, max_road_fall,
  minutes_add_up, only_lane_changed, only_shoulder_changed, refroze_only_once_cold,
  refroze_wherever_cold,
}
import ./src/shoulder { Junction, LeftOrRight, Shoulder, Side }
import ./src/spells { Listed, SpellLog }
import ./src/truck { Truck }
import ./src/units {
  Grams, Meters, Minutes, SaltRate, Snowfall, Temperature, Traffic, WidthCm, max_lanes, max_minutes,
  max_span,
}
import ./src/warning { Reason, due_reason, is_blocked, reason_to_warn, wait_from }

// A road's lanes are numbered from 0, from its left to its right as the console's map has them.
pub data LaneId { road: Int, lane: Int }

// The junctions on each side of a road are numbered from 0, in the order that they were added.
// `side` is one of Side's constants.
pub data JunctionId { road: Int, side: Int, junction: Int }

// What's on a lane. The weights are for the whole lane.
pub data LaneReport {
  surface: Surface,
  area_m2: Int,

  // Tenths of a degree Celsius.
  pavement: Int,

  // The coldest pavement on which the lane's brine stays liquid, in the same unit.
  freezing_point: Int,

  // Loose snow that's spread over the lane.
  snow: Grams,

  // Snow that a blade pushed here from the next lane.
  ridge: Grams,

  // Snow that traffic has pressed into ice.
  packed: Grams,

  // Meltwater that has frozen again.
  glaze: Grams,

  // The water and the salt together are the lane's brine.
  water: Grams,
  salt: Grams,
}

// Which side of the road a blade pushes snow toward, as the console's map has it.
pub type Blade = raised | left | right

// Returns the blade that has this code, if there is one. Exporting it also gives C the constants.
export fn Blade.from_code(code: Int) -> Blade? {
  claim every blade: Blade { (result == blade) == (code == Int(blade)) }

  Blade.all.get(code)
}

// C can't tell a side's code from a blade's, so left and right have to mean the same in both. A
// field that's left out is 0, which is a raised blade and no side.
claim every code: Int {
  Side.from_code(code)?.name == Blade.from_code(code)?.name or code == 0
}

claim Side.from_code(0) is none and Blade.from_code(0) == :raised

// One trip down the whole length of a lane. The salt goes down behind the blade.
pub data Pass {
  truck: Int,
  lane: LaneId,

  // One of Blade's constants.
  blade: Int,

  // Grams per square meter, or 0 to leave the spreader off.
  salt_rate: Int,
}

// What a pass did.
pub data PassReport {
  snow_moved: Grams,
  salt_spread: Grams,

  // The salt that was ordered and not spread, because the truck ran out.
  salt_short: Grams,
}

// The snow that blades have left across a junction's mouth.
pub data JunctionReport { width_m: Int, ridge: Grams }

// Where all the snow that fell on a road is now, and the salt that was spread on it.
pub data RoadReport {
  fallen: Grams,
  on_lanes: Grams,
  across_junctions: Grams,
  left_bank: Grams,
  right_bank: Grams,

  // Meltwater that has left the road.
  runoff: Grams,
  salt_spread: Grams,

  // The part of that salt that's no longer on a lane.
  salt_lost: Grams,
}

// A lane that's due a pass, or that's `too_cold` for one to help.
pub data Warning {
  lane: LaneId,
  reason: Reason,

  // The minute when it was last plowed or salted, or none if it's still waiting for its first pass.
  last_pass: Int?,
}

// One exercise, with its roads, its trucks and its clock.
pub type Storm {
  curve: Curve,
  roads: List<Road> = [],
  trucks: List<Truck> = [],
  salt_loaded: Grams = 0,
  minute: Minutes = 0,
}
  // All the salt on the roads came out of a truck, which was loaded with it first.
  claim @roads.sum(road => road.salt_spread) == @trucks.sum(truck => truck.spread)
  claim @salt_loaded == @trucks.sum(truck => truck.salt + truck.spread)

  // The table stays as it was supplied, and only time can refreeze a lane.
  claim every method { identical(@curve, old @curve) }
  claim every method except [advance] {
    @roads.size >= old @roads.size
      and every at, road in old @roads { has_same_glaze(road.lanes, @roads[at].lanes) }
  }

  // This is why no road's totals can overflow.
  claim every road in @roads { road.fallen <= @minute * max_road_fall }

// Begins an exercise. The table of freezing points starts with pure water, at -1.0 to +1.0 °C, and
// ends at the strength that freezes lowest, which is at most 1,000. Straight lines join its rows.
export fn Storm.new(freezing_points: [FreezingPoint]) -> Storm fails Problem {
  claim succeeds == is_usable_table(freezing_points)
  claim if succeeds { result.curve.is_from(freezing_points) }
  claim if succeeds {
    result.roads.is_empty() and result.trucks.is_empty() and result.minute == 0
  }

  Storm { curve: Curve(freezing_points) }
}

// Adds a stretch of road with a shoulder on each side, and returns its number. Roads are numbered
// from 0. Its lanes start bare, at 0 °C, with no snow falling and no traffic.
export fn Storm.add_road(edit self, length_m: Int, lane_widths_cm: [Int]) -> Int fails Problem {
  claim succeeds
    == (1 <= length_m <= 50_000
      and 1 <= lane_widths_cm.size <= 32
      and every width in lane_widths_cm { 100 <= width <= 2000 })
  claim if fails { identical(self, old self) }
  claim if succeeds {
    result == old @roads.size
      and @roads.size == result + 1
      and @roads[result].is_new(length_m, lane_widths_cm)
      and identical(@roads[..result], old @roads)
      and identical(self, Storm { ..old self, roads: @roads })
  }

  length = Meters.of(length_m) else fail :bad_length
  if not 1 <= lane_widths_cm.size <= max_lanes { fail :bad_lane_count }

  var widths = List<WidthCm>()
  for width in lane_widths_cm { widths.push(WidthCm.of(width) else fail :bad_width) }
  @roads.push(Road.new(length, widths))
  @roads.size - 1
}

// Adds the mouth of a side road or a driveway. A crossroads is a junction on each side. `side`
// is one of Side's constants.
export fn Storm.add_junction(edit self, road: Int, side: Int, width_m: Int) -> JunctionId
    fails Problem {
  claim succeeds
    == old (@has_shoulder(road, side) and 1 <= width_m <= @shoulder_at(road, side).room())
  claim if fails { identical(self, old self) }
  claim if succeeds {
    before = (old self).roads[road]
    shoulder = old @shoulder_at(road, side)
    junctions = shoulder.junctions + [Junction { width: width_m, traffic: 0, ridge: 0 }]
    result == JunctionId { road, side, junction: shoulder.junctions.size }
      and only_road_changed(old self, self, road)
      and only_shoulder_changed(before, @roads[road], coded_side(side), shoulder.bank, junctions)
  }

  if not 0 <= road < @roads.size { fail :unknown_road }
  beside = Side.from_code(side) else fail :bad_side
  width = Meters.of(width_m) else fail :bad_junction
  junction = @roads[road].shoulder(beside).junctions.size
  if not @roads[road].add_junction(beside, width) { fail :bad_junction }
  JunctionId { road, side, junction }
}

// Adds an empty truck that can carry `capacity` grams of salt, and returns its number. Trucks are
// numbered from 0.
export fn Storm.add_truck(edit self, capacity: Int) -> Int fails Problem {
  claim succeeds == (0 <= capacity <= 10.power(17))
  claim if fails { identical(self, old self) }
  claim if succeeds {
    result == old @trucks.size
      and @trucks == old @trucks + [Truck { capacity, salt: 0, spread: 0 }]
      and identical(self, Storm { ..old self, trucks: @trucks })
  }

  @trucks.push(Truck { capacity: Grams.of(capacity) else fail :bad_weight })
  @trucks.size - 1
}

// Adds to the salt that a truck has on board.
export fn Storm.load_salt(edit self, truck: Int, grams: Int) fails Problem {
  claim succeeds
    == old (0 <= truck < @trucks.size
      and 0 <= grams <= @trucks[truck].capacity - @trucks[truck].salt
      and @salt_loaded + grams <= 10.power(17))
  claim if fails { identical(self, old self) }
  claim if succeeds {
    before = (old self).trucks[truck]
    @trucks == (old @trucks).with_item_at(truck, Truck { ..before, salt: before.salt + grams })
      and identical(self, Storm {
        ..old self,
        trucks: @trucks,
        salt_loaded: old @salt_loaded + grams,
      })
  }

  edit loading = @trucks.get(truck) else fail :unknown_truck
  salt = Grams.of(grams) else fail :bad_weight
  if loading.salt + salt > loading.capacity { fail :overloaded }
  @salt_loaded = Grams.of(@salt_loaded + salt) else fail :too_much_salt
  loading.salt += salt
}

// Sets a lane's weather from now on. `snowfall` is in grams per square meter per hour, where 1,000
// is about a centimeter of fresh snow. `pavement` is in tenths of a degree Celsius.
export fn Storm.set_weather(edit self, id: LaneId, snowfall: Int, pavement: Int) fails Problem {
  claim succeeds == (old @has_lane(id) and 0 <= snowfall <= 60_000 and -1000 <= pavement <= 1000)
  claim if fails { identical(self, old self) }
  claim if succeeds {
    is_lane_set(old self, self, id, Lane { ..old @lane_at(id), snowfall, pavement })
  }

  @check_lane(id)
  rate = Snowfall.of(snowfall) else fail :bad_snowfall
  temperature = Temperature.of(pavement) else fail :bad_temperature
  @roads[id.road].set_weather(id.lane, rate, temperature)
}

// Sets a lane's traffic from now on.
export fn Storm.set_traffic(edit self, id: LaneId, vehicles_per_hour: Int) fails Problem {
  claim succeeds == (old @has_lane(id) and 0 <= vehicles_per_hour <= 6000)
  claim if fails { identical(self, old self) }
  claim if succeeds {
    is_lane_set(old self, self, id, Lane { ..old @lane_at(id), traffic: vehicles_per_hour })
  }

  @check_lane(id)
  traffic = Traffic.of(vehicles_per_hour) else fail :bad_traffic
  @roads[id.road].set_traffic(id.lane, traffic)
}

// Sets how many vehicles drive through a junction's mouth from now on. It starts with none.
export fn Storm.set_junction_traffic(edit self, id: JunctionId, vehicles_per_hour: Int)
    fails Problem {
  claim succeeds == (old @has_junction(id) and 0 <= vehicles_per_hour <= 6000)
  claim if fails { identical(self, old self) }
  claim if succeeds {
    junction = Junction { ..old @junction_at(id), traffic: vehicles_per_hour }
    is_junction_set(old self, self, id, junction, banked: 0)
  }

  side = @check_junction(id)
  traffic = Traffic.of(vehicles_per_hour) else fail :bad_traffic
  @roads[id.road].set_junction_traffic(side, id.junction, traffic)
}

// Makes a pass, which takes no time on the clock. A truck that's short of salt still plows, and
// spreads what it has. If that comes to `wait_from` on each square meter, the lane begins a wait.
export fn Storm.make_pass(edit self, pass: Pass) -> PassReport fails Problem {
  spec id = pass.lane
  claim succeeds
    == old (@has_lane(id)
      and 0 <= pass.truck < @trucks.size
      and 0 <= pass.salt_rate <= 1000
      and 0 <= pass.blade <= 2)
  claim if fails { identical(self, old self) }

  // A blade moves snow next door, and other roads are left alone.
  claim if succeeds {
    before = (old self).roads[id.road]
    after = @roads[id.road]
    match coded_blade(pass.blade) {
      :raised => result.snow_moved == 0
      :left => is_plowed(before, after, id.lane, :left, result.snow_moved)
      :right => is_plowed(before, after, id.lane, :right, result.snow_moved)
    }
  }

  claim @roads.size == old @roads.size
  claim every other in 0..@roads.size {
    other == id.road or identical(@roads[other], (old self).roads[other])
  }

  // A truck spreads what was ordered or else all that it has, so an empty one spreads none.
  claim if succeeds {
    before = (old self).roads[id.road].lanes[id.lane]
    carried = (old self).trucks[pass.truck].salt
    result.salt_spread == min(pass.salt_rate * before.area, carried)
      and @trucks[pass.truck].salt == carried - result.salt_spread
      and @roads[id.road].lanes[id.lane].salt == before.salt + result.salt_spread
  }

  // The other trucks and the clock are left alone, and the report owns up to any shortfall.
  claim if succeeds {
    before = (old self).trucks[pass.truck]
    given = result.salt_spread
    after = Truck { ..before, salt: before.salt - given, spread: before.spread + given }
    @trucks == (old @trucks).with_item_at(pass.truck, after)
      and @minute == old @minute
      and given + result.salt_short == pass.salt_rate * (old @lane_at(id)).area
  }

  // The worked lane keeps its glaze and water, and under a raised blade its snow and ice too. Its
  // wait begins again just when 10 g for each square meter left the truck.
  claim if succeeds {
    before = old @lane_at(id)
    is_raised = coded_blade(pass.blade) == :raised
    worked = if is_raised { before } else { before.scraped() }
    counts = not is_raised or result.salt_spread > 0
    @lane_at(id) == Lane {
      ..worked,
      salt: before.salt + result.salt_spread,
      last_pass: if counts { @minute } else { before.last_pass },
      wait_began: if result.salt_spread >= 10 * before.area { @minute } else { before.wait_began },
    }
  }

  // The next lane gains a ridge, or the shoulder gains snow. No other lane's salt or anything else
  // changes.
  claim if succeeds {
    next = match coded_blade(pass.blade) {
      :raised => id.lane
      :left => id.lane - 1
      :right => id.lane + 1
    }

    has_thrown_aside((old self).roads[id.road], @roads[id.road], id.lane, next, result.snow_moved)
  }

  @check_lane(pass.lane)
  edit truck = @trucks.get(pass.truck) else fail :unknown_truck
  rate = SaltRate.of(pass.salt_rate) else fail :bad_salt_rate
  blade = Blade.from_code(pass.blade) else fail :bad_blade

  edit road = @roads[pass.lane.road]
  snow_moved = match blade {
    :raised => 0
    :left => road.plow(pass.lane.lane, :left)
    :right => road.plow(pass.lane.lane, :right)
  }

  area = road.lanes[pass.lane.lane].area
  wanted = rate * area
  salt_spread = truck.dispense(wanted)
  road.spread(pass.lane.lane, salt_spread)
  if blade != :raised or salt_spread > 0 { road.record_pass(pass.lane.lane, @minute) }
  if salt_spread >= wait_from * area { road.begin_wait(pass.lane.lane, @minute) }
  PassReport { snow_moved, salt_spread, salt_short: wanted - salt_spread }
}

// Pushes a junction's ridge aside onto the shoulder's bank, and returns its weight in grams.
export fn Storm.clear_junction(edit self, id: JunctionId) -> Int fails Problem {
  claim succeeds == old @has_junction(id)
  claim if fails { identical(self, old self) }
  claim if succeeds {
    before = old @junction_at(id)
    result == before.ridge
      and is_junction_set(old self, self, id, Junction { ..before, ridge: 0 }, banked: result)
  }

  side = @check_junction(id)
  @roads[id.road].clear_junction(side, id.junction)
}

// Moves the clock on. One long step gives the same result as many short ones.
export fn Storm.advance(edit self, minutes: Int) fails Problem {
  claim succeeds == (0 <= minutes <= max_minutes - old @minute)
  claim if fails { identical(self, old self) }

  // Each road goes through the minutes one at a time, and no truck changes.
  claim @roads.size == old @roads.size
  claim if succeeds {
    @minute == old @minute + minutes
      and @trucks == old @trucks
      and every at, road in @roads { identical(road, (old @roads)[at].after(minutes, @curve)) }
  }

  // All the snow that was forecast falls, and no more, and the console's settings stay.
  claim if succeeds {
    every at, before in old @roads {
      @roads[at].fallen_sixtieths() == before.fallen_sixtieths() + minutes * before.forecast()
        and has_same_settings(before, @roads[at])
    }
  }

  // A wet lane refreezes only in a minute that it begins colder than its brine's freezing point.
  claim every at, road in @roads {
    refroze_only_once_cold((old @roads)[at], road, minutes, @curve)
  }

  // And in such a minute it does refreeze, so a dispatcher can't get away with too little salt.
  claim if succeeds and minutes == 1 {
    every at, road in @roads {
      refroze_wherever_cold((old @roads)[at].lanes, road.lanes, @curve)
    }
  }

  if not 0 <= minutes <= max_minutes - @minute { fail :bad_minutes }
  for edit road in @roads { road.advance(minutes, @curve) }
  @minute += minutes
}

// However a stretch of time is cut into steps, the exercise ends up just the same.
pub proof fn two_steps_equal_one(storm: Storm, first: Minutes, second: Minutes) {
  require storm.minute + first + second <= max_minutes
  claim identical(storm.advanced(first).advanced(second), storm.advanced(first + second))

  prove every road in storm.roads {
    identical(
      road.after(first, storm.curve).after(second, storm.curve),
      road.after(first + second, storm.curve),
    )
  } by {
    minutes_add_up(road, first, second, storm.curve)
  }
}

// Returns the minutes since the exercise began.
export fn Storm.clock(self) -> Int {
  claim result == @minute

  @minute
}

export fn Storm.lane(self, id: LaneId) -> LaneReport fails Problem {
  claim succeeds == @has_lane(id)
  claim if succeeds {
    lane = @lane_at(id)
    result == LaneReport {
      surface: lane.named_surface(),
      area_m2: lane.area,
      pavement: lane.pavement,
      freezing_point: result.freezing_point,
      snow: lane.snow,
      ridge: lane.ridge,
      packed: lane.packed,
      glaze: lane.glaze,
      water: lane.water,
      salt: lane.salt,
    }
  }

  // The freezing point is the supplied table's, for the brine in the same report.
  claim if succeeds {
    every temperature: Int {
      (temperature < result.freezing_point)
        == @curve.is_colder(temperature, result.salt, result.water)
    }
  }

  // Whatever table was supplied, nothing freezes above +1.0 °C, and plain water does below -1.0.
  claim if succeeds {
    result.freezing_point <= 10 and if result.salt == 0 { result.freezing_point >= -10 }
  }

  // Water that would make a lane wet never passes for dry, however much of it is ice.
  claim if succeeds and result.water + result.glaze + result.packed >= 50 * result.area_m2 {
    result.surface != :dry
  }

  // Nor does ice of either kind, or a fall of snow however much of it has been packed or plowed.
  claim if succeeds {
    ice = result.packed + result.glaze
    if ice >= 50 * result.area_m2 or result.snow + result.ridge + ice >= 250 * result.area_m2 {
      result.surface != :dry
    }
  }

  @check_lane(id)
  lane = @roads[id.road].lanes[id.lane]
  LaneReport {
    surface: lane.surface(),
    area_m2: lane.area,
    pavement: lane.pavement,
    freezing_point: @curve.freezing_point(lane.salt, lane.water),
    snow: lane.snow,
    ridge: lane.ridge,
    packed: lane.packed,
    glaze: lane.glaze,
    water: lane.water,
    salt: lane.salt,
  }
}

export fn Storm.junction(self, id: JunctionId) -> JunctionReport fails Problem {
  claim succeeds == @has_junction(id)
  claim if succeeds {
    result.width_m == @junction_at(id).width and result.ridge == @junction_at(id).ridge
  }

  side = @check_junction(id)
  junction = @roads[id.road].shoulder(side).junctions[id.junction]
  JunctionReport { width_m: junction.width, ridge: junction.ridge }
}

export fn Storm.road(self, id: Int) -> RoadReport fails Problem {
  claim succeeds == (0 <= id < @roads.size)
  claim if succeeds {
    road = @roads[id]
    result.fallen == road.fallen
      and result.on_lanes == road.lanes.sum(lane => lane.held())
      and result.left_bank == road.left.bank
      and result.right_bank == road.right.bank
      and result.runoff == road.runoff
      and result.salt_spread == road.salt_spread
      and result.salt_lost == road.salt_spread - road.lanes.sum(lane => lane.salt)
  }

  // No snow is lost, so this leaves just what's across the junctions.
  claim if succeeds {
    result.fallen
      == result.on_lanes
        + result.across_junctions
        + result.left_bank
        + result.right_bank
        + result.runoff
  }

  road = @roads.get(id) else fail :unknown_road
  RoadReport {
    fallen: road.fallen,
    on_lanes: road.lanes.sum(
      lane => lane.snow + lane.ridge + lane.packed + lane.glaze + lane.water
    ),
    across_junctions: road.left.ridges() + road.right.ridges(),
    left_bank: road.left.bank,
    right_bank: road.right.bank,
    runoff: road.runoff,
    salt_spread: road.salt_spread,
    salt_lost: road.salt_lost,
  }
}

export fn Storm.truck(self, id: Int) -> Truck fails Problem {
  claim succeeds == (0 <= id < @trucks.size)
  claim if succeeds { result == @trucks[id] }

  @trucks.get(id) else fail :unknown_truck
}

// Returns the lanes that are due a pass or too cold for salt, by road and then from left to right.
// A lane that was salted less than `wait_minutes` ago isn't due more salt, unless it's at least
// `wait_margin` below its freezing point, or is icy with too little water to be wet.
export fn Storm.warnings(self) -> List<Warning> {
  claim every id: LaneId {
    every reason: Reason {
      result.any(warning => warning.lane == id and warning.reason == reason)
        == @is_warned(id, reason)
    }
  }

  claim every warning in result {
    @has_lane(warning.lane) and warning.last_pass == @lane_at(warning.lane).last_pass
  }

  // They're in order, so no lane has two.
  claim every at in 1..result.size { is_lane_before(result[at - 1].lane, result[at].lane) }

  var warnings = List<Warning>()
  for road in 0..@roads.size {
    for at, lane in @roads[road].lanes {
      invariant every id: LaneId {
        every reason: Reason {
          warnings.any(warning => warning.lane == id and warning.reason == reason)
            == ((id.road, id.lane) < (road, at) and @is_warned(id, reason))
        }
      }

      reason = reason_to_warn(lane, @curve, @minute) else continue
      warnings.push(Warning { lane: LaneId { road, lane: at }, reason, last_pass: lane.last_pass })
    }
  }

  warnings
}

// Returns the junctions that a ridge is blocking, by road, with the left side's first.
export fn Storm.blocked_junctions(self) -> List<JunctionId> {
  claim every id: JunctionId { result.has(id) == @has_blocked(id) }
  claim are_junctions_in_order(result)

  var blocked = List<JunctionId>()
  for road in 0..@roads.size {
    invariant every id: JunctionId { blocked.has(id) == (id.road < road and @has_blocked(id)) }

    blocked.append(@blocked_beside(road, :left))
    blocked.append(@blocked_beside(road, :right))
  }

  blocked
}

fn Storm.blocked_beside(self, road: Size, side: LeftOrRight) -> List<JunctionId> {
  proved require road < @roads.size
  claim every id: JunctionId {
    result.has(id) == (id.road == road and id.side == Int(side) and @has_blocked(id))
  }

  claim are_junctions_in_order(result)

  var blocked = List<JunctionId>()
  for at, junction in @roads[road].shoulder(side).junctions {
    invariant every id: JunctionId {
      blocked.has(id)
        == (id.road == road and id.side == Int(side) and id.junction < at and @has_blocked(id))
    }

    if is_blocked(junction) {
      blocked.push(JunctionId { road, side: Int(side), junction: at })
    }
  }

  blocked
}

fn Storm.check_lane(self, id: LaneId) fails Problem {
  claim succeeds == @has_lane(id)

  road = @roads.get(id.road) else fail :unknown_road
  if not 0 <= id.lane < road.lanes.size { fail :unknown_lane }
}

// Returns the side that the junction is on.
fn Storm.check_junction(self, id: JunctionId) -> LeftOrRight fails Problem {
  claim succeeds == @has_junction(id)
  claim if succeeds { result == coded_side(id.side) }

  road = @roads.get(id.road) else fail :unknown_road
  side = Side.from_code(id.side) else fail :bad_side
  if not 0 <= id.junction < road.shoulder(side).junctions.size { fail :unknown_junction }
  side
}
