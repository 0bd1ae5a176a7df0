// A stretch of road. Nothing moves from one road to another, so each keeps its own books.

import ./brine { Curve }
import ./lane { Lane, Remainders, max_fall }
import ./shoulder { Junction, LeftOrRight, Shoulder }
import ./units {
  Grams, Meters, Minutes, Snowfall, Temperature, Traffic, WidthCm, max_grams, max_lanes,
}

// The most snow that can land on one road in a minute.
pub const max_road_fall = max_lanes * max_fall

pub type Road {
  pub readonly lanes: List<Lane>,  // These go from left to right.
  pub readonly left: Shoulder,
  pub readonly right: Shoulder,
  pub readonly fallen: Grams = 0,
  pub readonly runoff: Grams = 0,
  pub readonly salt_spread: Grams = 0,
  pub readonly salt_lost: Grams = 0,
}
  claim 1 <= @lanes.size <= max_lanes

  // No snow is lost.
  claim @fallen == @lanes.sum(lane => lane.held()) + @left.held() + @right.held() + @runoff

  // Nor is any salt.
  claim @salt_spread == @lanes.sum(lane => lane.salt) + @salt_lost

// What lies at one place across the road. The left shoulder is at -1, and the right one comes after
// the last lane.
spec fn Road.held_at(self, place: Int) -> Int {
  if place < 0 {
    @left.held()
  } else if place < @lanes.size {
    @lanes[place].held()
  } else {
    @right.held()
  }
}

// Whether `moved` grams went from the lane `at` to the next place on `side`, leaving no loose snow
// behind, while every other place kept what it had.
pub spec fn is_plowed(before: Road, after: Road, at: Int, side: LeftOrRight, moved: Int) -> Bool {
  next = if side == :left { at - 1 } else { at + 1 }
  0 <= at < after.lanes.size
    and after.lanes.size == before.lanes.size
    and after.lanes[at].snow == 0
    and after.lanes[at].ridge == 0
    and every place in -1..=after.lanes.size {
      change = if place == at { -moved } else if place == next { moved } else { 0 }
      after.held_at(place) == before.held_at(place) + change
    }
}

// Whether the place `next` has received `moved` grams from the blade on lane `at`, and all else
// beyond that lane is as it was.
pub spec fn has_thrown_aside(before: Road, after: Road, at: Int, next: Int, moved: Int) -> Bool {
  after.left.has_received(before.left, if next < 0 { moved } else { 0 })
    and after.right.has_received(before.right, if next >= before.lanes.size { moved } else { 0 })
    and after.fallen == before.fallen
    and after.runoff == before.runoff
    and after.salt_lost == before.salt_lost
    and after.lanes.size == before.lanes.size
    and every other, lane in before.lanes {
      now = after.lanes[other]
      other == at
        or (now.ridge == lane.ridge + (if other == next { moved } else { 0 })
          and now == Lane { ..lane, ridge: now.ridge })
    }
}

// Whether each lane that gained glaze began colder than the freezing point of its brine.
spec fn refroze_only_where_cold(before: [Lane], after: [Lane], curve: Curve) -> Bool {
  after.size == before.size
    and every at, lane in before { after[at].glaze <= lane.glaze or lane.is_freezing(curve) }
}

// Whether each lane that began with water, and colder than its freezing point, gained glaze.
pub spec fn refroze_wherever_cold(before: [Lane], after: [Lane], curve: Curve) -> Bool {
  after.size == before.size and every at, lane in before {
    if lane.water > 0 and lane.is_freezing(curve) { after[at].glaze > lane.glaze }
  }
}

pub spec fn has_same_glaze(before: [Lane], after: [Lane]) -> Bool {
  after.size == before.size and every at, lane in before { after[at].glaze == lane.glaze }
}

// Whether all that the console has set or ordered is as it was, down to each lane's last pass and
// wait.
pub spec fn has_same_settings(before: Road, after: Road) -> Bool {
  after.left.has_same_junctions(before.left)
    and after.right.has_same_junctions(before.right)
    and after.salt_spread == before.salt_spread
    and after.lanes.size == before.lanes.size
    and every at, lane in before.lanes { after.lanes[at].has_same_settings(lane) }
}

// The sixtieths of a gram that have fallen, with those that don't yet make a whole gram on a lane.
pub spec fn Road.fallen_sixtieths(self) -> Int { 60 * @fallen + @lanes.sum(lane => lane.flakes) }

// The grams that are forecast to fall in an hour, and so the sixtieths of a gram in a minute.
pub spec fn Road.forecast(self) -> Int { @lanes.sum(lane => lane.snowfall * lane.area) }

// Whether the road has these measurements, and nothing has happened to it yet.
pub spec fn Road.is_new(self, length_m: Int, widths_cm: [Int]) -> Bool {
  @fallen == 0
    and @salt_spread == 0
    and @left.length == length_m
    and @left.junctions.is_empty()
    and @right.length == length_m
    and @right.junctions.is_empty()
    and @lanes.size == widths_cm.size
    and every at, lane in @lanes {
      lane.area == length_m * widths_cm[at] / 100
        and lane is Lane { snowfall: 0, pavement: 0, traffic: 0, last_pass: none, flakes: 0, .. }
        and lane.wait_began is none
        and lane.remainders == Remainders {}
    }
}

// Whether the lane `at` is now `lane`, and nothing else changed.
pub spec fn only_lane_changed(before: Road, after: Road, at: Int, lane: Lane) -> Bool {
  0 <= at < before.lanes.size
    and after.lanes == before.lanes.with_item_at(at, lane)
    and after.left == before.left
    and after.right == before.right
    and has_same_totals(before, after)
}

// Whether the shoulder on `side` now has this bank and these junctions, and nothing else changed.
pub spec fn only_shoulder_changed(
  before: Road,
  after: Road,
  side: LeftOrRight,
  bank: Int,
  junctions: [Junction],
) -> Bool {
  changed = after.shoulder(side)
  changed.bank == bank
    and changed.junctions == junctions
    and changed.length == before.shoulder(side).length
    and (if side == :left { after.right == before.right } else { after.left == before.left })
    and after.lanes == before.lanes
    and has_same_totals(before, after)
}

spec fn has_same_totals(before: Road, after: Road) -> Bool {
  after.fallen == before.fallen
    and after.runoff == before.runoff
    and after.salt_spread == before.salt_spread
    and after.salt_lost == before.salt_lost
}

pub fn Road.new(length: Meters, widths: [WidthCm]) -> Road {
  proved require 1 <= widths.size <= max_lanes
  claim result.fallen == 0 and result.salt_spread == 0

  lanes = widths.map(width => Lane { area: length * width / 100 })
  Road { lanes, left: Shoulder(length), right: Shoulder(length) }
}

pub fn Road.shoulder(self, side: LeftOrRight) -> read Shoulder {
  claim identical(result, match side {
    :left => @left
    :right => @right
    :left_out => never
  })

  if side == :left { @left } else { @right }
}

// Returns false, and adds nothing, if that side has no room for it.
pub fn Road.add_junction(edit self, side: LeftOrRight, width: Meters) -> Bool {
  claim result or identical(self, old self)

  if side == :left { @left.add_junction(width) } else { @right.add_junction(width) }
}

pub fn Road.set_weather(edit self, at: Size, snowfall: Snowfall, pavement: Temperature) {
  proved require at < @lanes.size

  @lanes[at].snowfall = snowfall
  @lanes[at].pavement = pavement
}

pub fn Road.set_traffic(edit self, at: Size, traffic: Traffic) {
  proved require at < @lanes.size

  @lanes[at].traffic = traffic
}

pub fn Road.set_junction_traffic(edit self, side: LeftOrRight, at: Size, traffic: Traffic) {
  proved require at < @shoulder(side).junctions.size

  if side == :left { @left.set_traffic(at, traffic) } else { @right.set_traffic(at, traffic) }
}

// Pushes a lane's snow to one side, and returns its weight. On a lane, it lands as a ridge.
pub fn Road.plow(edit self, at: Size, side: LeftOrRight) -> Grams {
  proved require at < @lanes.size
  claim is_plowed(old self, self, at, side, result)

  moved = @lanes[at].scrape()
  match side {
    :left if at == 0 => @left.receive(moved)
    :left => @lanes[at - 1].ridge += moved
    :right if at == @lanes.size - 1 => @right.receive(moved)
    :right => @lanes[at + 1].ridge += moved
    :left_out => never
  }

  moved
}

pub fn Road.spread(edit self, at: Size, salt: Grams) {
  proved require at < @lanes.size and @salt_spread + salt <= max_grams
  claim @salt_spread == old @salt_spread + salt

  @lanes[at].salt += salt
  @salt_spread += salt
}

pub fn Road.record_pass(edit self, at: Size, minute: Minutes) {
  proved require at < @lanes.size

  @lanes[at].last_pass = minute
}

pub fn Road.begin_wait(edit self, at: Size, minute: Minutes) {
  proved require at < @lanes.size

  @lanes[at].wait_began = minute
}

pub fn Road.clear_junction(edit self, side: LeftOrRight, at: Size) -> Grams {
  proved require at < @shoulder(side).junctions.size

  if side == :left { @left.clear_junction(at) } else { @right.clear_junction(at) }
}

// The road after this many steps of one minute.
pub spec fn Road.after(self, minutes: Int, curve: Curve) -> Road {
  if minutes <= 0 { return self }
  @after(minutes - 1, curve).next_minute(curve)
}

pub proof fn minutes_add_up(road: Road, first: Int, second: Int, curve: Curve) {
  require first >= 0 and second >= 0
  claim identical(road.after(first, curve).after(second, curve), road.after(first + second, curve))
}

// Whether the lane `at` is colder than its brine's freezing point as any of the next `minutes`
// minutes begins.
pub spec fn Road.turns_cold(self, at: Int, minutes: Int, curve: Curve) -> Bool {
  any done in 0..minutes {
    @after(done, curve).lanes.get(at) is some(lane) and lane.is_freezing(curve)
  }
}

// Whether each lane that gained glaze in a step began one of its minutes colder than its brine's
// freezing point.
pub spec fn refroze_only_once_cold(before: Road, after: Road, minutes: Int, curve: Curve) -> Bool {
  after.lanes.size == before.lanes.size and every at, lane in before.lanes {
    after.lanes[at].glaze <= lane.glaze or before.turns_cold(at, minutes, curve)
  }
}

// Claims can't call a method that edits, so they run a minute through this. Its `if` is always true
// within an exercise's 366 days.
fn Road.next_minute(self, curve: Curve) -> Road {
  var next = copy self
  if @fallen + max_road_fall <= max_grams { next.run_minute(curve) }
  next
}

pub fn Road.advance(edit self, minutes: Minutes, curve: Curve) {
  proved require @fallen + minutes * max_road_fall <= max_grams
  claim identical(self, (old self).after(minutes, curve))
  claim has_same_settings(old self, self)
  claim @fallen_sixtieths() == old (@fallen_sixtieths() + minutes * @forecast())
  claim @fallen <= old @fallen + minutes * max_road_fall
  claim refroze_only_once_cold(old self, self, minutes, curve)
  claim if minutes == 1 { refroze_wherever_cold(old @lanes, @lanes, curve) }

  for done in 0..minutes {
    invariant @fallen <= old @fallen + done * max_road_fall

    // Each minute starts from where that many one-minute steps would have left the road.
    invariant identical(self, (old self).after(done, curve))

    @run_minute(curve)
  }
}

fn Road.run_minute(edit self, curve: Curve) {
  proved require @fallen + max_road_fall <= max_grams
  claim @fallen <= old @fallen + max_road_fall
  claim has_same_settings(old self, self) and @forecast() == old @forecast()
  claim @fallen_sixtieths() == old (@fallen_sixtieths() + @forecast())
  claim refroze_only_where_cold(old @lanes, @lanes, curve)
  claim refroze_wherever_cold(old @lanes, @lanes, curve)

  for at in 0..@lanes.size {
    invariant @fallen <= old @fallen + at * max_fall

    // Each lane that has had its turn has caught just its own forecast.
    invariant @fallen_sixtieths()
      == old @fallen_sixtieths() + (old @lanes)[..at].sum(lane => lane.snowfall * lane.area)

    // A lane is untouched until its turn, so it's judged as it was when the minute began.
    invariant every later in at..@lanes.size { identical(@lanes[later], (old @lanes)[later]) }

    // Those that have had their turn froze only if they began the minute cold.
    invariant refroze_only_where_cold(old @lanes, @lanes, curve)

    // And each of them that began it wet and cold has frozen.
    invariant refroze_wherever_cold((old @lanes)[..at], @lanes[..at], curve)

    // The books balance after each lane, and not only at the end.
    invariant @fallen == @lanes.sum(lane => lane.held()) + @left.held() + @right.held() + @runoff

    // So do the salt's.
    invariant @salt_spread == @lanes.sum(lane => lane.salt) + @salt_lost

    // This comes first, so that it goes by the brine that the console last saw.
    @lanes[at].melt_or_freeze(curve)
    @fallen += @lanes[at].catch_snow()
    drained = @lanes[at].drain()
    @runoff += drained.water
    @salt_lost += drained.salt
  }

  @carry_traffic()
}

fn Road.carry_traffic(edit self) {
  claim has_same_glaze(old @lanes, @lanes)
  claim has_same_settings(old self, self) and @forecast() == old @forecast()
  claim @fallen_sixtieths() == old @fallen_sixtieths()

  // What's thrown to the right lands after that lane's turn, as what's thrown to the left does.
  // Otherwise it would be driven over twice in a minute, and snow would creep to the right.
  var airborne: Grams = 0
  for at in 0..@lanes.size {
    invariant @fallen
      == @lanes.sum(lane => lane.held()) + @left.held() + @right.held() + @runoff + airborne
    invariant @salt_spread == @lanes.sum(lane => lane.salt) + @salt_lost

    thrown = @lanes[at].carry_traffic()
    if at == 0 { @left.catch_splash(thrown) } else { @lanes[at - 1].snow += thrown }
    @lanes[at].snow += airborne
    airborne = thrown
  }

  @right.catch_splash(airborne)
  @lanes[0].snow += @left.carry_traffic()
  @lanes[@lanes.size - 1].snow += @right.carry_traffic()
}
