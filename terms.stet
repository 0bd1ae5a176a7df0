// The terms that the claims on a console's calls use. None of this is in the built library.

part of plow

spec fn Storm.has_lane(self, id: LaneId) -> Bool {
  0 <= id.road < @roads.size and 0 <= id.lane < @roads[id.road].lanes.size
}

spec fn Storm.has_shoulder(self, road: Int, side: Int) -> Bool {
  0 <= road < @roads.size and 1 <= side <= 2
}

spec fn Storm.has_junction(self, id: JunctionId) -> Bool {
  @has_shoulder(id.road, id.side)
    and 0 <= id.junction < @shoulder_at(id.road, id.side).junctions.size
}

spec fn Storm.lane_at(self, id: LaneId) -> Lane {
  require @has_lane(id)

  @roads[id.road].lanes[id.lane]
}

spec fn Storm.shoulder_at(self, road: Int, side: Int) -> Shoulder {
  require @has_shoulder(road, side)

  @roads[road].shoulder(coded_side(side))
}

spec fn Storm.junction_at(self, id: JunctionId) -> Junction {
  require @has_junction(id)

  @shoulder_at(id.road, id.side).junctions[id.junction]
}

// What a good code stands for. These write out the header's constants, and don't call `from_code`.
spec fn coded_side(code: Int) -> LeftOrRight {
  if code == 1 { :left } else { :right }
}

spec fn coded_blade(code: Int) -> Blade {
  if code == 0 { :raised } else if code == 1 { :left } else { :right }
}

// Whether the trucks, the clock and every road but this one are as they were.
spec fn only_road_changed(before: Storm, after: Storm, road: Int) -> Bool {
  after.trucks == before.trucks
    and after.minute == before.minute
    and after.roads.size == before.roads.size
    and every other in 0..after.roads.size {
      other == road or identical(after.roads[other], before.roads[other])
    }
}

// Whether `lane` has taken the place of the one at `id`, and nothing else changed.
spec fn is_lane_set(before: Storm, after: Storm, id: LaneId, lane: Lane) -> Bool {
  before.has_lane(id)
    and only_road_changed(before, after, id.road)
    and only_lane_changed(before.roads[id.road], after.roads[id.road], id.lane, lane)
}

// Whether `junction` has taken the place of the one at `id`, the bank beside it has gained
// `banked`, and nothing else changed.
spec fn is_junction_set(
  before: Storm,
  after: Storm,
  id: JunctionId,
  junction: Junction,
  banked: Int,
) -> Bool {
  if not before.has_junction(id) { return false }

  shoulder = before.shoulder_at(id.road, id.side)
  junctions = shoulder.junctions.with_item_at(id.junction, junction)
  only_road_changed(before, after, id.road)
    and only_shoulder_changed(
      before.roads[id.road],
      after.roads[id.road],
      coded_side(id.side),
      shoulder.bank + banked,
      junctions,
    )
}

// Claims can't call a method that edits, so they call `advance` through this.
fn Storm.advanced(self, minutes: Int) -> Storm fails Problem {
  var later = copy self
  later.advance(minutes)
  later
}

// Whether the lane exists, and should be warned of for this reason now.
spec fn Storm.is_warned(self, id: LaneId, reason: Reason) -> Bool {
  @has_lane(id) and due_reason(@lane_at(id), @curve, @minute) == reason
}

// This doesn't call `is_blocked` or name its constant, so a slip in either breaks the claims.
spec fn Storm.has_blocked(self, id: JunctionId) -> Bool {
  @has_junction(id) and @junction_at(id).ridge >= 5000 * @junction_at(id).width
}

// Lanes are listed by road, and then from left to right.
spec fn is_lane_before(a: LaneId, b: LaneId) -> Bool { (a.road, a.lane) < (b.road, b.lane) }

// Junctions are listed by road, then left before right, and then by number.
spec fn is_junction_before(a: JunctionId, b: JunctionId) -> Bool {
  (a.road, a.side, a.junction) < (b.road, b.side, b.junction)
}

// Whether they're in that order, with none twice.
spec fn are_junctions_in_order(ids: [JunctionId]) -> Bool {
  every at in 1..ids.size { is_junction_before(ids[at - 1], ids[at]) }
}
