// When a lane is warned of and why, and when a junction is blocked.

import ./brine { Curve }
import ./lane { Lane, Surface, icy_from, snowy_from, wet_from }
import ./shoulder { Junction }
import ./units { Minutes }

// The grams of loose snow and ridge together on each square meter that call for a plow, which is
// about 2.5 cm.
export const deep_from = 2_500

// The grams across each meter of a junction's mouth that block it.
export const blocked_from = 5_000

// How far above its brine's freezing point a lane has to be, in tenths of a degree, if it has
// `wet_from` of water. Salt isn't advised on pavement that's less than this above the table's last
// row.
export const safe_margin = 10

// The grams of salt on each square meter that one pass has to spread to begin a wait, and the
// minutes that the salt is then given to work.
export const wait_from = 10
export const wait_minutes = 20

// How far below its brine's freezing point a lane in a wait has to be to count as freezing, in
// tenths of a degree. Brine that's melting ice stays right at that point, and rounding to whole
// grams can move it by a tenth.
export const wait_margin = 2

// Why a lane is warned of. A lane has one reason at most, and `ridge` and then `deep_snow` come
// before any other. Ice or weak brine otherwise gives the first of these that fits:
// - `too_cold`, where salt can't work. It's the only reason that doesn't call for a pass.
// - `loose_snow`, with at least `snowy_from` of loose snow and ridge together.
// - `refrozen`, then `packed_ice`, and then `weak_brine`.
//
// Consoles rely on the codes, so a new reason goes at the end.
pub table Reason | advice: Str {
  ridge          | "a ridge lies in the lane, so plow it"
  deep_snow      | "the snow is deep, so plow it"
  refrozen       | "meltwater has refrozen, so salt it"
  packed_ice     | "snow is packed to ice, so salt it and then plow"
  weak_brine     | "the water on it is close to freezing, so salt it"
  too_cold       | "it's too cold for salt, so warn drivers of ice"
  loose_snow     | "loose snow lies on it, so plow it and then salt it"
}

// Returns a sentence to show the dispatcher.
export fn Reason.describe(self) -> Str { @advice }

// Returns why a lane is warned of at the minute `now`, if it is.
pub fn reason_to_warn(lane: Lane, curve: Curve, now: Minutes) -> Reason? {
  claim result == due_reason(lane, curve, now)

  // The other claims are what drivers and dispatchers count on, in case that rule has a slip.
  // First, the worst lanes have a warning even in a wait.
  claim if lane.ridge >= 250 * lane.area or lane.snow + lane.ridge >= 2500 * lane.area {
    result is some(:ridge | :deep_snow)
  }

  claim if lane.water < 50 * lane.area <= lane.packed + lane.glaze { result is not none }
  claim if lane.water + lane.glaze >= 50 * lane.area and is_well_below_freezing(lane, curve) {
    result is not none
  }

  // Outside a wait, so does any lane with ice or weak brine. A bare lane never does.
  claim if not is_in_wait(lane, now) and (has_ice(lane) or has_weak_brine(lane, curve)) {
    result is not none
  }

  claim if lane.held() == 0 { result is none }

  // A wait can only take a warning away, and never one for a ridge, deep snow or cold.
  spec usual = usual_reason(lane, curve)
  claim if result != usual {
    is_in_wait(lane, now) and result is none and usual is not some(:ridge | :deep_snow | :too_cold)
  }

  // Salt is only advised where it can work, and after a blade has taken any loose snow.
  claim if result is some(reason) and reason.advice.contains("salt it") {
    not is_too_cold_for_salt(lane, curve)
      and (lane.snow + lane.ridge < 250 * lane.area
        or reason.advice.contains("plow it and then salt it"))
  }

  // What a warning says is true of its lane, and so is any surface that its advice names.
  claim if result is some(reason) { fits_lane(reason, lane, curve) }
  claim if result is some(reason) {
    every named: Surface {
      named == lane.surface() or not reason.advice.contains(named.name)
    }
  }

  if lane.ridge >= snowy_from * lane.area { return :ridge }
  if lane.snow + lane.ridge >= deep_from * lane.area { return :deep_snow }

  reason = try reason_for_salt(lane, curve)
  if lane.pavement - curve.lowest_point() < safe_margin { return :too_cold }

  is_salt_fresh = lane.wait_began is some(began) and now - began < wait_minutes
  if is_salt_fresh and not cannot_wait(lane, curve) { return none }
  if lane.snow + lane.ridge >= snowy_from * lane.area { :loose_snow } else { reason }
}

// Whether the lane is still freezing, or has ice and too little water to be wet. Such a lane
// always has a warning, even in a wait.
fn cannot_wait(lane: Lane, curve: Curve) -> Bool {
  least = wet_from * lane.area
  if not lane.has_brine() and lane.packed + lane.glaze >= least { return true }
  lane.water + lane.glaze >= least
    and curve.freezing_point(lane.salt, lane.water) - lane.pavement >= wait_margin
}

// Returns why a lane needs salt, whether or not salt would work there.
fn reason_for_salt(lane: Lane, curve: Curve) -> Reason? {
  surface = lane.surface()
  if surface == :glazed { return :refrozen }
  if surface == :packed { return :packed_ice }

  margin = lane.pavement - curve.freezing_point(lane.salt, lane.water)
  if lane.has_brine() and margin < safe_margin { :weak_brine } else { none }
}

pub fn is_blocked(junction: Junction) -> Bool { junction.ridge >= blocked_from * junction.width }

// The rest of this file is terms for claims, and isn't in the built library.

// The reason by the rules in README.md, with their numbers written out and none of the code's
// helpers.
pub spec fn due_reason(lane: Lane, curve: Curve, now: Int) -> Reason? {
  usual = usual_reason(lane, curve)
  is_for_salt = usual is some(:refrozen | :packed_ice | :weak_brine | :loose_snow)
  is_promised = (lane.water + lane.glaze >= 50 * lane.area and is_well_below_freezing(lane, curve))
    or lane.water < 50 * lane.area <= lane.packed + lane.glaze
  if is_for_salt and is_in_wait(lane, now) and not is_promised { none } else { usual }
}

spec fn is_in_wait(lane: Lane, now: Int) -> Bool {
  lane.wait_began is some(began) and now < began + 20
}

// Whether the pavement is at least 0.2 °C below the freezing point in the lane's report.
// `is_colder` takes a whole tenth of a degree below that point, so adding one tenth here asks for
// two.
spec fn is_well_below_freezing(lane: Lane, curve: Curve) -> Bool {
  curve.is_colder(lane.pavement + 1, lane.salt, lane.water)
}

// The reason that a lane would have if there were no waits.
spec fn usual_reason(lane: Lane, curve: Curve) -> Reason? {
  if lane.ridge >= 250 * lane.area { return :ridge }
  if lane.snow + lane.ridge >= 2500 * lane.area { return :deep_snow }
  if lane.named_surface() is not (:glazed | :packed) and not has_weak_brine(lane, curve) {
    return none
  }

  if is_too_cold_for_salt(lane, curve) { return :too_cold }
  if lane.snow + lane.ridge >= 250 * lane.area { return :loose_snow }
  if lane.named_surface() == :glazed { return :refrozen }
  if lane.named_surface() == :packed { :packed_ice } else { :weak_brine }
}

// Dry salt freezes as the table's last row does.
spec fn is_too_cold_for_salt(lane: Lane, curve: Curve) -> Bool {
  curve.is_colder(lane.pavement - 10, salt: 1, water: 0)
}

spec fn has_weak_brine(lane: Lane, curve: Curve) -> Bool {
  lane.water >= 50 * lane.area and curve.is_colder(lane.pavement - 10, lane.salt, lane.water)
}

// Whether the lane has thick ice, or isn't wet but would be if its ice melted.
spec fn has_ice(lane: Lane) -> Bool {
  ice = lane.packed + lane.glaze
  ice >= 100 * lane.area or lane.water < 50 * lane.area <= lane.water + ice
}

// Whether the lane has what the reason speaks of.
spec fn fits_lane(reason: Reason, lane: Lane, curve: Curve) -> Bool {
  match reason {
    :ridge => lane.ridge >= 250 * lane.area
    :deep_snow => lane.snow + lane.ridge >= 2500 * lane.area
    :refrozen => lane.glaze > 0
    :packed_ice => lane.packed > 0
    :weak_brine => has_weak_brine(lane, curve) and not has_ice(lane)
    :too_cold => is_too_cold_for_salt(lane, curve)
    :loose_snow => lane.snow + lane.ridge >= 250 * lane.area
  }
}
