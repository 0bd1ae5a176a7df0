import ./brine { FreezingPoint }

// Salt works on this table down to -19.0 °C.
fn curve() -> Curve {
  Curve([
    FreezingPoint { strength: 0, temperature: 0 },
    FreezingPoint { strength: 200, temperature: -200 },
  ])
}

fn reason(lane: Lane) -> Reason? { reason_to_warn(lane, curve(), now: 0) }

test reason {
  Lane { area: 10 }                                         => none
  Lane { area: 10, glaze: 1000, packed: 1000, ridge: 2500, snow: 25_000 } => some(:ridge)
  Lane { area: 10, glaze: 1000, packed: 1000, ridge: 2499, snow: 25_000 } => some(:deep_snow)
  Lane { area: 10, glaze: 1000, packed: 1000, ridge: 2499, snow: 22_500 } => some(:loose_snow)
  Lane { area: 10, glaze: 1000, packed: 1000, ridge: 2499 } => some(:refrozen)
  Lane { area: 10, glaze: 1000, packed: 1000, ridge: 2499, snow: 22_501 } => some(:deep_snow)
  Lane { area: 10, ridge: 2499, snow: 24_999 }              => some(:deep_snow)
  Lane { area: 10, ridge: 1, snow: 24_999 }                 => some(:deep_snow)
  Lane { area: 10, glaze: 500, ridge: 2500 }                => some(:ridge)
  Lane { area: 10, glaze: 500, snow: 25_000 }               => some(:deep_snow)
  Lane { area: 10, glaze: 999, packed: 1, ridge: 2499, snow: 22_500 } => some(:loose_snow)
  Lane { area: 10, glaze: 999, packed: 1, ridge: 2499 }     => some(:refrozen)
  Lane { area: 10, glaze: 999, ridge: 2499, snow: 22_500 }  => some(:loose_snow)
  Lane { area: 10, glaze: 999, ridge: 2499 }                => some(:refrozen)
  Lane { area: 10, glaze: 499, packed: 501, ridge: 2499, snow: 22_500 } => some(:loose_snow)
  Lane { area: 10, glaze: 499, packed: 501, ridge: 2499 }   => some(:packed_ice)
  Lane { area: 10, glaze: 499, packed: 500, ridge: 2499, snow: 22_500 } => some(:loose_snow)
  Lane { area: 10, glaze: 499, packed: 500, ridge: 2499 }   => some(:packed_ice)
  Lane { area: 10, glaze: 499, packed: 1 }                  => some(:packed_ice)
  Lane { area: 10, packed: 499, ridge: 2499, snow: 22_500 } => none
  Lane { area: 10, glaze: 499, packed: 501, water: 500, pavement: 10 } => some(:packed_ice)
  Lane { area: 10, glaze: 499, packed: 500, water: 500, pavement: 10 } => none
  Lane { area: 10, glaze: 999, water: 500, pavement: 10 }   => none
  Lane { area: 10, water: 500, pavement: 9 }                => some(:weak_brine)
  Lane { area: 10, water: 500, pavement: 10 }               => none
  Lane { area: 10, water: 499, pavement: -50 }              => none
  Lane { area: 10, water: 500, snow: 24_999, pavement: 9 }  => some(:loose_snow)
  Lane { area: 10, water: 500, snow: 2499, pavement: 9 }    => some(:weak_brine)
  Lane { area: 10, water: 500, snow: 24_999, pavement: 10 } => none
  Lane { area: 10, water: 499, snow: 24_999, pavement: -50 } => none
  Lane { area: 10, water: 500, snow: 25_000, pavement: -50 } => some(:deep_snow)
  Lane { area: 10, water: 500, glaze: 1000, pavement: -50 } => some(:refrozen)
  Lane { area: 10, water: 500, packed: 1000, pavement: -50 } => some(:packed_ice)
}

test "loose_snow takes the place of each reason to salt, from 250 g of snow and ridge together" {
  (lane, usual) = each(
    (Lane { area: 10, glaze: 500 }, Reason.refrozen),
    (Lane { area: 10, packed: 500 }, Reason.packed_ice),
    (Lane { area: 10, water: 500 }, Reason.weak_brine),
  )

  ridge = each(0, 1250, 2499)
  expect reason(Lane { ..lane, ridge, snow: 2499 - ridge }) == usual
  expect reason(Lane { ..lane, ridge, snow: 2500 - ridge }) == :loose_snow
}

test "too_cold takes the place of each reason to salt, from a degree above the table's end" {
  (lane, milder) = each(
    (Lane { area: 10, glaze: 500 }, Reason.refrozen),
    (Lane { area: 10, packed: 500 }, Reason.packed_ice),
    (Lane { area: 10, water: 500 }, Reason.weak_brine),
    (Lane { area: 10, water: 500, snow: 2500 }, Reason.loose_snow),
  )

  expect reason(Lane { ..lane, pavement: -190 }) == milder
  expect reason(Lane { ..lane, pavement: each(-191, -200, -1000) }) == :too_cold
}

test "cold neither hides a reason to plow nor makes a warning of its own" {
  bare = Lane { area: 10, pavement: each(-191, -1000) }
  expect reason(Lane { ..bare, glaze: 1000, ridge: 2500 }) == :ridge
  expect reason(Lane { ..bare, glaze: 1000, snow: 25_000 }) == :deep_snow
  expect reason(Lane { ..bare, salt: each(0, 400) }) is none

  water = each(0, 250, 499)
  expect reason(Lane { ..bare, packed: 499 - water, water, snow: 24_999 }) is none
  expect reason(Lane { ..bare, packed: 499, water: 499, snow: 24_999 }) == :too_cold
}

test "with a table of plain water alone, salt isn't advised below 1 °C" {
  water_only = Curve([FreezingPoint { strength: 0, temperature: 0 }])
  expect reason_to_warn(Lane { area: 10, glaze: 500, pavement: 9 }, water_only, 0) == :too_cold
  expect reason_to_warn(Lane { area: 10, glaze: 500, pavement: 10 }, water_only, 0) == :refrozen
}

fn reason_in_wait(lane: Lane) -> Reason? { reason(Lane { ..lane, wait_began: 0 }) }

// Rows next to each other are the two sides of an edge. A tenth of salt in the brine freezes
// at -10.0 °C.
test reason_in_wait {
  Lane { area: 10, glaze: 1000, water: 500 }                            => none
  Lane { area: 10, glaze: 1000, water: 499 }                            => some(:refrozen)
  Lane { area: 10, packed: 1000, water: 500 }                           => none
  Lane { area: 10, packed: 1000, water: 499 }                           => some(:packed_ice)
  Lane { area: 10, glaze: 250, packed: 249, water: 100 }                => none
  Lane { area: 10, glaze: 250, packed: 250, water: 100 }                => some(:packed_ice)
  Lane { area: 10, water: 900, salt: 100, pavement: -100 }              => none
  Lane { area: 10, water: 900, salt: 100, pavement: -101 }              => none
  Lane { area: 10, water: 900, salt: 100, pavement: -102 }              => some(:weak_brine)
  Lane { area: 10, packed: 100, glaze: 249, water: 250, pavement: -1 }  => none
  Lane { area: 10, packed: 100, glaze: 250, water: 250, pavement: -1 }  => none
  Lane { area: 10, packed: 100, glaze: 249, water: 250, pavement: -2 }  => none
  Lane { area: 10, packed: 100, glaze: 250, water: 250, pavement: -2 }  => some(:refrozen)
  Lane { area: 10, glaze: 1000, water: 500, salt: 500, pavement: -190 } => none
  Lane { area: 10, glaze: 1000, water: 500, salt: 500, pavement: -191 } => some(:too_cold)
  Lane { area: 10, glaze: 1000, water: 500, snow: 2500 }                => none
  Lane { area: 10, glaze: 1000, water: 499, snow: 2500 }                => some(:loose_snow)
  Lane { area: 10, water: 500, ridge: 2499 }                            => none
  Lane { area: 10, water: 500, ridge: 2500 }                            => some(:ridge)
  Lane { area: 10, water: 500, snow: 24_999 }                           => none
  Lane { area: 10, water: 500, snow: 25_000 }                           => some(:deep_snow)
}

test "a wait is over 20 minutes after it began, even at either end of the exercise" {
  began = each(0, 110, 366 * 24 * 60 - 20)
  lane = Lane { area: 10, glaze: 1000, water: 500, wait_began: began }
  expect reason_to_warn(lane, curve(), began + each(0, 19)) is none
  expect reason_to_warn(lane, curve(), began + 20) == :refrozen
}

// Does what a sentence says, as a dispatcher would, with plenty of salt and time for it to work.
fn Lane.follow(edit self, advice: Str) {
  if advice.contains("plow it and then") { _ = @scrape() }

  if advice.contains("salt it") {
    @salt += 1000 * @area
    for _ in 0..180 { @melt_or_freeze(curve()) }
  }

  if advice.ends_with("plow it") or advice.ends_with("then plow") { _ = @scrape() }
}

test "doing what a warning advises takes its reason away, unless it's too cold for salt" {
  var lane = Lane {
    area: 1,
    pavement: each(-300, -191, -190, -50, 5),
    ridge: each(0, 250),
    snow: each(0, 1000, 2500),
    packed: each(0, 60, 200),
    glaze: each(0, 60, 200),
    water: each(0, 60),
  }

  warned = reason(lane) else return
  before = copy lane
  lane.follow(warned.advice)
  if warned == :too_cold { expect lane == before } else { expect reason(lane) != warned }
}

expect is_blocked(Junction { width: 10, ridge: 50_000 })
expect not is_blocked(Junction { width: 10, ridge: 49_999 })
