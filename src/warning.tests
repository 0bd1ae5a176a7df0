import ./brine { FreezingPoint }

fn reason(lane: Lane) -> Reason? {
  reason_for_pass(lane, Curve([FreezingPoint { strength: 0, temperature: 0 }]))
}

test reason {
  Lane { area: 10 }                                         => none
  Lane { area: 10, glaze: 1000, packed: 1000, ridge: 2500, snow: 25_000 } => some(:ridge)
  Lane { area: 10, glaze: 1000, packed: 1000, ridge: 2499, snow: 25_000 } => some(:deep_snow)
  Lane { area: 10, glaze: 1000, packed: 1000, ridge: 2499, snow: 24_999 } => some(:refrozen)
  Lane { area: 10, glaze: 500, ridge: 2500 }                => some(:ridge)
  Lane { area: 10, glaze: 500, snow: 25_000 }               => some(:deep_snow)
  Lane { area: 10, glaze: 999, packed: 1, ridge: 2499, snow: 24_999 } => some(:refrozen)
  Lane { area: 10, glaze: 999, ridge: 2499, snow: 24_999 }  => some(:refrozen)
  Lane { area: 10, glaze: 499, packed: 501, ridge: 2499, snow: 24_999 } => some(:packed_ice)
  Lane { area: 10, glaze: 499, packed: 500, ridge: 2499, snow: 24_999 } => some(:packed_ice)
  Lane { area: 10, glaze: 499, packed: 1 }                  => some(:packed_ice)
  Lane { area: 10, packed: 499, ridge: 2499, snow: 24_999 } => none
  Lane { area: 10, glaze: 499, packed: 501, water: 500, pavement: 10 } => some(:packed_ice)
  Lane { area: 10, glaze: 499, packed: 500, water: 500, pavement: 10 } => none
  Lane { area: 10, glaze: 999, water: 500, pavement: 10 }   => none
  Lane { area: 10, water: 500, pavement: 9 }                => some(:weak_brine)
  Lane { area: 10, water: 500, pavement: 10 }               => none
  Lane { area: 10, water: 499, pavement: -50 }              => none
  Lane { area: 10, water: 500, snow: 24_999, pavement: 9 }  => some(:weak_brine)
  Lane { area: 10, water: 500, snow: 24_999, pavement: 10 } => none
  Lane { area: 10, water: 499, snow: 24_999, pavement: -50 } => none
  Lane { area: 10, water: 500, snow: 25_000, pavement: -50 } => some(:deep_snow)
  Lane { area: 10, water: 500, glaze: 1000, pavement: -50 } => some(:refrozen)
  Lane { area: 10, water: 500, packed: 1000, pavement: -50 } => some(:packed_ice)
}

expect is_blocked(Junction { width: 10, ridge: 50_000 })
expect not is_blocked(Junction { width: 10, ridge: 49_999 })
