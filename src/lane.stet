// One lane of one road, which is taken to be the same from end to end.

import ./brine { Curve }
import ./units {
  Grams, Minutes, Remainder, Snowfall, SquareMeters, Temperature, Traffic, flow, full_rate,
  max_area, max_grams, max_snowfall, share,
}

// The most snow that can land on one lane in a minute.
pub const max_fall = max_area * max_snowfall / 60

// Grams that melt or freeze on a square meter in a minute, for each degree between the pavement and
// the freezing point.
const thaw_rate = 3

// The most snowfall that a wet lane can dissolve, in grams on a square meter in a minute.
const soak_rate = 10

// The water that clings to a square meter of pavement, in grams, and the percentage of the rest
// that drains off in a minute.
const film = 150
const drain_percent = 2

// The millionths that each vehicle packs of the dry snow, splashes aside of the slush, knocks down
// of a ridge, and sprays away of the brine.
const packing = 500
const splashing = 2000
const scattering = 2000
const spraying = 300

// Snow is slush, which tires can't pack, if there's no more than this many times as much of it as
// there is water.
const slush_ratio = 4

// The grams on each square meter that it takes to make a lane icy, snowy or wet. A lane with less
// than `wet_from` of water is also glazed if its water and glaze together come to `wet_from`, and
// packed if its water and ice do. Its ice also counts toward `snowy_from`.
export const icy_from = 100
export const snowy_from = 250
export const wet_from = 50

// What a driver would find. If several fit, it's the first.
pub type Surface = glazed | packed | snowy | wet | dry

// Brine that has left the road.
pub data Runoff { water: Grams, salt: Grams }

// What each of a lane's rates has left over for the next minute.
pub data Remainders {
  water: Remainder = 0,
  salt: Remainder = 0,
  pressed: Remainder = 0,
  splashed: Remainder = 0,
  strewn: Remainder = 0,
}

pub data Lane {
  area: SquareMeters,
  snowfall: Snowfall = 0,
  pavement: Temperature = 0,
  traffic: Traffic = 0,
  last_pass: Minutes? = none,

  // The minute of the last pass that spread enough salt to begin a wait.
  wait_began: Minutes? = none,

  // Sixtieths of a gram that have fallen, and don't yet make a whole one.
  flakes: Int where 0 <= it < 60 = 0,
  remainders: Remainders = Remainders {},
  snow: Grams = 0,
  ridge: Grams = 0,
  packed: Grams = 0,
  glaze: Grams = 0,
  water: Grams = 0,
  salt: Grams = 0,
}

// All the water on the lane, in whatever form.
pub spec fn Lane.held(self) -> Int { @snow + @ridge + @packed + @glaze + @water }

// Whether the lane's size, weather, traffic, last pass and wait are as they were.
pub spec fn Lane.has_same_settings(self, before: Lane) -> Bool {
  @area == before.area
    and @snowfall == before.snowfall
    and @pavement == before.pavement
    and @traffic == before.traffic
    and @last_pass == before.last_pass
    and @wait_began == before.wait_began
}

// Whether the pavement is colder than the freezing point of the lane's brine.
pub spec fn Lane.is_freezing(self, curve: Curve) -> Bool {
  curve.is_colder(@pavement, @salt, @water)
}

// The surface by the rule in NOTES.md. Its numbers are written out, and it shares nothing with the
// code, so that one slip can't change both.
pub spec fn Lane.named_surface(self) -> Surface {
  if @glaze >= 100 * @area or @water < 50 * @area <= @water + @glaze { return :glazed }
  if @glaze + @packed >= 100 * @area { return :packed }
  if @water < 50 * @area <= @water + @glaze + @packed { return :packed }
  if @snow + @ridge >= 250 * @area { return :snowy }
  if @water < 50 * @area and @snow + @ridge + @glaze + @packed >= 250 * @area { return :snowy }
  if @water >= 50 * @area { :wet } else { :dry }
}

pub fn Lane.surface(self) -> Surface {
  claim result == @named_surface()

  if @glaze >= icy_from * @area or @has_frozen_film() { return :glazed }

  ice = @packed + @glaze
  if ice >= icy_from * @area { return :packed }
  if @has_brine() {
    return if @snow + @ridge >= snowy_from * @area { :snowy } else { :wet }
  }

  // With no brine on it, thinner ice counts too, so that neither packing snow nor half melting
  // the ice makes a lane dry.
  if @water + ice >= wet_from * @area { return :packed }
  if @snow + @ridge + ice >= snowy_from * @area { :snowy } else { :dry }
}

// Whether the lane has enough water to be wet, whatever its surface is called.
pub fn Lane.has_brine(self) -> Bool { @water >= wet_from * @area }

// Whether the lane isn't wet, but would be if its glaze melted.
fn Lane.has_frozen_film(self) -> Bool { not @has_brine() and @water + @glaze >= wet_from * @area }

// Lets a minute's snow fall, and returns its weight. On a wet lane it dissolves and dilutes the
// brine, even past the point where that starts to freeze.
pub fn Lane.catch_snow(edit self) -> Grams {
  proved require @held() + max_fall <= max_grams
  claim result <= max_fall and @held() == old @held() + result
  claim result * 60 + @flakes == old (@snowfall * @area + @flakes)

  sixtieths = @snowfall * @area + @flakes
  fallen = sixtieths / 60
  @flakes = sixtieths % 60
  dissolved = if @surface() == :wet { min(fallen, soak_rate * @area) } else { 0 }
  @water += dissolved
  @snow += fallen - dissolved
  fallen
}

// The lane as a blade leaves it.
pub spec fn Lane.scraped(self) -> Lane {
  packed = if @water >= 50 * @area { @packed.ceil_div(2) } else { @packed }
  Lane { ..self, snow: 0, ridge: 0, packed }
}

// Runs a blade down the lane, and returns the weight that it took off. Packed ice holds fast
// unless there's brine under it, and then half of it comes away.
pub fn Lane.scrape(edit self) -> Grams {
  proved require @held() <= max_grams
  claim @held() == old @held() - result and @snow == 0 and @ridge == 0
  claim self == (old self).scraped()

  loosened = if @has_brine() { @packed / 2 } else { 0 }
  scraped = @snow + @ridge + loosened
  @packed -= loosened
  (@snow, @ridge) = (0, 0)
  scraped
}

// Melts or freezes for a minute. Either one stops where the brine's freezing point meets the
// pavement's temperature, or else a lane would swing between the two.
pub fn Lane.melt_or_freeze(edit self, curve: Curve) {
  proved require @held() <= max_grams
  claim @held() == old @held() and @salt == old @salt
  claim (@glaze > old @glaze) == old (@water > 0 and @is_freezing(curve))
  claim if @glaze > old @glaze { curve.is_colder(@pavement, 0, 1) }

  margin = @pavement - curve.freezing_point(@salt, @water)
  limit = curve.liquid_limit(@salt, @pavement)
  most = (@area * thaw_rate * margin.abs()).ceil_div(10)
  if margin < 0 and @water > limit {
    frozen = min(most, @water - limit)
    @water -= frozen
    @glaze += frozen
  } else if margin > 0 and @water < limit {
    @melt(min(most, limit - @water))
  }
}

// Melts up to `most`, from the pavement upward.
fn Lane.melt(edit self, most: Grams) {
  proved require @held() <= max_grams
  claim @held() == old @held() and @glaze <= old @glaze

  var melted = take_up_to(edit @glaze, most)
  melted += take_up_to(edit @packed, most - melted)
  melted += take_up_to(edit @snow, most - melted)
  melted += take_up_to(edit @ridge, most - melted)
  @water += melted
}

fn take_up_to(edit store: Grams, most: Grams) -> Grams {
  taken = min(store, most)
  store -= taken
  taken
}

// Lets brine run off for a minute. Tires spray away some of what's left, and dry salt too.
pub fn Lane.drain(edit self) -> Runoff {
  proved require @held() <= max_grams
  claim @held() + result.water == old @held() and @salt + result.salt == old @salt

  // This needs no remainder, since what's rounded off stays above the film and drains later.
  drained = share(max(@water - film * @area, 0), drain_percent, 100)
  draining = if drained > 0 { share(full_rate, drained, @water) } else { 0 }

  spray = @traffic * spraying
  water = drained + flow(@water - drained, spray, edit @remainders.water)
  salt =
    flow(@salt, draining + share(full_rate - draining, spray, full_rate), edit @remainders.salt)
  @water -= water
  @salt -= salt
  Runoff { water, salt }
}

// Drives a minute's traffic over the snow, and returns the weight that's thrown to each side.
pub fn Lane.carry_traffic(edit self) -> Grams {
  proved require @held() <= max_grams
  claim @held() + 2 * result == old @held()

  // Tires can't make a lane dry without throwing something off it.
  claim if result == 0 and @surface() == :dry { (old self).surface() == :dry }

  var thrown = 0
  if @snow <= slush_ratio * @water {
    thrown = flow(@snow / 2, @traffic * splashing, edit @remainders.splashed)
    @snow -= 2 * thrown
  } else {
    pressed = flow(@snow, @traffic * packing, edit @remainders.pressed)
    @snow -= pressed
    @packed += pressed
  }

  // A quarter of what's knocked off a ridge goes to each side, and half stays on this lane.
  strewn = flow(@ridge / 4, @traffic * scattering, edit @remainders.strewn)
  @ridge -= 4 * strewn
  @snow += 2 * strewn
  thrown + strewn
}
