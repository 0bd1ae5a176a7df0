// The ground beside a road, where plowed snow ends up, and the junctions that open through it.

import ./units { Grams, Meters, Remainder, Traffic, flow, max_grams, share }

// The millionths of a junction's ridge that each vehicle drags into the road.
const dragging = 1000

// A side of a road, as the console's map has it, whichever way a truck is driving. Left and
// right have a blade's codes. `left_out` is the 0 of a field that C leaves out, and is refused.
pub type Side = left_out | left | right
pub type LeftOrRight = Side where it != :left_out

// Returns the side that has this code, if there is one. Exporting it also gives C the constants.
export fn Side.from_code(code: Int) -> Side? {
  claim every side: Side {
    (result == side) == (code == Int(side) and side != :left_out)
  }

  if code == Int(Side.left_out) { none } else { Side.all.get(code) }
}

// The mouth of a side road or a driveway.
pub data Junction {
  width: Meters,
  traffic: Traffic = 0,
  ridge: Grams = 0,

  // What its traffic has left over for the next minute.
  remainder: Remainder = 0,
}

pub type Shoulder {
  pub readonly length: Meters,
  pub readonly bank: Grams = 0,
  pub readonly junctions: List<Junction> = [],
}
  claim @junctions.sum(junction => junction.width) <= @length

pub fn Shoulder.new(length: Meters) -> Shoulder { Shoulder { length } }

pub spec fn Shoulder.held(self) -> Int { @bank + @junctions.sum(junction => junction.ridge) }

// The meters of its length that no junction has taken.
pub spec fn Shoulder.room(self) -> Int { @length - @junctions.sum(junction => junction.width) }

// Whether it's the same shoulder as `before`, apart from the snow on it.
pub spec fn Shoulder.has_same_junctions(self, before: Shoulder) -> Bool {
  @length == before.length
    and @junctions.size == before.junctions.size
    and every at, junction in before.junctions {
      @junctions[at].width == junction.width and @junctions[at].traffic == junction.traffic
    }
}

// Returns the weight of all the snow across its junctions.
pub fn Shoulder.ridges(self) -> Grams {
  proved require @held() <= max_grams
  claim result == @held() - @bank

  var total = 0
  for junction in @junctions { total += junction.ridge }

  total
}

// Returns false, and adds nothing, if the shoulder has no room for it.
pub fn Shoulder.add_junction(edit self, width: Meters) -> Bool {
  claim @held() == old @held()
  claim result or identical(self, old self)

  if @junctions.sum(junction => junction.width) + width > @length { return false }
  @junctions.push(Junction { width })
  true
}

pub fn Shoulder.set_traffic(edit self, at: Size, traffic: Traffic) {
  proved require at < @junctions.size
  claim @held() == old @held()

  @junctions[at].traffic = traffic
}

// Whether this is `before` with `snow` more on it, of which each junction got its share by width.
pub spec fn Shoulder.has_received(self, before: Shoulder, snow: Int) -> Bool {
  @held() == before.held() + snow
    and @has_same_junctions(before)
    and every at, junction in before.junctions {
      @junctions[at]
        == Junction { ..junction, ridge: junction.ridge + snow * junction.width / @length }
    }
}

// Takes snow that's thrown off the road along its whole length. Each junction gets the part that
// lands across its mouth, rounded down, and the bank gets the rest.
pub fn Shoulder.receive(edit self, snow: Grams) {
  proved require @held() + snow <= max_grams
  claim @has_received(old self, snow)

  var rest = snow
  for at in 0..@junctions.size {
    invariant @held() + rest == old @held() + snow
    invariant (snow - rest) * @length <= snow * @junctions[..at].sum(junction => junction.width)

    across = share(snow, @junctions[at].width, @length)
    @junctions[at].ridge += across
    rest -= across
  }

  @bank += rest
}

// Takes snow that tires splash off the road, which leaves no ridges.
pub fn Shoulder.catch_splash(edit self, snow: Grams) {
  proved require @held() + snow <= max_grams
  claim @held() == old @held() + snow

  @bank += snow
}

// Pushes a junction's ridge aside onto the bank, and returns its weight.
pub fn Shoulder.clear_junction(edit self, at: Size) -> Grams {
  proved require at < @junctions.size and @held() <= max_grams
  claim @held() == old @held()
  claim @junctions[at].ridge == 0 and @bank == old @bank + result

  ridge = replace(edit @junctions[at].ridge, 0)
  @bank += ridge
  ridge
}

// Drives a minute's traffic through the junctions, and returns the snow that it drags into the
// road.
pub fn Shoulder.carry_traffic(edit self) -> Grams {
  proved require @held() <= max_grams
  claim @held() + result == old @held() and @has_same_junctions(old self)

  var dragged = 0
  for at in 0..@junctions.size {
    invariant dragged >= 0 and @held() + dragged == old @held()
    invariant @junctions.sum(junction => junction.width) <= @length

    edit junction = @junctions[at]
    snow = flow(junction.ridge, junction.traffic * dragging, edit junction.remainder)
    junction.ridge -= snow
    dragged += snow
  }

  dragged
}
