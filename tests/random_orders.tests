// A dispatcher who gives random orders, for the tests that try a rule on any course of a storm.

import /plow { Blade, JunctionId, LaneId, LaneReport, Pass, Storm }
import /src/shoulder { LeftOrRight }
import /src/units { Snowfall, Traffic }
import ./helpers { both_sides, rock_salt, spread_salt }

type Which = Int where 0 <= it <= 2

// These are narrow so that a short run crosses the freezing table and empties the truck.
type Wintry = Int where -250 <= it <= 50
type Dose = Int where 0 <= it <= 60
type Load = Int where 0 <= it <= 5000
type Pause = Int where 0 <= it <= 40

// Something that a dispatcher can do to one of three lanes.
pub type Order =
  | weather(Which, Snowfall, Wintry)
  | traffic(Which, Traffic)
  | pass(Which, Blade, Dose)
  | load(Load)
  | clear(LeftOrRight)
  | advance(Pause)

pub const hopper = 10_000

// Returns a storm in full swing on one road of three lanes, with a junction on each side.
pub fn busy_road() -> Storm {
  var storm = Storm.new(rock_salt)
  _ = storm.add_road(37, [310, 365, 290])
  _ = storm.add_truck(hopper)
  for side in both_sides {
    storm.set_junction_traffic(storm.add_junction(0, Int(side), 7), 90)
  }

  for lane in 0..3 {
    storm.set_weather(LaneId { road: 0, lane }, 500, -30)
    storm.load_salt(0, 5 * lane * storm.lane(LaneId { road: 0, lane }).area_m2)
    spread_salt(edit storm, 5 * lane, lane: LaneId { road: 0, lane })
  }

  storm
}

pub fn obey(edit storm: Storm, order: Order) {
  match order {
    :weather(lane, snowfall, pavement) =>
      storm.set_weather(LaneId { road: 0, lane }, snowfall, pavement)
    :traffic(lane, vehicles) => storm.set_traffic(LaneId { road: 0, lane }, vehicles)
    :pass(lane, blade, salt_rate) => _ = storm.make_pass(Pass {
      truck: 0,
      lane: LaneId { road: 0, lane },
      blade: Int(blade),
      salt_rate,
    })
    :load(grams) if storm.truck(0).salt + grams > hopper => {
      expect storm.load_salt(0, grams) fails :overloaded
    }
    :load(grams) => storm.load_salt(0, grams)
    :clear(side) => _ = storm.clear_junction(JunctionId { road: 0, side: Int(side), junction: 0 })
    :advance(minutes) => storm.advance(minutes)
  }
}

pub fn all_lanes(storm: Storm) -> List<LaneReport> {
  [0, 1, 2].map(lane => storm.lane(LaneId { road: 0, lane }))
}
