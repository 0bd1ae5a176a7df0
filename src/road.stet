// A stretch of road. Nothing moves from one road to another, so each keeps its own books.

import ./lane { Lane, max_fall }
import ./units { Grams, Meters, Minutes, Snowfall, Temperature, WidthCm, max_grams, max_lanes }

// The most snow that can land on one road in a minute.
pub const max_road_fall = max_lanes * max_fall

pub type Road {
  pub readonly length: Meters,
  pub readonly lanes: List<Lane>,  // These go from left to right.
  pub readonly fallen: Grams = 0,
}
  claim 1 <= @lanes.size <= max_lanes

  // No snow is lost.
  claim @fallen == @lanes.sum(lane => lane.held())

pub fn Road.new(length: Meters, widths: [WidthCm]) -> Road {
  proved require 1 <= widths.size <= max_lanes
  claim result.fallen == 0

  Road { length, lanes: widths.map(width => Lane { area: length * width / 100 }) }
}

pub fn Road.set_weather(edit self, at: Size, snowfall: Snowfall, pavement: Temperature) {
  proved require at < @lanes.size

  @lanes[at].snowfall = snowfall
  @lanes[at].pavement = pavement
}

pub fn Road.advance(edit self, minutes: Minutes) {
  proved require @fallen + minutes * max_road_fall <= max_grams
  claim @fallen <= old @fallen + minutes * max_road_fall

  for done in 0..minutes {
    invariant @fallen <= old @fallen + done * max_road_fall

    @run_minute()
  }
}

fn Road.run_minute(edit self) {
  proved require @fallen + max_road_fall <= max_grams
  claim @fallen <= old @fallen + max_road_fall

  for at in 0..@lanes.size {
    invariant @fallen <= old @fallen + at * max_fall
    invariant @fallen == @lanes.sum(lane => lane.held())

    @fallen += @lanes[at].catch_snow()
  }
}
