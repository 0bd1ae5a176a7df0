// The ground beside a road, where plowed snow ends up.

import ./units { Grams, max_grams }

// A side of a road, as the console's map has it, whichever way a truck is driving.
pub type Side = left | right

pub data Shoulder { bank: Grams = 0 }

pub spec fn Shoulder.held(self) -> Int { @bank }

// Takes snow that's thrown off the road along its whole length.
pub fn Shoulder.receive(edit self, snow: Grams) {
  proved require @held() + snow <= max_grams
  claim @held() == old @held() + snow

  @bank += snow
}
