// Turns what's seen in each minute into unbroken runs of minutes.

import ./units { Minutes }

// `what` was seen in each minute from `first` to `last`, and not in the minute before or after.
pub data Spell<What> { what: What, first: Minutes, last: Minutes }

// Returns the first minute when the spell is over, or none if it's still on at `end`.
pub fn Spell.over(self, end: Int) -> Int? {
  if @last < end { @last + 1 } else { none }
}

pub type SpellLog<What: Key + Copy + Owned> {
  // These are in the order that they began.
  pub readonly spells: List<Spell<What>>,

  // Where each thing's latest spell is in that list.
  latest: Map<What, Size>,
}

pub fn SpellLog.new() -> SpellLog<What> { SpellLog { spells: [], latest: Map() } }

// Notes that `what` is seen at `minute`. Minutes have to come in order.
pub fn SpellLog.note(edit self, what: What, minute: Minutes) {
  if @latest.get(what) is some(at) and @spells[at].last + 1 == minute {
    @spells[at].last = minute
  } else {
    @latest[what] = @spells.size
    @spells.push(Spell { what, first: minute, last: minute })
  }
}
