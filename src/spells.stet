// Turns what's seen in each minute into unbroken runs of minutes.

import ./units { Minutes }

// `what` was seen in each minute from `first` to `last`, and not in the minute before or after.
pub data Spell<What> { what: What, first: Minutes, last: Minutes }

// Returns the first minute when the spell is over, or none if it's still on at `end`.
pub fn Spell.over(self, end: Int) -> Int? {
  if @last < end { @last + 1 } else { none }
}

pub type SpellLog<What: Key + Copy + Owned> {
  // These are in the order that they began.
  pub readonly spells: List<Spell<What>>,

  // Where each thing's latest spell is in that list.
  latest: Map<What, Size>,
}
  claim every spell in @spells { spell.first <= spell.last }
  claim every what, at in @latest { at < @spells.size and @spells[at].what == what }
  claim every at, spell in @spells { @latest.get(spell.what) is some(latest) and at <= latest }

  // A run is never cut in two, so there's a gap between any two spells of the same thing.
  claim every later, spell in @spells {
    every at in 0..later {
      @spells[at].what != spell.what or @spells[at].last + 1 < spell.first
    }
  }

pub fn SpellLog.new() -> SpellLog<What> { SpellLog { spells: [], latest: Map() } }

pub spec fn SpellLog.has_seen(self, what: What, minute: Int) -> Bool {
  any spell in @spells { spell.what == what and spell.first <= minute <= spell.last }
}

// Whether every spell is within these minutes.
pub spec fn SpellLog.is_within(self, first: Int, last: Int) -> Bool {
  every spell in @spells { first <= spell.first and spell.last <= last }
}

// Notes that `what` is seen at `minute`. Minutes have to come in order.
pub fn SpellLog.note(edit self, what: What, minute: Minutes) {
  proved require @is_within(0, minute)
  claim @is_within(0, minute)
  claim every other: What {
    every then: Int {
      @has_seen(other, then)
        == ((old self).has_seen(other, then) or (other == what and then == minute))
    }
  }

  if @latest.get(what) is some(at) and @spells[at].last + 1 >= minute {
    @spells[at].last = minute
  } else {
    @latest[what] = @spells.size
    @spells.push(Spell { what, first: minute, last: minute })
  }
}
