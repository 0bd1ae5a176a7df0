// Turns what's seen in each minute into unbroken runs of minutes.

import ./units { Minutes }

// `what` was seen in each minute from `first` to `last`, and not in the minute before or after.
pub data Spell<What> { what: What, first: Minutes, last: Minutes }

// Returns the first minute when the spell is over, or none if it's still on at `end`.
pub fn Spell.over(self, end: Int) -> Int? {
  if @last < end { @last + 1 } else { none }
}

pub type SpellLog<What: Key + Copy + Owned> {
  // These are in the order that they began.
  pub readonly spells: List<Spell<What>>,

  // Where each thing's latest spell is in that list.
  latest: Map<What, Size>,
}
  claim every spell in @spells { spell.first <= spell.last }
  claim every what, at in @latest { at < @spells.size and @spells[at].what == what }
  claim every at, spell in @spells { @latest.get(spell.what) is some(latest) and at <= latest }

  // A run is never cut in two, so there's a gap between any two spells of the same thing.
  claim every later, spell in @spells {
    every at in 0..later {
      @spells[at].what != spell.what or @spells[at].last + 1 < spell.first
    }
  }

pub fn SpellLog.new() -> SpellLog<What> { SpellLog { spells: [], latest: Map() } }

pub spec fn SpellLog.has_seen(self, what: What, minute: Int) -> Bool {
  any spell in @spells { spell.what == what and spell.first <= minute <= spell.last }
}

// Whether every spell is within these minutes.
pub spec fn SpellLog.is_within(self, first: Int, last: Int) -> Bool {
  every spell in @spells { first <= spell.first and spell.last <= last }
}

// Notes that `what` is seen at `minute`. Minutes have to come in order.
fn SpellLog.note(edit self, what: What, minute: Minutes) {
  proved require @is_within(0, minute)
  claim @is_within(0, minute)
  claim every other: What {
    every then: Int {
      @has_seen(other, then)
        == ((old self).has_seen(other, then) or (other == what and then == minute))
    }
  }

  if @latest.get(what) is some(at) and @spells[at].last + 1 >= minute {
    @spells[at].last = minute
  } else {
    @latest[what] = @spells.size
    @spells.push(Spell { what, first: minute, last: minute })
  }
}

// Things that have an order to be listed in, when several are seen in the same minute.
pub trait Listed {
  spec is_listed_before(self, other: Self) -> Bool
}

// Whether the spells go by their first minute, and then in the order that they're listed.
pub spec fn SpellLog.is_in_order<What: Key + Copy + Owned + Listed>(self) -> Bool {
  every at in 1..@spells.size {
    (a, b) = (@spells[at - 1], @spells[at])
    a.first < b.first or (a.first == b.first and a.what.is_listed_before(b.what))
  }
}

// Notes all that's seen in a new minute. `subject` says what each item's spell is of.
pub fn SpellLog.note_all<What: Key + Copy + Owned + Listed, Item>(
  edit self,
  items: [Item],
  minute: Minutes,
  subject: pure fn(Item) -> What,
) {
  proved require @is_within(0, minute - 1) and @is_in_order()
  proved require every at in 1..items.size {
    subject(items[at - 1]).is_listed_before(subject(items[at]))
  }

  claim @is_in_order()
  claim every first in 0..=minute {
    if (old self).is_within(first, minute) { @is_within(first, minute) }
  }

  claim every what: What {
    every then: Int {
      @has_seen(what, then)
        == if then == minute {
          any item in items { subject(item) == what }
        } else {
          (old self).has_seen(what, then)
        }
    }
  }

  for done, item in items {
    invariant @is_within(0, minute) and @is_in_order()
    invariant every first in 0..=minute {
      if (old self).is_within(first, minute) { @is_within(first, minute) }
    }

    // The items come in order, so one that begins a spell belongs at the end of the log.
    invariant if @spells.last() is some(spell) and spell.first == minute {
      done > 0 and not subject(items[done - 1]).is_listed_before(spell.what)
    }

    invariant every what: What {
      every then: Int {
        @has_seen(what, then)
          == if then == minute {
            any at in 0..done { subject(items[at]) == what }
          } else {
            (old self).has_seen(what, then)
          }
      }
    }

    @note(subject(item), minute)
  }
}
