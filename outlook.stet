// Looks ahead, by playing a copy of the exercise through the same calls that a console makes.

part of plow

// An unbroken run of minutes in which a lane is warned of for the same reason.
pub data LaneSpell {
  lane: LaneId,
  reason: Reason,
  first_minute: Int,

  // The first minute when it's over, or none if it's still on at the outlook's end.
  over_at: Int?,
}

// An unbroken run of minutes in which a junction is blocked.
pub data JunctionSpell { junction: JunctionId, first_minute: Int, over_at: Int? }

// What would happen from now to the end of a span. A spell that's already on begins now.
pub data Outlook {
  // By first minute, then by road, then by lane.
  lane_spells: List<LaneSpell>,

  // By first minute, and then as `blocked_junctions` lists them.
  junction_spells: List<JunctionSpell>,
}

// Returns what would happen in each minute from now to `span` minutes from now, inclusive. It
// changes nothing in the exercise.
export fn Storm.outlook(self, span: Int) -> Outlook fails Problem {
  if not 0 <= span <= min(max_span, max_minutes - @minute) { fail :bad_span }

  var future = copy self
  var warned = SpellLog<(LaneId, Reason)>.new(), blocked = SpellLog<JunctionId>.new()
  for ahead in 0..=span {
    if ahead > 0 { future.advance(1) }
    for warning in future.warnings() { warned.note((warning.lane, warning.reason), future.minute) }
    for junction in future.blocked_junctions() { blocked.note(junction, future.minute) }
  }

  end = future.minute
  Outlook {
    lane_spells: warned.spells.map(spell => LaneSpell {
      lane: spell.what.0,
      reason: spell.what.1,
      first_minute: spell.first,
      over_at: spell.over(end),
    }),
    junction_spells: blocked.spells.map(spell => JunctionSpell {
      junction: spell.what,
      first_minute: spell.first,
      over_at: spell.over(end),
    }),
  }
}
