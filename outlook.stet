// Looks ahead, by playing a copy of the exercise through the same calls that a console makes.

part of plow

// Which call a step of a plan stands for. `left_out` is the 0 of a field that C leaves out, and is
// refused.
pub type StepKind =
  | left_out
  | set_weather
  | set_traffic
  | set_junction_traffic
  | load_salt
  | make_pass
  | clear_junction

// Returns the kind that has this code, if there is one. Exporting it also gives C the constants.
export fn StepKind.from_code(code: Int) -> StepKind? {
  claim every kind: StepKind {
    (result == kind) == (code == Int(kind) and kind != :left_out)
  }

  if code == Int(StepKind.left_out) { none } else { StepKind.all.get(code) }
}

// One step of a plan. It works as the call of its kind does, and reads just these fields:
// - set_weather: lane, snowfall and pavement
// - set_traffic: lane and vehicles_per_hour
// - set_junction_traffic: junction and vehicles_per_hour
// - load_salt: truck and grams
// - make_pass: truck, lane, blade and salt_rate
// - clear_junction: junction
pub data Step {
  // When it's carried out, on the exercise's clock.
  minute: Int,

  // One of StepKind's constants.
  kind: Int,
  lane: LaneId = LaneId { road: 0, lane: 0 },
  junction: JunctionId = JunctionId { road: 0, side: 0, junction: 0 },
  truck: Int = 0,
  snowfall: Int = 0,
  pavement: Int = 0,
  vehicles_per_hour: Int = 0,
  grams: Int = 0,
  blade: Int = 0,
  salt_rate: Int = 0,
}

// An unbroken run of minutes in which a lane is warned of for the same reason.
pub data LaneSpell {
  lane: LaneId,
  reason: Reason,
  first_minute: Int,

  // The first minute when it's over, or none if it's still on at the outlook's end.
  over_at: Int?,
}

// An unbroken run of minutes in which a junction is blocked.
pub data JunctionSpell { junction: JunctionId, first_minute: Int, over_at: Int? }

// A pass on which the truck would run out of salt.
pub data Shortfall {
  // The step's place in the plan.
  step: Int,
  grams: Int,
}

// What would happen from now to the end of a span. A spell that's already on begins now.
pub data Outlook {
  // By first minute, then by road, then by lane.
  lane_spells: List<LaneSpell>,

  // By first minute, and then as `blocked_junctions` lists them.
  junction_spells: List<JunctionSpell>,

  // In the order that the passes would be made.
  shortfalls: List<Shortfall>,

  // The grams on each truck at the end, by the truck's number.
  salt_left: List<Int>,
}

// Why an outlook was refused.
pub data Refusal {
  problem: Problem,

  // The number of the step at fault, or none if it's the span.
  step: Int?,
}

// What a lane's spell is of. A new last pass doesn't begin a new spell.
data WarnedLane { lane: LaneId, reason: Reason }

fn Warning.subject(self) -> WarnedLane { WarnedLane { lane: @lane, reason: @reason } }

WarnedLane is Listed {
  spec fn is_listed_before(self, other: WarnedLane) -> Bool { is_lane_before(@lane, other.lane) }
}

JunctionId is Listed {
  spec fn is_listed_before(self, other: JunctionId) -> Bool { is_junction_before(self, other) }
}

// Returns what would happen in each minute from now to `span` minutes from now, inclusive, if the
// plan were carried out. It changes nothing in the exercise. Steps are numbered from 0, and may be
// listed in any order. They're carried out by minute, and within a minute in the order listed, and
// each minute is looked at once its steps are done.
export fn Storm.outlook(self, span: Int, plan: [Step]) -> Outlook fails Refusal {
  // It's refused for its span, then for a malformed step, and then just as a console would be.
  claim if @rehearse(span, plan) fails refusal { fails refusal }
  claim if @rehearse(span, plan) succeeds { succeeds }

  // No outlook rests on a step whose kind was left out, which C gives as 0.
  claim if succeeds {
    every step in plan { step.kind != 0 }
  }

  // It ends with the shortfalls and the salt that the console would have.
  claim if succeeds {
    last = @rehearse(span, plan)
    result.shortfalls == last.shortfalls
      and result.salt_left == last.storm.trucks.map(truck => truck.salt)
  }

  // In each minute, the spells that are on are just the warnings and blocked junctions that the
  // console would be given.
  claim if succeeds {
    every ahead in 0..=span {
      every id: LaneId {
        every reason: Reason {
          foresees_warning(result.lane_spells, id, reason, @minute + ahead)
            == @played(plan, ahead + 1).storm.is_warned(id, reason)
        }
      }
    }
  }

  claim if succeeds {
    every ahead in 0..=span {
      every id: JunctionId {
        foresees_block(result.junction_spells, id, @minute + ahead)
          == @played(plan, ahead + 1).storm.has_blocked(id)
      }
    }
  }

  // Each spell is a whole run of minutes within the span, and they're listed in order.
  claim if succeeds {
    are_lane_spells_tidy(result.lane_spells, @minute, @minute + span)
  }

  claim if succeeds {
    are_junction_spells_tidy(result.junction_spells, @minute, @minute + span)
  }

  if not 0 <= span <= min(max_span, max_minutes - @minute) {
    fail Refusal { problem: :bad_span, step: none }
  }

  timetable = steps_by_minute(plan, @minute, span)
  var future = copy self
  var warned = SpellLog<WarnedLane>.new(), blocked = SpellLog<JunctionId>.new()
  var shortfalls = List<Shortfall>()
  for ahead, numbers in timetable {
    // The copy is where the console would be after the minutes that have been looked at.
    invariant future.minute == @minute + max(ahead - 1, 0)
    invariant @played(plan, ahead) succeeds
    invariant identical(future, @played(plan, ahead).storm)
    invariant shortfalls == @played(plan, ahead).shortfalls

    // And the logs hold just what it would have been told in those minutes.
    invariant warned.is_within(@minute, @minute + ahead - 1)
    invariant blocked.is_within(@minute, @minute + ahead - 1)
    invariant warned.is_in_order() and blocked.is_in_order()
    invariant every done in 0..ahead { @played(plan, done + 1) succeeds }
    invariant every done in 0..ahead {
      every id: LaneId {
        every reason: Reason {
          warned.has_seen(WarnedLane { lane: id, reason }, @minute + done)
            == @played(plan, done + 1).storm.is_warned(id, reason)
        }
      }
    }

    invariant every done in 0..ahead {
      every id: JunctionId {
        blocked.has_seen(id, @minute + done) == @played(plan, done + 1).storm.has_blocked(id)
      }
    }

    // The span ends within the exercise, so the clock can always move.
    if ahead > 0 {
      future.advance(1) catch _ { never }
    }

    proof refusal_stands(self, plan, ahead + 1, span + 1)
    future.carry_out_steps(plan, numbers, edit shortfalls)
    warned.note_all(future.warnings(), future.minute, warning => warning.subject())
    blocked.note_all(future.blocked_junctions(), future.minute, id => id)
  }

  Outlook {
    lane_spells: lane_spells_in(warned, end: future.minute),
    junction_spells: junction_spells_in(blocked, end: future.minute),
    shortfalls,
    salt_left: future.trucks.map(truck => truck.salt),
  }
}

// Returns the numbers of the steps that are due in each minute of the span, in the order listed.
fn steps_by_minute(plan: [Step], now: Minutes, span: Minutes) -> List<List<Size>> fails Refusal {
  claim if first_malformed(plan, now, span) is some(refusal) { fails refusal } else { succeeds }
  claim if succeeds {
    result.size == span + 1
      and every ahead, numbers in result { numbers == due_at(plan, now + ahead) }
  }

  var timetable = List.filled(span + 1, List<Size>())
  for number, step in plan {
    // It's the timetable of the steps that are listed before this one.
    invariant every ahead, numbers in timetable { numbers == due_at(plan[..number], now + ahead) }

    if not now <= step.minute <= now + span {
      fail Refusal { problem: :bad_step_minute, step: number }
    }

    if StepKind.from_code(step.kind) is none {
      fail Refusal { problem: :bad_step_kind, step: number }
    }

    timetable[step.minute - now].push(number)
  }

  timetable
}

fn Storm.carry_out_steps(edit self, plan: [Step], numbers: [Size], edit shortfalls: List<Shortfall>)
    fails Refusal {
  proved require every number in numbers { number < plan.size }
  spec start = Rehearsal { storm: old self, shortfalls: old shortfalls }
  claim @minute == old @minute
  claim if start.after_steps(plan, numbers) fails refusal { fails refusal }
  claim if start.after_steps(plan, numbers) succeeds { succeeds }
  claim if succeeds {
    identical(self, start.after_steps(plan, numbers).storm)
      and shortfalls == start.after_steps(plan, numbers).shortfalls
  }

  for done, number in numbers {
    invariant identical(self, start.after_steps(plan, numbers[..done]).storm)

    proof step_refusal_stands(start, plan, numbers, done + 1)
    short = @carry_out(plan[number]) catch problem { fail Refusal { problem, step: number } }
    if short > 0 { shortfalls.push(Shortfall { step: number, grams: short }) }
  }
}

// Makes the call that a step stands for, and returns the grams of salt that it fell short by.
fn Storm.carry_out(edit self, step: Step) -> Int fails Problem {
  claim @minute == old @minute
  claim if (old self).ordered(step) fails problem { fails problem }
  claim if (old self).ordered(step) succeeds { succeeds }
  claim if succeeds {
    identical(self, (old self).ordered(step).0) and result == (old self).ordered(step).1
  }

  kind = StepKind.from_code(step.kind) else fail :bad_step_kind
  match kind {
    :left_out => never
    :set_weather => @set_weather(step.lane, step.snowfall, step.pavement)
    :set_traffic => @set_traffic(step.lane, step.vehicles_per_hour)
    :set_junction_traffic => @set_junction_traffic(step.junction, step.vehicles_per_hour)
    :load_salt => @load_salt(step.truck, step.grams)
    :make_pass => {
      pass = Pass {
        truck: step.truck,
        lane: step.lane,
        blade: step.blade,
        salt_rate: step.salt_rate,
      }

      return @make_pass(pass).salt_short
    }
    :clear_junction => _ = @clear_junction(step.junction)
  }

  0
}

fn lane_spells_in(log: SpellLog<WarnedLane>, end: Minutes) -> List<LaneSpell> {
  claim every minute in 0..=end {
    every id: LaneId {
      every reason: Reason {
        foresees_warning(result, id, reason, minute)
          == log.has_seen(WarnedLane { lane: id, reason }, minute)
      }
    }
  }

  log.spells.map(spell => LaneSpell {
    lane: spell.what.lane,
    reason: spell.what.reason,
    first_minute: spell.first,
    over_at: spell.over(end),
  })
}

fn junction_spells_in(log: SpellLog<JunctionId>, end: Minutes) -> List<JunctionSpell> {
  claim every minute in 0..=end {
    every id: JunctionId {
      foresees_block(result, id, minute) == log.has_seen(id, minute)
    }
  }

  log.spells.map(spell => JunctionSpell {
    junction: spell.what,
    first_minute: spell.first,
    over_at: spell.over(end),
  })
}
