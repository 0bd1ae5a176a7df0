// The terms that an outlook's claims use. A rehearsal is a plain account of a console that carries
// out a plan itself. None of this is in the built library.

part of plow

// What a console has, some way through a plan.
spec data Rehearsal { storm: Storm, shortfalls: List<Shortfall> }

// What a console has at the end of the span, or the first refusal that applies.
spec fn Storm.rehearse(self, span: Int, plan: [Step]) -> Rehearsal fails Refusal {
  if span < 0 or span > 4320 or @minute + span > 366 * 24 * 60 {
    fail Refusal { problem: :bad_span, step: none }
  }

  if first_malformed(plan, @minute, span) is some(refusal) { fail refusal }
  @played(plan, span + 1)
}

spec fn first_malformed(plan: [Step], now: Int, span: Int) -> Refusal? {
  at = try plan.find_where(step => not (now <= step.minute <= now + span and 1 <= step.kind <= 6))
  is_on_time = now <= plan[at].minute <= now + span
  Refusal { problem: if is_on_time { :bad_step_kind } else { :bad_step_minute }, step: at }
}

// What a console has once it has carried out the steps of this many minutes, beginning with now.
spec fn Storm.played(self, plan: [Step], minutes: Int) -> Rehearsal fails Refusal {
  if minutes <= 0 { return Rehearsal { storm: self, shortfalls: [] } }

  before = @played(plan, minutes - 1)
  storm = if minutes == 1 {
    before.storm
  } else {
    before.storm.advanced(1) catch problem { fail Refusal { problem, step: none } }
  }

  Rehearsal { ..before, storm }.after_steps(plan, due_at(plan, @minute + minutes - 1))
}

// The numbers of the steps that have this minute, in the order listed.
spec fn due_at(plan: [Step], minute: Int) -> [Int] {
  claim every number in result { 0 <= number < plan.size }

  last = plan.last() else return []
  earlier = due_at(plan[..plan.size - 1], minute)
  if last.minute == minute { earlier + [plan.size - 1] } else { earlier }
}

// What a console has after these steps, one after another.
spec fn Rehearsal.after_steps(self, plan: [Step], numbers: [Int]) -> Rehearsal fails Refusal {
  require every number in numbers { 0 <= number < plan.size }

  step = numbers.last() else return self
  before = @after_steps(plan, numbers[..numbers.size - 1])
  (storm, grams) = before.storm.ordered(plan[step]) catch problem { fail Refusal { problem, step } }
  if grams == 0 { return Rehearsal { ..before, storm } }
  Rehearsal { storm, shortfalls: before.shortfalls + [Shortfall { step, grams }] }
}

// Returns the exercise after a console has made a step's call, and the grams short. Only claims use
// it. It writes out the header's constants, and shares nothing with `carry_out`.
fn Storm.ordered(self, step: Step) -> (Storm, Int) fails Problem {
  var next = copy self, short = 0
  match step.kind {
    1 => next.set_weather(step.lane, step.snowfall, step.pavement)
    2 => next.set_traffic(step.lane, step.vehicles_per_hour)
    3 => next.set_junction_traffic(step.junction, step.vehicles_per_hour)
    4 => next.load_salt(step.truck, step.grams)
    5 => {
      Step { truck, lane, blade, salt_rate, .. } = step
      short = next.make_pass(Pass { truck, lane, blade, salt_rate }).salt_short
    }
    6 => _ = next.clear_junction(step.junction)
    else => fail :bad_step_kind
  }

  (next, short)
}

// A plan that's refused in one minute is refused in the same way however much longer it runs.
proof fn refusal_stands(storm: Storm, plan: [Step], minutes: Int, more: Int) {
  require minutes <= more
  claim if storm.played(plan, minutes) fails refusal { storm.played(plan, more) fails refusal }
}

// And likewise however many more steps that minute has.
proof fn step_refusal_stands(start: Rehearsal, plan: [Step], numbers: [Int], done: Int) {
  require 0 <= done <= numbers.size, every number in numbers { 0 <= number < plan.size }
  claim if start.after_steps(plan, numbers[..done]) fails refusal {
    start.after_steps(plan, numbers) fails refusal
  }
}

spec fn foresees_warning(spells: [LaneSpell], id: LaneId, reason: Reason, minute: Int) -> Bool {
  any spell in spells {
    spell.lane == id and spell.reason == reason and is_on(spell.first_minute, spell.over_at, minute)
  }
}

spec fn foresees_block(spells: [JunctionSpell], id: JunctionId, minute: Int) -> Bool {
  any spell in spells {
    spell.junction == id and is_on(spell.first_minute, spell.over_at, minute)
  }
}

spec fn is_on(first_minute: Int, over_at: Int?, minute: Int) -> Bool {
  first_minute <= minute and if over_at is some(over) { minute < over }
}

// Whether they're within the span and in order, with a gap between any two that are alike.
spec fn are_lane_spells_tidy(spells: [LaneSpell], now: Int, end: Int) -> Bool {
  every at, spell in spells {
    is_in_span(spell.first_minute, spell.over_at, now, end)
      and if at > 0 {
        before = spells[at - 1]
        (before.first_minute, before.lane.road, before.lane.lane)
          < (spell.first_minute, spell.lane.road, spell.lane.lane)
      }
      and every earlier in spells[..at] {
        if earlier.lane == spell.lane and earlier.reason == spell.reason {
          earlier.over_at is some(over) and over < spell.first_minute
        }
      }
  }
}

spec fn are_junction_spells_tidy(spells: [JunctionSpell], now: Int, end: Int) -> Bool {
  every at, spell in spells {
    is_in_span(spell.first_minute, spell.over_at, now, end)
      and if at > 0 {
        before = spells[at - 1]
        before.first_minute < spell.first_minute
          or (before.first_minute == spell.first_minute
            and is_junction_before(before.junction, spell.junction))
      }
      and every earlier in spells[..at] {
        if earlier.junction == spell.junction {
          earlier.over_at is some(over) and over < spell.first_minute
        }
      }
  }
}

spec fn is_in_span(first_minute: Int, over_at: Int?, now: Int, end: Int) -> Bool {
  now <= first_minute <= end and if over_at is some(over) { first_minute < over <= end }
}
