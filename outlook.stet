// Looks ahead, by playing a copy of the exercise through the same calls that a console makes.

part of plow

// Which call a step of a plan stands for.
pub type StepKind =
  | set_weather
  | set_traffic
  | set_junction_traffic
  | load_salt
  | make_pass
  | clear_junction

// Returns the kind that has this code, if there is one. Exporting it also gives C the constants.
export fn StepKind.from_code(code: Int) -> StepKind? {
  claim every kind: StepKind { (result == kind) == (code == Int(kind)) }

  StepKind.all.get(code)
}

// One step of a plan. It works as the call of its kind does, and reads just these fields:
// - set_weather: lane, snowfall and pavement
// - set_traffic: lane and vehicles_per_hour
// - set_junction_traffic: junction and vehicles_per_hour
// - load_salt: truck and grams
// - make_pass: truck, lane, blade and salt_rate
// - clear_junction: junction
pub data Step {
  // When it's carried out, on the exercise's clock.
  minute: Int,

  // One of StepKind's constants.
  kind: Int,
  lane: LaneId = LaneId { road: 0, lane: 0 },
  junction: JunctionId = JunctionId { road: 0, side: 0, junction: 0 },
  truck: Int = 0,
  snowfall: Int = 0,
  pavement: Int = 0,
  vehicles_per_hour: Int = 0,
  grams: Int = 0,
  blade: Int = 0,
  salt_rate: Int = 0,
}

// An unbroken run of minutes in which a lane is warned of for the same reason.
pub data LaneSpell {
  lane: LaneId,
  reason: Reason,
  first_minute: Int,

  // The first minute when it's over, or none if it's still on at the outlook's end.
  over_at: Int?,
}

// An unbroken run of minutes in which a junction is blocked.
pub data JunctionSpell { junction: JunctionId, first_minute: Int, over_at: Int? }

// A pass on which the truck would run out of salt.
pub data Shortfall {
  // The step's place in the plan.
  step: Int,
  grams: Int,
}

// What would happen from now to the end of a span. A spell that's already on begins now.
pub data Outlook {
  // By first minute, then by road, then by lane.
  lane_spells: List<LaneSpell>,

  // By first minute, and then as `blocked_junctions` lists them.
  junction_spells: List<JunctionSpell>,

  // In the order that the passes would be made.
  shortfalls: List<Shortfall>,

  // The grams on each truck at the end, by the truck's number.
  salt_left: List<Int>,
}

// Why an outlook was refused.
pub data Refusal {
  problem: Problem,

  // The number of the step at fault, or none if it's the span.
  step: Int?,
}

// Returns what would happen in each minute from now to `span` minutes from now, inclusive, if the
// plan were carried out. It changes nothing in the exercise. Steps are numbered from 0, and may be
// listed in any order. They're carried out by minute, and within a minute in the order listed, and
// each minute is looked at once its steps are done.
export fn Storm.outlook(self, span: Int, plan: [Step]) -> Outlook fails Refusal {
  // It's refused for its span, then for a malformed step, and then just as a console would be.
  claim if @rehearse(span, plan) fails refusal { fails refusal }
  claim if @rehearse(span, plan) succeeds { succeeds }

  // It ends with the shortfalls and the salt that the console would have.
  claim if succeeds {
    last = @rehearse(span, plan)
    result.shortfalls == last.shortfalls
      and result.salt_left == last.storm.trucks.map(truck => truck.salt)
  }

  if not 0 <= span <= min(max_span, max_minutes - @minute) {
    fail Refusal { problem: :bad_span, step: none }
  }

  timetable = steps_by_minute(plan, @minute, span)
  var future = copy self
  var warned = SpellLog<(LaneId, Reason)>.new(), blocked = SpellLog<JunctionId>.new()
  var shortfalls = List<Shortfall>()
  for ahead, numbers in timetable {
    invariant future.minute == @minute + max(ahead - 1, 0)
    invariant @played(plan, ahead) succeeds
    invariant identical(future, @played(plan, ahead).storm)
    invariant shortfalls == @played(plan, ahead).shortfalls
    invariant warned.is_within(0, future.minute) and blocked.is_within(0, future.minute)

    if ahead > 0 {
      future.advance(1) catch _ { never }
    }

    proof refusal_stands(self, plan, ahead + 1, span + 1)
    future.carry_out_steps(plan, numbers, edit shortfalls)
    future.note_warnings(edit warned)
    future.note_blocked(edit blocked)
  }

  end = future.minute
  Outlook {
    lane_spells: warned.spells.map(spell => LaneSpell {
      lane: spell.what.0,
      reason: spell.what.1,
      first_minute: spell.first,
      over_at: spell.over(end),
    }),
    junction_spells: blocked.spells.map(spell => JunctionSpell {
      junction: spell.what,
      first_minute: spell.first,
      over_at: spell.over(end),
    }),
    shortfalls,
    salt_left: future.trucks.map(truck => truck.salt),
  }
}

// Returns the numbers of the steps that are due in each minute of the span, in the order listed.
fn steps_by_minute(plan: [Step], now: Minutes, span: Minutes) -> List<List<Size>> fails Refusal {
  claim if first_malformed(plan, now, span) is some(refusal) { fails refusal } else { succeeds }
  claim if succeeds {
    result.size == span + 1
      and every ahead, numbers in result { numbers == due_at(plan, now + ahead) }
  }

  var timetable = List.filled(span + 1, List<Size>())
  for number, step in plan {
    invariant timetable.size == span + 1
    invariant every ahead, numbers in timetable { numbers == due_at(plan[..number], now + ahead) }

    if not now <= step.minute <= now + span {
      fail Refusal { problem: :bad_step_minute, step: number }
    }

    if StepKind.from_code(step.kind) is none {
      fail Refusal { problem: :bad_step_kind, step: number }
    }

    timetable[step.minute - now].push(number)
  }

  timetable
}

// The numbers of the steps that have this minute, in the order listed.
spec fn due_at(plan: [Step], minute: Int) -> [Int] {
  claim every number in result { 0 <= number < plan.size }

  last = plan.last() else return []
  earlier = due_at(plan[..plan.size - 1], minute)
  if last.minute == minute { earlier + [plan.size - 1] } else { earlier }
}

fn Storm.carry_out_steps(edit self, plan: [Step], numbers: [Size], edit shortfalls: List<Shortfall>)
    fails Refusal {
  proved require every number in numbers { number < plan.size }
  spec start = Rehearsal { storm: old self, shortfalls: old shortfalls }
  claim @minute == old @minute
  claim if start.after_steps(plan, numbers) fails refusal { fails refusal }
  claim if start.after_steps(plan, numbers) succeeds { succeeds }
  claim if succeeds {
    identical(self, start.after_steps(plan, numbers).storm)
      and shortfalls == start.after_steps(plan, numbers).shortfalls
  }

  for done, number in numbers {
    invariant @minute == old @minute
    invariant start.after_steps(plan, numbers[..done]) succeeds
    invariant identical(self, start.after_steps(plan, numbers[..done]).storm)
    invariant shortfalls == start.after_steps(plan, numbers[..done]).shortfalls

    proof step_refusal_stands(start, plan, numbers, done + 1)
    short = @carry_out(plan[number]) catch problem { fail Refusal { problem, step: number } }
    if short > 0 { shortfalls.push(Shortfall { step: number, grams: short }) }
  }
}

// Makes the call that a step stands for, and returns the grams of salt that it fell short by.
fn Storm.carry_out(edit self, step: Step) -> Int fails Problem {
  claim @minute == old @minute
  claim if (old self).ordered(step) fails problem { fails problem }
  claim if (old self).ordered(step) succeeds { succeeds }
  claim if succeeds {
    identical(self, (old self).ordered(step).0) and result == (old self).ordered(step).1
  }

  kind = StepKind.from_code(step.kind) else fail :bad_step_kind
  match kind {
    :set_weather => @set_weather(step.lane, step.snowfall, step.pavement)
    :set_traffic => @set_traffic(step.lane, step.vehicles_per_hour)
    :set_junction_traffic => @set_junction_traffic(step.junction, step.vehicles_per_hour)
    :load_salt => @load_salt(step.truck, step.grams)
    :make_pass => {
      pass = Pass {
        truck: step.truck,
        lane: step.lane,
        blade: step.blade,
        salt_rate: step.salt_rate,
      }

      return @make_pass(pass).salt_short
    }
    :clear_junction => _ = @clear_junction(step.junction)
  }

  0
}

fn Storm.note_warnings(self, edit log: SpellLog<(LaneId, Reason)>) {
  proved require log.is_within(0, @minute)
  claim log.is_within(0, @minute)

  for warning in @warnings() { log.note((warning.lane, warning.reason), @minute) }
}

fn Storm.note_blocked(self, edit log: SpellLog<JunctionId>) {
  proved require log.is_within(0, @minute)
  claim log.is_within(0, @minute)

  for junction in @blocked_junctions() { log.note(junction, @minute) }
}

// What a console has, some way through a plan.
spec data Rehearsal { storm: Storm, shortfalls: List<Shortfall> }

spec fn Storm.rehearse(self, span: Int, plan: [Step]) -> Rehearsal fails Refusal {
  if span < 0 or span > 4320 or @minute + span > 366 * 24 * 60 {
    fail Refusal { problem: :bad_span, step: none }
  }

  if first_malformed(plan, @minute, span) is some(refusal) { fail refusal }
  @played(plan, span + 1)
}

spec fn first_malformed(plan: [Step], now: Int, span: Int) -> Refusal? {
  at = try plan.find_where(step => not (now <= step.minute <= now + span and 0 <= step.kind <= 5))
  is_in_span = now <= plan[at].minute <= now + span
  Refusal { problem: if is_in_span { :bad_step_kind } else { :bad_step_minute }, step: at }
}

// What a console has once it has carried out the steps of this many minutes, beginning with now.
spec fn Storm.played(self, plan: [Step], minutes: Int) -> Rehearsal fails Refusal {
  if minutes <= 0 { return Rehearsal { storm: self, shortfalls: [] } }

  before = @played(plan, minutes - 1)
  storm = if minutes == 1 {
    before.storm
  } else {
    before.storm.advanced(1) catch problem { fail Refusal { problem, step: none } }
  }

  Rehearsal { ..before, storm }.after_steps(plan, due_at(plan, @minute + minutes - 1))
}

spec fn Rehearsal.after_steps(self, plan: [Step], numbers: [Int]) -> Rehearsal fails Refusal {
  require every number in numbers { 0 <= number < plan.size }

  step = numbers.last() else return self
  before = @after_steps(plan, numbers[..numbers.size - 1])
  (storm, grams) = before.storm.ordered(plan[step]) catch problem { fail Refusal { problem, step } }
  if grams == 0 { return Rehearsal { ..before, storm } }
  Rehearsal { storm, shortfalls: before.shortfalls + [Shortfall { step, grams }] }
}

// Returns the exercise after a console has made a step's call, and the grams short. Only claims use
// it. It writes out the header's constants, and shares nothing with `carry_out`.
fn Storm.ordered(self, step: Step) -> (Storm, Int) fails Problem {
  var next = copy self, short = 0
  match step.kind {
    0 => next.set_weather(step.lane, step.snowfall, step.pavement)
    1 => next.set_traffic(step.lane, step.vehicles_per_hour)
    2 => next.set_junction_traffic(step.junction, step.vehicles_per_hour)
    3 => next.load_salt(step.truck, step.grams)
    4 => {
      Step { truck, lane, blade, salt_rate, .. } = step
      short = next.make_pass(Pass { truck, lane, blade, salt_rate }).salt_short
    }
    5 => _ = next.clear_junction(step.junction)
    else => fail :bad_step_kind
  }

  (next, short)
}

proof fn refusal_stands(storm: Storm, plan: [Step], minutes: Int, more: Int) {
  require minutes <= more
  claim if storm.played(plan, minutes) fails refusal { storm.played(plan, more) fails refusal }
}

proof fn step_refusal_stands(start: Rehearsal, plan: [Step], numbers: [Int], done: Int) {
  require 0 <= done <= numbers.size, every number in numbers { 0 <= number < plan.size }
  claim if start.after_steps(plan, numbers[..done]) fails refusal {
    start.after_steps(plan, numbers) fails refusal
  }
}
