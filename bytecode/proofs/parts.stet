// Shows that running one part of a trace gives the change in the whole.

part of trace

// Whether `moves` has every register that depends on this read.
spec fn follows_read(moves: [Bool], position: Int, steps: [Step]) -> Bool {
  moves.size == register_count
    and 0 <= position < register_count
    and moves[position]
    and (every at in 0..register_count {
      if moves[at] { at == position or writes(steps, at) }
    })
    and every step in steps { moves[step.target] or not uses_any(step, moves) }
}

spec fn uses_any(step: Step, chosen: [Bool]) -> Bool {
  any n in 0..input_count(step.action) { chosen.get(step.operands[n]) == true }
}

spec fn uses_only(step: Step, chosen: [Bool]) -> Bool {
  every n in 0..input_count(step.action) { chosen.get(step.operands[n]) == true }
}

// Whether a part has all the steps that depend on this read, and all that those need, and its
// addend is the only one that depends on the read.
spec fn Part.covers(
  self,
  position: Int,
  steps: [Step],
  addends: [u8],
  constants: [Value?],
) -> Bool {
  follows_read(@moves, position, steps)
    and @reads.has(position)
    and (every step in steps {
      if @moves[step.target] { @steps.has(step) }
    })
    and (every step in @steps { steps.has(step) })
    and (every step in @steps {
      every n in 0..input_count(step.action) {
        is_filled(step.operands[n], @reads, constants, @steps)
      }
    })
    and addends.filter(each => @moves[each]) == [@addend]
}

// Whether a call's steps can be solved with these values for its reads, and small addends.
spec fn Trace.has_small_addends(self, call: Recorded, values: [Value]) -> Bool {
  opaque

  any run: Run {
    identical(run.call, call) and @shows_small_addends(run, values)
  }
}

spec fn Trace.shows_small_addends(self, run: Run, values: [Value]) -> Bool {
  @route is some(route)
    and @addends.size > 0
    and run.solves(route, @constants, @other_steps)
    and run.registers[..@read_count] == values
    and are_all_small(@addends, run.registers)
}

// Two solutions of a part's steps agree on every register that's filled in, unless it moves.
proof fn solutions_agree(
  route: Route,
  part: Part,
  constants: [Value?],
  moves: [Bool],
  a: Run,
  b: Run,
  count: Int,
) {
  require a.solves(route, constants, part.steps)
    and b.solves(route, constants, part.steps)
    and identical(a.call, b.call)
  require is_in_order(part.steps) and moves.size == register_count and 0 <= count <= register_count
  require every each in part.reads { moves[each] or a.registers[each] == b.registers[each] }
  require every step in part.steps { moves[step.target] or not uses_any(step, moves) }
  require every step in part.steps {
    every n in 0..input_count(step.action) {
      is_filled(step.operands[n], part.reads, constants, part.steps)
    }
  }

  claim every at: u8 {
    if at < count and is_filled(at, part.reads, constants, part.steps) and not moves[at] {
      a.registers[at] == b.registers[at]
    }
  }

  if count > 0 {
    solutions_agree(route, part, constants, moves, a, b, count - 1)
  }
}

proof fn one_addend_moves(addends: [u8], moves: [Bool], a: [Value], b: [Value]) {
  require moves.size == register_count
  require every each in addends { moves[each] or at_register(a, each) == at_register(b, each) }

  spec moving = addends.filter(each => moves[each])
  claim total(addends, b) - total(addends, a) == total(moving, b) - total(moving, a)
}

// `after` solves a part with the read's new value, and `before` solves it with the old one. Taking
// what moves from `after`, and the rest from the old solution of the whole, solves the whole again.
proof fn part_gives_change(
  trace: Trace,
  position: Int,
  call: Recorded,
  was: [Value],
  now: [Value],
  after: [Value],
  before: [Value],
) {
  require 0 <= position < trace.parts.size and trace.parts[position].reads.size > 0

  spec part = trace.parts[position]

  require trace.has_small_addends(call, was)
    and was.size == trace.read_count
    and now == was.with_item_at(position, now.get(position) else 0)
  require trace.route is some(route)
    and Run { call, registers: after }.solves(route, trace.constants, part.steps)
    and Run { call, registers: before }.solves(route, trace.constants, part.steps)
  require every each in part.reads { after[each] == now[each] and before[each] == was[each] }
  require is_small_amount(after[part.addend])

  claim trace.has_small_addends(call, now)
  claim trace.route is some(route)
    and changes_by(route, call, was, now, after[part.addend] - before[part.addend])

  some(route) = trace.route else return
  prove every whole: Run {
    if identical(whole.call, call) and trace.shows_small_addends(whole, was) {
      trace.has_small_addends(call, now)
        and changes_by(route, call, was, now, after[part.addend] - before[part.addend])
    }
  } by {
    prove whole.solves(route, trace.constants, part.steps)
    nothing: [Bool] = range_list(0, register_count).map(_ => false)
    solutions_agree(
      route,
      part,
      trace.constants,
      nothing,
      whole,
      Run { call, registers: before },
      register_count,
    )
    solutions_agree(
      route,
      part,
      trace.constants,
      part.moves,
      whole,
      Run { call, registers: after },
      register_count,
    )

    registers: [Value] = range_list(0, register_count)
      .map(at => if part.moves[at] { after[at] } else { whole.registers[at] })
    prove every step in trace.other_steps { holds(step, registers) }
    prove part.moves[part.addend] and every each in trace.addends {
      if part.moves[each] { each == part.addend }
    }

    prove trace.shows_small_addends(Run { call, registers }, now)
    prove before[part.addend] == whole.registers[part.addend]
    one_addend_moves(trace.addends, part.moves, whole.registers, registers)
    small_addends_fit(trace.addends, whole.registers)
    small_addends_fit(trace.addends, registers)
  }
}

spec fn changes_by(route: Route, call: Recorded, was: [Value], now: [Value], change: Int) -> Bool {
  result_of(route, call, was) is some(before)
    and result_of(route, call, now) is some(after)
    and after == before + change
}

// The values that the reads had before this one changed by `shift`.
spec fn undone(values: [Value], position: Int, shift: Int) -> [Value]? {
  earlier = (try values.get(position)) - shift
  if Int.min_value() <= earlier <= Int.max_value() {
    values.with_item_at(position, earlier)
  } else {
    none
  }
}

// Whether `value_of` gives these values for the reads that a part uses.
spec fn Trace.is_told(self, position: Int, value_of: fn(Size) -> Int, values: [Value]) -> Bool {
  values.size == @read_count
    and @parts.get(position) is some(part)
    and every each in part.reads { value_of(each) == values[each] }
}

// The same, for the two runs that run_part makes.
proof fn runs_give_change(
  trace: Trace,
  position: Int,
  shift: Int,
  value_of: fn(Size) -> Int,
  fetch: fn(Fact) -> Int,
  after: [Value],
  before: [Value],
) {
  require 0 <= position < trace.parts.size and trace.parts[position].reads.size > 0

  spec part = trace.parts[position]

  require after.size == register_count and before.size == register_count
  require have_run(part.steps, after, fetch) and has_constants(trace.constants, after, 0)
  require have_run(part.steps, before, fetch) and has_constants(trace.constants, before, 0)
  require every each in part.reads {
    after[each] == value_of(each)
      and before[each] == after[each] - (if each == position { shift } else { 0 })
  }

  require is_small_amount(after[part.addend])

  claim every now: Rerun {
    if trace.route is some(route)
        and result_of(route, now.call, now.call.values) is not none
        and tells_facts(fetch, trace.steps, now.call)
        and trace.is_told(position, value_of, now.values)
        and undone(now.values, position, shift) is some(was)
        and trace.has_small_addends(now.call, was) {
      trace.has_small_addends(now.call, now.values)
        and changes_by(route, now.call, was, now.values, after[part.addend] - before[part.addend])
    }
  } by {
    if undone(now.values, position, shift) is some(was) {
      part_gives_change(trace, position, now.call, was, now.values, after, before)
    }
  }
}
