// Shows that a draft stands for its bytecode. The proof runs the bytecode twice, side by side: once
// with the values that a call read when it was recorded, and once with new ones. A term that
// doesn't vary is the same in both, so it passes as it did before. One that varies is tested by the
// trace.

part of trace

// A recorded call, new values for its reads, and amounts for some of a draft's terms.
spec data Scene { call: Recorded, values: [Value], amounts: [Value?] }

spec fn Scene.amount(self, term: Int) -> Value? {
  if 0 <= term < @amounts.size { @amounts[term] } else { none }
}

// Whether a scene has an amount for each term that varies, and all its amounts are right.
spec fn Draft.allows(self, scene: Scene) -> Bool {
  opaque

  every at in 0..@terms.size { is_right(@terms[at], @varies[at], scene.amount(at), scene) }
}

// Whether it also has a call that took this route when it was recorded.
spec fn Draft.suits(self, route: Route, scene: Scene) -> Bool {
  @allows(scene) and result_of(route, scene.call, scene.call.values) is not none
}

spec fn Draft.stands_for(self, route: Route) -> Bool {
  @result < @terms.size and every scene: Scene {
    if @suits(route, scene) and scene.amount(@result) is some(amount) {
      result_of(route, scene.call, scene.values) == amount
    }
  }
}

spec fn is_right(term: Term, varies: Bool, amount: Value?, scene: Scene) -> Bool {
  match term {
    :input(position) => position < scene.values.size and amount == scene.values[position]
    :constant(value) => amount == value
    :step(action, operands) => {
      value = amount else return not varies
      (every operand in operands { scene.amount(operand) is not none })
        and gives(
          action,
          operand_amount(operands, 0, scene),
          operand_amount(operands, 1, scene),
          operand_amount(operands, 2, scene),
          value,
        )
        and if action is :fetch(fact) { value == fact_about(scene.call, fact) }
    }
  }
}

spec fn operand_amount(operands: [Size], n: Int, scene: Scene) -> Value {
  if 0 <= n < operands.size { scene.amount(operands[n]) else 0 } else { 0 }
}

spec fn fact_about(call: Recorded, fact: Fact) -> Value {
  match fact {
    :argument(at) => if at < call.arguments.size { call.arguments[at] } else { 0 }
    :callee_argument(position, at) => if position < call.reads.size
        and at < call.reads[position].operands.size {
      call.reads[position].operands[at]
    } else {
      0
    }
    :figure_position(position) => if position < call.reads.size {
      call.reads[position].position
    } else {
      0
    }
  }
}

// Whether this draft was made by adding terms to that one.
spec fn Draft.extends(self, earlier: Draft) -> Bool {
  earlier.terms.size <= @terms.size
    and (every at in 0..earlier.terms.size { @varies[at] == earlier.varies[at] })
    and every scene: Scene {
      if @allows(scene) { earlier.allows(scene) }
    }
}

// Whether this draft was made by adding a read to that one, and `term` is the read's value.
spec fn Draft.adds_read(self, earlier: Draft, term: Int) -> Bool {
  @extends(earlier)
    and @read_count == earlier.read_count + 1
    and @varies.get(term) == true
    and every scene: Scene {
      if @allows(scene) {
        earlier.read_count < scene.values.size
          and scene.amount(term) == scene.values[earlier.read_count]
      }
    }
}

// Whether each of these terms that varies has the amount of the matching operand of a read.
spec fn Draft.pins(
  self,
  terms: [Size],
  operands: [Value],
  scene: Scene,
  from: Int,
  to: Int,
) -> Bool {
  every n in from..to {
    if 0 <= n < terms.size and n < operands.size and @varies.get(terms[n]) == true {
      scene.amount(terms[n]) == operands[n]
    }
  }
}

// Whether the terms on the stack stand for the values that the two runs have there.
spec fn mirrors(varies: [Bool], stack: [Size], scene: Scene, was: [Value], now: [Value]) -> Bool {
  was.size == stack.size and now.size == stack.size and every n in 0..stack.size {
    stack[n] < varies.size
      and (scene.amount(stack[n]) is none or scene.amount(stack[n]) == now[n])
      and (varies[stack[n]] or was[n] == now[n])
  }
}

// Whether each term on the stack stands for the argument in that place.
spec fn Draft.has_arguments(self, stack: [Size]) -> Bool {
  (every term in stack { term < @terms.size and not @varies[term] }) and every scene: Scene {
    if @allows(scene) and stack.size <= scene.call.arguments.size {
      every n in 0..stack.size {
        scene.amount(stack[n]) is none or scene.amount(stack[n]) == scene.call.arguments[n]
      }
    }
  }
}

// Where a run is after this many instructions.
spec fn state_after(route: Route, call: Recorded, values: [Value], count: Int) -> State? {
  if count <= 0 { return meaning.first_state(route, call) }
  state = try state_after(route, call, values, count - 1)
  if not 0 <= state.at < meaning.code_of(route).size { return none }
  meaning.next(route, call, values, meaning.code_of(route)[state.at], state)
}

// Whether both runs have got to `place` in this many instructions, and will end as they would have
// from the start.
spec fn are_in_step(
  route: Route,
  scene: Scene,
  count: Int,
  varies: [Bool],
  stack: [Size],
  place: (Int, Int, Int),
) -> Bool {
  opaque

  state_after(route, scene.call, scene.call.values, count) is some(was)
    and state_after(route, scene.call, scene.values, count) is some(now)
    and (was.at, was.read_count, was.choices_left) == place
    and (now.at, now.read_count, now.choices_left) == place
    and mirrors(varies, stack, scene, was.stack, now.stack)
    and meaning.finish(route, scene.call, scene.call.values, was) is not none
    and meaning.finish(route, scene.call, scene.values, now)
      == result_of(route, scene.call, scene.values)
}

// The amounts that these registers give to the terms that are kept. A constant needs no register.
spec fn Draft.amounts_in(self, registers: [Value], is_kept: [Bool], register_of: [u8]) -> [Value?] {
  claim result.size == @terms.size
  claim every at in 0..@terms.size {
    result[at] == amount_in(@terms[at], at, registers, is_kept, register_of)
  }

  range_list(0, @terms.size).map(at => amount_in(@terms[at], at, registers, is_kept, register_of))
}

spec fn amount_in(
  term: Term,
  at: Int,
  registers: [Value],
  is_kept: [Bool],
  register_of: [u8],
) -> Value? {
  if term is :constant(value) { return value }
  if is_kept.get(at) == true
      and register_of.get(at) is some(register)
      and register < registers.size {
    registers[register]
  } else {
    none
  }
}

// Whether a term has been given a register, and whatever fills that in.
spec fn is_placed(
  term: Term,
  register: u8,
  register_of: [u8],
  steps: [Step],
  constants: [Value?],
) -> Bool {
  register < constants.size and match term {
    :input(position) => register == position
    :constant(value) => constants[register] == value
    :step(action, operands) => any step in steps {
      step.target == register
        and step.action == action
        and operands.size <= 3
        and every n in 0..operands.size { register_of.get(operands[n]) == step.operands[n] }
    }
  }
}

// Registers that solve a draft's trace make a scene that the draft allows.
proof fn trace_computes(
  route: Route,
  draft: Draft,
  is_kept: [Bool],
  register_of: [u8],
  steps: [Step],
  constants: [Value?],
) {
  require draft.stands_for(route)
    and draft.keeps_enough(is_kept)
    and register_of.size == is_kept.size
  require draft.read_count <= register_count
  require every at in 0..is_kept.size {
    if is_kept[at] {
      is_placed(draft.terms[at], register_of[at], register_of, steps, constants)
    }
  }

  claim computes(route, draft.read_count, constants, steps, [register_of[draft.result]])

  prove every run: Run {
    if run.solves(route, constants, steps) {
      result_of(route, run.call, run.registers[..draft.read_count])
        == run.registers[register_of[draft.result]]
    }
  } by {
    scene = Scene {
      call: run.call,
      values: run.registers[..draft.read_count],
      amounts: draft.amounts_in(run.registers, is_kept, register_of),
    }

    prove every at in 0..is_kept.size {
      is_right(draft.terms[at], draft.varies[at], scene.amount(at), scene)
    }
  }
}
