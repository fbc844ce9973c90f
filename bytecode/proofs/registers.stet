// A trace's steps are read as equations between its registers. Running them finds a solution.

part of trace

// Whether a step's equation is true. A `fetch` is left to Run.solves.
spec fn holds(step: Step, registers: [Value]) -> Bool {
  if registers.size != register_count { return false }

  (a, b, c) =
    (registers[step.operands[0]], registers[step.operands[1]], registers[step.operands[2]])
  gives(step.action, a, b, c, registers[step.target])
}

spec fn gives(action: Action, a: Value, b: Value, c: Value, value: Value) -> Bool {
  match action {
    :apply(operator) => meaning.applied(operator, a, b) == value
    :scale(rounding) => meaning.scaled(a, b, c, rounding) == value
    :fetch(_) => true
    :expect_zero => a == 0 and value == 0
    :expect_nonzero => a != 0 and value == 0
  }
}

// A recorded call, and amounts for a trace's registers.
spec data Run { call: Recorded, registers: [Value] }

// Whether the call took this route, and the registers have its facts and solve these steps.
spec fn Run.solves(self, route: Route, constants: [Value?], steps: [Step]) -> Bool {
  result_of(route, @call, @call.values) is not none
    and @registers.size == register_count
    and has_constants(constants, @registers, 0)
    and every step in steps {
      holds(step, @registers)
        and if step.action is :fetch(fact) { @registers[step.target] == fact_about(@call, fact) }
    }
}

// Whether, in any solution to these steps, the addends add up to what the bytecode gives. That
// leaves out addends that could overflow in some grouping.
spec fn computes(
  route: Route,
  read_count: Int,
  constants: [Value?],
  steps: [Step],
  addends: [u8],
) -> Bool {
  opaque

  0 <= read_count <= register_count and every run: Run {
    if run.solves(route, constants, steps) and fit_in_any_order(addends, run.registers) {
      result_of(route, run.call, run.registers[..read_count]) is some(value)
        and value == total(addends, run.registers)
    }
  }
}

spec fn tells_facts(fetch: fn(Fact) -> Int, steps: [Step], call: Recorded) -> Bool {
  every step in steps {
    if step.action is :fetch(fact) { fetch(fact) == fact_about(call, fact) }
  }
}

spec fn have_run(steps: [Step], registers: [Value], fetch: fn(Fact) -> Int) -> Bool {
  every step in steps {
    holds(step, registers)
      and if step.action is :fetch(fact) { registers[step.target] == fetch(fact) }
  }
}

// What a whole run shows about any call whose facts it was given.
proof fn run_gives_value(trace: Trace, registers: [Value], fetch: fn(Fact) -> Int) {
  require registers.size == register_count and has_constants(trace.constants, registers, 0)
  require have_run(trace.steps, registers, fetch)

  spec values = registers[..trace.read_count]
  claim every call: Recorded {
    if trace.route is some(route)
        and result_of(route, call, call.values) is not none
        and tells_facts(fetch, trace.steps, call) {
      result_of(route, call, values) == registers[trace.result]
        and if trace.addends.size > 0 and are_all_small(trace.addends, registers) {
          trace.has_small_addends(call, values)
        }
    }
  } by {
    run = Run { call, registers }
    prove if trace.route is some(route) { run.solves(route, trace.constants, trace.steps) }
    prove if trace.addends.size > 0 and are_all_small(trace.addends, registers) {
      trace.shows_small_addends(run, values)
    }
  }
}

spec fn is_trace_of(traces: [Trace], id: TraceId, formula: u32, path: Path) -> Bool {
  id == no_trace
    or (Int(id) < traces.size
      and traces[Int(id)].route is some(route)
      and route.formula == formula
      and route.path == path)
}

spec fn at_register(registers: [Value], register: u8) -> Value {
  if register < registers.size { registers[register] } else { 0 }
}

spec fn total(addends: [u8], registers: [Value]) -> Int {
  addends.sum(each => at_register(registers, each))
}

spec fn gains(addends: [u8], registers: [Value]) -> Int {
  addends.sum(each => max(at_register(registers, each), 0))
}

spec fn losses(addends: [u8], registers: [Value]) -> Int {
  addends.sum(each => min(at_register(registers, each), 0))
}

spec fn fit_in_any_order(addends: [u8], registers: [Value]) -> Bool {
  gains(addends, registers) <= Int.max_value() and losses(addends, registers) >= Int.min_value()
}

spec fn input_count(action: Action) -> Int {
  match action {
    :fetch(_) => 0
    :expect_zero | :expect_nonzero => 1
    :apply(_) => 2
    :scale(_) => 3
  }
}

// Each step writes a higher register than those that it reads, and than the steps before it wrote.
spec fn is_in_order(steps: [Step]) -> Bool {
  (every step in steps {
    every n in 0..input_count(step.action) { step.operands[n] < step.target }
  })
    and every j in 0..steps.size {
      every i in 0..j { steps[i].target < steps[j].target }
    }
}

spec fn writes(steps: [Step], register: Int) -> Bool {
  any step in steps { step.target == register }
}

// `constants` has an item for each of a trace's registers. No read or step overwrites a constant.
spec fn is_laid_out(steps: [Step], read_count: Int, constants: [Value?]) -> Bool {
  is_in_order(steps)
    and 0 <= read_count <= constants.size <= register_count
    and (every at in 0..read_count { constants[at] is none })
    and every step in steps {
      read_count <= step.target < constants.size and constants[step.target] is none
    }
}

spec fn has_constants(constants: [Value?], registers: [Value], first: Int) -> Bool {
  0 <= first and first + constants.size <= registers.size and every at in 0..constants.size {
    constants[at] is none or constants[at] == registers[first + at]
  }
}

spec fn Traces.registers_of(self, id: TraceId) -> [Value] {
  first = @traces.get(Int(id))?.first_register else 0
  if first + register_count <= @registers.size {
    @registers[first..first + register_count]
  } else {
    []
  }
}

spec fn is_well_formed(term: Term, at: Int, varies: Bool, read_count: Int) -> Bool {
  match term {
    :input(position) => varies and position < read_count
    :constant(_) => not varies
    :step(action, operands) => operands.size == input_count(action)
      and every operand in operands { operand < at }
  }
}

spec fn Draft.keeps_enough(self, is_kept: [Bool]) -> Bool {
  is_kept.size == @terms.size
    and @result < @terms.size
    and is_kept[@result]
    and (every at in 0..@terms.size {
      if @varies[at] { is_kept[at] }
    })
    and every at in 0..@terms.size { keeps_operands(@terms[at], at, is_kept) }
}

spec fn keeps_operands(term: Term, at: Int, is_kept: [Bool]) -> Bool {
  if is_kept.get(at) == true and term is :step(_, operands) {
    every operand in operands { is_kept.get(operand) == true }
  } else {
    true
  }
}

spec fn Draft.has_terms(self, terms: [Size]) -> Bool {
  every term in terms { term < @terms.size }
}
