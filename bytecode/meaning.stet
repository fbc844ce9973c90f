// What bytecode means, for claims to use. None of this is built.
//
// A call's own code only meets the rest of the calculation through its reads. So this runs it on a
// list of values for those, and checks that it reads just what a record says.

import ./arithmetic { Operator }
import ./interpreter { Path }
import ./program { Op, Program }

pub type Value = Int where Int.min_value() <= it <= Int.max_value()

// One way through a formula.
pub spec data Route { program: Program, formula: u32, path: Path }

// A `figure` with its indexes and its position, or a `call` with its arguments.
pub spec data Read { op: Op, operands: [Value], position: Value }

// A call that has been run, with what it read and the values that it got then.
pub spec data Recorded { arguments: [Value], reads: [Read], values: [Value] }

// The same call, with new values for its reads.
pub spec data Rerun { call: Recorded, values: [Value] }

pub spec data State { at: Int, stack: [Value], read_count: Int, choices_left: Int }

// Returns a call's result when its reads have these values. Returns none if it would then fault,
// leave the route, or read anything but what's recorded.
pub spec fn result_of(route: Route, call: Recorded, values: [Value]) -> Value? {
  if route.formula >= route.program.formulas.size { return none }
  if call.arguments.size != route.program.formulas[route.formula].arity { return none }
  finish(route, call, values, first_state(route, call))
}

pub spec fn code_of(route: Route) -> [Op] {
  if route.formula < route.program.formulas.size {
    route.program.formulas[route.formula].code
  } else {
    []
  }
}

pub spec fn first_state(route: Route, call: Recorded) -> State {
  State { at: 0, stack: call.arguments, read_count: 0, choices_left: route.path.bit_width() - 1 }
}

pub spec fn finish(route: Route, call: Recorded, values: [Value], state: State) -> Value? {
  decreases max(code_of(route).size - state.at, 0)

  if state.at < 0 { return none }
  if state.at >= code_of(route).size {
    if state.stack.size == 0 or state.read_count != call.reads.size { return none }
    return state.stack[state.stack.size - 1]
  }

  finish(route, call, values, try next(route, call, values, code_of(route)[state.at], state))
}

// Runs one instruction.
pub spec fn next(route: Route, call: Recorded, values: [Value], op: Op, state: State) -> State? {
  opaque

  claim if result is some(after) { after.at > state.at }

  kept = state.stack.size - operand_count(route.program, op)
  if kept < 0 { return none }

  (under, operands) = (state.stack[..kept], state.stack[kept..])
  moved = State { ..state, at: state.at + 1, stack: under }
  match op {
    :constant(value) => State { ..moved, stack: under + [value] }
    :local(slot) => if slot < kept { State { ..moved, stack: under + [under[slot]] } } else { none }
    :apply(operator) => State {
      ..moved,
      stack: under + [try applied(operator, operands[0], operands[1])],
    }
    :scale(rounding) => State {
      ..moved,
      stack: under + [try scaled(operands[0], operands[1], operands[2], rounding)],
    }
    :drop_under(count) => State { ..moved, stack: under + [operands[count]] }
    :skip(count) => State { ..moved, at: moved.at + count }
    :skip_if_zero(count) => {
      is_zero = operands[0] == 0
      if is_zero != is_skipped(route.path, state.choices_left - 1) { return none }
      at = if is_zero { moved.at + count } else { moved.at }
      State { ..moved, at, choices_left: state.choices_left - 1 }
    }
    :figure(_) | :call(_) => {
      n = state.read_count
      if not (0 <= n < call.reads.size and n < values.size) { return none }
      if call.reads[n].op != op or call.reads[n].operands != operands { return none }
      if op is :figure(number) and not is_figure(route.program, number, call.reads[n]) {
        return none
      }

      State { ..moved, stack: under + [values[n]], read_count: n + 1 }
    }
  }
}

pub spec fn operand_count(program: Program, op: Op) -> Int {
  match op {
    :constant(_) | :local(_) | :skip(_) => 0
    :skip_if_zero(_) => 1
    :apply(_) => 2
    :scale(_) => 3
    :drop_under(count) => count + 1
    :figure(number) => shape_of(program, number).size
    :call(number) => if number < program.formulas.size { program.formulas[number].arity } else { 0 }
  }
}

pub spec fn applied(operator: Operator, a: Value, b: Value) -> Value? {
  opaque

  if arithmetic.apply(operator, a, b) is :value(value) { value } else { none }
}

pub spec fn scaled(amount: Value, numerator: Value, denominator: Value, rounding: Round) -> Value? {
  opaque

  if arithmetic.scale(amount, numerator, denominator, rounding) is :value(value) {
    value
  } else {
    none
  }
}

pub spec fn is_skipped(path: Path, choice: Int) -> Bool {
  0 <= choice < 64 and (path >> choice) & 1 == 1
}

pub spec fn shape_of(program: Program, number: u32) -> [Size] {
  if number < program.tables.size { program.tables[number].shape } else { [] }
}

// Whether a read's indexes are in this table, and lead to its position.
pub spec fn is_figure(program: Program, number: u32, found: Read) -> Bool {
  shape = shape_of(program, number)
  number < program.tables.size
    and is_in_table(shape, found.operands)
    and found.position == program.table_start(number) + offset_of(shape, found.operands, shape.size)
}

pub spec fn is_in_table(shape: [Size], indexes: [Value]) -> Bool {
  indexes.size == shape.size and every n in 0..shape.size { 0 <= indexes[n] < shape[n] }
}

// Returns a figure's place in its table, going by its first n indexes.
pub spec fn offset_of(shape: [Size], indexes: [Value], n: Int) -> Int {
  if n <= 0 or n > shape.size or n > indexes.size { return 0 }
  offset_of(shape, indexes, n - 1) * shape[n - 1] + indexes[n - 1]
}
